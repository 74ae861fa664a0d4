import random

fn extents_for(pages: PageCount) -> Extents {
  var extents = Extents.new(pages)
  extents.add_pages(pages, pages)
  extents
}

test "every extent that a slot can hold is read back, and leaves its neighbors alone" {
  slot_words = 2 * each(1..=26)
  full = Extent { length: 8 * slot_words, words: slot_words }
  slots = List.filled_by(3, index => index * slot_words / 2)
  var extents = extents_for(1)
  for slot in slots { extents.set(slot, slot_words, full) }

  for words in 0..=slot_words {
    for length in 0..=8 * words {
      extent = Extent { length, words }
      extents.set(slots[1], slot_words, extent)
      expect slots.map(slot => extents.get(slot, slot_words)) == [full, extent, full]
    }
  }
}

test "each slot of a run keeps its own extent, in whatever order they're set" (seed: u64) {
  var rng = random.new(seed), extents = extents_for(3), expected = Map<Granule, Extent>()
  slot_words = 2 + 2 * rng.below(32)
  for _ in 0..2000 {
    slot = rng.below(3 * 512 / slot_words) * slot_words / 2
    words = rng.below(slot_words + 1)
    expected[slot] = Extent { length: rng.below(8 * words + 1), words }
    extents.set(slot, slot_words, expected[slot])
  }

  for slot, extent in expected { expect extents.get(slot, slot_words) == extent }
}

test "an array that fills the largest heap takes one record" {
  var extents = extents_for(1)
  largest = Extent { length: 1 << 42, words: 1 << 39 }
  extents.set(0, 1 << 39, largest)
  expect extents.get(0, 1 << 39) == largest and extents.records.size == 1
}

test "pages take no memory until the first array's, and then only some have records" {
  var extents = Extents.new(9)
  extents.add_pages(3, 0)
  expect extents.record_numbers.is_empty() and extents.records.is_empty()
  for recorded in [1, 0, 2] { extents.add_pages(2, recorded) }
  expect extents.records.size == 3

  for page in [3, 7, 8] {
    extents.set(256 * page, 2, Extent { length: page, words: 1 })
  }

  for page in [3, 7, 8] { expect extents.get(256 * page, 2).length == page }
}
