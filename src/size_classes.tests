expect SizeClass.for_words(1) == SizeClass { slot_words: 2, run_pages: 1, run_slots: 256 }
expect SizeClass.for_words(5) == SizeClass { slot_words: 6, run_pages: 1, run_slots: 85 }
expect SizeClass.for_words(17) == SizeClass { slot_words: 20, run_pages: 1, run_slots: 25 }
expect SizeClass.for_words(384) == SizeClass { slot_words: 384, run_pages: 3, run_slots: 4 }
expect SizeClass.for_words(10_000) == SizeClass { slot_words: 10_240, run_pages: 20, run_slots: 1 }
expect SizeClass.for_words(max_pages * page_words).run_pages == max_pages

test "a slot is aligned, holds its object and wastes little, and so does a run" {
  for words in 1..=10_000 {
    SizeClass { slot_words, run_pages, run_slots } = SizeClass.for_words(words)
    expect slot_words % 2 == 0
    expect words <= slot_words <= words + max(1, words / 4)
    expect 1 <= run_slots <= 256
    expect 0 <= run_pages * 512 - run_slots * slot_words <= run_pages * 64
  }
}

test "the next smaller slot is where the previous size class ended" {
  var previous = 0
  for words in 1..=10_000 {
    expect next_smaller_slot(words) == previous
    if SizeClass.for_words(words).slot_words == words { previous = words }
  }
}

test "an array's slot is a fixed type's, up to 32 KiB" {
  for words in 1..=4096 {
    expect SizeClass.for_words(words, is_array: true) == SizeClass.for_words(words)
  }
}

test "an array's slots go on at four sizes to each doubling, up to the largest heap" {
  var previous = 2048
  for doubling in 11..39 {
    for quarters in 5..=8 {
      slot_words = quarters << (doubling - 2)
      for words in [previous + 1, slot_words] {
        expect SizeClass.for_words(words, is_array: true)
          == SizeClass { slot_words, run_pages: slot_words / 512, run_slots: 1 }
        expect next_smaller_slot(words, is_array: true) == previous
      }

      previous = slot_words
    }
  }
}
