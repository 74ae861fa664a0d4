test "a run is used up in order of address, and then the next is taken" {
  var slots = Slots.new(2), list = FreeList.new()
  size_class = SizeClass.for_words(6)
  for page in 0..2 {
    for index in 0..85 {
      expect slots.acquire(edit list, GroupId(7), size_class) == page * 256 + index * 3
      expect slots.assigned_pages == page + 1
    }
  }

  expect slots.acquire(edit list, GroupId(7), size_class) is none
  expect slots.is_live(3) and not slots.is_live(4) and not slots.is_live(512)
  expect slots.owner(511) == GroupId(7) and slots.owner(512) is none
}

test "a released slot is reused by its own group, and by no other" {
  var slots = Slots.new(1), own = FreeList.new(), other = FreeList.new()
  size_class = SizeClass.for_words(512)
  expect slots.acquire(edit own, GroupId(0), size_class) == 0
  slots.release(edit own, 0)
  expect not slots.is_live(0)
  expect slots.acquire(edit other, GroupId(1), size_class) is none
  expect slots.acquire(edit own, GroupId(0), size_class) == 0
}

test "a run that doesn't fit leaves the last pages for one that does" {
  var slots = Slots.new(2), large = FreeList.new(), small = FreeList.new()
  expect slots.acquire(edit large, GroupId(0), SizeClass.for_words(3 * 512)) is none
  expect slots.acquire(edit small, GroupId(1), SizeClass.for_words(2 * 512)) == 0
}

test "just the released slots come back, whatever order they were released in" (picks: List<u8>) {
  var slots = Slots.new(1), list = FreeList.new()
  size_class = SizeClass.for_words(2)
  for _ in 0..256 { _ = slots.acquire(edit list, GroupId(0), size_class) }

  released = Set.of(picks.map(pick => Int(pick)))
  for slot in released { slots.release(edit list, slot) }

  var reused = List<Int>()
  while slots.acquire(edit list, GroupId(0), size_class) is some(slot) { reused.push(slot) }
  expect reused.sorted() == released.keys().sorted()
}
