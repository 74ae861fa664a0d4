// Makes a group for each size, with ids that count from 0.
fn slots_for(pages: PageCount, word_counts: [Int]) -> Slots {
  var slots = Slots.new(pages)
  for words in word_counts { slots.add_group(SizeClass.for_words(words)) }
  slots
}

// Does what the heap does to allocate.
fn Slots.next_slot(edit self, group: GroupId) -> Granule? {
  if not @has_vacancy(group) {
    if not @has_pages_for(group) { return none }
    @assign_run(group)
  }

  @acquire(group)
}

test "a run is used up in order of address, and then the next is taken" {
  var slots = slots_for(2, [2, 6])
  for page in 0..2 {
    for index in 0..85 {
      expect slots.next_slot(GroupId(1)) == page * 256 + index * 3
      expect slots.assigned_pages == page + 1
    }
  }

  expect slots.next_slot(GroupId(1)) is none
  expect slots.is_live(3) and not slots.is_live(4) and not slots.is_live(512)
  expect slots.owner(511) == GroupId(1) and slots.owner(512) is none
}

test "a released slot is reused by its own group, and by no other" {
  var slots = slots_for(1, [512, 512])
  expect slots.next_slot(GroupId(0)) == 0
  slots.release(GroupId(0), 0)
  expect not slots.is_live(0)
  expect slots.next_slot(GroupId(1)) is none
  expect slots.next_slot(GroupId(0)) == 0
}

test "a run that doesn't fit leaves the last pages for one that does" {
  var slots = slots_for(2, [3 * 512, 2 * 512])
  expect slots.next_slot(GroupId(0)) is none
  expect slots.next_slot(GroupId(1)) == 0
}

test "just the released slots come back, whatever order they were released in" (picks: List<u8>) {
  var slots = slots_for(1, [2])
  for _ in 0..256 { _ = slots.next_slot(GroupId(0)) }

  released = Set.of(picks.map(pick => Int(pick)))
  for slot in released { slots.release(GroupId(0), slot) }

  var reused = List<Int>()
  while slots.next_slot(GroupId(0)) is some(slot) { reused.push(slot) }
  expect reused.sorted() == released.keys().sorted()
}
