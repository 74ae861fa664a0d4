// Finds an object's words for the public calls that read, write and copy them.

part of layoutheap

const cache_line_words = 8

// Finds a word of an object. The page says what kind it is, so nothing here trusts the caller.
// Without `inline`, the session benchmark takes about a fifth longer.
inline fn Heap.locate(self, address: Address, word: Int, kind: Kind) -> Int fails Refusal {
  group = @slots.live_owner(address.slot) else fail :not_live

  // This is a shortcut past `check_word`, for a word that every object of the group has. A negative
  // word wraps to a huge one, so it takes just one comparison.
  Group { assured_words, layout, .. } = @registry.groups[group]
  number = u64.wrap(word)
  if number < u64(assured_words) {
    if layout.flat_kind_at(Int(number)) != kind { fail :wrong_kind }
  } else {
    @check_word(address, group, word, kind)
  }

  address.first_word() + word
}

// Refuses a word that a live object doesn't have, or has as the other kind. This is apart from
// `locate` so that reads and writes stay small enough to be inlined.
fn Heap.check_word(self, address: Address, group: GroupId, word: Int, kind: Kind) fails Refusal {
  proved require @is_live(address) and @group_at(address) == group

  if not 0 <= word < @word_count(address, group) { fail :no_such_word }
  if @registry.groups[group].layout.kind_at(word) != kind { fail :wrong_kind }
}

// Returns how many words a live object has. A fixed one has all of its group's.
fn Heap.word_count(self, address: Address, group: GroupId) -> Int {
  proved require @is_live(address) and @group_at(address) == group

  claim never panics
  claim result == (@extent_of(address)?.words else @registry.groups[group].layout.size)

  Group { is_array, layout, .. } = @registry.groups[group]
  if is_array { @extent_at(address, group).words } else { layout.size }
}

// Returns the extent of a live array.
fn Heap.extent_at(self, address: Address, group: GroupId) -> Extent {
  proved require @is_live(address) and @group_at(address) == group
  proved require @registry.groups[group].is_array

  claim never panics
  claim result == @extent_of(address)

  @extents.get(address.slot, @registry.groups[group].size_class.slot_words)
}

// Whether a live object has every word of a range. It subtracts, since adding might overflow.
fn Heap.has_words(self, address: Address, group: GroupId, first: Int, count: Int) -> Bool {
  proved require @is_live(address) and @group_at(address) == group and count >= 1

  claim never panics
  claim result == @can_read(address, first, count)

  size = @word_count(address, group)

  // A range that doesn't fit has this word.
  spec outside = if first < 0 { first } else { max(first, size) }
  prove not @allows(address, outside, :link) and not @allows(address, outside, :plain)
  0 <= first <= size - count
}

// A link that's read is usually followed, and the object's neighbors were probably made just after
// it, so they'll be wanted soon too. The address may be stale or foreign, as this is only a hint.
fn Heap.prefetch(self, address: Address) {
  @slots.prefetch(address.slot)
  for line in 0..6 {
    @words.prefetch(address.first_word() + line * cache_line_words)
  }
}
