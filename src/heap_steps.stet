// The steps by which the public calls add types, and make, free and resize objects.

part of layoutheap

fn check_links(size: Int, links: [Int]) fails BadType {
  for word in links {
    if not 0 <= word < size / word_bytes { fail :link_outside(word) }
  }
}

fn too_many_types() -> never { panic("a heap can't have more than 2^32 types") }

// Puts a member of the next type in a group, and starts that group's records if it's new.
fn Heap.add_member(
  edit self,
  name: Str,
  take layout: Layout,
  is_private: Bool,
  lengths: LengthRange?,
) -> MemberId {
  proved require @registry.members.size < max_types and WordCount.of(layout.size) is not none
  proved require lengths is not none or layout.is_flat()
  proved require not is_run_over(slot_size(layout.size, lengths is not none), @slots.page_count)

  claim never panics
  claim terminates
  claim only_adds_members(old self, self)
  claim Int(result) == old @registry.members.size and @registry.members.size == Int(result) + 1
  claim @registry.members[result].layout == old layout
    and @registry.members[result].is_private == is_private
  claim @registry.members[result].name == name
    and @registry.members[result].lengths?.value == lengths
  claim Int(@registry.members[result].type_id) == @registry.types.size

  member = @registry.add_member(name, layout, is_private, lengths)
  @usage.add_member()
  group = @registry.group_of[member]
  proof runs_are_shortest(@registry.groups[group].size_class, @slots.page_count)
  if @slots.pools.get(group) is none {
    @slots.add_group(@registry.groups[group].size_class)
    @usage.add_group(@registry.groups[group].size_class)
  }

  member
}

// Unlike `create`, this isn't inline, so that arrays don't slow down the allocation of fixed types.
fn Heap.create_with_extent(edit self, member: MemberId, extent: Extent?) -> Address
    fails OutOfMemory {
  proved require @registry.group_of.get(member) is some(group)
    and @registry.groups[group].admits(extent)

  claim never panics except [usage.too_many_allocations]
  claim fails == (old self).is_out_of_memory(@registry.group_of[member])
  claim if fails {
    identical(self, old self)
  } else {
    allocates(member, extent, result, old self, self)
  }

  claim if succeeds { counts_one_more(@registry.group_of[member], old self, self) }

  @create(member, @registry.group_of[member], extent)
}

// Makes an object in a member's group, which first takes more pages if it has no free slot.
inline fn Heap.create(edit self, member: MemberId, group: GroupId, extent: Extent?) -> Address
    fails OutOfMemory {
  proved require @registry.group_of.get(member) == group and @registry.groups[group].admits(extent)

  claim never panics except [usage.too_many_allocations]
  claim fails == (old self).is_out_of_memory(group)
  claim if fails {
    identical(self, old self)
  } else {
    allocates(member, extent, result, old self, self)
  }

  claim if succeeds { counts_one_more(group, old self, self) }

  // Without this, the proof that the group has a pool is slow to find.
  prove Int(group) < @slots.pools.items.size
  if not @slots.has_vacancy(group) {
    if not @slots.has_pages_for(group) { fail OutOfMemory {} }
    @add_run(group)
  }

  @fill_vacancy(member, group, extent)
}

// Gives a group more pages. They fit in the capacity that `new` reserved, so nothing is moved.
fn Heap.add_run(edit self, group: GroupId) {
  proved require Int(group) < @slots.pools.items.size and @slots.has_pages_for(group)

  claim never panics
  claim @slots.has_vacancy(group)
  claim @slots.assigned_pages
    == old @slots.assigned_pages + @registry.groups[group].size_class.run_pages
  claim keeps_owners(old @slots, @slots) and keeps_slots(old @slots, @slots)
  claim every address: Address { is_unchanged(address, old self, self) }
  claim every at, bits in @words { bits == ((old @words).get(at) else 0) }

  proof one_more_run(
    @slots.pools[group].size_class,
    @slots.pools[group].pages,
    @slots.slot_count(group),
  )
  @slots.assign_run(group)
  @words.grow_to(@slots.assigned_pages * page_words, 0)

  // An array's extent is in the record of the page that it starts on.
  Group { is_array, size_class, .. } = @registry.groups[group]
  starting_pages = if size_class.run_slots == 1 { 1 } else { size_class.run_pages }
  @extents.add_pages(size_class.run_pages, if is_array { starting_pages } else { 0 })
}

// Makes an object in one of its group's free slots.
inline fn Heap.fill_vacancy(
  edit self,
  member: MemberId,
  group: GroupId,
  extent: Extent?,
) -> Address {
  proved require @registry.group_of.get(member) == group and @slots.has_vacancy(group)
  proved require @registry.groups[group].admits(extent)

  claim never panics except [usage.too_many_allocations]
  claim never allocates
  claim never frees
  claim allocates(member, extent, result, old self, self)
  claim counts_one_more(group, old self, self)

  slot = @slots.acquire(group)
  @usage.count_allocation(member, group)

  slot_words = @slots.pools[group].size_class.slot_words
  if extent is some(array) { @extents.set(slot, slot_words, array) }

  address = Address { slot }
  start = address.first_word()
  end = start + slot_words

  // The group's next objects will probably go just after this one.
  for line in 3..5 { @words.prefetch(start + line * cache_line_words) }
  prove 0 <= start <= end <= @words.size
  zero_slot(edit @words[start..end])
  proof others_keep_clear(old self, address, group)
  address
}

inline fn Heap.release(edit self, address: Address, group: GroupId) {
  proved require @is_live(address) and @group_at(address) == group

  claim never panics
  claim every other: Address {
    @is_live(other) == (other != address and (old self).is_live(other))
  }

  claim every other: Address { @group_at(other) == (old self).group_at(other) }
  claim keeps_owners(old @slots, @slots) and keeps_slots(old @slots, @slots)
  claim tracks_peaks(old @usage, @usage) and changes_count(old @usage, @usage, group, -1)

  @slots.release(group, address.slot)
  @usage.count_free(group)
}

// Words that are dropped can't be reached, so they're only zeroed if they're added again.
fn Heap.resize_in_place(edit self, address: Address, group: GroupId, extent: Extent) {
  proved require @is_live(address) and @group_at(address) == group
  proved require @registry.groups[group].admits(extent)

  claim never panics
  claim never allocates
  claim never frees
  claim @extent_of(address) == extent and keeps_words(address, address, old self, self)
  claim stays(address, old self, self)

  start = address.first_word()
  kept = min(@word_count(address, group), extent.words)
  @words[start + kept..start + extent.words].fill(0)
  @extents.set(address.slot, @registry.groups[group].size_class.slot_words, extent)
}

fn Heap.move(
  edit self,
  address: Address,
  group: GroupId,
  member: MemberId,
  extent: Extent,
) -> Address fails OutOfMemory {
  proved require @is_live(address)
    and @group_at(address) == group
    and @registry.groups[group].is_array
  proved require @registry.group_of.get(member) is some(target)
    and @registry.groups[target].admits(extent)

  proved require @registry.groups[@registry.group_of[member]].size_class
    != @registry.groups[group].size_class

  claim never panics except [usage.too_many_allocations]
  claim fails == (old self).is_out_of_memory(@registry.group_of[member])
  claim if fails { identical(self, old self) }
  claim tracks_peaks(old @usage, @usage)
  claim keeps_owners(old @slots, @slots) and keeps_slots(old @slots, @slots)
  claim if succeeds {
    @extent_of(result) == extent and keeps_words(address, result, old self, self)
  }

  claim if succeeds { moves_to(result, member, address, old self, self) }

  kept = min(@word_count(address, group), extent.words)
  moved = @create_with_extent(member, extent)
  proof others_keep_clear(self, moved, @registry.group_of[member])
  prove address.first_word() + kept <= @end_of(address)
    and moved.first_word() + extent.words <= @end_of(moved)
  prove every other: Address {
    if (old self).is_live(other) { @end_of(other) == (old self).end_of(other) }
  }

  copy_kept_words(
    edit @words,
    address.first_word(),
    @registry.groups[group].layout,
    moved.first_word(),
    @registry.groups[@registry.group_of[member]].layout,
    kept,
  )
  @release(address, group)
  moved
}

// Copies an array's first words to a new one. It may have been made as a longer type than it's
// being resized as, and then the two groups can disagree about its last words. Those stay zero,
// since copying them would turn plain data into a link, or the reverse.
fn copy_kept_words(
  edit words: [u64],
  from: Size,
  from_layout: Layout,
  to: Size,
  to_layout: Layout,
  count: Size,
) {
  proved require count <= min(from_layout.size, to_layout.size)
  proved require min(from, to) + count <= max(from, to) <= words.size - count

  claim never panics
  claim words.size == old words.size and every at, bits in words {
    word = at - to
    is_copied = 0 <= word < count and from_layout.kind_of(word) == to_layout.kind_of(word)
    bits == (old words)[if is_copied { from + word } else { at }]
  }

  agreed = min(first_difference(from_layout, to_layout) else count, count)
  words.copy_items(from, to, agreed)
  for word in agreed..count {
    if from_layout.get(word) == to_layout.get(word) { words[to + word] = words[from + word] }
  }
}
