// The definitions that the claims in layoutheap.stet are written in. None of them is compiled.

part of layoutheap

spec fn Heap.kind_at(self, address: Address, word: Int) -> Kind? {
  group = try @registry.groups.get(Int(try @group_at(address)))
  group.layout.kind_of(word)
}

// The extent of the array at an address, or none if that's in a group of fixed types.
spec fn Heap.extent_of(self, address: Address) -> Extent? {
  group = try @registry.groups.get(Int(try @group_at(address)))
  if group.is_array { @extents.stored(address.slot, group.size_class.slot_words) } else { none }
}

spec fn Heap.allows(self, address: Address, word: Int, kind: Kind) -> Bool {
  @is_live(address)
    and @kind_at(address, word) == kind
    and if @extent_of(address) is some(extent) { word < extent.words }
}

// Whether a word of some kind may have these bits. A word with no kind is padding.
spec fn can_hold(kind: Kind?, bits: u64) -> Bool {
  match kind {
    some(:plain) => true
    some(:link) => bits <= max_pages * page_granules
    none => bits == 0
  }
}

// How many more pages a group needs before it can hold one more object.
spec fn Heap.pages_needed(self, group: GroupId) -> Int {
  if @slots.has_free_slot(group) { 0 } else { @registry.groups[group].size_class.run_pages }
}

// Whether every object but the one at an address is as it was, down to its length and the padding
// in its slot.
spec fn changes_only(address: Address, before: Heap, after: Heap) -> Bool {
  every other: Address { other == address or is_unchanged(other, before, after) }
}

spec fn is_unchanged(address: Address, before: Heap, after: Heap) -> Bool {
  after.is_live(address) == before.is_live(address)
    and if before.is_live(address) {
      after.extent_of(address) == before.extent_of(address)
        and every at in address.first_word()..before.end_of(address) {
          after.words.get(at) == before.words.get(at)
        }
    }
}

// Whether a group has no free slot, and the heap has too few pages left to give it more.
spec fn Heap.is_out_of_memory(self, group: GroupId) -> Bool {
  @slots.assigned_pages + @pages_needed(group) > @slots.page_count
}

// Whether a vacant slot of a member's group has been taken and counted, with any pages that it
// needed.
spec fn takes_a_slot(member: MemberId, address: Address, before: Heap, after: Heap) -> Bool {
  group = before.registry.group_of.get(member) else return false
  after.slots.assigned_pages == before.slots.assigned_pages + before.pages_needed(group)
    and after.group_at(address) == group
    and not before.is_live(address)
    and after.is_live(address)
    and after.usage.allocations.items == before.usage.allocations.items.with_item_at(
      Int(member),
      before.usage.allocations[member] + 1,
    )
}

// Whether there's a new object, all of whose slot is zero. Nothing else has been written but the
// zeros of new pages.
spec fn allocates(
  member: MemberId,
  extent: Extent?,
  address: Address,
  before: Heap,
  after: Heap,
) -> Bool {
  takes_a_slot(member, address, before, after)
    and after.extent_of(address) == extent
    and changes_only(address, before, after)
    and writes_only(address, before, after)
    and every at in address.first_word()..after.end_of(address) { after.words.get(at) == 0 }
}

// Whether a group has one more object, and no page or slot has changed hands.
spec fn counts_one_more(group: GroupId, before: Heap, after: Heap) -> Bool {
  changes_count(before.usage, after.usage, group, 1)
    and tracks_peaks(before.usage, after.usage)
    and keeps_owners(before.slots, after.slots)
    and keeps_slots(before.slots, after.slots)
}

// Whether nothing outside one slot has been written, but the zeros of new pages.
spec fn writes_only(address: Address, before: Heap, after: Heap) -> Bool {
  every at, bits in after.words {
    address.first_word() <= at < after.end_of(address) or bits == (before.words.get(at) else 0)
  }
}

// Whether an array has been resized without any slot being taken or freed.
spec fn stays(address: Address, before: Heap, after: Heap) -> Bool {
  identical(after.slots, before.slots)
    and identical(after.usage, before.usage)
    and changes_only(address, before, after)
    and writes_only(address, before, after)
}

// Whether an array has taken a new slot and freed its old one, and no other object has changed.
spec fn moves_to(to: Address, member: MemberId, from: Address, before: Heap, after: Heap) -> Bool {
  takes_a_slot(member, to, before, after)
    and not after.is_live(from)
    and writes_only(to, before, after)
    and every other: Address {
      other == from or other == to or is_unchanged(other, before, after)
    }
}

// The first reason that resizing is refused for, other than a lack of memory.
spec fn Heap.resize_refusal(self, address: Address, id: TypeId, length: Int) -> Refusal? {
  require Int(id) < @registry.types.size

  if not @registry.types[id].allows(length) { return :bad_length }
  group = @group_at(address) else return :wrong_group
  if not @registry.has_group(id, group) { return :wrong_group }
  if @is_live(address) { none } else { :not_live }
}

// Whether each word of an array is the one that it had before, of the same kind, or else is zero.
spec fn keeps_words(from: Address, to: Address, before: Heap, after: Heap) -> Bool {
  every word in 0..(after.extent_of(to)?.words else 0) {
    is_kept = word < (before.extent_of(from)?.words else 0)
      and before.kind_at(from, word) == after.kind_at(to, word)
    after.words.get(to.first_word() + word)
      == if is_kept { before.words.get(from.first_word() + word) } else { 0 }
  }
}

// The first reason that a copy is refused for.
spec fn Heap.copy_refusal(
  self,
  source: Address,
  source_word: Int,
  target: Address,
  target_word: Int,
  count: Int,
) -> Refusal? {
  if count < 0 { return :bad_length }
  if not @is_live(source) or not @is_live(target) { return :not_live }
  if not @can_read(source, source_word, count) { return :no_such_word }
  if not @can_read(target, target_word, count) { return :no_such_word }
  kinds_agree = every at in 0..count {
    @kind_at(source, source_word + at) == @kind_at(target, target_word + at)
  }

  if kinds_agree { none } else { :wrong_kind }
}

// Whether each word of a range can be read, as one kind or the other.
spec fn Heap.can_read(self, address: Address, first: Int, count: Int) -> Bool {
  every word in first..first + count {
    @allows(address, word, :link) or @allows(address, word, :plain)
  }
}

// The first word after the slot at an address.
spec fn Heap.end_of(self, address: Address) -> Int {
  (@slots.end_of(address.slot) else 0) * granule_words
}

spec fn is_layout_of(description: TypeSpec, layout: Layout) -> Bool {
  8 * layout.size - 8 < description.size <= 8 * layout.size and every word in 0..layout.size {
    (layout.kind_of(word) == Kind.link) == description.links.has(word)
  }
}

spec fn Heap.first_member(self, id: TypeId) -> registry.Member {
  require Int(id) < @registry.types.size

  @registry.members[@registry.types[id].first_member]
}

spec fn ArraySpec.is_empty(self) -> Bool {
  @element.size < 1 or @max_length < 1 or @header.size < 0
}

// Whether some allowed length needs a run of more than so many pages.
spec fn ArraySpec.is_larger_than(self, pages: Int) -> Bool {
  if @is_empty() { return false }
  shape = Shape.of(@header.size, @element.size, @max_length) else return true
  shape.has_run_over(pages)
}

spec fn PartSpec.has_link_outside(self) -> Bool {
  any word in @links { word < 0 or 8 * word + 8 > @size }
}

spec fn ArraySpec.is_misaligned(self) -> Bool {
  @element.links.size > 0 and (@element.size % 8 != 0 or @header.size % 8 != 0)
}

// Whether a member has a type's name and privacy, and just the links of its header and elements.
spec fn ArraySpec.describes(self, member: registry.Member) -> Bool {
  layout = member.layout
  member.name == @name
    and member.is_private == @is_private
    and @element.size >= 1
    and every word in 0..layout.size {
      layout.is_link(word)
        == if 8 * word < @header.size {
          @header.links.has(word)
        } else {
          @element.links.has((8 * word - @header.size) % @element.size / 8)
        }
    }
}

// Whether some registering has left every object as it was.
spec fn keeps_objects(before: Heap, after: Heap) -> Bool {
  after.slots.assigned_pages == before.slots.assigned_pages
    and after.words == before.words
    and every address: Address {
      after.is_live(address) == before.is_live(address)
        and after.extent_of(address) == before.extent_of(address)
    }
}

// Whether all that has happened is that members have been added, which haven't been allocated yet.
spec fn only_adds_members(before: Heap, after: Heap) -> Bool {
  keeps_objects(before, after)
    and after.registry.types == before.registry.types
    and before.registry.members.is_prefix_of(after.registry.members)
    and before.registry.group_of.items.is_prefix_of(after.registry.group_of.items)
    and (every at, count in after.usage.allocations.items {
      count == (before.usage.allocations.items.get(at) else 0)
    })
    and keeps_owners(before.slots, after.slots)
    and keeps_slots(before.slots, after.slots)
    and keeps_kinds(before.registry.groups, after.registry.groups)
    and keeps_counts(before.usage, after.usage)
}
