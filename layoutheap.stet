// An allocator that reuses memory only among types with compatible layouts, so that a stale
// reference can never mistake plain data for a link. This file has its public types and calls.

pub module

part src/heap_steps, src/heap_words, src/link_encoding, src/heap_rules, src/proofs/heap

import ./src/extents { Extent, Extents }
import ./src/layouts { Kind, Layout, first_difference, ranges_agree }
import ./src/registry {
  Group, MemberId, Registry, groups_differ_in_size, keeps_kinds, lengths_have_their_groups,
}
import ./src/reports
import ./src/shapes { ArrayType, Shape }
import ./src/size_classes {
  SizeClass, WordCount, granule_words, is_run_over, max_pages, one_more_run, page_granules,
  page_words, runs_are_shortest, slot_size, word_bytes,
}
import ./src/slots { Granule, Slots, keeps_owners, keeps_slots }
import ./src/usage { Usage, changes_count, keeps_counts, tracks_peaks }
import ./src/zeroing { zero_slot }

pub type TypeId = registry.TypeId
pub type GroupId = registry.GroupId
pub type PageCount = size_classes.PageCount
pub type LengthRange = shapes.LengthRange
pub type Report = reports.Report
pub type GroupReport = reports.GroupReport
pub type TypeReport = reports.TypeReport

pub const page_bytes = size_classes.page_bytes

// An id has 32 bits. An array type counts once for each of its groups.
const max_types = 1 << 32

// Describes a type of object. Its size is in bytes, and `links` lists the 8-byte words that hold
// links, counting from 0. Every other word holds plain data. The name is only for reports.
pub data TypeSpec { name: Text, size: Int, links: List<Int> = [], is_private: Bool = false }

// Describes a type of array, which is a header and then up to `max_length` elements, without gaps.
pub data ArraySpec {
  name: Text,
  header: PartSpec = PartSpec { size: 0 },
  element: PartSpec,
  max_length: Int,
  is_private: Bool = false,
}

// An array's header or element. Its size is in bytes, and its links count from its own start.
pub data PartSpec { size: Int, links: List<Int> = [] }

// Refers to an object. Like a pointer it's only a position, so once its object is freed it may come
// to refer to another of the same group. There's no way to make one from a number.
pub type Address { slot: Granule }

pub Address is Equal

// How many bytes from the start of the heap the object is.
pub fn Address.offset(self) -> Int {
  claim never panics
  claim result == 16 * @slot

  @first_word() * word_bytes
}

fn Address.first_word(self) -> Size { @slot * granule_words }

pub type BadType = empty | larger_than_heap | link_outside(Int) | misaligned

BadType is Shown {
  fn text(self) -> Text {
    match self {
      :empty => "a type or an element needs at least one byte, a greatest length has to be at least 1, and a header's size can't be negative"
      :larger_than_heap => "the heap has too few pages for one run of the type"
      :link_outside(word) => "word {word} can't be a link, as it isn't wholly inside the type"
      :misaligned => "an element with links, and its header, need sizes that are multiples of 8"
    }
  }
}

pub data OutOfMemory {}

OutOfMemory is Shown {
  fn text(self) -> Text {
    "the type's group is full, and the heap has too few pages left"
  }
}

pub type Refusal = wrong_group | not_live | no_such_word | wrong_kind | bad_length

Refusal is Shown {
  fn text(self) -> Text {
    match self {
      :wrong_group => "the address doesn't belong to that group"
      :not_live => "there's no live object at the address"
      :no_such_word => "the object's layout has no such word"
      :wrong_kind => "a link can't be used as plain data, or plain data as a link"
      :bad_length => "the type doesn't allow that length, or the count is negative"
    }
  }
}

// `words` holds the pages that have been assigned, and has the capacity for the rest.
pub unique type Heap {
  registry: Registry,
  slots: Slots,
  extents: Extents,
  usage: Usage,
  words: List<u64>,
}
  claim @registry.members.size <= max_types
  claim @words.size == @slots.assigned_pages * page_words
  claim @slots.pools.items.size == @registry.groups.size
  claim every id, group in @registry.groups {
    @slots.pools.items[id].size_class == group.size_class
  }

  // A group holds whole runs, and each has been cut into all of its slots.
  claim every id: GroupId, group in @registry.groups {
    group.size_class.cuts(@slots.pools[id].pages, @slots.slot_count(id))
  }

  // The heap is long enough for a run of any group.
  claim every group in @registry.groups { group.size_class.run_pages <= @slots.page_count }

  // The counts that the report is made from are those of the real objects.
  claim @usage.allocations.items.size == @registry.members.size
  claim @usage.classes.sum(class => class.live) == @slots.live_total()
  claim @usage.group_count() == @registry.groups.size
  claim every id: GroupId, group in @registry.groups {
    @usage.class_of(id).size_class == group.size_class
      and @usage.live(id) == @slots.live_count(id)
      and @usage.live_at_peak(id) <= @slots.slot_count(id)
  }

  claim every pub method { tracks_peaks(old @usage, @usage) }

  // Plain data can only be in words of that kind. A link word holds none or an address, and the
  // padding in a slot is still zero, so it's safe for a longer type to give it either kind.
  claim every address: Address {
    if @is_live(address) {
      every word in 0..@end_of(address) - address.first_word() {
        can_hold(@kind_at(address, word), @words.get(address.first_word() + word) else 0)
      }
    }
  }

  // Each of an array group's slots has a record, and no array is longer than its group's layout.
  claim @extents.page_count() == @slots.assigned_pages
  claim every address: Address {
    if @slots.is_slot(address.slot)
        and @group_at(address) is some(group)
        and @registry.groups[group].is_array {
      @extents.has_record(address.slot)
    }
  }
  claim every address: Address {
    if @is_live(address) and @group_at(address) is some(group) {
      @registry.groups[group].admits(@extent_of(address))
    }
  }

  // A type never changes its layout, its privacy or its group.
  claim every pub method { (old @registry.types).is_prefix_of(@registry.types) }
  claim every pub method { (old @registry.members).is_prefix_of(@registry.members) }
  claim every pub method {
    (old @registry.group_of.items).is_prefix_of(@registry.group_of.items)
  }

  // A word's kind follows from its page's group, its place in a slot and the group's layout. None
  // of those can change.
  claim every pub method { keeps_owners(old @slots, @slots) }
  claim every pub method { keeps_slots(old @slots, @slots) }
  claim every pub method { keeps_kinds(old @registry.groups, @registry.groups) }

  // So however stale an address is, each of its words is still of the kind that it always was.
  claim every pub method {
    every address: Address {
      every word: Int {
        if (old self).kind_at(address, word) is some(kind) { @kind_at(address, word) == kind }
      }
    }
  }

// Reserves all of the heap's memory at once, since growing it would make some allocations slow.
pub fn Heap.new(pages: PageCount) -> Heap {
  claim never panics
  claim result.slots.page_count == pages and result.slots.assigned_pages == 0

  // Spare capacity gets huge pages where the system has them, and a large list of zeros doesn't.
  var words = List<u64>()
  words.reserve_exact(pages * page_words)
  Heap {
    registry: Registry.new(),
    slots: Slots.new(pages),
    extents: Extents.new(pages),
    usage: Usage.new(),
    words,
  }
}

// Adds a type, and puts it in a group. Types can be added at any time.
pub fn Heap.register(edit self, description: TypeSpec) -> TypeId fails BadType {
  claim never panics except [too_many_types]
  claim if old @registry.members.size < max_types { too_many_types never called }
  claim terminates
  claim if succeeds {
    Int(result) == old @registry.types.size and @registry.types.size == Int(result) + 1
  }

  claim fails
    == (not 1 <= description.size <= 4096 * @slots.page_count
      or SizeClass.for_words(description.size.ceil_div(8)).run_pages > @slots.page_count
      or any word in description.links { word < 0 or 8 * word + 8 > description.size })

  claim if fails { identical(self, old self) }
  claim if succeeds { @first_member(result).is_private == description.is_private }
  claim if succeeds { is_layout_of(description, @first_member(result).layout) }
  claim if succeeds { @first_member(result).name == description.name }
  claim if succeeds { @registry.types[result].array is none }
  claim if succeeds {
    @usage.allocations.items == old @usage.allocations.items + [0]
  }

  claim keeps_objects(old self, self)

  if @registry.members.size >= max_types { too_many_types() }
  if description.size < 1 { fail :empty }
  if description.size > @slots.page_count * page_bytes { fail :larger_than_heap }

  // A group only takes whole runs, so it isn't enough that one object would fit.
  word_count = description.size.ceil_div(word_bytes)
  if SizeClass.for_words(word_count).run_pages > @slots.page_count { fail :larger_than_heap }

  check_links(description.size, description.links)
  layout = Layout.new(word_count, description.links)
  first_member = @add_member(description.name, layout, description.is_private, none)
  @registry.add_type(first_member, none)
}

// Adds a type of array, and puts it in a group for each of its sizes of slot, smallest first.
pub fn Heap.register_array(edit self, description: ArraySpec) -> TypeId fails BadType {
  claim never panics except [too_many_types]
  claim terminates

  spec is_too_large = description.is_larger_than(old @slots.page_count)
  spec has_link_outside =
    description.header.has_link_outside() or description.element.has_link_outside()
  claim if description.is_empty() {
    fails :empty
  } else if is_too_large {
    fails :larger_than_heap
  } else if has_link_outside {
    fails :link_outside(_)
  } else if description.is_misaligned() {
    fails :misaligned
  } else {
    succeeds
  }

  claim if fails { identical(self, old self) }
  claim if succeeds {
    Int(result) == old @registry.types.size
      and @registry.types.size == Int(result) + 1
      and Int(@registry.types[result].first_member) == old @registry.members.size
      and @registry.types[result].array is some(added)
      and @registry.members.size == old @registry.members.size + added.ranges.size
      and added.shape.header_bytes == description.header.size
      and added.shape.element_bytes == description.element.size
      and added.shape.max_length == description.max_length
  }

  claim every at in old @registry.members.size..@registry.members.size {
    description.describes(@registry.members[at])
  }

  claim every at, count in @usage.allocations.items {
    count == ((old @usage.allocations.items).get(at) else 0)
  }

  claim keeps_objects(old self, self)

  ArraySpec { name, header, element, max_length, is_private } = description
  if element.size < 1 or max_length < 1 or header.size < 0 { fail :empty }
  shape = Shape.of(header.size, element.size, max_length) else fail :larger_than_heap
  array = ArrayType.new(shape)
  if not array.fits_in(@slots.page_count) { fail :larger_than_heap }

  check_links(header.size, header.links)
  check_links(element.size, element.links)
  is_aligned = header.size % word_bytes == 0 and element.size % word_bytes == 0
  if not element.links.is_empty() and not is_aligned { fail :misaligned }
  if @registry.members.size + array.ranges.size > max_types { too_many_types() }

  longest = shape.longest_layout(header.links, element.links)
  first_member = MemberId(@registry.members.size)
  for done, range in array.ranges {
    invariant only_adds_members(old self, self)
      and @registry.members.size == Int(first_member) + done
    invariant every at in Int(first_member)..@registry.members.size {
      description.describes(@registry.members[at])
        and Int(@registry.members[at].type_id) == @registry.types.size
        and @registry.members[at].has_range(array, at - Int(first_member))
    }

    _ = @add_member(name, longest.first_words(shape.words_for(range.greatest)), is_private, range)
  }

  @registry.add_type(first_member, Box.of(array))
}

// Whether the heap has a type of that number. The calls that take a TypeId require it. Another
// heap's id passes too, if it's in range.
pub fn Heap.has_type(self, id: TypeId) -> Bool {
  claim never panics

  Int(id) < @registry.types.size
}

// A type's group never changes, so the answer can be kept. For an array type, it's that of
// length 0.
pub fn Heap.group_of(self, id: TypeId) -> GroupId {
  require @has_type(id)

  claim never panics

  @registry.types[id].first_group
}

// Returns the group that a type's arrays of some length are in, which never changes either.
pub fn Heap.group_for(self, id: TypeId, length: Int) -> GroupId fails Refusal {
  require @has_type(id)

  claim never panics
  claim if @registry.types[id].allows(length) {
    succeeds and result == @registry.group_of_length(id, length)
  } else {
    fails :bad_length
  }

  member = @registry.types[id].member_for(length) else fail :bad_length
  @registry.group_of[member]
}

// Returns a new object, whose links are none and whose data is 0. The work is to zero one slot,
// and at worst to cut one run into at most 256. An array gets length 0.
pub fn Heap.allocate(edit self, id: TypeId) -> Address fails OutOfMemory {
  require @has_type(id)

  claim never panics except [usage.too_many_allocations]
  claim terminates

  // A group takes one run of pages, or runs out of memory, just when it has no free slot.
  claim fails == (old self).is_out_of_memory(@group_of(id))
  claim if fails { identical(self, old self) }
  claim if succeeds {
    described = @registry.types[id]
    allocates(described.first_member, described.extent_for(0), result, old self, self)
  }

  // Only allocating assigns pages, so a heap's first allocation succeeds whatever its type.
  claim if old @slots.assigned_pages == 0 { succeeds }

  claim if succeeds {
    every word in 0..@first_member(id).layout.size {
      @kind_at(result, word) == @first_member(id).layout.kind_of(word)
    }
  }

  member = @registry.types[id].first_member
  proof lengths_have_their_groups(@registry, id, 0)
  if @registry.types[id].array is not none {
    return @create_with_extent(member, @registry.types[id].extent_for(0))
  }

  @create(member, @registry.types[id].first_group, none)
}

// Returns a new array of some length, and is otherwise like `allocate`.
pub fn Heap.allocate_array(edit self, id: TypeId, length: Int) -> Address
    fails Refusal | OutOfMemory {
  require @has_type(id)

  claim never panics except [usage.too_many_allocations]
  claim terminates
  claim if not @registry.types[id].allows(length) {
    fails Refusal.bad_length
  } else {
    @registry.group_of_length(id, length) is some(group)
      and if (old self).is_out_of_memory(group) { fails OutOfMemory } else { succeeds }
  }

  claim if fails { identical(self, old self) }
  claim if succeeds {
    @registry.types[id].member_for(length) is some(counted)
      and allocates(counted, @registry.types[id].extent_for(length), result, old self, self)
  }

  claim if old @slots.assigned_pages == 0 and @registry.types[id].allows(length) { succeeds }

  member = @registry.types[id].member_for(length) else fail Refusal.bad_length
  proof lengths_have_their_groups(@registry, id, length)
  @create_with_extent(member, @registry.types[id].extent_for(length))
}

// Gives an array a new length, and returns its address. The words that it has both before and after
// are kept, and new ones are zero. It moves just when the new length has another group, which
// counts as an allocation and a free. Links to it aren't updated.
pub fn Heap.resize(edit self, address: Address, id: TypeId, length: Int) -> Address
    fails Refusal | OutOfMemory {
  require @has_type(id)

  spec new_group = (old @registry).group_of_length(id, length)
  spec moves = new_group != (old self).group_at(address)
  claim never panics except [usage.too_many_allocations]
  claim terminates
  claim if (old self).resize_refusal(address, id, length) is some(reason) {
    fails Refusal(refusal) and refusal == reason
  } else {
    new_group is some(target)
      and if moves and (old self).is_out_of_memory(target) { fails OutOfMemory } else { succeeds }
  }

  claim if fails { identical(self, old self) }
  claim if succeeds {
    @is_live(result) and @extent_of(result) == @registry.types[id].extent_for(length)
  }

  claim if succeeds { keeps_words(address, result, old self, self) }
  claim if succeeds and not moves { result == address and stays(address, old self, self) }
  claim if succeeds and moves {
    @registry.types[id].member_for(length) is some(counted)
      and moves_to(result, counted, address, old self, self)
  }

  claim if @registry.types[id].array is none { identical(self, old self) }

  member = @registry.types[id].member_for(length) else fail Refusal.bad_length
  proof lengths_have_their_groups(@registry, id, length)
  group = @group_at(address) else fail Refusal.wrong_group
  stays_put = @registry.group_of[member] == group
  if not stays_put and not @registry.is_in_group(id, group) { fail Refusal.wrong_group }
  if not @is_live(address) { fail Refusal.not_live }

  extent = @registry.types[id].extent_for(length) else return address
  if stays_put {
    @resize_in_place(address, group, extent)
    return address
  }

  proof groups_differ_in_size(@registry, id, group, @registry.group_of[member])
  @move(address, group, member, extent)
}

// Frees an object, so that any type in its group can reuse the slot.
pub fn Heap.free(edit self, address: Address, group: GroupId) fails Refusal {
  claim never panics
  claim never allocates
  claim never frees
  claim succeeds == ((old self).group_at(address) == group and (old self).is_live(address))
  claim if fails { identical(self, old self) } else { not @is_live(address) }
  claim if succeeds { @slots.has_free_slot(group) }
  claim @slots.assigned_pages == old @slots.assigned_pages
  claim @usage.allocations.items == old @usage.allocations.items
  claim changes_only(address, old self, self)

  // No record or marker is left in the freed slot, where it might land on a link.
  claim @words == old @words

  if @group_at(address) != group { fail :wrong_group }
  if not @is_live(address) { fail :not_live }
  @release(address, group)
}

// Returns the group that owns an address's page, whether or not an object is there now.
pub fn Heap.group_at(self, address: Address) -> GroupId? {
  claim never panics

  @slots.owner(address.slot)
}

// Whether some object is at an address. It may not be the one that the address was returned for.
pub fn Heap.is_live(self, address: Address) -> Bool {
  claim never panics

  @slots.is_live(address.slot)
}

// Returns the length of whatever is at an address now. A fixed object's is 0.
pub fn Heap.length_at(self, address: Address) -> Int fails Refusal {
  claim never panics
  claim if @is_live(address) {
    succeeds and result == (@extent_of(address)?.length else 0)
  } else {
    fails :not_live
  }

  group = @slots.live_owner(address.slot) else fail :not_live
  if @registry.groups[group].is_array { @extent_at(address, group).length } else { 0 }
}

pub fn Heap.read_link(self, address: Address, word: Int) -> Address? fails Refusal {
  claim never panics
  claim succeeds == @allows(address, word, :link)
  claim if succeeds { encode_link(result) == @words[address.first_word() + word] }

  target = decode_link(@words[@locate(address, word, :link)])
  if target is some(next) { @prefetch(next) }
  target
}

pub fn Heap.write_link(edit self, address: Address, word: Int, target: Address?) fails Refusal {
  claim never panics
  claim succeeds == (old self).allows(address, word, :link)
  claim if succeeds {
    @words == (old @words).with_item_at(address.first_word() + word, encode_link(target))
  }

  claim if fails { identical(self, old self) }
  claim changes_only(address, old self, self)
  claim identical(self, Heap { ..old self, words: @words })

  at = @locate(address, word, :link)
  @words[at] = encode_link(target)
}

pub fn Heap.read_data(self, address: Address, word: Int) -> u64 fails Refusal {
  claim never panics
  claim succeeds == @allows(address, word, :plain)
  claim if succeeds { result == @words[address.first_word() + word] }

  @words[@locate(address, word, :plain)]
}

pub fn Heap.write_data(edit self, address: Address, word: Int, value: u64) fails Refusal {
  claim never panics
  claim succeeds == (old self).allows(address, word, :plain)
  claim if succeeds {
    @words == (old @words).with_item_at(address.first_word() + word, value)
  }

  claim if fails { identical(self, old self) }
  claim changes_only(address, old self, self)
  claim identical(self, Heap { ..old self, words: @words })

  at = @locate(address, word, :plain)
  @words[at] = value
}

// Copies whole words, as if all of them were read before any was written. A link can only be copied
// to a link, and plain data to plain data. A count of 0 looks at no word.
pub fn Heap.copy_words(
  edit self,
  source: Address,
  source_word: Int,
  target: Address,
  target_word: Int,
  count: Int,
) fails Refusal {
  claim never panics
  claim never allocates
  claim never frees
  claim terminates
  claim if (old self).copy_refusal(source, source_word, target, target_word, count)
      is some(reason) {
    fails Refusal(refusal) and refusal == reason
  } else {
    succeeds
  }

  claim if fails { identical(self, old self) }

  // Each target word can be read in just the way that its source word could, and has its bits.
  claim if succeeds {
    every at in 0..count {
      every kind: Kind {
        @allows(target, target_word + at, kind) == (old self).allows(source, source_word + at, kind)
      }
    }
  }

  spec from = source.first_word() + source_word
  spec to = target.first_word() + target_word
  claim if succeeds {
    every at, bits in @words {
      bits == (old @words).get(if to <= at < to + count { from + at - to } else { at })
    }
  }

  claim changes_only(target, old self, self)
  claim identical(self, Heap { ..old self, words: @words })

  if count < 0 { fail :bad_length }
  source_group = @slots.live_owner(source.slot) else fail :not_live
  target_group = @slots.live_owner(target.slot) else fail :not_live
  if count == 0 { return }

  if not @has_words(source, source_group, source_word, count) { fail :no_such_word }
  if not @has_words(target, target_group, target_word, count) { fail :no_such_word }

  source_layout = @registry.groups[source_group].layout
  target_layout = @registry.groups[target_group].layout
  if not ranges_agree(source_layout, source_word, target_layout, target_word, count) {
    fail :wrong_kind
  }

  // Each target word can hold the bits that it's about to get.
  prove every word in target_word..target_word + count {
    can_hold(@kind_at(target, word), @words.get(from + word - target_word) else 0)
  }

  @words.copy_items(source.first_word() + source_word, target.first_word() + target_word, count)
}

// Says what separation has cost so far. The claims on `build` say what's proved of the answer.
pub fn Heap.report(self) -> Report {
  claim never panics
  claim result == reports.build(@registry, @slots, @usage)

  // The totals that a caller asks for are those of the rows.
  claim result.cost_bytes() == result.groups.sum(row => row.cost_bytes)
  claim result.rare_cost_bytes()
    == result.groups.sum(row => if row.is_rare { row.cost_bytes } else { 0 })

  reports.build(@registry, @slots, @usage)
}
