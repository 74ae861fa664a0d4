// An allocator that reuses memory only among types with compatible layouts, so that a stale
// reference can never mistake plain data for a link.

pub module

part src/heap_rules, src/proofs/heap

import ./src/extents { Extent, Extents }
import ./src/layouts { Kind, Layout, first_difference, ranges_agree }
import ./src/registry {
  Group, MemberId, Registry, groups_differ_in_size, keeps_kinds, lengths_have_their_groups,
}
import ./src/reports
import ./src/shapes { ArrayType, Shape }
import ./src/size_classes {
  SizeClass, WordCount, granule_words, is_run_over, max_pages, one_more_run, page_granules,
  page_words, runs_are_shortest, slot_size, word_bytes,
}
import ./src/slots { Granule, Slots, keeps_owners, keeps_slots }
import ./src/usage { Usage, changes_count, keeps_counts, tracks_peaks }

pub type TypeId = registry.TypeId
pub type GroupId = registry.GroupId
pub type PageCount = size_classes.PageCount
pub type LengthRange = shapes.LengthRange
pub type Report = reports.Report
pub type GroupReport = reports.GroupReport
pub type TypeReport = reports.TypeReport

pub const page_bytes = size_classes.page_bytes

const cache_line_words = 8

// An id has 32 bits. An array type counts once for each of its groups.
const max_types = 1 << 32

// Describes a type of object. Its size is in bytes, and `links` lists the 8-byte words that hold
// links, counting from 0. Every other word holds plain data. The name is only for reports.
pub data TypeSpec { name: Text, size: Int, links: List<Int> = [], is_private: Bool = false }

// Describes a type of array, which is a header and then up to `max_length` elements, without gaps.
pub data ArraySpec {
  name: Text,
  header: PartSpec = PartSpec { size: 0 },
  element: PartSpec,
  max_length: Int,
  is_private: Bool = false,
}

// An array's header or element. Its size is in bytes, and its links count from its own start.
pub data PartSpec { size: Int, links: List<Int> = [] }

// Refers to an object. Like a pointer it's only a position, so once its object is freed it may come
// to refer to another of the same group. There's no way to make one from a number.
pub type Address { slot: Granule }

pub Address is Equal

// How many bytes from the start of the heap the object is.
pub fn Address.offset(self) -> Int {
  claim never panics
  claim result == 16 * @slot

  @first_word() * word_bytes
}

fn Address.first_word(self) -> Size { @slot * granule_words }

pub type BadType = empty | larger_than_heap | link_outside(Int) | misaligned

BadType is Shown {
  fn text(self) -> Text {
    match self {
      :empty => "a type or an element needs at least one byte, a greatest length has to be at least 1, and a header's size can't be negative"
      :larger_than_heap => "the heap has too few pages for one run of the type"
      :link_outside(word) => "word {word} can't be a link, as it isn't wholly inside the type"
      :misaligned => "an element with links, and its header, need sizes that are multiples of 8"
    }
  }
}

pub data OutOfMemory {}

OutOfMemory is Shown {
  fn text(self) -> Text {
    "the type's group is full, and the heap has too few pages left"
  }
}

pub type Refusal = wrong_group | not_live | no_such_word | wrong_kind | bad_length

Refusal is Shown {
  fn text(self) -> Text {
    match self {
      :wrong_group => "the address doesn't belong to that group"
      :not_live => "there's no live object at the address"
      :no_such_word => "the object's layout has no such word"
      :wrong_kind => "a link can't be used as plain data, or plain data as a link"
      :bad_length => "the type doesn't allow that length, or the count is negative"
    }
  }
}

// `words` holds the pages that have been assigned, and has the capacity for the rest.
pub unique type Heap {
  registry: Registry,
  slots: Slots,
  extents: Extents,
  usage: Usage,
  words: List<u64>,
}
  claim @registry.members.size <= max_types
  claim @words.size == @slots.assigned_pages * page_words
  claim @slots.pools.items.size == @registry.groups.size
  claim every id, group in @registry.groups {
    @slots.pools.items[id].size_class == group.size_class
  }

  // A group holds whole runs, and each has been cut into all of its slots.
  claim every id: GroupId, group in @registry.groups {
    group.size_class.cuts(@slots.pools[id].pages, @slots.slot_count(id))
  }

  // The heap is long enough for a run of any group.
  claim every group in @registry.groups { group.size_class.run_pages <= @slots.page_count }

  // The counts that the report is made from are those of the real objects.
  claim @usage.allocations.items.size == @registry.members.size
  claim @usage.classes.sum(class => class.live) == @slots.live_total()
  claim @usage.group_count() == @registry.groups.size
  claim every id: GroupId, group in @registry.groups {
    @usage.class_of(id).size_class == group.size_class
      and @usage.live(id) == @slots.live_count(id)
      and @usage.live_at_peak(id) <= @slots.slot_count(id)
  }

  claim every pub method { tracks_peaks(old @usage, @usage) }

  // Plain data can only be in words of that kind. A link word holds none or an address, and the
  // padding in a slot is still zero, so it's safe for a longer type to give it either kind.
  claim every address: Address {
    if @is_live(address) {
      every word in 0..@end_of(address) - address.first_word() {
        can_hold(@kind_at(address, word), @words.get(address.first_word() + word) else 0)
      }
    }
  }

  // Each of an array group's slots has a record, and no array is longer than its group's layout.
  claim @extents.page_count() == @slots.assigned_pages
  claim every address: Address {
    if @slots.is_slot(address.slot)
        and @group_at(address) is some(group)
        and @registry.groups[group].is_array {
      @extents.has_record(address.slot)
    }
  }
  claim every address: Address {
    if @is_live(address) and @group_at(address) is some(group) {
      @registry.groups[group].admits(@extent_of(address))
    }
  }

  // A type never changes its layout, its privacy or its group.
  claim every pub method { (old @registry.types).is_prefix_of(@registry.types) }
  claim every pub method { (old @registry.members).is_prefix_of(@registry.members) }
  claim every pub method {
    (old @registry.group_of.items).is_prefix_of(@registry.group_of.items)
  }

  // A word's kind follows from its page's group, its place in a slot and the group's layout. None
  // of those can change.
  claim every pub method { keeps_owners(old @slots, @slots) }
  claim every pub method { keeps_slots(old @slots, @slots) }
  claim every pub method { keeps_kinds(old @registry.groups, @registry.groups) }

  // So however stale an address is, each of its words is still of the kind that it always was.
  claim every pub method {
    every address: Address {
      every word: Int {
        if (old self).kind_at(address, word) is some(kind) { @kind_at(address, word) == kind }
      }
    }
  }

// Reserves all of the heap's memory at once, since growing it would make some allocations slow.
pub fn Heap.new(pages: PageCount) -> Heap {
  claim never panics
  claim result.slots.page_count == pages and result.slots.assigned_pages == 0

  // Spare capacity gets huge pages where the system has them, and a large list of zeros doesn't.
  var words = List<u64>()
  words.reserve_exact(pages * page_words)
  Heap {
    registry: Registry.new(),
    slots: Slots.new(pages),
    extents: Extents.new(pages),
    usage: Usage.new(),
    words,
  }
}

// Adds a type, and puts it in a group. Types can be added at any time.
pub fn Heap.register(edit self, description: TypeSpec) -> TypeId fails BadType {
  claim never panics except [too_many_types]
  claim if old @registry.members.size < max_types { too_many_types never called }
  claim terminates
  claim if succeeds {
    Int(result) == old @registry.types.size and @registry.types.size == Int(result) + 1
  }

  claim fails
    == (not 1 <= description.size <= 4096 * @slots.page_count
      or SizeClass.for_words(description.size.ceil_div(8)).run_pages > @slots.page_count
      or any word in description.links { word < 0 or 8 * word + 8 > description.size })

  claim if fails { identical(self, old self) }
  claim if succeeds { @first_member(result).is_private == description.is_private }
  claim if succeeds { is_layout_of(description, @first_member(result).layout) }
  claim if succeeds { @first_member(result).name == description.name }
  claim if succeeds { @registry.types[result].array is none }
  claim if succeeds {
    @usage.allocations.items == old @usage.allocations.items + [0]
  }

  claim @slots.assigned_pages == old @slots.assigned_pages
  claim @words == old @words
  claim every address: Address { @is_live(address) == (old self).is_live(address) }
  claim every address: Address { @extent_of(address) == (old self).extent_of(address) }

  if @registry.members.size >= max_types { too_many_types() }
  if description.size < 1 { fail :empty }
  if description.size > @slots.page_count * page_bytes { fail :larger_than_heap }

  // A group only takes whole runs, so it isn't enough that one object would fit.
  word_count = description.size.ceil_div(word_bytes)
  if SizeClass.for_words(word_count).run_pages > @slots.page_count { fail :larger_than_heap }

  check_links(description.size, description.links)
  layout = Layout.new(word_count, description.links)
  first_member = @add_member(description.name, layout, description.is_private, none)
  @registry.add_type(first_member, none)
}

// Adds a type of array, and puts it in a group for each of its sizes of slot, smallest first.
pub fn Heap.register_array(edit self, description: ArraySpec) -> TypeId fails BadType {
  claim never panics except [too_many_types]
  claim terminates

  spec is_too_large = description.is_larger_than(old @slots.page_count)
  spec has_link_outside =
    description.header.has_link_outside() or description.element.has_link_outside()
  claim if description.is_empty() {
    fails :empty
  } else if is_too_large {
    fails :larger_than_heap
  } else if has_link_outside {
    fails :link_outside(_)
  } else if description.is_misaligned() {
    fails :misaligned
  } else {
    succeeds
  }

  claim if fails { identical(self, old self) }
  claim if succeeds {
    Int(result) == old @registry.types.size
      and @registry.types.size == Int(result) + 1
      and Int(@registry.types[result].first_member) == old @registry.members.size
      and @registry.types[result].array is some(added)
      and @registry.members.size == old @registry.members.size + added.ranges.size
      and added.shape.header_bytes == description.header.size
      and added.shape.element_bytes == description.element.size
      and added.shape.max_length == description.max_length
  }

  claim every at in old @registry.members.size..@registry.members.size {
    description.describes(@registry.members[at])
  }

  claim every at, count in @usage.allocations.items {
    count == ((old @usage.allocations.items).get(at) else 0)
  }

  claim keeps_objects(old self, self)

  ArraySpec { name, header, element, max_length, is_private } = description
  if element.size < 1 or max_length < 1 or header.size < 0 { fail :empty }
  shape = Shape.of(header.size, element.size, max_length) else fail :larger_than_heap
  array = ArrayType.new(shape)
  if not array.fits_in(@slots.page_count) { fail :larger_than_heap }

  check_links(header.size, header.links)
  check_links(element.size, element.links)
  is_aligned = header.size % word_bytes == 0 and element.size % word_bytes == 0
  if not element.links.is_empty() and not is_aligned { fail :misaligned }
  if @registry.members.size + array.ranges.size > max_types { too_many_types() }

  longest = shape.longest_layout(header.links, element.links)
  first_member = MemberId(@registry.members.size)
  for done, range in array.ranges {
    invariant only_adds_members(old self, self)
      and @registry.members.size == Int(first_member) + done
    invariant every at in Int(first_member)..@registry.members.size {
      description.describes(@registry.members[at])
        and Int(@registry.members[at].type_id) == @registry.types.size
        and @registry.members[at].has_range(array, at - Int(first_member))
    }

    _ = @add_member(name, longest.first_words(shape.words_for(range.greatest)), is_private, range)
  }

  @registry.add_type(first_member, Box.of(array))
}

// Whether the heap has a type of that number. The calls that take a TypeId require it. Another
// heap's id passes too, if it's in range.
pub fn Heap.has_type(self, id: TypeId) -> Bool {
  claim never panics

  Int(id) < @registry.types.size
}

// A type's group never changes, so the answer can be kept. For an array type, it's that of
// length 0.
pub fn Heap.group_of(self, id: TypeId) -> GroupId {
  require @has_type(id)

  claim never panics

  @registry.types[id].first_group
}

// Returns the group that a type's arrays of some length are in, which never changes either.
pub fn Heap.group_for(self, id: TypeId, length: Int) -> GroupId fails Refusal {
  require @has_type(id)

  claim never panics
  claim if @registry.types[id].allows(length) {
    succeeds and result == @registry.group_of_length(id, length)
  } else {
    fails :bad_length
  }

  member = @registry.types[id].member_for(length) else fail :bad_length
  @registry.group_of[member]
}

// Returns a new object, whose links are none and whose data is 0. The work is to zero one slot,
// and at worst to cut one run into at most 256. An array gets length 0.
pub fn Heap.allocate(edit self, id: TypeId) -> Address fails OutOfMemory {
  require @has_type(id)

  claim never panics except [usage.too_many_allocations]
  claim terminates
  claim if fails { identical(self, old self) }

  // A group takes one run of pages, or runs out of memory, just when it has no free slot.
  spec new_pages = (old self).pages_needed((old self).group_of(id))
  claim fails == (old @slots.assigned_pages + new_pages > @slots.page_count)
  claim if succeeds {
    @slots.assigned_pages == old @slots.assigned_pages + new_pages
  }

  // Only allocating assigns pages, so a heap's first allocation succeeds whatever its type.
  claim if old @slots.assigned_pages == 0 { succeeds }

  claim if succeeds { @group_at(result) == @group_of(id) }
  claim if succeeds { not (old self).is_live(result) and @is_live(result) }
  claim if succeeds {
    every word in 0..@first_member(id).layout.size {
      @kind_at(result, word) == @first_member(id).layout.kind_of(word)
    }
  }

  claim if succeeds {
    every word in 0..@registry.groups[@group_of(id)].size_class.slot_words {
      @words[result.first_word() + word] == 0
    }
  }

  // Nothing else is written, even to a free slot.
  claim if succeeds {
    every at, bits in @words {
      result.first_word() <= at < @end_of(result) or bits == ((old @words).get(at) else 0)
    }
  }

  claim if succeeds { @extent_of(result) == @registry.types[id].extent_for(0) }
  claim if succeeds { changes_only(result, old self, self) }
  claim if succeeds {
    @usage.allocations.items == (old @usage.allocations.items).with_item_at(
      Int(@registry.types[id].first_member),
      (old @usage.allocations)[@registry.types[id].first_member] + 1,
    )
  }

  member = @registry.types[id].first_member
  proof lengths_have_their_groups(@registry, id, 0)
  if @registry.types[id].array is not none {
    return @create_with_extent(member, @registry.types[id].extent_for(0))
  }

  @create(member, @registry.types[id].first_group, none)
}

// Returns a new array of some length, and is otherwise like `allocate`.
pub fn Heap.allocate_array(edit self, id: TypeId, length: Int) -> Address
    fails Refusal | OutOfMemory {
  require @has_type(id)

  claim never panics except [usage.too_many_allocations]
  claim terminates
  claim if not @registry.types[id].allows(length) {
    fails Refusal.bad_length
  } else {
    @registry.group_of_length(id, length) is some(group)
      and if (old self).is_out_of_memory(group) { fails OutOfMemory } else { succeeds }
  }

  claim if fails { identical(self, old self) }
  claim if succeeds {
    @registry.types[id].member_for(length) is some(counted)
      and allocates(counted, @registry.types[id].extent_for(length), result, old self, self)
  }

  claim if old @slots.assigned_pages == 0 and @registry.types[id].allows(length) { succeeds }

  member = @registry.types[id].member_for(length) else fail Refusal.bad_length
  proof lengths_have_their_groups(@registry, id, length)
  @create_with_extent(member, @registry.types[id].extent_for(length))
}

// Gives an array a new length, and returns its address. The words that it has both before and after
// are kept, and new ones are zero. It moves just when the new length has another group, which
// counts as an allocation and a free. Links to it aren't updated.
pub fn Heap.resize(edit self, address: Address, id: TypeId, length: Int) -> Address
    fails Refusal | OutOfMemory {
  require @has_type(id)

  spec new_group = (old @registry).group_of_length(id, length)
  spec moves = new_group != (old self).group_at(address)
  claim never panics except [usage.too_many_allocations]
  claim terminates
  claim if (old self).resize_refusal(address, id, length) is some(reason) {
    fails Refusal(refusal) and refusal == reason
  } else {
    new_group is some(target)
      and if moves and (old self).is_out_of_memory(target) { fails OutOfMemory } else { succeeds }
  }

  claim if fails { identical(self, old self) }
  claim if succeeds {
    @is_live(result) and @extent_of(result) == @registry.types[id].extent_for(length)
  }

  claim if succeeds { keeps_words(address, result, old self, self) }
  claim if succeeds and not moves { result == address and stays(address, old self, self) }
  claim if succeeds and moves {
    @registry.types[id].member_for(length) is some(counted)
      and moves_to(result, counted, address, old self, self)
  }

  claim if @registry.types[id].array is none { identical(self, old self) }

  member = @registry.types[id].member_for(length) else fail Refusal.bad_length
  proof lengths_have_their_groups(@registry, id, length)
  group = @group_at(address) else fail Refusal.wrong_group
  stays_put = @registry.group_of[member] == group
  if not stays_put and not @registry.is_in_group(id, group) { fail Refusal.wrong_group }
  if not @is_live(address) { fail Refusal.not_live }

  extent = @registry.types[id].extent_for(length) else return address
  if stays_put {
    @resize_in_place(address, group, extent)
    return address
  }

  proof groups_differ_in_size(@registry, id, group, @registry.group_of[member])
  @move(address, group, member, extent)
}

// Frees an object, so that any type in its group can reuse the slot.
pub fn Heap.free(edit self, address: Address, group: GroupId) fails Refusal {
  claim never panics
  claim never allocates
  claim never frees
  claim succeeds == ((old self).group_at(address) == group and (old self).is_live(address))
  claim if fails { identical(self, old self) } else { not @is_live(address) }
  claim if succeeds { @slots.has_free_slot(group) }
  claim @slots.assigned_pages == old @slots.assigned_pages
  claim @usage.allocations.items == old @usage.allocations.items
  claim changes_only(address, old self, self)

  // No record or marker is left in the freed slot, where it might land on a link.
  claim @words == old @words

  if @group_at(address) != group { fail :wrong_group }
  if not @is_live(address) { fail :not_live }
  @release(address, group)
}

// Returns the group that owns an address's page, whether or not an object is there now.
pub fn Heap.group_at(self, address: Address) -> GroupId? {
  claim never panics

  @slots.owner(address.slot)
}

// Whether some object is at an address. It may not be the one that the address was returned for.
pub fn Heap.is_live(self, address: Address) -> Bool {
  claim never panics

  @slots.is_live(address.slot)
}

// Returns the length of whatever is at an address now. A fixed object's is 0.
pub fn Heap.length_at(self, address: Address) -> Int fails Refusal {
  claim never panics
  claim if @is_live(address) {
    succeeds and result == (@extent_of(address)?.length else 0)
  } else {
    fails :not_live
  }

  group = @slots.live_owner(address.slot) else fail :not_live
  if @registry.groups[group].is_array { @extent_at(address, group).length } else { 0 }
}

pub fn Heap.read_link(self, address: Address, word: Int) -> Address? fails Refusal {
  claim never panics
  claim succeeds == @allows(address, word, :link)
  claim if succeeds { encode_link(result) == @words[address.first_word() + word] }

  target = decode_link(@words[@locate(address, word, :link)])
  if target is some(next) { @prefetch(next) }
  target
}

pub fn Heap.write_link(edit self, address: Address, word: Int, target: Address?) fails Refusal {
  claim never panics
  claim succeeds == (old self).allows(address, word, :link)
  claim if succeeds {
    @words == (old @words).with_item_at(address.first_word() + word, encode_link(target))
  }

  claim if fails { identical(self, old self) }
  claim changes_only(address, old self, self)
  claim identical(self, Heap { ..old self, words: @words })

  at = @locate(address, word, :link)
  @words[at] = encode_link(target)
}

pub fn Heap.read_data(self, address: Address, word: Int) -> u64 fails Refusal {
  claim never panics
  claim succeeds == @allows(address, word, :plain)
  claim if succeeds { result == @words[address.first_word() + word] }

  @words[@locate(address, word, :plain)]
}

pub fn Heap.write_data(edit self, address: Address, word: Int, value: u64) fails Refusal {
  claim never panics
  claim succeeds == (old self).allows(address, word, :plain)
  claim if succeeds {
    @words == (old @words).with_item_at(address.first_word() + word, value)
  }

  claim if fails { identical(self, old self) }
  claim changes_only(address, old self, self)
  claim identical(self, Heap { ..old self, words: @words })

  at = @locate(address, word, :plain)
  @words[at] = value
}

// Copies whole words, as if all of them were read before any was written. A link can only be copied
// to a link, and plain data to plain data. A count of 0 looks at no word.
pub fn Heap.copy_words(
  edit self,
  source: Address,
  source_word: Int,
  target: Address,
  target_word: Int,
  count: Int,
) fails Refusal {
  claim never panics
  claim never allocates
  claim never frees
  claim terminates
  claim if (old self).copy_refusal(source, source_word, target, target_word, count)
      is some(reason) {
    fails Refusal(refusal) and refusal == reason
  } else {
    succeeds
  }

  claim if fails { identical(self, old self) }

  // Each target word can be read in just the way that its source word could, and has its bits.
  claim if succeeds {
    every at in 0..count {
      every kind: Kind {
        @allows(target, target_word + at, kind) == (old self).allows(source, source_word + at, kind)
      }
    }
  }

  spec from = source.first_word() + source_word
  spec to = target.first_word() + target_word
  claim if succeeds {
    every at, bits in @words {
      bits == (old @words).get(if to <= at < to + count { from + at - to } else { at })
    }
  }

  claim changes_only(target, old self, self)
  claim identical(self, Heap { ..old self, words: @words })

  if count < 0 { fail :bad_length }
  source_group = @slots.live_owner(source.slot) else fail :not_live
  target_group = @slots.live_owner(target.slot) else fail :not_live
  if count == 0 { return }

  if not @has_words(source, source_group, source_word, count) { fail :no_such_word }
  if not @has_words(target, target_group, target_word, count) { fail :no_such_word }

  source_layout = @registry.groups[source_group].layout
  target_layout = @registry.groups[target_group].layout
  if not ranges_agree(source_layout, source_word, target_layout, target_word, count) {
    fail :wrong_kind
  }

  @words.copy_items(source.first_word() + source_word, target.first_word() + target_word, count)
}

// Says what separation has cost so far. The claims on `build` say what's proved of the answer.
pub fn Heap.report(self) -> Report {
  claim never panics
  claim result == reports.build(@registry, @slots, @usage)

  // The totals that a caller asks for are those of the rows.
  claim result.cost_bytes() == result.groups.sum(row => row.cost_bytes)
  claim result.rare_cost_bytes()
    == result.groups.sum(row => if row.is_rare { row.cost_bytes } else { 0 })

  reports.build(@registry, @slots, @usage)
}

fn check_links(size: Int, links: [Int]) fails BadType {
  for word in links {
    if not 0 <= word < size / word_bytes { fail :link_outside(word) }
  }
}

fn too_many_types() -> never { panic("a heap can't have more than 2^32 types") }

// Puts the type that's being registered in a group, and starts that group's records if it's new.
fn Heap.add_member(
  edit self,
  name: Str,
  layout: Layout,
  is_private: Bool,
  lengths: LengthRange?,
) -> MemberId {
  proved require @registry.members.size < max_types and WordCount.of(layout.size) is not none
  proved require lengths is not none or layout.is_flat()
  proved require not is_run_over(slot_size(layout.size, lengths is not none), @slots.page_count)

  claim never panics
  claim terminates
  claim only_adds_members(old self, self)
  claim Int(result) == old @registry.members.size and @registry.members.size == Int(result) + 1
  claim @registry.members[result].layout == layout
    and @registry.members[result].is_private == is_private
  claim @registry.members[result].name == name
    and @registry.members[result].lengths?.value == lengths
  claim Int(@registry.members[result].type_id) == @registry.types.size

  member = @registry.add_member(name, layout, is_private, lengths)
  @usage.add_member()
  group = @registry.group_of[member]
  proof runs_are_shortest(@registry.groups[group].size_class, @slots.page_count)
  if @slots.pools.get(group) is none {
    @slots.add_group(@registry.groups[group].size_class)
    @usage.add_group(@registry.groups[group].size_class)
  }

  member
}

// Unlike `create`, this isn't inline, so that arrays don't slow down the allocation of fixed types.
fn Heap.create_with_extent(edit self, member: MemberId, extent: Extent?) -> Address
    fails OutOfMemory {
  proved require @registry.group_of.get(member) is some(group)
    and @registry.groups[group].admits(extent)

  claim never panics except [usage.too_many_allocations]
  claim fails == (old self).is_out_of_memory(@registry.group_of[member])
  claim if fails {
    identical(self, old self)
  } else {
    allocates(member, extent, result, old self, self)
  }

  claim if succeeds { counts_one_more(@registry.group_of[member], old self, self) }

  @create(member, @registry.group_of[member], extent)
}

// Makes an object in a member's group, which first takes more pages if it has no free slot.
inline fn Heap.create(edit self, member: MemberId, group: GroupId, extent: Extent?) -> Address
    fails OutOfMemory {
  proved require @registry.group_of.get(member) == group and @registry.groups[group].admits(extent)

  claim never panics except [usage.too_many_allocations]
  claim fails == (old self).is_out_of_memory(group)
  claim if fails {
    identical(self, old self)
  } else {
    allocates(member, extent, result, old self, self)
  }

  claim if succeeds { counts_one_more(group, old self, self) }

  // Without this, the proof that the group has a pool is slow to find.
  prove Int(group) < @slots.pools.items.size
  if not @slots.has_vacancy(group) {
    if not @slots.has_pages_for(group) { fail OutOfMemory {} }
    @add_run(group)
  }

  @fill_vacancy(member, group, extent)
}

// Gives a group more pages. They fit in the capacity that `new` reserved, so nothing is moved.
fn Heap.add_run(edit self, group: GroupId) {
  proved require Int(group) < @slots.pools.items.size and @slots.has_pages_for(group)

  claim never panics
  claim @slots.has_vacancy(group)
  claim @slots.assigned_pages
    == old @slots.assigned_pages + @registry.groups[group].size_class.run_pages
  claim keeps_owners(old @slots, @slots) and keeps_slots(old @slots, @slots)
  claim every address: Address { is_unchanged(address, old self, self) }
  claim every at, bits in @words { bits == ((old @words).get(at) else 0) }

  proof one_more_run(
    @slots.pools[group].size_class,
    @slots.pools[group].pages,
    @slots.slot_count(group),
  )
  @slots.assign_run(group)
  @words.grow_to(@slots.assigned_pages * page_words, 0)

  // An array's extent is in the record of the page that it starts on.
  Group { is_array, size_class, .. } = @registry.groups[group]
  starting_pages = if size_class.run_slots == 1 { 1 } else { size_class.run_pages }
  @extents.add_pages(size_class.run_pages, if is_array { starting_pages } else { 0 })
}

// Makes an object in one of its group's free slots.
inline fn Heap.fill_vacancy(
  edit self,
  member: MemberId,
  group: GroupId,
  extent: Extent?,
) -> Address {
  proved require @registry.group_of.get(member) == group and @slots.has_vacancy(group)
  proved require @registry.groups[group].admits(extent)

  claim never panics except [usage.too_many_allocations]
  claim never allocates
  claim never frees
  claim allocates(member, extent, result, old self, self)
  claim counts_one_more(group, old self, self)

  slot = @slots.acquire(group)
  @usage.count_allocation(member, group)

  slot_words = @slots.pools[group].size_class.slot_words
  if extent is some(array) { @extents.set(slot, slot_words, array) }

  address = Address { slot }
  start = address.first_word()
  end = start + slot_words

  // The group's next objects will probably go just after this one.
  for line in 3..5 { @words.prefetch(start + line * cache_line_words) }
  prove 0 <= start <= end <= @words.size
  zero_slot(edit @words[start..end])
  proof others_keep_clear(old self, address, group)
  address
}

inline fn Heap.release(edit self, address: Address, group: GroupId) {
  proved require @is_live(address) and @group_at(address) == group

  claim never panics
  claim every other: Address {
    @is_live(other) == (other != address and (old self).is_live(other))
  }

  claim every other: Address { @group_at(other) == (old self).group_at(other) }
  claim keeps_owners(old @slots, @slots) and keeps_slots(old @slots, @slots)
  claim tracks_peaks(old @usage, @usage) and changes_count(old @usage, @usage, group, -1)

  @slots.release(group, address.slot)
  @usage.count_free(group)
}

// Words that are dropped can't be reached, so they're only zeroed if they're added again.
fn Heap.resize_in_place(edit self, address: Address, group: GroupId, extent: Extent) {
  proved require @is_live(address) and @group_at(address) == group
  proved require @registry.groups[group].admits(extent)

  claim never panics
  claim never allocates
  claim never frees
  claim @extent_of(address) == extent and keeps_words(address, address, old self, self)
  claim stays(address, old self, self)

  start = address.first_word()
  kept = min(@word_count(address, group), extent.words)
  @words[start + kept..start + extent.words].fill(0)
  @extents.set(address.slot, @registry.groups[group].size_class.slot_words, extent)
}

fn Heap.move(
  edit self,
  address: Address,
  group: GroupId,
  member: MemberId,
  extent: Extent,
) -> Address fails OutOfMemory {
  proved require @is_live(address)
    and @group_at(address) == group
    and @registry.groups[group].is_array
  proved require @registry.group_of.get(member) is some(target)
    and @registry.groups[target].admits(extent)

  proved require @registry.groups[@registry.group_of[member]].size_class
    != @registry.groups[group].size_class

  claim never panics except [usage.too_many_allocations]
  claim fails == (old self).is_out_of_memory(@registry.group_of[member])
  claim if fails { identical(self, old self) }
  claim tracks_peaks(old @usage, @usage)
  claim keeps_owners(old @slots, @slots) and keeps_slots(old @slots, @slots)
  claim if succeeds {
    @extent_of(result) == extent and keeps_words(address, result, old self, self)
  }

  claim if succeeds { moves_to(result, member, address, old self, self) }

  kept = min(@word_count(address, group), extent.words)
  moved = @create_with_extent(member, extent)
  proof others_keep_clear(self, moved, @registry.group_of[member])
  prove address.first_word() + kept <= @end_of(address)
    and moved.first_word() + extent.words <= @end_of(moved)
  prove every other: Address {
    if (old self).is_live(other) { @end_of(other) == (old self).end_of(other) }
  }

  copy_kept_words(
    edit @words,
    address.first_word(),
    @registry.groups[group].layout,
    moved.first_word(),
    @registry.groups[@registry.group_of[member]].layout,
    kept,
  )
  @release(address, group)
  moved
}

// Copies an array's first words to a new one. It may have been made as a longer type than it's
// being resized as, and then the two groups can disagree about its last words. Those stay zero,
// since copying them would turn plain data into a link, or the reverse.
fn copy_kept_words(
  edit words: [u64],
  from: Size,
  from_layout: Layout,
  to: Size,
  to_layout: Layout,
  count: Size,
) {
  proved require count <= min(from_layout.size, to_layout.size)
  proved require min(from, to) + count <= max(from, to) <= words.size - count

  claim never panics
  claim words.size == old words.size and every at, bits in words {
    word = at - to
    is_copied = 0 <= word < count and from_layout.kind_of(word) == to_layout.kind_of(word)
    bits == (old words)[if is_copied { from + word } else { at }]
  }

  agreed = min(first_difference(from_layout, to_layout) else count, count)
  words.copy_items(from, to, agreed)
  for word in agreed..count {
    if from_layout.get(word) == to_layout.get(word) { words[to + word] = words[from + word] }
  }
}

// Finds a word of an object. The page says what kind it is, so nothing here trusts the caller.
// Without `inline`, the session benchmark takes about a fifth longer.
inline fn Heap.locate(self, address: Address, word: Int, kind: Kind) -> Int fails Refusal {
  group = @slots.live_owner(address.slot) else fail :not_live

  // This is a shortcut past `check_word`, for a word that every object of the group has. A negative
  // word wraps to a huge one, so it takes just one comparison.
  Group { assured_words, layout, .. } = @registry.groups[group]
  number = u64.wrap(word)
  if number < u64(assured_words) {
    if layout.flat_kind_at(Int(number)) != kind { fail :wrong_kind }
  } else {
    @check_word(address, group, word, kind)
  }

  address.first_word() + word
}

// Refuses a word that a live object doesn't have, or has as the other kind. This is apart from
// `locate` so that reads and writes stay small enough to be inlined.
fn Heap.check_word(self, address: Address, group: GroupId, word: Int, kind: Kind) fails Refusal {
  proved require @is_live(address) and @group_at(address) == group

  if not 0 <= word < @word_count(address, group) { fail :no_such_word }
  if @registry.groups[group].layout.kind_at(word) != kind { fail :wrong_kind }
}

// Returns how many words a live object has. A fixed one has all of its group's.
inline fn Heap.word_count(self, address: Address, group: GroupId) -> Int {
  proved require @is_live(address) and @group_at(address) == group

  claim never panics
  claim result == (@extent_of(address)?.words else @registry.groups[group].layout.size)

  Group { is_array, layout, .. } = @registry.groups[group]
  if is_array { @extent_at(address, group).words } else { layout.size }
}

// Returns the extent of a live array.
inline fn Heap.extent_at(self, address: Address, group: GroupId) -> Extent {
  proved require @is_live(address) and @group_at(address) == group
  proved require @registry.groups[group].is_array

  claim never panics
  claim result == @extent_of(address)

  @extents.get(address.slot, @registry.groups[group].size_class.slot_words)
}

// Whether a live object has every word of a range. It subtracts, since adding might overflow.
fn Heap.has_words(self, address: Address, group: GroupId, first: Int, count: Int) -> Bool {
  proved require @is_live(address) and @group_at(address) == group and count >= 1

  claim never panics
  claim result == @can_read(address, first, count)

  size = @word_count(address, group)

  // A range that doesn't fit has this word.
  spec outside = if first < 0 { first } else { max(first, size) }
  prove not @allows(address, outside, :link) and not @allows(address, outside, :plain)
  0 <= first <= size - count
}

// A link that's read is usually followed, and the object's neighbors were probably made just after
// it, so they'll be wanted soon too. The address may be stale or foreign, as this is only a hint.
fn Heap.prefetch(self, address: Address) {
  @slots.prefetch(address.slot)
  for line in 0..6 {
    @words.prefetch(address.first_word() + line * cache_line_words)
  }
}

// The size of the next slot is hard to predict. So all the small ones get the same stores, which
// overlap as needed, and so do all the medium ones. That's faster than a loop up to the size.
fn zero_slot(edit words: [u64]) {
  claim every word in words { word == 0 }

  if 2 <= words.size <= 16 {
    // The sums of any of these three steps reach every pair of words.
    short = min(2, words.size - 2)
    middle = min(4, words.size - 2 - short)
    long = words.size - 2 - short - middle
    zero_two_pairs(edit words, 0, short)
    zero_two_pairs(edit words, middle, short)
    zero_two_pairs(edit words, long, short)
    zero_two_pairs(edit words, long + middle, short)
  } else if 16 <= words.size <= 64 {
    for part in 0..4 {
      at = min(16 * part, words.size - 16)
      words[at..][..16].fill(0)
    }
  } else {
    words.fill(0)
  }
}

inline fn zero_two_pairs(edit words: [u64], at: Int, gap: Int) {
  words[at..][..2].fill(0)
  words[at + gap..][..2].fill(0)
}

// A link is stored as one more than its slot, so that a zeroed word is none.
fn encode_link(target: Address?) -> u64 {
  claim decode_link(result) == target
  claim (result == 0) == (target is none)

  if target is some(address) { u64(address.slot) + 1 } else { 0 }
}

fn decode_link(bits: u64) -> Address? {
  if bits == 0 { none } else { Address { slot: Int(bits - 1) } }
}

// A word of memory can be reached through only one address, so it has only that address's kind.
pub proof fn addresses_share_no_word(heap: Heap, a: Address, a_word: Int, b: Address, b_word: Int) {
  require heap.slots.is_slot(a.slot), heap.kind_at(a, a_word) is not none
  require heap.slots.is_slot(b.slot), heap.kind_at(b, b_word) is not none

  claim a == b or a.first_word() + a_word != b.first_word() + b_word
}

// No word of a private type's slot is on the same page as a word of another type's.
pub proof fn private_types_share_no_page(
  heap: Heap,
  secret: TypeId,
  a: Address,
  other: TypeId,
  b: Address,
) {
  require Int(secret) < heap.registry.types.size, heap.first_member(secret).is_private
  require Int(other) < heap.registry.types.size, other != secret
  require heap.slots.is_slot(a.slot),
    heap.group_at(a) is some(a_group) and heap.registry.has_group(secret, a_group)
  require heap.slots.is_slot(b.slot),
    heap.group_at(b) is some(b_group) and heap.registry.has_group(other, b_group)

  claim every a_word in a.first_word()..heap.end_of(a) {
    every b_word in b.first_word()..heap.end_of(b) { a_word / 512 != b_word / 512 }
  }
}
