// A slow and obvious heap, which gives the answers that the real one has to. It shares only the
// sizes of slots and runs with it. An address here is an offset in bytes.

import layoutheap {
  ArraySpec, GroupId, GroupReport, LengthRange, Refusal, Report, TypeId, TypeReport, TypeSpec,
}
import /src/size_classes { SizeClass }

type Group {
  size_class: SizeClass,
  is_private: Bool,
  is_array: Bool,
  is_link: List<Bool>,
  types: List<TypeReport> = [],
  // The free slots of each KiB that has any. The one that most recently got its first is last.
  vacancies: List<List<Int>> = [],
  live: Int = 0,
  at_peak: Int = 0,
}

// Where a type's objects of one length go, and how many words they have.
type Placement { group: Int, length: Int, words: Int }

pub type PlainHeap {
  pages: Int,
  groups: List<Group> = [],
  // Each type has a placement for each length that it allows.
  types: List<List<Placement>> = [],
  owners: List<Int> = [],
  // The words that have been written to each live object.
  objects: Map<Int, Map<Int, u64>> = Map(),
  placements: Map<Int, Placement> = Map(),
}

pub fn PlainHeap.new(pages: Int) -> PlainHeap { PlainHeap { pages } }

// Returns the type's group, or none if one run of its slots is longer than the heap.
pub fn PlainHeap.register(edit self, description: TypeSpec) -> Int? {
  var is_link = List.filled(description.size.ceil_div(8), false)
  for word in description.links { is_link[word] = true }
  size_class = SizeClass.for_words(is_link.size)
  if size_class.run_pages > @pages { return none }

  own = Group { size_class, is_private: description.is_private, is_array: false, is_link }
  group = @join(own, description.name, none)
  @types.push([Placement { group, length: 0, words: own.is_link.size }])
  group
}

// Returns false if a run for some length is longer than the heap.
pub fn PlainHeap.register_array(edit self, description: ArraySpec) -> Bool {
  ArraySpec { name, header, element, max_length, is_private } = description
  bytes = List.filled_by(max_length + 1, length => header.size + length * element.size)
  classes = bytes.map(size => array_class(if size == 0 { bytes[1] } else { size }))
  if classes.any(size_class => size_class.run_pages > @pages) { return false }

  var placements = List<Placement>()
  for greatest, size_class in classes {
    if classes.get(greatest + 1) == size_class { continue }
    var is_link = List.filled(bytes[greatest].ceil_div(8), false)
    for word in header.links { is_link[word] = true }
    for start in bytes[..greatest] {
      for word in element.links { is_link[start / 8 + word] = true }
    }

    least = placements.size
    own = Group { size_class, is_private, is_array: true, is_link }
    group = @join(own, name, LengthRange { least, greatest })
    for length in least..=greatest {
      placements.push(Placement { group, length, words: bytes[length].ceil_div(8) })
    }
  }

  @types.push(placements)
  true
}

fn array_class(bytes: Int) -> SizeClass {
  if bytes <= 16_384 { return SizeClass.for_words(bytes.ceil_div(8)) }
  var power = 16_384
  while 2 * power < bytes { power *= 2 }
  SizeClass.for_words(bytes.round_up(power / 4) / 8)
}

// Puts the next type in the first group that's compatible with its own, and returns that.
fn PlainHeap.join(edit self, own: Group, name: Str, lengths: LengthRange?) -> Int {
  at = @groups.find_where(
    group => group.size_class == own.size_class
      and group.is_array == own.is_array
      and not group.is_private
      and not own.is_private
      and (group.is_link.starts_with(own.is_link) or own.is_link.starts_with(group.is_link))
  ) else @groups.size
  if at == @groups.size { @groups.push(own) }

  edit group = @groups[at]
  if own.is_link.size > group.is_link.size { group.is_link = own.is_link }
  group.types.push(TypeReport { id: TypeId(@types.size), name, allocations: 0, lengths })
  at
}

pub fn PlainHeap.allocate(edit self, id: TypeId, length: Int) -> Int? {
  at = @types[Int(id)][length].group
  edit group = @groups[at]
  size_class = group.size_class
  if group.vacancies.is_empty() {
    if @owners.size + size_class.run_pages > @pages { return none }
    for slot in reverse 0..size_class.run_slots {
      group.vacate(4096 * @owners.size + 8 * slot * size_class.slot_words)
    }

    @owners.grow_by(size_class.run_pages, at)
  }

  offsets = (group.vacancies.pop() else panic("a run has a slot")).sorted()
  if offsets.size > 1 { group.vacancies.push(copy offsets[1..]) }
  @objects[offsets[0]] = Map()
  @placements[offsets[0]] = @types[Int(id)][length]
  group.live += 1
  for edit member in group.types {
    if member.id == id { member.allocations += 1 }
  }

  if @groups.sum(other => if other.size_class == size_class {
    other.live - other.at_peak
  } else {
    0
  }) > 0 {
    for edit other in @groups {
      if other.size_class == size_class { other.at_peak = other.live }
    }
  }

  offsets[0]
}

fn Group.vacate(edit self, offset: Int) {
  if @vacancies.find_where(offsets => offsets[0] / 1024 == offset / 1024) is some(at) {
    @vacancies[at].push(offset)
  } else {
    @vacancies.push([offset])
  }
}

pub fn PlainHeap.free(edit self, offset: Int, group: Int) -> Refusal? {
  if @group_at(offset) != group { return :wrong_group }
  if @objects.swap_remove(offset) is none { return :not_live }
  @groups[group].vacate(offset)
  @groups[group].live -= 1
  none
}

// Says why an array can't be resized, other than for lack of memory.
pub fn PlainHeap.resize_refusal(self, offset: Int, id: TypeId, length: Int) -> Refusal? {
  if @group_for(id, length) is none { return :bad_length }
  if not @types[Int(id)].any(placement => placement.group == @group_at(offset)) {
    return :wrong_group
  }

  if @is_live(offset) { none } else { :not_live }
}

pub fn PlainHeap.resize(edit self, offset: Int, id: TypeId, length: Int) -> Int? {
  before = @placements[offset]
  after = @types[Int(id)][length]
  var kept = copy @objects[offset], target = offset
  if not @groups[before.group].is_array { return offset }
  if after.group != before.group {
    target = try @allocate(id, length)
    _ = @free(offset, before.group)
  }

  kept.retain(
    (word, _) => word < after.words
      and @groups[before.group].is_link[word] == @groups[after.group].is_link[word]
  )
  @objects[target] = kept
  @placements[target] = after
  target
}

pub fn PlainHeap.max_length(self, id: TypeId) -> Int { @types[Int(id)].size - 1 }

pub fn PlainHeap.group_for(self, id: TypeId, length: Int) -> Int? {
  @types[Int(id)].get(length)?.group
}

pub fn PlainHeap.length_at(self, offset: Int) -> Int? {
  if @is_live(offset) { @placements[offset].length } else { none }
}

pub fn PlainHeap.group_at(self, offset: Int) -> Int? { @owners.get(offset / 4096) }

pub fn PlainHeap.is_live(self, offset: Int) -> Bool { @objects.has(offset) }

// Says why a word can't be used as a link, or as data.
pub fn PlainHeap.refusal(self, offset: Int, word: Int, as_link: Bool) -> Refusal? {
  if not @is_live(offset) { return :not_live }
  group = @groups[@owners[offset / 4096]]
  if group.is_array and word >= @placements[offset].words { return :no_such_word }
  is_link = group.is_link.get(word) else return :no_such_word
  if is_link == as_link { none } else { :wrong_kind }
}

// Returns none for a word that hasn't been written.
pub fn PlainHeap.get(self, offset: Int, word: Int) -> u64? { @objects[offset].get(word) }

pub fn PlainHeap.set(edit self, offset: Int, word: Int, value: u64?) {
  edit words = @objects.get(offset) else panic("only a live object is written")
  if value is some(bits) { words[word] = bits } else { _ = words.swap_remove(word) }
}

// Reads every word, and then writes every word.
pub fn PlainHeap.copy_words(
  edit self,
  source: Int,
  source_word: Int,
  target: Int,
  target_word: Int,
  count: Int,
) -> Refusal? {
  if count < 0 { return :bad_length }
  if not @is_live(source) or not @is_live(target) { return :not_live }

  // Reading a word as a link says whether it's there, and also which kind it is.
  source_reads = List.filled_by(count, at => @refusal(source, source_word + at, as_link: true))
  target_reads = List.filled_by(count, at => @refusal(target, target_word + at, as_link: true))
  if (source_reads + target_reads).has(:no_such_word) { return :no_such_word }
  if source_reads != target_reads { return :wrong_kind }

  values = List.filled_by(count, at => @get(source, source_word + at))
  for at, value in values { @set(target, target_word + at, value) }
  none
}

pub fn PlainHeap.report(self) -> Report {
  var groups = List<GroupReport>()
  for at, group in @groups {
    var busier = 0
    for other_at, other in @groups {
      if other.size_class == group.size_class and (other.at_peak, at) > (group.at_peak, other_at) {
        busier += other.at_peak
      }
    }

    pages = @owners.count(owner => owner == at)
    groups.push(GroupReport {
      id: GroupId(at),
      slot_bytes: 8 * group.size_class.slot_words,
      is_private: group.is_private,
      types: group.types,
      live_objects: group.live,
      objects_at_peak: group.at_peak,
      held_bytes: 4096 * pages,
      spare_bytes: 4096 * pages - group.bytes_for(group.live),
      cost_bytes: 4096 * pages - group.bytes_for(busier + group.at_peak) + group.bytes_for(busier),
      is_rare: pages > 0 and 4096 * pages <= group.bytes_for(16),
    })
  }

  Report {
    held_bytes: 4096 * @owners.size,
    unassigned_bytes: 4096 * (@pages - @owners.size),
    unseparated_bytes: groups.sum(group => group.held_bytes - group.cost_bytes),
    groups: groups.sorted_by(group => -group.cost_bytes),
  }
}

fn Group.bytes_for(self, objects: Int) -> Int {
  4096 * @size_class.run_pages * objects.ceil_div(@size_class.run_slots)
}
