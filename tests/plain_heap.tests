// A slow and obvious heap, which gives the answers that the real one has to. It shares only the
// sizes of slots and runs with it. An address here is an offset in bytes.

import layoutheap { GroupId, GroupReport, Refusal, Report, TypeId, TypeReport, TypeSpec }
import /src/size_classes { SizeClass }

type Group {
  size_class: SizeClass,
  is_private: Bool,
  is_link: List<Bool>,
  types: List<TypeReport> = [],
  // The free slots of each KiB that has any. The one that most recently got its first is last.
  vacancies: List<List<Int>> = [],
  live: Int = 0,
  at_peak: Int = 0,
}

pub type PlainHeap {
  pages: Int,
  groups: List<Group> = [],
  type_groups: List<Int> = [],
  owners: List<Int> = [],
  // The words that have been written to each live object.
  objects: Map<Int, Map<Int, u64>> = Map(),
}

pub fn PlainHeap.new(pages: Int) -> PlainHeap { PlainHeap { pages } }

// Returns the type's group, or none if one run of its slots is longer than the heap.
pub fn PlainHeap.register(edit self, description: TypeSpec) -> Int? {
  var is_link = List.filled(description.size.ceil_div(8), false)
  for word in description.links { is_link[word] = true }
  size_class = SizeClass.for_words(is_link.size)
  if size_class.run_pages > @pages { return none }

  at = @groups.find_where(
    group => group.size_class == size_class
      and not group.is_private
      and not description.is_private
      and (group.is_link.starts_with(is_link) or is_link.starts_with(group.is_link))
  ) else @groups.size
  if at == @groups.size {
    @groups.push(Group { size_class, is_private: description.is_private, is_link })
  }

  edit group = @groups[at]
  if is_link.size > group.is_link.size { group.is_link = is_link }
  group.types.push(TypeReport {
    id: TypeId(@type_groups.size),
    name: description.name,
    allocations: 0,
  })

  @type_groups.push(at)
  at
}

pub fn PlainHeap.allocate(edit self, id: TypeId) -> Int? {
  at = @type_groups[Int(id)]
  edit group = @groups[at]
  size_class = group.size_class
  if group.vacancies.is_empty() {
    if @owners.size + size_class.run_pages > @pages { return none }
    for slot in reverse 0..size_class.run_slots {
      group.vacate(4096 * @owners.size + 8 * slot * size_class.slot_words)
    }

    @owners.grow_by(size_class.run_pages, at)
  }

  offsets = (group.vacancies.pop() else panic("a run has a slot")).sorted()
  if offsets.size > 1 { group.vacancies.push(copy offsets[1..]) }
  @objects[offsets[0]] = Map()
  group.live += 1
  for edit member in group.types {
    if member.id == id { member.allocations += 1 }
  }

  if @groups.sum(other => if other.size_class == size_class {
    other.live - other.at_peak
  } else {
    0
  }) > 0 {
    for edit other in @groups {
      if other.size_class == size_class { other.at_peak = other.live }
    }
  }

  offsets[0]
}

fn Group.vacate(edit self, offset: Int) {
  if @vacancies.find_where(offsets => offsets[0] / 1024 == offset / 1024) is some(at) {
    @vacancies[at].push(offset)
  } else {
    @vacancies.push([offset])
  }
}

pub fn PlainHeap.free(edit self, offset: Int, group: Int) -> Refusal? {
  if @group_at(offset) != group { return :wrong_group }
  if @objects.swap_remove(offset) is none { return :not_live }
  @groups[group].vacate(offset)
  @groups[group].live -= 1
  none
}

pub fn PlainHeap.group_at(self, offset: Int) -> Int? { @owners.get(offset / 4096) }

pub fn PlainHeap.is_live(self, offset: Int) -> Bool { @objects.has(offset) }

// Says why a word can't be used as a link, or as data.
pub fn PlainHeap.refusal(self, offset: Int, word: Int, as_link: Bool) -> Refusal? {
  if not @is_live(offset) { return :not_live }
  is_link = @groups[@owners[offset / 4096]].is_link.get(word) else return :no_such_word
  if is_link == as_link { none } else { :wrong_kind }
}

// Returns none for a word that hasn't been written.
pub fn PlainHeap.get(self, offset: Int, word: Int) -> u64? { @objects[offset].get(word) }

pub fn PlainHeap.set(edit self, offset: Int, word: Int, value: u64?) {
  edit words = @objects.get(offset) else panic("only a live object is written")
  if value is some(bits) { words[word] = bits } else { _ = words.swap_remove(word) }
}

pub fn PlainHeap.report(self) -> Report {
  var groups = List<GroupReport>()
  for at, group in @groups {
    var busier = 0
    for other_at, other in @groups {
      if other.size_class == group.size_class and (other.at_peak, at) > (group.at_peak, other_at) {
        busier += other.at_peak
      }
    }

    pages = @owners.count(owner => owner == at)
    groups.push(GroupReport {
      id: GroupId(at),
      slot_bytes: 8 * group.size_class.slot_words,
      is_private: group.is_private,
      types: group.types,
      live_objects: group.live,
      objects_at_peak: group.at_peak,
      held_bytes: 4096 * pages,
      spare_bytes: 4096 * pages - group.bytes_for(group.live),
      cost_bytes: 4096 * pages - group.bytes_for(busier + group.at_peak) + group.bytes_for(busier),
      is_rare: pages > 0 and 4096 * pages <= group.bytes_for(16),
    })
  }

  Report {
    held_bytes: 4096 * @owners.size,
    unassigned_bytes: 4096 * (@pages - @owners.size),
    unseparated_bytes: groups.sum(group => group.held_bytes - group.cost_bytes),
    groups: groups.sorted_by(group => -group.cost_bytes),
  }
}

fn Group.bytes_for(self, objects: Int) -> Int {
  4096 * @size_class.run_pages * objects.ceil_div(@size_class.run_slots)
}
