// Works out how much memory separation costs, and which groups and types account for it.

part report_rules, proofs/reports

import unicode
import ./registry { GroupId, MemberId, Registry, TypeId }
import ./shapes { LengthRange }
import ./size_classes { SizeClass, max_pages, page_bytes, word_bytes }
import ./slots { Slots }
import ./usage { ClassUsage, Usage }

// A rare group holds no more runs than this many of its objects would need.
const rare_objects = 16

pub data Report {
  // The pages that have been assigned to groups.
  held_bytes: Int,
  // The rest of the heap, which hasn't been given to any group yet.
  unassigned_bytes: Int,
  // What the same calls would have needed if all types with the same slot size shared their pages.
  unseparated_bytes: Int,
  // Every group, with the costliest first. Their costs add up to the whole cost.
  groups: List<GroupReport>,
}

pub data GroupReport {
  id: GroupId,
  slot_bytes: Int,
  is_private: Bool,
  types: List<TypeReport>,
  live_objects: Int,
  // How many objects it had when those with its slot size, in all groups, were at their most.
  objects_at_peak: Int,
  held_bytes: Int,
  // What it holds beyond the fewest runs that could hold its live objects, wherever those lie.
  spare_bytes: Int,
  cost_bytes: Int,
  // Whether it holds some pages, but no more than 16 of its objects would need, in whole runs.
  is_rare: Bool,
}

// An array type is listed in each of its groups, with the lengths and allocations that it has
// there.
pub data TypeReport { id: TypeId, name: Text, allocations: Int, lengths: LengthRange? = none }

pub fn Report.cost_bytes(self) -> Int { @held_bytes - @unseparated_bytes }

// Returns the rare groups that cost something, with the costliest first. A type that's seldom used
// but shares a busy group isn't in one, since it costs nothing.
pub fn Report.costly_rare_groups(self) -> List<GroupReport> {
  @groups.filter(group => group.is_rare and group.cost_bytes > 0)
}

pub fn Report.rare_cost_bytes(self) -> Int { @costly_rare_groups().sum(group => group.cost_bytes) }

pub fn Report.spare_bytes(self) -> Int {
  claim result == @groups.sum(group => group.spare_bytes)

  @groups.sum(group => group.spare_bytes)
}

// Prints the totals, and then a row for each group that costs something or has spare memory.
pub Report is Shown {
  fn text(self) -> Text {
    totals = unicode.format_table(
      [
        ["Held by groups", kibibytes(@held_bytes)],
        ["Needed without separation", kibibytes(@unseparated_bytes)],
        ["Cost of separation", kibibytes(@cost_bytes())],
        ["Of that, due to rare types", kibibytes(@rare_cost_bytes())],
        ["Spare in groups", kibibytes(@spare_bytes())],
        ["Not yet given to a group", kibibytes(@unassigned_bytes)],
      ],
      [:left, :right],
    )

    var rows: List<List<Text>> = [
      ["Cost", "Held", "Spare", "Slot", "At peak", "Rare", "Types (allocations)"],
    ]
    for group in @groups {
      if group.cost_bytes > 0 or group.spare_bytes > 0 { rows.push(group.row()) }
    }

    if rows.size == 1 { return totals }
    "{totals}\n{unicode.format_table(rows, [:right, :right, :right, :right, :right])}"
  }
}

fn GroupReport.row(self) -> List<Text> {
  names = @types.map(member => member.label()).join(", ")
  [
    kibibytes(@cost_bytes),
    kibibytes(@held_bytes),
    kibibytes(@spare_bytes),
    "{@slot_bytes.with_commas()} B",
    @objects_at_peak.with_commas(),
    if @is_rare { "yes" } else { "no" },
    if @is_private { "private {names}" } else { names },
  ]
}

fn TypeReport.label(self) -> Text {
  allocations = @allocations.with_commas()
  range = @lengths else return "{@name} ({allocations})"
  "{@name}[{range.least.with_commas()}-{range.greatest.with_commas()}] ({allocations})"
}

// Every amount that's printed is a whole number of pages, so this loses nothing.
fn kibibytes(bytes: Int) -> Text { "{(bytes / 1024).with_commas()} KiB" }

pub fn build(registered: Registry, pages: Slots, counts: Usage) -> Report {
  proved require are_in_step(registered, pages, counts)

  claim never panics
  claim terminates
  claim lists_groups(result.groups, registered, pages, counts)
  claim result.held_bytes == 4096 * pages.assigned_pages
  claim result.held_bytes + result.unassigned_bytes == 4096 * pages.page_count
  claim result.unseparated_bytes == bytes_for_peaks(counts.classes)

  // The groups' shares add up to the totals, and the costliest comes first.
  claim result.groups.sum(row => row.held_bytes) == result.held_bytes
  claim result.groups.sum(row => row.cost_bytes) == result.held_bytes - result.unseparated_bytes
  claim has_costs_in_range(result.groups)
  claim every at in 1..result.groups.size {
    result.groups[at - 1].cost_bytes >= result.groups[at].cost_bytes
  }

  var groups = list_groups(registered, pages, counts)
  spec listed = groups.items
  proof groups_hold_their_peaks(listed, registered, pages, counts)

  var unseparated_bytes = 0
  for done, class in counts.classes {
    invariant changes_only_costs(listed, groups.items) and has_costs_in_range(groups.items)
    invariant groups.items.sum(row => row.cost_bytes)
      == 4096 * pages.assigned_pages - unseparated_bytes
    invariant unseparated_bytes == bytes_for_peaks(counts.classes[..done])
    invariant every later in counts.classes[done..] {
      every id in later.groups { groups[id].cost_bytes == groups[id].held_bytes }
    }

    share_out_cost(class, edit groups)
    unseparated_bytes += bytes_to_hold(class.size_class, class.peak)
  }

  Report {
    held_bytes: pages.assigned_pages * page_bytes,
    unassigned_bytes: (pages.page_count - pages.assigned_pages) * page_bytes,
    unseparated_bytes,
    groups: groups.items.sorted_by(group => -group.cost_bytes),
  }
}

// A group's spare memory is whole runs, and is all that it holds just when it has no live object.
// The rest of its runs have a slot for each of its objects, and one run fewer wouldn't.
pub proof fn spare_runs_are_unneeded(
  row: GroupReport,
  registered: Registry,
  pages: Slots,
  counts: Usage,
) {
  require are_in_step(registered, pages, counts), describes(row, registered, pages, counts)

  spec size_class = registered.groups[row.id].size_class
  spec run_bytes = 4096 * size_class.run_pages
  spec kept_slots = (row.held_bytes - row.spare_bytes) / run_bytes * size_class.run_slots
  claim row.spare_bytes >= 0 and row.spare_bytes % run_bytes == 0
  claim (row.spare_bytes == row.held_bytes) == (row.live_objects == 0)
  claim kept_slots - size_class.run_slots < row.live_objects <= kept_slots
}

// A group with one run is rare, and so is one with up to 16 slots, however large they are.
pub proof fn small_groups_are_rare(
  row: GroupReport,
  registered: Registry,
  pages: Slots,
  counts: Usage,
) {
  require are_in_step(registered, pages, counts), describes(row, registered, pages, counts)

  claim if row.held_bytes == 4096 * registered.groups[row.id].size_class.run_pages { row.is_rare }
  claim if 1 <= pages.slot_count(row.id) <= 16 { row.is_rare }

  // Without this, a new search doesn't always find the second proof.
  size_class = registered.groups[row.id].size_class
  slots_fill_their_runs(size_class, pages.pools[row.id].pages, pages.slot_count(row.id), 16)
}

// Describes each group, and for now charges it for all that it holds.
fn list_groups(
  registered: Registry,
  pages: Slots,
  counts: Usage,
) -> SideTable<GroupId, GroupReport> {
  proved require are_in_step(registered, pages, counts)

  claim never panics
  claim result.items.size == registered.groups.size
  claim are_fully_charged(result.items, registered, pages, counts)
  claim every row in result.items {
    lists_types(row, registered.members.size, registered, counts)
  }

  var groups = SideTable<GroupId, GroupReport>.new()
  for id: GroupId, group in registered.groups {
    held_bytes = pages.pools[id].pages * page_bytes
    groups.push(GroupReport {
      id,
      slot_bytes: group.size_class.slot_words * word_bytes,
      is_private: group.is_private,
      types: [],
      live_objects: counts.live(id),
      objects_at_peak: counts.live_at_peak(id),
      held_bytes,
      spare_bytes: held_bytes - bytes_to_hold(group.size_class, counts.live(id)),
      cost_bytes: held_bytes,
      is_rare: 0 < held_bytes <= bytes_to_hold(group.size_class, rare_objects),
    })
  }

  for id: MemberId, member in registered.members {
    invariant are_fully_charged(groups.items, registered, pages, counts)
    invariant every row in groups.items { lists_types(row, Int(id), registered, counts) }

    groups[registered.group_of[id]].types.push(TypeReport {
      id: member.type_id,
      name: member.name,
      allocations: counts.allocations[id],
      lengths: member.lengths?.value,
    })
  }

  groups
}

// Imagines moving a class's objects into shared pages at its peak, one group at a time, and charges
// each group what it holds beyond what it would add there. The busiest go first, so that the charge
// falls on the small groups that would have fitted in their spare slots.
fn share_out_cost(class: ClassUsage, edit groups: SideTable<GroupId, GroupReport>) {
  spec rows = old groups.items
  proved require every at, id in class.groups {
    Int(id) < rows.size
      and rows[Int(id)].cost_bytes == rows[Int(id)].held_bytes
      and 0 <= rows[Int(id)].objects_at_peak
      and bytes_for(class.size_class, rows[Int(id)].objects_at_peak) <= rows[Int(id)].held_bytes
      and every earlier in 0..at { class.groups[earlier] != id }
  }

  proved require class.peak == class.groups.sum(id => rows.get(Int(id))?.objects_at_peak else 0)
  proved require has_costs_in_range(rows)
  proved require rows.sum(row => row.cost_bytes) <= max_pages * page_bytes

  claim never panics
  claim changes_only_costs(rows, groups.items)
  claim has_costs_in_range(groups.items)
  claim every at, row in groups.items {
    row == rows[at] or any id in class.groups { Int(id) == at }
  }

  claim groups.items.sum(row => row.cost_bytes)
    == rows.sum(row => row.cost_bytes) - bytes_for(class.size_class, class.peak)

  busiest_first = class.groups.sorted_by(id => -groups[id].objects_at_peak)
  var objects = 0
  for done, id in busiest_first {
    invariant changes_only_costs(rows, groups.items)
    invariant has_costs_in_range(groups.items)
    invariant every at, row in groups.items {
      row == rows[at] or any earlier in 0..done { Int(busiest_first[earlier]) == at }
    }

    invariant objects >= 0
      and objects
        == busiest_first[..done].sum(other => rows.get(Int(other))?.objects_at_peak else 0)
    invariant groups.items.sum(row => row.cost_bytes)
      == rows.sum(row => row.cost_bytes) - bytes_for(class.size_class, objects)

    proof sharing_never_takes_more(class.size_class, objects, groups[id].objects_at_peak)
    edit group = groups[id]
    bytes_before = bytes_to_hold(class.size_class, objects)
    objects += group.objects_at_peak
    group.cost_bytes -= bytes_to_hold(class.size_class, objects) - bytes_before
  }
}

// The limit on the answer is only there to rule out an overflow. It's what `rare_objects` would
// need if each were as large as the largest heap.
fn bytes_to_hold(size_class: SizeClass, objects: Int) -> Int {
  proved require objects >= 0
  proved require bytes_for(size_class, objects) <= rare_objects * max_pages * page_bytes

  claim never panics
  claim result == bytes_for(size_class, objects)

  objects.ceil_div(size_class.run_slots) * size_class.run_pages * page_bytes
}
