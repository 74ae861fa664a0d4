// The definitions that the claims in reports.stet are written in. None of them is compiled.

part of reports

// Whether the three parts of a heap are about the same types, groups and objects.
pub spec fn are_in_step(registered: Registry, pages: Slots, counts: Usage) -> Bool {
  counts.allocations.items.size == registered.members.size
    and counts.group_count() == registered.groups.size
    and pages.pools.items.size == registered.groups.size
    and registered.groups.size <= 1 << 32
    and registered.members.size <= 1 << 32
    and every id: GroupId, group in registered.groups {
      counts.class_of(id).size_class == group.size_class
        and counts.live(id) == pages.live_count(id)
        and counts.live_at_peak(id) <= pages.slot_count(id)
        and group.size_class.cuts(pages.pools[id].pages, pages.slot_count(id))
    }
}

// Whether all that a row says about its group is right, apart from its types and its cost.
pub spec fn describes(row: GroupReport, registered: Registry, pages: Slots, counts: Usage) -> Bool {
  require are_in_step(registered, pages, counts)

  group = registered.groups.get(Int(row.id)) else return false
  row.slot_bytes == 8 * group.size_class.slot_words
    and row.is_private == group.is_private
    and row.live_objects == pages.live_count(row.id)
    and row.objects_at_peak == counts.live_at_peak(row.id)
    and row.held_bytes == 4096 * pages.pools[row.id].pages
    and row.spare_bytes == row.held_bytes - bytes_for(group.size_class, row.live_objects)
    and row.is_rare == (0 < row.held_bytes <= bytes_for(group.size_class, 16))
}

// Whether a row lists just those of the first `count` members that are in its group, in order.
pub spec fn lists_types(row: GroupReport, count: Int, registered: Registry, counts: Usage) -> Bool {
  ids = range_list(0, count).filter(id => registered.group_of.items.get(id) == row.id)
  row.types.size == ids.size and every at, listed in row.types {
    registered.members.get(ids[at]) is some(member)
      and listed.id == member.type_id
      and listed.name == member.name
      and listed.lengths == member.lengths?.value
      and counts.allocations.items.get(ids[at]) == listed.allocations
  }
}

// Whether a report has one row for each group, and all but their costs are right.
pub spec fn lists_groups(
  rows: [GroupReport],
  registered: Registry,
  pages: Slots,
  counts: Usage,
) -> Bool {
  require are_in_step(registered, pages, counts)

  rows.size == registered.groups.size and every at, row in rows {
    describes(row, registered, pages, counts)
      and lists_types(row, registered.members.size, registered, counts)
      and every earlier in 0..at { rows[earlier].id != row.id }
  }
}

// The bytes of the fewest runs that have a slot for each of some objects.
pub spec fn bytes_for(size_class: SizeClass, objects: Int) -> Int {
  opaque

  claim if objects == 0 { result == 0 }
  claim if objects >= 0 { objects <= result <= objects * max_pages * 4096 }

  4096 * size_class.run_pages * objects.ceil_div(size_class.run_slots)
}

spec fn changes_only_costs(before: [GroupReport], after: [GroupReport]) -> Bool {
  before.size == after.size and every at, row in after {
    row == GroupReport { ..before[at], cost_bytes: row.cost_bytes }
  }
}

// What each size of slot would have needed for its most objects, if its groups shared their pages.
pub spec fn bytes_for_peaks(classes: [ClassUsage]) -> Int {
  classes.sum(class => bytes_for(class.size_class, class.peak))
}

pub spec fn has_costs_in_range(rows: [GroupReport]) -> Bool {
  every row in rows { 0 <= row.cost_bytes <= row.held_bytes }
}

// Whether some rows describe the first groups in order, and charge each for all that it holds.
spec fn are_fully_charged(
  rows: [GroupReport],
  registered: Registry,
  pages: Slots,
  counts: Usage,
) -> Bool {
  require are_in_step(registered, pages, counts)

  every id, row in rows {
    Int(row.id) == id
      and row.cost_bytes == row.held_bytes
      and describes(row, registered, pages, counts)
  }
}
