// Works out how much memory separation costs, and which groups and types account for it.

import unicode
import ./registry { GroupId, Registry, TypeId }
import ./size_classes { SizeClass, page_bytes, word_bytes }
import ./slots { Slots }
import ./usage { ClassUsage, Usage }

pub data Report {
  // The pages that have been assigned to groups.
  held_bytes: Int,
  // What the same calls would have needed if all types with the same slot size shared their pages.
  unseparated_bytes: Int,
  // Every group, with the costliest first. Their costs add up to the whole cost.
  groups: List<GroupReport>,
}

pub data GroupReport {
  id: GroupId,
  slot_bytes: Int,
  is_private: Bool,
  types: List<TypeReport>,
  live_objects: Int,
  // How many objects it had when those with its slot size, in all groups, were at their most.
  objects_at_peak: Int,
  held_bytes: Int,
  cost_bytes: Int,
  // Whether it has been used, but has never outgrown its first run of pages.
  is_rare: Bool,
}

pub data TypeReport { id: TypeId, name: Text, allocations: Int }

pub fn Report.cost_bytes(self) -> Int { @held_bytes - @unseparated_bytes }

// Returns the rare groups that cost something, with the costliest first. A type that's seldom used
// but shares a busy group isn't in one, since it costs nothing.
pub fn Report.costly_rare_groups(self) -> List<GroupReport> {
  @groups.filter(group => group.is_rare and group.cost_bytes > 0)
}

pub fn Report.rare_cost_bytes(self) -> Int { @costly_rare_groups().sum(group => group.cost_bytes) }

// Prints the totals, and then a row for each group that costs something.
pub Report is Shown {
  fn text(self) -> Text {
    totals = unicode.format_table(
      [
        ["Held by groups", kibibytes(@held_bytes)],
        ["Needed without separation", kibibytes(@unseparated_bytes)],
        ["Cost of separation", kibibytes(@cost_bytes())],
        ["Of that, due to rare types", kibibytes(@rare_cost_bytes())],
      ],
      [:left, :right],
    )

    if @cost_bytes() == 0 { return totals }

    var rows: List<List<Text>> = [
      ["Cost", "Held", "Slot", "At peak", "Rare", "Types (allocations)"],
    ]
    for group in @groups {
      if group.cost_bytes > 0 { rows.push(group.row()) }
    }

    "{totals}\n{unicode.format_table(rows, [:right, :right, :right, :right])}"
  }
}

fn GroupReport.row(self) -> List<Text> {
  names = @types.map(member => "{member.name} ({member.allocations.with_commas()})").join(", ")
  [
    kibibytes(@cost_bytes),
    kibibytes(@held_bytes),
    "{@slot_bytes.with_commas()} B",
    @objects_at_peak.with_commas(),
    if @is_rare { "yes" } else { "no" },
    if @is_private { "private {names}" } else { names },
  ]
}

// Every amount that's printed is a whole number of pages, so this loses nothing.
fn kibibytes(bytes: Int) -> Text { "{(bytes / 1024).with_commas()} KiB" }

pub fn build(registered: Registry, pages: Slots, counts: Usage) -> Report {
  var groups = SideTable<GroupId, GroupReport>.new()
  for id: GroupId, group in registered.groups {
    groups.push(GroupReport {
      id,
      slot_bytes: group.size_class.slot_words * word_bytes,
      is_private: group.is_private,
      types: [],
      live_objects: counts.live(id),
      objects_at_peak: counts.live_at_peak(id),
      held_bytes: pages.pools[id].pages * page_bytes,
      cost_bytes: 0,
      is_rare: pages.pools[id].pages == group.size_class.run_pages,
    })
  }

  for id: TypeId, member in registered.types {
    groups[registered.group_of[id]].types.push(TypeReport {
      id,
      name: member.name,
      allocations: counts.allocations[id],
    })
  }

  for class in counts.classes { share_out_cost(class, edit groups) }

  Report {
    held_bytes: pages.assigned_pages * page_bytes,
    unseparated_bytes: counts.classes.sum(class => bytes_to_hold(class.size_class, class.peak)),
    groups: groups.items.sorted_by(group => -group.cost_bytes),
  }
}

// Imagines moving a class's objects into shared pages at its peak, one group at a time, and charges
// each group what it holds beyond what it would add there. The busiest go first, so that the charge
// falls on the small groups that would have fitted in their spare slots.
fn share_out_cost(class: ClassUsage, edit groups: SideTable<GroupId, GroupReport>) {
  var objects = 0
  for id in class.groups.sorted_by(each_id => -groups[each_id].objects_at_peak) {
    edit group = groups[id]
    bytes_before = bytes_to_hold(class.size_class, objects)
    objects += group.objects_at_peak
    group.cost_bytes = group.held_bytes - (bytes_to_hold(class.size_class, objects) - bytes_before)
  }
}

fn bytes_to_hold(size_class: SizeClass, objects: Int) -> Int {
  objects.ceil_div(size_class.run_slots) * size_class.run_pages * page_bytes
}
