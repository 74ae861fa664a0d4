// Works out how much memory separation costs, and which groups and types account for it.

import ./registry { GroupId, Registry, TypeId }
import ./size_classes { SizeClass, page_bytes, word_bytes }
import ./slots { Slots }
import ./usage { ClassUsage, Usage }

pub data Report {
  // The pages that have been assigned to groups.
  held_bytes: Int,
  // What the same calls would have needed if all types with the same slot size shared their pages.
  unseparated_bytes: Int,
  // Every group, with the costliest first. Their costs add up to the whole cost.
  groups: List<GroupReport>,
}

pub data GroupReport {
  id: GroupId,
  slot_bytes: Int,
  is_private: Bool,
  types: List<TypeReport>,
  live_objects: Int,
  // How many objects it had when those with its slot size, in all groups, were at their most.
  objects_at_peak: Int,
  held_bytes: Int,
  cost_bytes: Int,
  // Whether it has been used, but has never outgrown its first run of pages.
  is_rare: Bool,
}

pub data TypeReport { id: TypeId, name: Text, allocations: Int }

pub fn Report.cost_bytes(self) -> Int { @held_bytes - @unseparated_bytes }

// Returns the rare groups that cost something, with the costliest first. A type that's seldom used
// but shares a busy group isn't in one, since it costs nothing.
pub fn Report.costly_rare_groups(self) -> List<GroupReport> {
  @groups.filter(group => group.is_rare and group.cost_bytes > 0)
}

pub fn Report.rare_cost_bytes(self) -> Int { @costly_rare_groups().sum(group => group.cost_bytes) }

pub fn build(registered: Registry, pages: Slots, counts: Usage) -> Report {
  var held_pages = SideTable<GroupId, Int>.filled(registered.groups, 0)
  for owner in pages.owners[..pages.assigned_pages] {
    held_pages[owner else panic("every assigned page has an owner")] += 1
  }

  var groups = SideTable<GroupId, GroupReport>.new()
  for id: GroupId, group in registered.groups {
    groups.push(GroupReport {
      id,
      slot_bytes: group.size_class.slot_words * word_bytes,
      is_private: group.is_private,
      types: [],
      live_objects: counts.live(id),
      objects_at_peak: counts.live_at_peak(id),
      held_bytes: held_pages[id] * page_bytes,
      cost_bytes: 0,
      is_rare: held_pages[id] == group.size_class.run_pages,
    })
  }

  for id: TypeId, member in registered.types {
    groups[member.group].types.push(TypeReport {
      id,
      name: member.name,
      allocations: counts.allocations[id],
    })
  }

  for class in counts.classes { share_out_cost(class, edit groups) }

  Report {
    held_bytes: pages.assigned_pages * page_bytes,
    unseparated_bytes: counts.classes.sum(class => bytes_to_hold(class.size_class, class.peak)),
    groups: groups.items.sorted_by(group => -group.cost_bytes),
  }
}

// Imagines moving a class's objects into shared pages at its peak, one group at a time, and charges
// each group what it holds beyond what it would add there. The busiest go first, so that the charge
// falls on the small groups that would have fitted in their spare slots.
fn share_out_cost(class: ClassUsage, edit groups: SideTable<GroupId, GroupReport>) {
  var objects = 0
  for id in class.groups.sorted_by(each_id => -groups[each_id].objects_at_peak) {
    edit group = groups[id]
    bytes_before = bytes_to_hold(class.size_class, objects)
    objects += group.objects_at_peak
    group.cost_bytes = group.held_bytes - (bytes_to_hold(class.size_class, objects) - bytes_before)
  }
}

fn bytes_to_hold(size_class: SizeClass, objects: Int) -> Int {
  objects.ceil_div(size_class.run_slots) * size_class.run_pages * page_bytes
}
