// Counts objects as they come and go, so that a report can tell what separating them has cost.
//
// Without separation, a size class would need just enough slots for its peak. So what matters about
// a group is how many objects it had when its class first reached that peak.

part usage_rules

import ./registry { GroupId, MemberId }
import ./size_classes { SizeClass }

pub data ClassUsage {
  size_class: SizeClass,
  groups: List<GroupId> = [],
  live: Int = 0,
  peak: Int = 0,
}

// Visiting every group at each new peak wouldn't take constant time. Instead a group notices that
// the peak has risen just before its own count next changes, and saves the count then.
type GroupUsage { class_index: Size, live: Int = 0, peak_seen: Int = 0, live_at_peak_seen: Int = 0 }

pub type Usage {
  pub readonly allocations: SideTable<MemberId, Int> = SideTable.new(),
  pub readonly classes: List<ClassUsage> = [],
  groups: SideTable<GroupId, GroupUsage> = SideTable.new(),
  class_indexes: Map<SizeClass, Size> = Map(),
}
  // Each size has one class, and each group is listed once, in its own class.
  claim every i, class in @classes {
    every j in 0..i { @classes[j].size_class != class.size_class }
  }
  claim every id, counts in @groups.items {
    @classes.get(counts.class_index) is some(class)
      and (any member in class.groups { Int(member) == id })
      and counts.peak_seen <= class.peak
      and counts.live >= 0
      and counts.live_at_peak_seen >= 0
  }
  claim every index, class in @classes {
    every at, id in class.groups {
      @groups.get(id)?.class_index == index
        and every earlier in 0..at { class.groups[earlier] != id }
    }
  }

  // The map has just the classes that the list has.
  claim every index, class in @classes { @class_indexes.get(class.size_class) == index }
  claim every size_class, index in @class_indexes { @classes.get(index)?.size_class == size_class }

  // A class has its groups' objects, both now and at its peak.
  claim every class in @classes {
    0 <= class.live <= class.peak
      and class.live == class.groups.sum(id => live_in(@groups.items, id))
      and class.peak == class.groups.sum(id => live_at_peak_in(@groups.items, id, class.peak))
  }

  claim every pub method { tracks_peaks(old self, self) }

pub fn Usage.new() -> Usage { Usage {} }

// Members and groups have to be added in the order of their ids.
pub fn Usage.add_member(edit self) { @allocations.push(0) }

pub fn Usage.add_group(edit self, size_class: SizeClass) {
  proved require @group_count() < 1 << 32

  claim never panics
  claim keeps_counts(old self, self)
  claim @group_count() == (old self).group_count() + 1
  claim every id: GroupId {
    if Int(id) < (old self).group_count() {
      @live(id) == (old self).live(id)
        and @class_of(id).size_class == (old self).class_of(id).size_class
    } else if Int(id) < @group_count() {
      @live(id) == 0 and @live_at_peak(id) == 0 and @class_of(id).size_class == size_class
    } else {
      true
    }
  }

  class_index = @class_indexes.get_or_insert(size_class, @classes.size)
  if class_index == @classes.size { @classes.push(ClassUsage { size_class }) }
  @classes[class_index].groups.push(GroupId(@groups.items.size))
  @groups.push(GroupUsage { class_index })
}

pub fn Usage.count_allocation(edit self, id: MemberId, group: GroupId) {
  claim @allocations.items
    == (old @allocations.items).with_item_at(Int(id), old @allocations[id] + 1)
  claim changes_count(old self, self, group, 1)

  @allocations[id] = @allocations[id].checked_add(1) else too_many_allocations()
  edit counts = @groups[group]
  edit class = @classes[counts.class_index]
  counts.notice_peak(class.peak)
  counts.live += 1
  class.live += 1
  class.peak = max(class.peak, class.live)
}

pub fn Usage.count_free(edit self, group: GroupId) {
  proved require Int(group) < @groups.items.size and @live(group) > 0

  claim changes_count(old self, self, group, -1)

  edit counts = @groups[group]
  edit class = @classes[counts.class_index]
  counts.notice_peak(class.peak)
  counts.live -= 1
  class.live -= 1
}

pub fn Usage.live(self, group: GroupId) -> Int {
  require Int(group) < @groups.items.size

  claim never panics

  @groups[group].live
}

pub fn Usage.live_at_peak(self, group: GroupId) -> Int {
  require Int(group) < @groups.items.size

  claim never panics

  counts = @groups[group]
  counts.live_at(@classes[counts.class_index].peak)
}

// At a billion allocations a second, it would take 292 years to get here.
pub fn too_many_allocations() -> never { panic("a type has been allocated 2^63 times") }

fn GroupUsage.live_at(self, peak: Int) -> Int {
  if @peak_seen == peak { @live_at_peak_seen } else { @live }
}

// Always stores both fields, since a branch would be hard to predict while a class is growing.
fn GroupUsage.notice_peak(edit self, peak: Int) {
  (live, saved) = (@live, @live_at_peak_seen)
  @live_at_peak_seen = if @peak_seen == peak { saved } else { live }
  @peak_seen = peak
}
