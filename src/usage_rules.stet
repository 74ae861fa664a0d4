// The definitions that the claims in usage.stet are written in. None of them is compiled.

part of usage

spec fn live_in(groups: [GroupUsage], id: GroupId) -> Int { groups.get(Int(id))?.live else 0 }

spec fn live_at_peak_in(groups: [GroupUsage], id: GroupId, peak: Int) -> Int {
  if groups.get(Int(id)) is some(counts) { counts.live_at(peak) } else { 0 }
}

pub spec fn Usage.group_count(self) -> Int { @groups.items.size }

pub spec fn Usage.class_of(self, group: GroupId) -> ClassUsage {
  require Int(group) < @group_count()

  @classes[@groups[group].class_index]
}

// Whether each peak is still the most objects that its class has had, and each group's count at the
// peak is still the one that it had when that was first reached.
pub spec fn tracks_peaks(before: Usage, after: Usage) -> Bool {
  (every index, class in before.classes {
    after.classes.get(index) is some(now) and now.peak == max(class.peak, now.live)
  })
    and before.group_count() <= after.group_count()
    and every id: GroupId {
      if Int(id) < before.group_count() {
        has_risen = after.class_of(id).peak > before.class_of(id).peak
        after.live_at_peak(id) == if has_risen { after.live(id) } else { before.live_at_peak(id) }
      }
    }
}

// Whether each class and group that there was has the counts that it had.
pub spec fn keeps_counts(before: Usage, after: Usage) -> Bool {
  before.groups.items.is_prefix_of(after.groups.items) and every index, class in before.classes {
    after.classes.get(index) is some(now) and now.peak == class.peak and now.live == class.live
  }
}

// Whether one group's objects have changed by some number, and no other group's have.
pub spec fn changes_count(before: Usage, after: Usage, group: GroupId, change: Int) -> Bool {
  after.classes.sum(class => class.live) == before.classes.sum(class => class.live) + change
    and after.group_count() == before.group_count()
    and (every index, class in before.classes {
      before.groups.get(group)?.class_index == index or after.classes.get(index) == class
    })
    and every id: GroupId {
      if Int(id) < before.group_count() {
        after.groups[id].class_index == before.groups[id].class_index
          and after.class_of(id).size_class == before.class_of(id).size_class
          and after.live(id) == before.live(id) + if id == group { change } else { 0 }
      }
    }
}
