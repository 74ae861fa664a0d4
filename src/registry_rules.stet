// The definitions that the claims in registry.stet are written in. None of them is compiled.

part of registry

pub spec fn Member.is_array(self) -> Bool { @lengths is not none }

// Whether a type with some layout could be in a group.
spec fn may_share(layout: Layout, is_private: Bool, is_array: Bool, group: Group) -> Bool {
  opaque

  not is_private
    and not group.is_private
    and is_array == group.is_array
    and slot_size(layout.size, is_array) == group.size_class.slot_words
    and (covers(layout, group.layout) or covers(group.layout, layout))
}

// Whether a prefix has just those words of a layout that every type with its slot size has.
spec fn is_prefix_of(prefix: Layout, layout: Layout, is_array: Bool) -> Bool {
  prefix.size == shared_words(layout.size, is_array) and covers(layout, prefix)
}

// Whether each group still has the same slots, and every word of them that had a kind has kept it.
pub spec fn keeps_kinds(before: [Group], after: [Group]) -> Bool {
  before.size <= after.size and every i, group in before {
    after[i].size_class == group.size_class
      and after[i].is_array == group.is_array
      and covers(after[i].layout, group.layout)
  }
}

// Whether each group's slots are of the size that its layout calls for.
spec fn have_their_slots(groups: [Group]) -> Bool {
  every group in groups {
    1 <= group.layout.size <= group.size_class.slot_words
      and group.size_class.slot_words == slot_size(group.layout.size, group.is_array)
  }
}

// Whether an id is that of a group which isn't private, and has slots of some size.
spec fn is_shared(groups: [Group], id: GroupId, slot_words: Int, is_array: Bool) -> Bool {
  groups.get(Int(id)) is some(group)
    and not group.is_private
    and group.is_array == is_array
    and group.size_class.slot_words == slot_words
}

// Whether a search only meets shared groups of its own slot size, and there's a route to each.
spec fn GroupIndex.lists(self, groups: [Group]) -> Bool {
  @routes.size == groups.size
    and (every key, id in @starts { is_shared(groups, id, key.0, key.1) })
    and (every key, id in @forks {
      key.0 < id
        and groups.get(Int(key.0)) is some(parent)
        and is_shared(groups, id, parent.size_class.slot_words, parent.is_array)
    })
    and every id, group in groups {
      Route { prefix, visits } = @routes[id]
      group.is_private
        or (is_prefix_of(prefix, group.layout, group.is_array)
          and @starts.get((group.size_class.slot_words, group.is_array, prefix)) is some(start)
          and visits.has(start)
          and every passed in visits {
            Int(passed) == id or @leads_on(passed, id, group.layout, visits, groups)
          })
    }
}

// Whether a search for a layout goes on along a route, from a group that's older than its last.
spec fn GroupIndex.leads_on(
  self,
  passed: GroupId,
  last: Int,
  layout: Layout,
  visits: [GroupId],
  groups: [Group],
) -> Bool {
  Int(passed) < last
    and groups.get(Int(passed)) is some(group)
    and clash(group.layout, layout) is some(word)
    and @forks.get((passed, word)) is some(next)
    and visits.has(next)
}
