// Finds the oldest group that a layout fits, without comparing it with every group.
//
// A search starts at the oldest group with the same slot size and prefix, which is the words that
// every type of that size has. If that one doesn't fit, it takes the fork at the first word where
// they differ. There are only two kinds, so the next group agrees about that word. Each step gets
// at least a word further, and at most a page of words follows the prefix.

part of registry

type GroupIndex {
  // The key is the words in a slot, whether it's for arrays, and the prefix.
  starts: Map<(Int, Bool, Layout), GroupId> = Map(),
  forks: Map<(GroupId, Int), GroupId> = Map(),
  routes: ProofOnly<List<Route>> = proof_only([]),
}

// The prefix that a search for one group starts from, and the groups that it visits.
spec data Route { prefix: Layout, visits: List<GroupId> }

// Returns the oldest group that a layout fits. If there's none, it lists the next id for it, and
// returns that.
fn GroupIndex.find_or_add(
  edit self,
  groups: [Group],
  layout: Layout,
  is_private: Bool,
  is_array: Bool,
) -> GroupId {
  proved require @lists(groups) and have_their_slots(groups)
  proved require WordCount.of(layout.size) is not none

  claim Int(result) <= groups.size
  claim every earlier in 0..Int(result) {
    not may_share(layout, is_private, is_array, groups[earlier])
  }

  claim if Int(result) < groups.size {
    may_share(layout, is_private, is_array, groups[Int(result)]) and identical(self, old self)
  } else {
    @lists(groups + [Group.new(layout, is_private, is_array)])
  }

  next_id = GroupId(groups.size)
  if is_private {
    @routes = proof_only(@routes + [Route { prefix: layout, visits: [] }])
    return next_id
  }

  slot_words = slot_words_for(layout.size, is_array)
  prefix = layout.first_words(next_smaller_slot(layout.size, is_array))
  prove every id, other in groups {
    if may_share(layout, is_private, is_array, other) { @routes[id].prefix == prefix }
  } by {
    same_slot_same_prefix(layout.size, other.layout.size, is_array)
    same_kinds_are_equal(@routes[id].prefix, prefix)
  }

  spec key_prefix = prefix
  var group = copy @starts.get_or_insert((slot_words, is_array, prefix), next_id)
  spec start = group
  spec var visits: List<GroupId> = [group]
  while group != next_id {
    invariant visits.has(start) and visits.has(group)
    invariant group == next_id
      or (is_shared(groups, group, slot_words, is_array) and identical(self, old self))
    invariant every key, id in old @forks { @forks.get(key) == id }
    invariant every key, id in @forks {
      (old @forks).get(key) == id
        or (id == next_id and is_shared(groups, key.0, slot_words, is_array))
    }

    invariant every passed in visits {
      passed == group or @leads_on(passed, groups.size, layout, visits, groups)
    }

    invariant every id, other in groups {
      if may_share(layout, is_private, is_array, other) { @routes[id].visits.has(group) }
    }

    decreases groups.size - Int(group)

    word = first_difference(groups[Int(group)].layout, layout) else return group
    prove every other in groups {
      if may_share(layout, is_private, is_array, other) {
        clash(groups[Int(group)].layout, other.layout) == word
      }
    } by {
      compatible_layouts_fork_alike(groups[Int(group)].layout, layout, other.layout)
    }

    group = @forks.get_or_insert((group, word), next_id)
    spec visits = visits + [group]
  }

  @routes = proof_only(@routes + [Route { prefix: key_prefix, visits }])
  next_id
}
