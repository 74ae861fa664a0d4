// Finds the oldest group that a layout fits, without comparing it with every group.
//
// A search starts at the oldest group with the same slot size and prefix, which is the words that
// every type of that size has. If that one doesn't fit, it takes the fork at the first word where
// they differ. There are only two kinds, so the next group agrees about that word. Each step gets
// at least a word further, and at most a page of words follows a fixed type's prefix.
//
// Far more can follow an array's. So its search skips along each chain of forks that only plain
// data leads through, and then every step passes one of its links.

part of registry

type GroupIndex {
  // The key is the words in a slot, whether it's for arrays, and the prefix.
  starts: Map<(Int, Bool, Layout), GroupId> = Map(),
  forks: Map<(GroupId, Int), GroupId> = Map(),
  // The key is the group that a chain starts from.
  chains: Map<GroupId, List<Stop>> = Map(),
  places: ProofOnly<List<Place>> = proof_only([]),
}

// A point in a search. The group is the oldest of those that begin with its first `settled` words.
type Stop { group: GroupId, settled: Size }

// The prefix that a search for one group starts from, and the words that are settled when it ends.
spec data Place { prefix: Layout, settled: Int }

// Returns the oldest group that a layout fits. If there's none, it lists the next id for it, and
// returns that.
fn GroupIndex.find_or_add(
  edit self,
  groups: [Group],
  layout: Layout,
  is_private: Bool,
  is_array: Bool,
) -> GroupId {
  proved require @lists(groups) and have_their_slots(groups)
  proved require WordCount.of(layout.size) is not none

  claim Int(result) <= groups.size
  claim every earlier in 0..Int(result) {
    not may_share(layout, is_private, is_array, groups[earlier])
  }

  claim if Int(result) < groups.size {
    may_share(layout, is_private, is_array, groups[Int(result)]) and identical(self, old self)
  } else {
    @lists(groups + [Group.new(layout, is_private, is_array)])
  }

  next_id = GroupId(groups.size)
  if is_private {
    @places = proof_only(@places + [Place { prefix: layout, settled: 0 }])
    return next_id
  }

  slot_words = slot_words_for(layout.size, is_array)
  prefix_size = next_smaller_slot(layout.size, is_array)
  prefix = layout.first_words(prefix_size)
  spec key_prefix = prefix
  spec own = Group.new(layout, is_private, is_array)

  start = copy @starts.get_or_insert((slot_words, is_array, prefix), next_id)
  if start == next_id {
    @places = proof_only(@places + [Place { prefix: key_prefix, settled: prefix_size }])
    proof a_new_start_is_listed(old self, self, groups, own, key_prefix)
    proof a_new_group_fits_no_other(self, groups, own)
    return next_id
  }

  var stop = Stop { group: start, settled: prefix_size }
  loop {
    invariant identical(self, old self) and @leads_to(stop, own, groups)
    decreases groups.size - Int(stop.group)

    chain_start = stop.group
    if is_array { stop = @skip_along_chain(stop, groups, layout) }
    proof older_groups_clash(self, groups, own, stop)
    word = first_difference(groups[Int(stop.group)].layout, layout) else return stop.group
    next = Stop { group: @forks.get_or_insert((stop.group, word), next_id), settled: word + 1 }
    if next.group == next_id {
      if is_array and not layout.has_link_between(stop.settled, next.settled) {
        @chains.get_or_insert(chain_start, []).push(next)
      }

      @places = proof_only(@places + [Place { prefix: key_prefix, settled: next.settled }])
      proof a_new_fork_is_listed(old self, self, groups, own, key_prefix, stop, word)
      proof a_new_group_fits_no_other(self, groups, own)
      return next_id
    }

    stop = next
  }
}

// Returns the last stop that a layout reaches in the chain from another stop.
fn GroupIndex.skip_along_chain(self, from: Stop, groups: [Group], layout: Layout) -> Stop {
  proved require @has_true_chains(groups)

  claim never panics

  chain = @chains.get(from.group) else return from
  passed = chain.partition_point(stop => {
    (first_difference(groups[Int(stop.group)].layout, layout) else layout.size) >= stop.settled
  })

  if passed == 0 { from } else { chain[passed - 1] }
}
