// Finds the oldest group that a layout fits, without comparing it with every group.
//
// A search starts at the oldest group with the same slot size and prefix, which is the words that
// every member of that size has. If that one doesn't fit, it takes the fork at the first word where
// they differ. There are only two kinds, so the next group agrees about that word. Each step gets
// at least a word further, and at most a page of words follows a fixed type's prefix.
//
// An array's prefix stops at 64 words, as a longer one would spell out the links of each element.
// Far more can follow that, so its search takes shortcuts. Each group has a rank, which looks
// random, and its guide is the group of highest rank among those that its forks lead on to. A
// search compares its layout with the guide's, and skips along the route to it for as long as they
// agree. On average that rules out half of the groups that were left, in whatever order they came.

part of registry

type GroupIndex {
  // The key is the words in a slot, whether it's for arrays, and the prefix's links.
  starts: Map<(Int, Bool, LinkSet), GroupId> = Map(),
  forks: Map<(GroupId, Int), GroupId> = Map(),
  shortcuts: Shortcuts = Shortcuts {},
  listings: ProofOnly<List<Listing>> = proof_only([]),
}

type Shortcuts {
  // The stop whose fork leads to each group.
  parents: Map<GroupId, Stop> = Map(),
  guides: Map<Stop, GroupId> = Map(),
  // The stops from each guide back toward the start, as far as it has ever been their guide.
  routes: Map<GroupId, List<Stop>> = Map(),
}

// A point in a search. The group is the oldest of those that begin with its first `settled` words.
type Stop { group: GroupId, settled: Size }

// How a group is listed in the index, which only proofs need to know. It's under `prefix`, and its
// first `depth` words tell it from every older group there.
spec data Listing { prefix: Layout, depth: Int }

// Returns the oldest group that a member fits. `own` is the group that it would start. If it fits
// none, this lists the next id for that group, and returns it.
fn GroupIndex.find_or_add(edit self, groups: [Group], own: Group) -> GroupId {
  proved require @can_add(groups, own)

  claim never panics
  claim terminates
  claim Int(result) <= groups.size
  claim fits_none_before(own, groups, Int(result))
  claim if Int(result) < groups.size {
    may_share(own.layout, own.is_private, own.is_array, groups[Int(result)])
      and identical(self, old self)
  } else {
    @lists(groups + [own])
  }

  next_id = GroupId(groups.size)
  if own.is_private {
    @add_private(proof_only(groups), proof_only(own))
    return next_id
  }

  start = @find_or_add_start(groups, own) else return next_id
  (last, difference) = @search_from(start, groups, own)
  word = difference else return last.group
  @add_fork(last, word, groups, own)
  next_id
}

// No search may find a private group, so only the proofs' list has it.
fn GroupIndex.add_private(edit self, groups: ProofOnly<List<Group>>, own: ProofOnly<Group>) {
  proved require @can_add(groups, own) and own.is_private

  claim never panics
  claim @lists(groups + [own])

  @listings = proof_only(@listings + [Listing { prefix: own.layout, depth: 0 }])
  proof shortcuts_stay_true(@shortcuts, groups, old @listings, groups + [own], @listings)
}

// Returns the stop where a search for `own` starts. If no group has its slot size and prefix, this
// lists it as the start for those, and returns none.
fn GroupIndex.find_or_add_start(edit self, groups: [Group], own: Group) -> Stop? {
  proved require @can_add(groups, own) and not own.is_private

  claim never panics
  claim terminates
  claim if result is some(stop) {
    identical(self, old self) and @leads_to(stop, own, groups)
  } else {
    @lists(groups + [own]) and fits_none_before(own, groups, groups.size)
  }

  next_id = GroupId(groups.size)
  prefix = own.search_prefix()
  depth = prefix.size
  spec listing = Listing { prefix, depth }
  key = (own.size_class.slot_words, own.is_array, prefix.into_links())
  start = copy @starts.get_or_insert(key, next_id)
  if start != next_id {
    proof sizes_that_share_a_slot(own.layout.size, groups[Int(start)].layout.size, own.is_array)
    return Stop { group: start, settled: depth }
  }

  @listings = proof_only(@listings + [listing])
  proof a_new_start_is_listed(old self, self, groups, own, listing.prefix)
  proof a_new_group_fits_no_other(self, groups, own)
  none
}

// Returns the words that every member with a group's slot size has, up to 64 for an array.
fn Group.search_prefix(self) -> Layout {
  proved require WordCount.of(@layout.size) is not none

  claim never panics
  claim terminates
  claim is_search_prefix(result, @layout, @is_array)

  common = next_smaller_slot(@layout.size, @is_array)
  @layout.first_words(if @is_array { min(common, chunk_words) } else { common })
}

// Takes forks for as long as it can. Returns the stop where that ends, and the first word where its
// group differs from `own`, or none if `own` fits that group.
fn GroupIndex.search_from(self, start: Stop, groups: [Group], own: Group) -> (Stop, Size?) {
  proved require @can_add(groups, own) and @leads_to(start, own, groups)

  claim never panics
  claim terminates
  claim @leads_to(result.0, own, groups) and fits_none_before(own, groups, Int(result.0.group))
  claim result.1 == clash(groups[Int(result.0.group)].layout, own.layout)
  claim if result.1 is some(fork) { not @forks.has((result.0.group, fork)) }

  var stop = start
  loop {
    invariant @leads_to(stop, own, groups)
    decreases own.layout.size - stop.settled

    if own.is_array { stop = @skip_toward_guide(stop, groups, own.layout) }
    proof older_groups_clash(self, groups, own, stop)

    reached = groups[Int(stop.group)].layout
    word = first_difference(reached, own.layout, stop.settled) else return (stop, none)
    next = @forks.get((stop.group, word)) else return (stop, word)
    stop = Stop { group: next, settled: word + 1 }
  }
}

// Lists `own` as the group that a search goes on to if it differs from a stop's at some word.
fn GroupIndex.add_fork(edit self, from: Stop, word: Size, groups: [Group], own: Group) {
  proved require @can_add(groups, own) and @leads_to(from, own, groups)
  proved require clash(groups[Int(from.group)].layout, own.layout) == word
  proved require not @forks.has((from.group, word))

  claim never panics
  claim terminates
  claim @lists(groups + [own]) and fits_none_before(own, groups, groups.size)

  to = Stop { group: GroupId(groups.size), settled: word + 1 }
  spec listing = Listing { prefix: @listings[Int(from.group)].prefix, depth: to.settled }
  @listings = proof_only(@listings + [listing])
  proof shortcuts_stay_true(@shortcuts, groups, old @listings, groups + [own], @listings)

  @forks[(from.group, word)] = to.group
  if own.is_array {
    @shortcuts.add(from, to, proof_only(groups + [own]), @listings)
  }

  proof a_search_keeps_its_prefix(old self, groups, own, from)
  proof a_new_fork_is_listed(old self, self, groups, own, listing.prefix, from, word)
  proof a_new_group_fits_no_other(self, groups, own)
}

// Returns the last stop that a layout reaches on the route from another stop to its guide.
fn GroupIndex.skip_toward_guide(self, from: Stop, groups: [Group], layout: Layout) -> Stop {
  proved require @shortcuts.are_true(groups, @listings)
  proved require groups.get(Int(from.group)) is some(group)
    and agree_before(group.layout, layout, from.settled)

  claim never panics
  claim result == from
    or (result.settled > from.settled
      and Int(result.group) < groups.size
      and are_rivals(groups[Int(from.group)], groups[Int(result.group)])
      and @listings.get(Int(result.group))?.depth == result.settled
      and agree_before(groups[Int(result.group)].layout, layout, result.settled))

  guide = @shortcuts.guides.get(from) else return from
  guide_layout = groups[Int(guide)].layout
  agreed =
    first_difference(guide_layout, layout, from.settled) else min(guide_layout.size, layout.size)

  route = @shortcuts.routes[guide]
  last = route.get(route.partition_point(stop => stop.settled > agreed)) else return from
  if last.settled > from.settled { last } else { from }
}

// Records a fork to a new group, which becomes the guide of each stop whose guide it outranks. Its
// chance of that at the nth stop back is at most 1 in n, so routes are short on average.
fn Shortcuts.add(
  edit self,
  from: Stop,
  to: Stop,
  groups: ProofOnly<List<Group>>,
  listings: ProofOnly<List<Listing>>,
) {
  proved require @are_true(groups, listings) and from.group < to.group
  proved require is_on_route(from, to.group, groups, listings)
  proved require is_on_route(to, to.group, groups, listings)

  claim never panics
  claim terminates
  claim @are_true(groups, listings)

  @parents[to.group] = from
  var route: List<Stop> = [to], stop = from
  loop {
    invariant is_on_route(stop, to.group, groups, listings)
    invariant every passed in route { is_on_route(passed, to.group, groups, listings) }
    decreases Int(stop.group)

    if @guides.get(stop) is some(guide) and rank(guide) > rank(to.group) { break }
    route.push(stop)
    stop = @parents.get(stop.group) else break
  }

  @routes[to.group] = route
  for passed in route[1..] {
    invariant @are_true(groups, listings)

    @guides[passed] = to.group
  }
}

// These are the constants of SplitMix64. Ranks only affect how fast a search is.
fn rank(group: GroupId) -> u64 {
  var bits = u64(Int(group)) *% 0x9e37_79b9_7f4a_7c15
  bits = (bits ^ (bits >> 30)) *% 0xbf58_476d_1ce4_e5b9
  (bits ^ (bits >> 27)) *% 0x94d0_49bb_1331_11eb
}
