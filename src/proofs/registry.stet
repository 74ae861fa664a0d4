// Lemmas on finding a group, and on what happens when a longer type joins one.

part of registry

proof fn growing_admits_no_more(
  layout: Layout,
  is_private: Bool,
  is_array: Bool,
  before: Group,
  after: Group,
) {
  require before.size_class == after.size_class, before.is_private == after.is_private
  require before.is_array == after.is_array, covers(after.layout, before.layout)

  claim if may_share(layout, is_private, is_array, after) {
    may_share(layout, is_private, is_array, before)
  }
}

proof fn growing_keeps_the_index(index: GroupIndex, before: [Group], after: [Group]) {
  require index.lists(before), before.size == after.size, keeps_kinds(before, after)
  require every id, group in before { after[id].is_private == group.is_private }
  require have_their_slots(before), have_their_slots(after)

  claim index.lists(after)

  shortcuts_stay_true(index.shortcuts, before, index.listings, after, index.listings)
  prove every id, group in before {
    shared_words(after[id].layout.size, group.is_array)
      == shared_words(group.layout.size, group.is_array)
  } by {
    sizes_that_share_a_slot(after[id].layout.size, group.layout.size, group.is_array)
  }

  prove every a in 0..before.size {
    every b in 0..before.size {
      if clash(before[a].layout, before[b].layout) is some(word) {
        clash(after[a].layout, after[b].layout) == word
      }
    }
  } by {
    growing_keeps_a_clash(before[a].layout, before[b].layout, after[a].layout, after[b].layout)
  }
}

proof fn shortcuts_stay_true(
  shortcuts: Shortcuts,
  groups: [Group],
  listings: [Listing],
  later_groups: [Group],
  later_listings: [Listing],
) {
  require shortcuts.are_true(groups, listings), keeps_kinds(groups, later_groups)
  require every id, group in groups { later_groups[id].is_private == group.is_private }
  require listings.is_prefix_of(later_listings), later_listings.size == later_groups.size

  claim shortcuts.are_true(later_groups, later_listings)

  prove every stop: Stop {
    every id: GroupId {
      if is_on_route(stop, id, groups, listings) {
        is_on_route(stop, id, later_groups, later_listings)
      }
    }
  }
}

// A search has nothing to find before the stop that it's at.
proof fn older_groups_clash(index: GroupIndex, groups: [Group], own: Group, stop: Stop) {
  require index.has_every_fork(groups), index.leads_to(stop, own, groups)

  spec reached = groups[Int(stop.group)].layout
  claim every older in 0..Int(stop.group) {
    if are_rivals(groups[older], own) {
      clash(groups[older].layout, own.layout) is some(word)
        and clash(groups[older].layout, reached) == word
    }
  } by {
    clashes_of_three(groups[older].layout, reached, own.layout)
  }
}

proof fn a_new_group_fits_no_other(index: GroupIndex, groups: [Group], own: Group) {
  require index.has_every_fork(groups + [own])
  require own.size_class.slot_words == slot_size(own.layout.size, own.is_array)

  claim every id, other in groups {
    not may_share(own.layout, own.is_private, own.is_array, other)
  } by {
    prove (groups + [own])[id] == other and (groups + [own])[groups.size] == own
  }
}

proof fn a_new_start_is_listed(
  before: GroupIndex,
  after: GroupIndex,
  groups: [Group],
  own: Group,
  prefix: Layout,
) {
  spec key = (own.size_class.slot_words, own.is_array, prefix.links)

  require before.lists(groups), groups.size < 1 << 32, have_their_slots(groups + [own])
  require not own.is_private, is_search_prefix(prefix, own.layout, own.is_array)
  require not before.starts.has(key), after.has_starts(groups + [own])
  require identical(after.forks, before.forks), identical(after.shortcuts, before.shortcuts)
  require after.listings == before.listings + [Listing { prefix, depth: prefix.size }]

  claim after.lists(groups + [own])

  shortcuts_stay_true(before.shortcuts, groups, before.listings, groups + [own], after.listings)
  prove every id, other in groups {
    if are_rivals(other, own) {
      before.listings[id].prefix.size == prefix.size
        and clash(other.layout, own.layout) is some(word)
        and word < prefix.size
    }
  } by {
    sizes_that_share_a_slot(own.layout.size, other.layout.size, own.is_array)
    same_kinds_are_equal(before.listings[id].prefix, prefix)
  }
}

// Each group that a search reaches has the prefix that it started from.
proof fn a_search_keeps_its_prefix(index: GroupIndex, groups: [Group], own: Group, stop: Stop) {
  require index.has_starts(groups), index.leads_to(stop, own, groups)
  require have_their_slots(groups), have_their_slots([own])

  spec prefix = index.listings[Int(stop.group)].prefix
  claim is_search_prefix(prefix, own.layout, own.is_array) and prefix.size <= stop.settled
  claim index.starts.has((own.size_class.slot_words, own.is_array, prefix.links))

  sizes_that_share_a_slot(own.layout.size, groups[Int(stop.group)].layout.size, own.is_array)
}

proof fn a_new_fork_is_listed(
  before: GroupIndex,
  after: GroupIndex,
  groups: [Group],
  own: Group,
  prefix: Layout,
  stop: Stop,
  word: Size,
) {
  require before.has_every_fork(groups), groups.size < 1 << 32, before.leads_to(stop, own, groups)
  require clash(groups[Int(stop.group)].layout, own.layout) == word
  require not before.forks.has((stop.group, word)), after.forks.has((stop.group, word))
  require every key, _ in before.forks { after.forks.has(key) }
  require after.listings == before.listings + [Listing { prefix, depth: word + 1 }]

  claim after.has_every_fork(groups + [own])

  prove every id, other in groups {
    if are_rivals(other, own) {
      clash(other.layout, own.layout) is some(first)
        and first <= word
        and (first < before.listings[id].depth or after.forks.has((GroupId(id), first)))
    }
  } by {
    clashes_of_three(other.layout, groups[Int(stop.group)].layout, own.layout)
  }
}

proof fn every_member_has_a_length(registry: Registry, id: TypeId, group: GroupId) {
  require Int(id) < registry.types.size

  spec described = registry.types[id]
  claim every at in 0..member_count(described.array) {
    if registry.group_of.items[Int(described.first_member) + at] == group {
      registry.has_group(id, group)
    }
  } by {
    prove registry.group_of_length(
      id,
      if described.array is some(array) { array.ranges[at].least } else { 0 },
    ) == group
  }
}

pub proof fn groups_differ_in_size(registry: Registry, id: TypeId, a: GroupId, b: GroupId) {
  require registry.has_group(id, a), registry.has_group(id, b), a != b

  claim registry.groups[a].size_class != registry.groups[b].size_class
}
