// The definitions that the claims in registry.stet are written in. None of them is compiled.

part of registry

pub spec fn Member.is_array(self) -> Bool { @lengths is not none }

// Whether a member stands for one of an array type's ranges, and has the words of its longest
// array.
pub spec fn Member.has_range(self, array: ArrayType, at: Int) -> Bool {
  array.ranges.get(at) is some(range)
    and @lengths?.value == range
    and @layout.size == array.shape.word_count(range.greatest)
}

pub spec fn ObjectType.allows(self, length: Int) -> Bool {
  0 <= length <= (@array?.shape.max_length else 0)
}

// Whether an object with some extent can be in a group. A fixed object has none.
pub spec fn Group.admits(self, extent: Extent?) -> Bool {
  if extent is some(array) { @is_array and array.fits_in(@layout.size) } else { not @is_array }
}

// Whether the members from `first` on are those of a type.
pub spec fn has_members(
  id: Int,
  first: MemberId,
  array: Box<ArrayType>?,
  members: [Member],
) -> Bool {
  Int(first) + member_count(array) <= members.size
    and every at in Int(first)..Int(first) + member_count(array) {
      member = members[at]
      Int(member.type_id) == id
        and member.is_private == members[Int(first)].is_private
        and if array is some(described) {
          member.has_range(described.value, at - Int(first))
        } else {
          member.lengths is none
        }
    }
}

pub spec fn Registry.group_of_length(self, id: TypeId, length: Int) -> GroupId? {
  @group_of.get(try (try @types.get(Int(id))).member_for(length))
}

// Whether some length of a type is in a group.
pub spec fn Registry.has_group(self, id: TypeId, group: GroupId) -> Bool {
  any length: Int { @group_of_length(id, length) == group }
}

// Whether a member with some layout could be in a group.
spec fn may_share(layout: Layout, is_private: Bool, is_array: Bool, group: Group) -> Bool {
  opaque

  not is_private
    and not group.is_private
    and is_array == group.is_array
    and slot_size(layout.size, is_array) == group.size_class.slot_words
    and (covers(layout, group.layout) or covers(group.layout, layout))
}

// Whether the member that would start `own` could be in none of the groups before `end`.
spec fn fits_none_before(own: Group, groups: [Group], end: Int) -> Bool {
  end <= groups.size and every earlier in 0..end {
    not may_share(own.layout, own.is_private, own.is_array, groups[earlier])
  }
}

// Whether a prefix has just those words of a layout that every member with its slot size has, up
// to 64 for an array.
spec fn is_search_prefix(prefix: Layout, layout: Layout, is_array: Bool) -> Bool {
  common = shared_words(layout.size, is_array)
  prefix.size == (if is_array { min(common, 64) } else { common })
    and prefix.is_flat()
    and covers(layout, prefix)
}

// Whether each group still has the same slots, and every word of them that had a kind has kept it.
pub spec fn keeps_kinds(before: [Group], after: [Group]) -> Bool {
  before.size <= after.size and every i, group in before {
    after[i].size_class == group.size_class
      and after[i].is_array == group.is_array
      and covers(after[i].layout, group.layout)
  }
}

// Whether each group's slots are of the size that its layout calls for.
spec fn have_their_slots(groups: [Group]) -> Bool {
  every group in groups {
    1 <= group.layout.size <= group.size_class.slot_words
      and group.size_class.slot_words == slot_size(group.layout.size, group.is_array)
  }
}

// Whether an id is that of a group which isn't private, and has slots of some size.
spec fn is_shared(groups: [Group], id: GroupId, slot_words: Int, is_array: Bool) -> Bool {
  groups.get(Int(id)) is some(group)
    and not group.is_private
    and group.is_array == is_array
    and group.size_class.slot_words == slot_words
}

// Whether only their layouts could keep two groups apart.
spec fn are_rivals(a: Group, b: Group) -> Bool {
  not a.is_private
    and not b.is_private
    and a.is_array == b.is_array
    and a.size_class.slot_words == b.size_class.slot_words
}

// Whether a search only meets shared groups of its own slot size, and can find each of them.
spec fn GroupIndex.lists(self, groups: [Group]) -> Bool {
  @has_starts(groups)
    and @has_true_forks(groups)
    and @shortcuts.are_true(groups, @listings)
    and @has_every_fork(groups)
}

// Whether the index is up to date, and `own` could be the next group.
spec fn GroupIndex.can_add(self, groups: [Group], own: Group) -> Bool {
  @lists(groups) and groups.size < 1 << 32 and have_their_slots(groups) and have_their_slots([own])
}

// Whether each shared group's prefix has a start, and each start has the prefix that leads to it.
spec fn GroupIndex.has_starts(self, groups: [Group]) -> Bool {
  @listings.size == groups.size
    and (every key, id in @starts {
      is_shared(groups, id, key.0, key.1)
        and @listings[Int(id)].prefix.links == key.2
        and @listings[Int(id)].depth == @listings[Int(id)].prefix.size
    })
    and every id, group in groups {
      Listing { prefix, depth } = @listings[id]
      group.is_private
        or (is_search_prefix(prefix, group.layout, group.is_array)
          and prefix.size <= depth <= group.layout.size
          and @starts.has((group.size_class.slot_words, group.is_array, prefix.links)))
    }
}

// Whether each fork leads to a later rival, which first differs at the fork's word.
spec fn GroupIndex.has_true_forks(self, groups: [Group]) -> Bool {
  @listings.size == groups.size and every key, id in @forks {
    Int(key.0) < Int(id) < groups.size
      and are_rivals(groups[Int(key.0)], groups[Int(id)])
      and clash(groups[Int(key.0)].layout, groups[Int(id)].layout) == key.1
      and @listings[Int(id)].depth == key.1 + 1
  }
}

// Whether each shortcut follows the route that a search would have taken.
spec fn Shortcuts.are_true(self, groups: [Group], listings: [Listing]) -> Bool {
  opaque

  (every id, parent in @parents {
    parent.group < id and is_on_route(parent, id, groups, listings)
  })
    and (every stop, guide in @guides {
      @routes.has(guide) and is_on_route(stop, guide, groups, listings)
    })
    and every guide, route in @routes {
      every stop in route { is_on_route(stop, guide, groups, listings) }
    }
}

// Whether a search for a group comes to a stop.
spec fn is_on_route(stop: Stop, id: GroupId, groups: [Group], listings: [Listing]) -> Bool {
  opaque

  Int(stop.group) <= Int(id) < groups.size
    and listings.size == groups.size
    and are_rivals(groups[Int(stop.group)], groups[Int(id)])
    and listings[Int(stop.group)].depth == stop.settled
    and stop.settled <= listings[Int(id)].depth
    and agree_before(groups[Int(stop.group)].layout, groups[Int(id)].layout, stop.settled)
}

// Whether each group differs from its older rivals in a settled word, and there's a fork for that
// word at each of them that a search for it reaches.
spec fn GroupIndex.has_every_fork(self, groups: [Group]) -> Bool {
  @listings.size == groups.size and groups.size <= 1 << 32 and every id, group in groups {
    every older in 0..id {
      if are_rivals(groups[older], group) {
        clash(groups[older].layout, group.layout) is some(word)
          and word < @listings[id].depth
          and (word < @listings[older].depth or @forks.has((GroupId(older), word)))
      }
    }
  }
}

// Whether a search for a new group's layout reaches a stop.
spec fn GroupIndex.leads_to(self, stop: Stop, own: Group, groups: [Group]) -> Bool {
  groups.get(Int(stop.group)) is some(group)
    and are_rivals(group, own)
    and @listings.get(Int(stop.group))?.depth == stop.settled
    and (clash(group.layout, own.layout) else own.layout.size) >= stop.settled
}
