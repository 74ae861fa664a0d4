// Keeps the registered types, and sorts their members into groups that can safely share slots.

part group_index, registry_rules, proofs/registry

import ./extents { Extent }
import ./layouts {
  Layout, agree_before, clash, clashes_of_three, covers, first_difference, growing_keeps_a_clash,
  same_kinds_are_equal,
}
import ./link_sets { LinkSet, chunk_words }
import ./shapes { ArrayType, LengthRange, longer_is_no_smaller }
import ./size_classes {
  SizeClass, WordCount, next_smaller_slot, sizes_that_share_a_slot, shared_words, slot_size,
}

pub type TypeId = index of Registry.types
pub type MemberId = index of Registry.members
pub type GroupId = index of Registry.groups

// A fixed type has one member, and an array type has one for each of its ranges, in their order.
// This is all that allocating a fixed type reads here, so it's kept small enough to stay in the
// cache.
pub type ObjectType {
  pub readonly first_member: MemberId,
  pub readonly first_group: GroupId,
  pub readonly array: Box<ArrayType>?,
}
  claim Int(@first_member) + member_count(@array) <= 1 << 32

// A type's place in a group. An array type counts there as its longest array of that slot size.
// Once a member has joined, the code only needs the group's layout.
pub data Member {
  type_id: TypeId,
  name: Text,
  layout: ProofOnly<Layout>,
  is_private: Bool,
  lengths: Box<LengthRange>?,
}

// A group's layout is that of its longest member.
pub type Group {
  // Every object here has at least this many words, so those can be used without looking up its
  // length. An array may have none.
  pub readonly assured_words: Size,
  pub readonly layout: Layout,
  pub readonly is_private: Bool,
  pub readonly is_array: Bool,
  pub readonly size_class: SizeClass,
}
  claim @assured_words == if @is_array { 0 } else { @layout.size }
  claim @is_array or @layout.is_flat()

pub type Registry {
  pub readonly types: List<ObjectType> = [],
  pub readonly members: List<Member> = [],
  pub readonly groups: List<Group> = [],
  pub readonly group_of: SideTable<MemberId, GroupId> = SideTable.new(),
  index: GroupIndex = GroupIndex {},
}
  claim @group_of.items.size == @members.size and @groups.size <= @members.size
  claim @types.size <= @members.size
  claim every id, described in @types {
    has_members(id, described.first_member, described.array, @members)
      and @group_of.get(described.first_member) == described.first_group
  }

  // A member agrees with its group about each of its words.
  claim every i, member in @members {
    Int(@group_of.items[i]) < @groups.size
      and covers(@groups[@group_of.items[i]].layout, member.layout)
      and @groups[@group_of.items[i]].is_private == member.is_private
  }

  // An array type's member never shares a group with a fixed type's.
  claim every i, member in @members { @groups[@group_of.items[i]].is_array == member.is_array() }

  // A private member has its group to itself.
  claim every i, a in @members {
    every j in 0..@members.size {
      if a.is_private and i != j { @group_of.items[i] != @group_of.items[j] }
    }
  }

  // A member is in the first group that it fits, so it only starts one if it fits none.
  claim every i, member in @members {
    every earlier in 0..Int(@group_of.items[i]) {
      not may_share(member.layout, member.is_private, member.is_array(), @groups[earlier])
    }
  }

  // Each group has a member with its whole layout, and no two of those could share a group. So
  // there couldn't be fewer groups.
  claim every id, group in @groups {
    (any i, member in @members {
      Int(@group_of.items[i]) == id and member.layout == group.layout
    })
      and every earlier in 0..id {
        not may_share(group.layout, group.is_private, group.is_array, @groups[earlier])
      }
  }

  // The index leads to every group that a new member might fit.
  claim @index.lists(@groups)

  // A slot holds its group's layout, and isn't much larger than any member needs.
  claim have_their_slots(@groups)
  claim every i, member in @members {
    @groups[@group_of.items[i]].size_class.slot_words
      == slot_size(member.layout.size, member.is_array())
  }
  claim every i, member in @members {
    @groups[@group_of.items[i]].size_class.slot_words <= 2 * member.layout.size
  }

// Returns none if the type doesn't allow the length.
pub fn ObjectType.member_for(self, length: Int) -> MemberId? {
  claim never panics
  claim (result is not none) == @allows(length)
  claim if result is some(member) { 0 <= Int(member) - Int(@first_member) < member_count(@array) }
  claim if length == 0 { result == @first_member }

  array = @array else return if length == 0 { @first_member } else { none }
  MemberId(Int(@first_member) + (try array.find_range(length)))
}

// Returns none for a fixed type, whose objects can use all of their group's words.
pub fn ObjectType.extent_for(self, length: Int) -> Extent? {
  proved require @allows(length)

  claim never panics
  claim if @array is some(described) {
    result is some(extent)
      and extent.length == length
      and extent.words == described.shape.word_count(length)
  } else {
    result is none
  }

  array = try @array
  Extent { length, words: array.shape.words_for(length) }
}

pub fn member_count(array: Box<ArrayType>?) -> Size { array?.ranges.size else 1 }

inline fn Group.new(take layout: Layout, is_private: Bool, is_array: Bool) -> Group {
  proved require WordCount.of(layout.size) is not none and (is_array or layout.is_flat())

  claim never panics
  claim terminates

  assured_words = if is_array { 0 } else { layout.size }
  size_class = SizeClass.for_words(layout.size, is_array)
  Group { assured_words, layout, is_private, is_array, size_class }
}

pub fn Registry.new() -> Registry { Registry {} }

// Whether one of a type's members is in a group.
pub fn Registry.is_in_group(self, id: TypeId, group: GroupId) -> Bool {
  proved require Int(id) < @types.size

  claim never panics
  claim result == @has_group(id, group)

  proof every_member_has_a_length(self, id, group)
  ObjectType { first_member, array, .. } = @types[id]
  @group_of.items[Int(first_member)..][..member_count(array)].has(group)
}

// Adds a type, once its members have been added.
pub fn Registry.add_type(edit self, first_member: MemberId, take array: Box<ArrayType>?) -> TypeId {
  proved require @types.size < @members.size <= 1 << 32
  proved require has_members(@types.size, first_member, array, @members)

  // A caller's release needs this to prove that the heap has a type that it has just returned.
  claim Int(result) == old @types.size and @types.size == Int(result) + 1

  @types.push(ObjectType { first_member, first_group: @group_of[first_member], array })
  TypeId(@types.size - 1)
}

// Puts a member of the next type in the first group that it fits, or in a new one. A group only
// ever holds layouts that begin one another, so this makes the fewest groups possible, in any
// order.
pub fn Registry.add_member(
  edit self,
  name: Str,
  take layout: Layout,
  is_private: Bool,
  lengths: LengthRange? = none,
) -> MemberId {
  require WordCount.of(layout.size) is not none
  proved require @members.size < 1 << 32 and (lengths is not none or layout.is_flat())

  claim never panics
  claim terminates
  claim Int(result) == old @members.size and @members.size == old @members.size + 1
  claim @members[..old @members.size] == old @members
  claim @group_of.items[..old @members.size] == old @group_of.items
  claim @members[result].layout == old layout and @members[result].is_private == is_private
  claim Int(@members[result].type_id) == @types.size and @members[result].name == name
  claim @members[result].lengths?.value == lengths
  claim keeps_kinds(old @groups, @groups)

  is_array = lengths is not none
  own = Group.new(layout, is_private, is_array)
  group = @index.find_or_add(@groups, own)
  if Int(group) == @groups.size {
    @groups.push(own)
  } else if own.layout.size > @groups[group].layout.size {
    @groups[group] = own
    proof growing_keeps_the_index(@index, old @groups, @groups)
  }

  prove keeps_kinds(old @groups, @groups)
  prove every id, before in old @groups { @groups[id].is_private == before.is_private }
  prove every i, member in @members {
    every earlier in 0..Int(@group_of.items[i]) {
      not may_share(member.layout, member.is_private, member.is_array(), @groups[earlier])
    }
  } by {
    growing_admits_no_more(
      member.layout,
      member.is_private,
      member.is_array(),
      (old @groups)[earlier],
      @groups[earlier],
    )
  }

  prove every earlier in 0..Int(group) {
    not may_share(old layout, is_private, is_array, @groups[earlier])
  }

  @members.push(Member {
    type_id: TypeId(@types.size),
    name,
    layout: proof_only(old layout),
    is_private,
    lengths: lengths.map(range => Box.of(range)),
  })

  @group_of.push(group)
  MemberId(@members.size - 1)
}

// No two members that can be given the same slot disagree about a word of it.
pub proof fn members_agree(registry: Registry, a: MemberId, b: MemberId, word: Size) {
  require Int(a) < registry.members.size, Int(b) < registry.members.size
  require registry.group_of[a] == registry.group_of[b]
  require word < registry.members[a].layout.size, word < registry.members[b].layout.size

  claim registry.members[a].layout.kind_of(word) == registry.members[b].layout.kind_of(word)
}

// Two members with one layout are in one group, whatever was registered between them, unless one is
// private or just one is an array's.
pub proof fn twins_share_a_group(registry: Registry, a: MemberId, b: MemberId) {
  require Int(a) < registry.members.size, Int(b) < registry.members.size
  require not registry.members[a].is_private, not registry.members[b].is_private
  require registry.members[a].layout == registry.members[b].layout
  require registry.members[a].is_array() == registry.members[b].is_array()

  claim registry.group_of[a] == registry.group_of[b]
}

// An array of any allowed length goes in a group with the slot size that its bytes need, and whose
// layout has all of its words.
pub proof fn lengths_have_their_groups(registry: Registry, id: TypeId, length: Int) {
  require Int(id) < registry.types.size, registry.types[id].allows(length)

  spec described = registry.types[id]
  claim described.member_for(length) is some(member)
    and Int(member) < registry.members.size
    and registry.groups[registry.group_of[member]].admits(described.extent_for(length))
    and if described.array is some(array) {
      array.shape.word_count(length) <= registry.members[member].layout.size
        and registry.groups[registry.group_of[member]].size_class.slot_words
          == array.shape.slot_words(length)
    }

  if described.array is some(array) and array.find_range(length) is some(at) {
    longer_is_no_smaller(array.shape, length, array.ranges[at].greatest)
  }
}
