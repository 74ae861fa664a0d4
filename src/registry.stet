// Keeps the registered types, and sorts them into groups whose members can safely share slots.

import ./layouts { Kind, Layout, are_compatible, covers }
import ./size_classes { SizeClass, WordCount, next_smaller_slot }

pub type TypeId = index of Registry.types
pub type GroupId = index of Registry.groups

pub data ObjectType { name: Text, layout: Layout, is_private: Bool }

// A group's layout is that of its longest member.
pub data Group { layout: Layout, is_private: Bool, size_class: SizeClass }

pub type Registry {
  pub readonly types: List<ObjectType> = [],
  pub readonly groups: List<Group> = [],
  // This is apart from `types` so that allocation, which reads nothing else here, stays in the
  // cache.
  pub readonly group_of: SideTable<TypeId, GroupId> = SideTable.new(),
  // The groups that aren't private, oldest first, by the words that every type of their slot size
  // has. A new type has to match those exactly, so it needs comparing with only a few groups.
  by_prefix: Map<Layout, List<GroupId>> = Map(),
}
  claim @group_of.items.size == @types.size and @groups.size <= @types.size
  claim every _, candidates in @by_prefix {
    every id in candidates { Int(id) < @groups.size }
  }

  // A type agrees with its group about each of its words.
  claim every i, member in @types {
    Int(@group_of.items[i]) < @groups.size
      and covers(@groups[@group_of.items[i]].layout, member.layout)
      and @groups[@group_of.items[i]].is_private == member.is_private
  }

  // A private type has its group to itself.
  claim every i, a in @types {
    every j in 0..@types.size {
      if a.is_private and i != j { @group_of.items[i] != @group_of.items[j] }
    }
  }

  // A slot holds its group's layout, and isn't much larger than any member needs.
  claim every group in @groups { group.layout.size <= group.size_class.slot_words }
  claim every i, member in @types {
    @groups[@group_of.items[i]].size_class.slot_words <= 2 * member.layout.size
  }

pub fn Registry.new() -> Registry { Registry {} }

// Puts a type in the first group that it fits, or in a new one. A group only ever holds layouts
// that begin one another, so this makes the fewest groups possible, in any order of registration.
pub fn Registry.add(edit self, name: Str, layout: [Kind], is_private: Bool) -> TypeId {
  require WordCount.of(layout.size) is not none

  claim Int(result) == old @types.size and @types.size == old @types.size + 1
  claim @types[..old @types.size] == old @types
  claim @group_of.items[..old @types.size] == old @group_of.items
  claim @types[result].layout == layout and @types[result].is_private == is_private
  claim keeps_kinds(old @groups, @groups)

  own_group = Group { layout, is_private, size_class: SizeClass.for_words(layout.size) }
  var group = GroupId(@groups.size)
  if not is_private {
    edit candidates = @by_prefix.get_or_insert(copy layout[..next_smaller_slot(layout.size)], [])
    if candidates.first_where(id => can_merge(@groups[id], own_group)) is some(id) {
      group = id
    } else {
      candidates.push(group)
    }
  }

  if Int(group) == @groups.size {
    @groups.push(own_group)
  } else if layout.size > @groups[group].layout.size {
    @groups[group] = own_group
  }

  @types.push(ObjectType { name, layout, is_private })
  @group_of.push(group)
  TypeId(@types.size - 1)
}

fn can_merge(a: Group, b: Group) -> Bool {
  a.size_class == b.size_class
    and not a.is_private
    and not b.is_private
    and are_compatible(a.layout, b.layout)
}

// Whether each group still has the same slots, and every word of them that had a kind has kept it.
pub spec fn keeps_kinds(before: [Group], after: [Group]) -> Bool {
  before.size <= after.size and every i, group in before {
    after[i].size_class == group.size_class and covers(after[i].layout, group.layout)
  }
}

// No two types that can be given the same slot disagree about a word of it.
pub proof fn members_agree(registry: Registry, a: TypeId, b: TypeId, word: Size) {
  require Int(a) < registry.types.size, Int(b) < registry.types.size
  require registry.group_of[a] == registry.group_of[b]
  require word < registry.types[a].layout.size, word < registry.types[b].layout.size

  claim registry.types[a].layout[word] == registry.types[b].layout[word]
}
