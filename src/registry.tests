fn Registry.group_for(edit self, kinds: [layouts.Kind], is_private: Bool = false) -> GroupId {
  var links = List<Int>()
  for word, kind in kinds {
    if kind is :link { links.push(word) }
  }

  id = @add_member("Example", Layout.new(kinds.size, links), is_private)
  @group_of[id]
}

test "types share a group if they have the same slot size, and agree on their words" {
  var registry = Registry.new()
  first = registry.group_for([:link, :plain])
  expect registry.group_for([:link, :plain]) == first
  expect registry.group_for([:link]) == first
  expect registry.group_for([:plain, :link]) != first
  expect registry.group_for([:link, :plain, :plain]) != first
}

test "the first type to use a group's padding settles its kind" {
  var registry = Registry.new()
  short = registry.group_for([:link])
  expect registry.group_for([:link, :plain]) == short
  expect registry.group_for([:link]) == short
  expect registry.group_for([:link, :link]) != short
}

test "a private type neither joins a group nor is joined" {
  var registry = Registry.new()
  groups = [false, true, true, false].map(is_private => registry.group_for([:link], is_private))
  expect groups.map(group => Int(group)) == [0, 1, 2, 0]
}

type SmallLayout = List<layouts.Kind> where 1 <= it.size <= 4

// Two different layouts that no other one extends can't share a group, so each needs its own.
test "there are as few groups as there can be" (layouts: List<SmallLayout>) {
  var registry = Registry.new(), longest = Set<List<layouts.Kind>>()
  for layout in layouts {
    _ = registry.group_for(layout)
    is_extended = layout.size % 2 == 1
      and layouts.any(other => other.size == layout.size + 1 and other.starts_with(layout))
    if not is_extended { longest.add(layout) }
  }

  expect registry.groups.size == longest.size
}
