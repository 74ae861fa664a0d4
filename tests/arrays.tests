import layoutheap { ArraySpec, BadType, Heap, PartSpec, TypeSpec }

const link = PartSpec { size: 8, links: [0] }

const children = ArraySpec {
  name: "Children",
  header: PartSpec { size: 8 },
  element: link,
  max_length: 1000,
}

const pairs = ArraySpec {
  ..children,
  name: "Pairs",
  element: PartSpec { size: 16, links: [0, 1] },
  max_length: 100,
}

const node = TypeSpec { name: "Node", size: 32, links: [1, 2, 3] }

fn bytes_up_to(max_length: Int) -> ArraySpec {
  ArraySpec { name: "Bytes", element: PartSpec { size: 1 }, max_length }
}

test "an array type gets a group for each of its slot sizes, smallest first, and no pages" {
  var heap = Heap.new(256)
  id = heap.register_array(children)
  expect heap.report().groups.size == 32 and heap.report().held_bytes == 0
  expect [0, 1, 2, 15, 16, 19, 20, 1000].map(length => Int(heap.group_for(id, length)))
    == [0, 0, 1, 7, 8, 8, 9, 31]
  expect heap.group_of(id) == heap.group_for(id, 0)
  expect heap.group_for(id, each(-1, 1001, Int.min_value(), Int.max_value())) fails :bad_length
}

test "arrays share a group with compatible arrays, but not with a fixed or a private type" {
  var heap = Heap.new(256)
  lists = heap.register_array(children)
  pair_lists = heap.register_array(pairs)
  attrs = heap.register_array(ArraySpec {
    ..pairs,
    name: "Attrs",
    element: PartSpec { size: 16, links: [0] },
  })

  nodes = heap.register(node)
  secrets = heap.register_array(ArraySpec { ..children, name: "Secret", is_private: true })

  expect heap.group_for(lists, 3) == heap.group_for(pair_lists, 1)
  apart = [(lists, 3), (attrs, 1), (nodes, 0), (secrets, 3)]
  expect Set.of(apart.map(((id, length)) => heap.group_for(id, length))).size == 4
  expect [pair_lists, attrs, secrets].map(id => heap.group_for(id, 0) == heap.group_for(lists, 0))
    == [true, true, false]
  expect heap.group_for(nodes, 0) == heap.group_of(nodes)
  expect heap.group_for(nodes, each(-1, 1)) fails :bad_length
}

test "a fixed type allows only length 0, which is what a call with no length means" {
  var heap = Heap.new(256)
  nodes = heap.register(node)
  lists = heap.register_array(children)
  addresses = [heap.allocate(nodes), heap.allocate_array(nodes, 0), heap.allocate(lists)]
  expect addresses.map(address => heap.length_at(address)) == [0, 0, 0]
  expect heap.allocate_array(nodes, 1) fails :bad_length
  expect heap.read_link(addresses[1], 3) is none
  expect heap.read_data(addresses[2], 0) == 0
  expect heap.read_link(addresses[2], 1) fails :no_such_word
}

test "an array type is refused if any of its lengths has a run that's longer than the heap" {
  var heap = Heap.new(4)
  expect heap.register_array(
    bytes_up_to(each(Int.max_value(), 16_384, 8193))
  ) fails :larger_than_heap
  expect heap.report().groups.is_empty()
  _ = heap.register_array(bytes_up_to(8192))

  // No length of this one takes the slot of 10,240 bytes, whose run is five pages.
  _ = heap.register_array(ArraySpec {
    name: "Pages",
    element: PartSpec { size: 4096 },
    max_length: 4,
  })
}

test "an array type that makes no sense is refused, for the first of its faults" {
  var heap = Heap.new(4)
  short = ArraySpec { ..children, max_length: 5 }
  outside = PartSpec { size: 8, links: [1] }
  (description, fault) = each<(ArraySpec, BadType)>(
    (bytes_up_to(0), :empty),
    (ArraySpec { ..short, element: PartSpec { size: 0, links: [0] } }, :empty),
    (ArraySpec { ..short, header: PartSpec { size: -1 }, max_length: 1 << 60 }, :empty),
    (ArraySpec { ..short, header: PartSpec { size: Int.max_value() } }, :larger_than_heap),
    (ArraySpec { ..short, element: outside, max_length: 1100 }, :larger_than_heap),
    (ArraySpec { ..short, element: outside }, :link_outside(1)),
    (ArraySpec { ..short, element: PartSpec { size: 12, links: [-1] } }, :link_outside(-1)),
    (
      ArraySpec { ..short, header: PartSpec { size: 4, links: [0] }, element: outside },
      :link_outside(0),
    ),
    (ArraySpec { ..short, header: PartSpec { size: 4 } }, :misaligned),
    (ArraySpec { ..short, element: PartSpec { size: 12, links: [0] } }, :misaligned),
  )

  expect heap.register_array(description) fails reason and reason == fault
  expect heap.report().groups.is_empty()
}

test "an array keeps its length, has no word past its end, and is freed under its length's group" {
  var heap = Heap.new(256)
  id = heap.register_array(children)
  address = heap.allocate_array(id, 16)
  expect heap.report().groups.first_where(group => group.live_objects == 1)?.slot_bytes == 160
  expect heap.length_at(address) == 16
  heap.write_data(address, 0, 1000)
  expect heap.length_at(address) == 16

  expect heap.read_link(address, 16) is none
  expect heap.read_data(address, 16) fails :wrong_kind
  expect heap.read_link(address, 17) fails :no_such_word
  expect heap.read_data(address, 17) fails :no_such_word
  expect heap.write_link(address, 17, address) fails :no_such_word
  expect heap.write_data(address, 17, 1) fails :no_such_word

  expect heap.free(address, heap.group_for(id, 20)) fails :wrong_group
  heap.free(address, heap.group_for(id, 19))
  expect heap.length_at(address) fails :not_live
  expect heap.allocate_array(id, each(-1, 1001)) fails :bad_length
}

test "a stale address only reaches the words of the array that's there now" {
  var heap = Heap.new(1)
  id = heap.register_array(bytes_up_to(1024))
  stale = List.filled_by(4, _ => heap.allocate_array(id, 1024))[0]
  for word in 0..128 { heap.write_data(stale, word, u64.max_value()) }
  heap.free(stale, heap.group_for(id, 1024))
  _ = heap.allocate_array(id, 897)

  expect heap.length_at(stale) == 897 and heap.read_data(stale, 112) == 0
  expect heap.read_data(stale, 113) fails :no_such_word
}
