import sim
import tasks
import ./tests/sample_types { comment, gamepad, node, origin, point, rectangle }

test "a type that makes no sense is refused" {
  var heap = Heap.new(1)
  expect heap.register(TypeSpec { ..rectangle, size: each(0, -1, Int.min_value()) }) fails :empty
  expect heap.register(TypeSpec {
    ..node,
    size: each(4097, Int.max_value()),
  }) fails :larger_than_heap

  expect heap.register(TypeSpec { ..node, links: [4] }) fails :link_outside(4)
  expect heap.register(TypeSpec { ..node, links: [-1] }) fails :link_outside(-1)
  expect heap.register(TypeSpec { ..node, size: 15 }) fails :link_outside(1)
}

test "a type is refused if one run of its slots is longer than the heap" {
  (pages, size) = each((2, 3000), (4, 10_240), (0, 1))
  var heap = Heap.new(pages)
  expect heap.register(TypeSpec { name: "Buffer", size }) fails :larger_than_heap
  expect heap.register(TypeSpec { name: "Buffer", size, links: [-1] }) fails :larger_than_heap
  expect heap.report().groups.is_empty()
}

expect "{BadType.larger_than_heap}" == "the heap has too few pages for one run of the type"

test "a run can fill the heap, and types still register after that" {
  (pages, size, slots) = each((2, 2560, 3), (3, 3000, 4), (4, 16_384, 1))
  var heap = Heap.new(pages)
  buffers = heap.register(TypeSpec { name: "Buffer", size })
  for _ in 0..slots { _ = heap.allocate(buffers) }
  expect heap.allocate(buffers) fails OutOfMemory {}
  expect heap.report().unassigned_bytes == 0

  points = heap.register(TypeSpec { name: "Point", size: 16 })
  expect heap.allocate(points) fails OutOfMemory {}
}

// A larger heap shows how many pages the first object really takes.
test "a type registers just when a new heap could allocate it" {
  for size in 1..=6 * 4096 + 1 by 8 {
    description = TypeSpec { name: "Buffer", size }
    var larger = Heap.new(8)
    _ = larger.allocate(larger.register(description))
    for pages in 0..=6 {
      var heap = Heap.new(pages)
      if larger.report().held_bytes <= 4096 * pages {
        expect heap.allocate(heap.register(description)).offset() == 0
      } else {
        expect heap.register(description) fails :larger_than_heap
      }
    }
  }
}

test "a heap has just the types that it has returned" {
  var heap = Heap.new(1)
  expect not heap.has_type(TypeId(0))
  nodes = heap.register(node)
  element = PartSpec { size: 1 }
  bytes = heap.register_array(ArraySpec { name: "Bytes", element, max_length: 100 })
  expect heap.has_type(nodes) and heap.has_type(bytes) and not heap.has_type(TypeId(2))
}

test "an id past the heap's last stops the program" {
  call = each(0..5)
  sim.allow_panics(1)
  expect tasks.isolated(() => {
    var heap = Heap.new(1)
    address = heap.allocate(heap.register(node))
    match call {
      0 => _ = heap.group_of(TypeId(1))
      1 => _ = heap.group_for(TypeId(1), 0)
      2 => _ = heap.allocate(TypeId(1))
      3 => _ = heap.allocate_array(TypeId(1), 0)
      else => _ = heap.resize(address, TypeId(1), 0)
    }
  }) fails tasks.StopReport { .. }
}

test "a freed slot goes to a compatible type, and to no other even if memory has run out" {
  var heap = Heap.new(1)
  nodes = heap.register(node)
  freed = heap.allocate(nodes)
  heap.free(freed, heap.group_of(nodes))

  others = heap.register(each(rectangle, origin))
  expect heap.allocate(others) fails OutOfMemory {}
  comments = heap.register(comment)
  expect heap.allocate(comments) == freed
}

test "a private type gets a page of its own" {
  var heap = Heap.new(3)
  ids = [node, origin, comment, origin].map(description => heap.register(description))
  expect ids.map(id => heap.allocate(id).offset()) == [0, 4096, 32, 8192]
}

test "freeing under the wrong group is refused, and so is freeing twice" {
  var heap = Heap.new(1)
  nodes = heap.register(node)
  others = heap.register(each(rectangle, origin))
  address = heap.allocate(nodes)
  expect heap.free(address, heap.group_of(others)) fails :wrong_group
  expect heap.free(address, GroupId(99)) fails :wrong_group
  expect heap.is_live(address)

  heap.free(address, heap.group_of(nodes))
  expect heap.free(address, heap.group_of(nodes)) fails :not_live
  expect heap.allocate(nodes) == address
  expect heap.allocate(nodes) != address
}

test "one object can fill the heap" {
  var heap = Heap.new(37)
  id = heap.register(TypeSpec { name: "Bitmap", size: 37 * 4096 })
  expect heap.allocate(id).offset() == 0
  expect heap.allocate(id) fails OutOfMemory {}
}

test "a word can only be used as the kind that it was registered as" {
  var heap = Heap.new(1)
  comments = heap.register(comment)
  address = heap.allocate(comments)
  heap.write_link(address, 1, address)
  heap.write_data(address, 2, u64.max_value())

  expect heap.read_data(address, 1) fails :wrong_kind
  expect heap.write_data(address, 1, 7) fails :wrong_kind
  expect heap.read_link(address, 2) fails :wrong_kind
  expect heap.write_link(address, 2, none) fails :wrong_kind
  expect heap.write_data(address, each(-1, 3, 4, Int.max_value()), 7) fails :no_such_word
  expect heap.read_link(address, 1) == address and heap.read_data(address, 2) == u64.max_value()
}

test "an object gains a word when a longer type joins its group" {
  var heap = Heap.new(256)
  address = heap.allocate(heap.register(point))
  expect heap.read_link(address, 3) fails :no_such_word
  expect heap.read_data(address, 3) fails :no_such_word

  _ = heap.register(gamepad)
  expect heap.read_link(address, 3) is none
  expect heap.read_data(address, 3) fails :wrong_kind
}

test "a reused slot is zeroed, even past the end of a shorter type" {
  var heap = Heap.new(1)
  nodes = heap.register(node)
  comments = heap.register(comment)
  stale = heap.allocate(nodes)
  for word in 0..2 { heap.write_link(stale, word, stale) }
  for word in 2..4 { heap.write_data(stale, word, 0xdead) }
  heap.free(stale, heap.group_of(nodes))
  expect heap.read_link(stale, 0) fails :not_live
  expect heap.write_data(stale, 2, 7) fails :not_live

  expect heap.allocate(comments) == stale
  expect heap.read_link(stale, each(0, 1)) is none
  expect heap.read_data(stale, each(2, 3)) == 0
}

// No caller can do this, but it shows that the allocator keeps nothing of its own among the
// objects.
test "overwriting every word of the heap changes neither where objects go nor how they start" {
  var heap = Heap.new(1)
  nodes = heap.register(node)
  addresses = List.filled_by(4, _ => heap.allocate(nodes))
  for at in [1, 3] { heap.free(addresses[at], heap.group_of(nodes)) }
  heap.words.fill(each(1, u64.max_value()))

  for offset in [32, 96, 128] {
    address = heap.allocate(nodes)
    expect address.offset() == offset
    expect heap.read_link(address, 0) is none and heap.read_data(address, 3) == 0
  }
}

test "another heap's address can't reach the middle of an object, or past the last page" {
  var heap = Heap.new(1), other_heap = Heap.new(2)
  nodes = heap.register(node)
  _ = heap.allocate(nodes)
  points = other_heap.register(TypeSpec { name: "Point", size: 16 })
  foreign = List.filled_by(257, _ => other_heap.allocate(points))

  expect heap.write_data(foreign[each(1, 256)], 2, 7) fails :not_live
  expect heap.free(foreign[1], heap.group_of(nodes)) fails :not_live
  expect heap.free(foreign[256], heap.group_of(nodes)) fails :wrong_group
}

test "filling the heap and emptying it again never calls the system's allocator" {
  var heap = Heap.new(300), addresses = List<Address>()
  id = heap.register(TypeSpec { ..node, size: each(16, 3000, 3 * 4096) })
  addresses.reserve(300 * 256)
  expect sim.bytes_allocated(() => {
    loop {
      addresses.push(heap.allocate(id) catch _ { break })
    }

    for address in addresses { heap.free(address, heap.group_of(id)) }
  }) == 0

  expect heap.report().held_bytes == 300 * 4096
}
