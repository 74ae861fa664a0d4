const node = TypeSpec { name: "Node", size: 32, links: [0, 1] }
const comment = TypeSpec { name: "Comment", size: 24, links: [1, 0] }
const rectangle = TypeSpec { name: "Rectangle", size: 32 }
const origin = TypeSpec { ..node, name: "Origin", is_private: true }

test "a type that makes no sense is refused" {
  var heap = Heap.new(1)
  expect heap.register(TypeSpec { ..rectangle, size: each(0, -1, Int.min_value()) }) fails :empty
  expect heap.register(TypeSpec {
    ..node,
    size: each(4097, Int.max_value()),
  }) fails :larger_than_heap

  expect heap.register(TypeSpec { ..node, links: [4] }) fails :link_outside(4)
  expect heap.register(TypeSpec { ..node, links: [-1] }) fails :link_outside(-1)
  expect heap.register(TypeSpec { ..node, size: 15 }) fails :link_outside(1)
}

test "a freed slot goes to a compatible type, and to no other even if memory has run out" {
  var heap = Heap.new(1)
  nodes = heap.register(node)
  freed = heap.allocate(nodes)
  heap.free(freed, heap.group_of(nodes))

  others = heap.register(each(rectangle, origin))
  expect heap.allocate(others) fails OutOfMemory {}
  comments = heap.register(comment)
  expect heap.allocate(comments) == freed
}

test "a private type gets a page of its own" {
  var heap = Heap.new(3)
  ids = [node, origin, comment, origin].map(description => heap.register(description))
  expect ids.map(id => heap.allocate(id).offset()) == [0, 4096, 32, 8192]
}

test "freeing under the wrong group is refused, and so is freeing twice" {
  var heap = Heap.new(1)
  nodes = heap.register(node)
  others = heap.register(each(rectangle, origin))
  address = heap.allocate(nodes)
  expect heap.free(address, heap.group_of(others)) fails :wrong_group
  expect heap.free(address, GroupId(99)) fails :wrong_group
  expect heap.is_live(address)

  heap.free(address, heap.group_of(nodes))
  expect heap.free(address, heap.group_of(nodes)) fails :not_live
  expect heap.allocate(nodes) == address
  expect heap.allocate(nodes) != address
}

test "one object can fill the heap" {
  var heap = Heap.new(37)
  id = heap.register(TypeSpec { name: "Bitmap", size: 37 * 4096 })
  expect heap.allocate(id).offset() == 0
  expect heap.allocate(id) fails OutOfMemory {}
}
