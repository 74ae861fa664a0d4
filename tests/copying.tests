import layoutheap { Address, ArraySpec, Heap, PartSpec, TypeSpec }
import ./sample_types { bytes, children, node }

fn four_nodes(edit heap: Heap) -> (Address, Address, Address, Address) {
  id = heap.register(node)
  (heap.allocate(id), heap.allocate(id), heap.allocate(id), heap.allocate(id))
}

fn write_links(edit heap: Heap, address: Address, first: Int, targets: [Address]) {
  for at, target in targets { heap.write_link(address, first + at, target) }
}

fn links_at(heap: Heap, address: Address, words: [Int]) -> List<Address?> {
  words.map(word => heap.read_link(address, word))
}

fn data_at(heap: Heap, address: Address, words: [Int]) -> List<u64> {
  words.map(word => heap.read_data(address, word))
}

test "a list's elements can be shifted toward its end" {
  var heap = Heap.new(256)
  id = heap.register_array(children)
  (a, b, c, _) = four_nodes(edit heap)
  var list = heap.allocate_array(id, 3)
  heap.write_data(list, 0, 7)
  write_links(edit heap, list, 1, [a, b, c])

  list = heap.resize(list, id, 4)
  heap.copy_words(list, 1, list, 2, 3)
  expect links_at(heap, list, [1, 2, 3, 4]) == [a, a, b, c]
  expect heap.read_data(list, 0) == 7 and heap.length_at(list) == 4
}

test "a list's elements can be shifted toward its start, or copied onto themselves" {
  var heap = Heap.new(256)
  id = heap.register_array(children)
  (a, b, c, d) = four_nodes(edit heap)
  list = heap.allocate_array(id, 4)
  write_links(edit heap, list, 1, [a, b, c, d])

  heap.copy_words(list, 2, list, 1, 3)
  expect links_at(heap, list, [1, 2, 3, 4]) == [b, c, d, d]
  heap.copy_words(list, 0, list, 0, 5)
  expect links_at(heap, list, [1, 2, 3, 4]) == [b, c, d, d] and heap.read_data(list, 0) == 0
}

test "a clone has its original's data and links, even stale ones, and the report doesn't change" {
  var heap = Heap.new(256)
  (a, b, c, d) = four_nodes(edit heap)
  heap.write_link(c, 0, a)
  heap.write_data(c, 2, 42)
  heap.write_data(c, 3, u64.max_value())
  write_links(edit heap, d, 0, [b, b])
  heap.free(a, heap.group_at(a) else panic("an object has a group"))

  before = heap.report()
  heap.copy_words(c, 0, d, 0, 4)
  for address in [c, d] {
    expect links_at(heap, address, [0, 1]) == [a, none]
    expect data_at(heap, address, [2, 3]) == [42, u64.max_value()]
  }

  expect heap.report() == before
}

test "a fixed object's links can be copied into an array" {
  var heap = Heap.new(256)
  id = heap.register_array(children)
  (a, b, c, _) = four_nodes(edit heap)
  write_links(edit heap, c, 0, [a, b])

  list = heap.allocate_array(id, 3)
  heap.copy_words(c, 0, list, 2, 2)
  expect links_at(heap, list, [1, 2, 3]) == [none, a, b]
}

test "partly used words are copied whole, even to a private array, but not past its end" {
  var heap = Heap.new(256)
  strings = heap.register_array(bytes)
  secrets = heap.register_array(ArraySpec { ..bytes, name: "Secret", is_private: true })
  string = heap.allocate_array(strings, 9)
  heap.write_data(string, 0, 1)
  heap.write_data(string, 1, u64.max_value())

  secret = heap.allocate_array(secrets, 100)
  heap.copy_words(string, 0, secret, 11, 2)
  expect data_at(heap, secret, [10, 11, 12]) == [0, 1, u64.max_value()]
  expect heap.copy_words(string, 0, secret, 12, 2) fails :no_such_word
  expect heap.read_data(secret, 12) == u64.max_value()
  expect heap.length_at(string) == 9 and heap.length_at(secret) == 100
}

test "a copy is refused for the first of its faults, and a count of 0 looks at no word" {
  var heap = Heap.new(256)
  id = heap.register_array(bytes)
  (x, y, z) =
    (heap.allocate_array(id, 16), heap.allocate_array(id, 16), heap.allocate_array(id, 16))
  heap.free(z, heap.group_for(id, 16))

  expect heap.copy_words(z, 0, y, 0, -1) fails :bad_length
  expect heap.copy_words(z, 0, y, 0, 0) fails :not_live
  expect heap.copy_words(x, 0, z, 0, 3) fails :not_live
  heap.copy_words(x, 99, y, -5, 0)
  expect heap.copy_words(x, -1, y, 0, 1) fails :no_such_word
  expect heap.copy_words(x, 1, y, 0, Int.max_value()) fails :no_such_word
  expect heap.copy_words(x, 0, y, Int.max_value(), 2) fails :no_such_word
}

test "a stale address reaches just the words of the array that's there now" {
  var heap = Heap.new(1)
  id = heap.register_array(bytes)
  strings = List.filled_by(4, _ => heap.allocate_array(id, 1000))
  (stale, second) = (strings[0], strings[1])
  heap.write_data(second, 112, 5)
  heap.free(stale, heap.group_for(id, 1000))
  shorter = heap.allocate_array(id, 897)

  expect heap.copy_words(second, 0, stale, 0, 114) fails :no_such_word
  expect heap.copy_words(stale, 0, second, 0, 114) fails :no_such_word
  heap.copy_words(second, 0, stale, 0, 113)
  expect heap.read_data(shorter, 112) == 5
}

test "20,000 children that are each put at the front of a list end up newest first" {
  var heap = Heap.new(16_384)
  id = heap.register_array(ArraySpec { ..children, max_length: 1_000_000 })
  nodes = heap.register(node)
  var list = heap.allocate_array(id, 0), added = List<Address>()
  for length in 0..20_000 {
    list = heap.resize(list, id, length + 1)
    heap.copy_words(list, 1, list, 2, length)
    added.push(heap.allocate(nodes))
    heap.write_link(list, 1, added[length])
  }

  expect heap.length_at(list) == 20_000
  for at, child in added.reversed() { expect heap.read_link(list, 1 + at) == child }
}

test "a copy can't forge a link from plain data, or expose one as a number" {
  var heap = Heap.new(256)
  (a, b, c, d) = four_nodes(edit heap)
  write_links(edit heap, c, 0, [a, b])
  heap.write_data(c, 2, 1)
  heap.write_data(c, 3, u64.max_value())

  target = each(c, d)
  expect heap.copy_words(c, 2, target, 0, 2) fails :wrong_kind
  expect heap.copy_words(c, 0, target, 2, 2) fails :wrong_kind
  expect heap.copy_words(d, 2, target, 0, 2) fails :wrong_kind  // Even though they're zero.
  expect heap.copy_words(c, 2, target, 0, 3) fails :no_such_word
  expect links_at(heap, c, [0, 1]) == [a, b] and data_at(heap, c, [2, 3]) == [1, u64.max_value()]
  expect links_at(heap, d, [0, 1]) == [none, none] and data_at(heap, d, [2, 3]) == [0, 0]
}

test "a copy changes nothing if just its last word is of the wrong kind" {
  var heap = Heap.new(256)
  last = each(1, 63, 64, 124)
  strings = heap.register_array(bytes)
  buffers = heap.register(TypeSpec { name: "Buffer", size: 1000, links: [last] })
  string = heap.allocate_array(strings, 1000)
  for word in 0..=last { heap.write_data(string, word, 9) }

  buffer = heap.allocate(buffers)
  expect heap.copy_words(string, 0, buffer, 0, last + 1) fails :wrong_kind
  for word in 0..last { expect heap.read_data(buffer, word) == 0 }

  heap.copy_words(string, 0, buffer, 0, last)
  expect heap.read_data(buffer, last - 1) == 9 and heap.read_link(buffer, last) is none
}

test "a million elements can be shifted by a whole element, but not by one word" {
  var heap = Heap.new(16_384)
  id = heap.register_array(ArraySpec {
    name: "Rows",
    header: PartSpec { size: 8 },
    element: PartSpec { size: 24, links: [1] },
    max_length: 1_000_000,
  })

  rows = heap.allocate_array(id, 1_000_000)
  heap.write_link(rows, 2_999_996, rows)
  expect heap.copy_words(rows, 1, rows, 2, 2_999_997) fails :wrong_kind

  heap.copy_words(rows, 1, rows, 4, 2_999_997)
  expect links_at(heap, rows, [2_999_996, 2_999_999]) == [none, rows]
  expect heap.read_data(rows, 3_000_000) == 0
  expect heap.read_data(rows, 3_000_001) fails :no_such_word
}

test "README.md's way to insert works anywhere in a list, whether or not that moves" {
  var heap = Heap.new(256)
  id = heap.register_array(children)
  nodes = heap.register(node)
  var expected = List.filled_by(each(0..=5), _ => heap.allocate(nodes))
  var list = heap.allocate_array(id, expected.size)
  write_links(edit heap, list, 1, expected)
  index = each(0..=expected.size)
  child = heap.allocate(nodes)

  length = heap.length_at(list)
  list = heap.resize(list, id, length + 1)
  heap.copy_words(list, 1 + index, list, 2 + index, length - index)
  heap.write_link(list, 1 + index, child)

  expected.insert(index, child)
  for at, address in expected { expect heap.read_link(list, 1 + at) == address }
}
