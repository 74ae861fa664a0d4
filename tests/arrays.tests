import layoutheap {
  Address, ArraySpec, BadType, Heap, LengthRange, OutOfMemory, PartSpec, TypeReport, TypeSpec,
}
import ./sample_types { bytes_up_to, children }

const pairs = ArraySpec {
  ..children,
  name: "Pairs",
  element: PartSpec { size: 16, links: [0, 1] },
  max_length: 100,
}

// This fixed type has the layout of a list of three children.
const triple = TypeSpec { name: "Triple", size: 32, links: [1, 2, 3] }

test "an array type gets a group for each of its slot sizes, smallest first, and no pages" {
  var heap = Heap.new(256)
  id = heap.register_array(children)
  expect heap.report().groups.size == 32 and heap.report().held_bytes == 0
  expect [0, 1, 2, 15, 16, 19, 20, 1000].map(length => Int(heap.group_for(id, length)))
    == [0, 0, 1, 7, 8, 8, 9, 31]
  expect heap.group_of(id) == heap.group_for(id, 0)
  expect heap.group_for(id, each(-1, 1001, Int.min_value(), Int.max_value())) fails :bad_length
}

test "arrays share a group with compatible arrays, but not with a fixed or a private type" {
  var heap = Heap.new(256)
  lists = heap.register_array(children)
  pair_lists = heap.register_array(pairs)
  attrs = heap.register_array(ArraySpec {
    ..pairs,
    name: "Attrs",
    element: PartSpec { size: 16, links: [0] },
  })

  triples = heap.register(triple)
  secrets = heap.register_array(ArraySpec { ..children, name: "Secret", is_private: true })

  expect heap.group_for(lists, 3) == heap.group_for(pair_lists, 1)
  apart = [(lists, 3), (attrs, 1), (triples, 0), (secrets, 3)]
  expect Set.of(apart.map(((id, length)) => heap.group_for(id, length))).size == 4
  expect [pair_lists, attrs, secrets].map(id => heap.group_for(id, 0) == heap.group_for(lists, 0))
    == [true, true, false]
  expect heap.group_for(triples, 0) == heap.group_of(triples)
  expect heap.group_for(triples, each(-1, 1)) fails :bad_length
}

test "a fixed type allows only length 0, which is what a call with no length means" {
  var heap = Heap.new(256)
  triples = heap.register(triple)
  lists = heap.register_array(children)
  addresses = [heap.allocate(triples), heap.allocate_array(triples, 0), heap.allocate(lists)]
  expect addresses.map(address => heap.length_at(address)) == [0, 0, 0]
  expect heap.allocate_array(triples, 1) fails :bad_length
  expect heap.read_link(addresses[1], 3) is none
  expect heap.read_data(addresses[2], 0) == 0
  expect heap.read_link(addresses[2], 1) fails :no_such_word
}

test "an array type is refused if any of its lengths has a run that's longer than the heap" {
  var heap = Heap.new(4)
  expect heap.register_array(
    bytes_up_to(each(Int.max_value(), 16_384, 8193))
  ) fails :larger_than_heap
  expect heap.report().groups.is_empty()
  _ = heap.register_array(bytes_up_to(8192))

  // No length of this one takes the slot of 10,240 bytes, whose run is five pages.
  _ = heap.register_array(ArraySpec {
    name: "Pages",
    element: PartSpec { size: 4096 },
    max_length: 4,
  })
}

test "an array type that makes no sense is refused, for the first of its faults" {
  var heap = Heap.new(4)
  short = ArraySpec { ..children, max_length: 5 }
  outside = PartSpec { size: 8, links: [1] }
  (description, fault) = each<(ArraySpec, BadType)>(
    (bytes_up_to(0), :empty),
    (ArraySpec { ..short, element: PartSpec { size: 0, links: [0] } }, :empty),
    (ArraySpec { ..short, header: PartSpec { size: -1 }, max_length: 1 << 60 }, :empty),
    (ArraySpec { ..short, header: PartSpec { size: Int.max_value() } }, :larger_than_heap),
    (ArraySpec { ..short, element: outside, max_length: 1100 }, :larger_than_heap),
    (ArraySpec { ..short, element: outside }, :link_outside(1)),
    (ArraySpec { ..short, element: PartSpec { size: 12, links: [-1] } }, :link_outside(-1)),
    (
      ArraySpec { ..short, header: PartSpec { size: 4, links: [0] }, element: outside },
      :link_outside(0),
    ),
    (ArraySpec { ..short, header: PartSpec { size: 4 } }, :misaligned),
    (ArraySpec { ..short, element: PartSpec { size: 12, links: [0] } }, :misaligned),
  )

  expect heap.register_array(description) fails reason and reason == fault
  expect heap.report().groups.is_empty()
}

test "an array keeps its length, has no word past its end, and is freed under its length's group" {
  var heap = Heap.new(256)
  id = heap.register_array(children)
  address = heap.allocate_array(id, 16)
  expect heap.report().groups.first_where(group => group.live_objects == 1)?.slot_bytes == 160
  expect heap.length_at(address) == 16
  heap.write_data(address, 0, 1000)
  expect heap.length_at(address) == 16

  expect heap.read_link(address, 16) is none
  expect heap.read_data(address, 16) fails :wrong_kind
  expect heap.read_link(address, 17) fails :no_such_word
  expect heap.read_data(address, 17) fails :no_such_word
  expect heap.write_link(address, 17, address) fails :no_such_word
  expect heap.write_data(address, 17, 1) fails :no_such_word

  expect heap.free(address, heap.group_for(id, 20)) fails :wrong_group
  heap.free(address, heap.group_for(id, 19))
  expect heap.length_at(address) fails :not_live
  expect heap.allocate_array(id, each(-1, 1001)) fails :bad_length
}

test "a stale address only reaches the words of the array that's there now" {
  var heap = Heap.new(1)
  id = heap.register_array(bytes_up_to(1024))
  stale = List.filled_by(4, _ => heap.allocate_array(id, 1024))[0]
  for word in 0..128 { heap.write_data(stale, word, u64.max_value()) }
  heap.free(stale, heap.group_for(id, 1024))
  _ = heap.allocate_array(id, 897)

  expect heap.length_at(stale) == 897 and heap.read_data(stale, 112) == 0
  expect heap.read_data(stale, 113) fails :no_such_word
}

test "resizing keeps the words that both lengths have, and only moves to another group" {
  var heap = Heap.new(256)
  id = heap.register_array(children)
  address = heap.allocate_array(id, 19)
  heap.write_data(address, 0, 7)
  for word in [16, 19] { heap.write_link(address, word, address) }

  expect heap.resize(address, id, 16) == address
  expect heap.read_link(address, 19) fails :no_such_word
  expect heap.resize(address, id, 19) == address
  expect heap.read_link(address, 16) == address and heap.read_link(address, 19) is none

  moved = heap.resize(address, id, 20)
  expect moved != address and heap.length_at(moved) == 20
  expect heap.report().groups.first_where(group => group.id == heap.group_at(moved))?.slot_bytes
    == 192
  expect heap.read_data(moved, 0) == 7
  expect heap.read_link(moved, 16) == address and heap.read_link(moved, 20) is none
  expect heap.resize(address, id, each(19, 20)) fails :not_live
}

test "a resize that's refused gives the first reason, and changes nothing" {
  var heap = Heap.new(1)
  id = heap.register_array(bytes_up_to(100))
  plain = heap.register(TypeSpec { name: "Plain", size: 16 })
  address = heap.allocate_array(id, 0)
  expect heap.read_data(address, 0) fails :no_such_word
  expect heap.resize(address, id, 9) == address
  heap.write_data(address, 1, 5)
  expect heap.read_data(address, 2) fails :no_such_word

  report = heap.report()
  expect heap.resize(address, id, 17) fails OutOfMemory {}
  expect heap.resize(address, id, 101) fails :bad_length
  expect heap.resize(address, plain, 0) fails :wrong_group
  expect heap.resize(address, plain, 1) fails :bad_length
  expect heap.length_at(address) == 9 and heap.read_data(address, 1) == 5
  expect heap.report() == report

  heap.free(address, heap.group_of(id))
  expect heap.resize(address, plain, 0) fails :wrong_group
  expect heap.resize(address, id, 17) fails :not_live
}

test "an array that's resized in place as another type has that type's length and groups" {
  var heap = Heap.new(256)
  element = PartSpec { size: 8 }
  floats = heap.register_array(ArraySpec { name: "Floats", element, max_length: 1024 })
  strings = heap.register_array(bytes_up_to(1024))
  address = heap.allocate_array(floats, 128)

  expect heap.resize(address, strings, 1000) == address
  expect heap.length_at(address) == 1000 and heap.read_data(address, 124) == 0
  expect heap.read_data(address, 125) fails :no_such_word
  expect heap.free(address, heap.group_for(floats, 1000)) fails :wrong_group
  heap.free(address, heap.group_for(strings, 1000))
}

test "bytes that are cut from a string stay in its last word, unless that word is dropped" {
  var heap = Heap.new(256)
  id = heap.register_array(bytes_up_to(1024))
  address = heap.allocate_array(id, 8)
  heap.write_data(address, 0, 0x0807_0605_0403_0201)

  for length in [1, 8] { expect heap.resize(address, id, length) == address }
  expect heap.read_data(address, 0) == 0x0807_0605_0403_0201
  for length in [0, 8] { expect heap.resize(address, id, length) == address }
  expect heap.read_data(address, 0) == 0
}

test "shrinking an array to another slot size can run out of memory" {
  var heap = Heap.new(1)
  id = heap.register_array(bytes_up_to(1024))
  address = heap.allocate_array(id, 1000)
  expect heap.resize(address, id, 10) fails OutOfMemory {}
  expect heap.length_at(address) == 1000

  expect heap.resize(address, id, 897) == address
  expect heap.resize(address, id, 896) fails OutOfMemory {}
}

test "an array with no bytes has no words, but takes the slot of one element" {
  var heap = Heap.new(256)
  element = PartSpec { size: 64 * 1024 }
  id = heap.register_array(ArraySpec { name: "Tiles", element, max_length: 2 })
  address = heap.allocate_array(id, 0)
  expect heap.report().held_bytes == 64 * 1024
  expect heap.read_data(address, 0) fails :no_such_word

  expect heap.resize(address, id, 1) == address
  expect heap.read_data(address, 8191) == 0
}

// At length 1, the shorter type's three words begin the longer type's four. At length 2, its fourth
// word is of the other kind.
test "moving an array as another type can't turn plain data into a link, or the reverse" {
  var heap = Heap.new(4)
  [data_last, all_links, link_last, all_data] = [
    PartSpec { size: 32, links: [0, 1, 2] },
    PartSpec { size: 24, links: [0, 1, 2] },
    PartSpec { size: 32, links: [3] },
    PartSpec { size: 24 },
  ].map(element => heap.register_array(ArraySpec { name: "Rows", element, max_length: 2 }))
    else panic("there are four")

  forged = heap.allocate_array(data_last, 1)
  heap.write_link(forged, 2, forged)
  heap.write_data(forged, 3, each(1, u64.max_value()))
  links = heap.resize(forged, all_links, 2)
  expect heap.read_link(links, 2) == forged and heap.read_link(links, 3) is none

  leaked = heap.allocate_array(link_last, 1)
  heap.write_data(leaked, 2, 7)
  heap.write_link(leaked, 3, links)
  numbers = heap.resize(leaked, all_data, 2)
  expect heap.read_data(numbers, 2) == 7 and heap.read_data(numbers, 3) == 0
}

test "a list that grows to a million links, one at a time, moves 71 times and keeps them all" {
  var heap = Heap.new(16_384)
  id = heap.register_array(ArraySpec { ..children, max_length: 1_000_000 })
  var address = heap.allocate(id), homes = List<Address>(), moves = 0
  for length in 1..=1_000_000 {
    resized = heap.resize(address, id, length)
    if resized != address { moves += 1 }
    address = resized
    heap.write_link(address, length, address)
    homes.push(address)
  }

  for at, home in homes { expect heap.read_link(address, at + 1) == home }

  // All but the last slot, of 8 MiB, are left as spare memory.
  report = heap.report()
  expect moves == 71 and report.held_bytes == 53_380 * 1024
  expect report.spare_bytes() == report.held_bytes - (8 << 20)
}

test "the report lists an array type in each of its groups, with its lengths there" {
  var heap = Heap.new(256)
  triples = heap.register(triple)
  id = heap.register_array(children)
  _ = heap.allocate(triples)
  var address = heap.allocate_array(id, 3)
  for length in [2, 4] { address = heap.resize(address, id, length) }

  report = heap.report()
  expect "{report}" == """
    Held by groups                 12 KiB
    Needed without separation       8 KiB
    Cost of separation              4 KiB
    Of that, due to rare types      4 KiB
    Spare in groups                 4 KiB
    Not yet given to a group    1,012 KiB

     Cost   Held  Spare  Slot  At peak  Rare  Types (allocations)
    4 KiB  4 KiB  4 KiB  32 B        1  yes   Children[2-3] (1)

    """

  row = report.groups.first_where(group => group.id == heap.group_for(id, 4))
    else panic("every group has a row")
  lengths = LengthRange { least: 4, greatest: 5 }
  expect row.types == [TypeReport { id, name: "Children", allocations: 1, lengths }]
  expect row.live_objects == 1
}

test "a row prints each of its types' lengths, even if there's only one" {
  var heap = Heap.new(256)
  id = heap.register_array(bytes_up_to(2000))
  _ = heap.register_array(ArraySpec {
    name: "Rows",
    element: PartSpec { size: 500 },
    max_length: 9,
  })

  address = heap.allocate_array(id, 1000)
  heap.free(address, heap.group_for(id, 1000))
  expect "{heap.report()}".ends_with("  Bytes[897-1,024] (1), Rows[2-2] (0)\n")
}

test "a thousand private strings of different lengths cost nothing to separate" {
  var heap = Heap.new(16_384)
  id = heap.register_array(ArraySpec { ..bytes_up_to(1000), is_private: true })
  for length in 1..=1000 { _ = heap.allocate_array(id, length) }

  report = heap.report()
  expect report.groups.size == 20 and report.held_bytes == 604 * 1024 and report.cost_bytes() == 0
}
