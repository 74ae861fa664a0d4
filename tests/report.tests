import layoutheap { Address, Heap, OutOfMemory, TypeId, TypeSpec }
import /src/size_classes { SizeClass }
import ./sample_types { comment, gamepad, node, origin, point, rectangle }

fn populate(edit heap: Heap, description: TypeSpec, count: Size) -> List<Address> {
  id = heap.register(description)
  List.filled_by(count, _ => heap.allocate(id))
}

fn free_all(edit heap: Heap, addresses: [Address]) {
  for address in addresses {
    heap.free(address, heap.group_at(address) else panic("the address came from this heap"))
  }
}

test "a type that's never allocated costs nothing" {
  var heap = Heap.new(4)
  _ = heap.register(origin)
  report = heap.report()
  expect report.held_bytes == 0 and report.cost_bytes() == 0 and not report.groups[0].is_rare
  expect "{report}".lines().last() == "Not yet given to a group    16 KiB"
}

test "rare types are blamed for their pages, even after the common ones are freed" {
  var heap = Heap.new(16)
  nodes = populate(edit heap, node, 1023)
  _ = populate(edit heap, comment, 1)
  _ = populate(edit heap, rectangle, 8)
  _ = populate(edit heap, origin, 1)
  if each(false, true) { free_all(edit heap, nodes) }

  // The rectangles would have needed a ninth page anyway, and the origin could have shared it.
  report = heap.report()
  expect report.held_bytes == 10 * 4096 and report.unseparated_bytes == 9 * 4096
  expect report.costly_rare_groups().map(group => group.types[0].name) == ["Origin"]
  expect report.rare_cost_bytes() == 4096
  expect report.groups[1].types.map(member => member.allocations) == [1023, 1]
}

test "pages that a common type has left empty are a cost, but not a rare type's" {
  var heap = Heap.new(16)
  nodes = populate(edit heap, node, 3 * 128)
  free_all(edit heap, nodes)
  _ = populate(edit heap, rectangle, 5 * 128)

  report = heap.report()
  expect report.cost_bytes() == 3 * 4096 and report.rare_cost_bytes() == 0
  expect report.groups[0].types[0].name == "Node" and report.groups[0].cost_bytes == 3 * 4096
  expect report.groups.map(group => group.live_objects) == [0, 5 * 128]
}

test "a type that's never allocated keeps two others apart just if it's registered before them" {
  (is_gamepad_first, held_kib, cost_kib) = each((true, 80, 40), (false, 40, 0))
  var heap = Heap.new(256)
  if is_gamepad_first { _ = heap.register(gamepad) }
  points = heap.register(point)
  rectangles = heap.register(rectangle)
  if not is_gamepad_first { _ = heap.register(gamepad) }

  addresses = List.filled_by(1280, _ => heap.allocate(rectangles))
  free_all(edit heap, addresses)
  for _ in 0..1280 { _ = heap.allocate(points) }

  report = heap.report()
  expect report.held_bytes == 1024 * held_kib and report.cost_bytes() == 1024 * cost_kib
  expect report.rare_cost_bytes() == 0
}

const tile = TypeSpec { name: "Tile", size: 65_536 }

// A run of these has 1, 12, 256 and 4 slots, and the last one's is three pages.
test "a type is rare until it outgrows the runs that 16 objects need, and never again" {
  (size, most) = each((65_536, 16), (320, 24), (16, 256), (3000, 16))
  var heap = Heap.new(1000), addresses = List<Address>()
  id = heap.register(TypeSpec { name: "Buffer", size })
  expect not heap.report().groups[0].is_rare
  for count in 1..=most + 1 {
    addresses.push(heap.allocate(id))
    expect heap.report().groups[0].is_rare == (count <= most)
  }

  free_all(edit heap, addresses)
  expect not heap.report().groups[0].is_rare
}

test "a type that's allocated a million times, one at a time, is still rare" {
  var heap = Heap.new(1000)
  id = heap.register(rectangle)
  for _ in 0..1_000_000 {
    address = heap.allocate(id)
    heap.free(address, heap.group_of(id))
  }

  expect heap.report().groups[0].is_rare
}

test "a type can be rare in a heap that's too small for 16 of it" {
  var heap = Heap.new(32)
  _ = populate(edit heap, tile, 2)
  expect heap.report().groups[0].is_rare
}

// 64 of these fill a page.
const text = TypeSpec { name: "Text", size: 64 }

test "memory is spare even if every page still has an object" {
  (live, spare_pages) = each((193, 0), (192, 1), (65, 2), (64, 3), (4, 3))
  var heap = Heap.new(4)
  texts = populate(edit heap, text, 256).sorted_by(address => address.offset() % 4096)
  free_all(edit heap, texts[live..])

  report = heap.report()
  expect report.groups[0].spare_bytes == 4096 * spare_pages
  expect report.spare_bytes() == 4096 * spare_pages and report.unassigned_bytes == 0
  expect "{report}".lines().size == if spare_pages == 0 { 6 } else { 9 }
}

test "the report names the type that has the memory when another runs out" {
  var heap = Heap.new(4)
  texts = heap.register(text)
  nodes = heap.register(TypeSpec { name: "Node", size: 64, links: [0] })
  addresses = List.filled_by(256, _ => heap.allocate(texts))
  free_all(edit heap, addresses)

  report = heap.report()
  expect heap.allocate(nodes) fails OutOfMemory {}
  expect heap.report() == report
  expect "{report}" == """
    Held by groups              16 KiB
    Needed without separation   16 KiB
    Cost of separation           0 KiB
    Of that, due to rare types   0 KiB
    Spare in groups             16 KiB
    Not yet given to a group     0 KiB

     Cost    Held   Spare  Slot  At peak  Rare  Types (allocations)
    0 KiB  16 KiB  16 KiB  64 B      256  no    Text (256)

    """
}

test "a large rare type is blamed, and a group with no cost and nothing spare has no row" {
  var heap = Heap.new(256)
  tiles = heap.register(tile)
  tables = populate(edit heap, TypeSpec { ..tile, name: "Table", links: [0] }, 2)
  free_all(edit heap, tables)
  for _ in 0..3 { _ = heap.allocate(tiles) }

  report = heap.report()
  expect report.groups.map(group => group.is_rare) == [true, true]
  expect "{report}" == """
    Held by groups              320 KiB
    Needed without separation   192 KiB
    Cost of separation          128 KiB
    Of that, due to rare types  128 KiB
    Spare in groups             128 KiB
    Not yet given to a group    704 KiB

       Cost     Held    Spare      Slot  At peak  Rare  Types (allocations)
    128 KiB  128 KiB  128 KiB  65,536 B        0  yes   Table (2)

    """
}

test "a heap of no pages prints six totals and no table" {
  expect "{Heap.new(0).report()}" == """
    Held by groups              0 KiB
    Needed without separation   0 KiB
    Cost of separation          0 KiB
    Of that, due to rare types  0 KiB
    Spare in groups             0 KiB
    Not yet given to a group    0 KiB

    """
}

const mixed_types: List<TypeSpec> = [
  node,
  comment,
  rectangle,
  origin,
  TypeSpec { name: "Style", size: 1500, links: [3] },
  TypeSpec { name: "Path", size: 1500 },
  TypeSpec { name: "Table", size: 9000, links: [0] },
  TypeSpec { name: "Bitmap", size: 9000 },
]

type TypeNumber = Int where 0 <= it < 8
type Step = allocate(TypeNumber, u8) | free(TypeNumber, u8)

fn enough_pages(steps: [Step]) -> Int {
  most_objects = steps.sum(step => if step is :allocate(_, count) { Int(count) } else { 0 })
  3 * most_objects + 16
}

fn heap_after(descriptions: [TypeSpec], steps: [Step]) -> Heap {
  var heap = Heap.new(enough_pages(steps))
  ids = descriptions.map(description => heap.register(description))
  var live = List.filled(ids.size, List<Address>())
  for step in steps {
    match step {
      :allocate(at, count) => for _ in 0..count { live[at].push(heap.allocate(ids[at])) }
      :free(at, count) => free_all(edit heap, live[at].split_off(max(0, live[at].size - count)))
    }
  }

  heap
}

test "the cost is what a heap without separation really saves" (steps: List<Step>) {
  alike = mixed_types.map(description => TypeSpec { name: "Plain", size: description.size })
  unseparated = heap_after(alike, steps).report()
  expect unseparated.cost_bytes() == 0

  report = heap_after(mixed_types, steps).report()
  expect report.unseparated_bytes == unseparated.held_bytes
  expect report.groups.sum(group => group.held_bytes) == report.held_bytes
  expect report.groups.sum(group => group.cost_bytes) == report.cost_bytes()
  expect report.groups.all(group => 0 <= group.cost_bytes <= group.held_bytes)
  expect report.groups.map(group => -group.cost_bytes).is_sorted()
}

test "spare memory is whole runs, and is all of a group just when it's empty" (steps: List<Step>) {
  report = heap_after(mixed_types, steps).report()
  expect report.held_bytes + report.unassigned_bytes == 4096 * enough_pages(steps)
  for group in report.groups {
    run_bytes = 4096 * SizeClass.for_words(group.slot_bytes / 8).run_pages
    expect group.spare_bytes >= 0 and group.spare_bytes % run_bytes == 0
    expect (group.spare_bytes == group.held_bytes) == (group.live_objects == 0)
  }
}
