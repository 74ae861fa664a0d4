// Checks that the cost of registering a type follows the length of its description.

import layoutheap { ArraySpec, Heap, PartSpec, TypeId, TypeSpec }
import sim

// Returns a layout's links, which spell out a number in the 16 words from `first`.
fn links_for(number: Int, first: Int) -> List<Int> {
  var links = List<Int>()
  for bit in 0..16 {
    if ((number >> bit) & 1) == 1 { links.push(first + bit) }
  }

  links
}

// Comparing each of these with all the earlier ones would take two billion comparisons.
test "types that only differ in their last words are registered quickly" {
  set_time_limit(15s)
  var heap = Heap.new(1)
  for number in 0..1 << 16 {
    id = heap.register(TypeSpec { name: "Buffer", size: 1024, links: links_for(number, 112) })
    expect Int(heap.group_of(id)) == number
  }
}

// Where the types differ at their ends, each shorter one fits two groups, and has to join the
// older.
test "similar types of any size are registered quickly, wherever they differ" {
  set_time_limit(60s)
  words = each(16, 128, 512, 2560)
  first = each(0, (words - 16) / 2, words - 16)
  var heap = Heap.new(16)
  for number in 0..1 << 16 {
    id = heap.register(TypeSpec { name: "Long", size: 8 * words, links: links_for(number, first) })
    expect Int(heap.group_of(id)) == number
  }

  for number in 0..1 << 15 {
    links = links_for(number, first)
    id = heap.register(TypeSpec { name: "Short", size: 8 * (words - 1), links })
    expect Int(heap.group_of(id)) == number
  }
}

test "types that each have their own size of slot are registered quickly" {
  set_time_limit(15s)
  var heap = Heap.new(1 << 18)
  for pages in 1..=1 << 18 {
    id = heap.register(TypeSpec { name: "Buffer", size: 4096 * pages })
    expect Int(heap.group_of(id)) == pages - 1
  }
}

// Each of these has plain data wherever an earlier one has its link, so a search that took one fork
// at a time would pass them all, in two billion steps. The second of each pair finds the first.
test "large array types whose one link comes later and later are registered quickly" {
  set_time_limit(15s)
  var heap = Heap.new(1024)
  for number in 0..1 << 16 {
    element = PartSpec { size: 4 << 20, links: [(7 << 16) + number] }
    for _ in 0..2 {
      id = heap.register_array(ArraySpec { name: "Tiles", element, max_length: 1 })
      expect Int(heap.group_of(id)) == number
    }
  }
}

fn bytes_to_register(edit heap: Heap, description: TypeSpec) -> Int {
  sim.bytes_allocated(() => { _ = heap.register(description) })
}

test "a large buffer takes no memory until it's allocated" {
  var heap = Heap.new(1 << 16)
  buffer = TypeSpec { name: "Buffer", size: 1 << 28, links: [0] }
  expect bytes_to_register(edit heap, buffer) <= 4096
}

type Scale = Int where 1 <= it <= 25

// The second type is a word longer, so the group's layout grows too.
test "a type takes memory for its links, wherever they are, and none for its size" (
  scale: Scale,
  picks: List<u32>,
  is_private: Bool,
) {
  var heap = Heap.new(1 << 16)
  words = (1 << scale) - 1
  links = picks.map(pick => words - 1 - Int(pick) % words)
  for size in [8 * words, 8 * words + 8] {
    description = TypeSpec { name: "Generated", size, links, is_private }
    expect bytes_to_register(edit heap, description) <= 4096 + 128 * links.size
  }
}

// Generated lists are too short to show what growing a list wastes.
test "a type takes little memory for each link, even if it has many that are far apart" {
  var heap = Heap.new(1 << 10)
  links = List.filled_by(each(1..1100), number => 100 * number)
  description = TypeSpec { name: "Table", size: 1 << 20, links }
  expect bytes_to_register(edit heap, description) <= 4096 + 128 * links.size
}

fn bytes_to_register_array(edit heap: Heap, description: ArraySpec) -> Int {
  sim.bytes_allocated(() => { _ = heap.register_array(description) })
}

// Visiting each element of these would take 250 billion steps.
test "an array type takes time and memory for each slot size, and none for its plain data" {
  set_time_limit(15s)
  var heap = Heap.new(1 << 16)
  text = ArraySpec {
    name: "Text",
    header: PartSpec { size: 12, links: [0] },
    element: PartSpec { size: 1 },
    max_length: 250_000_000,
  }

  expect bytes_to_register_array(edit heap, text) <= 4096 * heap.report().groups.size
  for _ in 0..1000 { _ = heap.register_array(text) }
}

test "an array type takes time and memory for a link once, however often it's listed or repeated" {
  set_time_limit(15s)
  var heap = Heap.new(1 << 16)
  (size, max_length) = each((8, 1_000_000), (1024, 200_000))
  element = PartSpec { size, links: List.filled(100_000, 0) }
  description = ArraySpec { name: "Rows", element, max_length }
  expect bytes_to_register_array(edit heap, description) <= 128 * element.links.size
}

fn part_with(words: Int, picks: [u32]) -> PartSpec {
  PartSpec { size: 8 * words, links: picks.map(pick => Int(pick) % words) }
}

test "no array type takes memory for the elements that an array could have" (
  header_words: u8,
  header_picks: List<u32>,
  element_words: u8,
  element_picks: List<u32>,
  is_private: Bool,
) {
  var heap = Heap.new(1 << 16)
  header = part_with(1 + Int(header_words), header_picks)
  element = part_with(1 + Int(element_words), element_picks)
  max_length = 250_000_000 / element.size
  description = ArraySpec { name: "Generated", header, element, max_length, is_private }
  bytes = bytes_to_register_array(edit heap, description)
  expect bytes
    <= heap.report().groups.size * (4096 + 128 * (header_picks.size + element_picks.size))
}

// These agree about every word, so comparing all of their links would take a billion steps.
test "array types whose elements differ in size are compared without visiting each element" {
  set_time_limit(15s)
  var heap = Heap.new(1 << 20)
  gap = each(1, 64)
  for number in 0..200 {
    links = List.filled_by(1 + number % 7, link => gap * link)
    element = PartSpec { size: 8 * gap * links.size, links }
    max_length = (1 << 32) / element.size
    id = heap.register_array(ArraySpec { name: "Rows", element, max_length })
    expect heap.group_for(id, max_length) == heap.group_for(TypeId(0), (1 << 29) / gap)
  }
}
