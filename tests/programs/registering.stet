// Registers the set of array types that its argument names, for test/registering.sh to measure.

import layoutheap { Address, ArraySpec, Heap, PartSpec, Refusal }

data UnknownSet {}

const children = ArraySpec {
  name: "Children",
  header: PartSpec { size: 8 },
  element: PartSpec { size: 8, links: [0] },
  max_length: 1_000_000,
}

const pairs = ArraySpec {
  name: "Pairs",
  header: PartSpec { size: 16, links: [1] },
  element: PartSpec { size: 16, links: [0, 1] },
  max_length: (1 << 26) - 1,
}

fn register_longest_lists(then_allocate: Bool) {
  var heap = Heap.new(pages: 524_288)
  longest = 1 << 27
  lists = heap.register_array(ArraySpec { ..children, max_length: longest })
  pair_lists = heap.register_array(pairs)
  for (length, pair_count) in [(2001, 1000), (longest - 1, pairs.max_length)] {
    if heap.group_for(lists, length) != heap.group_for(pair_lists, pair_count) {
      panic("they share a group")
    }
  }

  if not then_allocate { return }
  list = heap.allocate_array(lists, longest)
  if heap.read_link(list, longest) is not none { panic("a new link is none") }
  if data_refusal(heap, list, longest) != :wrong_kind { panic("the last word is a link") }
  if data_refusal(heap, list, longest + 1) != :no_such_word { panic("no word follows it") }
}

fn data_refusal(heap: Heap, address: Address, word: Int) -> Refusal? {
  _ = heap.read_data(address, word) catch refusal { return refusal }
  none
}

fn register_private_lists() {
  var heap = Heap.new(pages: 16_384)
  for _ in 0..1000 {
    _ = heap.register_array(ArraySpec { ..children, is_private: true })
  }

  if heap.report().groups.size != 72_000 { panic("each has 72 groups of its own") }
}

// Each type has the links of the one with the number before, and one more.
fn register_tables(numbers: [Int]) {
  var heap = Heap.new(pages: 8192)
  for at, number in numbers {
    links = List.filled_by(number, link => 3_670_016 + 64 * link)
    element = PartSpec { size: 32 << 20, links }
    id = heap.register_array(ArraySpec { name: "Table", element, max_length: 1 })
    if Int(heap.group_of(id)) != at { panic("each has a group of its own") }
  }
}

fn main() {
  match Env.args() {
    ["longest"] => register_longest_lists(then_allocate: false)
    ["allocated"] => register_longest_lists(then_allocate: true)
    ["private"] => register_private_lists()
    ["rising"] => register_tables(List.filled_by(4000, at => at + 1))
    ["falling"] => register_tables(List.filled_by(4000, at => 4000 - at))
    else => fail UnknownSet {}
  }
}
