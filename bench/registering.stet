// Registers the set of array types that its argument names, for test/registering.sh to measure.

import layoutheap { ArraySpec, Heap, PartSpec }

data UnknownSet {}

// Each type has the links of the one with the number before, and one more.
fn register_tables(numbers: [Int]) {
  var heap = Heap.new(pages: 8192)
  for at, number in numbers {
    links = List.filled_by(number, link => 3_670_016 + 64 * link)
    element = PartSpec { size: 32 << 20, links }
    id = heap.register_array(ArraySpec { name: "Table", element, max_length: 1 })
    if Int(heap.group_of(id)) != at { panic("each has a group of its own") }
  }
}

fn main() {
  match Env.args() {
    ["rising"] => register_tables(List.filled_by(4000, at => at + 1))
    ["falling"] => register_tables(List.filled_by(4000, at => 4000 - at))
    else => fail UnknownSet {}
  }
}
