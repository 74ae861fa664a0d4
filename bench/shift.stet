// Puts children at the front of a list, and times shifting the others along in each of two ways.
// It exits with 1 unless copying is at least five times as fast, which test/shift.sh relies on.

import layoutheap { Address, ArraySpec, Heap, PartSpec, TypeSpec }

const child_count = 20_000
const least_speedup = 5

fn time_insertions(by_copying: Bool) -> Duration {
  var heap = Heap.new(pages: 16_384)
  node = heap.register(TypeSpec { name: "Node", size: 32, links: [0, 1] })
  children = heap.register_array(ArraySpec {
    name: "Children",
    header: PartSpec { size: 8 },
    element: PartSpec { size: 8, links: [0] },
    max_length: 1_000_000,
  })

  start = Clock.monotonic()
  var list = heap.allocate(children), added = List<Address>()
  for length in 0..child_count {
    list = heap.resize(list, children, length + 1)
    if by_copying {
      heap.copy_words(list, 1, list, 2, length)
    } else {
      for word in reverse 1..=length { heap.write_link(list, word + 1, heap.read_link(list, word)) }
    }

    added.push(heap.allocate(node))
    heap.write_link(list, 1, added[length])
  }

  elapsed = Clock.monotonic() - start
  for at, child in added {
    if heap.read_link(list, child_count - at) != child { panic("a child is out of place") }
  }

  elapsed
}

fn main() -> u8 {
  word_by_word = time_insertions(by_copying: false)
  copying = time_insertions(by_copying: true)
  Console.print("by reads and writes: {word_by_word}")
  Console.print("by copying: {copying}")
  if copying * least_speedup <= word_by_word { 0 } else { 1 }
}
