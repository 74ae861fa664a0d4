#!/bin/sh
set -e

# Checks that programs that say `must only panic explicitly` can be released.
. test/helpers/caller.sh

expect_release_prints false <<'END'
must only panic explicitly

import engine/layoutheap { Heap, TypeSpec }

fn main() {
  var heap = Heap.new(pages: 256)
  node = heap.register(TypeSpec { name: "Node", size: 32, links: [0, 1] })
  a = heap.allocate(node)
  heap.free(a, heap.group_of(node))
  Console.print("{heap.is_live(a)}")
}
END

# Its helpers know nothing of the heap that they're given.
expect_release_prints "0 4096" <<'END'
must only panic explicitly

import engine/layoutheap { Address, ArraySpec, Heap, PartSpec, TypeId, TypeSpec }

fn register_types(edit heap: Heap) -> List<TypeId> {
  element = PartSpec { size: 1 }
  [
    heap.register(TypeSpec { name: "Node", size: 32, links: [0, 1] }),
    heap.register_array(ArraySpec { name: "Bytes", element, max_length: 1000 }),
  ]
}

fn make(edit heap: Heap, id: TypeId) -> Address {
  if not heap.has_type(id) { panic("the id came from this heap") }
  heap.allocate(id)
}

fn main() {
  var heap = Heap.new(pages: 256)
  ids = register_types(edit heap)
  Console.print(ids.map(id => "{make(edit heap, id).offset()}").join(" "))
}
END
