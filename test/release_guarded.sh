#!/bin/sh
set -e

# Checks that programs that say `must only panic explicitly` can be released.
. test/helpers/caller.sh

expect_release_prints false <<'END'
must only panic explicitly

import engine/layoutheap { Heap, TypeSpec }

fn main() {
  var heap = Heap.new(pages: 256)
  node = heap.register(TypeSpec { name: "Node", size: 32, links: [0, 1] })
  a = heap.allocate(node)
  heap.free(a, heap.group_of(node))
  Console.print("{heap.is_live(a)}")
}
END
