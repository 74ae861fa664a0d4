#!/bin/sh
set -e

# Checks that a program that uses arrays can be released.
. test/helpers/caller.sh

expect_release_prints 5 <<'END'
import engine/layoutheap { ArraySpec, Heap, PartSpec }

fn main() {
  var heap = Heap.new(pages: 256)
  element = PartSpec { size: 1 }
  bytes = heap.register_array(ArraySpec { name: "Bytes", element, max_length: 1000 })
  text = heap.allocate_array(bytes, 5)
  Console.print("{heap.length_at(text)}")
}
END
