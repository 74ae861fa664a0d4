#!/bin/sh
set -e

# Checks that a program that says `must only panic explicitly` can make every call. Each call has to
# accept an id that's new or has been checked, and no call may lose track of that. Run this from the
# package's folder.
. test/helpers/caller.sh

calls='_ = heap.register(TypeSpec { name: "Later", size: 8 })
  _ = heap.register_array(ArraySpec { name: "Later", element: PartSpec { size: 1 }, max_length: 9 })
  for _ in 0..3 {
    a = heap.allocate(id)
    b = heap.resize(heap.allocate_array(id, 0), id, 0)
    heap.write_data(a, 0, heap.read_data(b, 0))
    heap.write_link(a, 1, heap.read_link(b, 1))
    heap.copy_words(a, 0, b, 0, heap.length_at(a))
    heap.free(a, heap.group_of(id))
    if heap.is_live(b) and heap.group_at(b) is some(group) { heap.free(b, group) }
    _ = heap.group_for(id, 0)
  }'

for register in 'heap.register(node)' 'heap.register_array(children)'; do
  expect_release_prints true --fresh <<END
must only panic explicitly

import engine/layoutheap { ArraySpec, Heap, PartSpec, TypeId, TypeSpec }

pub const node = TypeSpec { name: "Node", size: 32, links: [1] }
pub const children = ArraySpec {
  name: "Children",
  header: PartSpec { size: 16, links: [1] },
  element: PartSpec { size: 8, links: [0] },
  max_length: 1000,
}

fn use_checked_id(edit heap: Heap, id: TypeId) {
  if not heap.has_type(id) { panic("the id came from this heap") }
  $calls
}

fn main() {
  var heap = Heap.new(pages: 256)
  id = $register
  $calls

  use_checked_id(edit heap, id)
  report = "{heap.report()}"
  Console.print("{report.starts_with("Held by groups")}")
}
END
done
