import layoutheap { Heap, TypeSpec }

// If allocation searched for the free slot, even a page at a time, this would take some 30 billion
// steps and run out of time.
test "the one free slot among four million is found at once" {
  set_time_limit(15s)
  var heap = Heap.new(1 << 14)
  id = heap.register(TypeSpec { name: "Point", size: 16 })
  addresses = List.filled_by(1 << 22, _ => heap.allocate(id))
  expect heap.allocate(id) fails _

  for address in addresses {
    heap.free(address, heap.group_of(id))
    expect heap.allocate(id) == address
  }
}
