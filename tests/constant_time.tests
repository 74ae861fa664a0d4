import layoutheap { Heap, TypeSpec }
import ./sample_types { bytes_up_to }

// If allocation searched for the free slot, even a page at a time, this would take some 30 billion
// steps and run out of time.
test "the one free slot among four million is found at once" {
  set_time_limit(15s)
  var heap = Heap.new(1 << 14)
  id = heap.register(TypeSpec { name: "Point", size: 16 })
  addresses = List.filled_by(1 << 22, _ => heap.allocate(id))
  expect heap.allocate(id) fails _

  for address in addresses {
    heap.free(address, heap.group_of(id))
    expect heap.allocate(id) == address
  }
}

// If allocation looked at each type or group, this would take some 100 billion steps. Unlike
// test/work.sh, it can't notice a little extra work, but it runs without valgrind.
test "a hundred thousand groups don't slow allocation down" {
  set_time_limit(15s)
  var heap = Heap.new(1 << 10)
  ids = List.filled_by(100_000, _ => heap.register(TypeSpec {
    name: "Key",
    size: 16,
    is_private: true,
  }))

  id = ids[50_000]

  // Each of the first objects sets a new peak, and each of the rest reuses a slot.
  addresses = List.filled_by(1 << 18, _ => heap.allocate(id))
  for _ in 0..3 {
    for address in addresses {
      heap.free(address, heap.group_of(id))
      expect heap.allocate(id) == address
    }
  }
}

// If resizing touched the rest of the array or of its slot, this would write over 10 TB.
test "resizing in place takes no work for the words that stay, or for the slot's spare room" {
  set_time_limit(15s)
  var heap = Heap.new(1 << 15)
  id = heap.register_array(bytes_up_to(80 << 20))
  address = heap.allocate_array(id, 65 << 20)
  for round in 0..1_000_000 {
    expect heap.resize(address, id, (65 << 20) + round % 2 * 16) == address
  }
}
