// Checks that allocating and resizing only use what `Heap.new` reserved. That isn't proved for the
// taking of new pages, so these tests take them in as many ways as they can.

import layoutheap { Address, Heap, OutOfMemory, TypeId, TypeSpec }
import random
import sim
import /src/size_classes { SizeClass }
import ./sample_types { bytes_up_to }

// These have runs of one page and of several, with one slot and with many.
const sizes = [16, 48, 160, 1500, 3000, 4096, 9000, 20_480, 100_000]

fn allocate_in_reserve(edit heap: Heap, id: TypeId) -> Address? {
  var address: Address? = none
  expect sim.bytes_allocated(() => {
    address = heap.allocate(id) catch _ { return }
  }) == 0

  address
}

// Registers, allocates and frees at random until every page has been taken.
fn fill(pages: u16, seed: u64) {
  var heap = Heap.new(pages), rng = random.new(seed), ids = List<TypeId>()
  fitting = sizes.filter(size => SizeClass.for_words(size.ceil_div(8)).run_pages <= pages)
  for _ in 0..pages {
    size = rng.choice(fitting) else panic("any heap with a page fits the smallest size")
    ids.push(heap.register(TypeSpec { name: "Generated", size, is_private: rng.below(4) > 0 }))

    for _ in 0..4 {
      id = ids[rng.below(ids.size)]
      if allocate_in_reserve(edit heap, id) is some(address) and rng.below(4) == 0 {
        heap.free(address, heap.group_of(id))
      }
    }
  }

  // A run of this type is one page, so it can take whatever is left.
  last = heap.register(TypeSpec { name: "Page", size: 4096 })
  while allocate_in_reserve(edit heap, last) is not none {}

  expect heap.report().held_bytes == 4096 * Int(pages)
}

type FewPages = u16 where 1 <= it <= 600

test "many groups fill a heap of any size without the system's allocator" (
  pages: FewPages,
  seed: u64,
) {
  fill(pages, seed)
}

// 512 pages make a huge page, and the largest of these heaps has 6 MB of slot records.
test "many groups fill a large heap without the system's allocator" {
  fill(each(511, 512, 513, 65_535), 1)
}

test "groups fill a heap that's shorter than some runs without the system's allocator" {
  fill(u16(each(1..=4)), u64(each(0..8)))
}

// A page and its slot records take 4,192 bytes, and the rest of what's reserved is for lengths.
test "reserving for arrays' lengths adds less than 5% to a heap" {
  expect sim.bytes_allocated(() => { _ = Heap.new(10_000) }) < 10_500 * 4192
}

test "arrays fill a heap as they're made and resized, without the system's allocator" {
  pages = each(1, 5, 50, 513, 13_000)
  var heap = Heap.new(pages), rng = random.new(u64(each(0..4)))
  max_length = if pages < 50 { 1000 } else { 100_000 }
  id = heap.register_array(bytes_up_to(max_length))
  expect sim.bytes_allocated(() => {
    loop {
      var address = heap.allocate_array(id, 1000) catch OutOfMemory(_) { break }
      for _ in 0..3 {
        length = rng.below(max_length >> rng.below(10))
        address = heap.resize(address, id, length) catch OutOfMemory(_) { continue }
      }
    }
  }) == 0

  expect heap.report().unassigned_bytes == 0
}
