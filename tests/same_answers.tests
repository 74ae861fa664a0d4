// Makes the same calls on a heap and on a plain one, and compares every answer.

import layoutheap { Address, GroupId, Heap, Refusal, TypeId, TypeSpec }
import random
import ./plain_heap { PlainHeap }

const heap_pages = 96

// Neighbors share a slot size, so that a group's layout often grows after it has objects.
const sizes = [
  1, 16, 20, 32, 56, 64, 120, 128, 136, 160, 232, 256, 264, 320, 456, 512, 520, 640, 1100, 1280,
  2600, 3072, 17_000, 20_480,
]

type Pair {
  heap: Heap,
  plain: PlainHeap,
  rng: random.Rng,
  // These come from another heap, and include every position in this one and some past its end.
  foreign: List<Address>,
  descriptions: List<TypeSpec> = [],
  history: List<Address> = [],
}

fn Pair.new(pages: u8, seed: u64) -> Pair {
  var other = Heap.new(pages + 1)
  point = other.register(TypeSpec { name: "Point", size: 16 })
  Pair {
    heap: Heap.new(pages),
    plain: PlainHeap.new(pages),
    rng: random.new(seed),
    foreign: List.filled_by(256 * (Int(pages) + 1), _ => other.allocate(point)),
  }
}

// Most types copy an earlier one's links, and then differ from it in size or by one link.
fn Pair.register(edit self) {
  var size = sizes[@rng.below(sizes.size)], links = List<Int>()
  if @rng.below(4) > 0 and @rng.choice(@descriptions) is some(earlier) {
    size = max(1, earlier.size + 8 * (@rng.below(5) - 2))
    links = earlier.links.filter(word => word < size / 8)
    if size >= 8 and @rng.below(2) == 0 { links.push(size / 8 - 1) }
  } else {
    for _ in 0..min(size / 24, 100) { links.push(@rng.below(size / 8)) }
  }

  name = "Type{@descriptions.size}"
  description = TypeSpec { name, size, links, is_private: @rng.below(8) == 0 }
  group = @plain.register(description) else {
    expect @heap.register(description) fails :larger_than_heap
    return
  }

  id = @heap.register(description)
  expect Int(@heap.group_of(id)) == group
  @descriptions.push(description)
}

fn Pair.allocate(edit self) {
  if @descriptions.is_empty() { return }
  id = TypeId(@rng.below(1 + @rng.below(@descriptions.size)))
  expected = @plain.allocate(id)
  address = @heap.allocate(id) catch _ {
    expect expected is none
    return
  }

  expect address.offset() == expected
  @history.push(address)
}

// Returns an address that may be live, stale, in the middle of a slot or outside the heap.
fn Pair.any_address(edit self) -> Address {
  if @rng.below(8) > 0 and @rng.choice(@history.last_items(200)) is some(address) { return address }
  @foreign[@rng.below(@foreign.size)]
}

fn Pair.free(edit self) {
  address = @any_address()
  var group = @plain.group_at(address.offset()) else 0
  if @rng.below(8) == 0 { group = @rng.below(@descriptions.size + 2) }
  expect refusal_of(() => @heap.free(address, GroupId(group)))
    == @plain.free(address.offset(), group)
}

fn Pair.use_word(edit self) {
  address = @any_address()
  offset = address.offset()
  expect @heap.is_live(address) == @plain.is_live(offset)
  expect @heap.group_at(address).map(group => Int(group)) == @plain.group_at(offset)

  word = @rng.below(2 << @rng.below(9)) - 1
  link_refusal = @plain.refusal(offset, word, as_link: true)
  data_refusal = @plain.refusal(offset, word, as_link: false)
  expect refusal_of(() => { _ = @heap.read_link(address, word) }) == link_refusal
  expect refusal_of(() => { _ = @heap.read_data(address, word) }) == data_refusal
  if link_refusal is none {
    expect @heap.read_link(address, word).map(target => u64(target.offset()))
      == @plain.get(offset, word)
  }

  if data_refusal is none {
    expect @heap.read_data(address, word) == (@plain.get(offset, word) else 0)
  }

  target: Address? = if @rng.below(4) == 0 { none } else { @any_address() }
  value = ~u64(@rng.below(1 << 40))
  expect refusal_of(() => @heap.write_link(address, word, target)) == link_refusal
  expect refusal_of(() => @heap.write_data(address, word, value)) == data_refusal
  if link_refusal is none {
    @plain.set(offset, word, target.map(other => u64(other.offset())))
  }

  if data_refusal is none { @plain.set(offset, word, value) }
}

fn refusal_of(call: fn() fails Refusal) -> Refusal? {
  call() catch refusal { return refusal }
  none
}

fn compare_calls(pages: u8, seed: u64, count: Int) {
  var pair = Pair.new(pages, seed)
  pair.register()
  for call in 1..=count {
    match pair.rng.below(100) {
      0 => pair.register()
      1..=20 => pair.allocate()
      21..=45 => pair.free()
      else => pair.use_word()
    }

    if call % 500 == 0 { expect pair.heap.report() == pair.plain.report() }
  }
}

test "generated calls get the plain heap's answers" (seed: u64) {
  compare_calls(heap_pages, seed, 3000)
}

test "so do long runs that fill the heap" { compare_calls(heap_pages, u64(each(0..4)), 30_000) }

test "and so do heaps that are too small for some types" {
  compare_calls(u8(each(0..=5)), u64(each(0..8)), 3000)
}
