// Makes the same calls on a heap and on a plain one, and compares every answer.

import layoutheap {
  Address, ArraySpec, GroupId, Heap, OutOfMemory, PartSpec, Refusal, TypeId, TypeSpec,
}
import random
import ./plain_heap { PlainHeap }

const heap_pages = 96

// Neighbors share a slot size, so that a group's layout often grows after it has objects.
const sizes = [
  1, 16, 20, 32, 56, 64, 120, 128, 136, 160, 232, 256, 264, 320, 456, 512, 520, 640, 1100, 1280,
  2600, 3072, 17_000, 20_480,
]

// Arrays with these often share a small group, and then part ways in a larger one.
const header_sizes = [0, 0, 4, 8, 8, 24, 150]
const element_sizes = [1, 3, 8, 8, 16, 24, 32, 72, 1000]
const max_lengths = [1, 2, 5, 20, 70, 300]

type Pair {
  heap: Heap,
  plain: PlainHeap,
  rng: random.Rng,
  // These come from another heap, and include every position in this one and some past its end.
  foreign: List<Address>,
  descriptions: List<TypeSpec> = [],
  ids: List<TypeId> = [],
  history: List<Address> = [],
}

fn Pair.new(pages: u8, seed: u64) -> Pair {
  var other = Heap.new(pages + 1)
  point = other.register(TypeSpec { name: "Point", size: 16 })
  Pair {
    heap: Heap.new(pages),
    plain: PlainHeap.new(pages),
    rng: random.new(seed),
    foreign: List.filled_by(256 * (Int(pages) + 1), _ => other.allocate(point)),
  }
}

// Most types copy an earlier one's links, and then differ from it in size or by one link.
fn Pair.register(edit self) {
  var size = sizes[@rng.below(sizes.size)], links = List<Int>()
  if @rng.below(4) > 0 and @rng.choice(@descriptions) is some(earlier) {
    size = max(1, earlier.size + 8 * (@rng.below(5) - 2))
    links = earlier.links.filter(word => word < size / 8)
    if size >= 8 and @rng.below(2) == 0 { links.push(size / 8 - 1) }
  } else {
    for _ in 0..min(size / 24, 100) { links.push(@rng.below(size / 8)) }
  }

  name = "Type{@descriptions.size}"
  description = TypeSpec { name, size, links, is_private: @rng.below(8) == 0 }
  group = @plain.register(description) else {
    expect @heap.register(description) fails :larger_than_heap
    return
  }

  id = @heap.register(description)
  expect Int(@heap.group_of(id)) == group
  @descriptions.push(description)
  @ids.push(id)
}

// Its words are mostly of one kind, so that it often nearly matches another.
fn Pair.any_part(edit self, size: Int, may_have_links: Bool) -> PartSpec {
  var links = List<Int>()
  is_mostly_links = @rng.below(2) == 0
  for word in 0..size / 8 {
    if may_have_links and is_mostly_links != (@rng.below(8) == 0) { links.push(word) }
  }

  PartSpec { size, links }
}

fn Pair.register_array(edit self) {
  header = @any_part(header_sizes[@rng.below(header_sizes.size)], true)
  element_size = element_sizes[@rng.below(element_sizes.size)]
  @register_array_as(ArraySpec {
    name: "Array{@ids.size}",
    header,
    element: @any_part(element_size, header.size % 8 == 0 and element_size % 8 == 0),
    max_length: max_lengths[@rng.below(max_lengths.size)],
    is_private: @rng.below(8) == 0,
  })
}

// Its kinds repeat a pattern that other types have too, though they divide it up differently. It
// may stray from that at one word, or by an element that's a word too long.
fn Pair.register_lookalike(edit self, pattern: [Bool]) {
  header_words = @rng.below(1 + 500 * @rng.below(2))
  element_words = pattern.size * (1 + @rng.below(3)) + @rng.below(4) / 3
  stray = @rng.below(4 * (header_words + element_words))

  var header = PartSpec { size: 8 * header_words }, element = PartSpec { size: 8 * element_words }
  for word in 0..header_words + element_words {
    if pattern[word % pattern.size] == (word == stray) { continue }
    if word < header_words {
      header.links.push(word)
    } else {
      element.links.push(word - header_words)
    }
  }

  max_length = 1 + @rng.below(1 + 800 / element_words)
  @register_array_as(ArraySpec { name: "Array{@ids.size}", header, element, max_length })
}

fn Pair.register_array_as(edit self, description: ArraySpec) {
  if not @plain.register_array(description) {
    expect @heap.register_array(description) fails :larger_than_heap
    return
  }

  id = @heap.register_array(description)
  for length in 0..=description.max_length {
    expect Int(@heap.group_for(id, length)) == @plain.group_for(id, length)
  }

  @ids.push(id)
}

fn Pair.allocate(edit self) {
  if @ids.is_empty() { return }
  id = TypeId(@rng.below(1 + @rng.below(@ids.size)))
  expected = @plain.allocate(id, 0)
  address = @heap.allocate(id) catch _ {
    expect expected is none
    return
  }

  expect address.offset() == expected
  @history.push(address)
}

// Returns a length that's usually short, and may be just outside those that a type allows.
fn Pair.any_length(edit self, id: TypeId) -> Int {
  @rng.below(3 + @rng.below(@plain.max_length(id) + 1)) - 1
}

fn Pair.allocate_array(edit self) {
  id = @rng.choice(@ids) else return
  length = @any_length(id)
  if @plain.group_for(id, length) is none {
    expect @heap.allocate_array(id, length) fails :bad_length
  } else if @plain.allocate(id, length) is some(offset) {
    @expect_new(@heap.allocate_array(id, length), offset)
  } else {
    expect @heap.allocate_array(id, length) fails OutOfMemory {}
  }
}

// The type is usually one of the address's group, but needn't be the one that it was made as.
fn Pair.resize(edit self) {
  address = @any_address()
  members = @ids.filter(id => @plain.resize_refusal(address.offset(), id, 0) != :wrong_group)
  id = @rng.choice(if @rng.below(8) == 0 { @ids } else { members }) else return
  length = @any_length(id)
  if @plain.resize_refusal(address.offset(), id, length) is some(expected) {
    expect @heap.resize(address, id, length) fails Refusal(refusal) and refusal == expected
  } else if @plain.resize(address.offset(), id, length) is some(offset) {
    @expect_new(@heap.resize(address, id, length), offset)
  } else {
    expect @heap.resize(address, id, length) fails OutOfMemory {}
  }
}

// Using its first words also writes them, so that there's something for a resize to keep or drop.
fn Pair.expect_new(edit self, address: Address, offset: Int) {
  expect address.offset() == offset
  @history.push(address)
  for word in 0..24 { @use_word(address, word) }
}

// Returns an address that may be live, stale, in the middle of a slot or outside the heap.
fn Pair.any_address(edit self) -> Address {
  if @rng.below(8) > 0 and @rng.choice(@history.last_items(200)) is some(address) { return address }
  @foreign[@rng.below(@foreign.size)]
}

fn Pair.free(edit self) {
  address = @any_address()
  var group = @plain.group_at(address.offset()) else 0
  if @rng.below(8) == 0 { group = @rng.below(@descriptions.size + 2) }
  expect refusal_of(() => @heap.free(address, GroupId(group)))
    == @plain.free(address.offset(), group)
}

fn Pair.use_any_word(edit self) {
  address = @any_address()
  @use_word(address, @rng.below(2 << @rng.below(9)) - 1)
}

fn Pair.use_word(edit self, address: Address, word: Int) {
  offset = address.offset()
  expect @heap.is_live(address) == @plain.is_live(offset)
  expect @heap.group_at(address).map(group => Int(group)) == @plain.group_at(offset)
  if @plain.length_at(offset) is some(length) {
    expect @heap.length_at(address) == length
  } else {
    expect @heap.length_at(address) fails :not_live
  }

  @expect_word(address, word)

  link_refusal = @plain.refusal(offset, word, as_link: true)
  data_refusal = @plain.refusal(offset, word, as_link: false)
  target: Address? = if @rng.below(4) == 0 { none } else { @any_address() }
  value = ~u64(@rng.below(1 << 40))
  expect refusal_of(() => @heap.write_link(address, word, target)) == link_refusal
  expect refusal_of(() => @heap.write_data(address, word, value)) == data_refusal
  if link_refusal is none {
    @plain.set(offset, word, target.map(other => u64(other.offset())))
  }

  if data_refusal is none { @plain.set(offset, word, value) }
}

fn Pair.expect_word(self, address: Address, word: Int) {
  offset = address.offset()
  link_refusal = @plain.refusal(offset, word, as_link: true)
  data_refusal = @plain.refusal(offset, word, as_link: false)
  expect refusal_of(() => { _ = @heap.read_link(address, word) }) == link_refusal
  expect refusal_of(() => { _ = @heap.read_data(address, word) }) == data_refusal
  if link_refusal is none {
    expect @heap.read_link(address, word).map(target => u64(target.offset()))
      == @plain.get(offset, word)
  }

  if data_refusal is none {
    expect @heap.read_data(address, word) == (@plain.get(offset, word) else 0)
  }
}

// Returns how many words can be read at an address.
fn Pair.word_count(self, address: Address) -> Int {
  var count = 0
  while @plain.refusal(address.offset(), count, as_link: true) is none | some(:wrong_kind) {
    count += 1
  }

  count
}

// Returns a word that's often the first, and may be just outside an object.
fn Pair.any_start(edit self, word_count: Int) -> Int {
  if @rng.below(3) == 0 { 0 } else { @rng.below(word_count + 2) - 1 }
}

// The count is often the most that both objects have room for, or one more.
fn Pair.copy_words(edit self) {
  source = @any_address()
  target = if @rng.below(2) == 0 { source } else { @any_address() }
  (source_size, target_size) = (@word_count(source), @word_count(target))
  (source_word, target_word) = (@any_start(source_size), @any_start(target_size))
  room = min(source_size - source_word, target_size - target_word)
  count = if @rng.below(2) == 0 { room + @rng.below(2) } else { @rng.below(room + 2) - 1 }

  // This writes some words, so that it isn't only zeros that are copied.
  for _ in 0..min(source_size, 24) { @use_word(source, @rng.below(source_size)) }

  expect refusal_of(() => @heap.copy_words(source, source_word, target, target_word, count))
    == @plain.copy_words(source.offset(), source_word, target.offset(), target_word, count)
  for word in 0..=source_size { @expect_word(source, word) }
  for word in 0..=target_size { @expect_word(target, word) }
}

fn refusal_of(call: fn() fails Refusal) -> Refusal? {
  call() catch refusal { return refusal }
  none
}

fn compare_calls(
  pages: u8,
  seed: u64,
  count: Int,
  has_arrays: Bool = false,
  has_copies: Bool = false,
) {
  var pair = Pair.new(pages, seed)
  pair.register()
  if has_arrays {
    for _ in 0..8 { pair.register_array() }
  }

  for call in 1..=count {
    match pair.rng.below(100) {
      0 => pair.register()
      1..=20 => pair.allocate()
      21..=45 => pair.free()
      46 if has_arrays => pair.register_array()
      47..=56 if has_arrays => pair.allocate_array()
      57..=76 if has_arrays => pair.resize()
      77..=94 if has_copies => pair.copy_words()
      else => pair.use_any_word()
    }

    if call % 500 == 0 { expect pair.heap.report() == pair.plain.report() }
  }
}

test "generated calls get the plain heap's answers" (seed: u64) {
  compare_calls(heap_pages, seed, 3000)
}

test "long runs of calls that fill the heap get the plain heap's answers" {
  compare_calls(heap_pages, u64(each(0..4)), 30_000)
}

test "a heap that's too small for some types gives the plain heap's answers" {
  compare_calls(u8(each(0..=5)), u64(each(0..8)), 3000)
}

test "calls that mix in arrays get the plain heap's answers" (seed: u64) {
  compare_calls(250, seed, 1500, has_arrays: true)
}

test "arrays get the plain heap's answers in a heap that's full, or too small for some lengths" {
  compare_calls(each(0, 1, 2, 4, 5, heap_pages), u64(each(0..4)), 6000, has_arrays: true)
}

test "calls that mix in copies get the plain heap's answers" (seed: u64) {
  compare_calls(heap_pages, seed, 1000, has_arrays: true, has_copies: true)
}

test "array types that only differ far from their starts, if at all, get the plain heap's answers" {
  set_time_limit(120s)
  var pair = Pair.new(250, u64(each(0..4)))
  period = each(1, 2, 3, 7, 63, 64, 65, 200)
  rarity = each(2, 50)
  pattern = List.filled_by(period, word => word == period / 2 or pair.rng.below(rarity) == 0)
  for _ in 0..60 { pair.register_lookalike(pattern) }
  for _ in 0..40 {
    pair.allocate_array()
    pair.resize()
    pair.copy_words()
  }

  expect pair.heap.report() == pair.plain.report()
}
