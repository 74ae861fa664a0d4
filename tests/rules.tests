// Drives a heap through its public calls, and checks the rules in NOTES.md against a plain record
// of everything that has happened.

import layoutheap { Address, Heap, TypeId, TypeSpec }
import random

const heap_pages = 48

// With few sizes and few links, types often share a group or only just fail to. The sizes cover
// padding, slots that cross pages, and objects of several pages.
const sizes = [1, 8, 12, 16, 24, 32, 48, 136, 160, 1500, 3000, 9000]

type Shape { size: u8, is_first_link: Bool, is_last_link: Bool, is_private: Bool }

// Each number picks one of the types or objects so far. Those objects include the freed ones.
type Step = register(Shape) | allocate(u16) | free_live(u16) | free_as(u16, u16) | scribble(u16)

type Registered { id: TypeId, description: TypeSpec }
type Object { address: Address, type_index: Size }
type Value = link(Address?) | plain(u64)

type World {
  heap: Heap,
  types: List<Registered> = [],
  history: List<Object> = [],
  live: List<Object> = [],
  // These two are keyed by a word's offset in the heap.
  was_link: Map<Int, Bool> = Map(),
  values: Map<Int, Value> = Map(),
  first_type_on_page: Map<Int, Size> = Map(),
}

fn describe(shape: Shape) -> TypeSpec {
  size = sizes[Int(shape.size) % sizes.size]
  var links = List<Int>()
  if shape.is_first_link and size >= 8 { links.push(0) }
  if shape.is_last_link and size >= 8 { links.push(size / 8 - 1) }
  TypeSpec { name: "Generated", size, links, is_private: shape.is_private }
}

fn picked<T: Copy>(items: [T], pick: u16) -> T? {
  if items.is_empty() { none } else { items[Int(pick) % items.size] }
}

fn World.description(self, object: Object) -> TypeSpec { @types[object.type_index].description }

fn World.end_of(self, object: Object) -> Int {
  object.address.offset() + @types[object.type_index].description.size
}

fn World.run(edit self, step: Step) {
  match step {
    :register(shape) => {
      description = describe(shape)
      @types.push(Registered { id: @heap.register(description), description })
    }
    :allocate(pick) => if not @types.is_empty() { @allocate(Int(pick) % @types.size) }
    :free_live(pick) => if picked(@live, pick) is some(object) {
      @free(object, @types[object.type_index].id)
    }
    :free_as(pick, type_pick) => {
      object = picked(@history, pick) else return
      @free(object, @types[Int(type_pick) % @types.size].id)
    }
    :scribble(pick) => if picked(@history, pick) is some(object) { @scribble(object, pick) }
  }
}

fn World.allocate(edit self, type_index: Size) {
  Registered { id, description } = copy @types[type_index]
  address = @heap.allocate(id) catch _ {
    // Memory can't have run out while the group has a slot that was freed.
    for object in @history {
      if @is_in_group_of(object, id) { expect @is_occupied(object.address) }
    }

    return
  }

  object = Object { address, type_index }
  expect address.offset() % 16 == 0 and @end_of(object) <= heap_pages * 4096
  for other in @live {
    expect @end_of(other) <= address.offset() or @end_of(object) <= other.address.offset()
  }

  for word in 0..description.size.ceil_div(8) {
    offset = address.offset() + 8 * word
    is_link = description.links.has(word)
    expect @was_link.get_or_insert(offset, is_link) == is_link
    @values[offset] = if is_link { :link(none) } else { :plain(0) }
  }

  for page in address.offset() / 4096..=(@end_of(object) - 1) / 4096 {
    first = @types[@first_type_on_page.get_or_insert(page, type_index)]
    expect @is_in_group_of(object, first.id)
    if description.is_private or first.description.is_private { expect first.id == id }
  }

  @expect_contents(object)
  @history.push(object)
  @live.push(object)
}

fn World.free(edit self, object: Object, as_type: TypeId) {
  group = @heap.group_of(as_type)
  if not @is_in_group_of(object, as_type) {
    expect @heap.free(object.address, group) fails :wrong_group
  } else if @live.find_where(other => other.address == object.address) is some(at) {
    occupant = @live.swap_remove(at)
    @expect_contents(occupant)
    @heap.free(object.address, group)
  } else {
    expect @heap.free(object.address, group) fails :not_live
  }
}

// Writes every word as the object's own type would, even if its slot has been freed or reused.
fn World.scribble(edit self, object: Object, pick: u16) {
  address = object.address
  if not @is_occupied(address) {
    expect @heap.write_data(address, 0, 1) fails :not_live
    expect @heap.write_link(address, 0, address) fails :not_live
    return
  }

  description = @description(object)
  target = picked(@history, pick / 2)?.address
  for word in 0..description.size.ceil_div(8) {
    offset = address.offset() + 8 * word
    if description.links.has(word) {
      @heap.write_link(address, word, target)
      @values[offset] = :link(target)
    } else {
      value = ~u64(offset + pick)
      @heap.write_data(address, word, value)
      @values[offset] = :plain(value)
    }
  }
}

fn World.expect_contents(self, object: Object) {
  for word in 0..@description(object).size.ceil_div(8) {
    match @values.get(object.address.offset() + 8 * word) else panic("allocate records each word") {
      :link(target) => expect @heap.read_link(object.address, word) == target
      :plain(value) => expect @heap.read_data(object.address, word) == value
    }
  }
}

fn World.is_occupied(self, address: Address) -> Bool {
  @live.any(other => other.address == address)
}

fn World.is_in_group_of(self, object: Object, id: TypeId) -> Bool {
  @heap.group_of(@types[object.type_index].id) == @heap.group_of(id)
}

fn run_steps(shapes: [Shape], steps: [Step]) {
  var world = World { heap: Heap.new(heap_pages) }
  for shape in shapes { world.run(:register(shape)) }
  for step in steps { world.run(step) }
  for object in world.live { world.expect_contents(object) }
}

test "the rules hold for any calls" (shapes: [Shape; 3], steps: List<Step>) {
  run_steps(shapes, steps)
}

fn random_shape(edit rng: random.Rng) -> Shape {
  Shape {
    size: u8(rng.below(sizes.size)),
    is_first_link: rng.below(4) == 0,
    is_last_link: rng.below(2) == 0,
    is_private: rng.below(6) == 0,
  }
}

fn random_step(edit rng: random.Rng) -> Step {
  pick = u16(rng.below(1 << 16))
  match rng.below(100) {
    0 => :register(random_shape(edit rng))
    1..=45 => :allocate(pick)
    46..=70 => :free_live(pick)
    71..=80 => :free_as(pick, u16(rng.below(1 << 16)))
    else => :scribble(pick)
  }
}

// Generated lists are too short to fill many pages, or to run out of them.
test "the rules hold through long runs that fill the heap" {
  var rng = random.new(u64(each(0..8)))
  shapes = List.filled_by(6, _ => random_shape(edit rng))
  run_steps(shapes, List.filled_by(4000, _ => random_step(edit rng)))
}
