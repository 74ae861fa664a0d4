// Times allocation in heaps of very different sizes, with about as many types as a browser has.

import layoutheap { Address, GroupId, Heap, TypeId, TypeSpec }
import random

const type_count = 10_000
const rounds = 5_000_000

// A list of this many choices is made beforehand and repeated, so that choosing isn't timed.
const choice_count = 1 << 16

type Choice { id: TypeId, group: GroupId }
type Object { address: Address, group: GroupId }

fn random_type(edit rng: random.Rng, number: Int) -> TypeSpec {
  words = 2 + rng.below(if rng.below(10) == 0 { 60 } else { 12 })
  var links = List<Int>()
  for word in 0..words {
    if rng.below(3) == 0 { links.push(word) }
  }

  TypeSpec { name: "Type{number}", size: 8 * words, links, is_private: rng.below(50) == 0 }
}

// Fifty common types make up 99% of the objects.
fn random_choice(edit rng: random.Rng, heap: Heap, ids: [TypeId]) -> Choice {
  id = ids[rng.below(if rng.below(100) == 0 { ids.size } else { 50 })]
  Choice { id, group: heap.group_of(id) }
}

fn nanoseconds_each(start: MonotonicTime, count: Int) -> Text {
  "{((Clock.monotonic() - start).float_seconds() * 1e9 / F64(count)).to_fixed(1)} ns"
}

fn measure(object_count: Size) {
  Console.print("{object_count.with_commas()} live objects")
  var rng = random.new(1), start = Clock.monotonic()
  var heap = Heap.new(pages: 1 << 19)
  Console.print("  make a 2 GiB heap: {Clock.monotonic() - start}")

  descriptions = List.filled_by(type_count, number => random_type(edit rng, number))
  start = Clock.monotonic()
  ids = descriptions.map(description => heap.register(description))
  Console.print("  register {type_count.with_commas()} types: {Clock.monotonic() - start}")

  choices = List.filled_by(choice_count, _ => random_choice(edit rng, heap, ids))
  start = Clock.monotonic()
  var objects = List.filled_by(object_count, at => {
    choice = choices[at % choice_count]
    Object { address: heap.allocate(choice.id), group: choice.group }
  })

  Console.print("  allocate in fresh pages: {nanoseconds_each(start, object_count)}")

  start = Clock.monotonic()
  for round in 0..rounds {
    choice = choices[round % choice_count]
    edit object = objects[rng.below(object_count)]
    heap.free(object.address, object.group)
    object = Object { address: heap.allocate(choice.id), group: choice.group }
  }

  Console.print("  replace a random object: {nanoseconds_each(start, rounds)}")

  start = Clock.monotonic()
  for round in 0..rounds {
    choice = choices[round % choice_count]
    address = heap.allocate(choice.id)
    heap.free(address, choice.group)
  }

  Console.print("  allocate and free: {nanoseconds_each(start, rounds)}")

  start = Clock.monotonic()
  report = heap.report()
  Console.print("  report on {report.groups.size} groups: {Clock.monotonic() - start}")
  Console.print("  separation costs {report.cost_bytes() / 1024} of {report.held_bytes / 1024} KiB")
}

fn main() {
  for object_count in [1000, 100_000, 10_000_000] { measure(object_count) }
}
