// Makes the same kinds of call in a new heap and in a crowded one, for test/work.sh to count the
// instructions of each.

import layoutheap { Address, ArraySpec, Heap, PartSpec, TypeId, TypeSpec }

// These cover each way of zeroing a slot, and runs with many slots, a few and one.
const sizes = [16, 48, 160, 512, 3000, 20_480]

// These cover each way of recording a length. An array that's a byte shorter has the same slot.
const array_sizes = [16, 32, 160, 3000]

// This is more than any run has slots, so one of this many allocations has to take new pages.
const calls = 300

table Setting | pages: u16 | other_types: Int | bytes_of_each_size: Int {
  empty       | 3000       | 0                | 0
  crowded     | 30_000     | 20_000           | 4 << 20
}

type Trial { heap: Heap, setting: Setting }

// Prints a line that names a call, and then makes the call between two readings of the clock, which
// is how the script tells where it starts and ends.
fn count<T>(setting: Setting, action: Str, size: Int, call: fn() -> T) -> T {
  Console.print("{setting.name} {action} {size}")
  _ = Clock.monotonic()
  answer = call()
  _ = Clock.monotonic()
  answer
}

fn Trial.allocate(edit self, id: TypeId) -> Address? {
  @heap.allocate(id) catch _ { return none }
}

// Half of these join the counted types' groups. The rest each have a group, and some have a page or
// an unusual size of slot.
fn Trial.add_other_types(edit self, how_many: Int) {
  for number in 0..how_many {
    size = if number % 10 == 9 { 20 * number } else { sizes[number / 2 % sizes.size] }
    id = @heap.register(TypeSpec { name: "Other", size, is_private: number % 2 == 1 })
    if size <= 512 { _ = @heap.allocate(id) }
    if number % 25 == 0 { _ = @add_array_type(is_private: number % 2 == 1) }
  }
}

fn Trial.add_array_type(edit self, is_private: Bool) -> TypeId {
  @heap.register_array(ArraySpec {
    name: "Bytes",
    element: PartSpec { size: 1 },
    max_length: 10_000,
    is_private,
  })
}

fn Trial.exercise(edit self, id: TypeId, size: Int) {
  setting = @setting
  group = @heap.group_of(id)
  var objects = List.filled_by(setting.bytes_of_each_size / size, _ => @heap.allocate(id))
  for _ in 0..calls {
    objects.push(count(setting, "grow", size, () => @allocate(id)) else panic("the heap has room"))
  }

  // Freeing every other object leaves gaps all through the group's pages.
  for at in 0..objects.size - calls by 2 { @heap.free(objects[at], group) }
  for at in objects.size - calls..objects.size by 2 {
    address = objects[at]
    count(setting, "free", size, () => @heap.free(address, group) catch _ { panic("it's live") })
  }

  for _ in 0..calls / 2 {
    if count(setting, "reuse", size, () => @allocate(id)) is none { panic("a slot is free") }
  }
}

fn Trial.exercise_arrays(edit self, id: TypeId, size: Int) {
  setting = @setting
  for _ in 0..setting.bytes_of_each_size / size { _ = @heap.allocate_array(id, size) }

  arrays = List.filled_by(calls, _ => count(setting, "array", size, () => {
    @heap.allocate_array(id, size - 1) catch _ { panic("the heap has room") }
  }))

  for address in arrays {
    for (action, length) in [("stay", size), ("move", 2 * size)] {
      _ = count(setting, action, size, () => {
        @heap.resize(address, id, length) catch _ { panic("the heap has room") }
      })
    }
  }
}

fn Trial.allocate_until_refused(edit self, id: TypeId) {
  while @allocate(id) is not none {}
}

fn run(setting: Setting) {
  var trial = Trial { heap: Heap.new(setting.pages), setting }

  // A search would take long to reach the counted types from either end.
  trial.add_other_types(setting.other_types / 2)
  ids = sizes.map(size => trial.heap.register(TypeSpec { name: "Counted", size }))
  bytes = trial.add_array_type(is_private: false)
  trial.add_other_types(setting.other_types / 2)
  for at, size in sizes { trial.exercise(ids[at], size) }
  for size in array_sizes { trial.exercise_arrays(bytes, size) }

  page = trial.heap.register(TypeSpec { name: "Page", size: 4096 })
  trial.allocate_until_refused(page)
  for at, size in sizes {
    id = ids[at]
    trial.allocate_until_refused(id)
    if count(setting, "refuse", size, () => trial.allocate(id)) is not none { panic("it's full") }
  }
}

fn main() {
  // This shows what reading the clock takes, once the first reading has set it up.
  for _ in 0..2 {
    count(:empty, "nothing", 0, () => {})
  }

  for setting in Setting.all { run(setting) }
}
