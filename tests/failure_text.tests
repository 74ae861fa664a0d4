// Checks that the text of a failure describes the mistake that was made.

import layoutheap { ArraySpec, Heap, PartSpec, TypeSpec }

const bytes = ArraySpec { name: "Bytes", element: PartSpec { size: 1 }, max_length: 1000 }

const children = ArraySpec {
  name: "Children",
  header: PartSpec { size: 8 },
  element: PartSpec { size: 8, links: [0] },
  max_length: 1000,
}

const empty_text = "a type or an element needs at least one byte, a greatest length has to be at least 1, and a header's size can't be negative"
const bad_length_text = "the type doesn't allow that length, or the count is negative"

test "a greatest length of 0 and a type of no bytes have one text" {
  var heap = Heap.new(256)
  expect heap.register_array(ArraySpec { ..children, max_length: 0 }) fails reason
    and reason == :empty
    and "{reason}" == empty_text
  expect heap.register(TypeSpec { name: "Unit", size: 0 }) fails reason
    and reason == :empty
    and "{reason}" == empty_text
}

test "a negative count and a length that's too great have one text" {
  var heap = Heap.new(256)
  id = heap.register_array(bytes)
  text = heap.allocate_array(id, 5)
  expect heap.copy_words(text, 0, text, 0, -1) fails reason
    and reason == :bad_length
    and "{reason}" == bad_length_text
  expect heap.allocate_array(id, 1001) fails layoutheap.Refusal(reason)
    and reason == :bad_length
    and "{reason}" == bad_length_text
}
