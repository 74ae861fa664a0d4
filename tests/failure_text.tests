// Checks that the text of a failure describes the mistake that was made.

import layoutheap { ArraySpec, Heap, PartSpec, TypeSpec }
import ./sample_types { bytes, children }

const empty_text = "a type or an element needs at least one byte, a greatest length has to be at least 1, and a header's size can't be negative"
const bad_length_text = "the type doesn't allow that length, or the count is negative"

test "a greatest length of 0 and a type of no bytes have one text" {
  var heap = Heap.new(256)
  expect heap.register_array(ArraySpec { ..children, max_length: 0 }) fails reason
    and reason == :empty
    and "{reason}" == empty_text
  expect heap.register(TypeSpec { name: "Unit", size: 0 }) fails reason
    and reason == :empty
    and "{reason}" == empty_text
}

test "a negative count and a length that's too great have one text" {
  var heap = Heap.new(256)
  id = heap.register_array(bytes)
  text = heap.allocate_array(id, 5)
  expect heap.copy_words(text, 0, text, 0, -1) fails reason
    and reason == :bad_length
    and "{reason}" == bad_length_text
  expect heap.allocate_array(id, 1001) fails layoutheap.Refusal(reason)
    and reason == :bad_length
    and "{reason}" == bad_length_text
}

test "whatever is wrong with an array type, the text names it" {
  (description, mistake) = each(
    (ArraySpec { ..bytes, element: PartSpec { size: 0 } }, "an element needs at least one byte"),
    (ArraySpec { ..bytes, element: PartSpec { size: -1 } }, "an element needs at least one byte"),
    (ArraySpec { ..bytes, header: PartSpec { size: -1 } }, "a header's size"),
    (ArraySpec { ..bytes, max_length: -1 }, "a greatest length"),
    (ArraySpec { ..bytes, max_length: 1 << 30 }, "too few pages"),
    (ArraySpec { ..bytes, header: PartSpec { size: 8, links: [1] } }, "word 1 can't be a link"),
    (ArraySpec { ..bytes, element: PartSpec { size: 8, links: [2] } }, "word 2 can't be a link"),
    (ArraySpec { ..children, header: PartSpec { size: 4 } }, "its header"),
    (ArraySpec { ..children, element: PartSpec { size: 9, links: [0] } }, "an element with links"),
  )

  var heap = Heap.new(256)
  expect heap.register_array(description) fails reason and "{reason}".contains(mistake)
}

test "whatever is wrong with a copy's numbers, the text names it" {
  (target_word, count, mistake) = each(
    (1, Int.min_value(), "the count is negative"),
    (1, 3, "no such word"),
    (-1, 1, "no such word"),
    (0, 1, "a link can't be used as plain data"),
  )

  var heap = Heap.new(256)
  list = heap.allocate_array(heap.register_array(children), 2)
  expect heap.copy_words(list, 1, list, target_word, count) fails reason
    and "{reason}".contains(mistake)
}
