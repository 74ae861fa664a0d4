type Count = Int where 1 <= it <= 3000

expect Shape.of(0, 1, max_pages * page_bytes).map(shape => ArrayType.new(shape).ranges.size) == 148
expect Shape.of(1, 1, max_pages * page_bytes) is none
expect Shape.of(Int.max_value(), Int.max_value(), Int.max_value()) is none

test "the ranges are those that trying every length finds" (
  header_bytes: u16,
  element_bytes: Count,
  max_length: Count,
) {
  shape = Shape.of(header_bytes, element_bytes, max_length) else panic("it's under 10 MB")
  var ranges = Map<Int, LengthRange>(), positions = List<Int>()
  for length in 0..=max_length {
    bytes = header_bytes + length * element_bytes
    words = (if bytes == 0 { element_bytes } else { bytes }).ceil_div(8)
    slot_words = SizeClass.for_words(words, is_array: true).slot_words
    edit range = ranges.get_or_insert(slot_words, LengthRange { least: length, greatest: length })
    range.greatest = length
    positions.push(ranges.size - 1)
  }

  array = ArrayType.new(shape)
  expect array.ranges == ranges.values()
  for length in -1..=max_length + 1 { expect array.find_range(length) == positions.get(length) }
}
