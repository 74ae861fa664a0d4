// Works out how large an array of each length is, and which lengths have the same size of slot.

import ./layouts { Layout }
import ./size_classes { SizeClass, max_pages, page_bytes, slot_size, word_bytes }

// The sizes of an array type's parts.
pub type Shape {
  pub readonly header_bytes: Size,
  pub readonly element_bytes: Size,
  pub readonly max_length: Size,
}
  claim @element_bytes >= 1 and @max_length >= 1
  claim @header_bytes + @max_length * @element_bytes <= max_pages * page_bytes

// The lengths of an array type that have one size of slot. It includes both ends.
pub data LengthRange { least: Int, greatest: Int }

// A shape, with its lengths divided up by their size of slot, smallest first.
pub type ArrayType { pub readonly shape: Shape, pub readonly ranges: List<LengthRange> }

// Returns none if the longest array would be larger than any heap.
pub fn Shape.of(header_bytes: Int, element_bytes: Int, max_length: Int) -> Shape? {
  proved require header_bytes >= 0 and element_bytes >= 1 and max_length >= 1

  if i128(max_length) * element_bytes + header_bytes > max_pages * page_bytes { return none }
  Shape { header_bytes, element_bytes, max_length }
}

// How many words an array has, including one that it only partly uses.
pub fn Shape.words_for(self, length: Int) -> Size {
  proved require 0 <= length <= @max_length

  (@header_bytes + length * @element_bytes).ceil_div(word_bytes)
}

// An array with no bytes takes the same size of slot as one of length 1.
pub fn Shape.class_for(self, length: Int) -> SizeClass {
  proved require 0 <= length <= @max_length

  words = @words_for(if length == 0 and @header_bytes == 0 { 1 } else { length })
  SizeClass.for_words(words, is_array: true)
}

// Returns the layout of the longest array. That of any shorter one is its first words.
pub fn Shape.longest_layout(self, header_links: [Int], element_links: [Int]) -> Layout {
  if element_links.is_empty() { return Layout.new(@words_for(@max_length), header_links) }
  header = Layout.new(@header_bytes / word_bytes, header_links)
  header.followed_by(@max_length, @element_bytes / word_bytes, element_links)
}

pub fn ArrayType.new(shape: Shape) -> ArrayType {
  var ranges = List<LengthRange>(), least = 0
  while least <= shape.max_length {
    room = shape.class_for(least).slot_words * word_bytes - shape.header_bytes
    greatest = min(room / shape.element_bytes, shape.max_length)
    ranges.push(LengthRange { least, greatest })
    least = greatest + 1
  }

  ArrayType { shape, ranges }
}

// Returns the position of the range that has a length, or none if the length isn't allowed. Even
// the largest heap has only 148 sizes of slot for arrays, so this takes at most eight halvings.
pub fn ArrayType.find_range(self, length: Int) -> Size? {
  if not 0 <= length <= @shape.max_length { return none }
  @ranges.partition_point(range => range.greatest < length)
}
