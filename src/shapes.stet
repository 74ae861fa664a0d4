// Works out how large an array of each length is, and which lengths have the same size of slot.

part shape_rules, proofs/shapes

import ./layouts { Layout }
import ./size_classes {
  SizeClass, is_run_over, max_pages, page_bytes, runs_are_shortest, sizes_that_share_a_slot,
  slot_size, word_bytes,
}

// The sizes of an array type's parts.
pub type Shape {
  pub readonly header_bytes: Size,
  pub readonly element_bytes: Size,
  pub readonly max_length: Size,
}
  claim @element_bytes >= 1 and @max_length >= 1
  claim @header_bytes + @max_length * @element_bytes <= max_pages * page_bytes

// The lengths of an array type that have one size of slot. It includes both ends.
pub data LengthRange { least: Int, greatest: Int }

// A shape, with its lengths divided up by their size of slot, smallest first.
pub type ArrayType { pub readonly shape: Shape, pub readonly ranges: List<LengthRange> }
  claim @shape.is_divided_by(@ranges) and @ranges.last()?.greatest == @shape.max_length

// Returns none if the longest array would be larger than any heap.
pub fn Shape.of(header_bytes: Int, element_bytes: Int, max_length: Int) -> Shape? {
  proved require header_bytes >= 0 and element_bytes >= 1 and max_length >= 1

  claim never panics
  claim (result is none) == (header_bytes + max_length * element_bytes > max_pages * page_bytes)

  if i128(max_length) * element_bytes + header_bytes > max_pages * page_bytes { return none }
  Shape { header_bytes, element_bytes, max_length }
}

// How many words an array has, including one that it only partly uses.
pub fn Shape.words_for(self, length: Int) -> Size {
  proved require 0 <= length <= @max_length

  claim never panics
  claim result == @word_count(length)

  (@header_bytes + length * @element_bytes).ceil_div(word_bytes)
}

// An array with no bytes takes the same size of slot as one of length 1.
pub fn Shape.class_for(self, length: Int) -> SizeClass {
  proved require 0 <= length <= @max_length

  claim never panics
  claim result.slot_words == @slot_words(length)

  words = @words_for(if length == 0 and @header_bytes == 0 { 1 } else { length })
  SizeClass.for_words(words, is_array: true)
}

// Returns the layout of the longest array. That of any shorter one is its first words.
pub fn Shape.longest_layout(self, header_links: [Int], element_links: [Int]) -> Layout {
  proved require every word in header_links { 0 <= word < @header_bytes / 8 }
  proved require every word in element_links { 0 <= word < @element_bytes / 8 }
  proved require element_links.is_empty() or (@header_bytes % 8 == 0 and @element_bytes % 8 == 0)

  claim never panics
  claim result.size == @word_count(@max_length)
  claim every word in 0..result.size {
    result.is_link(word)
      == if 8 * word < @header_bytes {
        header_links.has(word)
      } else {
        element_links.has((8 * word - @header_bytes) % @element_bytes / 8)
      }
  }

  if element_links.is_empty() { return Layout.new(@words_for(@max_length), header_links) }
  header = Layout.new(@header_bytes / word_bytes, header_links)
  header.followed_by(@max_length, @element_bytes / word_bytes, element_links)
}

pub fn ArrayType.new(shape: Shape) -> ArrayType {
  claim never panics
  claim terminates
  claim result.shape == shape

  var ranges = List<LengthRange>(), least = 0
  while least <= shape.max_length {
    invariant shape.is_divided_by(ranges) and least == (ranges.last()?.greatest else -1) + 1
    invariant least > shape.max_length
      or every range in ranges { shape.slot_words(range.greatest) < shape.slot_words(least) }
    decreases shape.max_length - least

    greatest = shape.greatest_in_slot(least)
    ranges.push(LengthRange { least, greatest })
    least = greatest + 1
  }

  ArrayType { shape, ranges }
}

// Returns the greatest length that has the same size of slot as another.
fn Shape.greatest_in_slot(self, least: Int) -> Int {
  proved require 0 <= least <= @max_length

  claim never panics
  claim least <= result <= @max_length and @word_count(result) >= 1
  claim every length in least..=result { @slot_words(length) == @slot_words(least) }
  claim result == @max_length or @slot_words(result + 1) > @slot_words(least)

  room = @class_for(least).slot_words * word_bytes - @header_bytes
  proof lengths_that_fit(self, least)
  min(room / @element_bytes, @max_length)
}

// Whether a heap is long enough for a run of each size of slot. A smaller slot can have a longer
// run, so it isn't enough that the longest array's would fit.
pub fn ArrayType.fits_in(self, pages: Size) -> Bool {
  claim never panics
  claim result == not @shape.has_run_over(pages)

  for done, range in @ranges {
    invariant every length in 0..(@ranges.get(done)?.least else (@shape.max_length + 1)) {
      not is_run_over(@shape.slot_words(length), pages)
    }

    class = @shape.class_for(range.greatest)
    proof runs_are_shortest(class, pages)
    if class.run_pages > pages { return false }
  }

  true
}

// Returns the position of the range that has a length, or none if the length isn't allowed. Even
// the largest heap has only 148 sizes of slot for arrays, so this takes at most eight halvings.
pub fn ArrayType.find_range(self, length: Int) -> Size? {
  claim never panics
  claim (result is not none) == (0 <= length <= @shape.max_length)
  claim if result is some(at) {
    at < @ranges.size and @ranges[at].least <= length <= @ranges[at].greatest
  }

  if not 0 <= length <= @shape.max_length { return none }
  @ranges.partition_point(range => range.greatest < length)
}
