// Lemmas on how an array's size follows from its length.

part of shapes

pub proof fn longer_is_no_smaller(shape: Shape, shorter: Int, longer: Int) {
  claim if shorter <= longer { shape.word_count(shorter) <= shape.word_count(longer) }
}

// A longer array has the same size of slot as a shorter one just as long as its bytes fit in that.
proof fn lengths_that_fit(shape: Shape, least: Int) {
  require 0 <= least <= shape.max_length

  spec slot = shape.slot_words(least)
  spec most = (8 * slot - shape.header_bytes) / shape.element_bytes
  claim most >= least and (most >= 1 or shape.word_count(0) >= 1)
  claim every length in least..=shape.max_length {
    if length <= most { shape.slot_words(length) == slot } else { shape.slot_words(length) > slot }
  }

  first = if shape.word_count(least) == 0 { 1 } else { least }
  prove shape.word_count(first) <= slot
  prove shape.header_bytes <= 8 * slot
  prove every length in 0..=shape.max_length {
    (length <= most) == (shape.word_count(length) <= slot)
  }

  prove every length in first..=shape.max_length {
    if length <= most { shape.slot_words(length) == slot }
  } by {
    longer_is_no_smaller(shape, first, length)
    same_slot_same_prefix(shape.word_count(first), shape.word_count(length), true)
  }
}

proof fn aligned_parts_are_whole_words(shape: Shape) {
  require shape.header_bytes % 8 == 0, shape.element_bytes % 8 == 0

  spec header = shape.header_bytes / 8
  spec element = shape.element_bytes / 8
  claim shape.word_count(shape.max_length) == header + shape.max_length * element
  claim every word in header..shape.word_count(shape.max_length) {
    (8 * word - shape.header_bytes) % shape.element_bytes / 8 == (word - header) % element
  }
}
