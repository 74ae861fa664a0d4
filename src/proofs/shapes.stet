// Lemmas on how an array's size follows from its length.

part of shapes

pub proof fn longer_is_no_smaller(shape: Shape, shorter: Int, longer: Int) {
  claim if shorter <= longer { shape.word_count(shorter) <= shape.word_count(longer) }
}

// A longer array has the same size of slot as a shorter one just as long as its bytes fit in that.
proof fn lengths_that_fit(shape: Shape, least: Int) {
  require 0 <= least <= shape.max_length

  spec slot = shape.slot_words(least)
  spec most = (8 * slot - shape.header_bytes) / shape.element_bytes
  claim most >= least and (most >= 1 or shape.word_count(0) >= 1)
  claim every length in least..=shape.max_length {
    if length <= most { shape.slot_words(length) == slot } else { shape.slot_words(length) > slot }
  }

  first = if shape.word_count(least) == 0 { 1 } else { least }
  prove shape.word_count(first) <= slot

  prove every length in first..=shape.max_length {
    if length <= most { shape.slot_words(length) == slot }
  } by {
    sizes_that_share_a_slot(shape.word_count(first), shape.word_count(length), true)
  }
}
