// Lemmas on how layouts compare.

part of layouts

pub proof fn growing_keeps_a_clash(a: Layout, b: Layout, longer_a: Layout, longer_b: Layout) {
  claim if covers(longer_a, a) and covers(longer_b, b) and clash(a, b) is some(word) {
    clash(longer_a, longer_b) == word
  }
}

// If two layouts part from a third at different words, they part from each other at the earlier.
pub proof fn clashes_of_three(a: Layout, middle: Layout, b: Layout) {
  claim clash(middle, a) == clash(a, middle)
  claim if clash(a, middle) is some(word) and word < (clash(middle, b) else b.size) {
    clash(a, b) == word
  }

  claim if clash(middle, b) is some(word) and word < (clash(a, middle) else a.size) {
    clash(a, b) == word
  }
}

// A layout can only be stored in one way, so it can be a key.
pub proof fn same_kinds_are_equal(a: Layout, b: Layout) {
  claim if a.size == b.size and covers(a, b) { a == b }

  if first_unequal_chunk(a.chunks, b.chunks) is some(number) {
    word = 64 * number + first_unequal_bit(mask_of(a.chunks, number), mask_of(b.chunks, number))
    prove a.is_link(word) != b.is_link(word)
  }
}
