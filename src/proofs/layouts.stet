// Lemmas on how layouts compare and repeat.

part of layouts

pub proof fn growing_keeps_a_clash(a: Layout, b: Layout, longer_a: Layout, longer_b: Layout) {
  claim if covers(longer_a, a) and covers(longer_b, b) and clash(a, b) is some(word) {
    clash(longer_a, longer_b) == word
  }
}

// If two layouts part from a third at different words, they part from each other at the earlier.
pub proof fn clashes_of_three(a: Layout, middle: Layout, b: Layout) {
  claim clash(middle, a) == clash(a, middle)
  claim if clash(a, middle) is some(word) and word < (clash(middle, b) else b.size) {
    clash(a, b) == word
  }

  claim if clash(middle, b) is some(word) and word < (clash(a, middle) else a.size) {
    clash(a, b) == word
  }
}

// A flat layout can only be stored in one way, so it can be a key.
pub proof fn same_kinds_are_equal(a: Layout, b: Layout) {
  claim if a.is_flat() and b.is_flat() and a.size == b.size and covers(a, b) { a == b }

  stored_words_are_right(a)
  stored_words_are_right(b)
  same_links_are_equal(a.links, b.links)
}

proof fn stored_words_are_right(layout: Layout) {
  claim every word in 0..layout.stored_size() { layout.is_link(word) == layout.links.has(word) }

  claim every word: Int {
    if layout.is_flat() { layout.is_link(word) == layout.links.has(word) }
  }
}

// The words after a later one repeat those after its stored word.
proof fn stored_words_follow_on(layout: Layout, start: Size) {
  spec stored = folded(start, layout.repeat_start, layout.period)
  claim every word in start..start + layout.stored_size() - stored {
    layout.is_link(word) == layout.links.has(stored + word - start)
  } by {
    folding_twice(start, word - start, layout.repeat_start, layout.period)
  }
}

proof fn folding_twice(word: Int, more: Int, start: Int, period: Period) {
  require more >= 0

  claim folded(folded(word, start, period) + more, start, period)
    == folded(word + more, start, period)
}

proof fn same_remainder_same_fold(a: Int, b: Int, start: Size, period: Period) {
  require a >= start, b >= start, a % period == b % period

  claim folded(a, start, period) == folded(b, start, period)

  prove a - start == b - start + (a / period - b / period) * period
}

proof fn elements_repeat(stored: Layout, header: Layout, period: Period, element_links: [Int]) {
  require stored.is_flat(), stored.size == header.size + period + 64
  require has_parts(stored, header, period, element_links)

  claim begin_to_repeat(stored.links, header.size, period)
  claim every word: Size {
    stored.links.has(folded(word, header.size, period))
      == if word < header.size {
        header.is_link(word)
      } else {
        element_links.has((word - header.size) % period)
      }
  }

  stored_words_are_right(stored)
}

proof fn aligned_words_are_a_pattern(
  stored: Layout,
  start: Size,
  period: Period,
  aligned: Int,
  pattern: u64,
) {
  require stored.is_flat(), stored.size == start + period + 64
  require begin_to_repeat(stored.links, start, period)
  require start <= aligned < start + period, aligned % period == 0
  require every bit in 0..64 { has_bit(pattern, bit) == stored.is_link(aligned + bit) }

  claim is_pattern(pattern, stored.links, start, period)

  stored_words_are_right(stored)
  prove every word: Int {
    every bit in 0..64 {
      if word >= start and word % period == bit % period {
        has_bit(pattern, bit) == stored.links.has(folded(word, start, period))
      }
    }
  } by {
    same_remainder_same_fold(word, aligned + bit, start, period)
  }
}

proof fn the_pattern_is_right(layout: Layout, start: Size) {
  spec first = start % layout.period
  claim every at in 0..64 - first {
    if start >= layout.repeat_start {
      has_bit(layout.pattern, first + at) == layout.is_link(start + at)
    }
  }
}

proof fn a_period_back(layout: Layout, word: Int) {
  require word >= layout.repeat_start + layout.period

  claim layout.is_link(word) == layout.is_link(word - layout.period)
}

// Each later word has the kind of the one that's both periods before it, in either layout. Going
// back by a layout's own period keeps the kind, and so does crossing to the other where they agree.
proof fn agreeing_goes_on(a: Layout, a_start: Size, b: Layout, b_start: Size, count: Size) {
  require every at in 0..min(count, enough_to_compare(a, b)) {
    a.is_link(a_start + at) == b.is_link(b_start + at)
  }

  decreases count

  claim every at in 0..count { a.is_link(a_start + at) == b.is_link(b_start + at) }

  if count > enough_to_compare(a, b) {
    last = count - 1
    agreeing_goes_on(a, a_start, b, b_start, last)
    a_period_back(a, a_start + last)
    a_period_back(b, b_start + last)
    if a.period != b.period {
      a_period_back(b, b_start + last - a.period)
      a_period_back(a, a_start + last - b.period)
    }
  }
}
