// Lemmas on how layouts compare and repeat.

part of layouts

pub proof fn growing_keeps_a_clash(a: Layout, b: Layout, longer_a: Layout, longer_b: Layout) {
  claim if covers(longer_a, a) and covers(longer_b, b) and clash(a, b) is some(word) {
    clash(longer_a, longer_b) == word
  }
}

// If two layouts part from a third at different words, they part from each other at the earlier.
pub proof fn clashes_of_three(a: Layout, middle: Layout, b: Layout) {
  claim clash(middle, a) == clash(a, middle)
  claim if clash(a, middle) is some(word) and word < (clash(middle, b) else b.size) {
    clash(a, b) == word
  }

  claim if clash(middle, b) is some(word) and word < (clash(a, middle) else a.size) {
    clash(a, b) == word
  }
}

// A flat layout can only be stored in one way, so it can be a key.
pub proof fn same_kinds_are_equal(a: Layout, b: Layout) {
  claim if a.is_flat() and b.is_flat() and a.size == b.size and covers(a, b) { a == b }

  same_links_are_equal(a.links, b.links)
}

proof fn stored_words_are_right(layout: Layout) {
  claim every word in 0..layout.stored_size() { layout.is_link(word) == layout.links.has(word) }

  claim every word: Int {
    if layout.is_flat() { layout.is_link(word) == layout.links.has(word) }
  }
}

// The words after a later one repeat those after its stored word.
proof fn stored_words_follow_on(repeat: Repeat, links: LinkSet, first: Size) {
  require repeat.begins_in(links)

  spec stored = repeat.folded(first)
  claim every word in first..first + repeat.stored_size() - stored {
    links.has(repeat.folded(word)) == links.has(stored + word - first)
  }
}

proof fn same_remainder_same_fold(repeat: Repeat, a: Int, b: Int) {
  require a >= repeat.start, b >= repeat.start, a % repeat.period == b % repeat.period

  claim repeat.folded(a) == repeat.folded(b)

  Repeat { start, period, .. } = repeat
  prove a - start == b - start + (a / period - b / period) * period
}

proof fn elements_repeat(stored: Layout, header: Layout, repeat: Repeat, element_links: [Int]) {
  require stored.is_flat(), repeat.start == header.size, stored.size == repeat.stored_size()
  require has_parts(stored, header, repeat.period, element_links)

  claim repeat.begins_in(stored.links)
  claim every word: Size {
    stored.links.has(repeat.folded(word))
      == if word < header.size {
        header.is_link(word)
      } else {
        element_links.has((word - header.size) % repeat.period)
      }
  }

  stored_words_are_right(stored)
}

proof fn aligned_words_are_a_pattern(repeat: Repeat, links: LinkSet, aligned: Int) {
  require repeat.begins_in(links)
  require repeat.start <= aligned < repeat.first_period_end(), aligned % repeat.period == 0
  require every bit in 0..64 { has_bit(repeat.pattern, bit) == links.has(aligned + bit) }

  claim repeat.has_pattern_of(links)

  prove every word: Int {
    every bit in 0..64 {
      if word >= repeat.start and word % repeat.period == bit % repeat.period {
        has_bit(repeat.pattern, bit) == links.has(repeat.folded(word))
      }
    }
  } by {
    same_remainder_same_fold(repeat, word, aligned + bit)
  }
}

proof fn the_pattern_is_right(repeat: Repeat, links: LinkSet, first: Size) {
  require repeat.has_pattern_of(links), first >= repeat.start

  spec first_bit = first % repeat.period
  claim every at in 0..64 - first_bit {
    has_bit(repeat.pattern, first_bit + at) == links.has(repeat.folded(first + at))
  }
}

proof fn a_period_back(layout: Layout, repeat: Repeat, word: Int) {
  require layout.repeat == repeat, word >= repeat.first_period_end()

  claim layout.is_link(word) == layout.is_link(word - repeat.period)
}

// Each later word has the kind of the one that's both periods before it, in either layout. Going
// back by a layout's own period keeps the kind, and so does crossing to the other where they agree.
proof fn agreeing_goes_on(a: Layout, a_start: Size, b: Layout, b_start: Size, count: Size) {
  require every at in 0..min(count, enough_to_compare(a, b)) {
    a.is_link(a_start + at) == b.is_link(b_start + at)
  }

  decreases count

  claim every at in 0..count { a.is_link(a_start + at) == b.is_link(b_start + at) }

  if count > enough_to_compare(a, b) {
    last = count - 1
    agreeing_goes_on(a, a_start, b, b_start, last)
    if a.repeat is some(in_a) { a_period_back(a, in_a, a_start + last) }
    if b.repeat is some(in_b) { a_period_back(b, in_b, b_start + last) }
    if a.repeat is some(in_a) and b.repeat is some(in_b) and in_a.period != in_b.period {
      a_period_back(b, in_b, b_start + last - in_a.period)
      a_period_back(a, in_a, a_start + last - in_b.period)
    }
  }
}
