// Compares layouts, to say whether two objects can take turns in one slot, and whether words can be
// copied from one to the other.

part of layouts

// Returns the first word that's a link in one layout and plain data in the other. If there's none,
// they're compatible. Their lengths may differ, since the shorter has no use for the words past its
// end. It doesn't look again at the words before `agreed`.
pub fn first_difference(a: Layout, b: Layout, agreed: Size = 0) -> Size? {
  proved require agree_before(a, b, agreed)

  claim never panics
  claim result == clash(a, b)

  size = min(a.size, b.size)
  stored = min(size, min(a.stored_size(), b.stored_size()))
  proof stored_words_are_right(a)
  proof stored_words_are_right(b)
  if agreed < stored
      and first_unequal_word(a.links, b.links, agreed) is some(word)
      and word < stored {
    return word
  }

  if stored == size { return none }

  // The rest repeats in at least one of them, so it's compared a mask at a time.
  end = min(size, enough_to_compare(a, b))
  var start = max(agreed, stored)
  while start < end {
    invariant start >= 0 and every word in 0..start { a.is_link(word) == b.is_link(word) }
    decreases end - start

    start = min(a.skip_plain_data(start), b.skip_plain_data(start))
    if start >= end { break }

    (in_a, in_b) = (a.links_from(start, chunk_words), b.links_from(start, chunk_words))
    if in_a != in_b {
      word = start + first_unequal_bit(in_a, in_b)
      return if word < size { word } else { none }
    }

    start += chunk_words
  }

  proof agreeing_goes_on(a, 0, b, 0, size)
  none
}

// Whether each word of one range is of the same kind as the word at its place in another.
// Without `inline`, a short copy takes up to half as long again.
pub inline fn ranges_agree(
  a: Layout,
  a_start: Size,
  b: Layout,
  b_start: Size,
  count: Size,
) -> Bool {
  proved require a_start + count <= a.size and b_start + count <= b.size

  claim never panics
  claim result == every at in 0..count { a.is_link(a_start + at) == b.is_link(b_start + at) }

  compared = min(count, enough_to_compare(a, b))
  var done = 0
  while compared - done > chunk_words {
    // The words so far agree.
    invariant done >= 0
      and every at in 0..done { a.is_link(a_start + at) == b.is_link(b_start + at) }
    decreases compared - done

    if not masks_agree(a, a_start + done, b, b_start + done, chunk_words) { return false }
    done += chunk_words
  }

  left = compared - done
  if left > 0 and not masks_agree(a, a_start + done, b, b_start + done, left) { return false }

  proof agreeing_goes_on(a, a_start, b, b_start, count)
  true
}

// Does the same as `ranges_agree`, for no more words than one mask has.
inline fn masks_agree(
  a: Layout,
  a_start: Size,
  b: Layout,
  b_start: Size,
  count: MaskWords,
) -> Bool {
  claim result == every at in 0..count { a.is_link(a_start + at) == b.is_link(b_start + at) }

  lowest_bits(a.links_from(a_start, count) ^ b.links_from(b_start, count), count) == 0
}

// If ranges of two layouts agree about this many words, they agree about all the rest. A flat
// layout has only plain data after its links, and two periods can hide a difference up to their
// sum.
fn enough_to_compare(a: Layout, b: Layout) -> Int {
  match (a.repeat, b.repeat) {
    (none, none) => max(a.links.end, b.links.end)
    (none, some(repeat)) => max(a.links.end, repeat.start) + repeat.period
    (some(repeat), none) => max(repeat.start, b.links.end) + repeat.period
    (some(in_a), some(in_b)) => {
      periods = if in_a.period == in_b.period { in_a.period } else { in_a.period + in_b.period }
      max(in_a.start, in_b.start) + periods
    }
  }
}

// Goes on from a word to the next chunk that has a link, though it may stop where a period ends.
fn Layout.skip_plain_data(self, start: Size) -> Int {
  proved require start <= @size

  claim never panics
  claim result >= start and every word in start..result { not @is_link(word) }

  repeat = @repeat else return @links.skip_empty_chunks(start, @size)
  if start < repeat.start {
    return @links.skip_empty_chunks(start, repeat.first_period_end())
  }

  // The words that are skipped repeat the plain data from `stored` on.
  proof stored_words_follow_on(repeat, @links, start)
  stored = repeat.stored_word(start)
  start + @links.skip_empty_chunks(stored, repeat.first_period_end()) - stored
}
