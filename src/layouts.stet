// Says which words of an object hold links, and when two objects can take turns in one slot.

part layout_rules, proofs/layouts

import ./link_sets {
  LinkSet, MaskWords, chunk_words, first_unequal_bit, first_unequal_word, lowest_bits, max_words,
  same_links_are_equal,
}

pub type Kind = link | plain

type Period = Int where 1 <= it <= max_words

// The kind of each word of an object.
//
// From `repeat_start` on, the kinds repeat every `period` words, so a long array takes no more
// memory than a short one either. The chunks go on for 64 words after the first period, so that any
// 64 words in a row can be looked up together.
//
// `pattern` saves looking up a chunk if the period is short. From `repeat_start` on, a word has
// the kind of any bit there that leaves the same remainder when it's divided by the period.
pub type Layout {
  pub readonly size: Size,
  links: LinkSet,
  repeat_start: Size,
  period: Period,
  pattern: u64,
}
  claim begin_to_repeat(@links, @repeat_start, @period)
  claim is_pattern(@pattern, @links, @repeat_start, @period)

// The size is in words. The links may be in any order, and may be repeated.
pub fn Layout.new(size: Size, links: [Int]) -> Layout {
  proved require every word in links { 0 <= word < size }

  claim never panics
  claim result.size == size and result.is_flat()
  claim every word: Int { result.is_link(word) == links.has(word) }

  Layout.flat(size, LinkSet.new(links))
}

// Returns a layout in which only the plain data after the last chunk repeats.
fn Layout.flat(size: Size, take links: LinkSet) -> Layout {
  proved require links.ends_by(size)

  claim never panics
  claim result.size == size and result.is_flat()
  claim every word: Int { result.is_link(word) == (old links).has(word) }

  Layout { size, repeat_start: links.end(), links, period: 1, pattern: 0 }
}

// Returns the layout of a header and then `count` elements. The time that it takes doesn't depend
// on how many there are, or on how much plain data each has.
pub fn Layout.followed_by(self, count: Size, element_size: Size, element_links: [Int]) -> Layout {
  proved require @is_flat() and every word in element_links { 0 <= word < element_size }
  proved require element_size >= 1 and @size + count * element_size <= max_words

  claim never panics
  claim result.size == @size + count * element_size
  claim has_parts(result, self, element_size, element_links)

  stored_count = 1 + chunk_words.ceil_div(element_size)
  if count <= stored_count { return @spell_out(count, element_size, element_links) }

  stored = @spell_out(stored_count, element_size, element_links)
    .first_words(@size + element_size + chunk_words)
  aligned = @size.round_up(element_size)
  pattern = stored.links_from(aligned, chunk_words)
  proof elements_repeat(stored, self, element_size, element_links)
  proof aligned_words_are_a_pattern(stored, @size, element_size, aligned, pattern)
  Layout {
    ..stored,
    size: @size + count * element_size,
    repeat_start: @size,
    period: element_size,
    pattern,
  }
}

// Does the same as `followed_by`, but stores the links of every element.
fn Layout.spell_out(self, count: Size, element_size: Size, element_links: [Int]) -> Layout {
  proved require @is_flat() and every word in element_links { 0 <= word < element_size }
  proved require element_size >= 1 and @size + count * element_size <= max_words

  claim never panics
  claim result.size == @size + count * element_size and result.is_flat()
  claim has_parts(result, self, element_size, element_links)

  proof stored_words_are_right(self)
  var sorted = element_links.sorted(), links = @links
  sorted.dedup()
  for element in 0..count {
    invariant every word: Int {
      links.has(word)
        == if word < @size {
          @is_link(word)
        } else {
          word < @size + element * element_size and sorted.has((word - @size) % element_size)
        }
    }

    links.append(@size + element * element_size, sorted)
  }

  Layout.flat(@size + count * element_size, links)
}

// Returns the kind of a word, or none if there's no such word.
pub inline fn Layout.get(self, word: Int) -> Kind? {
  claim result == @kind_of(word)

  if 0 <= word < @size { @kind_at(word) } else { none }
}

pub inline fn Layout.kind_at(self, word: Int) -> Kind {
  proved require 0 <= word < @size

  claim (result == Kind.link) == @is_link(word)

  if (@links_from(word, 1) & 1) == 1 { :link } else { :plain }
}

// Returns the word in the first period that a later one repeats, or else the word itself.
inline fn Layout.stored_word(self, word: Size) -> Size {
  claim result == folded(word, @repeat_start, @period)

  if word < @repeat_start { word } else { @repeat_start + (word - @repeat_start) % @period }
}

// How many words the chunks give the kinds of.
fn Layout.stored_size(self) -> Int { @repeat_start + @period + chunk_words }

pub fn Layout.first_words(self, size: Size) -> Layout {
  claim never panics
  claim result.size == size
  claim every word in 0..size { result.is_link(word) == @is_link(word) }
  claim if size <= chunk_words or (@is_flat() and size <= @size) { result.is_flat() }

  if size > @stored_size() { return Layout { ..self, size } }

  proof stored_words_are_right(self)
  Layout.flat(size, @links.before(size))
}

// Returns the first word that's a link in one layout and plain data in the other. If there's none,
// they're compatible. Their lengths may differ, since the shorter has no use for the words past its
// end. It doesn't look again at the words before `agreed`.
pub fn first_difference(a: Layout, b: Layout, agreed: Size = 0) -> Size? {
  proved require agree_before(a, b, agreed)

  claim never panics
  claim result == clash(a, b)

  size = min(a.size, b.size)
  stored = min(size, min(a.stored_size(), b.stored_size()))
  proof stored_words_are_right(a)
  proof stored_words_are_right(b)
  if agreed < stored
      and first_unequal_word(a.links, b.links, agreed) is some(word)
      and word < stored {
    return word
  }

  end = min(size, enough_to_compare(a, b))
  var start = max(agreed, stored)
  while start < end {
    invariant start >= 0 and every word in 0..start { a.is_link(word) == b.is_link(word) }
    decreases end - start

    start = min(a.skip_plain_data(start), b.skip_plain_data(start))
    if start >= end { break }

    (in_a, in_b) = (a.links_from(start, chunk_words), b.links_from(start, chunk_words))
    if in_a != in_b {
      word = start + first_unequal_bit(in_a, in_b)
      prove every earlier in 0..word { a.is_link(earlier) == b.is_link(earlier) }
      return if word < size { word } else { none }
    }

    start += chunk_words
  }

  proof agreeing_goes_on(a, 0, b, 0, size)
  none
}

// If ranges of two layouts agree about this many words, they agree about all the rest.
fn enough_to_compare(a: Layout, b: Layout) -> Int {
  max(a.repeat_start, b.repeat_start) + a.period + if a.period == b.period { 0 } else { b.period }
}

// Whether each word of one range is of the same kind as the word at its place in another.
pub fn ranges_agree(a: Layout, a_start: Size, b: Layout, b_start: Size, count: Size) -> Bool {
  proved require a_start + count <= a.size and b_start + count <= b.size

  claim never panics
  claim result == every at in 0..count { a.is_link(a_start + at) == b.is_link(b_start + at) }

  for done in 0..min(count, enough_to_compare(a, b)) by chunk_words {
    invariant every at in 0..done { a.is_link(a_start + at) == b.is_link(b_start + at) }

    left = min(count - done, chunk_words)
    differences = a.links_from(a_start + done, left) ^ b.links_from(b_start + done, left)
    if lowest_bits(differences, left) != 0 { return false }
  }

  proof agreeing_goes_on(a, a_start, b, b_start, count)
  true
}

// Returns the mask of the links among `count` words. Its higher bits mean nothing.
inline fn Layout.links_from(self, start: Size, count: MaskWords) -> u64 {
  claim every bit in 0..count { has_bit(result, bit) == @is_link(start + bit) }

  var stored = start
  if start > chunk_words - count and start >= @repeat_start {
    proof the_pattern_is_right(self, start)
    if @period - 1 <= chunk_words - count { return @pattern >> remainder(start, @period) }
    stored = @stored_word(start)
  }

  proof stored_words_are_right(self)
  proof stored_words_follow_on(self, start)
  @links.mask_from(stored, count)
}

// Goes on from a word to the next chunk that has a link, though it may stop where a period ends.
fn Layout.skip_plain_data(self, start: Size) -> Int {
  claim never panics
  claim result >= start and every word in start..result { not @is_link(word) }

  stored = @stored_word(start)
  var end = @repeat_start + @period
  if @links.skip_empty_chunks(stored) is some(next) {
    end = min(end, next)
  } else if @period == 1 {
    // Only plain data repeats, so there are no more links.
    return max_words
  }

  // The words that are skipped repeat the plain data from `stored` up to `end`.
  proof stored_words_follow_on(self, start)
  start + end - stored
}

// Most elements have a power of two of words, which takes no division.
inline fn remainder(word: Int, period: Period) -> Int {
  proved require word >= 0 and period <= chunk_words

  claim result == word % period

  if (period & (period - 1)) == 0 { word & (period - 1) } else { word % period }
}
