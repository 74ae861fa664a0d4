// Repeats an element's links, so that a layout takes no more memory for a longer array.

part of layouts

type Period = Int where 1 <= it <= max_words

// From `start` on, a layout's kinds repeat every `period` words.
//
// `pattern` saves looking among the stored links if the period is short. It's the mask of 64
// repeating words, the first of which is at a multiple of the period.
type Repeat { start: Size, period: Period, pattern: u64 }

// Returns the layout of a header and then `count` elements. The time that it takes doesn't depend
// on how many there are, or on how much plain data each has.
pub fn Layout.followed_by(self, count: Size, element_size: Size, element_links: [Int]) -> Layout {
  proved require @is_flat() and every word in element_links { 0 <= word < element_size }
  proved require element_size >= 1 and @size + count * element_size <= max_words

  claim never panics
  claim result.size == @size + count * element_size
  claim has_parts(result, self, element_size, element_links)

  stored_count = 1 + chunk_words.ceil_div(element_size)
  if count <= stored_count { return @spell_out(count, element_size, element_links) }

  stored = @spell_out(stored_count, element_size, element_links)
    .first_words(@size + element_size + chunk_words)
  aligned = @size.round_up(element_size)
  pattern = stored.links.mask_from(aligned, chunk_words)
  repeat = Repeat { start: @size, period: element_size, pattern }
  proof elements_repeat(stored, self, repeat, element_links)
  proof aligned_words_are_a_pattern(repeat, stored.links, aligned)
  Layout { ..stored, size: @size + count * element_size, repeat }
}

// Does the same as `followed_by`, but stores the links of every element.
fn Layout.spell_out(self, count: Size, element_size: Size, element_links: [Int]) -> Layout {
  proved require @is_flat() and every word in element_links { 0 <= word < element_size }
  proved require element_size >= 1 and @size + count * element_size <= max_words

  claim never panics
  claim result.size == @size + count * element_size and result.is_flat()
  claim has_parts(result, self, element_size, element_links)

  proof stored_words_are_right(self)
  var sorted = element_links.sorted(), links = @links
  sorted.dedup()
  for element in 0..count {
    invariant every word: Int {
      links.has(word)
        == if word < @size {
          @is_link(word)
        } else {
          word < @size + element * element_size and sorted.has((word - @size) % element_size)
        }
    }

    links.append(@size + element * element_size, sorted)
  }

  Layout { size: @size + count * element_size, links }
}

// Returns the mask of the links among `count` repeating words. Its higher bits mean nothing.
inline fn Repeat.mask_from(self, stored: LinkSet, first: Size, count: MaskWords) -> u64 {
  proved require @describes(stored) and first >= @start

  claim every bit in 0..count { has_bit(result, bit) == stored.has(@folded(first + bit)) }

  // The words may start at any bit of the pattern's first period, and mustn't run off its end.
  if @period <= chunk_words - count + 1 {
    proof the_pattern_is_right(self, stored, first)
    return @pattern >> remainder(first, @period)
  }

  proof stored_words_follow_on(self, stored, first)
  stored.mask_from(@stored_word(first), count)
}

// Returns the word of the first period that a word repeats.
inline fn Repeat.stored_word(self, word: Size) -> Size {
  proved require word >= @start

  claim result == @folded(word)

  @start + (word - @start) % @period
}

// Returns the first word after the first period.
fn Repeat.first_period_end(self) -> Int { @start + @period }

// Links are stored for a chunk's worth of words after the first period, so that a whole mask can be
// looked up from any word in it.
fn Repeat.stored_size(self) -> Int { @first_period_end() + chunk_words }

// Most elements have a power of two of words, which takes no division.
inline fn remainder(word: Int, period: Period) -> Int {
  proved require word >= 0 and period <= chunk_words

  claim result == word % period

  if (period & (period - 1)) == 0 { word & (period - 1) } else { word % period }
}
