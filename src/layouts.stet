// Says which words of an object hold links, and when two objects can take turns in one slot.

part layout_rules, proofs/layouts

// A chunk is as many words as a u64 has bits.
pub const chunk_words = 64

pub type Kind = link | plain

// Chunks are numbered from the start of the object. The mask has a bit for each word that's a link.
type Chunk { number: Size, links: u64 }

type Period = Int where 1 <= it <= 1 << 56

// The kind of each word of an object. Only the chunks that have a link are stored, in order, so a
// large buffer takes no more memory than a small one. Most objects fit in the first chunk, so its
// mask is also kept at hand.
//
// From `repeat_start` on, the kinds repeat every `period` words, so a long array takes no more
// memory than a short one either. The chunks go on for 64 words after the first period, so that any
// 64 words in a row can be looked up together.
//
// `pattern` saves looking up a chunk if the period is short. From `repeat_start` on, a word has
// the kind of any bit there that leaves the same remainder when it's divided by the period.
pub type Layout {
  pub readonly size: Size,
  first_links: u64,
  chunks: List<Chunk>,
  repeat_start: Size,
  period: Period,
  pattern: u64,
}
  claim @first_links == mask_of(@chunks, 0)
  claim are_in_order(@chunks)
  claim begin_to_repeat(@chunks, @repeat_start, @period)
  claim is_pattern(@pattern, @chunks, @repeat_start, @period)

// The size is in words. The links may be in any order, and may be repeated.
pub fn Layout.new(size: Size, links: [Int]) -> Layout {
  proved require every word in links { 0 <= word < size }

  claim never panics
  claim result.size == size and result.is_flat()
  claim every word: Int { result.is_link(word) == links.has(word) }

  sorted = links.sorted()
  var chunks = List<Chunk>()
  for done, word in sorted {
    invariant every other: Int { has_link(chunks, other) == sorted[..done].has(other) }

    add_link(edit chunks, word)
  }

  Layout.flat(size, chunks)
}

// Returns a layout in which only the plain data after the last chunk repeats.
fn Layout.flat(size: Size, take chunks: List<Chunk>) -> Layout {
  proved require are_in_order(chunks) and has_no_link_from(chunks, size)

  claim never panics
  claim result.size == size and result.is_flat()
  claim every word: Int { result.is_link(word) == has_link(old chunks, word) }

  prove if chunks.last() is some(last) {
    has_link(chunks, last.number * chunk_words + last.links.trailing_zeros())
  }

  first_links = links_in(chunks, 0)
  Layout { size, first_links, chunks, repeat_start: end_of(chunks), period: 1, pattern: 0 }
}

// Returns the layout of a header and then `count` elements. The time that it takes doesn't depend
// on how many there are, or on how much plain data each has.
pub fn Layout.followed_by(self, count: Size, element_size: Size, element_links: [Int]) -> Layout {
  proved require @is_flat() and every word in element_links { 0 <= word < element_size }
  proved require element_size >= 1 and @size + count * element_size <= 1 << 56

  claim never panics
  claim result.size == @size + count * element_size
  claim has_parts(result, self, element_size, element_links)

  stored_count = 1 + chunk_words.ceil_div(element_size)
  if count <= stored_count { return @spell_out(count, element_size, element_links) }

  stored = @spell_out(stored_count, element_size, element_links)
    .first_words(@size + element_size + chunk_words)
  aligned = @size.round_up(element_size)
  pattern = stored.links_from(aligned, chunk_words)
  proof elements_repeat(stored, self, element_size, element_links)
  proof aligned_words_are_a_pattern(stored, @size, element_size, aligned, pattern)
  Layout {
    ..stored,
    size: @size + count * element_size,
    repeat_start: @size,
    period: element_size,
    pattern,
  }
}

// Does the same as `followed_by`, but stores the links of every element.
fn Layout.spell_out(self, count: Size, element_size: Size, element_links: [Int]) -> Layout {
  proved require @is_flat() and every word in element_links { 0 <= word < element_size }
  proved require element_size >= 1 and @size + count * element_size <= 1 << 56

  claim never panics
  claim result.size == @size + count * element_size and result.is_flat()
  claim has_parts(result, self, element_size, element_links)

  proof stored_words_are_right(self)
  prove every chunk in @chunks { chunk.number <= @size / chunk_words } by {
    prove has_link(@chunks, chunk.number * chunk_words + chunk.links.trailing_zeros())
  }

  var links = element_links.sorted(), chunks = @chunks
  links.dedup()
  for element in 0..count {
    invariant every word: Int {
      has_link(chunks, word)
        == if word < @size {
          @is_link(word)
        } else {
          word < @size + element * element_size and links.has((word - @size) % element_size)
        }
    }

    start = @size + element * element_size

    add_links(edit chunks, start, proof_only(element_size), links)
  }

  Layout.flat(@size + count * element_size, chunks)
}

// Returns the kind of a word, or none if there's no such word.
pub inline fn Layout.get(self, word: Int) -> Kind? {
  claim result == @kind_of(word)

  if 0 <= word < @size { @kind_at(word) } else { none }
}

pub inline fn Layout.kind_at(self, word: Int) -> Kind {
  proved require 0 <= word < @size

  claim (result == Kind.link) == @is_link(word)

  proof stored_words_are_right(self)
  proof the_pattern_is_right(self, word)
  links = if word < chunk_words {
    @first_links >> (word & 63)
  } else if @follows_pattern(word) {
    @pattern >> remainder(word, @period)
  } else {
    // Dividing by `chunk_words` would take extra steps, in case the word were negative.
    stored = @stored_word(word)
    links_in(@chunks, stored >> 6) >> (stored & 63)
  }

  if (links & 1) == 1 { :link } else { :plain }
}

inline fn Layout.follows_pattern(self, word: Int) -> Bool {
  word >= @repeat_start and @period <= chunk_words
}

// Returns the word in the first period that a later one repeats, or else the word itself.
inline fn Layout.stored_word(self, word: Size) -> Size {
  claim result == folded(word, @repeat_start, @period)

  if word < @repeat_start { word } else { @repeat_start + (word - @repeat_start) % @period }
}

// How many words the chunks give the kinds of.
fn Layout.stored_size(self) -> Int { @repeat_start + @period + chunk_words }

pub fn Layout.first_words(self, size: Size) -> Layout {
  claim never panics
  claim result.size == size
  claim every word in 0..size { result.is_link(word) == @is_link(word) }
  claim if size <= chunk_words or (@is_flat() and size <= @size) { result.is_flat() }

  if size > @stored_size() { return Layout { ..self, size } }

  proof stored_words_are_right(self)
  var chunks = List<Chunk>()
  for done, chunk in @chunks {
    invariant every kept in chunks { done > 0 and kept.number <= @chunks[done - 1].number }
    invariant every word: Int {
      has_link(chunks, word) == (word < size and has_link(@chunks[..done], word))
    }

    if chunk.number * chunk_words >= size { break }
    links = lowest_bits(chunk.links, size - chunk.number * chunk_words)
    if links != 0 { chunks.push(Chunk { ..chunk, links }) }
  }

  Layout.flat(size, chunks)
}

// Returns the first word that's a link in one layout and plain data in the other. If there's none,
// they're compatible. Their lengths may differ, since the shorter has no use for the words past its
// end. It doesn't look again at the words before `agreed`.
pub fn first_difference(a: Layout, b: Layout, agreed: Size = 0) -> Size? {
  proved require agree_before(a, b, agreed)

  claim never panics
  claim result == clash(a, b)

  size = min(a.size, b.size)
  stored = min(size, min(a.stored_size(), b.stored_size()))
  proof stored_words_are_right(a)
  proof stored_words_are_right(b)
  if agreed < stored
      and first_unequal_word(a.chunks, b.chunks, agreed) is some(word)
      and word < stored {
    return word
  }

  end = min(size, enough_to_compare(a, b))
  var start = max(agreed, stored)
  while start < end {
    invariant start >= 0 and every word in 0..start { a.is_link(word) == b.is_link(word) }
    decreases end - start

    start = min(a.skip_plain_data(start), b.skip_plain_data(start))
    if start >= end { break }

    (in_a, in_b) = (a.links_from(start, chunk_words), b.links_from(start, chunk_words))
    if in_a != in_b {
      word = start + first_unequal_bit(in_a, in_b)
      prove every earlier in 0..word { a.is_link(earlier) == b.is_link(earlier) }
      return if word < size { word } else { none }
    }

    start += chunk_words
  }

  proof agreeing_goes_on(a, 0, b, 0, size)
  none
}

// If ranges of two layouts agree about this many words, they agree about all the rest.
fn enough_to_compare(a: Layout, b: Layout) -> Int {
  max(a.repeat_start, b.repeat_start) + a.period + if a.period == b.period { 0 } else { b.period }
}

// Whether each word of one range is of the same kind as the word at its place in another.
pub fn ranges_agree(a: Layout, a_start: Size, b: Layout, b_start: Size, count: Size) -> Bool {
  proved require a_start + count <= a.size and b_start + count <= b.size

  claim never panics
  claim result == every at in 0..count { a.is_link(a_start + at) == b.is_link(b_start + at) }

  for done in 0..min(count, enough_to_compare(a, b)) by chunk_words {
    invariant every at in 0..done { a.is_link(a_start + at) == b.is_link(b_start + at) }

    left = count - done
    differences = a.links_from(a_start + done, left) ^ b.links_from(b_start + done, left)
    if lowest_bits(differences, left) != 0 { return false }
  }

  proof agreeing_goes_on(a, a_start, b, b_start, count)
  true
}

// Returns the mask of the links among `count` words, or at most 64, which may lie across two
// chunks. Its higher bits mean nothing.
fn Layout.links_from(self, start: Size, count: Size) -> u64 {
  claim every bit in 0..min(count, 64) { has_bit(result, bit) == @is_link(start + bit) }

  if @follows_pattern(start) and @period + count <= chunk_words {
    proof the_pattern_is_right(self, start)
    return @pattern >> remainder(start, @period)
  }

  proof stored_words_follow_on(self, start)
  stored = @stored_word(start)
  number = stored / chunk_words
  skipped = stored % chunk_words
  links = links_in(@chunks, number)
  if skipped + min(count, chunk_words) <= chunk_words { return links >> skipped }
  (links >> skipped) | (links_in(@chunks, number + 1) <<% (chunk_words - skipped))
}

// Goes on from a word to the next chunk that has a link, though it may stop where a period ends.
fn Layout.skip_plain_data(self, start: Size) -> Int {
  claim never panics
  claim result >= start and every word in start..result { not @is_link(word) }

  stored = @stored_word(start)
  var end = @repeat_start + @period
  if chunks_from(@chunks, stored / chunk_words).first() is some(chunk) {
    end = min(end, max(stored, chunk.number * chunk_words))
  } else if @period == 1 {
    // Only plain data repeats, so there are no more links.
    return 1 << 56
  }

  // The words that are skipped repeat the plain data from `stored` up to `end`.
  proof stored_words_follow_on(self, start)
  start + end - stored
}

// Returns the mask of a chunk's links. It only has to search if some chunk up to this one has none.
fn links_in(chunks: [Chunk], number: Size) -> u64 {
  proved require are_in_order(chunks)

  claim result == mask_of(chunks, number)

  if chunks.get(number) is some(chunk) and chunk.number == number { return chunk.links }
  at = chunks.partition_point(chunk => chunk.number < number)
  if chunks.get(at) is some(chunk) and chunk.number == number { chunk.links } else { 0 }
}

// Returns the first word after the last chunk.
fn end_of(chunks: [Chunk]) -> Int {
  if chunks.last() is some(last) { (last.number + 1) * chunk_words } else { 0 }
}

// Leaves out the chunks whose numbers are lower than `first`.
fn chunks_from(chunks: [Chunk], first: Size) -> [Chunk] {
  proved require are_in_order(chunks)

  claim are_in_order(result)
  claim every number: Int {
    mask_of(result, number) == if number < first { 0 } else { mask_of(chunks, number) }
  }

  chunks[chunks.partition_point(chunk => chunk.number < first)..]
}

// Adds the links of an element, which starts after all the links so far.
fn add_links(edit chunks: List<Chunk>, start: Size, size: ProofOnly<Size>, links: [Int]) {
  proved require are_in_order(chunks) and start + size <= 1 << 56
  proved require every chunk in chunks { chunk.number <= start / chunk_words }
  proved require links.is_sorted() and every word in links { 0 <= word < size }

  claim never panics
  claim are_in_order(chunks)
  claim every chunk in chunks { chunk.number <= (start + size) / chunk_words }
  claim every other: Int {
    has_link(chunks, other)
      == (has_link(old chunks, other) or (other >= start and links.has(other - start)))
  }

  for word in links { add_link(edit chunks, start + word) }
}

fn add_link(edit chunks: List<Chunk>, word: Size) {
  proved require are_in_order(chunks)
  proved require every chunk in chunks { chunk.number <= word / chunk_words }

  claim are_in_order(chunks)
  claim every chunk in chunks { chunk.number <= word / chunk_words }
  claim every other: Int {
    has_link(chunks, other) == (other == word or has_link(old chunks, other))
  }

  number = word / chunk_words
  if chunks.last()?.number != number { chunks.push(Chunk { number, links: 0 }) }
  chunks[chunks.size - 1].links |= u64(1) << (word % chunk_words)
}

fn first_unequal_word(a: [Chunk], b: [Chunk], agreed: Size) -> Int? {
  proved require are_in_order(a) and are_in_order(b)
  proved require every word in 0..agreed { has_link(a, word) == has_link(b, word) }

  claim never panics
  claim if result is some(word) {
    has_link(a, word) != has_link(b, word)
      and every earlier in 0..word { has_link(a, earlier) == has_link(b, earlier) }
  } else {
    every word: Int { has_link(a, word) == has_link(b, word) }
  }

  first = agreed / chunk_words
  number = try first_unequal_chunk(chunks_from(a, first), chunks_from(b, first))
  number * chunk_words + first_unequal_bit(links_in(a, number), links_in(b, number))
}

// Returns the number of the first chunk whose links differ.
fn first_unequal_chunk(a: [Chunk], b: [Chunk]) -> Size? {
  proved require are_in_order(a) and are_in_order(b)

  claim if result is some(number) {
    mask_of(a, number) != mask_of(b, number)
      and every earlier in 0..number { mask_of(a, earlier) == mask_of(b, earlier) }
  } else {
    a == b
  }

  at = a.common_prefix(b).size
  in_a = a.get(at) else return b.get(at)?.number
  in_b = b.get(at) else return in_a.number
  min(in_a.number, in_b.number)
}

fn first_unequal_bit(a: u64, b: u64) -> Size {
  proved require a != b

  claim result < 64 and has_bit(a, result) != has_bit(b, result)
  claim every lower in 0..result { has_bit(a, lower) == has_bit(b, lower) }

  (a ^ b).trailing_zeros()
}

fn lowest_bits(mask: u64, count: Int) -> u64 {
  claim every bit in 0..64 { has_bit(result, bit) == (bit < count and has_bit(mask, bit)) }

  if count >= 64 { mask } else { mask & ((u64(1) << max(count, 0)) - 1) }
}

// Most elements have a power of two of words, which takes no division.
inline fn remainder(word: Int, period: Period) -> Int {
  proved require word >= 0 and period <= chunk_words

  claim result == word % period

  if (period & (period - 1)) == 0 { word & (period - 1) } else { word % period }
}
