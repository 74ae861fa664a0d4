// Stores which words are links, in memory that depends on the links and not on the plain data
// between them.

part link_set_rules, proofs/link_sets

// A chunk is as many words as a u64 has bits.
pub const chunk_words = 64

// A word's number has to fit in a Size. Even the largest heap has far fewer words than this.
pub const max_words = Size.largest()

// How many words in a row one mask tells of.
pub type MaskWords = Int where 1 <= it <= chunk_words

// Chunks are numbered from the start of the object.
type ChunkNumber = Int where 0 <= it < max_words / chunk_words

// The mask has a bit for each word that's a link.
type Chunk { number: ChunkNumber, links: u64 }

// Only the chunks that have a link are stored, in order. Most words are in the first chunk or after
// the last, so the first's mask and the last's end are also kept at hand.
pub type LinkSet { first_links: u64, pub readonly end: Size, chunks: List<Chunk> }
  claim @first_links == mask_of(@chunks, 0) and @end == end_of(@chunks)
  claim are_in_order(@chunks)

// The words may be in any order, and may be listed more than once.
pub fn LinkSet.new(words: [Int]) -> LinkSet {
  proved require every word in words { 0 <= word < max_words }

  claim never panics
  claim every word: Int { result.has(word) == words.has(word) }

  sorted = words.sorted()
  var chunks = List<Chunk>()
  for done, word in sorted {
    invariant every other: Int { has_link(chunks, other) == sorted[..done].has(other) }

    add_link(edit chunks, word)
  }

  LinkSet.of_chunks(chunks)
}

// Adds some words, which count from `start`. That has to be after all the links so far.
pub fn LinkSet.append(edit self, start: Size, words: [Int]) {
  proved require @ends_by(start)
  proved require words.is_sorted() and every word in words { 0 <= word < max_words - start }

  claim never panics
  claim every other: Int {
    @has(other) == ((old self).has(other) or (other >= start and words.has(other - start)))
  }

  proof chunks_end_with_their_links(self, start)
  for word in words { add_link(edit @chunks, start + word) }
  @first_links = links_in(@chunks, 0)
  @end = end_of(@chunks)
}

// Returns the links that come before a word.
pub fn LinkSet.before(self, end: Size) -> LinkSet {
  claim never panics
  claim every word: Int { result.has(word) == (word < end and @has(word)) }

  if end >= @end { return self }

  var chunks = List<Chunk>()
  for done, chunk in @chunks {
    invariant every kept in chunks { done > 0 and kept.number <= @chunks[done - 1].number }
    invariant every word: Int {
      has_link(chunks, word) == (word < end and has_link(@chunks[..done], word))
    }

    if chunk.number * chunk_words >= end { break }
    links = lowest_bits(chunk.links, end - chunk.number * chunk_words)
    if links != 0 { chunks.push(Chunk { ..chunk, links }) }
  }

  LinkSet.of_chunks(chunks)
}

// Returns the mask of the links among `count` words, which may lie across two chunks. Its higher
// bits mean nothing.
pub inline fn LinkSet.mask_from(self, start: Size, count: MaskWords) -> u64 {
  claim every bit in 0..count { has_bit(result, bit) == @has(start + bit) }

  skipped = start % chunk_words
  if skipped <= chunk_words - count { return @chunk_around(start) >> skipped }

  number = start / chunk_words
  (low, high) = (links_in(@chunks, number), links_in(@chunks, number + 1))
  (low >> skipped) | (high <<% (chunk_words - skipped))
}

// Returns the mask of the chunk that a word is in.
inline fn LinkSet.chunk_around(self, word: Size) -> u64 {
  claim result == mask_of(@chunks, word / chunk_words)

  if word < chunk_words { return @first_links }
  if word < @end { links_in(@chunks, word / chunk_words) } else { 0 }
}

// Returns the first word from `start` on whose chunk has a link, or `end` if that comes sooner.
pub fn LinkSet.skip_empty_chunks(self, start: Size, end: Int) -> Int {
  proved require start <= end

  claim never panics
  claim start <= result <= end and every word in start..result { not @has(word) }

  chunk = chunks_from(@chunks, start / chunk_words).first() else return end
  min(max(start, chunk.number * chunk_words), end)
}

// Returns the first word that only one of two sets has. It doesn't look again at the chunks before
// `agreed`.
pub inline fn first_unequal_word(a: LinkSet, b: LinkSet, agreed: Size) -> Size? {
  proved require every word in 0..agreed { a.has(word) == b.has(word) }

  claim never panics
  claim if result is some(word) {
    a.has(word) != b.has(word) and every earlier in 0..word { a.has(earlier) == b.has(earlier) }
  } else {
    every word: Int { a.has(word) == b.has(word) }
  }

  first = agreed / chunk_words
  number = try first_unequal_chunk(chunks_from(a.chunks, first), chunks_from(b.chunks, first))
  number * chunk_words + first_unequal_bit(links_in(a.chunks, number), links_in(b.chunks, number))
}

inline fn LinkSet.of_chunks(take chunks: List<Chunk>) -> LinkSet {
  proved require are_in_order(chunks)

  LinkSet { first_links: links_in(chunks, 0), end: end_of(chunks), chunks }
}

// Returns the first word after the last chunk.
fn end_of(chunks: [Chunk]) -> Size {
  if chunks.last() is some(last) { (last.number + 1) * chunk_words } else { 0 }
}

// Returns the mask of a chunk's links. It only has to search if some chunk up to this one has none.
fn links_in(chunks: [Chunk], number: Size) -> u64 {
  proved require are_in_order(chunks)

  claim result == mask_of(chunks, number)

  if chunks.get(number) is some(chunk) and chunk.number == number { return chunk.links }
  at = chunks.partition_point(chunk => chunk.number < number)
  if chunks.get(at) is some(chunk) and chunk.number == number { chunk.links } else { 0 }
}

// Leaves out the chunks whose numbers are lower than `first`.
fn chunks_from(chunks: [Chunk], first: Size) -> [Chunk] {
  proved require are_in_order(chunks)

  claim are_in_order(result)
  claim every number: Int {
    mask_of(result, number) == if number < first { 0 } else { mask_of(chunks, number) }
  }

  if first == 0 { return chunks }
  chunks[chunks.partition_point(chunk => chunk.number < first)..]
}

fn add_link(edit chunks: List<Chunk>, word: Size) {
  proved require are_in_order(chunks) and word < max_words
  proved require every chunk in chunks { chunk.number <= word / chunk_words }

  claim are_in_order(chunks)
  claim every chunk in chunks { chunk.number <= word / chunk_words }
  claim every other: Int {
    has_link(chunks, other) == (other == word or has_link(old chunks, other))
  }

  number = word / chunk_words
  if chunks.last()?.number != number { chunks.push(Chunk { number, links: 0 }) }
  chunks[chunks.size - 1].links |= u64(1) << (word % chunk_words)
}

// Returns the number of the first chunk whose links differ.
fn first_unequal_chunk(a: [Chunk], b: [Chunk]) -> ChunkNumber? {
  proved require are_in_order(a) and are_in_order(b)

  claim if result is some(number) {
    mask_of(a, number) != mask_of(b, number)
      and every earlier in 0..number { mask_of(a, earlier) == mask_of(b, earlier) }
  } else {
    a == b
  }

  at = a.common_prefix(b).size
  in_a = a.get(at) else return b.get(at)?.number
  in_b = b.get(at) else return in_a.number
  min(in_a.number, in_b.number)
}

pub fn first_unequal_bit(a: u64, b: u64) -> Size {
  proved require a != b

  claim result < 64 and has_bit(a, result) != has_bit(b, result)
  claim every lower in 0..result { has_bit(a, lower) == has_bit(b, lower) }

  (a ^ b).trailing_zeros()
}

pub fn lowest_bits(mask: u64, count: Int) -> u64 {
  claim every bit in 0..64 { has_bit(result, bit) == (bit < count and has_bit(mask, bit)) }

  if count >= 64 { mask } else { mask & ((u64(1) << max(count, 0)) - 1) }
}
