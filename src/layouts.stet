// Says which words of an object hold links, and when two objects can take turns in one slot.

part layout_rules, proofs/layouts

// A chunk is as many words as a u64 has bits.
const chunk_words = 64

pub type Kind = link | plain

// Chunks are numbered from the start of the object. The mask has a bit for each word that's a link.
type Chunk { number: Size, links: u64 }

// The kind of each word of an object. Only the chunks that have a link are stored, in order, so a
// large buffer takes no more memory than a small one. Most objects fit in the first chunk, so its
// mask is also kept at hand.
pub type Layout { pub readonly size: Size, first_links: u64, chunks: List<Chunk> }
  claim @first_links == mask_of(@chunks, 0)
  claim are_in_order(@chunks)
  claim every word: Int {
    if has_link(@chunks, word) { word < @size }
  }

// The size is in words. The links may be in any order, and may be repeated.
pub fn Layout.new(size: Size, links: [Int]) -> Layout {
  proved require every word in links { 0 <= word < size }

  claim never panics
  claim result.size == size
  claim every word: Int { result.is_link(word) == links.has(word) }

  sorted = links.sorted()
  var chunks = List<Chunk>()
  for done, word in sorted {
    invariant every other: Int { has_link(chunks, other) == sorted[..done].has(other) }

    add_link(edit chunks, word)
  }

  Layout { size, first_links: links_in(chunks, 0), chunks }
}

// Returns the layout of a header and then `count` elements. The time that it takes doesn't depend
// on how much plain data each has.
pub fn Layout.followed_by(self, count: Size, element_size: Size, element_links: [Int]) -> Layout {
  proved require every word in element_links { 0 <= word < element_size }
  proved require element_size >= 1 and @size + count * element_size <= 1 << 56

  claim never panics
  claim result.size == @size + count * element_size
  claim every word in 0..result.size {
    result.is_link(word)
      == if word < @size {
        @is_link(word)
      } else {
        element_links.has((word - @size) % element_size)
      }
  }

  prove every chunk in @chunks { chunk.number <= @size / chunk_words } by {
    prove has_link(@chunks, chunk.number * chunk_words + chunk.links.trailing_zeros())
  }

  var links = element_links.sorted(), chunks = @chunks
  links.dedup()
  for element in 0..count {
    invariant every chunk in chunks {
      chunk.number <= (@size + element * element_size) / chunk_words
    }

    invariant every word: Int {
      has_link(chunks, word)
        == if word < @size {
          @is_link(word)
        } else {
          word < @size + element * element_size and links.has((word - @size) % element_size)
        }
    }

    start = @size + element * element_size

    add_links(edit chunks, start, proof_only(element_size), links)
  }

  Layout { size: @size + count * element_size, first_links: links_in(chunks, 0), chunks }
}

// Returns the kind of a word, or none if there's no such word.
pub inline fn Layout.get(self, word: Int) -> Kind? {
  claim result == @kind_of(word)

  if 0 <= word < @size { @kind_at(word) } else { none }
}

pub inline fn Layout.kind_at(self, word: Int) -> Kind {
  proved require 0 <= word < @size

  claim (result == Kind.link) == @is_link(word)

  // Dividing by `chunk_words` would take extra steps, in case the word were negative.
  links = if word < chunk_words { @first_links } else { links_in(@chunks, word >> 6) }
  if ((links >> (word & 63)) & 1) == 1 { :link } else { :plain }
}

pub fn Layout.first_words(self, size: Size) -> Layout {
  claim never panics
  claim result.size == size
  claim every word: Int { result.is_link(word) == (word < size and @is_link(word)) }

  var chunks = List<Chunk>()
  for done, chunk in @chunks {
    invariant every kept in chunks { done > 0 and kept.number <= @chunks[done - 1].number }
    invariant every word: Int {
      has_link(chunks, word) == (word < size and has_link(@chunks[..done], word))
    }

    if chunk.number * chunk_words >= size { break }
    links = lowest_bits(chunk.links, size - chunk.number * chunk_words)
    if links != 0 { chunks.push(Chunk { ..chunk, links }) }
  }

  Layout { size, first_links: links_in(chunks, 0), chunks }
}

// Returns the first word that's a link in one layout and plain data in the other. If there's none,
// they're compatible. Their lengths may differ, since the shorter has no use for the words past its
// end. It doesn't look again at the words before `agreed`.
pub fn first_difference(a: Layout, b: Layout, agreed: Size = 0) -> Size? {
  proved require agree_before(a, b, agreed)

  claim never panics
  claim result == clash(a, b)

  first = agreed / chunk_words
  number = try first_unequal_chunk(chunks_from(a.chunks, first), chunks_from(b.chunks, first))
  bit = first_unequal_bit(links_in(a.chunks, number), links_in(b.chunks, number))
  word = number * chunk_words + bit
  prove a.is_link(word) != b.is_link(word)
  prove every earlier in 0..word { a.is_link(earlier) == b.is_link(earlier) }
  if word < min(a.size, b.size) { word } else { none }
}

// Whether each word of one range is of the same kind as the word at its place in another.
pub fn ranges_agree(a: Layout, a_start: Size, b: Layout, b_start: Size, count: Size) -> Bool {
  proved require a_start + count <= a.size and b_start + count <= b.size

  claim never panics
  claim result == every at in 0..count { a.is_link(a_start + at) == b.is_link(b_start + at) }

  for done in 0..count by chunk_words {
    invariant every at in 0..done { a.is_link(a_start + at) == b.is_link(b_start + at) }

    differences = a.links_from(a_start + done) ^ b.links_from(b_start + done)
    if lowest_bits(differences, count - done) != 0 { return false }
  }

  true
}

// Returns the mask of the links among 64 words, which may lie across two chunks.
fn Layout.links_from(self, start: Size) -> u64 {
  claim every bit in 0..64 { has_bit(result, bit) == @is_link(start + bit) }

  number = start / chunk_words
  skipped = start % chunk_words
  links = links_in(@chunks, number)
  if skipped == 0 { return links }
  (links >> skipped) | (links_in(@chunks, number + 1) <<% (chunk_words - skipped))
}

// Returns the mask of a chunk's links. It only has to search if some chunk up to this one has none.
fn links_in(chunks: [Chunk], number: Size) -> u64 {
  proved require are_in_order(chunks)

  claim result == mask_of(chunks, number)

  if chunks.get(number) is some(chunk) and chunk.number == number { return chunk.links }
  at = chunks.partition_point(chunk => chunk.number < number)
  if chunks.get(at) is some(chunk) and chunk.number == number { chunk.links } else { 0 }
}

// Leaves out the chunks whose numbers are lower than `first`.
fn chunks_from(chunks: [Chunk], first: Size) -> [Chunk] {
  proved require are_in_order(chunks)

  claim are_in_order(result)
  claim every number: Int {
    mask_of(result, number) == if number < first { 0 } else { mask_of(chunks, number) }
  }

  chunks[chunks.partition_point(chunk => chunk.number < first)..]
}

// Adds the links of an element, which starts after all the links so far.
fn add_links(edit chunks: List<Chunk>, start: Size, size: ProofOnly<Size>, links: [Int]) {
  proved require are_in_order(chunks) and start + size <= 1 << 56
  proved require every chunk in chunks { chunk.number <= start / chunk_words }
  proved require links.is_sorted() and every word in links { 0 <= word < size }

  claim never panics
  claim are_in_order(chunks)
  claim every chunk in chunks { chunk.number <= (start + size) / chunk_words }
  claim every other: Int {
    has_link(chunks, other)
      == (has_link(old chunks, other) or (other >= start and links.has(other - start)))
  }

  for word in links { add_link(edit chunks, start + word) }
}

fn add_link(edit chunks: List<Chunk>, word: Size) {
  proved require are_in_order(chunks)
  proved require every chunk in chunks { chunk.number <= word / chunk_words }

  claim are_in_order(chunks)
  claim every chunk in chunks { chunk.number <= word / chunk_words }
  claim every other: Int {
    has_link(chunks, other) == (other == word or has_link(old chunks, other))
  }

  number = word / chunk_words
  if chunks.last()?.number != number { chunks.push(Chunk { number, links: 0 }) }
  chunks[chunks.size - 1].links |= u64(1) << (word % chunk_words)
}

// Returns the number of the first chunk whose links differ.
fn first_unequal_chunk(a: [Chunk], b: [Chunk]) -> Size? {
  proved require are_in_order(a) and are_in_order(b)

  claim if result is some(number) {
    mask_of(a, number) != mask_of(b, number)
      and every earlier in 0..number { mask_of(a, earlier) == mask_of(b, earlier) }
  } else {
    a == b
  }

  at = a.common_prefix(b).size
  in_a = a.get(at) else return b.get(at)?.number
  in_b = b.get(at) else return in_a.number
  min(in_a.number, in_b.number)
}

fn first_unequal_bit(a: u64, b: u64) -> Size {
  proved require a != b

  claim result < 64 and has_bit(a, result) != has_bit(b, result)
  claim every lower in 0..result { has_bit(a, lower) == has_bit(b, lower) }

  (a ^ b).trailing_zeros()
}

fn lowest_bits(mask: u64, count: Int) -> u64 {
  claim every bit in 0..64 { has_bit(result, bit) == (bit < count and has_bit(mask, bit)) }

  if count >= 64 { mask } else { mask & ((u64(1) << max(count, 0)) - 1) }
}
