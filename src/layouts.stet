// Says which words of an object hold links. A layout is flat if it stores all of them. A long
// array's stores the first few, and repeats those.

part repeats, layout_comparisons, layout_rules, proofs/layouts

import ./link_sets {
  LinkSet, MaskWords, chunk_words, first_unequal_bit, first_unequal_word, lowest_bits, max_words,
  same_links_are_equal,
}

pub type Kind = link | plain

// The size is in words. A flat layout has no `repeat`.
pub type Layout { pub readonly size: Size, pub readonly links: LinkSet, repeat: Repeat? = none }
  claim if @repeat is some(repeat) { repeat.describes(@links) } else { @links.ends_by(@size) }

// The links may be in any order, and may be listed more than once.
pub fn Layout.new(size: Size, links: [Int]) -> Layout {
  proved require every word in links { 0 <= word < size }

  claim never panics
  claim result.size == size and result.is_flat()
  claim every word: Int { result.is_link(word) == links.has(word) }

  Layout { size, links: LinkSet.new(links) }
}

pub fn Layout.first_words(self, size: Size) -> Layout {
  claim never panics
  claim result.size == size
  claim every word in 0..size { result.is_link(word) == @is_link(word) }
  claim if size <= chunk_words or @is_flat() { result.is_flat() }

  if size > @stored_size() { return Layout { ..self, size } }
  Layout { size, links: @links.before(size) }
}

pub fn Layout.into_links(take self) -> LinkSet { take @links }

// Returns the kind of a word, or none if there's no such word.
pub inline fn Layout.get(self, word: Int) -> Kind? {
  claim result == @kind_of(word)

  if 0 <= word < @size { @kind_at(word) } else { none }
}

pub inline fn Layout.kind_at(self, word: Size) -> Kind {
  claim (result == Kind.link) == @is_link(word)

  first_kind(@links_from(word, 1))
}

// Does the same for a flat layout, without the code for repeats. With that code a read is too large
// to be inlined, and bench/session.stet takes a third longer to walk its trees.
pub inline fn Layout.flat_kind_at(self, word: Size) -> Kind {
  proved require @is_flat()

  claim (result == Kind.link) == @is_link(word)

  first_kind(@links.mask_from(word, 1))
}

// Returns the mask of the links among `count` words. Its higher bits mean nothing.
inline fn Layout.links_from(self, start: Size, count: MaskWords) -> u64 {
  claim every bit in 0..count { has_bit(result, bit) == @is_link(start + bit) }

  // Every layout stores its first chunk, which is the quickest place to look.
  if start > chunk_words - count and @repeat is some(repeat) and start >= repeat.start {
    return repeat.mask_from(@links, start, count)
  }

  @links.mask_from(start, count)
}

// How many words `links` gives the kinds of.
fn Layout.stored_size(self) -> Int { @repeat?.stored_size() else @size }

inline fn first_kind(mask: u64) -> Kind {
  if (mask & 1) == 1 { :link } else { :plain }
}
