// The definitions that the claims in link_sets.stet are written in. None of them is compiled.

part of link_sets

pub spec fn LinkSet.has(self, word: Int) -> Bool {
  opaque

  has_link(@chunks, word)
}

// Whether every link is a word before `end`.
pub spec fn LinkSet.ends_by(self, end: Int) -> Bool {
  every word: Int {
    if @has(word) { 0 <= word < end }
  }
}

// Whether each chunk has a link, and a higher number than those before it.
spec fn are_in_order(chunks: [Chunk]) -> Bool {
  every at, chunk in chunks {
    chunk.links != 0 and every earlier in 0..at { chunks[earlier].number < chunk.number }
  }
}

spec fn mask_of(chunks: [Chunk], number: Int) -> u64 {
  if chunks.find_where(chunk => chunk.number == number) is some(at) { chunks[at].links } else { 0 }
}

spec fn has_link(chunks: [Chunk], word: Int) -> Bool {
  word >= 0 and has_bit(mask_of(chunks, word / 64), word % 64)
}
