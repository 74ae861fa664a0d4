// The definitions that the claims in layouts.stet are written in. None of them is compiled.

part of layouts

pub spec fn Layout.is_link(self, word: Int) -> Bool {
  opaque

  has_link(@chunks, word)
}

pub spec fn Layout.kind_of(self, word: Int) -> Kind? {
  if not 0 <= word < @size { none } else if @is_link(word) { :link } else { :plain }
}

// Whether whole has every word of part, and gives each the same kind.
pub spec fn covers(whole: Layout, part: Layout) -> Bool {
  part.size <= whole.size
    and every word in 0..part.size { whole.is_link(word) == part.is_link(word) }
}

// Whether two layouts both have every word before `end`, and give each the same kind.
pub spec fn agree_before(a: Layout, b: Layout, end: Int) -> Bool {
  end <= min(a.size, b.size) and every word in 0..end { a.is_link(word) == b.is_link(word) }
}

// The first word that two layouts disagree about.
pub spec fn clash(a: Layout, b: Layout) -> Int? {
  opaque

  claim (result is none) == (covers(a, b) or covers(b, a))
  claim if result is some(word) {
    0 <= word < min(a.size, b.size)
      and a.is_link(word) != b.is_link(word)
      and every earlier in 0..word { a.is_link(earlier) == b.is_link(earlier) }
  }

  range_list(0, min(a.size, b.size)).find_where(word => a.is_link(word) != b.is_link(word))
}

// Whether each chunk has a link, and a higher number than those before it.
spec fn are_in_order(chunks: [Chunk]) -> Bool {
  every at, chunk in chunks {
    chunk.links != 0 and every earlier in 0..at { chunks[earlier].number < chunk.number }
  }
}

spec fn mask_of(chunks: [Chunk], number: Int) -> u64 {
  if chunks.find_where(chunk => chunk.number == number) is some(at) { chunks[at].links } else { 0 }
}

spec fn has_link(chunks: [Chunk], word: Int) -> Bool {
  word >= 0 and has_bit(mask_of(chunks, word / 64), word % 64)
}
