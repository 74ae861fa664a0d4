// Lemmas on how a set's chunks follow from its links.

part of link_sets

// A set can only be stored in one way.
pub proof fn same_links_are_equal(a: LinkSet, b: LinkSet) {
  claim a == b or any word: Int { a.has(word) != b.has(word) }

  if first_unequal_chunk(a.chunks, b.chunks) is some(number) {
    word = 64 * number + first_unequal_bit(mask_of(a.chunks, number), mask_of(b.chunks, number))
    prove a.has(word) != b.has(word)
  }
}

proof fn chunks_end_with_their_links(links: LinkSet, end: Size) {
  require links.ends_by(end)

  claim every chunk in links.chunks { chunk.number <= end / chunk_words } by {
    prove links.has(chunk.number * chunk_words + chunk.links.trailing_zeros())
  }
}
