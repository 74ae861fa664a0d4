// Clears the slot of a new object.

// The size of the next slot is hard to predict. So all the small ones get the same stores, which
// overlap as needed, and so do all the medium ones. That's faster than a loop up to the size.
pub fn zero_slot(edit words: [u64]) {
  claim every word in words { word == 0 }

  if 2 <= words.size <= 16 {
    // The sums of any of these three steps reach every pair of words.
    short = min(2, words.size - 2)
    middle = min(4, words.size - 2 - short)
    long = words.size - 2 - short - middle
    zero_two_pairs(edit words, 0, short)
    zero_two_pairs(edit words, middle, short)
    zero_two_pairs(edit words, long, short)
    zero_two_pairs(edit words, long + middle, short)
  } else if 16 <= words.size <= 64 {
    for part in 0..4 {
      at = min(16 * part, words.size - 16)
      words[at..][..16].fill(0)
    }
  } else {
    words.fill(0)
  }
}

inline fn zero_two_pairs(edit words: [u64], at: Int, gap: Int) {
  words[at..][..2].fill(0)
  words[at + gap..][..2].fill(0)
}
