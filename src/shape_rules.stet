// The definitions that the claims in shapes.stet are written in. None of them is compiled.

part of shapes

pub spec fn Shape.word_count(self, length: Int) -> Int {
  opaque

  claim if 0 <= length <= @max_length { length <= 8 * result <= max_pages * page_bytes }
  claim if length == 0 { (result == 0) == (@header_bytes == 0) }

  (@header_bytes + length * @element_bytes).ceil_div(8)
}

pub spec fn Shape.slot_words(self, length: Int) -> Int {
  slot_size(@word_count(if @word_count(length) == 0 { 1 } else { length }), true)
}

pub spec fn Shape.has_run_over(self, pages: Int) -> Bool {
  any length in 0..=@max_length { is_run_over(@slot_words(length), pages) }
}

// Whether some ranges follow on from 0, and each has one size of slot, larger than those before it.
spec fn Shape.is_divided_by(self, ranges: [LengthRange]) -> Bool {
  every at, range in ranges {
    range.least == (if at == 0 { 0 } else { ranges[at - 1].greatest + 1 })
      and 0 <= range.least <= range.greatest <= @max_length
      and @word_count(range.greatest) >= 1
      and (every length in range.least..=range.greatest {
        @slot_words(length) == @slot_words(range.greatest)
      })
      and every earlier in 0..at {
        ranges[earlier].greatest < range.least
          and @slot_words(ranges[earlier].greatest) < @slot_words(range.greatest)
      }
  }
}
