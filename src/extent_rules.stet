// The definitions that the claims in extents.stet are written in. None of them is compiled.

part of extents

// Whether an array with this extent could be in some words. An element has at least a byte.
pub spec fn Extent.fits_in(self, words: Int) -> Bool {
  0 <= @length <= 8 * @words and @words <= words
}

pub spec fn Extents.page_count(self) -> Int { @skipped_pages + @record_numbers.size }

spec fn Extents.record_of(self, page: Int) -> Record? {
  @records.get((try @record_numbers.get(page - @skipped_pages)) - 1)
}

pub spec fn Extents.has_record(self, slot: Granule) -> Bool {
  opaque

  @record_of(slot / page_granules) is not none
}

pub spec fn Extents.stored(self, slot: Granule, slot_words: WordCount) -> Extent? {
  opaque

  claim (result is not none) == @has_record(slot)

  record = try @record_of(slot / page_granules)
  record.get(slot % page_granules, slot_words / granule_words)
}
