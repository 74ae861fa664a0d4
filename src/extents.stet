// Records how long each array is. Like the slot records, these are kept outside the pages, where no
// write can reach them.
//
// Any page might come to hold arrays, and allocating mustn't call the system's allocator, so every
// heap reserves a record for each page. They're packed tightly to keep that under 5% of the heap.

part extent_rules

import ./size_classes { PageCount, WordCount, granule_words, max_pages, page_granules }
import ./slots { Granule }

// A record is a row of cells, each of which has five bits for each of 12 granules.
const granule_bits = 5
const cell_granules = 12
const record_cells = 22

// A slot of at least this size has two cells to itself, so its extent isn't packed.
const wide_granules = 2 * cell_granules

// Neither of these follows from the other, since a group's types can have elements of any size.
pub data Extent { length: Int, words: Int }

type PageGranule = Int where 0 <= it < page_granules

// How many granules' bits hold a packed extent.
type Span = Int where it == 1 or it == 2 or it == 4

// Where a packed extent starts in its cell.
type Shift = Int where 0 <= it < cell_granules * granule_bits

// The extents of the arrays that start on one page, whose slots are all of one size.
type Record { cells: [u64; record_cells] = [0; record_cells] }
  claim every cell in @cells { cell < 1 << 60 }

// Both lists have the capacity for every page.
pub type Extents {
  // The pages before the first array's aren't listed, so a heap with no arrays uses no memory here.
  skipped_pages: Size = 0,
  // One more than the position of each later page's record, or 0 if it has none.
  record_numbers: List<u32>,
  records: List<Record>,
}
  claim @page_count() <= max_pages and @records.size <= @record_numbers.size

  // No two pages have the same record.
  claim every at, number in @record_numbers {
    number <= @records.size
      and every earlier in 0..at { number == 0 or @record_numbers[earlier] != number }
  }

pub fn Extents.new(pages: PageCount) -> Extents {
  var record_numbers = List<u32>(), records = List<Record>()
  record_numbers.reserve_exact(pages)
  records.reserve_exact(pages)
  Extents { record_numbers, records }
}

// Notes the heap's next pages, and gives a record to each of the first `recorded` of them.
pub fn Extents.add_pages(edit self, pages: Size, recorded: Size) {
  proved require recorded <= pages and @page_count() + pages <= max_pages

  spec first_page = (old self).page_count()
  claim never panics
  claim @page_count() == first_page + pages
  claim every slot: Granule {
    @has_record(slot)
      == ((old self).has_record(slot) or first_page <= slot / page_granules < first_page + recorded)
  }

  claim every slot: Granule {
    every slot_words: WordCount {
      if (old self).has_record(slot) {
        @stored(slot, slot_words) == (old self).stored(slot, slot_words)
      }
    }
  }

  if recorded == 0 and @record_numbers.is_empty() {
    @skipped_pages += pages
    return
  }

  for _ in 0..recorded {
    @records.push(Record {})
    @record_numbers.push(u32(@records.size))
  }

  @record_numbers.grow_by(pages - recorded, 0)
}

// Returns what was last set for a slot.
pub inline fn Extents.get(self, slot: Granule, slot_words: WordCount) -> Extent {
  proved require @has_record(slot)

  claim never panics
  claim result == @stored(slot, slot_words)

  number = @record_numbers[slot / page_granules - @skipped_pages]
  @records[number - 1].get(slot % page_granules, slot_words / granule_words)
}

pub fn Extents.set(edit self, slot: Granule, slot_words: WordCount, extent: Extent) {
  proved require @has_record(slot)
    and slot_words % granule_words == 0
    and extent.fits_in(slot_words)

  claim never panics
  claim @page_count() == (old self).page_count()
  claim every other: Granule { @has_record(other) == (old self).has_record(other) }
  claim @stored(slot, slot_words) == extent
  claim every other: Granule {
    every other_words: WordCount {
      if other / page_granules != slot / page_granules
          or (other_words == slot_words and (other - slot).abs() >= slot_words / granule_words) {
        @stored(other, other_words) == (old self).stored(other, other_words)
      }
    }
  }

  number = @record_numbers[slot / page_granules - @skipped_pages]
  @records[number - 1].set(slot % page_granules, slot_words / granule_words, extent)
}

inline fn Record.get(self, slot: PageGranule, slot_granules: Size) -> Extent {
  claim never panics

  if slot_granules >= wide_granules {
    at = slot / wide_granules * 2
    return Extent { length: Int(@cells[at]), words: Int(@cells[at + 1]) }
  }

  span = span_for(slot_granules)
  unpack(read_field(@cells[slot / cell_granules], shift_for(slot, span), span), span)
}

fn Record.set(edit self, slot: PageGranule, slot_granules: Size, extent: Extent) {
  proved require 1 <= slot_granules <= max_pages * page_granules
  proved require extent.fits_in(slot_granules * granule_words)

  claim never panics
  claim @get(slot, slot_granules) == extent
  claim every other: PageGranule {
    if (other - slot).abs() >= slot_granules {
      @get(other, slot_granules) == (old self).get(other, slot_granules)
    }
  }

  if slot_granules >= wide_granules {
    at = slot / wide_granules * 2
    @cells[at] = u64(extent.length)
    @cells[at + 1] = u64(extent.words)
    return
  }

  span = span_for(slot_granules)
  at = slot / cell_granules
  @cells[at] = with_field(@cells[at], shift_for(slot, span), span, pack(extent, span))
}

fn span_for(slot_granules: Size) -> Span {
  if slot_granules >= 4 { 4 } else if slot_granules >= 2 { 2 } else { 1 }
}

// A slot's bits are those of the aligned span that it starts in. No other slot starts there, as
// each is at least a span long.
fn shift_for(slot: PageGranule, span: Span) -> Shift {
  claim result
    == 5 * (slot % 12 - if span == 4 { slot % 4 } else if span == 2 { slot % 2 } else { 0 })

  ((slot % cell_granules) & ~(span - 1)) * granule_bits
}

fn mask_for(span: Span) -> u64 { (u64(1) << (span * granule_bits)) - 1 }

fn read_field(cell: u64, shift: Shift, span: Span) -> Size {
  claim never panics

  Int((cell >> shift) & mask_for(span))
}

fn with_field(cell: u64, shift: Shift, span: Span, code: Size) -> u64 {
  proved require cell < 1 << 60 and shift + 5 * span <= 60 and code <= mask_for(span)

  claim never panics
  claim result < 1 << 60 and read_field(result, shift, span) == code
  claim every other in 0..60 by 5 {
    if (other - shift).abs() >= 5 * span {
      ((result >> other) & mask_for(span)) == ((cell >> other) & mask_for(span))
    }
  }

  (cell & ~(mask_for(span) << shift)) | (u64(code) << shift)
}

// Of each granule's bits, two are for the words and three for the length. That's too few in the
// smallest slot, so its 27 extents are numbered: one with no words, 9 with one and 17 with two.
fn pack(extent: Extent, span: Span) -> Size {
  proved require extent.fits_in(if span == 4 { 46 } else if span == 2 { 6 } else { 2 })

  claim never panics
  claim result <= mask_for(span) and unpack(result, span) == extent

  if span > 1 { return (extent.length << (2 * span)) + extent.words }
  extent.length + if extent.words == 2 { 10 } else { extent.words }
}

fn unpack(code: Size, span: Span) -> Extent {
  if span > 1 {
    return Extent { length: code >> (2 * span), words: code & ((1 << (2 * span)) - 1) }
  }

  match code {
    0 => Extent { length: 0, words: 0 }
    1..=9 => Extent { length: code - 1, words: 1 }
    else => Extent { length: code - 10, words: 2 }
  }
}
