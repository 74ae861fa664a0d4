// Records how long each array is. Like the slot records, these are kept outside the pages, where no
// write can reach them.
//
// Any page might come to hold arrays, and allocating mustn't call the system's allocator, so every
// heap reserves a record for each page. They're packed tightly to keep that under 5% of the heap.

import ./size_classes { PageCount, granule_words, page_granules }
import ./slots { Granule }

// A record is a row of cells, each of which has five bits for each of 12 granules.
const granule_bits = 5
const cell_granules = 12
const record_cells = 22

// A slot of at least this size has two cells to itself, so its extent isn't packed.
const wide_granules = 2 * cell_granules

// Neither of these follows from the other, since a group's types can have elements of any size.
pub data Extent { length: Size, words: Size }

type PageGranule = Int where 0 <= it < page_granules

// How many granules' bits hold a packed extent.
type Span = Int where it == 1 or it == 2 or it == 4

// The extents of the arrays that start on one page, whose slots are all of one size.
type Record { cells: [u64; record_cells] = [0; record_cells] }

// Both lists have the capacity for every page.
pub type Extents {
  // The pages before the first array's aren't listed, so a heap with no arrays uses no memory here.
  skipped_pages: Size = 0,
  // One more than the position of each later page's record, or 0 if it has none.
  record_numbers: List<u32>,
  records: List<Record>,
}

pub fn Extents.new(pages: PageCount) -> Extents {
  var record_numbers = List<u32>(), records = List<Record>()
  record_numbers.reserve_exact(pages)
  records.reserve_exact(pages)
  Extents { record_numbers, records }
}

// Notes the heap's next pages, and gives a record to each of the first `recorded` of them.
pub fn Extents.add_pages(edit self, pages: Size, recorded: Size) {
  if recorded == 0 and @record_numbers.is_empty() {
    @skipped_pages += pages
    return
  }

  for _ in 0..recorded {
    @records.push(Record {})
    @record_numbers.push(u32(@records.size))
  }

  @record_numbers.grow_by(pages - recorded, 0)
}

// Returns what was last set for a slot.
pub inline fn Extents.get(self, slot: Granule, slot_words: Size) -> Extent {
  number = @record_numbers[slot / page_granules - @skipped_pages]
  @records[number - 1].get(slot % page_granules, slot_words / granule_words)
}

pub fn Extents.set(edit self, slot: Granule, slot_words: Size, extent: Extent) {
  number = @record_numbers[slot / page_granules - @skipped_pages]
  @records[number - 1].set(slot % page_granules, slot_words / granule_words, extent)
}

inline fn Record.get(self, slot: PageGranule, slot_granules: Size) -> Extent {
  if slot_granules >= wide_granules {
    at = slot / wide_granules * 2
    return Extent { length: Int(@cells[at]), words: Int(@cells[at + 1]) }
  }

  span = span_for(slot_granules)
  unpack(read_field(@cells[slot / cell_granules], shift_for(slot, span), span), span)
}

fn Record.set(edit self, slot: PageGranule, slot_granules: Size, extent: Extent) {
  if slot_granules >= wide_granules {
    at = slot / wide_granules * 2
    @cells[at] = u64(extent.length)
    @cells[at + 1] = u64(extent.words)
    return
  }

  span = span_for(slot_granules)
  at = slot / cell_granules
  @cells[at] = with_field(@cells[at], shift_for(slot, span), span, pack(extent, span))
}

fn span_for(slot_granules: Size) -> Span {
  if slot_granules >= 4 { 4 } else if slot_granules >= 2 { 2 } else { 1 }
}

// A slot's bits are those of the aligned span that it starts in. No other slot starts there, as
// each is at least a span long.
fn shift_for(slot: PageGranule, span: Span) -> Size {
  ((slot % cell_granules) & ~(span - 1)) * granule_bits
}

fn mask_for(span: Span) -> u64 { (u64(1) << (span * granule_bits)) - 1 }

fn read_field(cell: u64, shift: Size, span: Span) -> Size { Int((cell >> shift) & mask_for(span)) }

fn with_field(cell: u64, shift: Size, span: Span, code: Size) -> u64 {
  (cell & ~(mask_for(span) << shift)) | (u64(code) << shift)
}

// Of each granule's bits, two are for the words and three for the length. That's too few in the
// smallest slot, so its 27 extents are numbered: one with no words, 9 with one and 17 with two.
fn pack(extent: Extent, span: Span) -> Size {
  if span > 1 { return (extent.length << (2 * span)) + extent.words }
  extent.length + if extent.words == 2 { 10 } else { extent.words }
}

fn unpack(code: Size, span: Span) -> Extent {
  if span > 1 {
    return Extent { length: code >> (2 * span), words: code & ((1 << (2 * span)) - 1) }
  }

  match code {
    0 => Extent { length: 0, words: 0 }
    1..=9 => Extent { length: code - 1, words: 1 }
    else => Extent { length: code - 10, words: 2 }
  }
}
