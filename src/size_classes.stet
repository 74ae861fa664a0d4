// Rounds the sizes of objects up to a few sizes of slot, and decides how slots are cut from pages.

pub const word_bytes = 8
pub const page_words = 512
pub const page_bytes = page_words * word_bytes

// Every slot is a whole number of granules, so objects are aligned to 16 bytes.
pub const granule_words = 2
pub const page_granules = page_words / granule_words

// This is 4 TiB, which is as much as the 32-bit indexes in the slot records can reach.
pub const max_pages = 1 << 30

pub type PageCount = Int where 0 <= it <= max_pages
pub type WordCount = Int where 1 <= it <= max_pages * page_words

// A group takes memory one run of adjacent pages at a time, and cuts the run into equal slots.
pub type SizeClass {
  pub readonly slot_words: WordCount,
  pub readonly run_pages: PageCount,
  pub readonly run_slots: Size,
}
  claim @slot_words % granule_words == 0
  claim @run_slots * @slot_words <= @run_pages * page_words

  // The size of a slot settles the rest.
  claim @run_pages == run_pages_for(@slot_words)
  claim @run_slots == @run_pages * page_words / @slot_words

  // These limit the work of starting a run.
  claim 1 <= @run_slots <= page_granules
  claim @run_pages <= @slot_words.ceil_div(64)

// An array and a fixed type whose slots are of one size have the same class.
pub fn SizeClass.for_words(words: WordCount, is_array: Bool = false) -> SizeClass {
  claim words <= result.slot_words <= 2 * words
  claim result.slot_words == slot_size(words, is_array)

  slot_words = slot_words_for(words, is_array)
  run_pages = run_pages_for(slot_words)
  SizeClass { slot_words, run_pages, run_slots: run_pages * page_words / slot_words }
}

// Returns the size of the next smaller slot, or 0 if there's none. Every type with the same slot
// size as one of this many words is longer than that.
pub fn next_smaller_slot(words: WordCount, is_array: Bool = false) -> Size {
  claim result < words
  claim result == shared_words(words, is_array)

  slot_words_for(words, is_array) - step_for(words, is_array)
}

fn slot_words_for(words: WordCount, is_array: Bool) -> WordCount {
  claim never panics
  claim words <= result <= 2 * words and result % granule_words == 0
  claim result == slot_size(words, is_array)

  proof steps_double(words, max_pages * page_words, is_array)
  words.round_up(step_for(words, is_array))
}

// There are four sizes to each doubling, but they're at least a granule apart. A fixed type's are
// at most a page apart, which would give an array type too many groups.
fn step_for(words: WordCount, is_array: Bool) -> Size {
  claim granule_words <= result <= words + 1 and result % granule_words == 0
  claim result == slot_step(words, is_array)

  var step = granule_words
  while (is_array or step < page_words) and words > 8 * step {
    invariant step == slot_step(8 * step, is_array) and (step == 2 or words > 4 * step)
    decreases words - step

    step *= 2
  }

  proof steps_double(words, 8 * step, is_array)
  step
}

// Returns the shortest run that leaves at most an eighth of itself over. Longer runs would pack
// better, but every rare type would pay for one.
fn run_pages_for(slot_words: WordCount) -> PageCount {
  claim never panics
  claim slot_words.ceil_div(page_words) <= result <= slot_words.ceil_div(64)
  claim terminates
  claim packs_well(slot_words, result)
  claim every fewer in 1..result { not packs_well(slot_words, fewer) }

  var pages = slot_words.ceil_div(page_words)
  while (pages * page_words) % slot_words > pages * page_words / 8 {
    invariant pages == slot_words.ceil_div(page_words) or slot_words < 8 * page_words
    decreases 8 * slot_words - pages * page_words

    pages += 1
  }

  pages
}

// How far apart the sizes of slots are, around an object of this many words.
spec fn slot_step(words: Int, is_array: Bool) -> Int {
  decreases max(words, 0)

  claim result >= 2 and result % 2 == 0 and (result == 2 or 4 * result < words)
  claim words <= 8 * result or not is_array
  claim words <= 4096 or result >= if is_array { 1024 } else { 512 }

  match words {
    ..=16 => 2
    17..=32 => 4
    33..=64 => 8
    65..=128 => 16
    129..=256 => 32
    257..=512 => 64
    513..=1024 => 128
    1025..=2048 => 256
    2049..=4096 => 512
    else => if is_array { 2 * slot_step(words.ceil_div(2), is_array) } else { 512 }
  }
}

// The words in the slot for an object of this many.
pub spec fn slot_size(words: Int, is_array: Bool) -> Int {
  opaque

  claim words <= result < words + slot_step(words, is_array)

  words.ceil_div(slot_step(words, is_array)) * slot_step(words, is_array)
}

// Every type with the same slot size as one of this many words is longer than this.
pub spec fn shared_words(words: Int, is_array: Bool) -> Int {
  opaque

  claim result < words

  slot_size(words, is_array) - slot_step(words, is_array)
}

// An object has the same slot size as another just if it's too long for the next smaller one, and
// fits in that one.
pub proof fn sizes_that_share_a_slot(a: WordCount, b: WordCount, is_array: Bool) {
  claim (slot_size(a, is_array) == slot_size(b, is_array))
    == (shared_words(a, is_array) < b <= slot_size(a, is_array))
  claim if slot_size(a, is_array) == slot_size(b, is_array) {
    shared_words(a, is_array) == shared_words(b, is_array)
  }

  steps_double(a, b, is_array)
}

proof fn steps_double(a: Int, b: Int, is_array: Bool) {
  decreases max(a, 0)

  spec a_step = slot_step(a, is_array)
  spec b_step = slot_step(b, is_array)
  claim a_step == b_step or 2 * min(a_step, b_step) <= max(a_step, b_step)

  if a > 4096 and b > 4096 { steps_double(a.ceil_div(2), b.ceil_div(2), is_array) }
}

// Whether cutting some pages into slots leaves at most an eighth of them over.
spec fn packs_well(slot_words: Int, pages: Int) -> Bool {
  slot_words >= 1 and 8 * (pages * page_words % slot_words) <= pages * page_words
}

// Whether a run of some size of slot has more than so many pages. It doesn't call `run_pages_for`,
// since a caller's release won't assume that such a call returns.
pub spec fn is_run_over(slot_words: Int, pages: Int) -> Bool {
  opaque

  every run in 1..=pages { not packs_well(slot_words, run) }
}

pub proof fn runs_are_shortest(class: SizeClass, pages: Size) {
  claim is_run_over(class.slot_words, pages) == (class.run_pages > pages)
}

// Whether some pages make a whole number of runs, which have that many slots.
pub spec fn SizeClass.cuts(self, pages: Int, slots: Int) -> Bool {
  opaque

  claim if pages == 0 { result == (slots == 0) }

  pages % @run_pages == 0 and slots == pages / @run_pages * @run_slots
}

pub proof fn one_more_run(class: SizeClass, pages: Size, slots: Int) {
  require class.cuts(pages, slots)

  claim class.cuts(pages + class.run_pages, slots + class.run_slots)
}
