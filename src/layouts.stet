// Says which words of an object hold links, and when two objects can take turns in one slot.

pub type Kind = link | plain

// The kind of each word of an object, in order.
pub type Layout = List<Kind>

// Returns the first word that's a link in one layout and plain data in the other. If there's none,
// they're compatible. Their lengths may differ, since the shorter has no use for the words past its
// end.
pub fn first_difference(a: [Kind], b: [Kind]) -> Size? {
  claim result == clash(a, b)

  for word in 0..min(a.size, b.size) {
    if a[word] != b[word] { return word }
  }

  none
}

// The first word that two layouts disagree about.
pub spec fn clash(a: [Kind], b: [Kind]) -> Int? {
  opaque

  claim (result is none) == (covers(a, b) or covers(b, a))

  range_list(0, min(a.size, b.size)).find_where(word => a.get(word) != b.get(word))
}

pub proof fn growing_keeps_a_clash(a: [Kind], b: [Kind], longer_a: [Kind], longer_b: [Kind]) {
  claim if covers(longer_a, a) and covers(longer_b, b) and clash(a, b) is some(word) {
    clash(longer_a, longer_b) == word
  }
}

// Whether whole has every word of part, and gives each the same kind.
pub spec fn covers(whole: [Kind], part: [Kind]) -> Bool {
  part.size <= whole.size and every word in 0..part.size { whole[word] == part[word] }
}

expect first_difference([:link, :plain], [:link, :plain]) is none
expect first_difference([:link], [:link, :plain]) is none
expect first_difference([:link, :link], [:link]) is none
expect first_difference([:link, :plain], [:link, :link]) == 1
expect first_difference([:plain], [:link, :plain]) == 0
