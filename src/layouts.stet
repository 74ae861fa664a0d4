// Says which words of an object hold links, and when two objects can take turns in one slot.

pub type Kind = link | plain

// The kind of each word of an object, in order.
pub type Layout = List<Kind>

// Two layouts are compatible if no word is a link in one and plain data in the other. Their lengths
// may differ, since the shorter has no use for the words past its end.
pub fn are_compatible(a: [Kind], b: [Kind]) -> Bool {
  claim result == (covers(a, b) or covers(b, a))

  for word in 0..min(a.size, b.size) {
    if a[word] != b[word] { return false }
  }

  true
}

// Whether whole has every word of part, and gives each the same kind.
pub spec fn covers(whole: [Kind], part: [Kind]) -> Bool {
  part.size <= whole.size and every word in 0..part.size { whole[word] == part[word] }
}

expect are_compatible([:link, :plain], [:link, :plain])
expect are_compatible([:link], [:link, :plain]) and are_compatible([:link, :link], [:link])
expect not are_compatible([:link, :plain], [:link, :link])
expect not are_compatible([:plain], [:link, :plain])
