// The definitions that the claims in layouts.stet are written in. None of them is compiled.

part of layouts

pub spec fn Layout.is_link(self, word: Int) -> Bool {
  opaque

  @links.has(@repeat?.folded(word) else word)
}

// Whether a layout stores all of its links, and no others.
pub spec fn Layout.is_flat(self) -> Bool {
  opaque

  @repeat is none
}

// Whether a layout has just the links of a header, and then those of each element.
pub spec fn has_parts(
  layout: Layout,
  header: Layout,
  element_size: Int,
  element_links: [Int],
) -> Bool {
  element_size >= 1 and every word in 0..layout.size {
    layout.is_link(word)
      == if word < header.size {
        header.is_link(word)
      } else {
        element_links.has((word - header.size) % element_size)
      }
  }
}

pub spec fn Layout.kind_of(self, word: Int) -> Kind? {
  if not 0 <= word < @size { none } else if @is_link(word) { :link } else { :plain }
}

// Whether whole has every word of part, and gives each the same kind.
pub spec fn covers(whole: Layout, part: Layout) -> Bool {
  part.size <= whole.size
    and every word in 0..part.size { whole.is_link(word) == part.is_link(word) }
}

// Whether two layouts both have every word before `end`, and give each the same kind.
pub spec fn agree_before(a: Layout, b: Layout, end: Int) -> Bool {
  end <= min(a.size, b.size) and every word in 0..end { a.is_link(word) == b.is_link(word) }
}

// The first word that two layouts disagree about.
pub spec fn clash(a: Layout, b: Layout) -> Int? {
  opaque

  claim (result is none) == (covers(a, b) or covers(b, a))
  claim if result is some(word) {
    0 <= word < min(a.size, b.size)
      and a.is_link(word) != b.is_link(word)
      and every earlier in 0..word { a.is_link(earlier) == b.is_link(earlier) }
  }

  range_list(0, min(a.size, b.size)).find_where(word => a.is_link(word) != b.is_link(word))
}

// The word that's reached by going back as many whole periods as there are since the start.
spec fn Repeat.folded(self, word: Int) -> Int {
  claim if word < @start + @period { result == word } else { @start <= result < @start + @period }

  if word < @start { word } else { @start + (word - @start) % @period }
}

spec fn Repeat.describes(self, links: LinkSet) -> Bool {
  @begins_in(links) and @has_pattern_of(links)
}

// Whether the 64 words after the first period repeat it.
spec fn Repeat.begins_in(self, links: LinkSet) -> Bool {
  opaque

  every word in 0..@start + @period + 64 { links.has(word) == links.has(@folded(word)) }
}

// Whether each word from the start on has the kind of any bit that's whole periods away from it.
spec fn Repeat.has_pattern_of(self, links: LinkSet) -> Bool {
  opaque

  every word: Int {
    every bit in 0..64 {
      if word >= @start and word % @period == bit % @period {
        has_bit(@pattern, bit) == links.has(@folded(word))
      }
    }
  }
}
