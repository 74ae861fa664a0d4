// These are several chunks long, and often leave a chunk with no links.
type Word = Int where 0 <= it < 400
type Example { size: Word, links: List<Word> }

fn Example.layout(self) -> Layout {
  Layout.new(@size, @links.filter(word => word < @size).map(word => Int(word)))
}

fn Example.kinds(self) -> List<Kind> {
  List.filled_by(@size, word => if @links.any(link => link == word) {
    Kind.link
  } else {
    Kind.plain
  })
}

test "each word has the kind that it was given" (example: Example) {
  layout = example.layout()
  kinds = example.kinds()
  for word in -1..=example.size { expect layout.get(word) == kinds.get(word) }
}

test "a layout's first words are equal to the layout of just those" (example: Example, cut: Word) {
  size = min(cut, example.size)
  expect example.layout().first_words(size) == Example { ..example, size }.layout()
}

test "the first difference is the one that a scan finds" (a: Example, more: Example) {
  b = Example { size: more.size, links: more.links.first_items(1) + a.links }
  same = a.kinds().common_prefix(b.kinds()).size
  expected: Int? = if same < min(a.size, b.size) { same } else { none }
  expect first_difference(a.layout(), b.layout()) == expected
  expect first_difference(b.layout(), a.layout()) == expected
  expect first_difference(a.layout(), b.layout(), agreed: each(same / 2, same)) == expected
}

test "elements repeat their kinds after a header" (header: Example, element: Example) {
  count = each(0, 1, 5)
  var kinds = header.kinds()
  for _ in 0..count { kinds += element.kinds() }

  links = element.links.filter(word => word < element.size).map(word => Int(word))
  layout = header.layout().followed_by(count, element.size, links)
  for word in -1..=kinds.size { expect layout.get(word) == kinds.get(word) }
}

test "two ranges agree just if a scan finds the same kinds" (a: Example, b: Example, cut: Word) {
  a_start = cut % (a.size + 1)
  b_start = cut % (b.size + 1)
  for count in 0..=min(a.size - a_start, b.size - b_start) {
    expect ranges_agree(a.layout(), a_start, b.layout(), b_start, count)
      == (a.kinds()[a_start..][..count] == b.kinds()[b_start..][..count])
  }
}

test "one extra link matters just if it's in the range, wherever the chunks divide that" {
  a_start = each(0, 1, 63, 64, 100)
  b_start = each(0, 2, 63, 128)
  count = each(1, 63, 64, 65, 128, 270)
  links = [1, 5, 62, 63, 64, 269]
  a = Layout.new(400, links.map(word => a_start + word))
  b_links = links.map(word => b_start + word)
  for extra in 0..400 {
    b = Layout.new(400, b_links + [extra])
    agree = b_links.has(extra) or not b_start <= extra < b_start + count
    expect ranges_agree(a, a_start, b, b_start, count) == agree
    expect ranges_agree(b, b_start, a, a_start, count) == agree
  }
}
