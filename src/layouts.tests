// These are several chunks long, and often leave a chunk with no links.
type Word = Int where 0 <= it < 400
type Example { size: Word, links: List<Word> }

fn Example.layout(self) -> Layout {
  Layout.new(@size, @links.filter(word => word < @size).map(word => Int(word)))
}

fn Example.kinds(self) -> List<Kind> {
  List.filled_by(@size, word => if @links.any(link => link == word) {
    Kind.link
  } else {
    Kind.plain
  })
}

test "each word has the kind that it was given" (example: Example) {
  layout = example.layout()
  kinds = example.kinds()
  for word in -1..=example.size { expect layout.get(word) == kinds.get(word) }
}

test "a layout's first words are equal to the layout of just those" (example: Example, cut: Word) {
  size = min(cut, example.size)
  expect example.layout().first_words(size) == Example { ..example, size }.layout()
}

test "the first difference is the one that a scan finds" (a: Example, more: Example) {
  b = Example { size: more.size, links: more.links.first_items(1) + a.links }
  same = a.kinds().common_prefix(b.kinds()).size
  expected: Int? = if same < min(a.size, b.size) { same } else { none }
  expect first_difference(a.layout(), b.layout()) == expected
  expect first_difference(b.layout(), a.layout()) == expected
}

test "elements repeat their kinds after a header" (header: Example, element: Example) {
  count = each(0, 1, 5)
  var kinds = header.kinds()
  for _ in 0..count { kinds += element.kinds() }

  links = element.links.filter(word => word < element.size).map(word => Int(word))
  layout = header.layout().followed_by(count, element.size, links)
  for word in -1..=kinds.size { expect layout.get(word) == kinds.get(word) }
}

test "a range has a link just if a scan finds one" (example: Example, start: Word, end: Word) {
  expect example.layout().has_link_between(start, end)
    == example.links.any(word => start <= word < min(end, example.size))
}
