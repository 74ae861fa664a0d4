// These are several chunks long, and often leave a chunk with no links.
type Word = Int where 0 <= it < 400
type Example { size: Word, links: List<Word> }

// A heap refuses an element with no bytes.
type Element = Example where it.size >= 1

fn Example.layout(self) -> Layout {
  Layout.new(@size, @links.filter(word => word < @size).map(word => Int(word)))
}

fn Example.kinds(self) -> List<Kind> {
  List.filled_by(@size, word => if @links.any(link => link == word) {
    Kind.link
  } else {
    Kind.plain
  })
}

test "each word has the kind that it was given" (example: Example) {
  layout = example.layout()
  kinds = example.kinds()
  for word in -1..=example.size { expect layout.get(word) == kinds.get(word) }
}

test "a layout's first words are equal to the layout of just those" (example: Example, cut: Word) {
  size = min(cut, example.size)
  expect example.layout().first_words(size) == Example { ..example, size }.layout()
}

test "the first difference is the one that a scan finds" (a: Example, more: Example) {
  b = Example { size: more.size, links: more.links.first_items(1) + a.links }
  same = a.kinds().common_prefix(b.kinds()).size
  expected: Int? = if same < min(a.size, b.size) { same } else { none }
  expect first_difference(a.layout(), b.layout()) == expected
  expect first_difference(b.layout(), a.layout()) == expected
  expect first_difference(a.layout(), b.layout(), agreed: each(same / 2, same)) == expected
}

test "elements repeat their kinds after a header" (header: Example, element: Element) {
  count = each(0, 1, 5)
  var kinds = header.kinds()
  for _ in 0..count { kinds += element.kinds() }

  links = element.links.filter(word => word < element.size).map(word => Int(word))
  layout = header.layout().followed_by(count, element.size, links)
  for word in -1..=kinds.size { expect layout.get(word) == kinds.get(word) }
}

// Returns at least 1,000 words, which repeat a period of some kinds once the header is over.
fn repeating(is_link: [Bool], header_size: Int, period: Int) -> Layout {
  header_links = List.filled_by(header_size, word => word).filter(word => is_link[word])
  links = List.filled_by(period, word => word).filter(word => is_link[header_size + word])
  Layout.new(header_size, header_links).followed_by(1 + 1000 / period, period, links)
}

test "short elements repeat their kinds, wherever they start and however the layout is cut" {
  header_size = each(0, 1, 63, 64, 70)
  period = each(1..=66)
  is_link = List.filled_by(200, word => word * word % 7 < 2)
  for size in [64, header_size + period + 64, header_size + period + 65, 1000] {
    layout = repeating(is_link, header_size, period).first_words(size)
    var expected = copy is_link[..header_size + period]
    while expected.size < size { expected.push(expected[expected.size - period]) }
    for word in 0..size { expect (layout.get(word) == :link) == expected[word] }
  }
}

// A Fibonacci word's starts agree for as long as any two periods can without agreeing for good.
test "two periods can first differ just before their sum" {
  var is_link: List<Bool> = [false, true], shorter = 1
  while is_link.size < 610 {
    (is_link, shorter) = (is_link + is_link[..shorter], is_link.size)
  }

  (short, long) = each((3, 5), (34, 55), (89, 144), (233, 377))
  (a, b) = (repeating(is_link, 0, short), repeating(is_link, 0, long))
  expect first_difference(a, b) == short + long - 2 and first_difference(b, a) == short + long - 2
  expect ranges_agree(a, short, b, long, short + long - 2)
  expect not ranges_agree(a, short, b, long, short + long - 1)
}

test "a long header can stray from another layout's elements at any word" {
  period = each(1, 3, 64, 150)
  var is_link = List.filled_by(600, word => word % period == period - 1)
  regular = repeating(is_link, 0, period)
  expect first_difference(regular, repeating(is_link, 400, period)) is none

  for word in 0..400 + period {
    is_link[word] = not is_link[word]
    strayed = repeating(is_link, 400, period)
    expect first_difference(regular, strayed) == word
    expect first_difference(strayed, regular, agreed: word / 2) == word
    expect not ranges_agree(regular, period, strayed, 0, 800)
    is_link[word] = not is_link[word]
  }
}

test "two ranges agree just if a scan finds the same kinds" (a: Example, b: Example, cut: Word) {
  a_start = cut % (a.size + 1)
  b_start = cut % (b.size + 1)
  for count in 0..=min(a.size - a_start, b.size - b_start) {
    expect ranges_agree(a.layout(), a_start, b.layout(), b_start, count)
      == (a.kinds()[a_start..][..count] == b.kinds()[b_start..][..count])
  }
}

test "one extra link matters just if it's in the range, wherever the chunks divide that" {
  a_start = each(0, 1, 63, 64, 100)
  b_start = each(0, 2, 63, 128)
  count = each(1, 63, 64, 65, 128, 270)
  links = [1, 5, 62, 63, 64, 269]
  a = Layout.new(400, links.map(word => a_start + word))
  b_links = links.map(word => b_start + word)
  for extra in 0..400 {
    b = Layout.new(400, b_links + [extra])
    agree = b_links.has(extra) or not b_start <= extra < b_start + count
    expect ranges_agree(a, a_start, b, b_start, count) == agree
    expect ranges_agree(b, b_start, a, a_start, count) == agree
  }
}
