# Reviews

## 2027-01-08, of b81a90c
One bug was found. No call gave a wrong answer.

### Bug: a program that uses arrays can't be released
In a new project, run `stet add PATH engine/layoutheap` as README.md says, save this as src/main.stet, and run `stet release`.

```stet
import engine/layoutheap { ArraySpec, Heap, PartSpec }

fn main() {
  var heap = Heap.new(pages: 256)
  element = PartSpec { size: 1 }
  bytes = heap.register_array(ArraySpec { name: "Bytes", element, max_length: 1000 })
  text = heap.allocate_array(bytes, 5)
  Console.print("{heap.length_at(text)}")
}
```

**The right answer** is a release that prints 5. SPEC.md asks for a package that other programs import, and `stet release` is how they ship. This one makes only documented calls, and has no claims of its own.

**What happened,** with stet 20270105-b000e3838: it exits with 1, and releases nothing.

```text
deps/engine.layoutheap/layoutheap.stet:659: not proved: the step on src/shapes.stet:120 isn't proved. The search reached its limit at src/shapes.stet:120.
...
The release wasn't built.
release: FAILED: the claim at deps/engine.layoutheap/layoutheap.stet:659 isn't proved.
```

It failed every time, in three projects, and calling `register_array` is enough. `--no-tests` doesn't help, and nor does copying in this package's proofs/ and running `stet prove deps`, though that proves all 477 claims. `stet build` works, and its program prints 5. README.md's first example, which has no array, does release, even with `copy_words` added.

### What was tried
- 4.8 million random commands on 2,000 heaps of 1 to 3,000 pages, through a built program that imports the package. Every address, word, refusal and report matched a separate model. They had stale addresses, overlapping copies, copies between types, resizing as another type, ties in the report, the edges of slot sizes, and numbers from -2^63 to 2^63 - 1.
- Shifting and moving an array of 5 GiB, a link to an object 11 GiB into a heap, and a printed report of 200,000 types.
- Names that are empty, or have newlines, escapes or wide characters.
- Forging an address and copying a heap, which don't compile, and made-up ids, which behave as README.md says.
- README.md's insertion, at the front, middle and end of a list. Shifts of 1,000 and a million words, in 12 layouts, were at least 26 times as fast as by reads and writes.

### For the owner to decide
Each of these was seen, and follows README.md or NOTES.md, but could hurt a user.
1. **A generous greatest length is costly for a list of links.** Registering one list type of up to 2^27 links took 1 s and 560 MB at its peak, with nothing allocated. With 2^29 - 1 it took 3.6 s and 1.9 GB. A thousand private list types of up to a million links took 1.7 GB. The report counts none of it.
2. **Pushing and popping at the edge of a slot size moves the whole array each time.** For a list with a header of one word, 10,000 resizes between 917,503 and 917,504 links took 8.3 s. One link shorter, they took 0.01 s. A script that chooses lengths could stall an engine.
3. **Cut bytes survive, and a copy carries them out of a private array.** Fill a private string of 8 bytes, resize it to 1, and copy its word to a public string of length 1. All 8 bytes can be read there.
4. **Resizing as another type of the group can silently lose data.** A string of 16 bytes had 42 in word 1. Resized to 1 as a type with a header of 8 bytes and an element of 16 that starts with a link, it moved, and word 1 became none.
5. **A fixed object can be used past its own size.** Word 3 of a 24-byte object is refused until a compatible 32-byte type is registered, and is accepted from then on.
6. **Shrinking can run out of memory.** In a heap of one page, a string of 1,000 bytes can't be resized to 10.
7. **A copy between a link and plain data is refused,** though its ticket lists no such refusal. That's the open question in NOTES.md, and SPEC.md supports refusing.

These were seen too, and the owner has already settled them:
- A stale address reads and frees the next object in its slot, even if the type is private.
- One heap's address reads another heap's private object.
- `Heap.new` stops the program if the system won't reserve the memory.
- Separation can use up the memory while the report gives its cost as 0 KiB.

## 2027-01-08, a second review, of 58a5140
This one looked where the first didn't. It found one minor bug, and no wrong answer. The code hasn't changed since the first, so that review's bug is still open.

### Bug: registering an array type can take time for each type before it
Add the package to a new project, save this as src/main.stet, and run `stet build && tmp/main`. Each type has the links of the one before it, and one more.

```stet
import engine/layoutheap { ArraySpec, Heap, PartSpec }

fn main() {
  var heap = Heap.new(pages: 8192)
  for count in 1..=8000 {
    links = List.filled_by(count, n => (7 << 19) + 64 * n)
    element = PartSpec { size: 32 << 20, links }
    start = Clock.monotonic()
    _ = heap.register_array(ArraySpec { name: "Table", element, max_length: 1 })
    if count % 1000 == 0 { Console.print("type {count}: {Clock.monotonic() - start}") }
  }
}
```

**The right answer** is about the same time in any order. Rule 10 in NOTES.md says that registering takes time for a type's links, and not for each type before it. With `reverse 1..=8000`, the same types take 0.34 s in all, and the one with 8,000 links takes 0.2 ms.

**What happened:** they took 206 s, and the one with 8,000 links took 78 ms.

It's minor because an engine is unlikely to have types like these. Smaller ones show it less: an element of 1 MiB that's all links took 0.7 ms alone, and 8 ms after 2,000 types that lack its last 2,000 to 1 links. As fixed types, those stayed under 2 ms.

### What was tried
- Registering 100,000 types that differ only in the middle of 1 MiB, and 5,000 arrays with different headers and elements. Each set took under a second.
- 500,000 random calls in a plain build, and with `--dev`, `--min` and `--no-avx512`. All four gave the same answers and reports, and valgrind found nothing. JavaScript and Wasm builds compile, but weren't run.
- Fifty tasks sharing one heap, with a million objects between them. Each started zeroed and kept its data, and the report's counts were right.
- 500 heaps of up to 1 GiB at once, which took 19 MB, and 10,000 made and dropped in turn, which leaked nothing.
- Filling heaps of 100,000 pages with fixed objects and with arrays. They took the memory that README.md gives, and the three benchmarks are close to its figures.
- Shifting 30, 100 and 100 million words both ways, with no links, some and all. A copy was at least 12 times as fast as reads and writes.
- A printed report with one row of 20,000 types among 5,000 short rows, and the text of failures in a program that imports the package.
- `stet release` of the package itself, and of a caller that uses the array calls on a fixed type. Both pass.

### For the owner to decide
Each of these was seen, and none breaks a documented rule, but it could hurt a user.
1. **A type that's never allocated can double the memory, and the report doesn't put it down to rare types.** Register Gamepad (32 bytes, a link at word 3), and then Point (24 bytes) and Rect (32 bytes), which have no links. Allocate and free 128,000 Rects, and then as many Points. Point has joined Gamepad, so groups hold 8,000 KiB, and the cost is 4,000 KiB, with 0 KiB "due to rare types". With Gamepad registered last, or not at all, they hold 4,000 KiB and cost nothing. In a heap of 1,500 pages, the first order runs out of memory and the second doesn't.
2. **Resizing in place as another type leaves a length in that type's units.** Floats has elements of 8 bytes, Bytes has elements of 1, and both allow 1,024. Resize 128 Floats to 1,000 as Bytes, and `length_at` gives 1,000, though only 125 words are there. Freeing it under `group_for(floats, length_at(address))` is then `wrong_group`.
3. **An empty array can take a large slot.** With no header and an element of 64 KiB, an array of length 0 holds 64 KiB.
4. **A caller that says `must not panic` can't be released,** even if it only makes a heap and registers one fixed type. `stet release` can't prove that the new heap has fewer than 2^32 types, and says that `register` may panic. README.md's "Panics" could lead a user to expect otherwise.
