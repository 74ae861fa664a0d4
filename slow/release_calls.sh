#!/bin/sh
set -e

# Checks that a program can be released whichever calls it makes. Its calls decide which claims its
# release proves, and which of them a proof may use, so this tries them together and then apart.
# `--fresh` keeps one release from using another's proofs. Run this from the package's folder.
. test/helpers/caller.sh

cat > src/main.stet <<'END'
import engine/layoutheap { ArraySpec, Heap, PartSpec, TypeSpec }

fn main() {
  var heap = Heap.new(pages: 256)
  node = heap.register(TypeSpec { name: "Node", size: 32, links: [0, 1] })
  children = heap.register_array(ArraySpec {
    name: "Children",
    header: PartSpec { size: 8 },
    element: PartSpec { size: 8, links: [0] },
    max_length: 1000,
  })

  a = heap.allocate(node)
  b = heap.allocate(node)
  var list = heap.allocate_array(children, 1)
  heap.write_link(list, 1, a)
  heap.write_data(list, 0, 7)
  list = heap.resize(list, children, 2)
  heap.copy_words(list, 1, list, 2, 1)
  heap.write_link(list, 1, b)
  Console.print("{heap.read_data(list, 0)} {heap.length_at(list)}")
  Console.print("{heap.read_link(list, 1) == b} {heap.read_link(list, 2) == a}")

  group = heap.group_for(children, 2)
  Console.print("{heap.group_at(list) == group} {heap.group_at(a) == heap.group_of(node)}")
  heap.free(list, group)
  Console.print("{heap.is_live(list)}")
  Console.print("{heap.report()}")
}
END

stet release --fresh
stet build src/main.stet -o plain
out/main > released
./plain | diff - released
head -n 5 released | tr -s ' ' > actual
diff - actual <<'END'
7 2
true true
true true
false
Held by groups 12 KiB
END

fixed='heap.register(layoutheap.TypeSpec { name: "Node", size: 32, links: [1] })'
array='heap.register_array(layoutheap.ArraySpec {
    name: "Children",
    header: layoutheap.PartSpec { size: 16, links: [1] },
    element: layoutheap.PartSpec { size: 8, links: [0] },
    max_length: 1000,
  })'

# Each row has what a program prints, its statements, and the value that it prints.
for register in "$fixed" "$array"; do
  while IFS='|' read -r expected statements value; do
    echo "Releasing: $statements; $value"
    expect_release_prints "$expected" --fresh <<END
import engine/layoutheap

fn main() {
  var heap = layoutheap.Heap.new(pages: 256)
  id = $register
  $statements
  Console.print("{$value}")
}
END
  done <<'END'
0||Int(id)
0||Int(heap.group_of(id))
0||Int(heap.group_for(id, 0))
0||heap.report().cost_bytes() + heap.report().rare_cost_bytes() + heap.report().spare_bytes()
0|a = heap.allocate(id)|a.offset()
0|a = heap.allocate_array(id, 0)|heap.length_at(a)
true|a = heap.allocate(id); b = heap.resize(a, id, 0)|heap.group_at(a) == heap.group_at(b)
false|a = heap.allocate(id); heap.free(a, heap.group_of(id))|heap.is_live(a)
7|a = heap.allocate(id); heap.write_data(a, 0, 7)|heap.read_data(a, 0)
true|a = heap.allocate(id); heap.write_link(a, 1, a)|heap.read_link(a, 1) == a
0|a = heap.allocate(id); heap.copy_words(a, 0, a, 0, 2)|a.offset()
END
done
