// Registers families of similar types, and times each type both among the others and as a private
// type, which isn't compared with them. It exits with 1 if some family is much slower together,
// which test/crowding.sh relies on.

import layoutheap { ArraySpec, Heap, PartSpec }

const type_count = 3000
const most_slowdown = 10

// Types of this size can have any kinds from this word on, and still have one size of slot.
const part_bytes = 32 << 20
const first_link = 7 << 19

type Holder = header | element

// With `decoys`, each type comes after one that has all but its last link, and leads nowhere.
type Order = rising | falling | scattered | decoys

// The types of a family have the first few of one long row of links.
fn links_for(order: Order, at: Int) -> List<Int> {
  count = match order {
    :rising => 1 + at
    :falling => type_count - at
    :scattered => 1 + at * 1237 % type_count
    :decoys => 1 + at / 2 * 2
  }

  var links = List.filled_by(count, link => first_link + 64 * link)
  if order is :decoys and at % 2 == 0 { links[count - 1] += 1 }
  links
}

fn time_to_register(edit heap: Heap, holder: Holder, links: [Int], is_private: Bool) -> Duration {
  part = PartSpec { size: part_bytes, links }
  description = match holder {
    :header => ArraySpec {
      name: "Table",
      header: PartSpec { ..part, size: part_bytes - 800 },
      element: PartSpec { size: 8, links: [0] },
      max_length: 100,
      is_private,
    }
    :element => ArraySpec { name: "Table", element: part, max_length: 1, is_private }
  }

  start = Clock.monotonic()
  _ = heap.register_array(description)
  Clock.monotonic() - start
}

fn main() -> u8 {
  var is_slow = false
  for holder in Holder.all {
    for order in Order.all {
      var crowded = Heap.new(pages: 8192), separate = Heap.new(pages: 8192)
      var together = 0s, apart = 0s
      for at in 0..type_count {
        links = links_for(order, at)
        apart += time_to_register(edit separate, holder, links, is_private: true)
        together += time_to_register(edit crowded, holder, links, is_private: false)
      }

      Console.print("{holder.name}, {order.name}: {together} together, {apart} apart")
      if together > apart * most_slowdown { is_slow = true }
    }
  }

  if is_slow { 1 } else { 0 }
}
