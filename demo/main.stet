// A toy browser engine that uses the package. It survives a use after free, loads a page, and then
// prints what separation has cost.

import layoutheap { Address, Heap, TypeId, TypeSpec }

// The words of a node.
const parent = 0
const previous_sibling = 1

type Types {
  element: TypeId,
  text: TypeId,
  script_buffer: TypeId,
  parser_token: TypeId,
  origin: TypeId,
  gamepad: TypeId,
}

fn register_types(edit heap: Heap) -> Types {
  Types {
    element: heap.register(TypeSpec {
      name: "Element",
      size: 64,
      links: [parent, previous_sibling],
    }),
    text: heap.register(TypeSpec { name: "Text", size: 56, links: [parent, previous_sibling] }),
    script_buffer: heap.register(TypeSpec { name: "ScriptBuffer", size: 64 }),
    parser_token: heap.register(TypeSpec { name: "ParserToken", size: 64, links: [7] }),
    origin: heap.register(TypeSpec { name: "SecurityOrigin", size: 64, is_private: true }),
    gamepad: heap.register(TypeSpec { name: "Gamepad", size: 60, links: [2] }),
  }
}

// An attacker frees an element that's still referred to, and fills buffers of the same size with a
// forged link, in the hope that one of them lands in its slot.
fn attack(edit heap: Heap, types: Types) {
  dangling = heap.allocate(types.element)
  heap.free(dangling, heap.group_of(types.element))
  for _ in 0..1000 {
    buffer = heap.allocate(types.script_buffer)
    heap.write_data(buffer, parent, 0x4141_4141)
  }

  _ = heap.read_link(dangling, parent) catch e { Console.print("After 1,000 buffers: {e}") }

  // Only a compatible type can have the slot, and then the word is still a link.
  text = heap.allocate(types.text)
  Console.print("A Text takes the slot: {text == dangling}")
  Console.print("The stale parent link is none: {heap.read_link(dangling, parent) is none}")
  heap.free(dangling, heap.group_of(types.script_buffer)) catch e {
    Console.print("Freeing it as a buffer: {e}")
  }
}

fn load_page(edit heap: Heap, types: Types) {
  _ = heap.allocate(types.origin)
  for _ in 0..2 { _ = heap.allocate(types.gamepad) }

  tokens = List.filled_by(300, _ => heap.allocate(types.parser_token))
  for token in tokens { heap.free(token, heap.group_of(types.parser_token)) }

  var previous: Address? = none
  for _ in 0..2500 {
    paragraph = heap.allocate(types.element)
    heap.write_link(paragraph, previous_sibling, previous)
    text = heap.allocate(types.text)
    heap.write_link(text, parent, paragraph)
    previous = paragraph
  }
}

fn main() {
  var heap = Heap.new(pages: 256)
  types = register_types(edit heap)
  attack(edit heap, types)
  load_page(edit heap, types)
  Console.print("\n{heap.report()}")
}
