// The types that tests in more than one file register.

import layoutheap { ArraySpec, PartSpec, TypeSpec }

// 128 of any of these four fill a page. Only a node and a comment can share one.
pub const node = TypeSpec { name: "Node", size: 32, links: [0, 1] }
pub const comment = TypeSpec { name: "Comment", size: 24, links: [1, 0] }
pub const rectangle = TypeSpec { name: "Rectangle", size: 32 }
pub const origin = TypeSpec { ..node, name: "Origin", is_private: true }

// A point is compatible with a gamepad and with a rectangle, though those two differ at word 3.
pub const point = TypeSpec { name: "Point", size: 24 }
pub const gamepad = TypeSpec { name: "Gamepad", size: 32, links: [3] }

pub const bytes = ArraySpec { name: "Bytes", element: PartSpec { size: 1 }, max_length: 1000 }

pub const children = ArraySpec {
  name: "Children",
  header: PartSpec { size: 8 },
  element: PartSpec { size: 8, links: [0] },
  max_length: 1000,
}

pub fn bytes_up_to(max_length: Int) -> ArraySpec { ArraySpec { ..bytes, max_length } }
