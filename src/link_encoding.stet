// Turns a link into the bits of its word, and back.

part of layoutheap

// A link is stored as one more than its slot, so that a zeroed word is none.
fn encode_link(target: Address?) -> u64 {
  claim decode_link(result) == target
  claim (result == 0) == (target is none)

  if target is some(address) { u64(address.slot) + 1 } else { 0 }
}

fn decode_link(bits: u64) -> Address? {
  if bits == 0 { none } else { Address { slot: Int(bits - 1) } }
}
