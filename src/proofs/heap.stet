// Lemmas on where a heap's objects are.

part of layoutheap

// Other objects have none of a slot's words, and none of the bits that record its extent.
proof fn others_keep_clear(heap: Heap, address: Address, group: GroupId) {
  require heap.slots.is_slot(address.slot), heap.group_at(address) == group

  spec slot_words = heap.registry.groups[group].size_class.slot_words
  claim heap.end_of(address) == address.first_word() + slot_words <= heap.words.size
  claim every other: Address {
    if other != address and heap.is_live(other) {
      heap.end_of(other) <= address.first_word() or heap.end_of(address) <= other.first_word()
    }
  }

  claim every other: Address {
    if other != address
        and heap.is_live(other)
        and other.slot / page_granules == address.slot / page_granules {
      heap.group_at(other) == group
        and (other.slot - address.slot).abs() >= slot_words / granule_words
    }
  }
}

// A word of memory can be reached through only one address, so it has only that address's kind.
pub proof fn addresses_share_no_word(heap: Heap, a: Address, a_word: Int, b: Address, b_word: Int) {
  require heap.slots.is_slot(a.slot), heap.kind_at(a, a_word) is not none
  require heap.slots.is_slot(b.slot), heap.kind_at(b, b_word) is not none

  claim a == b or a.first_word() + a_word != b.first_word() + b_word
}

// No word of a private type's slot is on the same page as a word of another type's.
pub proof fn private_types_share_no_page(
  heap: Heap,
  secret: TypeId,
  a: Address,
  other: TypeId,
  b: Address,
) {
  require Int(secret) < heap.registry.types.size, heap.first_member(secret).is_private
  require Int(other) < heap.registry.types.size, other != secret
  require heap.slots.is_slot(a.slot),
    heap.group_at(a) is some(a_group) and heap.registry.has_group(secret, a_group)
  require heap.slots.is_slot(b.slot),
    heap.group_at(b) is some(b_group) and heap.registry.has_group(other, b_group)

  claim every a_word in a.first_word()..heap.end_of(a) {
    every b_word in b.first_word()..heap.end_of(b) { a_word / 512 != b_word / 512 }
  }
}
