// Lemmas on where a heap's objects are.

part of layoutheap

// Other objects have none of a slot's words, and none of the bits that record its extent.
proof fn others_keep_clear(heap: Heap, address: Address, group: GroupId) {
  require heap.slots.is_slot(address.slot), heap.group_at(address) == group

  spec slot_words = heap.registry.groups[group].size_class.slot_words
  claim heap.end_of(address) == address.first_word() + slot_words <= heap.words.size
  claim every other: Address {
    if other != address and heap.is_live(other) {
      heap.end_of(other) <= address.first_word() or heap.end_of(address) <= other.first_word()
    }
  }

  claim every other: Address {
    if other != address
        and heap.is_live(other)
        and other.slot / page_granules == address.slot / page_granules {
      heap.group_at(other) == group
        and (other.slot - address.slot).abs() >= slot_words / granule_words
    }
  }
}
