// The definitions that the claims in layoutheap.stet are written in. None of them is compiled.

part of layoutheap

spec fn Heap.kind_at(self, address: Address, word: Int) -> Kind? {
  group = try @registry.groups.get(Int(try @group_at(address)))
  group.layout.kind_of(word)
}

spec fn Heap.allows(self, address: Address, word: Int, kind: Kind) -> Bool {
  @is_live(address) and @kind_at(address, word) == kind
}

// Whether a word of some kind may have these bits. A word with no kind is padding.
spec fn can_hold(kind: Kind?, bits: u64) -> Bool {
  match kind {
    some(:plain) => true
    some(:link) => bits <= max_pages * page_granules
    none => bits == 0
  }
}

// How many more pages a type's group needs before it can hold one more object.
spec fn Heap.pages_needed(self, id: TypeId) -> Int {
  group = @group_of(id)
  if @slots.has_free_slot(group) { 0 } else { @registry.groups[group].size_class.run_pages }
}

// Whether every object but the one at an address is as it was, down to the padding in its slot.
spec fn changes_only(address: Address, before: Heap, after: Heap) -> Bool {
  every other: Address {
    if other != address {
      after.is_live(other) == before.is_live(other)
        and if before.is_live(other) {
          every at in other.first_word()..before.end_of(other) {
            after.words.get(at) == before.words.get(at)
          }
        }
    }
  }
}

// The first word after the slot at an address.
spec fn Heap.end_of(self, address: Address) -> Int {
  (@slots.end_of(address.slot) else 0) * granule_words
}

spec fn is_layout_of(description: TypeSpec, layout: Layout) -> Bool {
  8 * layout.size - 8 < description.size <= 8 * layout.size and every word in 0..layout.size {
    (layout.kind_of(word) == Kind.link) == description.links.has(word)
  }
}

spec fn Heap.first_member(self, id: TypeId) -> registry.Member {
  require Int(id) < @registry.types.size

  @registry.members[@registry.types[id].first_member]
}
