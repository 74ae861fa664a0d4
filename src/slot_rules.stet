// The definitions that the claims in slots.stet are written in. None of them is compiled.

part of slots

spec fn Block.is_slot(self, bit: Int) -> Bool { has_bit(@free, bit) or has_bit(@live, bit) }

// Whether a slot, free or live, starts at a granule.
pub spec fn Slots.is_slot(self, slot: Granule) -> Bool {
  @blocks.get(slot / block_granules) is some(block) and block.is_slot(slot % block_granules)
}

// Where a slot that starts at a granule would end, or none if no group owns that granule.
pub spec fn Slots.end_of(self, slot: Granule) -> Int? {
  pool = try @pools.items.get(Int(try @owner(slot)))
  slot + pool.size_class.slot_words / granule_words
}

spec fn Slots.has_room(self, slot: Granule) -> Bool {
  end = @end_of(slot) else return false
  end <= @assigned_pages * page_granules
    and (every page, owner in @owners {
      if slot < page * page_granules < end { owner == @owner(slot) }
    })
    and every other: Granule {
      if slot < other < end { not @is_slot(other) }
    }
}

spec fn Slots.is_past_lower_slots(self, slot: Granule) -> Bool {
  every other: Granule {
    if other < slot and @is_slot(other) and @end_of(other) is some(end) { end <= slot }
  }
}

// Whether each slot still starts where it did.
pub spec fn keeps_slots(before: Slots, after: Slots) -> Bool {
  every slot: Granule {
    if before.is_slot(slot) { after.is_slot(slot) }
  }
}

// Whether each stack leads only to blocks of its own group that have a free slot, and to none
// twice.
spec fn has_sound_stacks(blocks: [Block], owners: [GroupId?], pools: [Pool]) -> Bool {
  (every group, pool in pools {
    if pool.top is some(top) {
      has_free_slot(blocks, top)
        and block_owner(owners, top) is some(owner)
        and Int(owner) == group
        and every block in blocks { block.free == 0 or block.next != top }
    }
  })
    and every index, block in blocks {
      if block.free != 0 and block.next is some(next) {
        has_free_slot(blocks, next)
          and block_owner(owners, next) == block_owner(owners, index)
          and every other in 0..index { blocks[other].free == 0 or blocks[other].next != next }
      }
    }
}

spec fn has_free_slot(blocks: [Block], index: Int) -> Bool {
  0 <= index < blocks.size and blocks[index].free != 0
}

spec fn block_owner(owners: [GroupId?], index: Int) -> GroupId? {
  try owners.get(index / page_blocks)
}

// Whether each page that had an owner still has the same one.
pub spec fn keeps_owners(before: [GroupId?], after: [GroupId?]) -> Bool {
  before.size == after.size
    and every page, owner in before { owner is none or after[page] == owner }
}
