// The definitions that the claims in slots.stet are written in. None of them is compiled.

part of slots

spec fn Block.is_slot(self, bit: Int) -> Bool { has_bit(@free, bit) or has_bit(@live, bit) }

// Whether a slot, free or live, starts at a granule.
pub spec fn Slots.is_slot(self, slot: Granule) -> Bool {
  @blocks.get(slot / block_granules) is some(block) and block.is_slot(slot % block_granules)
}

// Where a slot that starts at a granule would end, or none if no group owns that granule.
pub spec fn Slots.end_of(self, slot: Granule) -> Int? {
  pool = try @pools.items.get(Int(try @owner(slot)))
  slot + pool.size_class.slot_words / granule_words
}

spec fn Slots.has_room(self, slot: Granule) -> Bool {
  end = @end_of(slot) else return false
  end <= @assigned_pages * page_granules
    and (every index, block in @blocks {
      if slot < index * block_granules < end { block.owner == @owner(slot) }
    })
    and every other: Granule {
      if slot < other < end { not @is_slot(other) }
    }
}

spec fn Slots.is_past_lower_slots(self, slot: Granule) -> Bool {
  every other: Granule {
    if other < slot and @is_slot(other) and @end_of(other) is some(end) { end <= slot }
  }
}

// Whether one of a group's slots starts at a granule, and has no object in it.
pub spec fn Slots.is_free(self, slot: Granule, group: GroupId) -> Bool {
  @owner(slot) == group and @is_slot(slot) and not @is_live(slot)
}

pub spec fn Slots.has_free_slot(self, group: GroupId) -> Bool {
  any slot: Granule { @is_free(slot, group) }
}

// How many of a group's slots have an object in them.
pub spec fn Slots.live_count(self, group: GroupId) -> Int {
  opaque

  claim 0 <= result <= @slot_count(group)

  range_list(0, @page_count * page_granules).count(slot => @owner(slot) == group and @is_live(slot))
}

pub spec fn Slots.live_total(self) -> Int {
  opaque

  claim result <= max_pages * page_granules

  range_list(0, @page_count * page_granules).count(slot => @is_live(slot))
}

// How many slots a group has, free or live.
pub spec fn Slots.slot_count(self, group: GroupId) -> Int {
  opaque

  range_list(0, @page_count * page_granules).count(slot => @owner(slot) == group and @is_slot(slot))
}

// Whether `top` and `next` lead down a group's stack, which has only blocks of its own that have a
// free slot, and has none twice.
spec fn is_sound_stack(pool: Pool, group: Int, blocks: [Block]) -> Bool {
  stack = pool.stack
  (stack.is_empty() or pool.top == stack[stack.size - 1]) and every depth, index in stack {
    blocks.get(Int(index)) is some(block)
      and Int(block.owner) == group
      and block.free != 0
      and (depth == 0 or block.next == stack[depth - 1])
      and every below in 0..depth { stack[below] != index }
  }
}

// Whether each slot still starts where it did.
pub spec fn keeps_slots(before: Slots, after: Slots) -> Bool {
  every slot: Granule {
    if before.is_slot(slot) { after.is_slot(slot) }
  }
}

// Whether each position that had an owner still has the same one.
pub spec fn keeps_owners(before: Slots, after: Slots) -> Bool {
  before.page_count == after.page_count and every slot: Granule {
    before.owner(slot) is none or after.owner(slot) == before.owner(slot)
  }
}
