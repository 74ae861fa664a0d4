// Records which group owns each page, and which of its slots are free.
//
// This module deals only in positions, and never sees an object's words. That's why nothing written
// through a stale reference can steer a later allocation.

part slot_rules, proofs/slots

import masks
import ./registry { GroupId }
import ./size_classes { PageCount, SizeClass, granule_words, max_pages, page_granules }

// A block is as many granules as a u64 has bits.
const block_granules = 64
const page_blocks = page_granules / block_granules

// A position in the heap, counted in granules. A slot is known by the one that it starts at.
pub type Granule = Int where 0 <= it < max_pages * page_granules

type Bit = Int where 0 <= it < block_granules

// Each mask has a bit for each granule of the block, which is set if such a slot starts there. The
// owner is repeated in each block of a page, so that any call finds all it needs in one record.
type Block { free: u64 = 0, live: u64 = 0, next: u32 = 0, owner: GroupId }
  claim (@free & @live) == 0

// The slots of one group. Just those of its blocks that have a free slot are on a stack, linked by
// `next`. A block leaves it as soon as it's full, so allocation never has to search.
//
// Nothing marks the bottom of the stack. Below it is whatever was on top when it was last empty,
// which is a block that's full again by the time it's reached, or else another group's.
pub type Pool {
  pub readonly size_class: SizeClass,
  pub readonly pages: Size = 0,
  top: u32 = 0,
  // The blocks on the stack, from the bottom up.
  stack: ProofOnly<List<u32>> = proof_only([]),
}

pub type Slots {
  pub readonly page_count: PageCount,
  pub readonly assigned_pages: PageCount = 0,
  pub readonly pools: SideTable<GroupId, Pool> = SideTable.new(),
  // This has the capacity for every page.
  blocks: List<Block>,
}
  claim @assigned_pages <= @page_count and @blocks.size == @assigned_pages * page_blocks

  // A page belongs to one group.
  claim every index, block in @blocks { block.owner == @blocks[index - index % page_blocks].owner }

  // A group's count of its pages is right.
  claim @pools.items.sum(pool => pool.pages) == @assigned_pages
  claim every group, pool in @pools.items {
    @blocks.count(block => Int(block.owner) == group) == pool.pages * page_blocks
  }

  // Every slot lies wholly on its group's pages, and ends before the next one starts.
  claim every slot: Granule {
    if @is_slot(slot) { @has_room(slot) }
  }

  // Each group's stack has just those of its blocks that have a free slot, so none is stranded.
  claim every group, pool in @pools.items { is_sound_stack(pool, group, @blocks) }
  claim every index, block in @blocks {
    Int(block.owner) < @pools.items.size
      and (block.free == 0 or @pools.items[Int(block.owner)].stack.has(u32(index)))
  }

pub fn Slots.new(pages: PageCount) -> Slots {
  var blocks = List<Block>()
  blocks.reserve_exact(pages * page_blocks)
  Slots { page_count: pages, blocks }
}

// Groups have to be added in the order of their ids.
pub fn Slots.add_group(edit self, size_class: SizeClass) {
  claim @live_total() == (old self).live_total()
  claim every group: GroupId {
    @live_count(group) == (old self).live_count(group)
      and @slot_count(group) == (old self).slot_count(group)
      and (Int(group) < old @pools.items.size or @slot_count(group) == 0)
  }

  @pools.push(Pool { size_class })
}

pub fn Slots.owner(self, slot: Granule) -> GroupId? { @blocks.get(slot / block_granules)?.owner }

pub fn Slots.is_live(self, slot: Granule) -> Bool {
  claim if result { @is_slot(slot) }

  @blocks.get(slot / block_granules) is some(block) and block.is_live(slot % block_granules)
}

// Starts loading a slot's record into the cache.
pub fn Slots.prefetch(self, slot: Granule) { @blocks.prefetch(slot / block_granules) }

// Returns the group of the object at a slot, or none if no object is there.
pub fn Slots.live_owner(self, slot: Granule) -> GroupId? {
  claim result == if @is_live(slot) { @owner(slot) } else { none }

  block = try @blocks.get(slot / block_granules)
  if block.is_live(slot % block_granules) { block.owner } else { none }
}

// Takes one of a group's free slots.
pub inline fn Slots.acquire(edit self, group: GroupId) -> Granule {
  proved require Int(group) < @pools.items.size and @has_vacancy(group)

  claim @owner(result) == group and not (old self).is_live(result)
  claim every other: Granule {
    @is_live(other) == (other == result or (old self).is_live(other))
  }

  claim keeps_owners(old self, self)
  claim keeps_slots(old self, self)
  claim every other: Granule { @is_slot(other) == (old self).is_slot(other) }
  claim every other: GroupId {
    @live_count(other) == (old self).live_count(other) + Int(other == group)
  }

  claim @live_total() == (old self).live_total() + 1
  claim every other: GroupId { @slot_count(other) == (old self).slot_count(other) }

  edit pool = @pools[group]
  top = pool.top
  edit block = @blocks[top]
  slot = Int(top) * block_granules + block.acquire()
  next = block.next
  pool.top = choose(block.free == 0, next, top)
  pool.stack =
    proof_only(if block.free == 0 { pool.stack[..pool.stack.size - 1] } else { pool.stack })
  @blocks.prefetch(next)
  proof one_more_object(old self, self, slot, group)
  slot
}

// Marks one of a group's slots as free.
pub fn Slots.release(edit self, group: GroupId, slot: Granule) {
  proved require @owner(slot) == group
  proved require @is_slot(slot) or (@has_room(slot) and @is_past_lower_slots(slot))

  claim every other: Granule {
    @is_slot(other) == (other == slot or (old self).is_slot(other))
  }

  claim every other: Granule {
    @is_live(other) == (other != slot and (old self).is_live(other))
  }

  claim every other: GroupId {
    @live_count(other)
      == (old self).live_count(other) - Int(other == group and (old self).is_live(slot))
  }

  claim every other: GroupId {
    @slot_count(other)
      == (old self).slot_count(other) + Int(other == group and not (old self).is_slot(slot))
  }

  claim @live_total() == (old self).live_total() - Int((old self).is_live(slot))

  index = u32(slot / block_granules)
  edit block = @blocks[index]
  edit pool = @pools[group]
  block.next = choose(block.free == 0, pool.top, block.next)
  pool.top = choose(block.free == 0, index, pool.top)
  pool.stack = proof_only(if block.free == 0 { pool.stack + [index] } else { pool.stack })
  block.release(slot % block_granules)
  proof one_more_slot(old self, self, slot, group)
  proof if (old self).is_live(slot) { one_more_object(self, old self, slot, group) }
}

pub fn Slots.has_vacancy(self, group: GroupId) -> Bool {
  claim result == @has_free_slot(group)

  top = @pools[group].top
  prove if @blocks.get(top) is some(block) and block.free != 0 {
    @is_free(top * block_granules + block.free.trailing_zeros(), block.owner)
  }

  @blocks.get(top) is some(block) and block.free != 0 and block.owner == group
}

pub fn Slots.has_pages_for(self, group: GroupId) -> Bool {
  @pools[group].size_class.run_pages <= @page_count - @assigned_pages
}

// Gives the next run of pages to a group for good.
pub fn Slots.assign_run(edit self, group: GroupId) {
  proved require Int(group) < @pools.items.size and @has_pages_for(group)

  claim @has_vacancy(group)
  claim @assigned_pages == old @assigned_pages + @pools[group].size_class.run_pages
  claim every id, pool in @pools.items {
    pool.pages
      == (old @pools).items[id].pages + if id == Int(group) { pool.size_class.run_pages } else { 0 }
  }

  claim keeps_owners(old self, self)
  claim keeps_slots(old self, self)
  claim every slot: Granule { @is_live(slot) == (old self).is_live(slot) }

  // The new slots are in the run, and if there's only one, it's at the start.
  spec start = old @assigned_pages * page_granules
  claim every slot: Granule {
    if @is_slot(slot) and not (old self).is_slot(slot) {
      slot == start or (slot > start and @pools[group].size_class.run_slots > 1)
    }
  }

  claim every slot in start..@assigned_pages * page_granules { @owner(slot) == group }
  claim @live_total() == (old self).live_total()
  claim every other: GroupId { @live_count(other) == (old self).live_count(other) }
  claim every other: GroupId {
    @slot_count(other)
      == (old self).slot_count(other)
        + if other == group { @pools[group].size_class.run_slots } else { 0 }
  }

  size_class = @pools[group].size_class
  first_page = @assigned_pages
  @assigned_pages += size_class.run_pages
  @pools[group].pages += size_class.run_pages
  @blocks.grow_to(@assigned_pages * page_blocks, Block { owner: group })
  proof empty_pages_count_for_nothing(old self, self)

  // Going backward leaves the lowest address on top of the stack.
  slot_granules = size_class.slot_words / granule_words
  for index in reverse 0..size_class.run_slots {
    invariant @has_vacancy(group)
      or (index == size_class.run_slots
        and every block in @blocks[first_page * page_blocks..] { block.free == 0 })
    invariant @slot_count(group) == (old self).slot_count(group) + size_class.run_slots - index
    invariant every other: GroupId {
      other == group or @slot_count(other) == (old self).slot_count(other)
    }

    invariant size_class.run_slots > 1
      or every higher: Granule { higher <= start or not @is_slot(higher) }
    invariant every lower: Granule {
      if lower < first_page * page_granules + index * slot_granules {
        @is_slot(lower) == (old self).is_slot(lower)
      }
    }

    slot = first_page * page_granules + index * slot_granules

    // Saying that the slot is new keeps the proof of the count short.
    prove not @is_slot(slot)
    @release(group, slot)
  }
}

// An `if` without the branch. Whether a block is full is too hard for the processor to predict.
fn choose(condition: Bool, if_true: u32, if_false: u32) -> u32 {
  claim result == if condition { if_true } else { if_false }

  if_false ^ ((if_true ^ if_false) & (0 -% u32(Int(condition))))
}

fn Block.is_live(self, bit: Bit) -> Bool { ((@live >> bit) & 1) == 1 }

fn Block.acquire(edit self) -> Bit {
  proved require @free != 0

  claim not (old self).is_live(result)
  claim every bit: Bit { @is_slot(bit) == (old self).is_slot(bit) }
  claim every bit: Bit { @is_live(bit) == (bit == result or (old self).is_live(bit)) }

  lowest = @free.trailing_zeros()
  @live |= @free & (0 -% @free)
  @free = masks.clear_first_set_bit(@free)
  lowest
}

fn Block.release(edit self, bit: Bit) {
  claim @free != 0
  claim every other: Bit {
    @is_slot(other) == (other == bit or (old self).is_slot(other))
  }

  claim every other: Bit {
    @is_live(other) == (other != bit and (old self).is_live(other))
  }

  @free |= u64(1) << bit
  @live &= ~(u64(1) << bit)
}
