// Records which group owns each page, and which of its slots are free.
//
// This module deals only in positions, and never sees an object's words. That's why nothing written
// through a stale reference can steer a later allocation.

part slot_rules

import ./registry { GroupId }
import ./size_classes { PageCount, SizeClass, granule_words, max_pages, page_granules }

// A block is as many granules as a u64 has bits.
const block_granules = 64
const page_blocks = page_granules / block_granules

// A position in the heap, counted in granules. A slot is known by the one that it starts at.
pub type Granule = Int where 0 <= it < max_pages * page_granules

type Bit = Int where 0 <= it < block_granules

// Each mask has a bit for each granule of the block, which is set if such a slot starts there.
type Block { free: u64 = 0, live: u64 = 0, next: u32? = none }
  claim (@free & @live) == 0

// The slots of one group. Just those of its blocks that have a free slot are on a stack, linked by
// `next`. A block leaves it as soon as it's full, so allocation never has to search.
pub type Pool { pub readonly size_class: SizeClass, top: u32? = none }

pub type Slots {
  pub readonly owners: List<GroupId?>,
  pub readonly assigned_pages: Size = 0,
  pub readonly pools: SideTable<GroupId, Pool> = SideTable.new(),
  blocks: List<Block>,
}
  claim @assigned_pages <= @owners.size and @blocks.size == @owners.size * page_blocks
  claim every page in @assigned_pages..@owners.size { @owners[page] is none }
  claim every index in @assigned_pages * page_blocks..@blocks.size { @blocks[index] == Block {} }
  claim has_sound_stacks(@blocks, @owners, @pools.items)

  // Every slot lies wholly on its group's pages, and ends before the next one starts.
  claim every slot: Granule {
    if @is_slot(slot) { @has_room(slot) }
  }

pub fn Slots.new(pages: PageCount) -> Slots {
  Slots { owners: List.filled(pages, none), blocks: List.filled(pages * page_blocks, Block {}) }
}

// Groups have to be added in the order of their ids.
pub fn Slots.add_group(edit self, size_class: SizeClass) { @pools.push(Pool { size_class }) }

pub fn Slots.owner(self, slot: Granule) -> GroupId? { try @owners.get(slot / page_granules) }

pub fn Slots.is_live(self, slot: Granule) -> Bool {
  claim if result { @is_slot(slot) }

  @blocks.get(slot / block_granules) is some(block) and block.is_live(slot % block_granules)
}

// Takes one of a group's free slots. Returns none if it has none, and too few pages are left to
// make more.
pub fn Slots.acquire(edit self, group: GroupId) -> Granule? {
  claim if result is none { identical(self, old self) and not @has_pages_for(group) }
  claim if result is some(slot) {
    @owner(slot) == group and not (old self).is_live(slot) and @is_live(slot)
  }

  claim every other: Granule {
    result == other or @is_live(other) == (old self).is_live(other)
  }

  claim keeps_owners(old @owners, @owners)
  claim keeps_slots(old self, self)

  if @pools[group].top is none {
    if not @has_pages_for(group) { return none }
    @assign_run(group)
  }

  edit pool = @pools[group]
  top = pool.top else panic("a new run has at least one slot")

  edit block = @blocks[top]
  slot = Int(top) * block_granules + block.acquire()
  if block.free == 0 { pool.top = block.next }
  slot
}

// Marks one of a group's slots as free.
pub fn Slots.release(edit self, group: GroupId, slot: Granule) {
  proved require @owner(slot) == group
  proved require @is_slot(slot) or (@has_room(slot) and @is_past_lower_slots(slot))

  claim every other: Granule {
    @is_slot(other) == (other == slot or (old self).is_slot(other))
  }

  claim every other: Granule {
    @is_live(other) == (other != slot and (old self).is_live(other))
  }

  index = slot / block_granules
  edit block = @blocks[index]
  if block.free == 0 { block.next = replace(edit @pools[group].top, u32(index)) }
  block.release(slot % block_granules)
}

fn Slots.has_pages_for(self, group: GroupId) -> Bool {
  @pools[group].size_class.run_pages <= @owners.size - @assigned_pages
}

// Gives the next run of pages to a group for good.
fn Slots.assign_run(edit self, group: GroupId) {
  proved require Int(group) < @pools.items.size and @has_pages_for(group)

  claim @pools[group].top is not none
  claim keeps_owners(old @owners, @owners)
  claim keeps_slots(old self, self)
  claim every slot: Granule { @is_live(slot) == (old self).is_live(slot) }

  size_class = @pools[group].size_class
  first_page = @assigned_pages
  @assigned_pages += size_class.run_pages
  @owners[first_page..@assigned_pages].fill(group)

  // Going backward leaves the lowest address on top of the stack.
  slot_granules = size_class.slot_words / granule_words
  for index in reverse 0..size_class.run_slots {
    invariant @pools[group].top is not none
      or (index == size_class.run_slots and @blocks == old @blocks)
    invariant keeps_slots(old self, self)
    invariant every slot: Granule {
      if slot < first_page * page_granules + index * slot_granules {
        @is_slot(slot) == (old self).is_slot(slot)
      }
    }

    @release(group, first_page * page_granules + index * slot_granules)
  }
}

fn Block.is_live(self, bit: Bit) -> Bool { ((@live >> bit) & 1) == 1 }

fn Block.acquire(edit self) -> Bit {
  proved require @free != 0

  claim not (old self).is_live(result)
  claim every bit: Bit { @is_slot(bit) == (old self).is_slot(bit) }
  claim every bit: Bit { @is_live(bit) == (bit == result or (old self).is_live(bit)) }

  lowest = @free.trailing_zeros()
  @free &= ~(u64(1) << lowest)
  @live |= u64(1) << lowest
  lowest
}

fn Block.release(edit self, bit: Bit) {
  claim @free != 0
  claim every other: Bit {
    @is_slot(other) == (other == bit or (old self).is_slot(other))
  }

  claim every other: Bit {
    @is_live(other) == (other != bit and (old self).is_live(other))
  }

  @free |= u64(1) << bit
  @live &= ~(u64(1) << bit)
}
