// Records which group owns each page, and which of its slots are free.
//
// This module deals only in positions, and never sees an object's words. That's why nothing written
// through a stale reference can steer a later allocation.

import ./registry { GroupId }
import ./size_classes { PageCount, SizeClass, granule_words, max_pages, page_granules }

// A block is as many granules as a u64 has bits.
const block_granules = 64
const page_blocks = page_granules / block_granules

// A position in the heap, counted in granules. A slot is known by the one that it starts at.
pub type Granule = Int where 0 <= it < max_pages * page_granules

// Each mask has a bit for each granule of the block, which is set if such a slot starts there.
type Block { free: u64 = 0, live: u64 = 0, next: u32? = none }

// A stack, linked by `next`, of just those blocks of one group that have a free slot. A block
// leaves it as soon as it's full, so allocation never has to search.
pub type FreeList { first: u32? }

pub fn FreeList.new() -> FreeList { FreeList { first: none } }

pub type Slots {
  pub readonly owners: List<GroupId?>,
  pub readonly assigned_pages: Size,
  blocks: List<Block>,
}
  claim @assigned_pages <= @owners.size
  claim every page in @assigned_pages..@owners.size { @owners[page] is none }

pub fn Slots.new(pages: PageCount) -> Slots {
  Slots {
    owners: List.filled(pages, none),
    assigned_pages: 0,
    blocks: List.filled(pages * page_blocks, Block {}),
  }
}

pub fn Slots.owner(self, slot: Granule) -> GroupId? { try @owners.get(slot / page_granules) }

pub fn Slots.is_live(self, slot: Granule) -> Bool {
  @blocks.get(slot / block_granules) is some(block) and (block.live & bit_of(slot)) != 0
}

// Takes a slot from a group's list. Returns none if that's empty, and too few pages are left to
// refill it.
pub fn Slots.acquire(
  edit self,
  edit list: FreeList,
  group: GroupId,
  size_class: SizeClass,
) -> Granule? {
  claim keeps_owners(old @owners, @owners)

  if list.first is none { @assign_run(edit list, group, size_class) }
  first = try list.first

  edit block = @blocks[first]
  slot = Int(first) * block_granules + block.free.trailing_zeros()
  lowest_bit = block.free & (0 -% block.free)
  block.free ^= lowest_bit
  block.live |= lowest_bit
  if block.free == 0 { list.first = block.next }
  slot
}

// Puts a slot on the list of the group that owns it.
pub fn Slots.release(edit self, edit list: FreeList, slot: Granule) {
  claim not @is_live(slot)

  index = slot / block_granules
  edit block = @blocks[index]
  if block.free == 0 {
    block.next = list.first
    list.first = u32(index)
  }

  block.free |= bit_of(slot)
  block.live &= ~bit_of(slot)
}

// Gives the next run of pages to a group for good, if there's room for one.
fn Slots.assign_run(edit self, edit list: FreeList, group: GroupId, size_class: SizeClass) {
  claim keeps_owners(old @owners, @owners)

  first_page = @assigned_pages
  if size_class.run_pages > @owners.size - first_page { return }
  @assigned_pages += size_class.run_pages
  @owners[first_page..@assigned_pages].fill(group)

  // Going backward leaves the lowest address on top of the stack.
  slot_granules = size_class.slot_words / granule_words
  for index in reverse 0..size_class.run_slots {
    @release(edit list, first_page * page_granules + index * slot_granules)
  }
}

fn bit_of(slot: Granule) -> u64 { u64(1) << (slot % block_granules) }

// Whether each page that had an owner still has the same one.
pub spec fn keeps_owners(before: [GroupId?], after: [GroupId?]) -> Bool {
  before.size == after.size
    and every page, owner in before { owner is none or after[page] == owner }
}
