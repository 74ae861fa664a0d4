// Lemmas on how the counts of objects and slots change.

part of slots

proof fn one_more_object(before: Slots, after: Slots, slot: Granule, group: GroupId) {
  require before.page_count == after.page_count, before.owner(slot) == group
  require every other: Granule { after.owner(other) == before.owner(other) }
  require every other: Granule {
    after.is_live(other) == (other == slot or before.is_live(other))
  }

  claim every other: GroupId {
    after.live_count(other)
      == before.live_count(other) + Int(other == group and not before.is_live(slot))
  } by {
    count_differs_at(
      range_list(0, before.page_count * page_granules),
      slot,
      at => before.owner(at) == other and before.is_live(at),
      at => after.owner(at) == other and after.is_live(at),
    )
  }

  claim after.live_total() == before.live_total() + Int(not before.is_live(slot)) by {
    count_differs_at(
      range_list(0, before.page_count * page_granules),
      slot,
      at => before.is_live(at),
      at => after.is_live(at),
    )
  }
}

proof fn one_more_slot(before: Slots, after: Slots, slot: Granule, group: GroupId) {
  require before.page_count == after.page_count, before.owner(slot) == group
  require every other: Granule { after.owner(other) == before.owner(other) }
  require every other: Granule {
    after.is_slot(other) == (other == slot or before.is_slot(other))
  }

  claim every other: GroupId {
    after.slot_count(other)
      == before.slot_count(other) + Int(other == group and not before.is_slot(slot))
  } by {
    count_differs_at(
      range_list(0, before.page_count * page_granules),
      slot,
      at => before.owner(at) == other and before.is_slot(at),
      at => after.owner(at) == other and after.is_slot(at),
    )
  }
}

proof fn empty_pages_count_for_nothing(before: Slots, after: Slots) {
  require keeps_owners(before, after)
  require every slot: Granule {
    after.is_slot(slot) == before.is_slot(slot) and after.is_live(slot) == before.is_live(slot)
  }

  claim after.live_total() == before.live_total()
  claim every group: GroupId { after.live_count(group) == before.live_count(group) }
  claim every group: GroupId { after.slot_count(group) == before.slot_count(group) }
}
