# Notes

## Open questions
- **When are two layouts compatible?** SPEC.md doesn't say. Here they are if they round up to the
  same slot size, and agree on every word that both of them have.
- **What is the cost of separation measured against?** Here it's this same allocator with one group
  for each slot size, given the same calls. An allocator that also moved empty pages from one slot
  size to another could need less than that.
- **Should the report count allocations that were refused?** Here it doesn't. If one type fills the
  heap and is freed, an incompatible type runs out of memory while the cost is reported as 0 KiB.
  The report could also list each type's refusals.
- **Which types are rare?** Here it's those whose group has never outgrown its first run of pages.
  So a small type that's allocated a million times, one at a time, is rare, and a 64 KiB type that
  only ever has two objects isn't. In bench/session.stet, rare types are blamed for 13,820 KiB, and
  other groups with none of the fifty common types cost 5,496 KiB more. Rarity could instead go by
  a group's share of the allocations, but that needs a threshold.
- **Does constant time include zeroing, or the system's page faults?** It can't for objects of any
  size. Here an allocation's work is limited by the size of its type, and doesn't grow with the heap
  or with what's in it. But one that first touches a huge page has taken 2 ms. `Heap.new` could
  touch every page, and then a heap would use all of its memory from the start.
- **Should a group take part of a run?** Here it takes a whole one or nothing. So memory can run out
  with up to four pages left that would hold the object. In a heap of four pages or fewer, some
  types register but can never be allocated, such as 3,000 bytes in two. `register` could refuse
  those, or a group's last run could be shorter.
- **Should a stale address be refused once its slot is reused?** Here it can read, write or free the
  new object, which may be the group's very next. A generation count would stop most of that, and
  would take memory for each slot.
- **Will a program have several heaps?** Here a heap takes another's address or id as its own with
  that number. So mixing them up can read or free any object, even a private one, though never use a
  word as the wrong kind. Refusing them would take a heap's tag in every address, link and id.
- **Should `Heap.new` fail if the system won't reserve its memory?** Here the program stops, as it
  did for 64 GiB on a machine with 24. Stet's `reserve_exact` has no way to fail.

## Rules that always hold
1. A word of memory that has been a link is never plain data, or the reverse.
2. A page that has been given to a group stays with it, and holds only that group's objects.
3. A private type never shares a page with another type.
4. Freeing under the wrong group is refused, as is freeing a free slot, and neither changes anything.
5. Every new object starts zeroed, and overlaps no live object.
6. Nothing that's written to an object can change which slots are free.
7. Allocating takes no more work in a large, full or fragmented heap than in a new one, however many
   types and groups it has. It never calls the system's allocator, and nor does freeing.
8. A group takes new pages, or runs out of memory, only when it has no free slot.
9. No call changes any object but the one that it makes, frees or writes to.
10. Registering a type takes time and memory for its links, and not for its size or for each type
    before it.

## Other rules
- A type needs at least one byte, and can't be larger than the heap. A link has to be a whole word
  inside it, and a last word that's only partly used is plain data.
- A type's links may be listed in any order, or more than once. Two types may have the same name.
- Slots are multiples of 16 bytes. Above 128 bytes there are four sizes to each doubling, and above
  16 KiB they're whole pages.
- A run is the fewest pages that leave at most an eighth over when they're cut into slots.
- A group's layout is that of its longest type, and any of its objects can use all of those words.
  The rest of a slot can't be used until a longer type joins the group and says what kind it is.
- A free that's under the wrong group is reported as that, even if the slot is also free.
- A link may be set to any address, including one that has been freed.
- A heap has at most 2^30 pages, and 2^32 types.
- Between groups that were equally busy, the report charges the one that was registered later.
