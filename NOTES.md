# Notes

## Open questions
None.

## Rules that always hold
1. A word of memory that has been a link is never plain data, or the reverse.
2. A page that has been given to a group stays with it, and holds only that group's objects.
3. A private type never shares a page with another type.
4. Freeing under the wrong group is refused, as is freeing a free slot. No call that's refused
   changes anything.
5. Every new object starts zeroed, and overlaps no live object.
6. Nothing that's written to an object can change which slots are free.
7. Allocating takes no more work in a large, full or fragmented heap than in a new one, however many
   types and groups it has. This constant time leaves out zeroing and the system's page faults.
   Allocating never calls the system's allocator, and nor does freeing.
8. A group takes new pages, or runs out of memory, only when it has no free slot.
9. No call changes any object but the one that it makes, frees or writes to.
10. Registering a type takes time and memory for its links, and not for its size or for each type
    before it.
11. Any type that registers can be allocated in a heap where nothing has been allocated yet.
12. A group's spare memory is whole runs, is never negative, and is all that the group holds just
    when it has no live object. The groups' amounts add up to the total.
13. The memory that groups hold and the memory not yet given to one add up to the heap's size.

## Other rules
- Two layouts are compatible if they round up to the same slot size, and agree on every word that
  both of them have.
- A type needs at least one byte. A link has to be a whole word inside it, and a last word that's
  only partly used is plain data.
- A type fails with `larger_than_heap` if one run of its slots is longer than the whole heap, even
  if it also has a bad link. How much of the heap is in use doesn't matter.
- A type's links may be listed in any order, or more than once. Two types may have the same name.
- Slots are multiples of 16 bytes. Above 128 bytes there are four sizes to each doubling, and above
  16 KiB they're whole pages.
- A run is the fewest pages that leave at most an eighth over when they're cut into slots. A group
  takes a whole run or nothing.
- A group's layout is that of its longest type, and any of its objects can use all of those words.
  The rest of a slot can't be used until a longer type joins the group and says what kind it is.
- A free that's under the wrong group is reported as that, even if the slot is also free.
- A link may be set to any address, including one that has been freed.
- A stale address reaches the next object in its slot.
- Addresses and ids belong to one heap, and keeping heaps apart is the caller's job.
- A heap has at most 2^30 pages, and 2^32 types. The program stops if the system won't reserve it.
- The cost of separation is measured against this same allocator with one group for each slot size,
  given the same calls. Refused allocations aren't counted.
- Between groups that were equally busy, the report charges the one that was registered later.
- A group is rare if it holds some pages, but no more than 16 of its objects would need, in whole
  runs. How often its types were allocated doesn't matter.
- A group's spare memory is what it holds beyond the fewest runs that could hold its live objects
  now, wherever those lie.
- The printed report has a row for each group that costs something or has spare memory. The table
  is left out only if it has no rows.
