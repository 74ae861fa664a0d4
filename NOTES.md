# Notes

## Open questions
- **When are two layouts compatible?** SPEC.md doesn't say. Here they are if they round up to the
  same slot size, and agree on every word that both of them have.
- **What is the cost of separation measured against?** Here it's this same allocator with one group
  for each slot size, given the same calls. An allocator that also moved empty pages from one slot
  size to another could need less than that.
- **Which types are rare?** Here it's those whose group has never outgrown its first run of pages.
- **Does constant time include zeroing?** It can't for objects of any size. Here an allocation's
  work is limited by the size of its type, and doesn't grow with the heap or with what's in it.

## Rules that always hold
1. A word of memory that has been a link is never plain data, or the reverse.
2. A page that has been given to a group stays with it, and holds only that group's objects.
3. A private type never shares a page with another type.
4. Freeing under the wrong group is refused, as is freeing a free slot, and neither changes anything.
5. Every new object starts zeroed, and overlaps no live object.
6. Nothing that's written to an object can change which slots are free.
7. Allocating takes no more work in a large, full or fragmented heap than in a new one, however many
   types and groups it has. It never calls the system's allocator, and nor does freeing.
8. A group takes new pages, or runs out of memory, only when it has no free slot.
9. No call changes any object but the one that it makes, frees or writes to.

## Other rules
- A type needs at least one byte, and can't be larger than the heap. A link has to be a whole word
  inside it, and a last word that's only partly used is plain data.
- A type's links may be listed in any order, or more than once. Two types may have the same name.
- Slots are multiples of 16 bytes. Above 128 bytes there are four sizes to each doubling, and above
  16 KiB they're whole pages.
- A run is the fewest pages that leave at most an eighth over when they're cut into slots. A
  group takes a whole run or nothing, so a type whose run is longer than the heap can be registered,
  but never allocated.
- A group's layout is that of its longest type, and any of its objects can use all of those words.
  The rest of a slot can't be used until a longer type joins the group and says what kind it is.
- A free that's under the wrong group is reported as that, even if the slot is also free.
- A link may be set to any address, including one that has been freed.
- A heap has at most 2^30 pages, and 2^32 types.
- Between groups that were equally busy, the report charges the one that was registered later.
