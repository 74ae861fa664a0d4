# Notes

## Open questions
None.

## Rules that always hold
An array of any allowed length is an object, and these hold for it too.

1. A word of memory that has been a link is never plain data, or the reverse. So a copy that pairs a
   link with plain data is `wrong_kind`, after its other three reasons, even if the words are zero.
2. A page that has been given to a group stays with it, and holds only that group's objects.
3. A private type never shares a page with another type, and an array never shares a group with a
   fixed type.
4. Freeing under the wrong group is refused, as is freeing a free slot. No call that's refused
   changes anything.
5. Every new object starts zeroed, and overlaps no live object.
6. Nothing that's written or copied to an object can change a length, which slots are free or
   anything in the report.
7. Allocating takes no more work in a large, full or fragmented heap than in a new one, however many
   types and groups it has. This constant time leaves out zeroing and the system's page faults.
   Allocating, freeing, resizing and copying never call the system's allocator.
8. A group takes new pages, or runs out of memory, only when it has no free slot.
9. No call changes any object but the one that it makes, frees, resizes, writes to or copies to.
10. Registering a type takes time and memory for its links, and not for its size or for each type
    before it. An array type takes them for each of its slot sizes, and for the links that headers
    and elements list, but not for each element that an array could have. A type whose elements
    repeat links that an earlier type lists one by one may take time for that list.
11. Any type that registers can be allocated in a heap where nothing has been allocated yet.
12. A group's spare memory is whole runs, is never negative, and is all that the group holds just
    when it has no live object. The groups' amounts add up to the total.
13. The memory that groups hold and the memory not yet given to one add up to the heap's size.
14. No address, however stale, reaches a word past the end of the array that's there now.
15. A copy never panics, whatever its numbers. After one succeeds, each target word reads just as
    its source word did before the call, and no other word has changed.

## Other rules
These are the ones that neither SPEC.md nor README.md gives.

### Registering
- A link has to be a whole word inside its type, and a last word that's only partly used is plain
  data.
- A type's links may be listed in any order, or more than once. Two types may have the same name.
- A fixed type that's too large is `larger_than_heap` even if it also has a bad link. How much of
  the heap is in use doesn't matter.
- `link_outside` names a header's bad link before an element's.
- An array type gets its groups in the order of their slot sizes, smallest first.
- `empty` always prints as "a type or an element needs at least one byte, a greatest length has to
  be at least 1, and a header's size can't be negative".

### Memory
- Slots are multiples of 16 bytes. Above 128 bytes there are four sizes to each doubling, except
  that a fixed type's are whole pages above 16 KiB.
- A run is the fewest pages that leave at most an eighth over when they're cut into slots.
- An array has no gaps between its header and its elements. With no bytes, it takes the slot size of
  length 1.
- Every heap reserves room for arrays' lengths, even where that's over 5% of a heap that's hardly
  used.

### Using objects
- A free that's under the wrong group is reported as that, even if the slot is also free.
- A link may be set to any address, including one that has been freed.
- Resizing a fixed object to 0 changes nothing.
- An array that moves takes its new slot before it frees the old one, so even shrinking can run out
  of memory.
- `bad_length` always prints as "the type doesn't allow that length, or the count is negative".

### The report
- Between groups that were equally busy, the report charges the one that was registered later.
- It prints both of an array type's lengths even if they're equal, and with commas like its other
  numbers: `Pairs[1-1]`, `Bytes[897-1,024]`.
