# Notes

## Open questions
None.

## Rules that always hold
An array of any allowed length is an object, and these hold for it too.

1. A word of memory that has been a link is never plain data, or the reverse.
2. A page that has been given to a group stays with it, and holds only that group's objects.
3. A private type never shares a page with another type.
4. Freeing under the wrong group is refused, as is freeing a free slot. No call that's refused
   changes anything.
5. Every new object starts zeroed, and overlaps no live object.
6. Nothing that's written to an object can change which slots are free.
7. Allocating takes no more work in a large, full or fragmented heap than in a new one, however many
   types and groups it has. This constant time leaves out zeroing and the system's page faults.
   Allocating never calls the system's allocator, and nor does freeing or resizing.
8. A group takes new pages, or runs out of memory, only when it has no free slot.
9. No call changes any object but the one that it makes, frees, resizes, writes to or copies to.
10. Registering a type takes time and memory for its links, and not for its size or for each type
    before it. An array type takes them for each of its slot sizes, and for the links that headers
    and elements list, but not for each element that an array could have.
11. Any type that registers can be allocated in a heap where nothing has been allocated yet.
12. A group's spare memory is whole runs, is never negative, and is all that the group holds just
    when it has no live object. The groups' amounts add up to the total.
13. The memory that groups hold and the memory not yet given to one add up to the heap's size.
14. No address, however stale, reaches a word past the end of the array that's there now.
15. No write can change a length.
16. An array never shares a group with a fixed type.
17. After a copy succeeds, each target word reads just as its source word did before the call, and
    no other word has changed. Nor has any length, or anything in the report.
18. A copy never panics or calls the system's allocator, whatever its numbers.

## Other rules
- Two layouts are compatible if they round up to the same slot size, and agree on every word that
  both of them have.
- A type needs at least one byte. A link has to be a whole word inside it, and a last word that's
  only partly used is plain data.
- A type fails with `larger_than_heap` if one run of its slots is longer than the whole heap, even
  if it also has a bad link. How much of the heap is in use doesn't matter.
- `empty` always prints as "a type or an element needs at least one byte, a greatest length has to
  be at least 1, and a header's size can't be negative", and `bad_length` as "the type doesn't allow
  that length, or the count is negative".
- A type's links may be listed in any order, or more than once. Two types may have the same name.
- Slots are multiples of 16 bytes. Above 128 bytes there are four sizes to each doubling, and above
  16 KiB a fixed type's are whole pages. An array's go on at four sizes to each doubling.
- A run is the fewest pages that leave at most an eighth over when they're cut into slots. A group
  takes a whole run or nothing.
- A group's layout is that of its longest type, and any fixed object can use all of those words.
  The rest of a slot can't be used until a longer type joins the group and says what kind it is.
- A free that's under the wrong group is reported as that, even if the slot is also free.
- A link may be set to any address, including one that has been freed.
- A stale address reaches the next object in its slot.
- Addresses and ids belong to one heap, and keeping heaps apart is the caller's job.
- A program that adds the package can be released whichever calls it makes, even if it says
  `must only panic explicitly`.
- A heap has at most 2^30 pages, and 2^32 types, where an array type counts once for each of its
  groups. The program stops if the system won't reserve it.
- The cost of separation is measured against this same allocator with one group for each slot size,
  given the same calls. Refused allocations aren't counted.
- Between groups that were equally busy, the report charges the one that was registered later.
- A group is rare if it holds some pages, but no more than 16 of its objects would need, in whole
  runs. How often its types were allocated doesn't matter.
- A group's spare memory is what it holds beyond the fewest runs that could hold its live objects
  now, wherever those lie.
- The printed report has a row for each group that costs something or has spare memory. The table
  is left out only if it has no rows.

### Arrays
- An array is its header and then its elements, without gaps. It takes the slot size that its bytes
  need, or with no bytes, that of length 1.
- Registering fails with the first of `empty`, `larger_than_heap` (for any allowed length),
  `link_outside` (the header's links, then the element's) and `misaligned`.
- An array type gets a group for each slot size that some length of it takes, smallest first. There
  it counts as its longest array of that slot size.
- Finding an array type's groups compares it with a few earlier types. If its elements repeat links
  that one of those lists one by one, that takes time for the earlier type's list.
- A length is from 0 to the type's greatest, and any other is `bad_length`. A call that gives none
  means 0, and a fixed type allows only 0.
- Resizing fails with the first of `bad_length`, `wrong_group`, `not_live` and out of memory.
- An array can be resized as any type of its group. If it then moves, a word whose kind would
  change starts as zero, to keep rule 1.
- Otherwise resizing keeps whole the words that the array has both before and after, and new words
  are zero. Resizing a fixed object to 0 changes nothing.
- If the new length has the same group, the array stays put, and the work depends only on the words
  added or dropped. Otherwise it moves, which counts as an allocation and then a free, so even
  shrinking can run out of memory. Links to it aren't updated.
- The report lists an array type in each of its groups, and prints both lengths even if they're
  equal, and with commas like its other numbers: `Pairs[1-1]`, `Bytes[897-1,024]`. Without
  separation, arrays and fixed types of one slot size would share pages.
- Every heap reserves room for arrays' lengths, even where that's over 5% of a heap that's hardly
  used.

### Copying
- A copy is of whole words, numbered as for reads and writes. The two objects may be fixed or arrays,
  private or not, and of any types and groups. They may be the same, and the ranges may overlap.
- A copy fails with the first of `bad_length` (a negative count), `not_live` (either address),
  `no_such_word` (a read of some word in either range would be refused as that) and `wrong_kind`
  (some source word and its target word are of different kinds).
- A copy that pairs a link with plain data is `wrong_kind`, after the other three reasons, even if
  the words are zero.
- A count of 0 needs two live objects, and looks at no word.
- Shifting a long list by a copy is at least five times as fast as by reads and writes.
