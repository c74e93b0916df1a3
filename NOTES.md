# Notes

## Open questions about the spec
- **Are large blocks merged when they're freed?** The spec says that the heap "merges only when a request requires it", so they aren't. A large block goes into the trie as it is, and is merged along with the parked ones.
- **May the trie branch on several bits at once?** It's read as allowing that. A size's leading bits index a table, and the rest branch one at a time. Below 8 KiB (less in a region under 2 MiB), the table takes all of a size's bits, and two levels of bitmaps lead to it.
- **Does a request that can never fit cause a merge?** Yes, since "nothing is refused until parked blocks have been merged".
- **Does "any alignment" include numbers such as 24?** It's read as any power of two, as in C and Rust, and any other number panics. The search for aligned blocks depends on that. `allocate` could fail instead.
- **Should a request look past the top of its own parked list?** It doesn't, since the common path has to be one pop. So it can cause a merge although a larger parked block, or an aligned one further down, could have held it. A loop that frees an aligned block and then an unaligned one of the same size parks one more block each time, until the region is full and they're merged.
- **May a new heap take all of its memory at once?** From 2 MiB to 1 GiB it does, to get huge pages, so an unused heap of 1 GiB costs 1 GiB. The alternative is memory that's taken as it's touched, and slower frees.

## Rules that must always hold
1. My block is inside the region, has the size and alignment that I asked for, and keeps its bytes until I free it.
2. If I ask for a small size that has a block parked, I get the one that was parked last, with no search, as long as it has my alignment.
3. My large request takes the smallest free block that can hold it at its alignment.
4. Nothing is merged until a request finds no block, and the statistics say when and why it was.
5. I'm refused only if no stretch of unused bytes could hold my block, even with everything merged.
6. Live, parked, free and bookkeeping bytes add up to the region's size.
7. If I pass an address that isn't a live block's, I'm told so, and nothing changes.
8. `allocate` and `free` never use the program's own heap, so my code that calls them can `claim never allocates`.
9. My aligned requests don't keep looking at every free block that they can't use, however many there are and however old the heap is.

## Other rules
- When a block that hasn't been merged is cut, what's left is still unmerged, so it's parked if it's small.
- A request that finds nothing to merge is refused at once, and no merge is recorded.
- Which of several equal free blocks a request gets isn't specified.
