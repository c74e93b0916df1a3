# Notes

## Open questions about the spec
None.

## Rules that must always hold
1. My block is inside the region, has the size and alignment that I last asked for, and keeps its bytes until I free or resize it.
2. A resize keeps my block's bytes up to the smaller size. If it's refused, my block keeps its address, its size and all its bytes.
3. If I pass an address that isn't a live block's, I'm told so, and nothing changes.
4. My request, which is an allocation or a resize that can't stay, gets the block of its size that was parked last, with no search, as long as that has my alignment. A large request gets the smallest free block that can hold it at its alignment.
5. Nothing is merged until a request finds no block, and the statistics say when and why it was.
6. I'm refused only if no stretch of unused bytes could hold my block, even with everything merged. For a resize, the block's own bytes count as unused.
7. If my block's address has the alignment, and it shrinks or enough unused bytes are right after it, it stays where it is, with no copy, search or merge. Only it and the unused blocks that it grows into change, and the other parked blocks keep their order.
8. An allocation is granted exactly if it's no larger than the size that `largest_available` just told me for the same alignment, and never if I was told that there's none. Asking changes no block and no statistic, and takes no request number.
9. Live, parked, free and bookkeeping bytes add up to the region's size.
10. `allocate`, `resize`, `free` and `largest_available` never use the program's own heap, so my code that calls them can `claim never allocates`.
11. My aligned requests don't keep looking at every free block that they can't use, however many there are and however old the heap is.
12. Trying to stay takes no longer for a larger block, or for more blocks parked or free elsewhere.

## Other rules
- A bad size or alignment panics even if a resize's address isn't live.
- When a request cuts its block from one that hasn't been merged, what's left is still unmerged, so it's parked if it's small.
- Which of several equal free blocks a request gets isn't specified.
- For a merge's reason, a resized block's own bytes include its header. When only that block's address lacks the alignment, the reason is `fragmented`.
- A resize's merge is served if the block then moves or slides, and a slide adds no joins.
- A resize to the same size counts as one that kept its address. A refused resize counts as neither kept nor changed.
