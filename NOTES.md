# Notes

## Open questions about the spec
None.

## Rules that must always hold
1. My block is inside the region, has the size and alignment that I last asked for, and keeps its bytes until I free or resize it.
2. If I allocate a small size that has a block parked, I get the one that was parked last, with no search, as long as it has my alignment. So does a resize that can't stay.
3. My large request takes the smallest free block that can hold it at its alignment. So does a resize that can't stay.
4. Nothing is merged until a request finds no block, and the statistics say when and why it was.
5. I'm refused only if no stretch of unused bytes could hold my block, even with everything merged. For a resize, the block's own bytes count as unused.
6. Live, parked, free and bookkeeping bytes add up to the region's size.
7. If I pass an address that isn't a live block's, I'm told so, and nothing changes.
8. `allocate`, `resize`, `free` and `largest_available` never use the program's own heap, so my code that calls them can `claim never allocates`.
9. My aligned requests don't keep looking at every free block that they can't use, however many there are and however old the heap is.
10. A resize keeps my block's bytes up to the smaller size, and changes no other live block. If it's refused, my block keeps its address, its size and all its bytes.
11. Shrinking a block whose address has the alignment never fails, moves or merges.
12. A resize that stays copies nothing. Trying to stay takes no longer for a larger block, or for more blocks parked or free elsewhere.
13. If I allocate the size that `largest_available` just told me, with the same alignment, I get a block. If I ask for one byte more instead, I'm refused.
14. If I'm told that there's no size, every allocation with that alignment is refused.
15. Asking for the largest size isn't a request. It changes no block and no statistic, and takes no request number.
16. If my block's address has the alignment, and enough unused bytes are right after it, it grows where it is, with no copy, search or merge.
17. Growing in place changes only my block and the unused blocks that it grows into. The other parked blocks keep their order.

## Other rules
- A large block isn't merged when it's freed. It goes into the trie as it is, and is merged along with the parked ones.
- The trie may branch on several bits at once.
- A request that can never fit still merges before it's refused.
- An alignment that isn't a power of two panics. A bad size or alignment panics even if a resize's address isn't live.
- A request looks only at the top of its own parked list. So it can cause a merge although a larger parked block, or an aligned one further down, could have held it.
- A new heap may take all of its memory at once.
- When a block that hasn't been merged is cut, what's left is still unmerged, so it's parked if it's small.
- A request that finds nothing to merge records no merge. An allocation is then refused at once, and a resize tries to slide.
- Which of several equal free blocks a request gets isn't specified.
- A resize takes the first of these steps that works: stay, move, merge and move, slide.
- A resize that stays isn't a request. Any other resize of a live block is one: a reuse or a search, and perhaps a refusal.
- A resize's merge is `exhausted` only if the unused bytes and the whole of its own block, header included, are too few. It's served if any later step works, and a slide adds no joins.
- `misaligned` is always about a free block. When only a resized block's own address lacks the alignment, the reason is `fragmented`.
- A resize to the same size counts as one that kept its address. A refused resize counts as neither kept nor changed.
