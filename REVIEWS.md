# Reviews
The owner has settled all nine questions below. For 6, a growing block now takes all the unused blocks that it needs right after it. The rest stay as built, and the README gives each: 1, 7, 8 and 9 are under Limits.

## 2027-01-07, of 8a1e76a
**No bug was found.**

### What was tried
Apart from the demo and the benchmarks, it was all run from a separate project that added the package.
- About 18 million random steps, checked against a new model of the README's rules: the address that each allocation and resize gets, kept bytes, refusals, the usage, allocations' merge records and `largest_available`. They used every region size below 9,000, and 3,000 more of up to several GiB, with short runs in the largest. They included 1.7 million merges and 40,000 slides.
- In those runs: sizes near 488, near 8 KiB, near each block's own and near 2^63; exact fits and one byte more; alignments from 1 to 2^62; forged headers and footers; and addresses that aren't live, down to the lowest Int.
- 300 loads of aligned requests among 5,000 and then 50,000 holes, many placed to just miss the alignment, with rising, falling and alternating sizes. The slowest load of 50,000 took 9 µs a request, on average.
- The README's example, the demo, both benchmarks, the cost of `largest_available`, and a caller's own proofs with `has_room_for`, `keeps_block`, `contents` and `never allocates`. All were as the README says.

### For the owner to decide
Each of these follows the rules as written, but could hurt a user. The worst is first.

1. **Two buffers that grow in turn use the whole region's memory, and a larger region makes them slower.** Allocate two blocks of 0 bytes, and resize each in turn by 64 bytes more, up to 4 MiB. Each keeps moving past the other, and nothing is merged until the region's end is reached. So with at most 8 MiB live, all of a large region gets touched, and one that's sized near the machine's memory could exhaust it. The README doesn't warn of this. Should it, or should such a resize be allowed to merge sooner?

   | Region | Time | Bytes copied | Memory used |
   |-|-:|-:|-:|
   | 16 MiB | 0.02 s | 134 MiB | 16 MiB |
   | 512 MiB | 0.6 s | 3.5 GiB | 512 MiB |
   | 5 GiB | 6 s | 25 GiB | 5 GiB |
   | 12 GiB | 11 s | 48 GiB | 12 GiB |

   One such buffer alone takes 5 ms and 13 MiB in 5 GiB. The C library's `realloc` grows the two in 0.01 s.
2. **A second free can free someone else's block.** Allocate A of 24, free it, allocate B of 24, and free A again. That succeeds, and B is no longer live. Since the last block parked is the first reused, `NotLive` often won't catch a double free.
3. **A new block shows its last owner's bytes.** Write "password is hunter2 okay" in a block of 24, free it, and allocate 24. All but the first 8 bytes can be read. No call gives a cleared block.
4. **A resize silently drops an alignment that isn't passed again.** In 64 KiB, allocate 4,096 aligned to 4,096, and then 3,000. Resizing the first to 8,192 gives the address 11,216.
5. **`ParkHeap.new` can't fail, so a region that's too large stops the program.** 64 GiB did, on a machine with 24. Also, a region of 1 GiB takes all its memory at once, while one a byte larger takes almost none.

## 2027-01-07, a second review, of 6ba09eb
**No bug was found.** But an ordinary read loop can take minutes under the resize rules, so see question 6.

### What was tried
This looked where the first review didn't, also from a separate project that added the package.
- The parts of a resize that the README calls only tested. 3 million random steps, half of them resizes, were checked against a new model after each one: every block, every count and the latest merge's printed record. Resizes caused 175,000 merges, and there were 37,000 slides. All agreed, including `joins`, the unused blocks that were left and the order in which parked blocks were reused.
- In those runs, carrying on with a copy of the heap after overwriting and freeing the original's blocks.
- 50,000 of those steps in a development build, in JavaScript and in WebAssembly. Each printed just what the native build did.
- Misuse by a caller: keeping a block's `bytes` across a `free`, resizing within the expression that writes to it, replacing or swapping those bytes, and editing the statistics. The compiler refused each.
- Eight tasks that shared a heap for 800,000 requests, and 2,100 heaps of 4 KiB to 5 GiB that were made and dropped in turn. No bytes changed, no memory leaked, and no new heap showed an old one's blocks.
- The time of resizes that shrink and grow in turn, and of aligned requests among a million holes, where the slowest took 13 ms.

### For the owner to decide
Each of these follows the rules as written, but could hurt a user. The worst is first, and the numbers go on from those above.

6. **A buffer that's trimmed between reads is copied whole on nearly every read, even if it's the only block.** In 256 MiB, allocate 0 bytes. Then repeat: resize it to 4,096 more than it holds, write 2,048 bytes, and resize it to what it holds. The trimmed tail is too small to grow into, and isn't merged with the free bytes after it, so the block moves.

   | Bytes read | Time | Moves | Bytes copied |
   |-|-:|-:|-:|
   | 4 MiB | 1.2 s | 2,031 | 4 GiB |
   | 16 MiB | 19 s | 7,917 | 61 GiB |
   | 32 MiB | 74 s | 15,203 | 231 GiB |
   | 64 MiB | 274 s | 27,248 | 786 GiB |

   Without the trim, 32 MiB takes 0.01 s. With it, the C library's `realloc` takes 0.07 s. A parked tail does the same: shrinking a 16 MiB block by 16 bytes and growing it back, 1,000 times, takes 5 s, where by 512 bytes it takes 0.07 ms.

   The resize ticket requires each of these moves, so it isn't counted as a bug. The README doesn't warn of it. Should it, or should a growing block be allowed to take all the unused blocks right after it?
7. **Storing a heap that's used again silently makes a second heap.** After `var cache = Cache { heap }`, `cache.heap.allocate(5)` and `heap.allocate(5)` give the same address, for different bytes. With an untouched region of 2 GiB, that took 1.3 s and all 2 GiB of memory. It's how Stet treats any value, but `stet check` gives no warning, and the README doesn't say that a heap can be copied. Should it be copyable?
8. **One heap accepts another's address.** In two new heaps of 64 KiB, allocate 24 in the first and 1,000 in the second. Both get 1,840, so freeing the first's block in the second succeeds, and frees the wrong one. Heaps of the same size start at the same address, so `NotLive` can easily miss this slip.
9. **An aligned block isn't aligned in the machine's memory.** The bytes of `allocate(4096, 4096)`, passed to a C host, were 672 past a page's start in a region of 64 KiB, and 16 past in 1 MiB, 64 MiB and 5 GiB. The README says that alignment counts from the region's start. But that's no use to a caller who wants it for direct I/O, wide vector loads or cache lines. Should the region itself start on a page?
