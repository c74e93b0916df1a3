# Reviews

## 2027-01-07, of 8a1e76a
**No bug was found.**

### What was tried
Apart from the demo and the benchmarks, it was all run from a separate project that added the package.
- About 18 million random steps, checked against a new model of the README's rules: the address that each allocation and resize gets, kept bytes, refusals, the usage, allocations' merge records and `largest_available`. They used every region size below 9,000, and 3,000 more of up to several GiB, with short runs in the largest. They included 1.7 million merges and 40,000 slides.
- In those runs: sizes near 488, near 8 KiB, near each block's own and near 2^63; exact fits and one byte more; alignments from 1 to 2^62; forged headers and footers; and addresses that aren't live, down to the lowest Int.
- 300 loads of aligned requests among 5,000 and then 50,000 holes, many placed to just miss the alignment, with rising, falling and alternating sizes. The slowest load of 50,000 took 9 µs a request, on average.
- The README's example, the demo, both benchmarks, the cost of `largest_available`, and a caller's own proofs with `has_room_for`, `keeps_block`, `contents` and `never allocates`. All were as the README says.

### For the owner to decide
Each of these follows the rules as written, but could hurt a user. The worst is first.

1. **Two buffers that grow in turn use the whole region's memory, and a larger region makes them slower.** Allocate two blocks of 0 bytes, and resize each in turn by 64 bytes more, up to 4 MiB. Each keeps moving past the other, and nothing is merged until the region's end is reached. So with at most 8 MiB live, all of a large region gets touched, and one that's sized near the machine's memory could exhaust it. The README doesn't warn of this. Should it, or should such a resize be allowed to merge sooner?

   | Region | Time | Bytes copied | Memory used |
   |-|-:|-:|-:|
   | 16 MiB | 0.02 s | 134 MiB | 16 MiB |
   | 512 MiB | 0.6 s | 3.5 GiB | 512 MiB |
   | 5 GiB | 6 s | 25 GiB | 5 GiB |
   | 12 GiB | 11 s | 48 GiB | 12 GiB |

   One such buffer alone takes 5 ms and 13 MiB in 5 GiB. The C library's `realloc` grows the two in 0.01 s.
2. **A second free can free someone else's block.** Allocate A of 24, free it, allocate B of 24, and free A again. That succeeds, and B is no longer live. Since the last block parked is the first reused, `NotLive` often won't catch a double free.
3. **A new block shows its last owner's bytes.** Write "password is hunter2 okay" in a block of 24, free it, and allocate 24. All but the first 8 bytes can be read. No call gives a cleared block.
4. **A resize silently drops an alignment that isn't passed again.** In 64 KiB, allocate 4,096 aligned to 4,096, and then 3,000. Resizing the first to 8,192 gives the address 11,216.
5. **`ParkHeap.new` can't fail, so a region that's too large stops the program.** 64 GiB did, on a machine with 24. Also, a region of 1 GiB takes all its memory at once, while one a byte larger takes almost none.
