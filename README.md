# parkheap
A general-purpose heap inside one region of bytes. It parks small freed blocks for instant reuse, finds large ones in a bitwise trie, and merges only when a request requires it.

Add it to a program with `stet add DIR you/parkheap`, where DIR is this folder.

```stet
import you/parkheap { ParkHeap }

fn main() {
  var heap = ParkHeap.new(1 << 20)
  name = heap.allocate(5)
  heap.bytes(name).copy_from("hello")
  page = heap.allocate(4096, alignment: 4096)
  Console.print("{heap.bytes(name).utf8_lossy()}, and a page at {page}")

  greeting = heap.resize(name, 12)  // It may move, so use the address that's returned.
  heap.bytes(greeting)[5..].copy_from(", world")
  Console.print(heap.bytes(greeting).utf8_lossy())

  heap.free(greeting)  // It's parked, and the next request of its size gets it.
  Console.print("{heap.usage}")

  // Size a buffer to the room that there is. The answer is none if no block would fit.
  if heap.largest_available() is some(size) {
    buffer = heap.allocate(size)
    Console.print("a buffer of {heap.size_of(buffer)} bytes")
  }
}
```

| Call | What it does |
|-|-|
| `ParkHeap.new(region_size)` | Makes a heap that owns a region of that many bytes. |
| `allocate(size, alignment = 16)` | Returns a block's address, or fails with `NoRoom`. The bytes aren't cleared. |
| `resize(address, size, alignment = 16)` | Gives a live block a new size, and returns its address, which may be a new one. It keeps its bytes up to the smaller size, and added bytes aren't cleared. If it fails with `NoRoom`, the block is as it was. |
| `free(address)` | Gives a block back. |
| `bytes(address)`, `size_of(address)` | A block's bytes, to read or change in place, and how many there are. |
| `largest_available(alignment = 16)` | The largest size that `allocate` would grant right now, or none if it would refuse even 0. It says nothing of how far a live block could be resized. Asking isn't a request, and changes nothing. It reads every block's header, so it's far slower than allocating (see Speed). |
| `usage` | The `live`, `parked`, `free` and `bookkeeping` bytes, which add up to `region`. |
| `reuses`, `searches`, `refusals` | How many requests took a parked block, needed a search, or failed after one. A request is an `allocate`, or a `resize` that can't stay. |
| `resizes` | How many resizes `kept_address`, how many `changed_address`, and the `bytes_copied` by those. |
| `merges` | A `count`, `count_for(reason)`, and totals of `parked_blocks` and `parked_bytes`. `recent()` describes the last 32: which request caused each, whether that `is_resize`, why, and whether it was then served. |
| `list_blocks()` | Every block's address, size and state. |

An address is an offset into the region, and alignment is counted from the region's start. It's never 0, so you can store addresses inside blocks, with 0 for none. A call that's given anything but a live block's address fails with `NotLive`. As with `malloc`, an old address refers to a new block once it has been given out again. You can't read one block's `bytes` while you change another's, so copy between blocks through a buffer. To grow one, use `resize`, which needs none.

demo/main.stet draws a region as it's used. Build it with `stet build demo/main.stet -o tmp/demo`, and run tmp/demo.

## Limits
**A heap can come to use all of its region's memory, however little is live.** Nothing is merged until a request finds no block, so blocks that keep moving work their way to the region's end. In 5 GiB, two buffers that each grow by 64 bytes in turn, up to 4 MiB, take 6 s, copy 25 GiB and touch the whole region. Doubling each buffer instead takes about 4 ms. So grow buffers by doubling, and make a region no larger than the memory that you can spare.

**An aligned block isn't aligned in the machine's memory.** Only its offset in the region is, and the region may start anywhere. The bytes of a block aligned to 4,096 have been 672 past a page's start in a region of 64 KiB, and 16 past in 1 MiB. So you can't rely on the alignment for direct I/O, vector loads or cache lines.

**A heap is a value.** If you store one and go on using the original, you get a copy, with no warning. A copy costs the time and memory of its whole region. It's independent from then on, so the two can give out the same address for different bytes. To keep a heap in a record without copying it, make it there, or move it there and never use the old name again. Then reach it only through the record, and pass it to functions with `edit`.

```stet
type Cache { heap: ParkHeap }

fn Cache.add(edit self, value: [u8]) -> Int {
  address = @heap.allocate(value.size)
  @heap.bytes(address).copy_from(value)
  address
}

fn main() {
  var cache = Cache { heap: ParkHeap.new(1 << 20) }
  name = cache.add("hello")
  cache.heap.free(name)
}
```
`stet check FILE NAME --copies` shows where a function makes a copy.

**An address belongs to its own heap, and a mix-up may not be caught.** Another heap accepts it if one of its own live blocks has that address, and then frees, resizes or shows that block. That's likely, since heaps of the same size start at the same address: two new ones of 64 KiB both give 1,840 first.

## How it works
- **A small block** (up to 488 bytes) is parked when it's freed, on a list for its size that runs both ways through the blocks' own bytes (parked.stet). The next request of that size pops it, if it has that request's alignment.
- **Any other request** takes the smallest free block that holds it at its alignment, from a trie that branches on the bits of the size (trie.stet). Its top levels are flattened into tables. For sizes below 8 KiB, or less in a region under 2 MiB, all its levels are, so the usual search reads no block (size_lists.stet). If searches keep passing over blocks for their alignment, those go to a second trie, where later requests can rule out many at once (misfits.stet). A search that finds no room in one of its branches leaves a note there, so that the next needn't look again (room_notes.stet).
- **If there's no such block,** everything that was freed since the last merge is merged with its neighbors, and the search is repeated. Only then is a request refused. The reason that's recorded is `fragmented` (enough bytes, but no free block large enough), `misaligned` (a free block large enough, but not at that alignment) or `exhausted` (not enough bytes). Parked blocks count here only as bytes, even if one is large enough.

A resize takes the first of these steps that works (resizing.stet). A size of 0 keeps the block live. The old alignment isn't remembered, so pass it again if you still need it.
1. **Stay,** if the address has the alignment. A block that shrinks gives up its tail as if that were freed. One that grows takes the unused blocks right after it, free or parked, as far as it needs. What's left of the last is still unmerged if it was, and then parked if it's small. If they aren't enough, it takes none. Nothing is copied, and this isn't a request or a merge.
2. **Move** to the block that `allocate` would get without merging, and free the old one.
3. **Merge** everything, if anything is unmerged, and try 2 again. The reason is `exhausted` only if the unused bytes and the block's own are too few.
4. **Slide** to the lowest aligned address in the stretch of the block and any free block on each side. The old and new places may overlap, so there needn't be room for both.

A block has an 8-byte header, and is rounded up to a multiple of 16, and to at least 32. The region's tables take 1/128 of it, plus a few KB at most. Outside the region, the `ParkHeap` record is about 3 KB, and has a table of 1 to 16 KB.

A region of 2 MiB to 1 GiB is filled with zeros when the heap is made, so that it gets huge pages (storage.stet). That takes about 0.2 ms a MB, or 0.12 s for 512 MiB, and all of the region's memory at once, even if you never use it. A larger region takes memory only where it's touched.

## Speed
bench/long_run.stet keeps 200,000 blocks live, and replaces one 20 million times, with sizes that drift. That takes about 1.8 s in 512 MiB, and 2.0 s in 160 MiB, where it merges 8,000 times. Those times include making the heap. Over half of that is spent waiting for memory when a long-lived block is freed.

These are from bench/main.stet, for freeing a random block and allocating another. On a busy machine, all of these times can be several times longer.

| Live blocks | Time |
|-|-:|
| 100 of up to 256 bytes | 9 ns |
| 100,000 of up to 256 bytes | 27 ns |
| 1,000 of 500 to 32,000 bytes | 190 ns |
| 100,000 of up to 2,000 bytes | 100 ns |
| The same, aligned to 64 | 230 ns |
| 20,000 of up to 8,000 bytes, aligned to 4,096 | 400 ns |

Delayed work is paid for by the request that needs it, so this isn't a heap for hard deadlines. Merging a million scattered blocks takes about 0.1 s.

Trying to stay takes time in proportion to the unused blocks within the new size, even if they turn out to be too few. It takes no longer for a larger block, or for more blocks parked or free elsewhere. Shrinking a million blocks, and then growing each back into its parked tail, takes about 0.04 s.

`largest_available` takes time in proportion to the number of blocks, whether they're live, parked or free. That's about 0.02 ms for 1,000 blocks, 6 to 16 ms for 100,000, and 40 to 200 ms for a million. The longer times are for blocks of a KB or more, where each header is a cache miss. It counts unused neighbors as one stretch without merging them, so allocating the size that it gives may cause a merge.

## What's checked
**Proved,** of the code that you run, for any region, any calls and any bytes that you write. Wherever a block has to fit, that includes its header and rounding. A *free* block is an unused one that isn't parked.

Your blocks:
- A block is inside the region, has the size and alignment that you asked for, and overlaps no other. It keeps its bytes through any calls on other blocks, and through writes to other blocks.
- `free`, `resize`, `size_of` and `bytes` accept a live block's address. They refuse any other, and then change nothing.

Freeing and allocating:
- `free` changes no block but its own, so it merges nothing. A small block goes on top of the parked list for its size.
- A small allocation gets the top block of that list, if it has the alignment, with no search or merge. The block leaves the list.
- Any other allocation takes the smallest free block that holds it at its alignment. What's left on each side stays in one piece. No other block changes, the parked ones keep their order, and no merge is recorded.
- If no free block holds it, everything is merged, and it gets the smallest stretch of unused bytes that does. It's refused only if a live block or an end of the heap is in the way at every aligned address.
- An allocation is granted exactly if its size is at most what `largest_available` gives for its alignment. If that gives no size, every allocation with that alignment is refused.

Resizing:
- A resized block has its new size and alignment, and its old bytes up to the smaller size. No other live block changes.
- A resize is refused for room only if another live block or an end of the heap is in the way at every aligned address. The block then keeps its address, its size and all its bytes.
- Shrinking a block whose address has the alignment never fails, moves or merges.
- A block whose address has the alignment grows where it is, with no search or merge, if no other live block or end of the heap is in the way.
- Staying changes only the block, the tail that it gives up and the unused blocks that it grows into. What's left of the last one is as step 1 says, and the other parked blocks keep their order.
- A resize gets its address from the first of the four steps that works. Moving leaves the old block as `free` would, and sliding leaves everything merged.

Statistics:
- A merge is recorded exactly when a request finds no block and something is unmerged. The record has the request's number, size and alignment, the reason, the parked blocks and their bytes, whether it was a resize, and whether it was served. For an allocation, it also has the right `joins`, which is how many boundaries between blocks the merge removed.
- `reuses`, `searches`, `refusals`, `resizes` and the totals of `merges` start at 0, and count what the table of calls says. `recent()` gives the last 32 records, in order.
- In `usage`, `live` is the bytes that you asked for in live blocks, and `parked` and `free` are the whole sizes of those blocks. `bookkeeping` is the tables and the live blocks' headers and rounding. The four add up to the region's size.
- The blocks leave no gaps, and `list_blocks` lists them all, in order.
- A new heap has all of its region free, apart from at most 1/128 of it plus 8 KiB.

The compiler also checks that `allocate`, `resize`, `free` and `largest_available` never use the program's own heap, so a function that calls them can `claim never allocates`. It checks too that `largest_available` only reads the heap.

**Where the proofs stop.** They say what's true once a call returns or fails. These are only tested:
- that a valid call doesn't panic or loop forever, and how fast it is
- the `joins` of a merge that a resize caused
- which unused blocks are left when a resize moves after a merge
- that the other parked blocks keep their order when a resize moves

**Tested:** tests/ compares every block, the usage and the recent merges with a plain model after each step of random runs, in which blocks are allocated, resized and freed, and hold forged headers and footers. Each allocation there has to agree with `largest_available`, and some ask for just that size, or one byte more. test/large.stet runs a 5 GiB region, a million blocks, a block that grows over a million parked ones, and two million resizes in a crowded region. It also checks samples of the large requests against a search of every block, among 200,000 live blocks in a crowded region, and in deep tries with sizes of up to 512 MiB. test/speed.stet times aligned requests among 30,000 holes that are large enough, but often not at that alignment, and in a heap that has already served 150 million requests. It also times resizes that stay: of a 5 GiB block, and of blocks that grow into one of a million parked ones.

**Checked at run time:** every access to the region is in bounds, and no sum overflows. A negative size, or an alignment that isn't a power of two, panics. A region that the machine can't provide stops the program.

### Reading the proofs
Most of the claims are in parkheap.stet, and those about several calls are in proved.stet. layout.stet describes a region as a map of its blocks, which only proofs can see. Each list and trie proves that it holds just what was put in it, and writes only its own words. proofs/arena.stet says how they all agree with the layout, and each step in arena.stet keeps that true. searching.stet, merging.stet and resizing.stet are built from those steps. Proving it all afresh takes a few minutes.

Your own claims can use `is_live`, `contents`, `keeps_block`, `has_room_for` and `parked_for`, as proved.stet does. Your `stet prove` then proves the heap's claims that yours rest on.
