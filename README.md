# parkheap
This is a general-purpose heap that lives inside one region of bytes. Use it when a program should allocate, resize and free blocks of any size within a fixed amount of memory, and be able to see where that memory went.

It's quickest for a program that frees a small block and soon asks for the same size again. The heap *parks* such a block, which means keeping it as it is for the next request of its size. It merges unused neighbors only when a request can't be served otherwise.

## Getting started
Add it to a program with `stet add DIR you/parkheap`, where DIR is this folder. Then put this in src/main.stet, and run it with `stet run`.

```stet
import you/parkheap { ParkHeap }

fn main() {
  var heap = ParkHeap.new(64 * 1024)
  name = heap.allocate(5)
  heap.bytes(name).copy_from("hello")
  page = heap.allocate(4096, alignment: 4096)
  Console.print("{heap.bytes(name).utf8_lossy()} is at {name}, and a page is at {page}")

  greeting = heap.resize(name, 12)  // It may move, so use the address that's returned.
  heap.bytes(greeting)[5..].copy_from(", world")
  Console.print(heap.bytes(greeting).utf8_lossy())

  heap.free(greeting)
  Console.print("{heap.usage}")

  if heap.largest_available() is some(size) { Console.print("{size} bytes would fit") }
  _ = heap.allocate(100_000) catch e { Console.print("{e}") }
}
```

It prints:

```text
hello is at 1840, and a page is at 4096
hello, world
4096 live + 32 parked + 59552 free + 1856 bookkeeping = 65536
57320 bytes would fit
the heap has no room for 100000 bytes aligned to 16
```

For a longer example, `stet run demo/main.stet` draws a region as it's used.

## Allocating, resizing and freeing
A block is known by its *address*, which is an offset into the region. An address is never 0, so you can store addresses inside blocks, with 0 for none. A block is *live* from when it's allocated until it's freed.

| Call | What it does |
|-|-|
| `ParkHeap.new(region_size)` | It makes a heap that owns a region of that many bytes. |
| `allocate(size, alignment = 16)` | It returns a new block's address, or fails with `NoRoom`. |
| `resize(address, size, alignment = 16)` | It gives a block a new size, keeps its bytes up to the smaller size, and returns its address, which may be a new one. A size of 0 keeps the block live. If it fails with `NoRoom`, the block is as it was. |
| `free(address)` | It gives a block back. |
| `bytes(address)` | It gives a block's bytes, to read or change in place. You can't read one block's while you change another's, so copy between blocks through a buffer. |
| `size_of(address)` | It returns the size that you asked for. |
| `largest_available(alignment = 16)` | It returns the largest size that `allocate` would grant now, or none if it would refuse even 0. It changes nothing, and doesn't say how far a live block could be resized. |
| `list_blocks()` | It lists every block's address, size and state, in order. |

A call that's given anything but a live block's address fails with `NotLive`, and changes nothing. A negative size, or an alignment that isn't a power of two, panics.

### Which block you get
Each block has an 8-byte header, and is rounded up to a multiple of 16, and to at least 32. A *small* block, of up to 488 bytes, is parked when it's freed. Any unused block that isn't parked is *free*. Freeing never merges anything.

An allocation takes the first of these that works.
1. **Reuse** the block of its size that was parked last, if that has the alignment.
2. **Search** for the smallest free block that holds it at its alignment. What's left on each side stays in one piece.
3. **Merge** all unused neighbors, if any block hasn't been merged since it was freed, and search again.

A resize takes the first of these that works.
1. **Stay,** if the address has the alignment. A block that shrinks gives up its tail as if that were freed. One that grows takes the unused blocks right after it, free or parked, as far as it needs. What's left of the last is still unmerged if it was, and then parked if it's small. If they aren't enough, it takes none. Nothing is copied or merged.
2. **Move** to the block that an allocation would get without merging, and free the old one.
3. **Merge** as an allocation does, and move if the search then finds a block.
4. **Slide** to the lowest aligned address in the stretch of the block and any free block on each side. The old and new places may overlap, so there needn't be room for both.

### Statistics
A *request* is an allocation, or a resize that can't stay. You can read these fields of a heap at any time.

| Field | What it holds |
|-|-|
| `usage` | `live` is the bytes that you asked for in live blocks, and `parked` and `free` are the whole sizes of those blocks. `bookkeeping` is the heap's tables, and the live blocks' headers and rounding. The four add up to `region`. |
| `reuses`, `searches`, `refusals` | These count the requests that took a parked block, needed a search, or failed after one. |
| `resizes` | It counts the resizes that `kept_address` and that `changed_address`, and the `bytes_copied` by those. |
| `merges` | It has a `count`, a `count_for(reason)`, and totals of `parked_blocks` and `parked_bytes`. `recent()` returns the last 32 records, oldest first. |

A merge's record gives the number, size and alignment of the request that caused it, whether that `is_resize`, and whether it `was_served`. It also gives the parked blocks and their bytes, and the `joins`, which are the boundaries between blocks that the merge removed. Its reason is one of these:
- `exhausted`: there weren't enough unused bytes. For a resize, the block's own count as unused.
- `misaligned`: a free block was large enough, but not at that alignment.
- `fragmented`: there were enough unused bytes, but no free block was large enough. Parked blocks count only as bytes here, even if one was large enough.

## Limits
**A request can be refused while most of the region is unused.** Delayed merging scatters live blocks, since a request takes fresh bytes while freed blocks of other sizes stay parked. A merge can't move the live ones. In 64 KiB, take each size from 24 to 488 in steps of 16, allocate eight blocks and free all but the first. Only 7,680 bytes are then live, but the largest available size is 3,800, and a request for 4,000 is refused. So allocate large blocks early, or give them a heap of their own.

**A heap can come to use all of its region's memory, however little is live.** Blocks that keep moving work their way to the region's end before anything is merged. In 5 GiB, two buffers that each grow by 64 bytes in turn, up to 4 MiB, take 6 s, copy 25 GiB and touch the whole region. Doubling each buffer instead takes about 4 ms. So grow buffers by doubling.

**A region that the machine can't provide stops the program,** since `ParkHeap.new` can't fail. A region of 2 MiB to 1 GiB takes all of its memory at once, while a larger one takes memory only where it's touched. So make a region no larger than the memory that you can spare.

**Bytes aren't cleared.** A new block, or the part that a resize adds, can show what its last owner wrote. Overwrite a secret before you free or resize its block.

**A wrong address may not be caught.** As with `malloc`, an old address refers to a new block once it has been given out again. A parked block is reused at once, so a second `free` often frees someone else's block. Another heap also accepts an address if one of its own live blocks has it. That's likely, since heaps of the same size start at the same address.

**A resize doesn't remember the old alignment.** Pass it again if you still need it.

**An aligned block isn't aligned in the machine's memory.** Only its offset in the region is, and the region may start anywhere. So you can't rely on the alignment for direct I/O, vector loads or cache lines.

**A heap is a value.** If you store one and go on using the original, you get a copy, with no warning. A copy costs the time and memory of its whole region. It's independent from then on, so the two can give out the same address for different bytes. `stet check FILE NAME --copies` shows where a function makes one. To keep a heap in a record without copying it, make it there, or move it there and never use the old name again. Then reach it only through the record, and pass it to functions with `edit`.

```stet
import you/parkheap { ParkHeap }

type Cache { heap: ParkHeap }

fn Cache.add(edit self, value: [u8]) -> Int {
  address = @heap.allocate(value.size)
  @heap.bytes(address).copy_from(value)
  address
}

fn main() {
  var cache = Cache { heap: ParkHeap.new(1 << 20) }
  name = cache.add("hello")
  cache.heap.free(name)
}
```

## Speed
These times are from bench/main.stet, for freeing a random block and allocating another. On a busy machine, any time on this page can be several times longer.

| Live blocks | Time |
|-|-:|
| 100 of up to 256 bytes | 9 ns |
| 100,000 of up to 256 bytes | 27 ns |
| 1,000 of 500 to 32,000 bytes | 190 ns |
| 100,000 of up to 2,000 bytes | 100 ns |
| The same, aligned to 64 | 230 ns |
| 20,000 of up to 8,000 bytes, aligned to 4,096 | 400 ns |

bench/long_run.stet keeps 200,000 blocks live, and replaces one 20 million times, with sizes that drift. That takes about 1.8 s in 512 MiB, and 2.0 s in 160 MiB, where it merges 8,000 times. Those times include making the heap, which takes about 0.2 ms a MB for a region that takes its memory at once.

Delayed work is paid for by the request that needs it, so this isn't a heap for hard deadlines. Merging a million scattered blocks takes about 0.1 s.

Trying to stay takes time in proportion to the unused blocks within the new size, even if they turn out to be too few. Shrinking a million blocks, and then growing each back into its parked tail, takes about 0.04 s.

`largest_available` reads every block's header, so it's far slower than allocating. It takes about 0.02 ms for 1,000 blocks, 6 to 16 ms for 100,000, and 40 to 200 ms for a million. It counts unused neighbors as one stretch without merging them, so allocating the size that it gives may cause a merge.

## What's proved, and what's only tested
The proofs are about the code that you run, and hold for any region, any calls and any bytes that you write. They say what's true once a call returns or fails. Wherever a block has to fit, that includes its header and rounding.

**These are proved:**
- A block is inside the region, has the size and alignment that you asked for, and overlaps no other. It keeps its bytes through any calls on other blocks, and through writes to other blocks.
- A resized block keeps its bytes up to the smaller size. If the resize is refused, it keeps its address, its size and all its bytes.
- `free`, `resize`, `size_of` and `bytes` accept exactly the addresses of live blocks, and change nothing if they refuse one.
- Each allocation and resize gets its address from the first of its steps that works. So shrinking a block whose address has the alignment never fails, moves or merges.
- `free` changes no block but its own, and puts a small one on top of those that are parked for its size. An allocation that doesn't merge, and a resize that stays, change only what their steps say. In both, the other parked blocks keep their order.
- Moving leaves the old block as `free` would. Sliding leaves everything merged, and so does an allocation's merge.
- A request is refused only if another live block or an end of the heap is in the way at every aligned address.
- An allocation is granted exactly if `largest_available` gives at least its size, for its alignment.
- The statistics count what their section says, apart from a resize's `joins`. A merge is recorded exactly when a request finds no block and something is unmerged.
- The blocks leave no gaps, and `list_blocks` lists them all.
- A new heap has all of its region free, apart from at most 1/128 of it plus 8 KiB.
- `allocate`, `resize`, `free` and `largest_available` never use the program's own heap, so a function that calls them can `claim never allocates`.

Your own claims can use `is_live`, `contents`, `keeps_block`, `has_room_for` and `parked_for`, as proved.stet does. Your `stet prove` then proves the heap's claims that yours rest on.

**These are only tested:**
- A valid call doesn't panic or loop forever, and is as fast as it should be. Accesses to the region and sums that aren't proved safe are checked as they run.
- A merge that a resize caused has the right `joins`.
- The right unused blocks are left when a resize moves after a merge.
- The other parked blocks keep their order when a resize moves.

The tests in tests/ compare every block, the usage, the recent merges and `largest_available` with a plain model, through random runs whose blocks hold forged headers and footers. test/large.stet runs a region of 5 GiB, a million blocks and two million resizes, and checks samples of its large requests against a search of every block. test/speed.stet times aligned requests among 30,000 holes and in an old heap, and resizes that stay among a million parked blocks. test/readme.sh runs this page's examples.

## How it works
The region begins with the heap's tables, and the blocks follow. Outside the region, the `ParkHeap` record is about 3 KB, and has a table of 1 to 16 KB.

| Files | What they do |
|-|-|
| parkheap.stet, vocabulary.stet | The first has the public calls and their claims, and the second has the terms that those claims use. |
| allocating.stet, resizing.stet, reading.stet | These take the steps of an allocation and of a resize, and read blocks for the other calls. |
| searching.stet, merging.stet, staying.stet, sliding.stet | These do the work of those steps. |
| arena.stet | It moves one block at a time between states, and all of that work is built from those moves. |
| blocks.stet, storage.stet | The first lays out headers and footers. The second makes the region, and fills one of middling size so that it gets huge pages. |
| parked.stet | It keeps a list for each small size, which runs both ways through the parked blocks' own bytes. |
| trie.stet, size_lists.stet | These hold the free blocks, in a trie that branches on the bits of a size. Its top levels are flattened into tables. For sizes below 8 KiB, or less in a region under 2 MiB, all its levels are, so the usual search reads no block. |
| misfits.stet, room_notes.stet | Blocks that searches keep passing over for their alignment go to a second trie, where a request can rule out many at once. A search that finds no room in a branch leaves a note there. |
| unmerged.stet, links.stet | These list the tries' unmerged blocks, so that a merge can find them. |
| usage.stet, merges.stet | These keep the statistics. |
| layout.stet, proofs/ | The first describes a region as a map of its blocks, which only proofs can see. Each list and trie proves that it holds just what was put in it, and writes only its own words. proofs/arena.stet says how they all agree with the layout. |

To check a change, run `stet prove --thorough`, which takes a few minutes the first time, and then `stet test --thorough --scripts`.
