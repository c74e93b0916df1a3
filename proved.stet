// What a caller can prove with the heap's claims. This file has no `pub module` line, so the
// package's users can't import it.
import ./parkheap { ParkHeap }

// Code that mustn't touch the program's own heap can still use this one.
pub fn use_one_block(edit heap: ParkHeap, size: Size) {
  claim never allocates

  address = heap.resize(heap.allocate(0), size)
  heap.bytes(address).fill(0)
  heap.free(address)
}

// What's written to one block is what it then holds, and no other block changes.
pub fn write(edit heap: ParkHeap, address: Int, contents: [u8]) {
  claim fails == not (old heap).is_live(address)
  claim if succeeds { heap.contents(address) == contents }
  claim every other: Int { other == address or heap.keeps_block(old heap, other) }

  spec before = heap
  heap.bytes(address).copy_from(contents)
  prove every other: Int { other == address or heap.keeps_block(before, other) } by {
    before.live_blocks_are_apart(address, other)
    if before.is_live(other) { before.live_blocks_are_apart(other, address) }
  }
}

pub type Call =
  | allocate(Size, Alignment)
  | resize(Int, Size, Alignment)
  | free(Int)
  | write(Int, List<u8>)

pub type Alignment = Int where it.is_power_of_two()

// A block keeps its bytes through any calls at all, so long as none resizes, frees or writes to it.
pub fn make_other_calls(edit heap: ParkHeap, mine: Int, calls: [Call]) {
  claim if (old heap).is_live(mine) { heap.keeps_block(old heap, mine) }

  for call in calls {
    match call {
      :allocate(size, alignment) => _ = heap.allocate(size, alignment) catch _ { continue }
      :resize(address, size, alignment) => if address != mine {
        _ = heap.resize(address, size, alignment) catch _ { continue }
      }
      :free(address) => if address != mine {
        heap.free(address) catch _ {}
      }
      :write(address, contents) => if address != mine {
        write(edit heap, address, contents) catch _ {}
      }
    }
  }
}

// A block can be freed once, and only once.
pub fn free_twice(edit heap: ParkHeap, size: Size) -> Bool {
  claim succeeds and result

  address = heap.allocate(size) catch _ { return true }
  heap.free(address)
  heap.free(address) catch _ { return true }
  false
}

// Small blocks, of up to 488 bytes, come back in the opposite order to the one that they were freed
// in.
pub fn free_two_and_allocate_two(
  edit heap: ParkHeap,
  first: Int,
  second: Int,
  size: Size,
) -> (Int, Int) {
  spec before = old heap
  proved require before.is_live(first), before.is_live(second), first != second, size <= 488
  proved require before.contents(first).size == size, before.contents(second).size == size
  claim succeeds and result == (second, first) and heap.searches == before.searches

  proof {
    heap.live_blocks_are_apart(first, second)
    heap.live_blocks_are_apart(second, first)
  }

  spec earlier = heap.parked_for(size)
  heap.free(first)
  prove heap.parked_for(size) == earlier + [first]
  prove heap.is_live(second) and heap.contents(second).size == size
  proof heap.live_blocks_are_apart(second, first)
  heap.free(second)
  prove heap.parked_for(size) == earlier + [first] + [second]
  newer = heap.allocate(size)
  (newer, heap.allocate(size))
}

// A block that grows and then shrinks back has its bytes, wherever it went. If there's no room to
// grow, it's just as it was.
pub fn grow_and_shrink_back(edit heap: ParkHeap, address: Int, extra: Size) -> Int {
  spec before = old heap
  proved require before.is_live(address)
  claim succeeds and heap.is_live(result) and heap.contents(result) == before.contents(address)

  size = heap.size_of(address)
  grown = heap.resize(address, size + extra) catch _ { return address }
  heap.resize(grown, size)
}

// The size that's offered is granted, and one is offered whenever there's room for any block.
pub fn allocate_largest(edit heap: ParkHeap, alignment: Alignment) -> Int? {
  claim never allocates
  claim succeeds and (result is not none) == (old heap).has_room_for(0, alignment)
  claim if succeeds and result is some(address) { heap.is_live(address) }

  size = try heap.largest_available(alignment)
  heap.allocate(size, alignment)
}

// Any larger size is refused, and so is every size if none is offered.
pub fn allocate_more_than_offered(edit heap: ParkHeap, extra: Size, alignment: Alignment) -> Int {
  claim fails

  least = if heap.largest_available(alignment) is some(largest) { largest + 1 } else { 0 }
  heap.allocate(least + extra, alignment)
}
