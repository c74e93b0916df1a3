// What a caller can prove with the heap's claims. This file has no `pub module` line, so the
// package's users can't import it.
import ./parkheap { ParkHeap }

// Code that mustn't touch the program's own heap can still use this one.
pub fn use_one_block(edit heap: ParkHeap, size: Size) {
  claim never allocates

  address = heap.allocate(size)
  heap.bytes(address).fill(0)
  heap.free(address)
}
