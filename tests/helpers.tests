// What the tests of a whole heap share.
import parkheap { NotLive, ParkHeap }

pub const kib = 1 << 10
pub const mib = 1 << 20

// Allocates the rest of a heap whose free bytes are all in one block, and returns that address.
pub fn fill_up(edit heap: ParkHeap) -> Int { heap.allocate(heap.usage.free - 8) }

// What each of a heap's live blocks should hold, by its address.
pub type Contents { pub readonly blocks: Map<Int, List<u8>> }

pub fn Contents.new() -> Contents { Contents { blocks: Map() } }

// A block should keep the bytes that it has now.
pub fn Contents.remember(edit self, heap: ParkHeap, address: Int) {
  @blocks[address] = copy heap.bytes(address)
}

pub fn Contents.check(self, heap: ParkHeap) {
  for address, bytes in @blocks { expect heap.bytes(address) == bytes }
}

// Frees a block that has to have kept its bytes, and can't be freed again.
pub fn Contents.free(edit self, edit heap: ParkHeap, address: Int) {
  expect @blocks.swap_remove(address) is some(bytes) and heap.bytes(address) == bytes
  heap.free(address)
  expect heap.free(address) fails NotLive { address }
}

// Resizes a block, which has to keep its bytes up to the smaller size. A failure changes none.
pub fn Contents.resize(
  edit self,
  edit heap: ParkHeap,
  address: Int,
  size: Int,
  alignment: Int,
) -> Int {
  resized = heap.resize(address, size, alignment) catch e {
    @check(heap)
    fail e
  }

  earlier = @blocks.swap_remove(address) else panic("the block was live")
  kept = min(earlier.size, size)
  expect heap.size_of(resized) == size and heap.bytes(resized)[..kept] == earlier[..kept]
  if resized != address { expect heap.bytes(address) fails NotLive { address } }
  @remember(heap, resized)
  resized
}
