// Runs the heap at sizes that the ordinary tests can't reach. Any of these would take hours if a
// request or a merge looked at every block.
import parkheap { ParkHeap }

const gib = 1 << 30

fn check(is_true: Bool, what: Str) {
  if not is_true { panic("expected that {what}") }
}

// Only the pages that hold headers are touched.
fn addresses_beyond_32_bits() {
  var heap = ParkHeap.new(5 * gib)
  room = heap.usage.free
  huge = heap.allocate(4 * gib + 1)
  small = heap.allocate(5, 1 << 20)
  heap.bytes(small).copy_from("hello")
  check(small > 4 * gib and heap.bytes(huge).size == 4 * gib + 1, "sizes keep their high bits")
  heap.free(huge)
  check(heap.bytes(small).utf8_lossy() == "hello", "a live block keeps its bytes")
  heap.free(small)
  check(heap.allocate(room - 8) == huge, "the whole region is one block again")
}

// Each of these requests leaves a gap that's large enough for the next, but not aligned for it.
fn many_gaps(count: Size, size: Int, alignment: Int) {
  var heap = ParkHeap.new(2 * count * alignment)
  for _ in 0..count {
    check(heap.allocate(size, alignment) % alignment == 0, "each block is aligned")
  }

  check(heap.merges.count == 0, "nothing is merged while there's room")
}

// The region is full, and each request needs the two blocks that were just freed to be merged.
fn many_merges(count: Size) {
  var heap = ParkHeap.new(64 * count), addresses = List<Int>()
  loop {
    addresses.push(heap.allocate(24) catch _ { break })
  }

  for at in 0..addresses.size - 1 by 2 {
    heap.free(addresses[at])
    heap.free(addresses[at + 1])
    check(heap.allocate(56) == addresses[at], "the pair is merged")
  }

  check(heap.merges.count_for(:fragmented) == addresses.size / 2, "each merge is counted")
}

fn main() {
  addresses_beyond_32_bits()
  many_gaps(1_000_000, size: 8, alignment: 64)
  many_gaps(100_000, size: 600, alignment: 2048)
  many_merges(1_000_000)
}
