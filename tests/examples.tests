// Short stories with exact addresses and counts. A new heap of 64 KiB has its first block at 1,840.
import parkheap { Block, Merge, NoRoom, NotLive, ParkHeap, Resizes }
import sim
import tasks
import ./helpers { kib }

test "scattered live blocks leave no room for a request, though most of the region is unused" {
  var heap = ParkHeap.new(64 * kib)
  for size in 24..=488 by 16 {
    blocks = List.filled_by(8, _ => heap.allocate(size))
    for block in blocks[1..] { heap.free(block) }
  }

  expect (heap.usage.live, heap.usage.parked, heap.usage.free) == (7680, 55_440, 336)
  expect heap.largest_available() == 3800
  expect heap.allocate(4000) fails NoRoom { size: 4000, alignment: 16 }
  expect heap.merges.recent() == [
    Merge {
      request: 241,
      size: 4000,
      alignment: 16,
      reason: :fragmented,
      parked_blocks: 210,
      parked_bytes: 55_440,
      joins: 181,
    },
  ]
}

// Returns a block of 24 bytes, after which come a parked one and the rest of the region.
fn allocate_before_parked(edit heap: ParkHeap) -> Int {
  a = heap.allocate(24)
  heap.free(heap.allocate(24))
  a
}

test "what a growing block leaves of a merged one is free, however small it is" {
  var heap = ParkHeap.new(64 * kib)
  a = allocate_before_parked(edit heap)
  expect heap.resize(a, 63_656) == a
  expect heap.list_blocks()[1..] == [Block { address: 65_504, size: 32, state: :free }]
  expect heap.allocate(24) == 65_504
  expect (heap.reuses, heap.searches, heap.merges.count) == (0, 3, 0)
}

test "a block grows over a parked one to the region's end, with no merge" {
  var heap = ParkHeap.new(64 * kib)
  a = allocate_before_parked(edit heap)
  expect heap.resize(a, 63_688) == a
  expect (heap.usage.parked, heap.usage.free, heap.merges.count) == (0, 0, 0)
}

test "a block that would pass the region's end by a byte is refused, and keeps its bytes" {
  var heap = ParkHeap.new(64 * kib)
  a = allocate_before_parked(edit heap)
  heap.bytes(a).copy_from("twenty-four bytes in all")
  expect heap.resize(a, 63_689) fails NoRoom { size: 63_689, alignment: 16 }
  expect heap.bytes(a).utf8_lossy() == "twenty-four bytes in all"
  expect heap.merges.recent() == [
    Merge {
      request: 3,
      size: 63_689,
      alignment: 16,
      reason: :exhausted,
      parked_blocks: 1,
      parked_bytes: 32,
      joins: 1,
      is_resize: true,
    },
  ]
}

test "a resize takes the block that was parked last, and the others keep their order" {
  var heap = ParkHeap.new(64 * kib)
  a = heap.allocate(24)
  _ = heap.allocate(100)
  (c, d, e) = (heap.allocate(100), heap.allocate(100), heap.allocate(100))
  for block in [d, c, e] { heap.free(block) }
  expect heap.resize(a, 100) == e and heap.resizes.bytes_copied == 24
  expect (heap.allocate(100), heap.allocate(100)) == (c, d)
  expect (heap.reuses, heap.searches, heap.merges.count) == (3, 5, 0)
}

test "an aligned request reuses a parked block only if that's on top" {
  var heap = ParkHeap.new(64 * kib)
  plain = List.filled_by(3, _ => heap.allocate(24))
  expect heap.allocate(24, 64) == 1984
  heap.free(1984)
  heap.free(plain[0])
  expect heap.allocate(24, 64) == 2048 and (heap.reuses, heap.searches) == (0, 5)
  expect heap.allocate(24) == 1840
  expect heap.allocate(24, 64) == 1984
  expect (heap.reuses, heap.searches, heap.merges.count) == (2, 5, 0)
}

test "a resize to the same size keeps its address, and a refused one counts only as a request" {
  var heap = ParkHeap.new(64 * kib)
  a = heap.allocate(100)
  _ = heap.allocate(100)
  expect heap.resize(a, 100) == a
  expect heap.resize(a, 70_000) fails NoRoom { size: 70_000, alignment: 16 }
  expect heap.resizes == Resizes { kept_address: 1, changed_address: 0, bytes_copied: 0 }
  expect (heap.searches, heap.refusals, heap.merges.count) == (3, 1, 0)
}

test "a bad size or alignment panics, even for an address that isn't live" {
  sim.allow_panics(2)
  (size, alignment) = each((-1, 16), (8, 24), (8, 0), (8, -16))
  expect tasks.isolated(() => {
    var heap = ParkHeap.new(64 * kib)
    heap.allocate(size, alignment)
  }) fails tasks.StopReport { .. }

  expect tasks.isolated(() => {
    var heap = ParkHeap.new(64 * kib)
    heap.resize(0, size, alignment)
  }) fails tasks.StopReport { .. }
}

test "a good size and alignment for an address that isn't live is a failure" {
  var heap = ParkHeap.new(64 * kib)
  expect heap.resize(0, 8, 16) fails NotLive { address: 0 }
}
