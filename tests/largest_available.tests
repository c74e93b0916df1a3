import parkheap { NoRoom, ParkHeap }
import sim
import tasks
import ./helpers { fill_up, kib }

// Allocates A, B of 24 bytes and C, fills up, and frees A and C. Returns C's address.
fn leave_two_holes(edit heap: ParkHeap, a_size: Int, c_size: Int) -> Int {
  (a, _, c) = (heap.allocate(a_size), heap.allocate(24), heap.allocate(c_size))
  _ = fill_up(edit heap)
  heap.free(a)
  heap.free(c)
  c
}

test "a new heap offers its one free block, less the header" {
  var heap = ParkHeap.new(64 * kib)
  expect heap.largest_available() == 63_688
  expect heap.allocate(63_689) fails NoRoom { .. }
  expect heap.allocate(63_688) == 1840
  expect heap.largest_available() is none
}

test "the answer follows a resize, and asking isn't a request" {
  var heap = ParkHeap.new(64 * kib)
  a = heap.allocate(1000)
  expect heap.largest_available() == 62_680
  _ = heap.resize(a, 5000)
  expect heap.largest_available() == 58_680
  expect (heap.reuses, heap.searches, heap.refusals) == (0, 1, 0)
}

test "holes with a live block between them don't add up" {
  var heap = ParkHeap.new(64 * kib)
  c = leave_two_holes(edit heap, 1000, 3000)
  expect heap.usage.free == 4016 and heap.largest_available() == 3000
  expect heap.allocate(3000) == c
  expect heap.largest_available() == 1000
}

test "parked and free neighbors add up, and asking doesn't merge them" {
  var heap = ParkHeap.new(64 * kib)
  neighbors = [heap.allocate(104), heap.allocate(1000), heap.allocate(24)]
  _ = fill_up(edit heap)
  for block in neighbors { heap.free(block) }
  blocks = heap.list_blocks()
  expect heap.largest_available() == 112 + 1008 + 32 - 8
  expect heap.list_blocks() == blocks and heap.merges.count == 0
  expect heap.allocate(1144) == neighbors[0]
  expect heap.merges.recent().map(merge => merge.request) == [5]
}

test "the bytes before an aligned address aren't offered" {
  heap = ParkHeap.new(64 * kib)
  expect heap.largest_available(1) == 63_688
  expect heap.largest_available(4096) == 61_432
  expect heap.largest_available(32_768) == 32_760
  expect heap.largest_available(65_536) is none
  expect heap.largest_available(1 << 62) is none
}

test "an alignment that isn't a power of two panics, even in a heap with no blocks" {
  sim.allow_panics(1)
  (region_size, alignment) = (each(64 * kib, 0), each(48, 0, -16, Int.min_value()))
  expect tasks.isolated(() => {
    ParkHeap.new(region_size).largest_available(alignment)
  }) fails tasks.StopReport { .. }
}

test "a smaller hole may hold the largest aligned block" {
  var heap = ParkHeap.new(64 * kib)
  c = leave_two_holes(edit heap, 2200, 1000)
  expect heap.largest_available() == 2200
  expect heap.largest_available(4096) == 984
  expect heap.allocate(984, 4096) == 4096 and c < 4096 < c + 1000
}

test "there's no size unless the smallest block fits" {
  var heap = ParkHeap.new(64 * kib)
  _ = heap.allocate(63_656)
  expect heap.largest_available() == 24

  heap = ParkHeap.new(64 * kib)
  _ = heap.allocate(63_672)
  expect heap.usage.free == 16 and heap.largest_available() is none

  expect ParkHeap.new(0).largest_available() is none
}
