import random
import sim
import ./blocks { set_word, word }
import ./tests/helpers { fill_up }

fn ParkHeap.states(self) -> List<BlockState> { @list_blocks().map(block => block.state) }

test "a block has the bytes that were asked for, and keeps them" {
  var heap = ParkHeap.new(4096)
  greeting = heap.allocate(5)
  heap.bytes(greeting).copy_from("hello")
  other = heap.allocate(600)
  heap.bytes(other).fill(0xff)
  heap.free(other)
  expect heap.bytes(greeting).utf8_lossy() == "hello"
}

test "blocks of no bytes have addresses of their own" {
  var heap = ParkHeap.new(4096)
  first = heap.allocate(0)
  expect heap.allocate(0) != first and heap.bytes(first).is_empty()
}

test "small blocks are parked, and the last one parked is reused first" {
  var heap = ParkHeap.new(4096)
  size = each(0, 24, 25, max_small_request)
  first = heap.allocate(size)
  second = heap.allocate(size)
  heap.free(first)
  heap.free(second)
  expect heap.states() == [:parked, :parked, :free]
  expect heap.allocate(size) == second
  expect heap.allocate(size) == first
  expect (heap.reuses, heap.searches, heap.merges.count) == (2, 2, 0)
}

test "large blocks are neither parked nor merged when they're freed" {
  var heap = ParkHeap.new(4096)
  first = heap.allocate(max_small_request + 1)
  second = heap.allocate(max_small_request + 1)
  heap.free(first)
  heap.free(second)
  expect heap.states() == [:free, :free, :free]
}

test "a large request takes the smallest block that holds it" {
  var heap = ParkHeap.new(1 << 16)
  var holes = List<Int>()
  for size in [9000, 1000, 8300, 8400] { holes.push(heap.allocate(size)) }
  for hole in holes { heap.free(hole) }
  expect heap.allocate(8250) == holes[2]
  expect heap.allocate(8250) == holes[3]
  expect heap.allocate(600) == holes[1]
}

test "usage follows a block from live to parked" {
  var heap = ParkHeap.new(4096)
  empty = heap.usage
  block = heap.allocate(100)
  expect heap.usage.live == 100 and heap.usage.bookkeeping == empty.bookkeeping + 12
  heap.free(block)
  expect heap.usage.live == 0 and heap.usage.parked == 112 and heap.usage.free == empty.free - 112
  expect heap.usage.bookkeeping == empty.bookkeeping
}

test "a region of any size gives out all of its free bytes, and no more" {
  for region_size in 0..1200 {
    var heap = ParkHeap.new(region_size)
    room = heap.usage.free
    expect heap.allocate(max(room - 7, 0)) fails NoRoom { .. }
    if room > 0 {
      block = heap.allocate(room - 8)
      heap.bytes(block).fill(0xff)
      expect heap.allocate(0) fails NoRoom { .. }
      heap.free(block)
      expect heap.allocate(room - 8) == block
    }
  }
}

test "a huge request is refused" {
  var heap = ParkHeap.new(4096)
  size = each(4096, 1 << 56, Int.max_value())
  expect heap.allocate(size) fails NoRoom { size, alignment: 16 }
}

test "only a live block's address is accepted" {
  var heap = ParkHeap.new(4096)
  live = heap.allocate(200)
  small = heap.allocate(40)
  large = heap.allocate(600)
  heap.free(small)
  heap.free(large)

  // Every word of the live block now looks like a live block's header.
  header = word(heap.arena.region, live - word_size)
  for at in 0..200 by 8 { heap.bytes(live).store_le64(at, u64(header)) }

  before = heap
  for address in List.filled_by(4200, i => i - 50) + [Int.min_value(), Int.max_value()] {
    if address == live { continue }
    expect heap.free(address) fails NotLive { address }
    expect heap.bytes(address) fails NotLive { address }
  }

  expect (heap.arena.region, heap.usage, heap.list_blocks())
    == (before.arena.region, before.usage, before.list_blocks())
}

test "a copy of a heap is independent, and an address means something in each" {
  var heap = ParkHeap.new(1 << 16)
  var other = copy heap
  address = heap.allocate(5)
  expect other.free(address) fails NotLive { address }
  expect other.allocate(5) == address

  heap.bytes(address).copy_from("first")
  other.bytes(address).copy_from("other")
  other.free(address)
  expect heap.bytes(address).utf8_lossy() == "first"
}

// Fills a heap with blocks of one size, and what's left with blocks that stay live.
fn ParkHeap.fill_with(edit self, size: Int) -> List<Int> {
  var addresses = List<Int>()
  loop {
    addresses.push(@allocate(size) catch _ { break })
  }

  loop {
    _ = @allocate(0) catch _ { break }
  }

  addresses
}

test "neighbors are merged for a request that needs them, in whatever order they were freed" {
  var heap = ParkHeap.new(8192)
  size = each(104, 600)
  addresses = heap.fill_with(size)
  for index in each([1, 2, 3], [3, 2, 1], [1, 3, 2], [2, 1, 3]) { heap.free(addresses[index]) }
  expect heap.allocate(3 * (size + 8) - 8) == addresses[1]
  expect heap.usage.parked == 0
}

test "a parked block is cut up for a smaller request only when there's nothing else" {
  var heap = ParkHeap.new(4096)
  parked = heap.allocate(200)
  heap.free(parked)
  expect fill_up(edit heap) != parked
  expect heap.usage.parked == 208
  expect heap.allocate(10) == parked
}

test "what's left of a freed block is still merged with its neighbor" {
  var heap = ParkHeap.new(8192)
  addresses = heap.fill_with(1016)
  heap.free(addresses[1])
  left = each(16, 32, 496, 512)
  expect heap.allocate(1016 - left) == addresses[1]
  heap.free(addresses[2])
  expect heap.allocate(1016 + left) == addresses[2] - left
}

test "a block that has been merged away can't be freed again" {
  var heap = ParkHeap.new(4096)
  addresses = heap.fill_with(104)
  heap.free(addresses[1])
  heap.free(addresses[2])
  expect heap.allocate(200) == addresses[1]
  expect heap.free(addresses[2]) fails NotLive { .. }
}

test "the newest block's address is refused once it's freed, and once it's merged away" {
  var heap = ParkHeap.new(4096)
  expect heap.bytes(0) fails NotLive { .. }
  first = heap.allocate(104)
  newest = heap.allocate(104)
  header = word(heap.arena.region, newest - word_size)
  heap.free(first)
  heap.free(newest)
  expect heap.bytes(newest) fails NotLive { .. }

  // Even a live header in its old place doesn't bring it back.
  expect heap.allocate(4096) fails NoRoom { .. }
  set_word(edit heap.arena.region, newest - word_size, header)
  expect heap.bytes(newest) fails NotLive { .. }
}

test "a block has the alignment that was asked for" {
  var heap = ParkHeap.new(1 << 18)
  size = each(0, 100, 5000)
  for exponent in 0..=16 {
    expect heap.allocate(size, 1 << exponent) % max(1 << exponent, 16) == 0
  }
}

test "an alignment that no address in the region has is refused" {
  var heap = ParkHeap.new(4096)
  alignment = each(4096, 1 << 40, 1 << 62)
  expect heap.allocate(1, alignment) fails NoRoom { size: 1, alignment }
  expect heap.allocate(1, 2048) == 2048
}

test "an aligned block is reused without any room to spare" {
  var heap = ParkHeap.new(1 << 16)
  size = each(64, 4096)
  block = heap.allocate(size, 4096)
  heap.free(block)
  expect heap.allocate(size, 4096) == block
}

test "the gap before an aligned block is still used after it has been passed over" {
  var heap = ParkHeap.new(1 << 16)
  first = heap.allocate(2040, 4096)
  _ = heap.allocate(2040, 4096)
  _ = heap.allocate(2040, 4096)
  expect not heap.arena.misfits.is_empty()

  gaps = [heap.allocate(2040), heap.allocate(2040)]
  expect gaps.sorted() == [first + 2048, first + 4096 + 2048]
}

// Counts the blocks that are large enough for a request, but that it would have to pass over.
fn ParkHeap.count_in_the_way(self, size: Int, alignment: Int) -> Int {
  needed = block_size_for(size)
  @list_blocks().count(block => {
    block.state == :free
      and needed <= block.size < needed + padding(block.address, alignment)
      and not has_flag(@arena.region, block.address, misfit_flag)
  })
}

// The gaps that larger alignments leave are in lists that their searches don't look at.
test "a run of aligned requests passes over a few blocks each, however old the heap is" (
  seed: u32,
) {
  var rng = random.new(seed), heap = ParkHeap.new(2 << 20), passed_over = 0
  heap.searches = 1 << rng.below(50)
  alignment = 1 << rng.between(6, 11)
  largest = rng.between(1, alignment / 2 - 8)
  for _ in 0..300 {
    size = rng.below(largest)
    passed_over += heap.count_in_the_way(size, alignment)
    _ = heap.allocate(size, alignment)
  }

  expect passed_over <= 300 * 10
}

test "the statistics say which request caused a merge, and why" {
  var heap = ParkHeap.new(4096)
  addresses = heap.fill_with(104)
  for address in addresses[..3] { heap.free(address) }
  expect heap.merges.count == 0

  request = heap.reuses + heap.searches + 1
  heap.free(heap.allocate(300))
  expect heap.allocate(0, 2048) fails NoRoom { .. }
  heap.free(addresses[5])
  expect heap.allocate(1000) fails NoRoom { .. }

  // Nothing is left to merge for this one.
  expect heap.allocate(1000) fails NoRoom { .. }

  expect heap.merges.recent().map(merge => "{merge}") == [
    "request {request} (300 bytes, aligned to 16): fragmented, "
      + "merged 3 parked blocks of 336 bytes with 2 joins, then served",
    "request {request + 1} (0 bytes, aligned to 2048): fragmented, "
      + "merged 1 parked block of 320 bytes with 1 join, then refused",
    "request {request + 2} (1000 bytes, aligned to 16): exhausted, "
      + "merged 1 parked block of 112 bytes with 0 joins, then refused",
  ]
}

test "a merge that only alignment called for is recorded as such" {
  var heap = ParkHeap.new(4096)
  block = heap.allocate(100, 2048)
  _ = heap.allocate(100)
  heap.free(block)
  expect heap.allocate(50, 2048) == block
  expect heap.merges.count == 1 and heap.merges.count_for(:misaligned) == 1
}

test "a region is all there, and zeroed, whichever way it was made" {
  var heap = ParkHeap.new(each(1 << 16, (1 << 16) + 1, (1 << 17) + 24, (1 << 21) + 8200))
  (size, alignment) = each((1000, 16), (8170, 16), (70_000, 16), (5000, 4096), (100, 1 << 16))
  is_copied = each(false, true)
  loop {
    if is_copied { heap = copy heap }
    block = heap.allocate(size, alignment) catch _ { break }

    // The heap has written its links to the start of the block.
    expect heap.bytes(block)[48..] == List.filled(size - 48, u8(0))
    expect heap.bytes(heap.usage.region - 16) fails NotLive { .. }
  }

  _ = heap.fill_with(24)
  expect heap.list_blocks().all(block => block.state == :live or block.size == 16)
}

test "allocating never uses the program's own heap" {
  original = ParkHeap.new(each(4096, 1 << 22))
  var heap = copy original
  used = sim.bytes_allocated(() => {
    for step in 0..3000 {
      block = heap.allocate(step * 37 % 9000, 1 << (step % 13)) catch _ { continue }
      if step % 3 != 0 { heap.free(block) }
    }
  })

  expect used == 0 and heap.merges.count > 0 and heap.refusals > 0
}

test "resizing never uses the program's own heap" {
  var heap = ParkHeap.new(1 << 15)
  var addresses = List.filled_by(8, _ => heap.allocate(100))
  used = sim.bytes_allocated(() => {
    for step in 0..3000 {
      edit address = addresses[step % 8]
      address = heap.resize(address, step * 937 % 9000, 1 << (step % 13)) catch _ { continue }
    }
  })

  expect used == 0 and heap.merges.count > 0 and heap.refusals > 0
  expect heap.resizes.kept_address > 0 and heap.resizes.changed_address > 0
}

test "asking for the largest size never uses the program's own heap" {
  var heap = ParkHeap.new(1 << 15), answers = 0
  for block in List.filled_by(20, step => heap.allocate(50 * step))[5..15] { heap.free(block) }
  used = sim.bytes_allocated(() => {
    for exponent in 0..63 {
      answers += Int(heap.largest_available(1 << exponent) is not none)
    }
  })

  expect used == 0 and answers == 15
}
