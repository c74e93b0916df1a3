// Runs the heap at sizes that the ordinary tests can't reach. Any of these would take hours if a
// request or a merge looked at every block.
import parkheap { Block, ParkHeap }
import random

const gib = 1 << 30

fn check(is_true: Bool, what: Str) {
  if not is_true { panic("expected that {what}") }
}

// Only the pages that hold headers are touched.
fn addresses_beyond_32_bits() {
  var heap = ParkHeap.new(5 * gib)
  room = heap.usage.free
  huge = heap.allocate(4 * gib + 1)
  small = heap.allocate(5, 1 << 20)
  heap.bytes(small).copy_from("hello")
  check(small > 4 * gib and heap.bytes(huge).size == 4 * gib + 1, "sizes keep their high bits")
  heap.free(huge)
  check(heap.bytes(small).utf8_lossy() == "hello", "a live block keeps its bytes")
  heap.free(small)
  check(heap.allocate(room - 8) == huge, "the whole region is one block again")
}

fn resizes_beyond_32_bits() {
  var heap = ParkHeap.new(5 * gib)
  room = heap.usage.free
  block = heap.allocate(5)
  heap.bytes(block).copy_from("hello")
  check(heap.resize(block, room - 8) == block, "a block grows to the whole region")
  high = heap.resize(block, 5, 4 * gib)
  check(high == 4 * gib and heap.bytes(high).utf8_lossy() == "hello", "it slides up")
  check(heap.resize(high, room - 8) == block, "it slides back down")
  check(heap.bytes(block)[..5].utf8_lossy() == "hello", "it keeps its bytes")
}

// Each block is trimmed, so half of the parked ones are slivers. One resize then takes the middle
// half of both lists.
fn growing_beyond_32_bits(count: Size) {
  var heap = ParkHeap.new(5 * gib)
  _ = heap.allocate(4 * gib)
  addresses = List.filled_by(count, _ => heap.allocate(40))
  (block, stop) = (addresses[count / 4], addresses[3 * count / 4])
  for address in addresses {
    _ = heap.resize(address, 24)
    if address != block { heap.free(address) }
  }

  check(heap.resize(block, stop - block - 8) == block, "a block grows over many parked ones")
  for address in reverse addresses {
    if block <= address < stop { continue }
    check(heap.allocate(24) == address, "the other parked blocks keep their order")
  }

  check(heap.usage.parked == 16 * (count / 2), "only the other slivers are still parked")
  _ = heap.allocate(gib) catch _ {}
  check(heap.merges.parked_blocks == count / 2, "a merge finds each of them")
}

fn largest_size_beyond_32_bits() {
  var heap = ParkHeap.new(5 * gib)
  largest = heap.usage.free - 8
  check(heap.largest_available() == largest, "all the free bytes but a header are offered")
  check(heap.largest_available(4 * gib) == gib - 8, "an alignment keeps its high bits")
  _ = heap.allocate(largest)
  check(heap.largest_available() is none, "nothing is left")
}

// Every block is parked but one, which has the larger stretch before it.
fn largest_size_among_many(count: Size) {
  var heap = ParkHeap.new(32 * count), addresses = List<Int>()
  while heap.usage.free >= 32 { addresses.push(heap.allocate(24)) }
  kept = addresses.swap_remove(2 * count / 3)
  for address in addresses { heap.free(address) }
  largest = kept - addresses[0] - 8
  check(heap.largest_available() == largest, "parked neighbors are offered as one")
  check(heap.allocate(largest) == addresses[0], "the size that's offered is granted")
}

// The region is nearly full, and each block holds its index in every word.
fn crowded_resizes(live: Size, steps: Size) {
  var heap = ParkHeap.new(480 * live), rng = random.new(3)
  var addresses = List.filled_by(live, _ => heap.allocate(0))
  for _ in 0..steps {
    index = rng.below(live)
    earlier = heap.size_of(addresses[index])
    size = 4 * rng.below(if rng.chance(0.9) { 120 } else { 2000 })
    alignment = if rng.chance(0.02) { 1 << rng.between(5, 12) } else { 16 }
    address = heap.resize(addresses[index], size, alignment) catch _ {
      if heap.refusals % 10_000 == 1 { check_refusal(heap, size, alignment) }
      continue
    }

    check(address % alignment == 0, "each block is aligned")
    for at in 0..min(earlier, size) by 4 {
      check(heap.bytes(address).load_le32(at) == u32(index), "a resized block keeps its bytes")
    }

    for at in earlier..size by 4 { heap.bytes(address).store_le32(at, u32(index)) }
    addresses[index] = address
  }

  check(heap.merges.count > 100 and heap.refusals > 100, "the region is crowded")
}

// Each of these requests leaves a gap that's large enough for the next, but not aligned for it.
fn many_gaps(count: Size, size: Int, alignment: Int) {
  var heap = ParkHeap.new(2 * count * alignment)
  for _ in 0..count {
    check(heap.allocate(size, alignment) % alignment == 0, "each block is aligned")
  }

  check(heap.merges.count == 0, "nothing is merged while there's room")
}

// The region is full, and each request needs the two blocks that were just freed to be merged.
fn many_merges(count: Size) {
  var heap = ParkHeap.new(64 * count), addresses = List<Int>()
  loop {
    addresses.push(heap.allocate(24) catch _ { break })
  }

  for at in 0..addresses.size - 1 by 2 {
    heap.free(addresses[at])
    heap.free(addresses[at + 1])
    check(heap.allocate(56) == addresses[at], "the pair is merged")
  }

  check(heap.merges.count_for(:fragmented) == addresses.size / 2, "each merge is counted")
}

// The load of bench/long_run.stet, in a region so tight that it soon merges and refuses. Each block
// holds its address at both ends.
fn crowded_run(live: Size, steps: Size) {
  var heap = ParkHeap.new(620 * live), rng = random.new(1), addresses = List.filled(live, 0)
  for step in 0..live + steps {
    index = if step < live {
      step
    } else {
      rng.below(if rng.chance(0.8) { 200 } else { live })
    }

    earlier = replace(edit addresses[index], 0)
    if earlier != 0 {
      for at in [0, heap.size_of(earlier) - 4] {
        check(heap.bytes(earlier).load_le32(at) == u32(earlier), "a live block keeps its bytes")
      }

      heap.free(earlier)
    }

    band = 8 + step / 500_000 * 53 % 178
    size = match rng.below(1000) {
      0..=899 => rng.between(band, band + 70)
      900..=994 => rng.between(257, 4096)
      else => rng.between(4096, 65_536)
    }

    alignment = if rng.chance(0.02) { 64 } else if rng.chance(0.002) { 4096 } else { 16 }
    is_checked = step >= live and size > parkheap.max_small_request and rng.chance(0.001)
    address = allocate(edit heap, size, alignment, is_checked) catch _ {
      if heap.refusals % 100 == 1 { check_refusal(heap, size, alignment) }
      continue
    }

    check(address % alignment == 0, "each block is aligned")
    for at in [0, size - 4] { heap.bytes(address).store_le32(at, u32(address)) }
    addresses[index] = address
  }

  check(heap.merges.count > 100 and heap.refusals > 100, "the region is crowded")
}

// Thousands of free blocks share each of the trie's low bins, so its branches are deep, and a few
// requests are for hundreds of megabytes, so they reach the high bins.
fn deep_run(live: Size, steps: Size, aligned_share: F64) {
  var heap = ParkHeap.new(3 * gib), rng = random.new(2), addresses = List<Int>()
  for step in 0..steps {
    // The heap fills and drains in turn.
    if step % (4 * live) >= 2 * live and rng.chance(0.9) and not addresses.is_empty() {
      heap.free(addresses.swap_remove(rng.below(addresses.size)))
      continue
    }

    is_huge = rng.chance(0.02)
    width = if is_huge { rng.between(17, 28) } else { rng.between(13, 16) }
    size = (1 << width) + rng.below(1 << width)
    alignment = if rng.chance(aligned_share) { 1 << rng.between(5, 20) } else { 16 }
    is_checked = is_huge or rng.chance(0.05)
    addresses.push(allocate(edit heap, size, alignment, is_checked) catch _ { continue })
  }

  check(heap.merges.count > 1 and heap.refusals > 100, "the region is crowded")
}

// Makes a large request, and may check its outcome against a search of every block.
fn allocate(edit heap: ParkHeap, size: Int, alignment: Int, is_checked: Bool) -> Int {
  if not is_checked { return heap.allocate(size, alignment) }
  (blocks, merges) = (heap.list_blocks(), heap.merges.count)
  var choices = suitable(blocks, size, alignment)
  may_merge = choices.is_empty()
  if may_merge { choices = suitable(merged(blocks), size, alignment) }
  is_offered = heap.largest_available(alignment) is some(largest) and size <= largest
  address = heap.allocate(size, alignment) catch e {
    check(choices.is_empty(), "a request is refused only if no stretch can hold it")
    check(not is_offered, "a size that's offered is granted")
    fail e
  }

  check(is_offered, "a size that's granted was offered")
  check(may_merge == (heap.merges.count > merges), "a request merges only if it finds no block")
  chosen = choices.first_where(block => block.address.round_up(alignment) == address)
  check(chosen is not none, "a request takes a suitable block")
  check(chosen?.size == choices.map(block => block.size).min(), "that block is the smallest")
  address
}

fn suitable(blocks: [Block], size: Int, alignment: Int) -> List<Block> {
  blocks.filter(block => {
    block.state == :free
      and block.address.round_up(alignment) + size + 8 <= block.address + block.size
  })
}

// Returns the stretches of unused bytes.
fn merged(blocks: [Block]) -> List<Block> {
  var stretches = List<Block>()
  for block in blocks {
    if block.state == :live { continue }
    if edit stretches.last() is some(last) and last.address + last.size == block.address {
      last.size += block.size
    } else {
      stretches.push(Block { ..block, state: :free })
    }
  }

  stretches
}

fn check_refusal(heap: ParkHeap, size: Int, alignment: Int) {
  var free = 0, was_free = false
  for block in heap.list_blocks() {
    is_free = block.state != :live
    check(block.state != :parked and not (was_free and is_free), "everything is merged")
    was_free = is_free
    if not is_free { continue }
    needed = max(size + 8, 32)
    check(block.address.round_up(alignment) + needed > block.address + block.size, "nothing fits")
    free += block.size
  }

  check(free == heap.usage.free, "the free bytes are counted")
}

fn main() {
  addresses_beyond_32_bits()
  resizes_beyond_32_bits()
  growing_beyond_32_bits(1_000_000)
  largest_size_beyond_32_bits()
  largest_size_among_many(1_000_000)
  many_gaps(1_000_000, size: 8, alignment: 64)
  many_gaps(100_000, size: 600, alignment: 2048)
  many_merges(1_000_000)
  crowded_run(live: 200_000, steps: 4_000_000)
  crowded_resizes(live: 200_000, steps: 2_000_000)
  deep_run(live: 10_000, steps: 120_000, aligned_share: 0.0)
  deep_run(live: 10_000, steps: 120_000, aligned_share: 0.3)
}
