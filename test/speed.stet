// Checks that an aligned request stays quick, however many free blocks it can't use, and that a
// resize that stays is quick, however large its block is and however many others are unused.
import parkheap { ParkHeap }
import random

const hole_count = 30_000

// How many steps each load times, unless it has a step for each of its own blocks.
const step_count = 30_000

// These requests take a few microseconds each, and hundreds if they look at every hole.
const time_per_request = 100us

// Growing over one block takes under 0.1 µs, and milliseconds if it looks at a million others.
const time_per_stay = 5us

fn check_time(start: MonotonicTime, requests: Size, load: Str, limit: Duration = time_per_request) {
  mean = (Clock.monotonic() - start) / requests
  if mean > limit {
    Log.line("{load}: {mean} a request")
    panic("expected that requests stay quick")
  }
}

// Leaves free blocks of one to two times `scale` bytes, with live ones between them.
fn make_holes(edit heap: ParkHeap, edit rng: random.Rng, scale: Size) {
  var holes = List<Int>()
  for _ in 0..hole_count {
    holes.push(heap.allocate(scale + rng.below(scale)))
    _ = heap.allocate(24)
  }

  for hole in holes { heap.free(hole) }
}

// Each hole is larger than a page and has the start of one, but only half of them hold a whole one.
fn pages_among_holes() {
  var heap = ParkHeap.new(512 << 20), rng = random.new(1)
  make_holes(edit heap, edit rng, 4096)
  start = Clock.monotonic()
  for _ in 0..step_count { _ = heap.allocate(4096, 4096) }
  check_time(start, step_count, "pages among holes")
}

// The same, for blocks that have to move to become pages.
fn resizes_among_holes() {
  var heap = ParkHeap.new(512 << 20), rng = random.new(1)
  small = List.filled_by(step_count, _ => heap.allocate(24))
  make_holes(edit heap, edit rng, 4096)
  start = Clock.monotonic()
  for block in small { _ = heap.resize(block, 4096, 4096) }
  check_time(start, step_count, "resizes among holes")
}

// Even a pass over this block's part of the start map would take milliseconds.
fn huge_block_stays() {
  var heap = ParkHeap.new(5 << 30)
  room = heap.usage.free - 8
  block = heap.allocate(room)
  start = Clock.monotonic()
  for _ in 0..step_count {
    for size in [2 << 30, room] { _ = heap.resize(block, size) }
  }

  if heap.searches != 1 { panic("expected that each resize stays") }
  check_time(start, 2 * step_count, "a huge block that stays")
}

// Each block grows back into its own tail, which is by then at the bottom of a long parked list, or
// among many free blocks of its size.
fn blocks_grow_back(count: Size, size: Size) {
  var heap = ParkHeap.new(256 << 20)
  blocks = List.filled_by(count, _ => heap.allocate(size))
  start = Clock.monotonic()
  for new_size in [24, size] {
    for block in blocks {
      if heap.resize(block, new_size) != block { panic("expected that no block moves") }
    }
  }

  check_time(start, 2 * count, "blocks of {size} that grow back", time_per_stay)
  if heap.usage.parked != 0 or heap.merges.count != 0 {
    panic("expected that nothing is left parked, and nothing is merged")
  }
}

// A million parked blocks follow this one, and each resize needs only the first that's left.
fn block_grows_along_parked_ones() {
  var heap = ParkHeap.new(64 << 20)
  blocks = List.filled_by(1_000_000, _ => heap.allocate(24))
  for block in blocks[1..] { heap.free(block) }
  start = Clock.monotonic()
  for count in 1..=blocks.size { _ = heap.resize(blocks[0], 32 * count - 8) }
  check_time(start, blocks.size, "a block that grows along parked ones", time_per_stay)
  if heap.searches != blocks.size { panic("expected that each resize stays") }
}

// Each of these requests leaves a gap that's large enough for the next, but not aligned for it.
fn gaps_in_an_old_heap() {
  var heap = ParkHeap.new(64 << 20)
  for _ in 0..150_000_000 { heap.free(heap.allocate(600)) }
  start = Clock.monotonic()
  for _ in 0..step_count { _ = heap.allocate(8, 1024) }
  check_time(start, step_count, "gaps in an old heap")
}

// Several alignments take turns, with sizes that are near the holes', and some blocks are freed.
fn drawn_load(seed: Int) {
  var rng = random.new(seed), live = List<Int>()
  scale = 64 << (seed % 8)
  var heap = ParkHeap.new(min(8 * scale * hole_count, 1 << 30))
  make_holes(edit heap, edit rng, scale)

  // A refusal merges the holes. Small ones are parked until then, so no search would meet them.
  if scale < 512 or rng.chance(0.5) {
    _ = heap.allocate(heap.usage.region) catch _ {}
  }

  kinds = List.filled_by(rng.between(1, 4), _ => {
    (rng.between(scale / 2, scale), (scale / 2) << rng.below(4))
  })

  spread = [1, scale / 2][rng.below(2)]
  freed_share = [0.0, 0.3][rng.below(2)]
  start = Clock.monotonic()
  for step in 0..step_count {
    (size, alignment) = kinds[step % kinds.size]
    live.push(heap.allocate(size + rng.below(spread), alignment) catch _ { continue })
    if rng.chance(freed_share) { heap.free(live.swap_remove(rng.below(live.size))) }
  }

  check_time(start, step_count, "the load with seed {seed}")
}

fn main() {
  pages_among_holes()
  resizes_among_holes()
  huge_block_stays()
  for size in [40, 88] { blocks_grow_back(1_000_000, size) }
  blocks_grow_back(100_000, 2000)
  block_grows_along_parked_ones()
  gaps_in_an_old_heap()
  for seed in 0..32 { drawn_load(seed) }
}
