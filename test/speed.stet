// Checks that an aligned request stays quick, however many free blocks it can't use, and that a
// resize that stays is quick, however large its block is.
import parkheap { ParkHeap }
import random

const hole_count = 30_000

// These requests take a few microseconds each, and hundreds if they look at every hole.
const time_per_request = 100us

fn check_time(start: MonotonicTime, requests: Size, load: Str) {
  mean = (Clock.monotonic() - start) / requests
  if mean > time_per_request {
    Log.line("{load}: {mean} a request")
    panic("expected that requests stay quick")
  }
}

// Leaves free blocks of one to two times `scale` bytes, with live ones between them.
fn make_holes(edit heap: ParkHeap, edit rng: random.Rng, scale: Size) {
  var holes = List<Int>()
  for _ in 0..hole_count {
    holes.push(heap.allocate(scale + rng.below(scale)))
    _ = heap.allocate(24)
  }

  for hole in holes { heap.free(hole) }
}

// Each hole is larger than a page and has the start of one, but only half of them hold a whole one.
fn pages_among_holes() {
  var heap = ParkHeap.new(512 << 20), rng = random.new(1)
  make_holes(edit heap, edit rng, 4096)
  start = Clock.monotonic()
  for _ in 0..hole_count { _ = heap.allocate(4096, 4096) }
  check_time(start, hole_count, "pages among holes")
}

// The same, for blocks that have to move to become pages.
fn resizes_among_holes() {
  var heap = ParkHeap.new(512 << 20), rng = random.new(1)
  small = List.filled_by(hole_count, _ => heap.allocate(24))
  make_holes(edit heap, edit rng, 4096)
  start = Clock.monotonic()
  for block in small { _ = heap.resize(block, 4096, 4096) }
  check_time(start, hole_count, "resizes among holes")
}

// Even a pass over this block's part of the start map would take milliseconds.
fn huge_block_stays() {
  var heap = ParkHeap.new(5 << 30)
  room = heap.usage.free - 8
  block = heap.allocate(room)
  start = Clock.monotonic()
  for _ in 0..hole_count {
    for size in [2 << 30, room] { _ = heap.resize(block, size) }
  }

  if heap.searches != 1 { panic("expected that each resize stays at once") }
  check_time(start, 2 * hole_count, "a huge block that stays")
}

// Each of these requests leaves a gap that's large enough for the next, but not aligned for it.
fn gaps_in_an_old_heap() {
  var heap = ParkHeap.new(64 << 20)
  for _ in 0..150_000_000 { heap.free(heap.allocate(600)) }
  start = Clock.monotonic()
  for _ in 0..hole_count { _ = heap.allocate(8, 1024) }
  check_time(start, hole_count, "gaps in an old heap")
}

// Several alignments take turns, with sizes that are near the holes', and some blocks are freed.
fn drawn_load(seed: Int) {
  var rng = random.new(seed), live = List<Int>()
  scale = 64 << (seed % 8)
  var heap = ParkHeap.new(min(8 * scale * hole_count, 1 << 30))
  make_holes(edit heap, edit rng, scale)

  // A refusal merges the holes. Small ones are parked until then, so no search would meet them.
  if scale < 512 or rng.chance(0.5) {
    _ = heap.allocate(heap.usage.region) catch _ {}
  }

  kinds = List.filled_by(rng.between(1, 4), _ => {
    (rng.between(scale / 2, scale), (scale / 2) << rng.below(4))
  })

  spread = [1, scale / 2][rng.below(2)]
  freed_share = [0.0, 0.3][rng.below(2)]
  start = Clock.monotonic()
  for step in 0..hole_count {
    (size, alignment) = kinds[step % kinds.size]
    live.push(heap.allocate(size + rng.below(spread), alignment) catch _ { continue })
    if rng.chance(freed_share) { heap.free(live.swap_remove(rng.below(live.size))) }
  }

  check_time(start, hole_count, "the load with seed {seed}")
}

fn main() {
  pages_among_holes()
  resizes_among_holes()
  huge_block_stays()
  gaps_in_an_old_heap()
  for seed in 0..32 { drawn_load(seed) }
}
