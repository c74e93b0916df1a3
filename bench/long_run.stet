// Times the heap under a long-running program whose favorite size drifts, first in a region with
// room to spare, and then in one that's so tight that merges are frequent.
import parkheap { ParkHeap }
import random

const mib = 1 << 20
const live_blocks = 200_000
const short_lived_blocks = 200
const steps = 20_000_000
const steps_per_band = 1_000_000
const band_width = 70

// Most requests are from a band of small sizes, which begins at `band`.
type Program { heap: ParkHeap, rng: random.Rng, band: Int = 8 }

fn Program.move_band(edit self) { @band = @rng.between(8, 256 - band_width) }

// Allocates a block and writes to it. Returns 0 if the request is refused.
fn Program.new_block(edit self) -> Int {
  size = match @rng.below(1000) {
    0..=899 => @rng.between(@band, @band + band_width)
    900..=994 => @rng.between(257, 4096)
    else => @rng.between(4096, 65_536)
  }

  alignment = match @rng.below(1000) {
    0..=19 => 64
    20..=21 => 4096
    else => 16
  }

  address = @heap.allocate(size, alignment) catch _ { return 0 }
  @heap.bytes(address).store_le64(0, u64(size))
  address
}

fn run(region_size: Size) {
  start = Clock.monotonic()
  var program = Program { heap: ParkHeap.new(region_size), rng: random.new(1) }
  var addresses = List.filled_by(live_blocks, _ => program.new_block())
  for _ in 0..steps / steps_per_band {
    for _ in 0..steps_per_band {
      is_short_lived = program.rng.below(5) < 4
      index = program.rng.below(if is_short_lived { short_lived_blocks } else { live_blocks })
      if addresses[index] != 0 { program.heap.free(addresses[index]) }
      addresses[index] = program.new_block()
    }

    program.move_band()
  }

  elapsed = Clock.monotonic() - start
  heap = program.heap
  Console.print(
    "{region_size / mib} MiB: {elapsed.ms()} ms, {heap.searches} searches, "
      + "{heap.merges.count} merges of {heap.merges.parked_blocks} parked blocks, "
      + "{heap.refusals} refusals\n  {heap.usage}"
  )
}

fn main() {
  run(512 * mib)
  run(160 * mib)
}
