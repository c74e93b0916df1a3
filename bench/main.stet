// Times the heap on several kinds of load.
import parkheap { ParkHeap }
import random

const mib = 1 << 20

fn report(name: Str, heap: ParkHeap, start: MonotonicTime) {
  nanoseconds = (Clock.monotonic() - start).float_seconds() * 1e9
  requests = heap.reuses + heap.searches
  each = (nanoseconds / F64(requests)).to_fixed(1)
  Console.print(
    "{name.pad_end(44)}{each.pad_start(7)} ns a request, "
      + "{100 * heap.reuses / requests}% reused, {heap.merges.count} merges"
  )
}

// Keeps `live` blocks, and keeps replacing one at random. The time is for a free and an allocate.
fn churn(name: Str, region: Size, live: Size, low: Int, high: Int, alignment: Int = 16) {
  var rng = random.new(1), heap = ParkHeap.new(region)
  steps = List.filled_by(4_000_000, _ => (u32(rng.below(live)), u32(rng.between(low, high))))

  start = Clock.monotonic()
  var addresses = List.filled_by(live, _ => heap.allocate(rng.between(low, high), alignment))
  for (index, size) in steps {
    heap.free(addresses[index])
    addresses[index] = heap.allocate(size, alignment)
  }

  report(name, heap, start)
}

// Fills the region, frees everything in a random order, and times the request that merges it all.
fn merge_everything(region: Size) {
  var rng = random.new(1), heap = ParkHeap.new(region), addresses = List<Int>()
  loop {
    addresses.push(heap.allocate(rng.between(1, 200)) catch _ { break })
  }

  rng.shuffle(edit addresses)
  for address in addresses { heap.free(address) }

  start = Clock.monotonic()
  _ = heap.allocate(region / 2)
  Console.print("merging {addresses.size.with_commas()} blocks took {Clock.monotonic() - start}")
}

// Shrinks each of a million blocks, and then grows each back into its parked tail.
fn shrink_and_grow_back(size: Size) {
  var heap = ParkHeap.new(256 * mib)
  addresses = List.filled_by(1_000_000, _ => heap.allocate(size))

  start = Clock.monotonic()
  for new_size in [24, size] {
    for address in addresses { _ = heap.resize(address, new_size) }
  }

  elapsed = Clock.monotonic() - start
  Console.print("shrinking 1,000,000 blocks of {size} and growing them back took {elapsed}")
}

fn main() {
  churn("100 small blocks", mib, 100, 1, 256)
  churn("100,000 small blocks", 64 * mib, 100_000, 1, 256)
  churn("1,000 large blocks", 64 * mib, 1000, 500, 32_000)
  churn("100,000 mixed blocks", 256 * mib, 100_000, 1, 2000)
  churn("the same, in a region that's 85% full", 115 * mib, 100_000, 1, 2000)
  churn("100,000 mixed blocks, aligned to 64", 256 * mib, 100_000, 1, 2000, alignment: 64)
  churn("20,000 mixed blocks, aligned to 4096", 256 * mib, 20_000, 1, 8000, alignment: 4096)
  merge_everything(128 * mib)
  for size in [40, 88] { shrink_and_grow_back(size) }
}
