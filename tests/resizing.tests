import parkheap { Block, Merge, NoRoom, NotLive, ParkHeap, Resizes, Usage }
import sim
import tasks
import ./helpers { Contents, fill_up, kib, mib }

// A heap whose blocks each hold a pattern of their own, which is checked after every call.
type Patterned { heap: ParkHeap, contents: Contents, patterns: Int = 0 }

fn Patterned.new() -> Patterned {
  Patterned { heap: ParkHeap.new(64 * kib), contents: Contents.new() }
}

fn Patterned.allocate(edit self, size: Int) -> Int {
  address = @heap.allocate(size)
  @write_pattern(address)
  address
}

fn Patterned.fill_up(edit self) { @write_pattern(fill_up(edit @heap)) }

fn Patterned.free(edit self, address: Int) {
  @contents.free(edit @heap, address)
  @check()
}

fn Patterned.resize(edit self, address: Int, size: Int, alignment: Int = 16) -> Int {
  resized = @contents.resize(edit @heap, address, size, alignment) catch e {
    @check()
    fail e
  }

  @write_pattern(resized)
  resized
}

// The period is a prime, so bytes that are shifted by whole granules don't match.
fn Patterned.write_pattern(edit self, address: Int) {
  @patterns += 1
  pattern = List.filled_by(@heap.size_of(address), at => u8((at + 37 * @patterns) % 251))
  @heap.bytes(address).copy_from(pattern)
  expect @heap.bytes(address) == pattern
  @contents.remember(@heap, address)
  @check()
}

fn Patterned.check(self) {
  @contents.check(@heap)
  expect adds_up(@heap.usage, 64 * kib)
}

fn adds_up(usage: Usage, region_size: Int) -> Bool {
  usage.live + usage.parked + usage.free + usage.bookkeeping == region_size
}

fn Patterned.unused_blocks(self) -> List<Block> {
  @heap.list_blocks().filter(block => block.state != :live)
}

test "a lone buffer grows to nearly the whole region, where it is" {
  var heap = ParkHeap.new(64 * mib)
  buffer = heap.allocate(mib)
  for step in 1..60 {
    heap.bytes(buffer)[(step - 1) * mib..].fill(u8(step))
    expect heap.resize(buffer, (step + 1) * mib) == buffer
    expect adds_up(heap.usage, 64 * mib)
  }

  for step in 1..60 {
    expect heap.bytes(buffer)[(step - 1) * mib..step * mib] == List.filled(mib, u8(step))
  }

  expect heap.size_of(buffer) == 60 * mib and heap.resizes == Resizes { kept_address: 59 }
  expect (heap.reuses, heap.searches, heap.merges.count) == (0, 1, 0)
}

test "a block that shrinks gives up its tail as if that were freed" {
  var run = Patterned.new()
  a = run.allocate(1000)
  _ = run.allocate(24)
  expect run.resize(a, 100) == a
  blocks = run.heap.list_blocks()
  expect blocks.has(Block { address: a + 112, size: 896, state: :free })

  expect run.resize(a, 104) == a and run.heap.list_blocks() == blocks

  expect run.resize(a, 40) == a
  expect run.unused_blocks().has(Block { address: a + 48, size: 64, state: :parked })
  expect run.allocate(56) == a + 48
  expect (run.heap.reuses, run.heap.searches, run.heap.merges.count) == (1, 2, 0)
}

test "a huge size is refused, and a size of 0 keeps the block live" {
  var run = Patterned.new()
  a = run.allocate(100)
  expect run.resize(a, Int.max_value()) fails NoRoom { size: Int.max_value(), alignment: 16 }
  expect run.heap.merges.count == 0 and run.heap.resizes == Resizes {}

  expect run.resize(a, 0) == a and run.heap.bytes(a).is_empty()
  expect run.unused_blocks().has(Block { address: a + 32, size: 80, state: :parked })
}

test "what's left of an unmerged neighbor is parked if it's small" {
  var run = Patterned.new()
  a = run.allocate(24)
  b = run.allocate(1016)
  run.fill_up()
  run.free(b)
  left = each(16, 496, 512)
  expect run.resize(a, 24 + 1024 - left) == a
  expect run.unused_blocks() == [
    Block { address: b + 1024 - left, size: left, state: if left < 512 { :parked } else { :free } },
  ]
}

test "a buffer that's trimmed after each read never moves" {
  var heap = ParkHeap.new(256 * mib)
  buffer = heap.allocate(0)
  for held in 0..32 * mib by 2048 {
    expect heap.resize(buffer, held + 4096) == buffer and adds_up(heap.usage, 256 * mib)
    heap.bytes(buffer)[held..held + 2048].fill(u8(held % 251))
    expect heap.resize(buffer, held + 2048) == buffer and adds_up(heap.usage, 256 * mib)
  }

  for at in 0..32 * mib by 2048 {
    expect heap.bytes(buffer)[at..at + 2048] == List.filled(2048, u8(at % 251))
  }

  expect heap.resizes == Resizes { kept_address: 32_768 }
  expect (heap.reuses, heap.searches, heap.merges.count) == (0, 1, 0)
}

test "two blocks each grow back into the tail that they gave up" {
  var heap = ParkHeap.new(256 * mib)
  (a, b) = (heap.allocate(16 * mib), heap.allocate(16 * mib))
  for block in [a, b] { heap.bytes(block).fill(u8(block % 251)) }
  for _ in 0..1000 {
    for size in [16 * mib - 16, 16 * mib] {
      for block in [a, b] {
        expect heap.resize(block, size) == block and adds_up(heap.usage, 256 * mib)
      }
    }
  }

  for block in [a, b] {
    expect heap.bytes(block)[..16 * mib - 16] == List.filled(16 * mib - 16, u8(block % 251))
  }

  expect heap.resizes == Resizes { kept_address: 4000 } and heap.usage.parked == 0
  expect (heap.reuses, heap.searches, heap.merges.count) == (0, 2, 0)
}

// Returns a block that's followed by a parked one, a free one, a parked one and a live one.
fn Patterned.allocate_before_three_unused(edit self) -> Int {
  blocks = [24, 100, 1000, 40, 24].map(size => @allocate(size))
  for block in blocks[1..4] { @free(block) }
  blocks[0]
}

test "a block grows over parked and free ones, only as far as it needs" {
  var run = Patterned.new()
  a = run.allocate_before_three_unused()
  expect run.resize(a, 1000) == a
  expect run.unused_blocks()[..2] == [
    Block { address: a + 1008, size: 144, state: :parked },
    Block { address: a + 1152, size: 48, state: :parked },
  ]

  expect (run.heap.reuses, run.heap.searches, run.heap.merges.count) == (0, 5, 0)
}

test "a block grows over all the unused ones after it, up to a live one" {
  var run = Patterned.new()
  a = run.allocate_before_three_unused()
  expect run.resize(a, 1192) == a and run.unused_blocks()[0].address == a + 1232
  expect (run.heap.reuses, run.heap.searches, run.heap.merges.count) == (0, 5, 0)
}

test "a block takes none of the unused ones after it, if they aren't enough" {
  var run = Patterned.new()
  a = run.allocate_before_three_unused()
  expect run.resize(a, 1193) == a + 1232
  expect run.unused_blocks()[..4] == [
    Block { address: a, size: 32, state: :parked },
    Block { address: a + 32, size: 112, state: :parked },
    Block { address: a + 144, size: 1008, state: :free },
    Block { address: a + 1152, size: 48, state: :parked },
  ]

  expect (run.heap.reuses, run.heap.searches, run.heap.merges.count) == (0, 6, 0)
}

test "a block grows into one from the middle of a parked list, and the others keep their order" {
  var run = Patterned.new()
  blocks = List.filled_by(6, _ => run.allocate(24))
  for index in [1, 3, 5] { run.free(blocks[index]) }
  expect run.resize(blocks[2], 56) == blocks[2]
  expect (run.allocate(24), run.allocate(24)) == (blocks[5], blocks[1])
  expect (run.heap.reuses, run.heap.searches) == (2, 6)
}

test "the newest block's address is refused once its neighbor has grown over it" {
  var heap = ParkHeap.new(64 * kib)
  a = heap.allocate(24)
  newest = heap.allocate(1000)
  heap.free(newest)
  expect heap.resize(a, 600) == a

  // This looks like the header of a live block of 8 bytes.
  heap.bytes(a).store_le64(newest - 8 - a, 8 * 16 + 1)
  expect heap.bytes(newest) fails NotLive { address: newest }
}

test "a block that can't stay moves to the top parked one, and its old address isn't live" {
  var run = Patterned.new()
  a = run.allocate(24)
  _ = run.allocate(24)
  c = run.allocate(100)
  run.free(c)
  expect run.resize(a, 100) == c
  expect (run.heap.reuses, run.heap.searches) == (1, 3)
  expect run.heap.resizes == Resizes { changed_address: 1, bytes_copied: 24 }
  expect run.unused_blocks().has(Block { address: a, size: 32, state: :parked })

  before = run.heap
  expect run.resize(a, each(0, 24, 100, Int.max_value())) fails NotLive { address: a }
  heap = run.heap
  expect (heap.list_blocks(), heap.usage, heap.resizes)
    == (before.list_blocks(), before.usage, before.resizes)
  expect (heap.reuses, heap.searches, heap.refusals, heap.merges.count) == (1, 3, 0, 0)
}

test "a block that can't stay moves to the smallest free one" {
  var run = Patterned.new()
  a = run.allocate(300)
  _ = run.allocate(0)
  holes = [400, 2000, 700, 900].map(size => run.allocate(size))
  for hole in holes { run.free(hole) }
  expect run.resize(a, 600) == holes[2]
  expect (run.heap.reuses, run.heap.searches, run.heap.merges.count) == (0, 7, 0)
  expect run.heap.resizes == Resizes { changed_address: 1, bytes_copied: 300 }
}

test "a block that lacks the new alignment moves, even if it shrinks" {
  var run = Patterned.new()
  a = run.allocate(1000)
  expect run.resize(a, 10, 8192) == 8192
  expect run.heap.resizes == Resizes { changed_address: 1, bytes_copied: 10 }
}

test "a block in a full heap grows into a parked neighbor, with no search or merge" {
  var run = Patterned.new()
  a = run.allocate(100)
  b = run.allocate(100)
  run.fill_up()
  run.free(b)
  expect run.resize(a, 200) == a
  expect run.unused_blocks() == [Block { address: a + 208, size: 16, state: :parked }]
  expect (run.heap.reuses, run.heap.searches, run.heap.refusals) == (0, 3, 0)
  expect run.heap.merges.count == 0 and run.heap.resizes == Resizes { kept_address: 1 }
}

// In a full heap, a block is followed by three parked ones, a live one and five more parked ones.
// Returns that block and the first of the five.
fn Patterned.allocate_before_two_parked_runs(edit self) -> (Int, Int) {
  a = @allocate(104)
  neighbors = List.filled_by(3, _ => @allocate(104))
  _ = @allocate(0)
  others = List.filled_by(5, _ => @allocate(104))
  @fill_up()
  for block in neighbors + others { @free(block) }
  (a, others[0])
}

test "a block stays if its parked neighbors are enough" {
  var run = Patterned.new()
  (a, _) = run.allocate_before_two_parked_runs()
  expect run.resize(a, 440) == a and run.heap.merges.count == 0
}

test "a block merges and moves if its parked neighbors aren't enough" {
  var run = Patterned.new()
  (a, longer_run) = run.allocate_before_two_parked_runs()
  expect run.resize(a, 441) == longer_run
  expect run.heap.merges.recent() == [
    Merge {
      request: 12,
      size: 441,
      alignment: 16,
      reason: :fragmented,
      parked_blocks: 8,
      parked_bytes: 8 * 112,
      joins: 6,
      was_served: true,
      is_resize: true,
    },
  ]
}

test "a hopeless resize merges before it's refused" {
  var run = Patterned.new()
  a = run.allocate(100)
  run.free(run.allocate(100))
  (size, alignment, reason) = each((Int.max_value(), 16, "exhausted"), (8, 1 << 62, "misaligned"))
  expect run.resize(a, size, alignment) fails NoRoom { size, alignment }
  expect run.heap.merges.recent().map(merge => "{merge}") == [
    "request 3 (resize to {size} bytes, aligned to {alignment}): {reason}, "
      + "merged 1 parked block of 112 bytes with 1 join, then refused",
  ]

  expect (run.heap.searches, run.heap.refusals, run.heap.resizes) == (3, 1, Resizes {})
}

test "a merge is fragmented, and not misaligned, if only the block's own address is misaligned" {
  var run = Patterned.new()
  a = run.allocate(10_000)
  b = run.allocate(24)
  run.fill_up()
  run.free(b)
  expect run.resize(a, 5000, 4096) == 4096
  expect run.heap.merges.recent().map(merge => merge.reason) == [:fragmented]
}

// In a full heap, a block of 1,000 bytes is between two freed ones of that size. Returns the first
// of those, and then the live one.
fn Patterned.allocate_between_two_freed(edit self) -> (Int, Int) {
  (a, b, c) = (@allocate(1000), @allocate(1000), @allocate(1000))
  @fill_up()
  @free(a)
  @free(c)
  (a, b)
}

test "a block slides over both of its neighbors, if the three are enough" {
  var run = Patterned.new()
  (a, b) = run.allocate_between_two_freed()
  expect run.resize(b, 3016) == a and run.unused_blocks().is_empty()
  expect run.heap.refusals == 0
  expect run.heap.merges.recent() == [
    Merge {
      request: 5,
      size: 3016,
      alignment: 16,
      reason: :fragmented,
      was_served: true,
      is_resize: true,
    },
  ]
}

test "a block is refused if it and both of its neighbors are a byte short" {
  var run = Patterned.new()
  (_, b) = run.allocate_between_two_freed()
  expect run.resize(b, 3017) fails NoRoom { size: 3017, alignment: 16 }
  expect run.heap.refusals == 1
  expect run.heap.merges.recent()
    == [Merge { request: 5, size: 3017, alignment: 16, reason: :exhausted, is_resize: true }]
}

test "a block slides down onto its own bytes" {
  var run = Patterned.new()
  a = run.allocate(24)
  b = run.allocate(5000)
  run.fill_up()
  run.free(a)
  expect run.resize(b, 5020) == a and a == b - 32
  expect run.heap.bytes(b) fails NotLive { address: b }
  expect run.heap.resizes == Resizes { changed_address: 1, bytes_copied: 5000 }
}

test "a block slides up to an alignment, and records no merge if nothing was unmerged" {
  var run = Patterned.new()
  a = run.allocate(10_000)
  run.fill_up()
  expect a < 4096 and run.resize(a, 5000, 4096) == 4096
  expect run.unused_blocks() == [
    Block { address: a, size: 4096 - a, state: :free },
    Block { address: 4096 + 5008, size: a + 10_016 - (4096 + 5008), state: :free },
  ]

  expect (run.heap.reuses, run.heap.searches, run.heap.merges.count) == (0, 3, 0)

  // Both sides are already merged.
  expect run.heap.allocate(10_000) fails NoRoom { .. }
  expect run.heap.merges.count == 0
}

test "a block moves rather than slides, if it can do either" {
  var run = Patterned.new()
  a = run.allocate(1000)
  b = run.allocate(1000)
  _ = run.allocate(0)
  others = [run.allocate(1000), run.allocate(1000)]
  run.fill_up()
  for block in others[..] + [a] { run.free(block) }
  expect run.resize(b, 2000) == others[0]
}

test "the newest block's address is refused once it has slid away" {
  var heap = ParkHeap.new(64 * kib)
  a = heap.allocate(24)
  newest = fill_up(edit heap)
  heap.free(a)
  expect heap.resize(newest, heap.size_of(newest) + 1) == a

  // This looks like the header of a live block of 8 bytes.
  heap.bytes(a).store_le64(newest - 8 - a, 8 * 16 + 1)
  expect heap.bytes(newest) fails NotLive { address: newest }
}

test "a bad size or alignment panics" {
  sim.allow_panics(1)
  (size, alignment) = each((-1, 16), (8, 24), (8, 0), (8, -16))
  expect tasks.isolated(() => {
    var heap = ParkHeap.new(4096)
    heap.resize(heap.allocate(8), size, alignment)
  }) fails tasks.StopReport { .. }
}
