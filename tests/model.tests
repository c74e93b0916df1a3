import parkheap { Merge, MergeReason, NoRoom, ParkHeap, Resizes }
import random
import ./helpers { Contents }
import ./plain_heap { Model, Span }

// Runs the real heap and the model side by side.
type Trial {
  heap: ParkHeap,
  model: Model,
  contents: Contents,
  table_bytes: Int,
  requests: Int = 0,
  reuses: Int = 0,
  refusals: Int = 0,
  resizes: Resizes = Resizes {},
  merges: List<Merge> = [],
}

fn Trial.new(region_size: Size) -> Trial {
  heap = ParkHeap.new(region_size)
  spans = heap.list_blocks().map(block => {
    Span { address: block.address, size: block.size, state: :free, is_merged: true }
  })

  table_bytes = region_size - spans.sum(span => span.size)
  Trial { heap, model: Model { spans }, contents: Contents.new(), table_bytes }
}

fn Trial.allocate(edit self, size: Int, alignment: Int, fill: u8) {
  @start_request(size, alignment, resized: none)
  choices = @model.choices(size, alignment)
  is_offered = @heap.largest_available(alignment) is some(largest) and size <= largest
  address = @heap.allocate(size, alignment) catch _ {
    expect choices.is_empty() and not is_offered
    @expect_no_gap_for(size, alignment, resized: none)
    @refusals += 1
    return
  }

  expect choices.has(address) and is_offered
  expect address > 0 and address % alignment == 0 and address + size <= @heap.usage.region
  @model.allocate_at(address, size)
  @write(address, fill)
}

// Allocates the largest size, or one byte more. If there's no size, it tries 0.
fn Trial.allocate_largest(edit self, alignment: Int, is_over: Bool) {
  largest = @heap.largest_available(alignment)
  expect largest == @model.largest_available(alignment)
  refusals = @heap.refusals
  @allocate(largest.map(size => size + Int(is_over)) else 0, alignment, 0)
  expect (@heap.refusals > refusals) == (is_over or largest is none)
}

fn Trial.resize(edit self, address: Int, size: Int, alignment: Int, fill: u8) {
  can_stay = @model.can_stay(address, size, alignment)
  if not can_stay { @start_request(size, alignment, address) }
  choices = @model.resize_choices(address, size, alignment)
  kept = min(@contents.blocks[address].size, size)
  target = @contents.resize(edit @heap, address, size, alignment) catch NoRoom(_) {
    expect choices.is_empty()
    @expect_no_gap_for(size, alignment, address)
    @refusals += 1
    return
  }

  expect choices.has(target) and (target == address) == can_stay
  @model.resize_to(address, target, size, alignment)
  if target == address {
    @resizes.kept_address += 1
  } else {
    @resizes.changed_address += 1
    @resizes.bytes_copied += kept
  }

  @write(target, fill)
}

// Counts a request, and merges the model if that has no block for it.
fn Trial.start_request(edit self, size: Int, alignment: Int, resized: Int?) {
  @requests += 1
  choices = @model.choices(size, alignment)
  if choices.any(address => @model.parked.has(address)) { @reuses += 1 }
  if choices.is_empty() and @model.has_unmerged() { @merge_model(size, alignment, resized) }
}

fn Trial.pick(self, pick: Int) -> Int? {
  live = @contents.blocks.keys()
  if live.is_empty() { none } else { live[pick % live.size] }
}

fn Trial.write(edit self, address: Int, fill: u8) {
  @heap.bytes(address).fill(fill)

  // These marks would show a copy that's shifted.
  for at in 0..@heap.size_of(address) by 40 { @heap.bytes(address)[at] = u8.wrap(fill + at / 40) }
  if fill % 2 == 1 { @forge(address, random.new(fill + @requests)) }
  @contents.remember(@heap, address)
}

// Makes a live block end like a merged one. Its last word is a footer, which leads either to a real
// block or to a header that's forged inside this one. The bytes stay there after it's freed.
fn Trial.forge(edit self, address: Int, take rng: random.Rng) {
  size = @heap.size_of(address)
  if size < 24 or size % 16 != 8 { return }
  stop = address + size + 8
  earlier = @model.spans.last_where(span => span.address < address and span.state == :free)
  target = match rng.below(4) {
    0 => address
    1 => earlier?.address else 16
    else => address + 16 * rng.between(1, size / 16)
  }

  edit bytes = @heap.bytes(address)
  if target > address {
    merged_header = (stop - target) * 16 + 2
    bytes.store_le64(target - 8 - address, u64(merged_header))
  }

  bytes.store_le64(size - 8, u64(stop - target))
}

fn Trial.merge_model(edit self, size: Int, alignment: Int, resized: Int?) {
  before = @model
  @model.merge()
  choices = if resized is some(address) {
    @model.resize_choices(address, size, alignment)
  } else {
    @model.choices(size, alignment)
  }

  @merges.push(Merge {
    request: @requests,
    size,
    alignment,
    reason: MergeReason.from_name(before.reason_for(size, resized)) else panic("an unknown reason"),
    parked_blocks: before.parked.size,
    parked_bytes: before.bytes_in(:parked),
    joins: before.spans.size - @model.spans.size,
    was_served: not choices.is_empty(),
    is_resize: resized is not none,
  })
}

// This looks only at the live blocks, so it holds whatever the model believes about merging.
fn Trial.expect_no_gap_for(self, size: Int, alignment: Int, resized: Int?) {
  var start = @model.spans.first()?.address else return
  needed = max((size + 8).round_up(16), 32)
  for address in @contents.blocks.keys().sorted() {
    if address == resized { continue }
    expect start.round_up(alignment) + needed > address
    start = address + max((@contents.blocks[address].size + 8).round_up(16), 32)
  }

  expect start.round_up(alignment) + needed - 8 > @heap.usage.region
}

fn Trial.free(edit self, pick: Int) {
  address = @pick(pick) else return
  @contents.free(edit @heap, address)
  @model.free(address)
}

fn Trial.compare(self) {
  blocks = @heap.list_blocks()
  expect blocks.size == @model.spans.size
  for index, span in @model.spans {
    block = blocks[index]
    expect (block.address, block.size, block.state.name)
      == (span.address, span.size, span.state.name)
  }

  usage = @heap.usage
  expect usage.live == @model.spans.filter(span => span.state == :live).sum(span => span.asked)
  expect usage.parked == @model.bytes_in(:parked) and usage.free == @model.bytes_in(:free)
  expect usage.bookkeeping == @table_bytes + @model.bytes_in(:live) - usage.live

  expect @heap.reuses + @heap.searches == @requests and @heap.refusals == @refusals
  expect @heap.reuses == @reuses and @heap.resizes == @resizes
  expect @heap.merges.count == @merges.size and @heap.merges.recent() == @merges.last_items(32)
}

// With everything freed, the whole region can be had as one block again.
fn Trial.finish(edit self) {
  while not @contents.blocks.is_empty() { @free(0) }
  room = @heap.usage.region - @table_bytes
  if room > 0 {
    @allocate(room - 8, 1, 0)
    expect @contents.blocks.size == 1
  }

  @compare()
}

type Request = Int where 0 <= it <= 3000
type Exponent = Int where 0 <= it <= 13

type Step =
  | allocate(Request, Exponent, u8)
  | free(u8)
  | resize(u8, Request, Exponent, u8)
  | allocate_largest(Exponent, Bool)

test "any steps agree with the model" (region_size: u16, steps: List<Step>) {
  var trial = Trial.new(Int(region_size) % 8192)
  for step in steps {
    match step {
      :allocate(size, exponent, fill) => trial.allocate(size, 1 << exponent, fill)
      :free(pick) => trial.free(pick)
      :resize(pick, size, exponent, fill) => if trial.pick(pick) is some(address) {
        trial.resize(address, size, 1 << exponent, fill)
      }
      :allocate_largest(exponent, is_over) => trial.allocate_largest(1 << exponent, is_over)
    }

    trial.compare()
  }

  trial.finish()
}

test "a long run in a crowded region agrees with the model" (seed: u32) {
  set_time_limit(120s)
  var rng = random.new(seed)
  largest = [100, 700, 3000, 20_000][rng.below(4)]
  aligned_share = [0.0, 0.1, 0.9][rng.below(3)]
  var trial = Trial.new(25 * largest + rng.below(4096))
  for step in 0..600 {
    // The heap fills and drains in turn.
    is_filling = step % 200 < 140
    if rng.chance(if is_filling { 0.75 } else { 0.25 }) {
      size = rng.below(if rng.chance(0.3) { 100 } else { largest })
      alignment = if rng.chance(aligned_share) { 1 << rng.below(13) } else { 16 }
      trial.allocate(size, alignment, u8(rng.below(256)))
    } else {
      trial.free(rng.below(1000))
    }

    trial.compare()
  }

  trial.finish()
}

// This is bench/long_run.stet in miniature. The region is large, since that changes where the heap
// keeps its free blocks, but one block takes most of it.
test "a load whose sizes drift agrees with the model" (seed: u32) {
  set_time_limit(120s)
  var rng = random.new(seed), trial = Trial.new((2 << 20) + rng.below(4096)), band = 8
  trial.allocate(trial.heap.usage.free - rng.between(60_000, 200_000), 16, 0)
  for step in 0..600 {
    if step % 100 == 0 { band = rng.between(8, 186) }
    if trial.contents.blocks.size > 60 { trial.free(rng.between(1, 60)) }
    size = match rng.below(20) {
      0..=11 => rng.between(band, band + 70)
      12..=16 => rng.between(257, 4096)
      17 => rng.between(8140, 8200)
      else => rng.between(4096, 20_000)
    }

    trial.allocate(size, [16, 16, 16, 16, 64, 4096][rng.below(6)], u8(rng.below(256)))
    trial.compare()
  }

  trial.finish()
}

// Each size leaves no padding, so the word where a merge looks for a footer is the caller's.
test "merges among forged footers and headers agree with the model" (seed: u32) {
  set_time_limit(120s)
  var rng = random.new(seed)
  largest = [4, 12, 80][rng.below(3)]
  var trial = Trial.new(1024 + 16 * 12 * largest)
  for step in 0..4000 {
    // A few seeds free so often that the region takes longer to fill.
    if step >= 400 and trial.merges.size > 10 { break }
    if rng.chance(0.6) {
      trial.allocate(8 + 16 * rng.between(1, largest), if rng.chance(0.1) { 64 } else { 16 }, 1)
    } else {
      trial.free(rng.below(1000))
    }

    trial.compare()
  }

  expect trial.merges.size > 10
  trial.finish()
}

// The region holds only a few blocks, so that many resizes have to merge or slide. Half of the
// sizes leave no padding, so the word where a slide looks for a footer is the caller's.
test "resizes in a crowded region agree with the model" (seed: u32) {
  set_time_limit(120s)
  var rng = random.new(seed)
  largest = [100, 700, 3000, 20_000][rng.below(4)]
  aligned_share = [0.0, 0.1, 0.6][rng.below(3)]
  var trial = Trial.new(2048 + rng.between(2, 10) * largest)
  for _ in 0..400 {
    address = trial.pick(rng.below(1000))
    var size = rng.below(largest)
    if address is some(live) and rng.chance(0.5) {
      size = max(trial.heap.size_of(live) + rng.between(-40, 80), 0)
    }

    if rng.chance(0.5) { size = size / 16 * 16 + 8 }
    alignment = if rng.chance(aligned_share) { 1 << rng.below(13) } else { 16 }
    match (rng.below(10), address) {
      (0..=5, some(live)) => trial.resize(live, size, alignment, u8(rng.below(256)))
      (6, _) => trial.free(rng.below(1000))
      else => trial.allocate(size, alignment, u8(rng.below(256)))
    }

    trial.compare()
  }

  trial.finish()
}

// Most blocks are freed or trimmed, so the rest have runs of unused ones after them. With so few
// sizes, the parked lists are long, and the allocations of the next round show their order.
test "blocks that grow over many unused ones agree with the model" (seed: u32) {
  set_time_limit(120s)
  var rng = random.new(seed)
  sizes = [[24, 40, 56], [24, 40, 488], [40, 504, 3000]][rng.below(3)]
  var trial = Trial.new(2048 + 20 * sizes[2])
  for _ in 0..4 {
    for _ in 0..40 {
      trial.allocate(sizes[rng.below(3)], if rng.chance(0.1) { 64 } else { 16 }, 1)
    }

    for _ in 0..40 {
      address = trial.pick(rng.below(1000)) else break
      size = trial.heap.size_of(address)
      match rng.below(4) {
        0 => trial.resize(address, max(size - 16, 0), 16, u8(rng.below(256)))
        1 => trial.resize(address, size + rng.below(2 * sizes[rng.below(3)]), 16, 1)
        else => trial.free(rng.below(1000))
      }

      trial.compare()
    }
  }

  trial.finish()
}

// Several blocks are freed before each question, so most stretches haven't been merged yet.
test "the largest size in a crowded region agrees with the model" (seed: u32) {
  set_time_limit(120s)
  var rng = random.new(seed)
  largest = [40, 700, 3000][rng.below(3)]
  var trial = Trial.new(2048 + 15 * largest + rng.below(16))
  for _ in 0..30 {
    for _ in 0..rng.below(15) { trial.allocate(rng.below(largest), 16, u8(rng.below(256))) }
    for _ in 0..rng.below(10) { trial.free(rng.below(1000)) }
    trial.allocate_largest(1 << rng.below(13), rng.chance(0.5))
    trial.compare()
  }

  trial.finish()
}
