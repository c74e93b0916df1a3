// The blocks of a region, as claims see them. None of this is compiled.
import ./blocks {
  fits, gap_to, is_free_at, is_live_at, is_parked_at, number_at, says_unmerged, size_with_header,
  starts_at, word_at,
}
import ./proofs/bounds { layout_bound, size_bound }

// - `absent`: no block has that address.
// - `live`: it holds the size that was asked for.
// - `merged` and `unmerged`: the two kinds of free block.
// The last two are only seen in the middle of a call, and count as free.
// - `waiting`: it's at this place in a batch that's being merged.
// - `held`: it's in no list, and its bytes mean nothing.
pub spec type State = absent | live(Int) | parked | merged | unmerged | waiting(Int) | held

pub spec data Tile { size: Int, state: State }

// The blocks run from `first` to `end`.
pub spec data Layout { first: Int, end: Int, tiles: SpecMap<Int, Tile> }

pub spec fn Layout.tile(self, block: Int) -> Tile {
  opaque

  claim if result.state is not :absent { Int.min_value() <= block <= Int.max_value() }

  @tiles.get(block) else Tile { size: 0, state: :absent }
}

pub spec fn Layout.state(self, block: Int) -> State { @tile(block).state }

pub spec fn Layout.size(self, block: Int) -> Int { @tile(block).size }

pub spec fn Layout.has(self, block: Int) -> Bool { @state(block) is not :absent }

pub spec fn Layout.is_live(self, block: Int) -> Bool { @state(block) is :live(_) }

pub spec fn Layout.is_free(self, block: Int) -> Bool { @state(block) is :merged | :unmerged }

pub spec fn Layout.asked(self, block: Int) -> Int { @tile(block).asked() }

pub spec fn Tile.asked(self) -> Int {
  if @state is :live(asked) { asked } else { 0 }
}

// The blocks follow each other from `first` to `end`, with no gap and no overlap.
pub spec fn Layout.is_tiled(self) -> Bool {
  16 <= @first <= @end <= size_bound + 8
    and @first % 16 == 0
    and (@first == @end or @has(@first))
    and (every block: Int {
      if @has(block) { @is_placed(block) }
    })
    and every a: Int {
      every b: Int {
        if @has(a) and @has(b) and a < b { a + @size(a) <= b }
      }
    }
}

pub spec fn Layout.is_placed(self, block: Int) -> Bool {
  @first <= block
    and @size(block) >= 16
    and block + @size(block) <= @end
    and block % 16 == 0
    and @size(block) % 16 == 0
}

// Each block but the last is followed by another, and two merged ones never touch.
pub spec fn Layout.is_chained(self) -> Bool {
  opaque
  every block: Int {
    if @has(block) { @is_followed(block) }
  }
}

pub spec fn Layout.is_followed(self, block: Int) -> Bool {
  next = block + @size(block)
  (next == @end or @has(next)) and not (@state(block) is :merged and @state(next) is :merged)
}

pub spec fn Layout.has_no_merged_neighbor(self, block: Int) -> Bool {
  @state(block + @size(block)) is not :merged and not @has_merged_before(block)
}

pub spec fn Layout.has_merged_before(self, block: Int) -> Bool {
  any before: Int {
    @state(before) is :merged and before + @size(before) == block
  }
}

pub spec fn Layout.has_any(self, state: State) -> Bool {
  any block: Int { @state(block) == state }
}

// No call is under way.
pub spec fn Layout.is_settled(self) -> Bool {
  every block: Int {
    @state(block) is not :held and @state(block) is not :waiting(_)
  }
}

pub spec fn Layout.is_all_merged(self) -> Bool {
  every block: Int { @state(block) is :absent | :live(_) | :merged }
}

// The start map, the headers and the footers say the same as this.
pub spec fn Layout.is_written_in(self, region: [u8]) -> Bool {
  opaque
  (every address: Int { starts_at(region, address) == @has(address) })
    and every block: Int { @describes(region, block, @tile(block)) }
}

pub spec fn Layout.describes(self, region: [u8], block: Int, tile: Tile) -> Bool {
  match tile.state {
    :absent | :held => true
    :live(asked) =>
      is_live_at(region, block, asked) and asked >= 0 and tile.size == size_with_header(asked)
    :parked => is_parked_at(region, block, tile.size)
    :merged => is_free_at(region, block, tile.size, is_unmerged: false)
      and (block + tile.size == @end or word_at(region, block + tile.size - 16) == tile.size)
    :unmerged => is_free_at(region, block, tile.size, is_unmerged: true) and tile.size >= 512
    :waiting(_) => says_unmerged(region, block) and number_at(region, block) == tile.size
  }
}

// Totals

// `overhead` is the headers and rounding of live blocks. The last two count blocks, not bytes.
pub spec data Totals {
  live: Int,
  overhead: Int,
  parked: Int,
  free: Int,
  blocks: Int,
  parked_blocks: Int,
}

pub spec fn Layout.totals(self) -> Totals {
  opaque
  Totals {
    live: @tiles.entry_list().sum(entry => entry.value.asked()),
    overhead: @tiles.entry_list().sum(entry => entry.value.overhead()),
    parked: @tiles.entry_list().sum(entry => entry.value.parked()),
    free: @tiles.entry_list().sum(entry => entry.value.free()),
    blocks: @tiles.entry_list().sum(entry => entry.value.blocks()),
    parked_blocks: @tiles.entry_list().sum(entry => entry.value.parked_blocks()),
  }
}

pub spec fn Tile.overhead(self) -> Int {
  if @state is :live(asked) { @size - asked } else { 0 }
}

pub spec fn Tile.parked(self) -> Int {
  if @state is :parked { @size } else { 0 }
}

pub spec fn Tile.free(self) -> Int {
  if @state is :absent | :live(_) | :parked { 0 } else { @size }
}

pub spec fn Tile.blocks(self) -> Int { Int(@state is not :absent) }

pub spec fn Tile.parked_blocks(self) -> Int { Int(@state is :parked) }

pub proof fn Layout.parked_total_counts_blocks(self) {
  require @is_tiled()
  claim (@totals().parked > 0) == any block: Int { @state(block) is :parked }
  claim @totals().parked >= 0
  claim @has_any(:parked) or @totals().parked_blocks == 0

  unfold @totals()

  prove every entry in @tiles.entry_list() { entry.value.parked() >= 0 }
}

// Changes

pub spec fn empty(first: Int, end: Int) -> Layout {
  opaque

  claim result.first == first and result.end == end
  claim every block: Int { not result.has(block) }
  claim result.totals()
    == Totals { live: 0, overhead: 0, parked: 0, free: 0, blocks: 0, parked_blocks: 0 }

  Layout { first, end, tiles: SpecMap<Int, Tile>() }
}

pub spec fn Layout.with_tile(self, block: Int, tile: Tile) -> Layout {
  opaque

  require 0 <= block <= layout_bound
  claim result.first == @first and result.end == @end and result.tile(block) == tile
  claim every other: Int { other == block or result.tile(other) == @tile(other) }
  claim result.totals().live == @totals().live + tile.asked() - @tile(block).asked()
  claim result.totals().overhead == @totals().overhead + tile.overhead() - @tile(block).overhead()
  claim result.totals().parked == @totals().parked + tile.parked() - @tile(block).parked()
  claim result.totals().free == @totals().free + tile.free() - @tile(block).free()
  claim result.totals().blocks == @totals().blocks + tile.blocks() - @tile(block).blocks()
  claim result.totals().parked_blocks
    == @totals().parked_blocks + tile.parked_blocks() - @tile(block).parked_blocks()

  Layout { ..self, tiles: @tiles.with_entry(block, tile) }
}

pub spec fn Layout.with_state(self, block: Int, state: State) -> Layout {
  if 0 <= block <= layout_bound {
    @with_tile(block, Tile { size: @size(block), state })
  } else {
    self
  }
}

// One block has been cut into a live one, with at most one unused one on each side. No other has
// changed, so none has been merged.
pub spec fn Layout.is_cut_from(self, before: Layout, block: Int, address: Int, asked: Int) -> Bool {
  @first == before.first
    and @end == before.end
    and @has(block)
    and @state(address) == :live(asked)
    and block <= address < block + before.size(block)
    and every other: Int {
      other == address
        or @tile(other) == before.tile(other)
        or (block <= other < block + before.size(block)
          and (other == block or (other == address + @size(address) and not before.has(other)))
          and @state(other) is :parked | :merged | :unmerged)
    }
}

// The waiting blocks are just those in this part of the batch, and no block is held.
pub spec fn Layout.is_waiting_in(self, batch: [Int], from: Int, to: Int) -> Bool {
  0 <= from <= to <= batch.size
    and not @has_any(:held)
    and (every place in from..to { @state(batch[place]) == :waiting(place) })
    and every block: Int {
      if @state(block) is :waiting(place) { from <= place < to and batch[place] == block }
    }
}

pub spec fn Layout.has_no_more_to_merge_than(self, before: Layout) -> Bool {
  every block: Int {
    if @state(block) is :parked | :unmerged { before.state(block) == @state(block) }
  }
}

// There are this many fewer blocks than before, and this many fewer parked ones.
pub spec fn Layout.has_lost(self, before: Layout, joins: Int, parked_blocks: Int) -> Bool {
  @totals().blocks == before.totals().blocks - joins
    and @totals().parked_blocks == before.totals().parked_blocks - parked_blocks
}

// Apart from this block, only merged ones have changed.
pub spec fn Layout.only_merges(self, before: Layout, block: Int) -> Bool {
  every other: Int {
    other == block
      or @tile(other) == before.tile(other)
      or (before.state(other) is :merged and @state(other) is :absent | :merged)
  }
}

// Makes two held blocks of one.
pub spec fn Layout.split(self, block: Int, at: Int) -> Layout {
  if not 0 <= block <= at <= layout_bound { return self }
  @with_tile(block, Tile { size: at - block, state: :held })
    .with_tile(at, Tile { size: block + @size(block) - at, state: :held })
}

// Makes one held block of two.
pub spec fn Layout.joined(self, block: Int, next: Int) -> Layout {
  if not 0 <= block <= next <= layout_bound { return self }
  @with_tile(block, Tile { size: @size(block) + @size(next), state: :held })
    .with_tile(next, Tile { size: 0, state: :absent })
}

pub spec fn Layout.is_sound(self, region: [u8]) -> Bool {
  @is_tiled() and @is_chained() and @is_written_in(region)
}

pub proof fn Layout.has_block(self, region: [u8], block: Int) {
  require @is_sound(region)
  claim starts_at(region, block) == @has(block) and @describes(region, block, @tile(block))
  claim if @has(block) { @is_placed(block) and @is_followed(block) }
  claim if @state(block) is :merged { @has_no_merged_neighbor(block) }

  unfold @is_written_in(region)
  unfold @is_chained()
}

pub proof fn Layout.relabeling_is_sound(self, region: [u8], block: Int, state: State) {
  spec now = @with_state(block, state)

  require @is_sound(region), @has(block), state is not :absent
  require @describes(region, block, Tile { size: @size(block), state })
  require if state is :merged { @has_no_merged_neighbor(block) }

  claim now.is_sound(region)
}

// Whether what a block's header and footer say is the same in both, apart from a parked one's link.
pub spec fn Layout.keeps_marks(self, before: [u8], after: [u8]) -> Bool {
  every block: Int {
    if @has(block) and @state(block) is not :held { @keeps_marks_of(before, after, block) }
  }
}

pub spec fn Layout.keeps_marks_of(self, before: [u8], after: [u8], block: Int) -> Bool {
  (word_at(after, block - 8) == word_at(before, block - 8)
      or (@state(block) is :parked and is_parked_at(after, block, @size(block))))
    and if @state(block) is :merged {
      word_at(after, block + @size(block) - 16) == word_at(before, block + @size(block) - 16)
    }
}

pub proof fn Layout.survives(self, before: [u8], after: [u8]) {
  require @is_sound(before), @keeps_marks(before, after)
  require every address: Int { starts_at(after, address) == starts_at(before, address) }
  claim @is_sound(after)
}

pub proof fn Layout.splitting_is_sound(self, before: [u8], after: [u8], block: Int, at: Int) {
  spec now = @split(block, at)

  require @is_sound(before),
    @state(block) is :held,
    block < at < block + @size(block),
    at % 16 == 0,
    @keeps_marks(before, after)
  require every address: Int {
    starts_at(after, address) == (address == at or starts_at(before, address))
  }

  claim now.is_sound(after) and not @has(at)

  unfold @is_written_in(before)
  prove now.is_tiled()
}

pub proof fn Layout.joining_is_sound(self, before: [u8], after: [u8], block: Int, next: Int) {
  spec now = @joined(block, next)

  require @is_sound(before),
    @state(block) is :held,
    @state(next) is :held,
    next == block + @size(block),
    @keeps_marks(before, after)
  require every address: Int {
    starts_at(after, address) == (address != next and starts_at(before, address))
  }

  claim now.is_sound(after)

  unfold @is_written_in(before)
  prove now.is_tiled()
  unfold now.is_chained()
}

// Choices

pub spec fn Layout.can_hold(self, block: Int, needed: Int, alignment: Int) -> Bool {
  @is_free(block) and fits(block, @size(block), needed, alignment)
}

pub spec fn Layout.has_fit(self, needed: Int, alignment: Int) -> Bool {
  any block: Int { @can_hold(block, needed, alignment) }
}

pub spec fn Layout.is_best_fit(self, block: Int, needed: Int, alignment: Int) -> Bool {
  @can_hold(block, needed, alignment) and every other: Int {
    if @can_hold(other, needed, alignment) { @size(block) <= @size(other) }
  }
}

// Whether a block could be put here without overlapping a live one.
pub spec fn Layout.is_unused(self, start: Int, stop: Int) -> Bool {
  @first <= start and stop <= @end and every block: Int {
    if @is_live(block) { block + @size(block) <= start or stop <= block }
  }
}

// Whether these bytes are unused, and have a live block or an end of the region on each side.
pub spec fn Layout.is_stretch(self, start: Int, stop: Int) -> Bool {
  start < stop
    and @is_unused(start, stop)
    and (stop == @end or @is_live(stop))
    and (start == @first or any block: Int { @is_live(block) and block + @size(block) == start })
}

pub spec fn Layout.is_best_stretch(
  self,
  start: Int,
  stop: Int,
  needed: Int,
  alignment: Int,
) -> Bool {
  @is_stretch(start, stop) and fits(start, stop - start, needed, alignment) and every low: Int {
    every high: Int {
      if @is_stretch(low, high) and fits(low, high - low, needed, alignment) {
        stop - start <= high - low
      }
    }
  }
}

pub spec fn Layout.is_in_best_stretch(self, address: Int, needed: Int, alignment: Int) -> Bool {
  any start: Int {
    any stop: Int {
      @is_best_stretch(start, stop, needed, alignment)
        and address == start + gap_to(start, alignment)
    }
  }
}

pub spec fn Layout.has_no_room_for(self, needed: Int, alignment: Int) -> Bool {
  every address: Int {
    if address % alignment == 0 { not @is_unused(address, address + needed) }
  }
}

pub spec fn Layout.has_same_live_blocks(self, other: Layout) -> Bool {
  @first == other.first and @end == other.end and every block: Int {
    if @is_live(block) or other.is_live(block) { @tile(block) == other.tile(block) }
  }
}

// The largest size

pub proof fn Layout.unused_block_has_room(self, block: Int, needed: Int, alignment: Int) {
  require @is_tiled(), @has(block), not @is_live(block), needed <= @size(block)
  require alignment > 0, block % alignment == 0
  claim not @has_no_room_for(needed, alignment)

  prove @is_unused(block, block + needed)
}

// Whether a live block or the start of the heap is just before this address.
pub spec fn Layout.follows_live_block(self, start: Int) -> Bool {
  start == @first or any block: Int { @is_live(block) and block + @size(block) == start }
}

// Whether `room` is the most unused bytes that run from an aligned address, and stop by `limit`.
pub spec fn Layout.is_most_room_before(self, limit: Int, room: Int, alignment: Int) -> Bool {
  alignment > 0
    and room >= 0
    and (room == 0 or not @has_no_room_for(room, alignment))
    and every low: Int {
      every high: Int {
        if low % alignment == 0 and high <= limit and @is_unused(low, high) { high - low <= room }
      }
    }
}

// One more block can only add room in the stretch that it extends, which begins at `start`.
pub proof fn Layout.most_room_grows(self, start: Int, block: Int, room: Int, alignment: Int) {
  spec stop = block + @size(block)
  spec aligned = start + gap_to(start, alignment)

  require @is_tiled(), @has(block), start <= block
  require @is_unused(start, block), @follows_live_block(start)
  require @is_most_room_before(block, room, alignment)

  claim if @is_live(block) {
    @is_most_room_before(stop, room, alignment)
  } else {
    @is_unused(start, stop) and @is_most_room_before(stop, max(room, stop - aligned), alignment)
  }

  // No aligned address in the stretch has more room after it than the first.
  prove every low: Int {
    if low >= start and low % alignment == 0 { low >= aligned }
  }
}

// Resizes

// The same blocks, but this one's bytes count as unused.
pub spec fn Layout.without(self, block: Int) -> Layout { @with_state(block, :held) }

// Where the stretch of a block and its free neighbors stops, once everything is merged.
pub spec fn Layout.stretch_stop(self, block: Int) -> Int {
  next = block + @size(block)
  if @is_free(next) { next + @size(next) } else { next }
}

// Whether a block has the alignment, and could have this size with no other live one in its way.
pub spec fn Layout.can_stay(self, block: Int, needed: Int, alignment: Int) -> Bool {
  alignment > 0 and block % alignment == 0 and @without(block).is_unused(block, block + needed)
}

// Whether a block with this size would end in `last`, which is itself or an unused one with no live
// one between them.
pub spec fn Layout.would_end_in(self, block: Int, needed: Int, last: Int) -> Bool {
  @has(last)
    and block <= last < block + needed <= last + @size(last)
    and @has_no_live_in(block + 1, last + 1)
}

pub spec fn Layout.has_no_live_in(self, low: Int, high: Int) -> Bool {
  every block: Int {
    if low <= block < high { not @is_live(block) }
  }
}

// The blocks in `start..stop` have become one held block. No other has changed.
pub spec fn Layout.has_joined(self, before: Layout, start: Int, stop: Int) -> Bool {
  @first == before.first
    and @end == before.end
    and @tile(start) == Tile { size: stop - start, state: :held }
    and every other: Int {
      if start < other < stop and before.has(other) {
        not @has(other)
      } else {
        other == start or @tile(other) == before.tile(other)
      }
    }
}

// Whether `start` is the merged block before this one, or this one itself if there's none.
pub spec fn Layout.starts_stretch_of(self, block: Int, start: Int) -> Bool {
  if start == block {
    not @has_merged_before(block)
  } else {
    @state(start) is :merged and start + @size(start) == block
  }
}

pub spec fn Layout.is_all_merged_but(self, held: Int) -> Bool {
  every block: Int {
    block == held or @state(block) is :absent | :live(_) | :merged
  }
}

// What a cut leaves of an unused block.
pub spec fn remainder(size: Int, is_unmerged: Bool) -> Tile {
  Tile {
    size,
    state: if not is_unmerged { :merged } else if size < 512 { :parked } else { :unmerged },
  }
}

// A live block has a new end, and any blocks that it now covers are gone. If that end cuts a block
// in two, the rest is unmerged unless that block was merged. No other has changed.
pub spec fn Layout.is_resized_from(self, before: Layout, block: Int, asked: Int) -> Bool {
  rest = block + size_with_header(asked)
  @first == before.first
    and @end == before.end
    and @tile(block) == Tile { size: rest - block, state: :live(asked) }
    and (every other: Int {
      if block < other < rest {
        not @has(other)
      } else {
        other == block or other == rest or @tile(other) == before.tile(other)
      }
    })
    and any last: Int {
      stop = last + before.size(last)
      before.has(last)
        and last < rest <= stop
        and @tile(rest)
          == if rest == stop {
            before.tile(rest)
          } else {
            remainder(stop - rest, before.state(last) is not :merged)
          }
    }
}

// Whether this is the lowest aligned address in the stretch of a block and the unused bytes on each
// side of it.
pub spec fn Layout.slides_to(self, block: Int, address: Int, alignment: Int) -> Bool {
  any start: Int {
    any stop: Int {
      @without(block).is_stretch(start, stop)
        and start <= block < stop
        and address == start + gap_to(start, alignment)
        and address < stop
    }
  }
}

// Returns the block that an address is in, walking from an earlier block.
spec fn Layout.block_around(self, region: [u8], from: Int, address: Int) -> Int {
  opaque

  require @is_sound(region), @has(from), from <= address < @end
  decreases address - from
  claim @has(result) and result <= address < result + @size(result)

  proof @has_block(region, from)

  if address < from + @size(from) {
    from
  } else {
    @block_around(region, from + @size(from), address)
  }
}

// Once everything is merged, any unused bytes are inside one free block.
proof fn Layout.unused_bytes_are_in_a_block(self, region: [u8], start: Int, stop: Int) {
  require @is_sound(region), @is_all_merged(), @is_unused(start, stop), start < stop

  spec block = @block_around(region, @first, start)
  claim @state(block) is :merged and stop <= block + @size(block)

  @has_block(region, block)
}

pub proof fn Layout.no_fit_means_no_room(
  self,
  region: [u8],
  earlier: Layout,
  needed: Int,
  alignment: Int,
) {
  require @is_sound(region),
    @is_all_merged(),
    @has_same_live_blocks(earlier),
    not @has_fit(needed, alignment),
    needed > 0,
    alignment > 0
  claim every address: Int {
    if address % alignment == 0 { not earlier.is_unused(address, address + needed) }
  } by {
    if address % alignment == 0 and earlier.is_unused(address, address + needed) {
      @unused_bytes_are_in_a_block(region, address, address + needed)
      block = @block_around(region, @first, address)
      blocks.gap_is_least(block, alignment, address)
      prove @can_hold(block, needed, alignment)
    }
  }
}

proof fn Layout.stretch_is_a_block(self, region: [u8], start: Int, stop: Int) {
  require @is_sound(region), @is_all_merged(), @is_stretch(start, stop)
  claim @state(start) is :merged and @size(start) == stop - start
}

proof fn Layout.block_is_a_stretch(self, region: [u8], block: Int) {
  require @is_sound(region), @is_all_merged(), @state(block) is :merged
  claim @is_stretch(block, block + @size(block))

  @has_block(region, block)
  if block > @first {
    before = @block_around(region, @first, block - 1)
    prove @is_live(before) and before + @size(before) == block
  }
}

pub proof fn Layout.best_fit_is_best_stretch(
  self,
  region: [u8],
  earlier: Layout,
  block: Int,
  needed: Int,
  alignment: Int,
) {
  require @is_sound(region),
    @is_all_merged(),
    @has_same_live_blocks(earlier),
    @is_best_fit(block, needed, alignment)
  claim earlier.is_best_stretch(block, block + @size(block), needed, alignment)

  @block_is_a_stretch(region, block)
  prove every low: Int {
    every high: Int {
      if earlier.is_stretch(low, high) { @state(low) is :merged and @size(low) == high - low }
    }
  } by {
    if earlier.is_stretch(low, high) { @stretch_is_a_block(region, low, high) }
  }
}

pub proof fn Layout.neighbors_make_a_stretch(self, region: [u8], start: Int, block: Int) {
  require @is_sound(region), @is_all_merged(), @is_live(block)
  require @starts_stretch_of(block, start)
  claim @without(block).is_stretch(start, @stretch_stop(block))

  @has_block(region, start)
  @has_block(region, block)
  if block + @size(block) < @end { @has_block(region, block + @size(block)) }
  prove @stretch_stop(block) == @end or @is_live(@stretch_stop(block))
  prove @without(block).is_unused(start, @stretch_stop(block))
  if start > @first {
    before = @block_around(region, @first, start - 1)
    prove @is_live(before) and before + @size(before) == start
    prove @without(block).is_live(before) and before + @without(block).size(before) == start
  }
}

// Unused bytes that overlap a block are all in its stretch, and any others were unused with it.
pub proof fn Layout.no_slide_means_no_room(
  self,
  start: Int,
  stop: Int,
  block: Int,
  needed: Int,
  alignment: Int,
) {
  spec others = @without(block)

  require @is_tiled(),
    @is_live(block),
    @has_no_room_for(needed, alignment),
    needed > 0,
    alignment > 0
  require others.is_stretch(start, stop), start <= block, block + @size(block) <= stop
  require start >= 0, not fits(start, stop - start, needed, alignment)

  claim every address: Int {
    if address % alignment == 0 { not others.is_unused(address, address + needed) }
  } by {
    if address % alignment == 0 and others.is_unused(address, address + needed) {
      // They weren't unused with the block live, so they overlap it.
      prove address < block + @size(block) and block < address + needed
    }
  }
}

// Stretches depend only on the live blocks.
pub proof fn Layout.has_same_stretches(self, earlier: Layout, needed: Int, alignment: Int) {
  require @has_same_live_blocks(earlier), alignment > 0
  claim every start: Int {
    every stop: Int { @is_stretch(start, stop) == earlier.is_stretch(start, stop) }
  }

  claim if @has_no_room_for(needed, alignment) { earlier.has_no_room_for(needed, alignment) }
  claim every address: Int {
    if @is_in_best_stretch(address, needed, alignment) {
      earlier.is_in_best_stretch(address, needed, alignment)
    }
  }
}

pub proof fn Layout.merging_keeps_stretches(
  self,
  earlier: Layout,
  block: Int,
  needed: Int,
  alignment: Int,
) {
  spec (now, was) = (@without(block), earlier.without(block))

  require @has_same_live_blocks(earlier), alignment > 0, 0 <= block <= layout_bound

  claim if now.has_no_room_for(needed, alignment) { was.has_no_room_for(needed, alignment) }
  claim every address: Int {
    if @slides_to(block, address, alignment) { earlier.slides_to(block, address, alignment) }
  }

  now.has_same_stretches(was, needed, alignment)
}
