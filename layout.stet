// The blocks of a region, as claims see them. None of this is compiled.

part proofs/layout

import ./blocks {
  fits, gap_to, is_free_at, is_live_at, is_parked_at, number_at, says_unmerged, size_with_header,
  starts_at, word_at,
}
import ./proofs/bounds { layout_bound, size_bound }

// - `absent`: no block has that address.
// - `live`: it holds the size that was asked for.
// - `merged` and `unmerged`: the two kinds of free block.
// The last two are only seen in the middle of a call, and count as free.
// - `waiting`: it's at this place in a batch that's being merged.
// - `held`: it's in no list, and its bytes mean nothing.
pub spec type State = absent | live(Int) | parked | merged | unmerged | waiting(Int) | held

pub spec data Tile { size: Int, state: State }

// The blocks run from `first` to `end`.
pub spec data Layout { first: Int, end: Int, tiles: SpecMap<Int, Tile> }

pub spec fn Layout.tile(self, block: Int) -> Tile {
  opaque

  claim if result.state is not :absent { Int.min_value() <= block <= Int.max_value() }

  @tiles.get(block) else Tile { size: 0, state: :absent }
}

pub spec fn Layout.state(self, block: Int) -> State { @tile(block).state }

pub spec fn Layout.size(self, block: Int) -> Int { @tile(block).size }

pub spec fn Layout.has(self, block: Int) -> Bool { @state(block) is not :absent }

pub spec fn Layout.is_live(self, block: Int) -> Bool { @state(block) is :live(_) }

pub spec fn Layout.is_free(self, block: Int) -> Bool { @state(block) is :merged | :unmerged }

pub spec fn Layout.asked(self, block: Int) -> Int { @tile(block).asked() }

pub spec fn Tile.asked(self) -> Int {
  if @state is :live(asked) { asked } else { 0 }
}

pub spec fn Layout.has_any(self, state: State) -> Bool {
  any block: Int { @state(block) == state }
}

pub spec fn Layout.has_no_live_in(self, low: Int, high: Int) -> Bool {
  every block: Int {
    if low <= block < high { not @is_live(block) }
  }
}

// No call is under way.
pub spec fn Layout.is_settled(self) -> Bool {
  every block: Int {
    @state(block) is not :held and @state(block) is not :waiting(_)
  }
}

pub spec fn Layout.is_all_merged(self) -> Bool {
  every block: Int { @state(block) is :absent | :live(_) | :merged }
}

pub spec fn Layout.is_all_merged_but(self, held: Int) -> Bool {
  every block: Int {
    block == held or @state(block) is :absent | :live(_) | :merged
  }
}

// What makes a layout sound

pub spec fn Layout.is_sound(self, region: [u8]) -> Bool {
  @is_tiled() and @is_chained() and @is_written_in(region)
}

// The blocks follow each other from `first` to `end`, with no gap and no overlap.
pub spec fn Layout.is_tiled(self) -> Bool {
  16 <= @first <= @end <= size_bound + 8
    and @first % 16 == 0
    and (@first == @end or @has(@first))
    and (every block: Int {
      if @has(block) { @is_placed(block) }
    })
    and every a: Int {
      every b: Int {
        if @has(a) and @has(b) and a < b { a + @size(a) <= b }
      }
    }
}

pub spec fn Layout.is_placed(self, block: Int) -> Bool {
  @first <= block
    and @size(block) >= 16
    and block + @size(block) <= @end
    and block % 16 == 0
    and @size(block) % 16 == 0
}

// Each block but the last is followed by another, and two merged ones never touch.
pub spec fn Layout.is_chained(self) -> Bool {
  opaque
  every block: Int {
    if @has(block) { @is_followed(block) }
  }
}

pub spec fn Layout.is_followed(self, block: Int) -> Bool {
  next = block + @size(block)
  (next == @end or @has(next)) and not (@state(block) is :merged and @state(next) is :merged)
}

pub spec fn Layout.has_no_merged_neighbor(self, block: Int) -> Bool {
  @state(block + @size(block)) is not :merged and not @has_merged_before(block)
}

pub spec fn Layout.has_merged_before(self, block: Int) -> Bool {
  any before: Int {
    @state(before) is :merged and before + @size(before) == block
  }
}

// The start map, the headers and the footers say the same as this.
pub spec fn Layout.is_written_in(self, region: [u8]) -> Bool {
  opaque
  (every address: Int { starts_at(region, address) == @has(address) })
    and every block: Int { @describes(region, block, @tile(block)) }
}

pub spec fn Layout.describes(self, region: [u8], block: Int, tile: Tile) -> Bool {
  match tile.state {
    :absent | :held => true
    :live(asked) =>
      is_live_at(region, block, asked) and asked >= 0 and tile.size == size_with_header(asked)
    :parked => is_parked_at(region, block, tile.size)
    :merged => is_free_at(region, block, tile.size, is_unmerged: false)
      and (block + tile.size == @end or word_at(region, block + tile.size - 16) == tile.size)
    :unmerged => is_free_at(region, block, tile.size, is_unmerged: true) and tile.size >= 512
    :waiting(_) => says_unmerged(region, block) and number_at(region, block) == tile.size
  }
}

// Whether a block's header, footer and neighbors already suit a new state.
pub spec fn Layout.can_relabel(self, region: [u8], block: Int, state: State) -> Bool {
  @has(block)
    and state is not :absent
    and @describes(region, block, Tile { size: @size(block), state })
    and if state is :merged { @has_no_merged_neighbor(block) }
}

// Whether what a block's header and footer say is the same in both, apart from a parked one's link.
pub spec fn Layout.keeps_marks(self, before: [u8], after: [u8]) -> Bool {
  every block: Int {
    if @has(block) and @state(block) is not :held { @keeps_marks_of(before, after, block) }
  }
}

pub spec fn Layout.keeps_marks_of(self, before: [u8], after: [u8], block: Int) -> Bool {
  (word_at(after, block - 8) == word_at(before, block - 8)
      or (@state(block) is :parked and is_parked_at(after, block, @size(block))))
    and if @state(block) is :merged {
      word_at(after, block + @size(block) - 16) == word_at(before, block + @size(block) - 16)
    }
}

// Totals

// `overhead` is the headers and rounding of live blocks. The last two count blocks, not bytes.
pub spec data Totals {
  live: Int,
  overhead: Int,
  parked: Int,
  free: Int,
  blocks: Int,
  parked_blocks: Int,
}

pub spec fn Layout.totals(self) -> Totals {
  opaque
  Totals {
    live: @tiles.entry_list().sum(entry => entry.value.asked()),
    overhead: @tiles.entry_list().sum(entry => entry.value.overhead()),
    parked: @tiles.entry_list().sum(entry => entry.value.parked()),
    free: @tiles.entry_list().sum(entry => entry.value.free()),
    blocks: @tiles.entry_list().sum(entry => entry.value.blocks()),
    parked_blocks: @tiles.entry_list().sum(entry => entry.value.parked_blocks()),
  }
}

pub spec fn Tile.overhead(self) -> Int {
  if @state is :live(asked) { @size - asked } else { 0 }
}

pub spec fn Tile.parked(self) -> Int {
  if @state is :parked { @size } else { 0 }
}

pub spec fn Tile.free(self) -> Int {
  if @state is :absent | :live(_) | :parked { 0 } else { @size }
}

pub spec fn Tile.blocks(self) -> Int { Int(@state is not :absent) }

pub spec fn Tile.parked_blocks(self) -> Int { Int(@state is :parked) }

// Making one layout from another

pub spec fn empty(first: Int, end: Int) -> Layout {
  opaque

  claim result.first == first and result.end == end
  claim every block: Int { not result.has(block) }
  claim result.totals()
    == Totals { live: 0, overhead: 0, parked: 0, free: 0, blocks: 0, parked_blocks: 0 }

  Layout { first, end, tiles: SpecMap<Int, Tile>() }
}

pub spec fn Layout.with_tile(self, block: Int, tile: Tile) -> Layout {
  opaque

  require 0 <= block <= layout_bound
  claim result.first == @first and result.end == @end and result.tile(block) == tile
  claim every other: Int { other == block or result.tile(other) == @tile(other) }
  claim result.totals().live == @totals().live + tile.asked() - @tile(block).asked()
  claim result.totals().overhead == @totals().overhead + tile.overhead() - @tile(block).overhead()
  claim result.totals().parked == @totals().parked + tile.parked() - @tile(block).parked()
  claim result.totals().free == @totals().free + tile.free() - @tile(block).free()
  claim result.totals().blocks == @totals().blocks + tile.blocks() - @tile(block).blocks()
  claim result.totals().parked_blocks
    == @totals().parked_blocks + tile.parked_blocks() - @tile(block).parked_blocks()

  Layout { ..self, tiles: @tiles.with_entry(block, tile) }
}

pub spec fn Layout.with_state(self, block: Int, state: State) -> Layout {
  if 0 <= block <= layout_bound {
    @with_tile(block, Tile { size: @size(block), state })
  } else {
    self
  }
}

// The same blocks, but this one's bytes count as unused.
pub spec fn Layout.without(self, block: Int) -> Layout { @with_state(block, :held) }

// Makes two held blocks of one.
pub spec fn Layout.split(self, block: Int, at: Int) -> Layout {
  if not 0 <= block <= at <= layout_bound { return self }
  @with_tile(block, Tile { size: at - block, state: :held })
    .with_tile(at, Tile { size: block + @size(block) - at, state: :held })
}

// Makes one held block of two.
pub spec fn Layout.joined(self, block: Int, next: Int) -> Layout {
  if not 0 <= block <= next <= layout_bound { return self }
  @with_tile(block, Tile { size: @size(block) + @size(next), state: :held })
    .with_tile(next, Tile { size: 0, state: :absent })
}

// Fits, stretches and room

pub spec fn Layout.can_hold(self, block: Int, needed: Int, alignment: Int) -> Bool {
  @is_free(block) and fits(block, @size(block), needed, alignment)
}

pub spec fn Layout.has_fit(self, needed: Int, alignment: Int) -> Bool {
  any block: Int { @can_hold(block, needed, alignment) }
}

pub spec fn Layout.is_best_fit(self, block: Int, needed: Int, alignment: Int) -> Bool {
  @can_hold(block, needed, alignment) and every other: Int {
    if @can_hold(other, needed, alignment) { @size(block) <= @size(other) }
  }
}

// Whether a block could be put here without overlapping a live one.
pub spec fn Layout.is_unused(self, start: Int, stop: Int) -> Bool {
  @first <= start and stop <= @end and every block: Int {
    if @is_live(block) { block + @size(block) <= start or stop <= block }
  }
}

// Whether a live block or the start of the heap is just before this address.
pub spec fn Layout.follows_live_block(self, start: Int) -> Bool {
  start == @first or any block: Int { @is_live(block) and block + @size(block) == start }
}

// Whether these bytes are unused, and have a live block or an end of the region on each side.
pub spec fn Layout.is_stretch(self, start: Int, stop: Int) -> Bool {
  start < stop
    and @is_unused(start, stop)
    and (stop == @end or @is_live(stop))
    and @follows_live_block(start)
}

pub spec fn Layout.is_best_stretch(
  self,
  start: Int,
  stop: Int,
  needed: Int,
  alignment: Int,
) -> Bool {
  @is_stretch(start, stop) and fits(start, stop - start, needed, alignment) and every low: Int {
    every high: Int {
      if @is_stretch(low, high) and fits(low, high - low, needed, alignment) {
        stop - start <= high - low
      }
    }
  }
}

pub spec fn Layout.is_in_best_stretch(self, address: Int, needed: Int, alignment: Int) -> Bool {
  any start: Int {
    any stop: Int {
      @is_best_stretch(start, stop, needed, alignment)
        and address == start + gap_to(start, alignment)
    }
  }
}

pub spec fn Layout.has_no_room_for(self, needed: Int, alignment: Int) -> Bool {
  every address: Int {
    if address % alignment == 0 { not @is_unused(address, address + needed) }
  }
}

// Whether `room` is the most unused bytes that run from an aligned address, and stop by `limit`.
pub spec fn Layout.is_most_room_before(self, limit: Int, room: Int, alignment: Int) -> Bool {
  alignment > 0
    and room >= 0
    and (room == 0 or not @has_no_room_for(room, alignment))
    and every low: Int {
      every high: Int {
        if low % alignment == 0 and high <= limit and @is_unused(low, high) { high - low <= room }
      }
    }
}

pub spec fn Layout.has_same_live_blocks(self, other: Layout) -> Bool {
  @first == other.first and @end == other.end and every block: Int {
    if @is_live(block) or other.is_live(block) { @tile(block) == other.tile(block) }
  }
}

// Cuts

// One block has been cut into a live one, with at most one unused one on each side. No other has
// changed, so none has been merged.
pub spec fn Layout.is_cut_from(self, before: Layout, block: Int, address: Int, asked: Int) -> Bool {
  @first == before.first
    and @end == before.end
    and @has(block)
    and @state(address) == :live(asked)
    and block <= address < block + before.size(block)
    and every other: Int {
      other == address
        or @tile(other) == before.tile(other)
        or (block <= other < block + before.size(block)
          and (other == block or (other == address + @size(address) and not before.has(other)))
          and @state(other) is :parked | :merged | :unmerged)
    }
}

// What a cut leaves of an unused block.
pub spec fn remainder(size: Int, is_unmerged: Bool) -> Tile {
  Tile {
    size,
    state: if not is_unmerged { :merged } else if size < 512 { :parked } else { :unmerged },
  }
}

// Merges

// The waiting blocks are just those in this part of the batch, and no block is held.
pub spec fn Layout.is_waiting_in(self, batch: [Int], from: Int, to: Int) -> Bool {
  0 <= from <= to <= batch.size
    and not @has_any(:held)
    and (every place in from..to { @state(batch[place]) == :waiting(place) })
    and every block: Int {
      if @state(block) is :waiting(place) { from <= place < to and batch[place] == block }
    }
}

pub spec fn Layout.has_no_more_to_merge_than(self, before: Layout) -> Bool {
  every block: Int {
    if @state(block) is :parked | :unmerged { before.state(block) == @state(block) }
  }
}

// There are this many fewer blocks than before, and this many fewer parked ones.
pub spec fn Layout.has_lost(self, before: Layout, joins: Int, parked_blocks: Int) -> Bool {
  @totals().blocks == before.totals().blocks - joins
    and @totals().parked_blocks == before.totals().parked_blocks - parked_blocks
}

// Apart from this block, only merged ones have changed.
pub spec fn Layout.only_merges(self, before: Layout, block: Int) -> Bool {
  every other: Int {
    other == block
      or @tile(other) == before.tile(other)
      or (before.state(other) is :merged and @state(other) is :absent | :merged)
  }
}

// Resizes

// Whether a block has the alignment, and could have this size with no other live one in its way.
pub spec fn Layout.can_stay(self, block: Int, needed: Int, alignment: Int) -> Bool {
  alignment > 0 and block % alignment == 0 and @without(block).is_unused(block, block + needed)
}

// Whether a block with this size would end in `last`, which is itself or an unused one with no live
// one between them.
pub spec fn Layout.would_end_in(self, block: Int, needed: Int, last: Int) -> Bool {
  @has(last)
    and block <= last < block + needed <= last + @size(last)
    and @has_no_live_in(block + 1, last + 1)
}

// The blocks in `start..stop` have become one held block. No other has changed.
pub spec fn Layout.has_joined(self, before: Layout, start: Int, stop: Int) -> Bool {
  @first == before.first
    and @end == before.end
    and @tile(start) == Tile { size: stop - start, state: :held }
    and every other: Int {
      if start < other < stop and before.has(other) {
        not @has(other)
      } else {
        other == start or @tile(other) == before.tile(other)
      }
    }
}

// A live block has a new end, and any blocks that it now covers are gone. If that end cuts a block
// in two, the rest is unmerged unless that block was merged. No other has changed.
pub spec fn Layout.is_resized_from(self, before: Layout, block: Int, asked: Int) -> Bool {
  rest = block + size_with_header(asked)
  @first == before.first
    and @end == before.end
    and @tile(block) == Tile { size: rest - block, state: :live(asked) }
    and (every other: Int {
      if block < other < rest {
        not @has(other)
      } else {
        other == block or other == rest or @tile(other) == before.tile(other)
      }
    })
    and any last: Int {
      stop = last + before.size(last)
      before.has(last)
        and last < rest <= stop
        and @tile(rest)
          == if rest == stop {
            before.tile(rest)
          } else {
            remainder(stop - rest, before.state(last) is not :merged)
          }
    }
}

// Whether `start` is the merged block before this one, or this one itself if there's none.
pub spec fn Layout.starts_stretch_of(self, block: Int, start: Int) -> Bool {
  if start == block {
    not @has_merged_before(block)
  } else {
    @state(start) is :merged and start + @size(start) == block
  }
}

// Where the stretch of a block and its free neighbors stops, once everything is merged.
pub spec fn Layout.stretch_stop(self, block: Int) -> Int {
  next = block + @size(block)
  if @is_free(next) { next + @size(next) } else { next }
}

// Whether this is the lowest aligned address in the stretch of a block and the unused bytes on each
// side of it.
pub spec fn Layout.slides_to(self, block: Int, address: Int, alignment: Int) -> Bool {
  any start: Int {
    any stop: Int {
      @without(block).is_stretch(start, stop)
        and start <= block < stop
        and address == start + gap_to(start, alignment)
        and address < stop
    }
  }
}
