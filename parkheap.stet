// A general-purpose heap inside one region of bytes. It parks small freed blocks for instant reuse,
// finds large ones in a bitwise trie, and merges only when a request requires it.
//
// An address is an offset into the region, and is never 0.

pub module

part arena, searching, merging, proofs/arena

import ./blocks {
  block_size_for, fits, flags_at, gap_to, number_at, size_with_header, starts_at, touches, word_at,
  free_flag, granule, has_flag, header_size, live_flag, min_block, min_large_block, misfit_flag,
  no_block, padding, set_header, unmerged_flag, word_size,
}
import ./layout { Layout, State, Tile }
import ./merges
import ./misfits { Misfits }
import ./parked { Parked }
import ./proofs/bits
import ./size_lists { ListIndex, SizeLists }
import ./storage
import ./trie { Trie }
import ./unmerged { Unmerged }
import ./usage

pub type Usage = usage.Usage
pub type Merge = merges.Merge
pub type MergeLog = merges.MergeLog
pub type MergeReason = merges.Reason

// A block that was asked for with up to this many bytes is parked when it's freed.
pub const max_small_request = min_large_block - granule - word_size

pub type ParkHeap {
  arena: Arena,

  // The address that was given out last, which is known to be a block's without the start map. A
  // merge may remove that block, so it resets this.
  newest: Int = no_block,
  pub readonly usage: Usage,
  pub readonly merges: MergeLog,

  // Each request either reuses a parked block or makes a search, and a search may be refused.
  pub readonly reuses: Int = 0,
  pub readonly searches: Int = 0,
  pub readonly refusals: Int = 0,
}

// No stretch of unused bytes can hold the block.
pub data NoRoom { size: Int, alignment: Int }

NoRoom is Shown {
  fn text(self) -> Text {
    "the heap has no room for {@size} bytes aligned to {@alignment}"
  }
}

// The address was never returned by `allocate`, or its block has been freed.
pub data NotLive { address: Int }

NotLive is Shown {
  fn text(self) -> Text { "no live block has the address {@address}" }
}

// Makes a heap with a zeroed region. If that's too small for a block, every request is refused.
pub fn ParkHeap.new(region_size: Size) -> ParkHeap {
  arena = Arena.new(region_size)
  ParkHeap { usage: Usage.new(region_size, arena.end - arena.first), arena, merges: MergeLog.new() }
}

// Returns the address of a new block, which is a multiple of both 16 and the alignment. Its bytes
// are whatever was there before.
pub inline fn ParkHeap.allocate(edit self, size: Int, alignment: Int = 16) -> Int fails NoRoom {
  require size >= 0, alignment.is_power_of_two()
  claim never allocates

  // The common path is one pop, which leaves the tries alone and merges nothing.
  spec last_parked = if size <= 488 {
    old @arena.parked.head_of(block_size_for(size) / 16)
  } else {
    no_block
  }

  claim if last_parked != no_block and last_parked % alignment == 0 {
    succeeds
      and result == last_parked
      and @searches == old @searches
      and identical(
        (@arena.lists, @arena.trie, @arena.misfits, @merges),
        old (@arena.lists, @arena.trie, @arena.misfits, @merges),
      )
  }

  if size <= max_small_request {
    block_size = block_size_for(size)
    block = @arena.parked.head(block_size / granule)
    if block != no_block and (alignment <= granule or padding(block, alignment) == 0) {
      _ = @arena.unpark(block_size / granule)
      @arena.make_live(block, size)
      @usage.move(block_size, :parked, :live(size))
      @reuses += 1
      @newest = block
      return block
    }
  }

  @allocate_by_search(size, alignment)
}

// Gives a block back, without merging it with its neighbors.
pub inline fn ParkHeap.free(edit self, address: Int) fails NotLive {
  claim never allocates
  claim if fails { identical(self, old self) }

  // The link that's written here isn't always in the header's cache line.
  @arena.region.prefetch(address)
  size = @size_of(address)
  block_size = block_size_for(size)
  if block_size < min_large_block {
    @arena.park(address, block_size)
    @usage.move(block_size, :live(size), :parked)
  } else {
    @arena.add_unmerged(address, block_size)
    @usage.move(block_size, :live(size), :free)
  }
}

// Returns the size that a live block was asked for with.
pub inline fn ParkHeap.size_of(self, address: Int) -> Int fails NotLive {
  is_live = blocks.is_start(@arena.region, address) and has_flag(@arena.region, address, live_flag)
  if not is_live { fail NotLive { address } }
  header_size(@arena.region, address)
}

// Returns a live block's bytes, exactly as many as were asked for, to read or change in place.
pub inline fn ParkHeap.bytes(self, address: Int) -> edit [u8] fails NotLive {
  // Callers usually write to a block as soon as they get it.
  is_newest =
    address == @newest and address != no_block and has_flag(@arena.region, address, live_flag)
  size = if is_newest { header_size(@arena.region, address) } else { @size_of(address) }
  @arena.region[address..address + size]
}

fn ParkHeap.allocate_by_search(edit self, size: Int, alignment: Int) -> Int fails NoRoom {
  @searches += 1

  // Most searches end at the head of a list, which tells all that's needed to cut the block.
  if @arena.best_list(size, alignment) is some(list) {
    block = @arena.pop_listed(list)
    stop = block + size_lists.size_in(list)
    @arena.cut_front(edit @usage, block, size, stop, size_lists.holds_unmerged(list))
    @newest = block
    return block
  }

  @allocate_anywhere(size, alignment)
}

fn ParkHeap.allocate_anywhere(edit self, size: Int, alignment: Int) -> Int fails NoRoom {
  block = @arena.find(size, alignment, @searches) else @merge_and_find(size, alignment)
  @newest = @arena.cut(edit @usage, block, size, alignment)
  @newest
}

fn ParkHeap.merge_and_find(edit self, size: Int, alignment: Int) -> Int fails NoRoom {
  // With nothing to merge, a second search would only repeat the first.
  if @usage.parked > 0 or @arena.has_large_unmerged() {
    reason = @reason_for_miss(size)
    var merge = Merge {
      request: @reuses + @searches,
      size,
      alignment,
      reason,
      parked_bytes: @usage.parked,
    }

    @arena.merge_all(edit merge)
    @usage.move(@usage.parked, :parked, :free)
    @newest = no_block
    found = @arena.find(size, alignment, @searches)
    @merges.record(Merge { ..merge, was_served: found is not none })
    if found is some(block) { return block }
  }

  @refusals += 1
  fail NoRoom { size, alignment }
}

fn ParkHeap.reason_for_miss(edit self, size: Int) -> MergeReason {
  unused = @usage.parked + @usage.free
  if size > unused or block_size_for(size) > unused { return :exhausted }
  if @arena.find(size, granule, @searches) is none { :fragmented } else { :misaligned }
}

pub type BlockState = live | parked | free

// The size includes the header, which is the 8 bytes before the address.
pub data Block { address: Int, size: Int, state: BlockState }

// Lists every block in order of address, for a leak report or a map of the region.
pub fn ParkHeap.list_blocks(self) -> List<Block> {
  var found = List<Block>(), address = @arena.first
  while address < @arena.end {
    number = header_size(@arena.region, address)
    block = if has_flag(@arena.region, address, live_flag) {
      Block { address, size: block_size_for(number), state: :live }
    } else if has_flag(@arena.region, address, free_flag) {
      Block { address, size: number, state: :free }
    } else {
      Block { address, size: number, state: :parked }
    }

    found.push(block)
    address += block.size
  }

  found
}
