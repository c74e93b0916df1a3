// A general-purpose heap inside one region of bytes. It parks small freed blocks for instant reuse,
// finds large ones in a bitwise trie, and merges only when a request requires it.
//
// An address is an offset into its own heap's region, and is never 0. Alignment is counted from the
// region's start, and says nothing of the machine's memory.
//
// This file has the public calls and their claims. The terms that those use are in vocabulary.stet,
// and the private steps are in the other parts.

pub module

part vocabulary, allocating, resizing, staying, sliding, merging, reading, searching, arena
part proofs/arena, proofs/parkheap, proofs/resizing

import ./blocks {
  asked_size, block_size_for, bytes_at, fits, flags_at, free_flag, free_size, gap_to, granule,
  has_flag, live_flag, min_block, min_large_block, misfit_flag, no_block, number_at, padding,
  same_bytes, same_words, says_misfit, set_header, size_with_header, starts_at, touches,
  unmerged_flag, word_at, word_size,
}
import ./layout { Layout, State, Tile }
import ./merges
import ./misfits { Misfits }
import ./parked { Parked }
import ./proofs/bounds { region_bound, size_bound }
import ./room_notes
import ./size_lists { ListIndex, SizeLists, is_unmerged_list, list_count }
import ./storage
import ./trie { Trie }
import ./unmerged { Unmerged }
import ./usage

pub type Usage = usage.Usage
pub type Merge = merges.Merge
pub type MergeLog = merges.MergeLog
pub type MergeReason = merges.Reason

// A block that was asked for with up to this many bytes is parked when it's freed.
pub const max_small_request = min_large_block - granule - word_size

pub type ParkHeap {
  arena: Arena,

  // The address that was given out last, which is known to be a block's without the start map. A
  // merge may remove that block, so it resets this.
  newest: Int = no_block,
  pub readonly usage: Usage,
  pub readonly merges: MergeLog,

  // Each request either reuses a parked block or makes a search, and a search may be refused.
  pub readonly reuses: Int = 0,
  pub readonly searches: Int = 0,
  pub readonly refusals: Int = 0,
  pub readonly resizes: Resizes = Resizes {},
}
  // The blocks fill the region with no gap or overlap, and each is in just the lists that it should
  // be in. This holds whatever a caller writes through `bytes`.
  claim @arena.is_at_rest()
  // Each count in `usage` is the total of the blocks of its kind.
  claim @arena.is_counted_by(@usage)
  claim @newest == no_block or @arena.layout.has(@newest)

// Counts the resizes that succeeded. Each change of address copies the smaller of the two sizes.
pub data Resizes { kept_address: Int = 0, changed_address: Int = 0, bytes_copied: Int = 0 }

pub type BlockState = live | parked | free

// The size includes the header, which is the 8 bytes before the address.
pub data Block { address: Int, size: Int, state: BlockState }

// No stretch of unused bytes can hold the block.
pub data NoRoom { size: Int, alignment: Int }

NoRoom is Shown {
  fn text(self) -> Text {
    "the heap has no room for {@size} bytes aligned to {@alignment}"
  }
}

// The address was never returned by `allocate` or `resize`, or its block has been freed or moved.
pub data NotLive { address: Int }

NotLive is Shown {
  fn text(self) -> Text { "no live block has the address {@address}" }
}

// Makes a heap with a zeroed region. If that's too small for a block, every request is refused.
pub fn ParkHeap.new(region_size: Size) -> ParkHeap {
  claim result.usage.region == region_size and result.merges.is_new()
  claim (result.reuses, result.searches, result.refusals) == (0, 0, 0)
  claim result.resizes == Resizes { kept_address: 0, changed_address: 0, bytes_copied: 0 }
  claim every address: Int { not result.is_live(address) }

  // Nearly all of the region is there to be given out.
  claim result.usage.free >= region_size - region_size / 128 - 8192

  arena = Arena.new(region_size)
  ParkHeap { usage: Usage.new(region_size, arena.end - arena.first), arena, merges: MergeLog.new() }
}

// Returns the address of a new block, which is a multiple of both 16 and the alignment. Its bytes
// are whatever was there before.
pub inline fn ParkHeap.allocate(edit self, size: Int, alignment: Int = 16) -> Int fails NoRoom {
  spec before = old self
  spec was = before.arena.layout
  spec needed = size_with_header(size)
  spec is_reuse = before.can_reuse(size, alignment)
  require size >= 0, alignment.is_power_of_two()
  claim never allocates

  // The block is a new one, and every other keeps its place and its bytes.
  claim if succeeds {
    not before.is_live(result) and @is_live(result) and @contents(result).size == size
  }

  claim if succeeds { result % alignment == 0 and result % 16 == 0 }
  claim every other: Int {
    (succeeds and other == result) or @keeps_block(before, other)
  }

  // The common path is one pop, which leaves the tries alone and merges nothing.
  claim if is_reuse {
    succeeds
      and @parked_for(size) + [result] == before.parked_for(size)
      and (every other in 0..=small_limit {
        size_with_header(other) == needed or @parked_for(other) == before.parked_for(other)
      })
      and identical(@arena.layout, was.with_state(result, :held).with_state(result, :live(size)))
      and @arena.has_same_free_lists(before.arena)
      and identical(@merges, before.merges)
  }

  // Otherwise it takes the smallest free block that holds it, if there is one, and merges nothing.
  claim if not is_reuse and was.has_fit(needed, alignment) {
    succeeds
      and @has_cut_best_fit(before, result, size, alignment)
      and @keeps_parked_order(before)
      and identical(@merges, before.merges)
  }

  // If there's none, everything is merged, and it takes the smallest stretch between live blocks.
  claim if not is_reuse and not was.has_fit(needed, alignment) {
    @has_recorded_merge(before, size, alignment, succeeds, resized: none)
      and @arena.layout.is_all_merged()
      and if succeeds { was.is_in_best_stretch(result, needed, alignment) }
  }

  // It's refused only when all is merged, and a live block is in the way of every aligned address.
  claim if fails {
    @arena.layout.is_all_merged() and was.has_no_room_for(needed, alignment)
  }

  // So where the live blocks are is all that decides whether it's granted.
  claim succeeds == before.has_room_for(size, alignment)

  claim @reuses == before.reuses + Int(is_reuse)
    and @searches == before.searches + Int(not is_reuse)
  claim @refusals == before.refusals + Int(fails)
  claim @resizes == before.resizes

  @reuse(size, alignment) else @allocate_by_search(size, alignment)
}

// Gives a live block a new size and alignment, and returns its address. It keeps its bytes up to
// the smaller size, and any more are whatever was there before.
pub inline fn ParkHeap.resize(edit self, address: Int, size: Int, alignment: Int = 16) -> Int
    fails NotLive | NoRoom {
  spec before = old self
  spec was = before.arena.layout
  spec needed = size_with_header(size)
  spec smaller = min(before.contents(address).size, size)
  spec stays = before.is_live(address) and was.can_stay(address, needed, alignment)
  spec is_request = before.is_live(address) and not stays
  spec is_reuse = is_request and before.can_reuse(size, alignment)
  spec is_search = is_request and not is_reuse
  require size >= 0, alignment.is_power_of_two()
  claim never allocates

  // It refuses every address but a live block's, and then changes nothing.
  claim (fails NotLive) == not before.is_live(address)
  claim if fails NotLive(_) { identical(self, before) }

  // The block has its new size and alignment and its old bytes, and every other is as it was.
  claim if succeeds {
    @is_live(result)
      and @contents(result).size == size
      and @contents(result)[..smaller] == before.contents(address)[..smaller]
  }

  claim if succeeds { result % alignment == 0 and result % 16 == 0 }
  claim if succeeds and result != address { not @is_live(address) and not before.is_live(result) }
  claim every other: Int {
    (succeeds and (other == address or other == result)) or @keeps_block(before, other)
  }

  // It's refused only if another live block is in the way of every aligned address.
  claim if fails NoRoom(_) {
    @arena.layout.is_all_merged() and was.without(address).has_no_room_for(needed, alignment)
  }

  // Shrinking an aligned block never fails, moves or merges.
  claim if before.is_live(address)
      and address % alignment == 0
      and size <= before.contents(address).size {
    succeeds and result == address and identical(@merges, before.merges)
  }

  // Nor does growing one, if no other live block or end of the heap is in its way.
  claim if before.is_live(address)
      and address % alignment == 0
      and was.without(address).is_unused(address, address + needed) {
    succeeds
      and result == address
      and (@reuses, @searches) == (before.reuses, before.searches)
      and @resizes.bytes_copied == before.resizes.bytes_copied
      and identical(@merges, before.merges)
  }

  // It stays if it can, and else moves to where `allocate` would put it with no merge.
  claim if stays {
    succeeds and result == address and @has_stayed(before, address, size)
  }

  claim if is_reuse {
    succeeds and @has_moved_to_parked(before, address, result, size)
  }

  claim if is_search and was.has_fit(needed, alignment) {
    succeeds and @has_moved_to_best_fit(before, address, result, size, alignment)
  }

  // If there's no such block, everything is merged, and it moves or slides.
  claim if is_search and not was.has_fit(needed, alignment) {
    @has_recorded_merge(before, size, alignment, succeeds, resized: address)
      and if succeeds {
        @has_resized_once_merged(before, address, result, size, alignment)
      }
  }

  claim (@reuses, @searches, @refusals)
    == (
      before.reuses + Int(is_reuse),
      before.searches + Int(is_search),
      before.refusals + Int(fails NoRoom),
    )
  claim if succeeds {
    (now, earlier, has_changed) = (@resizes, before.resizes, result != address)
    now.kept_address == earlier.kept_address + Int(not has_changed)
      and now.changed_address == earlier.changed_address + Int(has_changed)
      and now.bytes_copied == earlier.bytes_copied + if has_changed { smaller } else { 0 }
  } else {
    @resizes == before.resizes
  }

  spec start = self
  proof @arena.view().has_block(address)
  kept_bytes = min(@size_of(address), size)
  resized = @resize_by_steps(address, size, alignment)
  if resized == address {
    @resizes.kept_address += 1
  } else {
    @resizes.changed_address += 1
    @resizes.bytes_copied += kept_bytes
  }

  proof {
    start.contents_begin_with(address, kept_bytes)
    @contents_begin_with(resized, kept_bytes)
  }

  resized
}

// Gives a block back, without merging it with its neighbors.
pub inline fn ParkHeap.free(edit self, address: Int) fails NotLive {
  spec before = old self
  spec was = before.arena.layout
  claim never allocates

  // It refuses every address but a live block's, and then changes nothing.
  claim fails == not before.is_live(address)
  claim if fails { identical(self, before) }

  // The block keeps its place and its size, and so does every other, so nothing is merged.
  claim not @is_live(address)
    and every other: Int { other == address or @keeps_block(before, other) }
  claim if succeeds {
    state: State = if before.contents(address).size <= small_limit { :parked } else { :unmerged }
    identical(@arena.layout, was.with_state(address, :held).with_state(address, state))
  }

  claim identical(self, ParkHeap { ..before, arena: @arena, usage: @usage })

  // A small block goes on top of the parked ones of its size.
  claim every request in 0..=small_limit {
    is_its_size = succeeds and size_with_header(request) == was.size(address)
    @parked_for(request)
      == if is_its_size {
        before.parked_for(request) + [address]
      } else {
        before.parked_for(request)
      }
  }

  // The block's first word will hold a link, and isn't always in the header's cache line.
  @arena.region.prefetch(address)
  spec start = self
  size = @size_of(address)
  proof {
    @arena.opens()
    @arena.view().has_block(address)
  }

  block_size = block_size_for(size)
  @arena.relabel(address, proof_only(:held))
  if block_size < min_large_block {
    @arena.park(address, block_size)
    @usage.move(block_size, :live(size), :parked)
  } else {
    @arena.add_unmerged(address, block_size)
    @usage.move(block_size, :live(size), :free)
  }

  proof {
    @arena.closes()
    @keeps_other_blocks(start, address)
  }
}

// Returns the size that a live block was asked for with.
pub inline fn ParkHeap.size_of(self, address: Int) -> Int fails NotLive {
  claim fails == not @is_live(address)
  claim if succeeds {
    result == @contents(address).size and result == @arena.layout.asked(address)
  }

  proof @arena.view().has_block(address)

  is_live = blocks.is_start(@arena.region, address) and has_flag(@arena.region, address, live_flag)
  if not is_live { fail NotLive { address } }
  asked_size(@arena.region, address)
}

// Returns a live block's bytes, exactly as many as were asked for, to read or change in place.
pub inline fn ParkHeap.bytes(self, address: Int) -> edit [u8] fails NotLive {
  size = @size_to_lend(address)
  @arena.region[address..address + size]
}

// Returns the largest size that `allocate` would grant now, or none if it would refuse even 0. This
// isn't a request, and merges nothing. It reads every block's header.
pub fn ParkHeap.largest_available(self, alignment: Int = 16) -> Int? {
  require alignment.is_power_of_two()
  claim never allocates

  // There's room for every size up to the answer, and for no other.
  claim if result is some(largest) { largest >= 0 }
  claim every size: Int {
    if size >= 0 {
      @has_room_for(size, alignment) == (result is some(largest) and size <= largest)
    }
  }

  proof @arena.opens()

  // A request merges before it's refused, so it can have any stretch between the live blocks.
  var room = 0, stretch_start = @arena.first, address = @arena.first
  while address < @arena.end {
    invariant address == @arena.end or @arena.layout.has(address)
    invariant stretch_start <= address and stretch_start % 16 == 0
    invariant @arena.layout.is_unused(stretch_start, address)
      and @arena.layout.follows_live_block(stretch_start)
    invariant room % 16 == 0 and @arena.layout.is_most_room_before(address, room, alignment)

    proof {
      @arena.view().has_block(address)
      blocks.gaps_of_blocks(alignment)
      @arena.layout.most_room_grows(stretch_start, address, room, alignment)
    }

    block = @block_at(address)
    address += block.size
    if block.state == :live {
      stretch_start = address
    } else {
      room = max(room, address - stretch_start - padding(stretch_start, alignment))
    }
  }

  if room >= min_block { room - word_size } else { none }
}

// Lists every block in order of address, for a leak report or a map of the region.
pub fn ParkHeap.list_blocks(self) -> List<Block> {
  claim every block in result { @shows(block) }
  claim every address: Int {
    if @arena.layout.has(address) { result.any(block => block.address == address) }
  }

  claim every i in 1..result.size {
    result[i].address == result[i - 1].address + result[i - 1].size
  }

  proof @arena.opens()
  var found = List<Block>(), address = @arena.first
  while address < @arena.end {
    invariant address == @arena.end or @arena.layout.has(address)
    invariant every earlier: Int {
      if @arena.layout.has(earlier) and earlier < address {
        found.any(block => block.address == earlier)
      }
    }

    invariant if found.last() is some(last) { address == last.address + last.size }

    proof @arena.view().has_block(address)
    block = @block_at(address)
    found.push(block)
    address += block.size
  }

  found
}
