// A general-purpose heap inside one region of bytes. It parks small freed blocks for instant reuse,
// finds large ones in a bitwise trie, and merges only when a request requires it.
//
// An address is an offset into its own heap's region, and is never 0. Alignment is counted from the
// region's start, and says nothing of the machine's memory.

pub module

part arena, searching, merging, resizing, proofs/arena, proofs/parkheap, proofs/resizing

import ./blocks {
  block_size_for, bytes_at, fits, flags_at, free_flag, gap_to, granule, has_flag, header_size,
  live_flag, min_block, min_large_block, misfit_flag, no_block, number_at, padding, same_words,
  set_header, size_with_header, starts_at, touches, unmerged_flag, word_at, word_size,
}
import ./layout { Layout, State, Tile }
import ./merges
import ./misfits { Misfits }
import ./parked { Parked }
import ./room_notes
import ./size_lists { ListIndex, SizeLists }
import ./storage
import ./trie { Trie }
import ./unmerged { Unmerged }
import ./usage

pub type Usage = usage.Usage
pub type Merge = merges.Merge
pub type MergeLog = merges.MergeLog
pub type MergeReason = merges.Reason

// A block that was asked for with up to this many bytes is parked when it's freed.
pub const max_small_request = min_large_block - granule - word_size

pub type ParkHeap {
  arena: Arena,

  // The address that was given out last, which is known to be a block's without the start map. A
  // merge may remove that block, so it resets this.
  newest: Int = no_block,
  pub readonly usage: Usage,
  pub readonly merges: MergeLog,

  // Each request either reuses a parked block or makes a search, and a search may be refused.
  pub readonly reuses: Int = 0,
  pub readonly searches: Int = 0,
  pub readonly refusals: Int = 0,
  pub readonly resizes: Resizes = Resizes {},
}
  // The blocks fill the region with no gap or overlap, and each is in just the lists that it should
  // be in. This holds whatever a caller writes through `bytes`.
  claim @arena.is_at_rest()
  // Each count in `usage` is the total of the blocks of its kind.
  claim @arena.is_counted_by(@usage)
  claim @newest == no_block or @arena.layout.has(@newest)

// Counts the resizes that succeeded. Each change of address copies the smaller of the two sizes.
pub data Resizes { kept_address: Int = 0, changed_address: Int = 0, bytes_copied: Int = 0 }

// No stretch of unused bytes can hold the block.
pub data NoRoom { size: Int, alignment: Int }

NoRoom is Shown {
  fn text(self) -> Text {
    "the heap has no room for {@size} bytes aligned to {@alignment}"
  }
}

// The address was never returned by `allocate` or `resize`, or its block has been freed or moved.
pub data NotLive { address: Int }

NotLive is Shown {
  fn text(self) -> Text { "no live block has the address {@address}" }
}

// Makes a heap with a zeroed region. If that's too small for a block, every request is refused.
pub fn ParkHeap.new(region_size: Size) -> ParkHeap {
  claim result.usage.region == region_size and result.merges.is_new()
  claim (result.reuses, result.searches, result.refusals) == (0, 0, 0)
  claim result.resizes == Resizes { kept_address: 0, changed_address: 0, bytes_copied: 0 }
  claim every address: Int { not result.is_live(address) }

  // Nearly all of the region is there to be given out.
  claim result.usage.free >= region_size - region_size / 128 - 8192

  arena = Arena.new(region_size)
  ParkHeap { usage: Usage.new(region_size, arena.end - arena.first), arena, merges: MergeLog.new() }
}

// Returns the address of a new block, which is a multiple of both 16 and the alignment. Its bytes
// are whatever was there before.
pub inline fn ParkHeap.allocate(edit self, size: Int, alignment: Int = 16) -> Int fails NoRoom {
  spec before = old self
  spec was = before.arena.layout
  spec needed = size_with_header(size)
  spec is_reuse =
    size <= 488 and before.parked_for(size).last() is some(last) and last % alignment == 0
  require size >= 0, alignment.is_power_of_two()
  claim never allocates

  // The block is a new one, and every other keeps its place and its bytes.
  claim if succeeds {
    not before.is_live(result) and @is_live(result) and @contents(result).size == size
  }

  claim if succeeds { result % alignment == 0 and result % 16 == 0 }
  claim every other: Int {
    (succeeds and other == result) or @keeps_block(before, other)
  }

  // The common path is one pop, which leaves the tries alone and merges nothing.
  claim if is_reuse {
    succeeds
      and @parked_for(size) + [result] == before.parked_for(size)
      and (every other in 0..=488 {
        size_with_header(other) == needed or @parked_for(other) == before.parked_for(other)
      })
      and identical(@arena.layout, was.with_state(result, :held).with_state(result, :live(size)))
      and @arena.has_same_free_lists(before.arena)
      and identical(@merges, before.merges)
  }

  // Otherwise it takes the smallest free block that holds it, if there is one, and merges nothing.
  claim if not is_reuse and was.has_fit(needed, alignment) {
    succeeds
      and @has_cut_best_fit(before, result, size, alignment)
      and @keeps_parked_order(before)
      and identical(@merges, before.merges)
  }

  // If there's none, everything is merged, and it takes the smallest stretch between live blocks.
  claim if not is_reuse and not was.has_fit(needed, alignment) {
    @has_recorded_merge(before, size, alignment, succeeds, resized: none)
      and @arena.layout.is_all_merged()
      and if succeeds { was.is_in_best_stretch(result, needed, alignment) }
  }

  // It's refused only when all is merged, and a live block is in the way of every aligned address.
  claim if fails {
    @arena.layout.is_all_merged() and was.has_no_room_for(needed, alignment)
  }

  // So where the live blocks are is all that decides whether it's granted.
  claim succeeds == before.has_room_for(size, alignment)

  claim @reuses == before.reuses + Int(is_reuse)
    and @searches == before.searches + Int(not is_reuse)
  claim @refusals == before.refusals + Int(fails)
  claim @resizes == before.resizes

  @reuse(size, alignment) else @allocate_by_search(size, alignment)
}

// Gives a block back, without merging it with its neighbors.
pub inline fn ParkHeap.free(edit self, address: Int) fails NotLive {
  spec before = old self
  spec was = before.arena.layout
  claim never allocates

  // It refuses every address but a live block's, and then changes nothing.
  claim fails == not before.is_live(address)
  claim if fails { identical(self, before) }

  // The block keeps its place and its size, and so does every other, so nothing is merged.
  claim not @is_live(address)
    and every other: Int { other == address or @keeps_block(before, other) }
  claim if succeeds {
    state: State = if before.contents(address).size <= 488 { :parked } else { :unmerged }
    identical(@arena.layout, was.with_state(address, :held).with_state(address, state))
  }

  claim identical(self, ParkHeap { ..before, arena: @arena, usage: @usage })

  // A small block goes on top of the parked ones of its size.
  claim every request in 0..=488 {
    is_its_size = succeeds and size_with_header(request) == was.size(address)
    @parked_for(request)
      == if is_its_size {
        before.parked_for(request) + [address]
      } else {
        before.parked_for(request)
      }
  }

  // The block's first word will hold a link, and isn't always in the header's cache line.
  @arena.region.prefetch(address)
  spec start = self
  size = @size_of(address)
  proof {
    @arena.opens()
    @arena.view().has_block(address)
  }

  block_size = block_size_for(size)
  @arena.relabel(address, proof_only(:held))
  if block_size < min_large_block {
    @arena.park(address, block_size)
    @usage.move(block_size, :live(size), :parked)
  } else {
    @arena.add_unmerged(address, block_size)
    @usage.move(block_size, :live(size), :free)
  }

  proof {
    @arena.closes()
    @keeps_other_blocks(start, address)
  }
}

// Gives a live block a new size and alignment, and returns its address. It keeps its bytes up to
// the smaller size, and any more are whatever was there before.
pub fn ParkHeap.resize(edit self, address: Int, size: Int, alignment: Int = 16) -> Int
    fails NotLive | NoRoom {
  spec before = old self
  spec was = before.arena.layout
  spec needed = size_with_header(size)
  spec smaller = min(before.contents(address).size, size)
  spec stays = before.is_live(address) and was.can_stay(address, needed, alignment)
  spec is_request = before.is_live(address) and not stays
  spec is_reuse = is_request and before.can_reuse(size, alignment)
  spec is_search = is_request and not is_reuse
  require size >= 0, alignment.is_power_of_two()
  claim never allocates

  // It refuses every address but a live block's, and then changes nothing.
  claim (fails NotLive) == not before.is_live(address)
  claim if fails NotLive(_) { identical(self, before) }

  // The block has its new size and alignment and its old bytes, and every other is as it was.
  claim if succeeds {
    @is_live(result)
      and @contents(result).size == size
      and @contents(result)[..smaller] == before.contents(address)[..smaller]
  }

  claim if succeeds { result % alignment == 0 and result % 16 == 0 }
  claim if succeeds and result != address { not @is_live(address) and not before.is_live(result) }
  claim every other: Int {
    (succeeds and (other == address or other == result)) or @keeps_block(before, other)
  }

  // It's refused only if another live block is in the way of every aligned address.
  claim if fails NoRoom(_) {
    @arena.layout.is_all_merged() and was.without(address).has_no_room_for(needed, alignment)
  }

  // Shrinking an aligned block never fails, moves or merges.
  claim if before.is_live(address)
      and address % alignment == 0
      and size <= before.contents(address).size {
    succeeds and result == address and identical(@merges, before.merges)
  }

  // Nor does growing one, if no other live block or end of the heap is in its way.
  claim if before.is_live(address)
      and address % alignment == 0
      and was.without(address).is_unused(address, address + needed) {
    succeeds
      and result == address
      and (@reuses, @searches) == (before.reuses, before.searches)
      and @resizes.bytes_copied == before.resizes.bytes_copied
      and identical(@merges, before.merges)
  }

  // It stays if it can, and else moves to where `allocate` would put it with no merge.
  claim if stays {
    succeeds
      and result == address
      and @arena.layout.is_resized_from(was, address, size)
      and @keeps_parked_order_outside(before, address, address + needed)
      and identical(@merges, before.merges)
  }

  claim if is_reuse {
    succeeds and @has_moved_to_parked(before, address, result, size)
  }

  claim if is_search and was.has_fit(needed, alignment) {
    succeeds and @has_moved_to_best_fit(before, address, result, size, alignment)
  }

  // If there's no such block, everything is merged, and it moves or slides.
  claim if is_search and not was.has_fit(needed, alignment) {
    @has_recorded_merge(before, size, alignment, succeeds, resized: address)
      and if succeeds {
        @has_resized_once_merged(before, address, result, size, alignment)
      }
  }

  claim (@reuses, @searches, @refusals)
    == (
      before.reuses + Int(is_reuse),
      before.searches + Int(is_search),
      before.refusals + Int(fails NoRoom),
    )
  claim if succeeds {
    (now, earlier, has_changed) = (@resizes, before.resizes, result != address)
    now.kept_address == earlier.kept_address + Int(not has_changed)
      and now.changed_address == earlier.changed_address + Int(has_changed)
      and now.bytes_copied == earlier.bytes_copied + if has_changed { smaller } else { 0 }
  } else {
    @resizes == before.resizes
  }

  spec start = self
  proof @arena.view().has_block(address)
  kept_bytes = min(@size_of(address), size)
  resized = @stay(address, size, alignment) else @resize_by_request(address, size, alignment)
  if resized == address {
    @resizes.kept_address += 1
  } else {
    @resizes.changed_address += 1
    @resizes.bytes_copied += kept_bytes
  }

  proof {
    start.contents_begin_with(address, kept_bytes)
    @contents_begin_with(resized, kept_bytes)
  }

  resized
}

// Returns the size that a live block was asked for with.
pub inline fn ParkHeap.size_of(self, address: Int) -> Int fails NotLive {
  claim fails == not @is_live(address)
  claim if succeeds {
    result == @contents(address).size and result == @arena.layout.asked(address)
  }

  proof @arena.view().has_block(address)

  is_live = blocks.is_start(@arena.region, address) and has_flag(@arena.region, address, live_flag)
  if not is_live { fail NotLive { address } }
  header_size(@arena.region, address)
}

// Returns a live block's bytes, exactly as many as were asked for, to read or change in place.
pub inline fn ParkHeap.bytes(self, address: Int) -> edit [u8] fails NotLive {
  size = @size_to_lend(address)
  @arena.region[address..address + size]
}

inline fn ParkHeap.size_to_lend(self, address: Int) -> Int fails NotLive {
  claim fails == not @is_live(address)
  claim if succeeds {
    result == @contents(address).size and lends(@arena.view(), address, result)
  }

  proof @arena.opens()

  // Callers usually write to a block as soon as they get it.
  is_newest =
    address == @newest and address != no_block and has_flag(@arena.region, address, live_flag)
  size = if is_newest { header_size(@arena.region, address) } else { @size_of(address) }
  size
}

// Takes the top parked block of a request's size, if there's one and it has the alignment.
inline fn ParkHeap.reuse(edit self, size: Int, alignment: Int) -> Int? {
  proved require size >= 0, alignment.is_power_of_two()

  spec start = self
  proof {
    @arena.opens()
    @arena.view().lists_every_parked_block()
  }

  if size <= max_small_request {
    block_size = block_size_for(size)
    block = @arena.parked.head(block_size / granule)
    proof {
      @arena.view().has_block(block)
      if block != no_block { blocks.gap_leads_to_alignment(block, alignment) }
    }

    proof @arena.view().parked_blocks_are_not_zero(block_size / 16)
    if block != no_block and (alignment <= granule or padding(block, alignment) == 0) {
      _ = @arena.unpark(block_size / granule)
      @arena.make_live(block, size)
      @usage.move(block_size, :parked, :live(size))
      @reuses += 1
      @newest = block
      proof {
        @arena.closes()
        @keeps_other_blocks(start, block)
        start.arena.layout.unused_block_has_room(block, size_with_header(size), alignment)
      }

      return block
    }
  }

  none
}

fn ParkHeap.allocate_by_search(edit self, size: Int, alignment: Int) -> Int fails NoRoom {
  spec before = old self
  spec was = before.arena.layout
  spec needed = size_with_header(size)
  proved require size >= 0, alignment.is_power_of_two()
  claim if succeeds {
    @has_given(before, result, size, alignment)
  } else {
    @has_refused(before, size, alignment)
  }

  claim if was.has_fit(needed, alignment) {
    succeeds
      and @has_cut_best_fit(before, result, size, alignment)
      and @keeps_parked_order(before)
      and identical(@merges, before.merges)
  } else {
    @has_recorded_merge(before, size, alignment, succeeds, resized: none)
      and @arena.layout.is_all_merged()
      and if succeeds { was.is_in_best_stretch(result, needed, alignment) }
  }

  claim (@reuses, @searches, @refusals)
    == (before.reuses, before.searches + 1, before.refusals + Int(fails))

  spec start = self
  @searches += 1

  // Most searches end at the head of a list, which tells all that's needed to cut the block.
  if @arena.best_list(size, alignment) is some(list) {
    block = @arena.cut_listed(edit @usage, list, size)
    @newest = block
    proof {
      @arena.closes()
      @cutting_gives_a_block(start, start.arena, block, block, size, alignment)
    }

    return block
  }

  @allocate_anywhere(size, alignment)
}

fn ParkHeap.allocate_anywhere(edit self, size: Int, alignment: Int) -> Int fails NoRoom {
  spec before = old self
  spec was = before.arena.layout
  spec needed = size_with_header(size)
  proved require size >= 0, alignment.is_power_of_two()
  claim if succeeds {
    @has_given(before, result, size, alignment)
  } else {
    @has_refused(before, size, alignment)
  }

  claim if was.has_fit(needed, alignment) {
    succeeds
      and @has_cut_best_fit(before, result, size, alignment)
      and @keeps_parked_order(before)
      and identical(@merges, before.merges)
  } else {
    @has_recorded_merge(before, size, alignment, succeeds, resized: none)
      and @arena.layout.is_all_merged()
      and if succeeds { was.is_in_best_stretch(result, needed, alignment) }
  }

  claim (@reuses, @searches, @refusals)
    == (before.reuses, before.searches, before.refusals + Int(fails))

  spec start = self
  block = @find(size, alignment) else @merge_and_find(size, alignment)
  spec found = @arena
  proof @arena.opens()
  @newest = @arena.cut(edit @usage, block, size, alignment)
  proof {
    @arena.closes()
    @cutting_gives_a_block(start, found, block, @newest, size, alignment)
  }

  @newest
}

inline fn ParkHeap.find(edit self, size: Int, alignment: Int) -> Int? {
  spec needed = size_with_header(size)
  proved require size >= 0, alignment.is_power_of_two()
  claim @arena.has_same_blocks((old self).arena)
    and identical(self, ParkHeap { ..old self, arena: @arena })
  claim if result is some(block) {
    @arena.layout.is_best_fit(block, needed, alignment)
  } else {
    not @arena.layout.has_fit(needed, alignment)
  }

  claim every other: Int { @keeps_block(old self, other) }

  spec start = self
  found = @arena.find(size, alignment, @searches)
  proof {
    @arena.closes()
    @keeps_other_blocks(start, no_block)
  }

  found
}

fn ParkHeap.merge_and_find(edit self, size: Int, alignment: Int) -> Int fails NoRoom {
  spec before = old self
  spec was = before.arena.layout
  spec needed = size_with_header(size)
  proved require size >= 0,
    alignment.is_power_of_two(),
    not @arena.layout.has_fit(size_with_header(size), alignment)
  claim @arena.is_rearranged(before.arena)
    and @arena.layout.is_all_merged()
    and @has_recorded_merge(before, size, alignment, succeeds, resized: none)
  claim was.is_all_merged()
    or (@merges.last() is some(merge)
      and merge.joins == was.totals().blocks - @arena.layout.totals().blocks)
  claim if succeeds {
    @arena.layout.is_best_fit(result, needed, alignment)
      and was.is_best_stretch(result, result + @arena.layout.size(result), needed, alignment)
  } else {
    @has_refused(before, size, alignment)
  }

  claim (@reuses, @searches, @refusals)
    == (before.reuses, before.searches, before.refusals + Int(fails))

  spec start = self

  // With nothing to merge, a second search would only repeat the first.
  if @has_unmerged() {
    merge = @merge_for(size, alignment, own_bytes: 0)
    found = @find(size, alignment)
    @merges.record(Merge { ..merge, was_served: found is not none })
    if found is some(block) {
      proof {
        @arena.view().has_block(block)
        @arena.layout.best_fit_is_best_stretch(
          @arena.region,
          start.arena.layout,
          block,
          size_with_header(size),
          alignment,
        )
      }

      return block
    }
  }

  @refusals += 1
  proof {
    @arena.layout.no_fit_means_no_room(
      @arena.region,
      start.arena.layout,
      size_with_header(size),
      alignment,
    )
    @keeps_other_blocks(start, no_block)
  }

  fail NoRoom { size, alignment }
}

fn ParkHeap.has_unmerged(self) -> Bool {
  claim result == not @arena.layout.is_all_merged()

  proof @arena.layout.parked_total_counts_blocks()

  @usage.parked > 0 or @arena.has_large_unmerged()
}

// Merges everything for the current request, and returns the record of that. A request to resize a
// block also has that block's `own_bytes` to draw on.
inline fn ParkHeap.merge_for(edit self, size: Int, alignment: Int, own_bytes: Int) -> Merge {
  spec before = old self
  spec was = before.arena.layout.totals()
  proved require size >= 0
  claim @arena.is_rearranged(before.arena) and @arena.layout.is_all_merged()
  claim identical(self, ParkHeap { ..before, arena: @arena, usage: @usage, newest: no_block })
  claim (result.request, result.size, result.alignment, result.is_resize)
    == (@reuses + @searches, size, alignment, false)
  claim (result.reason, result.parked_bytes, result.parked_blocks)
    == (before.reason_for(size, own_bytes), before.usage.parked, was.parked_blocks)
  claim result.joins == was.blocks - @arena.layout.totals().blocks

  reason = @reason_for_miss(size, own_bytes)
  var merge = Merge {
    request: @reuses + @searches,
    size,
    alignment,
    reason,
    parked_bytes: @usage.parked,
  }

  @merge_all(edit merge)
  merge
}

inline fn ParkHeap.merge_all(edit self, edit merge: Merge) {
  spec was = (old self).arena.layout.totals()
  claim @arena.is_rearranged((old self).arena) and @arena.layout.is_all_merged()
  claim identical(self, ParkHeap { ..old self, arena: @arena, usage: @usage, newest: no_block })
  claim merge == Merge { ..old merge, parked_blocks: merge.parked_blocks, joins: merge.joins }
  claim merge.parked_blocks == (old merge).parked_blocks + was.parked_blocks
  claim merge.joins == (old merge).joins + was.blocks - @arena.layout.totals().blocks

  @arena.merge_all(edit merge)
  @usage.move(@usage.parked, :parked, :free)
  @newest = no_block
  proof @arena.layout.parked_total_counts_blocks()
}

fn ParkHeap.reason_for_miss(edit self, size: Int, own_bytes: Int) -> MergeReason {
  proved require size >= 0
  claim @arena.has_same_blocks((old self).arena)
    and identical(self, ParkHeap { ..old self, arena: @arena })
  claim result == (old self).reason_for(size, own_bytes)

  unused = @usage.parked + @usage.free + own_bytes
  if size > unused or block_size_for(size) > unused { return :exhausted }
  if @find(size, granule) is none { :fragmented } else { :misaligned }
}

pub type BlockState = live | parked | free

// The size includes the header, which is the 8 bytes before the address.
pub data Block { address: Int, size: Int, state: BlockState }

// Lists every block in order of address, for a leak report or a map of the region.
pub fn ParkHeap.list_blocks(self) -> List<Block> {
  claim every block in result { @shows(block) }
  claim every address: Int {
    if @arena.layout.has(address) { result.any(block => block.address == address) }
  }

  claim every i in 1..result.size {
    result[i].address == result[i - 1].address + result[i - 1].size
  }

  proof @arena.opens()
  var found = List<Block>(), address = @arena.first
  while address < @arena.end {
    invariant address == @arena.end or @arena.layout.has(address)
    invariant every earlier: Int {
      if @arena.layout.has(earlier) and earlier < address {
        found.any(block => block.address == earlier)
      }
    }

    invariant if found.last() is some(last) { address == last.address + last.size }

    proof @arena.view().has_block(address)
    block = @block_at(address)
    found.push(block)
    address += block.size
  }

  found
}

// Returns the largest size that `allocate` would grant now, or none if it would refuse even 0. This
// isn't a request, and merges nothing. It reads every block's header.
pub fn ParkHeap.largest_available(self, alignment: Int = 16) -> Int? {
  require alignment.is_power_of_two()
  claim never allocates

  // There's room for every size up to the answer, and for no other.
  claim if result is some(largest) { largest >= 0 }
  claim every size: Int {
    if size >= 0 {
      @has_room_for(size, alignment) == (result is some(largest) and size <= largest)
    }
  }

  proof @arena.opens()

  // A request merges before it's refused, so it can have any stretch between the live blocks.
  var room = 0, stretch_start = @arena.first, address = @arena.first
  while address < @arena.end {
    invariant address == @arena.end or @arena.layout.has(address)
    invariant stretch_start <= address and stretch_start % 16 == 0
    invariant @arena.layout.is_unused(stretch_start, address)
      and @arena.layout.follows_live_block(stretch_start)
    invariant room % 16 == 0 and @arena.layout.is_most_room_before(address, room, alignment)

    proof {
      @arena.view().has_block(address)
      blocks.gaps_of_blocks(alignment)
      @arena.layout.most_room_grows(stretch_start, address, room, alignment)
    }

    block = @block_at(address)
    address += block.size
    if block.state == :live {
      stretch_start = address
    } else {
      room = max(room, address - stretch_start - padding(stretch_start, alignment))
    }
  }

  if room >= min_block { room - word_size } else { none }
}

inline fn ParkHeap.block_at(self, address: Int) -> Block {
  number = header_size(@arena.region, address)
  if has_flag(@arena.region, address, live_flag) {
    Block { address, size: block_size_for(number), state: :live }
  } else if has_flag(@arena.region, address, free_flag) {
    Block { address, size: number, state: :free }
  } else {
    Block { address, size: blocks.parked_size(@arena.region, address), state: :parked }
  }
}

// The words that the claims above are written in. None of this is compiled.

// Whether `allocate` or `resize` has returned this address, and its block is still there.
pub spec fn ParkHeap.is_live(self, address: Int) -> Bool { @arena.layout.is_live(address) }

// What `bytes` returns.
pub spec fn ParkHeap.contents(self, address: Int) -> [u8] {
  stop = address + @arena.layout.asked(address)
  if 0 <= address <= stop <= @arena.region.size { @arena.region[address..stop] } else { [] }
}

// Whether a block of this size could be put at an aligned address, with no live block in its way.
pub spec fn ParkHeap.has_room_for(self, size: Int, alignment: Int) -> Bool {
  alignment > 0 and not @arena.layout.has_no_room_for(size_with_header(size), alignment)
}

// The blocks that are parked for a request of this size, in the order that they were parked.
pub spec fn ParkHeap.parked_for(self, size: Int) -> [Int] {
  @arena.parked.stacks.stack(size_with_header(size) / 16)
}

// Whether a block is live now exactly if it was before, and then has the same bytes.
pub spec fn ParkHeap.keeps_block(self, before: ParkHeap, address: Int) -> Bool {
  @is_live(address) == before.is_live(address)
    and if @is_live(address) { @contents(address) == before.contents(address) }
}

spec fn ParkHeap.has_cut_best_fit(
  self,
  before: ParkHeap,
  address: Int,
  size: Int,
  alignment: Int,
) -> Bool {
  any block: Int {
    before.arena.layout.is_best_fit(block, size_with_header(size), alignment)
      and address == block + gap_to(block, alignment)
      and @arena.layout.is_cut_from(before.arena.layout, block, address, size)
  }
}

spec fn ParkHeap.keeps_parked_order(self, before: ParkHeap) -> Bool {
  every size in 0..=488 {
    parked.begins_with(@parked_for(size), before.parked_for(size))
  }
}

// The same, but for the blocks that were parked in `low..high`.
spec fn ParkHeap.keeps_parked_order_outside(self, before: ParkHeap, low: Int, high: Int) -> Bool {
  every size in 0..=488 {
    parked.begins_with(@parked_for(size), parked.outside(before.parked_for(size), low, high))
  }
}

// A merge is recorded exactly if there was anything to merge.
spec fn ParkHeap.has_recorded_merge(
  self,
  before: ParkHeap,
  size: Int,
  alignment: Int,
  was_served: Bool,
  resized: Int?,
) -> Bool {
  own_bytes = if resized is some(block) { before.arena.layout.size(block) } else { 0 }
  if before.arena.layout.is_all_merged() { return identical(@merges, before.merges) }
  @merges.last() is some(merge)
    and @merges.adds(before.merges, merge)
    and (merge.request, merge.size, merge.alignment) == (@reuses + @searches, size, alignment)
    and (merge.reason, merge.parked_bytes, merge.was_served)
      == (before.reason_for(size, own_bytes), before.usage.parked, was_served)
    and merge.parked_blocks == before.arena.layout.totals().parked_blocks
    and merge.is_resize == (resized is not none)
}

spec fn ParkHeap.can_reuse(self, size: Int, alignment: Int) -> Bool {
  size <= 488 and alignment > 0 and @parked_for(size).last() is some(last) and last % alignment == 0
}

// A block that was live is now as `free` leaves it.
spec fn ParkHeap.has_freed(self, before: ParkHeap, address: Int) -> Bool {
  asked = before.arena.layout.asked(address)
  @arena.layout.tile(address)
      == layout.remainder(before.arena.layout.size(address), is_unmerged: true)
    and (asked > 488 or @parked_for(asked).last() == address)
}

spec fn ParkHeap.has_moved_to_parked(
  self,
  before: ParkHeap,
  address: Int,
  target: Int,
  size: Int,
) -> Bool {
  before.parked_for(size).last() == target
    and @has_freed(before, address)
    and (every other: Int {
      other == address
        or other == target
        or @arena.layout.tile(other) == before.arena.layout.tile(other)
    })
    and identical(@merges, before.merges)
}

spec fn ParkHeap.has_moved_to_best_fit(
  self,
  before: ParkHeap,
  address: Int,
  target: Int,
  size: Int,
  alignment: Int,
) -> Bool {
  was = before.arena.layout
  (any block: Int {
    was.is_best_fit(block, size_with_header(size), alignment)
      and target == block + gap_to(block, alignment)
      and @arena.layout.with_state(address, was.state(address))
        .is_cut_from(was, block, target, size)
  })
    and @has_freed(before, address)
    and identical(@merges, before.merges)
}

// It slides only if no stretch between the live blocks holds it.
spec fn ParkHeap.has_resized_once_merged(
  self,
  before: ParkHeap,
  address: Int,
  target: Int,
  size: Int,
  alignment: Int,
) -> Bool {
  (was, needed) = (before.arena.layout, size_with_header(size))
  if alignment <= 0 { return false }
  (was.is_in_best_stretch(target, needed, alignment) and @has_freed(before, address))
    or (was.has_no_room_for(needed, alignment)
      and was.slides_to(address, target, alignment)
      and @arena.layout.is_all_merged())
}

spec fn ParkHeap.reason_for(self, size: Int, own_bytes: Int) -> MergeReason {
  needed = size_with_header(size)
  if needed > @usage.parked + @usage.free + own_bytes { return :exhausted }
  if @arena.layout.has_fit(needed, 16) { :misaligned } else { :fragmented }
}

spec fn ParkHeap.shows(self, block: Block) -> Bool {
  block.size == @arena.layout.size(block.address) and match block.state {
    :live => @is_live(block.address)
    :parked => @arena.layout.state(block.address) is :parked
    :free => @arena.layout.is_free(block.address)
  }
}

// A live block is inside the region, and overlaps no other.
pub proof fn ParkHeap.live_blocks_are_apart(self, address: Int, other: Int) {
  require @is_live(address)
  claim 0 < address and address % 16 == 0 and address + @contents(address).size <= @usage.region
  claim @contents(address).size == @arena.layout.asked(address)
  claim if @is_live(other) and address < other { address + @contents(address).size < other }

  @arena.view().has_block(address)
}

// Every parked block is there for the requests of its size.
pub proof fn ParkHeap.parked_blocks_are_listed(self, block: Int, size: Size) {
  require @arena.layout.tile(block) == Tile { size: size_with_header(size), state: :parked }
  claim @parked_for(size).has(block)

  unfold @arena.view().is_sound_but(no_block)
}
