// A general-purpose heap inside one region of bytes. It parks small freed blocks for instant reuse,
// finds large ones in a bitwise trie, and merges only when a request requires it.
//
// An address is an offset into the region, and is never 0.

pub module

import ./blocks {
  block_size_for, free_flag, granule, has_flag, header_size, live_flag, min_block, min_large_block,
  misfit_flag, no_block, padding, set_header, set_word, unmerged_flag, word, word_size,
}
import ./links
import ./merges
import ./misfits { Misfits }
import ./trie { Trie }
import ./usage

pub type Usage = usage.Usage
pub type Merge = merges.Merge
pub type MergeLog = merges.MergeLog
pub type MergeReason = merges.Reason

// A block that was asked for with up to this many bytes is parked when it's freed.
pub const max_small_request = min_large_block - granule - word_size

const small_sizes = min_large_block / granule

// Where a large block keeps its item in the unmerged list, after the words that the trie uses.
const unmerged_item = 4 * word_size

// The region holds the start map, then the unmerged list's head and the tries' tables, and then
// blocks from `first` to `end`.
//
// Wherever two unused blocks touch, at least one is parked or in the unmerged list. So a merge
// visits only those, and costs nothing for the rest of the region.
pub type ParkHeap {
  region: List<u8>,
  first: Int,
  end: Int,

  // For each small size, the block that was parked last. Its first word links to the one before.
  parked: [Int; small_sizes],

  // The slot that heads the list of large unmerged blocks, which are in a trie as well.
  unmerged_slot: Int,
  trie: Trie,
  misfits: Misfits,
  pub readonly usage: Usage,
  pub readonly merges: MergeLog,

  // Each request either reuses a parked block or makes a search, and a search may be refused.
  pub readonly reuses: Int = 0,
  pub readonly searches: Int = 0,
  pub readonly refusals: Int = 0,
}

// No stretch of unused bytes can hold the block.
pub data NoRoom { size: Int, alignment: Int }

NoRoom is Shown {
  fn text(self) -> Text {
    "the heap has no room for {@size} bytes aligned to {@alignment}"
  }
}

// The address was never returned by `allocate`, or its block has been freed.
pub data NotLive { address: Int }

NotLive is Shown {
  fn text(self) -> Text { "no live block has the address {@address}" }
}

// Makes a heap with a zeroed region. If that's too small for a block, every request is refused.
pub fn ParkHeap.new(region_size: Size) -> ParkHeap {
  unmerged_slot = blocks.start_map_size(region_size)
  trie_table = unmerged_slot + word_size
  misfits_table = trie_table + trie.table_size(region_size)
  first = (misfits_table + misfits.table_size(region_size) + word_size).round_up(granule)
  room = (region_size + word_size).round_down(granule) - first
  size = if room >= min_block { room } else { 0 }

  var heap = ParkHeap {
    region: List.filled(region_size, u8(0)),
    first,
    end: first + size,
    parked: [no_block; small_sizes],
    unmerged_slot,
    trie: Trie.new(trie_table),
    misfits: Misfits.new(misfits_table),
    usage: Usage.new(region_size, size),
    merges: MergeLog.new(),
  }

  if size > 0 {
    blocks.mark_start(edit heap.region, first)
    heap.add_free(first, size, 0)
  }

  heap
}

// Returns the address of a new block, which is a multiple of both 16 and the alignment. Its bytes
// are whatever was there before.
pub inline fn ParkHeap.allocate(edit self, size: Int, alignment: Int = 16) -> Int fails NoRoom {
  require size >= 0, alignment.is_power_of_two()
  claim never allocates

  // The common path is one pop, which leaves the tries alone and merges nothing.
  spec last_parked = if size <= 488 { old @parked[block_size_for(size) / 16] } else { no_block }
  claim if last_parked != no_block and last_parked % alignment == 0 {
    succeeds
      and result == last_parked
      and @searches == old @searches
      and identical((@trie, @misfits, @merges), old (@trie, @misfits, @merges))
  }

  if size <= max_small_request {
    block_size = block_size_for(size)
    block = @parked[block_size / granule]
    if block != no_block and (alignment <= granule or padding(block, alignment) == 0) {
      @parked[block_size / granule] = word(@region, block)
      set_header(edit @region, block, size, live_flag)
      @usage.move(block_size, :parked, :live(size))
      @reuses += 1
      return block
    }
  }

  @allocate_by_search(size, alignment)
}

// Gives a block back, without merging it with its neighbors.
pub inline fn ParkHeap.free(edit self, address: Int) fails NotLive {
  claim never allocates
  claim if fails { identical(self, old self) }

  size = @size_of(address)
  block_size = block_size_for(size)
  if block_size < min_large_block {
    @park(address, block_size)
    @usage.move(block_size, :live(size), :parked)
  } else {
    @add_free(address, block_size, unmerged_flag)
    @usage.move(block_size, :live(size), :free)
  }
}

// Returns the size that a live block was asked for with.
pub inline fn ParkHeap.size_of(self, address: Int) -> Int fails NotLive {
  is_live = blocks.is_start(@region, address) and has_flag(@region, address, live_flag)
  if not is_live { fail NotLive { address } }
  header_size(@region, address)
}

// Returns a live block's bytes, exactly as many as were asked for, to read or change in place.
pub fn ParkHeap.bytes(self, address: Int) -> edit [u8] fails NotLive {
  size = @size_of(address)
  @region[address..address + size]
}

fn ParkHeap.allocate_by_search(edit self, size: Int, alignment: Int) -> Int fails NoRoom {
  @searches += 1
  block = @find(size, alignment) else @merge_and_find(size, alignment)
  @cut(block, size, alignment)
}

fn ParkHeap.merge_and_find(edit self, size: Int, alignment: Int) -> Int fails NoRoom {
  // With nothing to merge, a second search would only repeat the first.
  if @usage.parked > 0 or @first_unmerged() is not none {
    reason = @reason_for_miss(size)
    var merge = Merge { request: @reuses + @searches, size, alignment, reason }
    @merge_all(edit merge)
    found = @find(size, alignment)
    @merges.record(Merge { ..merge, was_served: found is not none })
    if found is some(block) { return block }
  }

  @refusals += 1
  fail NoRoom { size, alignment }
}

fn ParkHeap.reason_for_miss(edit self, size: Int) -> MergeReason {
  unused = @usage.parked + @usage.free
  if size > unused or block_size_for(size) > unused { return :exhausted }
  if @find(size, granule) is none { :fragmented } else { :misaligned }
}

// Returns the smallest free block that can hold a request.
inline fn ParkHeap.find(edit self, size: Int, alignment: Int) -> Int? {
  if @has_no_blocks() or size > @end - @first - word_size or alignment >= @end { return none }
  block_size = block_size_for(size)
  var block = @trie.smallest_from(@region, block_size)
  if alignment > granule { block = @pass_over_misfits(block, block_size, alignment) }
  if not @misfits.is_empty() {
    block = @misfits.improve_on(edit @region, block, block_size, alignment)
  }

  if block == no_block { none } else { block }
}

// Moves blocks out of the main trie until the smallest that's large enough also has room for its
// padding. Returns that one, or no_block.
fn ParkHeap.pass_over_misfits(edit self, smallest: Int, block_size: Int, alignment: Int) -> Int {
  var block = smallest
  while block != no_block {
    whole_size = header_size(@region, block)
    if padding(block, alignment) + block_size <= whole_size { break }
    @trie.remove(edit @region, block, whole_size)
    @misfits.insert(edit @region, block, whole_size)
    blocks.add_flag(edit @region, block, misfit_flag)
    block = @trie.smallest_from(@region, block_size)
  }

  block
}

// Makes a live block at the first aligned address in a free one, and puts back what's on each side.
inline fn ParkHeap.cut(edit self, block: Int, size: Int, alignment: Int) -> Int {
  is_unmerged = has_flag(@region, block, unmerged_flag)
  stop = block + @remove_free(block)
  address = block + padding(block, alignment)
  block_size = block_size_for(size)
  set_header(edit @region, address, size, live_flag)
  @usage.move(block_size, :free, :live(size))

  if address > block {
    blocks.mark_start(edit @region, address)
    @put_back(block, address - block, is_unmerged)
  }

  rest = address + block_size
  if rest < stop {
    blocks.mark_start(edit @region, rest)
    @put_back(rest, stop - rest, is_unmerged)
  }

  address
}

// What's left of an unmerged block is still unmerged, so it's parked if it's small.
inline fn ParkHeap.put_back(edit self, block: Int, size: Int, is_unmerged: Bool) {
  if is_unmerged and size < min_large_block {
    @park(block, size)
    @usage.move(size, :free, :parked)
  } else {
    @add_free(block, size, if is_unmerged { unmerged_flag } else { 0 })
  }
}

fn ParkHeap.merge_all(edit self, edit merge: Merge) {
  merge.parked_bytes = @usage.parked
  for index in 0..small_sizes {
    var block = replace(edit @parked[index], no_block)
    while block != no_block {
      next = word(@region, block)
      @usage.move(index * granule, :parked, :free)
      merge.parked_blocks += 1
      merge.joins += @merge_around(block, index * granule)
      block = next
    }
  }

  while @first_unmerged() is some(block) {
    merge.joins += @merge_around(block, @remove_free(block))
  }
}

fn ParkHeap.first_unmerged(self) -> Int? {
  if @has_no_blocks() { return none }
  item = word(@region, @unmerged_slot)
  if item == no_block { none } else { item - unmerged_item }
}

// Such a region may be too small even for the tables, so they mustn't be read.
inline fn ParkHeap.has_no_blocks(self) -> Bool { @end == @first }

// Joins a block that's in no list with the free blocks on both sides, and adds the result to the
// trie. A parked neighbor is left alone, and joins when its own turn comes. Returns the number of
// joins.
fn ParkHeap.merge_around(edit self, block: Int, size: Int) -> Int {
  var start = block, stop = block + size, joins = 0
  while blocks.free_block_before(@region, start) is some(before) {
    _ = @remove_free(before)
    blocks.clear_start(edit @region, start)
    start = before
    joins += 1
  }

  while stop < @end and has_flag(@region, stop, free_flag) {
    blocks.clear_start(edit @region, stop)
    stop += @remove_free(stop)
    joins += 1
  }

  @add_free(start, stop - start, 0)
  joins
}

inline fn ParkHeap.park(edit self, block: Int, size: Int) {
  set_header(edit @region, block, size, unmerged_flag)
  set_word(edit @region, block, @parked[size / granule])
  @parked[size / granule] = block
}

fn ParkHeap.add_free(edit self, block: Int, size: Int, flags: Int) {
  blocks.write_free(edit @region, block, size, flags)
  if size >= min_block { @trie.insert(edit @region, block, size) }
  if flags == unmerged_flag {
    links.push(edit @region, @unmerged_slot, block + unmerged_item)
  }
}

// Takes a free block out of every list that it's in, and returns its size.
inline fn ParkHeap.remove_free(edit self, block: Int) -> Int {
  size = header_size(@region, block)
  if has_flag(@region, block, unmerged_flag) { links.unlink(edit @region, block + unmerged_item) }
  if has_flag(@region, block, misfit_flag) {
    @misfits.remove(edit @region, block, size)
  } else if size >= min_block {
    @trie.remove(edit @region, block, size)
  }

  size
}

pub type BlockState = live | parked | free

// The size includes the header, which is the 8 bytes before the address.
pub data Block { address: Int, size: Int, state: BlockState }

// Lists every block in order of address, for a leak report or a map of the region.
pub fn ParkHeap.list_blocks(self) -> List<Block> {
  var found = List<Block>(), address = @first
  while address < @end {
    number = header_size(@region, address)
    block = if has_flag(@region, address, live_flag) {
      Block { address, size: block_size_for(number), state: :live }
    } else if has_flag(@region, address, free_flag) {
      Block { address, size: number, state: :free }
    } else {
      Block { address, size: number, state: :parked }
    }

    found.push(block)
    address += block.size
  }

  found
}
