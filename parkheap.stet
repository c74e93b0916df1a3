// A general-purpose heap inside one region of bytes. It parks small freed blocks for instant reuse,
// finds large ones in a bitwise trie, and merges only when a request requires it.
//
// An address is an offset into the region, and is never 0.

pub module

import hint
import ./blocks {
  block_size_for, free_flag, granule, has_flag, header_size, live_flag, min_block, min_large_block,
  no_block, set_header, set_word, word, word_size,
}
import ./trie { Trie }
import ./usage

pub type Usage = usage.Usage

// A block that was asked for with up to this many bytes is parked when it's freed.
pub const max_small_request = min_large_block - granule - word_size

const small_sizes = min_large_block / granule

// The region holds the start map, then the trie's table, and then blocks from `first` to `end`.
pub type ParkHeap {
  region: List<u8>,
  first: Int,
  end: Int,

  // For each small size, the block that was parked last. Its first word links to the one before.
  parked: [Int; small_sizes],
  trie: Trie,
  pub readonly usage: Usage,
}

// No stretch of unused bytes can hold the block.
pub data NoRoom { size: Int }

NoRoom is Shown {
  fn text(self) -> Text { "the heap has no room for {@size} bytes" }
}

// The address was never returned by `allocate`, or its block has been freed.
pub data NotLive { address: Int }

NotLive is Shown {
  fn text(self) -> Text { "no live block has the address {@address}" }
}

// Makes a heap with a zeroed region. If that's too small for a block, every request is refused.
pub fn ParkHeap.new(region_size: Size) -> ParkHeap {
  table = blocks.start_map_size(region_size)
  first = (table + trie.table_size(region_size) + word_size).round_up(granule)
  room = (region_size + word_size).round_down(granule) - first
  size = if room >= min_block { room } else { 0 }

  var heap = ParkHeap {
    region: List.filled(region_size, u8(0)),
    first,
    end: first + size,
    parked: [no_block; small_sizes],
    trie: Trie.new(table),
    usage: Usage.new(region_size, size),
  }

  if size > 0 {
    blocks.mark_start(edit heap.region, first)
    heap.add_free(first, size)
  }

  heap
}

// Returns the address of a new block. Its bytes are whatever was there before.
pub inline fn ParkHeap.allocate(edit self, size: Int) -> Int fails NoRoom {
  require size >= 0

  if size <= max_small_request {
    block_size = block_size_for(size)
    block = @parked[block_size / granule]
    if block != no_block {
      @parked[block_size / granule] = word(@region, block)
      set_header(edit @region, block, size, live_flag)
      @usage.move(block_size, :parked, :live(size))
      return block
    }
  }

  @allocate_by_search(size)
}

// Gives a block back, without merging it with its neighbors.
pub inline fn ParkHeap.free(edit self, address: Int) fails NotLive {
  size = @size_of(address)
  block_size = block_size_for(size)
  if block_size < min_large_block {
    @park(address, block_size)
    @usage.move(block_size, :live(size), :parked)
  } else {
    @add_free(address, block_size)
    @usage.move(block_size, :live(size), :free)
  }
}

// Returns the size that a live block was asked for with.
pub inline fn ParkHeap.size_of(self, address: Int) -> Int fails NotLive {
  is_live = blocks.is_start(@region, address) and has_flag(@region, address, live_flag)
  if not is_live { fail NotLive { address } }
  header_size(@region, address)
}

// Returns a live block's bytes, exactly as many as were asked for, to read or change in place.
pub fn ParkHeap.bytes(self, address: Int) -> edit [u8] fails NotLive {
  size = @size_of(address)
  @region[address..address + size]
}

fn ParkHeap.allocate_by_search(edit self, size: Int) -> Int fails NoRoom {
  hint.no_inline()

  block = @find(size) else fail NoRoom { size }
  @cut(block, size)
  block
}

// Returns the smallest free block that can hold a request.
inline fn ParkHeap.find(self, size: Int) -> Int? {
  if size > @end - @first - word_size or @end == @first { return none }
  block = @trie.smallest_from(@region, block_size_for(size))
  if block == no_block { none } else { block }
}

// Makes a live block from the start of a free one, and puts the rest back.
inline fn ParkHeap.cut(edit self, block: Int, size: Int) {
  whole_size = header_size(@region, block)
  block_size = block_size_for(size)
  @trie.remove(edit @region, block, whole_size)
  set_header(edit @region, block, size, live_flag)
  @usage.move(block_size, :free, :live(size))

  if whole_size > block_size {
    blocks.mark_start(edit @region, block + block_size)
    @add_free(block + block_size, whole_size - block_size)
  }
}

inline fn ParkHeap.park(edit self, block: Int, size: Int) {
  set_header(edit @region, block, size, 0)
  set_word(edit @region, block, @parked[size / granule])
  @parked[size / granule] = block
}

fn ParkHeap.add_free(edit self, block: Int, size: Int) {
  blocks.write_free(edit @region, block, size, 0)
  if size >= min_block { @trie.insert(edit @region, block, size) }
}

pub type BlockState = live | parked | free

// The size includes the header, which is the 8 bytes before the address.
pub data Block { address: Int, size: Int, state: BlockState }

// Lists every block in order of address, for a leak report or a map of the region.
pub fn ParkHeap.list_blocks(self) -> List<Block> {
  var found = List<Block>(), address = @first
  while address < @end {
    number = header_size(@region, address)
    block = if has_flag(@region, address, live_flag) {
      Block { address, size: block_size_for(number), state: :live }
    } else if has_flag(@region, address, free_flag) {
      Block { address, size: number, state: :free }
    } else {
      Block { address, size: number, state: :parked }
    }

    found.push(block)
    address += block.size
  }

  found
}
