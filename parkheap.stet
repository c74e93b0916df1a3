// A general-purpose heap inside one region of bytes. It parks small freed blocks for instant reuse,
// finds large ones in a bitwise trie, and merges only when a request requires it.
//
// An address is an offset into the region, and is never 0.

pub module

import ./blocks {
  block_size_for, free_flag, granule, has_flag, header_size, live_flag, min_block, min_large_block,
  misfit_flag, no_block, padding, set_header, set_word, unmerged_flag, word, word_size,
}
import ./links
import ./merges
import ./misfits { Misfits }
import ./size_lists { SizeLists }
import ./storage
import ./trie { Trie }
import ./usage

pub type Usage = usage.Usage
pub type Merge = merges.Merge
pub type MergeLog = merges.MergeLog
pub type MergeReason = merges.Reason

// A block that was asked for with up to this many bytes is parked when it's freed.
pub const max_small_request = min_large_block - granule - word_size

const small_sizes = min_large_block / granule

// Where a large block keeps its item in the unmerged list, after the words that the trie uses.
const unmerged_item = 4 * word_size

// Skipping a block is much cheaper than moving it to the misfits, unless it's skipped again and
// again. So blocks are moved only once the searches have skipped this many each, on average.
const skips_per_search = 2

const batch_size = 32

// The region holds the start map, then the unmerged list's head and the tries' tables, and then
// blocks from `first` to `end`.
//
// Wherever two unused blocks touch, at least one is parked or in a list of unmerged blocks. So a
// merge visits only those, and costs nothing for the rest of the region.
pub type ParkHeap {
  region: List<u8>,
  first: Int,
  end: Int,

  // For each small size, the block that was parked last. Its first word links to the one before.
  parked: [Int; small_sizes],

  // A free block is in `lists` if it's below their limit, and else in `trie`, unless it's a misfit.
  // The slot heads a list of the unmerged blocks that are in `trie` or `misfits`.
  unmerged_slot: Int,
  lists: SizeLists,
  trie: Trie,
  misfits: Misfits,

  // How many times a search has passed over a block for its alignment, and left it in its list.
  skips: Int = 0,

  // The address that was given out last, which is known to be a block's without the start map. A
  // merge may remove that block, so it resets this.
  newest: Int = no_block,
  pub readonly usage: Usage,
  pub readonly merges: MergeLog,

  // Each request either reuses a parked block or makes a search, and a search may be refused.
  pub readonly reuses: Int = 0,
  pub readonly searches: Int = 0,
  pub readonly refusals: Int = 0,
}

// No stretch of unused bytes can hold the block.
pub data NoRoom { size: Int, alignment: Int }

NoRoom is Shown {
  fn text(self) -> Text {
    "the heap has no room for {@size} bytes aligned to {@alignment}"
  }
}

// The address was never returned by `allocate`, or its block has been freed.
pub data NotLive { address: Int }

NotLive is Shown {
  fn text(self) -> Text { "no live block has the address {@address}" }
}

// Makes a heap with a zeroed region. If that's too small for a block, every request is refused.
pub fn ParkHeap.new(region_size: Size) -> ParkHeap {
  unmerged_slot = blocks.start_map_size(region_size)
  trie_table = unmerged_slot + word_size
  misfits_table = trie_table + trie.table_size(region_size)
  first = (misfits_table + misfits.table_size(region_size) + word_size).round_up(granule)
  room = (region_size + word_size).round_down(granule) - first
  size = if room >= min_block { room } else { 0 }

  var heap = ParkHeap {
    region: storage.new(region_size),
    first,
    end: first + size,
    parked: [no_block; small_sizes],
    unmerged_slot,
    lists: SizeLists.new(region_size),
    trie: Trie.new(trie_table, region_size),
    misfits: Misfits.new(misfits_table, region_size),
    usage: Usage.new(region_size, size),
    merges: MergeLog.new(),
  }

  if size > 0 {
    blocks.mark_start(edit heap.region, first)
    heap.add_merged(first, size)
  }

  heap
}

// Returns the address of a new block, which is a multiple of both 16 and the alignment. Its bytes
// are whatever was there before.
pub inline fn ParkHeap.allocate(edit self, size: Int, alignment: Int = 16) -> Int fails NoRoom {
  require size >= 0, alignment.is_power_of_two()
  claim never allocates

  // The common path is one pop, which leaves the tries alone and merges nothing.
  spec last_parked = if size <= 488 { old @parked[block_size_for(size) / 16] } else { no_block }
  claim if last_parked != no_block and last_parked % alignment == 0 {
    succeeds
      and result == last_parked
      and @searches == old @searches
      and identical((@lists, @trie, @misfits, @merges), old (@lists, @trie, @misfits, @merges))
  }

  if size <= max_small_request {
    block_size = block_size_for(size)
    block = @parked[block_size / granule]
    if block != no_block and (alignment <= granule or padding(block, alignment) == 0) {
      _ = @unpark(block_size / granule)
      set_header(edit @region, block, size, live_flag)
      @usage.move(block_size, :parked, :live(size))
      @reuses += 1
      @newest = block
      return block
    }
  }

  @allocate_by_search(size, alignment)
}

// Gives a block back, without merging it with its neighbors.
pub inline fn ParkHeap.free(edit self, address: Int) fails NotLive {
  claim never allocates
  claim if fails { identical(self, old self) }

  // The link that's written here isn't always in the header's cache line.
  @region.prefetch(address)
  size = @size_of(address)
  block_size = block_size_for(size)
  if block_size < min_large_block {
    @park(address, block_size)
    @usage.move(block_size, :live(size), :parked)
  } else {
    @add_unmerged(address, block_size)
    @usage.move(block_size, :live(size), :free)
  }
}

// Returns the size that a live block was asked for with.
pub inline fn ParkHeap.size_of(self, address: Int) -> Int fails NotLive {
  is_live = blocks.is_start(@region, address) and has_flag(@region, address, live_flag)
  if not is_live { fail NotLive { address } }
  header_size(@region, address)
}

// Returns a live block's bytes, exactly as many as were asked for, to read or change in place.
pub inline fn ParkHeap.bytes(self, address: Int) -> edit [u8] fails NotLive {
  // Callers usually write to a block as soon as they get it.
  is_newest = address == @newest and address != no_block and has_flag(@region, address, live_flag)
  size = if is_newest { header_size(@region, address) } else { @size_of(address) }
  @region[address..address + size]
}

fn ParkHeap.allocate_by_search(edit self, size: Int, alignment: Int) -> Int fails NoRoom {
  @searches += 1

  // Most searches end at the head of a list, which tells all that's needed to cut the block.
  if alignment <= granule and size < @lists.limit - granule - word_size {
    block_size = block_size_for(size)
    if @lists.first_from(size_lists.first_list_of(block_size)) is some(list)
        and not @misfits.may_have(block_size, size_lists.size_in(list)) {
      block = @lists.pop(@region, list)
      stop = block + size_lists.size_in(list)
      @make_live(block, size, stop, size_lists.holds_unmerged(list))
      return block
    }
  }

  @allocate_anywhere(size, alignment)
}

fn ParkHeap.allocate_anywhere(edit self, size: Int, alignment: Int) -> Int fails NoRoom {
  block = @find(size, alignment) else @merge_and_find(size, alignment)
  @cut(block, size, alignment)
}

fn ParkHeap.merge_and_find(edit self, size: Int, alignment: Int) -> Int fails NoRoom {
  // With nothing to merge, a second search would only repeat the first.
  if @has_unmerged() {
    reason = @reason_for_miss(size)
    var merge = Merge { request: @reuses + @searches, size, alignment, reason }
    @merge_all(edit merge)
    found = @find(size, alignment)
    @merges.record(Merge { ..merge, was_served: found is not none })
    if found is some(block) { return block }
  }

  @refusals += 1
  fail NoRoom { size, alignment }
}

fn ParkHeap.reason_for_miss(edit self, size: Int) -> MergeReason {
  unused = @usage.parked + @usage.free
  if size > unused or block_size_for(size) > unused { return :exhausted }
  if @find(size, granule) is none { :fragmented } else { :misaligned }
}

// Returns the smallest free block that can hold a request.
inline fn ParkHeap.find(edit self, size: Int, alignment: Int) -> Int? {
  if @has_no_blocks() or size > @end - @first - word_size or alignment >= @end { return none }
  block_size = block_size_for(size)
  var block = @find_in_lists(block_size, alignment) else @find_in_trie(block_size, alignment)
  if not @misfits.is_empty() {
    block = @misfits.improve_on(edit @region, block, block_size, alignment)
  }

  if block == no_block { none } else { block }
}

inline fn ParkHeap.find_in_lists(edit self, block_size: Int, alignment: Int) -> Int? {
  var from = size_lists.first_list_of(block_size)
  loop {
    list = try @lists.first_for_alignment(alignment, from)
    slack = size_lists.size_in(list) - block_size
    var block = @lists.head(list)
    while block != no_block {
      if padding(block, alignment) <= slack { return block }
      next = size_lists.next_after(@region, block)
      if @skips < skips_per_search * @searches { @skips += 1 } else { @make_misfit(block) }
      block = next
    }

    from = list + 1
  }
}

// Moves blocks out of the trie until the smallest that's large enough also has room for its
// padding. Returns that one, or no_block.
fn ParkHeap.find_in_trie(edit self, block_size: Int, alignment: Int) -> Int {
  loop {
    block = @trie.smallest_from(@region, max(block_size, @lists.limit))
    if block == no_block or padding(block, alignment) + block_size <= header_size(@region, block) {
      return block
    }

    @make_misfit(block)
  }
}

fn ParkHeap.make_misfit(edit self, block: Int) {
  is_unmerged = has_flag(@region, block, unmerged_flag)
  size = @remove_free(block)
  @misfits.insert(edit @region, block, size)
  blocks.add_flag(edit @region, block, misfit_flag)
  if is_unmerged {
    links.push(edit @region, @unmerged_slot, block + unmerged_item)
  }
}

// Makes a live block at the first aligned address in a free one, and puts back what's on each side.
inline fn ParkHeap.cut(edit self, block: Int, size: Int, alignment: Int) -> Int {
  is_unmerged = has_flag(@region, block, unmerged_flag)
  stop = block + @remove_free(block)
  address = block + padding(block, alignment)
  if address > block {
    blocks.mark_start(edit @region, address)
    @put_back(block, address - block, is_unmerged)
  }

  @make_live(address, size, stop, is_unmerged)
  address
}

// Makes a live block of the first of some free bytes that are in no list, and puts back the rest.
inline fn ParkHeap.make_live(edit self, address: Int, size: Int, stop: Int, is_unmerged: Bool) {
  block_size = block_size_for(size)
  set_header(edit @region, address, size, live_flag)
  @usage.move(block_size, :free, :live(size))
  @newest = address

  rest = address + block_size
  if rest < stop {
    blocks.mark_start(edit @region, rest)
    @put_back(rest, stop - rest, is_unmerged)
  }
}

// What's left of an unmerged block is still unmerged, so it's parked if it's small.
inline fn ParkHeap.put_back(edit self, block: Int, size: Int, is_unmerged: Bool) {
  if not is_unmerged {
    @add_merged(block, size)
  } else if size < min_large_block {
    @park(block, size)
    @usage.move(size, :free, :parked)
  } else {
    @add_unmerged(block, size)
  }
}

// Merging mostly waits for memory, so it goes in batches, whose neighbors are all loaded at once.
fn ParkHeap.merge_all(edit self, edit merge: Merge) {
  @newest = no_block
  merge.parked_bytes = @usage.parked
  @usage.move(@usage.parked, :parked, :free)

  var batch = [no_block; batch_size]
  loop {
    parked_count = @take_parked(edit batch)
    merge.parked_blocks += parked_count
    count = parked_count + @take_unmerged(edit batch[parked_count..])
    for block in batch[..count] { blocks.prefetch_neighbors(@region, block) }
    for block in batch[..count] { merge.joins += @merge_around(block) }
    if count < batch_size { break }
  }
}

// Fills as much of the batch as it can, and returns how much. It takes from the lists in turn, so
// that it doesn't have to wait for one link after another.
fn ParkHeap.take_parked(edit self, edit batch: [Int]) -> Size {
  var occupied: u64 = 0, this_round: u64 = 0
  for index, head in @parked { occupied |= u64(head != no_block) << index }
  for count in 0..batch.size {
    if occupied == 0 { return count }
    if this_round == 0 { this_round = occupied }
    index = this_round.trailing_zeros()
    this_round &= this_round - 1
    batch[count] = @unpark(index)
    occupied ^= u64(@parked[index] == no_block) << index
  }

  batch.size
}

// Does the same for large blocks.
fn ParkHeap.take_unmerged(edit self, edit batch: [Int]) -> Size {
  var count = 0, from = 0
  while count < batch.size and @lists.first_unmerged_from(from) is some(list) {
    batch[count] = @lists.pop(@region, list)
    (count, from) = (count + 1, list)
  }

  while count < batch.size and @first_unmerged_in_tries() is some(block) {
    @remove_from_trie(block, header_size(@region, block))
    batch[count] = block
    count += 1
  }

  count
}

fn ParkHeap.has_unmerged(self) -> Bool {
  @usage.parked > 0
    or @lists.first_unmerged_from(0) is not none
    or @first_unmerged_in_tries() is not none
}

fn ParkHeap.first_unmerged_in_tries(self) -> Int? {
  if @has_no_blocks() { return none }
  item = word(@region, @unmerged_slot)
  if item == no_block { none } else { item - unmerged_item }
}

// Such a region may be too small even for the tables, so they mustn't be read.
inline fn ParkHeap.has_no_blocks(self) -> Bool { @end == @first }

// Joins a block that's in no list with the merged blocks on both sides, and returns the number of
// joins. Any other unused neighbor joins when its own turn comes, so merged blocks never touch.
fn ParkHeap.merge_around(edit self, block: Int) -> Int {
  var start = block, stop = block + header_size(@region, block), joins = 0
  if blocks.merged_block_before(@region, block) is some(before) {
    _ = @remove_free(before)
    blocks.clear_start(edit @region, block)
    start = before
    joins += 1
  }

  if stop < @end and blocks.is_merged(@region, stop) {
    blocks.clear_start(edit @region, stop)
    stop += @remove_free(stop)
    joins += 1
  }

  @add_merged(start, stop - start)
  joins
}

inline fn ParkHeap.park(edit self, block: Int, size: Int) {
  set_header(edit @region, block, size, unmerged_flag)
  set_word(edit @region, block, @parked[size / granule])
  @parked[size / granule] = block
}

// Pops a parked list, which has to have a block.
inline fn ParkHeap.unpark(edit self, index: Int) -> Int {
  block = @parked[index]
  next = word(@region, block)
  @parked[index] = next
  blocks.prefetch(@region, next)  // It may have been parked long ago.
  block
}

fn ParkHeap.add_merged(edit self, block: Int, size: Int) {
  set_header(edit @region, block, size, free_flag)

  // Nothing would read the last block's footer.
  if block + size < @end { blocks.set_footer(edit @region, block, size) }
  if size >= @lists.limit {
    @trie.insert(edit @region, block, size)
  } else if size >= min_block {
    @lists.push(edit @region, size_lists.list_for(block, size, is_unmerged: false), block)
  }
}

// The block has to be large. It needs no footer, since it finds its neighbors when it's merged.
fn ParkHeap.add_unmerged(edit self, block: Int, size: Int) {
  set_header(edit @region, block, size, free_flag | unmerged_flag)
  if size < @lists.limit {
    @lists.push(edit @region, size_lists.list_for(block, size, is_unmerged: true), block)
  } else {
    @trie.insert(edit @region, block, size)
    links.push(edit @region, @unmerged_slot, block + unmerged_item)
  }
}

// Takes a free block out of every list that it's in, and returns its size.
inline fn ParkHeap.remove_free(edit self, block: Int) -> Int {
  size = header_size(@region, block)
  is_unmerged = has_flag(@region, block, unmerged_flag)
  if size >= @lists.limit or has_flag(@region, block, misfit_flag) {
    @remove_from_trie(block, size)
  } else if size >= min_block {
    @lists.remove(edit @region, size_lists.list_for(block, size, is_unmerged), block)
  }

  size
}

fn ParkHeap.remove_from_trie(edit self, block: Int, size: Int) {
  if has_flag(@region, block, unmerged_flag) { links.unlink(edit @region, block + unmerged_item) }
  if has_flag(@region, block, misfit_flag) {
    @misfits.remove(edit @region, block, size)
  } else {
    @trie.remove(edit @region, block, size)
  }
}

pub type BlockState = live | parked | free

// The size includes the header, which is the 8 bytes before the address.
pub data Block { address: Int, size: Int, state: BlockState }

// Lists every block in order of address, for a leak report or a map of the region.
pub fn ParkHeap.list_blocks(self) -> List<Block> {
  var found = List<Block>(), address = @first
  while address < @end {
    number = header_size(@region, address)
    block = if has_flag(@region, address, live_flag) {
      Block { address, size: block_size_for(number), state: :live }
    } else if has_flag(@region, address, free_flag) {
      Block { address, size: number, state: :free }
    } else {
      Block { address, size: number, state: :parked }
    }

    found.push(block)
    address += block.size
  }

  found
}
