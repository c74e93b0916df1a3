// A region and the lists of its unused blocks, and the steps that move one block between states.
//
// A block is *held* from when it leaves one state until it enters the next.
part of parkheap

// The region holds the start map, then the unmerged list's head and the tries' tables, and then
// blocks from `first` to `end`.
//
// Wherever two unused blocks touch, at least one is parked or in a list of unmerged blocks. So a
// merge visits only those, and costs nothing for the rest of the region.
type Arena {
  region: List<u8>,
  first: Int,
  end: Int,
  parked: Parked,

  // A free block is in `lists` if it's below their limit, and else in `trie`, unless it's a misfit.
  lists: SizeLists,
  trie: Trie,
  misfits: Misfits,
  unmerged: Unmerged,

  // How many times a search has passed over a block for its alignment, and left it in its list.
  skips: Int = 0,
}

fn Arena.new(region_size: Size) -> Arena {
  unmerged_slot = blocks.start_map_size(region_size)
  trie_table = unmerged_slot + word_size
  misfits_table = trie_table + trie.table_size(region_size)
  first = (misfits_table + misfits.table_size(region_size) + word_size).round_up(granule)
  room = (region_size + word_size).round_down(granule) - first
  size = if room >= min_block { room } else { 0 }

  var arena = Arena {
    region: storage.new(region_size),
    first,
    end: first + size,
    parked: Parked.new(),
    lists: SizeLists.new(region_size),
    trie: Trie.new(trie_table, region_size),
    misfits: Misfits.new(misfits_table, region_size),
    unmerged: Unmerged.new(unmerged_slot),
  }

  if size > 0 {
    blocks.mark_start(edit arena.region, first)
    arena.add_merged(first, size)
  }

  arena
}

// Such a region may be too small even for the tables, so they mustn't be read.
inline fn Arena.has_no_blocks(self) -> Bool { @end == @first }

// Pops a parked list, which has to have a block.
inline fn Arena.unpark(edit self, index: Int) -> Int { @parked.pop(@region, index) }

inline fn Arena.pop_listed(edit self, list: ListIndex) -> Int { @lists.pop(@region, list) }

// Takes a free block out of every list that it's in, and returns its size.
inline fn Arena.remove_free(edit self, block: Int) -> Int {
  size = header_size(@region, block)
  is_unmerged = has_flag(@region, block, unmerged_flag)
  if size >= @lists.limit or has_flag(@region, block, misfit_flag) {
    @remove_from_trie(block, size)
  } else if size >= min_block {
    @lists.remove(edit @region, size_lists.list_for(block, size, is_unmerged), block)
  }

  size
}

fn Arena.remove_from_trie(edit self, block: Int, size: Int) {
  is_misfit = has_flag(@region, block, misfit_flag)
  if has_flag(@region, block, unmerged_flag) { @unmerged.remove(edit @region, block) }
  if is_misfit {
    @misfits.remove(edit @region, block, size)
  } else {
    @trie.remove(edit @region, block, size)
  }
}

inline fn Arena.make_live(edit self, block: Int, size: Int) {
  set_header(edit @region, block, size, live_flag)
}

inline fn Arena.park(edit self, block: Int, size: Int) {
  set_header(edit @region, block, size, unmerged_flag)
  @parked.push(edit @region, size / granule, block)
}

fn Arena.add_merged(edit self, block: Int, size: Int) {
  set_header(edit @region, block, size, free_flag)

  // Nothing would read the last block's footer.
  if block + size < @end { blocks.set_footer(edit @region, block, size) }
  if size >= @lists.limit {
    @trie.insert(edit @region, block, size)
  } else if size >= min_block {
    @lists.push(edit @region, size_lists.list_for(block, size, is_unmerged: false), block)
  }
}

// The block has to be large. It needs no footer, since it finds its neighbors when it's merged.
fn Arena.add_unmerged(edit self, block: Int, size: Int) {
  set_header(edit @region, block, size, free_flag | unmerged_flag)
  if size < @lists.limit {
    @lists.push(edit @region, size_lists.list_for(block, size, is_unmerged: true), block)
  } else {
    @unmerged.push(edit @region, block)
    @trie.insert(edit @region, block, size)
  }
}

// The block keeps any footer that it had.
fn Arena.add_misfit(edit self, block: Int, size: Int, is_unmerged: Bool) {
  set_header(
    edit @region,
    block,
    size,
    free_flag + misfit_flag + if is_unmerged { unmerged_flag } else { 0 },
  )
  if is_unmerged { @unmerged.push(edit @region, block) }
  @misfits.insert(edit @region, block, size)
}

// Makes two held blocks of one.
inline fn Arena.split(edit self, _block: Int, at: Int) { blocks.mark_start(edit @region, at) }

// Makes one held block of two.
inline fn Arena.join(edit self, _block: Int, next: Int) { blocks.clear_start(edit @region, next) }
