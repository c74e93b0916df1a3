// Finds the smallest free block that holds a request, and cuts the request's block from it.
part of parkheap

// Skipping a block is much cheaper than moving it to the misfits, unless it's skipped again and
// again. So blocks are moved only once the searches have skipped this many each, on average.
const skips_per_search = 2

// Returns a list whose blocks are the smallest that hold a request of no special alignment, if that
// can be told without reading any block.
inline fn Arena.best_list(self, size: Int) -> ListIndex? {
  if size >= @lists.limit - granule - word_size { return none }
  block_size = block_size_for(size)
  list = try @lists.first_from(size_lists.first_list_of(block_size))
  if @misfits.may_have(block_size, size_lists.size_in(list)) { none } else { list }
}

// Returns the smallest free block that can hold a request.
inline fn Arena.find(edit self, size: Int, alignment: Int, searches: Int) -> Int? {
  if @has_no_blocks() or size > @end - @first - word_size or alignment >= @end { return none }
  block_size = block_size_for(size)
  var block =
    @find_in_lists(block_size, alignment, searches) else @find_in_trie(block_size, alignment)
  if not @misfits.is_empty() {
    block = @misfits.improve_on(edit @region, block, block_size, alignment)
  }

  if block == no_block { none } else { block }
}

inline fn Arena.find_in_lists(edit self, block_size: Int, alignment: Int, searches: Int) -> Int? {
  var from = size_lists.first_list_of(block_size)
  loop {
    list = try @lists.first_for_alignment(alignment, from)
    slack = size_lists.size_in(list) - block_size
    var block = @lists.head(list)
    while block != no_block {
      if padding(block, alignment) <= slack { return block }
      next = size_lists.next_after(@region, block)
      if @skips < skips_per_search * searches { @skips += 1 } else { @make_misfit(block) }
      block = next
    }

    from = list + 1
  }
}

// Moves blocks out of the trie until the smallest that's large enough also has room for its
// padding. Returns that one, or no_block.
fn Arena.find_in_trie(edit self, block_size: Int, alignment: Int) -> Int {
  loop {
    block = @trie.smallest_from(@region, max(block_size, @lists.limit))
    if block == no_block or padding(block, alignment) + block_size <= header_size(@region, block) {
      return block
    }

    @make_misfit(block)
  }
}

fn Arena.make_misfit(edit self, block: Int) {
  is_unmerged = has_flag(@region, block, unmerged_flag)
  size = @remove_free(block)
  @add_misfit(block, size, is_unmerged)
}

// Makes a live block at the first aligned address in a free one, and puts back what's on each side.
inline fn Arena.cut(edit self, edit counts: Usage, block: Int, size: Int, alignment: Int) -> Int {
  is_unmerged = has_flag(@region, block, unmerged_flag)
  stop = block + @remove_free(block)
  address = block + padding(block, alignment)
  if address > block {
    @split(block, address)
    @put_back(edit counts, block, address - block, is_unmerged)
  }

  @cut_front(edit counts, address, size, stop, is_unmerged)
  address
}

// Makes a live block of the front of a held one, and puts back the rest.
inline fn Arena.cut_front(
  edit self,
  edit counts: Usage,
  block: Int,
  size: Int,
  stop: Int,
  is_unmerged: Bool,
) {
  block_size = block_size_for(size)
  rest = block + block_size
  if rest < stop {
    @split(block, rest)
    @put_back(edit counts, rest, stop - rest, is_unmerged)
  }

  @make_live(block, size)
  counts.move(block_size, :free, :live(size))
}

// What's left of an unmerged block is still unmerged, so it's parked if it's small.
inline fn Arena.put_back(edit self, edit counts: Usage, block: Int, size: Int, is_unmerged: Bool) {
  if not is_unmerged {
    @add_merged(block, size)
  } else if size < min_large_block {
    @park(block, size)
    counts.move(size, :free, :parked)
  } else {
    @add_unmerged(block, size)
  }
}
