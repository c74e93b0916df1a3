// Finds the smallest free block that holds a request, and cuts the request's block from it.
part of parkheap

// Skipping a block is much cheaper than moving it to the misfits, unless it's skipped again and
// again. So blocks are moved only once the searches have skipped this many each, on average.
const skips_per_search = 2

// Only this many unused skips are saved up, or a heap that had made millions of searches would skip
// the same blocks millions of times.
const max_saved_skips = 1024

// Returns a list whose blocks are the smallest that hold a request of no special alignment, if that
// can be told without reading any block.
inline fn Arena.best_list(self, size: Int, alignment: Int) -> ListIndex? {
  proved require @is_sound(), size >= 0, alignment.is_power_of_two()
  claim if result is some(list) {
    @lists.head_of(list) != no_block
      and @layout.is_best_fit(@lists.head_of(list), size_with_header(size), alignment)
      and gap_to(@lists.head_of(list), alignment) == 0
  }

  if alignment > granule or size >= @lists.limit - granule - word_size { return none }
  proof {
    @view().lists_every_free_block()
    blocks.gaps_of_blocks(alignment)
  }

  block_size = block_size_for(size)
  list = try @lists.first_from(size_lists.first_list_of(block_size))
  if @misfits.may_have(block_size, size_lists.size_in(list)) { none } else { list }
}

// Returns the smallest free block that can hold a request.
inline fn Arena.find(edit self, size: Int, alignment: Int, searches: Int) -> Int? {
  spec needed = size_with_header(size)
  proved require @is_sound(), size >= 0, alignment.is_power_of_two()
  claim @has_same_blocks(old self)
  claim if result is some(block) {
    @layout.is_best_fit(block, needed, alignment)
  } else {
    not @layout.has_fit(needed, alignment)
  }

  proof {
    @view().has_block(no_block)
    blocks.gaps_of_blocks(alignment)
  }

  if @has_no_blocks() or size > @end - @first - word_size or alignment >= @end { return none }
  block_size = block_size_for(size)
  rival = @find_ordinary(block_size, alignment, searches)
  block = @improve_on(rival, block_size, alignment)
  if block == no_block { none } else { block }
}

// Returns the smallest suitable block that isn't a misfit, or no_block.
inline fn Arena.find_ordinary(edit self, block_size: Int, alignment: Int, searches: Int) -> Int {
  proved require @is_sound(), is_request(block_size, alignment)
  claim @has_same_blocks(old self) and @is_best_ordinary(result, block_size, alignment)

  if @find_in_lists(block_size, alignment, searches) is some(listed) {
    proof @view().lists_every_free_block()
    return listed
  }

  block = @find_in_trie(block_size, alignment)
  block
}

inline fn Arena.find_in_lists(edit self, block_size: Int, alignment: Int, searches: Int) -> Int? {
  proved require @is_sound(), is_request(block_size, alignment)
  claim @has_same_blocks(old self)
  claim if result is some(block) { @lists_a_fit(block, block_size, alignment) }
  claim every other: Int {
    if @lists_a_fit(other, block_size, alignment) {
      result is some(block) and @layout.size(block) <= @layout.size(other)
    }
  }

  proof {
    @view().lists_every_free_block()
    blocks.gaps_of_blocks(alignment)
  }

  @skips = max(@skips, skips_per_search * searches - max_saved_skips)
  var from = size_lists.first_list_of(block_size)
  loop {
    invariant @lists_no_fit_before(from, block_size, alignment)

    proof @view().lists_every_free_block()
    list = try @lists.first_for_alignment(alignment, from)
    prove @lists_no_fit_before(list, block_size, alignment)
    if @find_in_list(list, block_size, alignment, searches) is some(block) {
      proof @view().lists_every_free_block()
      return block
    }

    from = list + 1
  }
}

inline fn Arena.find_in_list(
  edit self,
  list: ListIndex,
  block_size: Int,
  alignment: Int,
  searches: Int,
) -> Int? {
  proved require @is_sound(),
    is_request(block_size, alignment),
    @lists_no_fit_before(list, block_size, alignment)
  claim @has_same_blocks(old self)
    and @lists_no_fit_before(list + Int(result is none), block_size, alignment)
  claim if result is some(block) {
    @lists_a_fit(block, block_size, alignment) and @lists.members[block].list == list
  }

  proof @view().lists_every_free_block()
  slack = size_lists.size_in(list) - block_size
  var block = @lists.head(list)
  while block != no_block {
    invariant block == no_block or size_lists.is_in(@lists.members, block, list)
    invariant every other: Int {
      if @lists_a_fit(other, block_size, alignment) {
        @lists.members[other].list > list
          or (block != no_block and size_lists.leads_to(@lists.members, block, other))
      }
    }

    proof {
      @view().lists_every_free_block()
      @lists.next_leads_on(@region, block)
    }

    if padding(block, alignment) <= slack { return block }
    next = size_lists.next_after(@region, block)
    if @skips < skips_per_search * searches { @skips += 1 } else { @make_misfit(block) }
    block = next
  }

  none
}

// Moves blocks out of the trie until the smallest that's large enough also has room for its
// padding. Returns that one, or no_block.
fn Arena.find_in_trie(edit self, block_size: Int, alignment: Int) -> Int {
  proved require @is_sound(), is_request(block_size, alignment)
  claim @has_same_blocks(old self)
  claim every block: Int {
    if @lists.members.has(block) { (old self).lists.members.has(block) }
  }

  claim result == no_block or @layout.can_hold(result, block_size, alignment)
  claim every other: Int {
    if @trie.shape.has(other) and @layout.size(other) >= block_size {
      result != no_block and @layout.size(result) <= @layout.size(other)
    }
  }

  loop {
    proof @view().lists_every_free_block()
    block = @trie.smallest_from(@region, max(block_size, @lists.limit))
    proof @view().has_block(block)
    if block == no_block or padding(block, alignment) + block_size <= free_size(@region, block) {
      return block
    }

    @make_misfit(block)
  }
}

fn Arena.make_misfit(edit self, block: Int) {
  proved require @is_sound(), @layout.is_free(block), @layout.size(block) >= 32
  claim @has_same_blocks(old self)
  claim every other: Int {
    @lists.members.get(other)
      == if other == block { none } else { (old self).lists.members.get(other) }
  }

  spec start = @layout
  proof @view().has_block(block)
  is_unmerged = has_flag(@region, block, unmerged_flag)
  size = @remove_free(block)
  @add_misfit(block, size, is_unmerged)
  proof @view().depends_only_on_tiles(start)
  @layout = proof_only(start)
}

// Returns the smallest suitable block of all, given the smallest that isn't a misfit.
inline fn Arena.improve_on(edit self, rival: Int, block_size: Int, alignment: Int) -> Int {
  proved require @is_sound(),
    @first < @end,
    is_request(block_size, alignment),
    @is_best_ordinary(rival, block_size, alignment)
  claim @has_same_blocks(old self)
  claim if result == no_block {
    not @layout.has_fit(block_size, alignment)
  } else {
    @layout.is_best_fit(result, block_size, alignment)
  }

  spec start = @view()
  proof {
    start.has_block(rival)
    @misfits.widths_are_occupied(@region)
  }

  if @misfits.is_empty() { return rival }
  block = @misfits.improve_on(edit @region, rival, block_size, alignment)
  proof {
    start.survives(@region, :misfits, no_block, 0, 0)
    unfold @view().is_sound_but(no_block)
  }

  block
}

// Makes a live block at the first aligned address in a free one, and puts back what's on each side.
inline fn Arena.cut(edit self, edit counts: Usage, block: Int, size: Int, alignment: Int) -> Int {
  proved require @is_sound(), @is_counted_by(counts), size >= 0, alignment.is_power_of_two()
  proved require @layout.can_hold(block, size_with_header(size), alignment)
  claim result == block + gap_to(block, alignment)
  claim @follows(old self)
    and @is_counted_by(counts)
    and @layout.is_cut_from((old self).layout, block, result, size)
  claim if (old self).layout.is_all_merged() { @layout.is_all_merged() }
  claim @parked.stacks.builds_on((old self).parked.stacks)

  proof @view().has_block(block)

  is_unmerged = has_flag(@region, block, unmerged_flag)
  stop = block + @remove_free(block)
  address = block + padding(block, alignment)
  if address > block {
    @split(block, address)
    @put_back(edit counts, block, address - block, is_unmerged)
  }

  @cut_front(edit counts, address, size, stop, is_unmerged)
  address
}

// Makes a live block of the front of the first one in a list.
inline fn Arena.cut_listed(edit self, edit counts: Usage, list: ListIndex, size: Int) -> Int {
  proved require @is_sound(), @is_counted_by(counts), @lists.head_of(list) != no_block
  proved require size >= 0, size_with_header(size) <= @layout.size(@lists.head_of(list))
  claim result == (old self).lists.head_of(list)
  claim @follows(old self)
    and @is_counted_by(counts)
    and @layout.is_cut_from((old self).layout, result, result, size)
  claim @parked.stacks.builds_on((old self).parked.stacks)

  proof @view().has_block(@lists.head_of(list))
  block = @pop_listed(list)
  @cut_front(
    edit counts,
    block,
    size,
    block + size_lists.size_in(list),
    size_lists.holds_unmerged(list),
  )
  block
}

// Makes a live block of the front of a held one, and puts back the rest.
inline fn Arena.cut_front(
  edit self,
  edit counts: Usage,
  block: Int,
  size: Int,
  stop: Int,
  is_unmerged: Bool,
) {
  proved require @is_sound(), @is_counted_by(counts), @holds(block, stop - block)
  proved require size >= 0,
    block + size_with_header(size) <= stop,
    is_unmerged or @layout.state(stop) is not :merged
  claim @follows(old self)
    and @is_counted_by(counts)
    and @layout.is_cut_from((old self).layout, block, block, size)
  claim is_unmerged or @layout.has_no_more_to_merge_than((old self).layout)
  claim @parked.stacks.builds_on((old self).parked.stacks)
  claim same_words(old @region, @region, block, size_with_header(size))
  claim {
    rest = block + size_with_header(size)
    rest == stop or @layout.tile(rest) == layout.remainder(stop - rest, is_unmerged)
  }

  proof @view().has_block(block)
  block_size = block_size_for(size)
  rest = block + block_size
  if rest < stop { @split(block, rest) }
  @make_live(block, size)
  counts.move(block_size, :free, :live(size))
  if rest < stop { @put_back(edit counts, rest, stop - rest, is_unmerged) }
}

// What's left of an unmerged block is still unmerged, so it's parked if it's small.
inline fn Arena.put_back(edit self, edit counts: Usage, block: Int, size: Int, is_unmerged: Bool) {
  proved require @is_sound(), @is_counted_by(counts), @holds(block, size)
  proved require is_unmerged or @layout.has_no_merged_neighbor(block)
  claim @changes_state(
    old self,
    block,
    if is_unmerged and size < 512 { :parked } else { free_state(is_unmerged) },
  )
  claim @is_counted_by(counts)
  claim @parked.stacks.builds_on((old self).parked.stacks)

  if not is_unmerged {
    @add_merged(block, size)
  } else if size < min_large_block {
    @park(block, size)
    counts.move(size, :free, :parked)
  } else {
    @add_unmerged(block, size)
  }
}
