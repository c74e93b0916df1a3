// Resizes a block where it is, by cutting it anew from itself and the unused blocks after it.
part of parkheap

// Returns the block in which a live one would end, if it had this size. That's itself or an unused
// one, or else none if a live block or the end of the heap is in the way.
inline fn Arena.last_block_for(self, block: Int, size: Int) -> Int? {
  spec needed = size_with_header(size)
  proved require @is_sound(), @layout.is_settled(), @layout.is_live(block), size >= 0
  claim (result is not none) == @layout.without(block).is_unused(block, block + needed)
  claim if result is some(last) { @layout.would_end_in(block, needed, last) }

  var last = block, stop = @stop_of_live(block)
  while not holds_request(stop - block, size) {
    invariant @layout.has(last) and stop == last + @layout.size(last)
    invariant block <= last < block + needed and @layout.has_no_live_in(block + 1, last + 1)

    proof {
      @view().has_block(last)
      @view().has_block(stop)
    }

    if stop == @end or has_flag(@region, stop, live_flag) { return none }
    (last, stop) = (stop, stop + blocks.unused_size(@region, stop))
  }

  last
}

// Cuts a block anew from itself and the unused ones after it, up to `last`.
inline fn Arena.resize_in_place(edit self, edit counts: Usage, block: Int, size: Int, last: Int) {
  proved require @is_sound(), @is_counted_by(counts), @layout.is_settled(), @layout.is_live(block)
  proved require size >= 0, @layout.would_end_in(block, size_with_header(size), last)
  claim @has_resized(old self, block, block, size) and @is_counted_by(counts)
  claim @layout.is_resized_from((old self).layout, block, size)
  claim @parked.stacks.builds_on_those_outside(
    (old self).parked.stacks,
    block,
    block + size_with_header(size),
  )

  spec (first, was, start) = (@region, @layout, @view())
  proof {
    @view().has_block(block)
    @view().has_block(last)
  }

  // A block's own spare tail is unmerged too, as if it were freed.
  is_unmerged = not blocks.is_merged(@region, last)
  next = @stop_of_live(block)
  stop = if last == block { next } else { @hold_unused(edit counts, next, last) }
  proof {
    if last == block {
      start.parked.has_none_in(first, block, block + size_with_header(size))
    } else {
      start.parked.range_widens(first, next, stop, block, block + size_with_header(size))
    }
  }

  @hold_live(edit counts, block, stop)
  prove @layout.has_joined(was, block, stop) and stop == last + was.size(last)
  @cut_front(edit counts, block, size, stop, is_unmerged)
  proof {
    @view().has_block(block)
    same_bytes(
      first,
      @region,
      block,
      min(was.size(block), size_with_header(size)),
      min(was.asked(block), size),
    )
  }
}

// Makes one held block of the unused ones from `start` to `last`, and returns where it stops.
inline fn Arena.hold_unused(edit self, edit counts: Usage, start: Int, last: Int) -> Int {
  proved require @is_sound(), @is_counted_by(counts), @layout.is_settled()
  proved require @layout.has(start),
    @layout.has(last),
    start <= last,
    @layout.has_no_live_in(start, last + 1)
  claim result == last + (old self).layout.size(last)
  claim @follows(old self)
    and @is_counted_by(counts)
    and @layout.has_joined((old self).layout, start, result)
  claim @parked.stacks.is_without((old self).parked.stacks, start, result)

  spec before = self
  proof {
    @view().has_block(start)
    @view().has_block(last)
  }

  var stop = start + @remove_unused(edit counts, start)
  while stop <= last {
    invariant start < stop and (stop <= last or stop == last + before.layout.size(last))
    invariant @follows(before)
      and @is_counted_by(counts)
      and @layout.has_joined(before.layout, start, stop)

    // The parked blocks that are outside the held one keep their order.
    invariant @parked.stacks.is_without(before.parked.stacks, start, stop)

    spec between = @parked.stacks
    proof @view().has_block(start)
    next = stop
    stop += @remove_unused(edit counts, next)
    proof @parked.stacks.ranges_join(between, before.parked.stacks, start, next, stop)
    @join(start, next)
  }

  stop
}

// Holds a free or parked block, and returns its size.
inline fn Arena.remove_unused(edit self, edit counts: Usage, block: Int) -> Int {
  proved require @is_sound(),
    @is_counted_by(counts),
    @layout.state(block) is :parked | :merged | :unmerged
  claim result == (old self).layout.size(block) and @changes_state(old self, block, :held)
  claim @is_counted_by(counts)
  claim @parked.stacks.is_without((old self).parked.stacks, block, block + result)

  proof {
    stop = block + @layout.size(block)
    @view().has_block(block)
    if @layout.is_free(block) {
      @parked.has_none_in(@region, block, stop)
    } else {
      @parked.range_widens(@region, block, block + 1, block, stop)
    }
  }

  if has_flag(@region, block, free_flag) { return @remove_free(block) }
  size = @remove_parked(block)
  counts.move(size, :parked, :free)
  size
}
