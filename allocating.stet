// The steps that find a block for a request: reuse a parked one, search, or merge and search again.
part of parkheap

// Takes the top parked block of a request's size, if there's one and it has the alignment.
inline fn ParkHeap.reuse(edit self, size: Int, alignment: Int) -> Int? {
  proved require size >= 0, alignment.is_power_of_two()

  spec start = self
  proof {
    @arena.opens()
    @arena.view().lists_every_parked_block()
  }

  if size <= max_small_request {
    block_size = block_size_for(size)
    block = @arena.parked.head(block_size)
    proof {
      @arena.view().has_block(block)
      if block != no_block { blocks.gap_leads_to_alignment(block, alignment) }
    }

    proof @arena.view().parked_blocks_are_not_zero(block_size / 16)
    if block != no_block and (alignment <= granule or padding(block, alignment) == 0) {
      _ = @arena.unpark(block_size)
      @arena.make_live(block, size)
      @usage.move(block_size, :parked, :live(size))
      @reuses += 1
      @newest = block
      proof {
        @arena.closes()
        @keeps_other_blocks(start, block)
        start.arena.layout.unused_block_has_room(block, size_with_header(size), alignment)
      }

      return block
    }
  }

  none
}

// Most searches end at the head of a size list, which tells all that's needed to cut the block.
fn ParkHeap.allocate_by_search(edit self, size: Int, alignment: Int) -> Int fails NoRoom {
  spec before = old self
  proved require size >= 0, alignment.is_power_of_two()
  claim @has_searched(before, if succeeds { result } else { none }, size, alignment)
  claim @searches == before.searches + 1

  spec start = self
  @searches += 1
  list = @arena.best_list(size, alignment) else return @search_past_list_heads(size, alignment)
  block = @arena.cut_listed(edit @usage, list, size)
  @newest = block
  proof {
    @arena.closes()
    @cutting_gives_a_block(start, block, block, size, alignment)
  }

  block
}

// The rest of that search, which walks the lists and the tries, and may merge. It's a function of
// its own so that the usual case stays short.
fn ParkHeap.search_past_list_heads(edit self, size: Int, alignment: Int) -> Int fails NoRoom {
  spec before = old self
  proved require size >= 0, alignment.is_power_of_two()
  claim @has_searched(before, if succeeds { result } else { none }, size, alignment)
  claim @searches == before.searches

  spec start = self
  block = @find(size, alignment) else @merge_and_find(size, alignment)
  spec found = self
  address = @cut(block, size, alignment)
  proof @giving_follows(start, found, address, size, alignment)
  address
}

// Returns the smallest free block that can hold a request.
inline fn ParkHeap.find(edit self, size: Int, alignment: Int) -> Int? {
  spec needed = size_with_header(size)
  proved require size >= 0, alignment.is_power_of_two()
  claim @arena.has_same_blocks((old self).arena)
    and identical(self, ParkHeap { ..old self, arena: @arena })
  claim if result is some(block) {
    @arena.layout.is_best_fit(block, needed, alignment)
  } else {
    not @arena.layout.has_fit(needed, alignment)
  }

  claim every other: Int { @keeps_block(old self, other) }

  spec start = self
  found = @arena.find(size, alignment, @searches)
  proof {
    @arena.closes()
    @keeps_other_blocks(start, no_block)
  }

  found
}

// Gives out a part of a free block that can hold the request, and returns its address.
inline fn ParkHeap.cut(edit self, block: Int, size: Int, alignment: Int) -> Int {
  spec before = old self
  spec was = before.arena.layout
  proved require size >= 0, alignment.is_power_of_two()
  proved require @arena.layout.can_hold(block, size_with_header(size), alignment)
  claim @has_given(before, result, size, alignment) and @has_same_counts(before)
  claim result == block + gap_to(block, alignment)
    and @arena.layout.is_cut_from(was, block, result, size)
  claim @arena.parked.stacks.builds_on(before.arena.parked.stacks)
  claim if was.is_all_merged() { @arena.layout.is_all_merged() }

  spec start = self
  proof @arena.opens()
  @newest = @arena.cut(edit @usage, block, size, alignment)
  proof {
    @arena.closes()
    @cutting_gives_a_block(start, block, @newest, size, alignment)
  }

  @newest
}

fn ParkHeap.merge_and_find(edit self, size: Int, alignment: Int) -> Int fails NoRoom {
  spec before = old self
  spec was = before.arena.layout
  spec needed = size_with_header(size)
  proved require size >= 0,
    alignment.is_power_of_two(),
    not @arena.layout.has_fit(size_with_header(size), alignment)
  claim @arena.is_rearranged(before.arena)
    and @arena.layout.is_all_merged()
    and @has_recorded_merge(before, size, alignment, succeeds, resized: none)
  claim was.is_all_merged()
    or (@merges.last() is some(merge)
      and merge.joins == was.totals().blocks - @arena.layout.totals().blocks)
  claim if succeeds {
    @arena.layout.is_best_fit(result, needed, alignment)
      and was.is_best_stretch(result, result + @arena.layout.size(result), needed, alignment)
  } else {
    @has_refused(before, size, alignment)
  }

  claim (@reuses, @searches, @refusals)
    == (before.reuses, before.searches, before.refusals + Int(fails))

  spec start = self

  // With nothing to merge, a second search would only repeat the first.
  if @has_unmerged() {
    merge = @merge_for(size, alignment, own_bytes: 0)
    found = @find(size, alignment)
    @merges.record(Merge { ..merge, was_served: found is not none })
    if found is some(block) {
      proof {
        @arena.view().has_block(block)
        @arena.layout.best_fit_is_best_stretch(
          @arena.region,
          start.arena.layout,
          block,
          size_with_header(size),
          alignment,
        )
      }

      return block
    }
  }

  @refusals += 1
  proof {
    @arena.layout.no_fit_means_no_room(
      @arena.region,
      start.arena.layout,
      size_with_header(size),
      alignment,
    )
    @keeps_other_blocks(start, no_block)
  }

  fail NoRoom { size, alignment }
}
