// The four steps that give a live block a new size: stay, move, merge and move, and slide.
part of parkheap

// Takes the first of the steps that works, and returns the block's address.
inline fn ParkHeap.resize_by_steps(edit self, address: Int, size: Int, alignment: Int) -> Int
    fails NoRoom {
  spec before = old self
  spec was = before.arena.layout
  spec needed = size_with_header(size)
  spec stays = was.can_stay(address, needed, alignment)
  spec is_reuse = not stays and before.can_reuse(size, alignment)
  proved require @is_live(address), size >= 0, alignment.is_power_of_two()
  claim if succeeds {
    @has_resized(before, address, result, size, alignment)
  } else {
    @has_refused_resize(before, address, size, alignment)
  }

  claim if stays {
    succeeds and result == address and @has_stayed(before, address, size)
  } else if is_reuse {
    succeeds and @has_moved_to_parked(before, address, result, size)
  } else if was.has_fit(needed, alignment) {
    succeeds and @has_moved_to_best_fit(before, address, result, size, alignment)
  } else {
    @has_recorded_merge(before, size, alignment, succeeds, resized: address)
      and if succeeds {
        @has_resized_once_merged(before, address, result, size, alignment)
      }
  }

  claim (@reuses, @searches, @refusals)
    == (
      before.reuses + Int(is_reuse),
      before.searches + Int(not stays and not is_reuse),
      before.refusals + Int(fails),
    )
  claim @resizes == before.resizes

  spec start = self
  if @stay(address, size, alignment) { return address }
  if @move(address, size, alignment) is some(moved) { return moved }
  spec searched = self
  var merge: Merge? = none
  moved = @merge_and_move(edit merge, address, size, alignment)
  spec merged = self
  resized = moved else @slide(address, size, alignment)
  spec last_start = if moved is none { merged } else { searched }
  proof @merging_changes_no_answer(start, last_start, address, resized, size, alignment)

  // The merge isn't recorded until now, because a slide serves its request too.
  if merge is some(made) {
    @merges.record(Merge { ..made, was_served: resized is not none, is_resize: true })
  }

  if resized is some(target) { return target }
  @refusals += 1
  fail NoRoom { size, alignment }
}

// Step 1: resizes a block where it is, and returns whether it could.
fn ParkHeap.stay(edit self, address: Int, size: Int, alignment: Int) -> Bool {
  spec before = old self
  proved require @is_live(address), size >= 0, alignment.is_power_of_two()
  claim result == before.arena.layout.can_stay(address, size_with_header(size), alignment)
  claim if result {
    @has_resized(before, address, address, size, alignment)
      and @has_stayed(before, address, size)
      and @has_same_counts(before)
  } else {
    identical(self, before)
  }

  spec start = self

  if padding(address, alignment) != 0 { return false }
  last = @arena.last_block_for(address, size) else return false
  @arena.resize_in_place(edit @usage, address, size, last)

  // The block that was newest may have been freed, and now be a part of this one.
  @newest = address
  proof @resizing_keeps_other_blocks(start, address, address, size)

  true
}

// Step 2: moves a block to the one that `allocate` would get with no merge, if there is one.
inline fn ParkHeap.move(edit self, address: Int, size: Int, alignment: Int) -> Int? {
  proved require @is_live(address), size >= 0, alignment.is_power_of_two()

  if @move_to_parked_block(address, size, alignment) is some(moved) { return moved }
  @searches += 1
  @move_to_free_block(address, size, alignment)
}

// Step 3: if anything is unmerged, merges it all, describes that in `merge` and searches again. A
// merge leaves no parked block to reuse, and no more unused bytes after this one to stay in.
fn ParkHeap.merge_and_move(
  edit self,
  edit merge: Merge?,
  address: Int,
  size: Int,
  alignment: Int,
) -> Int? {
  spec before = old self
  spec was = before.arena.layout
  spec needed = size_with_header(size)
  proved require @is_live(address), size >= 0, alignment.is_power_of_two()
  proved require merge is none, not @arena.layout.has_fit(size_with_header(size), alignment)
  claim @has_same_counts(before) and (merge is none) == was.is_all_merged()
  claim if merge is some(made) {
    before.is_merge_for(made, size, alignment, was.size(address))
      and made.request == @reuses + @searches
  }

  claim if result is some(target) {
    @has_resized(before, address, target, size, alignment)
      and @has_resized_once_merged(before, address, target, size, alignment)
  } else {
    @arena.layout.is_all_merged()
      and @arena.layout.has_no_room_for(needed, alignment)
      and @arena.layout.has_same_live_blocks(was)
      and every other: Int { @keeps_block(before, other) }
  }

  spec start = self
  if not @has_unmerged() {
    proof was.no_fit_means_no_room(@arena.region, was, needed, alignment)
    return none
  }

  merge = @merge_for(size, alignment, own_bytes: @arena.stop_of_live(address) - address)
  spec (merged, now) = (self, @arena.layout)
  proof @keeps_other_blocks(start, no_block)
  moved = @move_to_free_block(address, size, alignment)
  prove every block: Int {
    if now.is_best_fit(block, needed, alignment) {
      now.is_best_stretch(block, block + now.size(block), needed, alignment)
    }
  } by {
    if now.is_best_fit(block, needed, alignment) {
      now.best_fit_is_best_stretch(merged.arena.region, now, block, needed, alignment)
    }
  }

  proof {
    if moved is none {
      now.no_fit_means_no_room(merged.arena.region, now, needed, alignment)
    } else {
      @merging_changes_no_answer(start, merged, address, moved, size, alignment)
    }
  }

  moved
}

// Step 4: moves a block to the lowest aligned address in the stretch of it and its free neighbors,
// if it fits there.
fn ParkHeap.slide(edit self, address: Int, size: Int, alignment: Int) -> Int? {
  spec before = old self
  proved require @is_live(address), size >= 0, alignment.is_power_of_two()
  proved require @arena.layout.is_all_merged(),
    @arena.layout.has_no_room_for(size_with_header(size), alignment)
  claim if result is some(target) {
    @has_resized(before, address, target, size, alignment)
      and before.arena.layout.slides_to(address, target, alignment)
  } else {
    @has_refused_resize(before, address, size, alignment)
  }

  claim @arena.layout.is_all_merged() and @has_same_counts(before)

  spec (first, was) = (self, @arena.layout)
  proof {
    @arena.view().has_block(address)
    @arena.view().footer_finds_merged_block(address)
  }

  start = blocks.merged_block_before(@arena.region, address) else address
  target = start + padding(start, alignment)
  proof was.neighbors_make_a_stretch(@arena.region, start, address)

  if not holds_request(@arena.stop_of_stretch(address) - target, size) {
    proof was.no_slide_means_no_room(
      start,
      was.stretch_stop(address),
      address,
      size_with_header(size),
      alignment,
    )
    return none
  }

  @arena.slide(edit @usage, address, start, target, size)
  @newest = target
  proof @resizing_keeps_other_blocks(first, address, target, size)

  target
}

// Moving

inline fn ParkHeap.move_to_parked_block(
  edit self,
  address: Int,
  size: Int,
  alignment: Int,
) -> Int? {
  spec before = old self
  proved require @is_live(address), size >= 0, alignment.is_power_of_two()
  claim if before.can_reuse(size, alignment) {
    result is some(target)
      and @has_resized(before, address, target, size, alignment)
      and @has_moved_to_parked(before, address, target, size)
      and (@reuses, @searches, @refusals) == (before.reuses + 1, before.searches, before.refusals)
      and @resizes == before.resizes
  } else {
    result is none and identical(self, before)
  }

  spec start = self
  moved = try @reuse(size, alignment)
  spec given = self
  @copy_and_free(address, moved)
  proof @moving_is_resizing(start, given, address, moved, size, alignment)
  moved
}

fn ParkHeap.move_to_free_block(edit self, address: Int, size: Int, alignment: Int) -> Int? {
  spec before = old self
  proved require @is_live(address), size >= 0, alignment.is_power_of_two()
  claim @has_same_counts(before)
  claim if before.arena.layout.has_fit(size_with_header(size), alignment) {
    result is some(target)
      and @has_resized(before, address, target, size, alignment)
      and @has_moved_to_best_fit(before, address, target, size, alignment)
  } else {
    result is none
      and identical(@arena.layout, before.arena.layout)
      and identical(@usage, before.usage)
      and every other: Int { @keeps_block(before, other) }
  }

  spec start = self
  block = try @find(size, alignment)
  spec (found, was) = (self, @arena.layout)
  moved = @cut(block, size, alignment)
  spec given = self
  @copy_and_free(address, moved)
  proof @moving_is_resizing(start, given, address, moved, size, alignment)
  prove @arena.layout.with_state(address, was.state(address)).is_cut_from(was, block, moved, size)
  moved
}

// Copies as much of one live block as fits into another, and frees the first.
fn ParkHeap.copy_and_free(edit self, address: Int, target: Int) {
  spec before = old self
  proved require @is_live(address), @is_live(target), address != target
  claim @has_same_counts(before) and @has_moved(before, address, target)

  spec start = self
  kept_bytes = min(asked_size(@arena.region, address), asked_size(@arena.region, target))
  proof {
    @arena.view().has_block(address)
    @arena.view().has_block(target)
  }

  @arena.copy_to_live(address, target, kept_bytes)
  spec copied = self
  proof {
    @arena.closes()
    @keeps_other_blocks(start, target)
    @contents_begin_with(target, kept_bytes)
    @contents_begin_with(address, kept_bytes)
    @arena.view().has_block(address)
  }

  @free(address) catch _ { panic("a block is live until it has been moved") }
  proof @contents_begin_with(target, kept_bytes)
}

inline fn Arena.copy_to_live(edit self, from: Int, block: Int, count: Int) {
  proved require @is_sound(), @layout.is_live(block), 0 <= count <= @layout.asked(block)
  claim @is_sound() and identical(self, Arena { ..old self, region: @region })
  claim @region.size == old @region.size
    and keeps_words(@layout.without(block), old @region, @region)
  claim bytes_at(@region, block, count) == bytes_at(old @region, from, count)

  spec start = @view()
  proof start.has_block(block)
  blocks.copy_bytes(edit @region, from, block, count)
  proof start.survives_callers_write(@region, block, start.layout.asked(block))
}

// What staying.stet and sliding.stet share

// Where the block after a live one starts, or the end of the heap.
inline fn Arena.stop_of_live(self, block: Int) -> Int {
  proved require @is_sound(), @layout.is_live(block)
  claim result == block + @layout.size(block)

  block + block_size_for(asked_size(@region, block))
}

// The first test keeps a huge size from overflowing in the second.
inline fn holds_request(room: Int, size: Int) -> Bool {
  size <= room and block_size_for(size) <= room
}

// Makes one held block of a live one and any held one between it and `stop`. The live one's bytes
// stay as they are.
inline fn Arena.hold_live(edit self, edit counts: Usage, block: Int, stop: Int) {
  proved require @is_sound(), @is_counted_by(counts), @layout.is_live(block)
  proved require stop == block + @layout.size(block)
    or @holds(block + @layout.size(block), stop - block - @layout.size(block))
  claim @follows(old self)
    and @is_counted_by(counts)
    and @layout.has_joined((old self).layout, block, stop)
  claim identical(@parked, old @parked)

  proof @view().has_block(block)
  size = asked_size(@region, block)
  next = @stop_of_live(block)
  proof @view().has_block(next)
  @relabel(block, proof_only(:held))
  counts.move(next - block, :live(size), :free)
  if next < stop { @join(block, next) }
}
