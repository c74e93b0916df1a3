// The lemmas about a layout.
part of layout

// What a sound layout says

pub proof fn Layout.has_block(self, region: [u8], block: Int) {
  require @is_sound(region)
  claim starts_at(region, block) == @has(block) and @describes(region, block, @tile(block))
  claim if @has(block) { @is_placed(block) and @is_followed(block) }
  claim if @state(block) is :merged { @has_no_merged_neighbor(block) }

  unfold @is_written_in(region)
  unfold @is_chained()
}

pub proof fn Layout.parked_total_counts_blocks(self) {
  require @is_tiled()
  claim (@totals().parked > 0) == any block: Int { @state(block) is :parked }
  claim @totals().parked >= 0
  claim @has_any(:parked) or @totals().parked_blocks == 0

  unfold @totals()

  prove every entry in @tiles.entry_list() { entry.value.parked() >= 0 }
}

// Returns the block that an address is in, walking from an earlier block.
spec fn Layout.block_around(self, region: [u8], from: Int, address: Int) -> Int {
  opaque

  require @is_sound(region), @has(from), from <= address < @end
  decreases address - from
  claim @has(result) and result <= address < result + @size(result)

  proof @has_block(region, from)

  if address < from + @size(from) {
    from
  } else {
    @block_around(region, from + @size(from), address)
  }
}

// Changes that keep it sound

pub proof fn Layout.survives(self, before: [u8], after: [u8]) {
  require @is_sound(before), @keeps_marks(before, after)
  require every address: Int { starts_at(after, address) == starts_at(before, address) }
  claim @is_sound(after)
}

pub proof fn Layout.relabeling_is_sound(self, region: [u8], block: Int, state: State) {
  spec now = @with_state(block, state)

  require @is_sound(region), @can_relabel(region, block, state)

  claim now.is_sound(region)
}

pub proof fn Layout.splitting_is_sound(self, before: [u8], after: [u8], block: Int, at: Int) {
  spec now = @split(block, at)

  require @is_sound(before),
    @state(block) is :held,
    block < at < block + @size(block),
    at % 16 == 0,
    @keeps_marks(before, after)
  require every address: Int {
    starts_at(after, address) == (address == at or starts_at(before, address))
  }

  claim now.is_sound(after) and not @has(at)

  unfold @is_written_in(before)
  prove now.is_tiled()
}

pub proof fn Layout.joining_is_sound(self, before: [u8], after: [u8], block: Int, next: Int) {
  spec now = @joined(block, next)

  require @is_sound(before),
    @state(block) is :held,
    @state(next) is :held,
    next == block + @size(block),
    @keeps_marks(before, after)
  require every address: Int {
    starts_at(after, address) == (address != next and starts_at(before, address))
  }

  claim now.is_sound(after)

  unfold @is_written_in(before)
  prove now.is_tiled()
  unfold now.is_chained()
}

// Once everything is merged, the free blocks are the stretches.

// Once everything is merged, any unused bytes are inside one free block.
proof fn Layout.unused_bytes_are_in_a_block(self, region: [u8], start: Int, stop: Int) {
  require @is_sound(region), @is_all_merged(), @is_unused(start, stop), start < stop

  spec block = @block_around(region, @first, start)
  claim @state(block) is :merged and stop <= block + @size(block)
}

proof fn Layout.stretch_is_a_block(self, region: [u8], start: Int, stop: Int) {
  require @is_sound(region), @is_all_merged(), @is_stretch(start, stop)
  claim @state(start) is :merged and @size(start) == stop - start
}

proof fn Layout.block_is_a_stretch(self, region: [u8], block: Int) {
  require @is_sound(region), @is_all_merged(), @state(block) is :merged
  claim @is_stretch(block, block + @size(block))

  @has_block(region, block)
  if block > @first {
    before = @block_around(region, @first, block - 1)
    prove @is_live(before) and before + @size(before) == block
  }
}

pub proof fn Layout.no_fit_means_no_room(
  self,
  region: [u8],
  earlier: Layout,
  needed: Int,
  alignment: Int,
) {
  require @is_sound(region),
    @is_all_merged(),
    @has_same_live_blocks(earlier),
    not @has_fit(needed, alignment),
    needed > 0,
    alignment > 0
  claim every address: Int {
    if address % alignment == 0 { not earlier.is_unused(address, address + needed) }
  } by {
    if address % alignment == 0 and earlier.is_unused(address, address + needed) {
      @unused_bytes_are_in_a_block(region, address, address + needed)
      block = @block_around(region, @first, address)
      blocks.gap_is_least(block, alignment, address)
      prove @can_hold(block, needed, alignment)
    }
  }
}

pub proof fn Layout.best_fit_is_best_stretch(
  self,
  region: [u8],
  earlier: Layout,
  block: Int,
  needed: Int,
  alignment: Int,
) {
  require @is_sound(region),
    @is_all_merged(),
    @has_same_live_blocks(earlier),
    @is_best_fit(block, needed, alignment)
  claim earlier.is_best_stretch(block, block + @size(block), needed, alignment)

  @block_is_a_stretch(region, block)
  prove every low: Int {
    every high: Int {
      if earlier.is_stretch(low, high) { @state(low) is :merged and @size(low) == high - low }
    }
  } by {
    if earlier.is_stretch(low, high) { @stretch_is_a_block(region, low, high) }
  }
}

// Room and stretches, whatever is merged

pub proof fn Layout.unused_block_has_room(self, block: Int, needed: Int, alignment: Int) {
  require @is_tiled(), @has(block), not @is_live(block), needed <= @size(block)
  require alignment > 0, block % alignment == 0
  claim not @has_no_room_for(needed, alignment)

  prove @is_unused(block, block + needed)
}

// Stretches depend only on the live blocks.
pub proof fn Layout.has_same_stretches(self, earlier: Layout, needed: Int, alignment: Int) {
  require @has_same_live_blocks(earlier), alignment > 0
  claim every start: Int {
    every stop: Int { @is_stretch(start, stop) == earlier.is_stretch(start, stop) }
  }

  claim if @has_no_room_for(needed, alignment) { earlier.has_no_room_for(needed, alignment) }
  claim every address: Int {
    if @is_in_best_stretch(address, needed, alignment) {
      earlier.is_in_best_stretch(address, needed, alignment)
    }
  }
}

// One more block can only add room in the stretch that it extends, which begins at `start`.
pub proof fn Layout.most_room_grows(self, start: Int, block: Int, room: Int, alignment: Int) {
  spec stop = block + @size(block)
  spec aligned = start + gap_to(start, alignment)

  require @is_tiled(), @has(block), start <= block
  require @is_unused(start, block), @follows_live_block(start)
  require @is_most_room_before(block, room, alignment)

  claim if @is_live(block) {
    @is_most_room_before(stop, room, alignment)
  } else {
    @is_unused(start, stop) and @is_most_room_before(stop, max(room, stop - aligned), alignment)
  }

  // No aligned address in the stretch has more room after it than the first.
  prove every low: Int {
    if low >= start and low % alignment == 0 { low >= aligned }
  }
}

// Sliding

pub proof fn Layout.neighbors_make_a_stretch(self, region: [u8], start: Int, block: Int) {
  require @is_sound(region), @is_all_merged(), @is_live(block)
  require @starts_stretch_of(block, start)
  claim @without(block).is_stretch(start, @stretch_stop(block))

  @has_block(region, start)
  @has_block(region, block)
  if block + @size(block) < @end { @has_block(region, block + @size(block)) }
  prove @stretch_stop(block) == @end or @is_live(@stretch_stop(block))
  prove @without(block).is_unused(start, @stretch_stop(block))
  if start > @first {
    before = @block_around(region, @first, start - 1)
    prove @is_live(before) and before + @size(before) == start
    prove @without(block).is_live(before) and before + @without(block).size(before) == start
  }
}

// Unused bytes that overlap a block are all in its stretch, and any others were unused with it.
pub proof fn Layout.no_slide_means_no_room(
  self,
  start: Int,
  stop: Int,
  block: Int,
  needed: Int,
  alignment: Int,
) {
  spec others = @without(block)

  require @is_tiled(),
    @is_live(block),
    @has_no_room_for(needed, alignment),
    needed > 0,
    alignment > 0
  require others.is_stretch(start, stop), start <= block, block + @size(block) <= stop
  require start >= 0, not fits(start, stop - start, needed, alignment)

  claim every address: Int {
    if address % alignment == 0 { not others.is_unused(address, address + needed) }
  } by {
    if address % alignment == 0 and others.is_unused(address, address + needed) {
      // They weren't unused with the block live, so they overlap it.
      prove address < block + @size(block) and block < address + needed
    }
  }
}

pub proof fn Layout.merging_keeps_stretches(
  self,
  earlier: Layout,
  block: Int,
  needed: Int,
  alignment: Int,
) {
  spec (now, was) = (@without(block), earlier.without(block))

  require @has_same_live_blocks(earlier), alignment > 0, 0 <= block <= layout_bound

  claim if now.has_no_room_for(needed, alignment) { was.has_no_room_for(needed, alignment) }
  claim every address: Int {
    if @slides_to(block, address, alignment) { earlier.slides_to(block, address, alignment) }
  }

  now.has_same_stretches(was, needed, alignment)
}
