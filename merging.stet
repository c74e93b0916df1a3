// Merges every block that has been freed since the last merge with its unused neighbors.
part of parkheap

const batch_size = 32

fn ParkHeap.has_unmerged(self) -> Bool {
  claim result == not @arena.layout.is_all_merged()

  proof @arena.layout.parked_total_counts_blocks()

  @usage.parked > 0 or @arena.has_large_unmerged()
}

// Merges everything for the current request, and returns the record of that. A request to resize a
// block also has that block's `own_bytes` to draw on.
inline fn ParkHeap.merge_for(edit self, size: Int, alignment: Int, own_bytes: Int) -> Merge {
  spec before = old self
  spec was = before.arena.layout.totals()
  proved require size >= 0
  claim @arena.is_rearranged(before.arena) and @arena.layout.is_all_merged()
  claim identical(self, ParkHeap { ..before, arena: @arena, usage: @usage, newest: no_block })
  claim before.is_merge_for(result, size, alignment, own_bytes)
  claim result.request == @reuses + @searches and not result.is_resize
  claim result.joins == was.blocks - @arena.layout.totals().blocks

  reason = @reason_for_miss(size, own_bytes)
  var merge = Merge {
    request: @reuses + @searches,
    size,
    alignment,
    reason,
    parked_bytes: @usage.parked,
  }

  @merge_all(edit merge)
  merge
}

inline fn ParkHeap.merge_all(edit self, edit merge: Merge) {
  spec was = (old self).arena.layout.totals()
  claim @arena.is_rearranged((old self).arena) and @arena.layout.is_all_merged()
  claim identical(self, ParkHeap { ..old self, arena: @arena, usage: @usage, newest: no_block })
  claim merge == Merge { ..old merge, parked_blocks: merge.parked_blocks, joins: merge.joins }
  claim merge.parked_blocks == (old merge).parked_blocks + was.parked_blocks
  claim merge.joins == (old merge).joins + was.blocks - @arena.layout.totals().blocks

  @arena.merge_all(edit merge)
  @usage.move(@usage.parked, :parked, :free)
  @newest = no_block
  proof @arena.layout.parked_total_counts_blocks()
}

fn ParkHeap.reason_for_miss(edit self, size: Int, own_bytes: Int) -> MergeReason {
  proved require size >= 0
  claim @arena.has_same_blocks((old self).arena)
    and identical(self, ParkHeap { ..old self, arena: @arena })
  claim result == (old self).reason_for(size, own_bytes)

  unused = @usage.parked + @usage.free + own_bytes
  if size > unused or block_size_for(size) > unused { return :exhausted }
  if @find(size, granule) is none { :fragmented } else { :misaligned }
}

fn Arena.has_large_unmerged(self) -> Bool {
  proved require @is_sound()
  claim result == @layout.has_any(:unmerged)

  proof @view().lists_every_unmerged_block()

  if @has_no_blocks() { return false }
  @lists.first_unmerged_from(0) is not none or @unmerged.first(@region) is not none
}

// Merging mostly waits for memory, so it goes in batches, whose neighbors are all loaded at once.
fn Arena.merge_all(edit self, edit merge: Merge) {
  proved require @is_sound(), @layout.is_settled()
  claim @is_rearranged(old self) and @layout.is_all_merged()
  claim merge == Merge { ..old merge, parked_blocks: merge.parked_blocks, joins: merge.joins }
  claim @layout.has_lost(
    (old self).layout,
    merge.joins - (old merge).joins,
    merge.parked_blocks - (old merge).parked_blocks,
  )

  spec (start, first) = (self, merge)
  var batch = [no_block; batch_size]
  loop {
    invariant @is_rearranged(start) and @layout.is_waiting_in(batch, 0, 0)
    invariant @layout.has_lost(
      start.layout,
      merge.joins - first.joins,
      merge.parked_blocks - first.parked_blocks,
    )

    parked_count = @take_parked(edit batch)
    merge.parked_blocks += parked_count
    count = @take_unmerged(edit batch, parked_count)
    merge.joins += @merge_batch(batch, count)
    if count < batch_size { break }
  }
}

// Fills as much of the batch as it can, and returns how much. It takes from the lists in turn, so
// that it doesn't have to wait for one link after another.
fn Arena.take_parked(edit self, edit batch: [Int]) -> Size {
  proved require @is_sound(), @layout.is_waiting_in(batch, 0, 0)
  claim @is_rearranged(old self) and @layout.is_waiting_in(batch, 0, result)
  claim result == batch.size or not @layout.has_any(:parked)
  claim @layout.has_lost((old self).layout, 0, result)

  spec start = self
  var occupied = @parked.occupied(), this_round: u64 = 0
  for count in 0..batch.size {
    invariant @is_rearranged(start) and @layout.is_waiting_in(batch, 0, count)
    invariant @layout.has_lost(start.layout, 0, count)
    invariant every bit in 0..64 { has_bit(occupied, bit) == (@parked.head_of(bit) != no_block) }
    invariant every bit in 0..64 {
      if has_bit(this_round, bit) { has_bit(occupied, bit) }
    }

    proof @view().lists_every_parked_block()

    if occupied == 0 { return count }
    if this_round == 0 { this_round = occupied }
    index = this_round.trailing_zeros()
    this_round &= this_round - 1

    size = index * granule
    proof @view().has_block(@parked.head_of(index))
    block = @unpark(size)

    // This drops the link from its header, so that `waiting_size` reads all of a batch alike.
    @write_header(block, size, unmerged_flag)
    @add_to_batch(edit batch, count, block)
    occupied ^= u64(@parked.head(size) == no_block) << index
  }

  batch.size
}

// Goes on filling the batch with large blocks, and returns how much of it is then full.
fn Arena.take_unmerged(edit self, edit batch: [Int], taken: Size) -> Size {
  proved require @is_sound(), @layout.is_waiting_in(batch, 0, taken)
  claim @is_rearranged(old self) and @layout.is_waiting_in(batch, 0, result) and result >= taken
  claim result == batch.size or not @layout.has_any(:unmerged)
  claim @layout.has_lost((old self).layout, 0, 0)
  claim if @layout.has_any(:parked) { (old self).layout.has_any(:parked) }

  spec start = self
  var count = taken, from = 0
  while count < batch.size {
    invariant @is_rearranged(start) and @layout.is_waiting_in(batch, 0, count) and count >= taken
    invariant from >= 0 and @lists_no_unmerged_before(from)

    proof @view().lists_every_unmerged_block()
    list = @lists.first_unmerged_from(from) else break
    proof @view().has_block(@lists.head_of(list))
    @add_to_batch(edit batch, count, @pop_listed(list))
    (count, from) = (count + 1, list)
  }

  while count < batch.size {
    invariant @is_rearranged(start) and @layout.is_waiting_in(batch, 0, count) and count >= taken
    invariant @layout.has_lost(start.layout, 0, 0)
    invariant every other: Int {
      if @layout.state(other) is :parked { start.layout.state(other) is :parked }
    }

    // The size lists have been emptied of unmerged blocks, so any that are left are in the tries.
    invariant count == batch.size or @lists_no_unmerged_before(list_count)

    proof @view().lists_every_unmerged_block()
    block = @unmerged.first(@region) else break
    proof @view().has_block(block)
    @remove_from_trie(block, free_size(@region, block))
    @add_to_batch(edit batch, count, block)
    count += 1
  }

  count
}

inline fn Arena.add_to_batch(edit self, edit batch: [Int], place: Int, block: Int) {
  batch[place] = block
  @relabel(block, proof_only(:waiting(place)))
}

// A waiting block's header holds only its size, as a free one's does, even if it was parked.
inline fn Arena.waiting_size(self, block: Int) -> Int {
  proved require @is_sound(), @layout.state(block) is :waiting(_)
  claim result == @layout.size(block)

  proof @view().has_block(block)
  free_size(@region, block)
}

// Returns the number of joins.
inline fn Arena.merge_batch(edit self, batch: [Int], count: Size) -> Int {
  proved require @is_sound(), @layout.is_waiting_in(batch, 0, count)
  claim @is_rearranged(old self)
    and @layout.is_settled()
    and @layout.has_no_more_to_merge_than((old self).layout)
  claim @layout.has_lost((old self).layout, result, 0)

  for block in batch[..count] {
    blocks.prefetch_neighbors(@region, block, @waiting_size(block))
  }

  spec start = self
  var joins = 0
  for place in 0..count {
    invariant @is_rearranged(start) and @layout.is_waiting_in(batch, place, count)

    joins += @merge_around(batch[place])
  }

  joins
}

// Joins a block that's in no list with the merged blocks on both sides, and returns the number of
// joins. Any other unused neighbor joins when its own turn comes, so merged blocks never touch.
fn Arena.merge_around(edit self, block: Int) -> Int {
  proved require @is_sound(), @layout.state(block) is :waiting(_), not @layout.has_any(:held)
  claim @is_rearranged(old self) and @layout.state(block) is :absent | :merged
  claim @layout.only_merges((old self).layout, block)
    and @layout.has_lost((old self).layout, result, 0)

  proof @view().has_block(block)
  end = block + @waiting_size(block)
  start = @join_before(block)
  stop = @join_after(start, end)
  @add_merged(start, stop - start)
  Int(start < block) + Int(stop > end)
}

// Holds a block, joins it to any merged one before it, and returns where it then starts.
inline fn Arena.join_before(edit self, block: Int) -> Int {
  proved require @is_sound(), @layout.state(block) is :waiting(_), not @layout.has_any(:held)
  spec was = (old self).layout
  claim @is_rearranged(old self) and @holds(result, block + was.size(block) - result)
  claim result == block or (was.state(result) is :merged and not @layout.has(block))
  claim every other: Int {
    other == block or other == result or @layout.tile(other) == was.tile(other)
  }

  claim not @layout.has_merged_before(result) and @layout.has_lost(was, Int(result < block), 0)

  proof @view().footer_finds_merged_block(block)
  found = blocks.merged_block_before(@region, block)
  @relabel(block, proof_only(:held))
  before = found else return block
  proof @view().has_block(before)
  _ = @remove_free(before)
  @join(before, block)
  before
}

// Joins a held block to any merged one after it, and returns where it then stops.
inline fn Arena.join_after(edit self, block: Int, stop: Int) -> Int {
  proved require @is_sound(), @holds(block, stop - block), @layout.state(stop) is not :held
  spec was = (old self).layout
  claim @is_rearranged(old self)
    and @holds(block, result - block)
    and @layout.state(result) is not :merged
  claim @layout.has_lost(was, Int(result > stop), 0)
  claim every other: Int {
    other == block
      or @layout.tile(other) == was.tile(other)
      or (was.state(other) is :merged and not @layout.has(other))
  }

  proof @view().has_block(block)
  proof @view().has_block(stop)
  if stop == @end or not blocks.is_merged(@region, stop) { return stop }
  size = @remove_free(stop)
  @join(block, stop)
  stop + size
}
