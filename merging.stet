// Merges every block that has been freed since the last merge with its unused neighbors.
part of parkheap

const batch_size = 32

fn Arena.has_large_unmerged(self) -> Bool {
  if @has_no_blocks() { return false }
  @lists.first_unmerged_from(0) is not none or @unmerged.first(@region) is not none
}

// Merging mostly waits for memory, so it goes in batches, whose neighbors are all loaded at once.
fn Arena.merge_all(edit self, edit merge: Merge) {
  var batch = [no_block; batch_size]
  loop {
    parked_count = @take_parked(edit batch)
    merge.parked_blocks += parked_count
    count = @take_unmerged(edit batch, parked_count)
    for block in batch[..count] { blocks.prefetch_neighbors(@region, block) }
    for place in 0..count { merge.joins += @merge_around(batch[place]) }
    if count < batch_size { break }
  }
}

// Fills as much of the batch as it can, and returns how much. It takes from the lists in turn, so
// that it doesn't have to wait for one link after another.
fn Arena.take_parked(edit self, edit batch: [Int]) -> Size {
  var occupied = @parked.occupied(), this_round: u64 = 0
  for count in 0..batch.size {
    if occupied == 0 { return count }
    if this_round == 0 { this_round = occupied }
    index = this_round.trailing_zeros()
    this_round &= this_round - 1
    batch[count] = @unpark(index)
    occupied ^= u64(@parked.head(index) == no_block) << index
  }

  batch.size
}

// Goes on filling the batch with large blocks, and returns how much of it is then full.
fn Arena.take_unmerged(edit self, edit batch: [Int], taken: Size) -> Size {
  var count = taken, from = 0
  while count < batch.size and @lists.first_unmerged_from(from) is some(list) {
    batch[count] = @pop_listed(list)
    (count, from) = (count + 1, list)
  }

  while count < batch.size and @unmerged.first(@region) is some(block) {
    @remove_from_trie(block, header_size(@region, block))
    batch[count] = block
    count += 1
  }

  count
}

// Joins a block that's in no list with the merged blocks on both sides, and returns the number of
// joins. Any other unused neighbor joins when its own turn comes, so merged blocks never touch.
fn Arena.merge_around(edit self, block: Int) -> Int {
  var start = block, stop = block + header_size(@region, block), joins = 0
  if blocks.merged_block_before(@region, block) is some(before) {
    _ = @remove_free(before)
    @join(before, block)
    start = before
    joins += 1
  }

  if stop < @end and blocks.is_merged(@region, stop) {
    size = @remove_free(stop)
    @join(start, stop)
    stop += size
    joins += 1
  }

  @add_merged(start, stop - start)
  joins
}
