// The steps that give a live block a new size.
part of parkheap

// Resizes a block where it is, if it can.
fn ParkHeap.stay(edit self, address: Int, size: Int, alignment: Int) -> Int? {
  if padding(address, alignment) != 0 { return none }
  if not holds_request(@arena.reach_of_live(address) - address, size) { return none }
  @arena.resize_in_place(edit @usage, address, size)

  // The block that was newest may have been freed, and now be a part of this one.
  @newest = address
  address
}

fn ParkHeap.resize_by_request(edit self, address: Int, size: Int, alignment: Int) -> Int {
  if @reuse(size, alignment) is some(block) {
    @move_to(address, block)
    return block
  }

  @searches += 1
  if @move_to_free_block(address, size, alignment) is some(moved) { return moved }
  last_resort = if @has_unmerged() {
    @merge_and_resize(address, size, alignment)
  } else {
    @slide(address, size, alignment)
  }

  if last_resort is some(resized) { return resized }
  @refusals += 1
  fail NoRoom { size, alignment }
}

// A merge leaves nothing parked, so there's no block to reuse after it.
fn ParkHeap.merge_and_resize(edit self, address: Int, size: Int, alignment: Int) -> Int? {
  merge = @merge_for(size, alignment, own_bytes: @arena.stop_of_live(address) - address)
  resized = @stay(address, size, alignment)
    else @move_to_free_block(address, size, alignment)
    else @slide(address, size, alignment)
  @merges.record(Merge { ..merge, was_served: resized is not none, is_resize: true })
  resized
}

fn ParkHeap.move_to_free_block(edit self, address: Int, size: Int, alignment: Int) -> Int? {
  block = try @find(size, alignment)
  moved = @arena.cut(edit @usage, block, size, alignment)
  @newest = moved
  @move_to(address, moved)
  moved
}

// Copies as much of one live block as fits into another, and frees the first.
fn ParkHeap.move_to(edit self, address: Int, target: Int) {
  @arena.region.copy_items(address, target, min(@size_of(address), @size_of(target)))
  @free(address)
}

// Moves a block to the lowest aligned address in the stretch of it and its free neighbors, if it
// fits there. Everything has to have been merged.
fn ParkHeap.slide(edit self, address: Int, size: Int, alignment: Int) -> Int? {
  start = blocks.merged_block_before(@arena.region, address) else address
  target = start + padding(start, alignment)
  if not holds_request(@arena.reach_of_live(address) - target, size) { return none }
  @arena.slide(edit @usage, address, start, target, size)
  @newest = target
  target
}

// Where the block after a live one starts, or the end of the heap.
inline fn Arena.stop_of_live(self, block: Int) -> Int {
  block + block_size_for(header_size(@region, block))
}

// The same, but past the next block if that's free.
inline fn Arena.reach_of_live(self, block: Int) -> Int {
  next = @stop_of_live(block)
  is_free = next < @end and has_flag(@region, next, free_flag)
  if is_free { next + header_size(@region, next) } else { next }
}

// The first test keeps a huge size from overflowing in the second.
inline fn holds_request(room: Int, size: Int) -> Bool {
  size <= room and block_size_for(size) <= room
}

// Cuts a block anew from itself, and from the free one after it if it grows.
inline fn Arena.resize_in_place(edit self, edit counts: Usage, block: Int, size: Int) {
  next = @stop_of_live(block)
  is_growing = block + block_size_for(size) > next
  stop = if is_growing { @reach_of_live(block) } else { next }

  // A spare tail is unmerged, as if it were freed.
  is_unmerged = not is_growing or has_flag(@region, next, unmerged_flag)
  @hold_live(edit counts, block, stop)
  @cut_front(edit counts, block, size, stop, is_unmerged)
}

// The neighbors' links are read before the copy, and the new headers and links are written after
// it, since any of them may be where the block's bytes are or will be.
inline fn Arena.slide(
  edit self,
  edit counts: Usage,
  block: Int,
  start: Int,
  target: Int,
  size: Int,
) {
  kept_bytes = min(header_size(@region, block), size)
  stop = @reach_of_live(block)
  if start < block { _ = @remove_free(start) }
  @hold_live(edit counts, block, stop)
  if start < block { @join(start, block) }
  @region.copy_items(block, target, kept_bytes)
  if start < target { @split(start, target) }
  @cut_front(edit counts, target, size, stop, is_unmerged: false)
  if start < target { @add_merged(start, target - start) }
}

// Makes one held block of a live one and any free one between it and `stop`. The live one's bytes
// stay as they are.
inline fn Arena.hold_live(edit self, edit counts: Usage, block: Int, stop: Int) {
  size = header_size(@region, block)
  next = @stop_of_live(block)
  if next < stop { _ = @remove_free(next) }
  @relabel(block, proof_only(:held))
  counts.move(next - block, :live(size), :free)
  if next < stop { @join(block, next) }
}
