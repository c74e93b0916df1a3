// The steps that give a live block a new size.
part of parkheap

// Resizes a block where it is, if it can.
fn ParkHeap.stay(edit self, address: Int, size: Int, alignment: Int) -> Int? {
  if padding(address, alignment) != 0 or not @arena.has_room_at(address, size) { return none }
  @arena.resize_in_place(edit @usage, address, size)

  // The block that was newest may have been freed, and now be a part of this one.
  @newest = address
  address
}

fn ParkHeap.resize_by_request(edit self, address: Int, size: Int, alignment: Int) -> Int {
  if @reuse(size, alignment) is some(block) {
    @move_to(address, block)
    return block
  }

  @searches += 1
  if @move_to_free_block(address, size, alignment) is some(moved) { return moved }
  if @has_unmerged() and @merge_and_resize(address, size, alignment) is some(resized) {
    return resized
  }

  @refusals += 1
  fail NoRoom { size, alignment }
}

// A merge leaves nothing parked, so there's no block to reuse after it.
fn ParkHeap.merge_and_resize(edit self, address: Int, size: Int, alignment: Int) -> Int? {
  merge = @merge_for(size, alignment, own_bytes: @arena.stop_of_live(address) - address)
  resized = @stay(address, size, alignment) else @move_to_free_block(address, size, alignment)
  @merges.record(Merge { ..merge, was_served: resized is not none, is_resize: true })
  resized
}

fn ParkHeap.move_to_free_block(edit self, address: Int, size: Int, alignment: Int) -> Int? {
  block = try @find(size, alignment)
  moved = @arena.cut(edit @usage, block, size, alignment)
  @newest = moved
  @move_to(address, moved)
  moved
}

// Copies as much of one live block as fits into another, and frees the first.
fn ParkHeap.move_to(edit self, address: Int, target: Int) {
  @arena.region.copy_items(address, target, min(@size_of(address), @size_of(target)))
  @free(address)
}

inline fn Arena.has_room_at(self, block: Int, size: Int) -> Bool {
  stop = @stop_of_live(block)
  holds_request(stop + @free_size_at(stop) - block, size)
}

// Where the block after a live one starts, or the end of the heap.
inline fn Arena.stop_of_live(self, block: Int) -> Int {
  block + block_size_for(header_size(@region, block))
}

// Returns 0 for a live or parked block, and for the end of the heap.
inline fn Arena.free_size_at(self, block: Int) -> Int {
  if block < @end and has_flag(@region, block, free_flag) { header_size(@region, block) } else { 0 }
}

// The first test keeps a huge size from overflowing in the second.
inline fn holds_request(room: Int, size: Int) -> Bool {
  size <= room and block_size_for(size) <= room
}

// Cuts a block anew from itself, and from the free one after it if it grows.
inline fn Arena.resize_in_place(edit self, edit counts: Usage, block: Int, size: Int) {
  next = @stop_of_live(block)
  is_growing = block + block_size_for(size) > next

  // A spare tail is unmerged, as if it were freed.
  is_unmerged = not is_growing or has_flag(@region, next, unmerged_flag)
  stop = if is_growing { next + @remove_free(next) } else { next }
  @hold_live(edit counts, block)
  if is_growing { @join(block, next) }
  @cut_front(edit counts, block, size, stop, is_unmerged)
}

// The block's bytes stay as they are.
inline fn Arena.hold_live(edit self, edit counts: Usage, block: Int) {
  size = header_size(@region, block)
  @relabel(block, proof_only(:held))
  counts.move(block_size_for(size), :live(size), :free)
}
