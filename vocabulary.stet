// The terms that parkheap.stet's claims are written in. None of this is compiled.
part of parkheap

// The largest small request, whose block is 496 bytes with its header. Claims don't use
// `max_small_request`, so that a change to that breaks a proof.
const small_limit = 488

// Terms and lemmas for a caller's own claims

// Whether `allocate` or `resize` has returned this address, and its block is still there.
pub spec fn ParkHeap.is_live(self, address: Int) -> Bool { @arena.layout.is_live(address) }

// What `bytes` returns.
pub spec fn ParkHeap.contents(self, address: Int) -> [u8] {
  stop = address + @arena.layout.asked(address)
  if 0 <= address <= stop <= @arena.region.size { @arena.region[address..stop] } else { [] }
}

// Whether a block of this size could be put at an aligned address, with no live block in its way.
pub spec fn ParkHeap.has_room_for(self, size: Int, alignment: Int) -> Bool {
  alignment > 0 and not @arena.layout.has_no_room_for(size_with_header(size), alignment)
}

// The blocks that are parked for a request of this size, in the order that they were parked.
pub spec fn ParkHeap.parked_for(self, size: Int) -> [Int] {
  @arena.parked.stacks.stack(size_with_header(size) / 16)
}

// Whether a block is live now exactly if it was before, and then has the same bytes.
pub spec fn ParkHeap.keeps_block(self, before: ParkHeap, address: Int) -> Bool {
  @is_live(address) == before.is_live(address)
    and if @is_live(address) { @contents(address) == before.contents(address) }
}

// A live block is inside the region, and overlaps no other.
pub proof fn ParkHeap.live_blocks_are_apart(self, address: Int, other: Int) {
  require @is_live(address)
  claim 0 < address and address % 16 == 0 and address + @contents(address).size <= @usage.region
  claim @contents(address).size == @arena.layout.asked(address)
  claim if @is_live(other) and address < other { address + @contents(address).size < other }

  @arena.view().has_block(address)
}

// Every parked block is there for the requests of its size.
pub proof fn ParkHeap.parked_blocks_are_listed(self, block: Int, size: Size) {
  require @arena.layout.tile(block) == Tile { size: size_with_header(size), state: :parked }
  claim @parked_for(size).has(block)

  unfold @arena.view().is_sound_but(no_block)
}

// Requests

// Whether the request is small, and the top parked block of its size has the alignment.
spec fn ParkHeap.can_reuse(self, size: Int, alignment: Int) -> Bool {
  size <= small_limit
    and alignment > 0
    and @parked_for(size).last() is some(last)
    and last % alignment == 0
}

spec fn ParkHeap.has_cut_best_fit(
  self,
  before: ParkHeap,
  address: Int,
  size: Int,
  alignment: Int,
) -> Bool {
  any block: Int {
    before.arena.layout.is_best_fit(block, size_with_header(size), alignment)
      and address == block + gap_to(block, alignment)
      and @arena.layout.is_cut_from(before.arena.layout, block, address, size)
  }
}

spec fn ParkHeap.keeps_parked_order(self, before: ParkHeap) -> Bool {
  every size in 0..=small_limit {
    parked.begins_with(@parked_for(size), before.parked_for(size))
  }
}

// A merge is recorded exactly if there was anything to merge.
spec fn ParkHeap.has_recorded_merge(
  self,
  before: ParkHeap,
  size: Int,
  alignment: Int,
  was_served: Bool,
  resized: Int?,
) -> Bool {
  own_bytes = if resized is some(block) { before.arena.layout.size(block) } else { 0 }
  if before.arena.layout.is_all_merged() { return identical(@merges, before.merges) }
  @merges.last() is some(merge)
    and @merges.adds(before.merges, merge)
    and before.is_merge_for(merge, size, alignment, own_bytes)
    and (merge.request, merge.was_served, merge.is_resize)
      == (@reuses + @searches, was_served, resized is not none)
}

// Whether a record says what this heap had parked, and why it had no block for a request.
spec fn ParkHeap.is_merge_for(
  self,
  merge: Merge,
  size: Int,
  alignment: Int,
  own_bytes: Int,
) -> Bool {
  (merge.size, merge.alignment, merge.reason) == (size, alignment, @reason_for(size, own_bytes))
    and merge.parked_bytes == @usage.parked
    and merge.parked_blocks == @arena.layout.totals().parked_blocks
}

spec fn ParkHeap.reason_for(self, size: Int, own_bytes: Int) -> MergeReason {
  needed = size_with_header(size)
  if needed > @usage.parked + @usage.free + own_bytes { return :exhausted }
  if @arena.layout.has_fit(needed, 16) { :misaligned } else { :fragmented }
}

// Resizes

spec fn ParkHeap.has_stayed(self, before: ParkHeap, address: Int, size: Int) -> Bool {
  @arena.layout.is_resized_from(before.arena.layout, address, size)
    and @keeps_parked_order_outside(before, address, address + size_with_header(size))
    and identical(@merges, before.merges)
}

// Like `keeps_parked_order`, but the blocks that were parked in `low..high` may have gone.
spec fn ParkHeap.keeps_parked_order_outside(self, before: ParkHeap, low: Int, high: Int) -> Bool {
  every size in 0..=small_limit {
    parked.begins_with(@parked_for(size), parked.outside(before.parked_for(size), low, high))
  }
}

// A block that was live is now as `free` leaves it.
spec fn ParkHeap.has_freed(self, before: ParkHeap, address: Int) -> Bool {
  asked = before.arena.layout.asked(address)
  @arena.layout.tile(address)
      == layout.remainder(before.arena.layout.size(address), is_unmerged: true)
    and (asked > small_limit or @parked_for(asked).last() == address)
}

spec fn ParkHeap.has_moved_to_parked(
  self,
  before: ParkHeap,
  address: Int,
  target: Int,
  size: Int,
) -> Bool {
  before.parked_for(size).last() == target
    and @has_freed(before, address)
    and (every other: Int {
      other == address
        or other == target
        or @arena.layout.tile(other) == before.arena.layout.tile(other)
    })
    and identical(@merges, before.merges)
}

spec fn ParkHeap.has_moved_to_best_fit(
  self,
  before: ParkHeap,
  address: Int,
  target: Int,
  size: Int,
  alignment: Int,
) -> Bool {
  was = before.arena.layout
  (any block: Int {
    was.is_best_fit(block, size_with_header(size), alignment)
      and target == block + gap_to(block, alignment)
      and @arena.layout.with_state(address, was.state(address))
        .is_cut_from(was, block, target, size)
  })
    and @has_freed(before, address)
    and identical(@merges, before.merges)
}

// It slides only if no stretch between the live blocks holds it.
spec fn ParkHeap.has_resized_once_merged(
  self,
  before: ParkHeap,
  address: Int,
  target: Int,
  size: Int,
  alignment: Int,
) -> Bool {
  (was, needed) = (before.arena.layout, size_with_header(size))
  if alignment <= 0 { return false }
  (was.is_in_best_stretch(target, needed, alignment) and @has_freed(before, address))
    or (was.has_no_room_for(needed, alignment)
      and was.slides_to(address, target, alignment)
      and @arena.layout.is_all_merged())
}

// Listing

spec fn ParkHeap.shows(self, block: Block) -> Bool {
  block.size == @arena.layout.size(block.address) and match block.state {
    :live => @is_live(block.address)
    :parked => @arena.layout.state(block.address) is :parked
    :free => @arena.layout.is_free(block.address)
  }
}
