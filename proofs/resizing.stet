// What it means for a resize to keep a block's bytes, and to leave the other blocks alone.
part of parkheap

// The arena is sound, and one live block has become another that begins with the same bytes.
spec fn Arena.has_resized(self, before: Arena, block: Int, target: Int, size: Int) -> Bool {
  (now, was) = (@layout, before.layout)
  kept = min(was.asked(block), size)
  @is_sound()
    and now.is_settled()
    and @region.size == before.region.size
    and now.state(target) == :live(size)
    and (target == block or (not now.is_live(block) and not was.is_live(target)))
    and now.without(target).has_same_live_blocks(was.without(block))
    and keeps_words(was.without(block), before.region, @region)
    and bytes_at(@region, target, kept) == bytes_at(before.region, block, kept)
}

// The same, as a caller sees it.
spec fn ParkHeap.has_resized(
  self,
  before: ParkHeap,
  address: Int,
  target: Int,
  size: Int,
  alignment: Int,
) -> Bool {
  kept = min(before.arena.layout.asked(address), size)
  @arena.layout.state(target) == :live(size)
    and alignment > 0
    and target % alignment == 0
    and (target == address or (not @is_live(address) and not before.is_live(target)))
    and (every other: Int {
      other == address or other == target or @keeps_block(before, other)
    })
    and bytes_at(@arena.region, target, kept) == bytes_at(before.arena.region, address, kept)
}

proof fn ParkHeap.contents_begin_with(self, address: Int, count: Int) {
  require @is_live(address), 0 <= count <= @arena.layout.asked(address)
  claim @contents(address).size == @arena.layout.asked(address) and address % 16 == 0
  claim @contents(address)[..count] == bytes_at(@arena.region, address, count)

  @arena.opens()
}

proof fn ParkHeap.resizing_keeps_other_blocks(
  self,
  before: ParkHeap,
  address: Int,
  target: Int,
  size: Int,
) {
  spec was = before.arena.layout

  require @arena.has_resized(before.arena, address, target, size), before.is_live(address)

  claim every other: Int {
    other == address or other == target or @keeps_block(before, other)
  } by {
    before.arena.opens()
    if other != address and other != target {
      prove @arena.layout.without(target).tile(other) == @arena.layout.tile(other)
      prove was.without(address).tile(other) == was.tile(other)
      if was.is_live(other) {
        same_bytes(before.arena.region, @arena.region, other, was.size(other), was.asked(other))
      }
    }
  }
}

spec fn ParkHeap.has_refused_resize(
  self,
  before: ParkHeap,
  address: Int,
  size: Int,
  alignment: Int,
) -> Bool {
  @arena.layout.is_all_merged()
    and alignment > 0
    and before.arena.layout.without(address).has_no_room_for(size_with_header(size), alignment)
    and every other: Int { @keeps_block(before, other) }
}

// One live block has been copied into another, and then freed.
spec fn ParkHeap.has_moved(self, before: ParkHeap, address: Int, target: Int) -> Bool {
  (now, was) = (@arena.layout, before.arena.layout)
  kept = min(was.asked(address), was.asked(target))
  @has_freed(before, address)
    and now.first == was.first
    and now.end == was.end
    and (every other: Int { other == address or now.tile(other) == was.tile(other) })
    and (every other: Int {
      other == address or other == target or @keeps_block(before, other)
    })
    and bytes_at(@arena.region, target, kept) == bytes_at(before.arena.region, address, kept)
}

// `given` is the heap in which both blocks were live.
proof fn ParkHeap.moving_is_resizing(
  self,
  before: ParkHeap,
  given: ParkHeap,
  address: Int,
  target: Int,
  size: Int,
  alignment: Int,
) {
  require before.is_live(address), alignment > 0, given.has_given(before, target, size, alignment)
  require @has_moved(given, address, target)
  claim @has_resized(before, address, target, size, alignment) and @has_freed(before, address)

  before.arena.view().has_block(address)
  given.arena.view().has_block(address)
  given.arena.view().has_block(target)
  given.contents_begin_with(address, 0)
  given.contents_begin_with(target, 0)
  kept = min(before.arena.layout.asked(address), size)
  before.contents_begin_with(address, kept)
  given.contents_begin_with(address, kept)
}

// What's true of a resize that began after a search or a merge is true of the heap before that.
proof fn ParkHeap.merging_changes_no_answer(
  self,
  before: ParkHeap,
  merged: ParkHeap,
  address: Int,
  resized: Int?,
  size: Int,
  alignment: Int,
) {
  spec (now, was, needed) = (merged.arena.layout, before.arena.layout, size_with_header(size))

  require before.is_live(address), size >= 0, alignment > 0, now.has_same_live_blocks(was)
  require every other: Int { merged.keeps_block(before, other) }
  require if resized is some(target) {
    @has_resized(merged, address, target, size, alignment)
      and @has_resized_once_merged(merged, address, target, size, alignment)
  } else {
    @has_refused_resize(merged, address, size, alignment)
  }

  claim if resized is some(target) {
    @has_resized(before, address, target, size, alignment)
      and @has_resized_once_merged(before, address, target, size, alignment)
  } else {
    @has_refused_resize(before, address, size, alignment)
  }

  before.arena.view().has_block(address)
  now.has_same_stretches(was, needed, alignment)
  now.merging_keeps_stretches(was, address, needed, alignment)
}
