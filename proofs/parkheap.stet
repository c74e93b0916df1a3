// Leads from an arena's words to the bytes and blocks that a caller sees.
part of parkheap

// The arena is sound, and no call is under way.
spec fn Arena.is_at_rest(self) -> Bool {
  @first == @layout.first and @end == @layout.end and rests(@view())
}

spec fn rests(view: View) -> Bool {
  opaque
  view.is_sound_but(no_block) and view.layout.is_settled()
}

proof fn Arena.opens(self) {
  require @is_at_rest()
  claim @is_sound() and @layout.is_settled() and @view().has_tables() and @layout.is_sound(@region)
}

proof fn Arena.closes(self) {
  require @is_sound(), @layout.is_settled()
  claim @is_at_rest()
}

spec fn lends(view: View, address: Int, size: Int) -> Bool {
  opaque
  rests(view) and view.layout.state(address) == :live(size)
}

// `bytes` can't cite a lemma for what its caller does, so the prover applies this one by itself.
proof fn callers_write_does_no_harm(before: View, after: View, address: Int, size: Int) {
  about lends(before, address, size), rests(after)

  require lends(before, address, size), identical(after, View { ..before, region: after.region })
  require after.region.size == before.region.size
  require every i in 0..before.region.size {
    address <= i < address + size or after.region[i] == before.region[i]
  }

  claim rests(after)

  before.has_block(address)
  before.survives_callers_write(after.region, address, size)
}

proof fn View.survives_callers_write(self, after: [u8], address: Int, size: Int) {
  require @is_sound_but(no_block), @layout.state(address) == :live(size), after.size == @region.size
  require blocks.differs_only_in(@region, after, address, address + size)
  claim @layout.is_sound(after) and @has_valid_parts(after, :holder) and @flags_agree(after)

  @has_block(address)
  prove every block: Int {
    every at: Int {
      if @layout.has(block)
          and block != address
          and block - 8 <= at <= block + @layout.size(block) - 16 {
        word_at(after, at) == word_at(@region, at)
      }
    }
  }

  blocks.start_map_survives(@region, after, @unmerged.slot)
  @parked.survives(@region, after)
  @lists.survives(@region, after)
  @trie.survives(@region, after)
  @misfits.survives(@region, after)
  @unmerged.survives(@region, after)
}

proof fn ParkHeap.keeps_other_blocks(self, before: ParkHeap, changed: Int) {
  spec (now, was) = (@arena.layout, before.arena.layout)

  require @arena.region.size == before.arena.region.size
  require every block: Int {
    if block != changed and (now.is_live(block) or was.is_live(block)) {
      now.tile(block) == was.tile(block)
    }
  }

  require every block: Int {
    every at: Int {
      if block != changed and was.is_live(block) and block <= at <= block + was.size(block) - 16 {
        word_at(@arena.region, at) == word_at(before.arena.region, at)
      }
    }
  }

  claim every other: Int { other == changed or @keeps_block(before, other) } by {
    if other != changed and was.is_live(other) {
      before.arena.opens()
      same_bytes(before.arena.region, @arena.region, other, was.size(other), was.asked(other))
    }
  }

  claim not @is_live(no_block) and not before.is_live(no_block) by { @arena.opens() }

  claim if @is_live(changed) { @contents(changed).size == now.asked(changed) }
}

// Only the blocks have changed, and no statistic.
spec fn ParkHeap.has_same_counts(self, before: ParkHeap) -> Bool {
  identical(self, ParkHeap { ..before, arena: @arena, usage: @usage, newest: @newest })
}

spec fn ParkHeap.has_given(
  self,
  before: ParkHeap,
  address: Int,
  size: Int,
  alignment: Int,
) -> Bool {
  not before.is_live(address)
    and @is_live(address)
    and @contents(address).size == size
    and address % alignment == 0
    and address % 16 == 0
    and before.has_room_for(size, alignment)
    and every other: Int { other == address or @keeps_block(before, other) }
}

spec fn ParkHeap.has_refused(self, before: ParkHeap, size: Int, alignment: Int) -> Bool {
  @arena.layout.is_all_merged()
    and before.arena.layout.has_no_room_for(size_with_header(size), alignment)
    and every other: Int { @keeps_block(before, other) }
}

// An allocation that reused no parked block has been given this address, or else refused.
spec fn ParkHeap.has_searched(
  self,
  before: ParkHeap,
  given: Int?,
  size: Int,
  alignment: Int,
) -> Bool {
  (was, needed) = (before.arena.layout, size_with_header(size))
  if alignment <= 0 { return false }
  (@reuses, @refusals) == (before.reuses, before.refusals + Int(given is none))
    and (if given is some(address) {
      @has_given(before, address, size, alignment)
    } else {
      @has_refused(before, size, alignment)
    })
    and if was.has_fit(needed, alignment) {
      given is some(address)
        and @has_cut_best_fit(before, address, size, alignment)
        and @keeps_parked_order(before)
        and identical(@merges, before.merges)
    } else {
      @has_recorded_merge(before, size, alignment, given is not none, resized: none)
        and @arena.layout.is_all_merged()
        and if given is some(address) { was.is_in_best_stretch(address, needed, alignment) }
    }
}

proof fn ParkHeap.cutting_gives_a_block(
  self,
  before: ParkHeap,
  block: Int,
  address: Int,
  size: Int,
  alignment: Int,
) {
  spec was = before.arena.layout

  require @arena.follows(before.arena), was.is_free(block), alignment > 0
  require @arena.layout.is_cut_from(was, block, address, size),
    address == block + gap_to(block, alignment)

  claim @has_given(before, address, size, alignment)

  before.arena.view().has_block(block)
  @arena.view().has_block(address)
  prove not was.is_live(address)
  prove was.is_unused(address, address + size_with_header(size))
  @keeps_other_blocks(before, address)
}

// A search or a merge that came before the cut changes nothing that a caller sees. `found` is the
// heap between the two.
proof fn ParkHeap.giving_follows(
  self,
  before: ParkHeap,
  found: ParkHeap,
  address: Int,
  size: Int,
  alignment: Int,
) {
  require found.arena.is_rearranged(before.arena), @has_given(found, address, size, alignment)
  claim @has_given(before, address, size, alignment)

  found.keeps_other_blocks(before, no_block)
  before.arena.layout.has_same_stretches(found.arena.layout, size_with_header(size), alignment)
}
