// What it means for an arena to be right, and why a write to one of its parts can't harm the rest.
part of parkheap

// All of an arena that the rules are about.
spec data View {
  region: List<u8>,
  layout: Layout,
  parked: Parked,
  lists: SizeLists,
  trie: Trie,
  misfits: Misfits,
  unmerged: Unmerged,
}

// Which part of an arena makes a write.
spec type Writer = holder | parked | lists | trie | misfits | unmerged

spec fn Arena.view(self) -> View {
  View {
    region: @region,
    layout: @layout,
    parked: @parked,
    lists: @lists,
    trie: @trie,
    misfits: @misfits,
    unmerged: @unmerged,
  }
}

spec fn Arena.is_sound(self) -> Bool {
  @first == @layout.first and @end == @layout.end and @view().is_sound_but(no_block)
}

// One block may be on its way into or out of the list of unmerged blocks.
spec fn View.is_sound_but(self, moving: Int) -> Bool {
  opaque
  @layout.is_sound(@region) and @parts_agree(moving)
}

// The tables, the lists and the tries are valid, and agree with the layout.
spec fn View.parts_agree(self, moving: Int) -> Bool {
  @has_tables()
    and @has_valid_parts(@region, :holder)
    and @parked_agree()
    and @lists_agree()
    and @trie_agrees()
    and @misfits_agree()
    and @unmerged_agree(moving)
    and @flags_agree(@region)
}

spec fn View.has_tables(self) -> Bool {
  128 * @unmerged.slot >= @region.size
    and @unmerged.slot % 8 == 0
    and @trie.shape.table == @unmerged.slot + 8
    and @misfits.shape.table == @trie.shape.table_end()
    and @misfits.shape.table_end() + 8 <= @layout.first
    and @trie.shape.max_size == @region.size
    and @misfits.shape.max_size == @region.size
    and @region.size <= region_bound
    and (@layout.end == @layout.first or @layout.end - 8 <= @region.size)
}

// Every part but the writer is valid in this region.
spec fn View.has_valid_parts(self, region: [u8], writer: Writer) -> Bool {
  (writer is :parked or @parked.is_valid(region))
    and (writer is :lists or @lists.is_valid(region))
    and (writer is :trie or @trie.is_valid(region))
    and (writer is :misfits or @misfits.is_valid(region))
    and (writer is :unmerged or @unmerged.is_valid(region))
}

// Each part has exactly the blocks that belong in it.

spec fn View.parked_agree(self) -> Bool {
  every block: Int {
    @parked.stacks.has(block) == (@layout.state(block) is :parked)
      and if @parked.stacks.has(block) {
        @parked.stacks.index_of(block) == @layout.size(block) / 16
      }
  }
}

spec fn View.lists_agree(self) -> Bool {
  every block: Int {
    @lists.members.has(block) == (@is_ordinary(block) and 32 <= @layout.size(block) < @lists.limit)
      and if @lists.members.has(block) {
        @lists.members[block].list
          == size_lists.list_of(block, @layout.size(block), @layout.state(block) is :unmerged)
      }
  }
}

spec fn View.trie_agrees(self) -> Bool {
  every block: Int {
    @trie.shape.has(block) == (@is_ordinary(block) and @layout.size(block) >= @lists.limit)
      and if @trie.shape.has(block) { @trie.shape.size(block) == @layout.size(block) }
  }
}

spec fn View.misfits_agree(self) -> Bool {
  every block: Int {
    if @misfits.shape.has(block) {
      @layout.is_free(block)
        and @misfits.shape.size(block) == @layout.size(block)
        and @layout.size(block) >= 32
    }
  }
}

spec fn View.unmerged_agree(self, moving: Int) -> Bool {
  (every block: Int {
    block == moving
      or @unmerged.has(block) == (@layout.state(block) is :unmerged and @is_in_a_trie(block))
  })
    and if @unmerged.has(moving) {
      @layout.state(moving) is :unmerged | :held and @layout.size(moving) >= 512
    }
}

spec fn View.flags_agree(self, region: [u8]) -> Bool {
  every block: Int {
    if @layout.is_free(block) { says_misfit(region, block) == @misfits.shape.has(block) }
  }
}

spec fn View.is_ordinary(self, block: Int) -> Bool {
  @layout.is_free(block) and not @misfits.shape.has(block)
}

spec fn View.is_in_a_trie(self, block: Int) -> Bool {
  @misfits.shape.has(block) or @layout.size(block) >= @lists.limit
}

// Changes

// The words of these live blocks are the same in both regions.
spec fn keeps_words(layout: Layout, before: [u8], after: [u8]) -> Bool {
  every block: Int {
    every at: Int {
      if layout.is_live(block) and block <= at <= block + layout.size(block) - 16 {
        word_at(after, at) == word_at(before, at)
      }
    }
  }
}

// The arena is still sound, and the blocks that were live have their bytes.
spec fn Arena.follows(self, before: Arena) -> Bool {
  @is_sound()
    and @region.size == before.region.size
    and @lists.limit == before.lists.limit
    and keeps_words(before.layout, before.region, @region)
}

spec fn Arena.changes_state(self, before: Arena, block: Int, state: State) -> Bool {
  @follows(before) and identical(@layout, before.layout.with_state(block, state))
}

spec fn Arena.changes_only_tables(self, before: Arena) -> Bool {
  blocks.differs_only_in(before.region, @region, 0, @first - 8)
}

spec fn Arena.holds(self, block: Int, size: Int) -> Bool {
  @layout.state(block) is :held and @layout.size(block) == size
}

spec fn free_state(is_unmerged: Bool) -> State {
  if is_unmerged { :unmerged } else { :merged }
}

// A held block has the header, the footer and the neighbors that it needs in order to be free.
spec fn Arena.is_ready(self, block: Int, size: Int, is_unmerged: Bool) -> Bool {
  @holds(block, size)
    and @layout.describes(@region, block, Tile { size, state: free_state(is_unmerged) })
    and (is_unmerged or @layout.has_no_merged_neighbor(block))
}

spec fn same_header(before: [u8], after: [u8], block: Int) -> Bool {
  word_at(after, block - 8) == word_at(before, block - 8)
}

spec fn same_unmerged_item(before: [u8], after: [u8], block: Int) -> Bool {
  (next, back) = (block + unmerged.next_link, block + unmerged.back_link)
  word_at(after, next) == word_at(before, next) and word_at(after, back) == word_at(before, back)
}

spec fn Arena.has_same_free_lists(self, before: Arena) -> Bool {
  identical((@lists, @trie, @misfits), (before.lists, before.trie, before.misfits))
}

// Writes

spec fn View.owns(self, writer: Writer, at: Int) -> Bool {
  match writer {
    :holder => false
    :parked => @parked.owns(at)
    :lists => @lists.owns(at)
    :trie => @trie.shape.owns(at)
    :misfits => @misfits.shape.owns(at)
    :unmerged => @unmerged.owns(at)
  }
}

// Whether a part may write this word because it's in its table.
spec fn View.is_table_word(self, writer: Writer, at: Int) -> Bool {
  (writer is :trie and touches(at, @trie.shape.table, @trie.shape.table_end()))
    or (writer is :misfits and touches(at, @misfits.shape.table, @misfits.shape.table_end()))
    or (writer is :unmerged and touches(at, @unmerged.slot, @unmerged.slot + 8))
}

// Whether a part may write this word because it's one of this block's links.
spec fn View.is_link_word(self, writer: Writer, block: Int, at: Int) -> Bool {
  (writer is :parked and @parked.stacks.has(block) and touches(at, block - 8, block + 8))
    or (writer is :lists and @lists.members.has(block) and touches(at, block, block + 16))
    or (writer is :trie and @trie.shape.has(block) and touches(at, block, block + trie.links_stop))
    or (writer is :misfits
      and @misfits.shape.has(block)
      and misfits.uses_word(block, @layout.size(block), at))
    or (writer is :unmerged
      and @unmerged.has(block)
      and touches(at, block + unmerged.next_link, block + unmerged.item_stop))
}

// Whether the writer changed only its own words, and `low..high` of a held block. The parked lists
// share their blocks' headers, so they also have to leave the sizes there.
spec fn View.allows(self, after: [u8], writer: Writer, held: Int, low: Int, high: Int) -> Bool {
  after.size == @region.size
    and (held == no_block or @layout.has(held))
    and (writer is not :parked or every block: Int {
      if @layout.state(block) is :parked { blocks.is_parked_at(after, block, @layout.size(block)) }
    })
    and (low == high
      or (@layout.state(held) is :held
        and held - 8 <= low < high <= held + @layout.size(held) - 8
        and (same_unmerged_item(@region, after, held) or not @unmerged.has(held))))
    and every at: Int {
      word_at(after, at) == word_at(@region, at)
        or @owns(writer, at)
        or (low < high and touches(at, low, high))
    }
}

proof fn View.tables_survive(self, after: [u8], writer: Writer, held: Int, low: Int, high: Int) {
  require @is_sound_but(held), @allows(after, writer, held, low, high)
  claim every at: Int {
    if at <= @layout.first - 16 and not @is_table_word(writer, at) {
      word_at(after, at) == word_at(@region, at)
    }
  }

  prove every at: Int {
    if at <= @layout.first - 16 and not @is_table_word(writer, at) { not @owns(writer, at) }
  }
}

// Whether a word of a block is as it was, unless it's one of the writer's links.
spec fn View.changes_only_links(self, after: [u8], writer: Writer, block: Int, at: Int) -> Bool {
  word_at(after, at) == word_at(@region, at) or @is_link_word(writer, block, at)
}

proof fn View.word_survives(
  self,
  after: [u8],
  writer: Writer,
  held: Int,
  low: Int,
  high: Int,
  block: Int,
  at: Int,
) {
  require @is_sound_but(held), @allows(after, writer, held, low, high)
  require @layout.has(block), block - 8 <= at <= block + @layout.size(block) - 16
  claim @changes_only_links(after, writer, block, at)
    or (block == held and low < high and touches(at, low, high))

  prove if @owns(writer, at) { @is_link_word(writer, block, at) }
}

// A write by one part leaves the layout, the live blocks and all the other parts as they were.
proof fn View.survives(self, after: [u8], writer: Writer, held: Int, low: Int, high: Int) {
  require @is_sound_but(held), @allows(after, writer, held, low, high), @layout.first < @layout.end
  claim @layout.is_sound(after) and @has_valid_parts(after, writer)
  claim @layout.keeps_marks(@region, after)
    and @flags_agree(after)
    and keeps_words(@layout, @region, after)
  claim if @layout.has(held) and writer is not :parked and (low == high or low >= held) {
    same_header(@region, after, held)
  }

  claim if @layout.has(held)
      and (low == high or high <= held + @layout.size(held) - 16)
      and not @unmerged.has(held)
      and @layout.state(held) is :held {
    word_at(after, held + @layout.size(held) - 16)
      == word_at(@region, held + @layout.size(held) - 16)
  }

  @tables_survive(after, writer, held, low, high)
  prove every block: Int {
    every at: Int {
      if @layout.has(block) and block - 8 <= at <= block + @layout.size(block) - 16 {
        @changes_only_links(after, writer, block, at)
          or (block == held and low < high and touches(at, low, high))
      }
    }
  } by {
    if @layout.has(block) and block - 8 <= at <= block + @layout.size(block) - 16 {
      @word_survives(after, writer, held, low, high, block, at)
    }
  }

  blocks.start_map_survives(@region, after, @unmerged.slot)
  @layout.survives(@region, after)
  if writer is not :parked { @parked.survives(@region, after) }
  if writer is not :lists { @lists.survives(@region, after) }
  if writer is not :trie { @trie.survives(@region, after) }
  if writer is not :misfits { @misfits.survives(@region, after) }
  if writer is not :unmerged { @unmerged.survives(@region, after) }
}

// So does a change to the start map, apart from what that says.
proof fn View.survives_start_change(self, after: [u8], block: Int, is_set: Bool) {
  require @is_sound_but(no_block), after.size == @region.size, 0 <= block < @region.size
  require blocks.changes_start(@region, after, block, is_set)
  claim @has_valid_parts(after, :holder)
    and @layout.keeps_marks(@region, after)
    and @flags_agree(after)
  claim keeps_words(@layout, @region, after)

  prove every at: Int {
    at < @unmerged.slot or word_at(after, at) == word_at(@region, at)
  }

  @parked.survives(@region, after)
  @lists.survives(@region, after)
  @trie.survives(@region, after)
  @misfits.survives(@region, after)
  @unmerged.survives(@region, after)
}

// What callers of an opaque `is_sound_but` usually need.
proof fn View.has_block(self, block: Int) {
  require @is_sound_but(no_block), Int.min_value() <= block <= Int.max_value()
  claim @has_tables() and @layout.is_sound(@region) and @has_valid_parts(@region, :holder)
  claim starts_at(@region, block) == @layout.has(block)
    and @layout.describes(@region, block, @layout.tile(block))
  claim if @layout.has(block) { @layout.is_placed(block) and @layout.is_followed(block) }
  claim if @layout.state(block) is :merged { @layout.has_no_merged_neighbor(block) }
  claim if @layout.is_free(block) { says_misfit(@region, block) == @misfits.shape.has(block) }
  claim if @layout.has(block) { @is_sound_but(block) }

  @layout.has_block(@region, block)
}

// Searches

spec fn is_request(block_size: Int, alignment: Int) -> Bool {
  32 <= block_size <= size_bound and block_size % 16 == 0 and room_notes.is_alignment(alignment)
}

// A search may move free blocks between lists, but nothing else.
spec fn Arena.has_same_blocks(self, before: Arena) -> Bool {
  @follows(before) and identical(@layout, before.layout)
}

spec fn Arena.lists_a_fit(self, block: Int, needed: Int, alignment: Int) -> Bool {
  @lists.members.has(block) and @layout.can_hold(block, needed, alignment)
}

spec fn Arena.lists_no_fit_before(self, list: Int, needed: Int, alignment: Int) -> Bool {
  every block: Int {
    if @lists_a_fit(block, needed, alignment) { @lists.members[block].list >= list }
  }
}

spec fn Arena.is_best_ordinary(self, block: Int, needed: Int, alignment: Int) -> Bool {
  (block == no_block or @layout.can_hold(block, needed, alignment)) and every other: Int {
    if @layout.can_hold(other, needed, alignment) and not @misfits.shape.has(other) {
      block != no_block and @layout.size(block) <= @layout.size(other)
    }
  }
}

spec fn Arena.is_counted_by(self, counts: Usage) -> Bool {
  totals = @layout.totals()
  counts.region == @region.size
    and counts.live == totals.live
    and counts.parked == totals.parked
    and counts.free == totals.free
    and counts.bookkeeping == @region.size - (@end - @first) + totals.overhead
}

proof fn View.lists_every_free_block(self) {
  require @is_sound_but(no_block)
  claim @has_valid_parts(@region, :holder)
    and @lists.has_valid_bits()
    and @misfits.has_every_width()
  claim @lists_agree() and @trie_agrees() and @misfits_agree()
  claim every block: Int {
    if @layout.has(block) { @layout.is_placed(block) and block <= size_bound }
  }

  claim every list in 0..list_count {
    @lists.head_of(list) == no_block or size_lists.is_in(@lists.members, @lists.head_of(list), list)
  }

  claim every block: Int {
    if @lists.members.has(block) {
      list = @lists.members[block].list
      0 <= list < list_count
        and @lists.head_of(list) != no_block
        and size_lists.leads_to(@lists.members, @lists.head_of(list), block)
    }
  }

  @misfits.widths_are_occupied(@region)
}

proof fn View.depends_only_on_tiles(self, other: Layout) {
  spec now = View { ..self, layout: other }

  require @is_sound_but(no_block), other.first == @layout.first, other.end == @layout.end
  require every block: Int { other.tile(block) == @layout.tile(block) }

  claim now.is_sound_but(no_block)
}

// Merges

// Only unused blocks have changed, and they have as many bytes as before.
spec fn Arena.is_rearranged(self, before: Arena) -> Bool {
  (now, was) = (@layout.totals(), before.layout.totals())
  @follows(before)
    and @layout.has_same_live_blocks(before.layout)
    and now.live == was.live
    and now.overhead == was.overhead
    and now.parked + now.free == was.parked + was.free
}

spec fn Arena.lists_no_unmerged_before(self, list: Int) -> Bool {
  every block: Int {
    if @lists.members.has(block) and @layout.state(block) is :unmerged {
      @lists.members[block].list >= list
    }
  }
}

proof fn View.lists_every_parked_block(self) {
  require @is_sound_but(no_block)
  claim every block: Int {
    if @layout.state(block) is :parked {
      0 <= @layout.size(block) / 16 < 32 and @parked.head_of(@layout.size(block) / 16) != no_block
    }
  }

  claim every index in 0..32 {
    @parked.head_of(index) == (@parked.stacks.stack(index).last() else no_block)
  }

  claim every index in 0..32 {
    @parked.head_of(index) == no_block or @layout.state(@parked.head_of(index)) is :parked
  }

  @parked.heads_are_tops(@region)
}

proof fn View.parked_blocks_are_not_zero(self, index: Int) {
  require @is_sound_but(no_block), 0 <= index < 32
  claim if @parked.stacks.stack(index).last() is some(last) { last != no_block }
}

proof fn View.lists_every_unmerged_block(self) {
  require @is_sound_but(no_block)
  claim @lists.has_valid_bits() and @unmerged.is_valid(@region)
  claim every list in 0..list_count {
    if is_unmerged_list(list) and @lists.head_of(list) != no_block {
      @layout.state(@lists.head_of(list)) is :unmerged
    }
  }

  claim every block: Int {
    @unmerged.has(block) == (@layout.state(block) is :unmerged and @is_in_a_trie(block))
  }

  claim every block: Int {
    if @layout.state(block) is :unmerged and not @is_in_a_trie(block) { @lists.members.has(block) }
  }

  claim every block: Int {
    if @layout.state(block) is :unmerged and @lists.members.has(block) {
      list = @lists.members[block].list
      0 <= list < list_count and is_unmerged_list(list) and @lists.head_of(list) != no_block
    }
  }

  unfold @is_sound_but(no_block)
  @lists.heads_lead_to_members(@region)
}

// Whatever a caller has written where a footer would be, the test of it gives the right answer.
proof fn View.footer_finds_merged_block(self, block: Size) {
  require @is_sound_but(no_block), @layout.has(block), not @layout.has_any(:held)

  spec footer = word_at(@region, block - 16)
  claim if blocks.follows_footer(@region, block) {
    @layout.tile(block - footer) == Tile { size: footer, state: :merged }
  } else {
    not @layout.has_merged_before(block)
  }

  claim @layout.is_placed(block)

  if 0 < footer < block { @has_block(block - footer) }
}
