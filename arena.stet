// A region and the lists of its unused blocks, and the steps that move one block between states.
//
// A block is *held* from when it leaves one state until it enters the next.
part of parkheap

// The region holds the start map, then the unmerged list's head and the tries' tables, and then
// blocks from `first` to `end`.
//
// Wherever two unused blocks touch, at least one is parked or in a list of unmerged blocks. So a
// merge visits only those, and costs nothing for the rest of the region.
type Arena {
  region: List<u8>,
  first: Int,
  end: Int,
  parked: Parked,

  // A free block is in `lists` if it's below their limit, and else in `trie`, unless it's a misfit.
  lists: SizeLists,
  trie: Trie,
  misfits: Misfits,
  unmerged: Unmerged,

  // How many times a search has passed over a block for its alignment, and left it in its list.
  // This also counts the chances to do so that have lapsed.
  skips: Int = 0,
  layout: ProofOnly<Layout>,
}

fn Arena.new(region_size: Size) -> Arena {
  claim result.is_sound() and result.layout.is_all_merged() and result.region.size == region_size
  claim every block: Int { not result.layout.is_live(block) }
  claim result.end - result.first >= region_size - region_size / 128 - 8192
  claim result.layout.totals() == layout.Totals {
    live: 0,
    overhead: 0,
    parked: 0,
    free: result.end - result.first,
    blocks: Int(result.end > result.first),
    parked_blocks: 0,
  }

  unmerged_slot = blocks.start_map_size(region_size)
  trie_table = unmerged_slot + word_size
  misfits_table = trie_table + trie.table_size(region_size)
  first = (misfits_table + misfits.table_size(region_size) + word_size).round_up(granule)
  proof trie.bins_are_in_order(0, region_size)
  room = (region_size + word_size).round_down(granule) - first
  size = if room >= min_block { room } else { 0 }

  var arena = Arena {
    region: storage.new(region_size),
    first,
    end: first + size,
    parked: Parked.new(),
    lists: SizeLists.new(region_size),
    trie: Trie.new(trie_table, region_size),
    misfits: Misfits.new(misfits_table, region_size),
    unmerged: Unmerged.new(unmerged_slot),
    layout: proof_only(layout.empty(first, first + size)),
  }

  proof blocks.zeros_are_blank(arena.region)

  if size > 0 {
    blocks.mark_start(edit arena.region, first)
    arena.layout = proof_only(arena.layout.with_tile(first, Tile { size, state: :held }))
  }

  proof {
    prove every at: Int { at < unmerged_slot or word_at(arena.region, at) == 0 }
    arena.lists.starts_valid(arena.region)
    arena.trie.starts_valid(arena.region, trie_table, region_size)
    arena.misfits.starts_valid(arena.region, misfits_table, region_size)
    arena.unmerged.starts_valid(arena.region)
    unfold arena.layout.is_chained()
    unfold arena.layout.is_written_in(arena.region)
    prove arena.is_sound()
  }

  if size > 0 { arena.add_merged(first, size) }
  arena
}

// Such a region may be too small even for the tables, so they mustn't be read.
inline fn Arena.has_no_blocks(self) -> Bool { @end == @first }

// Ends each step that changes a block's state. The step has already changed the lists and the
// block's header, so the arena is sound again once the layout says the same. Only proofs see the
// layout, so this compiles to nothing.
inline fn Arena.record_state(edit self, block: Int, state: ProofOnly<State>) {
  proved require @first == @layout.first, @end == @layout.end, @layout.is_sound(@region)
  proved require @layout.can_relabel(@region, block, state)
  proved require View { ..@view(), layout: @layout.with_state(block, state) }.parts_agree(no_block)
  claim @is_sound() and identical(self, Arena { ..old self, layout: @layout })
  claim identical(@layout, (old self).layout.with_state(block, state))

  proof @layout.relabeling_is_sound(@region, block, state)
  @layout = proof_only(@layout.with_state(block, state))
}

// Pops the parked list for a block size, which has to have a block.
inline fn Arena.unpark(edit self, size: Int) -> Int {
  spec index = size / 16
  proved require @is_sound(), size % 16 == 0, @parked.head_of(size / 16) != no_block
  claim result == (old self).parked.head_of(index)
    and (old self).layout.tile(result) == Tile { size, state: :parked }
  claim @changes_state(old self, result, :held) and identical(@region, old @region)
  claim @has_same_free_lists(old self)
    and (old self).parked.stacks.is_pushed(@parked.stacks, index, result)
  claim every other in 0..64 {
    other == index or @parked.head_of(other) == (old self).parked.head_of(other)
  }

  spec start = @view()
  proof start.has_block(@parked.head_of(size / 16))

  block = @parked.pop(@region, size)
  @record_state(block, proof_only(:held))

  block
}

// Takes a parked block out of its list, wherever in that it is, and returns its size.
inline fn Arena.remove_parked(edit self, block: Int) -> Int {
  proved require @is_sound(), @layout.state(block) is :parked
  claim result == (old self).layout.size(block) and @changes_state(old self, block, :held)
  claim @parked.stacks.is_without((old self).parked.stacks, block, block + 1)

  spec start = @view()
  proof {
    unfold start.is_sound_but(no_block)
    start.has_block(block)
  }

  size = blocks.parked_size(@region, block)
  @parked.remove(edit @region, block, size)
  proof {
    @parked.has_headers(@region)
    prove same_header(start.region, @region, block)
    start.survives(@region, :parked, no_block, 0, 0)
  }

  @record_state(block, proof_only(:held))

  size
}

inline fn Arena.pop_listed(edit self, list: ListIndex) -> Int {
  proved require @is_sound(), @lists.head_of(list) != no_block
  claim result == (old self).lists.head_of(list) and (old self).layout.is_free(result)
  claim (old self).layout.size(result) == size_lists.size_of_list(list)
    and ((old self).layout.state(result) is :unmerged) == is_unmerged_list(list)
  claim @changes_state(old self, result, :held) and identical(@region, old @region)
  claim identical(@lists.members, (old self).lists.members.without(result))

  spec start = @view()
  proof {
    unfold start.is_sound_but(no_block)
    start.has_block(@lists.head_of(list))
  }

  proof @lists.heads_lead_to_members(@region)
  block = @lists.pop(@region, list)
  @record_state(block, proof_only(:held))

  block
}

// Takes a free block out of every list that it's in, and returns its size.
inline fn Arena.remove_free(edit self, block: Int) -> Int {
  proved require @is_sound(), @layout.is_free(block)
  claim result == (old self).layout.size(block) and @changes_state(old self, block, :held)
  claim (old self).layout.keeps_marks_of(old @region, @region, block)
  claim every other: Int {
    @lists.members.get(other)
      == if other == block { none } else { (old self).lists.members.get(other) }
  }

  proof @view().has_block(block)
  size = free_size(@region, block)
  is_unmerged = has_flag(@region, block, unmerged_flag)
  if size >= @lists.limit or has_flag(@region, block, misfit_flag) {
    @remove_from_trie(block, size)
  } else {
    @remove_from_lists(block, size, is_unmerged)
  }

  size
}

// A sliver is in no list.
inline fn Arena.remove_from_lists(edit self, block: Int, size: Int, is_unmerged: Bool) {
  proved require @is_sound(), @layout.is_free(block), not @view().is_in_a_trie(block)
  proved require size == @layout.size(block), is_unmerged == (@layout.state(block) is :unmerged)
  claim @changes_state(old self, block, :held)
    and (old self).layout.keeps_marks_of(old @region, @region, block)
  claim every other: Int {
    @lists.members.get(other)
      == if other == block { none } else { (old self).lists.members.get(other) }
  }

  spec start = @view()
  proof start.has_block(block)

  if size >= min_block {
    @lists.remove(edit @region, size_lists.list_for(block, size, is_unmerged), block)
  }

  proof start.survives(@region, :lists, no_block, 0, 0)
  @record_state(block, proof_only(:held))
}

fn Arena.remove_from_trie(edit self, block: Int, size: Int) {
  proved require @is_sound(),
    @layout.is_free(block),
    @view().is_in_a_trie(block),
    size == @layout.size(block)
  claim @changes_state(old self, block, :held)
    and (old self).layout.keeps_marks_of(old @region, @region, block)
  claim identical(@lists, old @lists) and not @lists.members.has(block)

  spec start = @view()
  proof {
    unfold start.is_sound_but(no_block)
    start.has_block(block)
  }

  is_misfit = has_flag(@region, block, misfit_flag)
  if has_flag(@region, block, unmerged_flag) { @unmerged.remove(edit @region, block) }
  spec unlinked = @view()
  proof {
    start.survives(@region, :unmerged, no_block, 0, 0)
    prove unlinked.is_sound_but(block)
  }

  if is_misfit {
    @misfits.remove(edit @region, block, size)
    proof unlinked.survives(@region, :misfits, block, 0, 0)
  } else {
    @trie.remove(edit @region, block, size)
    proof unlinked.survives(@region, :trie, block, 0, 0)
  }

  @record_state(block, proof_only(:held))
}

// Moves a block between states that have no list, when its header already suits the new one.
inline fn Arena.relabel(edit self, block: Int, state: ProofOnly<State>) {
  proved require @is_sound(),
    @layout.state(block) is :live(_) | :waiting(_) | :held,
    state is :live(_) | :waiting(_) | :held
  proved require @layout.describes(@region, block, Tile { size: @layout.size(block), state })
  claim @is_sound() and identical(self, Arena { ..old self, layout: @layout })
  claim identical(@layout, (old self).layout.with_state(block, state))

  proof {
    unfold @view().is_sound_but(no_block)
    @view().has_block(block)
  }

  @record_state(block, proof_only(state))
}

inline fn Arena.write_header(edit self, block: Int, number: Int, flags: Int) {
  proved require @is_sound(),
    @layout.state(block) is :held,
    0 <= number <= @layout.size(block),
    0 <= flags < 16
  claim @follows(old self) and identical(self, Arena { ..old self, region: @region })
  claim number_at(@region, block) == number and flags_at(@region, block) == flags
  claim blocks.differs_only_in(old @region, @region, block - 8, block)

  spec start = @view()
  proof start.has_block(block)

  set_header(edit @region, block, number, flags)
  proof start.survives(@region, :holder, block, block - 8, block)
}

inline fn Arena.write_footer(edit self, block: Int, size: Int) {
  proved require @is_sound(), @holds(block, size)
  claim @follows(old self) and identical(self, Arena { ..old self, region: @region })
  claim word_at(@region, block + size - 16) == size and same_header(old @region, @region, block)

  spec start = @view()
  proof start.has_block(block)

  blocks.set_footer(edit @region, block, size)
  proof {
    start.survives(@region, :holder, block, block + size - 16, block + size - 8)
    unfold @view().is_sound_but(no_block)
  }
}

inline fn Arena.make_live(edit self, block: Int, size: Int) {
  proved require @is_sound(), size >= 0, @holds(block, size_with_header(size))
  claim @changes_state(old self, block, :live(size))
  claim @has_same_free_lists(old self) and identical(@parked, old @parked)
  claim blocks.differs_only_in(old @region, @region, block - 8, block)

  @write_header(block, size, live_flag)
  @relabel(block, proof_only(:live(size)))
}

inline fn Arena.park(edit self, block: Int, size: Int) {
  proved require @is_sound(), @holds(block, size), size < 512
  claim @changes_state(old self, block, :parked)
  claim @has_same_free_lists(old self)
    and @parked.stacks.is_pushed((old self).parked.stacks, size / 16, block)

  spec start = @view()
  proof {
    unfold start.is_sound_but(no_block)
    start.has_block(block)
  }

  @parked.push(edit @region, block, size)
  proof {
    @parked.has_headers(@region)
    start.survives(@region, :parked, block, block - 8, block + 8)
  }

  @record_state(block, proof_only(:parked))
}

fn Arena.add_merged(edit self, block: Int, size: Int) {
  proved require @is_sound(), @holds(block, size), @layout.has_no_merged_neighbor(block)
  claim @changes_state(old self, block, :merged)

  @write_header(block, size, free_flag)

  // Nothing would read the last block's footer.
  if block + size < @end { @write_footer(block, size) }
  if size >= @lists.limit {
    @add_to_trie(block, size, is_unmerged: false)
  } else {
    @add_to_lists(block, size, is_unmerged: false)
  }
}

// The block has to be large. It needs no footer, since it finds its neighbors when it's merged.
fn Arena.add_unmerged(edit self, block: Int, size: Int) {
  proved require @is_sound(), @holds(block, size), size >= 512
  claim @changes_state(old self, block, :unmerged) and identical(@parked, old @parked)

  @write_header(block, size, free_flag | unmerged_flag)
  if size >= @lists.limit {
    @add_to_trie(block, size, is_unmerged: true)
  } else {
    @add_to_lists(block, size, is_unmerged: true)
  }
}

inline fn Arena.add_to_lists(edit self, block: Int, size: Int, is_unmerged: Bool) {
  proved require @is_sound(),
    @is_ready(block, size, is_unmerged),
    not says_misfit(@region, block),
    size < @lists.limit
  claim @changes_state(old self, block, free_state(is_unmerged)) and identical(@parked, old @parked)

  spec start = @view()
  proof {
    unfold start.is_sound_but(no_block)
    start.has_block(block)
  }

  if size >= min_block {
    @lists.push(edit @region, size_lists.list_for(block, size, is_unmerged), block)
    proof start.survives(@region, :lists, block, block, block + 16)
  }

  @record_state(block, proof_only(free_state(is_unmerged)))
}

inline fn Arena.add_to_trie(edit self, block: Int, size: Int, is_unmerged: Bool) {
  proved require @is_sound(),
    @is_ready(block, size, is_unmerged),
    not says_misfit(@region, block),
    size >= @lists.limit
  claim @changes_state(old self, block, free_state(is_unmerged)) and identical(@parked, old @parked)

  proof @view().has_block(block)
  @list_if_unmerged(block, is_unmerged)
  spec start = @view()
  proof unfold start.is_sound_but(block)
  @trie.insert(edit @region, block, size)
  proof start.survives(@region, :trie, block, block, block + trie.links_stop)
  @record_state(block, proof_only(free_state(is_unmerged)))
}

inline fn Arena.list_if_unmerged(edit self, block: Int, is_unmerged: Bool) {
  proved require @is_sound(),
    @layout.state(block) is :held,
    if is_unmerged { @layout.size(block) >= 512 }
  claim @view().is_sound_but(block) and @unmerged.has(block) == is_unmerged
  claim identical(self, Arena { ..old self, region: @region, unmerged: @unmerged })
    and @region.size == old @region.size
  claim keeps_words(@layout, old @region, @region) and same_header(old @region, @region, block)
  claim is_unmerged or identical(@region, old @region)

  spec start = @view()
  proof start.has_block(block)

  if is_unmerged {
    @unmerged.push(edit @region, block)
    proof start.survives(
      @region,
      :unmerged,
      block,
      block + unmerged.next_link,
      block + unmerged.item_stop,
    )
  }
}

// The block keeps any footer that it had.
fn Arena.add_misfit(edit self, block: Int, size: Int, is_unmerged: Bool) {
  proved require @is_sound(), @is_ready(block, size, is_unmerged), size >= 32
  claim @changes_state(old self, block, free_state(is_unmerged)) and identical(@lists, old @lists)
  claim @misfits.shape.has(block)

  proof @view().has_block(block)
  @write_header(block, size, free_flag + misfit_flag + if is_unmerged { unmerged_flag } else { 0 })
  @list_if_unmerged(block, is_unmerged)
  spec start = @view()
  proof unfold start.is_sound_but(block)
  @misfits.insert(edit @region, block, size)
  proof start.survives(@region, :misfits, block, block, block + misfits.used_bytes(size))
  @record_state(block, proof_only(free_state(is_unmerged)))
}

// Makes two held blocks of one.
inline fn Arena.split(edit self, block: Int, at: Int) {
  proved require @is_sound(),
    @layout.state(block) is :held,
    block < at < block + @layout.size(block),
    at % 16 == 0
  claim @follows(old self)
    and identical(@layout, (old self).layout.split(block, at))
    and not (old self).layout.has(at)
  claim @changes_only_tables(old self)

  spec start = @view()
  proof start.has_block(block)

  blocks.mark_start(edit @region, at)
  @layout = proof_only(@layout.split(block, at))
  proof {
    start.survives_start_change(@region, at, true)
    start.layout.splitting_is_sound(start.region, @region, block, at)
  }
}

// Makes one held block of two.
inline fn Arena.join(edit self, block: Int, next: Int) {
  proved require @is_sound(), @holds(block, next - block), @layout.state(next) is :held
  claim @follows(old self) and identical(@layout, (old self).layout.joined(block, next))
  claim @changes_only_tables(old self)

  spec start = @view()
  proof {
    unfold start.is_sound_but(no_block)
    start.has_block(block)
  }

  blocks.clear_start(edit @region, next)
  @layout = proof_only(@layout.joined(block, next))
  proof {
    start.survives_start_change(@region, next, false)
    start.layout.joining_is_sound(start.region, @region, block, next)
    prove @view().parts_agree(no_block)
    unfold @view().is_sound_but(no_block)
  }
}
