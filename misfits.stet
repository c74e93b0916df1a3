// A second trie, for free blocks that a request passed over because of their alignment.
//
// Each aligned request tends to leave a gap that the next one can't use. If those stayed in the
// main trie's lists, every request would have to look at all of them. This trie branches on the
// bits of a block's size, and then on those of its padding, lowest first, so that a search can rule
// out a whole branch as needing too much. It's deeper and slower than the main one, so a heap that
// is never asked for more than 16-byte alignment leaves it empty.
//
// There's a root for each bit width of size, and a block's first two words are its branches. Its
// third is its reach, which no alignment that's found in it or below it exceeds. Most gaps hold no
// aligned address at all, so that rules out many sizes at once. The reach may be too high after a
// removal, until a search lowers it.
//
// That leaves blocks that hold an aligned address, but too near their end. Large ones come in so
// many sizes that a path rules out few of them, so a search that finds no room in a branch notes
// that in its top block (room_notes.stet). The note stands until a block is added to the branch.

part proofs/misfits, proofs/misfit_notes

import ./blocks {
  fits, gap_to, granule, free_size, min_block, min_large_block, no_block, number_at, padding,
  set_word, touches, word, word_at, word_size,
}
import ./proofs/bits { lowest_bit_from, without_lowest_bit }
import ./proofs/bounds { size_bound }
import ./room_notes

// The table of roots is in the region, at `table`. `occupied` has a bit for each root with a block.
pub type Misfits { table: Int, occupied: u64 = 0, pub readonly shape: ProofOnly<Shape> }

pub fn Misfits.new(table: Int, region_size: Size) -> Misfits {
  claim result.is_new(table, region_size)

  Misfits {
    table,
    shape: proof_only(Shape { table, max_size: region_size, members: SpecMap<Int, Member>() }),
  }
}

pub fn table_size(region_size: Size) -> Int {
  claim result == 8 * (width_of(region_size) + 1)

  (width(region_size) + 1) * word_size
}

inline fn width(size: Int) -> Int {
  claim if 0 <= size <= size_bound { result == width_of(size) }

  size.bit_width()
}

pub inline fn Misfits.is_empty(self) -> Bool {
  claim result == @has_no_roots()

  @occupied == 0
}

// Returns false only if no misfit's size is in `low..high`.
internal inline fn Misfits.may_have(self, low: Int, high: Int) -> Bool {
  proved require @has_every_width(), 0 <= low <= size_bound, 0 <= high <= size_bound
  claim result or every block: Int { not (@shape.has(block) and low <= @shape.size(block) < high) }

  proof widths_order_sizes()

  if @occupied == 0 or low == high { return false }
  widths = @occupied >> width(low)
  widths != 0 and width(low) + widths.trailing_zeros() <= width(high)
}

internal fn Misfits.insert(edit self, edit region: [u8], block: Int, size: Int) {
  proved require @is_valid(region),
    @shape.has_room_for(block, size),
    number_at(region, block) == size
  claim @is_valid(region) and @shape.adds((old self).shape, block, size)
  claim every at: Int {
    (old self).shape.owns(at)
      or uses_word(block, size, at)
      or word_at(region, at) == word_at(old region, at)
  }

  spec (before, first) = (self, region)
  reach = own_reach(block, size)
  (slot, path) = @make_way(edit region, block, size, reach)
  spec member = @shape.new_member(size, slot, path)
  spec cleared = region
  set_word(edit region, branch_slot(block, 0), no_block)
  set_word(edit region, branch_slot(block, 1), no_block)
  set_reach(edit region, block, size, reach)
  set_word(edit region, slot, block)
  @occupied |= u64(1) << width(size)
  @shape = proof_only(@shape.with_member(block, member))
  proof {
    widths_order_sizes()
    linking_keeps_shape(before.shape, cleared, region, block, member)
    @shape.is_under_root(region, block)
    before.shape.notes_survive(cleared, region)
  }

  @clear_notes(edit region, block, size)
  proof linking_keeps_notes(before.shape, cleared, region, block, member)
}

// Returns the empty slot where a block belongs, with its path. It raises the reach of each node on
// the way there, and clears its notes.
inline fn Misfits.make_way(
  self,
  edit region: [u8],
  block: Int,
  size: Int,
  reach: Int,
) -> (Int, Path) {
  proved require @shape.matches(region), @table == @shape.table, @shape.has_room_for(block, size)
  claim @shape.matches(region) and @shape.keeps_links(old region, region)
  claim word_at(region, result.0) == no_block
  claim @shape.is_slot_for(region, block, @shape.new_member(size, result.0, result.1), reach)
  claim @shape.adds_no_notes(old region, region) and @shape.has_no_notes_above(region, result.0)

  spec first = region
  proof root_covers(block, size)

  var slot = @root_slot(width(size)), path = Path.root(width(size))
  while word(region, slot) != no_block {
    // The path covers the block, and the node above the slot already has enough reach.
    invariant @shape.is_slot_for(region, block, @shape.new_member(size, slot, path), reach)
    invariant @shape.adds_no_notes(first, region) and @shape.has_no_notes_above(region, slot)

    node = word(region, slot)
    proof @shape.slot_holds_node(region, block, @shape.new_member(size, slot, path), reach)
    @change_reach(edit region, node, size, max(reach_of(region, node, size), reach))
    @clear_notes(edit region, node, size)
    proof @shape.is_under_same_as_parent(node)
    side = path.side_for(block, size)
    below = path.extended(side)
    proof step_covers(path, below, block, size)
    (slot, path) = (branch_slot(node, side), below)
  }

  (slot, path)
}

// Gives the block's place to a leaf from below it, if there is one.
internal fn Misfits.remove(edit self, edit region: [u8], block: Int, size: Int) {
  proved require @is_valid(region), @shape.has(block) and @shape.size(block) == size
  claim @is_valid(region) and @shape.drops((old self).shape, block)
  claim every at: Int {
    (old self).shape.owns(at) or word_at(region, at) == word_at(old region, at)
  }

  spec (before, shape, first) = (self, @shape, region)
  slot = @slot_of(region, block, size)
  (leaf, leaf_slot) = @leaf_below(region, block, slot)
  set_word(edit region, leaf_slot, no_block)
  proof {
    shape.owns_words_of(first, leaf)
    prove every at: Int { shape.owns(at) or word_at(region, at) == word_at(first, at) }
    unlinking_keeps_shape(shape, first, region, leaf)
    shape.notes_survive(first, region)
    unlinking_keeps_notes(shape, first, region, leaf)
  }

  @shape = proof_only(@shape.without(leaf))
  if leaf != block {
    spec middle = region
    prove number_at(region, leaf) == shape.size(leaf)
    @hand_over(edit region, block, size, slot, leaf)
    @clear_notes(edit region, leaf, size)
    proof {
      inheriting_keeps_notes(shape, first, middle, region, block, leaf)
      shape.without(leaf).owns_no_more_than(shape, leaf)
      @shape.owns_no_more_than(shape, block)
      prove every at: Int { shape.owns(at) or word_at(region, at) == word_at(first, at) }
    }
  }

  prove @shape.matches(region) and @shape.drops(shape, block)
  prove every other in 0..=width_of(shape.max_size) {
    other == width_of(size) or shape.root(region, other) == shape.root(first, other)
  }

  is_last = word(region, @root_slot(width(size))) == no_block
  @occupied &= ~(u64(is_last) << width(size))
  proof shape.is_under_root(first, block)
}

// Puts a block that has been unlinked from below this one in its slot.
inline fn Misfits.hand_over(
  edit self,
  edit region: [u8],
  block: Int,
  size: Int,
  slot: Int,
  heir: Int,
) {
  spec was = (old self).shape
  spec heir_size = number_at(old region, heir)
  proved require was.matches(region),
    was.has(block),
    was.size(block) == size,
    slot == was.slot(block)
  proved require was.can_inherit(region, block, heir, heir_size)
  claim identical(self, Misfits {
    ..old self,
    shape: was.handed_over(
      block,
      heir,
      heir_size,
      word_at(old region, block),
      word_at(old region, block + 8),
    ),
  })

  claim @shape.matches(region) and @shape.adds(was.without(block), heir, heir_size)
  claim was.adds_no_notes(old region, region) and was.relinks(old region, region, slot, heir)
  claim every at: Int {
    was.owns(at) or uses_word(heir, heir_size, at) or word_at(region, at) == word_at(old region, at)
  }

  spec (shape, first) = (@shape, region)
  prove shape.is_linked_to(region, block) and shape.is_in_place(region, block)
  (left, right) = (word(region, branch_slot(block, 0)), word(region, branch_slot(block, 1)))
  reach = reach_of(region, block, size)
  set_word(edit region, branch_slot(heir, 0), left)
  set_word(edit region, branch_slot(heir, 1), right)
  set_reach(edit region, heir, size, reach)
  prove blocks.differs_only_in(first, region, heir, heir + link_bytes(size))
  set_word(edit region, slot, heir)
  @shape = proof_only(@shape.handed_over(block, heir, number_at(first, heir), left, right))
  proof {
    inheriting_keeps_shape(shape, first, region, block, heir, number_at(first, heir))
    shape.notes_survive(first, region)
  }
}

// Returns a leaf and its slot. That's the block itself if it has no branches.
inline fn Misfits.leaf_below(self, region: [u8], block: Int, slot: Int) -> (Int, Int) {
  proved require @shape.matches(region), @shape.has(block), slot == @shape.slot(block)
  claim @shape.is_under(result.0, block)
    and result.1 == @shape.slot(result.0)
    and @shape.belongs_under(region, result.0, block)
  claim word_at(region, result.0) == no_block and word_at(region, result.0 + 8) == no_block

  var leaf = block, leaf_slot = slot
  loop {
    proof {
      @shape.under_belongs(region, leaf, block)
      @shape.branches_are_under(region, leaf, block)
    }

    below = branch_slot(leaf, Int(word(region, branch_slot(leaf, 0)) == no_block))
    if word(region, below) == no_block { return (leaf, leaf_slot) }
    (leaf, leaf_slot) = (word(region, below), below)
  }
}

// Returns the smallest block that can hold `size` bytes at this alignment, if that's smaller than
// `rival`. Otherwise it returns `rival`, which may be no_block.
internal fn Misfits.improve_on(
  self,
  edit region: [u8],
  rival: Int,
  size: Int,
  alignment: Int,
) -> Int {
  proved require @is_valid(region), 32 <= size <= size_bound, room_notes.is_alignment(alignment)
  spec rival_size = if rival == no_block { Int.max_value() } else { number_at(old region, rival) }
  claim @is_valid(region)
  claim every at: Int {
    @shape.owns(at) or word_at(region, at) == word_at(old region, at)
  }

  claim result == rival
    or (@shape.holds(result, size, alignment) and @shape.size(result) < rival_size)
  claim every block: Int {
    if @shape.holds(block, size, alignment) {
      @shape.size(block) >= if result == rival { rival_size } else { @shape.size(result) }
    }
  }

  spec (shape, first) = (@shape, region)
  proof {
    widths_order_sizes()
    @widths_are_occupied(region)
  }

  best_size = if rival == no_block { Int.max_value() } else { free_size(region, rival) }
  var search = Search { size, alignment, best: rival, best_size }
  var widths = @occupied & (u64.max_value() <<% width(size))
  while widths != 0 {
    invariant shape.matches(region) and shape.keeps_links(first, region)
    invariant shape.has_true_notes(region)
    invariant (search.best == rival and search.best_size == best_size)
      or (shape.has_found(search) and search.best_size < best_size)
    invariant every bit in 0..64 {
      if has_bit(widths, bit) { has_bit(@occupied, bit) }
    }

    invariant every block: Int {
      if shape.holds(block, size, alignment) {
        search.best_size <= shape.size(block) or has_bit(widths, shape.width(block))
      }
    }

    lowest = widths.trailing_zeros()
    proof {
      lowest_bit_from(widths, 0)
      without_lowest_bit(widths)
      least_size_of_width(lowest)
      shape.all_are_under_roots(region)
    }

    path = Path.root(lowest)
    if path.lowest >= search.best_size { break }
    prove shape.has_right_root(region, lowest)
    _ = @visit(edit search, edit region, word(region, @root_slot(lowest)), path)
    widths &= widths - 1
  }

  search.best
}

// What a path says about the blocks below it: their sizes are in `lowest..lowest + span`, and the
// bits of their negated addresses below `next_bit` are `low_padding`.
type Path { lowest: Int, span: Int, low_padding: Int = 0, next_bit: Int = granule }

inline fn Path.root(width: Int) -> Path {
  claim if 1 <= width <= 57 { result.is_root(width) }

  Path { lowest: 1 << (width - 1), span: 1 << (width - 1) }
}

inline fn Path.extended(self, side: Int) -> Path {
  claim if 0 <= side <= 1 { @steps_to(result, side) }

  if @span > granule {
    Path { ..self, lowest: @lowest + side * (@span / 2), span: @span / 2 }
  } else {
    Path { ..self, low_padding: @low_padding + side * @next_bit, next_bit: 2 * @next_bit }
  }
}

inline fn Path.side_for(self, block: Int, size: Int) -> Int {
  claim result == @side_of(block, size)

  Int(if @span > granule { (size & (@span / 2)) != 0 } else { (-block & @next_bit) != 0 })
}

type Search { size: Int, alignment: Int, best: Int, best_size: Int }

// Returns a room that no block in the branch exceeds, at the search's alignment.
fn Misfits.visit(self, edit search: Search, edit region: [u8], node: Int, path: Path) -> Int {
  proved require @shape.matches(region), @shape.has(node), path == @shape.path(node)
  proved require 32 <= search.size <= size_bound, room_notes.is_alignment(search.alignment)
  proved require @shape.has_true_notes(region)
  claim @shape.matches(region) and @shape.keeps_links(old region, region)
  claim @shape.lowers_reaches(old region, region, @shape.depth(node))
  claim @shape.improves(old search, search) and @shape.has_searched(search, node)
  claim @shape.has_true_notes(region) and @shape.has_at_most(node, search.alignment, result)

  spec (shape, first, start) = (@shape, region, search)
  proof shape.bounds_room(region, node, search.alignment)
  bound = path.lowest + path.span - 1 - (path.low_padding & (search.alignment - 1))
  if bound < search.size or max(path.lowest, search.size) >= search.best_size { return bound }
  if reach_of(region, node, path.lowest) < search.alignment { return min_block - 1 }
  if has_notes(path.lowest) {
    noted = room_notes.get(region, node, search.alignment)
    if noted < search.size { return noted }
  }

  node_size = free_size(region, node)
  var room = node_size - padding(node, search.alignment)
  if search.size <= room and node_size < search.best_size {
    (search.best, search.best_size) = (node, node_size)
  }

  var reach = own_reach(node, node_size)
  for side in 0..2 {
    invariant shape.matches(region) and shape.keeps_links(first, region)
    invariant shape.lowers_reaches(first, region, shape.depth(node) + 1)

    // The best block so far only gets smaller, so a side that has been searched stays searched.
    invariant shape.improves(start, search)
    invariant shape.has_true_notes(region) and room >= shape.room(node, search.alignment)
    invariant reach_for(node, node_size) <= reach <= shape.reach(first, node)
    invariant if side >= 1 {
      shape.has_searched(search, word_at(first, node))
        and shape.is_within(region, word_at(first, node), reach)
        and shape.has_at_most(word_at(first, node), search.alignment, room)
    }

    invariant if side >= 2 {
      shape.has_searched(search, word_at(first, node + 8))
        and shape.is_within(region, word_at(first, node + 8), reach)
        and shape.has_at_most(word_at(first, node + 8), search.alignment, room)
    }

    prove shape.has_right_branch(region, node, 0) and shape.has_right_branch(region, node, 1)
    below = word(region, branch_slot(node, side))
    if below == no_block { continue }

    // allow(may-not-terminate): a path has at most one step for each bit of a size and an address.
    room = max(room, @visit(edit search, edit region, below, path.extended(side)))
    reach = max(reach, reach_of(region, below, node_size))
  }

  proof shape.branches_split(first, node)
  @change_reach(edit region, node, node_size, reach)
  if room < search.size and has_notes(node_size) {
    @add_note(edit region, node, search.alignment, room)
  }

  room
}

// A block can be cut at an address with some alignment only if this is at least that alignment.
fn own_reach(block: Int, size: Int) -> Int {
  claim if 0 < block <= size_bound and 32 <= size <= size_bound { result == reach_for(block, size) }

  (block - 1) ^ (block + size - min_block)
}

// The smallest blocks have no room for a reach, so none under their root has one. The size can be
// that of any block under the same root.
inline fn has_reach(size: Int) -> Bool { size >= 2 * min_block }

inline fn reach_of(region: [u8], node: Int, size: Int) -> Int {
  if has_reach(size) { word(region, node + 2 * word_size) } else { Int.max_value() }
}

inline fn set_reach(edit region: [u8], node: Int, size: Int, reach: Int) {
  if has_reach(size) { set_word(edit region, node + 2 * word_size, reach) }
}

// Sets the reach of a node that's in the trie.
inline fn Misfits.change_reach(self, edit region: [u8], node: Int, size: Int, reach: Int) {
  proved require @shape.matches(region), @shape.has(node), (size >= 64) == (@shape.size(node) >= 64)
  proved require if size >= 64 { @shape.allows_reach(region, node, reach) }
  claim @shape.matches(region) and @shape.keeps_links(old region, region)
  claim @shape.has_new_reach(old region, region, node, reach)
    and @shape.adds_no_notes(old region, region)

  spec first = region
  set_reach(edit region, node, size, reach)
  proof new_reach_keeps_shape(@shape, first, region, node, reach)
  proof @shape.notes_survive(first, region)
}

// Small blocks have no space for notes, and come in too few sizes to need them. As with a reach,
// the size can be that of any block under the same root.
inline fn has_notes(size: Int) -> Bool { size >= min_large_block }

inline fn Misfits.clear_notes(self, edit region: [u8], node: Int, size: Int) {
  proved require @shape.matches(region),
    @shape.has(node),
    (size >= 512) == (@shape.size(node) >= 512)
  claim @shape.matches(region) and @shape.changes_only_notes(old region, region)
  claim @shape.adds_no_notes(old region, region) and @shape.has_no_notes(region, node)

  spec first = region
  if has_notes(size) {
    room_notes.clear(edit region, node)
    proof new_notes_keep_shape(@shape, first, region, node)
  }
}

inline fn Misfits.add_note(self, edit region: [u8], node: Int, alignment: Int, room: Int) {
  proved require @shape.matches(region), @shape.has(node), @shape.size(node) >= 512
  proved require @shape.has_true_notes(region),
    room_notes.is_alignment(alignment),
    @shape.has_at_most(node, alignment, room)
  claim @shape.matches(region) and @shape.changes_only_notes(old region, region)
  claim @shape.has_true_notes(region)

  spec first = region
  room_notes.put(edit region, node, alignment, room)
  proof new_notes_keep_shape(@shape, first, region, node)
}

fn Misfits.slot_of(self, region: [u8], block: Int, size: Int) -> Int {
  proved require @shape.matches(region),
    @table == @shape.table,
    @shape.has(block),
    @shape.size(block) == size
  claim result == @shape.slot(block)

  var slot = @root_slot(width(size)), path = Path.root(width(size))
  while word(region, slot) != block {
    invariant word_at(region, slot) == no_block
      or (@shape.has(word_at(region, slot)) and @shape.slot(word_at(region, slot)) == slot)

    node = word(region, slot)
    if node == no_block {
      panic("a misfit is on the path that its size and address spell")
    }

    side = path.side_for(block, size)
    (slot, path) = (branch_slot(node, side), path.extended(side))
  }

  slot
}

inline fn Misfits.root_slot(self, width: Int) -> Int {
  claim result == slot_in(@table, width)

  @table + width * word_size
}

inline fn branch_slot(node: Int, side: Int) -> Int { node + side * word_size }
