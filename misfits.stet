// A second trie, for free blocks that a request passed over because of their alignment.
//
// Each aligned request tends to leave a gap that the next one can't use. If those stayed in the
// main trie's lists, every request would have to look at all of them. This trie branches on the
// bits of a block's size, and then on those of its padding, lowest first, so that a search can rule
// out a whole branch as needing too much. It's deeper and slower than the main one, so a heap that
// is never asked for more than 16-byte alignment leaves it empty.
//
// There's a root for each bit width of size, and a block's first two words are its branches. Its
// third is its reach, which no alignment that's found in it or below it exceeds. Most gaps hold no
// aligned address at all, so that rules out many sizes at once. The reach may be too high after a
// removal, until a search lowers it.

part proofs/misfits

import ./blocks {
  fits, gap_to, granule, header_size, min_block, no_block, number_at, padding, set_word, touches,
  word, word_at, word_size,
}
import ./proofs/bits { lowest_bit_from, without_lowest_bit }

// The table of roots is in the region, at `table`. `occupied` has a bit for each root with a block.
pub type Misfits { table: Int, occupied: u64 = 0, pub readonly shape: ProofOnly<Shape> }

pub fn Misfits.new(table: Int, region_size: Size) -> Misfits {
  claim result.is_new(table, region_size)

  Misfits {
    table,
    shape: proof_only(Shape { table, max_size: region_size, members: SpecMap<Int, Member>() }),
  }
}

pub fn table_size(region_size: Size) -> Int {
  claim result == 8 * (width_of(region_size) + 1)

  (width(region_size) + 1) * word_size
}

inline fn width(size: Int) -> Int {
  claim if 0 <= size <= 1 << 56 { result == width_of(size) }

  size.bit_width()
}

pub inline fn Misfits.is_empty(self) -> Bool {
  claim result == @has_no_roots()

  @occupied == 0
}

// Returns false only if no misfit's size is in `low..high`.
internal inline fn Misfits.may_have(self, low: Int, high: Int) -> Bool {
  proved require @has_every_width(), 0 <= low <= 1 << 56, 0 <= high <= 1 << 56
  claim result or every block: Int { not (@shape.has(block) and low <= @shape.size(block) < high) }

  proof widths_order_sizes()

  if @occupied == 0 or low == high { return false }
  widths = @occupied >> width(low)
  widths != 0 and width(low) + widths.trailing_zeros() <= width(high)
}

internal fn Misfits.insert(edit self, edit region: [u8], block: Int, size: Int) {
  proved require @is_valid(region),
    @shape.has_room_for(block, size),
    number_at(region, block) == size
  claim @is_valid(region) and @shape.adds((old self).shape, block, size)
  claim every at: Int {
    @shape.owns(at) or word_at(region, at) == word_at(old region, at)
  }

  spec (before, first) = (self, region)
  reach = own_reach(block, size)
  (slot, path) = @make_way(edit region, block, size, reach)
  spec member = @shape.new_member(size, slot, path)
  spec cleared = region
  set_word(edit region, branch_slot(block, 0), no_block)
  set_word(edit region, branch_slot(block, 1), no_block)
  set_reach(edit region, block, size, reach)
  set_word(edit region, slot, block)
  @occupied |= u64(1) << width(size)
  @shape = proof_only(@shape.with_member(block, member))
  proof {
    widths_order_sizes()
    linking_keeps_shape(before.shape, cleared, region, block, member)
    @shape.is_under_root(region, block)
  }
}

// Returns the empty slot where a block belongs, with its path, and raises the reach of
// each node on the way there.
inline fn Misfits.make_way(
  self,
  edit region: [u8],
  block: Int,
  size: Int,
  reach: Int,
) -> (Int, Path) {
  proved require @shape.matches(region), @table == @shape.table, @shape.has_room_for(block, size)
  claim @shape.matches(region) and @shape.changes_only_reaches(old region, region)
  claim word_at(region, result.0) == no_block
  claim @shape.is_slot_for(region, block, @shape.new_member(size, result.0, result.1), reach)

  proof root_covers(block, size)

  var slot = @root_slot(width(size)), path = Path.root(width(size))
  while word(region, slot) != no_block {
    // The path covers the block, and the node above the slot already has enough reach.
    invariant @shape.is_slot_for(region, block, @shape.new_member(size, slot, path), reach)

    node = word(region, slot)
    proof @shape.slot_holds_node(region, block, @shape.new_member(size, slot, path), reach)
    @change_reach(edit region, node, size, max(reach_of(region, node, size), reach))
    side = path.side_for(block, size)
    below = path.extended(side)
    proof step_covers(path, below, block, size)
    (slot, path) = (branch_slot(node, side), below)
  }

  (slot, path)
}

// Gives the block's place to a leaf from below it, if there is one.
internal fn Misfits.remove(edit self, edit region: [u8], block: Int, size: Int) {
  proved require @is_valid(region), @shape.has(block) and @shape.size(block) == size
  claim @is_valid(region) and @shape.drops((old self).shape, block)
  claim every at: Int {
    (old self).shape.owns(at) or word_at(region, at) == word_at(old region, at)
  }

  spec (before, shape, first) = (self, @shape, region)
  slot = @slot_of(region, block, size)
  (leaf, leaf_slot) = @leaf_below(region, block, slot)
  set_word(edit region, leaf_slot, no_block)
  proof unlinking_keeps_shape(shape, first, region, leaf)
  @shape = proof_only(@shape.without(leaf))
  if leaf != block {
    spec (pruned, middle) = (@shape, region)
    (left, right) = (word(region, branch_slot(block, 0)), word(region, branch_slot(block, 1)))
    reach = reach_of(region, block, size)
    set_word(edit region, branch_slot(leaf, 0), left)
    set_word(edit region, branch_slot(leaf, 1), right)
    set_reach(edit region, leaf, size, reach)
    set_word(edit region, slot, leaf)
    @shape = proof_only(@shape.handed_over(block, leaf, shape.size(leaf), left, right))
    proof inheriting_keeps_shape(pruned, middle, region, block, leaf, shape.size(leaf))
  }

  prove @shape.matches(region) and @shape.drops(shape, block)
  prove every other in 0..=width_of(shape.max_size) {
    other == width_of(size) or shape.root(region, other) == shape.root(first, other)
  }

  is_last = word(region, @root_slot(width(size))) == no_block
  @occupied &= ~(u64(is_last) << width(size))
  proof shape.is_under_root(first, block)
}

// Returns a leaf and its slot. That's the block itself if it has no branches.
inline fn Misfits.leaf_below(self, region: [u8], block: Int, slot: Int) -> (Int, Int) {
  proved require @shape.matches(region), @shape.has(block), slot == @shape.slot(block)
  claim @shape.has(result.0)
    and result.1 == @shape.slot(result.0)
    and @shape.belongs_under(region, result.0, block)
  claim word_at(region, result.0) == no_block and word_at(region, result.0 + 8) == no_block

  var leaf = block, leaf_slot = slot
  loop {
    proof {
      @shape.under_belongs(region, leaf, block)
      @shape.branches_are_under(region, leaf, block)
    }

    below = branch_slot(leaf, Int(word(region, branch_slot(leaf, 0)) == no_block))
    if word(region, below) == no_block { return (leaf, leaf_slot) }
    (leaf, leaf_slot) = (word(region, below), below)
  }
}

// Returns the smallest block that can hold `size` bytes at this alignment, if that's smaller than
// `rival`. Otherwise it returns `rival`, which may be no_block.
internal fn Misfits.improve_on(
  self,
  edit region: [u8],
  rival: Int,
  size: Int,
  alignment: Int,
) -> Int {
  proved require @is_valid(region), 32 <= size <= 1 << 56, alignment.is_power_of_two()
  spec rival_size = if rival == no_block { Int.max_value() } else { number_at(old region, rival) }
  claim @is_valid(region)
  claim every at: Int {
    @shape.owns(at) or word_at(region, at) == word_at(old region, at)
  }

  claim result == rival
    or (@shape.holds(result, size, alignment) and @shape.size(result) < rival_size)
  claim every block: Int {
    if @shape.holds(block, size, alignment) {
      @shape.size(block) >= if result == rival { rival_size } else { @shape.size(result) }
    }
  }

  spec (shape, first) = (@shape, region)
  proof {
    widths_order_sizes()
    @widths_are_occupied(region)
  }

  best_size = if rival == no_block { Int.max_value() } else { header_size(region, rival) }
  var search = Search { size, alignment, best: rival, best_size }
  var widths = @occupied & (u64.max_value() <<% width(size))
  while widths != 0 {
    invariant shape.matches(region) and shape.changes_only_reaches(first, region)
    invariant (search.best == rival and search.best_size == best_size)
      or (shape.has_found(search) and search.best_size < best_size)
    invariant every bit in 0..64 {
      if has_bit(widths, bit) { has_bit(@occupied, bit) }
    }

    invariant every block: Int {
      if shape.holds(block, size, alignment) {
        search.best_size <= shape.size(block) or has_bit(widths, shape.width(block))
      }
    }

    lowest = widths.trailing_zeros()
    proof {
      lowest_bit_from(widths, 0)
      without_lowest_bit(widths)
      least_size_of_width(lowest)
      shape.all_are_under_roots(region)
    }

    path = Path.root(lowest)
    if path.lowest >= search.best_size { break }
    prove shape.has_right_root(region, lowest)
    @visit(edit search, edit region, word(region, @root_slot(lowest)), path)
    widths &= widths - 1
  }

  search.best
}

// What a path says about the blocks below it: their sizes are in `lowest..lowest + span`, and the
// bits of their negated addresses below `next_bit` are `low_padding`.
type Path { lowest: Int, span: Int, low_padding: Int = 0, next_bit: Int = granule }

inline fn Path.root(width: Int) -> Path {
  claim if 1 <= width <= 57 { result.is_root(width) }

  Path { lowest: 1 << (width - 1), span: 1 << (width - 1) }
}

inline fn Path.extended(self, side: Int) -> Path {
  claim if 0 <= side <= 1 { @steps_to(result, side) }

  if @span > granule {
    Path { ..self, lowest: @lowest + side * (@span / 2), span: @span / 2 }
  } else {
    Path { ..self, low_padding: @low_padding + side * @next_bit, next_bit: 2 * @next_bit }
  }
}

inline fn Path.side_for(self, block: Int, size: Int) -> Int {
  claim result == @side_of(block, size)

  Int(if @span > granule { (size & (@span / 2)) != 0 } else { (-block & @next_bit) != 0 })
}

type Search { size: Int, alignment: Int, best: Int, best_size: Int }

fn Misfits.visit(self, edit search: Search, edit region: [u8], node: Int, path: Path) {
  proved require @shape.matches(region), @shape.has(node), path == @shape.path(node)
  proved require 32 <= search.size <= 1 << 56, search.alignment.is_power_of_two()
  claim @shape.matches(region) and @shape.changes_only_reaches(old region, region)
  claim @shape.lowers_reaches(old region, region, @shape.depth(node))
  claim @shape.improves(old search, search) and @shape.has_searched(search, node)

  spec (shape, first, start) = (@shape, region, search)
  proof shape.bounds_what_fits(region, node, search.size, search.alignment)
  least_needed = search.size + (path.low_padding & (search.alignment - 1))
  if least_needed >= path.lowest + path.span or max(path.lowest, search.size) >= search.best_size {
    return
  }

  if reach_of(region, node, path.lowest) < search.alignment { return }

  node_size = header_size(region, node)
  if search.size + padding(node, search.alignment) <= node_size < search.best_size {
    (search.best, search.best_size) = (node, node_size)
  }

  var reach = own_reach(node, node_size)
  for side in 0..2 {
    invariant shape.matches(region) and shape.changes_only_reaches(first, region)
    invariant shape.lowers_reaches(first, region, shape.depth(node) + 1)
    invariant shape.improves(start, search)
    invariant reach_for(node, node_size) <= reach <= shape.reach(first, node)
    invariant if side >= 1 {
      shape.has_searched(search, word_at(first, node))
        and shape.is_within(region, word_at(first, node), reach)
    }

    invariant if side >= 2 {
      shape.has_searched(search, word_at(first, node + 8))
        and shape.is_within(region, word_at(first, node + 8), reach)
    }

    prove shape.has_right_branch(region, node, 0) and shape.has_right_branch(region, node, 1)
    below = word(region, branch_slot(node, side))
    if below == no_block { continue }

    // allow(may-not-terminate): a path has at most one step for each bit of a size and an address.
    @visit(edit search, edit region, below, path.extended(side))
    reach = max(reach, reach_of(region, below, node_size))
  }

  proof shape.branches_split(first, node)
  @change_reach(edit region, node, node_size, reach)
}

// A block can be cut at an address with some alignment only if this is at least that alignment.
fn own_reach(block: Int, size: Int) -> Int {
  claim if 0 < block <= 1 << 56 and 32 <= size <= 1 << 56 { result == reach_for(block, size) }

  (block - 1) ^ (block + size - min_block)
}

// The smallest blocks have no room for a reach, so none under their root has one. The size can be
// that of any block under the same root.
inline fn has_reach(size: Int) -> Bool { size >= 2 * min_block }

inline fn reach_of(region: [u8], node: Int, size: Int) -> Int {
  if has_reach(size) { word(region, node + 2 * word_size) } else { Int.max_value() }
}

inline fn set_reach(edit region: [u8], node: Int, size: Int, reach: Int) {
  if has_reach(size) { set_word(edit region, node + 2 * word_size, reach) }
}

// Sets the reach of a node that's in the trie.
inline fn Misfits.change_reach(self, edit region: [u8], node: Int, size: Int, reach: Int) {
  proved require @shape.matches(region), @shape.has(node), (size >= 64) == (@shape.size(node) >= 64)
  proved require if size >= 64 { @shape.allows_reach(region, node, reach) }
  claim @shape.matches(region) and @shape.changes_only_reaches(old region, region)
  claim @shape.has_new_reach(old region, region, node, reach)

  spec first = region
  set_reach(edit region, node, size, reach)
  proof new_reach_keeps_shape(@shape, first, region, node, reach)
}

fn Misfits.slot_of(self, region: [u8], block: Int, size: Int) -> Int {
  proved require @shape.matches(region),
    @table == @shape.table,
    @shape.has(block),
    @shape.size(block) == size
  claim result == @shape.slot(block)

  var slot = @root_slot(width(size)), path = Path.root(width(size))
  while word(region, slot) != block {
    invariant word_at(region, slot) == no_block
      or (@shape.has(word_at(region, slot)) and @shape.slot(word_at(region, slot)) == slot)

    node = word(region, slot)
    if node == no_block {
      panic("a misfit is on the path that its size and address spell")
    }

    side = path.side_for(block, size)
    (slot, path) = (branch_slot(node, side), path.extended(side))
  }

  slot
}

inline fn Misfits.root_slot(self, width: Int) -> Int {
  claim result == slot_in(@table, width)

  @table + width * word_size
}

inline fn branch_slot(node: Int, side: Int) -> Int { node + side * word_size }
