// A second trie, for free blocks that a request passed over because of their alignment.
//
// Each aligned request tends to leave a gap that the next one can't use. If those stayed in the
// main trie's lists, every request would have to look at all of them. This trie branches on the
// bits of a block's size, and then on those of its padding, lowest first, so that a search can rule
// out a whole branch as needing too much. It's deeper and slower than the main one, so a heap that
// is never asked for more than 16-byte alignment leaves it empty.
//
// There's a root for each bit width of size, and a block's first two words are its branches. Its
// third is its reach, which no alignment that's found in it or below it exceeds. Most gaps hold no
// aligned address at all, so that rules out many sizes at once. The reach may be too high after a
// removal, until a search lowers it.
import ./blocks { granule, header_size, min_block, no_block, padding, set_word, word, word_size }

// The table of roots is in the region, at `table`. `occupied` has a bit for each root with a block.
pub type Misfits { table: Int, occupied: u64 = 0 }

pub fn Misfits.new(table: Int) -> Misfits { Misfits { table } }

pub fn table_size(region_size: Size) -> Int { (region_size.bit_width() + 1) * word_size }

pub inline fn Misfits.is_empty(self) -> Bool { @occupied == 0 }

// Returns false only if no misfit's size is in `low..high`.
pub inline fn Misfits.may_have(self, low: Int, high: Int) -> Bool {
  if @occupied == 0 or low == high { return false }
  widths = @occupied >> low.bit_width()
  widths != 0 and low.bit_width() + widths.trailing_zeros() <= high.bit_width()
}

pub fn Misfits.insert(edit self, edit region: [u8], block: Int, size: Int) {
  for side in 0..2 { set_word(edit region, branch_slot(block, side), no_block) }
  reach = own_reach(block, size)
  set_reach(edit region, block, size, reach)

  var slot = @root_slot(size.bit_width()), path = Path.root(size.bit_width())
  while word(region, slot) != no_block {
    node = word(region, slot)
    set_reach(edit region, node, size, max(reach_of(region, node, size), reach))
    side = path.side_for(block, size)
    (slot, path) = (branch_slot(node, side), path.extended(side))
  }

  set_word(edit region, slot, block)
  @occupied |= u64(1) << size.bit_width()
}

// Gives the block's place to a leaf from below it, if there is one.
pub fn Misfits.remove(edit self, edit region: [u8], block: Int, size: Int) {
  slot = @slot_of(region, block, size)
  var leaf = block, leaf_slot = slot
  loop {
    below = branch_slot(leaf, Int(word(region, branch_slot(leaf, 0)) == no_block))
    if word(region, below) == no_block { break }
    (leaf, leaf_slot) = (word(region, below), below)
  }

  set_word(edit region, leaf_slot, no_block)
  if leaf != block {
    region.copy_items(block, leaf, 2 * word_size)
    set_reach(edit region, leaf, size, reach_of(region, block, size))
    set_word(edit region, slot, leaf)
  }

  width = size.bit_width()
  if word(region, @root_slot(width)) == no_block { @occupied &= ~(u64(1) << width) }
}

// Returns the smallest block that can hold `size` bytes at this alignment, if that's smaller than
// `rival`. Otherwise it returns `rival`, which may be no_block.
pub fn Misfits.improve_on(self, edit region: [u8], rival: Int, size: Int, alignment: Int) -> Int {
  best_size = if rival == no_block { Int.max_value() } else { header_size(region, rival) }
  var search = Search { size, alignment, best: rival, best_size }
  var widths = @occupied & (u64.max_value() <<% size.bit_width())
  while widths != 0 and search.best == rival {
    width = widths.trailing_zeros()
    path = Path.root(width)
    if path.lowest >= best_size { break }
    search.visit(edit region, word(region, @root_slot(width)), path)
    widths &= widths - 1
  }

  search.best
}

// What a path says about the blocks below it: their sizes are in `lowest..lowest + span`, and the
// bits of their negated addresses below `next_bit` are `low_padding`.
type Path { lowest: Int, span: Int, low_padding: Int = 0, next_bit: Int = granule }

inline fn Path.root(width: Int) -> Path {
  Path { lowest: 1 << (width - 1), span: 1 << (width - 1) }
}

inline fn Path.extended(self, side: Int) -> Path {
  if @span > granule {
    Path { ..self, lowest: @lowest + side * (@span / 2), span: @span / 2 }
  } else {
    Path { ..self, low_padding: @low_padding + side * @next_bit, next_bit: 2 * @next_bit }
  }
}

inline fn Path.side_for(self, block: Int, size: Int) -> Int {
  Int(if @span > granule { (size & (@span / 2)) != 0 } else { (-block & @next_bit) != 0 })
}

type Search { size: Int, alignment: Int, best: Int, best_size: Int }

fn Search.visit(edit self, edit region: [u8], node: Int, path: Path) {
  least_needed = @size + (path.low_padding & (@alignment - 1))
  if least_needed >= path.lowest + path.span or max(path.lowest, @size) >= @best_size { return }
  if reach_of(region, node, path.lowest) < @alignment { return }

  node_size = header_size(region, node)
  if @size + padding(node, @alignment) <= node_size < @best_size {
    (@best, @best_size) = (node, node_size)
  }

  var reach = own_reach(node, node_size)
  for side in 0..2 {
    below = word(region, branch_slot(node, side))
    if below == no_block { continue }

    // allow(may-not-terminate): a path has at most one step for each bit of a size and an address.
    @visit(edit region, below, path.extended(side))
    reach = max(reach, reach_of(region, below, node_size))
  }

  set_reach(edit region, node, node_size, reach)
}

// A block can be cut at an address with some alignment only if this is at least that alignment.
fn own_reach(block: Int, size: Int) -> Int { (block - 1) ^ (block + size - min_block) }

// The smallest blocks have no room for a reach, so none under their root has one. The size can be
// that of any block under the same root.
inline fn has_reach(size: Int) -> Bool { size >= 2 * min_block }

inline fn reach_of(region: [u8], node: Int, size: Int) -> Int {
  if has_reach(size) { word(region, node + 2 * word_size) } else { Int.max_value() }
}

inline fn set_reach(edit region: [u8], node: Int, size: Int, reach: Int) {
  if has_reach(size) { set_word(edit region, node + 2 * word_size, reach) }
}

fn Misfits.slot_of(self, region: [u8], block: Int, size: Int) -> Int {
  var slot = @root_slot(size.bit_width()), path = Path.root(size.bit_width())
  while word(region, slot) != block {
    node = word(region, slot)
    if node == no_block {
      panic("a misfit is on the path that its size and address spell")
    }

    side = path.side_for(block, size)
    (slot, path) = (branch_slot(node, side), path.extended(side))
  }

  slot
}

inline fn Misfits.root_slot(self, width: Int) -> Int { @table + width * word_size }

inline fn branch_slot(node: Int, side: Int) -> Int { node + side * word_size }
