// Finds the smallest free block of at least a given size.
//
// The trie's top levels are flattened into a table of bins, chosen by a size's five leading bits.
// Below that, each level branches on the next bit of the size. Every node is a free block whose
// size begins with the bits of the path to it, and further blocks of that size are in a list behind
// it. Only large blocks are here. The lowest sizes are in size_lists.stet, and their bins stay
// empty.
//
// A block's first two words are its item in that list (links.stet). The next two are its branches,
// which are empty unless it's a node.
import ./blocks { header_size, no_block, set_word, word, word_size }
import ./links

// The table of bins is in the region, at `table`. `occupied` has a bit for each bin with a block.
pub type Trie { table: Int, occupied: [u64; 13] }

pub fn Trie.new(table: Int) -> Trie { Trie { table, occupied: [0; 13] } }

pub fn table_size(region_size: Size) -> Int { (bin_of(region_size) + 1) * word_size }

// The number of a size's low bits that its bin doesn't settle.
inline fn low_bits(size: Int) -> Int { max(size.bit_width() - 5, 4) }

inline fn bin_of(size: Int) -> Int { (low_bits(size) - 4) * 16 + (size >> low_bits(size)) }

inline fn branch_slot(node: Int, side: Int) -> Int { node + (2 + side) * word_size }

inline fn branch(region: [u8], node: Int, side: Int) -> Int {
  word(region, branch_slot(node, side))
}

inline fn leftmost_branch(region: [u8], node: Int) -> Int {
  branch(region, node, Int(branch(region, node, 0) == no_block))
}

inline fn Trie.root_slot(self, bin: Int) -> Int { @table + bin * word_size }

pub inline fn Trie.insert(edit self, edit region: [u8], block: Int, size: Int) {
  bin = bin_of(size)
  @occupied[bin >> 6] |= u64(1) << (bin & 63)
  for side in 0..2 { set_word(edit region, branch_slot(block, side), no_block) }
  slot = slot_for_size(region, @root_slot(bin), size)
  links.push(edit region, slot, block)
}

// Returns the list behind the node of this size, or else the empty branch where that node belongs.
inline fn slot_for_size(region: [u8], root_slot: Int, size: Int) -> Int {
  var slot = root_slot, bit = low_bits(size)
  loop {
    node = word(region, slot)
    if node == no_block { return slot }
    if header_size(region, node) == size { return node }
    bit -= 1
    slot = branch_slot(node, (size >> bit) & 1)
  }
}

pub inline fn Trie.remove(edit self, edit region: [u8], block: Int, size: Int) {
  if leftmost_branch(region, block) != no_block {
    replace_node(edit region, block)
    return
  }

  links.unlink(edit region, block)
  bin = bin_of(size)
  @occupied[bin >> 6] &= ~(u64(word(region, @root_slot(bin)) == no_block) << (bin & 63))
}

// Gives a node's place to the next block of its size, or else to a leaf from below it, whose size
// begins with the same bits.
fn replace_node(edit region: [u8], node: Int) {
  var heir = word(region, node)
  if heir == no_block {
    heir = node
    while leftmost_branch(region, heir) != no_block { heir = leftmost_branch(region, heir) }
    set_word(edit region, links.slot_of(region, heir), no_block)
  }

  links.attach(edit region, links.slot_of(region, node), heir)
  for side in 0..2 {
    links.attach(edit region, branch_slot(heir, side), branch(region, node, side))
  }
}

// Returns no_block if none is large enough.
pub inline fn Trie.smallest_from(self, region: [u8], size: Int) -> Int {
  bin = bin_of(size)
  var node = no_block
  if @has_block_in(bin) {
    node = smallest_in_bin_from(region, word(region, @root_slot(bin)), size)
  }

  if node == no_block {
    later = @first_occupied_from(bin + 1) else return no_block
    node = smallest_below(region, word(region, @root_slot(later)))
  }

  // A block from the list is cheaper to remove than the node.
  behind = word(region, node)
  if behind != no_block { behind } else { node }
}

inline fn Trie.has_block_in(self, bin: Int) -> Bool {
  ((@occupied[bin >> 6] >> (bin & 63)) & 1) != 0
}

inline fn Trie.first_occupied_from(self, bin: Int) -> Int? {
  var index = bin >> 6
  var bits = @occupied[index] & (u64.max_value() <<% (bin & 63))
  while bits == 0 {
    index += 1
    bits = try @occupied.get(index)
  }

  index * 64 + bits.trailing_zeros()
}

// The answer is either on the path that the size spells, or in the last branch that leaves that
// path to the right.
inline fn smallest_in_bin_from(region: [u8], root: Int, size: Int) -> Int {
  var best = no_block, best_size = Int.max_value(), larger = no_block
  var node = root, bit = low_bits(size)
  while node != no_block {
    node_size = header_size(region, node)
    if node_size == size { return node }
    if size < node_size < best_size { (best, best_size) = (node, node_size) }

    bit -= 1
    right = branch(region, node, 1)
    node = branch(region, node, (size >> bit) & 1)
    if right != no_block and right != node { larger = right }
  }

  if larger == no_block { return best }
  candidate = smallest_below(region, larger)
  if header_size(region, candidate) < best_size { candidate } else { best }
}

// A node isn't ordered against those below it, so any on the leftmost path may be the smallest.
inline fn smallest_below(region: [u8], top: Int) -> Int {
  var best = top, node = leftmost_branch(region, top)
  while node != no_block {
    if header_size(region, node) < header_size(region, best) { best = node }
    node = leftmost_branch(region, node)
  }

  best
}

// Any block in a later bin is larger, which is why a search can take the first bin with a block.
pub proof fn bins_are_in_order(smaller: Size, larger: Size) {
  require smaller <= larger
  claim 0 <= bin_of(smaller) <= bin_of(larger) < 13 * 64 by bits
}
