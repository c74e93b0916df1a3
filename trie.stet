// Finds the smallest free block of at least a given size.
//
// The trie's top levels are flattened into a table of bins, chosen by a size's five leading bits.
// Below that, each level branches on the next bit of the size. Every node is a free block whose
// size begins with the bits of the path to it, and further blocks of that size are in a list behind
// it. Only large blocks are here. The lowest sizes are in size_lists.stet, and their bins stay
// empty.
//
// A block's first two words are its item in that list (links.stet). The next two are its branches,
// which are empty unless it's a node.

part proofs/trie

import ./blocks { free_size, no_block, number_at, set_word, touches, word, word_at, word_size }
import ./links
import ./proofs/bits { clear_bit_if, set_bit }
import ./proofs/bounds { size_bound }

// The table of bins is in the region, at `table`. `occupied` has a bit for each bin with a block,
// and 13 words are enough for the bins of every size.
pub type Trie { table: Int, occupied: [u64; 13], pub readonly shape: ProofOnly<Shape> }

pub fn Trie.new(table: Int, region_size: Size) -> Trie {
  claim result.is_new(table, region_size)

  Trie {
    table,
    occupied: [0; 13],
    shape: proof_only(
      Shape { table, max_size: region_size, members: SpecMap<Int, Member>(), clock: 0 }
    ),
  }
}

pub fn table_size(region_size: Size) -> Int {
  claim result == 8 * (bin_for(region_size) + 1)

  (bin_of(region_size) + 1) * word_size
}

// The number of a size's low bits that its bin doesn't settle.
inline fn low_bits(size: Int) -> Int {
  claim if 0 <= size <= size_bound { result == root_bit(bin_for(size)) }

  max(size.bit_width() - 5, 4)
}

inline fn bin_of(size: Int) -> Int {
  claim if 0 <= size <= size_bound { result == bin_for(size) }

  (low_bits(size) - 4) * 16 + (size >> low_bits(size))
}

inline fn branch_slot(node: Int, side: Int) -> Int { node + (2 + side) * word_size }

inline fn branch(region: [u8], node: Int, side: Int) -> Int {
  word(region, branch_slot(node, side))
}

inline fn leftmost_branch(region: [u8], node: Int) -> Int {
  branch(region, node, Int(branch(region, node, 0) == no_block))
}

inline fn Trie.root_slot(self, bin: Int) -> Int { @table + bin * word_size }

inline fn Trie.attach(self, edit region: [u8], slot: Int, item: Int) {
  proved require @shape.is_spaced(), @shape.is_slot(slot), item == no_block or @shape.has(item)
  claim @shape.attaches(old region, region, slot, item)
  claim every at: Int {
    @shape.owns(at) or word_at(region, at) == word_at(old region, at)
  }

  links.attach(edit region, slot, item)
}

internal inline fn Trie.insert(edit self, edit region: [u8], block: Int, size: Int) {
  proved require @is_valid(region),
    @shape.has_room_for(block, size),
    number_at(region, block) == size
  claim @is_valid(region) and @shape.adds((old self).shape, block, size)
  claim every at: Int {
    @shape.owns(at) or word_at(region, at) == word_at(old region, at)
  }

  spec (before, first) = (self, region)
  bin = bin_of(size)
  set_word(edit region, branch_slot(block, 0), no_block)
  set_word(edit region, branch_slot(block, 1), no_block)
  proof before.survives(first, region)
  spec cleared = region
  (slot, bit) = @slot_for_size(region, size)
  proof bins_are_in_order(size, @shape.max_size)
  @shape = proof_only(
    @shape.with_member(block, Member {
      size,
      bit,
      is_node: not @shape.has(slot),
      age: @shape.clock,
    })
  )
  prove @shape.is_spaced() and @shape.is_slot(slot)
  @attach(edit region, block, word(region, slot))
  spec middle = region
  @attach(edit region, slot, block)
  @occupied[bin >> 6] |= u64(1) << (bin & 63)
  proof {
    linking_keeps_shape(before.shape, cleared, middle, region, slot, block, size, bit)
    prove @shape.root(region, bin) != no_block by { @shape.is_under_root(region, block) }
    set_bit(before.occupied[bin / 64], bin % 64)
  }
}

// Returns the list behind the node of this size, or else the empty branch where that node belongs,
// and the number of the size's bits that the path to it leaves open.
inline fn Trie.slot_for_size(self, region: [u8], size: Int) -> (Int, Int) {
  proved require @is_valid(region), 0 <= size <= @shape.max_size
  claim (@shape.is_node(result.0) and @shape.size(result.0) == size)
    or (word_at(region, result.0) == no_block and @shape.is_slot_for(result.0, size, result.1))

  proof bins_are_in_order(size, @shape.max_size)
  var slot = @root_slot(bin_of(size)), bit = low_bits(size)
  loop {
    node = word(region, slot)
    if node == no_block { return (slot, bit) }
    proof @shape.slot_holds_node(region, slot, size, bit)
    if free_size(region, node) == size { return (node, bit) }
    bit -= 1
    slot = branch_slot(node, side_at(size, bit))
  }
}

inline fn side_at(size: Int, bit: Int) -> Int {
  claim 0 <= result <= 1 and 0 <= bit
  claim if 0 <= size <= size_bound and bit < 60 {
    prefix(size, bit) == 2 * prefix(size, bit + 1) + result
  }

  (size >> bit) & 1
}

internal inline fn Trie.remove(edit self, edit region: [u8], block: Int, size: Int) {
  proved require @is_valid(region), @shape.has(block) and @shape.size(block) == size
  claim @is_valid(region) and @shape.drops((old self).shape, block)
  claim every at: Int {
    (old self).shape.owns(at) or word_at(region, at) == word_at(old region, at)
  }

  if leftmost_branch(region, block) != no_block {
    @replace_node(edit region, block)
    return
  }

  spec (before, first) = (self, region)
  prove @shape.is_linked_to(region, block) and @shape.has_right_list(region, block)
  @attach(edit region, links.slot_of(region, block), word(region, block))
  @shape = proof_only(@shape.handed_over(block, word_at(first, block)))
  proof unlinking_keeps_shape(before.shape, first, region, block)
  bin = bin_of(size)
  @occupied[bin >> 6] &= ~(u64(word(region, @root_slot(bin)) == no_block) << (bin & 63))
  proof clear_bit_if(before.occupied[bin / 64], bin % 64, @shape.root(region, bin) == no_block)
}

// Gives a node's place to the next block of its size, or else to a leaf from below it, whose size
// begins with the same bits.
fn Trie.replace_node(edit self, edit region: [u8], node: Int) {
  proved require @is_valid(region), @shape.has(node)
  proved require word_at(region, node + left_link) != no_block
    or word_at(region, node + right_link) != no_block
  claim @is_valid(region) and @shape.drops((old self).shape, node)
  claim every at: Int {
    (old self).shape.owns(at) or word_at(region, at) == word_at(old region, at)
  }

  spec (shape, first) = (@shape, region)
  var heir = word(region, node)
  if heir == no_block { heir = @leaf_below(region, node) }

  proof shape.slots_of_heir(first, heir, node)
  @attach(edit region, links.slot_of(region, heir), no_block)
  @attach(edit region, links.slot_of(region, node), heir)
  @attach(edit region, branch_slot(heir, 0), branch(region, node, 0))
  @attach(edit region, branch_slot(heir, 1), branch(region, node, 1))
  @shape = proof_only(@shape.handed_over(node, heir))
  proof inheriting_keeps_shape(shape, first, region, node, heir)
}

inline fn Trie.leaf_below(self, region: [u8], node: Int) -> Int {
  proved require @is_valid(region), @shape.is_node(node)
  claim @shape.is_node(result) and @shape.shares_prefix(result, node)
  claim result == node or @shape.bit(result) < @shape.bit(node)
  claim word_at(region, result + left_link) == no_block
    and word_at(region, result + right_link) == no_block

  var leaf = node
  while leftmost_branch(region, leaf) != no_block {
    proof @shape.branches_split(region, leaf)
    leaf = leftmost_branch(region, leaf)
  }

  proof @shape.under_shares_prefix(region, leaf, node)
  leaf
}

// Returns no_block if none is large enough.
internal inline fn Trie.smallest_from(self, region: [u8], size: Int) -> Int {
  proved require @is_valid(region), 0 <= size <= size_bound
  claim result == no_block or (@shape.has(result) and @shape.size(result) >= size)
  claim every block: Int {
    if @shape.has(block) and @shape.size(block) >= size {
      result != no_block and @shape.size(result) <= @shape.size(block)
    }
  }

  proof @shape.all_are_under_roots(region)
  proof bins_order_sizes()
  bin = bin_of(size)
  var node = no_block
  if @has_block_in(bin) {
    node = @smallest_in_bin_from(region, word(region, @root_slot(bin)), size)
  }

  if node == no_block {
    later = @first_occupied_from(bin + 1) else return no_block
    node = @smallest_below(region, word(region, @root_slot(later)))
  }

  // A block from the list is cheaper to remove than the node.
  behind = word(region, node)
  if behind != no_block { behind } else { node }
}

inline fn Trie.has_block_in(self, bin: Int) -> Bool {
  claim result == @is_occupied(bin)

  ((@occupied[bin >> 6] >> (bin & 63)) & 1) != 0
}

inline fn Trie.first_occupied_from(self, bin: Int) -> Int? {
  claim if result is some(found) { found >= bin and @is_occupied(found) }
  claim every other in bin..(result else (13 * 64)) { not @is_occupied(other) }

  var index = bin >> 6
  var bits = @occupied[index] & (u64.max_value() <<% (bin & 63))
  while bits == 0 {
    invariant every other in bin..64 * index { not @is_occupied(other) }
    invariant every bit in 0..64 {
      has_bit(bits, bit) == (64 * index + bit >= bin and has_bit(@occupied[index], bit))
    }

    index += 1
    bits = try @occupied.get(index)
  }

  index * 64 + bits.trailing_zeros()
}

// The answer is either on the path that the size spells, or in the last branch that leaves that
// path to the right.
inline fn Trie.smallest_in_bin_from(self, region: [u8], root: Int, size: Int) -> Int {
  proved require @is_valid(region), 0 <= size <= size_bound
  proved require @shape.is_node(root)
    and @shape.bin(root) == bin_for(size)
    and @shape.bit(root) == root_bit(bin_for(size))
  claim result == no_block
    or (@shape.has(result) and @shape.size(result) >= size and @shape.bin(result) == bin_for(size))
  claim every block: Int {
    if @shape.is_under(region, block, root) and @shape.size(block) >= size {
      result != no_block and @shape.size(result) <= @shape.size(block)
    }
  }

  spec shape = @shape
  proof bin_settles_prefix(size)
  proof bin_settles_prefix(shape.size(root))
  var best = no_block, best_size = Int.max_value(), larger = no_block
  var node = root, bit = low_bits(size)
  while node != no_block {
    invariant node == no_block
      or (shape.is_node(node)
        and shape.bin(node) == bin_for(size)
        and shape.bit(node) == bit
        and shape.path(node) == prefix(size, bit))
    invariant if best == no_block {
      best_size == Int.max_value()
    } else {
      shape.has(best)
        and shape.size(best) == best_size
        and best_size >= size
        and shape.bin(best) == bin_for(size)
    }

    invariant larger == no_block or (shape.is_node(larger) and shape.bin(larger) == bin_for(size))
    invariant 0 <= bit <= 56
    invariant every block: Int {
      if shape.is_under(region, block, larger) {
        prefix(shape.size(block), bit) > prefix(size, bit)
      }
    }

    invariant every block: Int {
      if shape.is_under(region, block, root) and shape.size(block) >= size {
        best_size <= shape.size(block)
          or shape.is_under(region, block, node)
          or shape.leads_below(region, larger, block)
      }
    }

    node_size = free_size(region, node)
    if node_size == size { return node }
    if size < node_size < best_size { (best, best_size) = (node, node_size) }

    proof shape.branches_split(region, node)
    prove larger == no_block or shape.is_under(region, larger, larger)
    bit -= 1
    right = branch(region, node, 1)
    node = branch(region, node, side_at(size, bit))
    proof prefixes_order_sizes(bit)
    if right != no_block and right != node { larger = right }
  }

  if larger == no_block { return best }
  candidate = @smallest_below(region, larger)
  prove shape.is_under(region, larger, larger)
  if free_size(region, candidate) < best_size { candidate } else { best }
}

// A node isn't ordered against those below it, so any on the leftmost path may be the smallest.
inline fn Trie.smallest_below(self, region: [u8], top: Int) -> Int {
  proved require @is_valid(region), @shape.is_node(top)
  claim @shape.is_under(region, result, top) and @shape.bin(result) == @shape.bin(top)
  claim every block: Int {
    if @shape.is_under(region, block, top) { @shape.size(result) <= @shape.size(block) }
  }

  spec shape = @shape
  proof shape.leftmost_leads_below(region, top, top)
  var best = top, node = leftmost_branch(region, top)
  while node != no_block {
    invariant shape.is_under(region, best, top)
    invariant every block: Int {
      if shape.is_under(region, block, top) {
        shape.size(best) <= shape.size(block) or shape.leads_below(region, node, block)
      }
    }

    if free_size(region, node) < free_size(region, best) { best = node }
    proof shape.leftmost_leads_below(region, node, top)
    node = leftmost_branch(region, node)
  }

  proof shape.under_shares_prefix(region, best, top)
  best
}

// Any block in a later bin is larger, which is why a search can take the first bin with a block.
pub proof fn bins_are_in_order(smaller: Size, larger: Size) {
  require smaller <= larger
  claim 0 <= bin_for(smaller) <= bin_for(larger) < 13 * 64

  bin_settles_prefix(smaller)
  bin_settles_prefix(larger)
}
