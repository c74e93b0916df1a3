// What it means for the trie to be right. The rules only relate a block to the ones that it links
// to, so they're easy to keep through an edit. What a search needs follows from them by induction.
part of trie

// Where a block has its two branches, after the two words of its item, and where those stop.
const left_link = 16
const right_link = 24
pub const links_stop = 32

// Two blocks are at least this far apart, so that one's links leave room for the other's header.
const spacing = links_stop + 8

// `bit` is the number of a node's low bits that the path to it leaves open. The blocks behind a
// node get older toward the end of its list.
pub spec data Member { size: Int, bit: Int, is_node: Bool, age: Int }

pub spec data Shape { table: Int, max_size: Int, members: SpecMap<Int, Member>, clock: Int }

pub spec fn Shape.has(self, block: Int) -> Bool { @members.has(block) }

spec fn Shape.member(self, block: Int) -> Member {
  @members.get(block) else Member { size: 0, bit: 0, is_node: false, age: 0 }
}

pub spec fn Shape.size(self, block: Int) -> Int { @member(block).size }

spec fn Shape.bit(self, block: Int) -> Int { @member(block).bit }

spec fn Shape.bin(self, block: Int) -> Int { bin_for(@size(block)) }

spec fn Shape.path(self, block: Int) -> Int { prefix(@size(block), @bit(block)) }

spec fn Shape.is_node(self, block: Int) -> Bool { @has(block) and @member(block).is_node }

pub spec fn Shape.table_end(self) -> Int { @table + 8 * (bin_for(@max_size) + 1) }

spec fn Shape.root(self, region: [u8], bin: Int) -> Int { word_at(region, slot_in(@table, bin)) }

spec fn slot_in(table: Int, bin: Int) -> Int { table + 8 * bin }

pub spec fn bin_for(size: Int) -> Int {
  opaque

  claim result >= 0

  if 0 <= size <= size_bound {
    (max(size.bit_width() - 5, 4) - 4) * 16 + (size >> max(size.bit_width() - 5, 4))
  } else {
    0
  }
}

spec fn root_bit(bin: Int) -> Int { max(bin / 16 + 3, 4) }

// A size without its low bits. Any limit on `bit` would do that's above a size's width and
// below 64.
spec fn prefix(size: Int, bit: Int) -> Int {
  opaque
  if 0 <= size <= size_bound and 0 <= bit <= 60 { size >> bit } else { 0 }
}

// The words that the trie may write.
pub spec fn Shape.owns(self, at: Int) -> Bool {
  touches(at, @table, @table_end())
    or any block: Int { @has(block) and touches(at, block, block + links_stop) }
}

pub spec fn Shape.has_room_for(self, block: Int, size: Int) -> Bool {
  @table_end() + 8 <= block <= size_bound and 0 <= size <= @max_size and every other: Int {
    if @has(other) { other + spacing <= block or block + spacing <= other }
  }
}

pub spec fn Shape.adds(self, before: Shape, block: Int, size: Int) -> Bool {
  @table == before.table
    and @max_size == before.max_size
    and @has(block)
    and @size(block) == size
    and every other: Int {
      other == block or (@has(other) == before.has(other) and @size(other) == before.size(other))
    }
}

pub spec fn Shape.drops(self, before: Shape, block: Int) -> Bool {
  @table == before.table and @max_size == before.max_size and not @has(block) and every other: Int {
    other == block or (@has(other) == before.has(other) and @size(other) == before.size(other))
  }
}

spec fn Shape.with_member(self, block: Int, member: Member) -> Shape {
  Shape { ..self, members: @members.with_entry(block, member), clock: @clock + 1 }
}

// Drops a block. If it was a node, the heir becomes one in its place.
spec fn Shape.handed_over(self, block: Int, heir: Int) -> Shape {
  members = if @is_node(block) and @has(heir) {
    @members.with_entry(heir, Member { ..@member(heir), bit: @bit(block), is_node: true })
  } else {
    @members
  }

  Shape { ..self, members: members.without(block) }
}

pub spec fn Trie.is_new(self, table: Int, max_size: Int) -> Bool {
  @table == table
    and @shape.table == table
    and @shape.max_size == max_size
    and @shape.clock == 0
    and (every block: Int { not @shape.has(block) })
    and every index in 0..13 { @occupied[index] == 0 }
}

spec fn Trie.is_occupied(self, bin: Int) -> Bool {
  0 <= bin < 13 * 64 and has_bit(@occupied[bin / 64], bin % 64)
}

pub spec fn Trie.is_valid(self, region: [u8]) -> Bool {
  opaque
  @table == @shape.table and @shape.matches(region) and every bin in 0..13 * 64 {
    @is_occupied(bin) == (bin <= bin_for(@shape.max_size) and @shape.root(region, bin) != no_block)
  }
}

spec fn Shape.matches(self, region: [u8]) -> Bool {
  0 <= @max_size <= size_bound
    and @is_spaced()
    and (every bin in 0..=bin_for(@max_size) { @has_right_root(region, bin) })
    and (every block: Int {
      if @has(block) { @is_in_place(region, block) }
    })
    and (every block: Int {
      if @has(block) { @has_right_list(region, block) }
    })
    and (every block: Int {
      if @has(block) { @has_right_branch(region, block, 0) }
    })
    and (every block: Int {
      if @has(block) { @has_right_branch(region, block, 1) }
    })
    and (every block: Int {
      if @has(block) { @is_linked_to(region, block) }
    })
}

spec fn Shape.has_right_root(self, region: [u8], bin: Int) -> Bool {
  root = @root(region, bin)
  root == no_block
    or (@is_node(root)
      and @bin(root) == bin
      and @bit(root) == root_bit(bin)
      and word_at(region, root + 8) == slot_in(@table, bin))
}

spec fn Shape.is_in_place(self, region: [u8], block: Int) -> Bool {
  0 <= @size(block) <= @max_size
    and @bin(block) <= bin_for(@max_size)
    and number_at(region, block) == @size(block)
    and @member(block).age < @clock
    and if @is_node(block) { 0 <= @bit(block) <= 56 }
}

spec fn Shape.has_right_list(self, region: [u8], block: Int) -> Bool {
  next = word_at(region, block)
  next == no_block
    or (@has(next)
      and not @is_node(next)
      and @size(next) == @size(block)
      and word_at(region, next + 8) == block
      and (@is_node(block) or @member(next).age < @member(block).age))
}

spec fn Shape.has_right_branch(self, region: [u8], node: Int, side: Int) -> Bool {
  below = word_at(region, node + left_link + 8 * side)
  below == no_block
    or (@is_node(node)
      and @is_node(below)
      and @bin(below) == @bin(node)
      and @bit(below) == @bit(node) - 1
      and @path(below) == 2 * @path(node) + side
      and word_at(region, below + 8) == node + left_link + 8 * side)
}

spec fn Shape.is_linked_to(self, region: [u8], block: Int) -> Bool {
  slot = word_at(region, block + 8)
  word_at(region, slot) == block
    and (slot == slot_in(@table, @bin(block)) or @has(slot) or @has(slot - 16) or @has(slot - 24))
}

// Whether a node of this size, with this many bits left open, may go in a slot.
spec fn Shape.is_slot_for(self, slot: Int, size: Int, bit: Int) -> Bool {
  0 <= bit <= 56
    and ((slot == slot_in(@table, bin_for(size)) and bit == root_bit(bin_for(size)))
      or @is_branch_for(slot - 16, 0, size, bit)
      or @is_branch_for(slot - 24, 1, size, bit))
}

spec fn Shape.is_branch_for(self, node: Int, side: Int, size: Int, bit: Int) -> Bool {
  @is_node(node)
    and @bin(node) == bin_for(size)
    and @bit(node) == bit + 1
    and prefix(size, bit) == 2 * @path(node) + side
}

spec fn Shape.shares_prefix(self, block: Int, node: Int) -> Bool {
  @bin(block) == @bin(node) and prefix(@size(block), @bit(node)) == @path(node)
}

spec fn Shape.parent(self, region: [u8], block: Int) -> Int {
  slot = word_at(region, block + 8)
  if @has(slot) { slot } else if @has(slot - 16) { slot - 16 } else { slot - 24 }
}

// This falls with each step toward the root.
spec fn Shape.depth(self, block: Int) -> Int {
  max(if @is_node(block) { 56 - @bit(block) } else { 56 + @clock - @member(block).age }, 0)
}

spec fn Shape.is_under(self, region: [u8], block: Int, top: Int) -> Bool {
  opaque

  decreases @depth(block)
  claim if result { @has(block) and @has(top) }
  claim if @has(block) and block == top { result }

  above = @parent(region, block)
  @has(block)
    and (block == top or (@depth(above) < @depth(block) and @is_under(region, above, top)))
}

// Whether a search from this node will meet a block that's no larger than the given one.
spec fn Shape.leads_below(self, region: [u8], node: Int, block: Int) -> Bool {
  node != no_block and (@is_under(region, block, node) or @size(node) <= @size(block))
}

// Bins and prefixes

proof fn bin_settles_prefix(size: Size) {
  claim root_bit(bin_for(size)) == max(size.bit_width() - 5, 4) by bits
  claim bin_for(size) == (root_bit(bin_for(size)) - 4) * 16 + prefix(size, root_bit(bin_for(size)))
  claim bin_for(size) == (root_bit(bin_for(size)) - 4) * 16 + (size >> root_bit(bin_for(size)))
  claim bin_for(size) < 13 * 64 - 1
}

proof fn bins_order_sizes() {
  claim every a: Size {
    every b: Size {
      if bin_for(a) < bin_for(b) { a < b }
    }
  } by {
    if b <= a { bins_are_in_order(b, a) }
  }
}

proof fn prefix_grows(size: Size, bit: Int) {
  require 0 <= bit < 60
  claim prefix(size, bit) == 2 * prefix(size, bit + 1) + ((size >> bit) & 1) by bits
}

proof fn prefix_shrinks(a: Size, b: Size, low: Int, high: Int) {
  require 0 <= low <= high <= 60, prefix(a, low) == prefix(b, low)
  decreases high - low
  claim prefix(a, high) == prefix(b, high)

  if low < high {
    prefix_grows(a, low)
    prefix_shrinks(a, b, low + 1, high)
  }
}

proof fn prefixes_order_sizes(bit: Int) {
  require 0 <= bit < 60
  claim every size: Size { 0 <= prefix(size, bit) - 2 * prefix(size, bit + 1) <= 1 }

  claim every a: Size {
    every b: Size {
      if prefix(a, bit) < prefix(b, bit) { a < b }
    }
  }
}

// Searches

proof fn Shape.slot_holds_node(self, region: [u8], slot: Int, size: Int, bit: Int) {
  require @matches(region),
    0 <= size <= @max_size,
    @is_slot_for(slot, size, bit),
    word_at(region, slot) != no_block

  spec node = word_at(region, slot)
  claim @is_node(node)
    and @bin(node) == bin_for(size)
    and @bit(node) == bit
    and @path(node) == prefix(size, bit)

  bins_are_in_order(size, @max_size)
  prove @has_right_root(region, bin_for(size))
  prove @has(node)
  bin_settles_prefix(size)
  bin_settles_prefix(@size(node))
}

// A block is a root, or else its parent links to it.
proof fn Shape.goes_up(self, region: [u8], block: Int) {
  require @matches(region), @has(block)

  spec above = @parent(region, block)
  claim (not @has(above) and @root(region, @bin(block)) == block)
    or (@has(above)
      and @depth(above) < @depth(block)
      and @bin(above) == @bin(block)
      and ((word_at(region, above) == block
          and @size(above) == @size(block)
          and not @is_node(block))
        or word_at(region, above + left_link) == block
        or word_at(region, above + right_link) == block))
}

proof fn Shape.is_under_root(self, region: [u8], block: Int) {
  require @matches(region), @has(block)
  decreases @depth(block)
  claim @is_under(region, block, @root(region, @bin(block)))

  if @has(@parent(region, block)) { @is_under_root(region, @parent(region, block)) }
}

proof fn Shape.all_are_under_roots(self, region: [u8]) {
  require @matches(region)
  claim every block: Int {
    if @has(block) { @is_under(region, block, @root(region, @bin(block))) }
  } by {
    if @has(block) { @is_under_root(region, block) }
  }
}

proof fn Shape.under_shares_prefix(self, region: [u8], block: Int, top: Int) {
  require @matches(region), @is_node(top), @is_under(region, block, top)
  decreases @depth(block)
  claim @shares_prefix(block, top) and if @is_node(block) { @bit(block) <= @bit(top) }

  if block != top {
    above = @parent(region, block)
    @goes_up(region, block)
    @under_shares_prefix(region, above, top)
    if @is_node(block) {
      prefix_grows(@size(block), @bit(block))
      prefix_shrinks(@size(block), @size(above), @bit(above), @bit(top))
    }
  }
}

proof fn Shape.under_a_branch(self, region: [u8], block: Int, top: Int) {
  require @matches(region), @is_node(top), @is_under(region, block, top)
  decreases @depth(block)
  claim (@size(block) == @size(top) and (block == top or not @is_node(block)))
    or @is_under(region, block, word_at(region, top + left_link))
    or @is_under(region, block, word_at(region, top + right_link))

  if block != top { @under_a_branch(region, @parent(region, block), top) }
}

// Each block under a node has the node's size, or is under the branch that its next bit picks.
proof fn Shape.branches_split(self, region: [u8], node: Int) {
  require @matches(region), @is_node(node)

  spec (left, right) = (word_at(region, node + left_link), word_at(region, node + right_link))
  claim @has_right_branch(region, node, 0) and @has_right_branch(region, node, 1)
  claim every block: Int {
    if @is_under(region, block, node) {
      @size(block) == @size(node)
        or @is_under(region, block, left)
        or @is_under(region, block, right)
    }
  } by {
    if @is_under(region, block, node) { @under_a_branch(region, block, node) }
  }

  claim every block: Int {
    if @is_under(region, block, left) { prefix(@size(block), @bit(node) - 1) == 2 * @path(node) }
  } by {
    if @is_under(region, block, left) { @under_shares_prefix(region, block, left) }
  }

  claim every block: Int {
    if @is_under(region, block, right) {
      prefix(@size(block), @bit(node) - 1) == 2 * @path(node) + 1
    }
  }
}

proof fn Shape.branches_are_under(self, region: [u8], node: Int, top: Int) {
  require @matches(region), @is_node(node), @is_under(region, node, top)

  spec (left, right) = (word_at(region, node + left_link), word_at(region, node + right_link))
  claim left == no_block or @is_under(region, left, top)
  claim right == no_block or @is_under(region, right, top)
}

proof fn Shape.leftmost_leads_below(self, region: [u8], node: Int, top: Int) {
  require @matches(region), @is_node(node), @is_under(region, node, top)

  spec left = word_at(region, node + left_link)
  spec leftmost = if left != no_block { left } else { word_at(region, node + right_link) }
  claim leftmost == no_block or (@is_node(leftmost) and @is_under(region, leftmost, top))
  claim every block: Int {
    if @is_under(region, block, node) {
      @size(block) == @size(node) or @leads_below(region, leftmost, block)
    }
  }

  @branches_split(region, node)
  @branches_are_under(region, node, top)
  if leftmost != no_block { prefixes_order_sizes(@bit(node) - 1) }
}

// Edits

pub proof fn Trie.starts_valid(self, region: [u8], table: Int, max_size: Size) {
  require @is_new(table, max_size), 0 < table <= size_bound
  require every at in table..@shape.table_end() { word_at(region, at) == 0 }
  claim @is_valid(region)
}

pub proof fn Trie.survives(self, before: [u8], after: [u8]) {
  require @is_valid(before)
  require every at: Int {
    if @shape.reads(at) { word_at(after, at) == word_at(before, at) }
  }

  claim @is_valid(after)

  prove every block: Int {
    if @shape.has(block) {
      word_at(after, block - 8) == word_at(before, block - 8)
        and word_at(after, block) == word_at(before, block)
        and word_at(after, block + 8) == word_at(before, block + 8)
        and word_at(after, block + left_link) == word_at(before, block + left_link)
        and word_at(after, block + right_link) == word_at(before, block + right_link)
    }
  }

  prove every bin in 0..=bin_for(@shape.max_size) {
    @shape.root(after, bin) == @shape.root(before, bin)
  }
}

// The words that the trie depends on.
pub spec fn Shape.reads(self, at: Int) -> Bool {
  @table <= at <= @table_end() - 8
    or any block: Int { @has(block) and block - 8 <= at <= block + right_link }
}

// Whether the only change is to point a slot at an item, and the item back at the slot.
spec fn Shape.attaches(self, before: [u8], after: [u8], slot: Int, item: Int) -> Bool {
  (every bin in 0..=bin_for(@max_size) {
    @root(after, bin) == if slot == slot_in(@table, bin) { item } else { @root(before, bin) }
  })
    and every block: Int {
      if @has(block) {
        word_at(after, block - 8) == word_at(before, block - 8)
          and word_at(after, block) == (if slot == block { item } else { word_at(before, block) })
          and word_at(after, block + 8)
            == (if item == block { slot } else { word_at(before, block + 8) })
          and word_at(after, block + left_link)
            == (if slot == block + left_link { item } else { word_at(before, block + left_link) })
          and word_at(after, block + right_link)
            == (if slot == block + right_link { item } else { word_at(before, block + right_link) })
      }
    }
}

spec fn Shape.is_slot(self, slot: Int) -> Bool {
  (@table <= slot < @table_end() and (slot - @table) % 8 == 0)
    or @has(slot)
    or @has(slot - 16)
    or @has(slot - 24)
}

spec fn Shape.is_spaced(self) -> Bool {
  0 < @table <= size_bound
    and bin_for(@max_size) < 13 * 64
    and (every block: Int {
      if @has(block) { @table_end() + 8 <= block <= size_bound }
    })
    and every a: Int {
      every b: Int {
        if @has(a) and @has(b) and a < b { a + spacing <= b }
      }
    }
}

proof fn linking_keeps_shape(
  shape: Shape,
  before: [u8],
  middle: [u8],
  after: [u8],
  slot: Int,
  block: Int,
  size: Int,
  bit: Int,
) {
  spec next = word_at(before, slot)
  spec now =
    shape.with_member(block, Member { size, bit, is_node: not shape.has(slot), age: shape.clock })

  require shape.matches(before), shape.has_room_for(block, size), number_at(before, block) == size
  require word_at(before, block + left_link) == no_block,
    word_at(before, block + right_link) == no_block
  require (shape.is_node(slot) and shape.size(slot) == size)
    or (next == no_block and shape.is_slot_for(slot, size, bit))
  require now.attaches(before, middle, block, next), now.attaches(middle, after, slot, block)

  claim now.matches(after)

  bins_are_in_order(size, shape.max_size)
  prove now.is_spaced() and now.has(block) and not shape.has(block)
  prove word_at(after, slot) == block
    and word_at(after, block + 8) == slot
    and word_at(after, block) == next
  prove every bin in 0..=bin_for(shape.max_size) { now.has_right_root(after, bin) }
  prove every other: Int {
    if now.has(other) { now.is_in_place(after, other) }
  }

  prove every other: Int {
    if now.has(other) { now.has_right_list(after, other) }
  }

  prove every other: Int {
    if now.has(other) { now.has_right_branch(after, other, 0) }
  }

  prove every other: Int {
    if now.has(other) { now.has_right_branch(after, other, 1) }
  }

  prove every other: Int {
    if now.has(other) { now.is_linked_to(after, other) }
  }
}

proof fn unlinking_keeps_shape(shape: Shape, before: [u8], after: [u8], block: Int) {
  spec (next, slot) = (word_at(before, block), word_at(before, block + 8))
  spec now = shape.handed_over(block, next)

  require shape.matches(before), shape.has(block)
  require word_at(before, block + left_link) == no_block,
    word_at(before, block + right_link) == no_block
  require shape.attaches(before, after, slot, next)

  claim now.matches(after)

  shape.hands_over(block, next)
  shape.goes_up(before, block)
  prove shape.is_linked_to(before, block) and shape.has_right_list(before, block)
  prove word_at(after, slot) == next
  prove every bin in 0..=bin_for(shape.max_size) { now.has_right_root(after, bin) }
  prove every other: Int {
    if now.has(other) { now.is_in_place(after, other) }
  }

  prove every other: Int {
    if now.has(other) { now.has_right_list(after, other) }
  }

  prove every other: Int {
    if now.has(other) { now.has_right_branch(after, other, 0) }
  }

  prove every other: Int {
    if now.has(other) { now.has_right_branch(after, other, 1) }
  }

  prove every other: Int {
    if now.has(other) { now.is_linked_to(after, other) }
  }
}

proof fn Shape.hands_over(self, block: Int, heir: Int) {
  spec now = @handed_over(block, heir)

  require @has(block), heir != block

  claim now.drops(self, block) and now.clock == @clock
  claim every other: Int {
    if other != block {
      now.member(other)
        == if other == heir and @has(heir) and @is_node(block) {
          Member { ..@member(heir), bit: @bit(block), is_node: true }
        } else {
          @member(other)
        }
    }
  }
}

// Whether a block may take a node's place.
spec fn Shape.is_heir(self, region: [u8], heir: Int, node: Int) -> Bool {
  @has(heir)
    and heir != node
    and word_at(region, heir + left_link) == no_block
    and word_at(region, heir + right_link) == no_block
    and (heir == word_at(region, node)
      or (word_at(region, node) == no_block
        and @is_node(heir)
        and @shares_prefix(heir, node)
        and @bit(heir) < @bit(node)))
}

// Whether the heir has left its slot, and has taken the node's slot and its branches.
spec fn Shape.inherits(self, before: [u8], after: [u8], node: Int, heir: Int) -> Bool {
  (slot, left_slot) = (word_at(before, node + 8), word_at(before, heir + 8))
  left = if left_slot == node + left_link { no_block } else { word_at(before, node + left_link) }
  right = if left_slot == node + right_link { no_block } else { word_at(before, node + right_link) }
  (every bin in 0..=bin_for(@max_size) {
    @root(after, bin) == if slot == slot_in(@table, bin) { heir } else { @root(before, bin) }
  })
    and every block: Int {
      if @has(block) and block != node {
        word_at(after, block - 8) == word_at(before, block - 8)
          and word_at(after, block) == word_at(before, block)
          and word_at(after, block + 8)
            == (if block == heir {
              slot
            } else if block == left {
              heir + left_link
            } else if block == right {
              heir + right_link
            } else {
              word_at(before, block + 8)
            })
          and word_at(after, block + left_link)
            == (if block == heir {
              left
            } else if block + left_link == slot {
              heir
            } else if block + left_link == left_slot {
              no_block
            } else {
              word_at(before, block + left_link)
            })
          and word_at(after, block + right_link)
            == (if block == heir {
              right
            } else if block + right_link == slot {
              heir
            } else if block + right_link == left_slot {
              no_block
            } else {
              word_at(before, block + right_link)
            })
      }
    }
}

proof fn Shape.slots_of_heir(self, region: [u8], heir: Int, node: Int) {
  spec (slot, left_slot) = (word_at(region, node + 8), word_at(region, heir + 8))

  require @matches(region), @is_node(node), @is_heir(region, heir, node)

  claim word_at(region, slot) == node and word_at(region, left_slot) == heir
  claim slot == slot_in(@table, @bin(node))
    or @is_branch_for(slot - 16, 0, @size(node), @bit(node))
    or @is_branch_for(slot - 24, 1, @size(node), @bit(node))
  claim if heir == word_at(region, node) {
    left_slot == node and not @is_node(heir) and @size(heir) == @size(node)
  } else {
    @has(left_slot - 16) or @has(left_slot - 24)
  }

  claim @has_right_branch(region, node, 0)
    and @has_right_branch(region, node, 1)
    and @is_in_place(region, node)
  claim @shares_prefix(heir, node)
    and slot != left_slot
    and not heir <= slot < heir + links_stop
    and not node <= slot < node + links_stop

  prove @is_linked_to(region, node) and @is_linked_to(region, heir)
  @is_under_root(region, node)
  @under_shares_prefix(region, node, @root(region, @bin(node)))
}

proof fn inheriting_keeps_shape(shape: Shape, before: [u8], after: [u8], node: Int, heir: Int) {
  spec now = shape.handed_over(node, heir)

  require shape.matches(before), shape.is_node(node), shape.is_heir(before, heir, node)
  require shape.inherits(before, after, node, heir)

  claim now.matches(after)

  shape.hands_over(node, heir)
  shape.slots_of_heir(before, heir, node)
  prove word_at(after, word_at(before, node + 8)) == heir
  prove every bin in 0..=bin_for(shape.max_size) { now.has_right_root(after, bin) }
  prove every other: Int {
    if now.has(other) { now.is_in_place(after, other) }
  }

  prove every other: Int {
    if now.has(other) { now.has_right_list(after, other) }
  }

  prove every other: Int {
    if now.has(other) { now.has_right_branch(after, other, 0) }
  }

  prove every other: Int {
    if now.has(other) { now.has_right_branch(after, other, 1) }
  }

  prove every other: Int {
    if now.has(other) { now.is_linked_to(after, other) }
  }
}
