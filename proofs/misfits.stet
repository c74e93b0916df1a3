// What it means for the misfits' trie to be right. As in proofs/trie.stet, the rules only relate a
// block to the ones that it links to, and what a search needs follows from them by induction.
part of misfits

// `slot` is the word that links to the block.
pub spec data Member { size: Int, slot: Int, path: Path, depth: Int }

pub spec data Shape { table: Int, max_size: Int, members: SpecMap<Int, Member> }

pub spec fn Shape.has(self, block: Int) -> Bool { @members.has(block) }

spec fn Shape.member(self, block: Int) -> Member {
  @members.get(block) else Member { size: 0, slot: 0, path: Path { lowest: 0, span: 0 }, depth: 0 }
}

pub spec fn Shape.size(self, block: Int) -> Int { @member(block).size }

spec fn Shape.slot(self, block: Int) -> Int { @member(block).slot }

spec fn Shape.path(self, block: Int) -> Path { @member(block).path }

spec fn Shape.depth(self, block: Int) -> Int { @member(block).depth }

spec fn Shape.width(self, block: Int) -> Int { width_of(@size(block)) }

// A block of 64 bytes or more has its reach in its third word, after its two branches.
spec fn Shape.reach(self, region: [u8], block: Int) -> Int {
  if @size(block) >= 64 { word_at(region, block + 16) } else { Int.max_value() }
}

pub spec fn Shape.table_end(self) -> Int { @table + 8 * (width_of(@max_size) + 1) }

spec fn Shape.root(self, region: [u8], width: Int) -> Int {
  word_at(region, slot_in(@table, width))
}

spec fn slot_in(table: Int, width: Int) -> Int { table + 8 * width }

// The widest size is `size_bound`, which has 57 bits.
pub spec fn width_of(size: Int) -> Int {
  opaque

  claim 0 <= result <= 57

  if 0 <= size <= size_bound { size.bit_width() } else { 0 }
}

spec fn least_size(width: Int) -> Int {
  opaque
  if 1 <= width <= 57 { 1 << (width - 1) } else { 0 }
}

spec fn reach_for(block: Int, size: Int) -> Int {
  opaque

  claim result <= Int.max_value()

  if 0 < block <= size_bound and 32 <= size <= size_bound {
    (block - 1) ^ (block + size - 32)
  } else {
    0
  }
}

// How many of a block's bytes its branches and reach take.
spec fn link_bytes(size: Int) -> Int {
  if size >= 64 { 24 } else { 16 }
}

pub spec fn used_bytes(size: Int) -> Int {
  if size >= 512 { room_notes.stop } else { link_bytes(size) }
}

// Whether a word has a byte of a block's links or notes.
pub spec fn uses_word(block: Int, size: Int, at: Int) -> Bool {
  touches(at, block, block + link_bytes(size))
    or (size >= 512 and touches(at, block + room_notes.start, block + room_notes.stop))
}

// How far it has to be from a block to the next one in the trie.
spec fn spacing(size: Int) -> Int {
  if size >= 512 { 512 } else { 32 }
}

// The words that the trie may write.
pub spec fn Shape.owns(self, at: Int) -> Bool {
  touches(at, @table, @table_end())
    or any block: Int { @has(block) and uses_word(block, @size(block), at) }
}

// The words that the trie depends on.
pub spec fn Shape.reads(self, at: Int) -> Bool {
  @table <= at <= @table_end() - 8 or any block: Int {
    @has(block)
      and (block - 8 <= at <= block + link_bytes(@size(block)) - 8 or @is_note_word(block, at))
  }
}

pub spec fn Shape.has_room_for(self, block: Int, size: Int) -> Bool {
  @table_end() + 8 <= block <= size_bound
    and block % 16 == 0
    and 32 <= size <= @max_size
    and every other: Int {
      if @has(other) {
        other + spacing(@size(other)) <= block or block + spacing(size) <= other
      }
    }
}

pub spec fn Shape.adds(self, before: Shape, block: Int, size: Int) -> Bool {
  @table == before.table
    and @max_size == before.max_size
    and @has(block)
    and @size(block) == size
    and every other: Int {
      other == block or (@has(other) == before.has(other) and @size(other) == before.size(other))
    }
}

pub spec fn Shape.drops(self, before: Shape, block: Int) -> Bool {
  @table == before.table and @max_size == before.max_size and not @has(block) and every other: Int {
    other == block or (@has(other) == before.has(other) and @size(other) == before.size(other))
  }
}

pub spec fn Shape.holds(self, block: Int, size: Int, alignment: Int) -> Bool {
  @has(block) and fits(block, @size(block), size, alignment)
}

spec fn Shape.new_member(self, size: Int, slot: Int, path: Path) -> Member {
  depth = if @has(slot) {
    @depth(slot) + 1
  } else if @has(slot - 8) {
    @depth(slot - 8) + 1
  } else {
    0
  }

  Member { size, slot, path, depth }
}

spec fn Shape.with_member(self, block: Int, member: Member) -> Shape {
  Shape { ..self, members: @members.with_entry(block, member) }
}

spec fn Shape.without(self, block: Int) -> Shape {
  Shape { ..self, members: @members.without(block) }
}

spec fn Shape.with_slot(self, block: Int, slot: Int) -> Shape {
  if @has(block) { @with_member(block, Member { ..@member(block), slot }) } else { self }
}

spec fn Shape.handed_over(self, block: Int, heir: Int, size: Int, left: Int, right: Int) -> Shape {
  @with_slot(left, heir)
    .with_slot(right, heir + 8)
    .with_member(heir, Member { ..@member(block), size })
    .without(block)
}

pub spec fn Misfits.is_new(self, table: Int, max_size: Int) -> Bool {
  @table == table
    and @shape.table == table
    and @shape.max_size == max_size
    and @occupied == 0
    and every block: Int { not @shape.has(block) }
}

pub spec fn Misfits.has_no_roots(self) -> Bool { @occupied == 0 }

pub spec fn Misfits.has_every_width(self) -> Bool {
  every block: Int {
    if @shape.has(block) {
      has_bit(@occupied, @shape.width(block)) and 0 <= @shape.size(block) <= size_bound
    }
  }
}

pub spec fn Misfits.is_valid(self, region: [u8]) -> Bool {
  opaque
  @table == @shape.table
    and @shape.matches(region)
    and @shape.has_true_notes(region)
    and every width in 0..64 {
      has_bit(@occupied, width)
        == (width <= width_of(@shape.max_size) and @shape.root(region, width) != no_block)
    }
}

spec fn Shape.matches(self, region: [u8]) -> Bool {
  @is_spaced()
    and (every width in 0..=width_of(@max_size) { @has_right_root(region, width) })
    and (every block: Int {
      if @has(block) { @is_in_place(region, block) }
    })
    and (every block: Int {
      if @has(block) { @has_right_branch(region, block, 0) }
    })
    and (every block: Int {
      if @has(block) { @has_right_branch(region, block, 1) }
    })
    and (every block: Int {
      if @has(block) { @is_linked_to(region, block) }
    })
}

spec fn Shape.is_spaced(self) -> Bool {
  0 < @table <= size_bound
    and 0 <= @max_size <= size_bound
    and (every block: Int {
      if @has(block) { @table_end() + 8 <= block <= size_bound }
    })
    and every a: Int {
      every b: Int {
        if @has(a) and @has(b) and a < b { a + spacing(@size(a)) <= b }
      }
    }
}

spec fn Shape.has_right_root(self, region: [u8], width: Int) -> Bool {
  root = @root(region, width)
  root == no_block
    or (@has(root)
      and @width(root) == width
      and @path(root).is_root(width)
      and @slot(root) == slot_in(@table, width))
}

spec fn Shape.is_in_place(self, region: [u8], block: Int) -> Bool {
  block % 16 == 0
    and 32 <= @size(block) <= @max_size
    and @width(block) <= width_of(@max_size)
    and number_at(region, block) == @size(block)
    and @depth(block) >= 0
    and @path(block).covers(block, @size(block))
    and reach_for(block, @size(block)) <= @reach(region, block)
}

spec fn Shape.has_right_branch(self, region: [u8], node: Int, side: Int) -> Bool {
  below = word_at(region, node + 8 * side)
  below == no_block
    or (@has(below)
      and @slot(below) == node + 8 * side
      and @width(below) == @width(node)
      and (@size(below) >= 64) == (@size(node) >= 64)
      and @depth(below) == @depth(node) + 1
      and @path(node).steps_to(@path(below), side)
      and @reach(region, below) <= @reach(region, node))
}

spec fn Shape.is_linked_to(self, region: [u8], block: Int) -> Bool {
  slot = @slot(block)
  word_at(region, slot) == block
    and (slot == slot_in(@table, @width(block)) or @has(slot) or @has(slot - 8))
}

// Whether a block with this reach may go in the member's slot.
spec fn Shape.is_slot_for(self, region: [u8], block: Int, member: Member, reach: Int) -> Bool {
  member.path.covers(block, member.size)
    and member.depth >= 0
    and ((member.slot == slot_in(@table, width_of(member.size))
        and member.path.is_root(width_of(member.size)))
      or @is_branch_for(region, member.slot, 0, member, reach)
      or @is_branch_for(region, member.slot - 8, 1, member, reach))
}

spec fn Shape.is_branch_for(
  self,
  region: [u8],
  node: Int,
  side: Int,
  member: Member,
  reach: Int,
) -> Bool {
  @has(node)
    and @width(node) == width_of(member.size)
    and (@size(node) >= 64) == (member.size >= 64)
    and member.depth == @depth(node) + 1
    and @path(node).steps_to(member.path, side)
    and reach <= @reach(region, node)
}

spec fn Shape.parent(self, block: Int) -> Int { @owner(@slot(block)) }

spec fn Shape.owner(self, slot: Int) -> Int {
  if @has(slot) { slot } else { slot - 8 }
}

spec fn Shape.is_under(self, block: Int, top: Int) -> Bool {
  opaque

  decreases max(@depth(block), 0)
  claim if result { @has(block) and @has(top) }
  claim if @has(block) and block == top { result }

  above = @parent(block)
  @has(block) and (block == top or (0 <= @depth(above) < @depth(block) and @is_under(above, top)))
}

spec fn Shape.belongs_under(self, region: [u8], block: Int, top: Int) -> Bool {
  @width(block) == @width(top)
    and @path(top).covers(block, @size(block))
    and reach_for(block, @size(block)) <= @reach(region, block) <= @reach(region, top)
    and (block == top or @depth(block) > @depth(top))
}

// Paths

spec fn Path.is_root(self, width: Int) -> Bool {
  @lowest == least_size(width)
    and @span == least_size(width)
    and @low_padding == 0
    and @next_bit == 16
}

spec fn Path.steps_to(self, next: Path, side: Int) -> Bool {
  if @span > 16 {
    next.span == @span / 2
      and next.lowest == (if side == 0 { @lowest } else { @lowest + next.span })
      and next.low_padding == @low_padding
      and next.next_bit == @next_bit
  } else {
    next.span == @span
      and next.lowest == @lowest
      and next.next_bit == 2 * @next_bit
      and next.low_padding == (if side == 0 { @low_padding } else { @low_padding + @next_bit })
  }
}

spec fn Path.side_of(self, block: Int, size: Int) -> Int {
  opaque

  claim 0 <= result <= 1

  if (if @span > 16 { (size & (@span / 2)) != 0 } else { (-block & @next_bit) != 0 }) {
    1
  } else {
    0
  }
}

spec fn Path.covers(self, block: Int, size: Int) -> Bool {
  opaque

  claim if result {
    @lowest <= size < @lowest + @span
      and (@lowest >= 64) == (size >= 64)
      and (@lowest >= 512) == (size >= 512)
  }

  0 < block <= size_bound
    and 32 <= size <= size_bound
    and @span >= 16
    and @span.is_power_of_two()
    and @next_bit >= 16
    and @next_bit.is_power_of_two()
    and @lowest <= size < @lowest + @span
    and (@lowest >= 64 or @lowest + @span <= 64)
    and (@lowest >= 512 or @lowest + @span <= 512)
    and @lowest >= 0
    and (@lowest & (@span - 1)) == 0
    and (-block & (@next_bit - 1)) == @low_padding
}

proof fn least_size_of_width(width: Int) {
  require 1 <= width <= 57
  claim every size: Size { (width_of(size) >= width) == (size >= least_size(width)) }
}

proof fn width_is_monotonic(a: Size, b: Size) {
  require a <= b
  claim width_of(a) <= width_of(b)
}

proof fn widths_order_sizes() {
  claim every size: Size {
    if size >= 32 { width_of(size) >= 6 }
  }

  claim every a: Size {
    every b: Size {
      if width_of(a) < width_of(b) { a < b }
    }
  }
}

proof fn root_covers(block: Size, size: Size) {
  require block > 0, block % 16 == 0, size >= 32
  claim every path: Path {
    if path.is_root(width_of(size)) { path.covers(block, size) }
  }

  least = least_size(width_of(size))
  prove least.is_power_of_two()
    and least <= size < 2 * least
    and (least == 32 or least >= 64)
    and (least <= 256 or least >= 512)
    and (least & (least - 1)) == 0
}

proof fn halves(lowest: Size, span: Int, size: Size) {
  require 32 <= span <= 1 << 62,
    span.is_power_of_two(),
    (lowest & (span - 1)) == 0,
    lowest <= size < lowest + span
  claim (span / 2).is_power_of_two() and span % 2 == 0 by bits
  claim ((size & (span / 2)) != 0) == (size >= lowest + span / 2) by bits
  claim (lowest & (span / 2 - 1)) == 0 and ((lowest + span / 2) & (span / 2 - 1)) == 0 by bits
}

proof fn next_padding_bit(block: Size, bit: Int) {
  require 16 <= bit < 1 << 62, bit.is_power_of_two()
  claim (2 * bit).is_power_of_two() by bits
  claim (-block & (2 * bit - 1))
    == (-block & (bit - 1)) + (if (-block & bit) != 0 { bit } else { 0 }) by bits
  claim 0 <= (-block & (bit - 1)) < bit by bits
}

proof fn step_covers(path: Path, next: Path, block: Int, size: Int) {
  require path.covers(block, size), path.steps_to(next, path.side_of(block, size))
  claim next.covers(block, size)

  if path.span > 16 {
    halves(path.lowest, path.span, size)
  } else {
    next_padding_bit(block, path.next_bit)
  }
}

// A path covers whatever a longer one does. The node only shows that the path is a sensible one.
proof fn step_narrows(
  path: Path,
  next: Path,
  side: Int,
  node: Int,
  node_size: Int,
  block: Int,
  size: Int,
) {
  require path.covers(node, node_size), path.steps_to(next, side), next.covers(block, size)
  claim path.covers(block, size)

  if path.span <= 16 { next_padding_bit(block, path.next_bit) }
}

proof fn reach_bounds_alignment(block: Size, size: Size, alignment: Int) {
  require block > 0,
    size >= 32,
    alignment.is_power_of_two(),
    (-block & (alignment - 1)) + 32 <= size
  claim (block - 1) ^ (block + size - 32) >= alignment by bits
}

proof fn path_bounds_room(path: Path, block: Int, size: Int, alignment: Int) {
  require path.covers(block, size), room_notes.is_alignment(alignment)
  claim path.low_padding & (alignment - 1) <= gap_to(block, alignment)
  claim if fits(block, size, 32, alignment) { reach_for(block, size) >= alignment }

  blocks.gap_is_low_bits(block, alignment)
  if fits(block, size, 32, alignment) { reach_bounds_alignment(block, size, alignment) }
}

// Searches

spec fn Shape.has_found(self, search: Search) -> Bool {
  @holds(search.best, search.size, search.alignment) and @size(search.best) == search.best_size
}

spec fn Shape.improves(self, before: Search, after: Search) -> Bool {
  after.size == before.size
    and after.alignment == before.alignment
    and ((after.best == before.best and after.best_size == before.best_size)
      or (@has_found(after) and after.best_size < before.best_size))
}

spec fn Shape.has_searched(self, search: Search, top: Int) -> Bool {
  every block: Int {
    if @is_under(block, top) and @holds(block, search.size, search.alignment) {
      search.best_size <= @size(block)
    }
  }
}

proof fn Shape.slot_holds_node(self, region: [u8], block: Int, member: Member, reach: Int) {
  spec node = word_at(region, member.slot)

  require @matches(region),
    @has_room_for(block, member.size),
    @is_slot_for(region, block, member, reach),
    node != no_block

  claim @has(node)
    and @slot(node) == member.slot
    and @path(node) == member.path
    and @width(node) == width_of(member.size)
  claim (@size(node) >= 64) == (member.size >= 64) and (@size(node) >= 512) == (member.size >= 512)
  claim if member.size >= 64 {
    @allows_reach(region, node, max(@reach(region, node), reach))
  }

  width_is_monotonic(member.size, @max_size)
  prove @has_right_root(region, width_of(member.size))
  prove @has(node)
  prove @is_in_place(region, node)
}

// A block is a root, or else its parent links to it.
proof fn Shape.goes_up(self, region: [u8], block: Int) {
  require @matches(region), @has(block)

  spec above = @parent(block)
  claim (not @has(above) and @root(region, @width(block)) == block)
    or (@has(above)
      and 0 <= @depth(above) < @depth(block)
      and @width(above) == @width(block)
      and @reach(region, block) <= @reach(region, above)
      and ((word_at(region, above) == block and @path(above).steps_to(@path(block), 0))
        or (word_at(region, above + 8) == block and @path(above).steps_to(@path(block), 1))))
}

proof fn Shape.is_under_root(self, region: [u8], block: Int) {
  require @matches(region), @has(block)
  decreases max(@depth(block), 0)
  claim @is_under(block, @root(region, @width(block)))

  if @has(@parent(block)) { @is_under_root(region, @parent(block)) }
}

proof fn Shape.all_are_under_roots(self, region: [u8]) {
  require @matches(region)
  claim every block: Int {
    if @has(block) { @is_under(block, @root(region, @width(block))) }
  } by {
    if @has(block) { @is_under_root(region, block) }
  }
}

pub proof fn Misfits.widths_are_occupied(self, region: [u8]) {
  require @is_valid(region)
  claim @has_every_width()
  claim if @has_no_roots() {
    every block: Int { not @shape.has(block) }
  }

  @shape.all_are_under_roots(region)
}

proof fn Shape.covers_from_above(self, region: [u8], node: Int, top: Int, block: Int, size: Int) {
  require @matches(region), @is_under(node, top), @path(node).covers(block, size)
  decreases max(@depth(node), 0)
  claim @path(top).covers(block, size)
    and @width(node) == @width(top)
    and @reach(region, node) <= @reach(region, top)
  claim node == top or @depth(node) > @depth(top)

  if node != top {
    above = @parent(node)
    @goes_up(region, node)
    side = if word_at(region, above) == node and @path(above).steps_to(@path(node), 0) {
      0
    } else {
      1
    }

    step_narrows(@path(above), @path(node), side, above, @size(above), block, size)
    @covers_from_above(region, above, top, block, size)
  }
}

proof fn Shape.under_belongs(self, region: [u8], block: Int, top: Int) {
  require @matches(region), @is_under(block, top)
  claim @belongs_under(region, block, top)

  @covers_from_above(region, block, top, block, @size(block))
}

// The three ways to rule out a branch: by its path, its reach and its note.
proof fn Shape.bounds_room(self, region: [u8], node: Int, alignment: Int) {
  require @matches(region), @has_true_notes(region), @has(node), room_notes.is_alignment(alignment)

  spec path = @path(node)
  claim every block: Int {
    if @is_under(block, node) {
      @room(block, alignment) + (path.low_padding & (alignment - 1)) < path.lowest + path.span
        and @size(block) >= path.lowest
        and (@room(block, alignment) < 32 or @reach(region, node) >= alignment)
    }
  } by {
    if @is_under(block, node) {
      @under_belongs(region, block, node)
      path_bounds_room(path, block, @size(block), alignment)
    }
  }

  claim @has_at_most(node, alignment, @note(region, node, alignment))
}

proof fn Shape.under_a_branch(self, region: [u8], block: Int, top: Int) {
  require @matches(region), @is_under(block, top), block != top
  decreases max(@depth(block), 0)
  claim @is_under(block, word_at(region, top)) or @is_under(block, word_at(region, top + 8))

  if @parent(block) != top { @under_a_branch(region, @parent(block), top) }
}

proof fn Shape.branches_split(self, region: [u8], node: Int) {
  require @matches(region)
  claim every block: Int {
    if @is_under(block, node) and block != node {
      @is_under(block, word_at(region, node)) or @is_under(block, word_at(region, node + 8))
    }
  } by {
    if @is_under(block, node) and block != node { @under_a_branch(region, block, node) }
  }
}

proof fn Shape.branches_are_under(self, region: [u8], node: Int, top: Int) {
  require @matches(region), @is_under(node, top)

  spec (left, right) = (word_at(region, node), word_at(region, node + 8))
  claim left == no_block or (@is_under(left, top) and @slot(left) == node)
  claim right == no_block or (@is_under(right, top) and @slot(right) == node + 8)
}

// Reaches

spec fn Shape.is_within(self, region: [u8], block: Int, reach: Int) -> Bool {
  block == no_block or @reach(region, block) <= reach
}

spec fn Shape.allows_reach(self, region: [u8], node: Int, reach: Int) -> Bool {
  reach_for(node, @size(node)) <= reach
    and @is_within(region, word_at(region, node), reach)
    and @is_within(region, word_at(region, node + 8), reach)
    and if @has(@parent(node)) { reach <= @reach(region, @parent(node)) }
}

spec fn Shape.keeps_links(self, before: [u8], after: [u8]) -> Bool {
  (every at: Int { @owns(at) or word_at(after, at) == word_at(before, at) })
    and (every width in 0..=width_of(@max_size) { @root(after, width) == @root(before, width) })
    and every block: Int {
      if @has(block) {
        word_at(after, block - 8) == word_at(before, block - 8)
          and word_at(after, block) == word_at(before, block)
          and word_at(after, block + 8) == word_at(before, block + 8)
      }
    }
}

spec fn Shape.has_new_reach(self, before: [u8], after: [u8], node: Int, reach: Int) -> Bool {
  every block: Int {
    if @has(block) {
      @reach(after, block)
        == if block == node and @size(node) >= 64 { reach } else { @reach(before, block) }
    }
  }
}

// No reach has gone up, and those above this depth are as they were.
spec fn Shape.lowers_reaches(self, before: [u8], after: [u8], depth: Int) -> Bool {
  every block: Int {
    if @has(block) {
      @reach(after, block) <= @reach(before, block)
        and if @depth(block) < depth { @reach(after, block) == @reach(before, block) }
    }
  }
}

proof fn new_reach_keeps_shape(shape: Shape, before: [u8], after: [u8], node: Int, reach: Int) {
  require shape.matches(before),
    shape.has(node),
    if shape.size(node) >= 64 { shape.allows_reach(before, node, reach) }
  require shape.keeps_links(before, after), shape.has_new_reach(before, after, node, reach)
  claim shape.matches(after)

  now = shape
  prove now.is_spaced()
  prove every other: Int {
    if now.has(other) { now.is_in_place(after, other) }
  }

  prove every other: Int {
    if now.has(other) { now.has_right_branch(after, other, 0) }
  }

  prove every other: Int {
    if now.has(other) { now.has_right_branch(after, other, 1) }
  }
}

// Edits

pub proof fn Misfits.starts_valid(self, region: [u8], table: Int, max_size: Size) {
  require @is_new(table, max_size), 0 < table <= size_bound
  require every at in table..@shape.table_end() { word_at(region, at) == 0 }
  claim @is_valid(region)
}

pub proof fn Misfits.survives(self, before: [u8], after: [u8]) {
  require @is_valid(before)
  require every at: Int {
    if @shape.reads(at) { word_at(after, at) == word_at(before, at) }
  }

  claim @is_valid(after)

  prove @shape.relinks(before, after, no_block, no_block)

  @shape.notes_survive(before, after)
  @shape.notes_stay_true(before, after)
}

// Whether the trie's words are as they were, except that one slot now links to this item.
spec fn Shape.relinks(self, before: [u8], after: [u8], slot: Int, item: Int) -> Bool {
  (every width in 0..=width_of(@max_size) {
    @root(after, width) == if slot == slot_in(@table, width) { item } else { @root(before, width) }
  })
    and every block: Int {
      if @has(block) {
        word_at(after, block - 8) == word_at(before, block - 8)
          and word_at(after, block) == (if slot == block { item } else { word_at(before, block) })
          and word_at(after, block + 8)
            == (if slot == block + 8 { item } else { word_at(before, block + 8) })
          and @reach(after, block) == @reach(before, block)
      }
    }
}

proof fn linking_keeps_shape(shape: Shape, before: [u8], after: [u8], block: Int, member: Member) {
  spec now = shape.with_member(block, member)
  spec reach = reach_for(block, member.size)

  require shape.matches(before),
    shape.has_room_for(block, member.size),
    number_at(after, block) == member.size
  require shape.is_slot_for(before, block, member, reach), word_at(before, member.slot) == no_block
  require shape.relinks(before, after, member.slot, block)
  require word_at(after, block) == no_block, word_at(after, block + 8) == no_block
  require if member.size >= 64 { word_at(after, block + 16) == reach }

  claim now.matches(after)

  width_is_monotonic(member.size, shape.max_size)
  prove word_at(after, member.slot) == block
  prove now.is_spaced()
  prove every width in 0..=width_of(shape.max_size) { now.has_right_root(after, width) }
  prove every other: Int {
    if now.has(other) { now.is_in_place(after, other) }
  }

  prove every other: Int {
    if now.has(other) { now.has_right_branch(after, other, 0) }
  }

  prove every other: Int {
    if now.has(other) { now.has_right_branch(after, other, 1) }
  }

  prove every other: Int {
    if now.has(other) { now.is_linked_to(after, other) }
  }
}

proof fn unlinking_keeps_shape(shape: Shape, before: [u8], after: [u8], leaf: Int) {
  spec now = shape.without(leaf)

  require shape.matches(before),
    shape.has(leaf),
    word_at(before, leaf) == no_block,
    word_at(before, leaf + 8) == no_block
  require shape.relinks(before, after, shape.slot(leaf), no_block)

  claim now.matches(after)

  prove shape.is_linked_to(before, leaf)
  prove now.is_spaced()
  prove every other: Int {
    if now.has(other) { now.is_in_place(after, other) }
  }

  prove every other: Int {
    if now.has(other) { now.has_right_branch(after, other, 0) }
  }

  prove every other: Int {
    if now.has(other) { now.has_right_branch(after, other, 1) }
  }

  prove every other: Int {
    if now.has(other) { now.is_linked_to(after, other) }
  }
}

proof fn Shape.owns_no_more_than(self, before: Shape, block: Int) {
  require @drops(before, block)
  claim every at: Int {
    if @owns(at) { before.owns(at) }
  }
}

proof fn Shape.owns_words_of(self, region: [u8], block: Int) {
  require @matches(region), @has(block)
  claim every at: Int {
    if touches(at, @slot(block), @slot(block) + 8) or uses_word(block, @size(block), at) {
      @owns(at)
    }
  }
}

spec fn Shape.can_inherit(self, region: [u8], block: Int, heir: Int, size: Int) -> Bool {
  @has_room_for(heir, size)
    and @path(block).covers(heir, size)
    and width_of(size) == @width(block)
    and reach_for(heir, size) <= @reach(region, block)
}

proof fn inheriting_keeps_shape(
  shape: Shape,
  before: [u8],
  after: [u8],
  block: Int,
  heir: Int,
  size: Int,
) {
  spec (left, right) = (word_at(before, block), word_at(before, block + 8))
  spec now = shape.handed_over(block, heir, size, left, right)

  require shape.matches(before), shape.has(block), shape.can_inherit(before, block, heir, size)
  require shape.relinks(before, after, shape.slot(block), heir)
  require number_at(after, heir) == size,
    word_at(after, heir) == left,
    word_at(after, heir + 8) == right
  require if size >= 64 { word_at(after, heir + 16) == shape.reach(before, block) }

  claim now.matches(after) and now.adds(shape.without(block), heir, size)

  prove shape.is_linked_to(before, block) and shape.is_in_place(before, block)
  prove shape.has_right_branch(before, block, 0) and shape.has_right_branch(before, block, 1)
  prove every other: Int {
    now.has(other) == (other == heir or (other != block and shape.has(other)))
  }

  prove now.member(heir) == Member { ..shape.member(block), size }
  prove every other: Int {
    if shape.has(other) and other != block {
      now.member(other) == Member {
        ..shape.member(other),
        slot: if other == left {
          heir
        } else if other == right {
          heir + 8
        } else {
          shape.slot(other)
        },
      }
    }
  }

  prove word_at(after, shape.slot(block)) == heir
  prove now.is_spaced()
  prove every width in 0..=width_of(shape.max_size) { now.has_right_root(after, width) }
  prove every other: Int {
    if now.has(other) { now.is_in_place(after, other) }
  }

  prove every other: Int {
    if now.has(other) { now.has_right_branch(after, other, 0) }
  }

  prove every other: Int {
    if now.has(other) { now.has_right_branch(after, other, 1) }
  }

  prove every other: Int {
    if now.has(other) { now.is_linked_to(after, other) }
  }
}
