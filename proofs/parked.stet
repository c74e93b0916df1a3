// What it means for the stacks to be right, and why they still are when a block leaves one.
part of parked

// `blocks` lists each stack from the bottom, and `indexes` says which stack each block is in. There
// are 32 stacks, one for each multiple of 16 below 512.
pub spec data Stacks { blocks: List<List<Int>>, indexes: SpecMap<Int, Int> }

spec fn no_blocks() -> List<Int> { [] }

pub spec fn Stacks.has(self, block: Int) -> Bool { @indexes.has(block) }

pub spec fn Stacks.index_of(self, block: Int) -> Int { @indexes.get(block) else 0 }

pub spec fn Stacks.stack(self, index: Int) -> [Int] {
  if 0 <= index < @blocks.size { @blocks[index] } else { [] }
}

spec fn Stacks.pushed(self, index: Int, block: Int) -> Stacks {
  require 0 <= index < @blocks.size, @blocks.size == 32, 0 <= block <= region_bound

  Stacks {
    blocks: @blocks.with_item_at(index, @blocks[index] + [block]),
    indexes: @indexes.with_entry(block, index),
  }
}

spec fn Stacks.removed(self, index: Int, height: Int) -> Stacks {
  require 0 <= index < @blocks.size, 0 <= height < @blocks[index].size
  require 0 <= @blocks[index][height] <= region_bound

  Stacks {
    blocks: @blocks.with_item_at(index, @blocks[index].without(height)),
    indexes: @indexes.without(@blocks[index][height]),
  }
}

pub spec fn Stacks.is_pushed(self, before: Stacks, index: Int, block: Int) -> Bool {
  @has(block)
    and not before.has(block)
    and @index_of(block) == index
    and @stack(index) == before.stack(index) + [block]
    and (every other: Int { other == index or @stack(other) == before.stack(other) })
    and every other: Int {
      other == block
        or (@has(other) == before.has(other) and @index_of(other) == before.index_of(other))
    }
}

// Every block is where it was, though others may now be on top.
pub spec fn Stacks.builds_on(self, before: Stacks) -> Bool {
  every index in 0..32 { begins_with(@stack(index), before.stack(index)) }
}

pub spec fn begins_with(stack: [Int], bottom: [Int]) -> Bool {
  bottom.size <= stack.size and every height in 0..bottom.size { stack[height] == bottom[height] }
}

// The blocks in `low..high` have left, and the others are in the same order.
pub spec fn Stacks.is_without(self, before: Stacks, low: Int, high: Int) -> Bool {
  every index in 0..32 { @stack(index) == outside(before.stack(index), low, high) }
}

// The same, though others may now be on top.
pub spec fn Stacks.builds_on_those_outside(self, before: Stacks, low: Int, high: Int) -> Bool {
  every index in 0..32 {
    begins_with(@stack(index), outside(before.stack(index), low, high))
  }
}

pub spec fn outside(stack: [Int], low: Int, high: Int) -> [Int] {
  opaque
  stack.filter(block => not low <= block < high)
}

// The words that the stacks may write.
pub spec fn Parked.owns(self, at: Int) -> Bool {
  any block: Int { @stacks.has(block) and touches(at, block - 8, block + 8) }
}

pub spec fn Parked.head_of(self, index: Int) -> Int {
  if 0 <= index < 32 { @heads[index] } else { no_block }
}

pub spec fn Parked.is_valid(self, region: [u8]) -> Bool {
  opaque
  @stacks.is_valid() and every index in 0..32 {
    @heads[index] == below(@stacks.stack(index), @stacks.stack(index).size)
      and is_linked(@stacks.stack(index), region, 16 * index)
  }
}

spec fn Stacks.is_valid(self) -> Bool {
  @blocks.size == 32
    and (every index in 0..32 {
      every height, block in @blocks[index] {
        0 < block <= region_bound
          and @indexes.get(block) == index
          and every lower in 0..height { @blocks[index][lower] != block }
      }
    })
    and (every block: Int {
      if @has(block) { @stack(@index_of(block)).has(block) }
    })
    and every a: Int {
      every b: Int {
        if @has(a) and @has(b) and a < b { a + 16 <= b }
      }
    }
}

spec fn below(stack: [Int], height: Int) -> Int {
  if 0 < height <= stack.size { stack[height - 1] } else { no_block }
}

spec fn is_linked(stack: [Int], region: [u8], size: Int) -> Bool {
  every height, block in stack {
    is_parked_at(region, block, size)
      and link_at(region, block) == below(stack, height)
      and (height + 1 == stack.size or word_at(region, block) == stack[height + 1])
  }
}

pub proof fn Parked.heads_are_tops(self, region: [u8]) {
  require @is_valid(region)
  claim every index in 0..32 {
    @head_of(index) == (@stacks.stack(index).last() else no_block)
  }

  claim every index in 0..32 {
    @head_of(index) == no_block
      or (@stacks.has(@head_of(index)) and @stacks.index_of(@head_of(index)) == index)
  }

  claim every block: Int {
    if @stacks.has(block) { @head_of(@stacks.index_of(block)) != no_block }
  }
}

pub proof fn Parked.has_headers(self, region: [u8]) {
  require @is_valid(region)
  claim every block: Int {
    if @stacks.has(block) { is_parked_at(region, block, 16 * @stacks.index_of(block)) }
  }
}

pub proof fn Parked.survives(self, before: [u8], after: [u8]) {
  require @is_valid(before)
  require every block: Int {
    if @stacks.has(block) {
      word_at(after, block - 8) == word_at(before, block - 8)
        and word_at(after, block) == word_at(before, block)
    }
  }

  claim @is_valid(after)
}

// A block that leaves the middle of a stack

proof fn Parked.has_place(self, region: [u8], block: Int, height: Int) {
  spec stack = @stacks.stack(@stacks.index_of(block))

  require @is_valid(region), @stacks.has(block), height == (stack.find(block) else 0)

  claim @stacks.is_valid() and 0 <= @stacks.index_of(block) < 32
  claim 0 <= height < stack.size and stack[height] == block
  claim (@head_of(@stacks.index_of(block)) == block) == (height + 1 == stack.size)
  claim blocks.number_at(region, block) >= 0 and link_at(region, block) == below(stack, height)
  claim height + 1 == stack.size or word_at(region, block) == stack[height + 1]
}

proof fn Stacks.removing_is_valid(self, index: Int, height: Int) {
  require @is_valid(), 0 <= index < 32, 0 <= height < @blocks[index].size
  claim @removed(index, height).is_valid()
}

proof fn Stacks.removing_leaves_the_rest(self, index: Int, height: Int) {
  require @is_valid(), 0 <= index < 32, 0 <= height < @blocks[index].size

  spec block = @blocks[index][height]
  claim @removed(index, height).is_without(self, block, block + 1)

  one_inside(@stack(index), height)
}

proof fn one_inside(stack: [Int], height: Int) {
  require 0 <= height < stack.size,
    every other in 0..stack.size { other == height or stack[other] != stack[height] }

  spec block = stack[height]
  claim outside(stack, block, block + 1) == stack.without(height)
}

// The blocks on each side of one have been linked to each other.
proof fn Parked.unlinking_is_valid(
  self,
  before: Parked,
  first: [u8],
  region: [u8],
  index: Int,
  height: Int,
) {
  spec stack = before.stacks.stack(index)
  spec (lower, upper) = (below(stack, height), below(stack, height + 2))

  require before.is_valid(first),
    before.stacks.is_valid(),
    0 <= index < 32,
    0 <= height < stack.size
  require identical(@stacks, before.stacks.removed(index, height))
  require every other in 0..32 {
    @heads[other] == if other == index and upper == no_block { lower } else { before.heads[other] }
  }

  require upper == no_block
    or (is_parked_at(region, upper, 16 * index)
      and link_at(region, upper) == lower
      and (lower == no_block or word_at(region, lower) == upper))
  require every at: Int {
    word_at(region, at) == word_at(first, at)
      or (upper != no_block
        and (touches(at, upper - 8, upper)
          or (lower != no_block and touches(at, lower, lower + 8))))
  }

  claim @is_valid(region)

  unfold before.is_valid(first)
  before.stacks.removing_is_valid(index, height)
  prove every block: Int {
    if before.stacks.has(block) {
      (block == upper or word_at(region, block - 8) == word_at(first, block - 8))
        and ((block == lower and upper != no_block)
          or word_at(region, block) == word_at(first, block))
    }
  }

  prove is_linked(stack.without(height), region, 16 * index)
  prove every other in 0..32 {
    other == index or is_linked(before.stacks.stack(other), region, 16 * other)
  }

  unfold @is_valid(region)
}

// A range of blocks that leave

// A range that has no more blocks in it leaves out the same ones.
pub proof fn Parked.range_widens(self, region: [u8], low: Int, high: Int, lower: Int, higher: Int) {
  require @is_valid(region)
  require every block: Int {
    if @stacks.has(block) { (low <= block < high) == (lower <= block < higher) }
  }

  claim every index in 0..32 {
    outside(@stacks.stack(index), low, high) == outside(@stacks.stack(index), lower, higher)
  } by {
    unfold @is_valid(region)
    filter_same(
      @stacks.stack(index),
      block => not low <= block < high,
      block => not lower <= block < higher,
    )
  }
}

pub proof fn Parked.has_none_in(self, region: [u8], low: Int, high: Int) {
  require @is_valid(region), every block in low..high { not @stacks.has(block) }
  claim every index in 0..32 {
    outside(@stacks.stack(index), low, high) == @stacks.stack(index)
  }
}

pub proof fn Stacks.ranges_join(
  self,
  between: Stacks,
  before: Stacks,
  low: Int,
  middle: Int,
  high: Int,
) {
  require low <= middle <= high,
    between.is_without(before, low, middle),
    @is_without(between, middle, high)
  claim every index in 0..32 { @stack(index) == outside(before.stack(index), low, high) } by {
    outside_both(before.stack(index), low, middle, high)
  }
}

proof fn outside_both(stack: [Int], low: Int, middle: Int, high: Int) {
  require low <= middle <= high
  claim outside(outside(stack, low, middle), middle, high) == outside(stack, low, high)
}
