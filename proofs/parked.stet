// Why the stacks are still right, and in order, when a block leaves the middle of one.
part of parked

proof fn Parked.has_place(self, region: [u8], block: Int, height: Int) {
  spec stack = @stacks.stack(@stacks.index_of(block))

  require @is_valid(region), @stacks.has(block), height == (stack.find(block) else 0)

  claim @stacks.is_valid() and 0 <= @stacks.index_of(block) < 32
  claim 0 <= height < stack.size and stack[height] == block
  claim (@head_of(@stacks.index_of(block)) == block) == (height + 1 == stack.size)
  claim blocks.number_at(region, block) >= 0 and link_at(region, block) == below(stack, height)
  claim height + 1 == stack.size or word_at(region, block) == stack[height + 1]
}

proof fn Stacks.removing_is_valid(self, index: Int, height: Int) {
  require @is_valid(), 0 <= index < 32, 0 <= height < @blocks[index].size
  claim @removed(index, height).is_valid()
}

proof fn Stacks.removing_leaves_the_rest(self, index: Int, height: Int) {
  require @is_valid(), 0 <= index < 32, 0 <= height < @blocks[index].size

  spec block = @blocks[index][height]
  claim @removed(index, height).is_without(self, block, block + 1)

  one_inside(@stack(index), height)
}

proof fn one_inside(stack: [Int], height: Int) {
  require 0 <= height < stack.size,
    every other in 0..stack.size { other == height or stack[other] != stack[height] }

  spec block = stack[height]
  claim outside(stack, block, block + 1) == stack.without(height)
}

// The blocks on each side of one have been linked to each other.
proof fn Parked.unlinking_is_valid(
  self,
  before: Parked,
  first: [u8],
  region: [u8],
  index: Int,
  height: Int,
) {
  spec stack = before.stacks.stack(index)
  spec (lower, upper) = (below(stack, height), below(stack, height + 2))

  require before.is_valid(first),
    before.stacks.is_valid(),
    0 <= index < 32,
    0 <= height < stack.size
  require identical(@stacks, before.stacks.removed(index, height))
  require every other in 0..32 {
    @heads[other] == if other == index and upper == no_block { lower } else { before.heads[other] }
  }

  require upper == no_block
    or (is_parked_at(region, upper, 16 * index)
      and link_at(region, upper) == lower
      and (lower == no_block or word_at(region, lower) == upper))
  require every at: Int {
    word_at(region, at) == word_at(first, at)
      or (upper != no_block
        and (touches(at, upper - 8, upper)
          or (lower != no_block and touches(at, lower, lower + 8))))
  }

  claim @is_valid(region)

  unfold before.is_valid(first)
  before.stacks.removing_is_valid(index, height)
  prove every block: Int {
    if before.stacks.has(block) {
      (block == upper or word_at(region, block - 8) == word_at(first, block - 8))
        and ((block == lower and upper != no_block)
          or word_at(region, block) == word_at(first, block))
    }
  }

  prove is_linked(stack.without(height), region, 16 * index)
  prove every other in 0..32 {
    other == index or is_linked(before.stacks.stack(other), region, 16 * other)
  }

  unfold @is_valid(region)
}

pub proof fn Parked.has_headers(self, region: [u8]) {
  require @is_valid(region)
  claim every block: Int {
    if @stacks.has(block) { is_parked_at(region, block, 16 * @stacks.index_of(block)) }
  }
}

// A range that has no more blocks in it leaves out the same ones.
pub proof fn Parked.range_widens(self, region: [u8], low: Int, high: Int, lower: Int, higher: Int) {
  require @is_valid(region)
  require every block: Int {
    if @stacks.has(block) { (low <= block < high) == (lower <= block < higher) }
  }

  claim every index in 0..32 {
    outside(@stacks.stack(index), low, high) == outside(@stacks.stack(index), lower, higher)
  } by {
    unfold @is_valid(region)
    filter_same(
      @stacks.stack(index),
      block => not low <= block < high,
      block => not lower <= block < higher,
    )
  }
}

pub proof fn Parked.has_none_in(self, region: [u8], low: Int, high: Int) {
  require @is_valid(region), every block in low..high { not @stacks.has(block) }
  claim every index in 0..32 {
    outside(@stacks.stack(index), low, high) == @stacks.stack(index)
  }
}

pub proof fn Stacks.ranges_join(
  self,
  between: Stacks,
  before: Stacks,
  low: Int,
  middle: Int,
  high: Int,
) {
  require low <= middle <= high,
    between.is_without(before, low, middle),
    @is_without(between, middle, high)
  claim every index in 0..32 { @stack(index) == outside(before.stack(index), low, high) } by {
    outside_both(before.stack(index), low, middle, high)
  }
}

proof fn outside_both(stack: [Int], low: Int, middle: Int, high: Int) {
  require low <= middle <= high
  claim outside(outside(stack, low, middle), middle, high) == outside(stack, low, high)
}
