// The small blocks that have been freed since the last merge. Each size has a stack, in which a
// block's header links to the one below it, and its first word to the one above. That isn't kept up
// for the top one, so that a pop touches no other block.

part proofs/parked

import ./blocks {
  granule, is_parked_at, link_at, min_large_block, no_block, parked_link, set_parked_header,
  set_word, touches, word, word_at,
}
import ./proofs/bounds { region_bound }

const small_sizes = min_large_block / granule

// Callers name a stack by its blocks' size. Its index, here and in claims, is that size in
// granules. For each index, `heads` has the block that was parked last.
pub type Parked { heads: [Size; small_sizes], pub readonly stacks: ProofOnly<Stacks> }

pub fn Parked.new() -> Parked {
  claim every region: List<u8> { result.is_valid(region) }
  claim every block: Int { not result.stacks.has(block) }

  Parked {
    heads: [no_block; small_sizes],
    stacks: proof_only(
      Stacks { blocks: range_list(0, 32).map(_ => no_blocks()), indexes: SpecMap<Int, Int>() }
    ),
  }
}

pub inline fn Parked.head(self, size: Int) -> Int {
  claim result == @head_of(size / 16)

  @heads[size / granule]
}

// Returns a bit for each stack that has a block, at its index.
pub fn Parked.occupied(self) -> u64 {
  claim every index in 0..64 { has_bit(result, index) == (@head_of(index) != no_block) }

  var occupied: u64 = 0
  for index, head in @heads { occupied |= u64(head != no_block) << index }

  occupied
}

internal inline fn Parked.push(edit self, edit region: [u8], block: Int, size: Int) {
  proved require @is_valid(region), 0 < block <= region_bound, 0 <= size < 512, size % 16 == 0
  proved require every other: Int {
    if @stacks.has(other) { other + 16 <= block or block + 16 <= other }
  }

  claim @is_valid(region) and @stacks.is_pushed((old self).stacks, size / 16, block)
  claim every at: Int { @owns(at) or word_at(region, at) == word_at(old region, at) }

  index = size / granule
  lower = replace(edit @heads[index], block)
  set_parked_header(edit region, block, size, lower)

  // With none below, this writes to the block's own unused link, which is cheaper than a branch.
  set_word(edit region, if lower == no_block { block } else { lower }, block)
  @stacks = proof_only(@stacks.pushed(index, block))
}

// The stack has to have a block.
internal inline fn Parked.pop(edit self, region: [u8], size: Int) -> Int {
  proved require @is_valid(region), @head_of(size / 16) != no_block
  claim result == (old self).head_of(size / 16)
  claim @is_valid(region) and (old self).stacks.is_pushed(@stacks, size / 16, result)
  claim every other in 0..64 {
    other == size / 16 or @head_of(other) == (old self).head_of(other)
  }

  index = size / granule
  block = @heads[index]
  next = parked_link(region, block)
  @heads[index] = next
  blocks.prefetch(region, next)  // It may have been parked long ago.
  @stacks = proof_only(@stacks.removed(index, @stacks.blocks[index].size - 1))
  block
}

// Takes a block out of its stack, wherever in that it is.
internal inline fn Parked.remove(edit self, edit region: [u8], block: Int, size: Int) {
  proved require @is_valid(region), @stacks.has(block), size == 16 * @stacks.index_of(block)
  claim @is_valid(region) and @stacks.is_without((old self).stacks, block, block + 1)
  claim every other: Int {
    @stacks.has(other) == (other != block and (old self).stacks.has(other))
      and (other == block or @stacks.index_of(other) == (old self).stacks.index_of(other))
  }

  claim every at: Int { @owns(at) or word_at(region, at) == word_at(old region, at) }

  spec (before, first) = (self, region)
  spec height = @stacks.stack(size / 16).find(block) else 0
  proof @has_place(region, block, height)
  index = size / granule
  lower = parked_link(region, block)
  if @heads[index] == block {
    @heads[index] = lower
  } else {
    upper = word(region, block)
    set_parked_header(edit region, upper, size, lower)
    if lower != no_block { set_word(edit region, lower, upper) }
  }

  @stacks = proof_only(@stacks.removed(index, height))
  proof {
    @unlinking_is_valid(before, first, region, index, height)
    before.stacks.removing_leaves_the_rest(index, height)
  }
}

// What it means for the stacks to be right.

// `blocks` lists each stack from the bottom, and `indexes` says which stack each block is in. There
// are 32 stacks, one for each multiple of 16 below 512.
pub spec data Stacks { blocks: List<List<Int>>, indexes: SpecMap<Int, Int> }

spec fn no_blocks() -> List<Int> { [] }

pub spec fn Stacks.has(self, block: Int) -> Bool { @indexes.has(block) }

pub spec fn Stacks.index_of(self, block: Int) -> Int { @indexes.get(block) else 0 }

pub spec fn Stacks.stack(self, index: Int) -> [Int] {
  if 0 <= index < @blocks.size { @blocks[index] } else { [] }
}

spec fn Stacks.pushed(self, index: Int, block: Int) -> Stacks {
  require 0 <= index < @blocks.size, @blocks.size == 32, 0 <= block <= region_bound

  Stacks {
    blocks: @blocks.with_item_at(index, @blocks[index] + [block]),
    indexes: @indexes.with_entry(block, index),
  }
}

spec fn Stacks.removed(self, index: Int, height: Int) -> Stacks {
  require 0 <= index < @blocks.size, 0 <= height < @blocks[index].size
  require 0 <= @blocks[index][height] <= region_bound

  Stacks {
    blocks: @blocks.with_item_at(index, @blocks[index].without(height)),
    indexes: @indexes.without(@blocks[index][height]),
  }
}

pub spec fn Stacks.is_pushed(self, before: Stacks, index: Int, block: Int) -> Bool {
  @has(block)
    and not before.has(block)
    and @index_of(block) == index
    and @stack(index) == before.stack(index) + [block]
    and (every other: Int { other == index or @stack(other) == before.stack(other) })
    and every other: Int {
      other == block
        or (@has(other) == before.has(other) and @index_of(other) == before.index_of(other))
    }
}

// Every block is where it was, though others may now be on top.
pub spec fn Stacks.builds_on(self, before: Stacks) -> Bool {
  every index in 0..32 { begins_with(@stack(index), before.stack(index)) }
}

pub spec fn begins_with(stack: [Int], bottom: [Int]) -> Bool {
  bottom.size <= stack.size and every height in 0..bottom.size { stack[height] == bottom[height] }
}

// The blocks in `low..high` have left, and the others are in the same order.
pub spec fn Stacks.is_without(self, before: Stacks, low: Int, high: Int) -> Bool {
  every index in 0..32 { @stack(index) == outside(before.stack(index), low, high) }
}

// The same, though others may now be on top.
pub spec fn Stacks.builds_on_those_outside(self, before: Stacks, low: Int, high: Int) -> Bool {
  every index in 0..32 {
    begins_with(@stack(index), outside(before.stack(index), low, high))
  }
}

pub spec fn outside(stack: [Int], low: Int, high: Int) -> [Int] {
  opaque
  stack.filter(block => not low <= block < high)
}

// The words that the stacks may write.
pub spec fn Parked.owns(self, at: Int) -> Bool {
  any block: Int { @stacks.has(block) and touches(at, block - 8, block + 8) }
}

pub spec fn Parked.head_of(self, index: Int) -> Int {
  if 0 <= index < 32 { @heads[index] } else { no_block }
}

pub spec fn Parked.is_valid(self, region: [u8]) -> Bool {
  opaque
  @stacks.is_valid() and every index in 0..32 {
    @heads[index] == below(@stacks.stack(index), @stacks.stack(index).size)
      and is_linked(@stacks.stack(index), region, 16 * index)
  }
}

spec fn Stacks.is_valid(self) -> Bool {
  @blocks.size == 32
    and (every index in 0..32 {
      every height, block in @blocks[index] {
        0 < block <= region_bound
          and @indexes.get(block) == index
          and every lower in 0..height { @blocks[index][lower] != block }
      }
    })
    and (every block: Int {
      if @has(block) { @stack(@index_of(block)).has(block) }
    })
    and every a: Int {
      every b: Int {
        if @has(a) and @has(b) and a < b { a + 16 <= b }
      }
    }
}

spec fn below(stack: [Int], height: Int) -> Int {
  if 0 < height <= stack.size { stack[height - 1] } else { no_block }
}

spec fn is_linked(stack: [Int], region: [u8], size: Int) -> Bool {
  every height, block in stack {
    is_parked_at(region, block, size)
      and link_at(region, block) == below(stack, height)
      and (height + 1 == stack.size or word_at(region, block) == stack[height + 1])
  }
}

pub proof fn Parked.heads_are_tops(self, region: [u8]) {
  require @is_valid(region)
  claim every index in 0..32 {
    @head_of(index) == (@stacks.stack(index).last() else no_block)
  }

  claim every index in 0..32 {
    @head_of(index) == no_block
      or (@stacks.has(@head_of(index)) and @stacks.index_of(@head_of(index)) == index)
  }

  claim every block: Int {
    if @stacks.has(block) { @head_of(@stacks.index_of(block)) != no_block }
  }
}

pub proof fn Parked.survives(self, before: [u8], after: [u8]) {
  require @is_valid(before)
  require every block: Int {
    if @stacks.has(block) {
      word_at(after, block - 8) == word_at(before, block - 8)
        and word_at(after, block) == word_at(before, block)
    }
  }

  claim @is_valid(after)
}
