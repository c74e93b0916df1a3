// The small blocks that have been freed since the last merge. Each size has a stack, in which a
// block's header links to the one below it, and its first word to the one above. That isn't kept up
// for the top one, so that a pop touches no other block.

part proofs/parked

import ./blocks {
  granule, is_parked_at, link_at, min_large_block, no_block, parked_link, set_parked_header,
  set_word, touches, word, word_at,
}
import ./proofs/bounds { region_bound }

const small_sizes = min_large_block / granule

// Callers name a stack by its blocks' size. Its index, here and in claims, is that size in
// granules. For each index, `heads` has the block that was parked last.
pub type Parked { heads: [Size; small_sizes], pub readonly stacks: ProofOnly<Stacks> }

pub fn Parked.new() -> Parked {
  claim every region: List<u8> { result.is_valid(region) }
  claim every block: Int { not result.stacks.has(block) }

  Parked {
    heads: [no_block; small_sizes],
    stacks: proof_only(
      Stacks { blocks: range_list(0, 32).map(_ => no_blocks()), indexes: SpecMap<Int, Int>() }
    ),
  }
}

pub inline fn Parked.head(self, size: Int) -> Int {
  claim result == @head_of(size / 16)

  @heads[size / granule]
}

// Returns a bit for each stack that has a block, at its index.
pub fn Parked.occupied(self) -> u64 {
  claim every index in 0..64 { has_bit(result, index) == (@head_of(index) != no_block) }

  var occupied: u64 = 0
  for index, head in @heads { occupied |= u64(head != no_block) << index }

  occupied
}

internal inline fn Parked.push(edit self, edit region: [u8], block: Int, size: Int) {
  proved require @is_valid(region), 0 < block <= region_bound, 0 <= size < 512, size % 16 == 0
  proved require every other: Int {
    if @stacks.has(other) { other + 16 <= block or block + 16 <= other }
  }

  claim @is_valid(region) and @stacks.is_pushed((old self).stacks, size / 16, block)
  claim every at: Int { @owns(at) or word_at(region, at) == word_at(old region, at) }

  index = size / granule
  lower = replace(edit @heads[index], block)
  set_parked_header(edit region, block, size, lower)

  // With none below, this writes to the block's own unused link, which is cheaper than a branch.
  set_word(edit region, if lower == no_block { block } else { lower }, block)
  @stacks = proof_only(@stacks.pushed(index, block))
}

// The stack has to have a block.
internal inline fn Parked.pop(edit self, region: [u8], size: Int) -> Int {
  proved require @is_valid(region), @head_of(size / 16) != no_block
  claim result == (old self).head_of(size / 16)
  claim @is_valid(region) and (old self).stacks.is_pushed(@stacks, size / 16, result)
  claim every other in 0..64 {
    other == size / 16 or @head_of(other) == (old self).head_of(other)
  }

  index = size / granule
  block = @heads[index]
  next = parked_link(region, block)
  @heads[index] = next
  blocks.prefetch(region, next)  // It may have been parked long ago.
  @stacks = proof_only(@stacks.removed(index, @stacks.blocks[index].size - 1))
  block
}

// Takes a block out of its stack, wherever in that it is.
internal inline fn Parked.remove(edit self, edit region: [u8], block: Int, size: Int) {
  proved require @is_valid(region), @stacks.has(block), size == 16 * @stacks.index_of(block)
  claim @is_valid(region) and @stacks.is_without((old self).stacks, block, block + 1)
  claim every other: Int {
    @stacks.has(other) == (other != block and (old self).stacks.has(other))
      and (other == block or @stacks.index_of(other) == (old self).stacks.index_of(other))
  }

  claim every at: Int { @owns(at) or word_at(region, at) == word_at(old region, at) }

  spec (before, first) = (self, region)
  spec height = @stacks.stack(size / 16).find(block) else 0
  proof @has_place(region, block, height)
  index = size / granule
  lower = parked_link(region, block)
  if @heads[index] == block {
    @heads[index] = lower
  } else {
    upper = word(region, block)
    set_parked_header(edit region, upper, size, lower)
    if lower != no_block { set_word(edit region, lower, upper) }
  }

  @stacks = proof_only(@stacks.removed(index, height))
  proof {
    @unlinking_is_valid(before, first, region, index, height)
    before.stacks.removing_leaves_the_rest(index, height)
  }
}
