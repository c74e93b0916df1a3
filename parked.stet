// The small blocks that have been freed since the last merge. Each size has a stack, in which a
// block's header links to the one below it, and its first word to the one above. That isn't kept up
// for the top one, so that a pop touches no other block.
import ./blocks {
  granule, min_large_block, no_block, parked_link, set_parked_header, set_word, word, word_at,
}

const small_sizes = min_large_block / granule

// For each size, in granules, `heads` has the block that was parked last.
pub type Parked { heads: [Size; small_sizes], pub readonly stacks: ProofOnly<Stacks> }

pub fn Parked.new() -> Parked {
  claim every region: List<u8> { result.is_valid(region) }
  claim every block: Int { not result.stacks.has(block) }

  Parked {
    heads: [no_block; small_sizes],
    stacks: proof_only(
      Stacks { blocks: range_list(0, 32).map(_ => no_blocks()), places: SpecMap<Int, Place>() }
    ),
  }
}

pub inline fn Parked.head(self, index: Int) -> Int {
  claim result == @head_of(index)

  @heads[index]
}

// Returns a bit for each stack that has a block.
pub fn Parked.occupied(self) -> u64 {
  claim every index in 0..64 { has_bit(result, index) == (@head_of(index) != no_block) }

  var occupied: u64 = 0
  for index, head in @heads { occupied |= u64(head != no_block) << index }

  occupied
}

internal inline fn Parked.push(edit self, edit region: [u8], block: Int, size: Int) {
  proved require @is_valid(region), 0 < block <= 1 << 56, 0 <= size < 512
  proved require every other: Int {
    if @stacks.has(other) { other + 8 <= block or block + 8 <= other }
  }

  claim @is_valid(region) and @stacks.is_pushed((old self).stacks, size / 16, block)
  claim blocks.differs_only_in(old region, region, block, block + 8)

  index = size / granule
  lower = replace(edit @heads[index], block)
  set_parked_header(edit region, block, size, lower)

  // With none below, this writes to the block's own unused link, which is cheaper than a branch.
  set_word(edit region, if lower == no_block { block } else { lower }, block)
  @stacks = proof_only(@stacks.pushed(index, block))
}

// The stack has to have a block.
internal inline fn Parked.pop(edit self, region: [u8], index: Int) -> Int {
  proved require @is_valid(region), @head_of(index) != no_block
  claim result == (old self).head_of(index)
  claim @is_valid(region) and (old self).stacks.is_pushed(@stacks, index, result)
  claim every other in 0..64 {
    other == index or @head_of(other) == (old self).head_of(other)
  }

  block = @heads[index]
  next = parked_link(region, block)
  @heads[index] = next
  blocks.prefetch(region, next)  // It may have been parked long ago.
  @stacks = proof_only(@stacks.popped(index, block))
  block
}

// Takes a block out of its stack, wherever in that it is.
internal inline fn Parked.remove(edit self, edit region: [u8], block: Int, size: Int) {
  index = size / granule
  lower = parked_link(region, block)
  if @heads[index] == block {
    @heads[index] = lower
    return
  }

  upper = word(region, block)
  set_parked_header(edit region, upper, size, lower)
  if lower != no_block { set_word(edit region, lower, upper) }
}

// What it means for the stacks to be right.

pub spec data Place { index: Int, height: Int }

// `blocks` lists each stack from the bottom, and `places` says where each block is in it.
pub spec data Stacks { blocks: List<List<Int>>, places: SpecMap<Int, Place> }

spec fn no_blocks() -> List<Int> { [] }

pub spec fn Stacks.has(self, block: Int) -> Bool { @places.has(block) }

pub spec fn Stacks.index_of(self, block: Int) -> Int { @places.get(block)?.index else 0 }

pub spec fn Stacks.stack(self, index: Int) -> [Int] {
  if 0 <= index < @blocks.size { @blocks[index] } else { [] }
}

spec fn Stacks.pushed(self, index: Int, block: Int) -> Stacks {
  require 0 <= index < @blocks.size, 0 <= block <= 1 << 56

  Stacks {
    blocks: @blocks.with_item_at(index, @blocks[index] + [block]),
    places: @places.with_entry(block, Place { index, height: @blocks[index].size }),
  }
}

spec fn Stacks.popped(self, index: Int, block: Int) -> Stacks {
  require 0 <= index < @blocks.size, @blocks[index].size > 0

  Stacks {
    blocks: @blocks.with_item_at(index, @blocks[index][..@blocks[index].size - 1]),
    places: @places.without(block),
  }
}

pub spec fn Stacks.is_pushed(self, before: Stacks, index: Int, block: Int) -> Bool {
  @has(block)
    and not before.has(block)
    and @index_of(block) == index
    and @stack(index) == before.stack(index) + [block]
    and (every other: Int { other == index or @stack(other) == before.stack(other) })
    and every other: Int {
      other == block
        or (@has(other) == before.has(other) and @index_of(other) == before.index_of(other))
    }
}

// Every block is where it was, though others may now be on top.
pub spec fn Stacks.builds_on(self, before: Stacks) -> Bool {
  every index in 0..32 { begins_with(@stack(index), before.stack(index)) }
}

pub spec fn begins_with(stack: [Int], bottom: [Int]) -> Bool {
  bottom.size <= stack.size and every height in 0..bottom.size { stack[height] == bottom[height] }
}

pub spec fn Parked.head_of(self, index: Int) -> Int {
  if 0 <= index < 32 { @heads[index] } else { no_block }
}

pub spec fn Parked.is_valid(self, region: [u8]) -> Bool {
  opaque
  @stacks.blocks.size == 32
    and (every index in 0..32 {
      @heads[index] == below(@stacks.blocks[index], @stacks.blocks[index].size)
    })
    and (every index in 0..32 {
      every height, block in @stacks.blocks[index] {
        @stacks.places.get(block) == Place { index, height }
      }
    })
    and (every block: Int {
      if @stacks.has(block) { @stacks.is_linked(region, block) }
    })
    and every a: Int {
      every b: Int {
        if @stacks.has(a) and @stacks.has(b) and a < b { a + 8 <= b }
      }
    }
}

spec fn below(stack: [Int], height: Int) -> Int {
  if 0 < height <= stack.size { stack[height - 1] } else { no_block }
}

spec fn Stacks.is_linked(self, region: [u8], block: Int) -> Bool {
  require @has(block)

  place = @places[block]
  0 < block <= 1 << 56
    and 0 <= place.index < @blocks.size
    and 0 <= place.height < @blocks[place.index].size
    and @blocks[place.index][place.height] == block
    and word_at(region, block) == below(@blocks[place.index], place.height)
}

pub proof fn Parked.heads_are_tops(self, region: [u8]) {
  require @is_valid(region)
  claim every index in 0..32 {
    @head_of(index) == (@stacks.stack(index).last() else no_block)
  }

  claim every index in 0..32 {
    @head_of(index) == no_block
      or (@stacks.has(@head_of(index)) and @stacks.index_of(@head_of(index)) == index)
  }

  claim every block: Int {
    if @stacks.has(block) { @head_of(@stacks.index_of(block)) != no_block }
  }
}

pub proof fn Parked.survives(self, before: [u8], after: [u8]) {
  require @is_valid(before)
  require every block: Int {
    if @stacks.has(block) { word_at(after, block) == word_at(before, block) }
  }

  claim @is_valid(after)
}
