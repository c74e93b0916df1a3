import random

// Only a block's header and first word are touched, so these can be 16 bytes apart.
test "the stacks keep their order through pushes, pops and removals" (seed: u32) {
  var rng = random.new(seed), region = List.filled(1024, u8(0)), parked = Parked.new()
  var stacks = List.filled(small_sizes, List<Int>()), spare = List.filled_by(60, i => 16 + 16 * i)
  for _ in 0..300 {
    size = [16, 32, 496][rng.below(3)]
    edit stack = stacks[size / granule]
    if rng.chance(0.6) and spare.pop() is some(block) {
      parked.push(edit region, block, size)
      stack.push(block)
    } else if not stack.is_empty() {
      block = stack.remove(rng.below(stack.size))
      if block == parked.head(size) and rng.chance(0.5) {
        expect parked.pop(region, size) == block
      } else {
        parked.remove(edit region, block, size)
      }

      // Its next owner may write anything there.
      region[block - 8..block + 8].fill(0xff)
      spare.push(block)
    }

    var emptied = copy parked
    for block in reverse stack {
      expect blocks.parked_size(region, block) == size
      expect emptied.pop(region, size) == block
    }

    expect emptied.head(size) == no_block
  }
}
