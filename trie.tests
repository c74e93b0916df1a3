import random

test bin_of {
  32      => 2
  496     => 31
  512     => 32
  528     => 32
  544     => 33
  1024    => 48
  1 << 56 => 784
}

// The trie touches only the start of a block, so these can be 64 bytes apart whatever their sizes.
test "the trie finds what a search of every block finds" (seed: u32) {
  var rng = random.new(seed), region = List.filled(16384, u8(0)), trie = Trie.new(8, 1 << 41)
  var held = List<Int>(), spare = List.filled_by(100, i => 8192 + 64 * i)

  // A narrow range of sizes makes for deep branches and for lists.
  lowest = [512, 992, 1 << 13, 1 << 16, 1 << 40][rng.below(5)]
  spread = [4, 40, 600][rng.below(3)]
  for _ in 0..300 {
    size = lowest + 16 * rng.below(spread)
    if rng.below(5) < 3 and spare.pop() is some(block) {
      blocks.set_header(edit region, block, size, blocks.free_flag)
      trie.insert(edit region, block, size)
      held.push(block)
    } else if not held.is_empty() {
      block = held.swap_remove(rng.below(held.size))
      trie.remove(edit region, block, free_size(region, block))
      spare.push(block)
    }

    wanted = lowest + 16 * rng.below(spread)
    smallest = held.map(block => free_size(region, block)).filter(each => each >= wanted).min()
    found = trie.smallest_from(region, wanted)
    if smallest is some(best) {
      expect held.has(found) and free_size(region, found) == best
    } else {
      expect found == no_block
    }
  }
}
