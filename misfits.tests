import random

// Only the start of a block is touched, so these can be 528 bytes apart whatever their sizes.
test "the search finds what a search of every block finds" (seed: u32) {
  var rng = random.new(seed), region = List.filled(80_000, u8(0)), misfits = Misfits.new(8, 1 << 41)
  var held = List<Int>(), spare = List.filled_by(150, i => 512 + 528 * i)
  rng.shuffle(edit spare)

  // A narrow range of sizes makes for branches on the address.
  lowest = [32, 480, 1 << 40][rng.below(3)]
  spread = [1, 4, 300][rng.below(3)]
  for _ in 0..300 {
    if rng.below(5) < 3 and spare.pop() is some(block) {
      size = lowest + 16 * rng.below(spread)
      blocks.set_header(edit region, block, size, blocks.free_flag)
      misfits.insert(edit region, block, size)
      held.push(block)
    } else if not held.is_empty() {
      block = held.swap_remove(rng.below(held.size))
      misfits.remove(edit region, block, free_size(region, block))
      spare.push(block)
    }

    expect misfits.is_empty() == held.is_empty()

    wanted = max(lowest + 16 * (rng.below(spread) - rng.below(4)), 32)
    beyond = wanted + 16 * rng.below(spread + 2)
    if held.any(block => wanted <= free_size(region, block) < beyond) {
      expect misfits.may_have(wanted, beyond)
    }

    alignment = 1 << rng.below(14)
    suitable = held.filter(block => {
      block.round_up(alignment) + wanted <= block + free_size(region, block)
    })

    rival = if rng.chance(0.5) { rng.choice(suitable) else no_block } else { no_block }
    found = misfits.improve_on(edit region, rival, wanted, alignment)
    if suitable.map(block => free_size(region, block)).min() is some(best) {
      expect suitable.has(found) and free_size(region, found) == best
    } else {
      expect found == no_block
    }
  }
}
