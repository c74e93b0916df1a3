import random

test "the limit grows with the region" {
  expect [0, 4096, 1 << 18, 1 << 21, 1 << 40].map(size => Int(SizeLists.new(size).limit))
    == [512, 512, 1024, 8192, 8192]
}

data Held { block: Int, size: Int, is_unmerged: Bool }

// Only a block's first two words are touched, so these can be 16 bytes apart whatever their sizes.
test "the lists find what a search of every block finds" (seed: u32) {
  var rng = random.new(seed), region = List.filled(8192, u8(0)), lists = SizeLists.new(1 << 30)
  var held = List<Held>(), spare = List.filled_by(100, i => 3296 + 16 * i)

  // A narrow range of sizes makes for long lists.
  (lowest, spread) = [(32, 3), (480, 40), (32, 510), (8128, 4)][rng.below(4)]
  for _ in 0..300 {
    if rng.below(5) < 3 and spare.pop() is some(block) {
      new = Held { block, size: lowest + 16 * rng.below(spread), is_unmerged: rng.chance(0.3) }
      lists.push(edit region, list_for(block, new.size, new.is_unmerged), block)
      held.push(new)
    } else if not held.is_empty() {
      gone = held.swap_remove(rng.below(held.size))
      lists.remove(edit region, list_for(gone.block, gone.size, gone.is_unmerged), gone.block)
      spare.push(gone.block)
    }

    wanted = lowest + 16 * rng.below(spread)
    found = lists.first_from(first_list_of(wanted))
    smallest = held.map(each => each.size).filter(size => size >= wanted).min()
    expect found.map(list => size_in(list)) == smallest

    with_page = held.filter(each => each.block.round_up(4096) + 32 <= each.block + each.size)
    paged = lists.first_for_alignment(4096, first_list_of(wanted))
    expect paged.map(list => size_in(list))
      == with_page.map(each => each.size).filter(size => size >= wanted).min()

    unmerged = lists.first_unmerged_from(0)
    expect unmerged.map(list => holds_unmerged(list))
      == held.first_where(each => each.is_unmerged)?.is_unmerged
    for list in [found, paged, unmerged].filter_map(list => list) {
      expect held.has(Held {
        block: lists.head(list),
        size: size_in(list),
        is_unmerged: holds_unmerged(list),
      })
    }
  }
}
