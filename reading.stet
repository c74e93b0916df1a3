// Reads blocks' headers for the calls that only look at a heap.
part of parkheap

inline fn ParkHeap.size_to_lend(self, address: Int) -> Int fails NotLive {
  claim fails == not @is_live(address)
  claim if succeeds {
    result == @contents(address).size and lends(@arena.view(), address, result)
  }

  proof @arena.opens()

  // Callers usually write to a block as soon as they get it.
  is_newest =
    address == @newest and address != no_block and has_flag(@arena.region, address, live_flag)
  size = if is_newest { header_size(@arena.region, address) } else { @size_of(address) }
  size
}

inline fn ParkHeap.block_at(self, address: Int) -> Block {
  number = header_size(@arena.region, address)
  if has_flag(@arena.region, address, live_flag) {
    Block { address, size: block_size_for(number), state: :live }
  } else if has_flag(@arena.region, address, free_flag) {
    Block { address, size: number, state: :free }
  } else {
    Block { address, size: blocks.parked_size(@arena.region, address), state: :parked }
  }
}
