// Reads blocks' headers for the calls that only look at a heap.
part of parkheap

inline fn ParkHeap.size_to_lend(self, address: Int) -> Int fails NotLive {
  claim fails == not @is_live(address)
  claim if succeeds {
    result == @contents(address).size and lends(@arena.view(), address, result)
  }

  proof @arena.opens()

  // Callers usually write to a block as soon as they get it.
  is_newest =
    address == @newest and address != no_block and has_flag(@arena.region, address, live_flag)
  size = if is_newest { asked_size(@arena.region, address) } else { @size_of(address) }
  size
}

inline fn ParkHeap.block_at(self, address: Int) -> Block {
  if has_flag(@arena.region, address, live_flag) {
    return Block { address, size: block_size_for(asked_size(@arena.region, address)), state: :live }
  }

  state: BlockState = if has_flag(@arena.region, address, free_flag) { :free } else { :parked }
  Block { address, size: blocks.unused_size(@arena.region, address), state }
}
