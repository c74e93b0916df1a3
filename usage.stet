// Counts what a region's bytes are used for.

// - `live`: the bytes that were asked for, in blocks that haven't been freed.
// - `parked`: small blocks that are waiting to be reused or merged, headers included.
// - `free`: all other unused blocks, headers included.
// - `bookkeeping`: the heap's tables, and the headers and rounding of live blocks.
pub type Usage {
  pub readonly region: Int,
  pub readonly live: Int,
  pub readonly parked: Int,
  pub readonly free: Int,
  pub readonly bookkeeping: Int,
}
  claim @live + @parked + @free + @bookkeeping == @region

Usage is Equal

Usage is Shown {
  fn text(self) -> Text {
    "{@live} live + {@parked} parked + {@free} free + {@bookkeeping} bookkeeping = {@region}"
  }
}

// Where a block's bytes are counted.
pub type Account = live(Int) | parked | free

internal fn Usage.new(region: Size, free: Size) -> Usage {
  Usage { region, live: 0, parked: 0, free, bookkeeping: region - free }
}

internal inline fn Usage.move(edit self, size: Int, source: Account, target: Account) {
  match source {
    :live(asked) => (@live, @bookkeeping) = (@live - asked, @bookkeeping - (size - asked))
    :parked => @parked -= size
    :free => @free -= size
  }

  match target {
    :live(asked) => (@live, @bookkeeping) = (@live + asked, @bookkeeping + (size - asked))
    :parked => @parked += size
    :free => @free += size
  }
}
