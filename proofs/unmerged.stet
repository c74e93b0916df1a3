// What it means for the list of unmerged blocks to be right.
part of unmerged

// Where a block's item has its two links, and where it stops. The list's links point at items, so
// taking `next_link` from one gives its block.
pub const next_link = 32
pub const back_link = 40
pub const item_stop = 48

// The ages fall from the list's head to its end, so no member can be in a loop that's cut off.
spec data Member { age: Int }

pub spec fn Unmerged.has(self, block: Int) -> Bool { @members.has(block) }

spec fn Unmerged.age(self, block: Int) -> Int { @members.get(block)?.age else 0 }

// The words that the list may write.
pub spec fn Unmerged.owns(self, at: Int) -> Bool {
  touches(at, @slot, @slot + 8) or any block: Int {
    @has(block) and touches(at, block + next_link, block + item_stop)
  }
}

pub spec fn Unmerged.is_valid(self, region: [u8]) -> Bool {
  opaque
  head = word_at(region, @slot)
  0 <= @slot <= size_bound
    and (head == no_block or (@has(head - next_link) and word_at(region, head + 8) == @slot))
    and (every block: Int {
      if @has(block) { @is_linked(region, block) }
    })
    and every a: Int {
      every b: Int {
        if @has(a) and @has(b) and a != b {
          (a + item_stop <= b or b + item_stop <= a)
            and @age(a) != @age(b)
            and if @age(b) < @age(a) { @leads_to(word_at(region, a + next_link), b) }
        }
      }
    }
}

spec fn Unmerged.leads_to(self, item: Int, block: Int) -> Bool {
  item != no_block and @age(block) <= @age(item - next_link)
}

spec fn Unmerged.is_linked(self, region: [u8], block: Int) -> Bool {
  (next, back) = (word_at(region, block + next_link), word_at(region, block + back_link))
  @slot + 8 <= block <= size_bound
    and @leads_to(word_at(region, @slot), block)
    and (next == no_block
      or (@has(next - next_link)
        and @age(next - next_link) < @age(block)
        and word_at(region, next + 8) == block + next_link))
    and word_at(region, back) == block + next_link
    and (back == @slot or @has(back - next_link))
}

pub proof fn Unmerged.starts_valid(self, region: [u8]) {
  require 0 <= @slot <= size_bound,
    word_at(region, @slot) == no_block,
    every block: Int { not @has(block) }
  claim @is_valid(region)
}

pub proof fn Unmerged.survives(self, before: [u8], after: [u8]) {
  require @is_valid(before), word_at(after, @slot) == word_at(before, @slot)
  require every block: Int {
    if @has(block) {
      word_at(after, block + next_link) == word_at(before, block + next_link)
        and word_at(after, block + back_link) == word_at(before, block + back_link)
    }
  }

  claim @is_valid(after)
}
