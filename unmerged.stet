// A list of the unmerged blocks that are in the tries, so that a merge can find them. Those in
// size_lists.stet have lists of their own.
import ./blocks { no_block, touches, word, word_at, word_size }
import ./links
import ./proofs/bounds { size_bound }

// Where a block keeps its item in the list (links.stet), after the words that the tries use.
const item_offset = 4 * word_size

// The list's head is in the region, at `slot`.
pub type Unmerged { pub readonly slot: Int, members: ProofOnly<SpecMap<Int, Member>> }

pub fn Unmerged.new(slot: Int) -> Unmerged {
  claim result.slot == slot and every block: Int { not result.has(block) }

  Unmerged { slot, members: proof_only(SpecMap<Int, Member>()) }
}

internal fn Unmerged.first(self, region: [u8]) -> Int? {
  proved require @is_valid(region)
  claim if result is some(block) {
    @has(block)
  } else {
    every block: Int { not @has(block) }
  }

  item = word(region, @slot)
  if item == no_block { none } else { item - item_offset }
}

internal inline fn Unmerged.push(edit self, edit region: [u8], block: Int) {
  proved require @is_valid(region), @slot + 8 <= block <= size_bound
  proved require every other: Int {
    if @has(other) { other + item_stop <= block or block + item_stop <= other }
  }

  claim @is_valid(region) and @slot == old @slot
  claim every other: Int { @has(other) == (other == block or (old self).has(other)) }
  claim every at: Int { @owns(at) or word_at(region, at) == word_at(old region, at) }

  spec (before, first, head) = (self, region, word_at(region, @slot))
  @members = proof_only(@members.with_entry(block, Member { age: @age(head - next_link) + 1 }))
  links.push(edit region, @slot, block + item_offset)
  prove every other: Int {
    if before.has(other) {
      word_at(region, other + next_link) == word_at(first, other + next_link)
        and word_at(region, other + back_link)
          == if other + next_link == head {
            block + next_link
          } else {
            word_at(first, other + back_link)
          }
    }
  }
}

internal inline fn Unmerged.remove(edit self, edit region: [u8], block: Int) {
  proved require @is_valid(region), @has(block)
  claim @is_valid(region) and @slot == old @slot
  claim every other: Int { @has(other) == (other != block and (old self).has(other)) }
  claim every at: Int {
    (old self).owns(at) or word_at(region, at) == word_at(old region, at)
  }

  spec (before, first, next, back) =
    (self, region, word_at(region, block + next_link), word_at(region, block + back_link))
  prove @is_linked(region, block)
  links.unlink(edit region, block + item_offset)
  @members = proof_only(@members.without(block))
  prove word_at(region, @slot) == if back == @slot { next } else { word_at(first, @slot) }
  prove every other: Int {
    if before.has(other) {
      word_at(region, other + next_link)
          == (if other + next_link == back { next } else { word_at(first, other + next_link) })
        and word_at(region, other + back_link)
          == if other + next_link == next { back } else { word_at(first, other + back_link) }
    }
  }
}

// What it means for the list to be right.

// Where a block's item has its two links, and where it stops. The list's links point at items, so
// taking `next_link` from one gives its block.
pub const next_link = 32
pub const back_link = 40
pub const item_stop = 48

// The ages fall from the list's head to its end, so no member can be in a loop that's cut off.
spec data Member { age: Int }

pub spec fn Unmerged.has(self, block: Int) -> Bool { @members.has(block) }

spec fn Unmerged.age(self, block: Int) -> Int { @members.get(block)?.age else 0 }

// The words that the list may write.
pub spec fn Unmerged.owns(self, at: Int) -> Bool {
  touches(at, @slot, @slot + 8) or any block: Int {
    @has(block) and touches(at, block + next_link, block + item_stop)
  }
}

pub spec fn Unmerged.is_valid(self, region: [u8]) -> Bool {
  opaque
  head = word_at(region, @slot)
  0 <= @slot <= size_bound
    and (head == no_block or (@has(head - next_link) and word_at(region, head + 8) == @slot))
    and (every block: Int {
      if @has(block) { @is_linked(region, block) }
    })
    and every a: Int {
      every b: Int {
        if @has(a) and @has(b) and a != b {
          (a + item_stop <= b or b + item_stop <= a)
            and @age(a) != @age(b)
            and if @age(b) < @age(a) { @leads_to(word_at(region, a + next_link), b) }
        }
      }
    }
}

spec fn Unmerged.leads_to(self, item: Int, block: Int) -> Bool {
  item != no_block and @age(block) <= @age(item - next_link)
}

spec fn Unmerged.is_linked(self, region: [u8], block: Int) -> Bool {
  (next, back) = (word_at(region, block + next_link), word_at(region, block + back_link))
  @slot + 8 <= block <= size_bound
    and @leads_to(word_at(region, @slot), block)
    and (next == no_block
      or (@has(next - next_link)
        and @age(next - next_link) < @age(block)
        and word_at(region, next + 8) == block + next_link))
    and word_at(region, back) == block + next_link
    and (back == @slot or @has(back - next_link))
}

pub proof fn Unmerged.starts_valid(self, region: [u8]) {
  require 0 <= @slot <= size_bound,
    word_at(region, @slot) == no_block,
    every block: Int { not @has(block) }
  claim @is_valid(region)
}

pub proof fn Unmerged.survives(self, before: [u8], after: [u8]) {
  require @is_valid(before), word_at(after, @slot) == word_at(before, @slot)
  require every block: Int {
    if @has(block) {
      word_at(after, block + next_link) == word_at(before, block + next_link)
        and word_at(after, block + back_link) == word_at(before, block + back_link)
    }
  }

  claim @is_valid(after)
}
