// A list of the unmerged blocks that are in the tries, so that a merge can find them. Those in
// size_lists.stet have lists of their own.
import ./blocks { no_block, touches, word, word_at, word_size }
import ./links
import ./proofs/bounds { size_bound }

// Where a block keeps its item in the list (links.stet), after the words that the tries use.
const item_offset = 4 * word_size

// The list's head is in the region, at `slot`.
pub type Unmerged { pub readonly slot: Int, members: ProofOnly<SpecMap<Int, Member>> }

pub fn Unmerged.new(slot: Int) -> Unmerged {
  claim result.slot == slot and every block: Int { not result.has(block) }

  Unmerged { slot, members: proof_only(SpecMap<Int, Member>()) }
}

internal fn Unmerged.first(self, region: [u8]) -> Int? {
  proved require @is_valid(region)
  claim if result is some(block) {
    @has(block)
  } else {
    every block: Int { not @has(block) }
  }

  item = word(region, @slot)
  if item == no_block { none } else { item - item_offset }
}

internal inline fn Unmerged.push(edit self, edit region: [u8], block: Int) {
  proved require @is_valid(region), @slot + 8 <= block <= size_bound
  proved require every other: Int {
    if @has(other) { other + 48 <= block or block + 48 <= other }
  }

  claim @is_valid(region) and @slot == old @slot
  claim every other: Int { @has(other) == (other == block or (old self).has(other)) }
  claim every at: Int { @owns(at) or word_at(region, at) == word_at(old region, at) }

  spec (before, first, head) = (self, region, word_at(region, @slot))
  @members = proof_only(@members.with_entry(block, Member { age: @age(head - 32) + 1 }))
  links.push(edit region, @slot, block + item_offset)
  prove every other: Int {
    if before.has(other) {
      word_at(region, other + 32) == word_at(first, other + 32)
        and word_at(region, other + 40)
          == if other + 32 == head { block + 32 } else { word_at(first, other + 40) }
    }
  }
}

internal inline fn Unmerged.remove(edit self, edit region: [u8], block: Int) {
  proved require @is_valid(region), @has(block)
  claim @is_valid(region) and @slot == old @slot
  claim every other: Int { @has(other) == (other != block and (old self).has(other)) }
  claim every at: Int {
    (old self).owns(at) or word_at(region, at) == word_at(old region, at)
  }

  spec (before, first, next, back) =
    (self, region, word_at(region, block + 32), word_at(region, block + 40))
  prove @is_linked(region, block)
  links.unlink(edit region, block + item_offset)
  @members = proof_only(@members.without(block))
  prove word_at(region, @slot) == if back == @slot { next } else { word_at(first, @slot) }
  prove every other: Int {
    if before.has(other) {
      word_at(region, other + 32)
          == (if other + 32 == back { next } else { word_at(first, other + 32) })
        and word_at(region, other + 40)
          == if other + 32 == next { back } else { word_at(first, other + 40) }
    }
  }
}

// What it means for the list to be right.

// The ages fall from the list's head to its end, so no member can be in a loop that's cut off.
spec data Member { age: Int }

pub spec fn Unmerged.has(self, block: Int) -> Bool { @members.has(block) }

spec fn Unmerged.age(self, block: Int) -> Int { @members.get(block)?.age else 0 }

// The words that the list may write.
pub spec fn Unmerged.owns(self, at: Int) -> Bool {
  touches(at, @slot, @slot + 8)
    or any block: Int { @has(block) and touches(at, block + 32, block + 48) }
}

pub spec fn Unmerged.is_valid(self, region: [u8]) -> Bool {
  opaque
  head = word_at(region, @slot)
  0 <= @slot <= size_bound
    and (head == no_block or (@has(head - 32) and word_at(region, head + 8) == @slot))
    and (every block: Int {
      if @has(block) { @is_linked(region, block) }
    })
    and every a: Int {
      every b: Int {
        if @has(a) and @has(b) and a != b {
          (a + 48 <= b or b + 48 <= a)
            and @age(a) != @age(b)
            and if @age(b) < @age(a) { @leads_to(word_at(region, a + 32), b) }
        }
      }
    }
}

spec fn Unmerged.leads_to(self, item: Int, block: Int) -> Bool {
  item != no_block and @age(block) <= @age(item - 32)
}

spec fn Unmerged.is_linked(self, region: [u8], block: Int) -> Bool {
  (next, back) = (word_at(region, block + 32), word_at(region, block + 40))
  @slot + 8 <= block <= size_bound
    and @leads_to(word_at(region, @slot), block)
    and (next == no_block
      or (@has(next - 32)
        and @age(next - 32) < @age(block)
        and word_at(region, next + 8) == block + 32))
    and word_at(region, back) == block + 32
    and (back == @slot or @has(back - 32))
}

pub proof fn Unmerged.starts_valid(self, region: [u8]) {
  require 0 <= @slot <= size_bound,
    word_at(region, @slot) == no_block,
    every block: Int { not @has(block) }
  claim @is_valid(region)
}

pub proof fn Unmerged.survives(self, before: [u8], after: [u8]) {
  require @is_valid(before), word_at(after, @slot) == word_at(before, @slot)
  require every block: Int {
    if @has(block) {
      word_at(after, block + 32) == word_at(before, block + 32)
        and word_at(after, block + 40) == word_at(before, block + 40)
    }
  }

  claim @is_valid(after)
}
