// A list of the unmerged blocks that are in the tries, so that a merge can find them. Those in
// size_lists.stet have lists of their own.

part proofs/unmerged

import ./blocks { no_block, touches, word, word_at, word_size }
import ./links
import ./proofs/bounds { size_bound }

// Where a block keeps its item in the list (links.stet), after the words that the tries use.
const item_offset = 4 * word_size

// The list's head is in the region, at `slot`.
pub type Unmerged { pub readonly slot: Int, members: ProofOnly<SpecMap<Int, Member>> }

pub fn Unmerged.new(slot: Int) -> Unmerged {
  claim result.slot == slot and every block: Int { not result.has(block) }

  Unmerged { slot, members: proof_only(SpecMap<Int, Member>()) }
}

internal fn Unmerged.first(self, region: [u8]) -> Int? {
  proved require @is_valid(region)
  claim if result is some(block) {
    @has(block)
  } else {
    every block: Int { not @has(block) }
  }

  item = word(region, @slot)
  if item == no_block { none } else { item - item_offset }
}

internal inline fn Unmerged.push(edit self, edit region: [u8], block: Int) {
  proved require @is_valid(region), @slot + 8 <= block <= size_bound
  proved require every other: Int {
    if @has(other) { other + item_stop <= block or block + item_stop <= other }
  }

  claim @is_valid(region) and @slot == old @slot
  claim every other: Int { @has(other) == (other == block or (old self).has(other)) }
  claim every at: Int { @owns(at) or word_at(region, at) == word_at(old region, at) }

  spec (before, first, head) = (self, region, word_at(region, @slot))
  @members = proof_only(@members.with_entry(block, Member { age: @age(head - next_link) + 1 }))
  links.push(edit region, @slot, block + item_offset)
  prove every other: Int {
    if before.has(other) {
      word_at(region, other + next_link) == word_at(first, other + next_link)
        and word_at(region, other + back_link)
          == if other + next_link == head {
            block + next_link
          } else {
            word_at(first, other + back_link)
          }
    }
  }
}

internal inline fn Unmerged.remove(edit self, edit region: [u8], block: Int) {
  proved require @is_valid(region), @has(block)
  claim @is_valid(region) and @slot == old @slot
  claim every other: Int { @has(other) == (other != block and (old self).has(other)) }
  claim every at: Int {
    (old self).owns(at) or word_at(region, at) == word_at(old region, at)
  }

  spec (before, first, next, back) =
    (self, region, word_at(region, block + next_link), word_at(region, block + back_link))
  prove @is_linked(region, block)
  links.unlink(edit region, block + item_offset)
  @members = proof_only(@members.without(block))
  prove word_at(region, @slot) == if back == @slot { next } else { word_at(first, @slot) }
  prove every other: Int {
    if before.has(other) {
      word_at(region, other + next_link)
          == (if other + next_link == back { next } else { word_at(first, other + next_link) })
        and word_at(region, other + back_link)
          == if other + next_link == next { back } else { word_at(first, other + back_link) }
    }
  }
}
