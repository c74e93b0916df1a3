// The part of the trie that's flattened all the way, for free blocks below a limit. A size's high
// bits pick a bit of `summary`, and its low bits pick a bit of the word of `occupied` below that.
// So the smallest block is found in two steps, without reading any block.
//
// Each size has four lists. Unmerged blocks are kept apart, so that a merge finds its work here. So
// are the few blocks that could be cut at the start of a page, so that a request for that alignment
// or more looks at no others.
//
// A block's first word links to the next one in its list, and its second to the one before. That
// isn't kept up for the head, so that a pop touches no other block.

part proofs/size_lists

import ./blocks {
  gap_to, granule, min_block, min_large_block, no_block, set_word, touches, word, word_at,
  word_size,
}

import ./proofs/bits { flip_bit_if, lowest_bit_from, set_bit }
import ./proofs/bounds { size_bound }

const page_size = 4096

const lists_per_size = 4
const merged_bit = 1
const page_bit = 2

// These pick lists from a word of `occupied`.
const all_lists = u64.max_value()
const unmerged_lists: u64 = 0x5555_5555_5555_5555
const page_lists: u64 = 0xcccc_cccc_cccc_cccc

const max_limit = 8192
const max_lists = max_limit / granule * lists_per_size

pub type ListIndex = Int where 0 <= it < max_lists
type Limit = Int where min_large_block <= it <= max_limit

// `occupied` has a bit for each list with a block, and `summary` for each of its nonzero words.
pub type SizeLists {
  pub readonly limit: Limit,
  heads: List<Int>,
  occupied: [u64; max_lists / 64] = [0; max_lists / 64],
  summary: u64 = 0,
  pub readonly members: ProofOnly<SpecMap<Int, Member>> = proof_only(SpecMap<Int, Member>()),
}

// A small region gets a low limit, so that the table of heads stays small beside it.
pub fn SizeLists.new(region_size: Size) -> SizeLists {
  claim every block: Int { not result.members.has(block) }
  claim result.has_valid_bits() and result.has_no_heads()

  limit = (region_size / 256).round_down(granule).clamp(min_large_block, max_limit)
  SizeLists { limit, heads: List.filled(first_list_of(limit), no_block) }
}

pub inline fn first_list_of(size: Int) -> Int { (size >> 4) * lists_per_size }

pub inline fn list_for(block: Int, size: Int, is_unmerged: Bool) -> ListIndex {
  claim result == list_of(block, size, is_unmerged)

  has_page = blocks.padding(block, page_size) + min_block <= size
  first_list_of(size) + merged_bit * Int(not is_unmerged) + page_bit * Int(has_page)
}

pub inline fn size_in(list: ListIndex) -> Int { list / lists_per_size * granule }

pub inline fn holds_unmerged(list: ListIndex) -> Bool { (list & merged_bit) == 0 }

pub inline fn SizeLists.head(self, list: ListIndex) -> Int {
  claim result == @head_of(list)

  @heads[list]
}

// Returns the first list from this one on that has a block.
internal inline fn SizeLists.first_from(self, list: ListIndex) -> ListIndex? {
  proved require @has_valid_bits()
  claim if result is some(found) { found >= list and @head_of(found) != no_block }
  claim every other in list..(result else max_lists) { @head_of(other) == no_block }

  index = list >> 6
  bits = @occupied[index] >> (list & 63)
  proof lowest_bit_from(@occupied[index], list % 64)
  if bits != 0 { return list + bits.trailing_zeros() }

  later = @summary >> (index + 1)
  proof lowest_bit_from(@summary, index + 1)
  if later == 0 { return none }
  found = index + 1 + later.trailing_zeros()
  proof lowest_bit_from(@occupied[found], 0)
  found * 64 + @occupied[found].trailing_zeros()
}

internal fn SizeLists.first_unmerged_from(self, from: Size) -> ListIndex? {
  proved require @has_valid_bits()
  claim if result is some(list) {
    list >= from and is_unmerged_list(list) and @head_of(list) != no_block
  }

  claim every list in from..(result else max_lists) {
    not is_unmerged_list(list) or @head_of(list) == no_block
  }

  @first_among(unmerged_lists, from)
}

// Returns the first list from this one on whose blocks may hold an address with this alignment.
internal inline fn SizeLists.first_for_alignment(self, alignment: Int, from: Size) -> ListIndex? {
  proved require @has_valid_bits()
  claim if result is some(list) { list >= from and @head_of(list) != no_block }
  claim every list in from..(result else max_lists) {
    @head_of(list) == no_block or (alignment >= 4096 and not is_page_list(list))
  }

  @first_among(if alignment >= page_size { page_lists } else { all_lists }, from)
}

inline fn SizeLists.first_among(self, wanted: u64, from: Size) -> ListIndex? {
  proved require @has_valid_bits()
  claim if result is some(list) { list >= from and @is_wanted(wanted, list) }
  claim every list in from..(result else max_lists) { not @is_wanted(wanted, list) }

  var index = from >> 6
  var bits = (try @occupied.get(index)) & wanted & (all_lists <<% (from & 63))
  while bits == 0 {
    invariant from / 64 <= index < 32
    invariant every list in from..64 * index { not @is_wanted(wanted, list) }
    invariant every bit in 0..64 {
      has_bit(bits, bit)
        == (64 * index + bit >= from and has_bit(@occupied[index], bit) and has_bit(wanted, bit))
    }

    later = @summary >> (index + 1)
    if later == 0 { return none }
    index += 1 + later.trailing_zeros()
    bits = @occupied[index] & wanted
  }

  index * 64 + bits.trailing_zeros()
}

pub inline fn next_after(region: [u8], block: Int) -> Int { word(region, block) }

internal inline fn SizeLists.push(edit self, edit region: [u8], list: ListIndex, block: Int) {
  proved require @is_valid(region), 0 < block <= size_bound
  proved require every other, _ in @members { other + 16 <= block or block + 16 <= other }
  claim @is_valid(region) and @limit == old @limit
  claim identical(@members, (old @members).with_entry(block, Member {
    list,
    age: (old self).next_age(list),
  }))

  claim every at: Int { @owns(at) or word_at(region, at) == word_at(old region, at) }

  spec before = self
  @members = proof_only(@members.with_entry(block, Member { list, age: @next_age(list) }))
  next = replace(edit @heads[list], block)
  set_word(edit region, block, next)

  // With no next block, this writes to the head's unused link, which is cheaper than a branch.
  set_word(edit region, (if next == no_block { block } else { next }) + word_size, block)
  @occupied[list >> 6] |= u64(1) << (list & 63)
  @summary |= u64(1) << (list >> 6)
  proof bits_follow_push(before, self, list)
}

// The list has to have a block.
internal inline fn SizeLists.pop(edit self, region: [u8], list: ListIndex) -> Int {
  proved require @is_valid(region), @head_of(list) != no_block
  claim @is_valid(region) and @limit == old @limit
  claim result == (old self).head_of(list) and identical(@members, (old @members).without(result))

  spec before = self
  block = @heads[list]
  @members = proof_only(@members.without(block))
  next = word(region, block)
  @heads[list] = next
  blocks.prefetch(region, next)
  @occupied[list >> 6] ^= u64(next == no_block) << (list & 63)
  @summary ^= u64(@occupied[list >> 6] == 0) << (list >> 6)
  proof bits_follow_pop(before, self, list)
  block
}

internal inline fn SizeLists.remove(edit self, edit region: [u8], list: ListIndex, block: Int) {
  proved require @is_valid(region), @members.has(block) and @members[block].list == list
  claim @is_valid(region)
    and @limit == old @limit
    and identical(@members, (old @members).without(block))
  claim every at: Int {
    (old self).owns(at) or word_at(region, at) == word_at(old region, at)
  }

  if @heads[list] == block {
    _ = @pop(region, list)
    return
  }

  @members = proof_only(@members.without(block))
  next = word(region, block)
  before = word(region, block + word_size)
  set_word(edit region, before, next)
  if next != no_block { set_word(edit region, next + word_size, before) }
}
