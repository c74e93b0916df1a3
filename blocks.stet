// How blocks are laid out in a region's bytes.
//
// A block is known by its address, which is the offset of its first usable byte and a multiple of
// 16. Its header is the word before that. A block's size includes its header, so the next block's
// address is this one's plus its size.
//
// The region begins with the start map, which has a bit for every 16 bytes, set where a block's
// address is. Callers can't write there, so it tells a real header from bytes that look like one.

part proofs/blocks

import ./proofs/bounds { header_bound, region_bound, size_bound }

pub const word_size = 8
pub const granule = 16

// This leaves room for a header, two links and a footer. Cutting a block can still leave a sliver
// of 16 bytes, which is of no use until it's merged.
pub const min_block = 32

// Blocks below this size are small.
pub const min_large_block = 512

// Ends a list, or marks an empty branch. The start map is at 0, so no block is.
pub const no_block = 0

// A header is a number above four bits of flags. What the number means depends on the flags, so
// each kind of block has its own readers.
// - Live: the size that was asked for (`asked_size`).
// - Free: the block's size (`free_size`).
// - Parked: a link (`parked_link`) above the block's size (`parked_size`).
const flag_bits = 4
const small_size_bits = 9
pub const live_flag = 1
pub const free_flag = 2

// The block may have unused neighbors. With no other flag, it's parked.
pub const unmerged_flag = 4

// The block is in the trie of misfits.stet, and not the main one.
pub const misfit_flag = 8

pub fn block_size_for(request: Size) -> Int {
  claim result % 16 == 0 and result >= 32
  claim result >= request + 8
  claim result == 32 or result - 16 < request + 8
  claim result == size_with_header(request)

  max((request + word_size + granule - 1) & ~(granule - 1), min_block)
}

// Returns how far it is from a block's address to the first one with this alignment.
pub fn padding(block: Size, alignment: Int) -> Int {
  require alignment.is_power_of_two()
  claim 0 <= result < alignment and (block + result) % alignment == 0
  claim result == gap_to(block, alignment)

  past = block & (alignment - 1)
  if past == 0 { 0 } else { alignment - past }
}

pub inline fn word(region: [u8], at: Int) -> Int {
  claim result == word_at(region, at)

  Int.wrap(region.load_le64(at))
}

pub inline fn set_word(edit region: [u8], at: Int, value: Int) {
  claim word_at(region, at) == value and differs_only_in(old region, region, at, at + 8)

  region.store_le64(at, u64.wrap(value))
}

// The two ranges may overlap.
pub fn copy_bytes(edit region: [u8], from: Int, to: Int, count: Int) {
  claim bytes_at(region, to, count) == bytes_at(old region, from, count)
  claim differs_only_in(old region, region, to, to + count)

  region.copy_items(from, to, count)
}

pub inline fn has_flag(region: [u8], block: Int, flag: Int) -> Bool {
  claim if flag == live_flag { result == says_live(region, block) }
  claim if flag == free_flag { result == says_free(region, block) }
  claim if flag == unmerged_flag { result == says_unmerged(region, block) }
  claim if flag == misfit_flag { result == says_misfit(region, block) }

  (word(region, block - word_size) & flag) != 0
}

inline fn header_number(region: [u8], block: Int) -> Int {
  claim result == number_at(region, block)

  word(region, block - word_size) >> flag_bits
}

pub inline fn asked_size(region: [u8], live: Int) -> Int { header_number(region, live) }

pub inline fn free_size(region: [u8], free: Int) -> Int { header_number(region, free) }

pub inline fn parked_link(region: [u8], block: Int) -> Size {
  claim if number_at(region, block) >= 0 { result == link_at(region, block) }

  Int(u64.wrap(word(region, block - word_size)) >> (flag_bits + small_size_bits))
}

pub inline fn parked_size(region: [u8], block: Int) -> Int {
  claim if number_at(region, block) >= 0 { result == number_at(region, block) % 512 }

  header_number(region, block) & (min_large_block - 1)
}

// The size of a block that's either free or parked.
pub inline fn unused_size(region: [u8], block: Int) -> Int {
  is_free = has_flag(region, block, free_flag)
  if is_free { free_size(region, block) } else { parked_size(region, block) }
}

pub inline fn set_header(edit region: [u8], block: Int, number: Int, flags: Int) {
  claim differs_only_in(old region, region, block - 8, block)
  claim if 0 <= number <= header_bound and 0 <= flags < 16 {
    number_at(region, block) == number and flags_at(region, block) == flags
  }

  proof if 0 <= number <= header_bound and 0 <= flags < 16 { header_has_both(number, flags) }
  set_word(edit region, block - word_size, (number <<% flag_bits) | flags)
}

// A parked block needs two links, and a sliver has only one word, so the header holds the other.
pub inline fn set_parked_header(edit region: [u8], block: Int, size: Int, link: Int) {
  claim differs_only_in(old region, region, block - 8, block)
  claim if 0 <= size < 512 and 0 <= link <= region_bound {
    is_parked_at(region, block, size) and link_at(region, block) == link
  }

  set_header(edit region, block, (link <<% small_size_bits) | size, unmerged_flag)
}

// A merged block repeats its size in its last word, so that the block after it can find it.
pub inline fn set_footer(edit region: [u8], block: Int, size: Int) {
  set_word(edit region, block + size - 2 * word_size, size)
}

pub inline fn is_merged(region: [u8], block: Int) -> Bool {
  claim result == says_merged(region, block)

  (word(region, block - word_size) & (free_flag | unmerged_flag)) == free_flag
}

// Returns the block that ends where this one starts, if it's merged. The word that should be its
// footer may be a caller's data, so it's believed only if a real header agrees with it.
pub inline fn merged_block_before(region: [u8], block: Int) -> Int? {
  claim (result is not none) == follows_footer(region, block)
  claim if result is some(before) { before == block - word_at(region, block - 16) }

  size = word(region, block - 2 * word_size)
  if not 0 < size < block { return none }
  before = block - size
  is_confirmed =
    is_start(region, before) and is_merged(region, before) and free_size(region, before) == size
  if is_confirmed { before } else { none }
}

pub fn start_map_size(region_size: Size) -> Int {
  claim result % 8 == 0 and region_size <= 128 * result and result <= region_size / 128 + 8

  region_size.ceil_div(8 * granule).round_up(word_size)
}

// Whether a block has this address, which may be any number.
pub inline fn is_start(region: [u8], address: Int) -> Bool {
  claim result == starts_at(region, address)

  0 <= address < region.size
    and (address & (granule - 1)) == 0
    and ((Int(region[address >> 7]) >> ((address >> 4) & 7)) & 1) != 0
}

pub inline fn mark_start(edit region: [u8], block: Int) {
  claim if 0 <= block < region.size and block % 16 == 0 {
    changes_start(old region, region, block, true)
  }

  region[block >> 7] |= start_bit(block)
}

pub inline fn clear_start(edit region: [u8], block: Int) {
  claim if 0 <= block < region.size and block % 16 == 0 {
    changes_start(old region, region, block, false)
  }

  region[block >> 7] &= ~start_bit(block)
}

inline fn start_bit(block: Int) -> u8 { u8(1) << ((block >> 4) & 7) }

// Starts loading a block's header, its first word and its part of the start map.
pub inline fn prefetch(region: [u8], block: Int) {
  region.prefetch(block - word_size)
  region.prefetch(block)
  region.prefetch(block >> 7)
}

// Starts loading the headers on each side of a block of this size. The footer that leads to the
// earlier one may be a caller's data, which does no harm here.
pub inline fn prefetch_neighbors(region: [u8], block: Int, size: Int) {
  region.prefetch(block + size - word_size)
  footer = word(region, block - 2 * word_size)
  if 0 < footer < block { prefetch(region, block - footer) }
}
