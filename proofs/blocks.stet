// The terms in which claims describe a region. They go by words, and leave bytes to the lemmas
// here.
//
// Claims have their own copies of the format's numbers, so that a change to one of the code's
// constants breaks a proof. They write four sizes plainly: 8 is a word or a header, 16 is a
// granule, 32 is the smallest block that's given out, and 512 is the smallest large one.
part of blocks

// A request and its header, rounded up to a granule.
pub spec fn size_with_header(request: Int) -> Int { max((request + 8 + 15) / 16 * 16, 32) }

// How far it is from a block to the first address with this alignment.
pub spec fn gap_to(block: Int, alignment: Int) -> Int {
  opaque

  claim result >= 0

  if alignment <= 0 or block < 0 or block % alignment == 0 {
    0
  } else {
    alignment - block % alignment
  }
}

// Whether `needed` bytes with this alignment can be cut from a block.
pub spec fn fits(block: Int, size: Int, needed: Int, alignment: Int) -> Bool {
  gap_to(block, alignment) + needed <= size
}

pub spec fn word_at(region: [u8], at: Int) -> Int {
  opaque

  claim Int.min_value() <= result <= Int.max_value()

  if 0 <= at and at + 8 <= region.size { Int.wrap(region.load_le64(at)) } else { 0 }
}

pub spec fn bytes_at(region: [u8], at: Int, count: Int) -> [u8] {
  opaque
  if 0 <= at <= at + count <= region.size { region[at..at + count] } else { [] }
}

// Whether the words of a block of this size are the same in both regions.
pub spec fn same_words(before: [u8], after: [u8], block: Int, size: Int) -> Bool {
  every at in block..=block + size - 16 { word_at(after, at) == word_at(before, at) }
}

pub spec fn number_at(region: [u8], block: Int) -> Int { number_in(word_at(region, block - 8)) }

pub spec fn flags_at(region: [u8], block: Int) -> Int { flags_in(word_at(region, block - 8)) }

pub spec fn number_in(header: Int) -> Int {
  opaque
  header >> 4
}

pub spec fn flags_in(header: Int) -> Int {
  opaque

  claim 0 <= result < 16

  header & 15
}

// The flags are worth 1 for live, 2 for free, 4 for unmerged and 8 for a misfit.

pub spec fn says_live(region: [u8], block: Int) -> Bool { flags_at(region, block) % 2 == 1 }

pub spec fn says_free(region: [u8], block: Int) -> Bool { flags_at(region, block) % 4 >= 2 }

pub spec fn says_unmerged(region: [u8], block: Int) -> Bool { flags_at(region, block) % 8 >= 4 }

pub spec fn says_misfit(region: [u8], block: Int) -> Bool { flags_at(region, block) >= 8 }

pub spec fn says_merged(region: [u8], block: Int) -> Bool {
  says_free(region, block) and not says_unmerged(region, block)
}

// A live block has no other flag.
pub spec fn is_live_at(region: [u8], block: Int, asked: Int) -> Bool {
  flags_at(region, block) == 1 and number_at(region, block) == asked
}

// A free block may be a misfit or not.
pub spec fn is_free_at(region: [u8], block: Int, size: Int, is_unmerged: Bool) -> Bool {
  says_free(region, block)
    and not says_live(region, block)
    and says_unmerged(region, block) == is_unmerged
    and number_at(region, block) == size
}

// A parked block has only the unmerged flag. Its size is below 512, and its link is above that.
pub spec fn is_parked_at(region: [u8], block: Int, size: Int) -> Bool {
  number = number_at(region, block)
  flags_at(region, block) == 4 and number >= 0 and number % 512 == size
}

pub spec fn link_at(region: [u8], block: Int) -> Int { number_at(region, block) / 512 }

// Whether the word before a block's header leads to a real header, of a merged block that ends
// here.
pub spec fn follows_footer(region: [u8], block: Int) -> Bool {
  footer = word_at(region, block - 16)
  0 < footer < block
    and starts_at(region, block - footer)
    and says_merged(region, block - footer)
    and number_at(region, block - footer) == footer
}

// A byte of the start map has a bit for each of 8 granules, so it covers 128 bytes.
pub spec fn starts_at(region: [u8], address: Int) -> Bool {
  opaque

  claim if result { 0 <= address < region.size and address % 16 == 0 }

  0 <= address < region.size
    and address % 16 == 0
    and has_start_bit(region[address / 128], address / 16 % 8)
}

spec fn has_start_bit(byte: u8, bit: Int) -> Bool { 0 <= bit < 8 and ((Int(byte) >> bit) & 1) != 0 }

// Whether the word at `at` has a byte in `low..high`.
pub spec fn touches(at: Int, low: Int, high: Int) -> Bool { low - 8 < at < high }

pub spec fn differs_only_in(before: [u8], after: [u8], low: Int, high: Int) -> Bool {
  every at: Int {
    touches(at, low, high) or word_at(after, at) == word_at(before, at)
  }
}

pub spec fn changes_start(before: [u8], after: [u8], block: Int, is_set: Bool) -> Bool {
  differs_only_in(before, after, block / 128, block / 128 + 1) and every address: Int {
    starts_at(after, address) == if address == block { is_set } else { starts_at(before, address) }
  }
}

pub proof fn word_to_byte(before: [u8], after: [u8], at: Int, i: Int) {
  require before.size == after.size, 0 <= at <= i < at + 8 <= before.size
  require word_at(after, at) == word_at(before, at)
  claim after[i] == before[i]
}

// A block whose words are the same has the same first `count` bytes.
pub proof fn same_bytes(before: [u8], after: [u8], block: Int, size: Int, count: Int) {
  require before.size == after.size,
    before.size <= region_bound,
    same_words(before, after, block, size)
  require 0 <= block, size % 16 == 0, 0 <= count <= size - 8, block + size - 8 <= before.size
  claim after[block..block + count] == before[block..block + count]
  claim bytes_at(after, block, count) == bytes_at(before, block, count)

  prove every i in block..block + count { after[i] == before[i] }
}

proof fn header_has_both(number: Int, flags: Int) {
  require 0 <= number <= header_bound, 0 <= flags < 16
  claim number_in((number <<% 4) | flags) == number and flags_in((number <<% 4) | flags) == flags
}

pub proof fn start_map_survives(before: [u8], after: [u8], map_size: Int) {
  require before.size == after.size,
    before.size <= 128 * map_size,
    map_size <= before.size,
    map_size % 8 == 0,
    before.size <= size_bound
  require every at: Int {
    if at + 8 <= map_size { word_at(after, at) == word_at(before, at) }
  }

  claim every address: Int { starts_at(after, address) == starts_at(before, address) }

  prove every i in 0..map_size { after[i] == before[i] } by {
    word_to_byte(before, after, i / 8 * 8, i)
  }
}

pub proof fn gap_is_low_bits(block: Size, alignment: Int) {
  require alignment <= Int.max_value(), alignment.is_power_of_two()
  claim gap_to(block, alignment) == -block & (alignment - 1)

  past = block & (alignment - 1)
  prove -block & (alignment - 1) == (if past == 0 { 0 } else { alignment - past }) by bits
}

pub proof fn gap_is_least(block: Int, alignment: Int, address: Int) {
  require 0 <= block <= address, alignment > 0, address % alignment == 0
  claim block + gap_to(block, alignment) <= address
}

proof fn low_bits_grow(block: Size, alignment: Int) {
  require alignment <= Int.max_value(), alignment.is_power_of_two(), block % 16 == 0
  claim (-block & (alignment - 1)) % 16 == 0 by bits
  claim if alignment <= 16 { -block & (alignment - 1) == 0 } by bits
  claim if alignment >= 4096 { -block & 4095 <= -block & (alignment - 1) } by bits
}

pub proof fn gaps_of_blocks(alignment: Int) {
  require alignment <= Int.max_value(), alignment.is_power_of_two()
  claim every block: Size {
    if block > 0 and block % 16 == 0 {
      gap_to(block, alignment) % 16 == 0
        and block + gap_to(block, alignment) >= alignment
        and (alignment > 16 or gap_to(block, alignment) == 0)
        and (alignment < 4096 or gap_to(block, 4096) <= gap_to(block, alignment))
    }
  } by {
    if block > 0 and block % 16 == 0 {
      gap_is_low_bits(block, alignment)
      low_bits_grow(block, alignment)
    }
  }
}

pub proof fn gap_leads_to_alignment(block: Size, alignment: Int) {
  require alignment > 0
  claim (block + gap_to(block, alignment)) % alignment == 0
  claim (gap_to(block, alignment) == 0) == (block % alignment == 0)
}

pub proof fn zeros_are_blank(region: [u8]) {
  require every byte in region { byte == 0 }
  claim every at: Int { word_at(region, at) == 0 and not starts_at(region, at) }
}
