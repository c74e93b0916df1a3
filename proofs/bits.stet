// Facts about the bitmaps that say which lists and bins have a block.

pub proof fn lowest_bit_from(bits: u64, from: Int) {
  require 0 <= from < 64

  spec lowest = from + (bits >> from).trailing_zeros()
  claim if bits >> from != 0 { has_bit(bits, lowest) }
  claim every bit in 0..64 {
    if from <= bit < lowest { not has_bit(bits, bit) }
  }

  claim if bits >> from == 0 { lowest >= 64 }
}

pub proof fn set_bit(bits: u64, at: Int) {
  require 0 <= at < 64
  claim bits | (u64(1) << at) != 0
  claim every bit in 0..64 {
    has_bit(bits | (u64(1) << at), bit) == (bit == at or has_bit(bits, bit))
  }
}

pub proof fn flip_bit_if(bits: u64, at: Int, is_flipped: Bool) {
  require 0 <= at < 64
  claim every bit in 0..64 {
    has_bit(bits ^ (u64(is_flipped) << at), bit)
      == (has_bit(bits, bit) != (is_flipped and bit == at))
  }
}

pub proof fn clear_bit_if(bits: u64, at: Int, is_cleared: Bool) {
  require 0 <= at < 64
  claim every bit in 0..64 {
    has_bit(bits & ~(u64(is_cleared) << at), bit)
      == (has_bit(bits, bit) and not (is_cleared and bit == at))
  }
}

pub proof fn without_lowest_bit(bits: u64) {
  require bits != 0
  claim every bit in 0..64 {
    has_bit(bits & (bits - 1), bit) == (has_bit(bits, bit) and bit != bits.trailing_zeros())
  }
}
