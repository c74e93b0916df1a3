// The terms in which claims describe a block's notes.
part of room_notes

pub spec fn is_alignment(alignment: Int) -> Bool {
  0 < alignment <= max_alignment and alignment.is_power_of_two()
}

spec fn offset_for(alignment: Int) -> Int {
  opaque

  claim start + 8 <= result <= stop - 8

  if is_alignment(alignment) { start + 8 + 8 * alignment.trailing_zeros() } else { start + 8 }
}

pub spec fn note_at(region: [u8], block: Int, alignment: Int) -> Int {
  opaque

  claim result <= no_note

  if is_alignment(alignment) and (word_at(region, block + start) & alignment) != 0 {
    word_at(region, block + offset_for(alignment))
  } else {
    no_note
  }
}

proof fn notes_are_apart(noted: Int, alignment: Int, other: Int) {
  require Int.min_value() <= noted <= Int.max_value(), is_alignment(alignment), is_alignment(other)
  claim (((noted | alignment) & other) != 0) == (other == alignment or (noted & other) != 0) by bits
  claim other == alignment or offset_for(other) != offset_for(alignment)
}

pub proof fn survive(before: [u8], after: [u8], block: Int) {
  require every at in block + start..=block + stop - 8 { word_at(after, at) == word_at(before, at) }
  claim every alignment: Int {
    note_at(after, block, alignment) == note_at(before, block, alignment)
  }
}
