// What searches have learned about a branch of the misfits' trie, kept in the large block at its
// top. A block's *room* at an alignment is how much of it is left after its padding. For each
// alignment, a note gives a room that no block in the branch exceeds.
//
// The notes follow the block's item in the unmerged list. Their first word has the bit of each
// alignment that has a note, so that one write clears them all. Then comes a word for each.

part proofs/room_notes

import ./blocks { differs_only_in, set_word, word, word_at, word_size }
import ./proofs/bounds { region_bound }

// No address in a region has a larger alignment.
pub const max_alignment = region_bound

// Where the notes start and stop, from a block's address.
pub const start = 6 * word_size
pub const stop = start + 50 * word_size

const no_note = Int.max_value()

internal inline fn clear(edit region: [u8], block: Int) {
  claim every alignment: Int { note_at(region, block, alignment) == no_note }
  claim differs_only_in(old region, region, block + start, block + stop)

  set_word(edit region, block + start, 0)
}

// With no note, this returns a room that rules nothing out.
internal inline fn get(region: [u8], block: Int, alignment: Int) -> Int {
  proved require is_alignment(alignment)
  claim result == note_at(region, block, alignment)

  if (word(region, block + start) & alignment) == 0 { return no_note }
  word(region, block + offset_of(alignment))
}

internal inline fn put(edit region: [u8], block: Int, alignment: Int, room: Int) {
  proved require is_alignment(alignment)
  claim note_at(region, block, alignment) == room
  claim every other: Int {
    other == alignment or note_at(region, block, other) == note_at(old region, block, other)
  }

  claim differs_only_in(old region, region, block + start, block + stop)

  spec before = region
  noted = word(region, block + start)
  set_word(edit region, block + start, noted | alignment)
  set_word(edit region, block + offset_of(alignment), room)
  proof notes_are_apart(noted, alignment, alignment)
  prove every other: Int {
    other == alignment or note_at(region, block, other) == note_at(before, block, other)
  } by {
    if is_alignment(other) { notes_are_apart(noted, alignment, other) }
  }
}

inline fn offset_of(alignment: Int) -> Int {
  proved require is_alignment(alignment)
  claim result == offset_for(alignment)

  start + word_size * (1 + alignment.trailing_zeros())
}
