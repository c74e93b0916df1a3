// Doubly linked lists that are threaded through free blocks.
//
// A slot is the offset of a word that holds a link. An item is two words: the link to the next
// item, and then the slot that links to this one. So an item is also the slot for its successor,
// and can leave a list without knowing which list that is.
import ./blocks { no_block, set_word, word, word_size }

pub inline fn slot_of(region: [u8], item: Int) -> Int { word(region, item + word_size) }

// Points a slot at an item, or at no_block, and the item back at the slot.
pub inline fn attach(edit region: [u8], slot: Int, item: Int) {
  set_word(edit region, slot, item)
  if item != no_block { set_word(edit region, item + word_size, slot) }
}

pub inline fn push(edit region: [u8], slot: Int, item: Int) {
  attach(edit region, item, word(region, slot))
  attach(edit region, slot, item)
}

pub inline fn unlink(edit region: [u8], item: Int) {
  attach(edit region, slot_of(region, item), word(region, item))
}
