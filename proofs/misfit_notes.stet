// Why the notes in the misfits' trie stay true: a branch only gains a block once its notes are
// cleared.
part of misfits

spec fn Shape.room(self, block: Int, alignment: Int) -> Int {
  @size(block) - gap_to(block, alignment)
}

spec fn Shape.has_at_most(self, top: Int, alignment: Int, room: Int) -> Bool {
  every block: Int {
    if @is_under(block, top) { @room(block, alignment) <= room }
  }
}

spec fn Shape.note(self, region: [u8], node: Int, alignment: Int) -> Int {
  if @size(node) >= 512 { room_notes.note_at(region, node, alignment) } else { Int.max_value() }
}

spec fn Shape.has_true_notes(self, region: [u8]) -> Bool {
  opaque
  every top: Int {
    every alignment: Int { @has_at_most(top, alignment, @note(region, top, alignment)) }
  }
}

spec fn Shape.has_no_notes(self, region: [u8], node: Int) -> Bool {
  every alignment: Int { @note(region, node, alignment) == Int.max_value() }
}

spec fn Shape.has_no_notes_above(self, region: [u8], slot: Int) -> Bool {
  every top: Int {
    if @is_under(@owner(slot), top) { @has_no_notes(region, top) }
  }
}

spec fn Shape.adds_no_notes(self, before: [u8], after: [u8]) -> Bool {
  every node: Int {
    every alignment: Int {
      @note(after, node, alignment) >= @note(before, node, alignment)
    }
  }
}

spec fn Shape.changes_only_notes(self, before: [u8], after: [u8]) -> Bool {
  @keeps_links(before, after) and every block: Int {
    if @has(block) { @reach(after, block) == @reach(before, block) }
  }
}

spec fn Shape.is_note_word(self, block: Int, at: Int) -> Bool {
  @size(block) >= 512 and block + room_notes.start <= at <= block + room_notes.stop - 8
}

// Writes

proof fn Shape.notes_survive(self, before: [u8], after: [u8]) {
  require @is_spaced()
  require every node: Int {
    every at: Int {
      if @is_note_word(node, at) { word_at(after, at) == word_at(before, at) }
    }
  }

  claim @adds_no_notes(before, after)
}

proof fn Shape.notes_stay_true(self, before: [u8], after: [u8]) {
  require @has_true_notes(before), @adds_no_notes(before, after)
  claim @has_true_notes(after)
}

proof fn new_notes_keep_shape(shape: Shape, before: [u8], after: [u8], node: Int) {
  require shape.matches(before), shape.size(node) >= 512
  require blocks.differs_only_in(before, after, node + room_notes.start, node + room_notes.stop)
  claim shape.matches(after) and shape.changes_only_notes(before, after)
  claim every other: Int {
    every alignment: Int {
      other == node or shape.note(after, other, alignment) == shape.note(before, other, alignment)
    }
  } by {
    if other != node and shape.size(other) >= 512 { room_notes.survive(before, after, other) }
  }

  prove shape.has(node)
}

// Edits

proof fn Shape.is_under_same_as_parent(self, block: Int) {
  claim every top: Int {
    if @is_under(block, top) { top == block or @is_under(@parent(block), top) }
  }
}

proof fn under_after_linking(
  shape: Shape,
  region: [u8],
  block: Int,
  member: Member,
  other: Int,
  top: Int,
) {
  spec now = shape.with_member(block, member)

  require shape.matches(region), shape.has_room_for(block, member.size)
  require now.is_under(other, top), other != block
  decreases max(now.depth(other), 0)

  claim shape.is_under(other, top)

  prove now.parent(other) == shape.parent(other) and now.parent(other) != block
  if other != top {
    under_after_linking(shape, region, block, member, now.parent(other), top)
  }
}

proof fn linking_keeps_notes(shape: Shape, before: [u8], after: [u8], block: Int, member: Member) {
  spec now = shape.with_member(block, member)

  require shape.matches(before), shape.has_room_for(block, member.size)
  require shape.has_true_notes(before), shape.has_no_notes_above(before, member.slot)
  require shape.adds_no_notes(before, after), now.has_no_notes(after, block)

  claim now.has_true_notes(after)

  prove every top: Int {
    every alignment: Int {
      every other: Int {
        if now.is_under(other, top) {
          now.room(other, alignment) <= now.note(after, top, alignment)
        }
      }
    }
  } by {
    if now.is_under(other, top) and top != block {
      under_after_linking(
        shape,
        before,
        block,
        member,
        if other == block { now.parent(block) } else { other },
        top,
      )
    }
  }
}

proof fn under_after_unlinking(shape: Shape, leaf: Int, other: Int, top: Int) {
  spec now = shape.without(leaf)

  require shape.is_spaced(), now.is_under(other, top)
  decreases max(now.depth(other), 0)

  claim shape.is_under(other, top)

  if other != top { under_after_unlinking(shape, leaf, now.parent(other), top) }
}

proof fn unlinking_keeps_notes(shape: Shape, before: [u8], after: [u8], leaf: Int) {
  spec now = shape.without(leaf)

  require shape.is_spaced(), shape.has_true_notes(before), shape.adds_no_notes(before, after)

  claim now.has_true_notes(after)

  prove every top: Int {
    every alignment: Int {
      every other: Int {
        if now.is_under(other, top) {
          now.room(other, alignment) <= now.note(after, top, alignment)
        }
      }
    }
  } by {
    if now.is_under(other, top) { under_after_unlinking(shape, leaf, other, top) }
  }
}

// The heir stands where the block did.
proof fn under_after_inheriting(
  shape: Shape,
  region: [u8],
  block: Int,
  heir: Int,
  size: Int,
  other: Int,
  top: Int,
) {
  spec now =
    shape.handed_over(block, heir, size, word_at(region, block), word_at(region, block + 8))
  spec was = if other == heir { block } else { other }

  require shape.matches(region), shape.has(block), shape.has_room_for(heir, size)
  require now.is_under(other, top), top != heir
  decreases max(now.depth(other), 0)

  claim shape.is_under(was, top)

  prove shape.has_right_branch(region, block, 0) and shape.has_right_branch(region, block, 1)
  prove every each: Int {
    now.has(each) == (each == heir or (each != block and shape.has(each)))
  }

  prove shape.has(was) and now.depth(other) == shape.depth(was)
  prove shape.is_linked_to(region, was) and shape.is_in_place(region, was)
  if other != top {
    above = now.parent(other)
    prove shape.parent(was) == if above == heir { block } else { above }
    under_after_inheriting(shape, region, block, heir, size, above, top)
  }
}

// `middle` is the region once the heir has been unlinked from below the block.
proof fn inheriting_keeps_notes(
  shape: Shape,
  before: [u8],
  middle: [u8],
  after: [u8],
  block: Int,
  heir: Int,
) {
  spec (pruned, size) = (shape.without(heir), shape.size(heir))
  spec now =
    pruned.handed_over(block, heir, size, word_at(middle, block), word_at(middle, block + 8))

  require shape.matches(before), pruned.matches(middle), shape.is_under(heir, block), heir != block
  require shape.has_true_notes(before),
    now.adds_no_notes(before, after),
    now.has_no_notes(after, heir)

  claim now.has_true_notes(after)

  prove pruned.has_room_for(heir, size)
  prove now.drops(shape, block)
  prove every top: Int {
    every alignment: Int {
      every other: Int {
        if now.is_under(other, top) {
          now.room(other, alignment) <= now.note(after, top, alignment)
        }
      }
    }
  } by {
    if now.is_under(other, top) and top != heir {
      under_after_inheriting(pruned, middle, block, heir, size, other, top)
      under_after_unlinking(shape, heir, if other == heir { block } else { other }, top)
      if other == heir { shape.under_is_transitive(heir, block, top) }
    }
  }
}

proof fn Shape.under_is_transitive(self, block: Int, middle: Int, top: Int) {
  require @is_under(block, middle), @is_under(middle, top)
  decreases max(@depth(block), 0)
  claim @is_under(block, top)

  if block != middle { @under_is_transitive(@parent(block), middle, top) }
}
