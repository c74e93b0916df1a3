// Moves a block within its stretch, which is itself and any free block on each side.
part of parkheap

// Where a live block stops, or the next one does if that's free.
inline fn Arena.stop_of_stretch(self, block: Int) -> Int {
  proved require @is_sound(), @layout.is_settled(), @layout.is_live(block)
  claim result == @layout.stretch_stop(block)

  next = @stop_of_live(block)
  proof {
    @view().has_block(block)
    @view().has_block(next)
  }

  is_free = next < @end and has_flag(@region, next, free_flag)
  if is_free { next + free_size(@region, next) } else { next }
}

// The neighbors' links are read before the copy, and the new headers and links are written after
// it, since any of them may be where the block's bytes are or will be.
inline fn Arena.slide(
  edit self,
  edit counts: Usage,
  block: Int,
  start: Int,
  target: Int,
  size: Int,
) {
  proved require @is_sound(),
    @is_counted_by(counts),
    @layout.is_all_merged(),
    @layout.is_live(block)
  proved require @layout.starts_stretch_of(block, start)
  proved require size >= 0,
    start <= target,
    target % 16 == 0,
    target + size_with_header(size) <= @layout.stretch_stop(block)
  claim @has_resized(old self, block, target, size) and @is_counted_by(counts)
  claim @layout.is_all_merged()

  spec (first, was) = (@region, @layout)
  proof @view().has_block(block)
  kept_bytes = min(asked_size(@region, block), size)
  stop = @stop_of_stretch(block)
  @hold_stretch(edit counts, block, start, stop)
  proof same_bytes(first, @region, block, was.size(block), kept_bytes)
  spec held = @layout
  @copy_in_held(start, block, target, kept_bytes)
  spec copied = @region
  @cut_merged(edit counts, start, target, size, stop)
  proof same_bytes(copied, @region, target, size_with_header(size), kept_bytes)
  prove @layout.without(target).has_same_live_blocks(held)
}

// Makes one held block of a live one and its free neighbors. The live one's bytes stay as they are.
inline fn Arena.hold_stretch(edit self, edit counts: Usage, block: Int, start: Int, stop: Int) {
  spec was = (old self).layout
  proved require @is_sound(),
    @is_counted_by(counts),
    @layout.is_all_merged(),
    @layout.is_live(block)
  proved require @layout.starts_stretch_of(block, start), stop == @layout.stretch_stop(block)
  claim @follows(old self) and @is_counted_by(counts) and @holds(start, stop - start)
  claim @layout.has_same_live_blocks(was.without(block)) and @layout.has_no_merged_neighbor(start)
  claim @layout.is_all_merged_but(start)

  proof {
    @view().has_block(start)
    @view().has_block(block)
    @view().has_block(block + @layout.size(block))
  }

  next = @stop_of_live(block)
  if start < block { _ = @remove_free(start) }
  if next < stop { _ = @remove_free(next) }
  @hold_live(edit counts, block, stop)
  if start < block { @join(start, block) }
}

inline fn Arena.copy_in_held(edit self, held: Int, from: Int, to: Int, count: Int) {
  proved require @is_sound(), @layout.state(held) is :held
  proved require held <= to <= to + count <= held + @layout.size(held) - 8
  claim @follows(old self) and identical(self, Arena { ..old self, region: @region })
  claim bytes_at(@region, to, count) == bytes_at(old @region, from, count)

  spec start = @view()
  proof start.has_block(held)

  blocks.copy_bytes(edit @region, from, to, count)
  proof start.survives(@region, :holder, held, to, held + start.layout.size(held) - 8)
}

// Makes a live block at an address in a held one, and leaves what's on each side merged.
inline fn Arena.cut_merged(
  edit self,
  edit counts: Usage,
  start: Int,
  target: Int,
  size: Int,
  stop: Int,
) {
  proved require @is_sound(), @is_counted_by(counts), @holds(start, stop - start)
  proved require @layout.has_no_merged_neighbor(start), @layout.is_all_merged_but(start)
  proved require size >= 0,
    start <= target,
    target % 16 == 0,
    target + size_with_header(size) <= stop
  claim @follows(old self) and @is_counted_by(counts) and @layout.is_all_merged()
  claim @layout.state(target) == :live(size) and not (old self).layout.is_live(target)
  claim @layout.without(target).has_same_live_blocks((old self).layout)
  claim same_words(old @region, @region, target, size_with_header(size))

  proof @view().has_block(start)
  if start < target { @split(start, target) }
  @cut_front(edit counts, target, size, stop, is_unmerged: false)
  proof @view().has_block(target)
  if start < target { @add_merged(start, target - start) }
}
