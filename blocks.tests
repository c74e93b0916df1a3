test block_size_for {
  0   => 32
  24  => 32
  25  => 48
  488 => 496
  489 => 512
}

test "the start map knows only the addresses that were marked" {
  var region = List.filled(1024, u8(0))
  for block in [112, 128, 144, 1008] { mark_start(edit region, block) }
  clear_start(edit region, 128)
  for address in -32..1100 {
    expect is_start(region, address) == (address is 112 | 144 | 1008)
  }
}

test "a parked header holds a size and any address" {
  var region = List.filled(64, u8(0))
  (size, link) = (each(16, 32, 496), each(no_block, 16, 1 << 32, 1 << 48))
  set_parked_header(edit region, 32, size, link)
  expect (parked_size(region, 32), parked_link(region, 32)) == (size, link)
  expect not has_flag(region, 32, live_flag) and not has_flag(region, 32, free_flag)
}

fn write_merged(edit region: [u8], block: Int, size: Int) {
  set_header(edit region, block, size, free_flag)
  set_footer(edit region, block, size)
}

test "a merged block is found from the one after it" {
  var region = List.filled(1024, u8(0))
  size = each(16, 32, 512)
  mark_start(edit region, 64)
  write_merged(edit region, 64, size)
  expect merged_block_before(region, 64 + size) == 64

  // An unmerged block may still have a footer from earlier.
  set_header(edit region, 64, size, free_flag | unmerged_flag)
  expect merged_block_before(region, 64 + size) is none
}

test "a caller's bytes can't pass for a footer" {
  // A free block at 64 is followed by a live one at 128, which holds the image of a free one.
  var region = List.filled(1024, u8(0))
  for block in [64, 128, 256] { mark_start(edit region, block) }
  write_merged(edit region, 64, 64)
  set_header(edit region, 128, 120, live_flag)
  write_merged(edit region, 192, 64)

  set_word(edit region, 240, each(64, 128, 192, 0, -16, 256, Int.min_value(), Int.max_value()))
  expect merged_block_before(region, 256) is none
}
