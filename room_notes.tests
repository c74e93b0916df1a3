test "each alignment has a note of its own, until they're all cleared" {
  var region = List.filled(stop, u8(0xff))
  clear(edit region, 0)
  for exponent in 0..=48 {
    expect get(region, 0, 1 << exponent) == no_note
    put(edit region, 0, 1 << exponent, exponent - 20)
  }

  for exponent in 0..=48 { expect get(region, 0, 1 << exponent) == exponent - 20 }
  clear(edit region, 0)
  for exponent in 0..=48 { expect get(region, 0, 1 << exponent) == no_note }
}
