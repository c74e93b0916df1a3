// The list that holds a region's bytes. Its memory is reserved at once, and it's filled with zeros
// as the blocks reach further into it.
//
// A large list that's made of zeros would be simpler, but it gets pages of 4 KiB, where this gets
// huge ones. Blocks are freed in no order, so with small pages nearly every free misses the TLB.

// A larger region is made of zeros after all. It's likely to hold huge blocks that are only partly
// used, and filling those would take seconds and gigabytes.
const max_grown_size = 1 << 30

const step = 1 << 16

// Returns a list with at least the first `needed` bytes of a region, or else all of them.
pub fn new(region_size: Size, needed: Int) -> List<u8> {
  if region_size <= step or region_size > max_grown_size { return List.filled(region_size, u8(0)) }
  var bytes = List<u8>()
  grow(edit bytes, region_size, needed)
  bytes
}

pub inline fn reach(edit bytes: List<u8>, region_size: Int, needed: Int) {
  if bytes.size < min(needed, region_size) { grow(edit bytes, region_size, needed) }
}

// The reservation does nothing after the first time, unless the list is a copy.
fn grow(edit bytes: List<u8>, region_size: Int, needed: Int) {
  bytes.reserve_exact(region_size - bytes.size)
  bytes.grow_to(min(needed.round_up(step), region_size), 0)
}
