// The list that holds a region's bytes. It's made whole at the start, since growing it later would
// count as using the program's own heap, even if its memory were reserved.
//
// A list that's made of zeros gets pages of 4 KiB, where one that's filled gets huge ones. Blocks
// are freed in no order, so with small pages nearly every free misses the TLB.

const huge_page_size = 2 << 20

// A larger region is made of zeros after all. It's likely to hold huge blocks that are only partly
// used, and filling those would take seconds and gigabytes.
const max_filled_size = 1 << 30

pub fn new(region_size: Size) -> List<u8> {
  claim result.size == region_size and every byte in result { byte == 0 }

  if not huge_page_size <= region_size <= max_filled_size { return List.filled(region_size, u8(0)) }
  var bytes = List<u8>()
  bytes.reserve_exact(region_size)
  bytes.grow_to(region_size, 0)
  bytes
}
