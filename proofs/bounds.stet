// The upper bounds in claims, from the tightest to the loosest. No code tests any of them. They
// tell the prover that a number fits where it's put.

// No list in Stet is longer, so no region is, and no real block has a higher address. A parked
// block's link needs this bound, since it shares a word with a size and the flags.
pub const region_bound = 1 << 48

// The largest `Size`. The tries and the lists of free blocks keep each link in a word of its own,
// so they need no tighter bound on sizes and addresses.
pub const size_bound = 1 << 56

// A layout ends a header past its region, which may be just over `size_bound`. This is a round
// number above that, for the addresses that are its map's keys.
pub const layout_bound = 1 << 57

// A header has room for any number up to this above its four bits of flags. The largest is a parked
// block's, which is a link of up to `region_bound` above nine bits of size.
pub const header_bound = 1 << 58
