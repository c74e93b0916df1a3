// What it means for the lists to be right.
part of size_lists

// The ages in a list fall from its head to its end, which is how a proof knows that a walk down
// the list meets every member.
pub spec data Member { list: Int, age: Int }

// There are four lists for each multiple of 16 below 8,192. That's 32 words of 64 bits.
pub const list_count = 2048

// Of a size's four lists, the odd ones have merged blocks. The last two have those that could be
// cut at the start of a page, which is 4,096 bytes.
pub spec fn list_of(block: Int, size: Int, is_unmerged: Bool) -> Int {
  size / 16 * 4
    + (if is_unmerged { 0 } else { 1 })
    + (if gap_to(block, 4096) + 32 <= size { 2 } else { 0 })
}

pub spec fn size_of_list(list: Int) -> Int { list / 4 * 16 }

pub spec fn is_unmerged_list(list: Int) -> Bool { list % 2 == 0 }

spec fn is_page_list(list: Int) -> Bool { list % 4 >= 2 }

pub spec fn SizeLists.head_of(self, list: Int) -> Int { head_in(@heads, list) }

spec fn head_in(heads: [Int], list: Int) -> Int {
  if 0 <= list < heads.size { heads[list] } else { no_block }
}

pub spec fn SizeLists.next_age(self, list: Int) -> Int {
  if @members.has(@head_of(list)) { @members[@head_of(list)].age + 1 } else { 0 }
}

pub spec fn SizeLists.has_no_heads(self) -> Bool {
  every list: Int { @head_of(list) == no_block }
}

// The words that the lists may write, which are each block's first two.
pub spec fn SizeLists.owns(self, at: Int) -> Bool {
  any block: Int { @members.has(block) and touches(at, block, block + 16) }
}

pub spec fn SizeLists.is_valid(self, region: [u8]) -> Bool {
  opaque
  @has_valid_bits() and has_valid_links(region, @heads, @members)
}

pub spec fn SizeLists.has_valid_bits(self) -> Bool { bits_match(@heads, @occupied, @summary) }

spec fn bits_match(heads: [Int], occupied: [u64], summary: u64) -> Bool {
  occupied.size == 32
    and heads.size <= max_lists
    and (every list in 0..max_lists {
      has_bit(occupied[list / 64], list % 64) == (head_in(heads, list) != no_block)
    })
    and every index in 0..64 {
      has_bit(summary, index) == (index < 32 and occupied[index] != 0)
    }
}

spec fn has_valid_links(region: [u8], heads: [Int], members: SpecMap<Int, Member>) -> Bool {
  (every list in 0..heads.size { heads[list] == no_block or is_in(members, heads[list], list) })
    and (every block: Int {
      if members.has(block) { is_linked(region, heads, members, block) }
    })
    and every a: Int {
      every b: Int {
        if members.has(a) and members.has(b) and a != b {
          (a + 16 <= b or b + 16 <= a)
            and if members[a].list == members[b].list {
              members[a].age != members[b].age
                and if members[b].age < members[a].age { leads_to(members, word_at(region, a), b) }
            }
        }
      }
    }
}

pub spec fn is_in(members: SpecMap<Int, Member>, block: Int, list: Int) -> Bool {
  members.has(block) and members[block].list == list
}

// Whether a walk from one member meets another.
pub spec fn leads_to(members: SpecMap<Int, Member>, from: Int, to: Int) -> Bool {
  members.has(from)
    and members.has(to)
    and members[from].list == members[to].list
    and members[to].age <= members[from].age
}

spec fn is_linked(region: [u8], heads: [Int], members: SpecMap<Int, Member>, block: Int) -> Bool {
  require members.has(block)

  list = members[block].list
  next = word_at(region, block)
  back = word_at(region, block + 8)
  0 < block <= size_bound
    and 0 <= list < heads.size
    and leads_to(members, heads[list], block)
    and (next == no_block
      or (is_in(members, next, list)
        and members[next].age < members[block].age
        and word_at(region, next + 8) == block))
    and (heads[list] == block or (members.has(back) and word_at(region, back) == block))
}

spec fn SizeLists.is_wanted(self, wanted: u64, list: Int) -> Bool {
  @head_of(list) != no_block and has_bit(wanted, list % 64)
}

pub proof fn SizeLists.heads_lead_to_members(self, region: [u8]) {
  require @is_valid(region)
  claim @has_valid_bits()
  claim every list in 0..list_count {
    @head_of(list) == no_block or is_in(@members, @head_of(list), list)
  }

  claim every block: Int {
    if @members.has(block) {
      block > 0
        and 0 <= @members[block].list < list_count
        and @head_of(@members[block].list) != no_block
        and leads_to(@members, @head_of(@members[block].list), block)
    }
  }
}

pub proof fn SizeLists.next_leads_on(self, region: [u8], block: Int) {
  require @is_valid(region), @members.has(block)

  spec next = word_at(region, block)
  claim next == no_block or (next != block and is_in(@members, next, @members[block].list))
  claim every other: Int {
    if leads_to(@members, block, other) { other == block or leads_to(@members, next, other) }
  }
}

pub proof fn SizeLists.starts_valid(self, region: [u8]) {
  require @has_valid_bits(), @has_no_heads(), every block: Int { not @members.has(block) }
  claim @is_valid(region)
}

pub proof fn SizeLists.survives(self, before: [u8], after: [u8]) {
  require @is_valid(before)
  require every block: Int {
    if @members.has(block) {
      word_at(after, block) == word_at(before, block)
        and word_at(after, block + 8) == word_at(before, block + 8)
    }
  }

  claim @is_valid(after)
}

proof fn bits_follow_push(before: SizeLists, after: SizeLists, list: ListIndex) {
  require before.has_valid_bits(), list < before.heads.size, after.heads.size == before.heads.size
  require after.heads[list] != no_block
  require every other in 0..after.heads.size {
    other == list or after.heads[other] == before.heads[other]
  }

  require every index in 0..32 {
    index == list / 64 or after.occupied[index] == before.occupied[index]
  }

  require after.occupied[list / 64] == before.occupied[list / 64] | (u64(1) << (list % 64))
  require after.summary == before.summary | (u64(1) << (list / 64))
  claim after.has_valid_bits()

  set_bit(before.occupied[list / 64], list % 64)
  set_bit(before.summary, list / 64)
}

proof fn bits_follow_pop(before: SizeLists, after: SizeLists, list: ListIndex) {
  require before.has_valid_bits(), list < before.heads.size, after.heads.size == before.heads.size
  require before.heads[list] != no_block
  require every other in 0..after.heads.size {
    other == list or after.heads[other] == before.heads[other]
  }

  require every index in 0..32 {
    index == list / 64 or after.occupied[index] == before.occupied[index]
  }

  require after.occupied[list / 64]
    == before.occupied[list / 64] ^ (u64(after.heads[list] == no_block) << (list % 64))
  require after.summary == before.summary ^ (u64(after.occupied[list / 64] == 0) << (list / 64))
  claim after.has_valid_bits()

  flip_bit_if(before.occupied[list / 64], list % 64, after.heads[list] == no_block)
  flip_bit_if(before.summary, list / 64, after.occupied[list / 64] == 0)
}
