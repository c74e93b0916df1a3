// Records when and why blocks were merged, in a fixed amount of memory.

// Why a request found no block.
// - `fragmented`: there were enough unused bytes, but no free block was large enough.
// - `misaligned`: a free block was large enough, but not from an address with that alignment.
// - `exhausted`: there weren't enough unused bytes. A merge still comes before the refusal.
//
// For a resize, the block's own bytes count as unused, but it doesn't count as a free block.
pub type Reason = fragmented | misaligned | exhausted

// `request` says which request caused the merge, counting from 1. Each `allocate` is one, and so is
// each `resize` that can't stay. `joins` counts the boundaries between blocks that the merge
// removed, whether they were parked or large.
pub data Merge {
  request: Int,
  size: Int,
  alignment: Int,
  reason: Reason,
  parked_blocks: Int = 0,
  parked_bytes: Int = 0,
  joins: Int = 0,
  was_served: Bool = false,
  is_resize: Bool = false,
}

Merge is Shown {
  fn text(self) -> Text {
    outcome = if @was_served { "served" } else { "refused" }
    kind = if @is_resize { "resize to " } else { "" }
    "request {@request} ({kind}{@size} bytes, aligned to {@alignment}): {@reason.name}, "
      + "merged {@parked_blocks.with_noun("parked block")} of {@parked_bytes} bytes "
      + "with {@joins.with_noun("join")}, then {outcome}"
  }
}

pub const kept_merges = 32

// The totals cover every merge, and `latest` is a ring of the last few.
pub type MergeLog {
  pub readonly count: Size = 0,
  pub readonly parked_blocks: Int = 0,
  pub readonly parked_bytes: Int = 0,
  by_reason: [Int; 3] = [0; 3],
  latest: [Merge?; kept_merges] = [none; kept_merges],
}
  claim every place in 0..kept_merges { (@latest[place] is none) == (place >= @count) }

internal fn MergeLog.new() -> MergeLog {
  claim result.is_new()

  MergeLog {}
}

internal fn MergeLog.record(edit self, merge: Merge) {
  claim @adds(old self, merge)

  @latest[@count % kept_merges] = merge
  @count += 1
  @parked_blocks += merge.parked_blocks
  @parked_bytes += merge.parked_bytes
  @by_reason[Int(merge.reason)] += 1
}

pub fn MergeLog.count_for(self, reason: Reason) -> Int { @by_reason[Int(reason)] }

// Returns the last 32 merges, oldest first.
pub fn MergeLog.recent(self) -> List<Merge> {
  claim result.size == min(@count, 32)
  claim every index, merge in result { @back(result.size - 1 - index) == merge }

  kept = min(@count, kept_merges)
  List.filled_by(kept, index => {
    @latest[(@count - kept + index) % kept_merges] else panic("the ring has the last merges")
  })
}

// The merge that has this many after it, if it's still kept.
pub spec fn MergeLog.back(self, later: Int) -> Merge? {
  if 0 <= later < min(@count, 32) { @latest[(@count - 1 - later) % kept_merges] } else { none }
}

pub spec fn MergeLog.last(self) -> Merge? { @back(0) }

pub spec fn MergeLog.is_new(self) -> Bool {
  (@count, @parked_blocks, @parked_bytes) == (0, 0, 0)
    and every reason: Reason { @count_for(reason) == 0 }
}

// Whether this is an earlier log with one more merge.
pub spec fn MergeLog.adds(self, before: MergeLog, merge: Merge) -> Bool {
  @count == before.count + 1
    and @parked_blocks == before.parked_blocks + merge.parked_blocks
    and @parked_bytes == before.parked_bytes + merge.parked_bytes
    and (every reason: Reason {
      @count_for(reason) == before.count_for(reason) + Int(reason == merge.reason)
    })
    and @last() == merge
    and every later in 1..32 { @back(later) == before.back(later - 1) }
}
