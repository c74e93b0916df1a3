// Records when and why blocks were merged, in a fixed amount of memory.

// Why a request found no block.
// - `fragmented`: there were enough unused bytes, but no free block was large enough.
// - `misaligned`: a free block was large enough, but not from an address with that alignment.
// - `exhausted`: there weren't enough unused bytes. A merge still comes before the refusal.
pub type Reason = fragmented | misaligned | exhausted

// `request` says which call of `allocate` caused the merge, counting from 1. `joins` counts the
// boundaries between blocks that it removed, whether they were parked or large.
pub data Merge {
  request: Int,
  size: Int,
  alignment: Int,
  reason: Reason,
  parked_blocks: Int = 0,
  parked_bytes: Int = 0,
  joins: Int = 0,
  was_served: Bool = false,
}

Merge is Shown {
  fn text(self) -> Text {
    outcome = if @was_served { "served" } else { "refused" }
    "request {@request} ({@size} bytes, aligned to {@alignment}): {@reason.name}, "
      + "merged {@parked_blocks.with_noun("parked block")} of {@parked_bytes} bytes "
      + "with {@joins.with_noun("join")}, then {outcome}"
  }
}

pub const kept_merges = 32

// The totals cover every merge, and `latest` is a ring of the last few.
pub type MergeLog {
  pub readonly count: Size = 0,
  pub readonly parked_blocks: Int = 0,
  pub readonly parked_bytes: Int = 0,
  by_reason: [Int; 3] = [0; 3],
  latest: [Merge?; kept_merges] = [none; kept_merges],
}

internal fn MergeLog.new() -> MergeLog { MergeLog {} }

internal fn MergeLog.record(edit self, merge: Merge) {
  claim @count == old @count + 1 and @last() == merge

  @latest[@count % kept_merges] = merge
  @count += 1
  @parked_blocks += merge.parked_blocks
  @parked_bytes += merge.parked_bytes
  @by_reason[Int(merge.reason)] += 1
}

pub spec fn MergeLog.last(self) -> Merge? {
  if @count == 0 { none } else { @latest[(@count - 1) % kept_merges] }
}

pub fn MergeLog.count_for(self, reason: Reason) -> Int { @by_reason[Int(reason)] }

// Returns the last 32 merges, oldest first.
pub fn MergeLog.recent(self) -> List<Merge> {
  oldest = @count % kept_merges
  (@latest[oldest..] + @latest[..oldest]).filter_map(merge => merge)
}
