test "the log keeps the last merges in order, and totals for all of them" {
  var log = MergeLog.new()
  count = each(0, 1, 31, 32, 33, 100)
  for request in 1..=count {
    reason: Reason = if request == 1 { :exhausted } else { :fragmented }
    log.record(Merge {
      request,
      size: 8,
      alignment: 16,
      reason,
      parked_blocks: 2,
      parked_bytes: 64,
    })
  }

  kept = min(count, 32)
  expect log.recent().map(merge => merge.request) == List.filled_by(kept, i => count - kept + 1 + i)
  expect (log.count, log.parked_blocks, log.parked_bytes) == (count, 2 * count, 64 * count)
  expect Reason.all.map(reason => log.count_for(reason)) == [max(count - 1, 0), 0, min(count, 1)]
}
