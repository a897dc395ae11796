// Why counting the reads that a range waits for shows when it's finished.
part of transfer

// How many of the reads have bytes for the range, and haven't been received.
pub spec fn awaited(range: Range, reads: [Read], is_received: [Bool]) -> Int {
  claim result >= 0

  last = reads.last() else return 0
  is_awaited = is_received.get(reads.size - 1) != true and range.overlaps(last.offset, last.end())
  awaited(range, reads[..reads.size - 1], is_received) + Int(is_awaited)
}

pub proof fn none_awaited(range: Range, reads: [Read], is_received: [Bool]) {
  claim (awaited(range, reads, is_received) == 0) == is_finished(range, reads, is_received)

  if reads.size > 0 { none_awaited(range, reads[..reads.size - 1], is_received) }
}

proof fn one_is_received(range: Range, reads: [Read], is_received: [Bool], j: Int) {
  require 0 <= j < is_received.size, not is_received[j]
  claim awaited(range, reads, is_received.with_item_at(j, true))
    == awaited(range, reads, is_received)
      - Int(j < reads.size and range.overlaps(reads[j].offset, reads[j].end()))

  if reads.size > 0 {
    one_is_received(range, reads[..reads.size - 1], is_received, j)
  }
}

proof fn at_first(range: Range, plan: Plan, is_received: [Bool]) {
  require plan.ranges.has(range), every flag in is_received { not flag }
  claim awaited(range, plan.reads, is_received) == awaited(range, plan.reads, [])
  claim (awaited(range, plan.reads, []) == 0) == (range.size == 0)

  if range.size > 0 {
    layout.some_read_has(range.offset, range, plan.reads, plan.ranges)
  }
}
