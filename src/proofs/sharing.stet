// Why spans show when a destination is free, and why `vacate` misses none that it frees.
part of sharing

spec fn are_spans(order: [Size], ranks: [Size], ends: [Size], ranges: [Range]) -> Bool {
  order.size == ranges.size
    and ranks.size == ranges.size
    and ends.size == ranges.size
    and (every index, rank in ranks { rank < order.size and order[rank] == index })
    and (every rank, index in order { index < ranks.size and ranks[index] == rank })
    and every rank, index in order { is_span_end(ends[rank], ranges[index], order, ranges) }
}

// Just the ranges before `end` begin before this one's destination ends.
spec fn is_span_end(end: Int, range: Range, order: [Size], ranges: [Range]) -> Bool {
  end <= order.size and every rank, index in order {
    index < ranges.size and (rank < end) == begins_by(ranges[index], range)
  }
}

// The span at `start..end` overlaps one that's needed.
spec fn is_overlapped(start: Int, end: Int, needed: [Size]) -> Bool {
  any rank, height in needed { rank < end and height > start }
}

// No needed span before `vacated` ends after `reach`, and one that begins before `start` ends
// there.
spec fn is_reach(reach: Int, start: Int, vacated: Int, needed: [Size]) -> Bool {
  (every rank, height in needed { rank >= vacated or height <= reach })
    and (reach == 0 or any rank, height in needed { rank < start and height == reach })
}

// A watched range shares its destination with one that's needed.
pub proof fn watched_is_shared(sharing: Sharing, index: Int) {
  require sharing.is_watched(index)
  claim index < sharing.ranges.size
    and not is_free(sharing.ranges[index], sharing.ranges, sharing.is_needed)
}

// Each span is watched as it was, or else its range has been added.
spec fn are_collected(
  watched: [Size],
  earlier: [Size],
  order: [Size],
  freed: [Size],
  at_first: [Size],
) -> Bool {
  watched.size == earlier.size
    and watched.size == order.size
    and (every index in at_first { freed.has(index) })
    and every rank, height in watched {
      height == earlier[rank] or (height == 0 and freed.has(order[rank]))
    }
}
