// Decides where each wanted byte lands when several ranges want it.
import ./ranges { Range }

// A *cluster* is a series of ranges in file order, which ends at a gap that no read would cross.
pub data Cluster { range_count: Size, has_shared_bytes: Bool }

// Finds the cluster at the start of `order`, which has the indexes of some ranges that aren't
// empty, sorted by offset. It ends at the first gap of `wide_gap` bytes or more.
//
// `pieces` is set to the cluster's *pieces*, which are in file order, and hold each wanted byte
// once. Each is the tail of a different range, so fetching them separately costs no more than
// fetching the ranges would. There are as few as there can be, since each takes an entry in a
// scatter list.
pub inline fn first_cluster(
  ranges: [Range],
  order: [Size],
  wide_gap: Int,
  edit pieces: List<Range>,
) -> Cluster {
  require not order.is_empty() and wide_gap >= 1

  var covered_to = ranges[order[0]].offset, next = 0, is_trimmed = false
  pieces.clear()
  while next < order.size and ranges[order[next]].offset - covered_to < wide_gap {
    decreases order.size - next

    // Of the ranges that could hold the next wanted byte, take the one that reaches furthest.
    var longest = ranges[order[next]]
    offset = max(covered_to, longest.offset)
    next += 1
    while next < order.size and ranges[order[next]].offset <= offset {
      if ranges[order[next]].end() > longest.end() { longest = ranges[order[next]] }
      next += 1
    }

    if longest.end() <= offset { continue }
    skipped = offset - longest.offset
    pieces.push(Range { ..longest, offset, size: longest.size - skipped, at: longest.at + skipped })
    is_trimmed |= skipped > 0
    covered_to = longest.end()
  }

  Cluster { range_count: next, has_shared_bytes: is_trimmed | (pieces.size < next) }
}
