// Decides where each wanted byte lands when several ranges want it.
import ./ranges { Range }

// A *cluster* is a series of ranges in file order, which ends at a gap that no read would cross.
pub data Cluster { range_count: Size, gap_count: Size, has_shared_bytes: Bool }

// Finds the cluster at the start of some ranges that are sorted by offset and aren't empty. It ends
// at the first gap of `wide_gap` bytes or more.
//
// `pieces` is set to the cluster's *pieces*, which are in file order, and hold each wanted byte
// once. Each is the tail of a different range, so fetching them separately costs no more than
// fetching the ranges would. There are as few as there can be, since each takes an entry in a
// scatter list.
pub inline fn first_cluster(sorted: [Range], wide_gap: Int, edit pieces: List<Range>) -> Cluster {
  require not sorted.is_empty() and wide_gap >= 1

  var covered_to = sorted[0].offset, next = 0, gap_count = 0, is_trimmed = false
  pieces.clear()
  while next < sorted.size and sorted[next].offset - covered_to < wide_gap {
    decreases sorted.size - next

    // Of the ranges that could hold the next wanted byte, take the one that reaches furthest.
    var longest = sorted[next]
    offset = max(covered_to, longest.offset)
    next += 1
    while next < sorted.size and sorted[next].offset <= offset {
      if sorted[next].end() > longest.end() { longest = sorted[next] }
      next += 1
    }

    if longest.end() <= offset { continue }
    skipped = offset - longest.offset
    pieces.push(Range { ..longest, offset, size: longest.size - skipped, at: longest.at + skipped })
    gap_count += Int(offset > covered_to)
    is_trimmed |= skipped > 0
    covered_to = longest.end()
  }

  Cluster { range_count: next, gap_count, has_shared_bytes: is_trimmed | (pieces.size < next) }
}
