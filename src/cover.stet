// Decides where each wanted byte lands when several ranges want it.
import ./ranges { Range }

// Returns the *pieces* of ranges that are sorted by offset and aren't empty. Pieces are in file
// order, and hold each wanted byte once. Each is the tail of a different range, so fetching them
// separately costs no more than fetching the ranges would. There are as few as there can be, since
// each takes an entry in a scatter list.
pub fn pieces(sorted: [Range]) -> List<Range> {
  var found = List<Range>(), covered_to: Size = 0, next = 0
  found.reserve(sorted.size)
  while next < sorted.size {
    decreases sorted.size - next

    // Of the ranges that could hold the next wanted byte, take the one that reaches furthest.
    var longest = sorted[next]
    offset = max(covered_to, longest.offset)
    next += 1
    while next < sorted.size and sorted[next].offset <= offset {
      if sorted[next].end() > longest.end() { longest = sorted[next] }
      next += 1
    }

    if longest.end() <= offset { continue }
    skipped = offset - longest.offset
    found.push(Range { ..longest, offset, size: longest.size - skipped, at: longest.at + skipped })
    covered_to = longest.end()
  }

  found
}
