// Finds the ranges that want any stretch of the file. A list of them for each part of a read would
// take quadratic memory where many ranges overlap.
import ./ranges { Range }

// Each place in the file order ends a block that starts here, as in a Fenwick tree.
fn block_start(last: Size) -> Size { last & (last + 1) }

// For each place in the file order, how far the ranges in its block reach.
pub fn block_ends(order: [Size], ranges: [Range]) -> List<Size> {
  ends = order.map(index => ranges[index].end())
  List.filled_by(order.size, last => furthest(ends[block_start(last)..last + 1]))
}

fn furthest(ends: [Size]) -> Size {
  var most: Size = 0
  for end in ends { most = max(most, end) }
  most
}

// The indexes of the ranges that want bytes at `start..end`, in file order. `reaches` comes from
// `block_ends`.
pub fn ranges_wanting(
  start: Int,
  end: Int,
  order: [Size],
  reaches: [Size],
  ranges: [Range],
) -> List<Size> {
  var found = List<Size>(), left = order.partition_point(index => ranges[index].offset < end)
  while left > 0 {
    last = left - 1
    if ranges[order[last]].end() > start { found.push(order[last]) }
    left = if reaches[last] > start { last } else { block_start(last) }
  }

  found.reverse()
  found
}
