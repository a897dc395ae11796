// Finds the ranges that want any stretch of the file. A list of them for each part of a read would
// take quadratic memory where many ranges overlap.
//
// It treats the file order as an interval tree. The middle range is the root, the two sides are its
// subtrees, and each place's *reach* is the furthest that any range in its tree ends.
import ./ranges { Range }

// Fills in a tree's reaches, and returns its root's.
pub fn find_reaches(order: [Size], ranges: [Range], edit reaches: [Size]) -> Size {
  if order.is_empty() { return 0 }
  root = order.size / 2
  left = find_reaches(order[..root], ranges, edit reaches[..root])
  right = find_reaches(order[root + 1..], ranges, edit reaches[root + 1..])
  reaches[root] = max(ranges[order[root]].end(), max(left, right))
  reaches[root]
}

// Adds the indexes of a tree's ranges that want bytes at `start..end`, in file order.
pub fn add_wanting(
  start: Int,
  end: Int,
  order: [Size],
  reaches: [Size],
  ranges: [Range],
  edit found: List<Size>,
) {
  root = order.size / 2
  if order.is_empty() or reaches[root] <= start { return }
  add_wanting(start, end, order[..root], reaches[..root], ranges, edit found)
  range = ranges[order[root]]
  if range.offset >= end { return }
  if range.end() > start { found.push(order[root]) }
  add_wanting(start, end, order[root + 1..], reaches[root + 1..], ranges, edit found)
}
