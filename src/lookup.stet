// Finds the ranges that want any stretch of the file. A list of them for each part of a read would
// take quadratic memory where many ranges overlap.
//
// It treats the file order as an interval tree. The middle range is the root, the two sides are its
// subtrees, and each place's *reach* is the furthest that any range in its tree ends.
import ./ranges { Range, is_by_offset }

pub spec fn is_tree(order: [Size], reaches: [Size], ranges: [Range]) -> Bool {
  if order.size != reaches.size { return false }
  root = order.size / 2
  order.size == 0
    or (end_by(reaches[root], order, ranges)
      and is_tree(order[..root], reaches[..root], ranges)
      and is_tree(order[root + 1..], reaches[root + 1..], ranges))
}

spec fn end_by(offset: Int, order: [Size], ranges: [Range]) -> Bool {
  every index in order { index < ranges.size and ranges[index].end() <= offset }
}

pub spec fn wanting(start: Int, end: Int, order: [Size], ranges: [Range]) -> [Size] {
  order.filter(index => index < ranges.size and ranges[index].overlaps(start, end))
}

// Fills in a tree's reaches, and returns its root's.
pub fn find_reaches(order: [Size], ranges: [Range], edit reaches: [Size]) -> Size {
  proved require reaches.size == order.size
  claim is_tree(order, reaches, ranges) and end_by(result, order, ranges)
  claim terminates

  if order.is_empty() { return 0 }
  root = order.size / 2

  // allow(deep-input): each call halves the list.
  left = find_reaches(order[..root], ranges, edit reaches[..root])
  right = find_reaches(order[root + 1..], ranges, edit reaches[root + 1..])
  reaches[root] = max(ranges[order[root]].end(), max(left, right))
  reaches[root]
}

// Adds the indexes of a tree's ranges that want bytes at `start..end`, in file order.
pub fn add_wanting(
  start: Int,
  end: Int,
  order: [Size],
  reaches: [Size],
  ranges: [Range],
  edit found: List<Size>,
) {
  proved require start < end and is_tree(order, reaches, ranges) and is_by_offset(order, ranges)
  claim found == old found + wanting(start, end, order, ranges)
  claim terminates

  root = order.size / 2
  if order.is_empty() or reaches[root] <= start { return }

  // allow(deep-input): each call halves the list.
  add_wanting(start, end, order[..root], reaches[..root], ranges, edit found)
  range = ranges[order[root]]
  if range.offset >= end { return }
  if range.end() > start { found.push(order[root]) }
  add_wanting(start, end, order[root + 1..], reaches[root + 1..], ranges, edit found)
}
