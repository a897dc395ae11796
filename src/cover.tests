// Gives each (offset, size) a buffer of its own, and sorts them.
fn sorted_ranges(extents: [(Int, Int)]) -> List<Range> {
  var ranges = List<Range>()
  for buffer, (offset, size) in extents { ranges.push(Range { offset, size, buffer }) }
  ranges.sorted_by(range => range.offset)
}

fn in_order(count: Size) -> List<Size> { List.filled_by(count, index => index) }

fn chunks(sorted: [Range]) -> List<Range> {
  var found = List<Range>()
  if not sorted.is_empty() {
    _ = first_cluster(sorted, in_order(sorted.size), Int.max_value(), edit found)
  }

  found
}

fn cluster_of(extents: [(Int, Int)]) -> (Int, Bool) {
  var found = List<Range>()
  cluster = first_cluster(sorted_ranges(extents), in_order(extents.size), 5, edit found)
  (cluster.range_count, cluster.is_merged)
}

test cluster_of {
  [(0, 2), (2, 2), (8, 2), (15, 2)] => (3, false)
  [(0, 2), (1, 2), (8, 2)]          => (2, true)
  [(0, 20), (1, 2), (24, 2)]        => (3, true)
}

test "repeated and nested ranges make one chunk" {
  expect chunks(sorted_ranges([(5, 2), (5, 9), (5, 9), (8, 3)]))
    == [Range { offset: 5, size: 9, buffer: 1 }]
}

test "a range that its neighbors cover makes no chunk" {
  expect chunks(sorted_ranges([(0, 10), (3, 10), (8, 10)]))
    == [Range { offset: 0, size: 10 }, Range { offset: 10, size: 8, buffer: 2, at: 2 }]
}

test "tails that touch make one chunk" {
  ranges = [(0, 4), (4, 4), (6, 5)].map(((offset, size)) => Range { offset, size, at: offset })
  expect chunks(ranges) == [Range { offset: 0, size: 11 }]
}

type Offset = Int where 0 <= it <= 30
type Length = Int where 1 <= it <= 10

fn holders(ranges: [Range], offset: Int) -> Int {
  ranges.count(range => range.offset <= offset < range.offset + range.size)
}

test "each wanted byte is in one chunk, which is the tail of its own range" (
  extents: [(Offset, Length)],
) {
  ranges = sorted_ranges(extents.map(((offset, size)) => (Int(offset), Int(size))))
  found = chunks(ranges)
  for offset in 0..40 {
    expect holders(found, offset) == min(holders(ranges, offset), 1)
  }

  expect found.map(chunk => chunk.offset).is_sorted()
  expect Set.of(found.map(chunk => chunk.buffer)).size == found.size
  for chunk in found {
    (offset, size) = extents[chunk.buffer]
    expect chunk.size > 0 and chunk.offset == offset + chunk.at and chunk.at + chunk.size == size
  }
}
