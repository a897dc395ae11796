import random

test "it finds the same ranges as a look at every one" (seed: u32) {
  var rng = random.new(seed)
  ranges = List.filled_by(rng.below(100), _ => Range {
    offset: rng.below(200),
    size: 1 + rng.below(if rng.chance(0.1) { 200 } else { 5 }),
  })

  order = List<Size>.filled_by(ranges.size, index => index).sorted_by(index => ranges[index].offset)
  var reaches = List<Size>.filled(order.size, 0)
  _ = find_reaches(order, ranges, edit reaches)
  for start in 0..220 {
    end = start + 1 + rng.below(4)
    var found = List<Size>()
    add_wanting(start, end, order, reaches, ranges, edit found)
    expect found
      == order.filter(index => ranges[index].offset < end and start < ranges[index].end())
  }
}
