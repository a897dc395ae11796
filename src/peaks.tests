import random

test "it finds the same places and heights as a look at every one" (seed: u32) {
  var rng = random.new(seed)
  var heights =
    List<Size>.filled_by(rng.below(150), _ => if rng.chance(0.8) { 0 } else { rng.below(10) })
  var peaks = Peaks(copy heights)
  for _ in 0..100 {
    start = rng.below(heights.size + 1)
    level = rng.below(10)
    found = heights[start..].find_where(height => height > level).map(at => start + at)
    expect peaks.first_above(level, start) == (found else heights.size)
    first = rng.below(start + 1)
    expect peaks.highest(first, start) == (heights[first..start].max() else 0)

    if start < heights.size {
      heights[start] = if rng.chance(0.5) { 0 } else { rng.below(10) }
      peaks.set(start, heights[start])
    }
  }
}
