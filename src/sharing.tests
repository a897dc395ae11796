import random

fn overlaps_none(range: Range, ranges: [Range], is_needed: [Bool]) -> Bool {
  for index, other in ranges {
    if not is_needed[index] or other.buffer != range.buffer { continue }
    if other.at < range.at + range.size and range.at < other.at + other.size { return false }
  }

  true
}

test "a watched range is freed once, as soon as it overlaps none that's needed" (seed: u32) {
  var rng = random.new(seed)
  ranges = List.filled_by(1 + rng.below(40), _ => {
    at = rng.below(40)
    size = 1 + rng.below(if rng.chance(0.1) { 40 } else { 6 })
    Range { offset: at, size, buffer: rng.below(2), at }
  })

  var is_needed = ranges.map(_ => rng.chance(0.9)), watched = Set<Size>()
  var sharing = Sharing(ranges, is_needed)
  for _ in 0..5 * ranges.size {
    index = rng.below(ranges.size)
    var freed = List<Size>()
    sharing.vacate(index, edit freed)
    is_needed[index] = false
    expected = watched.keys().filter(other => overlaps_none(ranges[other], ranges, is_needed))
    expect freed.sorted() == expected.sorted()
    watched.retain(other => not freed.has(other))

    if rng.chance(0.8) {
      is_clear = overlaps_none(ranges[index], ranges, is_needed)
      expect sharing.watch(index) == is_clear
      if not is_clear { watched.add(index) }
    }
  }
}
