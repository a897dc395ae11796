import random
import ./profile { Profile }

const store = Profile { request_cost: 100, byte_cost: 1, max_read_size: 50, max_segments: 16 }

test "it finds the same ranges as a look at every one" (seed: u32) {
  var rng = random.new(seed)
  ranges = List.filled_by(1 + rng.below(100), buffer => Range {
    offset: rng.below(200),
    size: 1 + rng.below(if rng.chance(0.1) { 200 } else { 5 }),
    buffer,
  })

  plan = Plan(ranges, store)
  all = Catalog(plan)
  var is_listed = List.filled(ranges.size, rng.chance(0.5)), roster = Roster(plan, is_listed[0])
  order = List<Size>.filled_by(ranges.size, index => index).sorted_by(index => ranges[index].offset)
  for start in 0..220 {
    end = start + 1 + rng.below(4)
    later = order.filter(index => is_listed[index] and start < ranges[index].end())
    wanting = later.filter(index => ranges[index].offset < end)
    expect roster.wanting(start, end, plan) == wanting
    expect roster.wants(start, end, plan) == not wanting.is_empty()
    expect roster.next_wanted(start, plan)
      == later.map(index => max(start, ranges[index].offset)).min()

    changed = rng.below(ranges.size)
    is_listed[changed] = rng.chance(0.5)
    roster.set(changed, is_listed[changed], all)
    listed = order.filter(index => is_listed[index]).map(index => ranges[index])
    unwanted = roster.unwanted_within(changed, all)
    for offset in start..start + 20 {
      wants = ranges[changed].offset <= offset < ranges[changed].end()
      expect unwanted.any(((first, last)) => first <= offset < last)
        == (wants and not listed.any(range => range.offset <= offset < range.end()))
    }
  }
}
