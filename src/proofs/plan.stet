// Why the sections can be planned apart, and their reads joined.
part of plan

// The bounds divide all of the file order, and only where no range before one reaches a range after
// it.
spec fn are_bounds(bounds: [Size], order: [Size], ranges: [Range]) -> Bool {
  bounds.size >= 2
    and bounds[0] == 0
    and bounds[bounds.size - 1] == order.size
    and (every index in order { index < ranges.size })
    and (every k in 1..bounds.size { bounds[k - 1] <= bounds[k] })
    and every k in 1..bounds.size - 1 {
      bounds[k] < order.size
        and every i in 0..bounds[k] { ranges[order[i]].end() <= ranges[order[bounds[k]]].offset }
    }
}

// The offsets where the bounds divide the file.
spec fn cuts_at(bounds: [Size], order: [Size], ranges: [Range]) -> [Size] {
  range_list(0, bounds.size).map(k => cut_at(bounds, k, order, ranges))
}

spec fn cut_at(bounds: [Size], k: Int, order: [Size], ranges: [Range]) -> Size {
  if k == 0 { return 0 }
  if bounds.get(k) is some(at)
      and order.get(at) is some(index)
      and ranges.get(index) is some(range) {
    range.offset
  } else {
    Size.largest()
  }
}

proof fn section_is_stretch(bounds: [Size], k: Int, order: [Size], ranges: [Range]) {
  require are_bounds(bounds, order, ranges), is_file_order(order, ranges), 0 <= k < bounds.size - 1
  claim bounds[k] <= bounds[k + 1] <= order.size
  claim is_stretch(
    order[bounds[k]..bounds[k + 1]],
    cut_at(bounds, k, order, ranges),
    cut_at(bounds, k + 1, order, ranges),
    ranges,
  )
}

proof fn one_more_section(earlier: [Read], reads: [Read], section: Section, end: Int) {
  spec ranges = section.layout.ranges

  require earlier.is_prefix_of(reads),
    section.first_read == earlier.size,
    section.is_part_of(reads),
    reads.size == section.end_read()
  require miss_nothing(earlier, 0, ranges),
    is_unwanted(reach(earlier, 0), section.layout.start, ranges)
  require is_unwanted(section.layout.end(), end, ranges)

  claim cost_of(reads, section.layout.profile)
    == cost_of(earlier, section.layout.profile) + section.layout.cost()
  claim miss_nothing(reads, 0, ranges) and is_unwanted(reach(reads, 0), end, ranges)
}

fn cut(cuts: ProofOnly<List<Size>>, k: Int) -> ProofOnly<Size> { proof_only(cuts.get(k) else 0) }

spec fn is_planned(
  section: Section,
  ranges: [Range],
  order: [Size],
  low: Int,
  high: Int,
  profile: Profile,
) -> Bool {
  section.plans(ranges, low, profile)
    and is_unwanted(section.layout.end(), high, ranges)
    and section.is_complete()
    and section.order.is_prefix_of(order)
}

// No other section has that read, so the plan's scatter list for it is this section's.
pub proof fn is_only_section(plan: Plan, k: Int, read_index: Size) {
  require 0 <= k < plan.sections.size, plan.sections[k].has_read(read_index)
  claim read_index < plan.reads.size
    and plan.sections[k].segments_of(read_index) == plan.scatter_list(read_index)

  prove every j in 0..plan.sections.size {
    every i in 0..j { plan.sections[i].end_read() <= plan.sections[j].first_read }
  }
}
