// Turns a caller's ranges into a plan. Nothing here touches a store or a buffer.
import parallel
import ./layout { Read, Segment }
import ./ordering { KeySpan, sorted_indexes }
import ./profile { Limit, Profile }
import ./ranges { Range, find_clash, has_no_clash, is_file_order, ranges_per_batch }
import ./section { Section }
import ./summary { Summary }

// `first` and `second` are indexes into the caller's ranges.
pub type PlanError = destinations_clash(first: Size, second: Size) | cost_overflow

PlanError is Shown {
  fn text(self) -> LogLine {
    match self {
      :destinations_clash(first, second) =>
        "ranges {first} and {second} put different bytes in the same place"
      :cost_overflow => "the cost of fetching the ranges separately overflows, so use a larger unit"
    }
  }
}

// The reads that fetch some ranges. It can be run any number of times.
pub type Plan {
  pub readonly ranges: List<Range>,  // These are in the caller's order.
  pub readonly profile: Profile,
  pub readonly reads: List<Read>,   // These are in file order, and don't overlap.
  pub readonly scratch_size: Size,  // This is the longest gap that's read through.
  pub readonly cost: Int,
  pub readonly separate_cost: Int,  // This is what it would cost to fetch each range by itself.
  internal readonly summary: Summary,
  internal readonly order: List<Size>,  // This is the `file_order` of the ranges.
  internal readonly sections: List<Section>,
} where cost <= separate_cost
  claim layout.within_limits(@reads, @profile)
  claim has_no_clash(@ranges)
  claim is_file_order(@order, @ranges)

// Plans the reads for ranges that may be in any order, and may overlap, repeat or be empty.
pub fn Plan.new(take ranges: List<Range>, profile: Profile) -> Plan fails PlanError {
  claim if succeeds { result.profile == profile and result.ranges == ranges }
  claim if fails :destinations_clash(first, second) {
    first < second < ranges.size and ranges[first].clashes_with(ranges[second])
  }

  plan_in_batches(ranges, profile, ranges_per_batch)
}

fn plan_in_batches(take ranges: List<Range>, profile: Profile, batch_size: Limit) -> Plan
    fails PlanError {
  summary = Summary(ranges, batch_size)
  if not summary.fills_in_order and find_clash(ranges) is some((first, second)) {
    fail :destinations_clash(first, second)
  }

  separate_cost = cost_separately(ranges, summary, profile) else fail :cost_overflow
  order = file_order(ranges, summary, batch_size)
  bounds = section_bounds(ranges, order, summary.longest, profile.wide_gap(), batch_size)
  var sections = parallel.filled_by(
    bounds.size - 1,
    index => Section(ranges, order[..bounds[index + 1]], bounds[index], profile),
  )
  var reads = List<Read>(), scratch_size: Size = 0
  reads.reserve_exact(sections.sum(section => section.layout.reads.size))
  for edit section in sections {
    section.move_reads_to(edit reads, profile)
    scratch_size = max(scratch_size, section.layout.longest_gap)
  }

  cost = Int(profile.cost(reads.size, reads.sum(request => request.size)))
  Plan { ranges, profile, reads, scratch_size, cost, separate_cost, summary, order, sections }
}

// Where the bytes of `reads[read_index]` land, in order.
pub fn Plan.scatter_list(self, read_index: Size) -> [Segment] {
  require read_index < @reads.size
  claim 1 <= result.size <= @profile.max_segments

  @section_of(read_index).scatter_list(@reads[read_index])
}

// The indexes of the ranges that want bytes from `reads[read_index]`, in order of their offsets.
pub fn Plan.ranges_served_by(self, read_index: Size) -> [Size] {
  require read_index < @reads.size

  @section_of(read_index).ranges_served_by(read_index, @order)
}

internal fn Plan.section_of(self, read_index: Size) -> read Section {
  @sections[@sections.partition_point(section => section.first_read <= read_index) - 1]
}

// Divides the file order into sections, at gaps that would be wide even after the longest range.
fn section_bounds(
  ranges: [Range],
  order: [Size],
  longest: Size,
  wide_gap: Limit,
  batch_size: Limit,
) -> List<Size> {
  var bounds: List<Size> = [0], at = batch_size
  while at + batch_size / 2 < order.size {
    if ranges[order[at]].offset - ranges[order[at - 1]].offset - longest >= wide_gap {
      bounds.push(at)
      at += batch_size
    } else {
      at += 1
    }
  }

  bounds.push(order.size)
  bounds
}

// Where every range fits in one read, the totals are enough to price them all.
fn cost_separately(ranges: [Range], summary: Summary, profile: Profile) -> Int? {
  if summary.longest <= profile.max_read_size and Size.of(summary.total_size) is some(bytes) {
    return Int.of(profile.cost(ranges.size - summary.empty_count, bytes))
  }

  profile.separate_cost(ranges)
}

// The indexes of the ranges that aren't empty, sorted by offset.
fn file_order(ranges: [Range], summary: Summary, batch_size: Limit) -> List<Size> {
  proved require summary.describes(ranges)
  claim is_file_order(result, ranges)

  var order = if summary.is_in_file_order {
    List<Size>.filled_by(ranges.size, index => index)
  } else {
    span = KeySpan { lowest: summary.lowest_offset, highest: summary.highest_offset }
    sorted_indexes(
      ranges.size,
      span,
      batch_size,
      index => ranges[index].offset,
      proof_only(ranges.map(range => range.offset)),
    )
  }

  if summary.empty_count > 0 { order.retain(index => ranges[index].size > 0) }
  order
}
