// Turns a caller's ranges into a plan. Nothing here touches a store or a buffer.
part proofs/plan

import ./costs { cost_apart, cost_apart_at, cost_of }
import ./layout { Read, Segment, gaps_fit, hold_exactly, miss_nothing, reach }
import ./ordering { KeySpan, sorted_indexes }
import ./profile { Limit, Profile, ScratchLimit }
import ./ranges {
  Overlap, Range, are_sent, are_wanting, find_overlap, has_no_clash, is_file_order, is_stretch,
  is_unwanted, ranges_per_batch,
}
import ./section { Section }
import ./summary { Summary }

// `first` and `second` are indexes into the caller's ranges.
pub type PlanError = destinations_clash(first: Size, second: Size) | cost_overflow

PlanError is Shown {
  fn text(self) -> LogLine {
    match self {
      :destinations_clash(first, second) =>
        "ranges {first} and {second} put different bytes in the same place"
      :cost_overflow => "the cost of fetching the ranges separately overflows, so use a larger unit"
    }
  }
}

const default_scratch_limit = 64 << 20

// The reads that fetch some ranges. It can be run any number of times.
pub type Plan {
  pub readonly ranges: List<Range>,  // These are in the caller's order.
  pub readonly profile: Profile,
  pub readonly reads: List<Read>,   // These are in file order, and don't overlap.
  pub readonly scratch_size: Size,  // This is the longest gap that's read through.
  pub readonly cost: Int,
  pub readonly separate_cost: Int,  // This is what it would cost to fetch each range by itself.
  internal readonly scratch_limit: ScratchLimit,
  internal readonly summary: Summary,
  internal readonly shares_destinations: Bool,  // Whether any two overlap.
  internal readonly order: List<Size>,          // This is the `file_order` of the ranges.
  internal readonly sections: List<Section>,
}
  // It never costs more than separate fetches would.
  claim @cost <= @separate_cost
  claim @cost == cost_of(@reads, @profile) and @separate_cost == cost_apart(@ranges, @profile)
  // Its reads are within the limits, and only leave out bytes that nobody wants.
  claim layout.within_limits(@reads, @profile) and @scratch_size <= @scratch_limit
  claim miss_nothing(@reads, 0, @ranges) and is_unwanted(reach(@reads, 0), Size.largest(), @ranges)
  // The rest is what running it relies on.
  claim divide_reads(@sections, @reads, @ranges, @profile)
  claim every section in @sections { section.is_complete() and section.order.is_prefix_of(@order) }
  claim every section in @sections { section.layout.longest_gap <= @scratch_size }
  claim has_no_clash(@ranges) and @summary.describes(@ranges)
  claim is_file_order(@order, @ranges)

// Each read belongs to one of the sections, which come in the same order.
pub spec fn divide_reads(
  sections: [Section],
  reads: [Read],
  ranges: [Range],
  profile: Profile,
) -> Bool {
  reads.size == (if sections.size == 0 { 0 } else { sections[sections.size - 1].end_read() })
    and every k, section in sections {
      section.layout.ranges == ranges
        and section.layout.profile == profile
        and section.is_part_of(reads)
        and section.first_read == if k == 0 { 0 } else { sections[k - 1].end_read() }
    }
}

// Plans the reads for ranges that may be in any order, and may overlap, repeat or be empty. A gap
// that's longer than `scratch_limit` is never read through, whatever it costs to skip.
pub fn Plan.new(
  take ranges: List<Range>,
  profile: Profile,
  scratch_limit: ScratchLimit = default_scratch_limit,
) -> Plan fails PlanError {
  claim succeeds == (has_no_clash(ranges) and cost_apart(ranges, profile) <= Int.max_value())
  claim if succeeds { result.profile == profile and result.ranges == ranges }
  claim if succeeds {
    result.scratch_size <= scratch_limit and result.scratch_limit == scratch_limit
  }

  claim if fails :destinations_clash(first, second) {
    first < second < ranges.size and ranges[first].clashes_with(ranges[second])
  }

  plan_in_batches(ranges, profile, scratch_limit, ranges_per_batch)
}

fn plan_in_batches(
  take ranges: List<Range>,
  profile: Profile,
  scratch_limit: ScratchLimit,
  batch_size: Limit,
) -> Plan fails PlanError {
  summary = Summary(ranges, batch_size)
  overlap: Overlap = if summary.fills_in_order { :apart } else { find_overlap(ranges) }
  if overlap is :clash(first, second) { fail :destinations_clash(first, second) }
  shares_destinations = overlap is :shared

  separate_cost = cost_separately(ranges, summary, profile) else fail :cost_overflow
  order = file_order(ranges, summary, batch_size)
  wide_gap = profile.wide_gap_within(scratch_limit)
  bounds = section_bounds(ranges, order, summary.longest, wide_gap, batch_size)
  cuts: ProofOnly<List<Size>> = proof_only(cuts_at(bounds, order, ranges))
  var sections = plan_sections(ranges, order, bounds, profile, wide_gap, shares_destinations, cuts)
  reads = join_reads(edit sections, proof_only(ranges), cuts, proof_only(profile))
  var scratch_size: Size = 0
  for section in sections { scratch_size = max(scratch_size, section.layout.longest_gap) }

  proof costs.some_ranges_cost_less(order, ranges, profile)
  cost = Int(profile.cost(reads.size, reads.sum(request => request.size)))
  Plan {
    ranges,
    profile,
    reads,
    scratch_size,
    cost,
    separate_cost,
    scratch_limit,
    summary,
    shares_destinations,
    order,
    sections,
  }
}

// Plans the ranges at each `order[bounds[k]..bounds[k + 1]]`, on all cores.
fn plan_sections(
  ranges: [Range],
  order: [Size],
  bounds: [Size],
  profile: Profile,
  wide_gap: Limit,
  shares_destinations: Bool,
  cuts: ProofOnly<List<Size>>,
) -> List<Section> {
  proved require wide_gap <= profile.wide_gap()
  proved require is_file_order(order, ranges)
    and are_bounds(bounds, order, ranges)
    and cuts == cuts_at(bounds, order, ranges)
  claim result.size == bounds.size - 1
  claim result.sum(section => section.layout.cost()) <= cost_apart_at(order, ranges, profile)
  claim every section in result { section.layout.longest_gap < wide_gap }
  claim every k, section in result {
    is_planned(section, ranges, order, cuts[k], cuts[k + 1], profile)
  }

  // With `parallel.filled_by`, the proof would also have to show that planning never panics.
  var sections = List.filled_by(bounds.size - 1, _ => Section.empty(profile))
  sections.parallel_each((k, edit section) => {
    invariant every done in 0..k { sections[done].layout.longest_gap < wide_gap }
    invariant every done in 0..k {
      is_planned(sections[done], ranges, order, cuts[done], cuts[done + 1], profile)
    }

    invariant sections[..k].sum(done => done.layout.cost())
      <= cost_apart_at(order[..bounds[k]], ranges, profile)

    proof section_is_stretch(bounds, k, order, ranges)
    section = Section(
      ranges,
      order[..bounds[k + 1]],
      bounds[k],
      profile,
      wide_gap,
      shares_destinations,
      cut(cuts, k),
      cut(cuts, k + 1),
    )
  })

  sections
}

// Lists all the sections' reads. Section k is for the bytes at `cuts[k]..cuts[k + 1]`.
fn join_reads(
  edit sections: [Section],
  ranges: ProofOnly<List<Range>>,
  cuts: ProofOnly<List<Size>>,
  profile: ProofOnly<Profile>,
) -> List<Read> {
  proved require cuts.size == sections.size + 1 and cuts[0] == 0
  proved require every k, section in sections {
    section.plans(ranges, cuts[k], profile)
      and is_unwanted(section.layout.end(), cuts[k + 1], ranges)
  }

  claim layout.within_limits(result, profile) and divide_reads(sections, result, ranges, profile)
  claim every k, section in sections {
    section.order == (old sections)[k].order
      and section.is_complete() == (old sections)[k].is_complete()
      and section.layout.longest_gap == (old sections)[k].layout.longest_gap
  }

  claim cost_of(result, profile) == (old sections).sum(section => section.layout.cost())
  claim miss_nothing(result, 0, ranges)
    and is_unwanted(reach(result, 0), cuts[sections.size], ranges)

  var reads = List<Read>()
  reads.reserve_exact(sections.sum(section => section.layout.reads.size))
  for k in 0..sections.size {
    invariant layout.within_limits(reads, profile)
      and divide_reads(sections[..k], reads, ranges, profile)

    invariant cost_of(reads, profile) == (old sections)[..k].sum(section => section.layout.cost())
    invariant miss_nothing(reads, 0, ranges) and is_unwanted(reach(reads, 0), cuts[k], ranges)

    spec earlier = reads
    sections[k].add_reads_to(edit reads)
    proof one_more_section(earlier, reads, sections[k], cuts[k + 1])
  }

  reads
}

// Where the bytes of `reads[read_index]` land, in order.
pub fn Plan.scatter_list(self, read_index: Size) -> [Segment] {
  require read_index < @reads.size
  claim result.size == @reads[read_index].segment_count <= @profile.max_segments
  claim gaps_fit(result, @scratch_size)
  claim hold_exactly(result, @reads[read_index].offset, @reads[read_index].end())
  claim result.sum(segment => segment.size) == @reads[read_index].size <= @profile.max_read_size

  // Only gaps go to the scratch buffer. All other bytes go straight to where a range wants them.
  claim every segment in result {
    match segment.target {
      :scratch => is_unwanted(segment.offset, segment.end(), @ranges)
      :buffer(index, at) => are_sent(segment.offset, segment.size, index, at, @ranges)
    }
  }

  // Bytes that land side by side take one entry. So does a gap, which is never at either end.
  claim layout.are_joined(result)
  claim result[0].target is not :scratch and result[result.size - 1].target is not :scratch

  request = @reads[read_index]
  segments = @section_of(read_index).scatter_list(request)
  proof layout.sizes_add_up(segments, request.offset, request.end())
  segments
}

// The indexes of the ranges that want bytes from `reads[read_index]`, in order of their offsets.
pub fn Plan.ranges_served_by(self, read_index: Size) -> [Size] {
  require read_index < @reads.size
  claim are_wanting(result, @reads[read_index].offset, @reads[read_index].end(), @ranges)

  @section_of(read_index).ranges_served_by(read_index, @order)
}

internal spec fn Plan.has_section(self, section: Section) -> Bool {
  section.layout.ranges == @ranges
    and section.layout.profile == @profile
    and section.layout.longest_gap <= @scratch_size
    and section.is_part_of(@reads)
    and section.is_complete()
    and section.order.is_prefix_of(@order)
}

internal fn Plan.section_of(self, read_index: Size) -> read Section {
  claim if read_index < @reads.size { result.first_read <= read_index < result.end_read() }
  claim @has_section(result)

  @sections[@sections.partition_point(section => section.first_read <= read_index) - 1]
}

// Divides the file order into sections, at gaps that would be wide even after the longest range.
fn section_bounds(
  ranges: [Range],
  order: [Size],
  longest: Size,
  wide_gap: Limit,
  batch_size: Limit,
) -> List<Size> {
  proved require is_file_order(order, ranges) and every range in ranges { range.size <= longest }
  claim are_bounds(result, order, ranges)

  var bounds: List<Size> = [0], at = batch_size
  while at + batch_size / 2 < order.size {
    invariant are_bounds(bounds + [order.size], order, ranges) and bounds[bounds.size - 1] < at

    if ranges[order[at]].offset - ranges[order[at - 1]].offset - longest >= wide_gap {
      bounds.push(at)
      at += batch_size
    } else {
      at += 1
    }
  }

  bounds.push(order.size)
  bounds
}

// Where every range fits in one read, the totals are enough to price them all.
fn cost_separately(ranges: [Range], summary: Summary, profile: Profile) -> Int? {
  proved require summary.describes(ranges)
  claim if result is some(total) {
    total == cost_apart(ranges, profile)
  } else {
    cost_apart(ranges, profile) > Int.max_value()
  }

  if summary.longest <= profile.max_read_size and Size.of(summary.total_size) is some(bytes) {
    proof costs.totals_price_short_ranges(ranges, profile)
    return Int.of(profile.cost(ranges.size - summary.empty_count, bytes))
  }

  profile.separate_cost(ranges)
}

// The indexes of the ranges that aren't empty, sorted by offset.
fn file_order(ranges: [Range], summary: Summary, batch_size: Limit) -> List<Size> {
  proved require summary.describes(ranges)
  claim is_file_order(result, ranges)

  var order = if summary.is_in_file_order {
    List<Size>.filled_by(ranges.size, index => index)
  } else {
    span = KeySpan { lowest: summary.lowest_offset, highest: summary.highest_offset }
    sorted_indexes(
      ranges.size,
      span,
      batch_size,
      index => ranges[index].offset,
      proof_only(ranges.map(range => range.offset)),
    )
  }

  if summary.empty_count > 0 { order.retain(index => ranges[index].size > 0) }
  order
}
