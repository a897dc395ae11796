// Turns a caller's ranges into a plan. Nothing here touches a store or a buffer.
import ./layout { Read, Segment }
import ./ordering { sorted_indexes }
import ./profile { Profile }
import ./ranges { Range, find_clash }
import ./section { Section }
import ./summary { Summary }

// `first` and `second` are indexes into the caller's ranges.
pub type PlanError = destinations_clash(first: Size, second: Size) | cost_overflow

PlanError is Shown {
  fn text(self) -> LogLine {
    match self {
      :destinations_clash(first, second) =>
        "ranges {first} and {second} put different bytes in the same place"
      :cost_overflow => "the cost of fetching the ranges separately overflows, so use a larger unit"
    }
  }
}

// The reads that fetch some ranges. It can be run any number of times.
pub type Plan {
  pub readonly ranges: List<Range>,  // These are in the caller's order.
  pub readonly profile: Profile,
  pub readonly reads: List<Read>,   // These are in file order, and don't overlap.
  pub readonly scratch_size: Size,  // This is the longest gap that's read through.
  pub readonly cost: Int,
  pub readonly separate_cost: Int,  // This is what it would cost to fetch each range by itself.
  internal readonly buffer_sizes: List<Size>?,  // These are the Summary's.
  internal readonly order: List<Size>,  // This is the `file_order` of the ranges.
  internal readonly section: Section,
} where cost <= separate_cost
  claim layout.within_limits(@reads, @profile)

// Plans the reads for ranges that may be in any order, and may overlap, repeat or be empty.
pub fn Plan.new(take ranges: List<Range>, profile: Profile) -> Plan fails PlanError {
  tested claim if succeeds { result.profile == profile and result.ranges == ranges }

  summary = Summary(ranges)
  if summary.buffer_sizes is none and find_clash(ranges) is some((first, second)) {
    fail :destinations_clash(first, second)
  }

  separate_cost = cost_separately(ranges, summary, profile) else fail :cost_overflow
  order = file_order(ranges, summary)
  section = Section(ranges, order, profile)
  reads = section.layout.reads
  cost = Int(profile.cost(reads.size, reads.sum(request => request.size)))
  scratch_size = section.layout.longest_gap
  Plan {
    ranges,
    profile,
    reads,
    scratch_size,
    cost,
    separate_cost,
    buffer_sizes: summary.buffer_sizes,
    order,
    section,
  }
}

// Where the bytes of `reads[read_index]` land, in order.
pub fn Plan.scatter_list(self, read_index: Size) -> [Segment] {
  require read_index < @reads.size
  tested claim 1 <= result.size <= @profile.max_segments

  request = @reads[read_index]
  @section.layout.segments[request.first_segment..request.first_segment + request.segment_count]
}

// The indexes of the ranges that want bytes from `reads[read_index]`, in order of their offsets.
pub fn Plan.ranges_served_by(self, read_index: Size) -> [Size] {
  require read_index < @reads.size

  @section.ranges_served_by(read_index, @order)
}

// Where every range fits in one read, the totals are enough to price them all.
fn cost_separately(ranges: [Range], summary: Summary, profile: Profile) -> Int? {
  if summary.longest <= profile.max_read_size and Size.of(summary.total_size) is some(bytes) {
    return Int.of(profile.cost(ranges.size - summary.empty_count, bytes))
  }

  profile.separate_cost(ranges)
}

// The indexes of the ranges that aren't empty, sorted by offset.
fn file_order(ranges: [Range], summary: Summary) -> List<Size> {
  var order = if summary.is_in_file_order {
    List<Size>.filled_by(ranges.size, index => index)
  } else {
    sorted_indexes(ranges.size, summary.highest_offset, index => ranges[index].offset)
  }

  if summary.empty_count > 0 { order.retain(index => ranges[index].size > 0) }
  order
}
