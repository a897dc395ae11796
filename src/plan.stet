// Turns a caller's ranges into a plan. Nothing here touches a store or a buffer.
import ./cover
import ./gaps
import ./layout { Layout, Read, Segment }
import ./profile { Profile }
import ./ranges { Range, find_clash }

// `first` and `second` are indexes into the caller's ranges.
pub type PlanError = destinations_clash(first: Size, second: Size) | cost_overflow

PlanError is Shown {
  fn text(self) -> LogLine {
    match self {
      :destinations_clash(first, second) =>
        "ranges {first} and {second} put different bytes in the same place"
      :cost_overflow => "the cost of fetching the ranges separately overflows, so use a larger unit"
    }
  }
}

// The reads that fetch some ranges. It can be run any number of times.
pub type Plan {
  pub readonly ranges: List<Range>,  // These are in the caller's order.
  pub readonly profile: Profile,
  pub readonly reads: List<Read>,   // These are in file order, and don't overlap.
  pub readonly scratch_size: Size,  // This is the longest gap that's read through.
  pub readonly cost: Int,
  pub readonly separate_cost: Int,  // This is what it would cost to fetch each range by itself.
  segments: List<Segment>,
  served: ServedRanges,
} where cost <= separate_cost
  claim layout.within_limits(@reads, @profile)

// Read i has bytes for the ranges `indexes[starts[i]..starts[i + 1]]`, which are in file order.
data ServedRanges { indexes: List<Size>, starts: List<Size> }

// Plans the reads for ranges that may be in any order, and may overlap, repeat or be empty.
pub fn Plan.new(ranges: [Range], profile: Profile) -> Plan fails PlanError {
  claim if succeeds { result.profile == profile and result.ranges == ranges }

  if find_clash(ranges) is some((first, second)) { fail :destinations_clash(first, second) }
  separate_cost = profile.separate_cost(ranges) else fail :cost_overflow

  order = file_order(ranges)
  sorted = order.map(index => ranges[index])
  pieces = cover.pieces(sorted)
  Layout { reads, segments } = layout.pack(pieces, gaps.choose_run_starts(pieces, profile), profile)

  cost = Int(profile.cost(reads.size, reads.sum(request => request.size)))
  scratch_size = longest_gap(segments)
  served = served_ranges(reads, sorted, order)
  Plan { ranges, profile, reads, scratch_size, cost, separate_cost, segments, served }
}

// Where the bytes of `reads[read_index]` land, in order.
pub fn Plan.scatter_list(self, read_index: Size) -> [Segment] {
  require read_index < @reads.size
  claim 1 <= result.size <= @profile.max_segments

  request = @reads[read_index]
  @segments[request.first_segment..request.first_segment + request.segment_count]
}

// The indexes of the ranges that want bytes from `reads[read_index]`, in order of their offsets.
pub fn Plan.ranges_served_by(self, read_index: Size) -> [Size] {
  require read_index < @reads.size

  @served.indexes[@served.starts[read_index]..@served.starts[read_index + 1]]
}

// The indexes of the ranges that aren't empty, sorted by offset.
fn file_order(ranges: [Range]) -> List<Size> {
  var order = List<Size>()
  for index, range in ranges {
    if range.size > 0 { order.push(index) }
  }

  order.sort_by_int(index => ranges[index].offset)
  order
}

fn longest_gap(segments: [Segment]) -> Size {
  var longest: Size = 0
  for segment in segments {
    if segment.target is :scratch { longest = max(longest, segment.size) }
  }

  longest
}

// `sorted[i]` is the caller's range `order[i]`.
fn served_ranges(reads: [Read], sorted: [Range], order: [Size]) -> ServedRanges {
  var positions = List<Size>(), starts: List<Size> = [0], previous_start = 0, next = 0
  for request in reads {
    // A read serves the ranges that the one before it left unfinished, and those that begin in it.
    start = positions.size
    for at in previous_start..start {
      if sorted[positions[at]].end() > request.offset { positions.push(positions[at]) }
    }

    while next < sorted.size and sorted[next].offset < request.end() {
      positions.push(next)
      next += 1
    }

    starts.push(positions.size)
    previous_start = start
  }

  ServedRanges { indexes: positions.map(position => order[position]), starts }
}
