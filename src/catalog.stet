// Lists every read that a schedule may send: the plan's own, and the parts that each would be cut
// into. Where the cuts fall doesn't depend on what fails, so each part has its index from the
// start.
import ./layout { Read, Segment }
import ./lookup
import ./plan { Plan }
import ./ranges { Range }

pub type Catalog {
  pub readonly plan: read Plan,
  pub readonly reads: List<Read>,  // These are the plan's reads, and then all parts in file order.
  reaches: List<Size>,
}

// The items at `first..end` in a list.
pub data Span { first: Size, end: Size }

pub fn Catalog.new(plan: Plan) -> Catalog {
  var parts = List<Read>()
  for read_index, request in plan.reads {
    served = plan.ranges_served_by(read_index)
    if not served.all(index => covers(plan.ranges[index], request)) {
      parts.append(cut(request, served, plan.ranges))
    }
  }

  var reaches = List<Size>.filled(plan.order.size, 0)
  _ = lookup.find_reaches(plan.order, plan.ranges, edit reaches)
  Catalog { plan, reads: plan.reads + parts, reaches }
}

fn covers(range: Range, request: Read) -> Bool {
  range.offset <= request.offset and request.end() <= range.end()
}

// Cuts a read wherever a range that it serves begins or ends, and leaves out the gaps.
fn cut(request: Read, served: [Size], ranges: [Range]) -> List<Read> {
  var cuts = List<Size>()
  for index in served {
    cuts.push(max(ranges[index].offset, request.offset))
    cuts.push(min(ranges[index].end(), request.end()))
  }

  cuts.sort_by_int(offset => offset)
  var parts = List<Read>(), offset = request.offset, begun = 0, wanted_to: Size = 0
  for end in cuts {
    while begun < served.size and ranges[served[begun]].offset <= offset {
      wanted_to = max(wanted_to, ranges[served[begun]].end())
      begun += 1
    }

    if offset < min(end, wanted_to) {
      parts.push(Read { offset, size: end - offset, first_segment: 0, segment_count: 1 })
    }

    offset = end
  }

  parts
}

pub fn Catalog.is_part(self, read_index: Size) -> Bool { read_index >= @plan.reads.size }

// The plan's reads that have any of the bytes at `start..end`.
pub fn Catalog.planned_within(self, start: Int, end: Int) -> Span {
  overlapping(start, end, @reads, Span { first: 0, end: @plan.reads.size })
}

// The parts that have any of them.
pub fn Catalog.parts_within(self, start: Int, end: Int) -> Span {
  overlapping(start, end, @reads, Span { first: @plan.reads.size, end: @reads.size })
}

// The parts that a read would be cut into, or none if there's nowhere to cut it.
pub fn Catalog.parts_of(self, read_index: Size) -> Span? {
  if @is_part(read_index) { return none }
  parts = @parts_within(@reads[read_index].offset, @reads[read_index].end())
  if parts.first < parts.end { parts } else { none }
}

fn overlapping(start: Int, end: Int, reads: [Read], among: Span) -> Span {
  candidates = reads[among.first..among.end]
  Span {
    first: among.first + candidates.partition_point(request => request.end() <= start),
    end: among.first + candidates.partition_point(request => request.offset < end),
  }
}

// The indexes of the ranges that want bytes from a read, in order of their offsets.
pub fn Catalog.ranges_served_by(self, read_index: Size) -> List<Size> {
  if not @is_part(read_index) { return @plan.ranges_served_by(read_index) }
  request = @reads[read_index]
  var served = List<Size>()
  lookup.add_wanting(
    request.offset,
    request.end(),
    @plan.order,
    @reaches,
    @plan.ranges,
    edit served,
  )
  served
}

pub fn Catalog.scatter_list(self, read_index: Size) -> List<Segment> {
  if not @is_part(read_index) { return @plan.scatter_list(read_index) }
  [only_entry(@reads[read_index], @ranges_served_by(read_index), @plan.ranges)]
}

// A part lands in the first of the ranges that it serves.
pub fn only_entry(request: Read, served: [Size], ranges: [Range]) -> Segment {
  range = ranges[served[0]]
  Segment {
    offset: request.offset,
    size: request.size,
    target: :buffer(range.buffer, range.at + request.offset - range.offset),
  }
}
