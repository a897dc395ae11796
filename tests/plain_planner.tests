// The package's planner without its tuning, and with one pass for each stage. The tuned one
// has to give the same answers, down to how it breaks ties. This shares only types with it.
import readmerge { Plan, PlanError, Profile, Range, Read, Segment }

pub data PlainPlan {
  reads: List<Read>,
  scatter_lists: List<List<Segment>>,
  served: List<List<Size>>,
  scratch_size: Size,
  cost: Int,
  separate_cost: Int,
}

pub fn plan(ranges: [Range], profile: Profile, scratch_limit: Int) -> PlainPlan fails PlanError {
  if find_clash(ranges) is some((first, second)) { fail :destinations_clash(first, second) }

  var separate_cost = 0
  for range in ranges {
    added = cost(profile, range.size.ceil_div(profile.max_read_size), range.size)
    separate_cost = Int.of(separate_cost + added) else fail :cost_overflow
  }

  order = indexes_where(ranges, range => range.size > 0).sorted_by(index => ranges[index].offset)
  found = join_touching(chunks(order.map(index => ranges[index])))
  Layout { reads, segments } =
    pack(found, choose_sweep_starts(found, profile, scratch_limit), profile)
  PlainPlan {
    reads,
    scatter_lists: reads.map(
      request => segments[request.first_segment..][..request.segment_count].list()
    ),
    served: reads.map(request => order.filter(index => overlap(ranges[index], request))),
    scratch_size: segments.filter(segment => segment.target is :scratch).map(gap => gap.size).max()
      else 0,
    cost: Int(cost(profile, reads.size, reads.sum(request => request.size))),
    separate_cost,
  }
}

// A tuned plan, in a form that can be compared with a plain one.
pub fn visible_parts(plan: Plan) -> PlainPlan {
  PlainPlan {
    reads: plan.reads,
    scatter_lists: List.filled_by(plan.reads.size, index => plan.scatter_list(index).list()),
    served: List.filled_by(plan.reads.size, index => plan.ranges_served_by(index).list()),
    scratch_size: plan.scratch_size,
    cost: plan.cost,
    separate_cost: plan.separate_cost,
  }
}

// The order in which a fetch reports the ranges.
pub fn PlainPlan.reports(self, ranges: [Range]) -> List<Size> {
  var reports = indexes_where(ranges, range => range.size == 0)
  for read_index, request in @reads {
    reports.extend(@served[read_index].filter(index => ranges[index].end() <= request.end()))
  }

  reports
}

fn cost(profile: Profile, requests: Size, bytes: Size) -> i128 {
  i128(profile.request_cost) * requests + i128(profile.byte_cost) * bytes
}

fn indexes_where(ranges: [Range], is_wanted: fn(Range) -> Bool) -> List<Size> {
  List<Size>.filled_by(ranges.size, index => index).filter(index => is_wanted(ranges[index]))
}

fn overlap(range: Range, request: Read) -> Bool {
  range.offset < request.end() and request.offset < range.end()
}

fn find_clash(ranges: [Range]) -> (Size, Size)? {
  var order = indexes_where(ranges, range => range.size > 0)
  order.sort_by_int(index => ranges[index].at)
  order.sort_by_int(index => ranges[index].buffer)

  var furthest = try order.first()
  for index in order[1..] {
    earlier = ranges[furthest]
    range = ranges[index]
    overlaps = range.buffer == earlier.buffer and range.at < earlier.at + earlier.size
    if overlaps and range.offset - range.at != earlier.offset - earlier.at {
      return (min(furthest, index), max(furthest, index))
    }

    if not overlaps or range.at + range.size > earlier.at + earlier.size { furthest = index }
  }

  none
}

fn chunks(sorted: [Range]) -> List<Range> {
  var found = List<Range>(), covered_to: Size = 0, next = 0
  while next < sorted.size {
    var longest = sorted[next]
    offset = max(covered_to, longest.offset)
    next += 1
    while next < sorted.size and sorted[next].offset <= offset {
      if sorted[next].end() > longest.end() { longest = sorted[next] }
      next += 1
    }

    if longest.end() <= offset { continue }
    skipped = offset - longest.offset
    found.push(Range { ..longest, offset, size: longest.size - skipped, at: longest.at + skipped })
    covered_to = longest.end()
  }

  found
}

fn join_touching(found: [Range]) -> List<Range> {
  var joined = List<Range>()
  for chunk in found {
    if edit joined.last() is some(last)
        and (chunk.offset, chunk.buffer, chunk.at)
          == (last.end(), last.buffer, last.at + last.size) {
      last.size += chunk.size
    } else {
      joined.push(chunk)
    }
  }

  joined
}

data Sweep { first_chunk: Size, base_cost: i128, full_at: Int, first_segment: Int }

fn choose_sweep_starts(chunks: [Range], profile: Profile, scratch_limit: Int) -> List<Bool> {
  sweep_start = cheapest_last_sweeps(chunks, profile, scratch_limit)
  var starts_sweep = List.filled(chunks.size, false), end = chunks.size
  while end > 0 {
    end = sweep_start[end - 1]
    starts_sweep[end] = true
  }

  if profile.byte_cost == 0 {
    for index in 1..chunks.size { skip_if_free(index, chunks, edit starts_sweep, profile) }
  }

  starts_sweep
}

// Skips the gap before a chunk if that takes no more reads, and keeps to those already skipped.
fn skip_if_free(index: Int, chunks: [Range], edit starts_sweep: [Bool], profile: Profile) {
  follows_gap = List.filled_by(chunks.size, k => k == 0 or chunks[k - 1].end() < chunks[k].offset)
  if starts_sweep[index] or not follows_gap[index] { return }

  var first = index, end = index, changed = copy starts_sweep
  while not (starts_sweep[first] and follows_gap[first]) { first -= 1 }
  while end < chunks.size and not (starts_sweep[end] and follows_gap[end]) { end += 1 }
  for k in first + 1..end { changed[k] = k == index }
  if pack(chunks, changed, profile).reads.size == pack(chunks, starts_sweep, profile).reads.size {
    starts_sweep.copy_from(changed)
  }
}

fn cheapest_last_sweeps(chunks: [Range], profile: Profile, scratch_limit: Int) -> List<Size> {
  max_size = min(profile.max_read_size, Size.largest())

  var sweep_start = List<Size>(), sweeps = Deque<Sweep>(), cheapest: i128 = 0, segment = 0
  for index, chunk in chunks {
    follows_gap = index > 0 and chunks[index - 1].end() < chunk.offset
    segment += 1 + Int(follows_gap)
    if follows_gap and chunk.offset - chunks[index - 1].end() > scratch_limit { sweeps.clear() }

    while sweeps.first() is some(sweep)
        and (sweep.full_at <= chunk.offset
          or segment - sweep.first_segment >= profile.max_segments) {
      sweeps.pop_front()
    }

    base_cost = cheapest + profile.request_cost - cost(profile, 0, chunk.offset)
    enqueue(edit sweeps, Sweep {
      first_chunk: index,
      base_cost,
      full_at: chunk.offset + max_size,
      first_segment: segment,
    })

    if chunk.size > max_size {
      whole_reads = (chunk.size - 1) / max_size
      for at in 0..sweeps.size {
        sweeps[at] = sweeps[at].continued(whole_reads, segment, profile)
      }
    }

    while sweeps[0].full_at < chunk.end() {
      longer = sweeps[0].continued(1, segment, profile)
      sweeps.pop_front()
      enqueue(edit sweeps, longer)
    }

    cheapest = sweeps[0].base_cost + cost(profile, 0, chunk.end())
    sweep_start.push(sweeps[0].first_chunk)
  }

  sweep_start
}

fn Sweep.continued(self, reads: Size, segment: Int, profile: Profile) -> Sweep {
  Sweep {
    first_chunk: @first_chunk,
    base_cost: @base_cost + cost(profile, reads, 0),
    full_at: @full_at + reads * profile.max_read_size,
    first_segment: segment,
  }
}

fn enqueue(edit sweeps: Deque<Sweep>, sweep: Sweep) {
  while sweeps.last() is some(last) and last.base_cost >= sweep.base_cost { sweeps.pop_back() }
  sweeps.push_back(sweep)
}

data Layout { reads: List<Read> = [], segments: List<Segment> = [] }

fn pack(chunks: [Range], starts_read: [Bool], profile: Profile) -> Layout {
  var layout = Layout {}
  for index, chunk in chunks {
    var packed = if starts_read[index] { 0 } else { layout.extend_last_read(chunk, profile) }
    while packed < chunk.size {
      offset = chunk.offset + packed
      size = min(chunk.size - packed, profile.max_read_size)
      layout.reads.push(Read {
        offset,
        size,
        first_segment: layout.segments.size,
        segment_count: 1,
      })

      layout.segments.push(Segment {
        offset,
        size,
        target: :buffer(chunk.buffer, chunk.at + packed),
      })

      packed += size
    }
  }

  layout
}

fn Layout.extend_last_read(edit self, chunk: Range, profile: Profile) -> Size {
  edit last = @reads.last() else return 0
  gap: Size = chunk.offset - last.end()
  size = min(chunk.size, profile.max_read_size - last.size - gap)
  segment_count = last.segment_count + 1 + Int(gap > 0)
  if size <= 0 or segment_count > profile.max_segments { return 0 }

  if gap > 0 {
    @segments.push(Segment { offset: last.end(), size: gap, target: :scratch })
  }

  @segments.push(Segment { offset: chunk.offset, size, target: :buffer(chunk.buffer, chunk.at) })
  last.size += gap + size
  last.segment_count = segment_count
  size
}
