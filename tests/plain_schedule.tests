// A slow schedule that follows the rules word for word, and shares no code with the real one.
import readmerge { Plan, Range, Report }

pub data PlainRead { start: Int, end: Int, failures: Int = 0, is_in_flight: Bool = false }

pub fn PlainRead.has_bytes_for(self, range: Range) -> Bool {
  max(@start, range.offset) < min(@end, range.offset + range.size)
}

pub data PlainSchedule {
  ranges: List<Range>,
  window: Int,
  attempts: Int,
  reads: List<PlainRead>,  // These are waiting or in flight.
  priorities: List<Int>,
  doomed: Set<Int> = Set(),
  reported: Set<Int> = Set(),
}

pub fn PlainSchedule.new(plan: Plan, window: Int, attempts: Int) -> PlainSchedule {
  PlainSchedule {
    ranges: plan.ranges,
    window,
    attempts,
    reads: plan.reads.map(request => PlainRead { start: request.offset, end: request.end() }),
    priorities: List.filled(plan.ranges.size, 0),
  }
}

// This is none if only doomed ranges want the read.
fn PlainSchedule.priority_of(self, request: PlainRead) -> Int? {
  var found = List<Int>()
  for index, range in @ranges {
    if request.has_bytes_for(range) and not @doomed.has(index) { found.push(@priorities[index]) }
  }

  found.max()
}

pub fn PlainSchedule.next_read(edit self) -> PlainRead? {
  if @reads.count(request => request.is_in_flight) >= @window { return none }
  waiting = @reads.filter(request => not request.is_in_flight)
  best = try waiting.max_by(request => {
    (@priority_of(request) else panic("it would be dropped"), -request.failures, -request.start)
  })

  for edit request in @reads {
    if request == best { request.is_in_flight = true }
  }

  best
}

pub fn PlainSchedule.answer(edit self, start: Int) {
  @reads.retain(request => request.start != start)
}

pub fn PlainSchedule.fail_read(edit self, start: Int) {
  failed =
    @reads.remove(@reads.find_where(request => request.start == start) else panic("not sent"))
  edges = @ranges
    .filter(range => range.size > 0)
    .flat_map(range => [Int(range.offset), range.offset + range.size])
  cuts = edges.filter(edge => failed.start < edge < failed.end)
  if failed.failures + 1 < @attempts {
    @reads.push(PlainRead { ..failed, failures: failed.failures + 1, is_in_flight: false })
  } else if cuts.is_empty() {
    for index, range in @ranges {
      if failed.has_bytes_for(range) { @doomed.add(index) }
    }
  } else {
    bounds = (cuts + [failed.start, failed.end]).sorted()
    for k in 1..bounds.size {
      @reads.push(PlainRead { start: bounds[k - 1], end: bounds[k] })
    }
  }

  // Nobody wants a gap, or a part with no bytes.
  @reads = @reads.filter(request => request.is_in_flight or @priority_of(request) is not none)
}

pub fn PlainSchedule.new_reports(edit self) -> List<Report> {
  var settled = List<Int>()
  for index, range in @ranges {
    if @reported.has(index) or @reads.any(request => request.has_bytes_for(range)) { continue }
    settled.push(index)
  }

  @reported.extend(settled)

  // Empty ranges come in the caller's order, as they do from a transfer.
  settled.sort_by(index => if @ranges[index].size == 0 { 0 } else { @ranges[index].offset })
  settled.map(index => if @doomed.has(index) { Report.lost(index) } else { Report.finished(index) })
}
