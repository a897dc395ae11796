// A slow schedule that follows the rules word for word, and shares no code with the real one.
import readmerge { Plan, Profile, Range, Report }
import ./plain_lists { fewest_entries, plain_pieces }

pub data PlainRead {
  start: Int,
  end: Int,
  failures: Int = 0,
  is_in_flight: Bool = false,
  served: List<Range> = [],  // These are the ranges that it was last sent for.
}

pub fn PlainRead.has_bytes_for(self, range: Range) -> Bool {
  max(@start, range.offset) < min(@end, range.offset + range.size)
}

pub data PlainSchedule {
  ranges: List<Range>,
  window: Int,
  attempts: Int,
  profile: Profile,
  scratch_limit: Int,
  reads: List<PlainRead>,  // These are waiting or in flight.
  priorities: List<Int>,
  doomed: Set<Int> = Set(),
  canceled: Set<Int> = Set(),
  reported: Set<Int> = Set(),
  unheard: List<Int> = [],
}

pub fn PlainSchedule.new(
  plan: Plan,
  window: Int,
  attempts: Int,
  scratch_limit: Int,
) -> PlainSchedule {
  PlainSchedule {
    ranges: plan.ranges,
    window,
    attempts,
    profile: plan.profile,
    scratch_limit,
    reads: plan.reads.map(request => PlainRead { start: request.offset, end: request.end() }),
    priorities: List.filled(plan.ranges.size, 0),
  }
}

// This is none if only doomed or canceled ranges want the read.
fn PlainSchedule.priority_of(self, request: PlainRead) -> Int? {
  var found = List<Int>()
  for index, range in @ranges {
    if @doomed.has(index) or @canceled.has(index) { continue }
    if request.has_bytes_for(range) { found.push(@priorities[index]) }
  }

  found.max()
}

pub fn PlainSchedule.cancel(edit self, index: Int) {
  if not @reported.has(index) { @canceled.add(index) }
  @drop_unwanted()
}

pub fn PlainSchedule.next_read(edit self) -> PlainRead? {
  if @reads.count(request => request.is_in_flight) >= @window { return none }
  waiting = @reads.filter(request => not request.is_in_flight)
  best = try waiting.max_by(request => {
    (@priority_of(request) else panic("it would be dropped"), -request.failures, -request.start)
  })

  var served = List<Range>()
  for index, range in @ranges {
    if best.has_bytes_for(range) and not @canceled.has(index) { served.push(range) }
  }

  if served.size < @ranges.count(range => best.has_bytes_for(range)) {
    if fewest_entries(best.start, best.end, served, @scratch_limit) is not some(count)
        or count > @profile.max_segments {
      if @reported.any(index => best.has_bytes_for(@ranges[index])) {
        @reads.retain(request => request != best)
        for (start, end) in plain_pieces(best.start, best.end, served, @profile, @scratch_limit) {
          @reads.push(PlainRead { start, end })
        }

        @drop_unwanted()
        @settle()
        return @next_read()
      }

      served = @ranges.filter(range => best.has_bytes_for(range))
    }
  }

  for edit request in @reads {
    if request == best { request = PlainRead { ..best, is_in_flight: true, served } }
  }

  best
}

pub fn PlainSchedule.answer(edit self, start: Int) {
  @reads.retain(request => request.start != start)
}

pub fn PlainSchedule.fail_read(edit self, start: Int) {
  failed =
    @reads.remove(@reads.find_where(request => request.start == start) else panic("not sent"))
  edges = @ranges
    .filter(range => range.size > 0)
    .flat_map(range => [Int(range.offset), range.offset + range.size])
  cuts = edges.filter(edge => failed.start < edge < failed.end)
  if failed.failures + 1 < @attempts {
    @reads.push(PlainRead { ..failed, failures: failed.failures + 1, is_in_flight: false })
  } else if cuts.is_empty() {
    for index, range in @ranges {
      if failed.has_bytes_for(range) { @doomed.add(index) }
    }
  } else {
    bounds = (cuts + [failed.start, failed.end]).sorted()
    for k in 1..bounds.size {
      @reads.push(PlainRead { start: bounds[k - 1], end: bounds[k] })
    }
  }

  // Nobody wants a gap, or a part with no bytes.
  @drop_unwanted()
}

fn PlainSchedule.drop_unwanted(edit self) {
  @reads = @reads.filter(request => request.is_in_flight or @priority_of(request) is not none)
}

fn PlainSchedule.is_awaited(self, range: Range) -> Bool {
  @reads.any(request => request.has_bytes_for(range))
}

fn PlainSchedule.is_due(self, index: Int) -> Bool {
  range = @ranges[index]
  if not @canceled.has(index) { return not @is_awaited(range) }
  for other_index, other in @ranges {
    if @canceled.has(other_index) or not @is_awaited(other) or other.buffer != range.buffer {
      continue
    }

    if other.at < range.at + range.size and range.at < other.at + other.size { return false }
  }

  not @reads.any(request => request.is_in_flight and request.has_bytes_for(range))
}

fn PlainSchedule.settle(edit self) {
  for index in 0..@ranges.size {
    if @reported.has(index) or not @is_due(index) { continue }
    @reported.add(index)
    @unheard.push(index)
  }
}

pub fn PlainSchedule.new_reports(edit self) -> List<Report> {
  @settle()

  // Empty ranges come in the caller's order, as they do from a transfer.
  var settled = replace(edit @unheard, [])
  settled.sort_by(
    index => (
      @canceled.has(index),
      if @ranges[index].size == 0 { 0 } else { @ranges[index].offset },
      index,
    )
  )
  settled.map(index => {
    if @canceled.has(index) { return Report.canceled(index) }
    if @doomed.has(index) { Report.lost(index) } else { Report.finished(index) }
  })
}
