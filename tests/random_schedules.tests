// Runs random jobs under a schedule, with answers, failures, cancellations and changes of priority
// in any order.
import random { Rng }
import readmerge { Plan, Profile, Range, Read, Report, Schedule, Segment }
import ./fake_file { blank, blank_buffers, file_bytes }
import ./jobs { Job, random_job }
import ./plain_lists { is_list_for }
import ./plain_schedule { PlainSchedule }

const priorities = [Int.min_value(), -1, 0, 0, 1, 2, Int.max_value()]

// No byte of the file has these values. A failed fill leaves the first. The caller writes the
// second over each range that's finished or lost, and the third over each that's canceled.
const garbage: u8 = 253
const decoded: u8 = 254
const reused: u8 = 252

data Dropped {}

data Run {
  job: read Job,
  schedule: Schedule,
  model: PlainSchedule,
  buffers: List<List<u8>>,
  expected: List<List<u8>>,
  in_flight: List<Size> = [],
  failed: List<Read> = [],
  lists: Map<Size, List<Segment>> = Map(),  // This has each read's, as it was last sent.
}

fn Run.new(job: Job, plan: Plan, window: Int, attempts: Int) -> Run {
  buffers = blank_buffers(job.buffer_sizes)
  Run {
    job,
    schedule: Schedule(plan, buffers, window, attempts),
    model: PlainSchedule(plan, window, attempts, job.scratch_limit),
    buffers,
    expected: job.fetched_separately(),
  }
}

fn Run.ask(edit self) {
  next = @schedule.next_read()
  expect next.map(index => (Int(@schedule.request(index).offset), @schedule.request(index).end()))
    == @model.next_read().map(request => (request.start, request.end))
  read_index = next else return
  @in_flight.push(read_index)
  request = @schedule.request(read_index)
  segments = @schedule.scatter_list(read_index)
  expect @in_flight.size <= @model.window and request.size <= @job.profile.max_read_size
  expect segments.size == request.segment_count <= @job.profile.max_segments
  expect segments.all(entry => entry.target is not :scratch or entry.size <= @job.scratch_limit)
  expect is_list_for(
    segments,
    request.offset,
    request.end(),
    @served_by(read_index),
    @job.scratch_limit,
  )
  @lists[read_index] = segments
}

fn Run.served_by(self, read_index: Size) -> List<Range> {
  start = @schedule.request(read_index).offset
  (@model.reads.first_where(request => request.start == start) else panic("not sent")).served
}

// Answers a read, and returns whether that worked. Each fill goes wrong with a chance of `risk`.
fn Run.answer(edit self, read_index: Size, risk: F64, edit rng: Rng) -> Bool {
  segments = @schedule.scatter_list(read_index)
  expect segments == @lists[read_index]
  var fills = 0, is_spoiled = false
  @schedule.receive(read_index, edit @buffers, (offset, edit into) => {
    expect (offset, into.size) == (segments[fills].offset, segments[fills].size)
    expect not is_spoiled and not into.has(decoded) and not into.has(reused)
    fills += 1
    is_spoiled = rng.chance(risk)
    if is_spoiled {
      into.fill(garbage)
      if rng.chance(0.5) { fail Dropped {} }
      return into.size + if rng.chance(0.5) { 1 } else { -1 }
    }

    into.copy_from(file_bytes(Range { offset, size: into.size }))
    into.size
  }) catch _ {
    expect is_spoiled
    return false
  }

  expect not is_spoiled and fills == segments.size
  true
}

fn Run.end_a_read(edit self, risk: F64, edit rng: Rng) {
  read_index = @in_flight.swap_remove(rng.below(@in_flight.size))
  request = @schedule.request(read_index)
  times_out = rng.chance(risk)
  if times_out { @schedule.fail_read(read_index) }
  if not times_out and @answer(read_index, risk, edit rng) {
    @model.answer(request.offset)
  } else {
    @model.fail_read(request.offset)
    @failed.push(request)
  }
}

// The model hears nothing of these, so they mustn't change anything.
fn Run.be_refused(edit self, read_index: Size, missing_buffer: Size) {
  var buffers = copy @buffers
  buffers[missing_buffer].clear()
  if not @in_flight.has(read_index) {
    expect @schedule.fail_read(read_index) fails :not_in_flight(read_index)
    expect @schedule.receive(read_index, edit buffers, no_fill) fails :not_in_flight(read_index)
    return
  }

  if @served_by(read_index).any(range => range.buffer == missing_buffer) {
    expect @schedule.receive(read_index, edit buffers, no_fill) fails :no_room(_)
  }
}

fn no_fill(_offset: Size, edit _into: [u8]) -> Int { panic("a refused answer isn't read") }

fn Run.hear(edit self) {
  var reports = List<Report>()
  while @schedule.next_report() is some(report) { reports.push(report) }
  expect reports == @model.new_reports() and @schedule.is_over() == @model.reads.is_empty()

  for report in reports {
    range = match report {
      :finished(index) | :lost(index) | :canceled(index) => @job.ranges[index]
    }

    Range { size, buffer, at, .. } = range
    if report is :finished(_) {
      expect not @buffers[buffer][at..at + size].has(reused)
      expect @buffers[buffer][at..at + size] == @expected[buffer][at..at + size]
    } else if report is :lost(_) {
      own = @failed.filter(
        request => range.offset <= request.offset and request.end() <= range.end()
      )
      expect own.any(request => own.count(other => other == request) == @model.attempts)
    }

    written = if report is :canceled(_) { reused } else { decoded }
    @buffers[buffer][at..at + size].fill(written)
    @expected[buffer][at..at + size].fill(written)
  }

  for buffer, bytes in @expected {
    for at, byte in bytes {
      if [blank, decoded, reused].has(byte) { expect @buffers[buffer][at] == byte }
    }
  }
}

// Shortens each buffer to what the ranges that haven't been reported need.
fn Run.give_away_room(edit self) {
  var sizes = @buffers.map(_ => 0)
  for index, range in @job.ranges {
    if @model.reported.has(index) { continue }
    sizes[range.buffer] = max(sizes[range.buffer], range.at + range.size)
  }

  for buffer, size in sizes {
    @buffers[buffer].truncate(size)
    @expected[buffer].truncate(size)
  }
}

test "whatever fails, a schedule agrees with the plain one, and reports every range" (seed: u32) {
  var rng = random.new(seed)
  run_at_random(random_job(edit rng), cancels: false, edit rng)
}

test "so does one whose ranges are canceled at any time" (seed: u32) {
  var rng = random.new(seed)
  run_at_random(random_job(edit rng), cancels: true, edit rng)
}

test "so does one whose long reads are replaced by pieces, again and again" (seed: u32) {
  var rng = random.new(seed)
  var ranges = List<Range>(), end = 0
  for _ in 0..30 {
    offset = if rng.chance(0.7) { end } else { rng.below(end + 1) }
    range = Range { offset, size: 1 + rng.below(4), buffer: Int(rng.chance(0.1)), at: offset }
    ranges.push(range)
    end = max(end, range.end())
  }

  profile = Profile {
    request_cost: rng.below(12),
    byte_cost: rng.below(3),
    max_read_size: 20 + rng.below(100),
    max_segments: 1 + rng.below(5),
  }

  job = Job { ranges, profile, scratch_limit: rng.below(4), buffer_sizes: [end, end] }
  run_at_random(job, cancels: true, edit rng)
}

fn run_at_random(job: Job, cancels: Bool, edit rng: Rng) {
  plan = job.plan()
  risk = [0.05, 0.3, 0.6][rng.below(3)]
  var run = Run(job, plan, window: 1 + rng.below(5), attempts: 1 + rng.below(3))
  run.hear()
  while not run.schedule.is_over() {
    match rng.below(if cancels { 8 } else { 6 }) {
      0 => run.be_refused(rng.below(2 * plan.reads.size + 2), rng.below(job.buffer_sizes.size))
      1 | 2 => {
        index = rng.below(job.ranges.size)
        run.model.priorities[index] = priorities[rng.below(priorities.size)]
        run.schedule.set_priority(index, run.model.priorities[index])
      }
      3 if not run.in_flight.is_empty() => run.end_a_read(risk, edit rng)
      6 | 7 => {
        index = rng.below(job.ranges.size)
        run.model.cancel(index)
        run.schedule.cancel(index)
      }
      else => run.ask()
    }

    run.hear()
    if cancels { run.give_away_room() }
  }

  expect run.model.reported.size == job.ranges.size and run.schedule.next_read() is none
}

test "if nothing fails, just the plan's reads are sent, once each" (seed: u32) {
  var rng = random.new(seed)
  job = random_job(edit rng)
  plan = job.plan()
  var run = Run(job, plan, window: Int.max_value(), attempts: Int.max_value())
  run.hear()
  for _ in plan.reads { run.ask() }
  expect run.in_flight.map(index => run.schedule.request(index)) == plan.reads
  for _ in plan.reads { run.end_a_read(0.0, edit rng) }
  expect run.schedule.is_over() and run.buffers == job.fetched_separately()
}

// What it would cost to fetch each range's share of a read by itself.
fn separate_cost(request: Read, ranges: [Range], profile: Profile) -> Int {
  sizes = ranges.map(range => min(range.end(), request.end()) - max(range.offset, request.offset))
  sizes.filter(size => size > 0).sum(size => profile.request_cost + profile.byte_cost * size)
}

test "a read's pieces cost no more than fetching what each uncanceled range wants of it" (
  seed: u32,
) {
  var rng = random.new(seed)
  for _ in 0..10 {
    job = random_job(edit rng)
    plan = job.plan()
    var schedule =
      Schedule(plan, blank_buffers(job.buffer_sizes), window: Int.max_value(), attempts: 1)
    var kept = List<Range>(), sent = List<Read>()
    for index, range in job.ranges {
      if rng.chance(0.3) { schedule.cancel(index) } else { kept.push(range) }
    }

    while schedule.next_read() is some(index) {
      if index >= plan.reads.size { sent.push(schedule.request(index)) }
    }

    for whole in plan.reads {
      pieces = sent.filter(piece => whole.offset <= piece.offset < whole.end())
      expect pieces.sum(piece => job.profile.request_cost + job.profile.byte_cost * piece.size)
        <= separate_cost(whole, kept, job.profile)
    }
  }
}
