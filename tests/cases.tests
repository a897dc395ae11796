// Helps to write out cases as tickets give them.
import readmerge { Plan, Profile, Range, Report, Schedule }
import ./fake_file { blank_buffers, from_file, has_its_bytes }

pub const usual = Profile { request_cost: 100, byte_cost: 1, max_read_size: 4096, max_segments: 16 }
pub const short_reads = Profile { ..usual, max_read_size: 10 }

// A range's offset, size, buffer, and place in that buffer.
pub type Row = (Int, Int, Int, Int)

pub const far_apart: List<Row> = [(0, 4, 0, 0), (1000, 4, 0, 4), (2000, 4, 0, 8), (3000, 4, 0, 12)]

pub fn ranges_of(rows: [Row]) -> List<Range> {
  rows.map(((offset, size, buffer, at)) => Range { offset, size, buffer, at })
}

pub fn plan_of(rows: [Row], profile: Profile = usual, scratch_limit: Int = 64 << 20) -> Plan {
  Plan(ranges_of(rows), profile, scratch_limit)
}

pub fn described(plan: Plan) -> Text {
  reads = plan.reads.map(request => "{request.offset}..{request.end()}").join(" ")
  "{reads}, cost {plan.cost}, scratch {plan.scratch_size}"
}

// A caller who knows each read as "start..end".
pub data Caller {
  plan: read Plan,
  schedule: Schedule,
  buffers: List<List<u8>>,
  sent: Map<Text, Size>,
}

pub fn Caller.new(plan: Plan, window: Int, attempts: Int = 1, room: Int = 50) -> Caller {
  buffers = blank_buffers([room, room, room])
  Caller { plan, schedule: Schedule(plan, buffers, window, attempts), buffers, sent: Map() }
}

pub fn Caller.ask(edit self) -> Text? {
  read_index = try @schedule.next_read()
  request = @schedule.request(read_index)
  name = "{request.offset}..{request.end()}"
  @sent[name] = read_index
  name
}

// Asks until it gets nothing.
pub fn Caller.ask_all(edit self) -> Text {
  var names = List<Text>()
  while @ask() is some(name) { names.push(name) }
  names.join(" ")
}

pub fn Caller.answer(edit self, name: Str) {
  @schedule.receive(@sent[name], edit @buffers, from_file)
}

pub fn Caller.time_out(edit self, name: Str) { @schedule.fail_read(@sent[name]) }

// Answers each read as it's sent, until the schedule is over.
pub fn Caller.answer_all(edit self) -> Text {
  var names = List<Text>()
  while @ask() is some(name) {
    @answer(name)
    names.push(name)
  }

  expect @schedule.is_over()
  names.join(" ")
}

// A read's scatter list, with the entries that go to scratch in parentheses.
pub fn Caller.entries(self, read_index: Size) -> Text {
  names = @schedule.scatter_list(read_index).map(entry => {
    name = "{entry.offset}..{entry.offset + entry.size}"
    if entry.target is :scratch { "({name})" } else { name }
  })

  expect names.size == @schedule.request(read_index).segment_count
  names.join(" ")
}

// The new reports. Each finished range has to have its bytes.
pub fn Caller.hear(edit self) -> List<Report> {
  var reports = List<Report>()
  while @schedule.next_report() is some(report) {
    if report is :finished(index) { expect has_its_bytes(@plan.ranges[index], @buffers) }
    reports.push(report)
  }

  reports
}

pub data BadSector {}

// The text of the failure that a call has to end with.
pub fn failure_of<E: Shown>(call: fn() fails E) -> Text {
  call() catch failure { return "{failure}" }
  panic("the call didn't fail")
}
