// Runs a large plan under a schedule, checks every report and every byte, and prints the times.
import readmerge { Plan, Schedule }
import ../../tests/fake_file { blank, from_file, has_its_bytes }

pub data Run {
  plan: read Plan,
  schedule: Schedule,
  buffers: List<List<u8>>,
  bad_byte: Size?,     // An answer fails if its read has this byte.
  reports: List<Int>,  // This counts each range's.
  lost: List<Int> = [],
}

data BadSector {}

pub fn Run.ask(edit self) -> Size {
  read_index = @schedule.next_read() else panic("no read is waiting")
  if @schedule.request(read_index).segment_count > @plan.profile.max_segments {
    panic("too many entries")
  }

  read_index
}

pub fn Run.answer(edit self, read_index: Size) {
  @schedule.receive(read_index, edit @buffers, (offset, edit into) => {
    if @bad_byte is some(bad) and offset <= bad < offset + into.size { fail BadSector {} }
    from_file(offset, edit into)
  }) catch BadSector(_) {}
}

// The next read has to be this one, which is answered at once.
pub fn Run.expect_read(edit self, start: Int, end: Int) {
  read_index = @ask()
  request = @schedule.request(read_index)
  if request.offset != start or request.end() != end { panic("{request} came out of turn") }
  @answer(read_index)
}

pub fn Run.expect_silence(edit self) {
  if @schedule.next_report() is some(report) { panic("{report} came too soon") }
}

pub fn Run.expect_canceled(edit self, index: Size) {
  if @schedule.next_report() != :canceled(index) { panic("range {index} should be canceled") }
  @reports[index] += 1
}

pub fn Run.expect_finished(edit self, index: Size) {
  if @schedule.next_report() != :finished(index) { panic("range {index} should be finished") }
  @count_finished(index)
}

// Takes in all the new reports, none of which may be of a canceled range.
pub fn Run.hear(edit self) {
  while @schedule.next_report() is some(report) {
    match report {
      :finished(index) => @count_finished(index)
      :lost(index) => {
        @lost.push(index)
        @reports[index] += 1
      }
      :canceled(_) => panic("{report} wasn't expected")
    }
  }
}

fn Run.count_finished(edit self, index: Size) {
  if not has_its_bytes(@plan.ranges[index], @buffers) { panic("range {index} is wrong") }
  @reports[index] += 1
}

// `work` has to see the schedule through, and hear of just the ranges in `lost` as lost.
pub fn check_job<E>(
  title: Str,
  plan: Plan,
  bad_byte: Size? = none,
  lost: [Int] = [],
  work: fn(edit Run) fails E,
) {
  var buffers = [List<u8>(), List<u8>()]
  for range in plan.ranges { buffers[range.buffer].grow_to(range.at + range.size, blank) }

  reports = List.filled(plan.ranges.size, 0)
  start = Clock.monotonic()
  schedule = Schedule(plan, buffers, window: 16, attempts: 1)
  started = Clock.monotonic()
  var run = Run { plan, schedule, buffers, bad_byte, reports }
  work(edit run)
  run.expect_silence()
  if not run.schedule.is_over() { panic("{title}: it isn't over") }
  if run.reports.any(count => count != 1) { panic("{title}: a range wasn't reported exactly once") }
  if run.lost != lost { panic("{title}: {run.lost.size} ranges were lost") }

  total = Clock.monotonic() - start
  Console.print("{title}: {(started - start).ms()} ms to start, {total.ms()} ms in all")
  if total > 60s { panic("{title} stalled") }
}
