// Runs schedules of up to a million ranges, in shapes that would take hours if a change of priority
// or a failure had to visit all of a read's ranges, or all of a range's reads. It prints the times.
import readmerge { Plan, Profile, Range, Read, Schedule }
import ../tests/fake_file { blank, from_file, has_its_bytes }

const profile = Profile {
  request_cost: 2_000_000,
  byte_cost: 1,
  max_read_size: 4 << 20,
  max_segments: 1024,
}

const million = 1_000_000
const bad_byte = 2_000_001

data BadSector {}

fn from_worn_disk(offset: Size, edit into: [u8]) -> Int fails BadSector {
  if offset <= bad_byte < offset + into.size { fail BadSector {} }
  from_file(offset, edit into)
}

fn strided(count: Size, stride: Size, size: Size = 4) -> List<Range> {
  List.filled_by(count, index => Range { offset: stride * index, size, at: size * index })
}

data Run {
  plan: read Plan,
  schedule: Schedule,
  buffers: List<List<u8>>,
  reports: List<Int>,
  lost: List<Int> = [],
}

// Sends the next read, and answers it at once.
fn Run.step(edit self) -> Read {
  read_index = @schedule.next_read() else panic("no read is waiting")
  @schedule.receive(read_index, edit @buffers, from_worn_disk) catch BadSector(_) {}
  while @schedule.next_report() is some(report) {
    match report {
      :finished(index) => {
        if not has_its_bytes(@plan.ranges[index], @buffers) { panic("range {index} is wrong") }
        @reports[index] += 1
      }
      :lost(index) => {
        @lost.push(index)
        @reports[index] += 1
      }
      :canceled(index) => panic("range {index} wasn't canceled")
    }
  }

  @schedule.request(read_index)
}

fn Run.expect_read(edit self, offset: Int, size: Int) {
  request = @step()
  if request.offset != offset or request.size != size { panic("{request} came out of turn") }
}

fn check_job<E>(title: Str, plan: Plan, lost: [Int], work: fn(edit Run) fails E) {
  var buffers = [List<u8>(), List<u8>()]
  for range in plan.ranges { buffers[range.buffer].grow_to(range.at + range.size, blank) }

  start = Clock.monotonic()
  schedule = Schedule(plan, buffers, window: 16, attempts: 1)
  started = Clock.monotonic()
  var run = Run { plan, schedule, buffers, reports: List.filled(plan.ranges.size, 0) }
  work(edit run)
  if not run.schedule.is_over() { panic("{title}: it isn't over") }
  if run.reports.any(count => count != 1) { panic("{title}: a range wasn't reported exactly once") }
  if run.lost != lost { panic("{title}: {run.lost.size} ranges were lost") }
  total = Clock.monotonic() - start
  Console.print("{title}: {(started - start).ms()} ms to start, {total.ms()} ms in all")
}

fn main() {
  check_job("far apart, last first", Plan(strided(200_000, 3_000_000), profile), [], (edit run) => {
    for index in reverse 0..200_000 {
      run.schedule.set_priority(index, 1)
      run.expect_read(3_000_000 * index, 4)
    }
  })

  check_job("one read, cut", Plan(strided(million, 4), profile), [500_000], (edit run) => {
    for index in 0..million { run.schedule.set_priority(index, index) }
    for index in reverse 0..million { run.schedule.set_priority(index, 0) }
    run.expect_read(0, 4 * million)
    for index in 0..million { run.expect_read(4 * index, 4) }
  })

  // The long range needs a million of the plan's reads, or a million parts.
  with_long = strided(million, 4) + [Range { offset: 0, size: 4 * million, buffer: 1 }]
  for max_read_size in [4, 4 * million] {
    plan = Plan(copy with_long, Profile { ..profile, max_read_size })
    check_job("under one long range", plan, [500_000, million], (edit run) => {
      if plan.reads.size == 1 { run.expect_read(0, 4 * million) }
      for index in 0..million {
        run.schedule.set_priority(million, index % 3 - 1)
        run.expect_read(4 * index, 4)
      }
    })
  }

  overlapping = Plan(strided(million, 50, size: 200), profile)
  check_job("overlapping", overlapping, [39_997, 39_998, 39_999, 40_000], (edit run) => {
    for index in 0..million {
      run.schedule.set_priority(index * 7919 % million, 0 - index % 2)
    }

    for index in 0..million { run.schedule.set_priority(index, 0) }
    while not run.schedule.is_over() { _ = run.step() }
  })

  // They all begin in the read that fails, and each ends at its own place in the next.
  fanned = List.filled_by(million, index => Range { offset: bad_byte, size: (4 << 20) + index })
  everything = List.filled_by(million, index => Int(index))
  check_job("fanned out, and lost", Plan(fanned, profile), everything, (edit run) => {
    run.expect_read(bad_byte, 4 << 20)
  })

  repeated = Plan(List.filled(million, Range { offset: bad_byte, size: 12 << 20 }), profile)
  check_job("repeated, and lost", repeated, everything, (edit run) => {
    run.expect_read(bad_byte, 4 << 20)
  })
}
