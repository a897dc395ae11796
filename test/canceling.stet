// Cancels up to a million ranges, in shapes that would take hours if each had to visit the others
// in its read or its destination. It checks every report and every byte, and prints the times.
import readmerge { Plan, Profile, Range, Schedule }
import ../tests/fake_file { blank, from_file, has_its_bytes }

const profile = Profile {
  request_cost: 2_000_000,
  byte_cost: 1,
  max_read_size: 4 << 20,
  max_segments: 1024,
}

const million = 1_000_000

fn strided(stride: Size) -> List<Range> {
  List.filled_by(million, index => Range { offset: stride * index, size: 4, at: 4 * index })
}

data Run { plan: read Plan, schedule: Schedule, buffers: List<List<u8>>, reports: Int = 0 }

fn Run.expect_canceled(edit self, index: Size) {
  if @schedule.next_report() != :canceled(index) { panic("range {index} should be canceled") }
  @reports += 1
}

fn Run.expect_silence(edit self) {
  if @schedule.next_report() is some(report) { panic("{report} came too soon") }
}

fn Run.ask(edit self) -> Size {
  read_index = @schedule.next_read() else panic("no read is waiting")
  if @schedule.request(read_index).segment_count > @plan.profile.max_segments {
    panic("too many entries")
  }

  read_index
}

fn Run.answer(edit self, read_index: Size) {
  @schedule.receive(read_index, edit @buffers, from_file)
}

fn Run.expect_read(edit self, start: Int, end: Int) {
  read_index = @ask()
  request = @schedule.request(read_index)
  if request.offset != start or request.end() != end { panic("{request} came out of turn") }
  @answer(read_index)
}

fn Run.check_bytes(edit self, index: Size) {
  if not has_its_bytes(@plan.ranges[index], @buffers) { panic("range {index} is wrong") }
  @reports += 1
}

fn Run.expect_finished(edit self, index: Size) {
  if @schedule.next_report() != :finished(index) { panic("range {index} should be finished") }
  @check_bytes(index)
}

fn Run.hear_finished(edit self) {
  while @schedule.next_report() is some(report) {
    :finished(index) = report else panic("{report} wasn't expected")
    @check_bytes(index)
  }
}

fn check_job<E>(title: Str, plan: Plan, work: fn(edit Run) fails E) {
  var buffers = [List<u8>(), List<u8>()]
  for range in plan.ranges { buffers[range.buffer].grow_to(range.at + range.size, blank) }

  start = Clock.monotonic()
  var run = Run { plan, schedule: Schedule(plan, buffers, window: 16, attempts: 1), buffers }
  work(edit run)
  run.expect_silence()
  if not run.schedule.is_over() or run.reports != plan.ranges.size {
    panic("{title}: it isn't over")
  }

  time = Clock.monotonic() - start
  Console.print("{title}: {time.ms()} ms")
  if time > 60s { panic("{title} stalled") }
}

// Ranges of a million bytes, each `slide` further into the file and the buffer than the last.
fn sliding(count: Size, slide: Size) -> List<Range> {
  List.filled_by(count, index => Range { offset: slide * index, size: million, at: slide * index })
}

const server = Profile { ..profile, max_segments: 16 }

fn check_four_bytes_left() {
  ranges = sliding(100_000, 1) + [Range { offset: 0, size: 4, buffer: 1 }]
  check_job("four bytes left", Plan(ranges, server, scratch_limit: 4096), (edit run) => {
    for index in 0..100_000 { run.schedule.cancel(index) }
    for index in 0..100_000 { run.expect_canceled(index) }
    run.expect_read(0, 4)
    run.expect_finished(100_000)
  })
}

fn traces(count: Size, start: Size) -> List<Range> {
  List.filled_by(count, index => Range {
    offset: start + 6240 * index,
    size: 6240,
    at: 6240 * index,
  })
}

// Cancels some of a job's ranges, and expects this many reads at this cost.
fn check_cost(plan: Plan, canceled: [Int], reads: Int, cost: Int) {
  check_job("traces in {reads} reads", plan, (edit run) => {
    for index in canceled {
      run.schedule.cancel(index)
      run.expect_canceled(index)
    }

    var spent = 0
    for _ in 0..reads {
      read_index = run.ask()
      spent += server.request_cost + run.schedule.request(read_index).size
      run.answer(read_index)
    }

    if spent != cost { panic("{reads} reads cost {spent}") }
    run.hear_finished()
  })
}

fn check_traces() {
  check_cost(Plan(traces(4000, 3600), server), List.filled_by(80, k => 1 + 50 * k), 12, 48_922_560)
  check_cost(Plan(traces(4000, 3600), server, scratch_limit: 0), [0], 6, 36_953_760)

  windows = List.filled_by(600, index => {
    Range { offset: 6240 * index + 1000, size: 800, buffer: 1, at: 800 * index }
  })

  check_job("traces and their windows", Plan(traces(600, 0) + windows, server), (edit run) => {
    for index in 1..16 by 2 {
      run.schedule.cancel(index)
      run.expect_canceled(index)
    }

    for (start, end) in [(0, 45_480), (49_920, 95_400), (99_840, 3_744_000)] {
      run.expect_read(start, end)
    }

    run.hear_finished()
  })
}

fn main() {
  check_traces()
  check_four_bytes_left()

  // The touching ranges would need a million entries, so their read is replaced by pieces.
  for (stride, reads) in [(8, 1954), (4, 977)] {
    check_job("the odd ones, in {reads} reads", Plan(strided(stride), profile), (edit run) => {
      for index in 1..million by 2 {
        run.schedule.cancel(index)
        run.expect_canceled(index)
      }

      for _ in 0..reads { run.answer(run.ask()) }
      run.hear_finished()
      for at, byte in run.buffers[0] {
        if (byte == blank) != (at % 8 >= 4) { panic("place {at} is wrong") }
      }
    })
  }

  // Each cancel falls in the one long piece, just beyond the range that's sent next.
  for is_forward in [true, false] {
    check_job(
      "just ahead of each read",
      Plan(strided(4), profile, scratch_limit: 0),
      (edit run) => {
        for done in 0..million by 2 {
          (sent, canceled) = if is_forward {
            (done, done + 1)
          } else {
            (million - done - 1, million - done - 2)
          }

          run.schedule.cancel(canceled)
          run.expect_canceled(canceled)
          run.schedule.set_priority(sent, 1)
          run.expect_read(4 * sent, 4 * sent + 4)
          run.expect_finished(sent)
        }
      },
    )
  }

  check_job("all of one read", Plan(strided(4), profile), (edit run) => {
    for index in 0..million {
      run.schedule.cancel(index)
      run.expect_canceled(index)
    }
  })

  check_job("all of one read in flight", Plan(strided(4), profile), (edit run) => {
    read_index = run.ask()
    for index in reverse 0..million { run.schedule.cancel(index) }
    run.expect_silence()
    run.schedule.fail_read(read_index)
    for index in 0..million { run.expect_canceled(index) }
  })

  // Their destinations all overlap, and one more range still needs their read.
  shapes = [(million, 0, 1), (million, 1, 1), (million, 1, million - 1), (100_000, 1, 7919)]
  for (count, slide, step) in shapes {
    ranges = sliding(count, slide) + [Range { offset: 0, size: 4, buffer: 1 }]
    check_job("overlapping", Plan(ranges, profile), (edit run) => {
      for index in 0..count {
        run.expect_silence()
        run.schedule.cancel(index * step % count)
      }

      for index in 0..count { run.expect_canceled(index) }
      run.answer(run.ask())
      run.hear_finished()
    })
  }

  // One of the long range's million reads is always in flight.
  with_long = strided(4) + [Range { offset: 0, size: 4 * million, buffer: 1 }]
  tiny_reads = Plan(with_long, Profile { ..profile, max_read_size: 4 })
  check_job("one long range", tiny_reads, (edit run) => {
    var in_flight = run.ask()
    run.schedule.cancel(million)
    for _ in 1..million {
      run.answer(replace(edit in_flight, run.ask()))
      run.hear_finished()
    }

    run.answer(in_flight)
    run.expect_finished(million - 1)
    run.expect_canceled(million)
  })
}
