// Cancels up to a million ranges, in shapes that would take hours if each had to visit the others
// in its read or its destination. It checks every report and every byte, and prints the times.
import readmerge { Plan, Profile, Range }
import ../bench/survey_jobs { file_server }
import ../tests/fake_file { blank }
import ./support/scheduled { check_job }
import ./support/shapes { million, strided, traces }

// Ranges of a million bytes, each `slide` further into the file and the buffer than the last.
fn sliding(count: Size, slide: Size) -> List<Range> {
  List.filled_by(count, index => Range { offset: slide * index, size: million, at: slide * index })
}

const short_lists = Profile { ..file_server, max_segments: 16 }

fn check_four_bytes_left() {
  ranges = sliding(100_000, 1) + [Range { offset: 0, size: 4, buffer: 1 }]
  check_job("four bytes left", Plan(ranges, short_lists, scratch_limit: 4096), (edit run) => {
    for index in 0..100_000 { run.schedule.cancel(index) }
    for index in 0..100_000 { run.expect_canceled(index) }
    run.expect_read(0, 4)
    run.expect_finished(100_000)
  })
}

// Cancels some of a job's ranges, and expects this many reads at this cost.
fn check_cost(plan: Plan, canceled: [Int], reads: Int, cost: Int) {
  check_job("traces in {reads} reads", plan, (edit run) => {
    for index in canceled {
      run.schedule.cancel(index)
      run.expect_canceled(index)
    }

    var spent = 0
    for _ in 0..reads {
      read_index = run.ask()
      spent += short_lists.request_cost + run.schedule.request(read_index).size
      run.answer(read_index)
    }

    if spent != cost { panic("{reads} reads cost {spent}") }
    run.hear()
  })
}

fn check_traces() {
  check_cost(
    Plan(traces(4000, 3600), short_lists),
    List.filled_by(80, k => 1 + 50 * k),
    12,
    48_922_560,
  )
  check_cost(Plan(traces(4000, 3600), short_lists, scratch_limit: 0), [0], 6, 36_953_760)

  windows = List.filled_by(600, index => {
    Range { offset: 6240 * index + 1000, size: 800, buffer: 1, at: 800 * index }
  })

  check_job("traces and their windows", Plan(traces(600, 0) + windows, short_lists), (edit run) => {
    for index in 1..16 by 2 {
      run.schedule.cancel(index)
      run.expect_canceled(index)
    }

    for (start, end) in [(0, 45_480), (49_920, 95_400), (99_840, 3_744_000)] {
      run.expect_read(start, end)
    }

    run.hear()
  })
}

fn main() {
  check_traces()
  check_four_bytes_left()

  // The touching ranges would need a million entries, so their read is replaced by pieces.
  for (stride, reads) in [(8, 1954), (4, 977)] {
    check_job(
      "the odd ones, in {reads} reads",
      Plan(strided(million, stride), file_server),
      (edit run) => {
        for index in 1..million by 2 {
          run.schedule.cancel(index)
          run.expect_canceled(index)
        }

        for _ in 0..reads { run.answer(run.ask()) }
        run.hear()
        for at, byte in run.buffers[0] {
          if (byte == blank) != (at % 8 >= 4) { panic("place {at} is wrong") }
        }
      },
    )
  }

  // Each cancel falls in the one long piece, just beyond the range that's sent next.
  for is_forward in [true, false] {
    check_job(
      "just ahead of each read",
      Plan(strided(million, 4), file_server, scratch_limit: 0),
      (edit run) => {
        for done in 0..million by 2 {
          (sent, canceled) = if is_forward {
            (done, done + 1)
          } else {
            (million - done - 1, million - done - 2)
          }

          run.schedule.cancel(canceled)
          run.expect_canceled(canceled)
          run.schedule.set_priority(sent, 1)
          run.expect_read(4 * sent, 4 * sent + 4)
          run.expect_finished(sent)
        }
      },
    )
  }

  check_job("all of one read", Plan(strided(million, 4), file_server), (edit run) => {
    for index in 0..million {
      run.schedule.cancel(index)
      run.expect_canceled(index)
    }
  })

  check_job("all of one read in flight", Plan(strided(million, 4), file_server), (edit run) => {
    read_index = run.ask()
    for index in reverse 0..million { run.schedule.cancel(index) }
    run.expect_silence()
    run.schedule.fail_read(read_index)
    for index in 0..million { run.expect_canceled(index) }
  })

  // Their destinations all overlap, and one more range still needs their read.
  shapes = [(million, 0, 1), (million, 1, 1), (million, 1, million - 1), (100_000, 1, 7919)]
  for (count, slide, step) in shapes {
    ranges = sliding(count, slide) + [Range { offset: 0, size: 4, buffer: 1 }]
    check_job("overlapping", Plan(ranges, file_server), (edit run) => {
      for index in 0..count {
        run.expect_silence()
        run.schedule.cancel(index * step % count)
      }

      for index in 0..count { run.expect_canceled(index) }
      run.answer(run.ask())
      run.hear()
    })
  }

  // One of the long range's million reads is always in flight.
  with_long = strided(million, 4) + [Range { offset: 0, size: 4 * million, buffer: 1 }]
  tiny_reads = Plan(with_long, Profile { ..file_server, max_read_size: 4 })
  check_job("one long range", tiny_reads, (edit run) => {
    var in_flight = run.ask()
    run.schedule.cancel(million)
    for _ in 1..million {
      run.answer(replace(edit in_flight, run.ask()))
      run.hear()
    }

    run.answer(in_flight)
    run.expect_finished(million - 1)
    run.expect_canceled(million)
  })
}
