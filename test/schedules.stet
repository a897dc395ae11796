// Runs schedules of up to a million ranges, in shapes that would take hours if a change of priority
// or a failure had to visit all of a read's ranges, or all of a range's reads. It prints the times.
import readmerge { Plan, Profile, Range }
import ../bench/survey_jobs { file_server }
import ./support/scheduled { Run, check_job }
import ./support/shapes { million, strided }

const bad_byte = 2_000_001

// The next read has to be this one. It's answered at once, and its reports are heard.
fn step(edit run: Run, offset: Int, size: Int) {
  run.expect_read(offset, offset + size)
  run.hear()
}

fn main() {
  check_job("far apart, last first", Plan(strided(200_000, 3_000_000), file_server), (edit run) => {
    for index in reverse 0..200_000 {
      run.schedule.set_priority(index, 1)
      step(edit run, 3_000_000 * index, 4)
    }
  })

  check_job(
    "one read, cut",
    Plan(strided(million, 4), file_server),
    bad_byte,
    lost: [500_000],
    (edit run) => {
      for index in 0..million { run.schedule.set_priority(index, index) }
      for index in reverse 0..million { run.schedule.set_priority(index, 0) }
      step(edit run, 0, 4 * million)
      for index in 0..million { step(edit run, 4 * index, 4) }
    },
  )

  // The long range needs a million of the plan's reads, or a million parts.
  with_long = strided(million, 4) + [Range { offset: 0, size: 4 * million, buffer: 1 }]
  for max_read_size in [4, 4 * million] {
    plan = Plan(copy with_long, Profile { ..file_server, max_read_size })
    check_job("under one long range", plan, bad_byte, lost: [500_000, million], (edit run) => {
      if plan.reads.size == 1 { step(edit run, 0, 4 * million) }
      for index in 0..million {
        run.schedule.set_priority(million, index % 3 - 1)
        step(edit run, 4 * index, 4)
      }
    })
  }

  overlapping = Plan(strided(million, 50, size: 200), file_server)
  check_job(
    "overlapping",
    overlapping,
    bad_byte,
    lost: [39_997, 39_998, 39_999, 40_000],
    (edit run) => {
      for index in 0..million {
        run.schedule.set_priority(index * 7919 % million, 0 - index % 2)
      }

      for index in 0..million { run.schedule.set_priority(index, 0) }
      while not run.schedule.is_over() {
        run.answer(run.ask())
        run.hear()
      }
    },
  )

  // They all begin in the read that fails, and each ends at its own place in the next.
  fanned = List.filled_by(million, index => Range { offset: bad_byte, size: (4 << 20) + index })
  everything = List.filled_by(million, index => Int(index))
  check_job(
    "fanned out, and lost",
    Plan(fanned, file_server),
    bad_byte,
    lost: everything,
    (edit run) => { step(edit run, bad_byte, 4 << 20) },
  )

  repeated = Plan(List.filled(million, Range { offset: bad_byte, size: 12 << 20 }), file_server)
  check_job("repeated, and lost", repeated, bad_byte, lost: everything, (edit run) => {
    step(edit run, bad_byte, 4 << 20)
  })
}
