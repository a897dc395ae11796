// Loads 100,000 traces as overlapping windows in one buffer, with a second copy in another. That
// would take minutes if each window's destination were filled by itself.
import readmerge { Plan, Profile, Range, Read, Schedule, Store, Transfer }
import ../bench/survey_jobs { file_server }

const trace_size = 6240
const file_size = 100_000 * trace_size
const period = 251

// The file repeats, so that the store takes little time. The buffers start as zeros, and it has
// none.
data RepeatingStore { bytes: List<u8> }

fn RepeatingStore.bytes_at(self, offset: Size, size: Size) -> [u8] {
  @bytes[offset % period..][..size]
}

RepeatingStore is Store {
  fn begin_read(edit self, _request: Read) fails nothing {}

  fn fill(edit self, offset: Size, edit into: [u8]) -> Int fails nothing {
    into.copy_from(@bytes_at(offset, into.size))
    into.size
  }
}

data Run { store: RepeatingStore, buffers: List<List<u8>>, reports: List<Int> }

fn check_job<E>(title: Str, plan: Plan, work: fn(edit Run) fails E) {
  var run = Run {
    store: RepeatingStore {
      bytes: List.filled_by(file_server.max_read_size + period, offset => u8(1 + offset % period)),
    },
    buffers: List.filled_by(2, _ => List.filled(file_size, u8(0))),
    reports: List.filled(plan.ranges.size, 0),
  }

  start = Clock.monotonic()
  work(edit run)
  time = Clock.monotonic() - start
  Console.print("{title}: {time.ms()} ms")
  if time > 30s { panic("{title} stalled") }
  if run.reports.any(count => count != 1) { panic("a range wasn't reported exactly once") }
  for bytes in run.buffers {
    for at in 0..file_size by trace_size {
      if bytes[at..at + trace_size] != run.store.bytes_at(at, trace_size) { panic("{at} is wrong") }
    }
  }
}

fn main() {
  windows = List.filled_by(98_001, index => {
    Range { offset: trace_size * index, size: 2000 * trace_size, at: trace_size * index }
  })

  plan = Plan(windows + [Range { offset: 0, size: file_size, buffer: 1 }], file_server)
  if (plan.reads.size, plan.cost) != (149, 922_000_000) { panic("the plan costs {plan.cost}") }

  check_job("a fetch", plan, (edit run) => {
    run.store.fetch(plan, edit run.buffers, (index, _) => { run.reports[index] += 1 })
  })

  check_job("a transfer", plan, (edit run) => {
    var transfer = Transfer(plan, run.buffers)
    for index in reverse 0..plan.reads.size {
      transfer.receive(
        index,
        edit run.buffers,
        (offset, edit into) => run.store.fill(offset, edit into),
      )
    }

    while transfer.next_finished() is some(index) { run.reports[index] += 1 }
  })

  // A read that leaves out a canceled range works out its copies afresh.
  for step in [plan.ranges.size, 100] {
    check_job("a schedule", plan, (edit run) => {
      var schedule = Schedule(plan, run.buffers, window: 1, attempts: 1)
      for index in step..windows.size - 1 by step { schedule.cancel(index) }
      while schedule.next_read() is some(index) {
        schedule.receive(
          index,
          edit run.buffers,
          (offset, edit into) => run.store.fill(offset, edit into),
        )
      }

      while schedule.next_report() is some(:finished(index) | :canceled(index)) {
        run.reports[index] += 1
      }
    })
  }
}
