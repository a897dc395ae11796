// What's proved of the package as a whole, in terms of what a caller can see.
import ./readmerge { Limit, Plan, Read, Schedule, Store, Transfer }
import ./src/contents { File, is_fetched, only_destinations_changed }
import ./src/layout
import ./src/ranges { all_fit }
import ./src/scatter { store_has }
import ./src/schedule
import ./src/transfer { is_finished, times }

// The reads are in file order and don't overlap, and every byte that's wanted is in one of them.
pub proof fn reads_cover_every_range(plan: Plan) {
  claim every j in 0..plan.reads.size {
    every i in 0..j { plan.reads[i].end() <= plan.reads[j].offset }
  }

  claim every range in plan.ranges {
    every offset in range.offset..range.end() {
      any request in plan.reads { request.offset <= offset < request.end() }
    }
  }

  prove every range in plan.ranges {
    every offset in range.offset..range.end() {
      any request in plan.reads { request.offset <= offset < request.end() }
    }
  } by {
    layout.some_read_has(offset, range, plan.reads, plan.ranges)
  }
}

// `fetch` goes by offsets, and a Transfer counts reads. They agree on which ranges are finished
// when the reads before `next` have been received.
pub proof fn both_finish_the_same_ranges(plan: Plan, next: Size, is_received: [Bool]) {
  require next < plan.reads.size, is_received.size == plan.reads.size
  require every j, has_come in is_received { has_come == (j < next) }
  claim every range in plan.ranges {
    is_finished(range, plan.reads, is_received)
      == (range.size == 0 or range.end() <= plan.reads[next].offset)
  }

  reads_cover_every_range(plan)
  prove every range in plan.ranges {
    is_finished(range, plan.reads, is_received)
      == (range.size == 0 or range.end() <= plan.reads[next].offset)
  } by {
    if range.size > 0 {
      layout.some_read_has(range.end() - 1, range, plan.reads, plan.ranges)
    }
  }
}

// A generic function is proved for the stores and closures that it's given. These ones ask a port,
// so they may write anything, return any count, and fail at any time, as a caller's own may.
pub port Anything {
  fails_now() -> Bool
  byte() -> u8
  count() -> Int
  choice() -> Size
}

pub data AnyStore {}
pub data AnyFailure {}

pub AnyStore is Store {
  fn begin_read(edit self, _request: Read) fails AnyFailure { maybe_fail() }

  fn fill(edit self, _offset: Size, edit into: [u8]) -> Int fails AnyFailure {
    for edit byte in into { byte = Anything.byte() }
    maybe_fail()
    Anything.count()
  }
}

fn maybe_fail() fails AnyFailure {
  if Anything.fails_now() { fail AnyFailure {} }
}

pub fn fetch_from_any_store(plan: Plan, edit buffers: [List<u8>]) {
  var store = AnyStore {}
  store.fetch(plan, edit buffers, (_, _) => maybe_fail())
}

pub fn receive_from_any_store(plan: Plan, arrivals: [Size], edit buffers: [List<u8>]) {
  var store = AnyStore {}, run = Transfer(plan, buffers)
  for read_index in arrivals {
    run.receive(read_index, edit buffers, (offset, edit into) => store.fill(offset, edit into))
    while run.next_finished() is not none {}
  }
}

// A caller who keeps asking, answers or fails each read in any order, changes any priorities and
// cancels any ranges. Returns the ranges that it heard of.
pub fn follow_any_schedule(
  plan: Plan,
  window: Limit,
  attempts: Limit,
  edit buffers: [List<u8>],
) -> List<Size> {
  // The schedule ends, with every range reported once.
  claim terminates
  claim succeeds == all_fit(plan.ranges, old buffers)
  claim if succeeds {
    every index in 0..plan.ranges.size { times(index, result) == 1 }
  }

  // A range has its bytes when it's reported as finished, and nothing else changes.
  claim before on_finished(index, now) {
    index < plan.ranges.size and every file: File {
      if store_has(file) { is_fetched(plan.ranges[index], now, file) }
    }
  }

  claim only_destinations_changed(buffers, old buffers, plan.ranges)

  var store = AnyStore {}, run = Schedule(plan, buffers, window, attempts)
  var in_flight = List<Size>(), heard = List<Size>(), cancels_left = Anything.choice()
  loop {
    decreases (cancels_left, run.steps_left(), run.reports_left())
    invariant all_fit(plan.ranges, buffers)
    invariant run.is_prompt() and run.runs(plan) and run.awaits(in_flight) and run.heard() == heard
    invariant every file: File {
      if store_has(file) { run.has_delivered(buffers, file) }
    }

    // Each send, answer and failure uses up one of the steps that are left.
    spec left = run.steps_left()
    if cancels_left > 0 and plan.ranges.size > 0 and Anything.choice() == 0 {
      run.cancel(Anything.choice() % plan.ranges.size)
      cancels_left -= 1
      continue
    }

    if run.next_report() is some(report) {
      match report {
        :finished(index) => {
          prove every file: File {
            if store_has(file) { is_fetched(plan.ranges[index], buffers, file) }
          } by {
            schedule.finished_is_fetched(run, index, buffers, file)
          }

          on_finished(index, buffers)
          heard.push(index)
        }
        :lost(index) | :canceled(index) => heard.push(index)
      }

      continue
    }

    if run.is_over() { return heard }
    run.set_priority(Anything.choice() % plan.ranges.size, Anything.count())
    prove run.steps_left() == left
    if (in_flight.is_empty() or Anything.choice() == 0) and run.next_read() is some(sent) {
      in_flight.push(sent)
      prove run.steps_left() < left
      continue
    }

    // The caller is never left with nothing to do.
    prove in_flight.size > 0
    read_index = in_flight.remove(Anything.choice() % in_flight.size)
    prove run.is_in_flight(read_index)
    if Anything.fails_now() {
      run.fail_read(read_index)
      prove run.steps_left() < left
    } else {
      run.receive(
        read_index,
        edit buffers,
        (offset, edit into) => store.fill(offset, edit into),
      ) catch _ {}
      prove run.steps_left() < left
    }
  }
}

fn on_finished(_index: Size, _buffers: [List<u8>]) {}
