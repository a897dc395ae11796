// What's proved of the package as a whole, in terms of what a caller can see.
import ./readmerge { Plan, Read, Schedule, Store, Transfer }
import ./src/layout
import ./src/transfer { is_finished }

// The reads are in file order and don't overlap, and every byte that's wanted is in one of them.
pub proof fn reads_cover_every_range(plan: Plan) {
  claim every j in 0..plan.reads.size {
    every i in 0..j { plan.reads[i].end() <= plan.reads[j].offset }
  }

  claim every range in plan.ranges {
    every offset in range.offset..range.end() {
      any request in plan.reads { request.offset <= offset < request.end() }
    }
  }

  prove every range in plan.ranges {
    every offset in range.offset..range.end() {
      any request in plan.reads { request.offset <= offset < request.end() }
    }
  } by {
    layout.some_read_has(offset, range, plan.reads, plan.ranges)
  }
}

// `fetch` goes by offsets, and a Transfer counts reads. They agree on which ranges are finished
// when the reads before `next` have been received.
pub proof fn both_finish_the_same_ranges(plan: Plan, next: Size, is_received: [Bool]) {
  require next < plan.reads.size, is_received.size == plan.reads.size
  require every j, has_come in is_received { has_come == (j < next) }
  claim every range in plan.ranges {
    is_finished(range, plan.reads, is_received)
      == (range.size == 0 or range.end() <= plan.reads[next].offset)
  }

  reads_cover_every_range(plan)
  prove every range in plan.ranges {
    is_finished(range, plan.reads, is_received)
      == (range.size == 0 or range.end() <= plan.reads[next].offset)
  } by {
    if range.size > 0 {
      layout.some_read_has(range.end() - 1, range, plan.reads, plan.ranges)
    }
  }
}

// A generic function is proved for the stores and closures that it's given. These ones ask a port,
// so they may write anything, return any count, and fail at any time, as a caller's own may.
pub port Anything {
  fails_now() -> Bool
  byte() -> u8
  count() -> Int
}

pub data AnyStore {}
pub data AnyFailure {}

pub AnyStore is Store {
  fn begin_read(edit self, _request: Read) fails AnyFailure { maybe_fail() }

  fn fill(edit self, _offset: Size, edit into: [u8]) -> Int fails AnyFailure {
    for edit byte in into { byte = Anything.byte() }
    maybe_fail()
    Anything.count()
  }
}

fn maybe_fail() fails AnyFailure {
  if Anything.fails_now() { fail AnyFailure {} }
}

pub fn fetch_from_any_store(plan: Plan, edit buffers: [List<u8>]) {
  var store = AnyStore {}
  store.fetch(plan, edit buffers, (_, _) => maybe_fail())
}

pub fn receive_from_any_store(plan: Plan, arrivals: [Size], edit buffers: [List<u8>]) {
  var store = AnyStore {}, run = Transfer(plan, buffers)
  for read_index in arrivals {
    run.receive(read_index, edit buffers, (offset, edit into) => store.fill(offset, edit into))
    while run.next_finished() is not none {}
  }
}

pub fn answer_from_any_store(edit run: Schedule, read_index: Size, edit buffers: [List<u8>]) {
  var store = AnyStore {}
  run.receive(read_index, edit buffers, (offset, edit into) => store.fill(offset, edit into))
}
