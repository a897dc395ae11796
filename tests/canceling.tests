// Cases of canceling ranges, and of the pieces that replace a read that no longer fits.
import readmerge { Plan, Profile, Range, Report, SimulatedStore, Store }
import ./cases { BadSector, Caller, Row, failure_of, far_apart, plan_of, short_reads, usual }
import ./fake_file { blank, blank_buffers, contents, file_bytes, from_file }

// Ranges of these sizes that touch, from the start of both the file and the first buffer.
fn touching(sizes: [Int]) -> List<Row> {
  var rows = List<Row>(), offset = 0
  for size in sizes {
    rows.push((offset, size, 0, offset))
    offset += size
  }

  rows
}

test "a range is canceled once, and not if it's already settled" {
  plan = plan_of(far_apart[..3] + [(5, 0, 0, 0)])
  var caller = Caller(plan, window: 2)
  for index in [3, 1, 1] { caller.schedule.cancel(index) }
  expect caller.hear() == [:finished(3), :canceled(1)]
  expect caller.ask_all() == "0..4 2000..2004"
  caller.answer("0..4")
  caller.answer("2000..2004")
  caller.schedule.cancel(0)
  expect caller.hear() == [:finished(0), :finished(2)] and caller.schedule.is_over()
  expect caller.buffers[0][4..8].all(byte => byte == blank)
}

const around_another: List<Row> = [(0, 4, 0, 0), (14, 40, 1, 0), (64, 4, 0, 4), (1000, 4, 0, 8)]

test "a canceled range has no priority, needs no room, and leaves the plan as it was" {
  plan = plan_of(around_another)
  var caller = Caller(plan, window: 1)
  for index, priority in [0, 9, 0, 1] { caller.schedule.set_priority(index, priority) }
  caller.schedule.cancel(1)
  expect caller.hear() == [:canceled(1)]
  caller.buffers[1].clear()
  caller.schedule.set_priority(1, 20)
  expect caller.entries(0) == "0..4 (4..64) 64..68"

  expect caller.ask() == "1000..1004"
  caller.answer("1000..1004")
  expect caller.hear() == [:finished(3)]
  expect caller.ask() == "0..68" and caller.entries(0) == "0..4 (4..64) 64..68"
  caller.answer("0..68")
  expect caller.hear() == [:finished(0), :finished(2)]

  var store = SimulatedStore(usual, 2000, contents), buffers = blank_buffers([12, 40])
  var delivered = List<Size>()
  store.fetch(plan, edit buffers, (index, bytes) => {
    expect bytes == file_bytes(plan.ranges[index])
    delivered.push(index)
  })

  expect delivered == [0, 1, 2, 3]
}

test "a canceled range waits for its read in flight, which isn't sent again" {
  plan = plan_of(far_apart[..2])
  var caller = Caller(plan, window: 1, attempts: each(1, 2))
  expect caller.ask() == "0..4"
  caller.schedule.cancel(0)
  expect caller.hear().is_empty() and caller.ask() is none
  if each(false, true) { caller.answer("0..4") } else { caller.time_out("0..4") }
  expect caller.hear() == [:canceled(0)] and caller.answer_all() == "1000..1004"
}

test "an answer reports a canceled range after those that it finishes" {
  plan = plan_of(around_another[..3])
  var caller = Caller(plan, window: 1, attempts: 2)
  expect caller.ask() == "0..68"
  caller.schedule.cancel(1)
  expect caller.schedule.scatter_list(0) == plan.scatter_list(0)
  caller.answer("0..68")
  expect caller.hear() == [:finished(0), :finished(2), :canceled(1)]
}

test "retries and parts leave a canceled range's destination alone" {
  plan = plan_of(around_another[..3])
  var caller = Caller(plan, window: 1, attempts: 2)
  expect caller.ask() == "0..68"
  caller.schedule.cancel(1)
  caller.time_out("0..68")
  expect caller.hear() == [:canceled(1)]
  caller.buffers[1].fill(99)

  expect caller.ask() == "0..68"
  expect caller.schedule.receive(0, edit caller.buffers, (offset, edit into) => {
    if offset == 64 { fail BadSector {} }
    from_file(offset, edit into)
  }) fails BadSector {}

  expect caller.answer_all() == "0..4 64..68" and caller.hear() == [:finished(0), :finished(2)]
  expect caller.buffers[1].all(byte => byte == 99)
}

test "a doomed range can still be canceled" {
  plan = plan_of([(0, 45, 0, 0), (45, 5, 1, 0)], short_reads)
  var caller = Caller(plan, window: 2)
  expect caller.ask_all() == "0..10 10..20"
  caller.time_out("0..10")
  caller.schedule.cancel(0)
  expect caller.hear().is_empty()
  caller.answer("10..20")
  expect caller.hear() == [:canceled(0)]
  expect caller.ask() == "40..50" and caller.entries(4) == "(40..45) 45..50"
  caller.answer("40..50")
  expect caller.hear() == [:finished(1)] and caller.schedule.is_over()
}

test "a read with canceled bytes is only replaced if no scatter list is within the limits" {
  (max_segments, scratch_limit, entries, sent) = each(
    (3, 10, "0..4 (4..14) 14..18", "0..18"),
    (4, 9, "0..4 (4..13) (13..14) 14..18", "0..18"),
    (2, 10, "", "0..4 14..18"),
    (3, 9, "", "0..4 14..18"),
    (99, 0, "", "0..4 14..18"),
  )
  plan = plan_of(touching([4, 10, 4]), Profile { ..usual, max_segments }, scratch_limit)
  var caller = Caller(plan, window: 1)
  caller.schedule.cancel(1)
  expect caller.hear() == [:canceled(1)] and caller.entries(0) == entries
  expect caller.answer_all() == sent and caller.hear() == [:finished(0), :finished(2)]
  expect caller.buffers[0][4..14].all(byte => byte == blank)
}

test "a read isn't replaced for a canceled range that hasn't been reported" {
  ranges = [Range { offset: 0, size: 15 }, Range { offset: 15, size: 5, buffer: 1 }]
  plan = Plan(ranges, short_reads, scratch_limit: 0)
  var caller = Caller(plan, window: 2)
  expect caller.ask() == "0..10"
  caller.schedule.cancel(0)
  expect caller.ask() == "10..20"
  caller.answer("0..10")
  expect caller.hear().is_empty()
  caller.answer("10..20")
  expect caller.hear() == [:finished(1), :canceled(0)]
}

test "shared bytes that would have landed in a canceled range land in another" {
  plan = plan_of([(0, 10, 0, 0), (6, 8, 1, 0), (6, 8, 2, 0)])
  var caller = Caller(plan, window: 1)
  caller.schedule.cancel(0)
  expect caller.hear() == [:canceled(0)] and caller.entries(0) == "(0..6) 6..14"
  caller.buffers[0].clear()
  expect caller.answer_all() == "0..14" and caller.hear() == [:finished(1), :finished(2)]
}

test "a canceled range isn't reported while another still needs its destination" {
  plan = plan_of([(0, 8, 0, 0), (4, 8, 0, 4), (20, 4, 1, 0)])
  var caller = Caller(plan, window: 1)
  caller.schedule.cancel(0)
  expect caller.hear().is_empty()
  if each(false, true) {
    caller.schedule.cancel(1)
    expect caller.hear() == [:canceled(0), :canceled(1)]
  } else {
    expect caller.answer_all() == "0..24"
    expect caller.hear() == [:finished(1), :finished(2), :canceled(0)]
  }
}

test "a canceled range is reported after one that the same answer finishes in its destination" {
  plan = plan_of([(0, 4, 0, 0), (0, 4, 0, 0)])
  var caller = Caller(plan, window: 1)
  caller.schedule.cancel(0)
  expect caller.answer_all() == "0..4" and caller.hear() == [:finished(1), :canceled(0)]
}

test "a canceled range waits for one that shares its destination, even after its own last read" {
  plan = plan_of([(0, 10, 0, 0), (5, 15, 0, 5)], short_reads)
  var caller = Caller(plan, window: 1)
  caller.schedule.cancel(0)
  expect caller.ask() == "0..10"
  caller.answer("0..10")
  expect caller.hear().is_empty()

  match each(0..3) {
    0 => expect caller.answer_all() == "10..20" and caller.hear() == [:finished(1), :canceled(0)]
    1 => {
      expect caller.ask() == "10..20"
      caller.time_out("10..20")
      expect caller.hear() == [:lost(1), :canceled(0)]
    }
    else => {
      caller.schedule.cancel(1)
      expect caller.hear() == [:canceled(0), :canceled(1)]
    }
  }

  expect caller.schedule.is_over()
}

test "a piece isn't cut at the ends of canceled ranges, until its attempts run out" {
  plan = plan_of([(0, 40, 0, 0), (10, 4, 1, 0), (38, 4, 2, 0)], scratch_limit: 0)
  var caller = Caller(plan, window: 1)
  for index in [1, 2] { caller.schedule.cancel(index) }
  expect caller.ask_all() == "0..40"
  if each(false, true) {
    caller.answer("0..40")
  } else {
    caller.time_out("0..40")
    expect caller.answer_all() == "0..10 10..14 14..38 38..40"
  }

  expect caller.hear() == [:canceled(1), :canceled(2), :finished(0)] and caller.schedule.is_over()
}

test "a piece that no longer fits is replaced by pieces in turn" {
  plan = plan_of(touching([10; 6]), scratch_limit: 0)
  var caller = Caller(plan, window: 1, room: 60)
  caller.schedule.cancel(1)
  expect caller.hear() == [:canceled(1)] and caller.ask() == "0..10"
  caller.schedule.cancel(3)
  expect caller.hear() == [:canceled(3)]
  caller.answer("0..10")
  expect caller.answer_all() == "20..30 40..60"
  expect caller.hear() == [:finished(0), :finished(2), :finished(4), :finished(5)]
}

test "each piece is as long as the limits allow, and crosses nothing as dear as a request" {
  rows = touching([10, 99, 10, 10, 10, 10, 10, 100, 10])
  plan = plan_of(rows, Profile { ..usual, max_segments: 5 })
  var caller = Caller(plan, window: 3, room: 269)
  for index in [1, 3, 5, 7] { caller.schedule.cancel(index) }
  caller.schedule.set_priority(8, 1)
  expect caller.hear() == [:canceled(1), :canceled(3), :canceled(5), :canceled(7)]
  expect caller.ask_all() == "259..269 0..139 149..159"
  expect caller.entries(caller.sent["0..139"]) == "0..10 (10..109) 109..119 (119..129) 129..139"

  for name in ["259..269", "0..139", "149..159"] { caller.answer(name) }
  expect caller.hear() == [:finished(8), :finished(0), :finished(2), :finished(4), :finished(6)]
  for index in [1, 3, 5, 7] {
    Range { at, size, .. } = plan.ranges[index]
    expect caller.buffers[0][at..at + size].all(byte => byte == blank)
  }
}

test "a piece stays whole if it fits by filling a canceled range that hasn't been reported" {
  plan = plan_of(touching([10; 6]) + [(30, 2, 0, 30)], scratch_limit: 0)
  var caller = Caller(plan, window: 1, room: 60)
  caller.schedule.cancel(1)
  expect caller.hear() == [:canceled(1)] and caller.ask() == "0..10"
  caller.schedule.cancel(3)
  expect caller.hear().is_empty()
  caller.answer("0..10")
  expect caller.hear() == [:finished(0)]
  expect caller.ask() == "20..60" and caller.entries(caller.sent["20..60"]) == "20..60"
  caller.answer("20..60")
  expect caller.hear() == [:finished(2), :finished(6), :finished(4), :finished(5), :canceled(3)]
}

test "asking or canceling can drop a doomed range's last read" {
  plan = plan_of([(0, 12, 0, 0), (12, 4, 1, 0), (16, 4, 2, 0)], short_reads, scratch_limit: 0)
  var caller = Caller(plan, window: 1)
  expect caller.ask() == "0..10"
  caller.time_out("0..10")
  expect caller.hear().is_empty()
  caller.schedule.cancel(1)
  expect caller.hear() == [:canceled(1)]
  if each(false, true) {
    expect caller.ask() == "16..20" and caller.hear() == [:lost(0)]
  } else {
    caller.schedule.cancel(2)
    expect caller.hear() == [:lost(0), :canceled(2)] and caller.schedule.is_over()
  }
}

test "each piece has all its attempts, though its read had used one" {
  plan = plan_of(touching([10; 3]), scratch_limit: 0)
  var caller = Caller(plan, window: 1, attempts: 2)
  expect caller.ask() == "0..30"
  caller.time_out("0..30")
  caller.schedule.cancel(1)
  expect caller.hear() == [:canceled(1)]

  var heard = List<List<Report>>()
  for name in ["0..10", "20..30", "0..10", "20..30"] {
    expect caller.ask_all() == name
    caller.time_out(name)
    heard.push(caller.hear())
  }

  expect heard == [[], [], [:lost(0)], [:lost(2)]] and caller.schedule.is_over()
}

test "if bytes are free, a piece crosses any canceled range, unless requests are free too" {
  (request_cost, sent) = each((100, "0..1020 1030..1040"), (0, "0..10 1010..1020 1030..1040"))
  profile = Profile { ..usual, request_cost, byte_cost: 0, max_segments: 3 }
  plan = plan_of(touching([10, 1000, 10, 10, 10]), profile)
  var caller = Caller(plan, window: 1, room: 1040)
  for index in [1, 3] { caller.schedule.cancel(index) }
  expect caller.answer_all() == sent
  if request_cost > 0 {
    expect caller.entries(caller.sent["0..1020"]) == "0..10 (10..1010) 1010..1020"
  }
}

test "an answer needs room for all of a canceled range that hasn't been reported" {
  plan = plan_of([(0, 20, 0, 0), (15, 10, 0, 15)], short_reads)
  var caller = Caller(plan, window: 1)
  expect caller.ask() == "0..10"
  for index in [0, 1] { caller.schedule.cancel(index) }
  expect caller.hear() == [:canceled(1)]
  caller.buffers[0].truncate(15)
  expect failure_of(() => caller.answer("0..10"))
    == "the destination of range 0 isn't inside the buffers"

  caller.time_out("0..10")
  expect caller.hear() == [:canceled(0)] and caller.schedule.is_over()
  expect failure_of(() => caller.time_out("0..10")) == "read 0 isn't in flight"
}

test "canceling can make a schedule cost more than separate fetches" {
  profile = Profile { ..short_reads, max_segments: 1 }
  plan = plan_of([(0, 6, 0, 0), (6, 7, 0, 6), (9, 6, 1, 0)], profile)
  expect plan.cost == 315 and plan.separate_cost == 319

  var caller = Caller(plan, window: 1)
  caller.schedule.cancel(1)
  expect caller.answer_all() == "0..6 9..10 10..13 13..15"
  sizes = caller.sent.values().map(index => caller.schedule.request(index).size)
  expect profile.cost(sizes.size, sizes.sum()) == 412
}
