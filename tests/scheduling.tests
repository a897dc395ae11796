// Cases of sending, failing and reporting under a schedule.
import readmerge { Report, Schedule, Segment, SimulatedStore, Store }
import ./cases { BadSector, Caller, Row, far_apart, plan_of, short_reads, usual }
import ./fake_file { blank_buffers, contents, from_file }

test "no more reads are in flight than the window, and only those can be answered" {
  plan = plan_of(far_apart + [(5, 0, 0, 0)])
  var caller = Caller(plan, window: 2)
  expect caller.hear() == [:finished(4)]
  expect caller.ask_all() == "0..4 1000..1004"
  expect caller.schedule.receive(2, edit caller.buffers, from_file) fails :not_in_flight(2)
  expect caller.schedule.receive(99, edit caller.buffers, from_file) fails :not_in_flight(99)
  expect caller.buffers == blank_buffers([50, 50, 50])

  caller.answer("1000..1004")
  expect caller.hear() == [:finished(1)]
  expect caller.answer("1000..1004") fails :not_in_flight(1)
  expect caller.time_out("1000..1004") fails :not_in_flight(1)
  expect caller.ask_all() == "2000..2004"
  expect not caller.schedule.is_over()
}

test "a read has the highest priority of its ranges, as they stand when it's asked for" {
  plan = plan_of(far_apart + [(1010, 4, 0, 16)])
  var caller = Caller(plan, window: 4)
  for index, priority in [-1, -5, 3, 0, 7] { caller.schedule.set_priority(index, priority) }
  expect caller.ask() == "1000..1014"
  expect caller.schedule.scatter_list(1) == plan.scatter_list(1)

  caller.schedule.set_priority(2, -2)
  expect caller.ask_all() == "3000..3004 0..4 2000..2004"
}

test "missing room refuses the start" {
  expect Schedule(plan_of(far_apart), blank_buffers([15]), window: 1, attempts: 1) fails :no_room(3)
}

test "an answer that finds no room leaves its read in flight" {
  plan = plan_of([(0, 4, 0, 0), (1000, 4, 1, 0)])
  var caller = Caller(plan, window: 2)
  expect caller.ask_all() == "0..4 1000..1004"
  buffer = replace(edit caller.buffers[1], [])
  expect caller.answer("1000..1004") fails :no_room(1)
  expect caller.hear().is_empty() and caller.ask() is none

  caller.buffers[1] = buffer
  caller.answer("1000..1004")
  expect caller.hear() == [:finished(1)]
}

test "a read that failed waits behind others of its priority, until it has no attempts left" {
  (priority, expected, first, second) = each(
    (0, "0..4 1000..1004 2000..2004 0..4 1000..1004", 2, 0),
    (1, "0..4 0..4 1000..1004 2000..2004 1000..1004", 0, 2),
  )
  plan = plan_of(far_apart[..3])
  var caller = Caller(plan, window: 1, attempts: 2), sent = List<Text>()
  caller.schedule.set_priority(0, priority)
  while caller.ask() is some(name) {
    is_late = name == "1000..1004" or (name == "0..4" and not sent.has(name))
    if is_late { caller.time_out(name) } else { caller.answer(name) }
    sent.push(name)
  }

  expect sent.join(" ") == expected
  expect caller.hear() == [:finished(first), :finished(second), :lost(1)]
  expect caller.schedule.is_over()
}

test "a late answer or failure counts once its read has been sent again" {
  plan = plan_of(far_apart[..1])
  var caller = Caller(plan, window: 1, attempts: 2)
  expect caller.ask() == "0..4"
  caller.time_out("0..4")
  expect caller.answer("0..4") fails :not_in_flight(0)

  expect caller.ask() == "0..4"
  is_answered = each(false, true)
  if is_answered { caller.answer("0..4") } else { caller.time_out("0..4") }
  expect caller.hear() == [if is_answered { Report.finished(0) } else { Report.lost(0) }]
}

test "a doomed range has no priority, its own reads are dropped, and it's lost after its last" {
  plan = plan_of([(0, 45, 0, 0), (45, 5, 1, 0), (1000, 4, 1, 5)], short_reads)
  var caller = Caller(plan, window: 2)
  for index, priority in [9, 0, 1] { caller.schedule.set_priority(index, priority) }
  expect caller.ask_all() == "0..10 10..20"
  caller.time_out("0..10")
  if each(false, true) { caller.schedule.set_priority(0, 99) }
  expect caller.hear().is_empty() and caller.ask_all() == "1000..1004"
  caller.answer("1000..1004")
  expect caller.hear() == [:finished(2)] and caller.ask_all() == "40..50"
  caller.answer("40..50")
  expect caller.hear() == [:finished(1)] and caller.ask() is none and not caller.schedule.is_over()
  caller.answer("10..20")
  expect caller.hear() == [:lost(0)] and caller.schedule.is_over()
}

const around_a_gap: List<Row> = [(0, 4, 0, 0), (14, 4, 0, 4), (18, 4, 0, 8)]

test "a bad sector in a gap loses no range" {
  plan = plan_of(around_a_gap)
  var caller = Caller(plan, window: 1, attempts: 2), sent = List<Text>(), failures = 0
  while caller.ask() is some(name) {
    sent.push(name)
    caller.schedule.receive(caller.sent[name], edit caller.buffers, (offset, edit into) => {
      if offset <= 9 < offset + into.size { fail BadSector {} }
      from_file(offset, edit into)
    }) catch BadSector(_) {
      failures += 1
    }
  }

  expect sent.join(" ") == "0..22 0..22 0..4 14..18 18..22" and failures == 2
  expect caller.hear() == [:finished(0), :finished(1), :finished(2)]
}

test "a file that ends early loses just the range that goes past its end" {
  plan = plan_of(around_a_gap)
  var store = SimulatedStore(usual, 21, contents)
  var caller = Caller(plan, window: 1, attempts: 2), events = List<Text>()
  while caller.ask() is some(name) {
    events.push(name)
    store.begin_read(caller.schedule.request(caller.sent[name]))
    caller.schedule.receive(
      caller.sent[name],
      edit caller.buffers,
      (offset, edit into) => store.fill(offset, edit into),
    ) catch :short_read(offset, wanted, received) {
      events.push("({received} of {wanted} at {offset})")
    }
  }

  expect events.join(" ")
    == "0..22 (7 of 8 at 14) 0..22 (7 of 8 at 14) 0..4 14..18 "
      + "18..22 (3 of 4 at 18) 18..22 (3 of 4 at 18)"
  expect caller.hear() == [:finished(0), :finished(1), :lost(2)]
}

test "shared bytes are still fetched once, and a lost range's destination is left alone" {
  plan = plan_of([(0, 10, 0, 0), (6, 8, 1, 0), (6, 8, 2, 0), (3, 0, 1, 0)])
  var caller = Caller(plan, window: 1)
  expect caller.hear() == [:finished(3)]
  for name in ["0..14", "0..6"] {
    expect caller.ask_all() == name
    caller.time_out(name)
    expect caller.hear().is_empty()
  }

  expect caller.ask_all() == "6..10"
  expect caller.schedule.scatter_list(caller.sent["6..10"])
    == [Segment { offset: 6, size: 4, target: :buffer(0, 6) }]
  expect caller.answer("0..14") fails :not_in_flight(0)
  caller.answer("6..10")
  expect caller.hear() == [:lost(0)]

  caller.buffers[0].fill(99)
  expect caller.ask_all() == "10..14"
  caller.answer("10..14")
  expect caller.hear() == [:finished(1), :finished(2)]
  expect caller.buffers[0].all(byte => byte == 99)
}
