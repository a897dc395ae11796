// Says which of a plan's reads to send next, takes in their answers, and reports on each range.
import ./backlog { Backlog }
import ./catalog { Catalog }
import ./layout { Read, Segment }
import ./plan { Plan }
import ./profile { Limit }
import ./scatter { scatter_read }
import ./tally { Tally }
import ./transfer { TransferError, check_room, check_room_for }

pub type Report = finished(range_index: Size)

// This isn't a case of TransferError, since callers' matches cover all of those.
pub type ScheduleError = not_in_flight(read_index: Size)

ScheduleError is Shown {
  fn text(self) -> LogLine {
    match self {
      :not_in_flight(index) => "read {index} isn't in flight"
    }
  }
}

type State = unmade | waiting | in_flight | received

// One run of a plan. The caller does the sending, and may give it the answers in any order.
pub type Schedule {
  catalog: Catalog,
  window: Limit,
  scratch: List<u8>,
  states: List<State>,  // There's one for each read in the catalog.
  waiting: Size,
  in_flight: Size = 0,
  backlog: Backlog,
  tally: Tally,
  reported: Size = 0,  // The caller has heard of this many of the settled ranges.
}

// At most `window` reads will be in flight. Fails unless every destination is inside `buffers`,
// which each `receive` must then be given.
pub fn Schedule.new(plan: Plan, buffers: [List<u8>], window: Limit) -> Schedule
    fails TransferError {
  from plan

  check_room(plan, buffers)
  all = Catalog(plan)
  var queue = Backlog(all)
  for read_index in 0..plan.reads.size { queue.add(read_index, failures: 0) }
  states = List<State>.filled_by(all.reads.size, read_index => if all.is_part(read_index) {
    :unmade
  } else {
    :waiting
  })

  Schedule {
    catalog: all,
    window,
    scratch: List.filled(plan.scratch_size, u8(0)),
    states,
    waiting: plan.reads.size,
    backlog: queue,
    tally: Tally(plan),
  }
}

// A read has the highest priority of the ranges that want its bytes. Each has 0 at first.
pub fn Schedule.set_priority(edit self, range_index: Size, priority: Int) {
  require range_index < @catalog.plan.ranges.size

  @backlog.set_priority(range_index, priority)
}

// Returns the index of the read to send next, which is then in flight. That's the waiting one with
// the highest priority, and then the lowest offset. Returns none if the window is full or none is
// waiting.
pub fn Schedule.next_read(edit self) -> Size? {
  if @in_flight == @window or @waiting == 0 { return none }
  read_index = @backlog.first() else panic("the backlog has every waiting read")
  @backlog.remove(read_index)
  @states[read_index] = :in_flight
  @waiting -= 1
  @in_flight += 1
  read_index
}

// What to ask the store for. The plan's reads have the same indexes as in `plan.reads`.
pub fn Schedule.request(self, read_index: Size) -> Read { @catalog.reads[read_index] }

// Where a read's bytes land, in order.
pub fn Schedule.scatter_list(self, read_index: Size) -> List<Segment> {
  @catalog.scatter_list(read_index)
}

// Takes in the answer to a read that's in flight, as `Transfer.receive` does.
pub fn Schedule.receive<E>(
  edit self,
  read_index: Size,
  edit buffers: [List<u8>],
  fill: fn(Size, edit [u8]) -> Int fails E,
) fails E | TransferError | ScheduleError {
  @check_in_flight(read_index)
  plan = @catalog.plan
  served = @catalog.ranges_served_by(read_index)
  check_room_for(served, plan.ranges, buffers)
  scatter_read(plan, plan.section_of(read_index), read_index, edit buffers, edit @scratch, fill)
  @states[read_index] = :received
  @in_flight -= 1
  @tally.close(served)
}

fn Schedule.check_in_flight(self, read_index: Size) fails ScheduleError {
  if @states.get(read_index) != :in_flight { fail :not_in_flight(read_index) }
}

// Returns a report, once for each range. The schedule never reads or writes that destination again.
// Empty ranges are finished from the start, so call this before the first read too.
pub fn Schedule.next_report(edit self) -> Report? {
  index = try @tally.settled.get(@reported)
  @reported += 1
  :finished(index)
}

// Whether no read is waiting or in flight. There may still be reports to collect.
pub fn Schedule.is_over(self) -> Bool { @waiting == 0 and @in_flight == 0 }
