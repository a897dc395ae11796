// Says which of a plan's reads to send next, takes in their answers, and reports on each range.
import ./backlog { Backlog, lowest_priority }
import ./catalog { Catalog, Span }
import ./demand { Demand }
import ./layout { Read, Segment }
import ./plan { Plan }
import ./profile { Limit }
import ./scatter { scatter_any }
import ./tally { Tally }
import ./transfer { TransferError, check_room, check_room_for }

// A finished range has all its bytes. A lost one's destination may be partly written.
pub type Report = finished(range_index: Size) | lost(range_index: Size)

// This isn't a case of TransferError, since callers' matches cover all of those.
pub type ScheduleError = not_in_flight(read_index: Size)

ScheduleError is Shown {
  fn text(self) -> LogLine {
    match self {
      :not_in_flight(index) => "read {index} isn't in flight"
    }
  }
}

// A part is `unmade` until its read is cut.
type State = unmade | waiting | in_flight | received | cut | given_up | dropped

data Progress { state: State, failures: Int = 0 }

// One run of a plan. The caller does the sending, and may give it the answers in any order.
pub type Schedule {
  catalog: Catalog,
  window: Limit,
  attempts: Limit,
  scratch: List<u8>,
  progress: List<Progress>,  // There's one for each read in the catalog.
  waiting: Size,
  in_flight: Size = 0,
  backlog: Backlog,
  demand: Demand,
  tally: Tally,
  reported: Size = 0,  // The caller has heard of this many of the settled ranges.
}

// At most `window` reads will be in flight, and each is sent at most `attempts` times. Fails unless
// every destination is inside `buffers`, which each `receive` must then be given.
pub fn Schedule.new(plan: Plan, buffers: [List<u8>], window: Limit, attempts: Limit) -> Schedule
    fails TransferError {
  from plan

  check_room(plan, buffers)
  all = Catalog(plan)
  var queue = Backlog(all)
  for read_index in 0..plan.reads.size { queue.add(read_index, failures: 0) }
  var progress = List.filled(plan.reads.size, Progress { state: :waiting })
  progress.grow_to(all.reads.size, Progress { state: :unmade })
  Schedule {
    window,
    attempts,
    scratch: List.filled(plan.scratch_size, u8(0)),
    progress,
    waiting: plan.reads.size,
    backlog: queue,
    demand: Demand(all),
    tally: Tally(all),
    catalog: all,
  }
}

// A read has the highest priority of the ranges that want its bytes and aren't doomed. Each range
// has 0 at first.
pub fn Schedule.set_priority(edit self, range_index: Size, priority: Int) {
  require range_index < @catalog.plan.ranges.size

  if not @demand.is_doomed[range_index] { @backlog.set_priority(range_index, priority) }
}

// Returns the index of the read to send next, which is then in flight. That's the waiting one with
// the highest priority, then the fewest failures, and then the lowest offset. Returns none if the
// window is full or none is waiting.
pub fn Schedule.next_read(edit self) -> Size? {
  if @in_flight == @window or @waiting == 0 { return none }
  read_index = @backlog.first() else panic("the backlog has every waiting read")
  @backlog.remove(read_index)
  @progress[read_index].state = :in_flight
  @waiting -= 1
  @in_flight += 1
  read_index
}

// What to ask the store for. The plan's reads have the same indexes as in `plan.reads`, and parts
// have higher ones. A part's entry isn't one of the plan's, so its `first_segment` is 0.
pub fn Schedule.request(self, read_index: Size) -> Read { @catalog.reads[read_index] }

// Where a read's bytes land, in order.
pub fn Schedule.scatter_list(self, read_index: Size) -> List<Segment> {
  @catalog.scatter_list(read_index)
}

// Takes in the answer to a read that's in flight, as `Transfer.receive` does. If a count is wrong
// or `fill` fails, so does this call, and the read uses an attempt. An answer that finds no room,
// or whose read isn't in flight, changes nothing.
pub fn Schedule.receive<E>(
  edit self,
  read_index: Size,
  edit buffers: [List<u8>],
  fill: fn(Size, edit [u8]) -> Int fails E,
) fails E | TransferError | ScheduleError {
  @check_in_flight(read_index)
  served = @catalog.ranges_served_by(read_index)
  check_room_for(served, @catalog.plan.ranges, buffers)
  scatter_any(@catalog, read_index, served, edit buffers, edit @scratch, fill) catch failure {
    @use_attempt(read_index)
    fail failure
  }

  @close(read_index, :received)
}

// Says that a read in flight has failed without an answer, as when it times out.
pub fn Schedule.fail_read(edit self, read_index: Size) fails ScheduleError {
  @check_in_flight(read_index)
  @use_attempt(read_index)
}

fn Schedule.check_in_flight(self, read_index: Size) fails ScheduleError {
  if @progress.get(read_index)?.state != :in_flight { fail :not_in_flight(read_index) }
}

fn Schedule.use_attempt(edit self, read_index: Size) {
  settled = @tally.settled.size
  @progress[read_index].failures += 1
  if not @demand.is_wanted(read_index, @catalog) {
    @close(read_index, :dropped)
  } else if @progress[read_index].failures < @attempts {
    @progress[read_index].state = :waiting
    @backlog.add(read_index, @progress[read_index].failures)
    @in_flight -= 1
    @waiting += 1
  } else if @catalog.parts_of(read_index) is some(parts) {
    @cut(read_index, parts)
  } else {
    @give_up(read_index)
  }

  // It may have closed several reads, each of which settled some ranges.
  @tally.sort_from(settled, @catalog.plan.ranges)
}

fn Schedule.cut(edit self, read_index: Size, parts: Span) {
  for part_index in parts.first..parts.end {
    @progress[part_index].state = :waiting
    @backlog.add(part_index, failures: 0)
    @waiting += 1
    @tally.open(part_index, @catalog)
  }

  @close(read_index, :cut)
  @drop_unwanted(parts)
}

fn Schedule.give_up(edit self, read_index: Size) {
  for index in @catalog.ranges_served_by(read_index) {
    if @demand.is_doomed[index] { continue }
    @demand.doom(index, @catalog)
    @backlog.set_priority(index, lowest_priority)
    range = @catalog.plan.ranges[index]
    @drop_unwanted(@catalog.planned_within(range.offset, range.end()))
    @drop_unwanted(@catalog.parts_within(range.offset, range.end()))
  }

  @close(read_index, :given_up)
}

// Drops those of some reads that are waiting, and that only doomed ranges want.
fn Schedule.drop_unwanted(edit self, reads: Span) {
  for read_index in reads.first..reads.end {
    if @progress[read_index].state is :waiting and not @demand.is_wanted(read_index, @catalog) {
      @close(read_index, :dropped)
    }
  }
}

// Ends a read that's waiting or in flight, and settles the ranges that have no other.
fn Schedule.close(edit self, read_index: Size, outcome: State) {
  if @progress[read_index].state is :waiting {
    @backlog.remove(read_index)
    @waiting -= 1
  } else {
    @in_flight -= 1
  }

  @progress[read_index].state = outcome
  @tally.close(read_index, @catalog)
}

// Returns a report, once for each range. The schedule never reads or writes that destination again.
// Empty ranges are finished from the start, so call this before the first read too.
pub fn Schedule.next_report(edit self) -> Report? {
  index = try @tally.settled.get(@reported)
  @reported += 1
  if @demand.is_doomed[index] { :lost(index) } else { :finished(index) }
}

// Whether no read is waiting or in flight. There may still be reports to collect.
pub fn Schedule.is_over(self) -> Bool { @waiting == 0 and @in_flight == 0 }
