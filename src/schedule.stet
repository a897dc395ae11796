// Says which of a plan's reads to send next, takes in their answers, and reports on each range.
//
// This file has the calls that a caller makes, and schedule_steps.stet has the steps that they
// take. The catalog says what each read is, the traffic what it's doing, and the tally what has
// become of each range.
part schedule_steps, schedule_terms, proofs/schedule

import ./backlog { lowest_priority }
import ./canceling { Cancellations }
import ./catalog { Catalog, Span, can_take_over, is_indivisible, share_bytes }
import ./contents {
  File, have_arrived, have_reached, is_fetched, only_changed_for, only_destinations_changed,
}
import ./layout { Read, Segment, gaps_fit, hold_exactly, is_scatter_list }
import ./plan { Plan }
import ./profile { Limit }
import ./ranges { Range, all_fit }
import ./route { Route, Routing, are_kept, are_routed, avoid }
import ./scatter {
  all_were_filled, is_entry, is_entry_of, scatter_as_cataloged, scatter_route, store_has,
}
import ./status { was_canceled_at }
import ./tally { Tally, is_useless }
import ./traffic { Progress, State, Traffic, steps_of }
import ./transfer { TransferError, check_room, check_room_for, has_room_for, times }

// A finished range has all its bytes. A lost or canceled one's destination may be partly written.
pub type Report =
  | finished(range_index: Size)
  | lost(range_index: Size)
  | canceled(range_index: Size)

// This isn't a case of TransferError, since callers' matches cover all of those.
pub type ScheduleError = not_in_flight(read_index: Size)

ScheduleError is Shown {
  fn text(self) -> LogLine {
    match self {
      :not_in_flight(index) => "read {index} isn't in flight"
    }
  }
}

// One run of a plan. The caller does the sending, and may give it the answers in any order.
pub type Schedule {
  catalog: Catalog,
  window: Limit,
  scratch: List<u8>,
  traffic: Traffic,
  tally: Tally,
  cancellations: Cancellations? = none,  // This is none until a range is canceled.
  reported: Size = 0,                    // The caller has heard of this many of the settled ranges.
}
  // No more reads are in flight than the window.
  claim @traffic.in_flight <= @window
  claim @traffic.progress.size == @catalog.reads.size and @tally.is_for(@catalog)
  // A range is only doomed if a read of nothing but its own bytes has failed all its attempts.
  claim every index, range in @catalog.plan.ranges {
    @tally.statuses[index] is not :doomed
      or has_failed_alone(range, @catalog.reads, @traffic.progress, @traffic.attempts)
  }
  // No other range misses a read, and no read is sent again once it has no attempts left.
  claim every j, each in @traffic.progress {
    each.state is not :given_up | :dropped
      or is_useless(@catalog.reads[j], @catalog.plan.ranges, @tally.statuses)
  }
  claim every each in @traffic.progress {
    each.state is not :unmade | :waiting or each.failures < @traffic.attempts
  }
  // The rest is what its methods rely on.
  claim every j, each in @traffic.progress {
    (each.state is not :unmade or each.failures == 0)
      and (each.state is not :cut | :replaced or not @catalog.is_part(j))
  }
  claim every j, each in @traffic.progress {
    @tally.is_open[j] == each.is_open() and @tally.is_current[j] == each.is_current()
  }
  claim @reported <= @tally.settled.size
  claim @catalog.plan.scratch_size <= @scratch.size <= @catalog.plan.scratch_limit
  claim @cancellations is not none
    or (@scratch.size == @catalog.plan.scratch_size
      and @tally.has_canceled_none()
      and @catalog.reads.size == @catalog.first_piece)
  claim if @cancellations is some(cancellations) {
    cancellations.is_for(@catalog) and cancellations.agrees_with(@tally, @catalog)
  }
  claim if @cancellations is some(cancellations) {
    every j, each in @traffic.progress {
      cancellations.is_in_flight(j) == (each.state is :in_flight)
    }
  }
  // No canceled range waits for longer than it has to.
  claim every pub method {
    if (old self).is_prompt() { @is_prompt() }
  }

// At most `window` reads will be in flight, and each is sent at most `attempts` times. Fails unless
// every destination is inside `buffers`, which each `receive` must then be given.
pub fn Schedule.new(plan: Plan, buffers: [List<u8>], window: Limit, attempts: Limit) -> Schedule
    fails TransferError {
  from plan
  claim succeeds == all_fit(plan.ranges, buffers)
  claim if succeeds {
    identical(result.catalog.plan, plan)
      and result.window == window
      and result.traffic.attempts == attempts
      and result.heard().size == 0
      and result.cancellations is none
      and result.is_prompt()
      and every j, each in result.traffic.progress {
        each == Progress { state: if j < plan.reads.size { :waiting } else { :unmade } }
      }
  }

  check_room(plan, buffers)
  catalog = Catalog(plan)
  Schedule {
    window,
    scratch: List.filled(plan.scratch_size, u8(0)),
    traffic: Traffic(catalog, attempts),
    tally: Tally(catalog),
    catalog,
  }
}

// A read has the highest priority of the ranges that want its bytes and aren't doomed or canceled.
// Each range has 0 at first.
pub fn Schedule.set_priority(edit self, range_index: Size, priority: Int) {
  require range_index < @catalog.plan.ranges.size
  claim identical(self, Schedule { ..old self, traffic: @traffic })
    and @traffic.only_reordered(old @traffic)

  if @tally.statuses[range_index] is :hopeful { @traffic.set_priority(range_index, priority) }
}

// Says that a range is no longer needed. It's reported as canceled as soon as no read with any of
// its bytes is in flight, and each range that shares its destination is finished, lost or canceled.
// Canceling one that's already finished, lost or canceled does nothing.
pub fn Schedule.cancel(edit self, range_index: Size) {
  require range_index < @catalog.plan.ranges.size
  spec earlier = old self
  spec is_too_late = earlier.has_canceled(range_index) or earlier.is_due(range_index)
  claim if is_too_late { identical(self, earlier) }
  claim every index in 0..earlier.catalog.plan.ranges.size {
    @has_canceled(index)
      == (earlier.has_canceled(index) or (index == range_index and not is_too_late))
  }

  claim @keeps_reads(earlier, except: none) and @traffic.in_flight == earlier.traffic.in_flight
  claim @steps_left() <= earlier.steps_left()

  proof due_once(self)
  status = @tally.statuses[range_index]
  if status.was_canceled() or @tally.has_settled(range_index) { return }
  if @cancellations is none {
    @cancellations =
      Cancellations(@catalog, @traffic.progress.map(each => each.state is :in_flight), @tally)
  }

  if edit @cancellations is some(cancellations) { cancellations.add(range_index, @catalog) }
  @tally.write_off(range_index, :canceled, @catalog)
  settled = @tally.settled.size
  if status is :hopeful { @withdraw(range_index) }
  @queue_reports([range_index], settled)
}

// Returns the index of the read to send next, which is then in flight. That's the waiting one with
// the highest priority, then the fewest failures, and then the lowest offset. Returns none if the
// window is full or none is waiting.
pub fn Schedule.next_read(edit self) -> Size? {
  claim (result is none) == (old @traffic.in_flight == @window or old @traffic.waiting == 0)
  claim if result is some(sent) {
    @is_in_flight(sent)
      and @only_sent(sent, old self)
      and @traffic.in_flight == old @traffic.in_flight + 1
      and @steps_left() < (old self).steps_left()
  } else {
    identical(self, old self)
  }

  if @traffic.in_flight == @window or @traffic.waiting == 0 { return none }
  read_index = @traffic.most_urgent(@catalog)
  if @send(read_index) { return read_index }

  // The limits outrank keeping a read whole.
  settled = @tally.settled.size
  pieces = @add_pieces(read_index)
  spec grown = self
  @replace(read_index, pieces)
  proof only_its_ranges_lag(self, read_index, grown)

  // Sending settles nothing, but it could hold up a canceled range that's due now.
  @queue_reports([], settled)
  piece = @traffic.most_urgent(@catalog)
  if not @send(piece) { panic("one of the pieces goes next, and fits") }
  piece
}

fn Schedule.routing_of(self, read_index: Size) -> Routing {
  proved require read_index < @catalog.reads.size
  claim if @is_in_flight(read_index) { identical(result.route(), @route_in_flight(read_index)) }
  claim match result {
    :as_cataloged => not @catalog.is_piece(read_index)
    :routed(route) => @cancellations is not none
      and @keeps_the_rest(route.kept)
      and route.is_for(@catalog.reads[read_index], @catalog.plan)
    :no_list_fits => @cancellations is not none and not @is_in_flight(read_index)
  }

  cancellations = @cancellations else return :as_cataloged
  cancellations.routing_of(read_index, @catalog)
}

// What to ask the store for. The plan's reads have the same indexes as in `plan.reads`, and parts
// and pieces have higher ones. Their entries aren't the plan's, so their `first_segment` is 0.
// Canceling a range can change a read's `segment_count`, along with its scatter list.
pub fn Schedule.request(self, read_index: Size) -> Read {
  require read_index < @catalog.reads.size
  claim result.offset == @catalog.reads[read_index].offset
    and result.size == @catalog.reads[read_index].size
  claim layout.within_limits([result], @catalog.plan.profile)
    or (result.segment_count == 0 and @cancellations is not none and not @is_in_flight(read_index))

  whole = @catalog.reads[read_index]
  match @routing_of(read_index) {
    :as_cataloged => whole
    :routed(route) => Read { ..whole, segment_count: route.segments.size }
    :no_list_fits => Read { ..whole, segment_count: 0 }
  }
}

// Where a read's bytes land, in order. Canceling a range can change that, but not while the read is
// in flight. The list is empty if the read could now only be sent in pieces.
pub fn Schedule.scatter_list(self, read_index: Size) -> List<Segment> {
  require read_index < @catalog.reads.size
  spec request = @request(read_index)
  claim result.size == request.segment_count and gaps_fit(result, @catalog.plan.scratch_limit)
  claim match @routing_of(read_index) {
    :as_cataloged => gaps_fit(result, @scratch.size)
      and is_scatter_list(result, request.offset, request.end(), @catalog.plan.ranges)
    :routed(route) => result == route.segments
      and are_routed(result, route.kept)
      and hold_exactly(result, request.offset, request.end())
    :no_list_fits => result.size == 0
  }

  match @routing_of(read_index) {
    :as_cataloged => @catalog.scatter_list(read_index)
    :routed(route) => route.segments
    :no_list_fits => []
  }
}

// Takes in the answer to a read that's in flight, as `Transfer.receive` does. If a count is wrong
// or `fill` fails, so does this call, and the read uses an attempt. An answer that finds no room,
// or whose read isn't in flight, changes nothing.
pub fn Schedule.receive<E>(
  edit self,
  read_index: Size,
  edit buffers: [List<u8>],
  fill: fn(Size, edit [u8]) -> Int fails E,
) fails E | TransferError | ScheduleError {
  spec earlier = old self
  spec ranges = earlier.catalog.plan.ranges
  spec request = earlier.catalog.reads.get(read_index)
    else Read { offset: 0, size: 0, first_segment: 0, segment_count: 0 }
  spec kept = earlier.kept_by(read_index)
  spec is_refused =
    not earlier.is_in_flight(read_index) or not has_room_for(request, kept, old buffers)

  // The read serves every range that isn't canceled, and none that the caller may have heard of.
  claim if earlier.is_in_flight(read_index) {
    earlier.keeps_the_rest(kept) and earlier.avoids_the_due(kept, request)
  } by {
    reads_avoid_the_due(earlier, read_index)
  }

  claim succeeds == (not is_refused and all_were_filled())
  claim if is_refused {
    identical(self, earlier) and buffers == old buffers and scatter.ask_store.calls.size == 0
  } else if fails {
    @has_failed(read_index, earlier)
  } else {
    @only_moved(read_index, earlier)
      and @traffic.progress[read_index]
        == Progress { ..earlier.traffic.progress[read_index], state: :received }
      and @traffic.in_flight == earlier.traffic.in_flight - 1
      and @steps_left() < earlier.steps_left()
  }

  // `fill` gets just the entries of the read's scatter list, in order.
  claim before scatter.ask_store(offset, into, _) {
    if earlier.route_in_flight(read_index) is some(route) {
      is_entry(scatter.ask_store.calls.size, offset, into.size, route.segments)
    } else {
      is_entry_of(earlier.catalog, read_index, scatter.ask_store.calls.size, offset, into.size)
    }
  }

  claim if succeeds {
    scatter.ask_store.calls.size
      == if earlier.route_in_flight(read_index) is some(route) {
        route.segments.size
      } else {
        request.segment_count
      }
  }

  // The read's bytes get to all of their places, whatever the buffers held, and nothing else
  // changes.
  claim only_changed_for(request.offset, request.end(), buffers, old buffers, ranges)
  claim only_changed_for(request.offset, request.end(), buffers, old buffers, kept)
  claim only_destinations_changed(buffers, old buffers, ranges)
  claim every file: File {
    if succeeds and store_has(file) {
      have_arrived(request.offset, request.end(), buffers, kept, file)
    }
  }

  claim every file: File {
    if earlier.has_delivered(old buffers, file) and store_has(file) {
      @has_delivered(buffers, file)
    }
  } by {
    if not is_refused {
      others_are_unharmed(earlier, read_index, buffers, old buffers)
    }
  }

  // The destination of a range that's finished, lost or canceled is never written again.
  claim every index in earlier.heard() { earlier.is_due(index) } by { due_once(earlier) }
  claim earlier.leaves_settled_alone(buffers, old buffers) by {
    if not is_refused {
      others_are_unharmed(earlier, read_index, buffers, old buffers)
    }
  }

  @check_in_flight(read_index)
  routing = @routing_of(read_index)
  served = if routing is :routed(route) {
    route.served
  } else {
    @catalog.ranges_served_by(read_index)
  }

  check_room_for(served, @catalog.plan.ranges, buffers)
  {
    if routing is :routed(route) {
      scatter_route(
        @catalog.plan,
        @catalog.reads[read_index],
        route,
        edit buffers,
        edit @scratch,
        fill,
      )
    } else {
      scatter_as_cataloged(@catalog, read_index, served, edit buffers, edit @scratch, fill)
    }
  } catch failure {
    proof others_are_unharmed(earlier, read_index, buffers, old buffers)
    @use_attempt(read_index)
    fail failure
  }

  proof others_are_unharmed(earlier, read_index, buffers, old buffers)
  @finish(read_index, served)
}

// Says that a read in flight has failed without an answer, as when it times out. Fail each sending
// only once: if the read has been sent again, a late answer or failure counts for the new attempt.
pub fn Schedule.fail_read(edit self, read_index: Size) fails ScheduleError {
  claim succeeds == (old self).is_in_flight(read_index)
  claim if succeeds { @has_failed(read_index, old self) } else { identical(self, old self) }

  @check_in_flight(read_index)
  @use_attempt(read_index)
}

fn Schedule.check_in_flight(self, read_index: Size) fails ScheduleError {
  if @traffic.progress.get(read_index)?.state != :in_flight { fail :not_in_flight(read_index) }
}

// Returns a report, once for each range. The schedule never reads or writes that destination again.
// Empty ranges are finished from the start, so call this before the first read too.
pub fn Schedule.next_report(edit self) -> Report? {
  spec ranges = (old @catalog).plan.ranges
  claim identical(self, Schedule { ..old self, reported: @reported })

  // Each range is reported once, as soon as it's due.
  claim if result is some(:finished(index) | :lost(index) | :canceled(index)) {
    index < ranges.size
      and @is_due(index)
      and (result is some(:canceled(_))) == @has_canceled(index)
      and (@has_canceled(index) or @is_settled(ranges[index]))
      and times(index, (old self).heard()) == 0
      and @heard() == (old self).heard() + [index]
  } else {
    @reported == old @reported
      and every index in 0..ranges.size { times(index, @heard()) == Int(@is_due(index)) }
  }

  // A canceled range only waits for a read in flight, or for a range that shares its destination.
  claim if @is_prompt() {
    every index in 0..ranges.size {
      not @has_canceled(index) or @is_due(index) or @is_held_up(index)
    }
  } by {
    canceled_are_prompt(self)
  }

  claim if result is some(:lost(index)) {
    has_failed_alone(ranges[index], @catalog.reads, @traffic.progress, @traffic.attempts)
  }

  claim if result is some(:finished(index)) { @has_received(ranges[index]) }

  // Reusing a canceled range's destination spoils no range that's reported later.
  claim if result is some(:canceled(index)) {
    every other, range in ranges {
      not range.shares_place_with(ranges[index]) or @has_canceled(other) or @heard().has(other)
    }
  }

  proof due_once(self)
  index = try @tally.settled.get(@reported)
  proof if @tally.statuses[index] is :hopeful { settled_is_received(self, index) }

  @reported += 1
  match @tally.statuses[index] {
    :hopeful => :finished(index)
    :doomed => :lost(index)
    :canceled | :released => :canceled(index)
  }
}

// Whether no read is waiting or in flight. There may still be reports to collect.
pub fn Schedule.is_over(self) -> Bool {
  claim result == not @traffic.progress.any(each => each.is_open())
  claim if result {
    every range in @catalog.plan.ranges { @is_settled(range) }
  }

  claim if result and @is_prompt() {
    every index in 0..@catalog.plan.ranges.size { @is_due(index) }
  } by {
    canceled_are_prompt(self)
  }

  @traffic.waiting == 0 and @traffic.in_flight == 0
}
