// Why a schedule ends, and why a range that isn't doomed gets all its bytes.
part of schedule

spec fn others_are_kept(except: Int?, progress: [Progress], earlier: [Progress]) -> Bool {
  progress.size == earlier.size
    and every j, each in progress { except == j or is_kept(each, earlier[j]) }
}

spec fn is_kept(each: Progress, earlier: Progress) -> Bool {
  each.failures == earlier.failures
    and (each.state is :in_flight) == (earlier.state is :in_flight)
    and (each.state is :received) == (earlier.state is :received)
}

// No canceled range has been released, or looked at to see if it can be.
spec fn Schedule.has_reports_of(self, earlier: Schedule) -> Bool {
  @cancellations is not some(cancellations)
    or (earlier.cancellations is some(before) and cancellations.has_reports_of(before))
}

// It would be prompt, but for the ranges in `changed` and those that are settled from `first` on.
spec fn Schedule.lags_by(self, changed: [Size], first: Int) -> Bool {
  0 <= first <= @tally.settled.size
    and (@cancellations is not some(cancellations)
      or cancellations.lags_by(changed, @tally.settled[..first], @catalog))
}

// The same, for the ranges that a read has held.
spec fn Schedule.lags_after(self, read_index: Int, first: Int) -> Bool {
  0 <= first <= @tally.settled.size
    and @catalog.reads.get(read_index) is some(request)
    and (@cancellations is not some(cancellations)
      or cancellations.lags_after(request, @tally.settled[..first], @catalog))
}

spec fn Schedule.only_grew(self, earlier: Schedule) -> Bool {
  identical(self, Schedule {
    ..earlier,
    catalog: @catalog,
    traffic: @traffic,
    tally: @tally,
    cancellations: @cancellations,
  })
    and @catalog.continues(earlier.catalog)
    and @traffic.attempts == earlier.traffic.attempts
    and @traffic.waiting == earlier.traffic.waiting
    and @traffic.in_flight == earlier.traffic.in_flight
    and @cancellations is not none
    and @cancels_as(earlier)
    and @tally.settled == earlier.tally.settled
    and every j, each in @traffic.progress {
      each == (earlier.traffic.progress.get(j) else Progress { state: :unmade })
    }
}

spec fn Schedule.only_dropped(self, earlier: Schedule) -> Bool {
  @keeps_reads(earlier, except: none)
    and @cancels_as(earlier)
    and @has_reports_of(earlier)
    and @steps_left() <= earlier.steps_left()
    and @traffic.in_flight == earlier.traffic.in_flight
    and every j, each in earlier.traffic.progress {
      each.state is :waiting or @traffic.progress[j] == each
    }
}

spec fn Schedule.has_closed(self, read_index: Int, outcome: State, earlier: Schedule) -> Bool {
  0 <= read_index < @traffic.progress.size
    and @only_moved(read_index, earlier)
    and @has_reports_of(earlier)
    and @traffic.progress[read_index]
      == Progress { ..earlier.traffic.progress[read_index], state: outcome }
    and @traffic.in_flight == earlier.traffic.in_flight - Int(earlier.is_in_flight(read_index))
    and @steps_left() < earlier.steps_left()
}

// Each read that's waiting either was already, or is new.
spec fn Schedule.retries_none(self, earlier: Schedule) -> Bool {
  @traffic.progress.size == earlier.traffic.progress.size
    and every j, each in earlier.traffic.progress {
      @traffic.progress[j].state is not :waiting or each.state is :waiting | :unmade
    }
}

// Nothing has changed but the ranges that are settled from `first` on.
spec fn Schedule.only_released(self, first: Int, earlier: Schedule) -> Bool {
  identical(self, Schedule { ..earlier, tally: @tally, cancellations: @cancellations })
    and @cancels_as(earlier)
    and 0 <= first <= earlier.tally.settled.size
    and earlier.tally.settled[..first].is_prefix_of(@tally.settled)
}

proof fn due_once(schedule: Schedule) {
  claim every index in 0..schedule.catalog.plan.ranges.size {
    times(index, schedule.tally.settled) == Int(schedule.is_due(index))
      and schedule.tally.settled.has(index) == schedule.is_due(index)
  }

  tally.settled_once(schedule.tally)
}

// No other read that has been made shares bytes with an open one, unless it has been cut or
// replaced.
proof fn reads_are_apart(schedule: Schedule, read_index: Size) {
  require read_index < schedule.traffic.progress.size,
    schedule.traffic.progress[read_index].is_open()
  claim every j, other in schedule.catalog.reads {
    j == read_index
      or not schedule.traffic.progress[j].is_current()
      or not share_bytes(schedule.catalog.reads[read_index], other)
  }
}

proof fn canceled_are_prompt(schedule: Schedule) {
  claim if schedule.is_prompt() {
    every index in 0..schedule.catalog.plan.ranges.size {
      not schedule.has_canceled(index) or schedule.is_due(index) or schedule.is_held_up(index)
    }
  } by {
    if schedule.cancellations is some(cancellations) {
      due_once(schedule)
      prove every index in 0..schedule.catalog.plan.ranges.size {
        if schedule.has_canceled(index) and not schedule.is_due(index) {
          schedule.is_held_up(index)
        }
      } by {
        canceling.waits_for_a_reason(cancellations, index, schedule.tally, schedule.catalog)
      }
    }
  }
}

// The steps that move one read leave no canceled range overdue, except those that it held.
proof fn only_its_ranges_lag(schedule: Schedule, read_index: Size, earlier: Schedule) {
  require read_index < schedule.catalog.reads.size
  require schedule.only_moved(read_index, earlier), schedule.has_reports_of(earlier)

  spec first = earlier.tally.settled.size
  claim if earlier.is_prompt() { schedule.lags_after(read_index, first) }
  claim if earlier.is_prompt() and not earlier.is_in_flight(read_index) {
    schedule.lags_by([], first)
  }

  prove schedule.tally.settled[..first] == earlier.tally.settled[..first]
  if schedule.cancellations is some(cancellations) and earlier.cancellations is some(before) {
    prove every index in 0..schedule.catalog.plan.ranges.size {
      cancellations.has_canceled(index) == before.has_canceled(index)
    } by {
      prove schedule.has_canceled(index) == earlier.has_canceled(index)
    }

    prove every j in 0..schedule.catalog.reads.size {
      j == read_index or cancellations.is_in_flight(j) == before.is_in_flight(j)
    }
  }
}

proof fn reads_avoid_the_due(schedule: Schedule, read_index: Size) {
  require schedule.is_in_flight(read_index)

  spec kept = schedule.kept_by(read_index)
  claim schedule.keeps_the_rest(kept)
  claim schedule.avoids_the_due(kept, schedule.catalog.reads[read_index])

  prove schedule.keeps_the_rest(kept)
}

// A read in flight shares no bytes with one that has been received, and no place with a range
// that's due.
proof fn others_are_unharmed(
  schedule: Schedule,
  read_index: Size,
  buffers: [List<u8>],
  earlier: [List<u8>],
) {
  require schedule.is_in_flight(read_index)

  spec request = schedule.catalog.reads[read_index]
  spec ranges = schedule.catalog.plan.ranges
  spec kept = schedule.kept_by(read_index)

  require only_changed_for(request.offset, request.end(), buffers, earlier, kept)

  claim only_changed_for(request.offset, request.end(), buffers, earlier, ranges)
  claim every file: File {
    if have_arrived(request.offset, request.end(), buffers, kept, file) {
      every index, range in ranges {
        schedule.has_canceled(index)
          or have_reached(range, request.offset, request.end(), buffers, ranges, file)
      }
    }
  }

  claim schedule.leaves_settled_alone(buffers, earlier)
  claim every file: File {
    if schedule.has_delivered(earlier, file) { schedule.has_delivered(buffers, file) }
  }

  reads_avoid_the_due(schedule, read_index)
  route.kept_ranges_agree(request, buffers, earlier, kept, ranges)
  reads_are_apart(schedule, read_index)
}

// Each of the range's bytes is in a current read, which can only have been received.
proof fn settled_is_received(schedule: Schedule, index: Int) {
  spec plan = schedule.catalog.plan

  require 0 <= index < plan.ranges.size, schedule.tally.statuses[index] is :hopeful

  spec range = plan.ranges[index]

  require schedule.is_settled(range)

  claim schedule.has_received(range)

  prove every offset in range.offset..range.end() {
    is_received(offset, schedule.catalog.reads, schedule.traffic.progress)
  } by {
    prove tally.is_in(offset, schedule.catalog.reads, schedule.tally.is_current)
  }
}

spec fn Schedule.can_hand_over(self, read_index: Int, smaller: Span) -> Bool {
  @catalog.reads.get(read_index) is some(whole)
    and not @catalog.is_part(read_index)
    and smaller.first <= smaller.end <= @traffic.progress.size
    and (every j in smaller.first..smaller.end { @traffic.progress[j].state is :unmade })
    and can_take_over(
      @catalog.reads[smaller.first..smaller.end],
      whole,
      @catalog.plan.ranges,
      @tally.statuses,
    )
}
