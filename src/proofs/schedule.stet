// Why a schedule ends, and why a range that isn't doomed gets all its bytes.
part of schedule

// A part has been made just if its read has been cut. The first `planned` reads aren't parts.
spec fn parts_follow_cuts(
  progress: [Progress],
  reads: [Read],
  planned: Int,
  ranges: [Range],
) -> Bool {
  0 <= planned <= reads.size
    and progress.size == reads.size
    and (every j, each in progress {
      each.state is not :cut or (j < planned and not is_indivisible(reads[j], ranges))
    })
    and every i in 0..planned {
      progress[i].state is not :unmade and every j in planned..reads.size {
        not share_bytes(reads[j], reads[i])
          or (progress[j].state is :unmade) == (progress[i].state is not :cut)
      }
    }
}

// Each attempt takes a send, and then an answer or a failure.
spec fn steps_of(progress: [Progress], attempts: Int) -> Int {
  progress.sum(each => match each.state {
    :unmade | :waiting => 2 * max(attempts - each.failures, 1)
    :in_flight => 2 * max(attempts - each.failures, 1) - 1
    :received | :cut | :given_up | :dropped => 0
  })
}

spec fn others_are_kept(read_index: Int, progress: [Progress], earlier: [Progress]) -> Bool {
  progress.size == earlier.size and every j, each in progress {
    j == read_index
      or (each.failures == earlier[j].failures
        and (each.state is :in_flight) == (earlier[j].state is :in_flight)
        and (each.state is :received) == (earlier[j].state is :received))
  }
}

spec fn Schedule.only_dropped(self, earlier: Schedule) -> Bool {
  @only_moved(-1, earlier)
    and @steps_left() <= earlier.steps_left()
    and @in_flight == earlier.in_flight
    and every j, each in earlier.progress { each.state is :waiting or @progress[j] == each }
}

spec fn Schedule.has_closed(self, read_index: Int, outcome: State, earlier: Schedule) -> Bool {
  0 <= read_index < @progress.size
    and @only_moved(read_index, earlier)
    and @progress[read_index] == Progress { ..earlier.progress[read_index], state: outcome }
    and @in_flight == earlier.in_flight - Int(earlier.is_in_flight(read_index))
    and @steps_left() < earlier.steps_left()
}

// Nothing has changed but the ranges that are settled from `first` on.
spec fn Schedule.only_released(self, first: Int, earlier: Schedule) -> Bool {
  identical(self, Schedule { ..earlier, tally: @tally, cancellations: @cancellations })
    and @cancels_as(earlier)
    and 0 <= first <= earlier.tally.settled.size
    and earlier.tally.settled[..first].is_prefix_of(@tally.settled)
}

proof fn due_once(schedule: Schedule) {
  claim every index in 0..schedule.catalog.plan.ranges.size {
    times(index, schedule.tally.settled) == Int(schedule.is_due(index))
      and schedule.tally.settled.has(index) == schedule.is_due(index)
      and (not schedule.tally.is_released[index] or schedule.has_canceled(index))
  }

  tally.settled_once(schedule.tally)
}

proof fn reads_avoid_the_due(schedule: Schedule, read_index: Size) {
  require schedule.is_in_flight(read_index)

  spec kept = schedule.kept_by(read_index)
  claim schedule.keeps_the_rest(kept)
  claim schedule.avoids_the_due(kept, schedule.catalog.reads[read_index])

  prove schedule.keeps_the_rest(kept)
}

// A read in flight shares no bytes with one that has been received, and no place with a range
// that's due.
proof fn others_are_unharmed(
  schedule: Schedule,
  read_index: Size,
  buffers: [List<u8>],
  earlier: [List<u8>],
) {
  require schedule.is_in_flight(read_index)

  spec request = schedule.catalog.reads[read_index]
  spec ranges = schedule.catalog.plan.ranges
  spec kept = schedule.kept_by(read_index)

  require only_changed_for(request.offset, request.end(), buffers, earlier, kept)

  claim only_changed_for(request.offset, request.end(), buffers, earlier, ranges)
  claim every file: File {
    if have_arrived(request.offset, request.end(), buffers, kept, file) {
      every index, range in ranges {
        schedule.has_canceled(index)
          or have_reached(range, request.offset, request.end(), buffers, ranges, file)
      }
    }
  }

  claim schedule.leaves_settled_alone(buffers, earlier)
  claim every file: File {
    if schedule.has_delivered(earlier, file) { schedule.has_delivered(buffers, file) }
  }

  reads_avoid_the_due(schedule, read_index)
  route.kept_ranges_agree(request, buffers, earlier, kept, ranges)
  catalog.reads_nest(schedule.catalog)
  prove every j, other in schedule.catalog.reads {
    schedule.progress[j].state is not :received or not share_bytes(request, other)
  }
}

// Each of the plan's reads that the range needs has been received, or else cut into parts that
// have.
proof fn settled_is_received(schedule: Schedule, index: Int) {
  spec plan = schedule.catalog.plan

  require 0 <= index < plan.ranges.size, not schedule.demand.is_doomed[index]

  spec range = plan.ranges[index]

  require schedule.is_settled(range)

  claim schedule.has_received(range)

  prove every offset in range.offset..range.end() {
    is_received(offset, schedule.catalog.reads, schedule.progress)
  } by {
    layout.some_read_has(offset, range, plan.reads, plan.ranges)
    if plan.reads.find_where(request => request.offset <= offset < request.end()) is some(j) {
      catalog.byte_is_in_a_part(schedule.catalog, j, range, offset)
    }
  }
}

spec fn Schedule.can_cut(self, read_index: Int, smaller: Span) -> Bool {
  @catalog.reads.get(read_index) is some(whole)
    and not is_indivisible(whole, @catalog.plan.ranges)
    and smaller.first <= smaller.end <= @progress.size
    and (every j in smaller.first..smaller.end { @progress[j].state is :unmade })
    and can_replace(
      @catalog.reads[smaller.first..smaller.end],
      whole,
      @catalog.plan.ranges,
      @tally.is_canceled,
    )
}
