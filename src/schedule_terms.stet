// Defines the terms in a schedule's claims.
part of schedule

spec fn has_failed_alone(range: Range, reads: [Read], progress: [Progress], attempts: Int) -> Bool {
  any j, request in reads {
    range.offset <= request.offset
      and request.end() <= range.end()
      and j < progress.size
      and progress[j].failures >= attempts
  }
}

// No read with any of the range's bytes is waiting or in flight.
spec fn Schedule.is_settled(self, range: Range) -> Bool {
  every j, request in @catalog.reads {
    not @traffic.progress[j].is_open() or not range.overlaps(request.offset, request.end())
  }
}

// The range is settled, or else is canceled and has been released.
spec fn Schedule.is_due(self, index: Int) -> Bool {
  @catalog.plan.ranges.get(index) is some(range)
    and if @has_canceled(index) { @tally.statuses[index] is :released } else { @is_settled(range) }
}

// A read with some of the range's bytes is in flight, or one that shares its destination is neither
// settled nor canceled.
spec fn Schedule.is_held_up(self, index: Int) -> Bool {
  ranges = @catalog.plan.ranges
  range = ranges.get(index) else return false
  (any j, request in @catalog.reads {
    @is_in_flight(j) and range.overlaps(request.offset, request.end())
  })
    or any other, sharer in ranges {
      sharer.shares_place_with(range) and not @has_canceled(other) and not @is_settled(sharer)
    }
}

// Each canceled range that could be released has been. This holds between the caller's calls.
pub spec fn Schedule.is_prompt(self) -> Bool { @lags_by([], @tally.settled.size) }

pub spec fn Schedule.has_canceled(self, index: Int) -> Bool {
  was_canceled_at(index, @tally.statuses)
}

// This is none unless the read is a piece, or one of its ranges was canceled before it was sent.
spec fn Schedule.route_in_flight(self, read_index: Size) -> Route? {
  if @cancellations is some(cancellations) { cancellations.routes.get(read_index) } else { none }
}

// The ranges, with those that a read in flight leaves out made empty.
spec fn Schedule.kept_by(self, read_index: Size) -> [Range] {
  if @route_in_flight(read_index) is some(route) { route.kept } else { @catalog.plan.ranges }
}

// Only canceled ranges are left out.
spec fn Schedule.keeps_the_rest(self, kept: [Range]) -> Bool {
  are_kept(kept, @catalog.plan.ranges)
    and every index, range in @catalog.plan.ranges { @has_canceled(index) or kept[index] == range }
}

// None of the read's bytes goes to the destination of a range that's due.
spec fn Schedule.avoids_the_due(self, kept: [Range], request: Read) -> Bool {
  every index, range in @catalog.plan.ranges { not @is_due(index) or avoid(kept, range, request) }
}

pub spec fn Schedule.is_in_flight(self, read_index: Int) -> Bool {
  0 <= read_index < @traffic.progress.size and @traffic.progress[read_index].state is :in_flight
}

pub spec fn Schedule.runs(self, plan: Plan) -> Bool { identical(@catalog.plan, plan) }

// These are the reads in flight, once each.
pub spec fn Schedule.awaits(self, reads: [Size]) -> Bool {
  reads.size == @traffic.in_flight and every j, read_index in reads {
    @is_in_flight(read_index) and every i in 0..j { reads[i] != read_index }
  }
}

// The ranges that `next_report` has returned.
pub spec fn Schedule.heard(self) -> [Size] { @tally.settled[..@reported] }

pub spec fn Schedule.reports_left(self) -> Int { @tally.settled.size - @reported }

// The bytes of every read that has been received have reached each range that isn't canceled.
pub spec fn Schedule.has_delivered(self, buffers: [List<u8>], file: File) -> Bool {
  every j, request in @catalog.reads {
    @traffic.progress[j].state is not :received or every index, range in @catalog.plan.ranges {
      @has_canceled(index)
        or have_reached(range, request.offset, request.end(), buffers, @catalog.plan.ranges, file)
    }
  }
}

// No more sends, answers and failures than this are still to come.
pub spec fn Schedule.steps_left(self) -> Int {
  opaque

  claim result >= 0

  steps_of(@traffic.progress, @traffic.attempts) + 2 * @traffic.attempts * @tally.cuts_left()
}

spec fn Schedule.has_job_of(self, earlier: Schedule) -> Bool {
  identical(@catalog, earlier.catalog)
    and @window == earlier.window
    and @traffic.attempts == earlier.traffic.attempts
}

// Since `earlier`, nothing has been reported, and no read has been sent, answered or failed, apart
// from any that `except` names.
spec fn Schedule.keeps_reads(self, earlier: Schedule, except: Int?) -> Bool {
  @has_job_of(earlier)
    and @reported == earlier.reported
    and earlier.tally.settled.is_prefix_of(@tally.settled)
    and others_are_kept(except, @traffic.progress, earlier.traffic.progress)
}

// Nor has any range been canceled.
spec fn Schedule.only_moved(self, read_index: Int, earlier: Schedule) -> Bool {
  @keeps_reads(earlier, except: read_index) and @cancels_as(earlier)
}

spec fn Schedule.cancels_as(self, earlier: Schedule) -> Bool {
  (@cancellations is none) == (earlier.cancellations is none)
    and every index in 0..@catalog.plan.ranges.size {
      @has_canceled(index) == earlier.has_canceled(index)
    }
}

// The same goes for a read that has been sent, except that it may be one of some new pieces.
spec fn Schedule.only_sent(self, read_index: Int, earlier: Schedule) -> Bool {
  @catalog.continues(earlier.catalog)
    and @window == earlier.window
    and @traffic.attempts == earlier.traffic.attempts
    and @reported == earlier.reported
    and earlier.tally.settled.is_prefix_of(@tally.settled)
    and @cancels_as(earlier)
    and every j, each in @traffic.progress {
      was = earlier.traffic.progress.get(j) else Progress { state: :unmade }
      if j == read_index {
        each.failures == was.failures
          and (was.state is :waiting or (was.state is :unmade and @cancellations is not none))
      } else {
        is_kept(each, was)
      }
    }
}

// Since `earlier`, the read has used one attempt.
spec fn Schedule.has_failed(self, read_index: Int, earlier: Schedule) -> Bool {
  earlier.is_in_flight(read_index)
    and @only_moved(read_index, earlier)
    and @traffic.progress[read_index].state is not :in_flight | :received
    and @traffic.progress[read_index].failures == earlier.traffic.progress[read_index].failures + 1
    and @traffic.in_flight == earlier.traffic.in_flight - 1
    and @steps_left() < earlier.steps_left()
}

spec fn Schedule.leaves_settled_alone(self, buffers: [List<u8>], earlier: [List<u8>]) -> Bool {
  every index, range in @catalog.plan.ranges {
    if @is_due(index) and range.fits(earlier) {
      range.fits(buffers) and every at in range.at..range.at + range.size {
        buffers[range.buffer][at] == earlier[range.buffer][at]
      }
    }
  }
}

// Each of the range's bytes is in a read that has been received.
spec fn Schedule.has_received(self, range: Range) -> Bool {
  every offset in range.offset..range.end() {
    is_received(offset, @catalog.reads, @traffic.progress)
  }
}

spec fn is_received(offset: Int, reads: [Read], progress: [Progress]) -> Bool {
  opaque

  any j, request in reads {
    request.offset <= offset < request.end()
      and j < progress.size
      and progress[j].state is :received
  }
}

// A range that's finished has exactly its bytes.
pub proof fn finished_is_fetched(schedule: Schedule, index: Size, buffers: [List<u8>], file: File) {
  spec ranges = schedule.catalog.plan.ranges

  require index < ranges.size, not schedule.has_canceled(index)

  spec range = ranges[index]

  require range.fits(buffers), schedule.has_received(range), schedule.has_delivered(buffers, file)

  claim is_fetched(range, buffers, file)

  contents.destinations_agree(range, ranges)
  prove every at in range.at..range.at + range.size {
    contents.is_right(range.buffer, at, buffers, ranges, file)
  } by {
    prove is_received(
      range.offset + at - range.at,
      schedule.catalog.reads,
      schedule.traffic.progress,
    )
  }
}
