// The steps that take a read from one state to the next, and keep the ranges' records up to date.
// Any number of them may settle ranges in one call, which then ends with `queue_reports`.
part of schedule

// Returns false, and changes nothing, if the read can't leave out its canceled ranges within the
// limits.
fn Schedule.send(edit self, read_index: Size) -> Bool {
  proved require read_index < @traffic.progress.size
    and @traffic.progress[read_index].state is :waiting
  proved require @traffic.in_flight < @window
  claim if result {
    @only_moved(read_index, old self)
      and @traffic.progress[read_index]
        == Progress { ..(old @traffic.progress)[read_index], state: :in_flight }
      and @traffic.in_flight == old @traffic.in_flight + 1
      and @steps_left() < (old self).steps_left()
  } else {
    identical(self, old self) and @cancellations is not none
  }

  claim if (old self).is_prompt() { @is_prompt() }

  proof due_once(self)
  proof reads_are_apart(self, read_index)
  if edit @cancellations is some(cancellations)
      and not cancellations.depart(read_index, @catalog, proof_only(@tally)) {
    return false
  }

  @traffic.move(read_index, :in_flight, @catalog)
  true
}

// Gives indexes to the pieces that are to take a read's place.
fn Schedule.add_pieces(edit self, read_index: Size) -> Span {
  proved require read_index < @traffic.progress.size
  spec earlier = old self
  claim @only_grew(earlier) and @can_hand_over(read_index, result)
  claim @steps_left() == earlier.steps_left() and if earlier.is_prompt() { @is_prompt() }

  edit cancellations = @cancellations else panic("every read fits until a range is canceled")
  made = cancellations.pieces_of(@catalog.reads[read_index], @tally.statuses, @catalog)
  pieces = @catalog.add_pieces(read_index, made)
  proof canceling.more_pieces(cancellations, @catalog, earlier.catalog)
  @traffic.add_pieces(@catalog)
  @tally.add_pieces(@catalog)
  pieces
}

// Replaces a waiting read by its pieces.
fn Schedule.replace(edit self, read_index: Size, pieces: Span) {
  proved require read_index < @traffic.progress.size
    and @traffic.progress[read_index].state is :waiting
  proved require @can_hand_over(read_index, pieces)
  claim @has_closed(read_index, :replaced, old self) and @retries_none(old self)

  @traffic.replace(read_index, pieces, @catalog)
  @tally.hand_over(read_index, pieces)
  prove @steps_left() < (old self).steps_left()
  @drop_unwanted_among(pieces)
}

// Ends a read whose bytes have reached the ranges in `served`.
fn Schedule.finish(edit self, read_index: Size, served: [Size]) {
  proved require @is_in_flight(read_index) and @tally.are_served(served, @catalog.reads[read_index])
  claim @only_moved(read_index, old self)
    and @traffic.progress[read_index]
      == Progress { ..(old @traffic.progress)[read_index], state: :received }
    and @traffic.in_flight == old @traffic.in_flight - 1
    and @steps_left() < (old self).steps_left()
  claim if (old self).is_prompt() { @is_prompt() }

  settled = @tally.settled.size
  land(read_index, :received, edit @traffic, edit @cancellations, @catalog)
  @tally.close(read_index, served, @catalog)
  @queue_reports(@ranges_held_by(read_index), settled)
}

fn Schedule.use_attempt(edit self, read_index: Size) {
  proved require @is_in_flight(read_index)
  claim @has_failed(read_index, old self)
  claim if (old self).is_prompt() { @is_prompt() }

  settled = @tally.settled.size
  can_retry = @traffic.count_failure(read_index)
  if not @tally.is_wanted(read_index, @catalog) {
    @abandon(read_index, :dropped)
  } else if can_retry {
    land(read_index, :waiting, edit @traffic, edit @cancellations, @catalog)
  } else if @catalog.parts_of(read_index) is some(parts) {
    @cut(read_index, parts)
  } else {
    @give_up(read_index)
  }

  proof only_its_ranges_lag(self, read_index, old self)
  @queue_reports(@ranges_held_by(read_index), settled)
}

// Cuts a read in flight into its parts.
fn Schedule.cut(edit self, read_index: Size, parts: Span) {
  proved require @is_in_flight(read_index) and @can_hand_over(read_index, parts)
  claim @has_closed(read_index, :cut, old self) and @retries_none(old self)

  land(read_index, :cut, edit @traffic, edit @cancellations, @catalog)
  @traffic.add_parts(parts)
  @tally.hand_over(read_index, parts)
  prove @steps_left() < (old self).steps_left()
  @drop_unwanted_among(parts)
}

fn Schedule.give_up(edit self, read_index: Size) {
  proved require @is_in_flight(read_index)
    and @traffic.progress[read_index].failures >= @traffic.attempts
  proved require is_indivisible(@catalog.reads[read_index], @catalog.plan.ranges)
  claim @has_closed(read_index, :given_up, old self)

  served = @tally.ranges_hoping_for(read_index, @catalog)
  for done, index in served {
    invariant @only_dropped(old self)
    invariant every other, status in old @tally.statuses {
      @tally.statuses[other] == if served[..done].has(other) { :doomed } else { status }
    }

    @tally.write_off(index, :doomed, @catalog)
    @withdraw(index)
  }

  @abandon(read_index, :given_up)
}

// Takes back what a range asked of the waiting reads, now that it's no longer hopeful.
fn Schedule.withdraw(edit self, range_index: Size) {
  claim @only_dropped(old self) and @tally.statuses == old @tally.statuses

  @traffic.set_priority(range_index, lowest_priority)
  for (start, end) in @tally.unwanted_within(range_index, @catalog) {
    for read_index in @traffic.waiting_within(start, end, @catalog) {
      @drop_if_unwanted(read_index)
    }
  }
}

fn Schedule.drop_unwanted_among(edit self, reads: Span) {
  claim @only_dropped(old self)

  for index in reads.first..reads.end { @drop_if_unwanted(index) }
}

// Drops a read if it's waiting, and no hopeful range wants it.
fn Schedule.drop_if_unwanted(edit self, read_index: Size) {
  claim @only_dropped(old self) and @tally.statuses == old @tally.statuses

  if @traffic.progress[read_index].state is :waiting
      and not @tally.is_wanted(read_index, @catalog) {
    @abandon(read_index, :dropped)
  }
}

// Ends an open read that no hopeful range wants, and settles the ranges that have no other.
fn Schedule.abandon(edit self, read_index: Size, outcome: State) {
  proved require read_index < @traffic.progress.size and @traffic.progress[read_index].is_open()
  proved require outcome is :given_up | :dropped
    and is_useless(@catalog.reads[read_index], @catalog.plan.ranges, @tally.statuses)
  claim @has_closed(read_index, outcome, old self) and @tally.statuses == old @tally.statuses

  served = if @cancellations is some(cancellations) {
    cancellations.ranges_served_by(@catalog.reads[read_index], @catalog.plan)
  } else {
    @catalog.ranges_served_by(read_index)
  }

  if @traffic.progress[read_index].state is :waiting {
    @traffic.move(read_index, outcome, @catalog)
  } else {
    land(read_index, outcome, edit @traffic, edit @cancellations, @catalog)
  }

  @tally.close(read_index, served, @catalog)
}

// This is the only way that a read leaves flight. It isn't a method, since the schedule's claims
// may not hold again until the tally has been told.
fn land(
  read_index: Size,
  state: State,
  edit traffic: Traffic,
  edit any_cancellations: Cancellations?,
  catalog: Catalog,
) {
  proved require traffic.progress.get(read_index)?.state == :in_flight
  proved require if any_cancellations is some(cancellations) {
    cancellations.is_for(catalog)
      and read_index < catalog.reads.size
      and cancellations.is_in_flight(read_index)
  }

  traffic.move(read_index, state, catalog)
  if edit any_cancellations is some(cancellations) { cancellations.land(read_index, catalog) }
}

// The canceled ranges whose reports were waiting for a read that has now landed.
fn Schedule.ranges_held_by(self, read_index: Size) -> List<Size> {
  proved require read_index < @traffic.progress.size
  claim every index in result { @has_canceled(index) }
  claim every first: Size {
    if @lags_after(read_index, first) { @lags_by(result, first) }
  }

  cancellations = @cancellations else return []
  cancellations.ranges_held_by(@catalog.reads[read_index], @catalog.plan)
}

// Every call that can settle a range ends with this, and nothing else orders the reports. It
// releases the canceled ranges that nothing holds up any more, and then sorts all that the call has
// settled, which are those from `first` on. `changed` has any range that the call canceled, and
// those that were held by a read that it landed.
fn Schedule.queue_reports(edit self, changed: [Size], first: Size) {
  proved require first <= @tally.settled.size and every index in changed { @has_canceled(index) }
  claim @only_released(first, old self)
  claim if (old self).lags_by(changed, first) { @is_prompt() }

  if edit @cancellations is some(cancellations) {
    cancellations.release(changed, first, edit @tally, @catalog)
  }

  @tally.sort_from(first, @catalog.plan.ranges)
}
