// Keeps track of which ranges are canceled, keeps later reads out of their destinations, and
// decides when each one can be reported.
part proofs/canceling

import ./catalog { Catalog, can_replace }
import ./flights { Flights }
import ./layout { Read }
import ./live_runs { LiveRuns }
import ./plan { Plan }
import ./ranges { Range }
import ./roster { Roster, are_listed }
import ./route { Route, avoid, without }
import ./sharing { Sharing, is_free }
import ./tally { Tally }

pub type Cancellations {
  pub readonly is_canceled: List<Bool>,
  // With these, no read has to visit a canceled range that it can't release.
  canceled: Roster,
  uncanceled: Roster,
  released: Roster,
  held: Roster,  // These have free destinations, and only wait for a read in flight.
  pub readonly flights: Flights,
  // These are for the reads in flight that are pieces, or were sent after one of their ranges was
  // canceled. The caller may have passed a read's scatter list on, so it mustn't change.
  pub readonly routes: Map<Size, Route> = Map(),
  sharing: Sharing,
  runs: LiveRuns? = none,  // This is none until a read is replaced by pieces.
}

// Nothing is canceled yet.
pub fn Cancellations.new(catalog: Catalog, is_in_flight: [Bool], tally: Tally) -> Cancellations {
  proved require tally.is_for(catalog) and is_in_flight.size == catalog.reads.size
  claim result.is_for(catalog) and result.knows_needs(tally.settled)
  claim result.is_canceled.size == catalog.plan.ranges.size and not result.is_canceled.has(true)
  claim every j, flag in is_in_flight { result.has_sent(j) == flag }

  plan = catalog.plan
  ranges = plan.ranges
  nobody = Roster(plan, is_listed: false)
  Cancellations {
    is_canceled: List.filled(ranges.size, false),
    canceled: nobody,
    uncanceled: Roster(plan, is_listed: true),
    released: nobody,
    held: nobody,
    flights: Flights(is_in_flight, catalog),
    sharing: Sharing(ranges, List.filled_by(ranges.size, index => not tally.has_settled(index))),
  }
}

pub fn Cancellations.add(edit self, range_index: Size, catalog: Catalog) {
  proved require @is_for(catalog) and range_index < @is_canceled.size
  claim identical(self, Cancellations {
    ..old self,
    is_canceled: @is_canceled,
    canceled: @canceled,
    uncanceled: @uncanceled,
    runs: @runs,
  })

  claim @is_for(catalog) and @is_canceled == (old @is_canceled).with_item_at(range_index, true)

  @is_canceled[range_index] = true
  @canceled.set(range_index, true, catalog)
  @uncanceled.set(range_index, false, catalog)
  if edit @runs is some(live) { live.cancel(range_index, catalog) }
}

// The ranges that want a read's bytes and aren't canceled, in order of their offsets.
pub fn Cancellations.ranges_served_by(self, request: Read, plan: Plan) -> List<Size> {
  @uncanceled.wanting(request.offset, request.end(), plan)
}

// The canceled ranges whose reports wait for this read, and perhaps for others in flight.
pub fn Cancellations.ranges_held_by(self, request: Read, plan: Plan) -> List<Size> {
  @held.wanting(request.offset, request.end(), plan)
}

// A read's route, or none if it has the catalog's scatter list.
pub fn Cancellations.route_of(self, read_index: Size, catalog: Catalog) -> Route? {
  proved require @is_for(catalog) and read_index < catalog.reads.size
  spec whole = catalog.reads[read_index]
  claim if @has_sent(read_index) {
    identical(result, @routes.get(read_index))
  } else if result is some(detour) {
    detour.kept == without(catalog.plan.ranges, @is_canceled)
      and (detour.segments.size == 0 or detour.is_for(whole, catalog.plan))
  } else {
    every index, range in catalog.plan.ranges {
      not @is_canceled[index]
        or not @released.is_listed[index]
        or not range.overlaps(whole.offset, whole.end())
    }
  }

  if @flights.has(read_index, catalog) { return @routes.get(read_index) }
  plan = catalog.plan
  request = catalog.reads[read_index]
  is_piece = catalog.is_piece(read_index)
  if not is_piece and not @canceled.wants(request.offset, request.end(), plan) { return none }

  // A piece may be replaced over and over, so finding that out mustn't take a visit to its ranges.
  kept: ProofOnly<List<Range>> = proof_only(without(plan.ranges, @is_canceled))
  var detour = Route { served: [], segments: [], kept }
  if not (is_piece and @runs is some(live) and not live.fits(request, plan)) {
    detour = Route(request, @ranges_served_by(request, plan), plan, kept)
  }

  // Until a canceled range is reported, its destination can still keep the read whole.
  if not detour.segments.is_empty() or @released.wants(request.offset, request.end(), plan) {
    return detour
  }

  if not is_piece { return none }
  Route(request, catalog.ranges_served_by(read_index), plan, proof_only(plan.ranges))
}

// The pieces that take the place of a read that no longer fits. Their routes have the real number
// of entries.
pub fn Cancellations.pieces_of(edit self, whole: Read, catalog: Catalog) -> List<Read> {
  proved require @is_for(catalog)
  claim identical(self, Cancellations { ..old self, runs: @runs })
  claim can_replace(result, whole, catalog.plan.ranges, @is_canceled)
  claim every piece in result { piece.segment_count == 1 }

  if @runs is none { @runs = LiveRuns(catalog, @is_canceled) }
  live = @runs else panic("they've just been made")
  var pieces = List<Read>(), end = whole.offset
  while @uncanceled.next_wanted(end, catalog.plan) is some(offset) and offset < whole.end() {
    decreases whole.end() - end

    end = live.piece_end(offset, whole.end(), catalog.plan)
    if not offset < end <= whole.end() or end - offset == whole.size {
      panic("a piece is some of its read")
    }

    pieces.push(Read { offset, size: end - offset, first_segment: 0, segment_count: 1 })
  }

  pieces
}

// Says that a read is in flight. Returns false, and changes nothing, if its route has no list.
pub fn Cancellations.depart(
  edit self,
  read_index: Size,
  catalog: Catalog,
  tally: ProofOnly<Tally>,
) -> Bool {
  proved require tally.is_for(catalog) and @agrees_with(tally, catalog)
  proved require @is_for(catalog) and read_index < catalog.reads.size
  proved require every index, range in catalog.plan.ranges {
    not range.overlaps(catalog.reads[read_index].offset, catalog.reads[read_index].end())
      or @is_needed_or_canceled(index)
  }

  claim @is_for(catalog) and @only_moved(read_index, old self)
  claim if result { @has_sent(read_index) } else { identical(self, old self) }
  claim @agrees_with(tally, catalog)

  if @route_of(read_index, catalog) is some(detour) {
    if detour.segments.is_empty() { return false }
    @routes[read_index] = detour
  }

  @flights.set(read_index, true, catalog)
  true
}

// Says that a read is no longer in flight.
pub fn Cancellations.land(edit self, read_index: Size, catalog: Catalog) {
  proved require @is_for(catalog) and read_index < catalog.reads.size
  claim @is_for(catalog) and @only_moved(read_index, old self)
  claim @protects_as_much_as(old self, catalog)

  @flights.set(read_index, false, catalog)
  @routes.swap_remove(read_index)
}

// Settles the canceled ranges that nothing holds up any more. Since the last call, those from
// `first` on in the tally have been settled, and those in `changed` canceled or were held by a
// read that has landed.
pub fn Cancellations.release(
  edit self,
  changed: [Size],
  first: Size,
  edit tally: Tally,
  catalog: Catalog,
) {
  proved require @is_for(catalog) and tally.is_for(catalog) and @agrees_with(tally, catalog)
  claim @is_for(catalog) and @agrees_with(tally, catalog)
  claim identical(self, Cancellations { ..old self, sharing: @sharing })
  claim tally.has_only_released(old tally)

  var freed = List<Size>()
  for index in changed + tally.settled[first..] {
    invariant @sharing.ranges == old @sharing.ranges and @knows_needs(tally.settled)
    invariant every other, flag in @sharing.is_needed {
      not flag or (old @sharing.is_needed)[other]
    }

    @sharing.vacate(index, edit freed)
  }

  for index in changed + freed {
    invariant identical(self, Cancellations { ..old self, sharing: @sharing })
    invariant @sharing.ranges == old @sharing.ranges and @agrees_with(tally, catalog)

    if tally.has_settled(index) or not @is_canceled[index] or not @sharing.watch(index) { continue }
    is_held = @flights.have_bytes_for(catalog.plan.ranges[index], catalog)
    @held.set(index, is_held, catalog)
    if is_held { continue }
    @released.set(index, true, catalog)
    tally.release(index)
  }
}
