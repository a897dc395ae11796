// Keeps track of which ranges are canceled, keeps later reads out of their destinations, and
// decides when each one can be reported.
part proofs/canceling

import ./catalog { Catalog }
import ./layout { Read }
import ./peaks { Peaks }
import ./plan { Plan }
import ./ranges { Range }
import ./roster { Roster, are_listed }
import ./route { Route, avoid, shortest_list, without }
import ./sharing { Sharing, is_free }
import ./tally { Tally }

pub type Cancellations {
  pub readonly is_canceled: List<Bool>,
  // With these, no read has to visit a canceled range that it can't release.
  canceled: Roster,
  uncanceled: Roster,
  released: Roster,
  held: Roster,    // These have free destinations, and only wait for a read in flight.
  flights: Peaks,  // This has 1 for each read in flight, and 0 for the others.
  // These are for the reads in flight that were sent after one of their ranges was canceled. The
  // caller may have passed a read's scatter list on, so it mustn't change.
  pub readonly routes: Map<Size, Route> = Map(),
  sharing: Sharing,
}

// Nothing is canceled yet.
pub fn Cancellations.new(catalog: Catalog, is_in_flight: [Bool], tally: Tally) -> Cancellations {
  proved require tally.is_for(catalog) and is_in_flight.size == catalog.reads.size
  claim result.is_for(catalog) and result.knows_needs(tally.settled)
  claim result.is_canceled.size == catalog.plan.ranges.size and not result.is_canceled.has(true)
  claim every j, flag in is_in_flight { result.has_sent(j) == flag }

  plan = catalog.plan
  ranges = plan.ranges
  nobody = Roster(plan, is_listed: false)
  Cancellations {
    is_canceled: List.filled(ranges.size, false),
    canceled: nobody,
    uncanceled: Roster(plan, is_listed: true),
    released: nobody,
    held: nobody,
    flights: Peaks(List<Size>.filled_by(is_in_flight.size, j => Int(is_in_flight[j]))),
    sharing: Sharing(ranges, List.filled_by(ranges.size, index => not tally.has_settled(index))),
  }
}

pub fn Cancellations.add(edit self, range_index: Size, catalog: Catalog) {
  proved require @is_for(catalog) and range_index < @is_canceled.size
  claim identical(self, Cancellations {
    ..old self,
    is_canceled: @is_canceled,
    canceled: @canceled,
    uncanceled: @uncanceled,
  })

  claim @is_for(catalog) and @is_canceled == (old @is_canceled).with_item_at(range_index, true)

  @is_canceled[range_index] = true
  @canceled.set(range_index, true, catalog)
  @uncanceled.set(range_index, false, catalog)
}

// The ranges that want a read's bytes and aren't canceled, in order of their offsets.
pub fn Cancellations.ranges_served_by(self, request: Read, plan: Plan) -> List<Size> {
  @uncanceled.wanting(request.offset, request.end(), plan)
}

// The canceled ranges whose reports wait for this read, and perhaps for others in flight.
pub fn Cancellations.ranges_held_by(self, request: Read, plan: Plan) -> List<Size> {
  @held.wanting(request.offset, request.end(), plan)
}

// A read's route, or none if it leaves out no range.
pub fn Cancellations.route_of(self, read_index: Size, catalog: Catalog) -> Route? {
  proved require @is_for(catalog) and read_index < catalog.reads.size
  spec whole = catalog.reads[read_index]
  claim if @has_sent(read_index) {
    identical(result, @routes.get(read_index))
  } else if result is some(detour) {
    detour.kept == without(catalog.plan.ranges, @is_canceled)
      and (detour.segments.size == 0 or detour.is_for(whole, catalog.plan))
  } else {
    every index, range in catalog.plan.ranges {
      not @is_canceled[index]
        or not @released.is_listed[index]
        or not range.overlaps(whole.offset, whole.end())
    }
  }

  if @flights.heights[read_index] > 0 { return @routes.get(read_index) }
  plan = catalog.plan
  request = catalog.reads[read_index]
  if not @canceled.wants(request.offset, request.end(), plan) { return none }

  served = @ranges_served_by(request, plan)
  kept: ProofOnly<List<Range>> = proof_only(without(plan.ranges, @is_canceled))
  list =
    shortest_list(request, served, plan.ranges, plan.profile.max_segments, plan.scratch_limit, kept)

  // Until a canceled range is reported, its destination can still save the read from being cut.
  if list is none and not @released.wants(request.offset, request.end(), plan) { return none }
  Route { served, segments: list else [], kept }
}

// Says that a read is in flight. Returns false, and changes nothing, if its route has no list.
pub fn Cancellations.depart(
  edit self,
  read_index: Size,
  catalog: Catalog,
  tally: ProofOnly<Tally>,
) -> Bool {
  proved require tally.is_for(catalog) and @agrees_with(tally, catalog)
  proved require @is_for(catalog) and read_index < catalog.reads.size
  proved require every index, range in catalog.plan.ranges {
    not range.overlaps(catalog.reads[read_index].offset, catalog.reads[read_index].end())
      or @is_needed_or_canceled(index)
  }

  claim @is_for(catalog) and @only_moved(read_index, old self)
  claim if result { @has_sent(read_index) } else { identical(self, old self) }
  claim @agrees_with(tally, catalog)

  if @route_of(read_index, catalog) is some(detour) {
    if detour.segments.is_empty() { return false }
    @routes[read_index] = detour
  }

  @flights.set(read_index, 1)
  true
}

// Says that a read is no longer in flight.
pub fn Cancellations.land(edit self, read_index: Size, catalog: Catalog) {
  proved require @is_for(catalog) and read_index < catalog.reads.size
  claim @is_for(catalog) and @only_moved(read_index, old self)
  claim @protects_as_much_as(old self, catalog)

  @flights.set(read_index, 0)
  @routes.swap_remove(read_index)
}

// Settles the canceled ranges that nothing holds up any more. Since the last call, those from
// `first` on in the tally have been settled, and those in `changed` canceled or were held by a
// read that has landed.
pub fn Cancellations.release(
  edit self,
  changed: [Size],
  first: Size,
  edit tally: Tally,
  catalog: Catalog,
) {
  proved require @is_for(catalog) and tally.is_for(catalog) and @agrees_with(tally, catalog)
  claim @is_for(catalog) and @agrees_with(tally, catalog)
  claim identical(self, Cancellations { ..old self, sharing: @sharing })
  claim tally.has_only_released(old tally)

  var freed = List<Size>()
  for index in changed + tally.settled[first..] {
    invariant @sharing.ranges == old @sharing.ranges and @knows_needs(tally.settled)
    invariant every other, flag in @sharing.is_needed {
      not flag or (old @sharing.is_needed)[other]
    }

    @sharing.vacate(index, edit freed)
  }

  for index in changed + freed {
    invariant identical(self, Cancellations { ..old self, sharing: @sharing })
    invariant @sharing.ranges == old @sharing.ranges and @agrees_with(tally, catalog)

    if tally.has_settled(index) or not @is_canceled[index] or not @sharing.watch(index) { continue }
    is_held = @is_in_flight(catalog.plan.ranges[index], catalog)
    @held.set(index, is_held, catalog)
    if is_held { continue }
    @released.set(index, true, catalog)
    tally.release(index)
  }
}

// Whether a read with any of the range's bytes is in flight.
fn Cancellations.is_in_flight(self, range: Range, catalog: Catalog) -> Bool {
  claim result or every j, request in catalog.reads {
    not @has_sent(j) or not range.overlaps(request.offset, request.end())
  }

  planned = catalog.planned_within(range.offset, range.end())
  parts = catalog.parts_within(range.offset, range.end())
  [planned, parts].any(reads => @flights.first_above(0, reads.first) < reads.end)
}
