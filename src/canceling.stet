// Keeps track of which ranges are canceled, keeps later reads out of their destinations, and
// decides when each one can be reported.
import ./catalog { Catalog }
import ./peaks { Peaks }
import ./ranges { Range }
import ./route { Route, shortest_list, without }
import ./sharing { Sharing }
import ./tally { Tally }

pub type Cancellations {
  pub readonly is_canceled: List<Bool>,
  flights: Peaks,  // This has 1 for each read in flight, and 0 for the others.
  // These are for the reads in flight that were sent after one of their ranges was canceled. The
  // caller may have passed a read's scatter list on, so it mustn't change.
  routes: Map<Size, Route> = Map(),
  sharing: Sharing,
}

// Nothing is canceled yet.
pub fn Cancellations.new(catalog: Catalog, is_in_flight: [Bool], tally: Tally) -> Cancellations {
  ranges = catalog.plan.ranges
  Cancellations {
    is_canceled: List.filled(ranges.size, false),
    flights: Peaks(List<Size>.filled_by(is_in_flight.size, j => Int(is_in_flight[j]))),
    sharing: Sharing(ranges, List.filled_by(ranges.size, index => not tally.has_settled(index))),
  }
}

pub fn Cancellations.add(edit self, range_index: Size) { @is_canceled[range_index] = true }

// A read's route, or none if it leaves out no range.
pub fn Cancellations.route_of(self, read_index: Size, catalog: Catalog) -> Route? {
  if @flights.heights[read_index] > 0 { return @routes.get(read_index) }
  wanting = catalog.ranges_served_by(read_index)
  if not wanting.any(index => @is_canceled[index]) { return none }

  plan = catalog.plan
  served = wanting.filter(index => not @is_canceled[index])
  kept: ProofOnly<List<Range>> = proof_only(without(plan.ranges, @is_canceled))
  request = catalog.reads[read_index]
  list =
    shortest_list(request, served, plan.ranges, plan.profile.max_segments, plan.scratch_limit, kept)
  Route { served, segments: list else [], kept }
}

// Says that a read is in flight. Returns false, and changes nothing, if its route has no list.
pub fn Cancellations.depart(edit self, read_index: Size, catalog: Catalog) -> Bool {
  if @route_of(read_index, catalog) is some(detour) {
    if detour.segments.is_empty() { return false }
    @routes[read_index] = detour
  }

  @flights.set(read_index, 1)
  true
}

// Says that a read is no longer in flight.
pub fn Cancellations.land(edit self, read_index: Size) {
  @flights.set(read_index, 0)
  @routes.swap_remove(read_index)
}

// Settles the canceled ranges that nothing holds up any more. Since the last call, those from
// `first` on in the tally have been settled, and those in `changed` canceled or had a read land.
pub fn Cancellations.release(
  edit self,
  take changed: List<Size>,
  first: Size,
  edit tally: Tally,
  catalog: Catalog,
) {
  changed.retain(index => @is_canceled[index])
  var freed = List<Size>()
  for index in changed + tally.settled[first..] { @sharing.vacate(index, edit freed) }
  for index in changed + freed {
    if tally.has_settled(index) or @is_in_flight(catalog.plan.ranges[index], catalog) { continue }
    if @is_canceled[index] and @sharing.watch(index) { tally.release(index) }
  }
}

// Whether a read with any of the range's bytes is.
fn Cancellations.is_in_flight(self, range: Range, catalog: Catalog) -> Bool {
  planned = catalog.planned_within(range.offset, range.end())
  parts = catalog.parts_within(range.offset, range.end())
  [planned, parts].any(reads => @flights.first_above(0, reads.first) < reads.end)
}
