// Keeps later reads out of canceled ranges' destinations, and decides when to release each range.
// Which ones are canceled is recorded in the tally, and `agrees_with` ties the indexes here to it.
part proofs/canceling

import ./catalog { Catalog, can_take_over, have_byte }
import ./flights { Flights }
import ./layout { Read }
import ./live_chains { LiveChains }
import ./plan { Plan }
import ./ranges { Range, is_by_offset }
import ./roster { Roster, are_listed }
import ./route { Route, Routing, avoid, find_route, keeping }
import ./sharing { Sharing, is_free }
import ./status { Status, was_canceled_at }
import ./tally { Tally }

pub type Cancellations {
  // Between calls, each range that isn't empty is on one of these four. So no read has to visit a
  // canceled range that it can't release.
  pub readonly uncanceled: Roster,
  blocked: Roster,            // These wait for a range that shares their destination.
  pub readonly held: Roster,  // These only wait for a read in flight.
  released: Roster,
  pub readonly flights: Flights,
  // These are for the reads in flight that are pieces, or were sent after one of their ranges was
  // canceled. The caller may have passed a read's scatter list on, so it mustn't change.
  pub readonly routes: Map<Size, Route> = Map(),
  sharing: Sharing,
  chains: LiveChains? = none,  // This is none until a read is replaced by pieces.
}
  claim every index, flag in @blocked.is_listed { not flag or @has_canceled(index) }
  claim every index, flag in @held.is_listed { not flag or @has_canceled(index) }

// Nothing is canceled yet.
pub fn Cancellations.new(catalog: Catalog, is_in_flight: [Bool], tally: Tally) -> Cancellations {
  proved require tally.is_for(catalog) and tally.has_canceled_none()
  proved require is_in_flight.size == catalog.reads.size == catalog.first_piece
  proved require every j, flag in is_in_flight { not flag or tally.is_open[j] }
  claim result.is_for(catalog) and result.agrees_with(tally, catalog)
  claim result.lags_by([], tally.settled, catalog)
  claim every j, flag in is_in_flight { result.is_in_flight(j) == flag }

  plan = catalog.plan
  ranges = plan.ranges
  nobody = Roster(plan, is_listed: false)
  Cancellations {
    uncanceled: Roster(plan, is_listed: true),
    blocked: nobody,
    held: nobody,
    released: nobody,
    flights: Flights(is_in_flight, catalog),
    sharing: Sharing(ranges, List.filled_by(ranges.size, index => not tally.has_settled(index))),
  }
}

// Takes a range off the uncanceled roster. `release` then puts it on one of the others.
pub fn Cancellations.add(edit self, range_index: Size, catalog: Catalog) {
  proved require @is_for(catalog) and range_index < catalog.plan.ranges.size
  proved require catalog.plan.ranges[range_index].size > 0
  claim @is_for(catalog)
    and @uncanceled.is_listed == (old @uncanceled.is_listed).with_item_at(range_index, false)
  claim @has_reports_of(old self) and identical(@flights, old @flights)
  claim @protects_as_much_as(old self, catalog)

  @uncanceled.set(range_index, false, catalog)
  if edit @chains is some(chains) { chains.cancel(range_index, catalog) }
}

// The ranges that want a read's bytes and aren't canceled, in order of their offsets.
pub fn Cancellations.ranges_served_by(self, request: Read, plan: Plan) -> List<Size> {
  proved require @uncanceled.is_for(plan) and request.size >= 1
  claim is_by_offset(result, plan.ranges) and every index, range in plan.ranges {
    result.has(index)
      == (range.overlaps(request.offset, request.end()) and not @has_canceled(index))
  }

  @uncanceled.wanting(request.offset, request.end(), plan)
}

// The canceled ranges whose reports wait for this read, and perhaps for others in flight.
pub fn Cancellations.ranges_held_by(self, request: Read, plan: Plan) -> List<Size> {
  proved require @held.is_for(plan) and request.size >= 1
  claim are_listed(result, request.offset, request.end(), plan.ranges, @held.is_listed)

  @held.wanting(request.offset, request.end(), plan)
}

// How a read in flight was sent, or how any other would be sent now.
pub fn Cancellations.routing_of(self, read_index: Size, catalog: Catalog) -> Routing {
  proved require @is_for(catalog) and read_index < catalog.reads.size
  spec request = catalog.reads[read_index]
  claim if @is_in_flight(read_index) {
    result is not :no_list_fits and identical(result.route(), @routes.get(read_index))
  } else {
    match result {
      :as_cataloged => not catalog.is_piece(read_index) and @has_released_none(request, catalog)
      :routed(route) => @allows(route, request, catalog)
      :no_list_fits => true
    }
  }

  if @flights.has(read_index, catalog) {
    if @routes.get(read_index) is some(route) { :routed(route) } else { :as_cataloged }
  } else if catalog.is_piece(read_index) {
    @route_piece(read_index, catalog)
  } else {
    @route_cataloged(catalog.reads[read_index], catalog.plan)
  }
}

// One of the plan's reads, or a part, has the catalog's list to fall back on.
fn Cancellations.route_cataloged(self, request: Read, plan: Plan) -> Routing {
  proved require @has_rosters_for(plan) and request.size >= 1

  if not @has_canceled_any_of(request, plan) { return :as_cataloged }
  if @route_around_canceled(request, plan) is some(route) { return :routed(route) }
  if @may_serve_all(request, plan) { :as_cataloged } else { :no_list_fits }
}

// A piece has no list in the catalog, so it always needs a route.
fn Cancellations.route_piece(self, read_index: Size, catalog: Catalog) -> Routing {
  proved require @has_rosters_for(catalog.plan)

  plan = catalog.plan
  piece = catalog.reads[read_index]

  // A piece may be replaced over and over, so finding that out mustn't take a visit to its ranges.
  chains = @chains else panic("pieces are made from the chains")
  if chains.fits(piece, plan) and @route_around_canceled(piece, plan) is some(route) {
    return :routed(route)
  }

  if not @may_serve_all(piece, plan) { return :no_list_fits }
  served = catalog.ranges_served_by(read_index)
  route = find_route(piece, served, plan, proof_only(plan.ranges)) else return :no_list_fits
  Routing.routed(route)
}

fn Cancellations.route_around_canceled(self, request: Read, plan: Plan) -> Route? {
  proved require @has_rosters_for(plan) and request.size >= 1

  served = @ranges_served_by(request, plan)
  find_route(request, served, plan, proof_only(keeping(plan.ranges, @uncanceled.is_listed)))
}

fn Cancellations.has_canceled_any_of(self, request: Read, plan: Plan) -> Bool {
  proved require @has_rosters_for(plan)

  @released.wants(request.offset, request.end(), plan)
    or @held.wants(request.offset, request.end(), plan)
    or @blocked.wants(request.offset, request.end(), plan)
}

// Until one of a read's canceled ranges is released, their destinations can still keep it whole.
fn Cancellations.may_serve_all(self, request: Read, plan: Plan) -> Bool {
  proved require @has_rosters_for(plan)

  not @released.wants(request.offset, request.end(), plan)
}

// The pieces that take the place of a read that no longer fits. Their routes have the real number
// of entries.
pub fn Cancellations.pieces_of(
  edit self,
  whole: Read,
  statuses: [Status],
  catalog: Catalog,
) -> List<Read> {
  proved require @is_for(catalog) and @is_index_of(statuses)
  claim identical(self, Cancellations { ..old self, chains: @chains })
  claim can_take_over(result, whole, catalog.plan.ranges, statuses)
  claim every piece in result { piece.segment_count == 1 }

  if @chains is none { @chains = LiveChains(catalog, statuses) }
  chains = @chains else panic("they've just been made")
  var pieces = List<Read>(), end = whole.offset
  while @uncanceled.next_wanted(end, catalog.plan) is some(offset) and offset < whole.end() {
    decreases whole.end() - end
    invariant whole.offset <= end <= whole.end()
    invariant every piece in pieces { piece.segment_count == 1 and piece.end() <= end }
    invariant every j, piece in pieces {
      1 <= piece.size < whole.size
        and whole.offset <= piece.offset
        and every i in 0..j { pieces[i].end() <= piece.offset }
    }

    invariant every index, range in catalog.plan.ranges {
      @has_canceled(index) or every byte in max(range.offset, whole.offset)..min(range.end(), end) {
        have_byte(pieces, byte)
      }
    }

    end = chains.piece_end(offset, whole.end(), catalog.plan)
    if not offset < end <= whole.end() or end - offset == whole.size {
      panic("a piece is some of its read")
    }

    pieces.push(Read { offset, size: end - offset, first_segment: 0, segment_count: 1 })
  }

  pieces
}

// Says that a read is in flight. Returns false, and changes nothing, if no list fits it.
pub fn Cancellations.depart(
  edit self,
  read_index: Size,
  catalog: Catalog,
  tally: ProofOnly<Tally>,
) -> Bool {
  proved require tally.is_for(catalog) and @agrees_with(tally, catalog)
  proved require @is_for(catalog) and read_index < catalog.reads.size
  proved require every index, range in catalog.plan.ranges {
    not range.overlaps(catalog.reads[read_index].offset, catalog.reads[read_index].end())
      or @is_needed_or_canceled(index)
  }

  proved require @flights.miss(catalog.reads[read_index], catalog, read_index)
  claim @is_for(catalog) and @only_moved(read_index, old self)
  claim if result { @is_in_flight(read_index) } else { identical(self, old self) }
  claim @agrees_with(tally, catalog)

  match @routing_of(read_index, catalog) {
    :as_cataloged => {}
    :routed(route) => @routes[read_index] = route
    :no_list_fits => return false
  }

  @flights.set(read_index, true, catalog)
  true
}

// Says that a read is no longer in flight.
pub fn Cancellations.land(edit self, read_index: Size, catalog: Catalog) {
  proved require @is_for(catalog) and read_index < catalog.reads.size
  proved require @is_in_flight(read_index)
  claim @is_for(catalog) and @only_moved(read_index, old self) and not @is_in_flight(read_index)
  claim @protects_as_much_as(old self, catalog)

  @flights.set(read_index, false, catalog)
  @routes.swap_remove(read_index)
}

// Settles the canceled ranges that nothing holds up any more. Since the last call, those from
// `first` on in the tally have been settled, and those in `changed` canceled or were held by a
// read that has landed.
pub fn Cancellations.release(
  edit self,
  changed: [Size],
  first: Size,
  edit tally: Tally,
  catalog: Catalog,
) {
  proved require @is_for(catalog) and tally.is_for(catalog) and @agrees_with(tally, catalog)
  proved require first <= tally.settled.size and every index in changed { @has_canceled(index) }
  claim @is_for(catalog) and @agrees_with(tally, catalog) and @only_released(old self)
  claim tally.has_only_released(old tally)
  spec was_prompt = (old self).lags_by(changed, (old tally).settled[..first], catalog)
  claim if was_prompt { @lags_by([], tally.settled, catalog) }

  var freed = List<Size>()
  gone = changed + tally.settled[first..]
  for done, index in gone {
    invariant every other, flag in old @sharing.is_needed {
      @sharing.is_needed[other] == (flag and not gone[..done].has(other))
    }

    invariant every other in 0..catalog.plan.ranges.size {
      @sharing.is_watched(other) or freed.has(other) or not (old @sharing).is_watched(other)
    }

    @sharing.vacate(index, edit freed)
  }

  candidates = changed + freed
  for done, index in candidates {
    invariant @is_for(catalog) and @agrees_with(tally, catalog) and @only_released(old self)
    invariant if was_prompt {
      @knows_all(tally.settled) and @wait_but_for(candidates[done..], catalog)
    }

    if tally.statuses[index] is not :canceled { continue }
    is_blocked = not @sharing.watch(index)
    @blocked.set(index, is_blocked, catalog)
    if is_blocked { continue }

    is_held = @flights.have_bytes_for(catalog.plan.ranges[index], catalog)
    @held.set(index, is_held, catalog)
    if is_held { continue }

    @released.set(index, true, catalog)
    tally.release(index)
  }
}
