// Why no read reaches the destination of a range that has been released, and why none is
// left waiting.
part of canceling

pub spec fn Cancellations.is_in_flight(self, read_index: Int) -> Bool {
  @flights.includes(read_index)
}

pub spec fn Cancellations.has_canceled(self, index: Int) -> Bool {
  @uncanceled.is_listed.get(index) == false
}

pub spec fn Cancellations.is_index_of(self, statuses: [Status]) -> Bool {
  @uncanceled.is_listed.size == statuses.size
    and @released.is_listed.size == statuses.size
    and every index, status in statuses {
      @has_canceled(index) == was_canceled_at(index, statuses)
        and @released.is_listed[index] == (status is :released)
    }
}

spec fn Cancellations.has_rosters_for(self, plan: Plan) -> Bool {
  @uncanceled.is_for(plan)
    and @blocked.is_for(plan)
    and @held.is_for(plan)
    and @released.is_for(plan)
}

pub spec fn Cancellations.is_for(self, catalog: Catalog) -> Bool {
  @has_rosters_for(catalog.plan)
    and (every index, flag in @released.is_listed { not flag or @has_canceled(index) })
    and (every index, range in catalog.plan.ranges { range.size > 0 or not @has_canceled(index) })
    and @flights.is_for(catalog)
    and @sharing.ranges == catalog.plan.ranges
    and @has_routes_for(catalog)
}

spec fn Cancellations.has_routes_for(self, catalog: Catalog) -> Bool {
  opaque

  (every j: Size { not @routes.has(j) or @is_in_flight(j) }) and every j, request in catalog.reads {
    if @routes.get(j) is some(route) {
      route.is_for(request, catalog.plan) and every index, range in catalog.plan.ranges {
        @has_canceled(index) or route.kept.get(index) == range
      }
    } else {
      j < catalog.first_piece or not @is_in_flight(j)
    }
  }
}

spec fn Cancellations.has_released_none(self, request: Read, catalog: Catalog) -> Bool {
  every index, range in catalog.plan.ranges {
    @released.is_listed.get(index) != true or not range.overlaps(request.offset, request.end())
  }
}

// The route leaves out the canceled ranges, or else none of the read's has been released.
spec fn Cancellations.allows(self, route: Route, request: Read, catalog: Catalog) -> Bool {
  route.is_for(request, catalog.plan)
    and (route.kept == keeping(catalog.plan.ranges, @uncanceled.is_listed)
      or (route.kept == catalog.plan.ranges and @has_released_none(request, catalog)))
}

// The range is canceled, and neither a read in flight nor a range that's needed has its
// destination.
pub spec fn Cancellations.protects(self, index: Int, catalog: Catalog) -> Bool {
  opaque

  range = catalog.plan.ranges.get(index) else return false
  @has_canceled(index)
    and is_free(range, catalog.plan.ranges, @sharing.is_needed)
    and every j, request in catalog.reads {
      if @is_in_flight(j) and range.overlaps(request.offset, request.end()) {
        @routes.get(j) is some(route) and avoid(route.kept, range, request)
      }
    }
}

pub spec fn Cancellations.protects_as_much_as(
  self,
  earlier: Cancellations,
  catalog: Catalog,
) -> Bool {
  every index in 0..catalog.plan.ranges.size {
    if earlier.protects(index, catalog) { @protects(index, catalog) }
  }
}

pub spec fn Cancellations.is_needed_or_canceled(self, index: Int) -> Bool {
  @sharing.is_needed.get(index) == true or @has_canceled(index)
}

pub spec fn Cancellations.knows_needs(self, settled: [Size]) -> Bool {
  every index in 0..@uncanceled.is_listed.size {
    @is_needed_or_canceled(index) or settled.has(index)
  }
}

pub spec fn Cancellations.agrees_with(self, tally: Tally, catalog: Catalog) -> Bool {
  @is_index_of(tally.statuses)
    and @knows_needs(tally.settled)
    and every index, status in tally.statuses {
      status is not :released or @protects(index, catalog)
    }
}

pub spec fn Cancellations.only_moved(self, read_index: Int, earlier: Cancellations) -> Bool {
  @uncanceled.is_listed == earlier.uncanceled.is_listed
    and @has_reports_of(earlier)
    and every j: Size {
      j == read_index or @is_in_flight(j) == earlier.is_in_flight(j)
    }
}

// No range has come any closer to its report, or gone further from it.
pub spec fn Cancellations.has_reports_of(self, earlier: Cancellations) -> Bool {
  identical(@sharing, earlier.sharing)
    and identical(@released, earlier.released)
    and identical(@blocked, earlier.blocked)
    and identical(@held, earlier.held)
}

spec fn Cancellations.only_released(self, earlier: Cancellations) -> Bool {
  identical(self, Cancellations {
    ..earlier,
    sharing: @sharing,
    blocked: @blocked,
    held: @held,
    released: @released,
  })
}

// If the range is canceled, it has been released, or will be looked at again when something ends.
spec fn Cancellations.is_waiting(self, index: Int, range: Range, catalog: Catalog) -> Bool {
  not @has_canceled(index)
    or @released.is_listed.get(index) == true
    or (@blocked.is_listed.get(index) == true and @sharing.is_watched(index))
    or (@held.is_listed.get(index) == true and @flights.serve(range, catalog))
}

spec fn Cancellations.wait_but_for(self, changed: [Size], catalog: Catalog) -> Bool {
  every index, range in catalog.plan.ranges {
    @is_waiting(index, range, catalog) or changed.has(index)
  }
}

// No range is needed once it's canceled or settled.
spec fn Cancellations.knows_all(self, settled: [Size]) -> Bool {
  every index, flag in @sharing.is_needed {
    not flag or not (@has_canceled(index) or settled.has(index))
  }
}

// Both of those hold, apart from the ranges in `changed`.
pub spec fn Cancellations.lags_by(
  self,
  changed: [Size],
  settled: [Size],
  catalog: Catalog,
) -> Bool {
  @wait_but_for(changed, catalog) and every index, flag in @sharing.is_needed {
    not flag or changed.has(index) or not (@has_canceled(index) or settled.has(index))
  }
}

// Or apart from those that were held by a read that has landed.
pub spec fn Cancellations.lags_after(
  self,
  request: Read,
  settled: [Size],
  catalog: Catalog,
) -> Bool {
  @knows_all(settled) and every index, range in catalog.plan.ranges {
    @is_waiting(index, range, catalog)
      or (@held.is_listed.get(index) == true and range.overlaps(request.offset, request.end()))
  }
}

pub proof fn more_pieces(cancellations: Cancellations, catalog: Catalog, earlier: Catalog) {
  require cancellations.is_for(earlier), catalog.continues(earlier)
  claim cancellations.is_for(catalog)
    and every j: Size { j < earlier.reads.size or not cancellations.is_in_flight(j) }
  claim every index, range in catalog.plan.ranges {
    cancellations.protects(index, catalog) == cancellations.protects(index, earlier)
      and cancellations.flights.serve(range, catalog) == cancellations.flights.serve(range, earlier)
  }

  flights.more_pieces(cancellations.flights, catalog, earlier)
}

// A canceled range that hasn't been released has a reason to wait.
pub proof fn waits_for_a_reason(
  cancellations: Cancellations,
  index: Size,
  tally: Tally,
  catalog: Catalog,
) {
  require cancellations.is_for(catalog),
    tally.is_for(catalog),
    cancellations.agrees_with(tally, catalog)
  require cancellations.lags_by([], tally.settled, catalog)
  require index < tally.ranges.size, tally.statuses[index] is :canceled
  claim cancellations.flights.serve(tally.ranges[index], catalog) or not tally.is_last(index)

  if cancellations.sharing.is_watched(index) {
    sharing.watched_is_shared(cancellations.sharing, index)
  }
}
