// Why no read reaches the destination of a range that has been released.
part of canceling

pub spec fn Cancellations.has_sent(self, read_index: Int) -> Bool { @flights.includes(read_index) }

pub spec fn Cancellations.is_for(self, catalog: Catalog) -> Bool {
  @is_canceled.size == catalog.plan.ranges.size
    and @flights.is_for(catalog)
    and @sharing.ranges == catalog.plan.ranges
    and @has_routes_for(catalog)
}

spec fn Cancellations.has_routes_for(self, catalog: Catalog) -> Bool {
  opaque

  every j, request in catalog.reads {
    if @routes.get(j) is some(detour) {
      @has_sent(j)
        and detour.is_for(request, catalog.plan)
        and every index, range in catalog.plan.ranges {
          @is_canceled.get(index) == true or detour.kept.get(index) == range
        }
    }
  }
}

// The range is canceled, and neither a read in flight nor a range that's needed has its
// destination.
pub spec fn Cancellations.protects(self, index: Int, catalog: Catalog) -> Bool {
  opaque

  range = catalog.plan.ranges.get(index) else return false
  @is_canceled.get(index) == true
    and is_free(range, catalog.plan.ranges, @sharing.is_needed)
    and every j, request in catalog.reads {
      if @has_sent(j) and range.overlaps(request.offset, request.end()) {
        @routes.get(j) is some(detour) and avoid(detour.kept, range, request)
      }
    }
}

pub spec fn Cancellations.protects_as_much_as(
  self,
  earlier: Cancellations,
  catalog: Catalog,
) -> Bool {
  every index in 0..catalog.plan.ranges.size {
    if earlier.protects(index, catalog) { @protects(index, catalog) }
  }
}

pub spec fn Cancellations.is_needed_or_canceled(self, index: Int) -> Bool {
  @sharing.is_needed.get(index) == true or @is_canceled.get(index) == true
}

pub spec fn Cancellations.knows_needs(self, settled: [Size]) -> Bool {
  every index in 0..@is_canceled.size { @is_needed_or_canceled(index) or settled.has(index) }
}

pub spec fn Cancellations.agrees_with(self, tally: Tally, catalog: Catalog) -> Bool {
  @knows_needs(tally.settled)
    and every index, flag in tally.is_released { not flag or @protects(index, catalog) }
}

pub spec fn Cancellations.only_moved(self, read_index: Int, earlier: Cancellations) -> Bool {
  @is_canceled == earlier.is_canceled
    and identical(@sharing, earlier.sharing)
    and every j: Size { j == read_index or @has_sent(j) == earlier.has_sent(j) }
}
