// The reads in flight, in which one that has any of a range's bytes is quick to find.
import ./catalog { Catalog, share_bytes }
import ./layout { Read }
import ./marks { Marks }
import ./ranges { Range }
import ./tally { are_disjoint }

pub type Flights { marks: Marks }

pub spec fn Flights.includes(self, read_index: Int) -> Bool { @marks.include(read_index) }

pub spec fn Flights.is_for(self, catalog: Catalog) -> Bool {
  opaque

  @marks.are_for(catalog)
    and every j, request in catalog.reads { not @includes(j) or @miss(request, catalog, j) }
}

// No read in flight but `except` has any of these bytes.
pub spec fn Flights.miss(self, request: Read, catalog: Catalog, except: Int) -> Bool {
  every j, other in catalog.reads {
    j == except or not @includes(j) or not share_bytes(request, other)
  }
}

// A read in flight has some of the range's bytes.
pub spec fn Flights.serve(self, range: Range, catalog: Catalog) -> Bool {
  any j, request in catalog.reads {
    @includes(j) and range.overlaps(request.offset, request.end())
  }
}

pub proof fn more_pieces(flights: Flights, catalog: Catalog, earlier: Catalog) {
  require flights.is_for(earlier), catalog.continues(earlier)
  claim flights.is_for(catalog)
    and every j: Size { j < earlier.reads.size or not flights.includes(j) }
}

// There are no pieces yet.
pub fn Flights.new(is_in_flight: [Bool], catalog: Catalog) -> Flights {
  proved require is_in_flight.size == catalog.reads.size == catalog.first_piece
  proved require are_disjoint(catalog.reads, is_in_flight)
  claim result.is_for(catalog) and every j, flag in is_in_flight { result.includes(j) == flag }

  Flights { marks: Marks(is_in_flight) }
}

pub fn Flights.has(self, read_index: Size, catalog: Catalog) -> Bool {
  proved require @is_for(catalog) and read_index < catalog.reads.size
  claim result == @includes(read_index)

  @marks.has(read_index, catalog)
}

pub fn Flights.set(edit self, read_index: Size, is_in_flight: Bool, catalog: Catalog) {
  proved require @is_for(catalog) and read_index < catalog.reads.size
  proved require @includes(read_index) or @miss(catalog.reads[read_index], catalog, read_index)
  claim @is_for(catalog) and every j in 0..catalog.reads.size {
    @includes(j) == if j == read_index { is_in_flight } else { (old self).includes(j) }
  }

  @marks.set(read_index, is_in_flight, catalog)
}

pub fn Flights.have_bytes_for(self, range: Range, catalog: Catalog) -> Bool {
  proved require @is_for(catalog) and range.size > 0
  claim result == @serve(range, catalog)

  planned = catalog.planned_within(range.offset, range.end())
  first = @marks.first_from(planned.first) else return false
  if has_bytes_for(catalog.reads[first], range) { return true }

  // There may be a million parts to search, and mostly none is in flight.
  if @marks.first_from(catalog.plan.reads.size) is none { return false }
  parts = catalog.parts_within(range.offset, range.end())
  @marks.first_from(parts.first) is some(later) and has_bytes_for(catalog.reads[later], range)
}

fn has_bytes_for(request: Read, range: Range) -> Bool {
  request.offset < range.end() and range.offset < request.end()
}
