// The reads in flight, in which one that has any of a range's bytes is quick to find.
import ./catalog { Catalog, Span, share_bytes }
import ./layout { Read }
import ./peaks { Peaks }
import ./ranges { Range }
import ./tally { are_disjoint }

// At the last leaf of each read in flight, this has one more than its index. The others have 0.
pub type Flights { marks: Peaks }

pub spec fn Flights.includes(self, read_index: Int) -> Bool {
  opaque

  read_index >= 0 and any mark in @marks.heights { mark == read_index + 1 }
}

pub spec fn Flights.is_for(self, catalog: Catalog) -> Bool {
  opaque

  @marks.heights.size == catalog.first_piece
    and (every leaf, mark in @marks.heights {
      mark == 0 or (mark <= catalog.reads.size and catalog.leaves_of(mark - 1).end == leaf + 1)
    })
    and every j, request in catalog.reads { not @includes(j) or @miss(request, catalog, j) }
}

// No read in flight but `except` has any of these bytes.
pub spec fn Flights.miss(self, request: Read, catalog: Catalog, except: Int) -> Bool {
  every j, other in catalog.reads {
    j == except or not @includes(j) or not share_bytes(request, other)
  }
}

// A read in flight has some of the range's bytes.
pub spec fn Flights.serve(self, range: Range, catalog: Catalog) -> Bool {
  any j, request in catalog.reads {
    @includes(j) and range.overlaps(request.offset, request.end())
  }
}

pub proof fn more_pieces(flights: Flights, catalog: Catalog, earlier: Catalog) {
  require flights.is_for(earlier), catalog.continues(earlier)
  claim flights.is_for(catalog)
    and every j: Size { j < earlier.reads.size or not flights.includes(j) }
}

// There are no pieces yet.
pub fn Flights.new(is_in_flight: [Bool], catalog: Catalog) -> Flights {
  proved require is_in_flight.size == catalog.reads.size == catalog.first_piece
  proved require are_disjoint(catalog.reads, is_in_flight)
  claim result.is_for(catalog) and every j, flag in is_in_flight { result.includes(j) == flag }

  Flights {
    marks: Peaks(List<Size>.filled_by(is_in_flight.size, j => if is_in_flight[j] {
      j + 1
    } else {
      0
    })),
  }
}

pub fn Flights.has(self, read_index: Size, catalog: Catalog) -> Bool {
  proved require @is_for(catalog) and read_index < catalog.reads.size
  claim result == @includes(read_index)

  @marks.heights[catalog.leaves_of(read_index).end - 1] == read_index + 1
}

pub fn Flights.set(edit self, read_index: Size, is_in_flight: Bool, catalog: Catalog) {
  proved require @is_for(catalog) and read_index < catalog.reads.size
  proved require @includes(read_index) or @miss(catalog.reads[read_index], catalog, read_index)
  claim @is_for(catalog) and every j in 0..catalog.reads.size {
    @includes(j) == if j == read_index { is_in_flight } else { (old self).includes(j) }
  }

  @marks.set(catalog.leaves_of(read_index).end - 1, if is_in_flight { read_index + 1 } else { 0 })
}

pub fn Flights.have_bytes_for(self, range: Range, catalog: Catalog) -> Bool {
  proved require @is_for(catalog) and range.size > 0
  claim result == @serve(range, catalog)

  if @first_has_bytes(catalog.planned_within(range.offset, range.end()), range, catalog) {
    return true
  }

  // There may be a million parts to search, and mostly none is in flight.
  @marks.first_above(0, catalog.plan.reads.size) < catalog.first_piece
    and @first_has_bytes(catalog.parts_within(range.offset, range.end()), range, catalog)
}

fn Flights.first_has_bytes(self, leaves: Span, range: Range, catalog: Catalog) -> Bool {
  mark = @marks.heights.get(@marks.first_above(0, leaves.first)) else return false
  request = catalog.reads[mark - 1]
  request.offset < range.end() and range.offset < request.end()
}
