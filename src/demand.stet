// Keeps track of which ranges are doomed, and so of which reads are still wanted.
import ./catalog { Catalog, Span }

pub type Demand {
  pub readonly is_doomed: List<Bool>,
  // For each read that has been asked about, this counts the ranges that want it and aren't doomed.
  counts: List<Size?>,
}

pub fn Demand.new(catalog: Catalog) -> Demand {
  Demand {
    is_doomed: List.filled(catalog.plan.ranges.size, false),
    counts: List<Size?>.filled(catalog.reads.size, none),
  }
}

// Whether a range that isn't doomed wants any of a read's bytes.
pub fn Demand.is_wanted(edit self, read_index: Size, catalog: Catalog) -> Bool {
  if @counts[read_index] is none {
    @counts[read_index] = catalog.ranges_served_by(read_index).count(index => not @is_doomed[index])
  }

  @counts[read_index] != 0
}

pub fn Demand.doom(edit self, range_index: Size, catalog: Catalog) {
  require range_index < @is_doomed.size and not @is_doomed[range_index]

  range = catalog.plan.ranges[range_index]
  @is_doomed[range_index] = true
  count_out(catalog.planned_within(range.offset, range.end()), edit @counts)
  count_out(catalog.parts_within(range.offset, range.end()), edit @counts)
}

fn count_out(reads: Span, edit counts: [Size?]) {
  for read_index in reads.first..reads.end {
    if counts[read_index] is some(count) { counts[read_index] = count - 1 }
  }
}
