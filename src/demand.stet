// Keeps track of which ranges are doomed, and so of which reads are still wanted.
part proofs/demand

import ./catalog { Catalog, Span }
import ./layout { Read }
import ./ranges { Range, is_by_offset }

pub type Demand {
  pub readonly is_doomed: List<Bool>,
  // For each read that has been asked about, this counts the ranges that want it and aren't doomed.
  counts: List<Size?>,
  pub readonly ranges: ProofOnly<List<Range>>,
  pub readonly reads: ProofOnly<List<Read>>,
}
  claim @is_doomed.size == @ranges.size and @counts.size == @reads.size
  claim every j, request in @reads {
    @counts[j] is not some(count) or count == demand_for(request, @ranges, @is_doomed)
  }

pub spec fn Demand.is_for(self, catalog: Catalog) -> Bool {
  @ranges == catalog.plan.ranges and @reads == catalog.reads
}

pub spec fn only_doomed_want(request: Read, ranges: [Range], is_doomed: [Bool]) -> Bool {
  every index, range in ranges {
    not range.overlaps(request.offset, request.end()) or is_doomed.get(index) == true
  }
}

pub fn Demand.new(catalog: Catalog) -> Demand {
  claim result.is_for(catalog) and not result.is_doomed.has(true)

  Demand {
    is_doomed: List.filled(catalog.plan.ranges.size, false),
    counts: List<Size?>.filled(catalog.reads.size, none),
    ranges: proof_only(catalog.plan.ranges),
    reads: proof_only(catalog.reads),
  }
}

// Whether a range that isn't doomed wants any of a read's bytes.
pub fn Demand.is_wanted(edit self, read_index: Size, catalog: Catalog) -> Bool {
  proved require @is_for(catalog) and read_index < @reads.size
  claim @is_for(catalog) and @is_doomed == old @is_doomed
  claim result == not only_doomed_want(catalog.reads[read_index], @ranges, @is_doomed)

  proof no_demand(@reads[read_index], @ranges, @is_doomed)
  if @counts[read_index] is none {
    served = catalog.ranges_served_by(read_index)
    proof served_make_demand(served, @reads[read_index], @ranges, @is_doomed)
    @counts[read_index] = served.count(index => not @is_doomed[index])
  }

  @counts[read_index] != 0
}

pub fn Demand.doom(edit self, range_index: Size, catalog: Catalog) {
  require range_index < @is_doomed.size and not @is_doomed[range_index]
  proved require @is_for(catalog) and @ranges[range_index].size > 0
  claim @is_for(catalog) and @is_doomed == (old @is_doomed).with_item_at(range_index, true)

  prove every request in @reads {
    demand_for(request, @ranges, @is_doomed.with_item_at(range_index, true))
      == demand_for(request, @ranges, @is_doomed)
        - Int(@ranges[range_index].overlaps(request.offset, request.end()))
  } by {
    one_is_doomed(range_index, request, @ranges, @is_doomed)
  }

  range = catalog.plan.ranges[range_index]
  @is_doomed[range_index] = true
  count_out(catalog.planned_within(range.offset, range.end()), edit @counts)
  count_out(catalog.parts_within(range.offset, range.end()), edit @counts)
}

fn count_out(reads: Span, edit counts: [Size?]) {
  claim every j, earlier in old counts {
    if earlier is some(was) {
      counts[j] is some(count) and count == was - Int(reads.has(j))
    } else {
      counts[j] is none
    }
  }

  for read_index in reads.first..reads.end {
    if counts[read_index] is some(count) { counts[read_index] = count - 1 }
  }
}
