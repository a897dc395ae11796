// Keeps track of which ranges are doomed, and so of which reads are still wanted. A canceled range
// counts as doomed here.
part proofs/demand

import ./catalog { Catalog }
import ./layout { Read }
import ./ranges { Range, is_by_offset }

pub type Demand {
  pub readonly is_doomed: List<Bool>,
  // For each read that has been asked about, this counts the ranges that want it and aren't doomed.
  counts: List<Size?>,
  pub readonly ranges: ProofOnly<List<Range>>,
  pub readonly reads: ProofOnly<List<Read>>,
}
  claim @is_doomed.size == @ranges.size and @counts.size == @reads.size
  claim every j, request in @reads {
    @counts[j] is not some(count) or count == demand_for(request, @ranges, @is_doomed)
  }

pub spec fn Demand.is_for(self, catalog: Catalog) -> Bool {
  @ranges == catalog.plan.ranges and @reads == catalog.reads
}

pub spec fn Demand.has_counted(self, read_index: Int) -> Bool {
  0 <= read_index < @counts.size and @counts[read_index] is not none
}

// The indexes rise, and are those of reads that have bytes for the range.
pub spec fn are_reads_for(range: Range, indexes: [Size], reads: [Read]) -> Bool {
  every k, j in indexes {
    j < reads.size
      and range.overlaps(reads[j].offset, reads[j].end())
      and every i in 0..k { indexes[i] < j }
  }
}

pub spec fn only_doomed_want(request: Read, ranges: [Range], is_doomed: [Bool]) -> Bool {
  every index, range in ranges {
    not range.overlaps(request.offset, request.end()) or is_doomed.get(index) == true
  }
}

pub fn Demand.new(catalog: Catalog) -> Demand {
  claim result.is_for(catalog) and not result.is_doomed.has(true)
  claim every j in 0..catalog.reads.size { not result.has_counted(j) }

  Demand {
    is_doomed: List.filled(catalog.plan.ranges.size, false),
    counts: List<Size?>.filled(catalog.reads.size, none),
    ranges: proof_only(catalog.plan.ranges),
    reads: proof_only(catalog.reads),
  }
}

// Whether a range that isn't doomed wants any of a read's bytes.
pub fn Demand.is_wanted(edit self, read_index: Size, catalog: Catalog) -> Bool {
  proved require @is_for(catalog) and read_index < @reads.size
  claim @is_for(catalog) and @is_doomed == old @is_doomed
  claim result == not only_doomed_want(catalog.reads[read_index], @ranges, @is_doomed)
  claim every j in 0..@reads.size {
    j == read_index or @has_counted(j) == (old self).has_counted(j)
  }

  proof no_demand(@reads[read_index], @ranges, @is_doomed)
  if @counts[read_index] is none {
    served = catalog.ranges_served_by(read_index)
    proof served_make_demand(served, @reads[read_index], @ranges, @is_doomed)
    @counts[read_index] = served.count(index => not @is_doomed[index])
  }

  @counts[read_index] != 0
}

// `made` has to include each of the range's reads that has been asked about.
pub fn Demand.doom(edit self, range_index: Size, made: [Size]) {
  require range_index < @is_doomed.size and not @is_doomed[range_index]
  proved require are_reads_for(@ranges[range_index], made, @reads)
  proved require every j, request in @reads {
    if @has_counted(j) and @ranges[range_index].overlaps(request.offset, request.end()) {
      made.has(j)
    }
  }

  claim @ranges == old @ranges and @reads == old @reads
  claim @is_doomed == (old @is_doomed).with_item_at(range_index, true)
  claim every j in 0..@reads.size { @has_counted(j) == (old self).has_counted(j) }

  // Each of the range's reads is now wanted by one range fewer.
  prove every request in @reads {
    demand_for(request, @ranges, @is_doomed.with_item_at(range_index, true))
      == demand_for(request, @ranges, @is_doomed)
        - Int(@ranges[range_index].overlaps(request.offset, request.end()))
  } by {
    one_is_doomed(range_index, request, @ranges, @is_doomed)
  }

  @is_doomed[range_index] = true
  count_out(made, edit @counts)
}

fn count_out(reads: [Size], edit counts: [Size?]) {
  proved require every k, j in reads {
    every i in 0..k { reads[i] < j }
  }

  claim are_counted_out(reads, counts, old counts)

  for read_index in reads {
    if counts[read_index] is some(count) { counts[read_index] = count - 1 }
  }
}
