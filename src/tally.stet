// Counts the open reads that have bytes for each range, and lists the ranges that have none left.
import ./plan { Plan }
import ./ranges { Range }

// A read is *open* while it's waiting or in flight.
pub type Tally { open_reads: List<Size>, pub readonly settled: List<Size> }

// All of the plan's reads are open, so just the empty ranges are settled.
pub fn Tally.new(plan: Plan) -> Tally {
  var open_reads = List<Size>.filled(plan.ranges.size, 0)
  for read_index in 0..plan.reads.size {
    count_in(plan.ranges_served_by(read_index), edit open_reads)
  }

  var settled = List<Size>()
  for index, count in open_reads {
    if count == 0 { settled.push(index) }
  }

  Tally { open_reads, settled }
}

fn count_in(served: [Size], edit counts: [Size]) {
  for index in served { counts[index] += 1 }
}

// Opens a read that serves these ranges.
pub fn Tally.open(edit self, served: [Size]) { count_in(served, edit @open_reads) }

// Closes a read that serves these ranges.
pub fn Tally.close(edit self, served: [Size]) {
  for index in served {
    @open_reads[index] -= 1
    if @open_reads[index] == 0 { @settled.push(index) }
  }
}

// Puts the settled ranges from `first` on in order of their offsets, and then in the caller's.
pub fn Tally.sort_from(edit self, first: Size, ranges: [Range]) {
  @settled[first..].sort_by(index => (ranges[index].offset, index))
}
