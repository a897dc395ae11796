// Counts the open reads that have bytes for each range, and lists the ranges that have none left.
import ./catalog { Catalog, is_inside }
import ./layout { Read }
import ./ranges { Range, are_wanting }
import ./transfer { awaited, is_finished, times }

// A read is *open* while it's waiting or in flight. A canceled range is settled when it's
// *released*, whatever its reads are doing. Only proofs see the last three fields.
pub type Tally {
  open_reads: List<Size>,
  pub readonly is_canceled: List<Bool>,
  pub readonly is_released: List<Bool>,
  pub readonly settled: List<Size>,
  pub readonly ranges: ProofOnly<List<Range>>,
  pub readonly reads: ProofOnly<List<Read>>,
  pub readonly is_closed: ProofOnly<List<Bool>>,
}
  claim @is_closed.size == @reads.size and are_counts(@open_reads, @ranges, @reads, @is_closed)
  claim every index in @settled { index < @ranges.size }
  claim @is_canceled.size == @ranges.size and @is_released.size == @ranges.size
  claim every index, count in @open_reads {
    times(index, @settled)
      == Int(if @is_canceled[index] { @is_released[index] } else { count == 0 })
  }

spec fn are_counts(counts: [Size], ranges: [Range], reads: [Read], is_closed: [Bool]) -> Bool {
  counts.size == ranges.size
    and every index, range in ranges { counts[index] == awaited(range, reads, is_closed) }
}

pub spec fn Tally.is_for(self, catalog: Catalog) -> Bool {
  @ranges == catalog.plan.ranges and @reads == catalog.reads
}

pub spec fn Tally.has_only_released(self, earlier: Tally) -> Bool {
  @ranges == earlier.ranges
    and @reads == earlier.reads
    and @is_closed == earlier.is_closed
    and earlier.settled.is_prefix_of(@settled)
}

// All of the plan's reads are open, so just the empty ranges are settled.
pub fn Tally.new(catalog: Catalog) -> Tally {
  claim result.is_for(catalog) and not result.is_released.has(true)
  claim every j, flag in result.is_closed { flag == (j >= catalog.plan.reads.size) }

  plan = catalog.plan
  var open_reads = List<Size>.filled(plan.ranges.size, 0)
  spec var is_closed = catalog.reads.map(_ => true)
  prove every range in plan.ranges { awaited(range, catalog.reads, is_closed) == 0 }

  for read_index in 0..plan.reads.size {
    invariant is_closed.size == catalog.reads.size
      and every j, flag in is_closed { flag == (j >= read_index) }

    proof one_read_changes(read_index, false, plan.ranges, catalog.reads, is_closed)
    count_in(read_index, catalog, edit open_reads)
    spec is_closed = is_closed.with_item_at(read_index, false)
  }

  var settled = List<Size>()
  for index, count in open_reads {
    invariant every other, left in open_reads {
      times(other, settled) == Int(other < index and left == 0)
    }

    if count == 0 { settled.push(index) }
  }

  Tally {
    open_reads,
    is_canceled: List.filled(plan.ranges.size, false),
    is_released: List.filled(plan.ranges.size, false),
    settled,
    ranges: proof_only(plan.ranges),
    reads: proof_only(catalog.reads),
    is_closed: proof_only(is_closed),
  }
}

fn count_in(read_index: Size, catalog: Catalog, edit counts: [Size]) {
  require read_index < catalog.reads.size and counts.size == catalog.plan.ranges.size
  spec request = catalog.reads[read_index]
  claim every index, range in catalog.plan.ranges {
    counts[index] == (old counts)[index] + Int(range.overlaps(request.offset, request.end()))
  }

  served = catalog.ranges_served_by(read_index)
  for done, index in served {
    invariant every other, count in old counts {
      counts[other] == count + Int(served[..done].has(other))
    }

    counts[index] += 1
  }
}

// Opens a part of a read that's still open, so this unsettles no range.
pub fn Tally.open(edit self, read_index: Size, catalog: Catalog) {
  proved require @is_for(catalog) and read_index < @reads.size and @is_closed[read_index]
  proved require any j, whole in @reads {
    not @is_closed[j] and is_inside(@reads[read_index], whole)
  }

  claim @is_for(catalog) and @is_closed == (old @is_closed).with_item_at(read_index, false)
  claim @settled == old @settled and @is_released == old @is_released

  spec request = @reads[read_index]
  prove every range in @ranges {
    if range.overlaps(request.offset, request.end()) { awaited(range, @reads, @is_closed) > 0 }
  } by {
    transfer.none_awaited(range, @reads, @is_closed)
  }

  proof one_read_changes(read_index, false, @ranges, @reads, @is_closed)
  count_in(read_index, catalog, edit @open_reads)
  @is_closed = proof_only(@is_closed.with_item_at(read_index, false))
}

pub fn Tally.close(edit self, read_index: Size, catalog: Catalog) {
  proved require @is_for(catalog) and read_index < @reads.size and not @is_closed[read_index]
  claim @is_for(catalog) and @is_closed == (old @is_closed).with_item_at(read_index, true)
  claim (old @settled).is_prefix_of(@settled) and @is_released == old @is_released

  proof one_read_changes(read_index, true, @ranges, @reads, @is_closed)
  served = catalog.ranges_served_by(read_index)
  for done, index in served {
    invariant @open_reads.size == @ranges.size
      and every listed in @settled { listed < @ranges.size }
    invariant every other, count in old @open_reads {
      @open_reads[other] == count - Int(served[..done].has(other))
    }

    @open_reads[index] -= 1
    if @open_reads[index] == 0 and not @is_canceled[index] { @settled.push(index) }
  }

  @is_closed = proof_only(@is_closed.with_item_at(read_index, true))
}

pub fn Tally.has_settled(self, range_index: Size) -> Bool {
  require range_index < @open_reads.size
  claim result == @settled.has(range_index)

  if @is_canceled[range_index] { @is_released[range_index] } else { @open_reads[range_index] == 0 }
}

pub fn Tally.cancel(edit self, range_index: Size) {
  proved require range_index < @ranges.size and not @settled.has(range_index)
  claim identical(self, Tally { ..old self, is_canceled: @is_canceled })
  claim @is_canceled == (old @is_canceled).with_item_at(range_index, true)

  @is_canceled[range_index] = true
}

pub fn Tally.release(edit self, range_index: Size) {
  proved require range_index < @ranges.size and not @settled.has(range_index)
  claim @has_only_released(old self)
  claim @is_released == (old @is_released).with_item_at(range_index, true)
  claim @settled == old @settled + [range_index]

  @is_released[range_index] = true
  @settled.push(range_index)
}

// Puts the settled ranges from `first` on in order of their offsets, and then in the caller's. The
// canceled come last, since the caller may reuse a destination as soon as it hears.
pub fn Tally.sort_from(edit self, first: Size, ranges: [Range]) {
  require first <= @settled.size
  claim identical(self, Tally { ..old self, settled: @settled })
  claim @settled.size == old @settled.size and @settled[..first] == (old @settled)[..first]
  claim every index in old @settled { @settled.has(index) }

  @settled[first..].sort_by(index => (@is_canceled[index], ranges[index].offset, index))
}

// A range is listed once if it's released or no open read has bytes for it, and otherwise isn't.
pub proof fn settled_once(tally: Tally) {
  claim every index, range in tally.ranges {
    times(index, tally.settled)
      == Int(tally.is_released[index] or is_finished(range, tally.reads, tally.is_closed))
  }
}

proof fn one_read_changes(j: Int, closes: Bool, ranges: [Range], reads: [Read], is_closed: [Bool]) {
  require 0 <= j < reads.size, is_closed.size == reads.size, is_closed[j] != closes
  claim every range in ranges {
    change = Int(range.overlaps(reads[j].offset, reads[j].end()))
    awaited(range, reads, is_closed.with_item_at(j, closes))
      == awaited(range, reads, is_closed) + if closes { -change } else { change }
  }
}
