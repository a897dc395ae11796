// Keeps the record of each range under a schedule, and lists those that are *settled*, or ready to
// be reported. It counts each range's bytes that are in open reads, so smaller reads can take
// another's place without a visit to any range.
part proofs/tally

import ./catalog { Catalog, Span, can_take_over, share_bytes }
import ./layout { Read }
import ./ranges { Range, is_by_offset }
import ./roster { Roster }
import ./status { Status, was_canceled_at }
import ./transfer { times }

// A read is *current* from when it's made until it's cut or replaced, and *open* while it's waiting
// or in flight. A canceled range is settled when it's released, whatever its reads are doing. Only
// proofs see the last four fields.
pub type Tally {
  pub readonly statuses: List<Status>,
  hopeful: Roster,         // This is an index of the ranges with that status.
  open_bytes: List<Size>,  // This isn't kept up for a canceled range.
  pub readonly settled: List<Size>,
  pub readonly ranges: ProofOnly<List<Range>>,
  pub readonly reads: ProofOnly<List<Read>>,
  pub readonly is_current: ProofOnly<List<Bool>>,
  pub readonly is_open: ProofOnly<List<Bool>>,
}
  claim @open_bytes.size == @ranges.size
    and @statuses.size == @ranges.size
    and @hopeful.is_listed.size == @ranges.size
  claim every index, status in @statuses { @hopeful.is_listed[index] == (status is :hopeful) }
  claim @is_current.size == @reads.size and @is_open.size == @reads.size
  claim every j, flag in @is_open { not flag or @is_current[j] }
  // The current reads have each byte that's still wanted, once.
  claim are_disjoint(@reads, @is_current)
  claim every index, range in @ranges {
    was_canceled_at(index, @statuses) or is_covered(range, @reads, @is_current)
  }
  claim every index, range in @ranges {
    was_canceled_at(index, @statuses)
      or @open_bytes[index] == bytes_in(range.offset, range.end(), @reads, @is_open)
  }
  claim every index in @settled { index < @ranges.size }
  claim every index, count in @open_bytes {
    times(index, @settled) == Int(
      if was_canceled_at(index, @statuses) { @statuses[index] is :released } else { count == 0 }
    )
  }
  // A canceled range comes after all the others that share its destination.
  claim every index, status in @statuses { status is not :released or @is_last(index) }
  claim are_in_turn(@settled, @statuses, @ranges)

pub spec fn Tally.is_for(self, catalog: Catalog) -> Bool {
  @ranges == catalog.plan.ranges and @reads == catalog.reads and @hopeful.is_for(catalog.plan)
}

pub spec fn Tally.has_canceled_none(self) -> Bool {
  every status in @statuses { status is :hopeful | :doomed }
}

// No hopeful range wants any of the read's bytes.
pub spec fn is_useless(request: Read, ranges: [Range], statuses: [Status]) -> Bool {
  every index, range in ranges {
    not range.overlaps(request.offset, request.end()) or statuses.get(index) is not some(:hopeful)
  }
}

// Each range that shares this one's destination is canceled or settled.
pub spec fn Tally.is_last(self, index: Int) -> Bool {
  @ranges.get(index) is some(range) and every other, sharer in @ranges {
    not sharer.shares_place_with(range) or was_canceled_at(other, @statuses) or @settled.has(other)
  }
}

// No more parts and pieces than this are still to be made.
pub spec fn Tally.cuts_left(self) -> Int { cuts_in(@reads.size, @reads, @is_current) }

pub spec fn Tally.has_only_released(self, earlier: Tally) -> Bool {
  identical(self, Tally { ..earlier, statuses: @statuses, settled: @settled })
    and (every index, status in earlier.statuses {
      @statuses[index] == status or (status is :canceled and @statuses[index] is :released)
    })
    and earlier.settled.is_prefix_of(@settled)
}

// All of the plan's reads are open, so just the empty ranges are settled.
pub fn Tally.new(catalog: Catalog) -> Tally {
  claim result.is_for(catalog) and every status in result.statuses { status is :hopeful }
  claim result.is_current == result.is_open
    and every j, flag in result.is_open { flag == (j < catalog.plan.reads.size) }

  ranges = catalog.plan.ranges
  var settled = List<Size>()
  for index, range in ranges {
    invariant every other, empty in ranges {
      times(other, settled) == Int(other < index and empty.size == 0)
    }

    if range.size == 0 { settled.push(index) }
  }

  spec is_planned = range_list(0, catalog.reads.size).map(j => j < catalog.plan.reads.size)
  proof plan_has_every_byte(catalog, is_planned)
  Tally {
    statuses: List.filled(ranges.size, Status.hopeful),
    hopeful: Roster(catalog.plan, is_listed: true),
    open_bytes: ranges.map(range => range.size),
    settled,
    ranges: proof_only(ranges),
    reads: proof_only(catalog.reads),
    is_current: proof_only(is_planned),
    is_open: proof_only(is_planned),
  }
}

// Takes note of the catalog's new pieces, which aren't made yet. Only proofs need to know.
pub fn Tally.add_pieces(edit self, catalog: Catalog) {
  proved require @ranges == catalog.plan.ranges and @reads.is_prefix_of(catalog.reads)
  proved require @hopeful.is_for(catalog.plan)
  claim identical(self, Tally {
    ..old self,
    reads: @reads,
    is_current: @is_current,
    is_open: @is_open,
  })

  claim @is_for(catalog) and @cuts_left() == (old self).cuts_left()
  claim every j in 0..@reads.size {
    @is_current[j] == ((old @is_current).get(j) == true)
      and @is_open[j] == ((old @is_open).get(j) == true)
  }

  spec unmade = catalog.reads[@reads.size..].map(_ => false)
  proof unmade_reads_have_no_bytes(self, catalog.reads, unmade)
  @reads = proof_only(catalog.reads)
  @is_current = proof_only(@is_current + unmade)
  @is_open = proof_only(@is_open + unmade)
}

// Says that some smaller reads have taken the place of an open one, which only proofs need to know.
pub fn Tally.hand_over(edit self, read_index: Size, smaller: Span) {
  proved require read_index < @reads.size and @is_open[read_index]
  proved require smaller.first <= smaller.end <= @reads.size
  proved require can_take_over(
    @reads[smaller.first..smaller.end],
    @reads[read_index],
    @ranges,
    @statuses,
  )
  claim identical(self, Tally { ..old self, is_current: @is_current, is_open: @is_open })
  claim @is_current == handed_over(old @is_current, read_index, smaller)
    and @is_open == handed_over(old @is_open, read_index, smaller)
  claim @cuts_left() + smaller.end - smaller.first <= (old self).cuts_left()

  proof wanted_bytes_stay(self, read_index, smaller)
  proof cuts_are_used(@reads.size, self, read_index, smaller)
  @is_current = proof_only(handed_over(@is_current, read_index, smaller))
  @is_open = proof_only(handed_over(@is_open, read_index, smaller))
}

// `served` has the ranges that want the read's bytes, and may leave out those that are canceled.
pub spec fn Tally.are_served(self, served: [Size], request: Read) -> Bool {
  is_by_offset(served, @ranges) and every index, range in @ranges {
    was_canceled_at(index, @statuses)
      or served.has(index) == range.overlaps(request.offset, request.end())
  }
}

// Says that a read is no longer open, and settles the ranges that have no other.
pub fn Tally.close(edit self, read_index: Size, served: [Size], catalog: Catalog) {
  proved require @is_for(catalog) and read_index < @reads.size and @is_open[read_index]
  proved require @are_served(served, @reads[read_index])
  claim identical(self, Tally {
    ..old self,
    open_bytes: @open_bytes,
    settled: @settled,
    is_open: @is_open,
  })

  claim @is_open == (old @is_open).with_item_at(read_index, false)
  claim (old @settled).is_prefix_of(@settled)

  proof one_read_closes(self, read_index)
  request = catalog.reads[read_index]
  for done, index in served {
    invariant @open_bytes.size == @ranges.size
      and every listed in @settled { listed < @ranges.size }
    invariant every other, count in old @open_bytes {
      was_canceled_at(other, @statuses)
        or @open_bytes[other]
          == count - if served[..done].has(other) { share(@ranges[other], request) } else { 0 }
    }

    invariant every listed in @settled { @statuses[listed] is not :canceled }
    invariant (old @settled).is_prefix_of(@settled) and are_in_turn(@settled, @statuses, @ranges)

    if @statuses[index].was_canceled() { continue }
    range = catalog.plan.ranges[index]
    prove not (old @settled).has(index)
    @open_bytes[index] -= min(range.end(), request.end()) - max(range.offset, request.offset)
    if @open_bytes[index] == 0 { @settled.push(index) }
  }

  @is_open = proof_only(@is_open.with_item_at(read_index, false))
}

pub fn Tally.has_settled(self, range_index: Size) -> Bool {
  require range_index < @open_bytes.size
  claim result == @settled.has(range_index)

  match @statuses[range_index] {
    :hopeful | :doomed => @open_bytes[range_index] == 0
    :canceled => false
    :released => true
  }
}

// Whether a hopeful range wants any of a read's bytes.
pub fn Tally.is_wanted(self, read_index: Size, catalog: Catalog) -> Bool {
  proved require @is_for(catalog) and read_index < @reads.size
  claim result == not is_useless(@reads[read_index], @ranges, @statuses)

  request = catalog.reads[read_index]
  @hopeful.wants(request.offset, request.end(), catalog.plan)
}

// The hopeful ranges that do.
pub fn Tally.ranges_hoping_for(self, read_index: Size, catalog: Catalog) -> List<Size> {
  proved require @is_for(catalog) and read_index < @reads.size

  request = catalog.reads[read_index]
  @hopeful.wanting(request.offset, request.end(), catalog.plan)
}

// Where each stretch of a range's bytes starts and ends that no hopeful range wants.
pub fn Tally.unwanted_within(self, range_index: Size, catalog: Catalog) -> List<(Size, Size)> {
  @hopeful.unwanted_within(range_index, catalog)
}

// Says that a range is doomed, or canceled.
pub fn Tally.write_off(edit self, range_index: Size, status: Status, catalog: Catalog) {
  proved require @is_for(catalog) and range_index < @ranges.size
  proved require (status is :doomed and @statuses[range_index] is :hopeful | :doomed)
    or (status is :canceled and not @settled.has(range_index))
  claim identical(self, Tally { ..old self, statuses: @statuses, hopeful: @hopeful })
  claim @is_for(catalog) and @statuses == (old @statuses).with_item_at(range_index, status)

  @statuses[range_index] = status
  @hopeful.set(range_index, false, catalog)
}

pub fn Tally.release(edit self, range_index: Size) {
  proved require range_index < @ranges.size and not @settled.has(range_index)
  proved require @statuses[range_index] is :canceled and @is_last(range_index)
  claim @has_only_released(old self)
  claim @statuses == (old @statuses).with_item_at(range_index, :released)
  claim @settled == old @settled + [range_index]

  @statuses[range_index] = :released
  @settled.push(range_index)
}

// Puts the settled ranges from `first` on in order of their offsets, and then in the caller's. The
// canceled come last, since the caller may reuse a destination as soon as it hears.
pub fn Tally.sort_from(edit self, first: Size, ranges: [Range]) {
  require first <= @settled.size
  proved require ranges == @ranges
  claim identical(self, Tally { ..old self, settled: @settled })
  claim @settled.size == old @settled.size and @settled[..first] == (old @settled)[..first]
  claim every index in 0..@ranges.size { @settled.has(index) == (old @settled).has(index) }

  @settled[first..].sort_by(index => (@statuses[index].was_canceled(), ranges[index].offset, index))
}
