// Finds out when a canceled range's destination is *free*, which is once it overlaps none that's
// still needed. A million may overlap one another, so it can't afford to visit those that do.
//
// The ranges are ranked by destination, and each one *spans* the ranks from its own to the last
// that begins inside it. Two destinations then overlap just if their spans do.
part proofs/sharing

import ./ordering { has_each_index }
import ./peaks { Peaks }
import ./ranges { Range, is_by_destination }

pub type Sharing {
  order: List<Size>,
  ranks: List<Size>,  // This says where each range is in `order`.
  ends: List<Size>,   // This says where each rank's span ends.
  needed: Peaks,      // This has the end of each span that's needed, and 0 for the others.
  watched: Peaks,     // The sooner a watched span ends, the higher it is here. The others have 0.
  pub readonly ranges: ProofOnly<List<Range>>,
  pub readonly is_needed: ProofOnly<List<Bool>>,
}
  claim are_spans(@order, @ranks, @ends, @ranges)
  claim @is_needed.size == @ranges.size and @needed.heights.size == @ranges.size
  claim every index, rank in @ranks {
    @needed.heights[rank] == (if @is_needed[index] { @ends[rank] } else { 0 })
      and (not @is_needed[index] or @ranges[index].size > 0)
  }
  claim @watched.heights.size == @ranges.size and every rank, height in @watched.heights {
    height == 0 or (height == @order.size + 1 - @ends[rank] and @ranges[@order[rank]].size > 0)
  }
  // No range is still watched once it's free.
  claim every rank, height in @watched.heights {
    height == 0 or is_overlapped(rank, @ends[rank], @needed.heights)
  }

pub spec fn Sharing.is_watched(self, index: Int) -> Bool {
  @ranks.get(index) is some(rank) and @watched.heights.get(rank) != 0
}

pub spec fn is_free(range: Range, ranges: [Range], is_needed: [Bool]) -> Bool {
  every index, other in ranges {
    is_needed.get(index) != true or not range.shares_place_with(other)
  }
}

pub fn Sharing.new(ranges: [Range], is_needed: [Bool]) -> Sharing {
  require is_needed.size == ranges.size
  proved require every index, range in ranges { range.size > 0 or not is_needed[index] }
  claim result.ranges == ranges and result.is_needed == is_needed

  order = by_destination(ranges)
  var ranks = List<Size>.filled(order.size, 0), ends = List<Size>(), heights = List<Size>()
  for rank, index in order {
    invariant ranks.size == order.size and ends.size == rank and heights.size == rank
    invariant every k in 0..rank {
      ranks[order[k]] == k
        and is_span_end(ends[k], ranges[order[k]], order, ranges)
        and heights[k] == if is_needed[order[k]] { ends[k] } else { 0 }
    }

    ranks[index] = rank
    ends.push(span_end(ranges[index], order, ranges))
    heights.push(if is_needed[index] { ends[rank] } else { 0 })
  }

  Sharing {
    watched: Peaks(List<Size>.filled(order.size, 0)),
    needed: Peaks(heights),
    order,
    ranks,
    ends,
    ranges: proof_only(ranges),
    is_needed: proof_only(is_needed),
  }
}

// Planning has a parallel sort for this, but unlike a schedule it isn't proved to end.
fn by_destination(ranges: [Range]) -> List<Size> {
  claim has_each_index(result, ranges.size) and is_by_destination(result, ranges)
  claim every j in 0..result.size {
    every i in 0..j { result[i] != result[j] }
  }

  var order = List<Size>.filled_by(ranges.size, index => index)
  order.sort_by_int(index => ranges[index].at)
  order.sort_by_int(index => ranges[index].buffer)
  order
}

fn span_end(range: Range, order: [Size], ranges: [Range]) -> Size {
  proved require is_by_destination(order, ranges)
  claim is_span_end(result, range, order, ranges)

  order.partition_point(index => begins_by(ranges[index], range))
}

// Whether one range's destination begins before another's ends.
fn begins_by(range: Range, other: Range) -> Bool {
  range.buffer < other.buffer or (range.buffer == other.buffer and range.at < other.at + other.size)
}

// Whether a range's destination is free. If it isn't, `vacate` will say when it is.
pub fn Sharing.watch(edit self, range_index: Size) -> Bool {
  require range_index < @ranks.size
  proved require @ranges[range_index].size > 0
  claim identical(self, Sharing { ..old self, watched: @watched })
  claim if result {
    is_free(@ranges[range_index], @ranges, @is_needed)
  } else {
    @is_watched(range_index)
  }

  claim every index in 0..@ranks.size { @is_watched(index) or not (old self).is_watched(index) }

  rank = @ranks[range_index]
  if @needed.first_above(rank) >= @ends[rank] { return true }
  @watched.set(rank, @order.size + 1 - @ends[rank])
  false
}

// Says that a range no longer needs its destination, and adds the watched ones that this frees.
pub fn Sharing.vacate(edit self, range_index: Size, edit freed: List<Size>) {
  require range_index < @ranks.size
  claim @ranges == old @ranges and @is_needed == (old @is_needed).with_item_at(range_index, false)
  claim every index in old freed { freed.has(index) }
  claim every index in 0..@ranks.size {
    @is_watched(index) or freed.has(index) or not (old self).is_watched(index)
  }

  vacated = @ranks[range_index]
  @is_needed = proof_only(@is_needed.with_item_at(range_index, false))
  if @needed.heights[vacated] == 0 { return }
  @needed.set(vacated, 0)

  // Each pass but the last steps over a span that now reaches further than all before it, which
  // only comes about once for each span.
  var reach = @needed.highest(0, vacated), start = max(vacated, reach)
  while start < @ends[vacated] {
    decreases @ends[vacated] - start
    invariant start == max(vacated, reach) and is_reach(reach, start, vacated, @needed.heights)
    invariant are_collected(@watched.heights, old @watched.heights, @order, freed, old freed)
    invariant every rank, height in @watched.heights {
      height == 0
        or is_overlapped(rank, @ends[rank], @needed.heights)
        or start < min(@ends[rank], @ends[vacated])
    }

    next = @needed.first_above(start, vacated)
    if next > start { collect(reach, next, @order, edit @watched, edit freed) }
    reach = @needed.heights.get(next) else break
    prove @ranks[@order[next]] == next
    start = reach
  }
}

// Stops watching the spans that are within `start..end`, and adds their ranges.
fn collect(start: Size, end: Size, order: [Size], edit watched: Peaks, edit freed: List<Size>) {
  proved require end <= order.size == watched.heights.size
  claim are_collected(watched.heights, old watched.heights, order, freed, old freed)
  claim every rank in start..end { watched.heights[rank] <= order.size - end }

  var next = start
  while next < end {
    decreases end - next

    rank = watched.first_above(order.size - end, next)
    if rank == watched.heights.size { break }
    freed.push(order[rank])
    watched.set(rank, 0)
    next = rank + 1
  }
}
