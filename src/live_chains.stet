// Keeps the uncanceled ranges joined into chains, as chains.stet would join them. A piece of a
// million ranges may lose a few at a time, and be replaced each time, so it can't afford to join
// them afresh.
//
// The ranges are ranked by alignment and then by offset, so that each chain's are together.
import ./catalog { Catalog }
import ./layout { Read }
import ./peaks { Peaks }
import ./plan { Plan }
import ./chains { alignment }
import ./status { Status }

pub type LiveChains {
  order: List<Size>,
  ranks: List<Size>,  // This says where each range is in `order`.
  ends: Peaks,  // This has each rank's end in the file, or 0 once it's canceled.
  spans: Peaks,  // At the first rank of each chain, this has the rank that follows its last.
  reaches: Peaks,  // At the first range of each chain in the file order, this has the chain's end.
}

pub fn LiveChains.new(catalog: Catalog, statuses: [Status]) -> LiveChains {
  ranges = catalog.plan.ranges
  order = catalog.plan.order
    .filter(index => not statuses[index].was_canceled())
    .sorted_by(index => alignment(ranges[index]))
  var ranks = List<Size>.filled(ranges.size, 0), spans = List<Size>.filled(order.size, 0)
  var reaches = List<Size>.filled(catalog.plan.order.size, 0), first = 0
  for rank, index in order {
    range = ranges[index]
    if alignment(range) != alignment(ranges[order[first]])
        or range.offset > reaches[catalog.places[order[first]]] {
      first = rank
    }

    ranks[index] = rank
    spans[first] = rank + 1
    edit reach = reaches[catalog.places[order[first]]]
    reach = max(reach, range.end())
  }

  LiveChains {
    ends: Peaks(order.map(index => ranges[index].end())),
    spans: Peaks(spans),
    reaches: Peaks(reaches),
    order,
    ranks,
  }
}

// Takes a range out of its chain, which may fall apart.
pub fn LiveChains.cancel(edit self, range_index: Size, catalog: Catalog) {
  ranges = catalog.plan.ranges
  rank = @ranks[range_index]
  var first = @spans.first_above(rank)
  end = @spans.heights[first]
  @ends.set(rank, 0)
  if first == rank { @mark(first, 0, 0, catalog) }

  // Each pass but the last steps over a range that now reaches further than all before it, which
  // only comes about once for each range.
  var reach = @ends.highest(first, rank)
  while reach < ranges[range_index].end() {
    decreases ranges[range_index].end() - reach

    next = @ends.first_above(reach, rank)
    if next >= end { break }
    if reach == 0 or ranges[@order[next]].offset > reach {
      if reach > 0 { @mark(first, next, reach, catalog) }
      first = next
    }

    reach = @ends.heights[next]
  }

  if reach > 0 { @mark(first, end, @ends.highest(first, end), catalog) }
}

// Says that the ranks at `first..end` make a chain, which ends at `reach` in the file.
fn LiveChains.mark(edit self, first: Size, end: Size, reach: Size, catalog: Catalog) {
  @spans.set(first, end)
  @reaches.set(catalog.places[@order[first]], reach)
}

// Where the piece that begins at `start` ends, in a read that ends at `end`.
pub fn LiveChains.piece_end(self, start: Size, end: Size, plan: Plan) -> Size {
  @furthest(start, end, plan.profile.dear_gap(), plan).0
}

// Whether a read that leaves out the canceled ranges has a scatter list within the limits.
pub fn LiveChains.fits(self, request: Read, plan: Plan) -> Bool {
  (offset, spare) = @furthest(request.offset, request.end(), Size.largest(), plan)
  @next_wanted(offset, plan) >= request.end()
    and scratch_entries(request.end() - offset, plan) is some(entries)
    and entries <= spare
}

// How far a scatter list from `start` can get toward `end` within the limits, and how many entries
// it then has to spare. It ends with a wanted byte, and crosses no gap of `skipped_gap` bytes or
// more.
//
// This counts the entries that `shortest_list` in route.stet would make, and the two have to agree.
// Otherwise a new piece might have no list, or one that fits might be replaced. live_chains.tests
// compares them.
fn LiveChains.furthest(self, start: Size, end: Size, skipped_gap: Size, plan: Plan) -> (Size, Int) {
  var offset = start, spare: Int = plan.profile.max_segments
  while offset < end {
    decreases end - offset

    wanted = @next_wanted(offset, plan)
    if wanted >= end or wanted - offset >= skipped_gap { break }
    entries = 1 + (scratch_entries(wanted - offset, plan) else break)
    if entries > spare { break }

    // Of the chains that have that byte, take the one that reaches furthest.
    begun = plan.order.partition_point(other => plan.ranges[other].offset <= wanted)
    offset = min(@reaches.highest(0, begun), end)
    if offset <= wanted { panic("some chain has a byte that's wanted") }
    spare -= entries
  }

  (offset, spare)
}

// The first byte from `start` on that's in a chain, or the largest Size if there's none.
fn LiveChains.next_wanted(self, start: Size, plan: Plan) -> Size {
  index = plan.order.get(@reaches.first_above(start)) else return Size.largest()
  max(start, plan.ranges[index].offset)
}

// How many entries it takes to send this many bytes to scratch, or none if there's no scratch.
fn scratch_entries(size: Size, plan: Plan) -> Size? {
  if size == 0 {
    0
  } else if plan.scratch_limit > 0 {
    size.ceil_div(plan.scratch_limit)
  } else {
    none
  }
}
