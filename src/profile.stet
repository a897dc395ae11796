// What a store charges, and the largest request that it takes.
import ./costs { cost_apart }
import ./ranges { Range }

pub type Limit = Int where it >= 1

// The most memory, in bytes, that a caller will spare for the gaps that are read through.
pub type ScratchLimit = Int where it >= 0

// The two costs are in any one unit, such as picoseconds. `max_segments` limits the length of a
// read's scatter list.
pub data Profile { request_cost: Size, byte_cost: Size, max_read_size: Limit, max_segments: Limit }

// What it would cost to fetch each range by itself, in as few reads as it fits in. Returns none if
// that's too large for an Int.
pub fn Profile.separate_cost(self, ranges: [Range]) -> Int? {
  claim if result is some(total) {
    total == cost_apart(ranges, self)
  } else {
    cost_apart(ranges, self) > Int.max_value()
  }

  var total = 0
  for done, range in ranges {
    invariant total == cost_apart(ranges[..done], self)

    total = try Int.of(total + @cost(range.size.ceil_div(@max_read_size), range.size))
  }

  total
}

// No read can be longer than the longest file, so a higher limit means the same.
internal fn Profile.longest_read(self) -> Limit { min(@max_read_size, Size.largest()) }

// The narrowest gap that costs as much to read as a request, or the largest Size if none does.
internal fn Profile.dear_gap(self) -> Size {
  if @request_cost == 0 { return 1 }
  if @byte_cost == 0 { Size.largest() } else { @request_cost.ceil_div(@byte_cost) }
}

// The narrowest gap that's never read through, since it would fill a read or cost as much as a
// request. What's on one side of such a gap has no bearing on the plan for the other.
pub fn Profile.wide_gap(self) -> Limit {
  // If bytes are free, only the size of a read counts, even if requests are free too.
  if @byte_cost == 0 { @max_read_size } else { min(@dear_gap(), @max_read_size) }
}

// The same, if a gap also has to fit in `scratch_limit` bytes.
internal fn Profile.wide_gap_within(self, scratch_limit: ScratchLimit) -> Limit {
  min(@wide_gap() - 1, scratch_limit) + 1
}

// The cost of some requests that transfer `bytes` between them.
pub fn Profile.cost(self, requests: Size, bytes: Size) -> i128 {
  i128(@request_cost) * requests + i128(@byte_cost) * bytes
}
