// Why counting the ranges that want a read shows when only doomed ones do.
part of demand

// How many of the ranges want bytes from the read, and aren't doomed.
spec fn demand_for(request: Read, ranges: [Range], is_doomed: [Bool]) -> Int {
  claim result >= 0

  last = ranges.last() else return 0
  is_counted =
    is_doomed.get(ranges.size - 1) != true and last.overlaps(request.offset, request.end())
  demand_for(request, ranges[..ranges.size - 1], is_doomed) + Int(is_counted)
}

spec fn are_counted_out(reads: [Size], counts: [Size?], earlier: [Size?]) -> Bool {
  counts.size == earlier.size and every j in 0..counts.size {
    if earlier[j] is some(was) {
      counts[j] is some(count) and count == was - Int(reads.any(other => other == j))
    } else {
      counts[j] is none
    }
  }
}

proof fn no_demand(request: Read, ranges: [Range], is_doomed: [Bool]) {
  claim (demand_for(request, ranges, is_doomed) == 0)
    == only_doomed_want(request, ranges, is_doomed)

  if ranges.size > 0 { no_demand(request, ranges[..ranges.size - 1], is_doomed) }
}

proof fn one_is_doomed(index: Int, request: Read, ranges: [Range], is_doomed: [Bool]) {
  require 0 <= index < is_doomed.size
  claim demand_for(request, ranges, is_doomed.with_item_at(index, true))
    == demand_for(request, ranges, is_doomed) - Int(
      index < ranges.size
        and not is_doomed[index]
        and ranges[index].overlaps(request.offset, request.end())
    )

  if ranges.size > 0 {
    one_is_doomed(index, request, ranges[..ranges.size - 1], is_doomed)
  }
}

// Dooming the served ranges one at a time would leave no demand.
proof fn served_make_demand(served: [Size], request: Read, ranges: [Range], is_doomed: [Bool]) {
  require is_doomed.size == ranges.size, is_by_offset(served, ranges)
  require every index in served { ranges[index].overlaps(request.offset, request.end()) }
  require every index, range in ranges {
    not range.overlaps(request.offset, request.end()) or is_doomed[index] or served.has(index)
  }

  claim served.count(index => not is_doomed[index]) == demand_for(request, ranges, is_doomed)

  if served.last() is some(last) {
    rest = served[..served.size - 1]
    after = is_doomed.with_item_at(last, true)
    one_is_doomed(last, request, ranges, is_doomed)
    served_make_demand(rest, request, ranges, after)
  }
}
