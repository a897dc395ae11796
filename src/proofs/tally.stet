// Why a range's count of bytes reaches 0 just when no open read has any of them.
part of tally

// The byte is in one of the flagged reads.
pub spec fn is_in(offset: Int, reads: [Read], flags: [Bool]) -> Bool {
  opaque

  any j, request in reads {
    flags.get(j) == true and request.offset <= offset < request.end()
  }
}

// How many of the bytes at `start..end` are.
spec fn bytes_in(start: Int, end: Int, reads: [Read], flags: [Bool]) -> Int {
  claim result >= 0
  decreases end - start

  if end <= start {
    0
  } else {
    bytes_in(start, end - 1, reads, flags) + Int(is_in(end - 1, reads, flags))
  }
}

pub spec fn is_covered(range: Range, reads: [Read], flags: [Bool]) -> Bool {
  every offset in range.offset..range.end() { is_in(offset, reads, flags) }
}

pub spec fn are_disjoint(reads: [Read], flags: [Bool]) -> Bool {
  opaque

  every j, request in reads {
    every i, other in reads {
      i == j or flags.get(i) != true or flags.get(j) != true or not share_bytes(request, other)
    }
  }
}

// How many of a range's bytes are in a read.
spec fn share(range: Range, request: Read) -> Int {
  max(min(range.end(), request.end()) - max(range.offset, request.offset), 0)
}

// The flags, with one read's moved to the smaller reads.
pub spec fn handed_over(flags: [Bool], read_index: Int, smaller: Span) -> [Bool] {
  opaque

  claim result.size == flags.size
    and every j, flag in flags { result[j] == (smaller.has(j) or (flag and j != read_index)) }

  range_list(0, flags.size).map(j => smaller.has(j) or (flags.get(j) == true and j != read_index))
}

// No range comes after a canceled one that shares its destination, unless it's canceled too.
pub spec fn are_in_turn(settled: [Size], statuses: [Status], ranges: [Range]) -> Bool {
  every j, later in settled {
    every i in 0..j {
      not was_canceled_at(settled[i], statuses)
        or was_canceled_at(later, statuses)
        or not (ranges.get(later) is some(range)
          and ranges.get(settled[i]) is some(other)
          and range.shares_place_with(other))
    }
  }
}

// The bytes at `low..high` are the only ones that differ, and have left.
proof fn bytes_leave(
  start: Int,
  end: Int,
  low: Int,
  high: Int,
  reads: [Read],
  flags: [Bool],
  earlier_reads: [Read],
  earlier: [Bool],
) {
  require every offset in start..end {
    if low <= offset < high {
      is_in(offset, earlier_reads, earlier) and not is_in(offset, reads, flags)
    } else {
      is_in(offset, reads, flags) == is_in(offset, earlier_reads, earlier)
    }
  }

  claim bytes_in(start, end, reads, flags)
    == bytes_in(start, end, earlier_reads, earlier) - max(min(end, high) - max(start, low), 0)
  decreases end - start

  if start < end {
    bytes_leave(start, end - 1, low, high, reads, flags, earlier_reads, earlier)
  }
}

proof fn plan_has_every_byte(catalog: Catalog, flags: [Bool]) {
  spec plan = catalog.plan

  require flags.size == catalog.reads.size, every j, flag in flags { flag == (j < plan.reads.size) }

  claim are_disjoint(catalog.reads, flags)
  claim every range in plan.ranges {
    is_covered(range, catalog.reads, flags)
      and bytes_in(range.offset, range.end(), catalog.reads, flags) == range.size
  } by {
    prove is_covered(range, catalog.reads, flags) by {
      prove every offset in range.offset..range.end() { is_in(offset, catalog.reads, flags) } by {
        layout.some_read_has(offset, range, plan.reads, plan.ranges)
      }
    }
  }

  layout.reads_rise(plan.reads, 0, plan.ranges)
}

proof fn one_read_closes(tally: Tally, read_index: Size) {
  require read_index < tally.reads.size, tally.is_open[read_index]

  spec request = tally.reads[read_index]
  spec after = tally.is_open.with_item_at(read_index, false)
  claim every range in tally.ranges {
    bytes_in(range.offset, range.end(), tally.reads, after)
      == bytes_in(range.offset, range.end(), tally.reads, tally.is_open) - share(range, request)
  } by {
    bytes_leave(
      range.offset,
      range.end(),
      request.offset,
      request.end(),
      tally.reads,
      after,
      tally.reads,
      tally.is_open,
    )
  }
}

proof fn unmade_reads_have_no_bytes(tally: Tally, reads: [Read], unmade: [Bool]) {
  require tally.reads.is_prefix_of(reads), every flag in unmade { not flag }
  claim are_disjoint(reads, tally.is_current + unmade)
  claim every index, range in tally.ranges {
    (was_canceled_at(index, tally.statuses) or is_covered(range, reads, tally.is_current + unmade))
      and bytes_in(range.offset, range.end(), reads, tally.is_open + unmade)
        == bytes_in(range.offset, range.end(), tally.reads, tally.is_open)
  }
}

proof fn wanted_bytes_stay(tally: Tally, read_index: Size, smaller: Span) {
  spec reads = tally.reads

  require read_index < reads.size,
    tally.is_open[read_index],
    smaller.first <= smaller.end <= reads.size
  require can_take_over(
    reads[smaller.first..smaller.end],
    reads[read_index],
    tally.ranges,
    tally.statuses,
  )

  spec is_current = handed_over(tally.is_current, read_index, smaller)
  spec is_open = handed_over(tally.is_open, read_index, smaller)
  claim are_disjoint(reads, is_current)
  claim every index, range in tally.ranges {
    if not was_canceled_at(index, tally.statuses) {
      is_covered(range, reads, is_current)
        and bytes_in(range.offset, range.end(), reads, is_open)
          == bytes_in(range.offset, range.end(), reads, tally.is_open)
    }
  } by {
    bytes_leave(range.offset, range.end(), 0, 0, reads, is_open, reads, tally.is_open)
  }
}

// A range is listed once if it's released, or isn't canceled and has no bytes in an open read, and
// otherwise isn't.
pub proof fn settled_once(tally: Tally) {
  claim every index, range in tally.ranges {
    times(index, tally.settled) == Int(
      if was_canceled_at(index, tally.statuses) {
        tally.statuses[index] is :released
      } else {
        every j, request in tally.reads {
          not tally.is_open[j] or not range.overlaps(request.offset, request.end())
        }
      }
    )
  } by {
    prove every j, request in tally.reads {
      if tally.is_open[j] and range.overlaps(request.offset, request.end()) {
        is_in(max(range.offset, request.offset), tally.reads, tally.is_open)
      }
    }
  }
}

// Reads keep getting smaller, so one gives rise to fewer others than twice its size. This adds that
// up for the flagged ones among the first `count`.
spec fn cuts_in(count: Int, reads: [Read], flags: [Bool]) -> Int {
  claim result >= 0
  decreases count

  if count <= 0 { return 0 }
  size = if flags.get(count - 1) == true { reads.get(count - 1)?.size else 0 } else { 0 }
  cuts_in(count - 1, reads, flags) + 2 * max(size - 1, 0)
}

proof fn cuts_are_used(count: Int, tally: Tally, read_index: Size, smaller: Span) {
  spec reads = tally.reads

  require 0 <= count <= reads.size, read_index < reads.size, tally.is_current[read_index]
  require smaller.first <= smaller.end <= reads.size
  require can_take_over(
    reads[smaller.first..smaller.end],
    reads[read_index],
    tally.ranges,
    tally.statuses,
  )

  spec made = min(count, smaller.end) - smaller.first
  claim cuts_in(count, reads, handed_over(tally.is_current, read_index, smaller))
    <= cuts_in(count, reads, tally.is_current)
      - (if count > read_index { 2 * max(reads[read_index].size - 1, 0) } else { 0 })
      + if made > 0 {
        2 * (reads[smaller.first + made - 1].end() - reads[smaller.first].offset - made)
      } else {
        0
      }

  decreases count

  if count > 0 { cuts_are_used(count - 1, tally, read_index, smaller) }
}
