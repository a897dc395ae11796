// What one pass over the caller's ranges finds out, so that later stages needn't each make one.
part proofs/summary

import parallel
import ./ordering { even_bounds }
import ./profile { Limit }
import ./ranges { Range }

pub data Summary {
  empty_count: Size = 0,
  total_size: i128 = 0,
  longest: Size = 0,
  lowest_offset: Size = Size.largest(),
  highest_offset: Size = 0,
  is_in_file_order: Bool = true,
  // Whether each destination is known to come after the last one in its buffer, as most callers'
  // do. Then none of them can clash, and `extents` says how much of each buffer they use.
  fills_in_order: Bool = true,
  extents: List<Extent> = [],
}

pub data Extent { start: Size = Size.largest(), end: Size = 0 }

// All that the summary says is true of these ranges.
pub spec fn Summary.describes(self, ranges: [Range]) -> Bool {
  @empty_count == ranges.count(range => range.size == 0)
    and @total_size == ranges.sum(range => range.size)
    and (every range in ranges {
      range.size <= @longest and @lowest_offset <= range.offset <= @highest_offset
    })
    and (not @is_in_file_order or offsets_rise(ranges))
    and (not @fills_in_order or (destinations_rise(ranges) and @has_extents_of(ranges)))
}

pub spec fn offsets_rise(ranges: [Range]) -> Bool {
  every j in 0..ranges.size {
    every i in 0..j { ranges[i].offset <= ranges[j].offset }
  }
}

pub spec fn destinations_rise(ranges: [Range]) -> Bool {
  every j in 0..ranges.size {
    every i in 0..j {
      ranges[i].buffer != ranges[j].buffer or ranges[i].at + ranges[i].size <= ranges[j].at
    }
  }
}

pub spec fn Summary.has_extents_of(self, ranges: [Range]) -> Bool {
  every range in ranges {
    range.buffer < @extents.size
      and @extents[range.buffer].start <= range.at
      and range.at + range.size <= @extents[range.buffer].end
  }
}

// Each part lists the extents of all the buffers, and there may be a buffer for every range.
const max_parts = 8

// Uses several cores if there are more than a few batches of ranges.
pub fn Summary.new(ranges: [Range], batch_size: Limit) -> Summary {
  claim result.describes(ranges)

  part_count = min(ranges.size / batch_size, max_parts)
  if part_count <= 1 { return summarize(ranges, ranges.size) }

  bounds = even_bounds(ranges.size, part_count)
  parts = parallel.filled_by(
    part_count,
    part => summarize(ranges[bounds[part]..bounds[part + 1]], ranges.size),
  )
  var summary = Summary {}
  for part, later in parts {
    // It sums up the parts so far, and `joined` shows that adding another keeps that true.
    invariant summary.describes(ranges[..bounds[part]])

    spec earlier = summary
    summary.add(later)
    proof joined(
      earlier,
      later,
      summary,
      ranges[..bounds[part]],
      ranges[bounds[part]..bounds[part + 1]],
    )
  }

  summary
}

// True only if every destination is inside `buffers`. If it's false, they still may be.
pub fn Summary.surely_fits(self, buffers: [List<u8>]) -> Bool {
  claim if result {
    @fills_in_order
      and @extents.size <= buffers.size
      and every buffer, extent in @extents { extent.end <= buffers[buffer].size }
  }

  if not @fills_in_order or buffers.size < @extents.size { return false }
  for buffer, extent in @extents {
    if buffers[buffer].size < extent.end { return false }
  }

  true
}

// A buffer's index may be huge, so `max_buffers` keeps it from deciding how much memory this takes.
fn summarize(ranges: [Range], max_buffers: Size) -> Summary {
  claim result.describes(ranges)

  var summary = Summary {}
  for range in ranges {
    summary.empty_count += Int(range.size == 0)
    summary.total_size += range.size
    summary.longest = max(summary.longest, range.size)
    summary.is_in_file_order &= range.offset >= summary.highest_offset
    summary.lowest_offset = min(summary.lowest_offset, range.offset)
    summary.highest_offset = max(summary.highest_offset, range.offset)

    if range.buffer >= summary.extents.size {
      if range.buffer >= max_buffers {
        summary.fills_in_order = false
        continue
      }

      summary.extents.grow_to(range.buffer + 1, Extent {})
    }

    summary.extend(range.buffer, Extent { start: range.at, end: range.at + range.size })
  }

  summary
}

// Adds the summary of the ranges that come next.
fn Summary.add(edit self, later: Summary) {
  claim @is_join_of(old self, later)

  @empty_count += later.empty_count
  @total_size += later.total_size
  @longest = max(@longest, later.longest)
  @is_in_file_order &= later.is_in_file_order and later.lowest_offset >= @highest_offset
  @lowest_offset = min(@lowest_offset, later.lowest_offset)
  @highest_offset = max(@highest_offset, later.highest_offset)
  @fills_in_order &= later.fills_in_order
  @extents.grow_to(max(@extents.size, later.extents.size), Extent {})
  for buffer, extent in later.extents { @extend(buffer, extent) }
}

inline fn Summary.extend(edit self, buffer: Size, later: Extent) {
  earlier = @extents[buffer]
  if later.start < earlier.end { @fills_in_order = false }
  @extents[buffer] = Extent {
    start: min(earlier.start, later.start),
    end: max(earlier.end, later.end),
  }
}
