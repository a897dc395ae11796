// What one pass over the caller's ranges finds out, so that later stages needn't each make one.
import parallel
import ./profile { Limit }
import ./ranges { Range }

pub data Summary {
  empty_count: Size = 0,
  total_size: i128 = 0,
  longest: Size = 0,
  lowest_offset: Size = Size.largest(),
  highest_offset: Size = 0,
  is_in_file_order: Bool = true,
  // Whether each destination is known to come after the last one in its buffer, as most callers'
  // do. Then none of them can clash, and `extents` says how much of each buffer they use.
  fills_in_order: Bool = true,
  extents: List<Extent> = [],
}

pub data Extent { start: Size = Size.largest(), end: Size = 0 }

// Each part lists the extents of all the buffers, and there may be a buffer for every range.
const max_parts = 8

// Uses several cores if there are more than a few batches of ranges.
pub fn Summary.new(ranges: [Range], batch_size: Limit) -> Summary {
  part_count = min(ranges.size / batch_size, max_parts)
  if part_count <= 1 { return summarize(ranges, ranges.size) }

  parts = ranges.chunks(ranges.size.ceil_div(part_count)).list()
  var summary = Summary {}
  for later in parallel.map(parts, part => summarize(part, ranges.size)) { summary.add(later) }
  summary
}

// True only if every destination is inside `buffers`. If it's false, they still may be.
pub fn Summary.surely_fits(self, buffers: [List<u8>]) -> Bool {
  if not @fills_in_order or buffers.size < @extents.size { return false }
  for buffer, extent in @extents {
    if buffers[buffer].size < extent.end { return false }
  }

  true
}

// A buffer's index may be huge, so `max_buffers` keeps it from deciding how much memory this takes.
fn summarize(ranges: [Range], max_buffers: Size) -> Summary {
  var summary = Summary {}
  for range in ranges {
    summary.empty_count += Int(range.size == 0)
    summary.total_size += range.size
    summary.longest = max(summary.longest, range.size)
    summary.is_in_file_order &= range.offset >= summary.highest_offset
    summary.lowest_offset = min(summary.lowest_offset, range.offset)
    summary.highest_offset = max(summary.highest_offset, range.offset)

    if range.buffer >= summary.extents.size {
      if range.buffer >= max_buffers {
        summary.fills_in_order = false
        continue
      }

      summary.extents.grow_to(range.buffer + 1, Extent {})
    }

    summary.extend(range.buffer, Extent { start: range.at, end: range.at + range.size })
  }

  summary
}

// Adds the summary of the ranges that come next.
fn Summary.add(edit self, later: Summary) {
  @empty_count += later.empty_count
  @total_size += later.total_size
  @longest = max(@longest, later.longest)
  @is_in_file_order &= later.is_in_file_order and later.lowest_offset >= @highest_offset
  @lowest_offset = min(@lowest_offset, later.lowest_offset)
  @highest_offset = max(@highest_offset, later.highest_offset)
  @fills_in_order &= later.fills_in_order
  @extents.grow_to(max(@extents.size, later.extents.size), Extent {})
  for buffer, extent in later.extents { @extend(buffer, extent) }
}

inline fn Summary.extend(edit self, buffer: Size, later: Extent) {
  earlier = @extents[buffer]
  if later.start < earlier.end { @fills_in_order = false }
  @extents[buffer] = Extent {
    start: min(earlier.start, later.start),
    end: max(earlier.end, later.end),
  }
}
