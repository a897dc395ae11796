// Why a scatter list stays right as it grows, and what follows from that.
part of layout

proof fn chunks_rise(chunks: [Range], offset: Int, ranges: [Range]) {
  require are_next_chunks(chunks, offset, ranges)
  claim every j in 0..chunks.size {
    every i in 0..j { chunks[i].end() <= chunks[j].offset }
  }
}

// The last segment goes where the chunk does, so whatever touches one at its end touches the other.
spec fn ends_in(segments: [Segment], chunk: Range) -> Bool {
  segments.size >= 1 and segments[segments.size - 1].lines_up_with(chunk)
}

// `after` is `before`, with any gap from `end` to the chunk, and then `size` of the chunk's bytes.
proof fn one_more_chunk(
  before: [Segment],
  after: [Segment],
  start: Int,
  end: Size,
  chunk: Range,
  size: Size,
  ranges: [Range],
) {
  require if before.size == 0 {
    start == end and end == chunk.offset
  } else {
    is_scatter_list(before, start, end, ranges)
      and (chunk.offset > end or not ends_in(before, chunk))
  }

  require is_unwanted(end, chunk.offset, ranges), is_chunk(chunk, ranges)
  require 1 <= size <= chunk.size
  require before.is_prefix_of(after), after.size == before.size + 1 + Int(chunk.offset > end)
  require chunk.offset == end
    or after[before.size] == Segment { offset: end, size: chunk.offset - end, target: :scratch }
  require after[after.size - 1]
    == Segment { offset: chunk.offset, size, target: :buffer(chunk.buffer, chunk.at) }
  claim is_scatter_list(after, start, chunk.offset + size, ranges)
}

// Where no bytes are shared, a segment that has some for a range sends them to that range.
pub proof fn segment_lines_up(segment: Segment, range: Range, ranges: [Range]) {
  require range.overlaps(segment.offset, segment.end())
  require segment.target is :buffer(index, at)
    and are_sent(segment.offset, segment.size, index, at, ranges)

  spec offset = max(segment.offset, range.offset)

  require every other in ranges { not other.overlaps(offset, offset + 1) or other == range }

  claim segment.lines_up_with(range)

  if segment.target is :buffer(index, at) {
    prove is_sent(offset, index, at + offset - segment.offset, ranges)
  }
}

pub proof fn sizes_add_up(segments: [Segment], start: Int, end: Int) {
  require hold_exactly(segments, start, end)
  claim segments.sum(segment => segment.size) == end - start

  last = segments.size - 1
  if last > 0 { sizes_add_up(segments[..last], start, segments[last].offset) }
}

pub proof fn reads_rise(reads: [Read], start: Int, ranges: [Range]) {
  require miss_nothing(reads, start, ranges)
  claim every j in 0..reads.size {
    start <= reads[j].offset and every i in 0..j { reads[i].end() <= reads[j].offset }
  }
}

pub proof fn some_read_has(offset: Int, range: Range, reads: [Read], ranges: [Range]) {
  require miss_nothing(reads, 0, ranges), ranges.has(range)
  require range.offset <= offset < min(range.end(), reach(reads, 0))
  claim any request in reads { request.offset <= offset < request.end() }

  last = reads.size - 1
  if offset < reads[last].offset { some_read_has(offset, range, reads[..last], ranges) }
}

pub proof fn segments_are_in_order(segments: [Segment], start: Int, end: Int) {
  require hold_exactly(segments, start, end)
  claim segments_rise(segments)
  claim every segment in segments { start <= segment.offset and segment.end() <= end }
}

pub proof fn some_segment_has(offset: Int, segments: [Segment], start: Int, end: Int) {
  require hold_exactly(segments, start, end), start <= offset < end
  claim any segment in segments { segment.offset <= offset < segment.end() }

  last = segments.size - 1
  if offset < segments[last].offset {
    some_segment_has(offset, segments[..last], start, segments[last].offset)
  }
}

spec fn Layout.packing(self) -> Packing {
  last = @reads.last() else return Packing { cost: 0, full_at: 0, segments: 0 }
  Packing {
    cost: @cost(),
    full_at: last.offset + @profile.longest_read(),
    segments: last.segment_count,
  }
}

// It's the earlier layout with some of a chunk added, in a read of its own or not.
spec fn Layout.has_grown(self, earlier: Layout, chunk: Range, starts_read: Bool) -> Bool {
  count = earlier.reads.size
  @has_job_of(earlier)
    and earlier.segments.is_prefix_of(@segments)
    and if starts_read {
      earlier.reads.is_prefix_of(@reads)
        and @reads.size > count
        and @reads[count].offset == chunk.offset
    } else {
      1 <= count <= @reads.size
        and @reads[..count - 1] == earlier.reads[..count - 1]
        and @reads[count - 1].offset == earlier.reads[count - 1].offset
    }
}

// Packing the rest of a chunk, at `offset..end`, takes a layout from `now` to `after`.
spec fn leads_to(now: Packing, after: Packing, offset: Int, end: Int, profile: Profile) -> Bool {
  more = costs.reads_needed(end - now.full_at, profile.longest_read())
  offset == min(end, now.full_at)
    and after.cost == now.cost + profile.byte_cost * (end - offset) + profile.request_cost * more
    and after.full_at == now.full_at + more * profile.longest_read()
    and after.segments == if more == 0 { now.segments } else { 1 }
}
