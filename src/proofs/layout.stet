// Why a scatter list stays right as it grows, and what follows from that.
part of layout

proof fn pieces_rise(pieces: [Range], offset: Int, ranges: [Range]) {
  require are_next_pieces(pieces, offset, ranges)
  claim every j in 0..pieces.size {
    every i in 0..j { pieces[i].end() <= pieces[j].offset }
  }
}

// The last segment goes where the piece does, so whatever touches one at its end touches the other.
spec fn ends_in(segments: [Segment], piece: Range) -> Bool {
  segments.size >= 1 and segments[segments.size - 1].lines_up_with(piece)
}

// `after` is `before`, with any gap from `end` to the piece, and then `size` of the piece's bytes.
proof fn one_more_piece(
  before: [Segment],
  after: [Segment],
  start: Int,
  end: Size,
  piece: Range,
  size: Size,
  ranges: [Range],
) {
  require if before.size == 0 {
    start == end and end == piece.offset
  } else {
    is_scatter_list(before, start, end, ranges)
      and (piece.offset > end or not ends_in(before, piece))
  }

  require is_unwanted(end, piece.offset, ranges), is_piece(piece, ranges)
  require 1 <= size <= piece.size
  require before.is_prefix_of(after), after.size == before.size + 1 + Int(piece.offset > end)
  require piece.offset == end
    or after[before.size] == Segment { offset: end, size: piece.offset - end, target: :scratch }
  require after[after.size - 1]
    == Segment { offset: piece.offset, size, target: :buffer(piece.buffer, piece.at) }
  claim is_scatter_list(after, start, piece.offset + size, ranges)
}

// Where no bytes are shared, a segment that has some for a range sends them to that range.
pub proof fn segment_lines_up(segment: Segment, range: Range, ranges: [Range]) {
  require range.overlaps(segment.offset, segment.end())
  require segment.target is :buffer(index, at)
    and are_sent(segment.offset, segment.size, index, at, ranges)

  spec offset = max(segment.offset, range.offset)

  require every other in ranges { not other.overlaps(offset, offset + 1) or other == range }

  claim segment.lines_up_with(range)

  if segment.target is :buffer(index, at) {
    prove is_sent(offset, index, at + offset - segment.offset, ranges)
  }
}

pub proof fn sizes_add_up(segments: [Segment], start: Int, end: Int) {
  require hold_exactly(segments, start, end)
  claim segments.sum(segment => segment.size) == end - start

  last = segments.size - 1
  if last > 0 { sizes_add_up(segments[..last], start, segments[last].offset) }
}

pub proof fn reads_rise(reads: [Read], start: Int, ranges: [Range]) {
  require miss_nothing(reads, start, ranges)
  claim every j in 0..reads.size {
    start <= reads[j].offset and every i in 0..j { reads[i].end() <= reads[j].offset }
  }
}

pub proof fn some_read_has(offset: Int, range: Range, reads: [Read], ranges: [Range]) {
  require miss_nothing(reads, 0, ranges), ranges.has(range)
  require range.offset <= offset < min(range.end(), reach(reads, 0))
  claim any request in reads { request.offset <= offset < request.end() }

  last = reads.size - 1
  if offset < reads[last].offset { some_read_has(offset, range, reads[..last], ranges) }
}

pub proof fn segments_are_in_order(segments: [Segment], start: Int, end: Int) {
  require hold_exactly(segments, start, end)
  claim segments_rise(segments)
  claim every segment in segments { start <= segment.offset and segment.end() <= end }
}

pub proof fn some_segment_has(offset: Int, segments: [Segment], start: Int, end: Int) {
  require hold_exactly(segments, start, end), start <= offset < end
  claim any segment in segments { segment.offset <= offset < segment.end() }

  last = segments.size - 1
  if offset < segments[last].offset {
    some_segment_has(offset, segments[..last], start, segments[last].offset)
  }
}

spec fn Layout.packing(self) -> Packing {
  last = @reads.last() else return Packing { cost: 0, full_at: 0, segments: 0 }
  Packing {
    cost: @cost(),
    full_at: last.offset + @profile.longest_read(),
    segments: last.segment_count,
  }
}

// It's the earlier layout with some of a piece added, in a read of its own or not.
spec fn Layout.has_grown(self, earlier: Layout, piece: Range, starts_read: Bool) -> Bool {
  count = earlier.reads.size
  @has_job_of(earlier)
    and earlier.segments.is_prefix_of(@segments)
    and if starts_read {
      earlier.reads.is_prefix_of(@reads)
        and @reads.size > count
        and @reads[count].offset == piece.offset
    } else {
      1 <= count <= @reads.size
        and @reads[..count - 1] == earlier.reads[..count - 1]
        and @reads[count - 1].offset == earlier.reads[count - 1].offset
    }
}

// Packing the rest of a piece, at `offset..end`, takes a layout from `now` to `after`.
spec fn leads_to(now: Packing, after: Packing, offset: Int, end: Int, profile: Profile) -> Bool {
  more = costs.reads_needed(end - now.full_at, profile.longest_read())
  offset == min(end, now.full_at)
    and after.cost == now.cost + profile.byte_cost * (end - offset) + profile.request_cost * more
    and after.full_at == now.full_at + more * profile.longest_read()
    and after.segments == if more == 0 { now.segments } else { 1 }
}
