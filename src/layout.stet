// Packs pieces into reads and their scatter lists. The store's limits are enforced here, so they
// hold whichever gaps the planner chooses to read through.
import ./profile { Limit, Profile }
import ./ranges { Range }

// Where a segment lands: in one of the caller's buffers, or at the start of the scratch buffer.
pub type Target = buffer(index: Size, at: Size) | scratch

// One entry in a scatter list, for `size` bytes from `offset` in the file.
pub data Segment { offset: Size, size: Size, target: Target }

// One request to the store. Its scatter list is `segment_count` of the plan's segments, from
// `first_segment` on, which hold its bytes in order.
pub data Read { offset: Size, size: Size, first_segment: Size, segment_count: Size }

// The offset just past the read's last byte.
pub fn Read.end(self) -> Int { @offset + @size }

pub type Layout {
  pub readonly profile: Profile,
  pub readonly reads: List<Read> = [],
  pub readonly segments: List<Segment> = [],
  pub readonly longest_gap: Size = 0,
}
  claim within_limits(@reads, @profile)

pub spec fn within_limits(reads: [Read], profile: Profile) -> Bool {
  every request in reads {
    1 <= request.size <= profile.max_read_size
      and 1 <= request.segment_count <= profile.max_segments
  }
}

// Makes room for some pieces, and a gap before each.
pub fn Layout.new(profile: Profile, piece_count: Size) -> Layout {
  var layout = Layout { profile }
  layout.segments.reserve_exact(2 * piece_count)
  layout
}

// Adds one read for all of some pieces, which are in file order and don't overlap. Returns false,
// and adds nothing, if that read wouldn't be within the limits.
pub inline fn Layout.add_read(
  edit self,
  piece_count: Limit,
  piece_at: pure fn(Size) -> Range,
) -> Bool {
  offset = piece_at(0).offset
  size = piece_at(piece_count - 1).end() - offset
  if not 1 <= size <= @profile.max_read_size or piece_count > @profile.max_segments { return false }

  first_segment = @segments.size
  var end = offset, longest_gap = @longest_gap
  for index in 0..piece_count {
    piece = piece_at(index)
    if piece.offset > end {
      @segments.push(Segment { offset: end, size: piece.offset - end, target: :scratch })
      longest_gap = max(longest_gap, piece.offset - end)
    }

    @segments.push(Segment {
      offset: piece.offset,
      size: piece.size,
      target: :buffer(piece.buffer, piece.at),
    })

    end = piece.end()
  }

  segment_count = @segments.size - first_segment
  if segment_count > @profile.max_segments {
    @segments.truncate(first_segment)
    return false
  }

  @reads.push(Read { offset, size, first_segment, segment_count })
  @longest_gap = longest_gap
  true
}

pub fn Layout.take_reads(edit self) -> List<Read> {
  claim within_limits(result, @profile)

  @reads.take()
}

// Begins a read at each piece that `starts_read` marks, and wherever the last one is full, even in
// the middle of a piece. The pieces are in file order, and don't overlap.
pub fn Layout.pack(edit self, pieces: [Range], starts_read: [Bool]) {
  require starts_read.size == pieces.size

  for index, piece in pieces {
    var packed = if starts_read[index] { 0 } else { @extend_last_read(piece) }
    while packed < piece.size {
      decreases piece.size - packed

      offset = piece.offset + packed
      size = min(piece.size - packed, @profile.max_read_size)
      @reads.push(Read { offset, size, first_segment: @segments.size, segment_count: 1 })

      @segments.push(Segment { offset, size, target: :buffer(piece.buffer, piece.at + packed) })

      packed += size
    }
  }
}

// Adds the gap before a piece to the last read, with as many of the piece's bytes as fit, and
// returns how many that is. If none fit, it leaves the gap out too.
fn Layout.extend_last_read(edit self, piece: Range) -> Size {
  edit last = @reads.last() else return 0
  gap: Size = piece.offset - last.end()
  size = min(piece.size, @profile.max_read_size - last.size - gap)
  segment_count = last.segment_count + 1 + Int(gap > 0)
  if size <= 0 or segment_count > @profile.max_segments { return 0 }

  if gap > 0 {
    @segments.push(Segment { offset: last.end(), size: gap, target: :scratch })
    @longest_gap = max(@longest_gap, gap)
  }

  @segments.push(Segment { offset: piece.offset, size, target: :buffer(piece.buffer, piece.at) })
  last.size += gap + size
  last.segment_count = segment_count
  size
}
