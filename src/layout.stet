// Packs pieces into reads and their scatter lists. The store's limits are enforced here, so they
// hold whichever gaps the planner chooses to read through.
import ./profile { Profile }
import ./ranges { Range }

// Where a segment lands: in one of the caller's buffers, or at the start of the scratch buffer.
pub type Target = buffer(index: Size, at: Size) | scratch

// One entry in a scatter list, for `size` bytes from `offset` in the file.
pub data Segment { offset: Size, size: Size, target: Target }

// One request to the store. Its scatter list is `segment_count` of the plan's segments, from
// `first_segment` on, which hold its bytes in order.
pub data Read { offset: Size, size: Size, first_segment: Size, segment_count: Size }

// The offset just past the read's last byte.
pub fn Read.end(self) -> Int { @offset + @size }

pub data Layout { reads: List<Read> = [], segments: List<Segment> = [], longest_gap: Size = 0 }

pub spec fn within_limits(reads: [Read], profile: Profile) -> Bool {
  every request in reads {
    1 <= request.size <= profile.max_read_size
      and 1 <= request.segment_count <= profile.max_segments
  }
}

// Adds one read for all of some pieces, which are in file order and don't overlap.
pub inline fn Layout.add_read(edit self, piece_count: Size, piece_at: fn(Size) -> Range) {
  offset = piece_at(0).offset
  first_segment = @segments.size
  var end = offset
  for index in 0..piece_count {
    piece = piece_at(index)
    if piece.offset > end {
      @segments.push(Segment { offset: end, size: piece.offset - end, target: :scratch })
      @longest_gap = max(@longest_gap, piece.offset - end)
    }

    @segments.push(Segment {
      offset: piece.offset,
      size: piece.size,
      target: :buffer(piece.buffer, piece.at),
    })

    end = piece.end()
  }

  @reads.push(Read {
    offset,
    size: end - offset,
    first_segment,
    segment_count: @segments.size - first_segment,
  })
}

// Begins a read at each piece that `starts_read` marks, and wherever the last one is full, even in
// the middle of a piece. The pieces are in file order, and don't overlap.
pub fn Layout.pack(edit self, pieces: [Range], starts_read: [Bool], profile: Profile) {
  require starts_read.size == pieces.size
  tested claim if within_limits(old @reads, profile) { within_limits(@reads, profile) }

  for index, piece in pieces {
    var packed = if starts_read[index] { 0 } else { @extend_last_read(piece, profile) }
    while packed < piece.size {
      decreases piece.size - packed

      offset = piece.offset + packed
      size = min(piece.size - packed, profile.max_read_size)
      @reads.push(Read { offset, size, first_segment: @segments.size, segment_count: 1 })

      @segments.push(Segment { offset, size, target: :buffer(piece.buffer, piece.at + packed) })

      packed += size
    }
  }
}

// Adds the gap before a piece to the last read, with as many of the piece's bytes as fit, and
// returns how many that is. If none fit, it leaves the gap out too.
fn Layout.extend_last_read(edit self, piece: Range, profile: Profile) -> Size {
  tested claim if within_limits(old @reads, profile) { within_limits(@reads, profile) }

  edit last = @reads.last() else return 0
  gap: Size = piece.offset - last.end()
  size = min(piece.size, profile.max_read_size - last.size - gap)
  segment_count = last.segment_count + 1 + Int(gap > 0)
  if size <= 0 or segment_count > profile.max_segments { return 0 }

  if gap > 0 {
    @segments.push(Segment { offset: last.end(), size: gap, target: :scratch })
    @longest_gap = max(@longest_gap, gap)
  }

  @segments.push(Segment { offset: piece.offset, size, target: :buffer(piece.buffer, piece.at) })
  last.size += gap + size
  last.segment_count = segment_count
  size
}
