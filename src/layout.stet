// Packs chunks into reads and their scatter lists. The store's limits are enforced here, so they
// hold whichever gaps the planner chooses to read through.
part proofs/layout

import ./costs { cost_apart, cost_of }
import ./cover { is_chunk }
import ./packing { Packing, are_worthwhile }
import ./profile { Profile }
import ./ranges { Range, are_sent, is_sent, is_unwanted }

// Where a segment lands: in one of the caller's buffers, or at the start of the scratch buffer.
pub type Target = buffer(index: Size, at: Size) | scratch

// One entry in a scatter list, for `size` bytes from `offset` in the file.
pub data Segment { offset: Size, size: Size, target: Target }

internal spec fn Segment.end(self) -> Int { @offset + @size }

// The segment puts its bytes where the range would, if that were long enough to want them.
internal spec fn Segment.lines_up_with(self, range: Range) -> Bool {
  @target is :buffer(index, at)
    and index == range.buffer
    and at - range.at == @offset - range.offset
}

// One request to the store. Its scatter list is `segment_count` of the plan's segments, from
// `first_segment` on, which hold its bytes in order.
pub data Read { offset: Size, size: Size, first_segment: Size, segment_count: Size }

// The offset just past the read's last byte.
pub fn Read.end(self) -> Int { @offset + @size }

// The reads for the part of the file from `start` on. Only proofs see `start`, and the job's
// `ranges`.
pub type Layout {
  pub readonly profile: Profile,
  pub readonly reads: List<Read> = [],
  pub readonly segments: List<Segment> = [],
  pub readonly longest_gap: Size = 0,
  pub readonly ranges: ProofOnly<List<Range>>,
  pub readonly start: ProofOnly<Size>,
}
  claim within_limits(@reads, @profile)
  claim miss_nothing(@reads, @start, @ranges)
  claim every request in @reads {
    request.segments_end() <= @segments.size
      and is_scatter_list(
        @segments[request.first_segment..request.segments_end()],
        request.offset,
        request.end(),
        @ranges,
      )
  }
  claim gaps_fit(@segments, @longest_gap)
  claim if @reads.last() is some(last) { last.segments_end() == @segments.size }

pub spec fn within_limits(reads: [Read], profile: Profile) -> Bool {
  every request in reads {
    1 <= request.size <= profile.max_read_size
      and 1 <= request.segment_count <= profile.max_segments
  }
}

pub spec fn gaps_fit(segments: [Segment], scratch_size: Int) -> Bool {
  every segment in segments {
    segment.target is not :scratch or segment.size <= scratch_size
  }
}

internal spec fn Read.segments_end(self) -> Int { @first_segment + @segment_count }

// Where some reads end, or `start` if there are none.
pub spec fn reach(reads: [Read], start: Int) -> Int {
  if reads.size == 0 { start } else { reads[reads.size - 1].end() }
}

// The reads are in file order from `start` on, don't overlap, and only skip bytes that nobody
// wants.
pub spec fn miss_nothing(reads: [Read], start: Int, ranges: [Range]) -> Bool {
  every j, request in reads {
    is_unwanted(if j == 0 { start } else { reads[j - 1].end() }, request.offset, ranges)
  }
}

// The segments hold exactly the bytes at `start..end` in the file, in order.
pub spec fn hold_exactly(segments: [Segment], start: Int, end: Int) -> Bool {
  segments.size >= 1
    and segments[0].offset == start
    and segments[segments.size - 1].end() == end
    and (every segment in segments { segment.size >= 1 })
    and every k in 1..segments.size { segments[k - 1].end() == segments[k].offset }
}

pub spec fn segments_rise(segments: [Segment]) -> Bool {
  every j in 0..segments.size {
    every i in 0..j { segments[i].end() <= segments[j].offset }
  }
}

// No segment begins in a buffer just where the one before it ends, and no gap takes two.
pub spec fn are_joined(segments: [Segment]) -> Bool {
  every k in 1..segments.size {
    match segments[k - 1].target {
      :scratch => segments[k].target is not :scratch
      :buffer(index, at) => segments[k].target is not :buffer(next_index, next_at)
        or next_index != index
        or next_at != at + segments[k - 1].size
    }
  }
}

// Each segment is either a whole gap, or puts each of its bytes where some range wants it.
pub spec fn is_scatter_list(segments: [Segment], start: Int, end: Int, ranges: [Range]) -> Bool {
  opaque

  hold_exactly(segments, start, end) and are_joined(segments) and every k, segment in segments {
    match segment.target {
      :scratch => is_unwanted(segment.offset, segment.end(), ranges) and 0 < k < segments.size - 1
      :buffer(index, at) => are_sent(segment.offset, segment.size, index, at, ranges)
    }
  }
}

// The chunk has the first wanted byte from `offset` on.
pub spec fn is_next_chunk(chunk: Range, offset: Int, ranges: [Range]) -> Bool {
  is_unwanted(offset, chunk.offset, ranges) and is_chunk(chunk, ranges)
}

// The chunks hold all the wanted bytes from `offset` to the end of the last one, and don't touch.
pub spec fn are_next_chunks(chunks: [Range], offset: Int, ranges: [Range]) -> Bool {
  chunks.size >= 1 and every k, chunk in chunks {
    is_next_chunk(chunk, if k == 0 { offset } else { chunks[k - 1].end() }, ranges)
      and (k == 0 or not chunks[k - 1].touches(chunk))
  }
}

// One of the gaps between the chunks is this long.
pub spec fn is_gap_between(size: Int, chunks: [Range]) -> Bool {
  any k in 1..chunks.size { size == chunks[k].offset - chunks[k - 1].end() }
}

pub spec fn Layout.cost(self) -> Int { cost_of(@reads, @profile) }

pub spec fn Layout.end(self) -> Int { reach(@reads, @start) }

// It's the earlier layout, with any more reads after those that it had.
pub spec fn Layout.continues(self, earlier: Layout) -> Bool {
  @has_job_of(earlier)
    and earlier.reads.is_prefix_of(@reads)
    and earlier.segments.is_prefix_of(@segments)
}

spec fn Layout.has_job_of(self, other: Layout) -> Bool {
  @profile == other.profile and @ranges == other.ranges and @start == other.start
}

// Makes room for some chunks, and a gap before each.
pub fn Layout.new(
  profile: Profile,
  chunk_count: Size,
  ranges: ProofOnly<List<Range>>,
  start: ProofOnly<Size>,
) -> Layout {
  claim result.profile == profile and result.ranges == ranges and result.start == start
  claim result.reads.is_empty()

  var layout = Layout { profile, ranges, start }
  layout.segments.reserve_exact(2 * chunk_count)
  layout
}

// Adds one read for all of some chunks, which are in file order and don't overlap. Returns false,
// and adds nothing, if that read wouldn't be within the limits. `chunks` lists what `chunk_at`
// gives, for proofs.
pub inline fn Layout.add_read(
  edit self,
  chunk_count: Size,
  chunk_at: pure fn(Size) -> Range,
  chunks: ProofOnly<List<Range>>,
) -> Bool {
  require chunk_count >= 1
  proved require chunks.size == chunk_count
    and every k in 0..chunk_count { chunk_at(k) == chunks[k] }
  proved require are_next_chunks(chunks, @end(), @ranges)
  claim @continues(old self) and @reads.size == old @reads.size + Int(result)
  claim @longest_gap == old @longest_gap or is_gap_between(@longest_gap, chunks)
  claim @cost()
    == (old self).cost()
      + if result {
        @profile.request_cost
          + @profile.byte_cost * (chunks[chunk_count - 1].end() - chunks[0].offset)
      } else {
        0
      }

  claim if result {
    @reads[old @reads.size].offset == chunks[0].offset and @end() == chunks[chunk_count - 1].end()
  }

  offset = chunk_at(0).offset
  size = chunk_at(chunk_count - 1).end() - offset
  if not 1 <= size <= @profile.max_read_size or chunk_count > @profile.max_segments { return false }

  first_segment = @segments.size
  var end = offset, longest_gap = @longest_gap
  prove every j in 0..chunk_count { chunks[j].end() <= offset + size } by {
    chunks_rise(chunks, @end(), @ranges)
  }

  for index in 0..chunk_count {
    invariant if index == 0 {
      end == offset and @segments.size == first_segment
    } else {
      end == chunks[index - 1].end()
        and offset < end
        and is_scatter_list(@segments[first_segment..], offset, end, @ranges)
        and ends_in(@segments, chunks[index - 1])
    }

    spec before = @segments[first_segment..]
    chunk = chunk_at(index)
    if chunk.offset > end {
      @segments.push(Segment { offset: end, size: chunk.offset - end, target: :scratch })
      longest_gap = max(longest_gap, chunk.offset - end)
    }

    @segments.push(Segment {
      offset: chunk.offset,
      size: chunk.size,
      target: :buffer(chunk.buffer, chunk.at),
    })

    proof one_more_chunk(
      before,
      @segments[first_segment..],
      offset,
      end,
      chunk,
      chunk.size,
      @ranges,
    )
    end = chunk.end()
  }

  segment_count = @segments.size - first_segment
  if segment_count > @profile.max_segments {
    @segments.truncate(first_segment)
    return false
  }

  @reads.push(Read { offset, size, first_segment, segment_count })
  @longest_gap = longest_gap
  true
}

// Begins a read at each chunk that `starts_read` marks, and wherever the last one is full, even in
// the middle of a chunk. The chunks are in file order, and don't overlap.
pub fn Layout.pack(edit self, chunks: [Range], starts_read: [Bool]) {
  require starts_read.size == chunks.size
  proved require are_next_chunks(chunks, @end(), @ranges) and starts_read[0]
  proved require are_worthwhile(starts_read, 0, chunks, @profile)
  claim @cost() <= (old self).cost() + cost_apart(chunks, @profile)
  claim @continues(old self) and @reads.size > old @reads.size
  claim @longest_gap == old @longest_gap or is_gap_between(@longest_gap, chunks)
  claim @reads[old @reads.size].offset == chunks[0].offset
    and @end() == chunks[chunks.size - 1].end()

  spec var first = 0
  for index, chunk in chunks {
    invariant @longest_gap == old @longest_gap or is_gap_between(@longest_gap, chunks)
    invariant if index == 0 {
      @reads == old @reads and first == 0
    } else {
      model = packing.packed(chunks, first, index, @profile)
      @reads.size > old @reads.size
        and @reads[old @reads.size].offset == chunks[0].offset
        and @end() == chunks[index - 1].end()
        and ends_in(@segments, chunks[index - 1])
        and 0 <= first < index
        and starts_read[first]
        and (every k in first + 1..index { not starts_read[k] })
        and @packing().full_at == model.full_at
        and @packing().segments == model.segments
        and @cost() <= (old self).cost() + cost_apart(chunks[..first], @profile) + model.cost
    }

    prove if index > 0 and starts_read[index] {
      packing.is_sweep(first, index, starts_read)
        and @cost() <= (old self).cost() + cost_apart(chunks[..index], @profile)
    }

    @add_chunk(chunk, starts_read[index])
    spec first = if starts_read[index] { index } else { first }
  }

  prove packing.is_sweep(first, chunks.size, starts_read)
}

// Adds all of a chunk, to the last read unless `starts_read`, and then to as many more as it needs.
inline fn Layout.add_chunk(edit self, chunk: Range, starts_read: Bool) {
  proved require is_next_chunk(chunk, @end(), @ranges) and (starts_read or @reads.size > 0)
  proved require starts_read or chunk.offset > @end() or not ends_in(@segments, chunk)
  spec earlier = old self
  spec before = if starts_read {
    Packing { cost: earlier.cost(), full_at: 0, segments: 0 }
  } else {
    earlier.packing()
  }

  spec after = before.with_chunk(chunk.offset - earlier.end(), chunk, earlier.profile)
  claim @has_grown(earlier, chunk, starts_read) and @end() == chunk.end() and @packing() == after
  claim ends_in(@segments, chunk)
  claim @longest_gap == earlier.longest_gap
    or (not starts_read and @longest_gap == chunk.offset - earlier.end())

  var packed = if starts_read { 0 } else { @extend_last_read(chunk) }
  while packed < chunk.size {
    decreases chunk.size - packed
    invariant 0 <= packed <= chunk.size and @has_job_of(earlier)
    invariant if packed == 0 {
      @reads == earlier.reads
        and earlier.segments.is_prefix_of(@segments)
        and not before.has_room(chunk.offset - earlier.end(), chunk, @profile)
    } else {
      @has_grown(earlier, chunk, starts_read)
        and @end() == chunk.offset + packed
        and ends_in(@segments, chunk)
        and leads_to(@packing(), after, @end(), chunk.end(), @profile)
    }

    proof if packed > 0 {
      costs.after_some_reads(chunk.size - packed, 1, @profile.longest_read())
    }

    packed += @begin_read(Range {
      ..chunk,
      offset: chunk.offset + packed,
      size: chunk.size - packed,
      at: chunk.at + packed,
    })
  }
}

// Adds a read with as many of a chunk's bytes as fit, and returns how many that is.
inline fn Layout.begin_read(edit self, chunk: Range) -> Size {
  proved require is_next_chunk(chunk, @end(), @ranges)
  claim result == min(chunk.size, @profile.max_read_size) and @continues(old self)
  claim ends_in(@segments, chunk)
  claim @reads
    == old @reads + [
      Read {
        offset: chunk.offset,
        size: result,
        first_segment: old @segments.size,
        segment_count: 1,
      },
    ]

  size = min(chunk.size, @profile.max_read_size)
  @reads.push(Read { offset: chunk.offset, size, first_segment: @segments.size, segment_count: 1 })
  @segments.push(Segment { offset: chunk.offset, size, target: :buffer(chunk.buffer, chunk.at) })
  size
}

// Adds the gap before a chunk to the last read, with as many of the chunk's bytes as fit, and
// returns how many that is. If none fit, it leaves the gap out too.
fn Layout.extend_last_read(edit self, chunk: Range) -> Size {
  proved require is_next_chunk(chunk, @end(), @ranges)
  proved require @reads.size > 0 and (chunk.offset > @end() or not ends_in(@segments, chunk))
  spec gap_size = chunk.offset - (old self).end()
  claim result
    == if (old self).packing().has_room(gap_size, chunk, @profile) {
      min(chunk.size, (old self).packing().full_at - chunk.offset)
    } else {
      0
    }

  claim if result > 0 {
    @packing() == Packing {
      cost: (old self).cost() + @profile.byte_cost * (gap_size + result),
      full_at: (old self).packing().full_at,
      segments: (old self).packing().segments + 1 + Int(gap_size > 0),
    }
  }

  claim @longest_gap == old @longest_gap or @longest_gap == gap_size
  claim @has_job_of(old self) and (old @segments).is_prefix_of(@segments) and result <= chunk.size
  claim if result == 0 {
    @reads == old @reads
  } else {
    last = @reads.size - 1
    @reads.size == old @reads.size
      and last >= 0
      and @reads[..last] == (old @reads)[..last]
      and @reads[last].offset == (old @reads)[last].offset
      and @end() == chunk.offset + result
      and ends_in(@segments, chunk)
  }

  edit last = @reads[@reads.size - 1]
  gap: Size = chunk.offset - last.end()
  size = min(chunk.size, @profile.max_read_size - last.size - gap)
  segment_count = last.segment_count + 1 + Int(gap > 0)
  if size <= 0 or segment_count > @profile.max_segments { return 0 }

  if gap > 0 {
    @segments.push(Segment { offset: last.end(), size: gap, target: :scratch })
    @longest_gap = max(@longest_gap, gap)
  }

  @segments.push(Segment { offset: chunk.offset, size, target: :buffer(chunk.buffer, chunk.at) })
  proof one_more_chunk(
    (old @segments)[last.first_segment..],
    @segments[last.first_segment..],
    last.offset,
    last.end(),
    chunk,
    size,
    @ranges,
  )
  last.size += gap + size
  last.segment_count = segment_count
  size
}
