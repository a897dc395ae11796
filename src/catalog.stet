// Lists every read that a schedule may send: the plan's own, the parts that each would be cut into,
// and the pieces that have replaced any. Where the cuts fall doesn't depend on what fails, so each
// part has its index from the start. A piece goes from the start of one part to the end of another.
part proofs/catalog

import ./layout { Read, Segment, gaps_fit, miss_nothing, reach, within_limits }
import ./plan { Plan }
import ./ranges { Range, are_wanting, is_unwanted }
import ./roster { Roster }
import ./status { Status, was_canceled_at }

pub type Catalog {
  pub readonly plan: read Plan,
  // These are the plan's reads, then all parts in file order, and then the pieces so far.
  pub readonly reads: List<Read>,
  pub readonly first_piece: Size,
  piece_parts: List<Span> = [],
  pub readonly places: List<Size>,  // This says where each range is in the plan's file order.
  all_ranges: Roster,
}
  claim @plan.reads.is_prefix_of(@reads) and within_limits(@reads, @plan.profile)
  claim @plan.reads.size <= @first_piece and @first_piece + @piece_parts.size == @reads.size
  claim are_parts(@reads[@plan.reads.size..@first_piece], @plan.reads, @plan.ranges)
  claim every k, parts in @piece_parts {
    @plan.reads.size <= parts.first < parts.end <= @first_piece
      and make_up(@reads[parts.first..parts.end], @reads[@first_piece + k], @plan.ranges)
  }
  claim @places.size == @plan.ranges.size
    and every place, index in @plan.order { @places[index] == place }
  claim @all_ranges.is_for(@plan) and every flag in @all_ranges.is_listed { flag }

// No range begins or ends inside the read, so each wants all of its bytes or none.
pub spec fn is_indivisible(request: Read, ranges: [Range]) -> Bool {
  every range in ranges {
    not range.overlaps(request.offset, request.end())
      or (range.offset <= request.offset and request.end() <= range.end())
  }
}

pub spec fn share_bytes(request: Read, other: Read) -> Bool {
  request.offset < other.end() and other.offset < request.end()
}

pub spec fn is_inside(request: Read, whole: Read) -> Bool {
  whole.offset <= request.offset and request.end() <= whole.end()
}

spec fn rise(reads: [Read]) -> Bool {
  every j, request in reads {
    request.size >= 1 and every i in 0..j { reads[i].end() <= request.offset }
  }
}

// The parts have every byte that's wanted from the read.
spec fn stand_in_for(parts: [Read], whole: Read, ranges: [Range]) -> Bool {
  opaque

  every range in ranges {
    every offset in max(range.offset, whole.offset)..min(range.end(), whole.end()) {
      have_byte(parts, offset)
    }
  }
}

// The reads are smaller than `whole`, are inside it, and have once each of its bytes that a range
// still wants.
pub spec fn can_take_over(reads: [Read], whole: Read, ranges: [Range], statuses: [Status]) -> Bool {
  rise(reads)
    and (every request in reads { is_inside(request, whole) and request.size < whole.size })
    and every index, range in ranges {
      was_canceled_at(index, statuses)
        or every offset in max(range.offset, whole.offset)..min(range.end(), whole.end()) {
          have_byte(reads, offset)
        }
    }
}

pub spec fn have_byte(reads: [Read], offset: Int) -> Bool {
  opaque

  any request in reads { request.offset <= offset < request.end() }
}

// The parts begin and end where the piece does, and have every byte that's wanted from it.
spec fn make_up(parts: [Read], piece: Read, ranges: [Range]) -> Bool {
  parts.size >= 1
    and parts[0].offset == piece.offset
    and parts[parts.size - 1].end() == piece.end()
    and stand_in_for(parts, piece, ranges)
}

spec fn are_parts(parts: [Read], planned: [Read], ranges: [Range]) -> Bool {
  opaque

  rise(parts)
    and (every request in parts {
      request.segment_count == 1 and is_indivisible(request, ranges)
    })
    and (every request in parts {
      any whole in planned { is_inside(request, whole) }
    })
    and every whole in planned {
      is_indivisible(whole, ranges) or stand_in_for(parts, whole, ranges)
    }
}

// The items at `first..end` in a list.
pub data Span { first: Size, end: Size }

pub spec fn Span.has(self, index: Int) -> Bool { @first <= index < @end }

pub fn Catalog.new(plan: Plan) -> Catalog {
  claim identical(result.plan, plan) and result.first_piece == result.reads.size

  var parts = List<Read>()
  for read_index, request in plan.reads {
    invariant are_parts(parts, plan.reads[..read_index], plan.ranges)

    served = plan.ranges_served_by(read_index)
    if can_cut(request, served, plan.ranges) {
      more = cut(request, served, plan.ranges)
      proof one_more_is_cut(parts, more, plan.reads[..read_index], request, plan.ranges)
      parts.append(more)
    }
  }

  var places = List<Size>.filled(plan.ranges.size, 0)
  for place, index in plan.order { places[index] = place }

  Catalog {
    plan,
    first_piece: plan.reads.size + parts.size,
    reads: plan.reads + parts,
    places,
    all_ranges: Roster(plan, is_listed: true),
  }
}

fn can_cut(request: Read, served: [Size], ranges: [Range]) -> Bool {
  proved require are_wanting(served, request.offset, request.end(), ranges)
  claim result == not is_indivisible(request, ranges)

  served.any(index => ranges[index].offset > request.offset or ranges[index].end() < request.end())
}

// Cuts a read wherever a range that it serves begins or ends, and leaves out the gaps.
fn cut(request: Read, served: [Size], ranges: [Range]) -> List<Read> {
  proved require are_wanting(served, request.offset, request.end(), ranges)
  claim rise(result) and stand_in_for(result, request, ranges)
  claim every made in result {
    made.segment_count == 1 and is_indivisible(made, ranges) and is_inside(made, request)
  }

  var cuts = List<Size>()
  for index in served {
    cuts.push(max(ranges[index].offset, request.offset))
    cuts.push(min(ranges[index].end(), request.end()))
  }

  cuts.sort_by_int(offset => offset)
  var parts = List<Read>(), offset = request.offset, begun = 0, wanted_to: Size = 0
  prove are_cuts(cuts, request, served, ranges)
  for done, end in cuts {
    invariant offset == if done == 0 { request.offset } else { cuts[done - 1] }
    invariant 0 <= begun <= served.size
      and every k in 0..begun { ranges[served[k]].end() <= wanted_to }
    invariant miss_nothing(parts, request.offset, ranges)
      and is_unwanted(reach(parts, request.offset), offset, ranges)

    // No range begins or ends between two cuts.
    prove every range in ranges {
      not range.overlaps(offset, end) or (range.offset <= offset and end <= range.end())
    }

    while begun < served.size and ranges[served[begun]].offset <= offset {
      wanted_to = max(wanted_to, ranges[served[begun]].end())
      begun += 1
    }

    if offset < min(end, wanted_to) {
      parts.push(Read { offset, size: end - offset, first_segment: 0, segment_count: 1 })
    }

    offset = end
  }

  proof parts_stand_in(parts, request, ranges)
  parts
}

pub fn Catalog.is_part(self, read_index: Size) -> Bool {
  @plan.reads.size <= read_index < @first_piece
}

pub fn Catalog.is_piece(self, read_index: Size) -> Bool { read_index >= @first_piece }

// A piece's *leaves* are its parts. Any other read is its own only leaf.
pub fn Catalog.leaves_of(self, read_index: Size) -> Span {
  require read_index < @reads.size

  if @is_piece(read_index) {
    @piece_parts[read_index - @first_piece]
  } else {
    Span { first: read_index, end: read_index + 1 }
  }
}

// Adds pieces of a read that can be cut, and returns their indexes.
pub fn Catalog.add_pieces(edit self, read_index: Size, pieces: [Read]) -> Span {
  require read_index < @reads.size
  proved require every piece in pieces {
    is_inside(piece, @reads[read_index]) and piece.size >= 1 and piece.segment_count == 1
  }

  claim @continues(old self) and @reads == old @reads + pieces
  claim result == Span { first: old @reads.size, end: @reads.size }
  claim not @is_part(read_index)

  whole = @parts_of(read_index) else panic("a read of one entry fits")
  first = @reads.size
  for done, piece in pieces {
    invariant @continues(old self) and @reads == old @reads + pieces[..done]

    parts = @parts_within(piece.offset, piece.end())
    if parts.first >= parts.end
        or @reads[parts.first].offset != piece.offset
        or @reads[parts.end - 1].end() != piece.end() {
      panic("a piece begins and ends where parts do")
    }

    proof own_parts_stand_in(self, piece, parts, whole)
    @reads.push(piece)
    @piece_parts.push(parts)
  }

  Span { first, end: @reads.size }
}

// It's the earlier catalog, with any more pieces.
pub spec fn Catalog.continues(self, earlier: Catalog) -> Bool {
  identical(self, Catalog { ..earlier, reads: @reads, piece_parts: @piece_parts })
    and earlier.reads.is_prefix_of(@reads)
    and earlier.piece_parts.is_prefix_of(@piece_parts)
}

// The plan's reads that have any of the bytes at `start..end`.
pub fn Catalog.planned_within(self, start: Int, end: Int) -> Span {
  claim result.end <= @plan.reads.size
  claim every j in 0..@plan.reads.size { (j < result.first) == (@reads[j].end() <= start) }
  claim result.first <= @plan.reads.size
  claim every j in 0..@plan.reads.size {
    result.has(j) == (start < @reads[j].end() and @reads[j].offset < end)
  }

  overlapping(start, end, @reads, Span { first: 0, end: @plan.reads.size })
}

// The parts that have any of them.
pub fn Catalog.parts_within(self, start: Int, end: Int) -> Span {
  claim @plan.reads.size <= result.first <= @first_piece and result.end <= @first_piece
  claim start >= end or result.first <= result.end
  claim every j in @plan.reads.size..@first_piece {
    (j < result.first) == (@reads[j].end() <= start)
  }

  claim every j in @plan.reads.size..@first_piece {
    result.has(j) == (start < @reads[j].end() and @reads[j].offset < end)
  }

  overlapping(start, end, @reads, Span { first: @plan.reads.size, end: @first_piece })
}

// The parts that a read would be cut into, or none if there's nowhere to cut it.
pub fn Catalog.parts_of(self, read_index: Size) -> Span? {
  require read_index < @reads.size
  claim @is_piece(read_index)
    or (result is none) == is_indivisible(@reads[read_index], @plan.ranges)
  claim if result is some(parts) {
    not @is_part(read_index) and @are_parts_of(read_index, parts)
  } else {
    is_indivisible(@reads[read_index], @plan.ranges)
  }

  if read_index >= @plan.reads.size {
    leaves = @leaves_of(read_index)
    proof leaves_are_parts(self, read_index)
    return if leaves.end - leaves.first > 1 { leaves } else { none }
  }

  request = @reads[read_index]
  if not can_cut(request, @plan.ranges_served_by(read_index), @plan.ranges) { return none }
  parts = @parts_within(request.offset, request.end())
  proof planned_has_parts(self, read_index, parts)
  parts
}

pub spec fn Catalog.are_parts_of(self, read_index: Int, parts: Span) -> Bool {
  @reads.get(read_index) is some(whole)
    and @plan.reads.size <= parts.first <= parts.end <= @first_piece
    and can_take_over(@reads[parts.first..parts.end], whole, @plan.ranges, [])
}

fn overlapping(start: Int, end: Int, reads: [Read], among: Span) -> Span {
  proved require among.first <= among.end <= reads.size and rise(reads[among.first..among.end])
  claim among.first <= result.first <= among.end and result.end <= among.end
  claim every j in among.first..among.end { (j < result.first) == (reads[j].end() <= start) }
  claim start >= end or result.first <= result.end
  claim every j in among.first..among.end {
    result.has(j) == (start < reads[j].end() and reads[j].offset < end)
  }

  candidates = reads[among.first..among.end]
  Span {
    first: among.first + candidates.partition_point(request => request.end() <= start),
    end: among.first + candidates.partition_point(request => request.offset < end),
  }
}

// The indexes of the ranges that want bytes from a read, in order of their offsets.
pub fn Catalog.ranges_served_by(self, read_index: Size) -> List<Size> {
  require read_index < @reads.size
  claim are_wanting(result, @reads[read_index].offset, @reads[read_index].end(), @plan.ranges)

  if read_index < @plan.reads.size { return @plan.ranges_served_by(read_index) }
  request = @reads[read_index]
  @all_ranges.wanting(request.offset, request.end(), @plan)
}

// A piece has no list here, since that depends on which ranges are canceled.
pub fn Catalog.scatter_list(self, read_index: Size) -> List<Segment> {
  require read_index < @first_piece
  claim result.size == @reads[read_index].segment_count and gaps_fit(result, @plan.scratch_size)
  claim layout.is_scatter_list(
    result,
    @reads[read_index].offset,
    @reads[read_index].end(),
    @plan.ranges,
  )

  if not @is_part(read_index) { return @plan.scatter_list(read_index) }
  [only_entry(@reads[read_index], @ranges_served_by(read_index), @plan.ranges)]
}

// A part lands in the first of the ranges that it serves.
pub fn only_entry(request: Read, served: [Size], ranges: [Range]) -> Segment {
  claim if is_indivisible(request, ranges)
      and are_wanting(served, request.offset, request.end(), ranges) {
    layout.is_scatter_list([result], request.offset, request.end(), ranges)
  }

  range = ranges[served[0]]
  Segment {
    offset: request.offset,
    size: request.size,
    target: :buffer(range.buffer, range.at + request.offset - range.offset),
  }
}
