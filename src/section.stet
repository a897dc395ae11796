// Plans the reads for a stretch of the file, one cluster of ranges at a time. A section begins and
// ends at gaps that no read would cross, so each can be planned on a core of its own.
part proofs/section

import ./copying { SharedBytes }
import ./cover { are_pieces_of }
import ./gaps
import ./layout { Layout, Read, Segment, are_next_pieces }
import ./profile { Limit, Profile }
import ./ranges { Range, is_by_offset, is_stretch, is_unwanted, ranges_at }

// Its methods number the reads from `first_read`, and the segments from `first_segment`.
pub type Section {
  pub readonly first_read: Size = 0,
  first_segment: Size = 0,
  pub readonly layout: Layout,
  deliveries: List<Delivery> = [],  // There's one for each read.
  listed: List<Size> = [],
  copies: List<SharedBytes> = [],
}

// Says that a read has bytes for the ranges at `start..end` in the file order, or in `listed`. Its
// copies follow those of the read before it, up to `copies_end`.
data Delivery { kind: ReadKind, start: Size, end: Size, copies_end: Size }

// - `direct`: each of its ranges is one whole segment, and shares no bytes.
// - `continuing`: some of its ranges began in an earlier read. They needn't be neighbors in the
//   file order, so all its ranges are in `listed`.
type ReadKind = direct | continuing | other

// Plans the ranges in `order[first..]`, which has the indexes of some that aren't empty, sorted by
// offset.
pub fn Section.new(
  ranges: [Range],
  order: [Size],
  first: Size,
  profile: Profile,
  low: ProofOnly<Size>,
  high: ProofOnly<Size>,
) -> Section {
  proved require first <= order.size and is_stretch(order[first..], low, high, ranges)
  claim result.plans(ranges, low, profile) and is_unwanted(result.layout.end(), high, ranges)

  var section = Section { layout: Layout(profile, order.size - first, proof_only(ranges), low) }
  var pieces = List<Range>(), start = first
  wide_gap = profile.wide_gap()
  while start < order.size {
    invariant section.plans(ranges, low, profile)
    invariant start <= order.size and is_stretch(order[start..], section.layout.end(), high, ranges)

    start = section.add_direct_reads(ranges, order, start, wide_gap, high)
    if start == order.size { break }

    cluster = cover.first_cluster(ranges, order[start..], wide_gap, edit pieces)
    end = start + cluster.range_count
    proof split_off_cluster(order, start, end, pieces, section.layout.end(), high, ranges)
    first_read = section.deliveries.size
    if section.add_only_read(pieces.size, index => pieces[index], proof_only(pieces)) {
      section.add_delivery(:direct, start, end)
    } else {
      section.layout.pack(pieces, gaps.choose_run_starts(pieces, profile))
      section.deliver_new_reads(ranges, order[..end], start)
    }

    if cluster.has_shared_bytes { section.list_copies(first_read, ranges, order) }
    start = end
  }

  section
}

pub spec fn Section.plans(self, ranges: [Range], start: Int, profile: Profile) -> Bool {
  @layout.ranges == ranges and @layout.start == start and @layout.profile == profile
}

// Plans clusters from `order[first]` on, for as long as each is one direct read, as most are under
// a line. Their ranges are their pieces. Returns where it stopped.
fn Section.add_direct_reads(
  edit self,
  ranges: [Range],
  order: [Size],
  first: Size,
  wide_gap: Limit,
  high: ProofOnly<Size>,
) -> Size {
  proved require @layout.ranges == ranges
  proved require first <= order.size and is_stretch(order[first..], @layout.end(), high, ranges)
  claim @layout.continues(old @layout)
  claim first <= result <= order.size and is_stretch(order[result..], @layout.end(), high, ranges)

  var start = first
  while start < order.size {
    invariant @layout.continues(old @layout)
    invariant first <= start <= order.size
      and is_stretch(order[start..], @layout.end(), high, ranges)

    var next = start + 1, end = ranges[order[start]].end()
    while next < order.size {
      invariant start < next <= order.size and end == ranges[order[next - 1]].end()
      invariant are_apart(order[start..next], ranges)

      range = ranges[order[next]]
      if range.offset - end >= wide_gap { break }
      if range.offset < end or next - start >= @layout.profile.max_segments { return start }
      end = range.end()
      next += 1
    }

    cluster = order[start..next]
    proof whole_ranges_are_pieces(cluster, ranges)
    proof split_off_cluster(
      order,
      start,
      next,
      ranges_at(cluster, ranges),
      @layout.end(),
      high,
      ranges,
    )
    if not @add_only_read(
      cluster.size,
      index => ranges[cluster[index]],
      proof_only(ranges_at(cluster, ranges)),
    ) {
      return start
    }

    @add_delivery(:direct, start, next)
    start = next
  }

  start
}

// Gives a cluster a single read, if that's allowed and is the cheapest way. Each gap in a cluster
// costs less than a request, unless requests are free.
inline fn Section.add_only_read(
  edit self,
  piece_count: Size,
  piece_at: pure fn(Size) -> Range,
  pieces: ProofOnly<List<Range>>,
) -> Bool {
  @layout.profile.request_cost > 0 and @layout.add_read(piece_count, piece_at, pieces)
}

fn Section.add_delivery(edit self, kind: ReadKind, start: Size, end: Size) {
  @deliveries.push(Delivery { kind, start, end, copies_end: @copies.size })
}

// Shares out the last cluster's ranges, which are `order[first..]`, among its reads.
fn Section.deliver_new_reads(edit self, ranges: [Range], order: [Size], first: Size) {
  var next = first, wanted_to: Size = 0
  for read_index in @deliveries.size..@layout.reads.size {
    request = @layout.reads[read_index]
    is_continuing = wanted_to > request.offset
    start = next
    while next < order.size and ranges[order[next]].offset < request.end() {
      wanted_to = max(wanted_to, ranges[order[next]].end())
      next += 1
    }

    if is_continuing {
      first_listed = @listed.size
      earlier = @ranges_served_by(read_index - 1, order)
      @listed.append(earlier.filter(index => ranges[index].end() > request.offset))
      @listed.extend(order[start..next])
      @add_delivery(:continuing, first_listed, @listed.size)
    } else {
      @add_delivery(if wanted_to > request.end() { :other } else { :direct }, start, next)
    }
  }
}

// Lists the copies for the reads from `first_read` on, whose ranges may share bytes.
fn Section.list_copies(edit self, first_read: Size, ranges: [Range], order: [Size]) {
  var copies = @copies.take()
  for read_index in first_read..@deliveries.size {
    segments = @scatter_list(@layout.reads[read_index])
    copying.list_copies(segments, @ranges_served_by(read_index, order), ranges, edit copies)

    edit delivery = @deliveries[read_index]
    delivery.copies_end = copies.size
    if delivery.kind is :direct { delivery.kind = :other }
  }

  @copies = copies
}

// Adds its reads to the end of a plan's, and takes its numbering from there.
pub fn Section.add_reads_to(edit self, edit reads: List<Read>) {
  claim identical(self, Section {
    ..old self,
    first_read: old reads.size,
    first_segment: @first_segment,
  })

  claim (old reads).is_prefix_of(reads) and reads.size == @end_read() and @is_part_of(reads)

  @first_read = reads.size
  if reads.last() is some(last) { @first_segment = last.first_segment + last.segment_count }
  for request in @layout.reads {
    reads.push(Read { ..request, first_segment: @first_segment + request.first_segment })
  }
}

// A plan's reads include its own, with their new numbers.
pub spec fn Section.is_part_of(self, reads: [Read]) -> Bool {
  @end_read() <= reads.size and every j in @first_read..@end_read() {
    own = @layout.reads[j - @first_read]
    reads[j].offset == own.offset
      and reads[j].size == own.size
      and reads[j].segment_count == own.segment_count
      and reads[j].first_segment == @first_segment + own.first_segment
  }
}

// The index just past its last read.
pub fn Section.end_read(self) -> Int { @first_read + @layout.reads.size }

pub fn Section.scatter_list(self, request: Read) -> [Segment] {
  from self

  @layout.segments[request.first_segment - @first_segment..][..request.segment_count]
}

// The indexes of the ranges that want bytes from a read. `order` is the plan's file order.
pub fn Section.ranges_served_by(self, read_index: Size, order: [Size]) -> [Size] {
  Delivery { kind, start, end, .. } = @deliveries[read_index - @first_read]
  if kind is :continuing { @listed[start..end] } else { order[start..end] }
}

// Whether each range that a read serves is one whole segment of it, and shares no bytes.
pub fn Section.is_direct(self, read_index: Size) -> Bool {
  @deliveries[read_index - @first_read].kind is :direct
}

// Copies a read's bytes from where they landed to the other destinations that want them.
pub fn Section.copy_shared_bytes(self, read_index: Size, edit buffers: [List<u8>]) {
  at = read_index - @first_read
  first = if at == 0 { 0 } else { @deliveries[at - 1].copies_end }
  copying.make_copies(@copies[first..], @deliveries[at].copies_end - first, edit buffers)
}
