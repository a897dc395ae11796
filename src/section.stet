// Plans the reads for a stretch of the file, one cluster of ranges at a time. A section begins and
// ends at gaps that no read would cross, so each can be planned on a core of its own.
import ./copying { SharedBytes }
import ./cover
import ./gaps
import ./layout { Layout, Read, Segment }
import ./profile { Limit, Profile }
import ./ranges { Range, is_by_offset }

// Its methods number the reads from `first_read`, and the segments from `first_segment`.
pub type Section {
  pub readonly first_read: Size = 0,
  first_segment: Size = 0,
  pub readonly layout: Layout,
  deliveries: List<Delivery> = [],  // There's one for each read.
  listed: List<Size> = [],
  copies: List<SharedBytes> = [],
}

// Says that a read has bytes for the ranges at `start..end` in the file order, or in `listed`. Its
// copies follow those of the read before it, up to `copies_end`.
data Delivery { kind: ReadKind, start: Size, end: Size, copies_end: Size }

// - `direct`: each of its ranges is one whole segment, and shares no bytes.
// - `continuing`: some of its ranges began in an earlier read. They needn't be neighbors in the
//   file order, so all its ranges are in `listed`.
type ReadKind = direct | continuing | other

// Plans the ranges in `order[first..]`, which has the indexes of some that aren't empty, sorted by
// offset.
pub fn Section.new(ranges: [Range], order: [Size], first: Size, profile: Profile) -> Section {
  proved require is_by_offset(order, ranges)

  var section = Section { layout: Layout(profile, order.size - first) }
  var pieces = List<Range>(), start = first
  wide_gap = profile.wide_gap()
  while start < order.size {
    start = section.add_direct_reads(ranges, order, start, wide_gap)
    if start == order.size { break }

    cluster = cover.first_cluster(ranges, order[start..], wide_gap, edit pieces)
    end = start + cluster.range_count
    first_read = section.deliveries.size
    if section.add_only_read(pieces.size, index => pieces[index]) {
      section.add_delivery(:direct, start, end)
    } else {
      section.layout.pack(pieces, gaps.choose_run_starts(pieces, profile))
      section.deliver_new_reads(ranges, order[..end], start)
    }

    if cluster.has_shared_bytes { section.list_copies(first_read, ranges, order) }
    start = end
  }

  section
}

// Plans clusters from `order[first]` on, for as long as each is one direct read, as most are under
// a line. Their ranges are their pieces. Returns where it stopped.
fn Section.add_direct_reads(
  edit self,
  ranges: [Range],
  order: [Size],
  first: Size,
  wide_gap: Int,
) -> Size {
  var start = first
  while start < order.size {
    var next = start + 1, end = ranges[order[start]].end()
    while next < order.size {
      range = ranges[order[next]]
      if range.offset - end >= wide_gap { break }
      if range.offset < end or next - start >= @layout.profile.max_segments { return start }
      end = range.end()
      next += 1
    }

    cluster = order[start..next]
    if not @add_only_read(cluster.size, index => ranges[cluster[index]]) { return start }
    @add_delivery(:direct, start, next)
    start = next
  }

  start
}

// Gives a cluster a single read, if that's allowed and is the cheapest way. Each gap in a cluster
// costs less than a request, unless requests are free.
inline fn Section.add_only_read(
  edit self,
  piece_count: Limit,
  piece_at: pure fn(Size) -> Range,
) -> Bool {
  @layout.profile.request_cost > 0 and @layout.add_read(piece_count, piece_at)
}

fn Section.add_delivery(edit self, kind: ReadKind, start: Size, end: Size) {
  @deliveries.push(Delivery { kind, start, end, copies_end: @copies.size })
}

// Shares out the last cluster's ranges, which are `order[first..]`, among its reads.
fn Section.deliver_new_reads(edit self, ranges: [Range], order: [Size], first: Size) {
  var next = first, wanted_to: Size = 0
  for read_index in @deliveries.size..@layout.reads.size {
    request = @layout.reads[read_index]
    is_continuing = wanted_to > request.offset
    start = next
    while next < order.size and ranges[order[next]].offset < request.end() {
      wanted_to = max(wanted_to, ranges[order[next]].end())
      next += 1
    }

    if is_continuing {
      first_listed = @listed.size
      earlier = @ranges_served_by(read_index - 1, order)
      @listed.append(earlier.filter(index => ranges[index].end() > request.offset))
      @listed.extend(order[start..next])
      @add_delivery(:continuing, first_listed, @listed.size)
    } else {
      @add_delivery(if wanted_to > request.end() { :other } else { :direct }, start, next)
    }
  }
}

// Lists the copies for the reads from `first_read` on, whose ranges may share bytes.
fn Section.list_copies(edit self, first_read: Size, ranges: [Range], order: [Size]) {
  var copies = @copies.take()
  for read_index in first_read..@deliveries.size {
    segments = @scatter_list(@layout.reads[read_index])
    copying.list_copies(segments, @ranges_served_by(read_index, order), ranges, edit copies)

    edit delivery = @deliveries[read_index]
    delivery.copies_end = copies.size
    if delivery.kind is :direct { delivery.kind = :other }
  }

  @copies = copies
}

// Moves its reads to the end of a plan's, and takes its numbering from there.
pub fn Section.move_reads_to(edit self, edit reads: List<Read>, profile: Profile) {
  require profile == @layout.profile
  claim if layout.within_limits(old reads, profile) { layout.within_limits(reads, profile) }

  @first_read = reads.size
  if reads.last() is some(last) { @first_segment = last.first_segment + last.segment_count }
  for request in @layout.take_reads() {
    reads.push(Read { ..request, first_segment: @first_segment + request.first_segment })
  }
}

// The index just past its last read.
pub fn Section.end_read(self) -> Int { @first_read + @deliveries.size }

pub fn Section.scatter_list(self, request: Read) -> [Segment] {
  from self

  @layout.segments[request.first_segment - @first_segment..][..request.segment_count]
}

// The indexes of the ranges that want bytes from a read. `order` is the plan's file order.
pub fn Section.ranges_served_by(self, read_index: Size, order: [Size]) -> [Size] {
  Delivery { kind, start, end, .. } = @deliveries[read_index - @first_read]
  if kind is :continuing { @listed[start..end] } else { order[start..end] }
}

// Whether each range that a read serves is one whole segment of it, and shares no bytes.
pub fn Section.is_direct(self, read_index: Size) -> Bool {
  @deliveries[read_index - @first_read].kind is :direct
}

// Copies a read's bytes from where they landed to the other destinations that want them.
pub fn Section.copy_shared_bytes(self, read_index: Size, edit buffers: [List<u8>]) {
  at = read_index - @first_read
  first = if at == 0 { 0 } else { @deliveries[at - 1].copies_end }
  copying.make_copies(@copies[first..], @deliveries[at].copies_end - first, edit buffers)
}
