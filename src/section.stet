// Plans the reads for a stretch of the file, one cluster of ranges at a time. A section begins and
// ends at gaps that no read would cross, so each can be planned on a core of its own.
part proofs/section

import ./contents { File, have_arrived, only_changed_for }
import ./copying { SharedBytes, have_landed, share_out }
import ./costs { cost_apart_at }
import ./cover { are_chunks_of }
import ./gaps
import ./layout { Layout, Read, Segment, are_next_chunks, is_scatter_list, reach }
import ./profile { Limit, Profile }
import ./ranges {
  Range, are_apart, are_inside, are_wanting, has_no_clash, is_by_offset, is_stretch, is_unwanted,
  ranges_at,
}

// Its methods number the reads from `first_read`, and the segments from `first_segment`.
pub type Section {
  pub readonly first_read: Size = 0,
  first_segment: Size = 0,
  pub readonly layout: Layout,
  deliveries: List<Delivery> = [],  // There's one for each read.
  listed: List<Size> = [],
  copies: List<SharedBytes> = [],
  shares_destinations: Bool = false,
  pub readonly order: ProofOnly<List<Size>>,  // This is the file order, up to the section's end.
}
  claim @layout.ranges.size <= Size.max_items()
  claim @deliveries.size <= @layout.reads.size
    and copies_start(@deliveries, @deliveries.size) == @copies.size
  claim every j, delivery in @deliveries {
    request = @layout.reads[j]
    indexes = if delivery.kind is :continuing { @listed[..] } else { @order[..] }
    delivery.start <= delivery.end <= indexes.size
      and copies_start(@deliveries, j) <= delivery.copies_end <= @copies.size
      and is_delivered(
        request,
        @layout.segments[request.first_segment..request.segments_end()],
        indexes[delivery.start..delivery.end],
        @copies[copies_start(@deliveries, j)..delivery.copies_end],
        delivery.kind is :direct,
        @layout.ranges,
      )
  }

// `served` has just the ranges that want a read's bytes, and its segments and copies give them
// those.
pub spec fn is_delivered(
  request: Read,
  segments: [Segment],
  served: [Size],
  copies: [SharedBytes],
  is_direct: Bool,
  ranges: [Range],
) -> Bool {
  opaque

  are_wanting(served, request.offset, request.end(), ranges)
    and share_out(copies, segments, served, ranges)
    and (not is_direct
      or (are_apart(served, ranges) and are_inside(served, request.offset, request.end(), ranges)))
}

spec fn copies_start(deliveries: [Delivery], j: Int) -> Int {
  if deliveries.get(j - 1) is some(earlier) { earlier.copies_end } else { 0 }
}

// Says that a read has bytes for the ranges at `start..end` in the file order, or in `listed`. Its
// copies follow those of the read before it, up to `copies_end`.
data Delivery { kind: ReadKind, start: Size, end: Size, copies_end: Size }

// - `direct`: each of its ranges is one whole segment, and shares no bytes.
// - `continuing`: some of its ranges began in an earlier read. They needn't be neighbors in the
//   file order, so all its ranges are in `listed`.
type ReadKind = direct | continuing | other

// A section with no reads, to hold a place in a list.
pub fn Section.empty(profile: Profile) -> Section {
  Section { layout: Layout(profile, 0, proof_only([]), proof_only(0)), order: proof_only([]) }
}

// Plans the ranges in `order[first..]`, which has the indexes of some that aren't empty, sorted by
// offset. They're all that want bytes at `low..high` in the file. It skips every gap of `wide_gap`
// bytes or more.
pub fn Section.new(
  ranges: [Range],
  order: [Size],
  first: Size,
  profile: Profile,
  wide_gap: Limit,
  shares_destinations: Bool,
  low: ProofOnly<Size>,
  high: ProofOnly<Size>,
) -> Section {
  proved require first <= order.size and is_stretch(order[first..], low, high, ranges)
  proved require wide_gap <= profile.wide_gap()
  claim result.layout.longest_gap < wide_gap
  claim result.layout.cost() <= cost_apart_at(order[first..], ranges, profile)
  claim result.order == order and result.is_complete()
  claim result.plans(ranges, low, profile) and is_unwanted(result.layout.end(), high, ranges)

  var section = Section {
    layout: Layout(profile, order.size - first, proof_only(ranges), low),
    shares_destinations,
    order: proof_only(order),
  }

  var chunks = List<Range>(), start = first
  while start < order.size {
    // The ranges that are left are all those that want bytes after the last read.
    invariant start <= order.size and is_stretch(order[start..], section.layout.end(), high, ranges)
    invariant first <= start <= order.size
      and section.layout.cost() <= cost_apart_at(order[first..start], ranges, profile)

    start = section.add_direct_reads(ranges, order, start, wide_gap, high)
    if start == order.size { break }

    cluster = cover.first_cluster(ranges, order[start..], wide_gap, edit chunks)
    end = start + cluster.range_count
    proof split_off_cluster(order, start, end, chunks, section.layout.end(), high, ranges)
    is_merged = cluster.is_merged
    prove is_merged or are_apart(order[start..end], ranges)

    proof costs.one_read_costs_less(chunks, profile)
    if section.add_only_read(chunks.size, index => chunks[index], proof_only(chunks)) {
      section.add_delivery(
        if is_merged { :other } else { :direct },
        start,
        end,
        is_merged,
        ranges,
        order,
      )
    } else {
      section.layout.pack(chunks, gaps.choose_sweep_starts(chunks, profile))
      section.deliver_new_reads(ranges, order[..end], start, is_merged)
    }

    start = end
  }

  section
}

pub spec fn Section.plans(self, ranges: [Range], start: Int, profile: Profile) -> Bool {
  @layout.ranges == ranges and @layout.start == start and @layout.profile == profile
}

// Each of its reads has a delivery.
pub spec fn Section.is_complete(self) -> Bool { @deliveries.size == @layout.reads.size }

// Plans clusters from `order[first]` on, for as long as each is one direct read, as most are under
// a line. Their ranges are their chunks. Returns where it stopped.
fn Section.add_direct_reads(
  edit self,
  ranges: [Range],
  order: [Size],
  first: Size,
  wide_gap: Limit,
  high: ProofOnly<Size>,
) -> Size {
  proved require wide_gap <= @layout.profile.wide_gap() and @layout.longest_gap < wide_gap
  proved require @layout.ranges == ranges and @order == order and @is_complete()
  proved require first <= order.size and is_stretch(order[first..], @layout.end(), high, ranges)
  claim @layout.continues(old @layout) and @order == order and @is_complete()
  claim @layout.longest_gap < wide_gap
  claim first <= result <= order.size and is_stretch(order[result..], @layout.end(), high, ranges)
  claim @layout.cost()
    <= (old @layout).cost() + cost_apart_at(order[first..result], ranges, @layout.profile)

  var start = first
  while start < order.size {
    invariant @layout.continues(old @layout) and @order == order and @is_complete()
    invariant @layout.longest_gap < wide_gap
    invariant first <= start <= order.size
      and is_stretch(order[start..], @layout.end(), high, ranges)

    var next = start + 1, end = ranges[order[start]].end()
    while next < order.size {
      // The ranges so far neither share bytes nor touch, so each is a chunk by itself.
      invariant start < next <= order.size and end == ranges[order[next - 1]].end()
      invariant are_apart(order[start..next], ranges)
      invariant every k in start + 1..next {
        ranges[order[k]].offset - ranges[order[k - 1]].end() < wide_gap
      }

      range = ranges[order[next]]
      if range.offset - end >= wide_gap { break }
      if range.offset < end or next - start >= @layout.profile.max_segments { return start }
      if ranges[order[next - 1]].touches(range) { return start }
      end = range.end()
      next += 1
    }

    cluster = order[start..next]
    proof whole_ranges_are_chunks(cluster, ranges)
    proof costs.same_cost_by_index(cluster, ranges, @layout.profile)
    proof costs.one_read_costs_less(ranges_at(cluster, ranges), @layout.profile)
    proof split_off_cluster(
      order,
      start,
      next,
      ranges_at(cluster, ranges),
      @layout.end(),
      high,
      ranges,
    )
    if not @add_only_read(
      cluster.size,
      index => ranges[cluster[index]],
      proof_only(ranges_at(cluster, ranges)),
    ) {
      return start
    }

    @add_delivery(:direct, start, next, false, ranges, order)
    start = next
  }

  start
}

// Gives a cluster a single read, if that's allowed and is the cheapest way. Each gap in a cluster
// costs less than a request, unless requests are free.
inline fn Section.add_only_read(
  edit self,
  chunk_count: Size,
  chunk_at: pure fn(Size) -> Range,
  chunks: ProofOnly<List<Range>>,
) -> Bool {
  @layout.profile.request_cost > 0 and @layout.add_read(chunk_count, chunk_at, chunks)
}

// Says which ranges its next read serves, and lists that read's copies if its cluster is merged.
inline fn Section.add_delivery(
  edit self,
  kind: ReadKind,
  start: Size,
  end: Size,
  is_merged: Bool,
  ranges: [Range],
  order: [Size],
) {
  proved require @layout.ranges == ranges
    and order.is_prefix_of(@order)
    and @deliveries.size < @layout.reads.size
  proved require start <= end <= if kind is :continuing { @listed.size } else { order.size }
  spec served = if kind is :continuing { (old @listed)[start..end] } else { order[start..end] }
  spec request = (old @layout).reads[old @deliveries.size]
  proved require are_wanting(served, request.offset, request.end(), ranges)
    and (is_merged or are_apart(served, ranges))
  proved require kind is not :direct
    or (not is_merged and are_inside(served, request.offset, request.end(), ranges))
  claim identical(self, Section { ..old self, deliveries: @deliveries, copies: @copies })
  claim @deliveries.size == old @deliveries.size + 1

  spec segments = @layout.segments[request.first_segment..request.segments_end()]
  if is_merged {
    Read { first_segment, segment_count, .. } = @layout.reads[@deliveries.size]
    copying.list_copies(
      @layout.segments[first_segment..first_segment + segment_count],
      if kind is :continuing { @listed[start..end] } else { order[start..end] },
      ranges,
      @shares_destinations,
      edit @copies,
      proof_only(ranges),
    )
  } else {
    proof no_copies_are_needed(segments, served, request, ranges)
  }

  prove is_delivered(
    request,
    segments,
    served,
    @copies[old @copies.size..],
    kind is :direct,
    ranges,
  )
  @deliveries.push(Delivery { kind, start, end, copies_end: @copies.size })
}

// Shares out the last cluster's ranges, which are `order[first..]`, among its reads.
fn Section.deliver_new_reads(
  edit self,
  ranges: [Range],
  order: [Size],
  first: Size,
  is_merged: Bool,
) {
  proved require @layout.ranges == ranges and order.is_prefix_of(@order) and first <= order.size
  proved require is_stretch(
    order[first..],
    reach(@layout.reads[..@deliveries.size], @layout.start),
    @layout.end(),
    ranges,
  )
  proved require is_merged or are_apart(order[first..], ranges)
  claim identical(@layout, old @layout) and @order == old @order and @is_complete()

  proof layout.reads_rise(@layout.reads, @layout.start, ranges)
  var next = first, wanted_to: Size = 0
  for read_index in @deliveries.size..@layout.reads.size {
    spec reached = reach(@layout.reads[..read_index], @layout.start)

    invariant identical(@layout, old @layout)
      and @order == old @order
      and @deliveries.size == read_index
    invariant first <= next <= order.size
      and (read_index > old @deliveries.size or (next == first and wanted_to == 0))
    invariant every k in first..next {
      ranges[order[k]].offset < reached and ranges[order[k]].end() <= wanted_to
    }

    invariant every k in next..order.size { ranges[order[k]].offset >= reached }

    request = @layout.reads[read_index]
    is_continuing = wanted_to > request.offset
    start = next
    while next < order.size and ranges[order[next]].offset < request.end() {
      invariant start <= next <= order.size
        and (is_continuing or every k in first..start { ranges[order[k]].end() <= request.offset })
      invariant every k in first..next {
        ranges[order[k]].offset < request.end() and ranges[order[k]].end() <= wanted_to
      }

      wanted_to = max(wanted_to, ranges[order[next]].end())
      next += 1
    }

    if is_continuing {
      first_listed = @listed.size
      earlier = @served_by(read_index - 1, order)
      @listed.append(earlier.filter(index => ranges[index].end() > request.offset))
      @listed.extend(order[start..next])
      @add_delivery(:continuing, first_listed, @listed.size, is_merged, ranges, order)
    } else {
      kind: ReadKind = if is_merged or wanted_to > request.end() { :other } else { :direct }
      @add_delivery(kind, start, next, is_merged, ranges, order)
    }
  }
}

// Adds its reads to the end of a plan's, and takes its numbering from there.
pub fn Section.add_reads_to(edit self, edit reads: List<Read>) {
  claim identical(self, Section {
    ..old self,
    first_read: old reads.size,
    first_segment: @first_segment,
  })

  claim (old reads).is_prefix_of(reads) and reads.size == @end_read() and @is_part_of(reads)

  @first_read = reads.size
  if reads.last() is some(last) { @first_segment = last.first_segment + last.segment_count }
  for request in @layout.reads {
    reads.push(Read { ..request, first_segment: @first_segment + request.first_segment })
  }
}

// A plan's reads include its own, with their new numbers.
pub spec fn Section.is_part_of(self, reads: [Read]) -> Bool {
  @end_read() <= reads.size and every j in @first_read..@end_read() {
    own = @layout.reads[j - @first_read]
    reads[j].offset == own.offset
      and reads[j].size == own.size
      and reads[j].segment_count == own.segment_count
      and reads[j].first_segment == @first_segment + own.first_segment
  }
}

pub spec fn Section.has_read(self, read_index: Int) -> Bool {
  @is_complete() and @first_read <= read_index < @end_read()
}

// The index just past its last read.
pub fn Section.end_read(self) -> Int { @first_read + @layout.reads.size }

pub spec fn Section.segments_of(self, read_index: Int) -> [Segment] {
  request = @layout.reads.get(read_index - @first_read) else return []
  @layout.segments[request.first_segment..request.segments_end()]
}

pub fn Section.scatter_list(self, request: Read) -> [Segment] {
  from self

  @layout.segments[request.first_segment - @first_segment..][..request.segment_count]
}

// The indexes of the ranges that want bytes from a read. `order` is the plan's file order.
pub fn Section.ranges_served_by(self, read_index: Size, order: [Size]) -> [Size] {
  proved require @order.is_prefix_of(order)

  @served_by(read_index - @first_read, order)
}

fn Section.served_by(self, own_index: Size, order: [Size]) -> [Size] {
  proved require order.is_prefix_of(@order) or @order.is_prefix_of(order)
  claim own_index < @deliveries.size
    and are_wanting(
      result,
      @layout.reads[own_index].offset,
      @layout.reads[own_index].end(),
      @layout.ranges,
    )

  Delivery { kind, start, end, .. } = @deliveries[own_index]
  if kind is :continuing { @listed[start..end] } else { order[start..end] }
}

// Whether each range that a read serves is one whole segment of it, and shares no bytes.
pub fn Section.is_direct(self, read_index: Size) -> Bool {
  @deliveries[read_index - @first_read].kind is :direct
}

// Copies a read's bytes from where they landed to the other destinations that want them.
pub fn Section.copy_shared_bytes(self, read_index: Size, edit buffers: [List<u8>]) {
  proved require @has_read(read_index) and has_no_clash(@layout.ranges)
  spec request = @layout.reads[read_index - @first_read]
  spec segments = @layout.segments[request.first_segment..request.segments_end()]
  spec ranges = @layout.ranges
  claim only_changed_for(request.offset, request.end(), buffers, old buffers, ranges)
  claim every file: File {
    if have_landed(segments, old buffers, ranges, file) {
      have_arrived(request.offset, request.end(), buffers, ranges, file)
    }
  }

  at = read_index - @first_read
  first = if at == 0 { 0 } else { @deliveries[at - 1].copies_end }
  spec copies = @copies[first..@deliveries[at].copies_end]
  spec delivery = @deliveries[at]
  spec served = if delivery.kind is :continuing {
    @listed[delivery.start..delivery.end]
  } else {
    @order[delivery.start..delivery.end]
  }

  proof copying.segments_are_in_place(segments, request.offset, request.end(), ranges)
  copying.make_copies(
    @copies[first..],
    @deliveries[at].copies_end - first,
    edit buffers,
    proof_only(segments),
    proof_only(ranges),
  )
  proof copying.shares_are_everywhere(
    copies,
    segments,
    served,
    request.offset,
    request.end(),
    buffers,
    ranges,
  )
}
