// Plans the reads for a stretch of the file, one cluster of ranges at a time.
import ./copying { SharedBytes }
import ./cover { Cluster }
import ./gaps
import ./layout { Layout }
import ./profile { Profile }
import ./ranges { Range }

pub type Section {
  pub readonly layout: Layout = Layout {},
  served: List<Served> = [],  // There's one for each read.
  listed: List<Size> = [],
  copies: List<SharedBytes> = [],
  copy_bounds: List<Size> = [0],  // Read i makes `copies[copy_bounds[i]..copy_bounds[i + 1]]`.
}

// Says that a read has bytes for the ranges at `start..end` in the file order, or in `listed`.
data Served { start: Size, end: Size, kind: ReadKind }

// - `direct`: each range is one whole segment, and shares no bytes.
// - `continuing`: some of its ranges began in an earlier read. They needn't be neighbors in the
//   file order, so all its ranges are in `listed`.
type ReadKind = direct | indirect | continuing

// `order` has the indexes of some ranges that aren't empty, sorted by offset.
pub fn Section.new(ranges: [Range], order: [Size], profile: Profile) -> Section {
  sorted = order.map(index => ranges[index])
  wide_gap = profile.wide_gap()
  var section = Section {}, pieces = List<Range>(), start = 0
  section.layout.segments.reserve(2 * sorted.size)
  while start < sorted.size {
    cluster = cover.first_cluster(sorted[start..], wide_gap, edit pieces)
    end = start + cluster.range_count
    if one_read_is_cheapest(cluster, pieces, profile) {
      section.layout.add_read(pieces)
      section.served.push(Served {
        start,
        end,
        kind: if cluster.has_shared_bytes { :indirect } else { :direct },
      })
    } else {
      section.layout.pack(pieces, gaps.choose_run_starts(pieces, profile), profile)
      section.serve_new_reads(ranges, order[..end], start, cluster.has_shared_bytes)
    }

    for read_index in section.copy_bounds.size - 1..section.served.size {
      if cluster.has_shared_bytes { section.list_copies(read_index, ranges, order) }
      section.copy_bounds.push(section.copies.size)
    }

    start = end
  }

  section
}

// Each gap in a cluster costs less than a request, unless requests are free.
fn one_read_is_cheapest(cluster: Cluster, pieces: [Range], profile: Profile) -> Bool {
  profile.request_cost > 0
    and pieces[pieces.size - 1].end() - pieces[0].offset <= profile.max_read_size
    and pieces.size + cluster.gap_count <= profile.max_segments
}

// Finds the ranges that each of the last cluster's reads serves. Those are `order[first..]`.
fn Section.serve_new_reads(
  edit self,
  ranges: [Range],
  order: [Size],
  first: Size,
  has_shared_bytes: Bool,
) {
  var next = first
  for read_index in @served.size..@layout.reads.size {
    request = @layout.reads[read_index]
    start = next
    while next < order.size and ranges[order[next]].offset < request.end() { next += 1 }

    first_listed = @listed.size
    if read_index > 0 and @layout.reads[read_index - 1].end() == request.offset {
      @listed.append(
        @ranges_served_by(read_index - 1, order)
          .filter(index => ranges[index].end() > request.offset)
      )
    }

    if @listed.size > first_listed {
      @listed.extend(order[start..next])
      @served.push(Served { start: first_listed, end: @listed.size, kind: :continuing })
    } else {
      is_direct = not has_shared_bytes and ranges[order[next - 1]].end() == request.end()
      @served.push(Served { start, end: next, kind: if is_direct { :direct } else { :indirect } })
    }
  }
}

fn Section.list_copies(edit self, read_index: Size, ranges: [Range], order: [Size]) {
  var copies = @copies.take()
  if copies.is_empty() { copies.reserve(order.size) }
  request = @layout.reads[read_index]
  copying.list_copies(
    @layout.segments[request.first_segment..][..request.segment_count],
    @ranges_served_by(read_index, order),
    ranges,
    edit copies,
  )
  @copies = copies
}

// Copies a read's bytes from where they landed to the other destinations that want them.
pub fn Section.copy_shared_bytes(self, read_index: Size, edit buffers: [List<u8>]) {
  (first, end) = (@copy_bounds[read_index], @copy_bounds[read_index + 1])
  if first < end {
    copying.make_copies(@copies[first..], end - first, edit buffers)
  }
}

// The indexes of the ranges that want bytes from a read. `order` is the one that `new` was given.
pub fn Section.ranges_served_by(self, read_index: Size, order: [Size]) -> [Size] {
  Served { start, end, kind } = @served[read_index]
  if kind is :continuing { @listed[start..end] } else { order[start..end] }
}

// Whether each range that a read serves is one whole segment of it, and shares no bytes.
pub fn Section.is_direct(self, read_index: Size) -> Bool { @served[read_index].kind is :direct }
