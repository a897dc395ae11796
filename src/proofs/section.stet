// Why a section's clusters can be planned one at a time.
part of section

proof fn whole_ranges_are_chunks(cluster: [Size], ranges: [Range]) {
  require cluster.size >= 1, is_by_offset(cluster, ranges), are_apart(cluster, ranges)
  claim are_chunks_of(ranges_at(cluster, ranges), cluster, ranges)
}

// A cluster at `order[start..end]` divides the stretch that it begins in two.
proof fn split_off_cluster(
  order: [Size],
  start: Int,
  end: Int,
  chunks: [Range],
  low: Int,
  high: Int,
  ranges: [Range],
) {
  require 0 <= start < end <= order.size, is_stretch(order[start..], low, high, ranges)
  require are_chunks_of(chunks, order[start..end], ranges)

  spec middle = chunks[chunks.size - 1].end()

  require end == order.size or (order[end] < ranges.size and ranges[order[end]].offset >= middle)

  claim are_next_chunks(chunks, low, ranges)
  claim is_stretch(order[start..end], low, middle, ranges)
  claim is_stretch(order[end..], middle, high, ranges)
}

proof fn no_copies_are_needed(segments: [Segment], served: [Size], request: Read, ranges: [Range]) {
  require is_scatter_list(segments, request.offset, request.end(), ranges)
  require are_wanting(served, request.offset, request.end(), ranges), are_apart(served, ranges)
  claim share_out([], segments, served, ranges)

  prove every index in served {
    every segment in segments {
      if ranges[index].overlaps(segment.offset, segment.end()) {
        segment.lines_up_with(ranges[index])
      }
    }
  } by {
    layout.segment_lines_up(segment, ranges[index], ranges)
  }
}
