// Why the copies put shared bytes everywhere that they belong.
part of copying

// Each segment's bytes belong where its scatter list puts them.
pub spec fn are_in_place(segments: [Segment], ranges: [Range]) -> Bool {
  every segment in segments {
    segment.target is not :buffer(index, at)
      or belong_at(segment.offset, segment.size, index, at, ranges)
  }
}

pub spec fn are_made(
  copies: [SharedBytes],
  buffers: [List<u8>],
  ranges: [Range],
  file: File,
) -> Bool {
  every bytes in copies {
    are_right(bytes.size, bytes.target, bytes.to, buffers, ranges, file)
  }
}

// The copies give each chain its share of each segment, and do nothing else.
spec fn serve_chains(
  copies: [SharedBytes],
  segments: [Segment],
  wanted: [Range],
  ranges: [Range],
) -> Bool {
  (every chain in wanted {
    every segment in segments { gets_share(chain, segment, copies) }
  }) and every bytes in copies { is_needed(bytes, segments, ranges) }
}

proof fn chains_pass_shares_on(
  copies: [SharedBytes],
  segments: [Segment],
  wanted: [Range],
  served: [Size],
  ranges: [Range],
) {
  require are_chains_of(wanted, served, ranges), serve_chains(copies, segments, wanted, ranges)
  claim share_out(copies, segments, served, ranges)
}

spec fn is_copied(bytes: SharedBytes, buffers: [List<u8>], earlier: [List<u8>]) -> Bool {
  bytes.source < earlier.size
    and bytes.from + bytes.size <= earlier[bytes.source].size
    and bytes.target < earlier.size
    and bytes.to + bytes.size <= earlier[bytes.target].size
    and buffers.size == earlier.size
    and every buffer in 0..buffers.size {
      buffers[buffer].size == earlier[buffer].size and every at in 0..buffers[buffer].size {
        buffers[buffer][at]
          == if buffer == bytes.target and bytes.to <= at < bytes.to + bytes.size {
            earlier[bytes.source][bytes.from + at - bytes.to]
          } else {
            earlier[buffer][at]
          }
      }
    }
}

// What was right is still right.
spec fn is_no_worse(buffers: [List<u8>], earlier: [List<u8>], ranges: [Range], file: File) -> Bool {
  every buffer in 0..earlier.size {
    every at in 0..earlier[buffer].size {
      not contents.is_right(buffer, at, earlier, ranges, file)
        or contents.is_right(buffer, at, buffers, ranges, file)
    }
  }
}

proof fn copy_is_right(
  bytes: SharedBytes,
  buffers: [List<u8>],
  earlier: [List<u8>],
  segments: [Segment],
  start: Int,
  end: Int,
  ranges: [Range],
) {
  require has_no_clash(ranges),
    layout.hold_exactly(segments, start, end),
    are_in_place(segments, ranges)
  require is_needed(bytes, segments, ranges), is_copied(bytes, buffers, earlier)
  claim only_changed_for(start, end, buffers, earlier, ranges)
  claim every file: File {
    if have_landed(segments, earlier, ranges, file) {
      are_right(bytes.size, bytes.target, bytes.to, buffers, ranges, file)
        and is_no_worse(buffers, earlier, ranges, file)
    }
  }

  layout.segments_are_in_order(segments, start, end)
  if segments.first_where(segment => is_from(bytes, segment, ranges)) is some(segment)
      and segment.target is :buffer(_, at) {
    offset = segment.offset + bytes.from - at
    contents.sent_bytes_belong(offset, bytes.size, bytes.target, bytes.to, ranges)
    prove every file: File {
      if have_landed(segments, earlier, ranges, file) {
        are_right(bytes.size, bytes.source, bytes.from, earlier, ranges, file)
      }
    }
  }
}

pub proof fn segments_are_in_place(segments: [Segment], start: Int, end: Int, ranges: [Range]) {
  require has_no_clash(ranges), layout.is_scatter_list(segments, start, end, ranges)
  claim are_in_place(segments, ranges)

  prove every segment in segments {
    if segment.target is :buffer(index, at) {
      belong_at(segment.offset, segment.size, index, at, ranges)
    }
  } by {
    if segment.target is :buffer(index, at) {
      contents.sent_bytes_belong(segment.offset, segment.size, index, at, ranges)
    }
  }
}

pub proof fn shares_are_everywhere(
  copies: [SharedBytes],
  segments: [Segment],
  served: [Size],
  start: Int,
  end: Int,
  buffers: [List<u8>],
  ranges: [Range],
) {
  require layout.hold_exactly(segments, start, end),
    are_wanting(served, start, end, ranges),
    share_out(copies, segments, served, ranges)
  claim every file: File {
    if have_landed(segments, buffers, ranges, file) and are_made(copies, buffers, ranges, file) {
      have_arrived(start, end, buffers, ranges, file)
    }
  }

  prove every file: File {
    every buffer: Size {
      every at: Size {
        if have_landed(segments, buffers, ranges, file)
            and are_made(copies, buffers, ranges, file)
            and start <= contents.source(buffer, at, ranges) < end {
          contents.is_right(buffer, at, buffers, ranges, file)
        }
      }
    }
  } by {
    layout.some_segment_has(contents.source(buffer, at, ranges), segments, start, end)
  }
}
