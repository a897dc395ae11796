// Why a route serves the ranges that it keeps, and no others.
part of route

pub proof fn routed_are_in_place(segments: [Segment], kept: [Range], ranges: [Range]) {
  require has_no_clash(ranges), are_kept(kept, ranges), are_routed(segments, kept)
  claim has_no_clash(kept) and are_in_place(segments, kept)

  prove every segment in segments {
    if segment.target is :buffer(index, at) {
      contents.belong_at(segment.offset, segment.size, index, at, kept)
    }
  } by {
    if segment.target is :buffer(index, at) {
      contents.sent_bytes_belong(segment.offset, segment.size, index, at, kept)
    }
  }
}

// What's true of the kept ranges, in terms of them all.
pub proof fn kept_ranges_agree(
  request: Read,
  buffers: [List<u8>],
  earlier: [List<u8>],
  kept: [Range],
  ranges: [Range],
) {
  spec start = request.offset
  spec end = request.end()

  require has_no_clash(ranges), are_kept(kept, ranges)
  require only_changed_for(start, end, buffers, earlier, kept)

  claim only_changed_for(start, end, buffers, earlier, ranges)
  claim every file: File {
    if have_arrived(start, end, buffers, kept, file) {
      every range in kept { have_reached(range, start, end, buffers, ranges, file) }
    }
  }

  prove every range in kept {
    contents.belong_at(range.offset, range.size, range.buffer, range.at, kept)
  }
}
