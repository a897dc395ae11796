// Copies bytes that several ranges want, from where they landed to their other destinations.
part proofs/copying

import ./contents { File, are_right, belong_at, have_arrived, only_changed_for }
import ./layout { Segment }
import ./ranges { Range, are_wanting, has_no_clash, is_by_offset }

pub data SharedBytes { source: Size, from: Size, target: Size, to: Size, size: Size }

// Copying mostly waits for memory, so each copy asks for the start of a later one's bytes. The
// processor loads the rest by itself, and asking for it all is slower.
const copies_ahead = 8
const prefetch_size = 384
const cache_line_size = 64

// The copy takes the bytes that a range wants from a segment, and puts them where it wants them.
pub spec fn is_share(bytes: SharedBytes, segment: Segment, range: Range) -> Bool {
  offset = max(segment.offset, range.offset)
  segment.target is :buffer(index, at)
    and bytes.source == index
    and bytes.from - at == offset - segment.offset
    and range.sends(offset, bytes.target, bytes.to)
    and offset + bytes.size == min(segment.end(), range.end())
}

// Any bytes that the range wants from the segment either land where it wants them, or are copied
// there.
pub spec fn gets_share(range: Range, segment: Segment, copies: [SharedBytes]) -> Bool {
  not range.overlaps(segment.offset, segment.end())
    or segment.lines_up_with(range)
    or any bytes in copies { is_share(bytes, segment, range) }
}

// The copies give each range its share of each segment, and do nothing else.
pub spec fn share_out(
  copies: [SharedBytes],
  segments: [Segment],
  served: [Size],
  ranges: [Range],
) -> Bool {
  (every index in served {
    index < ranges.size and every segment in segments { gets_share(ranges[index], segment, copies) }
  }) and every bytes in copies { is_needed(bytes, segments, ranges) }
}

pub spec fn is_needed(bytes: SharedBytes, segments: [Segment], ranges: [Range]) -> Bool {
  any segment in segments {
    any range in ranges { is_share(bytes, segment, range) }
  }
}

// Each copy is for one of the ranges in `served`.
pub spec fn only_serve(
  copies: [SharedBytes],
  segments: [Segment],
  served: [Size],
  ranges: [Range],
) -> Bool {
  every bytes in copies { is_for_one_of(bytes, segments, served, ranges) }
}

spec fn is_for_one_of(
  bytes: SharedBytes,
  segments: [Segment],
  served: [Size],
  ranges: [Range],
) -> Bool {
  opaque

  any segment in segments {
    any index in served {
      index < ranges.size and is_share(bytes, segment, ranges[index])
    }
  }
}

// Adds the copies that give each of a read's ranges its share. `served` has their indexes, in order
// of their offsets.
pub fn list_copies(
  segments: [Segment],
  served: [Size],
  ranges: [Range],
  edit copies: List<SharedBytes>,
) {
  proved require is_by_offset(served, ranges) and segments.size >= 1
  spec read_start = segments[0].offset
  spec read_end = segments[segments.size - 1].end()
  proved require layout.hold_exactly(segments, read_start, read_end)
  proved require every index in served { ranges[index].overlaps(read_start, read_end) }
  claim (old copies).is_prefix_of(copies)
    and share_out(copies[old copies.size..], segments, served, ranges)
  claim only_serve(copies[old copies.size..], segments, served, ranges)

  proof layout.segments_are_in_order(segments, read_start, read_end)
  spec start = copies.size
  var first = 0
  for done, index in served {
    invariant (old copies).is_prefix_of(copies)
      and share_out(copies[start..], segments, served[..done], ranges)

    range = ranges[index]
    while segments[first].offset + segments[first].size <= range.offset {
      invariant first <= segments.size and every k in 0..first { segments[k].end() <= range.offset }

      first += 1
    }

    for at, segment in segments[first..] {
      invariant (old copies).is_prefix_of(copies)
        and share_out(copies[start..], segments, served[..done], ranges)
      invariant at == 0 or segments[first + at - 1].end() < range.end()
      invariant every k in 0..first + at { gets_share(range, segments[k], copies[start..]) }

      :buffer(source, source_at) = segment.target else panic("no range overlaps a gap")
      offset = max(segment.offset, range.offset)
      end = min(segment.offset + segment.size, range.end())
      from = source_at + offset - segment.offset
      to = range.at + offset - range.offset
      if source != range.buffer or from != to {
        copies.push(SharedBytes { source, from, target: range.buffer, to, size: end - offset })
      }

      if end == range.end() { break }
    }
  }
}

// Each segment's bytes are where its scatter list says.
pub spec fn have_landed(
  segments: [Segment],
  buffers: [List<u8>],
  ranges: [Range],
  file: File,
) -> Bool {
  every segment in segments {
    segment.target is not :buffer(index, at)
      or are_right(segment.size, index, at, buffers, ranges, file)
  }
}

// Makes the first `count` of `copies`, which are for a read with these `segments`. The others are
// expected to follow soon.
pub fn make_copies(
  copies: [SharedBytes],
  count: Size,
  edit buffers: [List<u8>],
  segments: ProofOnly<List<Segment>>,
  ranges: ProofOnly<List<Range>>,
) {
  proved require count <= copies.size and segments.size >= 1 and has_no_clash(ranges)
  spec start = segments[0].offset
  spec end = segments[segments.size - 1].end()
  proved require layout.hold_exactly(segments, start, end) and are_in_place(segments, ranges)
  proved require every bytes in copies[..count] { is_needed(bytes, segments, ranges) }
  claim only_changed_for(start, end, buffers, old buffers, ranges)
  claim every file: File {
    if have_landed(segments, old buffers, ranges, file) {
      have_landed(segments, buffers, ranges, file)
        and are_made(copies[..count], buffers, ranges, file)
    }
  }

  for index, bytes in copies[..count] {
    if copies.get(index + copies_ahead) is some(later) { prefetch(later, buffers) }
    spec earlier = buffers
    make_copy(bytes, edit buffers)
    proof copy_is_right(bytes, buffers, earlier, segments, start, end, ranges)
  }
}

inline fn make_copy(bytes: SharedBytes, edit buffers: [List<u8>]) {
  claim is_copied(bytes, buffers, old buffers)

  SharedBytes { source, from, target, to, size } = bytes
  if source == target {
    buffers[source].copy_items(from, to, size)
  } else {
    buffers.edit_two(
      source,
      target,
      (landed, into) => into[to..to + size].copy_from(landed[from..from + size]),
    )
  }
}

// The copy may be for another read, whose buffers the caller has finished with and given away.
fn prefetch(bytes: SharedBytes, buffers: [List<u8>]) {
  if max(bytes.source, bytes.target) >= buffers.size { return }
  size = min(bytes.size, prefetch_size)
  for at in 0..size by cache_line_size { buffers[bytes.source].prefetch(bytes.from + at) }
  for at in 0..size by cache_line_size { buffers[bytes.target].prefetch(bytes.to + at) }
}
