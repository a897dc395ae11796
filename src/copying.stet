// Copies bytes that several ranges want, from where they landed to their other destinations.
part proofs/copying

import ./contents { File, are_right, belong_at, have_arrived, only_changed_for }
import ./layout { Segment }
import ./ranges { Range, are_sent, are_wanting, has_no_clash, is_by_offset, ranges_at }
import ./chains { are_chains_of, join_chains }

pub data SharedBytes { source: Size, from: Size, target: Size, to: Size, size: Size }

// Copying mostly waits for memory, so each copy asks for the start of a later one's bytes. The
// processor loads the rest by itself, and asking for it all is slower.
const copies_ahead = 8
const prefetch_size = 384
const cache_line_size = 64

// The copy takes bytes from where a segment lands, and puts them where they're wanted.
pub spec fn is_from(bytes: SharedBytes, segment: Segment, ranges: [Range]) -> Bool {
  segment.target is :buffer(index, at)
    and bytes.source == index
    and at <= bytes.from
    and bytes.from + bytes.size <= at + segment.size
    and are_sent(segment.offset + bytes.from - at, bytes.size, bytes.target, bytes.to, ranges)
}

// The copy fills all the places where a range wants a segment's bytes.
pub spec fn has_share(bytes: SharedBytes, segment: Segment, range: Range) -> Bool {
  shift = range.at - range.offset
  bytes.target == range.buffer
    and bytes.to <= max(segment.offset, range.offset) + shift
    and min(segment.end(), range.end()) + shift <= bytes.to + bytes.size
}

// Any bytes that the range wants from the segment either land where it wants them, or are copied
// there.
pub spec fn gets_share(range: Range, segment: Segment, copies: [SharedBytes]) -> Bool {
  not range.overlaps(segment.offset, segment.end())
    or segment.lines_up_with(range)
    or any bytes in copies { has_share(bytes, segment, range) }
}

// The copies give each range its share of each segment, and do nothing else.
pub spec fn share_out(
  copies: [SharedBytes],
  segments: [Segment],
  served: [Size],
  ranges: [Range],
) -> Bool {
  (every index in served {
    index < ranges.size and every segment in segments { gets_share(ranges[index], segment, copies) }
  }) and every bytes in copies { is_needed(bytes, segments, ranges) }
}

pub spec fn is_needed(bytes: SharedBytes, segments: [Segment], ranges: [Range]) -> Bool {
  any segment in segments { is_from(bytes, segment, ranges) }
}

// Adds the copies that give each of a read's ranges its share. `served` has their indexes, in order
// of their offsets. No place is written twice, provided that `are_shared` is true if any
// destinations overlap.
pub fn list_copies(
  segments: [Segment],
  served: [Size],
  ranges: [Range],
  are_shared: Bool,
  edit copies: List<SharedBytes>,
  kept: ProofOnly<List<Range>>,
) {
  proved require is_by_offset(served, kept) and segments.size >= 1
  proved require every index in served { index < ranges.size and ranges[index] == kept[index] }
  spec read_start = segments[0].offset
  spec read_end = segments[segments.size - 1].end()
  proved require layout.hold_exactly(segments, read_start, read_end)
  claim (old copies).is_prefix_of(copies)
    and share_out(copies[old copies.size..], segments, served, kept)

  // Joining takes a lookup for each range, which most jobs can do without.
  joined = if are_shared { join_chains(served, ranges, kept) } else { List<Range>() }
  spec wanted = if are_shared { joined[..] } else { ranges_at(served, kept) }
  prove are_chains_of(wanted, served, kept)

  proof layout.segments_are_in_order(segments, read_start, read_end)
  spec start = copies.size
  var first = 0
  for done in 0..if are_shared { joined.size } else { served.size } {
    invariant (old copies).is_prefix_of(copies)
      and serve_chains(copies[start..], segments, wanted[..done], kept)

    chain = if are_shared { joined[done] } else { ranges[served[done]] }
    while segments[first].offset + segments[first].size <= chain.offset {
      invariant first <= segments.size and every k in 0..first { segments[k].end() <= chain.offset }

      first += 1
    }

    for at, segment in segments[first..] {
      invariant (old copies).is_prefix_of(copies)
        and serve_chains(copies[start..], segments, wanted[..done], kept)
      invariant every k in 0..first + at { gets_share(chain, segments[k], copies[start..]) }

      :buffer(source, source_at) = segment.target else panic("no range overlaps a gap")
      offset = max(segment.offset, chain.offset)
      end = min(segment.offset + segment.size, chain.end())
      from = source_at + offset - segment.offset
      to = chain.at + offset - chain.offset
      if source != chain.buffer or from != to {
        copies.push(SharedBytes { source, from, target: chain.buffer, to, size: end - offset })
      }

      if end == chain.end() { break }
    }
  }

  proof chains_pass_shares_on(copies[start..], segments, wanted, served, kept)
}

// Each segment's bytes are where its scatter list says.
pub spec fn have_landed(
  segments: [Segment],
  buffers: [List<u8>],
  ranges: [Range],
  file: File,
) -> Bool {
  every segment in segments {
    segment.target is not :buffer(index, at)
      or are_right(segment.size, index, at, buffers, ranges, file)
  }
}

// Makes the first `count` of `copies`, which are for a read with these `segments`. The others are
// expected to follow soon.
pub fn make_copies(
  copies: [SharedBytes],
  count: Size,
  edit buffers: [List<u8>],
  segments: ProofOnly<List<Segment>>,
  ranges: ProofOnly<List<Range>>,
) {
  proved require count <= copies.size and segments.size >= 1 and has_no_clash(ranges)
  spec start = segments[0].offset
  spec end = segments[segments.size - 1].end()
  proved require layout.hold_exactly(segments, start, end) and are_in_place(segments, ranges)
  proved require every bytes in copies[..count] { is_needed(bytes, segments, ranges) }
  claim only_changed_for(start, end, buffers, old buffers, ranges)
  claim every file: File {
    if have_landed(segments, old buffers, ranges, file) {
      have_landed(segments, buffers, ranges, file)
        and are_made(copies[..count], buffers, ranges, file)
    }
  }

  for index, bytes in copies[..count] {
    if copies.get(index + copies_ahead) is some(later) { prefetch(later, buffers) }
    spec earlier = buffers
    make_copy(bytes, edit buffers)
    proof copy_is_right(bytes, buffers, earlier, segments, start, end, ranges)
  }
}

inline fn make_copy(bytes: SharedBytes, edit buffers: [List<u8>]) {
  claim is_copied(bytes, buffers, old buffers)

  SharedBytes { source, from, target, to, size } = bytes
  if source == target {
    buffers[source].copy_items(from, to, size)
  } else {
    buffers.edit_two(
      source,
      target,
      (landed, into) => into[to..to + size].copy_from(landed[from..from + size]),
    )
  }
}

// The copy may be for another read, whose buffers the caller has finished with and given away.
fn prefetch(bytes: SharedBytes, buffers: [List<u8>]) {
  if max(bytes.source, bytes.target) >= buffers.size { return }
  size = min(bytes.size, prefetch_size)
  for at in 0..size by cache_line_size { buffers[bytes.source].prefetch(bytes.from + at) }
  for at in 0..size by cache_line_size { buffers[bytes.target].prefetch(bytes.to + at) }
}
