// Copies bytes that several ranges want, from where they landed to their other destinations.
import ./layout { Segment }
import ./ranges { Range }

pub data SharedBytes { source: Size, from: Size, target: Size, to: Size, size: Size }

// Copying mostly waits for memory, so each copy asks for the start of a later one's bytes. The
// processor loads the rest by itself, and asking for it all is slower.
const copies_ahead = 8
const prefetch_size = 384
const cache_line_size = 64

// Adds the copies that give each of a read's ranges its share. `served` has their indexes, in order
// of their offsets.
pub fn list_copies(
  segments: [Segment],
  served: [Size],
  ranges: [Range],
  edit copies: List<SharedBytes>,
) {
  var first = 0
  for index in served {
    range = ranges[index]
    while segments[first].offset + segments[first].size <= range.offset { first += 1 }
    for segment in segments[first..] {
      :buffer(source, source_at) = segment.target else panic("no range overlaps a gap")
      offset = max(segment.offset, range.offset)
      end = min(segment.offset + segment.size, range.end())
      from = source_at + offset - segment.offset
      to = range.at + offset - range.offset
      if source != range.buffer or from != to {
        copies.push(SharedBytes { source, from, target: range.buffer, to, size: end - offset })
      }

      if end == range.end() { break }
    }
  }
}

// Makes the first `count` of `copies`. The others are expected to follow soon.
pub fn make_copies(copies: [SharedBytes], count: Size, edit buffers: [List<u8>]) {
  for index, SharedBytes { source, from, target, to, size } in copies[..count] {
    if copies.get(index + copies_ahead) is some(later) { prefetch(later, buffers) }
    if source == target {
      buffers[source].copy_items(from, to, size)
    } else {
      buffers.edit_two(
        source,
        target,
        (landed, into) => into[to..to + size].copy_from(landed[from..from + size]),
      )
    }
  }
}

fn prefetch(bytes: SharedBytes, buffers: [List<u8>]) {
  size = min(bytes.size, prefetch_size)
  for at in 0..size by cache_line_size { buffers[bytes.source].prefetch(bytes.from + at) }
  for at in 0..size by cache_line_size { buffers[bytes.target].prefetch(bytes.to + at) }
}
