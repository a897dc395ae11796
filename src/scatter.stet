// Puts one read's bytes in the caller's buffers.
import ./layout { Segment }
import ./plan { Plan }
import ./ranges { Range }
import ./transfer { TransferError }

// Calls `fill` for each segment of a read, and then gives each range that it serves its share.
pub inline fn scatter_read<E>(
  plan: Plan,
  read_index: Size,
  edit buffers: [List<u8>],
  edit scratch: [u8],
  fill: fn(Size, edit [u8]) -> Int fails E,
) fails E | TransferError {
  for Segment { offset, size, target } in plan.scatter_list(read_index) {
    received = match target {
      :buffer(index, at) => fill(offset, edit buffers[index][at..at + size])
      :scratch => fill(offset, edit scratch[..size])
    }

    if received != size { fail TransferError.short_read(offset, size, received) }
  }

  if not plan.section.is_direct(read_index) { copy_shared_bytes(plan, read_index, edit buffers) }
}

// Copies a read's bytes from where they landed to the other destinations that want them. This can't
// wait until those ranges finish, since by then the caller may have changed the source.
fn copy_shared_bytes(plan: Plan, read_index: Size, edit buffers: [List<u8>]) {
  var segments = plan.scatter_list(read_index)
  for index in plan.ranges_served_by(read_index) {
    range = plan.ranges[index]
    while segments[0].offset + segments[0].size <= range.offset { segments = segments[1..] }
    for segment in segments {
      if segment.offset >= range.end() { break }
      copy_overlap(segment, range, edit buffers)
    }
  }
}

// Gives a range the bytes that it has in common with a segment, unless that's where they landed.
fn copy_overlap(segment: Segment, range: Range, edit buffers: [List<u8>]) {
  :buffer(source, source_at) = segment.target else panic("no range overlaps a gap")
  offset = max(segment.offset, range.offset)
  size = min(segment.offset + segment.size, range.end()) - offset
  from = source_at + offset - segment.offset
  to = range.at + offset - range.offset
  if source != range.buffer {
    buffers.edit_two(
      source,
      range.buffer,
      (landed, into) => into[to..to + size].copy_from(landed[from..from + size]),
    )
  } else if from != to {
    buffers[source].copy_items(from, to, size)
  }
}
