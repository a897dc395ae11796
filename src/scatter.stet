// Puts one read's bytes in the caller's buffers.
import ./layout { Segment }
import ./plan { Plan }
import ./section { Section }
import ./transfer { TransferError }

// Calls `fill` for each segment of one of a section's reads, and gives each range its share.
pub inline fn scatter_read<E>(
  plan: Plan,
  section: Section,
  read_index: Size,
  edit buffers: [List<u8>],
  edit scratch: [u8],
  fill: fn(Size, edit [u8]) -> Int fails E,
) fails E | TransferError {
  proved require plan.has_section(section) and section.has_read(read_index)

  request = plan.reads[read_index]
  if section.is_direct(read_index) {
    // Its ranges spell out its scatter list in half the memory, and reporting needs them anyway.
    var end = request.offset
    for index in section.ranges_served_by(read_index, plan.order) {
      range = plan.ranges[index]
      if range.offset > end { fill_whole(end, edit scratch[..range.offset - end], fill) }
      fill_whole(range.offset, edit buffers[range.buffer][range.at..range.at + range.size], fill)
      end = range.end()
    }

    return
  }

  for Segment { offset, size, target } in section.scatter_list(request) {
    match target {
      :buffer(index, at) => fill_whole(offset, edit buffers[index][at..at + size], fill)
      :scratch => fill_whole(offset, edit scratch[..size], fill)
    }
  }

  // This can't wait until the ranges finish, since by then the caller may have changed the source.
  section.copy_shared_bytes(read_index, edit buffers)
}

inline fn fill_whole<E>(offset: Size, edit into: [u8], fill: fn(Size, edit [u8]) -> Int fails E)
    fails E | TransferError {
  received = fill(offset, edit into)
  if received != into.size { fail TransferError.short_read(offset, into.size, received) }
}
