// Puts one read's bytes in the caller's buffers.
import ./layout { Read, Segment }
import ./section { Section }
import ./transfer { TransferError }

// Calls `fill` for each segment of a read, and then gives each range that it serves its share.
pub inline fn scatter_read<E>(
  section: Section,
  request: Read,
  read_index: Size,
  edit buffers: [List<u8>],
  edit scratch: [u8],
  fill: fn(Size, edit [u8]) -> Int fails E,
) fails E | TransferError {
  for Segment { offset, size, target } in section.scatter_list(request) {
    received = match target {
      :buffer(index, at) => fill(offset, edit buffers[index][at..at + size])
      :scratch => fill(offset, edit scratch[..size])
    }

    if received != size { fail TransferError.short_read(offset, size, received) }
  }

  // This can't wait until those ranges finish, since by then the caller may have changed the
  // source.
  if not section.is_direct(read_index) { section.copy_shared_bytes(read_index, edit buffers) }
}
