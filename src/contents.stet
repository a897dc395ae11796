// Says what the caller's buffers should hold. Only claims use this.
import ./ranges { Range, are_sent, has_no_clash, is_sent, is_unwanted }

// Any file at all. Unlike a list in code, it may be of any size.
pub spec data File { bytes: List<u8> }

// The offset of the byte that belongs in `buffers[buffer][at]`, or -1 if that's in no destination.
pub spec fn source(buffer: Int, at: Int, ranges: [Range]) -> Int {
  opaque

  claim result == -1 or any range in ranges { range.sends(result, buffer, at) }

  range = ranges.first_where(
    range => range.buffer == buffer and range.at <= at < range.at + range.size
  ) else return -1
  range.offset + at - range.at
}

// The `size` bytes from `offset` in the file belong in a buffer from `at` on.
pub spec fn belong_at(offset: Int, size: Int, buffer: Int, at: Int, ranges: [Range]) -> Bool {
  every place in at..at + size { source(buffer, place, ranges) == offset + place - at }
}

// `bytes` is what the file has where the range asks.
pub spec fn File.has(self, range: Range, bytes: [u8]) -> Bool {
  bytes.size == range.size and every at, byte in bytes { @bytes.get(range.offset + at) == byte }
}

// The range's destination has exactly its bytes.
pub spec fn is_fetched(range: Range, buffers: [List<u8>], file: File) -> Bool {
  range.fits(buffers) and file.has(range, buffers[range.buffer][range.at..range.at + range.size])
}

// The buffers have kept their sizes, and every byte that's in no range's destination.
pub spec fn only_destinations_changed(
  buffers: [List<u8>],
  earlier: [List<u8>],
  ranges: [Range],
) -> Bool {
  buffers.size == earlier.size and every buffer in 0..buffers.size {
    buffers[buffer].size == earlier[buffer].size and every at in 0..buffers[buffer].size {
      buffers[buffer][at] == earlier[buffer][at] or any range in ranges {
        range.buffer == buffer and range.at <= at < range.at + range.size
      }
    }
  }
}

pub proof fn destinations_agree(range: Range, ranges: [Range]) {
  require has_no_clash(ranges), ranges.has(range)
  claim belong_at(range.offset, range.size, range.buffer, range.at, ranges)
}

pub proof fn sent_bytes_belong(offset: Int, size: Int, buffer: Int, at: Int, ranges: [Range]) {
  require has_no_clash(ranges), are_sent(offset, size, buffer, at, ranges)
  claim belong_at(offset, size, buffer, at, ranges)

  prove every place in at..at + size { is_sent(offset + place - at, buffer, place, ranges) }
}

// The buffers have kept their sizes, and only changed where the bytes at `start..end` in the file
// belong.
pub spec fn only_changed_for(
  start: Int,
  end: Int,
  buffers: [List<u8>],
  earlier: [List<u8>],
  ranges: [Range],
) -> Bool {
  buffers.size == earlier.size and every buffer in 0..buffers.size {
    buffers[buffer].size == earlier[buffer].size and every at in 0..buffers[buffer].size {
      buffers[buffer][at] == earlier[buffer][at] or start <= source(buffer, at, ranges) < end
    }
  }
}

// `buffers[buffer][at]` has the byte that belongs there.
pub spec fn is_right(
  buffer: Int,
  at: Int,
  buffers: [List<u8>],
  ranges: [Range],
  file: File,
) -> Bool {
  0 <= buffer < buffers.size
    and 0 <= at < buffers[buffer].size
    and file.bytes.get(source(buffer, at, ranges)) == buffers[buffer][at]
}

// So have the `size` places from there on.
pub spec fn are_right(
  size: Int,
  buffer: Int,
  at: Int,
  buffers: [List<u8>],
  ranges: [Range],
  file: File,
) -> Bool {
  every place in at..at + size { is_right(buffer, place, buffers, ranges, file) }
}

// The bytes at `start..end` in the file are in every place where they belong.
pub spec fn have_arrived(
  start: Int,
  end: Int,
  buffers: [List<u8>],
  ranges: [Range],
  file: File,
) -> Bool {
  every buffer: Size {
    every at: Size {
      not start <= source(buffer, at, ranges) < end or is_right(buffer, at, buffers, ranges, file)
    }
  }
}

// Those that one range wants are in its destination.
pub spec fn have_reached(
  range: Range,
  start: Int,
  end: Int,
  buffers: [List<u8>],
  ranges: [Range],
  file: File,
) -> Bool {
  opaque

  every at in range.at..range.at + range.size {
    not start <= source(range.buffer, at, ranges) < end
      or is_right(range.buffer, at, buffers, ranges, file)
  }
}

// A range is fetched once the bytes around it have arrived.
pub proof fn arrived_is_fetched(
  range: Range,
  start: Int,
  end: Int,
  buffers: [List<u8>],
  ranges: [Range],
) {
  require has_no_clash(ranges), ranges.has(range), range.fits(buffers)
  require range.size == 0 or (start <= range.offset and range.end() <= end)
  claim every file: File {
    if have_arrived(start, end, buffers, ranges, file) { is_fetched(range, buffers, file) }
  }

  destinations_agree(range, ranges)
  prove every file: File {
    if have_arrived(start, end, buffers, ranges, file) {
      are_right(range.size, range.buffer, range.at, buffers, ranges, file)
    }
  }
}

// A read that skips only unwanted bytes adds to those that have arrived.
pub proof fn one_more_read(
  reached: Int,
  start: Int,
  end: Int,
  buffers: [List<u8>],
  earlier: [List<u8>],
  ranges: [Range],
) {
  require is_unwanted(reached, start, ranges),
    only_changed_for(start, end, buffers, earlier, ranges)
  claim every file: File {
    if have_arrived(0, reached, earlier, ranges, file)
        and have_arrived(start, end, buffers, ranges, file) {
      have_arrived(0, end, buffers, ranges, file)
    }
  }
}
