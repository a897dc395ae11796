// What a caller asks for: stretches of the file, and where each one goes.
import ./ordering { KeySpan, sorted_indexes }

// About this many ranges are given to a core at a time, so that its work stays in its cache.
pub const ranges_per_batch = 4096

// Asks for `size` bytes from `offset` in the file, to be put in `buffers[buffer][at..at + size]`.
pub data Range { offset: Size, size: Size, buffer: Size = 0, at: Size = 0 }
  where offset + size <= 1 << 56 and at + size <= 1 << 56  // Both ends are Sizes too.

// The offset just past the range's last byte.
pub fn Range.end(self) -> Size { @offset + @size }

// Whether `next` begins just where this range ends, both in the file and in the same buffer.
internal fn Range.touches(self, next: Range) -> Bool {
  next.offset == @end() and next.buffer == @buffer and next.at == @at + @size
}

// The indexes rise by their ranges' offsets, and then in the caller's order. So none comes twice.
pub spec fn is_by_offset(indexes: [Size], ranges: [Range]) -> Bool {
  (every index in indexes { index < ranges.size and ranges[index].size > 0 })
    and every j in 0..indexes.size {
      every i in 0..j {
        ranges[indexes[i]].offset < ranges[indexes[j]].offset
          or (ranges[indexes[i]].offset == ranges[indexes[j]].offset and indexes[i] < indexes[j])
      }
    }
}

// `indexes` has all the ranges that want bytes at `start..end`, by offset, and they want no others.
pub spec fn is_stretch(indexes: [Size], start: Int, end: Int, ranges: [Range]) -> Bool {
  start <= end
    and is_by_offset(indexes, ranges)
    and are_inside(indexes, start, end, ranges)
    and every index, range in ranges { not range.overlaps(start, end) or indexes.has(index) }
}

// `indexes` has just the ranges that want bytes at `start..end`, by offset.
pub spec fn are_wanting(indexes: [Size], start: Int, end: Int, ranges: [Range]) -> Bool {
  is_by_offset(indexes, ranges)
    and (every index in indexes { ranges[index].overlaps(start, end) })
    and every index, range in ranges { not range.overlaps(start, end) or indexes.has(index) }
}

// The ranges are in file order, and neither share bytes nor touch.
pub spec fn are_apart(indexes: [Size], ranges: [Range]) -> Bool {
  (every index in indexes { index < ranges.size }) and every j in 0..indexes.size {
    every i in 0..j {
      ranges[indexes[i]].end() <= ranges[indexes[j]].offset
        and not ranges[indexes[i]].touches(ranges[indexes[j]])
    }
  }
}

pub spec fn are_inside(indexes: [Size], start: Int, end: Int, ranges: [Range]) -> Bool {
  every index in indexes {
    index < ranges.size and start <= ranges[index].offset and ranges[index].end() <= end
  }
}

pub spec fn ranges_at(indexes: [Size], ranges: [Range]) -> [Range] {
  indexes.map(index => ranges.get(index) else Range { offset: 0, size: 0 })
}

// `order` has the index of every range that isn't empty, by offset.
pub spec fn is_file_order(order: [Size], ranges: [Range]) -> Bool {
  is_by_offset(order, ranges)
    and every index, range in ranges { range.size == 0 or order.has(index) }
}

// The range's destination is inside the buffers.
internal spec fn Range.fits(self, buffers: [List<u8>]) -> Bool {
  @buffer < buffers.size and @at + @size <= buffers[@buffer].size
}

pub spec fn all_fit(ranges: [Range], buffers: [List<u8>]) -> Bool {
  every range in ranges { range.fits(buffers) }
}

// The range wants some of the bytes at `start..end` in the file.
internal spec fn Range.overlaps(self, start: Int, end: Int) -> Bool {
  max(@offset, start) < min(@offset + @size, end)
}

// The range wants the byte at `offset` in the file, and wants it in `buffers[buffer][at]`.
internal spec fn Range.sends(self, offset: Int, buffer: Int, at: Int) -> Bool {
  @offset <= offset < @end() and buffer == @buffer and at - @at == offset - @offset
}

// Some range wants the byte at `offset` in the file, and wants it in `buffers[buffer][at]`.
pub spec fn is_sent(offset: Int, buffer: Int, at: Int, ranges: [Range]) -> Bool {
  opaque

  any range in ranges { range.sends(offset, buffer, at) }
}

// The same goes for each of the `size` bytes from there on, though their ranges may differ.
pub spec fn are_sent(offset: Int, size: Int, buffer: Int, at: Int, ranges: [Range]) -> Bool {
  every byte in offset..offset + size { is_sent(byte, buffer, at + byte - offset, ranges) }
}

// No range wants any of the bytes at `start..end` in the file.
pub spec fn is_unwanted(start: Int, end: Int, ranges: [Range]) -> Bool {
  start <= end and every range in ranges { not range.overlaps(start, end) }
}

// The two destinations overlap.
internal spec fn Range.shares_place_with(self, other: Range) -> Bool {
  @buffer == other.buffer and max(@at, other.at) < min(@at + @size, other.at + other.size)
}

// The two ranges send different bytes of the file to one place.
internal spec fn Range.clashes_with(self, other: Range) -> Bool {
  @shares_place_with(other) and @offset - @at != other.offset - other.at
}

pub spec fn has_no_clash(ranges: [Range]) -> Bool {
  every range in ranges {
    every other in ranges { not range.clashes_with(other) }
  }
}

// Destinations may be `shared` if they agree, as those of a repeated range do. A `clash` has the
// indexes of two ranges that send different bytes of the file to one place, lower first.
pub type Overlap = apart | shared | clash(first: Size, second: Size)

pub fn find_overlap(ranges: [Range]) -> Overlap {
  claim if result is :clash(first, second) {
    first < second < ranges.size and ranges[first].clashes_with(ranges[second])
  } else {
    has_no_clash(ranges)
  }

  order = destination_order(ranges).into_filtered(index => ranges[index].size > 0)
  prove is_by_destination(order, ranges)

  // The earlier destinations that reach this one all overlap, so they agree with each other, and
  // it's enough to compare with the one that reaches furthest.
  if order.is_empty() { return :apart }
  var furthest = order[0], is_shared = false
  for done, index in order[1..] {
    invariant any i in 0..done + 1 { order[i] == furthest }
    invariant ranges[furthest].buffer == ranges[order[done]].buffer
      and ranges[furthest].at <= ranges[order[done]].at
    invariant every i in 0..done + 1 {
      ranges[order[i]].buffer != ranges[furthest].buffer
        or ranges[order[i]].at + ranges[order[i]].size
          <= ranges[furthest].at + ranges[furthest].size
    }

    invariant every j in 0..done + 1 {
      every i in 0..done + 1 { not ranges[order[i]].clashes_with(ranges[order[j]]) }
    }

    earlier = ranges[furthest]
    range = ranges[index]
    overlaps = range.buffer == earlier.buffer and range.at < earlier.at + earlier.size
    if overlaps and range.offset - range.at != earlier.offset - earlier.at {
      return :clash(min(furthest, index), max(furthest, index))
    }

    is_shared |= overlaps
    if not overlaps or range.at + range.size > earlier.at + earlier.size { furthest = index }
  }

  if is_shared { :shared } else { :apart }
}

pub spec fn is_by_destination(order: [Size], ranges: [Range]) -> Bool {
  (every index in order { index < ranges.size }) and every j in 0..order.size {
    every i in 0..j {
      ranges[order[i]].buffer < ranges[order[j]].buffer
        or (ranges[order[i]].buffer == ranges[order[j]].buffer
          and ranges[order[i]].at <= ranges[order[j]].at)
    }
  }
}

// The ranges' indexes, sorted by buffer and then by place in it.
fn destination_order(ranges: [Range]) -> List<Size> {
  claim ordering.has_each_index(result, ranges.size) and is_by_destination(result, ranges)

  var highest_at: Size = 0, highest_buffer: Size = 0
  for index, range in ranges {
    invariant every i in 0..index {
      ranges[i].at <= highest_at and ranges[i].buffer <= highest_buffer
    }

    highest_at = max(highest_at, range.at)
    highest_buffer = max(highest_buffer, range.buffer)
  }

  span = KeySpan { lowest: 0, highest: highest_at }
  var order = sorted_indexes(
    ranges.size,
    span,
    ranges_per_batch,
    index => ranges[index].at,
    proof_only(ranges.map(range => range.at)),
  )
  if highest_buffer > 0 { order.sort_by_int(index => ranges[index].buffer) }
  order
}
