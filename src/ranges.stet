// What a caller asks for: stretches of the file, and where each one goes.

// Asks for `size` bytes from `offset` in the file, to be put in `buffers[buffer][at..at + size]`.
pub data Range { offset: Size, size: Size, buffer: Size = 0, at: Size = 0 }
  where offset + size <= 1 << 56 and at + size <= 1 << 56  // Both ends are Sizes too.

// The offset just past the range's last byte.
pub fn Range.end(self) -> Size { @offset + @size }

// Finds two ranges that send different bytes of the file to one place, and returns their indexes,
// lower first. Destinations may overlap if they agree, as those of a repeated range do.
pub fn find_clash(ranges: [Range]) -> (Size, Size)? {
  if fill_in_order(ranges) { return none }

  var order = List<Size>()
  for index, range in ranges {
    if range.size > 0 { order.push(index) }
  }

  order.sort_by_int(index => ranges[index].at)
  order.sort_by_int(index => ranges[index].buffer)

  // The earlier destinations that reach this one all overlap, so they agree with each other, and
  // it's enough to compare with the one that reaches furthest.
  var furthest = try order.first()
  for index in order[1..] {
    earlier = ranges[furthest]
    range = ranges[index]
    overlaps = range.buffer == earlier.buffer and range.at < earlier.at + earlier.size
    if overlaps and range.offset - range.at != earlier.offset - earlier.at {
      return (min(furthest, index), max(furthest, index))
    }

    if not overlaps or range.at + range.size > earlier.at + earlier.size { furthest = index }
  }

  none
}

// Whether each destination comes after the one before it, as most callers' do.
fn fill_in_order(ranges: [Range]) -> Bool {
  for index in 1..ranges.size {
    earlier = ranges[index - 1]
    range = ranges[index]
    if (range.buffer, range.at) < (earlier.buffer, earlier.at + earlier.size) { return false }
  }

  true
}
