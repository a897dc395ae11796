type Few = Int where 0 <= it <= 5

test "a summary is the same however the ranges are divided" (
  drawn: [(Few, Few, Few)],
  swapped: u8,
) {
  // These are in order in the file and in the buffers, but for the two that may be swapped.
  var ranges = List<Range>(), offset = 0
  for (gap, size, buffer) in drawn {
    ranges.push(Range { offset, size, buffer: buffer % 3, at: offset })
    offset += size + gap
  }

  if swapped < ranges.size - 1 { ranges.swap(swapped, Int(swapped) + 1) }
  for batch_size in 1..=3 {
    expect Summary(ranges, batch_size) == summarize(ranges, ranges.size)
  }
}
