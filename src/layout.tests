// The first two touch, and there's a gap of 3 before the last.
const three_chunks = [
  Range { offset: 10, size: 2 },
  Range { offset: 12, size: 2, buffer: 1 },
  Range { offset: 17, size: 4, buffer: 2, at: 5 },
]

fn empty_layout(max_read_size: Int, max_segments: Int) -> Layout {
  Layout(
    Profile { request_cost: 0, byte_cost: 0, max_read_size, max_segments },
    3,
    proof_only(three_chunks),
    proof_only(0),
  )
}

test "one read is added for all the chunks only if it fits" {
  (max_read_size, max_segments, fits) =
    each((11, 4, true), (10, 4, false), (11, 3, false), (11, 2, false))
  var layout = empty_layout(max_read_size, max_segments)
  expect layout.add_read(3, index => three_chunks[index], proof_only(three_chunks)) == fits
  expected = if fits {
    packed(11, 4, [true, false, false])
  } else {
    empty_layout(max_read_size, max_segments)
  }

  expect layout.reads == expected.reads and layout.segments == expected.segments
  expect layout.longest_gap == expected.longest_gap and layout.profile == expected.profile
}

fn packed(max_read_size: Int, max_segments: Int, starts_read: [Bool]) -> Layout {
  var layout = empty_layout(max_read_size, max_segments)
  layout.pack(three_chunks, starts_read)
  layout
}

// Each read, as "start..end/segments", if no gap is skipped by choice.
fn reads_within(max_read_size: Int, max_segments: Int) -> Text {
  reads = packed(max_read_size, max_segments, [true, false, false]).reads
  reads.map(request => "{request.offset}..{request.end()}/{request.segment_count}").join(" ")
}

test reads_within {
  11, 4 => "10..21/4"
  10, 4 => "10..20/4 20..21/1"
  7, 4  => "10..14/2 17..21/1"
  3, 4  => "10..13/2 13..14/1 17..20/1 20..21/1"
  11, 3 => "10..14/2 17..21/1"
  11, 1 => "10..12/1 12..14/1 17..21/1"
}

test "a gap goes to scratch, and a chunk that's cut carries on where it stopped" {
  expect packed(8, 4, [true, true, false]).segments == [
    Segment { offset: 10, size: 2, target: :buffer(0, 0) },
    Segment { offset: 12, size: 2, target: :buffer(1, 0) },
    Segment { offset: 14, size: 3, target: :scratch },
    Segment { offset: 17, size: 3, target: :buffer(2, 5) },
    Segment { offset: 20, size: 1, target: :buffer(2, 8) },
  ]
}
