// A slow, plain planner to test against. It calls nothing of the package's.

// The least that any reads within the limits can cost, found by trying every start and end for
// every read. `wanted_by` says which range wants each byte of the file, and is none in a gap.
pub fn least_cost(
  wanted_by: [Int?],
  request_cost: Int,
  byte_cost: Int,
  max_read_size: Int,
  max_segments: Int,
  scratch_limit: Int,
) -> Int {
  var least_from = List.filled(wanted_by.size + 1, 0)
  for start in reverse 0..wanted_by.size {
    var least = if wanted_by[start] is none { least_from[start + 1] } else { Int.max_value() }
    var segments = 0, gap = 0
    for last in start..wanted_by.size {
      if last == start or wanted_by[last] != wanted_by[last - 1] { segments += 1 }
      gap = if wanted_by[last] is none { gap + 1 } else { 0 }
      size = last + 1 - start
      if size > max_read_size or segments > max_segments or gap > scratch_limit { break }
      least = min(least, request_cost + byte_cost * size + least_from[last + 1])
    }

    least_from[start] = least
  }

  least_from[0]
}
