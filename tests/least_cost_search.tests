// Searches for the least that any plan can cost. It calls nothing of the package's.

pub data Place { buffer: Int, at: Int }

// The least that any reads within the limits can cost, found by trying every start and end for
// every read. `places` says where each byte of the file lands, and is none in a gap.
pub fn least_cost(
  places: [Place?],
  request_cost: Int,
  byte_cost: Int,
  max_read_size: Int,
  max_segments: Int,
  scratch_limit: Int,
) -> Int {
  var least_from = List.filled(places.size + 1, 0)
  for start in reverse 0..places.size {
    var least = if places[start] is none { least_from[start + 1] } else { Int.max_value() }
    var segments = 0, gap = 0
    for last in start..places.size {
      if last == start or not share_entry(places[last - 1], places[last]) { segments += 1 }
      gap = if places[last] is none { gap + 1 } else { 0 }
      size = last + 1 - start
      if size > max_read_size or segments > max_segments or gap > scratch_limit { break }
      least = min(least, request_cost + byte_cost * size + least_from[last + 1])
    }

    least_from[start] = least
  }

  least_from[0]
}

// Two neighbors in the file share an entry if they're in one gap, or are neighbors in a buffer too.
fn share_entry(first: Place?, second: Place?) -> Bool {
  second == first.map(place => Place { ..place, at: place.at + 1 })
}
