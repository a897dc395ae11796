// Judges a read's scatter list a byte at a time, and shares no code with the package.
import readmerge { Profile, Range, Segment }

fn wants(range: Range, offset: Int) -> Bool { range.offset <= offset < range.offset + range.size }

fn is_allowed(entry: Segment, ranges: [Range], scratch_limit: Int) -> Bool {
  if entry.size == 0 or (entry.target is :scratch and entry.size > scratch_limit) { return false }
  for offset in entry.offset..entry.offset + entry.size {
    is_right = match entry.target {
      :scratch => not ranges.any(range => wants(range, offset))
      :buffer(index, at) => ranges.any(range => {
        wants(range, offset)
          and range.buffer == index
          and range.at - range.offset == at - entry.offset
      })
    }

    if not is_right { return false }
  }

  true
}

// The list holds the bytes at `start..end`, and just those that no range wants go to scratch.
pub fn is_list_for(
  list: [Segment],
  start: Int,
  end: Int,
  ranges: [Range],
  scratch_limit: Int,
) -> Bool {
  var offset = start
  for entry in list {
    if entry.offset != offset or not is_allowed(entry, ranges, scratch_limit) { return false }
    offset += entry.size
  }

  offset == end
}

// The length of the shortest such list, or none if there isn't one, found by trying every entry.
pub fn fewest_entries(start: Int, end: Int, ranges: [Range], scratch_limit: Int) -> Int? {
  var fewest_from = Map.of_pairs([(end, 0)])
  for offset in reverse start..end {
    var entries = ranges.filter(range => wants(range, offset)).map(range => {
      Segment { offset, size: 1, target: :buffer(range.buffer, range.at + offset - range.offset) }
    })

    entries.push(Segment { offset, size: 1, target: :scratch })
    var counts = List<Int>()
    for edit entry in entries {
      while offset + entry.size <= end and is_allowed(entry, ranges, scratch_limit) {
        counts.push(1 + fewest_from[offset + entry.size])
        entry.size += 1
      }
    }

    fewest_from[offset] = try counts.min()
  }

  fewest_from[start]
}

// Where each of the pieces starts and ends that take the place of the read at `start..end`.
pub fn plain_pieces(
  start: Int,
  end: Int,
  ranges: [Range],
  profile: Profile,
  scratch_limit: Int,
) -> List<(Int, Int)> {
  var pieces = List<(Int, Int)>(), unwanted = 0
  for offset in start..end {
    if not ranges.any(range => wants(range, offset)) {
      unwanted += 1
      continue
    }

    is_dear = unwanted > 0 and unwanted * profile.byte_cost >= profile.request_cost
    if not is_dear
        and edit pieces.last() is some(piece)
        and fewest_entries(piece.0, offset + 1, ranges, scratch_limit) is some(count)
        and count <= profile.max_segments {
      piece.1 = offset + 1
    } else {
      pieces.push((offset, offset + 1))
    }

    unwanted = 0
  }

  pieces
}
