// Skips the gaps that save nothing when bytes are free.
//
// Then only the number of reads counts, so many plans tie, and the one that gaps.stet finds may
// fill a read with a gap just because there's room. The fewest reads for some chunks come from
// filling each in turn, from either end. So one pass each way prices the two sides of every gap.
import ./profile { Profile }
import ./ranges { Range }

// Some reads that are filled in turn. The last has `segments` entries, and `room` for more bytes.
data Filling { reads: Int = 0, room: Int = 0, segments: Int = 0 }

fn Filling.add(edit self, gap: Int, size: Int, profile: Profile) {
  @room -= gap
  @segments += 1 + Int(gap > 0)
  if @room <= 0 or @segments > profile.max_segments { @room = 0 }
  if size > @room {
    more = (size - @room).ceil_div(profile.longest_read())
    self = Filling {
      reads: @reads + more,
      room: @room + more * profile.longest_read(),
      segments: 1,
    }
  }

  @room -= size
}

// Changes the sweeps of a cheapest plan so that it skips each further gap that it can, in file
// order, with no more reads. Between two gaps that it already skips, they stay as they are if
// there's none.
pub fn skip_needless_gaps(chunks: [Range], profile: Profile, edit starts_sweep: [Bool]) {
  claim starts_sweep.is_empty() or starts_sweep[0] or not (old starts_sweep)[0]

  var first = 0
  for end in 1..chunks.size + 1 {
    if end < chunks.size and not (starts_sweep[end] and gap_before(end, chunks) > 0) { continue }
    needless = needless_gaps(chunks[first..end], profile)
    if not needless.is_empty() { starts_sweep[first + 1..end].fill(false) }
    for index in needless { starts_sweep[first + index] = true }
    first = end
  }
}

// The indexes of the chunks that follow those gaps.
fn needless_gaps(chunks: [Range], profile: Profile) -> List<Size> {
  var reads_from = List.filled(chunks.size, 0), backward = Filling {}
  for index, chunk in reverse chunks {
    backward.add(gap_before(index + 1, chunks), chunk.size, profile)
    reads_from[index] = backward.reads
  }

  var needless = List<Size>(), forward = Filling {}
  for index, chunk in chunks {
    gap = gap_before(index, chunks)
    if gap > 0 and forward.reads + reads_from[index] == reads_from[0] {
      needless.push(index)
      forward.room = 0
    }

    forward.add(gap, chunk.size, profile)
  }

  needless
}

// There's no gap at either end.
fn gap_before(index: Int, chunks: [Range]) -> Int {
  if 0 < index < chunks.size { chunks[index].offset - chunks[index - 1].end() } else { 0 }
}
