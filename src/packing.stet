// A model of what `Layout.pack` spends on a sweep of chunks. Only claims use this. The planner and
// the layout are each proved against it.
import ./costs { cost_apart, reads_needed }
import ./profile { Profile }
import ./ranges { Range }

// What a sweep has cost so far. Its last read has `segments` entries, and is full at the offset
// `full_at`.
pub spec data Packing { cost: Int, full_at: Int, segments: Int }

// Packs `chunks[first..end]` as one sweep.
pub spec fn packed(chunks: [Range], first: Int, end: Int, profile: Profile) -> Packing {
  decreases end

  if first < 0 or end <= first or end > chunks.size {
    return Packing { cost: 0, full_at: 0, segments: 0 }
  }

  gap = if end - 1 == first { 0 } else { chunks[end - 1].offset - chunks[end - 2].end() }
  packed(chunks, first, end - 1, profile).with_chunk(gap, chunks[end - 1], profile)
}

// The last read can take a gap and the first byte of the chunk after it.
pub spec fn Packing.has_room(self, gap: Int, chunk: Range, profile: Profile) -> Bool {
  chunk.offset < @full_at and @segments + 1 + Int(gap > 0) <= profile.max_segments
}

pub spec fn Packing.with_chunk(self, gap: Int, chunk: Range, profile: Profile) -> Packing {
  segments = @segments + 1 + Int(gap > 0)
  opened = if @has_room(gap, chunk, profile) {
    Packing { cost: @cost + profile.byte_cost * gap, full_at: @full_at, segments }
  } else {
    Packing {
      cost: @cost + profile.request_cost,
      full_at: chunk.offset + profile.longest_read(),
      segments: 1,
    }
  }

  more = reads_needed(chunk.end() - opened.full_at, profile.longest_read())
  Packing {
    cost: opened.cost + profile.byte_cost * chunk.size + profile.request_cost * more,
    full_at: opened.full_at + more * profile.longest_read(),
    segments: if more == 0 { opened.segments } else { 1 },
  }
}

// How much more the sweep of `chunks[first..end]` costs than fetching them separately would.
pub spec fn excess(chunks: [Range], first: Int, end: Int, profile: Profile) -> Int {
  if not 0 <= first <= end <= chunks.size { return 0 }
  packed(chunks, first, end, profile).cost - cost_apart(chunks[first..end], profile)
}

// No sweep from `start` on costs more than fetching its chunks separately.
pub spec fn are_worthwhile(
  starts_sweep: [Bool],
  start: Int,
  chunks: [Range],
  profile: Profile,
) -> Bool {
  starts_sweep.size == chunks.size and every end in 0..chunks.size + 1 {
    every first in max(start, 0)..end {
      not is_sweep(first, end, starts_sweep) or excess(chunks, first, end, profile) <= 0
    }
  }
}

pub spec fn is_sweep(first: Int, end: Int, starts_sweep: [Bool]) -> Bool {
  0 <= first < end <= starts_sweep.size
    and starts_sweep[first]
    and (end == starts_sweep.size or starts_sweep[end])
    and every k in first + 1..end { not starts_sweep[k] }
}

// The chunks are in file order, aren't empty, and are all in one cluster.
pub spec fn are_close(chunks: [Range], wide_gap: Int) -> Bool {
  (every chunk in chunks { chunk.size >= 1 })
    and every k in 1..chunks.size { 0 <= chunks[k].offset - chunks[k - 1].end() < wide_gap }
}
