// A model of what `Layout.pack` spends on a run of pieces. Only claims use this. The planner and
// the layout are each proved against it.
import ./costs { cost_apart, reads_needed }
import ./profile { Profile }
import ./ranges { Range }

// What a run has cost so far. Its last read has `segments` entries, and is full at the offset
// `full_at`.
pub spec data Packing { cost: Int, full_at: Int, segments: Int }

// Packs `pieces[first..end]` as one run.
pub spec fn packed(pieces: [Range], first: Int, end: Int, profile: Profile) -> Packing {
  decreases end

  if first < 0 or end <= first or end > pieces.size {
    return Packing { cost: 0, full_at: 0, segments: 0 }
  }

  gap = if end - 1 == first { 0 } else { pieces[end - 1].offset - pieces[end - 2].end() }
  packed(pieces, first, end - 1, profile).with_piece(gap, pieces[end - 1], profile)
}

// The last read can take a gap and the first byte of the piece after it.
pub spec fn Packing.has_room(self, gap: Int, piece: Range, profile: Profile) -> Bool {
  piece.offset < @full_at and @segments + 1 + Int(gap > 0) <= profile.max_segments
}

pub spec fn Packing.with_piece(self, gap: Int, piece: Range, profile: Profile) -> Packing {
  segments = @segments + 1 + Int(gap > 0)
  opened = if @has_room(gap, piece, profile) {
    Packing { cost: @cost + profile.byte_cost * gap, full_at: @full_at, segments }
  } else {
    Packing {
      cost: @cost + profile.request_cost,
      full_at: piece.offset + profile.longest_read(),
      segments: 1,
    }
  }

  more = reads_needed(piece.end() - opened.full_at, profile.longest_read())
  Packing {
    cost: opened.cost + profile.byte_cost * piece.size + profile.request_cost * more,
    full_at: opened.full_at + more * profile.longest_read(),
    segments: if more == 0 { opened.segments } else { 1 },
  }
}

// How much more the run of `pieces[first..end]` costs than fetching them separately would.
pub spec fn excess(pieces: [Range], first: Int, end: Int, profile: Profile) -> Int {
  if not 0 <= first <= end <= pieces.size { return 0 }
  packed(pieces, first, end, profile).cost - cost_apart(pieces[first..end], profile)
}

// No run from `start` on costs more than fetching its pieces separately.
pub spec fn are_worthwhile(
  starts_run: [Bool],
  start: Int,
  pieces: [Range],
  profile: Profile,
) -> Bool {
  starts_run.size == pieces.size and every end in 0..pieces.size + 1 {
    every first in max(start, 0)..end {
      not is_run(first, end, starts_run) or excess(pieces, first, end, profile) <= 0
    }
  }
}

pub spec fn is_run(first: Int, end: Int, starts_run: [Bool]) -> Bool {
  0 <= first < end <= starts_run.size
    and starts_run[first]
    and (end == starts_run.size or starts_run[end])
    and every k in first + 1..end { not starts_run[k] }
}

// The pieces are in file order, aren't empty, and are all in one cluster.
pub spec fn are_close(pieces: [Range], wide_gap: Int) -> Bool {
  (every piece in pieces { piece.size >= 1 })
    and every k in 1..pieces.size { 0 <= pieces[k].offset - pieces[k - 1].end() < wide_gap }
}
