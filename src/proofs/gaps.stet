// Why no run that's chosen costs more than fetching its pieces separately.
part of gaps

// Each run stands for one that ends with `pieces[end - 1]`. Those further back cost more, and have
// more room.
spec fn is_queue(
  runs: [Run],
  pieces: [Range],
  end: Int,
  segment: Int,
  bound: Int,
  profile: Profile,
) -> Bool {
  1 <= end <= pieces.size
    and (every run in runs {
      stands_for(run, pieces, end, segment, bound, profile)
        and run.first_segment <= segment
        and run.full_at <= pieces[end - 1].end() + profile.longest_read()
    })
    and every j in 0..runs.size {
      every i in 0..j {
        runs[i].base_cost <= runs[j].base_cost
          and runs[i].full_at <= runs[j].full_at
          and runs[i].first_segment <= runs[j].first_segment
      }
    }
}

// Once the run has had the reads that it needs to reach the end of `pieces[end - 1]`, it agrees
// with the model. Its excess is at most what it then costs above `bound`.
spec fn stands_for(
  run: Run,
  pieces: [Range],
  end: Int,
  segment: Int,
  bound: Int,
  profile: Profile,
) -> Bool {
  opaque

  if not run.first_piece < end <= pieces.size { return false }
  model = packed(pieces, run.first_piece, end, profile)
  more = reads_needed(pieces[end - 1].end() - run.full_at, profile.longest_read())
  model.full_at == run.full_at + more * profile.longest_read()
    and model.segments == (if more == 0 { segment - run.first_segment + 1 } else { 1 })
    and excess(pieces, run.first_piece, end, profile)
      <= run.base_cost + profile.request_cost * more - bound
}

spec fn is_continued(longer: Run, run: Run, reads: Int, segment: Int, profile: Profile) -> Bool {
  longer.first_piece == run.first_piece
    and longer.first_segment == segment
    and longer.base_cost == run.base_cost + reads * profile.request_cost
    and longer.full_at == run.full_at + reads * profile.longest_read()
}

proof fn run_begins(run: Run, pieces: [Range], bound: Int, profile: Profile) {
  require run.first_piece < pieces.size

  spec piece = pieces[run.first_piece]

  require piece.size >= 1, run.full_at == piece.offset + profile.longest_read()
  require bound
    == run.base_cost + profile.request_cost * (reads_needed(piece.size, profile.longest_read()) - 1)

  claim stands_for(run, pieces, run.first_piece + 1, run.first_segment, bound, profile)
}

proof fn run_grows(
  run: Run,
  pieces: [Range],
  index: Int,
  segment: Int,
  cheapest: Int,
  profile: Profile,
) {
  require 1 <= index < pieces.size, stands_for(run, pieces, index, segment, cheapest, profile)

  spec piece = pieces[index]
  spec gap = piece.offset - pieces[index - 1].end()
  spec next_segment = segment + 1 + Int(gap > 0)

  require gap >= 0,
    piece.offset < run.full_at,
    next_segment - run.first_segment < profile.max_segments

  spec bound = cheapest
    + profile.request_cost * reads_needed(piece.size, profile.longest_read())
    - profile.byte_cost * gap
  claim stands_for(run, pieces, index + 1, next_segment, bound, profile)

  costs.longest_read_is_enough(piece.size, profile)
}

proof fn run_continues(
  longer: Run,
  run: Run,
  reads: Int,
  pieces: [Range],
  end: Int,
  segment: Int,
  bound: Int,
  profile: Profile,
) {
  require 1 <= end <= pieces.size,
    stands_for(run, pieces, end, segment, bound, profile),
    is_continued(longer, run, reads, segment, profile)
  require reads >= 1, run.full_at + (reads - 1) * profile.longest_read() < pieces[end - 1].end()
  claim stands_for(longer, pieces, end, segment, bound, profile)

  costs.after_some_reads(pieces[end - 1].end() - run.full_at, reads, profile.longest_read())
}

proof fn all_continue(
  runs: [Run],
  earlier: [Run],
  reads: Int,
  pieces: [Range],
  index: Int,
  segment: Int,
  bound: Int,
  profile: Profile,
) {
  require is_queue(earlier, pieces, index + 1, segment, bound, profile), runs.size == earlier.size
  require reads >= 1, reads * profile.longest_read() < pieces[index].size
  require every k, run in earlier {
    is_continued(runs[k], run, reads, segment, profile)
      and run.full_at <= pieces[index].offset + profile.longest_read()
  }

  claim is_queue(runs, pieces, index + 1, segment, bound, profile)

  prove every k, run in runs { stands_for(run, pieces, index + 1, segment, bound, profile) } by {
    run_continues(run, earlier[k], reads, pieces, index + 1, segment, bound, profile)
  }
}

proof fn cheapest_is_worthwhile(
  run: Run,
  pieces: [Range],
  end: Int,
  segment: Int,
  profile: Profile,
) {
  require 1 <= end <= pieces.size,
    stands_for(run, pieces, end, segment, run.base_cost, profile),
    run.full_at >= pieces[end - 1].end()
  claim run.first_piece < end and excess(pieces, run.first_piece, end, profile) <= 0
}

// If bytes are free, no gap can make a run cost more than its pieces would.
proof fn free_runs_are_worthwhile(starts_run: [Bool], pieces: [Range], profile: Profile) {
  require profile.byte_cost == 0, starts_run.size == pieces.size
  require every piece in pieces { piece.size >= 1 }
  claim are_worthwhile(starts_run, 0, pieces, profile)

  prove every end in 0..pieces.size + 1 {
    every first in 0..end { excess(pieces, first, end, profile) <= 0 }
  }
}
