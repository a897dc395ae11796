// Why no run that's chosen costs more than fetching its chunks separately.
part of gaps

// Each run stands for one that ends with `chunks[end - 1]`. Those further back cost more, and have
// more room.
spec fn is_queue(
  runs: [Run],
  chunks: [Range],
  end: Int,
  segment: Int,
  bound: Int,
  profile: Profile,
) -> Bool {
  1 <= end <= chunks.size
    and (every run in runs {
      stands_for(run, chunks, end, segment, bound, profile)
        and run.first_segment <= segment
        and run.full_at <= chunks[end - 1].end() + profile.longest_read()
    })
    and every j in 0..runs.size {
      every i in 0..j {
        runs[i].base_cost <= runs[j].base_cost
          and runs[i].full_at <= runs[j].full_at
          and runs[i].first_segment <= runs[j].first_segment
      }
    }
}

// Once the run has had the reads that it needs to reach the end of `chunks[end - 1]`, it agrees
// with the model. Its excess is at most what it then costs above `bound`.
spec fn stands_for(
  run: Run,
  chunks: [Range],
  end: Int,
  segment: Int,
  bound: Int,
  profile: Profile,
) -> Bool {
  opaque

  if not run.first_chunk < end <= chunks.size { return false }
  model = packed(chunks, run.first_chunk, end, profile)
  more = reads_needed(chunks[end - 1].end() - run.full_at, profile.longest_read())
  model.full_at == run.full_at + more * profile.longest_read()
    and model.segments == (if more == 0 { segment - run.first_segment + 1 } else { 1 })
    and excess(chunks, run.first_chunk, end, profile)
      <= run.base_cost + profile.request_cost * more - bound
}

spec fn is_continued(longer: Run, run: Run, reads: Int, segment: Int, profile: Profile) -> Bool {
  longer.first_chunk == run.first_chunk
    and longer.first_segment == segment
    and longer.base_cost == run.base_cost + reads * profile.request_cost
    and longer.full_at == run.full_at + reads * profile.longest_read()
}

proof fn run_begins(run: Run, chunks: [Range], bound: Int, profile: Profile) {
  require run.first_chunk < chunks.size

  spec chunk = chunks[run.first_chunk]

  require chunk.size >= 1, run.full_at == chunk.offset + profile.longest_read()
  require bound
    == run.base_cost + profile.request_cost * (reads_needed(chunk.size, profile.longest_read()) - 1)

  claim stands_for(run, chunks, run.first_chunk + 1, run.first_segment, bound, profile)
}

proof fn run_grows(
  run: Run,
  chunks: [Range],
  index: Int,
  segment: Int,
  cheapest: Int,
  profile: Profile,
) {
  require 1 <= index < chunks.size, stands_for(run, chunks, index, segment, cheapest, profile)

  spec chunk = chunks[index]
  spec gap = chunk.offset - chunks[index - 1].end()
  spec next_segment = segment + 1 + Int(gap > 0)

  require gap >= 0,
    chunk.offset < run.full_at,
    next_segment - run.first_segment < profile.max_segments

  spec bound = cheapest
    + profile.request_cost * reads_needed(chunk.size, profile.longest_read())
    - profile.byte_cost * gap
  claim stands_for(run, chunks, index + 1, next_segment, bound, profile)

  costs.longest_read_is_enough(chunk.size, profile)
}

proof fn run_continues(
  longer: Run,
  run: Run,
  reads: Int,
  chunks: [Range],
  end: Int,
  segment: Int,
  bound: Int,
  profile: Profile,
) {
  require 1 <= end <= chunks.size,
    stands_for(run, chunks, end, segment, bound, profile),
    is_continued(longer, run, reads, segment, profile)
  require reads >= 1, run.full_at + (reads - 1) * profile.longest_read() < chunks[end - 1].end()
  claim stands_for(longer, chunks, end, segment, bound, profile)

  costs.after_some_reads(chunks[end - 1].end() - run.full_at, reads, profile.longest_read())
}

proof fn all_continue(
  runs: [Run],
  earlier: [Run],
  reads: Int,
  chunks: [Range],
  index: Int,
  segment: Int,
  bound: Int,
  profile: Profile,
) {
  require is_queue(earlier, chunks, index + 1, segment, bound, profile), runs.size == earlier.size
  require reads >= 1, reads * profile.longest_read() < chunks[index].size
  require every k, run in earlier {
    is_continued(runs[k], run, reads, segment, profile)
      and run.full_at <= chunks[index].offset + profile.longest_read()
  }

  claim is_queue(runs, chunks, index + 1, segment, bound, profile)

  prove every k, run in runs { stands_for(run, chunks, index + 1, segment, bound, profile) } by {
    run_continues(run, earlier[k], reads, chunks, index + 1, segment, bound, profile)
  }
}

proof fn cheapest_is_worthwhile(
  run: Run,
  chunks: [Range],
  end: Int,
  segment: Int,
  profile: Profile,
) {
  require 1 <= end <= chunks.size,
    stands_for(run, chunks, end, segment, run.base_cost, profile),
    run.full_at >= chunks[end - 1].end()
  claim run.first_chunk < end and excess(chunks, run.first_chunk, end, profile) <= 0
}

// If bytes are free, no gap can make a run cost more than its chunks would.
proof fn free_runs_are_worthwhile(starts_run: [Bool], chunks: [Range], profile: Profile) {
  require profile.byte_cost == 0, starts_run.size == chunks.size
  require every chunk in chunks { chunk.size >= 1 }
  claim are_worthwhile(starts_run, 0, chunks, profile)

  prove every end in 0..chunks.size + 1 {
    every first in 0..end { excess(chunks, first, end, profile) <= 0 }
  }
}
