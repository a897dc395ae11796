// Why no sweep that's chosen costs more than fetching its chunks separately.
part of gaps

// Each sweep stands for one that ends with `chunks[end - 1]`. Those further back cost more, and
// have more room.
spec fn is_queue(
  sweeps: [Sweep],
  chunks: [Range],
  end: Int,
  segment: Int,
  bound: Int,
  profile: Profile,
) -> Bool {
  1 <= end <= chunks.size
    and (every sweep in sweeps {
      stands_for(sweep, chunks, end, segment, bound, profile)
        and sweep.first_segment <= segment
        and sweep.full_at <= chunks[end - 1].end() + profile.longest_read()
    })
    and every j in 0..sweeps.size {
      every i in 0..j {
        sweeps[i].base_cost <= sweeps[j].base_cost
          and sweeps[i].full_at <= sweeps[j].full_at
          and sweeps[i].first_segment <= sweeps[j].first_segment
      }
    }
}

// Once the sweep has had the reads that it needs to reach the end of `chunks[end - 1]`, it agrees
// with the model. Its excess is at most what it then costs above `bound`.
spec fn stands_for(
  sweep: Sweep,
  chunks: [Range],
  end: Int,
  segment: Int,
  bound: Int,
  profile: Profile,
) -> Bool {
  opaque

  if not sweep.first_chunk < end <= chunks.size { return false }
  model = packed(chunks, sweep.first_chunk, end, profile)
  more = reads_needed(chunks[end - 1].end() - sweep.full_at, profile.longest_read())
  model.full_at == sweep.full_at + more * profile.longest_read()
    and model.segments == (if more == 0 { segment - sweep.first_segment + 1 } else { 1 })
    and excess(chunks, sweep.first_chunk, end, profile)
      <= sweep.base_cost + profile.request_cost * more - bound
}

spec fn is_continued(
  longer: Sweep,
  sweep: Sweep,
  reads: Int,
  segment: Int,
  profile: Profile,
) -> Bool {
  longer.first_chunk == sweep.first_chunk
    and longer.first_segment == segment
    and longer.base_cost == sweep.base_cost + reads * profile.request_cost
    and longer.full_at == sweep.full_at + reads * profile.longest_read()
}

proof fn sweep_begins(sweep: Sweep, chunks: [Range], bound: Int, profile: Profile) {
  require sweep.first_chunk < chunks.size

  spec chunk = chunks[sweep.first_chunk]

  require chunk.size >= 1, sweep.full_at == chunk.offset + profile.longest_read()
  require bound
    == sweep.base_cost
      + profile.request_cost * (reads_needed(chunk.size, profile.longest_read()) - 1)

  claim stands_for(sweep, chunks, sweep.first_chunk + 1, sweep.first_segment, bound, profile)
}

proof fn sweep_grows(
  sweep: Sweep,
  chunks: [Range],
  index: Int,
  segment: Int,
  cheapest: Int,
  profile: Profile,
) {
  require 1 <= index < chunks.size, stands_for(sweep, chunks, index, segment, cheapest, profile)

  spec chunk = chunks[index]
  spec gap = chunk.offset - chunks[index - 1].end()
  spec next_segment = segment + 1 + Int(gap > 0)

  require gap >= 0,
    chunk.offset < sweep.full_at,
    next_segment - sweep.first_segment < profile.max_segments

  spec bound = cheapest
    + profile.request_cost * reads_needed(chunk.size, profile.longest_read())
    - profile.byte_cost * gap
  claim stands_for(sweep, chunks, index + 1, next_segment, bound, profile)

  costs.longest_read_is_enough(chunk.size, profile)
}

proof fn sweep_continues(
  longer: Sweep,
  sweep: Sweep,
  reads: Int,
  chunks: [Range],
  end: Int,
  segment: Int,
  bound: Int,
  profile: Profile,
) {
  require 1 <= end <= chunks.size,
    stands_for(sweep, chunks, end, segment, bound, profile),
    is_continued(longer, sweep, reads, segment, profile)
  require reads >= 1, sweep.full_at + (reads - 1) * profile.longest_read() < chunks[end - 1].end()
  claim stands_for(longer, chunks, end, segment, bound, profile)

  costs.after_some_reads(chunks[end - 1].end() - sweep.full_at, reads, profile.longest_read())
}

proof fn all_continue(
  sweeps: [Sweep],
  earlier: [Sweep],
  reads: Int,
  chunks: [Range],
  index: Int,
  segment: Int,
  bound: Int,
  profile: Profile,
) {
  require is_queue(earlier, chunks, index + 1, segment, bound, profile), sweeps.size == earlier.size
  require reads >= 1, reads * profile.longest_read() < chunks[index].size
  require every k, sweep in earlier {
    is_continued(sweeps[k], sweep, reads, segment, profile)
      and sweep.full_at <= chunks[index].offset + profile.longest_read()
  }

  claim is_queue(sweeps, chunks, index + 1, segment, bound, profile)

  prove every k, sweep in sweeps {
    stands_for(sweep, chunks, index + 1, segment, bound, profile)
  } by {
    sweep_continues(sweep, earlier[k], reads, chunks, index + 1, segment, bound, profile)
  }
}

proof fn cheapest_is_worthwhile(
  sweep: Sweep,
  chunks: [Range],
  end: Int,
  segment: Int,
  profile: Profile,
) {
  require 1 <= end <= chunks.size,
    stands_for(sweep, chunks, end, segment, sweep.base_cost, profile),
    sweep.full_at >= chunks[end - 1].end()
  claim sweep.first_chunk < end and excess(chunks, sweep.first_chunk, end, profile) <= 0
}

// If bytes are free, no gap can make a sweep cost more than its chunks would.
proof fn free_sweeps_are_worthwhile(starts_sweep: [Bool], chunks: [Range], profile: Profile) {
  require profile.byte_cost == 0, starts_sweep.size == chunks.size
  require every chunk in chunks { chunk.size >= 1 }
  claim are_worthwhile(starts_sweep, 0, chunks, profile)

  prove every end in 0..chunks.size + 1 {
    every first in 0..end { excess(chunks, first, end, profile) <= 0 }
  }
}
