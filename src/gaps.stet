// Decides which gaps are cheaper to read through, by dynamic programming.
//
// A *run* is a series of chunks that's fetched along with its gaps. It may take several reads,
// since a read that fills up in the middle of a chunk is followed by one that carries on from
// there. The cheapest way to fetch the chunks up to a given one is some run that ends with it,
// after the cheapest way to fetch those before that run.
//
// Reading on adds the same cost in bytes to every run, so a run is only worth keeping if it's
// cheaper than all those that have more room left. Those that remain form a queue with the cheapest
// at its front, as in a sliding-window minimum. So a chunk takes constant time, amortized, and a
// step for each run in the queue whose read fills up inside it.
part proofs/gaps

import ./costs { reads_needed }
import ./packing { are_close, are_worthwhile, excess, packed }
import ./profile { Profile }
import ./ranges { Range }
import ./ties

// A run that may still grow. `base_cost` is the cost of all the requests so far, less that of the
// gaps that were skipped. Its last read is full at the offset `full_at`, and begins with the
// segment `first_segment`, where the chunks and gaps are numbered in file order.
data Run { first_chunk: Size, base_cost: Int, full_at: Int, first_segment: Int }

// Says for each chunk whether it starts a run in the cheapest plan. The chunks are in file order,
// and neither overlap nor are empty. A gap that costs the same either way is skipped. The cost of
// fetching the chunks separately has to fit in an Int.
pub fn choose_run_starts(chunks: [Range], profile: Profile) -> List<Bool> {
  proved require are_close(chunks, profile.wide_gap())
  claim result.size == chunks.size and (chunks.is_empty() or result[0])
  claim are_worthwhile(result, 0, chunks, profile)

  run_start = cheapest_last_runs(chunks, profile)
  var starts_run = List.filled(chunks.size, false), end = chunks.size
  while end > 0 {
    invariant 0 <= end <= chunks.size and (end == chunks.size or starts_run[end])
    invariant are_worthwhile(starts_run, end, chunks, profile)
      and every k in 0..end { not starts_run[k] }

    end = run_start[end - 1]
    starts_run[end] = true
  }

  if profile.byte_cost == 0 {
    ties.skip_needless_gaps(chunks, profile, edit starts_run)
    proof free_runs_are_worthwhile(starts_run, chunks, profile)
  }

  starts_run
}

// Returns, for each chunk, the first chunk of the cheapest run to end with it.
fn cheapest_last_runs(chunks: [Range], profile: Profile) -> List<Size> {
  proved require are_close(chunks, profile.wide_gap())
  claim result.size == chunks.size
  claim every last, first in result {
    first <= last and excess(chunks, first, last + 1, profile) <= 0
  }

  max_size = profile.longest_read()
  var run_start = List<Size>(), runs = Deque<Run>(), cheapest = 0, segment = 0
  run_start.reserve(chunks.size)
  for index, chunk in chunks {
    // Each run in the queue agrees with the model of packing, up to the last chunk.
    invariant if index == 0 {
      runs.size == 0
    } else {
      is_queue(runs.items(), chunks, index, segment, cheapest, profile)
        and every run in runs.items() { run.full_at >= chunks[index - 1].end() }
    }

    gap = if index == 0 { 0 } else { chunk.offset - chunks[index - 1].end() }
    spec earlier_segment = segment
    segment += 1 + Int(gap > 0)

    // This is what the cheapest run would come to if the chunk were fetched by itself.
    spec bound =
      cheapest + profile.request_cost * reads_needed(chunk.size, max_size) - profile.byte_cost * gap

    // A run ends if its read has no room for the chunk's first byte.
    while runs.first() is some(run)
        and (run.full_at <= chunk.offset or segment - run.first_segment >= profile.max_segments) {
      invariant runs.size == 0
        or is_queue(runs.items(), chunks, index, earlier_segment, cheapest, profile)

      runs.pop_front()
    }

    prove every run in runs.items() {
      stands_for(run, chunks, index + 1, segment, bound, profile)
    } by {
      run_grows(run, chunks, index, earlier_segment, cheapest, profile)
    }

    fresh = Run {
      first_chunk: index,
      base_cost: cheapest + profile.request_cost - profile.byte_cost * gap,
      full_at: chunk.offset + max_size,
      first_segment: segment,
    }

    proof run_begins(fresh, chunks, bound, profile)
    enqueue(edit runs, fresh)
    prove is_queue(runs.items(), chunks, index + 1, segment, bound, profile)

    // A long chunk adds the same number of whole reads to every run, which keeps them in order.
    if chunk.size > max_size {
      whole_reads = (chunk.size - 1) / max_size
      spec earlier = runs.items()
      for at in 0..runs.size {
        invariant every k, run in earlier {
          if k < at {
            is_continued(runs.items()[k], run, whole_reads, segment, profile)
          } else {
            runs.items()[k] == run
          }
        }

        runs[at] = runs[at].continued(whole_reads, segment, profile)
      }

      proof all_continue(runs.items(), earlier, whole_reads, chunks, index, segment, bound, profile)
    }

    // A run that's still short of the chunk's end takes one more read, and then has the most room.
    while runs[0].full_at < chunk.end() {
      invariant is_queue(runs.items(), chunks, index + 1, segment, bound, profile)
      invariant any run in runs.items() { run.full_at >= chunk.end() and run.base_cost <= bound }
      invariant every run in runs.items() {
        chunk.end() <= run.full_at + max_size and run.full_at <= runs.items()[0].full_at + max_size
      }

      longer = runs[0].continued(1, segment, profile)
      proof run_continues(longer, runs.items()[0], 1, chunks, index + 1, segment, bound, profile)
      runs.pop_front()
      enqueue(edit runs, longer)
    }

    cheapest = runs[0].base_cost

    // The chunk could always begin a run, so it adds no more than it would cost by itself.
    prove cheapest <= bound
    prove every run in runs.items() {
      stands_for(run, chunks, index + 1, segment, cheapest, profile)
    }

    proof cheapest_is_worthwhile(runs.items()[0], chunks, index + 1, segment, profile)
    run_start.push(runs[0].first_chunk)
  }

  run_start
}

// The run with some more reads, the last of which begins in `segment`.
fn Run.continued(self, reads: Size, segment: Int, profile: Profile) -> Run {
  Run {
    first_chunk: @first_chunk,
    base_cost: @base_cost + reads * profile.request_cost,
    full_at: @full_at + reads * profile.longest_read(),
    first_segment: segment,
  }
}

// Adds a run that has more room than any in the queue, and drops those that are no cheaper.
fn enqueue(edit runs: Deque<Run>, run: Run) {
  claim 1 <= runs.size <= old runs.size + 1
  claim runs.items() == (old runs).items()[..runs.size - 1] + [run]
  claim runs.size == 1 or runs.items()[runs.size - 2].base_cost < run.base_cost
  claim every k in runs.size - 1..old runs.size { (old runs).items()[k].base_cost >= run.base_cost }

  while runs.last() is some(last) and last.base_cost >= run.base_cost { runs.pop_back() }
  runs.push_back(run)
}
