// Decides which gaps are cheaper to read through, by dynamic programming.
//
// A *sweep* is a series of chunks that's fetched along with its gaps. It may take several reads,
// since a read that fills up in the middle of a chunk is followed by one that carries on from
// there. The cheapest way to fetch the chunks up to a given one is some sweep that ends with it,
// after the cheapest way to fetch those before that sweep.
//
// Reading on adds the same cost in bytes to every sweep, so a sweep is only worth keeping if it's
// cheaper than all those that have more room left. Those that remain form a queue with the cheapest
// at its front, as in a sliding-window minimum. So a chunk takes constant time, amortized, and a
// step for each sweep in the queue whose read fills up inside it.
part proofs/gaps

import ./costs { reads_needed }
import ./packing { are_close, are_worthwhile, excess, packed }
import ./profile { Profile }
import ./ranges { Range }
import ./ties

// A sweep that may still grow. `base_cost` is the cost of all the requests so far, less that of the
// gaps that were skipped. Its last read is full at the offset `full_at`, and begins with the
// segment `first_segment`, where the chunks and gaps are numbered in file order.
data Sweep { first_chunk: Size, base_cost: Int, full_at: Int, first_segment: Int }

// Says for each chunk whether it starts a sweep in the cheapest plan. The chunks are in file order,
// and neither overlap nor are empty. A gap that costs the same either way is skipped. The cost of
// fetching the chunks separately has to fit in an Int.
pub fn choose_sweep_starts(chunks: [Range], profile: Profile) -> List<Bool> {
  proved require are_close(chunks, profile.wide_gap())
  claim result.size == chunks.size and (chunks.is_empty() or result[0])
  claim are_worthwhile(result, 0, chunks, profile)

  sweep_start = cheapest_last_sweeps(chunks, profile)
  var starts_sweep = List.filled(chunks.size, false), end = chunks.size
  while end > 0 {
    invariant 0 <= end <= chunks.size and (end == chunks.size or starts_sweep[end])
    invariant are_worthwhile(starts_sweep, end, chunks, profile)
      and every k in 0..end { not starts_sweep[k] }

    end = sweep_start[end - 1]
    starts_sweep[end] = true
  }

  if profile.byte_cost == 0 {
    ties.skip_needless_gaps(chunks, profile, edit starts_sweep)
    proof free_sweeps_are_worthwhile(starts_sweep, chunks, profile)
  }

  starts_sweep
}

// Returns, for each chunk, the first chunk of the cheapest sweep to end with it.
fn cheapest_last_sweeps(chunks: [Range], profile: Profile) -> List<Size> {
  proved require are_close(chunks, profile.wide_gap())
  claim result.size == chunks.size
  claim every last, first in result {
    first <= last and excess(chunks, first, last + 1, profile) <= 0
  }

  max_size = profile.longest_read()
  var sweep_start = List<Size>(), sweeps = Deque<Sweep>(), cheapest = 0, segment = 0
  sweep_start.reserve(chunks.size)
  for index, chunk in chunks {
    // Each sweep in the queue agrees with the model of packing, up to the last chunk.
    invariant if index == 0 {
      sweeps.size == 0
    } else {
      is_queue(sweeps.items(), chunks, index, segment, cheapest, profile)
        and every sweep in sweeps.items() { sweep.full_at >= chunks[index - 1].end() }
    }

    gap = if index == 0 { 0 } else { chunk.offset - chunks[index - 1].end() }
    spec earlier_segment = segment
    segment += 1 + Int(gap > 0)

    // This is what the cheapest sweep would come to if the chunk were fetched by itself.
    spec bound =
      cheapest + profile.request_cost * reads_needed(chunk.size, max_size) - profile.byte_cost * gap

    // A sweep ends if its read has no room for the chunk's first byte.
    while sweeps.first() is some(sweep)
        and (sweep.full_at <= chunk.offset
          or segment - sweep.first_segment >= profile.max_segments) {
      invariant sweeps.size == 0
        or is_queue(sweeps.items(), chunks, index, earlier_segment, cheapest, profile)

      sweeps.pop_front()
    }

    prove every sweep in sweeps.items() {
      stands_for(sweep, chunks, index + 1, segment, bound, profile)
    } by {
      sweep_grows(sweep, chunks, index, earlier_segment, cheapest, profile)
    }

    fresh = Sweep {
      first_chunk: index,
      base_cost: cheapest + profile.request_cost - profile.byte_cost * gap,
      full_at: chunk.offset + max_size,
      first_segment: segment,
    }

    proof sweep_begins(fresh, chunks, bound, profile)
    enqueue(edit sweeps, fresh)
    prove is_queue(sweeps.items(), chunks, index + 1, segment, bound, profile)

    // A long chunk adds the same number of whole reads to every sweep, which keeps them in order.
    if chunk.size > max_size {
      whole_reads = (chunk.size - 1) / max_size
      spec earlier = sweeps.items()
      for at in 0..sweeps.size {
        invariant every k, sweep in earlier {
          if k < at {
            is_continued(sweeps.items()[k], sweep, whole_reads, segment, profile)
          } else {
            sweeps.items()[k] == sweep
          }
        }

        sweeps[at] = sweeps[at].continued(whole_reads, segment, profile)
      }

      proof all_continue(
        sweeps.items(),
        earlier,
        whole_reads,
        chunks,
        index,
        segment,
        bound,
        profile,
      )
    }

    // A sweep that's still short of the chunk's end takes one more read, and then has the most
    // room.
    while sweeps[0].full_at < chunk.end() {
      invariant is_queue(sweeps.items(), chunks, index + 1, segment, bound, profile)
      invariant any sweep in sweeps.items() {
        sweep.full_at >= chunk.end() and sweep.base_cost <= bound
      }

      invariant every sweep in sweeps.items() {
        chunk.end() <= sweep.full_at + max_size
          and sweep.full_at <= sweeps.items()[0].full_at + max_size
      }

      longer = sweeps[0].continued(1, segment, profile)
      proof sweep_continues(
        longer,
        sweeps.items()[0],
        1,
        chunks,
        index + 1,
        segment,
        bound,
        profile,
      )
      sweeps.pop_front()
      enqueue(edit sweeps, longer)
    }

    cheapest = sweeps[0].base_cost

    // The chunk could always begin a sweep, so it adds no more than it would cost by itself.
    prove cheapest <= bound
    prove every sweep in sweeps.items() {
      stands_for(sweep, chunks, index + 1, segment, cheapest, profile)
    }

    proof cheapest_is_worthwhile(sweeps.items()[0], chunks, index + 1, segment, profile)
    sweep_start.push(sweeps[0].first_chunk)
  }

  sweep_start
}

// The sweep with some more reads, the last of which begins in `segment`.
fn Sweep.continued(self, reads: Size, segment: Int, profile: Profile) -> Sweep {
  Sweep {
    first_chunk: @first_chunk,
    base_cost: @base_cost + reads * profile.request_cost,
    full_at: @full_at + reads * profile.longest_read(),
    first_segment: segment,
  }
}

// Adds a sweep that has more room than any in the queue, and drops those that are no cheaper.
fn enqueue(edit sweeps: Deque<Sweep>, sweep: Sweep) {
  claim 1 <= sweeps.size <= old sweeps.size + 1
  claim sweeps.items() == (old sweeps).items()[..sweeps.size - 1] + [sweep]
  claim sweeps.size == 1 or sweeps.items()[sweeps.size - 2].base_cost < sweep.base_cost
  claim every k in sweeps.size - 1..old sweeps.size {
    (old sweeps).items()[k].base_cost >= sweep.base_cost
  }

  while sweeps.last() is some(last) and last.base_cost >= sweep.base_cost { sweeps.pop_back() }
  sweeps.push_back(sweep)
}
