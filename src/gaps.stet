// Decides which gaps are cheaper to read through, by dynamic programming.
//
// A *run* is a series of pieces that's fetched along with its gaps. It may take several reads,
// since a read that fills up in the middle of a piece is followed by one that carries on from
// there. The cheapest way to fetch the pieces up to a given one is some run that ends with it,
// after the cheapest way to fetch those before that run.
//
// Reading on adds the same cost in bytes to every run, so a run is only worth keeping if it's
// cheaper than all those that have more room left. Those that remain form a queue with the cheapest
// at its front, as in a sliding-window minimum. So a piece takes constant time, amortized, and a
// step for each run in the queue whose read fills up inside it.
import ./profile { Profile }
import ./ranges { Range }

// A run that may still grow. `base_cost` is the cost of all the requests so far, less that of the
// gaps that were skipped. Its last read is full at the offset `full_at`, and begins with the
// segment `first_segment`, where the pieces and gaps are numbered in file order.
data Run { first_piece: Size, base_cost: Int, full_at: Int, first_segment: Int }

// Says for each piece whether it starts a run in the cheapest plan. The pieces are in file order,
// and neither overlap nor are empty. A gap that costs the same either way is skipped. The cost of
// fetching the pieces separately has to fit in an Int.
pub fn choose_run_starts(pieces: [Range], profile: Profile) -> List<Bool> {
  claim result.size == pieces.size and (pieces.is_empty() or result[0])

  run_start = cheapest_last_runs(pieces, profile)
  var starts_run = List.filled(pieces.size, false), end = pieces.size
  while end > 0 {
    end = run_start[end - 1]
    starts_run[end] = true
  }

  starts_run
}

// Returns, for each piece, the first piece of the cheapest run to end with it.
fn cheapest_last_runs(pieces: [Range], profile: Profile) -> List<Size> {
  // No read can be longer than the longest file, so a higher limit means the same.
  max_size = min(profile.max_read_size, Size.largest())
  wide_gap = profile.wide_gap()

  var run_start = List<Size>(), runs = Deque<Run>(), cheapest = 0, segment = 0
  run_start.reserve(pieces.size)
  for index, piece in pieces {
    gap = if index == 0 { 0 } else { piece.offset - pieces[index - 1].end() }
    segment += 1 + Int(gap > 0)

    // A run ends if its read has no room for the piece's first byte.
    while runs.first() is some(run)
        and (run.full_at <= piece.offset or segment - run.first_segment >= profile.max_segments) {
      runs.pop_front()
    }

    // After a wide gap, the new run replaces all the others, so its cost can start again from 0.
    base_cost = if gap >= wide_gap {
      0
    } else {
      cheapest + profile.request_cost - profile.byte_cost * gap
    }

    enqueue(edit runs, Run {
      first_piece: index,
      base_cost,
      full_at: piece.offset + max_size,
      first_segment: segment,
    })

    // A long piece adds the same number of whole reads to every run, which keeps them in order.
    if piece.size > max_size {
      whole_reads = (piece.size - 1) / max_size
      for at in 0..runs.size { runs[at] = runs[at].continued(whole_reads, segment, profile) }
    }

    // A run that's still short of the piece's end takes one more read, and then has the most room.
    while runs[0].full_at < piece.end() {
      longer = runs[0].continued(1, segment, profile)
      runs.pop_front()
      enqueue(edit runs, longer)
    }

    cheapest = runs[0].base_cost
    run_start.push(runs[0].first_piece)
  }

  run_start
}

// The run with some more reads, the last of which begins in `segment`.
fn Run.continued(self, reads: Size, segment: Int, profile: Profile) -> Run {
  Run {
    first_piece: @first_piece,
    base_cost: @base_cost + reads * profile.request_cost,
    full_at: @full_at + reads * profile.max_read_size,
    first_segment: segment,
  }
}

// Adds a run that has more room than any in the queue, and drops those that are no cheaper.
fn enqueue(edit runs: Deque<Run>, run: Run) {
  while runs.last() is some(last) and last.base_cost >= run.base_cost { runs.pop_back() }
  runs.push_back(run)
}
