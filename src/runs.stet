// Joins ranges that touch, or whose destinations overlap, into *runs*. One entry or one copy can
// fill a whole run.
import ./cover { is_chunk }
import ./ranges { Range, is_by_offset }

// The runs rise by offset, only put bytes where they're wanted, and cover the served ranges.
pub spec fn are_runs_of(runs: [Range], served: [Size], kept: [Range]) -> Bool {
  (every j, run in runs {
    is_chunk(run, kept) and every i in 0..j { runs[i].offset <= run.offset }
  })
    and every index in served {
      index < kept.size and any run in runs { includes(run, kept[index]) }
    }
}

// The run sends all of the range's bytes where the range does.
spec fn includes(run: Range, range: Range) -> Bool {
  run.offset <= range.offset
    and range.end() <= run.end()
    and run.buffer == range.buffer
    and run.at - run.offset == range.at - range.offset
}

// The runs of the ranges in `served`, in order of their offsets.
pub fn join_runs(served: [Size], ranges: [Range], kept: ProofOnly<List<Range>>) -> List<Range> {
  proved require is_by_offset(served, kept)
  proved require every index in served { index < ranges.size and ranges[index] == kept[index] }
  claim are_runs_of(result, served, kept)

  var runs = List<Range>(), latest = Map<(Size, Int), Size>()
  for done, index in served {
    invariant are_runs_of(runs, served[..done], kept)
    invariant every run in runs { done > 0 and run.offset <= kept[served[done - 1]].offset }
    invariant every key, k in latest { k < runs.size and alignment(runs[k]) == key }

    range = ranges[index]
    if latest.get(alignment(range)) is some(k) and range.offset <= runs[k].end() {
      runs[k].size = max(runs[k].size, range.end() - runs[k].offset)
    } else {
      latest[alignment(range)] = runs.size
      runs.push(range)
    }
  }

  runs
}

// Only ranges that agree on this can be in one run.
pub fn alignment(range: Range) -> (Size, Int) { (range.buffer, range.at - range.offset) }
