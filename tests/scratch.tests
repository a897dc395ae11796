// The scratch buffer stays within the caller's limit, whatever that costs in requests.
import random
import readmerge { Plan, Profile, Range, SimulatedStore, Store }
import ./jobs { blank_buffers, file_bytes, random_job }

const free_bytes = Profile {
  request_cost: 100,
  byte_cost: 0,
  max_read_size: 1 << 56,
  max_segments: 16,
}

fn two_ranges(second_offset: Size) -> List<Range> {
  [Range { offset: 0, size: 4 }, Range { offset: second_offset, size: 4, at: 4 }]
}

fn contents(offset: Size, edit into: [u8]) {
  into.copy_from(file_bytes(Range { offset, size: into.size }))
}

test "eight bytes that are 50 GB apart need no scratch, even if bytes are free" {
  ranges = two_ranges(50_000_000_000)
  plan = Plan(ranges, free_bytes)
  expect plan.scratch_size == 0
  expect plan.reads.map(request => request.size) == [4, 4] and plan.cost == 200

  var store = SimulatedStore(free_bytes, 1 << 40, contents), buffers = blank_buffers([8])
  var reported = List<Int>()
  store.fetch(plan, edit buffers, (index, _) => reported.push(index))
  expect reported == [0, 1] and buffers[0] == file_bytes(ranges[0]) + file_bytes(ranges[1])
}

test "no read has more unwanted bytes in a row than the limit" (seed: u32) {
  var rng = random.new(seed)
  for _ in 0..10 {
    job = random_job(edit rng)
    plan = job.plan()
    var longest_gap = 0
    for request in plan.reads {
      var gap = 0
      for offset in request.offset..request.end() {
        is_wanted = job.ranges.any(range => range.offset <= offset < range.end())
        gap = if is_wanted { 0 } else { gap + 1 }
        longest_gap = max(longest_gap, gap)
      }
    }

    expect longest_gap <= job.scratch_limit and plan.scratch_size == longest_gap
  }
}
