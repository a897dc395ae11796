// The scratch buffer stays within the caller's limit, whatever that costs in requests.
import random
import readmerge { Plan, Profile, Range, SimulatedStore, Store }
import ./cases { described, usual }
import ./fake_file { blank_buffers, contents, file_bytes }
import ./jobs { random_job }

const free_bytes = Profile {
  request_cost: 100,
  byte_cost: 0,
  max_read_size: 1 << 56,
  max_segments: 16,
}

fn two_ranges(second_offset: Size) -> List<Range> {
  [Range { offset: 0, size: 4 }, Range { offset: second_offset, size: 4, at: 4 }]
}

test "eight bytes that are 50 GB apart need no scratch, even if bytes are free" {
  ranges = two_ranges(50_000_000_000)
  plan = Plan(ranges, free_bytes)
  expect plan.scratch_size == 0
  expect plan.reads.map(request => request.size) == [4, 4] and plan.cost == 200

  var store = SimulatedStore(free_bytes, 1 << 40, contents), buffers = blank_buffers([8])
  var reported = List<Int>()
  store.fetch(plan, edit buffers, (index, _) => reported.push(index))
  expect reported == [0, 1] and buffers[0] == file_bytes(ranges[0]) + file_bytes(ranges[1])
}

test "the limit is 64 MiB unless the caller gives another" {
  expect described(Plan(two_ranges(67_108_868), free_bytes))
    == "0..67108872, cost 100, scratch 67108864"
  expect described(Plan(two_ranges(67_108_869), free_bytes))
    == "0..4 67108869..67108873, cost 200, scratch 0"
  expect described(Plan(two_ranges(67_108_869), free_bytes, scratch_limit: 100_000_000))
    == "0..67108873, cost 100, scratch 67108865"
}

// The gaps are 10 and 11 bytes long.
fn plan_with_limit(scratch_limit: Int) -> Text {
  ranges = two_ranges(14) + [Range { offset: 29, size: 4, at: 8 }]
  described(Plan(ranges, usual, scratch_limit))
}

test plan_with_limit {
  11 => "0..33, cost 133, scratch 11"
  10 => "0..18 29..33, cost 222, scratch 10"
  0  => "0..4 14..18 29..33, cost 312, scratch 0"
}

test "no read has more unwanted bytes in a row than the limit" (seed: u32) {
  var rng = random.new(seed)
  for _ in 0..10 {
    job = random_job(edit rng)
    plan = job.plan()
    var longest_gap = 0
    for request in plan.reads {
      var gap = 0
      for offset in request.offset..request.end() {
        is_wanted = job.ranges.any(range => range.offset <= offset < range.end())
        gap = if is_wanted { 0 } else { gap + 1 }
        longest_gap = max(longest_gap, gap)
      }
    }

    expect longest_gap <= job.scratch_limit and plan.scratch_size == longest_gap
  }
}
