// Fetches up to a million traces that lie side by side, both in the file and in the buffer.
import readmerge { Plan, Profile, Range, SimulatedStore, Store }
import ../tests/fake_file { blank_buffers, contents, file_bytes }
import ./support/shapes { million, strided, traces }

fn check_job(take ranges: List<Range>, max_segments: Int, read_count: Int, cost: Int) {
  profile = Profile { request_cost: 2_000_000, byte_cost: 1, max_read_size: 4 << 20, max_segments }
  plan = Plan(ranges, profile)
  if plan.reads.size != read_count or plan.cost != cost {
    panic("{plan.reads.size} reads cost {plan.cost}")
  }

  if plan.reads.any(request => request.segment_count != 1) { panic("a read has several entries") }

  var store = SimulatedStore(profile, 1 << 40, contents), reports = List.filled(plan.ranges.size, 0)
  var buffers = blank_buffers([plan.ranges.sum(range => range.size)])
  store.fetch(plan, edit buffers, (index, bytes) => {
    if bytes != file_bytes(plan.ranges[index]) { panic("range {index} is wrong") }
    reports[index] += 1
  })

  if reports.any(count => count != 1) { panic("a range wasn't reported exactly once") }
}

fn main() {
  check_job(traces(4000, 3600), max_segments: 16, read_count: 6, cost: 36_960_000)
  check_job(strided(million, 4), max_segments: 1024, read_count: 1, cost: 6_000_000)
}
