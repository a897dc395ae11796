import random
import ../tests/fake_file { blank_buffers, contents }
import ../tests/jobs { Job, random_job }
import ../tests/plain_planner
import ./simulated { SimulatedStore }
import ./store { Store }
import ./transfer { Transfer }

test "however the work is divided, the plan and the bytes are the same" (seed: u32) {
  var rng = random.new(seed)
  for _ in 0..10 {
    job = random_job(edit rng)
    Job { ranges, profile, scratch_limit, buffer_sizes } = job
    plan = plan_in_batches(ranges, profile, scratch_limit, 1 + rng.below(4))
    expected = plain_planner.plan(ranges, profile, scratch_limit)
    expect plain_planner.visible_parts(plan) == expected

    var store = SimulatedStore(profile, 1000, contents)
    var buffers = blank_buffers(buffer_sizes), reports = List<Size>()
    store.fetch(plan, edit buffers, (index, _) => reports.push(index))
    expect buffers == job.fetched_separately() and reports == expected.reports(ranges)
  }
}

test "the reads of several sections may arrive in any order" (seed: u32) {
  var rng = random.new(seed)
  job = random_job(edit rng)
  plan = plan_in_batches(job.ranges, job.profile, job.scratch_limit, 1 + rng.below(4))
  var arrivals = List.filled_by(plan.reads.size, index => index)
  rng.shuffle(edit arrivals)

  var store = SimulatedStore(job.profile, 1000, contents), buffers = blank_buffers(job.buffer_sizes)
  var transfer = Transfer(plan, buffers), reports = List<Int>()
  for read_index in arrivals {
    transfer.receive(read_index, edit buffers, (offset, edit into) => store.fill(offset, edit into))
  }

  while transfer.next_finished() is some(index) { reports.push(index) }
  expect buffers == job.fetched_separately()
  expect reports.sorted() == List.filled_by(job.ranges.size, index => index)
}
