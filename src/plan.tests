import random
import ../tests/jobs { Job, blank_buffers, file_bytes, random_job }
import ../tests/plain
import ./simulated { SimulatedStore }
import ./store { Store }

fn contents(offset: Size, edit into: [u8]) {
  into.copy_from(file_bytes(Range { offset, size: into.size }))
}

test "however the work is divided, the plan and the bytes are the same" (seed: u32) {
  var rng = random.new(seed)
  for _ in 0..10 {
    job = random_job(edit rng)
    Job { ranges, profile, buffer_sizes } = job
    plan = plan_in_batches(ranges, profile, 1 + rng.below(4))
    expected = plain.plan(ranges, profile)
    expect plain.visible_parts(plan) == expected

    var store = SimulatedStore(profile, 1000, contents)
    var buffers = blank_buffers(buffer_sizes), reports = List<Size>()
    store.fetch(plan, edit buffers, (index, _) => reports.push(index))
    expect buffers == job.fetched_separately() and reports == expected.reports(ranges)
  }
}
