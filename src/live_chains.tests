import random
import ../tests/jobs { random_job }
import ../tests/plain_lists { fewest_entries, plain_pieces }
import ./route { find_route }

fn has_route(request: Read, uncanceled: [Size], plan: Plan) -> Bool {
  var kept = copy plan.ranges
  for index in plan.order {
    if not uncanceled.has(index) { kept[index].size = 0 }
  }

  served = plan.order.filter(index => {
    max(request.offset, kept[index].offset) < min(request.end(), kept[index].end())
  })

  find_route(request, served, plan, proof_only(kept)) is not none
}

test "as ranges are canceled, it agrees with a search of every scatter list" (seed: u32) {
  var rng = random.new(seed)
  job = random_job(edit rng)
  plan = job.plan()
  all = Catalog(plan)
  statuses = job.ranges.map(_ => if rng.chance(0.1) { Status.canceled } else { Status.hopeful })
  var live = LiveChains(all, statuses)
  var order = plan.order.filter(index => not statuses[index].was_canceled())
  rng.shuffle(edit order)
  while order.pop() is some(canceled) {
    live.cancel(canceled, all)
    kept = order.map(index => job.ranges[index])
    request = plan.reads[rng.below(plan.reads.size)]
    fewest = fewest_entries(request.offset, request.end(), kept, job.scratch_limit)
    expect live.fits(request, plan) == (fewest is some(count) and count <= job.profile.max_segments)
    expect live.fits(request, plan) == has_route(request, order, plan)
    for (start, end) in plain_pieces(
      request.offset,
      request.end(),
      kept,
      job.profile,
      job.scratch_limit,
    ) {
      expect live.piece_end(start, request.end(), plan) == end
    }
  }
}
