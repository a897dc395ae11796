import random
import ../tests/jobs { random_job }
import ../tests/plain_lists { fewest_entries, is_list_for }

test "a list has the fewest entries there can be, and is only refused if none fits" (seed: u32) {
  var rng = random.new(seed)
  job = random_job(edit rng)
  plan = job.plan()
  kept = job.ranges.map(range => if rng.chance(0.3) { Range { ..range, size: 0 } } else { range })
  for read_index, request in plan.reads {
    served = plan.ranges_served_by(read_index).filter(index => kept[index].size > 0)
    limit = job.profile.max_segments
    found = shortest_list(request, served, job.ranges, limit, job.scratch_limit, proof_only(kept))
    fewest = fewest_entries(request.offset, request.end(), kept, job.scratch_limit)
    if found is some(segments) {
      expect fewest == segments.size and segments.size <= limit
      expect is_list_for(segments, request.offset, request.end(), kept, job.scratch_limit)
    } else {
      expect fewest is not some(count) or count > limit
    }
  }
}
