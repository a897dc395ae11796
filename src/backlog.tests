import random
import ../tests/jobs { random_job }

const choices = [Int.min_value(), -1, 0, 1, 2, Int.max_value()]

test "it chooses the same read as a look at every one" (seed: u32) {
  var rng = random.new(seed)
  plan = random_job(edit rng).plan()
  all = Catalog(plan)
  var backlog = Backlog(all), priorities = List.filled(plan.ranges.size, 0)
  var waiting = Map<Size, Int>()  // This has each waiting read's failures.
  expect backlog.first(all) is none
  if all.reads.is_empty() { return }

  for _ in 0..200 {
    read_index = rng.below(all.reads.size)
    if rng.chance(0.5) {
      index = rng.below(plan.ranges.size)
      priorities[index] = choices[rng.below(choices.size)]
      backlog.set_priority(index, priorities[index])
    } else if waiting.swap_remove(read_index) is none {
      // A read and its first part would tie, but a part only waits once its read has been cut.
      offset = all.reads[read_index].offset
      if waiting.any((other, _) => all.reads[other].offset == offset) { continue }
      waiting[read_index] = rng.below(3)
      backlog.add(read_index, waiting[read_index], all)
    } else {
      backlog.remove(read_index, all)
    }

    start = rng.below(200)
    end = start + 1 + rng.below(50)
    within = waiting.keys()
      .filter(other => all.reads[other].offset < end and start < all.reads[other].end())
    expect backlog.waiting_within(start, end, all) == within.sorted()
    expect backlog.first(all) == waiting.keys().min_by(candidate => {
      served = all.ranges_served_by(candidate).map(index => -i128(priorities[index]))
      (served.sorted()[0], waiting[candidate], all.reads[candidate].offset)
    })
  }
}
