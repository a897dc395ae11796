import random
import ../tests/jobs { random_job }

test "a plan writes each wanted place once, however many ranges share it" (seed: u32) {
  var rng = random.new(seed)
  for _ in 0..10 {
    job = random_job(edit rng)
    var writes = job.buffer_sizes.map(size => List.filled(size, 0))
    var expected = copy writes
    for range in job.ranges {
      expected[range.buffer][range.at..range.at + range.size].fill(1)
    }

    plan = job.plan()
    for section in plan.sections {
      for segment in section.layout.segments {
        :buffer(index, at) = segment.target else continue
        for place in at..at + segment.size { writes[index][place] += 1 }
      }

      for bytes in section.copies {
        for place in bytes.to..bytes.to + bytes.size { writes[bytes.target][place] += 1 }
      }
    }

    expect writes == expected
  }
}
