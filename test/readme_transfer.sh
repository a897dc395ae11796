#!/bin/sh
# Callers copy the Transfer loop in README.md, so this runs it just as it's written there. It has to
# report each range once, as soon as no read that it needs is left to send.
set -e
mkdir -p tmp
cat > tmp/readme_loop.stet <<END
import random
import readmerge { Plan, Profile, Range, Read, Store, Transfer }

const profile = Profile { request_cost: 3, byte_cost: 1, max_read_size: 4, max_segments: 4 }

data PrintingStore {}

PrintingStore is Store {
  fn begin_read(edit self, request: Read) fails nothing { Console.print("read {request.offset}") }
  fn fill(edit self, _offset: Size, edit into: [u8]) -> Int fails nothing { into.size }
}

fn run_example(plan: Plan) {
  var store = PrintingStore {}, buffers = plan.ranges.map(range => List.filled(range.size, u8(0)))
$(sed -n '/^var transfer = /,/^}/s/^/  /p' README.md)
}

// The example sends the last read first, so a range is finished by the one with its first byte.
fn print_expected(plan: Plan) {
  for index, range in plan.ranges {
    if range.size == 0 { Console.print("range {index} is ready") }
  }

  for request in reverse plan.reads {
    Console.print("read {request.offset}")
    for index, range in plan.ranges {
      is_finished = range.size > 0 and request.offset <= range.offset < request.end()
      if is_finished { Console.print("range {index} is ready") }
    }
  }
}

fn main() {
  var rng = random.new(1), jobs: List<List<Range>> = [[Range { offset: 7, size: 0 }]]
  for _ in 0..200 {
    jobs.push(List.filled_by(
      rng.below(5),
      buffer => Range { offset: 3 * buffer, size: rng.below(6), buffer },
    ))
  }

  for ranges in jobs {
    Console.print("{ranges}")
    plan = Plan(ranges, profile)
    if Env.args().is_empty() { run_example(plan) } else { print_expected(plan) }
  }
}
END
stet build tmp/readme_loop.stet --dev -o tmp/readme_loop
tmp/readme_loop > tmp/readme_loop.actual
tmp/readme_loop expected > tmp/readme_loop.expected
diff tmp/readme_loop.expected tmp/readme_loop.actual
