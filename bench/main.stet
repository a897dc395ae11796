// Times planning and fetching on jobs that are unlike those of survey.stet.
import random
import readmerge { Plan, Profile, Range, Store }
import ./idle { IdleStore }

const profile = Profile {
  request_cost: 2_000_000,
  byte_cost: 1,
  max_read_size: 1 << 20,
  max_segments: 1024,
}

const rounds = 5

// Ranges at even steps through the file, which fill one buffer.
fn strided(count: Size, size: Size, stride: Size) -> List<Range> {
  List.filled_by(count, index => Range { offset: index * stride, size, at: index * size })
}

fn shuffled(take ranges: List<Range>) -> List<Range> {
  var rng = random.new(1)
  rng.shuffle(edit ranges)
  ranges
}

fn best_time<E>(work: fn() fails E) -> Duration fails E {
  var best = 24h
  for _ in 0..rounds {
    start = Clock.monotonic()
    work()
    best = min(best, Clock.monotonic() - start)
  }

  best
}

fn time_planning(title: Str, ranges: [Range]) {
  var reads = 0
  time = best_time(() => { reads = Plan(ranges, profile).reads.size })
  Console.print("{ranges.size} {title}: {reads} reads, planned in {time.micros()} us")
}

fn time_both(title: Str, ranges: [Range]) {
  time_planning(title, ranges)
  plan = Plan(ranges, profile)
  var store = IdleStore {}
  var buffers = [List.filled(ranges.sum(range => range.size), u8(0))]
  var finished = 0
  time = best_time(() => store.fetch(plan, edit buffers, (_, _) => { finished += 1 }))
  Console.print("  {finished / rounds} finished in {time.micros()} us")
}

fn time_tiny_jobs() {
  jobs = List.filled_by(100_000, job => shuffled(strided(3, 200, 100 + job % 1000)))
  var store = IdleStore {}, buffers = [List.filled(600, u8(0))], finished = 0
  time = best_time(() => {
    for ranges in jobs {
      store.fetch(Plan(ranges, profile), edit buffers, (_, _) => { finished += 1 })
    }
  })

  Console.print("{finished / rounds} in jobs of 3: planned and finished in {time.micros()} us")
}

fn main() {
  time_tiny_jobs()
  for count in [10_000, 1_000_000] {
    time_both("in order", strided(count, 200, 6240))
    time_both("shuffled", shuffled(strided(count, 200, 6240)))
    time_both("overlapping", strided(count, 200, 50))
    time_both("touching", strided(count, 200, 200))
  }

  // This is the planner's hardest case, since every range can be cut in many places.
  for count in [10_000, 30_000] {
    time_planning("nearly a read long", strided(count, (1 << 20) - 2, (1 << 20) - 1))
  }
}
