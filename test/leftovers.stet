// Draws jobs in which 100,000 overlapping ranges are canceled, and some short ones are left.
// Whatever the limits are, and whatever fails, the work has to go by the ranges that are left.
import random { Rng }
import readmerge { Plan, Profile, Range, Schedule }
import ../tests/fake_file { blank_buffers, from_file, has_its_bytes }

const canceled_count = 100_000

// If the short ranges are in buffer 0, they hold up the others' reports. The very last range shares
// with none, so it's reported at once.
fn random_ranges(edit rng: Rng) -> List<Range> {
  slide = 1 + rng.below(3)
  buffer = rng.below(2)
  stride = 5 + rng.below(20)
  long = List.filled_by(canceled_count, index => {
    Range { offset: slide * index, size: 1_000_000, at: slide * index }
  })

  short = List.filled_by([1, 100, 40_000][rng.below(3)], index => {
    Range { offset: 400_000 + stride * index, size: 4, buffer, at: 400_000 + stride * index }
  })

  long + short + [Range { offset: 0, size: 1, buffer: 2 }]
}

fn check_job(edit rng: Rng) {
  profile = Profile {
    request_cost: [10, 2_000_000][rng.below(2)],
    byte_cost: 1,
    max_read_size: 4 << 20,
    max_segments: [1, 16, 1024][rng.below(3)],
  }

  plan = Plan(random_ranges(edit rng), profile, [0, 4096, 64 << 20][rng.below(3)])
  var buffers = blank_buffers([2_000_000; 3])
  var schedule = Schedule(plan, buffers, window: 1 + rng.below(3), attempts: 1)
  var in_flight = Deque<Size>(), reports = 0
  if rng.chance(0.3) and schedule.next_read() is some(read_index) {
    in_flight.push_back(read_index)
  }

  for index in 0..canceled_count { schedule.cancel(index) }
  schedule.cancel(plan.ranges.size - 1)

  // A read of one short range never fails, so none is lost.
  risk = [0.0, 1.0][rng.below(2)]
  while not schedule.is_over() {
    while schedule.next_read() is some(read_index) { in_flight.push_back(read_index) }
    read_index = in_flight.pop_front() else panic("no read is in flight")
    if schedule.request(read_index).size > 4 and rng.chance(risk) {
      schedule.fail_read(read_index)
    } else {
      schedule.receive(read_index, edit buffers, from_file)
    }
  }

  while schedule.next_report() is some(:finished(_) | :canceled(_)) { reports += 1 }
  if reports != plan.ranges.size { panic("only {reports} ranges were reported") }
  for range in plan.ranges[canceled_count..plan.ranges.size - 1] {
    if not has_its_bytes(range, buffers) { panic("{range} is wrong") }
  }
}

fn main() {
  var rng = random.new(1), slowest = 0s
  for job in 0..40 {
    start = Clock.monotonic()
    check_job(edit rng)
    slowest = max(slowest, Clock.monotonic() - start)
    if slowest > 20s { panic("job {job} stalled, for {slowest}") }
  }

  Console.print("the slowest job took {slowest.ms()} ms")
}
