// Fetches a million ranges from the far end of a petabyte file, and checks every byte. They come in
// no order, many overlap, and a few are longer than a read.
import random
import readmerge { Plan, Profile, Range, SimulatedStore, Store }
import ../tests/fake_file { blank, contents, file_bytes, has_its_bytes }

const range_count = 1_000_000
const buffer_count = 100
const file_size = 1 << 50
const span = 100_000_000
const longest = 200_000

// Each limit stops over a hundred of the reads.
const profile = Profile {
  request_cost: 5000,
  byte_cost: 1,
  max_read_size: 60_000,
  max_segments: 1024,
}

fn main() {
  var rng = random.new(1), ranges = List<Range>(), buffers = List.filled(buffer_count, List<u8>())
  for index in 0..range_count {
    size = rng.below(if index % 50_000 == 0 { longest } else { 32 })
    buffer = rng.below(buffer_count)
    ranges.push(Range {
      offset: file_size - size - rng.below(span),
      size,
      buffer,
      at: buffers[buffer].size,
    })

    buffers[buffer].grow_by(size, blank)
  }

  plan = Plan(ranges, profile)
  var store = SimulatedStore(profile, file_size, contents), reports = List.filled(range_count, 0)
  store.fetch(plan, edit buffers, (index, bytes) => {
    if bytes != file_bytes(ranges[index]) { panic("range {index} is wrong") }
    reports[index] += 1
  })

  for range in ranges {
    if not has_its_bytes(range, buffers) { panic("{range} is wrong") }
  }

  if reports.any(count => count != 1) { panic("a range wasn't reported exactly once") }
  if store.charged() != plan.cost { panic("the store's charge isn't the planned cost") }
  Console.print("{range_count} ranges took {store.requests} reads")
}
