// Fetches a million ranges from the far end of a petabyte file, and checks every byte. They come in
// no order, many overlap, and a few are longer than a read.
import random
import readmerge { Plan, Profile, Range, SimulatedStore, Store }

const range_count = 1_000_000
const buffer_count = 100
const file_size = 1 << 50
const span = 100_000_000
const longest = 200_000

// Each limit stops over a hundred of the reads.
const profile = Profile {
  request_cost: 5000,
  byte_cost: 1,
  max_read_size: 60_000,
  max_segments: 1024,
}

fn file_byte(offset: Int) -> u8 { u8((u64(offset) *% 0x9e37_79b9_7f4a_7c15) >> 56) }

fn contents(offset: Size, edit into: [u8]) {
  for at in 0..into.size { into[at] = file_byte(offset + at) }
}

fn check_bytes(range: Range, bytes: [u8]) {
  for at in 0..range.size {
    if bytes[at] != file_byte(range.offset + at) { panic("byte {at} of {range} is wrong") }
  }
}

fn main() {
  var rng = random.new(1), ranges = List<Range>(), buffers = List.filled(buffer_count, List<u8>())
  for index in 0..range_count {
    size = rng.below(if index % 50_000 == 0 { longest } else { 32 })
    buffer = rng.below(buffer_count)
    ranges.push(Range {
      offset: file_size - size - rng.below(span),
      size,
      buffer,
      at: buffers[buffer].size,
    })

    buffers[buffer].grow_by(size, 0)
  }

  plan = Plan(ranges, profile)
  var store = SimulatedStore(profile, file_size, contents), reports = List.filled(range_count, 0)
  store.fetch(plan, edit buffers, (index, bytes) => {
    check_bytes(ranges[index], bytes)
    reports[index] += 1
  })

  for range in ranges { check_bytes(range, buffers[range.buffer][range.at..]) }
  if reports.any(count => count != 1) { panic("a range wasn't reported exactly once") }
  if store.charged() != plan.cost { panic("the store's charge isn't the planned cost") }
  Console.print("{range_count} ranges took {store.requests} reads")
}
