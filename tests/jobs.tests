// Random jobs for the tests, in a file so small that ranges often overlap, repeat, touch and meet
// limits.
import random { Rng }
import readmerge { Plan, Profile, Range }
import ./fake_file { blank_buffers, file_bytes }

pub data Job { ranges: List<Range>, profile: Profile, scratch_limit: Int, buffer_sizes: List<Int> }

pub fn Job.plan(self) -> Plan { Plan(@ranges, @profile, @scratch_limit) }

pub fn random_job(edit rng: Rng) -> Job {
  profile = Profile {
    request_cost: rng.below(60),
    byte_cost: rng.below(4),
    max_read_size: 1 + rng.below(40),
    max_segments: 1 + rng.below(8),
  }

  span = 1 + rng.below(150)
  longest = 1 + rng.below(if rng.chance(0.3) { 60 } else { 8 })
  var ranges = List<Range>(), buffer_sizes = List.filled(1 + rng.below(3), 0)
  for _ in 0..rng.below(20) {
    buffer = rng.below(buffer_sizes.size)
    at = buffer_sizes[buffer] + rng.below(3)
    var range = Range { offset: rng.below(span), size: rng.below(longest + 1), buffer, at }
    if rng.chance(0.3) and rng.choice(ranges) is some(earlier) {
      skipped = rng.below(earlier.size + 1)
      range = match rng.below(3) {
        0 => earlier
        1 => Range { ..earlier, buffer, at }
        else => tail_of(earlier, skipped)
      }
    }

    ranges.push(range)
    buffer_sizes[range.buffer] = max(buffer_sizes[range.buffer], range.at + range.size)
  }

  if rng.chance(0.5) {
    for _ in 0..rng.below(ranges.size + 1) { cut_a_range(edit ranges, edit rng) }
  }

  if rng.chance(0.5) { rng.shuffle(edit ranges) }
  scratch_limit = if rng.chance(0.3) { rng.below(12) } else { Int.max_value() }
  Job { ranges, profile, scratch_limit, buffer_sizes }
}

// Makes two ranges of one. They mostly touch, and sometimes overlap or have a gap between them.
fn cut_a_range(edit ranges: List<Range>, edit rng: Rng) {
  index = rng.below(ranges.size)
  whole = ranges[index]
  size = rng.below(whole.size + 1)
  ranges[index].size = size
  ranges.push(tail_of(whole, if rng.chance(0.8) { size } else { rng.below(whole.size + 1) }))
}

fn tail_of(range: Range, skipped: Size) -> Range {
  Range {
    ..range,
    offset: range.offset + skipped,
    size: range.size - skipped,
    at: range.at + skipped,
  }
}

// The plain version: what the buffers hold after each range is fetched by itself.
pub fn Job.fetched_separately(self) -> List<List<u8>> {
  var buffers = blank_buffers(@buffer_sizes)
  for range in @ranges {
    buffers[range.buffer][range.at..range.at + range.size].copy_from(file_bytes(range))
  }

  buffers
}
