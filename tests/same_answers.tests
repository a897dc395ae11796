// Compares all that a caller can see of a plan, and of fetching it, with the plain version.
import random { Rng }
import readmerge { Plan, Profile, Range, Read, Store }
import ../bench/survey_jobs
import ./jobs { Job, random_job }
import ./plain_planner

fn expect_same_plan(ranges: [Range], profile: Profile, scratch_limit: Int) {
  expected = plain_planner.plan(ranges, profile, scratch_limit) catch failure {
    _ = Plan(ranges, profile, scratch_limit) catch other {
      expect other == failure
      return
    }

    panic("the ranges weren't refused")
  }

  expect plain_planner.visible_parts(Plan(ranges, profile, scratch_limit)) == expected
}

// Keeps each read, and the offset and size of each of its fills.
type RecordingStore { reads: List<Read> = [], fills: List<List<(Size, Size)>> = [] }

RecordingStore is Store {
  fn begin_read(edit self, request: Read) fails nothing {
    @reads.push(request)
    @fills.push([])
  }

  fn fill(edit self, offset: Size, edit into: [u8]) -> Int fails nothing {
    @fills[@fills.size - 1].push((offset, into.size))
    into.size
  }
}

fn expect_same_plan_and_fetch(ranges: [Range], profile: Profile, scratch_limit: Int) {
  expected = plain_planner.plan(ranges, profile, scratch_limit)
  plan = Plan(ranges, profile, scratch_limit)
  expect plain_planner.visible_parts(plan) == expected

  var store = RecordingStore {}, buffers = List<List<u8>>(), reports = List<Size>()
  survey_jobs.make_room(ranges, edit buffers)
  store.fetch(plan, edit buffers, (index, _) => reports.push(index))
  expect store.reads == expected.reads and reports == expected.reports(ranges)
  for index, segments in expected.scatter_lists {
    expect store.fills[index] == segments.map(segment => (segment.offset, segment.size))
  }
}

test "small random jobs" (seed: u32) {
  var rng = random.new(seed)
  for _ in 0..10 {
    Job { ranges, profile, scratch_limit, .. } = random_job(edit rng)
    expect_same_plan_and_fetch(ranges, profile, scratch_limit)
  }
}

test "an interpreter's jobs" {
  set_time_limit(120s)
  var rng = random.new(1)
  ranges = match each(0..4) {
    0 => survey_jobs.line(edit rng, 2000)
    1 => survey_jobs.wide_line(edit rng, 600)
    2 => survey_jobs.horizon(edit rng, 70, :in_file_order)
    else => survey_jobs.horizon(edit rng, 70, :across_file)
  }

  profile = each(survey_jobs.file_server, survey_jobs.local_disk)
  expect_same_plan_and_fetch(ranges, profile, Int.max_value())
}

// A number up to 2^max_bits, with every magnitude as likely as any other.
fn any_magnitude(edit rng: Rng, max_bits: Int) -> Int {
  rng.below((1 << rng.below(max_bits + 1)) + 1)
}

test "huge numbers, and destinations that may clash" (seed: u32) {
  var rng = random.new(seed)
  for _ in 0..10 {
    size_bits = rng.below(56)
    buffer_bits = if rng.chance(0.5) { 2 } else { 56 }
    var ranges = List.filled_by(rng.below(40), _ => Range {
      offset: any_magnitude(edit rng, 55),
      size: any_magnitude(edit rng, size_bits),
      buffer: any_magnitude(edit rng, buffer_bits),
      at: rng.below(1 << min(size_bits + 6, 55)),
    })

    if rng.chance(0.5) { ranges.sort_by(range => range.at) }
    profile = Profile {
      request_cost: any_magnitude(edit rng, 56),
      byte_cost: any_magnitude(edit rng, min(66 - size_bits, 56)),
      // No range takes more than a few reads, or the plan wouldn't fit in memory.
      max_read_size: 1 + (1 << size_bits) / 8 + any_magnitude(edit rng, 62),
      max_segments: 1 + any_magnitude(edit rng, if rng.chance(0.5) { 4 } else { 62 }),
    }

    expect_same_plan(ranges, profile, Int.max_value())
    expect_same_plan(ranges, profile, any_magnitude(edit rng, 62))
  }
}
