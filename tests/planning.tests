import random
import readmerge { Plan, Profile, Range, Segment }
import ./jobs { Job, random_job }
import ./least_cost_search { Place }

const roomy = Profile { request_cost: 100, byte_cost: 1, max_read_size: 1000, max_segments: 16 }

test "near ranges share a read, and a far one gets its own" {
  plan = Plan(
    [
      Range { offset: 900, size: 5 },
      Range { offset: 30, size: 5, at: 5 },
      Range { offset: 0, size: 10, buffer: 1 },
    ],
    roomy,
  )
  expect plan.reads.map(request => (request.offset, request.size)) == [(0, 35), (900, 5)]
  expect plan.cost == 240 and plan.separate_cost == 320 and plan.scratch_size == 20
  expect plan.ranges_served_by(0) == [2, 1] and plan.ranges_served_by(1) == [0]
  expect plan.scatter_list(0) == [
    Segment { offset: 0, size: 10, target: :buffer(1, 0) },
    Segment { offset: 10, size: 20, target: :scratch },
    Segment { offset: 30, size: 5, target: :buffer(0, 5) },
  ]
}

test "nothing is read if no bytes are wanted" {
  plan = Plan(List.filled(each(0, 2), Range { offset: 7, size: 0 }), roomy)
  expect plan.reads.is_empty() and plan.cost == 0 and plan.scratch_size == 0
}

test "different bytes can't be sent to one place" {
  expect Plan(
    [Range { offset: 0, size: 4 }, Range { offset: 50, size: 4, at: 3 }],
    roomy,
  ) fails :destinations_clash(0, 1)
}

test "the largest offsets, costs and limits don't overflow" {
  largest = Size.largest()
  store = Profile {
    request_cost: largest,
    byte_cost: each(0, largest),
    max_read_size: Int.max_value(),
    max_segments: Int.max_value(),
  }

  plan = Plan(
    [
      Range { offset: 0, size: 1 },
      Range { offset: largest - 1, size: 1, buffer: largest, at: largest - 1 },
    ],
    store,
    scratch_limit: Int.max_value(),
  )
  expect plan.cost == if store.byte_cost == 0 { largest } else { 4 * largest }
}

test "a cost that can't be counted is refused" {
  expect Plan([Range { offset: 0, size: 128 }], Profile {
    ..roomy,
    byte_cost: 1 << 56,
  }) fails :cost_overflow
}

test "a plan never costs more than fetching each range separately" (seed: u32) {
  var rng = random.new(seed)
  for _ in 0..20 {
    Job { ranges, profile, scratch_limit, .. } = random_job(edit rng)
    var separately = 0
    for range in ranges {
      for byte in 0..range.size {
        separately += profile.byte_cost
        if byte % profile.max_read_size == 0 { separately += profile.request_cost }
      }
    }

    plan = Plan(ranges, profile, scratch_limit)
    expect plan.cost
      == plan.reads.sum(request => profile.request_cost + profile.byte_cost * request.size)
    expect plan.cost <= separately and plan.separate_cost == separately
  }
}

// Where each byte of the file lands, if the last range that wants it decides.
fn places_of(ranges: [Range]) -> List<Place?> {
  var places = List<Place?>()
  for range in ranges {
    places.grow_to(max(places.size, range.end()), none)
    for byte in 0..range.size {
      places[range.offset + byte] = Place { buffer: range.buffer, at: range.at + byte }
    }
  }

  places
}

fn least_cost(places: [Place?], profile: Profile, scratch_limit: Int) -> Int {
  Profile { request_cost, byte_cost, max_read_size, max_segments } = profile
  least_cost_search.least_cost(
    places, request_cost, byte_cost, max_read_size, max_segments, scratch_limit,
  )
}

test "overlapping ranges get the cheapest plan if scatter lists may be long" (seed: u32) {
  var rng = random.new(seed)
  Job { ranges, profile, scratch_limit, .. } = random_job(edit rng)
  long_lists = Profile { ..profile, max_segments: 1000 }
  expect Plan(ranges, long_lists, scratch_limit).cost
    == least_cost(places_of(ranges), long_lists, scratch_limit)
}

// The least that a plan can cost if it reads none of the bytes at these offsets.
fn least_without(skipped: [Int], places: [Place?], job: Job) -> Int {
  var total = 0, start = 0
  for end in skipped.sorted() + [places.size] {
    total += least_cost(places[start..end], job.profile, job.scratch_limit)
    start = end
  }

  total
}

test "if bytes are free, a gap is only read if skipping it too would cost more" (seed: u32) {
  var rng = random.new(seed)
  for _ in 0..10 {
    var job = random_job(edit rng)
    job.profile.byte_cost = 0

    // The cheapest plan is promised in either case.
    if rng.chance(0.5) {
      job.profile.max_segments = 1000
    } else {
      var apart = List<Range>()
      for range in job.ranges {
        if apart.all(other => other.end() <= range.offset or range.end() <= other.offset) {
          apart.push(range)
        }
      }

      job.ranges = apart
    }

    plan = job.plan()
    places = places_of(job.ranges)
    var skipped = List<Int>(), crossed = List<Int>()
    for offset in 1..places.size {
      if places[offset] is not none or places[offset - 1] is none { continue }
      is_read = plan.reads.any(request => request.offset <= offset < request.end())
      if is_read { crossed.push(offset) } else { skipped.push(offset) }
    }

    expect plan.cost == least_cost(places, job.profile, job.scratch_limit)
    for gap in crossed {
      expect least_without(skipped + [gap], places, job) > plan.cost
    }
  }
}

test "a scatter list holds exactly its read's bytes, and only gaps go to scratch" (seed: u32) {
  var rng = random.new(seed)
  Job { ranges, profile, scratch_limit, .. } = random_job(edit rng)
  plan = Plan(ranges, profile, scratch_limit)
  var offset = 0
  for index, request in plan.reads {
    expect request.offset >= offset
    offset = request.offset
    for segment in plan.scatter_list(index) {
      expect segment.offset == offset and segment.size > 0
      for _ in 0..segment.size {
        expect ranges.any(range => range.offset <= offset < range.end())
          == (segment.target is not :scratch)
        offset += 1
      }
    }

    expect offset == request.offset + request.size
  }
}
