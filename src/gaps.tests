import random
import ./plan { Plan }
import ../tests/least_cost_search { Place }

fn profile_of(request_cost: Int, byte_cost: Int, max_read_size: Int, max_segments: Int) -> Profile {
  Profile { request_cost, byte_cost, max_read_size, max_segments }
}

// The reads that are chosen for chunks with these starts and ends.
fn chosen_reads(extents: [(Int, Int)], profile: Profile) -> Text {
  chunks = extents.map(((start, end)) => Range { offset: start, size: end - start, at: start })
  reads = Plan(chunks, profile).reads
  reads.map(request => "{request.offset}..{request.end()}").join(" ")
}

test "a gap is read through only if that's cheaper than another request" {
  store = profile_of(10, 2, Int.max_value(), Int.max_value())
  expect chosen_reads([(0, 1), (5, 6)], store) == "0..6"
  expect chosen_reads([(0, 1), (6, 7)], store) == "0..1 6..7"
}

test "a limit is met by skipping the widest gap, and not the last one" {
  store = each(profile_of(100, 1, 10, 99), profile_of(100, 1, 99, 4))
  expect chosen_reads([(0, 1), (8, 9), (10, 11)], store) == "0..1 8..11"
}

test "the narrowest gap is skipped if that saves a request" {
  expect chosen_reads([(0, 1), (5, 6), (7, 8), (12, 13)], profile_of(100, 1, 6, 99)) == "0..6 7..13"
}

test "a chunk is cut in two if that saves a request" {
  expect chosen_reads([(0, 6), (7, 13), (14, 20)], profile_of(100, 1, 10, 99)) == "0..10 10..20"
}

test "no other reads cost less" (seed: u32) {
  var rng = random.new(seed)
  for _ in 0..20 {
    store = profile_of(rng.below(60), rng.below(4), 1 + rng.below(30), 1 + rng.below(12))
    max_gap = rng.below(10)
    scratch_limit = rng.below(15)
    max_chunk = 1 + rng.below(if rng.chance(0.3) { 50 } else { 8 })

    // With one buffer and no spare bytes in it, all the ranges that meet in the file touch.
    buffer_count = 1 + rng.below(2)
    max_spare = rng.below(3)

    var ranges = List<Range>(), places = List<Place?>(), at = 0
    for _ in 0..rng.below(20) {
      places.grow_by(rng.below(max_gap + 1), none)
      size = 1 + rng.below(max_chunk)
      buffer = rng.below(buffer_count)
      ranges.push(Range { offset: places.size, size, buffer, at })
      for byte in 0..size { places.push(Place { buffer, at: at + byte }) }
      at += size + rng.below(max_spare + 1)
    }

    rng.shuffle(edit ranges)
    reads = Plan(ranges, store, scratch_limit).reads
    expect reads.sum(request => store.request_cost + store.byte_cost * request.size)
      == least_cost_search.least_cost(
        places, store.request_cost, store.byte_cost, store.max_read_size, store.max_segments,
        scratch_limit,
      )
  }
}
