// Ranges that touch, both in the file and in a buffer, share an entry and keep their own reports.
import random
import readmerge { Plan, Profile, Range, Segment, SimulatedStore, Store, Transfer }
import ./cases { Row, ranges_of }
import ./fake_file { blank_buffers, contents, file_bytes }
import ./jobs { random_job }

fn profile_of(max_read_size: Int, max_segments: Int) -> Profile {
  Profile { request_cost: 100, byte_cost: 1, max_read_size, max_segments }
}

// Each read, as "start..end/segments", and what they cost.
fn with_entry_counts(plan: Plan) -> Text {
  reads = plan.reads.map(request => "{request.offset}..{request.end()}/{request.segment_count}")
  "{reads.join(" ")}, cost {plan.cost}"
}

// Returns the ranges in the order that they're reported, each of them with its own bytes.
fn fetch_all(plan: Plan, edit buffers: [List<u8>]) -> List<Int> {
  var store = SimulatedStore(plan.profile, 1000, contents), reported = List<Int>()
  store.fetch(plan, edit buffers, (index, bytes) => {
    expect bytes == file_bytes(plan.ranges[index])
    reported.push(index)
  })

  reported
}

const three_touching = ranges_of([(18, 4, 0, 8), (10, 4, 0, 0), (14, 4, 0, 4)])

test "touching ranges take one entry, in whatever order they're listed" {
  plan = Plan(three_touching, profile_of(4096, 2), scratch_limit: each(0, 64 << 20))
  expect with_entry_counts(plan) == "10..22/1, cost 112" and plan.separate_cost == 312
  expect plan.scatter_list(0) == [Segment { offset: 10, size: 12, target: :buffer(0, 0) }]

  var buffers = blank_buffers([12])
  expect fetch_all(plan, edit buffers) == [1, 2, 0]
}

test "a short read names the whole entry, and a lack of room names one range" {
  plan = Plan(three_touching, profile_of(4096, 2))
  var store = SimulatedStore(plan.profile, 21, contents), buffers = blank_buffers([12])
  var reports = 0
  expect store.fetch(plan, edit buffers, (_, _) => { reports += 1 }) fails :short_read(10, 12, 11)
  expect reports == 0

  var transfer = Transfer(plan, buffers)
  buffers[0].truncate(7)
  expect transfer.receive(0, edit buffers, (_, edit into) => into.size) fails :no_room(2)
}

fn with_two_entries(rows: [Row]) -> Text {
  with_entry_counts(Plan(ranges_of(rows), profile_of(4096, 2)))
}

// These only touch in the file, or only in a buffer.
test with_two_entries {
  [(10, 4, 0, 8), (14, 4, 0, 4), (18, 4, 0, 0)] => "10..18/2 18..22/1, cost 212"
  [(10, 4, 0, 0), (14, 4, 1, 4), (18, 4, 0, 8)] => "10..18/2 18..22/1, cost 212"
  [(10, 4, 0, 0), (15, 4, 0, 4)]                => "10..14/1 15..19/1, cost 208"
}

test "a read may end inside a range, and no range waits for its neighbors" {
  ranges = List.filled_by(5, index => Range { offset: 4 * index, size: 4, at: 4 * index })
  plan = Plan(ranges, profile_of(10, 1))
  expect with_entry_counts(plan) == "0..10/1 10..20/1, cost 220"

  var store = SimulatedStore(plan.profile, 20, contents), buffers = blank_buffers([20])
  var transfer = Transfer(plan, buffers), finished = List<Int>()
  transfer.receive(1, edit buffers, (offset, edit into) => store.fill(offset, edit into))
  while transfer.next_finished() is some(index) { finished.push(index) }
  expect finished == [3, 4]

  buffers[0][12..].fill(99)
  transfer.receive(0, edit buffers, (offset, edit into) => store.fill(offset, edit into))
  while transfer.next_finished() is some(index) { finished.push(index) }
  expect finished == [3, 4, 0, 1, 2]
  expect buffers[0] == file_bytes(Range { offset: 0, size: 12 }) + List.filled(8, u8(99))
}

test "an empty range and one that shares their bytes don't keep touching ranges apart" {
  ranges = ranges_of([(0, 4, 0, 0), (4, 0, 1, 0), (4, 4, 0, 4), (3, 2, 1, 0)])
  plan = Plan(ranges, profile_of(4096, 1))
  expect with_entry_counts(plan) == "0..8/1, cost 108"

  var buffers = blank_buffers([8, 2])
  expect fetch_all(plan, edit buffers) == [1, 0, 3, 2]
  expect buffers[1] == [3, 4]
}

test "no entry begins in a buffer just where the one before it ends" (seed: u32) {
  var rng = random.new(seed)
  for _ in 0..10 {
    plan = random_job(edit rng).plan()
    for read_index in 0..plan.reads.size {
      segments = plan.scatter_list(read_index)
      for k, next in segments[1..] {
        :buffer(index, at) = segments[k].target else continue
        expect next.target != :buffer(index, at + segments[k].size)
      }
    }
  }
}
