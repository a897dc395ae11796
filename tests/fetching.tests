import io
import random
import readmerge { OverLimit, Plan, Profile, Range, Read, SimulatedStore, Store }
import system { FakeDisk }
import ./cases { plan_of, usual }
import ./fake_file { blank_buffers, contents, file_bytes }
import ./jobs { random_job }

const roomy = Profile { request_cost: 10, byte_cost: 1, max_read_size: 100, max_segments: 8 }

// The last two share a read of 7 bytes in 3 segments.
const three_ranges = [
  Range { offset: 24, size: 2 },
  Range { offset: 5, size: 2, at: 2 },
  Range { offset: 0, size: 2, at: 4 },
]

test "a fetch gives what separate fetches would, at the planned cost" (seed: u32) {
  var rng = random.new(seed)
  for _ in 0..20 {
    job = random_job(edit rng)
    plan = job.plan()
    var store = SimulatedStore(job.profile, 1000, contents)
    var buffers = blank_buffers(job.buffer_sizes), reported = List<Int>()
    store.fetch(plan, edit buffers, (index, bytes) => {
      expect bytes == file_bytes(job.ranges[index])
      reported.push(index)
    })

    expect buffers == job.fetched_separately()
    expect reported.sorted() == List.filled_by(job.ranges.size, index => index)
    expect store.charged() == plan.cost and store.requests == plan.reads.size
  }
}

test "nothing is read or reported if a destination is outside the buffers" (seed: u32) {
  var rng = random.new(seed)
  job = random_job(edit rng)
  sizes = job.buffer_sizes.first_items(rng.below(5)).map(size => max(size - rng.below(2), 0))
  outside = job.ranges.find_where(
    range => range.buffer >= sizes.size or range.at + range.size > sizes[range.buffer]
  ) else return

  var store = SimulatedStore(job.profile, 1000, contents)
  var buffers = blank_buffers(sizes)
  var reports = 0
  plan = job.plan()
  expect store.fetch(plan, edit buffers, (_, _) => { reports += 1 }) fails :no_room(outside)
  expect store.requests == 0 and reports == 0
}

test "an empty range may be past the end of the file, but not of its buffer" {
  var store = SimulatedStore(usual, 12, contents), buffers = blank_buffers([12])
  var reported = List<Int>()
  outside = plan_of([(0, 12, 0, 0), (5000, 0, 0, 13)])
  expect store.fetch(outside, edit buffers, (index, _) => reported.push(index)) fails :no_room(1)
  expect store.requests == 0 and reported.is_empty()

  inside = plan_of([(0, 12, 0, 0), (5000, 0, 0, 12)])
  store.fetch(inside, edit buffers, (index, _) => reported.push(index))
  expect store.requests == 1 and reported == [1, 0]
}

// Keeps what each segment's memory held before it was filled.
type PeekingStore { found: List<List<u8>> = [] }

PeekingStore is Store {
  fn begin_read(edit self, _request: Read) fails nothing {}

  fn fill(edit self, _offset: Size, edit into: [u8]) -> Int fails nothing {
    @found.push(into)
    into.size
  }
}

test "the store writes wanted bytes straight into the caller's buffers" (seed: u32) {
  var rng = random.new(seed)
  job = random_job(edit rng)
  plan = job.plan()
  marked = job.buffer_sizes.map(size => List.filled_by(size, _ => u8(rng.below(256))))
  var store = PeekingStore {}, buffers = copy marked
  store.fetch(plan, edit buffers, (_, _) => {})
  for read_index, request in plan.reads {
    for entry, segment in plan.scatter_list(read_index) {
      :buffer(index, at) = segment.target else continue
      expect store.found[request.first_segment + entry] == marked[index][at..at + segment.size]
    }
  }
}

data Enough { index: Int }

test "a range is reported before the next read, and a failure there stops the fetch" {
  var store = SimulatedStore(roomy, 26, contents), buffers = blank_buffers([6])
  expect store.fetch(Plan(three_ranges, roomy), edit buffers, (index, _) => fail Enough {
    index,
  }) fails Enough { index: 2 }

  expect store.requests == 1
}

test "a range past the end of the file fails, and isn't reported" {
  (file_size, received) = each((25, 1), (20, 0))
  var store = SimulatedStore(roomy, file_size, contents)
  var buffers = blank_buffers([6]), reported = List<Int>()
  expect store.fetch(
    Plan(three_ranges, roomy),
    edit buffers,
    (index, _) => reported.push(index),
  ) fails :short_read(24, 2, received)
  expect reported == [2, 1]
}

test "the simulated store refuses a plan that was made for higher limits" {
  strict = each(Profile { ..roomy, max_read_size: 6 }, Profile { ..roomy, max_segments: 2 })
  var store = SimulatedStore(strict, 26, contents), buffers = blank_buffers([6])
  expect store.fetch(Plan(three_ranges, roomy), edit buffers, (_, _) => {}) fails OverLimit { .. }
  expect store.charged() == 0
}

// This is the store that README.md shows.
type FileStore { file: io.File }

FileStore is Store {
  fn begin_read(edit self, _request: Read) fails io.Error {}

  fn fill(edit self, offset: Size, edit into: [u8]) -> Int fails io.Error {
    @file.read_at(offset, edit into)
  }
}

test "a caller can supply a store" with Fs, Disk, FileInfo, FileControl = FakeDisk.new() {
  io.save("letters", "abcdefghijklmnopqrstuvwxyz")
  var store = FileStore { file: io.open("letters") }, buffers = blank_buffers([6])
  store.fetch(Plan(three_ranges, roomy), edit buffers, (_, _) => {})
  expect buffers[0].utf8() == "yzfgab"
}
