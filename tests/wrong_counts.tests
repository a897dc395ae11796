// A store that says that it filled fewer bytes than a segment holds, or more, is never believed.
import random
import readmerge { Plan, Profile, Range, Read, Segment, Store, Transfer }
import ./fake_file { blank_buffers, contents, has_its_bytes }
import ./jobs { Job, random_job }

// Fills every segment, but gives `count` as its answer for the one at `wrong_at`.
type MiscountingStore { wrong_at: Size, count: Int, last_filled: Size? = none }

MiscountingStore is Store {
  fn begin_read(edit self, _request: Read) fails nothing {}

  fn fill(edit self, offset: Size, edit into: [u8]) -> Int fails nothing {
    contents(offset, edit into)
    @last_filled = offset
    if offset == @wrong_at { @count } else { into.size }
  }
}

// The fetch stops at that segment, and has reported just the ranges that earlier reads finished.
fn expect_fetch_stops(job: Job, plan: Plan, read_index: Size, segment: Segment, count: Int) {
  var store = MiscountingStore { wrong_at: segment.offset, count }
  var buffers = blank_buffers(job.buffer_sizes), reported = List<Int>()
  expect store.fetch(plan, edit buffers, (index, _) => reported.push(index)) fails :short_read(
    segment.offset, segment.size, count,
  )
  expect store.last_filled == segment.offset
  for index, range in job.ranges {
    is_finished = range.size == 0 or range.end() <= plan.reads[read_index].offset
    expect reported.count(other => other == index) == Int(is_finished)
    if is_finished { expect has_its_bytes(range, buffers) }
  }
}

// The read comes last, so every range that wants its bytes is waiting for it alone.
fn expect_receive_refused(job: Job, plan: Plan, read_index: Size, segment: Segment, count: Int) {
  var store = MiscountingStore { wrong_at: segment.offset, count }
  var buffers = blank_buffers(job.buffer_sizes)
  var transfer = Transfer(plan, buffers), reported = List<Int>()
  for other in 0..plan.reads.size {
    if other == read_index { continue }
    transfer.receive(other, edit buffers, (offset, edit into) => store.fill(offset, edit into))
  }

  while transfer.next_finished() is some(index) { reported.push(index) }
  expect transfer.receive(
    read_index,
    edit buffers,
    (offset, edit into) => store.fill(offset, edit into),
  ) fails :short_read(segment.offset, segment.size, count)
  expect transfer.next_finished() is none

  store.count = segment.size
  transfer.receive(read_index, edit buffers, (offset, edit into) => store.fill(offset, edit into))
  while transfer.next_finished() is some(index) { reported.push(index) }
  expect buffers == job.fetched_separately()
  expect reported.sorted() == List.filled_by(job.ranges.size, index => index)
}

fn expect_wrong_counts_refused(job: Job, plan: Plan, read_index: Size, segment: Segment) {
  for count in [-1, 0, segment.size - 1, segment.size + 1] {
    expect_fetch_stops(job, plan, read_index, segment, count)
    expect_receive_refused(job, plan, read_index, segment, count)
  }
}

test "a wrong count is refused for each segment of each kind of read" {
  // Every read has a gap. The jobs have whole ranges, shared bytes, and a range that's cut.
  extents: List<(Int, Int)> =
    each([(0, 2), (4, 2)], [(0, 3), (1, 3), (6, 2)], [(0, 2), (4, 8), (14, 2)])
  job = Job {
    ranges: extents.map(((offset, size)) => Range { offset, size, at: 10 * offset }),
    profile: Profile { request_cost: 100, byte_cost: 1, max_read_size: 8, max_segments: 8 },
    scratch_limit: 8,
    buffer_sizes: [150],
  }

  plan = job.plan()
  for read_index in 0..plan.reads.size {
    expect plan.scatter_list(read_index).any(segment => segment.target is :scratch)
    for segment in plan.scatter_list(read_index) {
      expect_wrong_counts_refused(job, plan, read_index, segment)
    }
  }
}

test "a wrong count is refused anywhere in a random job" (seed: u32) {
  var rng = random.new(seed)
  job = random_job(edit rng)
  plan = job.plan()
  if plan.reads.is_empty() { return }
  read_index = rng.below(plan.reads.size)
  for segment in plan.scatter_list(read_index) {
    expect_wrong_counts_refused(job, plan, read_index, segment)
  }
}
