import random
import readmerge { Plan, Profile, Range, Read, Transfer }
import ./fake_file { blank, blank_buffers, from_file, has_its_bytes }
import ./jobs { random_job }

const small_store = Profile { request_cost: 100, byte_cost: 1, max_read_size: 4, max_segments: 8 }

data Dropped {}

fn newly_finished(edit transfer: Transfer) -> List<Int> {
  var indexes = List<Int>()
  while transfer.next_finished() is some(index) { indexes.push(index) }
  indexes
}

fn has_bytes_for(request: Read, range: Range) -> Bool {
  max(request.offset, range.offset) < min(request.offset + request.size, range.offset + range.size)
}

test "in any order and despite failures, each range gets its bytes and is reported on time" (
  seed: u32,
) {
  var rng = random.new(seed)
  for _ in 0..10 {
    job = random_job(edit rng)
    plan = job.plan()
    var buffers = blank_buffers(job.buffer_sizes)
    var transfer = Transfer(plan, buffers)
    var pending = List.filled_by(plan.reads.size, index => index), reported = List<Int>()
    loop {
      reported.append(newly_finished(edit transfer))
      for index, range in job.ranges {
        has_arrived = not pending.any(read_index => has_bytes_for(plan.reads[read_index], range))
        expect reported.count(other => other == index) == Int(has_arrived)
        if has_arrived { expect has_its_bytes(range, buffers) }
      }

      if pending.is_empty() { break }
      chosen = rng.below(pending.size)
      transfer.receive(pending[chosen], edit buffers, (offset, edit into) => {
        into.fill(blank)
        if rng.chance(0.1) { fail Dropped {} }
        from_file(offset, edit into)
      }) catch Dropped(_) {
        continue
      }

      _ = pending.swap_remove(chosen)
    }

    expect buffers == job.fetched_separately()
  }
}

// No byte of the file has this value either.
const decoded: u8 = 254

test "a destination is never read or written once it's reported, even by a read that fails" (
  seed: u32,
) {
  var rng = random.new(seed)
  for _ in 0..10 {
    job = random_job(edit rng)
    plan = job.plan()
    var buffers = blank_buffers(job.buffer_sizes), expected = job.fetched_separately()
    var transfer = Transfer(plan, buffers)
    var pending = List.filled_by(plan.reads.size, index => index)
    loop {
      // The caller decodes each range in place. Another range only meets that if it's at that
      // place.
      for index in newly_finished(edit transfer) {
        Range { size, buffer, at, .. } = job.ranges[index]
        expect buffers[buffer][at..at + size] == expected[buffer][at..at + size]
        buffers[buffer][at..at + size].fill(decoded)
        expected[buffer][at..at + size].fill(decoded)
      }

      if pending.is_empty() { break }
      chosen = rng.below(pending.size)
      transfer.receive(pending[chosen], edit buffers, (offset, edit into) => {
        expect not into.has(decoded)
        into.fill(0)
        if rng.chance(0.1) { fail Dropped {} }
        from_file(offset, edit into)
      }) catch Dropped(_) {
        continue
      }

      _ = pending.swap_remove(chosen)
    }

    expect buffers == expected
  }
}

test "changing a finished range doesn't harm one that shares its bytes" {
  plan = Plan([Range { offset: 0, size: 4 }, Range { offset: 2, size: 6, buffer: 1 }], small_store)
  var buffers = blank_buffers([4, 6])
  var transfer = Transfer(plan, buffers)
  transfer.receive(0, edit buffers, from_file)
  expect newly_finished(edit transfer) == [0]

  buffers[0].fill(99)
  transfer.receive(1, edit buffers, from_file)
  expect buffers[0] == [99, 99, 99, 99] and buffers[1] == [2, 3, 4, 5, 6, 7]
}

test "a second answer to a read is refused, and changes nothing" {
  plan = Plan([Range { offset: 5, size: 2 }], small_store)
  var buffers = blank_buffers([2])
  var transfer = Transfer(plan, buffers)
  transfer.receive(0, edit buffers, from_file)
  buffers[0].fill(99)
  expect transfer.receive(0, edit buffers, from_file) fails :already_received(0)
  expect buffers[0] == [99, 99] and newly_finished(edit transfer) == [0]
}

test "a short answer finishes nothing, and can be tried again" {
  plan = Plan([Range { offset: 5, size: 3 }], small_store)
  var buffers = blank_buffers([3])
  var transfer = Transfer(plan, buffers)
  expect transfer.receive(
    0,
    edit buffers,
    (offset, edit into) => from_file(offset, edit into[..2]),
  ) fails :short_read(5, 3, 2)
  expect transfer.next_finished() is none

  transfer.receive(0, edit buffers, from_file)
  expect buffers[0] == [5, 6, 7] and newly_finished(edit transfer) == [0]
}

test "a buffer that's missing or too short is refused" {
  plan = Plan(
    [Range { offset: 0, size: 1 }, Range { offset: 9, size: 2, buffer: 1, at: 1 }],
    small_store,
  )
  expect Transfer(plan, blank_buffers([1])) fails :no_room(1)
  expect Transfer(plan, blank_buffers([1, 2])) fails :no_room(1)
  expect Transfer(plan, blank_buffers([1, 3])) succeeds
}

test "a buffer may be given away once its ranges are finished" {
  // Each read has bytes for a dozen buffers, and the last read comes first.
  ranges = List.filled_by(24, buffer => Range { offset: buffer / 12 * 50, size: 2, buffer })
  plan = Plan(ranges, small_store)
  var buffers = blank_buffers([2; 24])
  var transfer = Transfer(plan, buffers)
  transfer.receive(1, edit buffers, from_file)
  expect buffers.split_off(12).all(bytes => bytes == [50, 51])

  transfer.receive(0, edit buffers, from_file)
  expect buffers.all(bytes => bytes == [0, 1]) and newly_finished(edit transfer).size == 24
}

test "a read is refused if its buffer has become too short" {
  plan = Plan([Range { offset: 5, size: 3 }], small_store)
  var transfer = Transfer(plan, blank_buffers([3])), buffers = blank_buffers([2])
  expect transfer.receive(0, edit buffers, from_file) fails :no_room(0)
}

test "a read needs room for just its own ranges, and without it changes nothing" (seed: u32) {
  var rng = random.new(seed)
  for _ in 0..10 {
    job = random_job(edit rng)
    plan = job.plan()
    var transfer = Transfer(plan, blank_buffers(job.buffer_sizes))
    _ = newly_finished(edit transfer)
    if plan.reads.is_empty() { continue }

    read_index = rng.below(plan.reads.size)
    sizes = job.buffer_sizes.first_items(rng.below(4)).map(size => min(size, rng.below(100)))
    var buffers = blank_buffers(sizes)
    outside = plan.ranges_served_by(read_index).first_where(index => {
      Range { size, buffer, at, .. } = job.ranges[index]
      buffer >= sizes.size or at + size > sizes[buffer]
    })

    if outside is some(index) {
      expect transfer.receive(read_index, edit buffers, from_file) fails :no_room(index)
      expect buffers == blank_buffers(sizes) and transfer.next_finished() is none
      buffers = blank_buffers(job.buffer_sizes)
    }

    expect transfer.receive(read_index, edit buffers, from_file) succeeds
  }
}
