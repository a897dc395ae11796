// Carries out a plan: scatters each read as it arrives, and tracks which ranges are finished.
part proofs/transfer

import ./contents { File, have_arrived, is_fetched, only_changed_for, only_destinations_changed }
import ./layout { Read }
import ./plan { Plan }
import ./ranges { Range, all_fit }
import ./scatter { all_were_filled, is_entry, scatter_read, store_has }

pub type TransferError =
  | no_room(range_index: Size)
  | short_read(offset: Size, wanted: Size, received: Int)
  | already_received(read_index: Size)

TransferError is Shown {
  fn text(self) -> LogLine {
    match self {
      :no_room(index) => "the destination of range {index} isn't inside the buffers"
      :short_read(offset, wanted, received) =>
        "received {received} of {wanted} bytes at offset {offset}"
      :already_received(index) => "read {index} has already been received"
    }
  }
}

// Fails unless every destination is inside `buffers`.
pub fn check_room(plan: Plan, buffers: [List<u8>]) fails TransferError {
  claim succeeds == all_fit(plan.ranges, buffers)

  if plan.summary.surely_fits(buffers) { return }
  for index, range in plan.ranges {
    if is_outside(range, buffers) { fail :no_room(index) }
  }
}

// The same, for just the ranges that want bytes from one read.
pub fn check_room_for(served: [Size], ranges: [Range], buffers: [List<u8>]) fails TransferError {
  claim succeeds == every index in served { index < ranges.size and ranges[index].fits(buffers) }

  for index in served {
    if is_outside(ranges[index], buffers) { fail :no_room(index) }
  }
}

fn is_outside(range: Range, buffers: [List<u8>]) -> Bool {
  range.buffer >= buffers.size or range.at + range.size > buffers[range.buffer].size
}

// The progress of one run of a plan, whose reads may arrive in any order.
pub type Transfer {
  plan: read Plan,
  scratch: List<u8>,
  is_received: List<Bool>,
  reads_awaited: List<Size>,
  unreported: Deque<Size>,  // These ranges are finished, and the caller hasn't been told.
  // These are all that `next_finished` has returned.
  reported: ProofOnly<List<Size>> = proof_only([]),
} where is_received.size == plan.reads.size and reads_awaited.size == plan.ranges.size
  claim @scratch.size == @plan.scratch_size
  claim every index, range in @plan.ranges {
    @reads_awaited[index] == awaited(range, @plan.reads, @is_received)
  }
  claim every index in @unreported.items() { index < @plan.ranges.size }
  claim every index, count in @reads_awaited {
    times(index, @reported) + times(index, @unreported.items()) == Int(count == 0)
  }

// Every read that has bytes for the range has been received.
pub spec fn is_finished(range: Range, reads: [Read], is_received: [Bool]) -> Bool {
  every j, request in reads {
    is_received.get(j) == true or not range.overlaps(request.offset, request.end())
  }
}

// Every range that wants bytes from the read has its destination inside the buffers.
pub spec fn has_room_for(request: Read, ranges: [Range], buffers: [List<u8>]) -> Bool {
  every range in ranges {
    not range.overlaps(request.offset, request.end()) or range.fits(buffers)
  }
}

// The bytes of every read that has been received are in all of their places.
spec fn Transfer.has_delivered(self, buffers: [List<u8>], file: File) -> Bool {
  every j, request in @plan.reads {
    not @is_received[j] or have_arrived(request.offset, request.end(), buffers, @plan.ranges, file)
  }
}

// Fails unless every destination is inside `buffers`, which each `receive` must then be given.
pub fn Transfer.new(plan: Plan, buffers: [List<u8>]) -> Transfer fails TransferError {
  from plan
  claim succeeds == all_fit(plan.ranges, buffers)
  claim if succeeds {
    identical(result.plan, plan) and not result.is_received.has(true) and result.reported.size == 0
  }

  check_room(plan, buffers)
  var unreported = Deque<Size>()
  for index, range in plan.ranges {
    invariant every other, empty in plan.ranges {
      times(other, unreported.items()) == Int(other < index and empty.size == 0)
    }

    if range.size == 0 { unreported.push_back(index) }
  }

  var reads_awaited = List<Size>.filled(plan.ranges.size, 0)
  for read_index in 0..plan.reads.size {
    invariant every index, range in plan.ranges {
      reads_awaited[index] == awaited(range, plan.reads[..read_index], [])
    }

    served = plan.ranges_served_by(read_index)
    spec earlier = reads_awaited
    for done, index in served {
      invariant every other, count in earlier {
        reads_awaited[other] == count + Int(served[..done].has(other))
      }

      reads_awaited[index] += 1
    }
  }

  is_received = List.filled(plan.reads.size, false)
  prove every range in plan.ranges {
    awaited(range, plan.reads, is_received) == awaited(range, plan.reads, [])
      and (awaited(range, plan.reads, []) == 0) == (range.size == 0)
  } by {
    at_first(range, plan, is_received)
  }

  Transfer {
    plan,
    scratch: List.filled(plan.scratch_size, u8(0)),
    is_received,
    reads_awaited,
    unreported,
  }
}

// Takes in the answer to `plan.reads[read_index]`. For each segment in order, `fill` gets its
// offset in the file and the memory where it belongs, and returns how many bytes it put there,
// which has to be all of them. Only the destinations of this read's ranges have to be in `buffers`,
// so the caller may give a buffer away once its ranges are finished.
//
// After a failure, the destinations of unfinished ranges may be partly written, and the read can be
// received again.
pub fn Transfer.receive<E>(
  edit self,
  read_index: Size,
  edit buffers: [List<u8>],
  fill: fn(Size, edit [u8]) -> Int fails E,
) fails E | TransferError {
  require read_index < @plan.reads.size
  spec plan = old @plan
  spec request = plan.reads[read_index]
  spec is_refused =
    old @is_received[read_index] or not has_room_for(request, plan.ranges, old buffers)
  claim if is_refused {
    fails and buffers == old buffers and scatter.ask_store.calls.size == 0
  }

  claim succeeds == (not is_refused and all_were_filled())
  claim if succeeds {
    @is_received == (old @is_received).with_item_at(read_index, true)
  }

  claim identical(@plan, old @plan) and @reported == old @reported
  claim if fails {
    @is_received == old @is_received
      and @reads_awaited == old @reads_awaited
      and identical(@unreported, old @unreported)
  }

  // `fill` gets just the entries of the read's scatter list, in order.
  claim before scatter.ask_store(offset, into, _) {
    is_entry(scatter.ask_store.calls.size, offset, into.size, plan.scatter_list(read_index))
  }

  claim if succeeds { scatter.ask_store.calls.size == request.segment_count }

  // The read's bytes get to all of their places, whatever the buffers held, and nothing else
  // changes.
  claim every file: File {
    if succeeds and store_has(file) {
      have_arrived(request.offset, request.end(), buffers, plan.ranges, file)
    }
  }

  claim every file: File {
    if (old self).has_delivered(old buffers, file) and store_has(file) {
      @has_delivered(buffers, file)
    }
  }

  claim only_destinations_changed(buffers, old buffers, plan.ranges)

  // What other reads have delivered is left alone, even once the caller has changed some of it.
  claim only_changed_for(request.offset, request.end(), buffers, old buffers, plan.ranges)

  // A finished range's destination is never written again.
  claim every range in plan.ranges {
    if is_finished(range, plan.reads, old @is_received) and range.fits(old buffers) {
      every at in range.at..range.at + range.size {
        buffers[range.buffer][at] == (old buffers)[range.buffer][at]
      }
    }
  }

  proof layout.reads_rise(plan.reads, 0, plan.ranges)
  prove every range in plan.ranges {
    contents.belong_at(range.offset, range.size, range.buffer, range.at, plan.ranges)
  } by {
    contents.destinations_agree(range, plan.ranges)
  }

  // A second answer would overwrite ranges that the caller may be using by now.
  if @is_received[read_index] { fail TransferError.already_received(read_index) }
  served = @plan.ranges_served_by(read_index)
  check_room_for(served, @plan.ranges, buffers)

  section = @plan.section_of(read_index)
  scatter_read(@plan, section, read_index, edit buffers, edit @scratch, fill)
  @is_received[read_index] = true
  prove every range in plan.ranges {
    awaited(range, plan.reads, @is_received)
      == awaited(range, plan.reads, old @is_received)
        - Int(range.overlaps(request.offset, request.end()))
  } by {
    one_is_received(range, plan.reads, old @is_received, read_index)
  }

  for done, index in served {
    invariant @reads_awaited.size == plan.ranges.size
      and every listed in @unreported.items() { listed < plan.ranges.size }
    invariant every other, count in old @reads_awaited {
      @reads_awaited[other] == count - Int(served[..done].has(other))
    }

    invariant every other, count in @reads_awaited {
      times(other, @reported) + times(other, @unreported.items()) == Int(count == 0)
    }

    @reads_awaited[index] -= 1
    if @reads_awaited[index] == 0 { @unreported.push_back(index) }
  }
}

// Returns the index of a range whose bytes are all in place, once for each range. The transfer
// never reads or writes that destination again, so the caller may decode it in place. Empty ranges
// are finished from the start, so call this before the first `receive` too.
pub fn Transfer.next_finished(edit self) -> Size? {
  claim identical(@plan, old @plan) and @is_received == old @is_received
  claim if result is some(index) {
    index < @plan.ranges.size
      and is_finished(@plan.ranges[index], @plan.reads, @is_received)
      and times(index, old @reported) == 0
      and @reported == old @reported + [index]
  } else {
    @reported == old @reported and every index, range in @plan.ranges {
      times(index, @reported) == Int(is_finished(range, @plan.reads, @is_received))
    }
  }

  prove every range in @plan.ranges {
    (awaited(range, @plan.reads, @is_received) == 0)
      == is_finished(range, @plan.reads, @is_received)
  } by {
    none_awaited(range, @plan.reads, @is_received)
  }

  index = try @unreported.pop_front()
  @reported = proof_only(@reported + [index])
  index
}

// How often an index is listed.
pub spec fn times(index: Int, indexes: [Size]) -> Int { indexes.count(other => other == index) }

// A range that's finished has exactly its bytes.
pub proof fn finished_is_fetched(
  transfer: Transfer,
  range: Range,
  buffers: [List<u8>],
  file: File,
) {
  spec plan = transfer.plan

  require plan.ranges.has(range), range.fits(buffers), transfer.has_delivered(buffers, file)
  require is_finished(range, plan.reads, transfer.is_received)

  claim is_fetched(range, buffers, file)

  contents.destinations_agree(range, plan.ranges)
  prove every at in range.at..range.at + range.size {
    contents.is_right(range.buffer, at, buffers, plan.ranges, file)
  } by {
    layout.some_read_has(range.offset + at - range.at, range, plan.reads, plan.ranges)
  }
}
