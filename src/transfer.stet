// Carries out a plan: scatters each read as it arrives, and tracks which ranges are finished.
import ./plan { Plan }
import ./ranges { all_fit }
import ./scatter { scatter_read }

pub type TransferError =
  | no_room(range_index: Size)
  | short_read(offset: Size, wanted: Size, received: Int)
  | already_received(read_index: Size)

TransferError is Shown {
  fn text(self) -> LogLine {
    match self {
      :no_room(index) => "the destination of range {index} isn't inside the buffers"
      :short_read(offset, wanted, received) =>
        "received {received} of {wanted} bytes at offset {offset}"
      :already_received(index) => "read {index} has already been received"
    }
  }
}

// Fails unless every destination is inside `buffers`.
pub fn check_room(plan: Plan, buffers: [List<u8>]) fails TransferError {
  claim succeeds == all_fit(plan.ranges, buffers)

  if plan.summary.surely_fits(buffers) { return }
  for index, range in plan.ranges {
    if range.buffer >= buffers.size or range.at + range.size > buffers[range.buffer].size {
      fail :no_room(index)
    }
  }
}

// The progress of one run of a plan, whose reads may arrive in any order.
pub type Transfer {
  plan: read Plan,
  scratch: List<u8>,
  is_received: List<Bool>,
  reads_awaited: List<Size>,
  unreported: Deque<Size>,  // These ranges are finished, and the caller hasn't been told.
} where is_received.size == plan.reads.size and reads_awaited.size == plan.ranges.size

// Fails unless every destination is inside `buffers`, which each `receive` must then be given.
pub fn Transfer.new(plan: Plan, buffers: [List<u8>]) -> Transfer fails TransferError {
  from plan

  check_room(plan, buffers)
  var unreported = Deque<Size>()
  for index, range in plan.ranges {
    if range.size == 0 { unreported.push_back(index) }
  }

  var reads_awaited = List<Size>.filled(plan.ranges.size, 0)
  for read_index in 0..plan.reads.size {
    for index in plan.ranges_served_by(read_index) { reads_awaited[index] += 1 }
  }

  Transfer {
    plan,
    scratch: List.filled(plan.scratch_size, u8(0)),
    is_received: List.filled(plan.reads.size, false),
    reads_awaited,
    unreported,
  }
}

// Takes in the answer to `plan.reads[read_index]`. For each segment in order, `fill` gets its
// offset in the file and the memory where it belongs, and returns how many bytes it put there,
// which has to be all of them.
//
// After a failure, the destinations of unfinished ranges may be partly written, and the read can be
// received again.
pub fn Transfer.receive<E>(
  edit self,
  read_index: Size,
  edit buffers: [List<u8>],
  fill: fn(Size, edit [u8]) -> Int fails E,
) fails E | TransferError {
  require read_index < @plan.reads.size
  claim if old @is_received[read_index] { fails and buffers == old buffers }
  claim if succeeds { @is_received[read_index] }
  claim if fails {
    @is_received == old @is_received
      and @reads_awaited == old @reads_awaited
      and identical(@unreported, old @unreported)
  }

  // A second answer would overwrite ranges that the caller may be using by now.
  if @is_received[read_index] { fail TransferError.already_received(read_index) }

  section = @plan.section_of(read_index)
  scatter_read(@plan, section, read_index, edit buffers, edit @scratch, fill)
  @is_received[read_index] = true
  for index in @plan.ranges_served_by(read_index) {
    @reads_awaited[index] -= 1
    if @reads_awaited[index] == 0 { @unreported.push_back(index) }
  }
}

// Returns the index of a range whose bytes are all in place, once for each range. The transfer
// never reads or writes that destination again, so the caller may decode it in place.
pub fn Transfer.next_finished(edit self) -> Size? { @unreported.pop_front() }
