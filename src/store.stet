// Runs a plan against a store, one read at a time.
import ./layout { Read }
import ./plan { Plan }
import ./scatter { scatter_read }
import ./transfer { TransferError, check_room }

// Somewhere that a file can be read from. Each read is one `begin_read`, and then a `fill` for each
// of its segments, in order.
pub trait Store {
  type Failure

  begin_read(edit self, request: Read) fails Self.Failure

  // Puts the read's next bytes, which are at `offset` in the file, in `into`. Returns how many
  // there were, which is fewer than `into.size` only at the end of the file.
  fill(edit self, offset: Size, edit into: [u8]) -> Int fails Self.Failure
}

// Fetches all of a plan's ranges into `buffers`. As soon as a range's last read has arrived,
// `on_finished` gets its index and its bytes. It stops at the first failure, which may be
// `on_finished`'s, and then only the ranges that were reported can be relied on.
pub fn Store.fetch<E>(
  edit self,
  plan: Plan,
  edit buffers: [List<u8>],
  on_finished: fn(Size, [u8]) fails E,
) fails E | Self.Failure | TransferError {
  check_room(plan, buffers)
  if plan.summary.empty_count > 0 {
    for index, range in plan.ranges {
      if range.size == 0 { on_finished(index, []) }
    }
  }

  var scratch = List.filled(plan.scratch_size, u8(0))
  for section in plan.sections {
    for read_index in section.first_read..section.end_read() {
      request = plan.reads[read_index]
      @begin_read(request)
      scatter_read(
        plan,
        section,
        read_index,
        edit buffers,
        edit scratch,
        (offset, edit into) => @fill(offset, edit into),
      )

      // The reads are made in file order, so a range is finished by the one that has its last byte.
      for index in section.ranges_served_by(read_index, plan.order) {
        range = plan.ranges[index]
        if range.end() <= request.end() {
          on_finished(index, buffers[range.buffer][range.at..range.at + range.size])
        }
      }
    }
  }
}
