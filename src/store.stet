// Runs a plan against a store, one read at a time.
import ./contents { File, have_arrived, is_fetched, only_changed_for, only_destinations_changed }
import ./layout { Read, reach }
import ./plan { Plan, is_only_section }
import ./ranges { Range, all_fit, is_unwanted }
import ./scatter { all_were_filled, scatter_read, store_has }
import ./transfer { TransferError, check_room }

// Somewhere that a file can be read from. Each read is one `begin_read`, and then a `fill` for each
// of its segments, in order.
pub trait Store {
  type Failure

  begin_read(edit self, request: Read) fails Self.Failure

  // Puts the read's next bytes, which are at `offset` in the file, in `into`. Returns how many
  // there were, which is fewer than `into.size` only at the end of the file.
  fill(edit self, offset: Size, edit into: [u8]) -> Int fails Self.Failure
}

// Fetches all of a plan's ranges into `buffers`. As soon as a range's last read has arrived,
// `on_finished` gets its index and its bytes. It stops at the first failure, which may be
// `on_finished`'s, and then only the ranges that were reported can be relied on.
pub fn Store.fetch<E>(
  edit self,
  plan: Plan,
  edit buffers: [List<u8>],
  on_finished: fn(Size, [u8]) fails E,
) fails E | Self.Failure | TransferError {
  // Every destination gets exactly its bytes, and nothing else changes even if the fetch fails.
  claim every file: File {
    if succeeds and store_has(file) {
      every range in plan.ranges { is_fetched(range, buffers, file) }
    }
  }

  claim only_destinations_changed(buffers, old buffers, plan.ranges)

  // Each range is reported once, with the right bytes, and before the read that follows its last
  // one.
  claim before report(index, _, _) { index < plan.ranges.size and not report(index) called }
  claim if succeeds {
    every index in 0..plan.ranges.size { report(index) called }
  }

  claim before report(index, bytes, _) {
    index < plan.ranges.size and every file: File {
      if store_has(file) { file.has(plan.ranges[index], bytes) }
    }
  }

  claim before send(_, request) { are_reported_to(request.offset, plan.ranges) }

  // A range that was reported still has its bytes, even if the fetch then failed.
  claim every index, range in plan.ranges {
    every file: File {
      if store_has(file) and report(index) called { is_fetched(range, buffers, file) }
    }
  } by {
    if range.fits(buffers) {
      contents.arrived_is_fetched(range, range.offset, range.end(), buffers, plan.ranges)
    }
  }

  // The store gets just the plan's reads, in order. Each is scattered before the next is sent, with
  // as many fills as its scatter list has entries.
  claim before scatter_read(_, _, read_index, _, _, _) { read_index == send.calls.size - 1 }
  claim before send(_, _) {
    send.calls.size < plan.reads.size
      and scatter.ask_store.calls.size == entry_count(plan.reads[..send.calls.size])
  }

  claim before send(_, request) { plan.reads.get(send.calls.size) == request }
  claim if succeeds {
    send.calls.size == plan.reads.size and scatter.ask_store.calls.size == entry_count(plan.reads)
  }

  // All its gaps go to a scratch buffer of just the size that the plan says.
  claim before scatter_read(_, _, _, _, gaps, _) { gaps.size == plan.scratch_size }

  // It fails just if there's no room, a count is wrong, or the store or `on_finished` fails.
  claim succeeds
    == (all_fit(plan.ranges, old buffers)
      and all_were_filled()
      and not send failed _
      and not report failed _)
  claim before send(_, _) { all_fit(plan.ranges, old buffers) }

  check_room(plan, buffers)
  if plan.summary.empty_count > 0 {
    for index, range in plan.ranges {
      invariant every other, empty in plan.ranges {
        (report(other) called) == (other < index and empty.size == 0)
      }

      if range.size == 0 { report(index, [], on_finished) }
    }
  }

  var scratch = List.filled(plan.scratch_size, u8(0))
  spec var sent = 0
  for k, section in plan.sections {
    invariant sent == if k == 0 { 0 } else { plan.sections[k - 1].end_read() }
    invariant has_fetched(sent, plan, buffers, old buffers)

    for read_index in section.first_read..section.end_read() {
      invariant sent == read_index and has_fetched(sent, plan, buffers, old buffers)

      request = plan.reads[read_index]
      spec reached = reach(plan.reads[..read_index], 0)
      spec earlier = buffers
      prove is_unwanted(reached, request.offset, plan.ranges)
      send(edit self, request)
      proof is_only_section(plan, k, read_index)
      scatter_read(
        plan,
        section,
        read_index,
        edit buffers,
        edit scratch,
        (offset, edit into) => @fill(offset, edit into),
      )

      proof contents.one_more_read(
        reached,
        request.offset,
        request.end(),
        buffers,
        earlier,
        plan.ranges,
      )
      prove every file: File {
        if store_has(file) { have_arrived(0, request.end(), buffers, plan.ranges, file) }
      }

      // The reads are made in file order, so a range is finished by the one that has its last byte.
      served = section.ranges_served_by(read_index, plan.order)
      for done, index in served {
        invariant every other, range in plan.ranges {
          (report(other) called)
            == (range.size == 0
              or range.end() <= reached
              or (range.end() <= request.end() and served[..done].has(other)))
        }

        range = plan.ranges[index]
        if range.end() <= request.end() {
          proof contents.arrived_is_fetched(range, 0, request.end(), buffers, plan.ranges)
          report(index, buffers[range.buffer][range.at..range.at + range.size], on_finished)
        }
      }

      spec sent += 1
    }
  }

  prove every range in plan.ranges {
    every file: File {
      if store_has(file) { is_fetched(range, buffers, file) }
    }
  } by {
    contents.arrived_is_fetched(range, 0, reach(plan.reads, 0), buffers, plan.ranges)
  }
}

// A claim can't name the calls of a closure or of a caller's store, so they only go through these.
inline fn report<E>(index: Size, bytes: [u8], on_finished: fn(Size, [u8]) fails E) fails E {
  on_finished(index, bytes)
}

inline fn send<S: Store>(edit store: S, request: Read) fails S.Failure { store.begin_read(request) }

spec fn entry_count(reads: [Read]) -> Int { reads.sum(request => request.segment_count) }

// Just the ranges that want no bytes from `offset` on have been reported.
spec fn are_reported_to(offset: Int, ranges: [Range]) -> Bool {
  every index, range in ranges {
    (report(index) called) == (range.size == 0 or range.end() <= offset)
  }
}

// How things stand after the first `sent` of a plan's reads.
spec fn has_fetched(sent: Int, plan: Plan, buffers: [List<u8>], at_first: [List<u8>]) -> Bool {
  0 <= sent <= plan.reads.size
    and send.calls.size == sent
    and scatter.ask_store.calls.size == entry_count(plan.reads[..sent])
    and all_were_filled()
    and not send failed _
    and not report failed _
    and are_reported_to(reach(plan.reads[..sent], 0), plan.ranges)
    and only_changed_for(0, Size.largest(), buffers, at_first, plan.ranges)
    and every file: File {
      if store_has(file) {
        have_arrived(0, reach(plan.reads[..sent], 0), buffers, plan.ranges, file)
      }
    }
}
