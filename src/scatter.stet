// Puts one read's bytes in the caller's buffers.
part proofs/scatter

import ./catalog { Catalog, only_entry }
import ./contents { File, are_right, belong_at, have_arrived, only_changed_for }
import ./copying { SharedBytes, are_in_place, have_landed }
import ./layout { Read, Segment, hold_exactly, is_scatter_list }
import ./plan { Plan }
import ./ranges { Range, are_apart, are_inside, are_wanting, has_no_clash, is_sent }
import ./route { Route, routed_are_in_place }
import ./section { Section }
import ./transfer { TransferError }

// Whenever the store has said that it filled a segment, the segment did hold this file's bytes.
pub spec fn store_has(file: File) -> Bool {
  every ask_store(offset, into, _) returned count {
    count != into.size or every at, byte in into { file.bytes.get(offset + at) == byte }
  }
}

// The store has filled all of each segment that it was asked for.
pub spec fn all_were_filled() -> Bool {
  not ask_store failed _ and every ask_store(_, into, _) returned count { count == into.size }
}

// Calls `fill` for each segment of one of a section's reads, and gives each range its share.
pub inline fn scatter_read<E>(
  plan: Plan,
  section: Section,
  read_index: Size,
  edit buffers: [List<u8>],
  edit scratch: [u8],
  fill: fn(Size, edit [u8]) -> Int fails E,
) fails E | TransferError {
  proved require plan.has_section(section) and section.has_read(read_index)
  spec start = plan.reads[read_index].offset
  spec end = plan.reads[read_index].end()
  spec segments = section.segments_of(read_index)
  proved require segments == plan.scatter_list(read_index)

  // The store is asked for just the entries of the scatter list, in order.

  claim before ask_store(offset, into, _) {
    is_entry(ask_store.calls.size, offset, into.size, segments)
  }

  claim succeeds == all_were_filled()
  claim if succeeds { ask_store.calls.size == segments.size }
  claim only_changed_for(start, end, buffers, old buffers, plan.ranges)
  claim every file: File {
    if succeeds and store_has(file) { have_arrived(start, end, buffers, plan.ranges, file) }
  }

  request = plan.reads[read_index]
  prove is_scatter_list(segments, start, end, plan.ranges)
  if section.is_direct(read_index) {
    served = section.ranges_served_by(read_index, plan.order)
    fill_ranges(
      served,
      request,
      plan.ranges,
      edit buffers,
      edit scratch,
      fill,
      proof_only(segments),
    )
    return
  }

  proof copying.segments_are_in_place(segments, start, end, plan.ranges)
  fill_segments(
    section.scatter_list(request),
    edit buffers,
    edit scratch,
    fill,
    proof_only(plan.ranges),
  )

  // This can't wait until the ranges finish, since by then the caller may have changed the source.
  section.copy_shared_bytes(read_index, edit buffers)
}

// The same for one of the plan's reads or a part, which serves the ranges in `served`.
pub inline fn scatter_as_cataloged<E>(
  catalog: Catalog,
  read_index: Size,
  served: [Size],
  edit buffers: [List<u8>],
  edit scratch: [u8],
  fill: fn(Size, edit [u8]) -> Int fails E,
) fails E | TransferError {
  proved require read_index < catalog.first_piece
  spec start = catalog.reads[read_index].offset
  spec end = catalog.reads[read_index].end()
  proved require are_wanting(served, start, end, catalog.plan.ranges)
  claim before ask_store(offset, into, _) {
    is_entry_of(catalog, read_index, ask_store.calls.size, offset, into.size)
  }

  claim succeeds == all_were_filled()
  claim if succeeds {
    ask_store.calls.size == catalog.reads[read_index].segment_count
  }

  claim only_changed_for(start, end, buffers, old buffers, catalog.plan.ranges)
  claim every file: File {
    if succeeds and store_has(file) { have_arrived(start, end, buffers, catalog.plan.ranges, file) }
  }

  plan = catalog.plan
  if not catalog.is_part(read_index) {
    scatter_read(plan, plan.section_of(read_index), read_index, edit buffers, edit scratch, fill)
    return
  }

  segments = [only_entry(catalog.reads[read_index], served, plan.ranges)]
  proof copying.segments_are_in_place(segments, start, end, plan.ranges)
  fill_and_copy(plan, segments, served, edit buffers, edit scratch, fill, proof_only(plan.ranges))
}

// The same for a read that leaves some of its ranges out. Their bytes may need more scratch than
// any gap does.
pub fn scatter_route<E>(
  plan: Plan,
  request: Read,
  route: Route,
  edit buffers: [List<u8>],
  edit scratch: List<u8>,
  fill: fn(Size, edit [u8]) -> Int fails E,
) fails E | TransferError {
  proved require route.is_for(request, plan)
  spec start = request.offset
  spec end = request.end()
  claim before ask_store(offset, into, _) {
    is_entry(ask_store.calls.size, offset, into.size, route.segments)
  }

  claim succeeds == all_were_filled()
  claim if succeeds { ask_store.calls.size == route.segments.size }
  claim old scratch.size <= scratch.size <= max(old scratch.size, plan.scratch_limit)
  claim only_changed_for(start, end, buffers, old buffers, route.kept)
  claim every file: File {
    if succeeds and store_has(file) { have_arrived(start, end, buffers, route.kept, file) }
  }

  Route { served, segments, kept } = route
  for entry in segments {
    if entry.target is :scratch and entry.size > scratch.size {
      // Growing it would leave spare capacity, which could pass the caller's limit.
      scratch = []
      scratch = List.filled(entry.size, u8(0))
    }
  }

  proof routed_are_in_place(segments, kept, plan.ranges)
  fill_and_copy(plan, segments, served, edit buffers, edit scratch, fill, kept)
}

// Fills a list that the plan has no copies for, and then works out and makes those.
inline fn fill_and_copy<E>(
  plan: Plan,
  segments: [Segment],
  served: [Size],
  edit buffers: [List<u8>],
  edit scratch: [u8],
  fill: fn(Size, edit [u8]) -> Int fails E,
  kept: ProofOnly<List<Range>>,
) fails E | TransferError {
  proved require segments.size >= 1
  spec start = segments[0].offset
  spec end = segments[segments.size - 1].end()
  proved require hold_exactly(segments, start, end) and are_in_place(segments, kept)
  proved require kept.size == plan.ranges.size and has_no_clash(kept)
  proved require are_wanting(served, start, end, kept)
  proved require every index in served {
    index < plan.ranges.size and plan.ranges[index] == kept[index]
  }

  claim before ask_store(offset, into, _) {
    is_entry(ask_store.calls.size, offset, into.size, segments)
  }

  claim succeeds == all_were_filled()
  claim if succeeds { ask_store.calls.size == segments.size }
  claim only_changed_for(start, end, buffers, old buffers, kept)
  claim every file: File {
    if succeeds and store_has(file) { have_arrived(start, end, buffers, kept, file) }
  }

  fill_segments(segments, edit buffers, edit scratch, fill, kept)
  var copies = List<SharedBytes>()
  copying.list_copies(segments, served, plan.ranges, plan.shares_destinations, edit copies, kept)
  copying.make_copies(copies, copies.size, edit buffers, proof_only(segments), kept)
  proof copying.shares_are_everywhere(copies, segments, served, start, end, buffers, kept)
}

// A part's only entry is the whole of it.
pub spec fn is_entry_of(
  catalog: Catalog,
  read_index: Size,
  k: Int,
  offset: Int,
  size: Int,
) -> Bool {
  if read_index < catalog.plan.reads.size {
    is_entry(k, offset, size, catalog.plan.scatter_list(read_index))
  } else {
    k == 0
      and catalog.reads.get(read_index) is some(request)
      and offset == request.offset
      and size == request.size
  }
}

pub spec fn is_entry(k: Int, offset: Int, size: Int, segments: [Segment]) -> Bool {
  0 <= k < segments.size and segments[k].offset == offset and segments[k].size == size
}

// A direct read's ranges spell out its scatter list in half the memory, and reporting needs them
// anyway.
inline fn fill_ranges<E>(
  served: [Size],
  request: Read,
  ranges: [Range],
  edit buffers: [List<u8>],
  edit scratch: [u8],
  fill: fn(Size, edit [u8]) -> Int fails E,
  segments: ProofOnly<List<Segment>>,
) fails E | TransferError {
  proved require has_no_clash(ranges) and spell_out(served, segments, request, ranges)
  claim before ask_store(offset, into, _) {
    is_entry(ask_store.calls.size, offset, into.size, segments)
  }

  claim succeeds == all_were_filled()
  claim if succeeds { ask_store.calls.size == segments.size }
  claim only_changed_for(request.offset, request.end(), buffers, old buffers, ranges)
  claim every file: File {
    if succeeds and store_has(file) {
      have_arrived(request.offset, request.end(), buffers, ranges, file)
    }
  }

  var end = request.offset
  for done, index in served {
    // The fills so far are the scatter list's first entries, and stop where the last range did.
    invariant is_between(ask_store.calls.size, done, end, served, segments, request, ranges)
      and all_were_filled()
    invariant every file: File {
      if store_has(file) { have_arrived(request.offset, end, buffers, ranges, file) }
    }

    range = ranges[index]
    proof next_entries(ask_store.calls.size, done, end, served, segments, request, ranges)
    if range.offset > end { fill_whole(end, edit scratch[..range.offset - end], fill) }
    fill_destination(
      range.offset,
      range.size,
      range.buffer,
      range.at,
      edit buffers,
      fill,
      proof_only(ranges),
    )
    end = range.end()
  }

  proof no_entry_is_left(ask_store.calls.size, end, served, segments, request, ranges)
}

inline fn fill_segments<E>(
  segments: [Segment],
  edit buffers: [List<u8>],
  edit scratch: [u8],
  fill: fn(Size, edit [u8]) -> Int fails E,
  ranges: ProofOnly<List<Range>>,
) fails E | TransferError {
  proved require segments.size >= 1
  spec start = segments[0].offset
  spec end = segments[segments.size - 1].end()
  proved require hold_exactly(segments, start, end) and are_in_place(segments, ranges)
  claim before ask_store(offset, into, _) {
    is_entry(ask_store.calls.size, offset, into.size, segments)
  }

  claim succeeds == all_were_filled()
  claim if succeeds { ask_store.calls.size == segments.size }
  claim only_changed_for(start, end, buffers, old buffers, ranges)
  claim every file: File {
    if succeeds and store_has(file) { have_landed(segments, buffers, ranges, file) }
  }

  proof layout.segments_are_in_order(segments, start, end)
  for done, Segment { offset, size, target } in segments {
    invariant ask_store.calls.size == done and all_were_filled()
    invariant only_changed_for(start, end, buffers, old buffers, ranges)
    invariant every file: File {
      if store_has(file) { have_landed(segments[..done], buffers, ranges, file) }
    }

    match target {
      :buffer(index, at) => fill_destination(offset, size, index, at, edit buffers, fill, ranges)
      :scratch => fill_whole(offset, edit scratch[..size], fill)
    }
  }
}

inline fn fill_destination<E>(
  offset: Size,
  size: Size,
  buffer: Size,
  at: Size,
  edit buffers: [List<u8>],
  fill: fn(Size, edit [u8]) -> Int fails E,
  ranges: ProofOnly<List<Range>>,
) fails E | TransferError {
  proved require belong_at(offset, size, buffer, at, ranges)
  claim only_changed_for(offset, offset + size, buffers, old buffers, ranges)
  claim every file: File {
    if succeeds and store_has(file) { are_right(size, buffer, at, buffers, ranges, file) }
  }

  fill_whole(offset, edit buffers[buffer][at..at + size], fill)
}

inline fn fill_whole<E>(offset: Size, edit into: [u8], fill: fn(Size, edit [u8]) -> Int fails E)
    fails E | TransferError {
  received = ask_store(offset, edit into, fill)
  if received != into.size { fail TransferError.short_read(offset, into.size, received) }
}

// A claim can't name a closure's calls, so `fill` is only ever called through this.
inline fn ask_store<E>(
  offset: Size,
  edit into: [u8],
  fill: fn(Size, edit [u8]) -> Int fails E,
) -> Int fails E {
  fill(offset, edit into)
}
