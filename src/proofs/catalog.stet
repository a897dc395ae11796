// Why a read's parts can take its place.
part of catalog

// The cuts are within the read, and include both ends of each range's share of it.
spec fn are_cuts(cuts: [Size], request: Read, served: [Size], ranges: [Range]) -> Bool {
  (every offset in cuts { request.offset <= offset <= request.end() }) and every index in served {
    index < ranges.size
      and (any offset in cuts { offset == max(ranges[index].offset, request.offset) })
      and any offset in cuts { offset == min(ranges[index].end(), request.end()) }
  }
}

proof fn parts_stand_in(parts: [Read], whole: Read, ranges: [Range]) {
  require miss_nothing(parts, whole.offset, ranges), every made in parts { made.size >= 1 }
  require is_unwanted(reach(parts, whole.offset), whole.end(), ranges)
  claim rise(parts) and stand_in_for(parts, whole, ranges)
}

proof fn one_more_is_cut(
  parts: [Read],
  more: [Read],
  planned: [Read],
  next: Read,
  ranges: [Range],
) {
  require are_parts(parts, planned, ranges), every whole in planned { whole.end() <= next.offset }
  require rise(more), stand_in_for(more, next, ranges)
  require every made in more {
    made.segment_count == 1 and is_indivisible(made, ranges) and is_inside(made, next)
  }

  claim are_parts(parts + more, planned + [next], ranges)
}

// If some parts have every byte that's wanted from a read, so do those that share bytes with it.
proof fn own_parts_stand_in(catalog: Catalog, request: Read, own: Span, among: Span) {
  spec reads = catalog.reads

  require catalog.plan.reads.size <= among.first <= among.end <= catalog.first_piece
  require stand_in_for(reads[among.first..among.end], request, catalog.plan.ranges)
  require own.first <= own.end <= reads.size
  require every j in among.first..among.end { own.has(j) or not share_bytes(reads[j], request) }

  claim stand_in_for(reads[own.first..own.end], request, catalog.plan.ranges)
}

proof fn planned_has_parts(catalog: Catalog, read_index: Size, parts: Span) {
  spec plan = catalog.plan

  require read_index < plan.reads.size, not is_indivisible(catalog.reads[read_index], plan.ranges)
  require plan.reads.size <= parts.first <= parts.end <= catalog.first_piece

  spec whole = catalog.reads[read_index]

  require every j in plan.reads.size..catalog.first_piece {
    parts.has(j) == share_bytes(catalog.reads[j], whole)
  }

  claim catalog.are_parts_of(read_index, parts)

  layout.reads_rise(plan.reads, 0, plan.ranges)

  own_parts_stand_in(catalog, whole, parts, Span {
    first: plan.reads.size,
    end: catalog.first_piece,
  })
}

proof fn leaves_are_parts(catalog: Catalog, read_index: Size) {
  require catalog.plan.reads.size <= read_index < catalog.reads.size

  spec leaves = catalog.leaves_of(read_index)
  claim if leaves.end - leaves.first > 1 {
    catalog.are_parts_of(read_index, leaves)
  } else {
    is_indivisible(catalog.reads[read_index], catalog.plan.ranges)
  }
}
