// Why a read's parts can take its place.
part of catalog

// The cuts are within the read, and include both ends of each range's share of it.
spec fn are_cuts(cuts: [Size], request: Read, served: [Size], ranges: [Range]) -> Bool {
  (every offset in cuts { request.offset <= offset <= request.end() }) and every index in served {
    index < ranges.size
      and (any offset in cuts { offset == max(ranges[index].offset, request.offset) })
      and any offset in cuts { offset == min(ranges[index].end(), request.end()) }
  }
}

proof fn parts_stand_in(parts: [Read], whole: Read, ranges: [Range]) {
  require miss_nothing(parts, whole.offset, ranges), every made in parts { made.size >= 1 }
  require is_unwanted(reach(parts, whole.offset), whole.end(), ranges)
  claim rise(parts) and stand_in_for(parts, whole, ranges)
}

proof fn one_more_is_cut(
  parts: [Read],
  more: [Read],
  planned: [Read],
  next: Read,
  ranges: [Range],
) {
  require are_parts(parts, planned, ranges), every whole in planned { whole.end() <= next.offset }
  require rise(more), stand_in_for(more, next, ranges)
  require every made in more {
    made.segment_count == 1 and is_indivisible(made, ranges) and is_inside(made, next)
  }

  claim are_parts(parts + more, planned + [next], ranges)
}

// A wanted byte of a read that can be cut is in one of the parts.
pub proof fn byte_is_in_a_part(catalog: Catalog, read_index: Int, range: Range, offset: Int) {
  require 0 <= read_index < catalog.plan.reads.size, catalog.plan.ranges.has(range)

  spec whole = catalog.reads[read_index]

  require max(range.offset, whole.offset) <= offset < min(range.end(), whole.end())

  claim is_indivisible(whole, catalog.plan.ranges)
    or any j in catalog.plan.reads.size..catalog.reads.size {
      catalog.reads[j].offset <= offset < catalog.reads[j].end()
    }

  spec parts = catalog.reads[catalog.plan.reads.size..]
  prove is_indivisible(whole, catalog.plan.ranges) or have_byte(parts, offset)
}

// Two reads only share bytes if one is a part of the other.
pub proof fn reads_nest(catalog: Catalog) {
  claim every j, request in catalog.reads {
    every i in 0..j {
      not share_bytes(request, catalog.reads[i])
        or (i < catalog.plan.reads.size <= j and is_inside(request, catalog.reads[i]))
    }
  }

  layout.reads_rise(catalog.plan.reads, 0, catalog.plan.ranges)
}
