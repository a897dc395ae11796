// Why a direct read's ranges give the same fills as its scatter list.
part of scatter

// The read is direct, and these are its ranges and its scatter list.
spec fn spell_out(served: [Size], segments: [Segment], request: Read, ranges: [Range]) -> Bool {
  is_scatter_list(segments, request.offset, request.end(), ranges)
    and are_wanting(served, request.offset, request.end(), ranges)
    and are_apart(served, ranges)
    and are_inside(served, request.offset, request.end(), ranges)
}

// The first `entries` of the segments, and the first `done` of the ranges, both stop at `end`.
spec fn is_between(
  entries: Int,
  done: Int,
  end: Int,
  served: [Size],
  segments: [Segment],
  request: Read,
  ranges: [Range],
) -> Bool {
  0 <= entries <= segments.size
    and 0 <= done <= served.size
    and end == (if entries == 0 { request.offset } else { segments[entries - 1].end() })
    and if done == 0 {
      end == request.offset
    } else {
      served[done - 1] < ranges.size and end == ranges[served[done - 1]].end()
    }
}

proof fn next_entries(
  entries: Int,
  done: Int,
  end: Int,
  served: [Size],
  segments: [Segment],
  request: Read,
  ranges: [Range],
) {
  require spell_out(served, segments, request, ranges),
    is_between(entries, done, end, served, segments, request, ranges),
    done < served.size

  spec range = ranges[served[done]]
  claim end <= range.offset
  claim range.offset == end or is_entry(entries, end, range.offset - end, segments)
  claim is_entry(entries + Int(range.offset > end), range.offset, range.size, segments)

  layout.segments_are_in_order(segments, request.offset, request.end())
  prove entries < segments.size and segments[entries].offset == end
  prove every other in ranges { not other.overlaps(end, range.end()) or other == range }

  spec k = entries + Int(range.offset > end)
  prove k < segments.size and segments[k].offset == range.offset
  layout.segment_lines_up(segments[k], range, ranges)

  // If the entry stopped short, the next one would carry on from it in the same buffer.
  if segments[k].end() < range.end() { layout.segment_lines_up(segments[k + 1], range, ranges) }

  // If it went further, another range would touch this one.
  prove range.end() == request.end()
    or not is_sent(range.end(), range.buffer, range.at + range.size, ranges)
}

proof fn no_entry_is_left(
  entries: Int,
  end: Int,
  served: [Size],
  segments: [Segment],
  request: Read,
  ranges: [Range],
) {
  require spell_out(served, segments, request, ranges),
    is_between(entries, served.size, end, served, segments, request, ranges)
  claim entries == segments.size and end == request.end()

  layout.segments_are_in_order(segments, request.offset, request.end())
}
