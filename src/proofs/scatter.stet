// Why a direct read's ranges give the same fills as its scatter list.
part of scatter

// The read is direct, and these are its ranges and its scatter list.
spec fn spell_out(
  served: [Size],
  segments: [Segment],
  request: Read,
  ranges: [Range],
  profile: Profile,
) -> Bool {
  is_scatter_list(segments, request.offset, request.end(), ranges, profile)
    and request.size <= profile.max_read_size
    and are_wanting(served, request.offset, request.end(), ranges)
    and are_apart(served, ranges)
    and are_inside(served, request.offset, request.end(), ranges)
}

// The first `entries` of the segments, and the first `done` of the ranges, both stop at `end`.
spec fn is_between(
  entries: Int,
  done: Int,
  end: Int,
  served: [Size],
  segments: [Segment],
  request: Read,
  ranges: [Range],
) -> Bool {
  0 <= entries <= segments.size
    and 0 <= done <= served.size
    and end == (if entries == 0 { request.offset } else { segments[entries - 1].end() })
    and if done == 0 {
      end == request.offset
    } else {
      served[done - 1] < ranges.size and end == ranges[served[done - 1]].end()
    }
}

proof fn next_entries(
  entries: Int,
  done: Int,
  end: Int,
  served: [Size],
  segments: [Segment],
  request: Read,
  ranges: [Range],
  profile: Profile,
) {
  require spell_out(served, segments, request, ranges, profile),
    is_between(entries, done, end, served, segments, request, ranges),
    done < served.size

  spec range = ranges[served[done]]
  claim end <= range.offset
  claim range.offset == end or is_entry(entries, end, range.offset - end, segments)
  claim is_entry(entries + Int(range.offset > end), range.offset, range.size, segments)

  layout.segments_are_in_order(segments, request.offset, request.end())
  prove entries < segments.size and segments[entries].offset == end
  prove every other in ranges { not other.overlaps(end, range.end()) or other == range }
}

proof fn no_entry_is_left(
  entries: Int,
  end: Int,
  served: [Size],
  segments: [Segment],
  request: Read,
  ranges: [Range],
  profile: Profile,
) {
  require spell_out(served, segments, request, ranges, profile),
    is_between(entries, served.size, end, served, segments, request, ranges)
  claim entries == segments.size and end == request.end()

  layout.segments_are_in_order(segments, request.offset, request.end())
}
