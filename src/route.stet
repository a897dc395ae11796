// Works out a new scatter list for a read that no longer serves all of its ranges.
part proofs/route

import ./contents { File, have_arrived, have_reached, only_changed_for }
import ./copying { are_in_place }
import ./layout { Read, Segment, Target, gaps_fit, hold_exactly }
import ./plan { Plan }
import ./profile { Limit, ScratchLimit }
import ./ranges { Range, are_sent, are_wanting, has_no_clash, is_unwanted }
import ./chains { join_chains }

// Which scatter list a read is sent with.
pub type Routing =
  | as_cataloged  // It has the one that it would have if nothing were canceled.
  | routed(Route)
  | no_list_fits  // It can only be sent in pieces.

// Where a read's bytes go, when it's a piece or some of its ranges are left out.
pub data Route {
  served: List<Size>,
  segments: List<Segment>,
  kept: ProofOnly<List<Range>>,  // These are the job's ranges, with those left out made empty.
}

pub spec fn Routing.route(self) -> Route? {
  if self is :routed(route) { route } else { none }
}

pub spec fn Route.is_for(self, request: Read, plan: Plan) -> Bool {
  opaque

  are_kept(@kept, plan.ranges)
    and are_served(@served, request, plan.ranges, @kept)
    and @segments.size <= plan.profile.max_segments
    and gaps_fit(@segments, plan.scratch_limit)
    and hold_exactly(@segments, request.offset, request.end())
    and are_routed(@segments, @kept)
}

pub spec fn are_kept(kept: [Range], ranges: [Range]) -> Bool {
  kept.size == ranges.size
    and every index, range in kept { range.size == 0 or range == ranges[index] }
}

// The ranges, with those that aren't kept made empty.
pub spec fn keeping(ranges: [Range], is_kept: [Bool]) -> [Range] {
  opaque

  claim result.size == ranges.size and every index, range in ranges {
    if is_kept.get(index) == true { result[index] == range } else { result[index].size == 0 }
  }

  last = ranges.last() else return []
  size = if is_kept.get(ranges.size - 1) == true { last.size } else { 0 }
  keeping(ranges[..ranges.size - 1], is_kept) + [Range { ..last, size }]
}

// None of the ranges would put any of the read's bytes in `range`'s destination.
pub spec fn avoid(ranges: [Range], range: Range, request: Read) -> Bool {
  not range.overlaps(request.offset, request.end()) or every other in ranges {
    not other.overlaps(request.offset, request.end()) or not range.shares_place_with(other)
  }
}

// Each segment either has bytes that nobody wants, or puts each where some range wants it.
pub spec fn are_routed(segments: [Segment], ranges: [Range]) -> Bool {
  every segment in segments {
    match segment.target {
      :scratch => is_unwanted(segment.offset, segment.end(), ranges)
      :buffer(index, at) => are_sent(segment.offset, segment.size, index, at, ranges)
    }
  }
}

// The `kept` ranges that want the read's bytes are just those in `served`, and are as in `ranges`.
pub spec fn are_served(served: [Size], request: Read, ranges: [Range], kept: [Range]) -> Bool {
  are_wanting(served, request.offset, request.end(), kept)
    and every index in served { index < ranges.size and ranges[index] == kept[index] }
}

// The route that serves just the ranges in `served`, or none if no list is within the limits.
pub fn find_route(
  request: Read,
  take served: List<Size>,
  plan: Plan,
  kept: ProofOnly<List<Range>>,
) -> Route? {
  proved require request.size >= 1
    and are_served(served, request, plan.ranges, kept)
    and are_kept(kept, plan.ranges)
  claim if result is some(route) { route.kept == kept and route.is_for(request, plan) }

  max_segments = plan.profile.max_segments
  segments = try shortest_list(request, served, plan.ranges, max_segments, plan.scratch_limit, kept)
  Route { served, segments, kept }
}

// The shortest scatter list that serves just the ranges in `served`, and sends all other bytes to
// scratch, in several entries where one would need too much. Returns none if that's too long.
//
// `LiveChains.furthest` counts these entries without making them, to decide where pieces end. So a
// change in what fits has to be made there too.
fn shortest_list(
  request: Read,
  served: [Size],
  ranges: [Range],
  max_segments: Limit,
  scratch_limit: ScratchLimit,
  kept: ProofOnly<List<Range>>,
) -> List<Segment>? {
  proved require request.size >= 1 and are_served(served, request, ranges, kept)
  claim if result is some(list) {
    list.size <= max_segments
      and gaps_fit(list, scratch_limit)
      and hold_exactly(list, request.offset, request.end())
      and are_routed(list, kept)
  }

  chains = join_chains(served, ranges, kept)
  var segments = List<Segment>(), offset = request.offset, next = 0
  while offset < request.end() {
    decreases request.end() - offset
    invariant if segments.size == 0 {
      offset == request.offset
    } else {
      hold_exactly(segments, request.offset, offset)
    }

    invariant offset == request.end() or every k in 0..next { chains[k].end() <= offset }

    // Of the chains that have the next byte, take the one that reaches furthest.
    var size = 0, target = Target.scratch
    while next < chains.size and chains[next].offset <= offset {
      invariant match target {
        :scratch => size == 0
        :buffer(index, at) => size > 0 and are_sent(offset, size, index, at, kept)
      }

      chain = chains[next]
      if chain.end() - offset > size {
        size = chain.end() - offset
        target = :buffer(chain.buffer, chain.at + offset - chain.offset)
      }

      next += 1
    }

    if size == 0 {
      gap_end = if next < chains.size { chains[next].offset } else { request.end() }
      size = min(gap_end - offset, scratch_limit)
    }

    if size == 0 or segments.size == max_segments { return none }
    size = min(size, request.end() - offset)
    segments.push(Segment { offset, size, target })
    offset += size
  }

  segments
}
