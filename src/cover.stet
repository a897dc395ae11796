// Decides where each wanted byte lands when several ranges want it, and joins those that touch.
// The result is a series of *chunks*: stretches of wanted bytes that each have one destination.
import ./costs { cost_apart, cost_apart_at }
import ./profile { Profile }
import ./ranges { Range, are_sent, is_by_offset }

// A *cluster* is a series of ranges in file order, which ends at a gap that no read would cross.
// It's *merged* if some of them share bytes or a chunk. Otherwise its ranges are its chunks.
pub data Cluster { range_count: Size, is_merged: Bool }

// The chunk isn't empty, and each of its bytes goes where some range wants it.
pub spec fn is_chunk(chunk: Range, ranges: [Range]) -> Bool {
  chunk.size >= 1 and are_sent(chunk.offset, chunk.size, chunk.buffer, chunk.at, ranges)
}

// The chunks are inside the cluster and don't touch, and none of its ranges wants a byte that's
// before, between or after them.
pub spec fn are_chunks_of(chunks: [Range], cluster: [Size], ranges: [Range]) -> Bool {
  chunks.size >= 1
    and (every index in cluster {
      index < ranges.size
        and chunks[0].offset <= ranges[index].offset
        and ranges[index].end() <= chunks[chunks.size - 1].end()
    })
    and (every chunk in chunks {
      is_chunk(chunk, ranges)
        and (any index in cluster { ranges[index].offset <= chunk.offset })
        and any index in cluster { ranges[index].end() == chunk.end() }
    })
    and every k in 1..chunks.size {
      chunks[k - 1].end() <= chunks[k].offset
        and not chunks[k - 1].touches(chunks[k])
        and every index in cluster {
          not ranges[index].overlaps(chunks[k - 1].end(), chunks[k].offset)
        }
    }
}

// Finds the cluster at the start of `order`, which has the indexes of some ranges that aren't
// empty, sorted by offset. It ends at the first gap of `wide_gap` bytes or more.
//
// `chunks` is set to the cluster's chunks, which are in file order, and hold each wanted byte
// once. They're made of the tails of different ranges, so fetching them separately costs no more
// than fetching the ranges would. Each chunk takes an entry in a scatter list, so there are as few
// tails as there can be, and those that touch make one chunk.
pub inline fn first_cluster(
  ranges: [Range],
  order: [Size],
  wide_gap: Int,
  edit chunks: List<Range>,
) -> Cluster {
  require not order.is_empty() and wide_gap >= 1
  proved require is_by_offset(order, ranges)
  claim 1 <= result.range_count <= order.size
  claim are_chunks_of(chunks, order[..result.range_count], ranges)
  claim every k in 1..chunks.size { chunks[k].offset - chunks[k - 1].end() < wide_gap }
  claim every k in result.range_count..order.size {
    ranges[order[k]].offset > chunks[chunks.size - 1].end()
  }

  claim every profile: Profile {
    cost_apart(chunks, profile) <= cost_apart_at(order[..result.range_count], ranges, profile)
  }

  claim if not result.is_merged {
    chunks.size == result.range_count and every k, chunk in chunks { chunk == ranges[order[k]] }
  }

  var covered_to = ranges[order[0]].offset, next = 0, is_trimmed = false
  chunks.clear()
  while next < order.size and ranges[order[next]].offset - covered_to < wide_gap {
    decreases order.size - next
    invariant 0 <= next <= order.size and chunks.size <= next
    invariant if next == 0 {
      covered_to == ranges[order[0]].offset
    } else {
      are_chunks_of(chunks, order[..next], ranges)
        and covered_to == chunks[chunks.size - 1].end()
        and chunks[chunks.size - 1].offset <= covered_to
        and every k in next..order.size {
          ranges[order[k]].offset >= chunks[chunks.size - 1].offset
        }
    }

    invariant every j in 0..chunks.size {
      every i in 0..j { chunks[i].offset <= chunks[j].offset }
    }

    // Of the ranges that could hold the next wanted byte, take the one that reaches furthest.
    spec first = next
    var longest = ranges[order[next]]
    offset = max(covered_to, longest.offset)
    next += 1
    while next < order.size and ranges[order[next]].offset <= offset {
      invariant first < next <= order.size and any k in first..next { longest == ranges[order[k]] }
      invariant every profile: Profile {
        cost_apart_at(order[..first], ranges, profile) + costs.cost_alone(longest.size, profile)
          <= cost_apart_at(order[..next], ranges, profile)
      }

      invariant every k in first..next {
        ranges[order[k]].offset <= offset and ranges[order[k]].end() <= longest.end()
      }

      if ranges[order[next]].end() > longest.end() { longest = ranges[order[next]] }
      next += 1
    }

    if longest.end() <= offset { continue }
    skipped = offset - longest.offset
    proof costs.fewer_bytes_cost_less(longest.size - skipped, longest.size)
    tail = Range { ..longest, offset, size: longest.size - skipped, at: longest.at + skipped }
    if edit chunks.last() is some(last) and last.touches(tail) {
      proof costs.joined_bytes_cost_less(last.size, tail.size)
      last.size += tail.size
    } else {
      chunks.push(tail)
    }

    is_trimmed |= skipped > 0
    covered_to = longest.end()
  }

  Cluster { range_count: next, is_merged: is_trimmed | (chunks.size < next) }
}
