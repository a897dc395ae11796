// Decides where each wanted byte lands when several ranges want it, and joins those that touch.
import ./costs { cost_apart, cost_apart_at }
import ./profile { Profile }
import ./ranges { Range, are_sent, is_by_offset }

// A *cluster* is a series of ranges in file order, which ends at a gap that no read would cross.
// It's *merged* if some of them share bytes or a piece. Otherwise its ranges are its pieces.
pub data Cluster { range_count: Size, is_merged: Bool }

// The piece isn't empty, and each of its bytes goes where some range wants it.
pub spec fn is_piece(piece: Range, ranges: [Range]) -> Bool {
  piece.size >= 1 and are_sent(piece.offset, piece.size, piece.buffer, piece.at, ranges)
}

// The pieces are inside the cluster and don't touch, and none of its ranges wants a byte that's
// before, between or after them.
pub spec fn are_pieces_of(pieces: [Range], cluster: [Size], ranges: [Range]) -> Bool {
  pieces.size >= 1
    and (every index in cluster {
      index < ranges.size
        and pieces[0].offset <= ranges[index].offset
        and ranges[index].end() <= pieces[pieces.size - 1].end()
    })
    and (every piece in pieces {
      is_piece(piece, ranges)
        and (any index in cluster { ranges[index].offset <= piece.offset })
        and any index in cluster { ranges[index].end() == piece.end() }
    })
    and every k in 1..pieces.size {
      pieces[k - 1].end() <= pieces[k].offset
        and not pieces[k - 1].touches(pieces[k])
        and every index in cluster {
          not ranges[index].overlaps(pieces[k - 1].end(), pieces[k].offset)
        }
    }
}

// Finds the cluster at the start of `order`, which has the indexes of some ranges that aren't
// empty, sorted by offset. It ends at the first gap of `wide_gap` bytes or more.
//
// `pieces` is set to the cluster's *pieces*, which are in file order, and hold each wanted byte
// once. They're made of the tails of different ranges, so fetching them separately costs no more
// than fetching the ranges would. Each piece takes an entry in a scatter list, so there are as few
// tails as there can be, and those that touch make one piece.
pub inline fn first_cluster(
  ranges: [Range],
  order: [Size],
  wide_gap: Int,
  edit pieces: List<Range>,
) -> Cluster {
  require not order.is_empty() and wide_gap >= 1
  proved require is_by_offset(order, ranges)
  claim 1 <= result.range_count <= order.size
  claim are_pieces_of(pieces, order[..result.range_count], ranges)
  claim every k in 1..pieces.size { pieces[k].offset - pieces[k - 1].end() < wide_gap }
  claim every k in result.range_count..order.size {
    ranges[order[k]].offset > pieces[pieces.size - 1].end()
  }

  claim every profile: Profile {
    cost_apart(pieces, profile) <= cost_apart_at(order[..result.range_count], ranges, profile)
  }

  claim if not result.is_merged {
    pieces.size == result.range_count and every k, piece in pieces { piece == ranges[order[k]] }
  }

  var covered_to = ranges[order[0]].offset, next = 0, is_trimmed = false
  pieces.clear()
  while next < order.size and ranges[order[next]].offset - covered_to < wide_gap {
    decreases order.size - next
    invariant 0 <= next <= order.size and pieces.size <= next
    invariant if next == 0 {
      covered_to == ranges[order[0]].offset
    } else {
      are_pieces_of(pieces, order[..next], ranges)
        and covered_to == pieces[pieces.size - 1].end()
        and pieces[pieces.size - 1].offset <= covered_to
        and every k in next..order.size {
          ranges[order[k]].offset >= pieces[pieces.size - 1].offset
        }
    }

    invariant every j in 0..pieces.size {
      every i in 0..j { pieces[i].offset <= pieces[j].offset }
    }

    // Of the ranges that could hold the next wanted byte, take the one that reaches furthest.
    spec first = next
    var longest = ranges[order[next]]
    offset = max(covered_to, longest.offset)
    next += 1
    while next < order.size and ranges[order[next]].offset <= offset {
      invariant first < next <= order.size and any k in first..next { longest == ranges[order[k]] }
      invariant every profile: Profile {
        cost_apart_at(order[..first], ranges, profile) + costs.cost_alone(longest.size, profile)
          <= cost_apart_at(order[..next], ranges, profile)
      }

      invariant every k in first..next {
        ranges[order[k]].offset <= offset and ranges[order[k]].end() <= longest.end()
      }

      if ranges[order[next]].end() > longest.end() { longest = ranges[order[next]] }
      next += 1
    }

    if longest.end() <= offset { continue }
    skipped = offset - longest.offset
    proof costs.fewer_bytes_cost_less(longest.size - skipped, longest.size)
    tail = Range { ..longest, offset, size: longest.size - skipped, at: longest.at + skipped }
    if edit pieces.last() is some(last) and last.touches(tail) {
      proof costs.joined_bytes_cost_less(last.size, tail.size)
      last.size += tail.size
    } else {
      pieces.push(tail)
    }

    is_trimmed |= skipped > 0
    covered_to = longest.end()
  }

  Cluster { range_count: next, is_merged: is_trimmed | (pieces.size < next) }
}
