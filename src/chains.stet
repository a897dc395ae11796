// Joins ranges that touch, or whose destinations overlap, into *chains*. One entry or one copy can
// fill a whole chain.
import ./cover { is_chunk }
import ./ranges { Range, is_by_offset }

// The chains rise by offset, only put bytes where they're wanted, and cover the served ranges.
pub spec fn are_chains_of(chains: [Range], served: [Size], kept: [Range]) -> Bool {
  (every j, chain in chains {
    is_chunk(chain, kept) and every i in 0..j { chains[i].offset <= chain.offset }
  })
    and every index in served {
      index < kept.size and any chain in chains { includes(chain, kept[index]) }
    }
}

// The chain sends all of the range's bytes where the range does.
spec fn includes(chain: Range, range: Range) -> Bool {
  chain.offset <= range.offset
    and range.end() <= chain.end()
    and chain.buffer == range.buffer
    and chain.at - chain.offset == range.at - range.offset
}

// The chains of the ranges in `served`, in order of their offsets.
pub fn join_chains(served: [Size], ranges: [Range], kept: ProofOnly<List<Range>>) -> List<Range> {
  proved require is_by_offset(served, kept)
  proved require every index in served { index < ranges.size and ranges[index] == kept[index] }
  claim are_chains_of(result, served, kept)

  var chains = List<Range>(), latest = Map<(Size, Int), Size>()
  for done, index in served {
    invariant are_chains_of(chains, served[..done], kept)
    invariant every chain in chains { done > 0 and chain.offset <= kept[served[done - 1]].offset }
    invariant every key, k in latest { k < chains.size and alignment(chains[k]) == key }

    range = ranges[index]
    if latest.get(alignment(range)) is some(k) and range.offset <= chains[k].end() {
      chains[k].size = max(chains[k].size, range.end() - chains[k].offset)
    } else {
      latest[alignment(range)] = chains.size
      chains.push(range)
    }
  }

  chains
}

// Only ranges that agree on this can be in one chain.
pub fn alignment(range: Range) -> (Size, Int) { (range.buffer, range.at - range.offset) }
