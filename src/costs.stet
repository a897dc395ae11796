// Says what reads cost, and what separate fetches would. Only claims use this.
import ./layout { Read }
import ./packing { are_close }
import ./profile { Profile }
import ./ranges { Range, ranges_at }

pub spec fn cost_of(reads: [Read], profile: Profile) -> Int {
  reads.sum(request => profile.request_cost + profile.byte_cost * request.size)
}

pub spec fn cost_apart(ranges: [Range], profile: Profile) -> Int {
  ranges.sum(range => cost_alone(range.size, profile))
}

// The same, for the ranges that have these indexes.
pub spec fn cost_apart_at(indexes: [Size], ranges: [Range], profile: Profile) -> Int {
  indexes.sum(index => cost_alone(ranges.get(index)?.size else 0, profile))
}

// What it costs to fetch some bytes by themselves, in as few reads as they fit in.
pub spec fn cost_alone(size: Size, profile: Profile) -> Int {
  claim result >= 0

  profile.request_cost * reads_needed(size, profile.max_read_size) + profile.byte_cost * size
}

pub spec fn reads_needed(size: Int, limit: Int) -> Int {
  claim result >= 0
  claim if limit >= 1 and size >= 1 { (result - 1) * limit < size <= result * limit }

  if size <= 0 or limit <= 0 { 0 } else { (size - 1) / limit + 1 }
}

pub proof fn totals_price_reads(reads: [Read], profile: Profile) {
  claim cost_of(reads, profile)
    == profile.request_cost * reads.size + profile.byte_cost * reads.sum(request => request.size)

  if reads.size > 0 { totals_price_reads(reads[..reads.size - 1], profile) }
}

pub proof fn totals_price_short_ranges(ranges: [Range], profile: Profile) {
  require every range in ranges { range.size <= profile.max_read_size }
  claim cost_apart(ranges, profile)
    == profile.request_cost * (ranges.size - ranges.count(range => range.size == 0))
      + profile.byte_cost * ranges.sum(range => range.size)

  if ranges.size > 0 {
    totals_price_short_ranges(ranges[..ranges.size - 1], profile)
  }
}

pub proof fn after_some_reads(size: Int, reads: Int, limit: Int) {
  require limit >= 1, 0 <= reads <= reads_needed(size, limit)
  claim reads_needed(size - reads * limit, limit) == reads_needed(size, limit) - reads
}

pub proof fn longest_read_is_enough(size: Size, profile: Profile) {
  claim reads_needed(size, profile.longest_read()) == reads_needed(size, profile.max_read_size)
}

pub proof fn fewer_bytes_cost_less(fewer: Size, size: Size) {
  require fewer <= size
  claim every profile: Profile { cost_alone(fewer, profile) <= cost_alone(size, profile) }
}

pub proof fn joined_bytes_cost_less(first: Size, second: Size) {
  require first + second <= Size.largest()
  claim every profile: Profile {
    cost_alone(first + second, profile) <= cost_alone(first, profile) + cost_alone(second, profile)
  } by {
    spec limit = profile.max_read_size
    prove reads_needed(first + second, limit)
      <= reads_needed(first, limit) + reads_needed(second, limit)
  }
}

pub proof fn same_cost_by_index(indexes: [Size], ranges: [Range], profile: Profile) {
  claim cost_apart(ranges_at(indexes, ranges), profile) == cost_apart_at(indexes, ranges, profile)
}

// No gap in a cluster costs more than the request that it saves.
pub proof fn one_read_costs_less(chunks: [Range], profile: Profile) {
  require chunks.size >= 1, are_close(chunks, profile.wide_gap())

  spec last = chunks.size - 1
  claim profile.request_cost + profile.byte_cost * (chunks[last].end() - chunks[0].offset)
    <= cost_apart(chunks, profile)

  if last > 0 {
    one_read_costs_less(chunks[..last], profile)
    prove profile.byte_cost * (chunks[last].offset - chunks[last - 1].end()) <= profile.request_cost
  }
}

// No range is counted twice.
pub proof fn some_ranges_cost_less(indexes: [Size], ranges: [Range], profile: Profile) {
  require every j in 0..indexes.size {
    every i in 0..j { indexes[i] != indexes[j] }
  }

  claim cost_apart_at(indexes, ranges, profile) <= cost_apart(ranges, profile)
  decreases indexes.size

  if indexes.last() is some(index) {
    others = indexes[..indexes.size - 1]
    if index < ranges.size {
      emptied = ranges.with_item_at(index, Range { offset: 0, size: 0 })
      some_ranges_cost_less(others, emptied, profile)
    } else {
      some_ranges_cost_less(others, ranges, profile)
    }
  }
}
