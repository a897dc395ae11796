// Says what reads cost, and what separate fetches would. Only claims use this.
import ./layout { Read }
import ./profile { Profile }
import ./ranges { Range }

pub spec fn cost_of(reads: [Read], profile: Profile) -> Int {
  reads.sum(request => profile.request_cost + profile.byte_cost * request.size)
}

pub spec fn cost_apart(ranges: [Range], profile: Profile) -> Int {
  ranges.sum(range => cost_alone(range.size, profile))
}

// What it costs to fetch some bytes by themselves, in as few reads as they fit in.
pub spec fn cost_alone(size: Size, profile: Profile) -> Int {
  claim result >= 0

  profile.request_cost * reads_needed(size, profile.max_read_size) + profile.byte_cost * size
}

pub spec fn reads_needed(size: Int, limit: Int) -> Int {
  claim result >= 0
  claim if limit >= 1 and size >= 1 { (result - 1) * limit < size <= result * limit }

  if size <= 0 or limit <= 0 { 0 } else { (size - 1) / limit + 1 }
}

pub proof fn totals_price_reads(reads: [Read], profile: Profile) {
  claim cost_of(reads, profile)
    == profile.request_cost * reads.size + profile.byte_cost * reads.sum(request => request.size)

  if reads.size > 0 { totals_price_reads(reads[..reads.size - 1], profile) }
}

pub proof fn totals_price_short_ranges(ranges: [Range], profile: Profile) {
  require every range in ranges { range.size <= profile.max_read_size }
  claim cost_apart(ranges, profile)
    == profile.request_cost * (ranges.size - ranges.count(range => range.size == 0))
      + profile.byte_cost * ranges.sum(range => range.size)

  if ranges.size > 0 {
    totals_price_short_ranges(ranges[..ranges.size - 1], profile)
  }
}

pub proof fn after_some_reads(size: Int, reads: Int, limit: Int) {
  require limit >= 1, 0 <= reads <= reads_needed(size, limit)
  claim reads_needed(size - reads * limit, limit) == reads_needed(size, limit) - reads
}

pub proof fn longest_read_is_enough(size: Size, profile: Profile) {
  claim reads_needed(size, profile.longest_read()) == reads_needed(size, profile.max_read_size)
}
