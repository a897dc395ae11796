// Why the summaries of two parts add up to that of the whole.
part of summary

spec fn Extent.holds(self, other: Extent) -> Bool { @start <= other.start and other.end <= @end }

spec fn Summary.is_join_of(self, earlier: Summary, later: Summary) -> Bool {
  @empty_count == earlier.empty_count + later.empty_count
    and @total_size == earlier.total_size + later.total_size
    and @longest == max(earlier.longest, later.longest)
    and @lowest_offset == min(earlier.lowest_offset, later.lowest_offset)
    and @highest_offset == max(earlier.highest_offset, later.highest_offset)
    and @is_in_file_order
      == (earlier.is_in_file_order
        and later.is_in_file_order
        and earlier.highest_offset <= later.lowest_offset)
    and @extents.size == max(earlier.extents.size, later.extents.size)
    and (every i in 0..earlier.extents.size { @extents[i].holds(earlier.extents[i]) })
    and (every i in 0..later.extents.size { @extents[i].holds(later.extents[i]) })
    and (not @fills_in_order
      or (earlier.fills_in_order
        and later.fills_in_order
        and every i in 0..min(earlier.extents.size, later.extents.size) {
          earlier.extents[i].end <= later.extents[i].start
        }))
}

proof fn joined(earlier: Summary, later: Summary, both: Summary, first: [Range], second: [Range]) {
  require earlier.describes(first), later.describes(second), both.is_join_of(earlier, later)
  claim both.describes(first + second)
}
