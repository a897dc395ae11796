// What one pass over the caller's ranges finds out, so that later stages needn't each make one.
import ./ranges { Range }

pub data Summary {
  empty_count: Size,
  total_size: i128,
  longest: Size,
  highest_offset: Size,
  is_in_file_order: Bool,
  // How long each buffer has to be. It's only known if each destination comes after the last one in
  // its buffer, as most callers' do, and then none of them can clash.
  buffer_sizes: List<Size>?,
}

pub fn Summary.new(ranges: [Range]) -> Summary {
  var empty_count = 0, total_size: i128 = 0, longest: Size = 0, highest_offset: Size = 0
  var is_in_file_order = true, fills_in_order = true, filled_to = List<Size>()
  for range in ranges {
    empty_count += Int(range.size == 0)
    total_size += range.size
    longest = max(longest, range.size)
    is_in_file_order &= range.offset >= highest_offset
    highest_offset = max(highest_offset, range.offset)

    if range.buffer >= filled_to.size {
      // A buffer's index may be huge, and mustn't decide how much memory this takes.
      if range.buffer >= ranges.size {
        fills_in_order = false
        continue
      }

      filled_to.grow_to(range.buffer + 1, 0)
    }

    fills_in_order &= range.at >= filled_to[range.buffer]
    filled_to[range.buffer] = range.at + range.size
  }

  buffer_sizes: List<Size>? = if fills_in_order { filled_to } else { none }
  Summary { empty_count, total_size, longest, highest_offset, is_in_file_order, buffer_sizes }
}
