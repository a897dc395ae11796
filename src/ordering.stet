// Sorts indexes by a number, without moving the items that they stand for.
import sorted/numbers

// Returns the numbers in `0..count` in order of their keys, and in their own order where keys tie.
pub fn sorted_indexes(count: Size, highest_key: Size, key: pure fn(Size) -> Size) -> List<Size> {
  index_bits = u64(count).bit_width()
  if index_bits + u64(highest_key).bit_width() > 64 {
    var order = List<Size>.filled_by(count, index => index)
    order.sort_by_int(index => key(index))
    return order
  }

  // With each key packed above its index, these are plain numbers, which vectors can sort.
  var packed = List.filled_by(count, index => (u64(key(index)) << index_bits) | u64(index))
  numbers.sort_u64s(edit packed)
  index_mask = (u64(1) << index_bits) - 1
  packed.map(word => Size(word & index_mask))
}
