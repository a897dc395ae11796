// Sorts indexes by a number, without moving the items that they stand for. Each key is packed above
// its index in a *word*, and words are plain numbers, which vectors can sort.
import parallel
import sorted/numbers

// Every key is from `lowest` to `highest`.
pub data KeySpan { lowest: Size, highest: Size }

// A sort on several cores splits the indexes into parts, and the keys into buckets by their top
// bits.
const max_parts = 16
const max_bucket_bits = 10

// Returns the numbers in `0..count` in order of their keys, and in their own order where keys tie.
// It uses several cores if there are more than a few batches of them.
pub fn sorted_indexes(
  count: Size,
  span: KeySpan,
  batch_size: Int,
  key: pure fn(Size) -> Size,
) -> List<Size> {
  require batch_size >= 1

  if count == 0 { return [] }
  index_bits = u64(count).bit_width()
  key_bits = u64(span.highest - span.lowest).bit_width()
  if index_bits + key_bits > 64 {
    var order = List<Size>.filled_by(count, index => index)
    order.sort_by_int(index => key(index))
    return order
  }

  index_mask = (u64(1) << index_bits) - 1
  batch_count = count / batch_size
  if batch_count <= 1 {
    var words = pack(0, count, span.lowest, index_bits, key)
    numbers.sort_u64s(edit words)
    return words.map(word => Size(word & index_mask))
  }

  bucket_bits = min(u64(batch_count).bit_width() + 2, min(max_bucket_bits, index_bits))
  shift = index_bits + key_bits - bucket_bits
  part_count = min(batch_count, max_parts)
  parts = parallel.filled_by(part_count, part => {
    words =
      pack(count * part / part_count, count * (part + 1) / part_count, span.lowest, index_bits, key)
    Buckets(words, 1 << bucket_bits, shift)
  })

  sort_buckets(parts, count, index_mask)
}

// Divides `0..count` into parts of about the same size. Part k is `result[k]..result[k + 1]`.
pub fn even_bounds(count: Size, part_count: Size) -> List<Size> {
  require 1 <= part_count <= max_parts
  claim result.size == part_count + 1 and result[0] == 0 and result[part_count] == count
  claim every part in 0..part_count { result[part] <= result[part + 1] <= count }

  List<Size>.filled_by(part_count + 1, part => count * part / part_count)
}

fn pack(
  start: Size,
  end: Size,
  lowest_key: Size,
  index_bits: Int,
  key: pure fn(Size) -> Size,
) -> List<u64> {
  List.filled_by(
    end - start,
    at => (u64(key(start + at) - lowest_key) << index_bits) | u64(start + at),
  )
}

// Bucket k is `words[bounds[k]..bounds[k + 1]]`.
data Buckets { words: List<u64>, bounds: List<Int> }

// Puts each word in the bucket `word >> shift`, and keeps their order.
fn Buckets.new(unsorted: [u64], bucket_count: Size, shift: Int) -> Buckets {
  var bounds = List.filled(bucket_count + 1, 0)
  for word in unsorted { bounds[Int(word >> shift)] += 1 }
  for bucket in 1..bounds.size { bounds[bucket] += bounds[bucket - 1] }

  // Each bound is now its bucket's end, and moves down to its start.
  var words = List.filled(unsorted.size, u64(0))
  for word in reverse unsorted {
    edit bound = bounds[Int(word >> shift)]
    bound -= 1
    words[bound] = word
  }

  Buckets { words, bounds }
}

// Collects each bucket from all the parts, sorts it, and unpacks its indexes.
fn sort_buckets(parts: [Buckets], count: Size, index_mask: u64) -> List<Size> {
  bounds = List.filled_by(parts[0].bounds.size, bucket => parts.sum(part => part.bounds[bucket]))
  var order = List<Size>.filled(count, 0)
  parallel.parts(edit order, bounds, (bucket, edit indexes) => {
    var words = List<u64>()
    words.reserve(indexes.size)
    for part in parts {
      words.extend(part.words[part.bounds[bucket]..part.bounds[bucket + 1]])
    }

    if not words.is_sorted() { numbers.sort_u64s(edit words) }
    for at, word in words { indexes[at] = Size(word & index_mask) }
  })

  order
}
