// Sorts indexes by a number, without moving the items that they stand for. Each key is packed above
// its index in a *word*, and words are plain numbers, which vectors can sort.
part proofs/ordering

import parallel
import sorted/numbers

// Every key is from `lowest` to `highest`.
pub data KeySpan { lowest: Size, highest: Size }

// A sort on several cores splits the indexes into parts, and the keys into buckets by their top
// bits.
const max_parts = 16
const max_bucket_bits = 10

pub spec fn has_each_index(order: [Size], count: Int) -> Bool {
  order.size == count
    and (every index in order { index < count })
    and every index in 0..count { order.has(index) }
}

// Indexes whose keys tie are in their own order.
pub spec fn keys_rise(order: [Size], keys: [Size]) -> Bool {
  (every index in order { index < keys.size }) and every j in 0..order.size {
    every i in 0..j {
      keys[order[i]] < keys[order[j]] or (keys[order[i]] == keys[order[j]] and order[i] < order[j])
    }
  }
}

// Returns the numbers in `0..count` in order of their keys, and in their own order where keys tie.
// It uses several cores if there are more than a few batches of them. `keys` lists what `key`
// gives, for proofs.
pub fn sorted_indexes(
  count: Size,
  span: KeySpan,
  batch_size: Int,
  key: pure fn(Size) -> Size,
  keys: ProofOnly<List<Size>>,
) -> List<Size> {
  require batch_size >= 1
  proved require keys.size == count and every index in 0..count { key(index) == keys[index] }
  proved require every value in keys { span.lowest <= value <= span.highest }
  claim has_each_index(result, count) and keys_rise(result, keys)

  if count == 0 { return [] }
  index_bits = u64(count).bit_width()
  key_bits = u64(span.highest - span.lowest).bit_width()
  if index_bits + key_bits > 64 {
    return plain_order(List<Size>.filled_by(count, index => key(index)))
  }

  index_mask = (u64(1) << index_bits) - 1
  spec all = packed(keys, span.lowest, index_bits)
  proof words_stand_for_keys(keys, span, index_bits, key_bits)

  batch_count = count / batch_size
  if batch_count <= 1 {
    var words = pack(0, count, span.lowest, index_bits, key)
    prove words == all
    numbers.sort_u64s(edit words)
    proof unpacks_all(all, words, index_mask)
    return words.map(word => Size(word & index_mask))
  }

  bucket_bits = min(u64(batch_count).bit_width() + 2, min(max_bucket_bits, index_bits))
  shift = index_bits + key_bits - bucket_bits
  part_count = min(batch_count, max_parts)
  bounds = even_bounds(count, part_count)
  prove every word in all { bucket_of(word, shift) < 1 << bucket_bits } by {
    bucket_exists(word, shift, bucket_bits)
  }

  parts = parallel.filled_by(part_count, part => {
    words = pack(bounds[part], bounds[part + 1], span.lowest, index_bits, key)
    prove words == all[bounds[part]..bounds[part + 1]]
    Buckets(words, 1 << bucket_bits, shift)
  })

  proof parts_join(parts, all, bounds, part_count)
  sort_buckets(parts, count, index_mask, proof_only(all))
}

// The same order, for keys that are too wide to pack.
fn plain_order(keys: [Size]) -> List<Size> {
  claim has_each_index(result, keys.size) and keys_rise(result, keys)

  var order = List<Size>.filled_by(keys.size, index => index)
  order.sort_by_int(index => keys[index])
  order
}

// Divides `0..count` into parts of about the same size. Part k is `result[k]..result[k + 1]`.
pub fn even_bounds(count: Size, part_count: Size) -> List<Size> {
  require 1 <= part_count <= max_parts
  claim result.size == part_count + 1 and result[0] == 0 and result[part_count] == count
  claim every part in 0..part_count { result[part] <= result[part + 1] <= count }

  List<Size>.filled_by(part_count + 1, part => count * part / part_count)
}

fn pack(
  start: Size,
  end: Size,
  lowest_key: Size,
  index_bits: Int,
  key: pure fn(Size) -> Size,
) -> List<u64> {
  claim result.size == end - start
  claim every at in 0..end - start {
    result[at] == word_of(key(start + at) - lowest_key, start + at, index_bits)
  }

  List.filled_by(
    end - start,
    at => (u64(key(start + at) - lowest_key) << index_bits) | u64(start + at),
  )
}

// Bucket k is `words[bounds[k]..bounds[k + 1]]`.
type Buckets {
  words: List<u64>,
  bounds: List<Int>,
  unsorted: ProofOnly<List<u64>>,
  shift: ProofOnly<Int>,
}
  claim 0 <= @shift < 64 and @bounds.size >= 2 and @words.size == @unsorted.size
  claim every word in @unsorted { bucket_of(word, @shift) < @bounds.size - 1 }
  claim every bucket, bound in @bounds { bound == count_below(@unsorted, bucket, @shift) }
  claim every bucket in 0..@bounds.size - 1 {
    @bounds[bucket] <= @bounds[bucket + 1]
      and @words[@bounds[bucket]..@bounds[bucket + 1]] == in_bucket(@unsorted, bucket, @shift)
  }

// Puts each word in the bucket `word >> shift`, and keeps their order.
fn Buckets.new(unsorted: [u64], bucket_count: Size, shift: Int) -> Buckets {
  proved require 0 <= shift < 64 and bucket_count >= 1
  proved require every word in unsorted { bucket_of(word, shift) < bucket_count }
  claim result.unsorted == unsorted
    and result.shift == shift
    and result.bounds.size == bucket_count + 1

  var bounds = List.filled(bucket_count + 1, 0)
  for word in unsorted { bounds[Int(word >> shift)] += 1 }

  prove every bucket in 0..bounds.size {
    count_below(unsorted, bucket + 1, shift)
      == count_below(unsorted, bucket, shift) + in_bucket(unsorted, bucket, shift).size
  }

  for bucket in 1..bounds.size {
    invariant every done in 0..bucket { bounds[done] == count_below(unsorted, done + 1, shift) }
    invariant every later in bucket..bounds.size {
      bounds[later] == in_bucket(unsorted, later, shift).size
    }

    bounds[bucket] += bounds[bucket - 1]
  }

  // Each bound is now its bucket's end, and moves down to its start.
  var words = List.filled(unsorted.size, u64(0))
  spec ends = bounds
  prove every j in 0..ends.size {
    every i in 0..j { ends[i] <= count_below(unsorted, j, shift) }
  }

  for at, word in reverse unsorted {
    invariant every bucket in 0..ends.size {
      bounds[bucket]
        == count_below(unsorted, bucket, shift) + in_bucket(unsorted[..at], bucket, shift).size
    }

    invariant every bucket in 0..ends.size {
      bounds[bucket] <= ends[bucket]
        and words[bounds[bucket]..ends[bucket]] == in_bucket(unsorted[at..], bucket, shift)
    }

    edit bound = bounds[Int(word >> shift)]
    bound -= 1
    words[bound] = word
  }

  Buckets { words, bounds, unsorted: proof_only(unsorted), shift: proof_only(shift) }
}

// Collects each bucket from all the parts, sorts it, and unpacks its indexes.
fn sort_buckets(
  parts: [Buckets],
  count: Size,
  index_mask: u64,
  all: ProofOnly<List<u64>>,
) -> List<Size> {
  proved require parts.size >= 1 and all == joined(parts) and count == all.size
  proved require every part in parts {
    part.shift == parts[0].shift and part.bounds.size == parts[0].bounds.size
  }

  proved require every index, word in all { word & index_mask == index }
  claim has_each_index(result, count) and words_rise(result, all)

  spec shift = parts[0].shift
  bounds = List.filled_by(parts[0].bounds.size, bucket => parts.sum(part => part.bounds[bucket]))
  prove every bucket, bound in bounds { bound == count_below(all, bucket, shift) } by {
    bounds_add_up(parts, bucket, shift)
  }

  proof all_in_buckets(parts, bounds.size - 1, shift)
  var order = List<Size>.filled(count, 0)
  parallel.parts(edit order, bounds, (bucket, edit indexes) => {
    invariant order.size == count and lists_buckets(order[..bounds[bucket]], all, 0, bucket, shift)

    spec earlier = order[..bounds[bucket]]
    var words = List<u64>()
    words.reserve(indexes.size)
    for done, part in parts {
      invariant words == in_bucket(joined(parts[..done]), bucket, shift)

      words.extend(part.words[part.bounds[bucket]..part.bounds[bucket + 1]])
    }

    if not words.is_sorted() { numbers.sort_u64s(edit words) }
    proof one_more_bucket(all, bucket, shift)
    for at, word in words { indexes[at] = Size(word & index_mask) }
    proof unpacks_bucket(all, words, indexes, bucket, shift, index_mask)
    proof lists_join(earlier, indexes, all, bucket, shift)
  })

  order
}
