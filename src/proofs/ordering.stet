// Why packed words sort as their keys do, and why sorting by buckets loses none.
part of ordering

spec fn word_of(key: Int, index: Int, index_bits: Int) -> u64 {
  if 0 <= index_bits < 64 { (u64.wrap(key) <<% index_bits) | u64.wrap(index) } else { 0 }
}

spec fn packed(keys: [Size], lowest: Size, index_bits: Int) -> [u64] {
  range_list(0, keys.size)
    .map(index => word_of((keys.get(index) else 0) - lowest, index, index_bits))
}

spec fn bucket_of(word: u64, shift: Int) -> Int {
  if 0 <= shift < 64 { Int(word >> shift) } else { 0 }
}

spec fn in_bucket(words: [u64], bucket: Int, shift: Int) -> [u64] {
  words.filter(word => bucket_of(word, shift) == bucket)
}

spec fn count_below(words: [u64], bucket: Int, shift: Int) -> Int {
  words.count(word => bucket_of(word, shift) < bucket)
}

spec fn joined(parts: [Buckets]) -> [u64] { parts.flat_map(part => part.unsorted) }

spec fn words_rise(order: [Size], all: [u64]) -> Bool {
  (every index in order { index < all.size }) and every j in 0..order.size {
    every i in 0..j { all[order[i]] < all[order[j]] }
  }
}

// `order` has the indexes of just the words in the buckets `first..end`, in order.
spec fn lists_buckets(order: [Size], all: [u64], first: Int, end: Int, shift: Int) -> Bool {
  opaque

  words_rise(order, all)
    and (every index in order { first <= bucket_of(all[index], shift) < end })
    and every index, word in all {
      not first <= bucket_of(word, shift) < end or order.has(index)
    }
}

proof fn word_unpacks(key: u64, index: u64, index_bits: u8, key_bits: u8) {
  require 1 <= index_bits <= 57, key_bits <= 57, index_bits + key_bits <= 64
  require key < u64(1) << key_bits, index < u64(1) << index_bits

  spec word = (key <<% index_bits) | index
  claim word & ((u64(1) << index_bits) - 1) == index by bits
  claim index_bits + key_bits == 64 or word < u64(1) << (index_bits + key_bits) by bits
}

proof fn words_compare(
  key: u64,
  index: u64,
  later_key: u64,
  later_index: u64,
  index_bits: u8,
  key_bits: u8,
) {
  require 1 <= index_bits <= 57, key_bits <= 57, index_bits + key_bits <= 64
  require key < u64(1) << key_bits, index < u64(1) << index_bits
  require later_key < u64(1) << key_bits, later_index < u64(1) << index_bits
  claim if ((key <<% index_bits) | index) < ((later_key <<% index_bits) | later_index) {
    key < later_key or (key == later_key and index < later_index)
  } by bits
}

proof fn words_stand_for_keys(keys: [Size], span: KeySpan, index_bits: Int, key_bits: Int) {
  require 1 <= index_bits <= 57, 0 <= key_bits <= 57, index_bits + key_bits <= 64
  require keys.size < 1 << index_bits, span.highest - span.lowest < 1 << key_bits
  require every key in keys { span.lowest <= key <= span.highest }

  spec all = packed(keys, span.lowest, index_bits)
  claim every index, word in all {
    word & ((u64(1) << index_bits) - 1) == index and word < 1 << (index_bits + key_bits)
  }

  claim every j in 0..keys.size {
    every i in 0..keys.size {
      if all[i] < all[j] { keys[i] < keys[j] or (keys[i] == keys[j] and i < j) }
    }
  }

  prove every index, word in all {
    word & ((u64(1) << index_bits) - 1) == index and word < 1 << (index_bits + key_bits)
  } by {
    word_unpacks(u64(keys[index] - span.lowest), u64(index), u8(index_bits), u8(key_bits))
  }

  prove every j in 0..keys.size {
    every i in 0..keys.size {
      if all[i] < all[j] { keys[i] < keys[j] or (keys[i] == keys[j] and i < j) }
    }
  } by {
    words_compare(
      u64(keys[i] - span.lowest),
      u64(i),
      u64(keys[j] - span.lowest),
      u64(j),
      u8(index_bits),
      u8(key_bits),
    )
  }
}

proof fn bucket_exists(word: u64, shift: Int, bucket_bits: Int) {
  require 0 <= shift < 64, 0 <= bucket_bits <= max_bucket_bits, word < 1 << (shift + bucket_bits)
  claim bucket_of(word, shift) < 1 << bucket_bits
}

proof fn one_more_bucket(words: [u64], bucket: Int, shift: Int) {
  claim count_below(words, bucket + 1, shift)
    == count_below(words, bucket, shift) + in_bucket(words, bucket, shift).size
}

proof fn parts_join(parts: [Buckets], all: [u64], bounds: [Size], done: Int) {
  require bounds.size == parts.size + 1, bounds[0] == 0, 0 <= done <= parts.size
  require every part in 0..parts.size {
    bounds[part] <= bounds[part + 1] <= all.size
      and parts[part].unsorted == all[bounds[part]..bounds[part + 1]]
  }

  claim bounds[done] <= all.size and joined(parts[..done]) == all[..bounds[done]]

  if done > 0 { parts_join(parts, all, bounds, done - 1) }
}

proof fn bounds_add_up(parts: [Buckets], bucket: Int, shift: Int) {
  require bucket >= 0, every part in parts { part.shift == shift and bucket < part.bounds.size }
  claim parts.sum(part => part.bounds.get(bucket) else 0)
    == count_below(joined(parts), bucket, shift)
}

proof fn all_in_buckets(parts: [Buckets], bucket_count: Int, shift: Int) {
  require every part in parts { part.shift == shift and part.bounds.size == bucket_count + 1 }
  claim every word in joined(parts) { bucket_of(word, shift) < bucket_count }
}

proof fn unpacks_all(all: [u64], words: [u64], index_mask: u64) {
  require all.size <= 1 << 56, every index, word in all { word & index_mask == index }
  require is_permutation(words, all), every i in 1..words.size { words[i - 1] <= words[i] }
  claim every word in words {
    word & index_mask < all.size and all[Int(word & index_mask)] == word
  }

  claim every j in 0..words.size {
    every i in 0..j { words[i] < words[j] }
  }

  claim every word in all { words.has(word) }
}

proof fn unpacks_bucket(
  all: [u64],
  words: [u64],
  indexes: [Size],
  bucket: Int,
  shift: Int,
  index_mask: u64,
) {
  require every index, word in all { word & index_mask == index }
  require is_permutation(words, in_bucket(all, bucket, shift)),
    every i in 1..words.size { words[i - 1] <= words[i] }
  require indexes.size == words.size, every at, word in words { indexes[at] == word & index_mask }
  claim lists_buckets(indexes, all, bucket, bucket + 1, shift)

  // These keep the search short.
  prove every word in words {
    bucket_of(word, shift) == bucket
      and word & index_mask < all.size
      and all[Int(word & index_mask)] == word
  }

  prove every j in 0..words.size {
    every i in 0..j { words[i] < words[j] }
  }

  // And none of the bucket's words is lost.
  prove every word in all { bucket_of(word, shift) != bucket or words.has(word) }
}

proof fn lists_join(earlier: [Size], later: [Size], all: [u64], bucket: Int, shift: Int) {
  require 0 <= bucket, 0 <= shift < 64
  require lists_buckets(earlier, all, 0, bucket, shift),
    lists_buckets(later, all, bucket, bucket + 1, shift)
  claim lists_buckets(earlier + later, all, 0, bucket + 1, shift)
}
