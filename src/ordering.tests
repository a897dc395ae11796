import random

test "the order is that of a stable sort, however wide the keys are and however it's divided" (
  seed: u32,
) {
  var rng = random.new(seed)
  step = each(0, 1, 1 << 30, Size.largest() / 64)
  keys = List<Size>.filled_by(rng.below(300), _ => rng.below(65) * step)
  span = KeySpan { lowest: keys.min() else 0, highest: keys.max() else 0 }
  expect sorted_indexes(keys.size, span, 1 << rng.below(9), index => keys[index], proof_only(keys))
    == List<Size>.filled_by(keys.size, index => index).sorted_by(index => keys[index])
}
