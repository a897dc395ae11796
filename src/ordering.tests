import random

test "the order is that of a stable sort, however wide the keys are" (seed: u32) {
  var rng = random.new(seed)
  step = each(1, 1 << 30, Size.largest() / 64)
  keys = List<Size>.filled_by(rng.below(300), _ => rng.below(65) * step)
  expect sorted_indexes(keys.size, keys.max() else 0, index => keys[index])
    == List<Size>.filled_by(keys.size, index => index).sorted_by(index => keys[index])
}
