const store = Profile { request_cost: 100, byte_cost: 2, max_read_size: 10, max_segments: 1 }

fn cost_of_sizes(sizes: [Int]) -> Int? {
  store.separate_cost(sizes.map(size => Range { offset: 0, size }))
}

test cost_of_sizes {
  []     => 0
  [0]    => 0
  [10]   => 120
  [11]   => 222
  [3, 3] => 212
}

test "a cost that's too large for an Int is none" {
  expect cost_of_sizes([1 << 56; 10]) is not none
  expect cost_of_sizes([1 << 56; 11]) is none
}

fn dear_and_wide_gaps(request_cost: Size, byte_cost: Size) -> (Int, Int) {
  profile = Profile { ..store, request_cost, byte_cost }
  (profile.dear_gap(), profile.wide_gap())
}

test dear_and_wide_gaps {
  7, 2   => (4, 4)
  100, 2 => (50, 10)
  0, 2   => (1, 1)
  7, 0   => (0x100_0000_0000_0000, 10)
  0, 0   => (1, 10)
}
