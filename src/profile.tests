const store = Profile { request_cost: 100, byte_cost: 2, max_read_size: 10, max_segments: 1 }

fn cost_of_sizes(sizes: [Int]) -> Int? {
  store.separate_cost(sizes.map(size => Range { offset: 0, size }))
}

test cost_of_sizes {
  []     => 0
  [0]    => 0
  [10]   => 120
  [11]   => 222
  [3, 3] => 212
}

test "a cost that's too large for an Int is none" {
  expect cost_of_sizes([1 << 56; 10]) is not none
  expect cost_of_sizes([1 << 56; 11]) is none
}
