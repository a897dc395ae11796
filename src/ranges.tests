fn range(offset: Size, size: Size, buffer: Size, at: Size) -> Range {
  Range { offset, size, buffer, at }
}

test "destinations that touch, or are in different buffers, don't clash" {
  expect find_overlap([range(0, 4, 0, 4), range(50, 4, 0, 0), range(90, 8, 1, 0)]) is :apart
}

test "the same bytes may be sent to the same place twice" {
  expect find_overlap([range(10, 4, 0, 0), range(10, 4, 0, 0), range(12, 6, 0, 2)]) is :shared
}

test "a clash is found behind a shorter or an empty destination" {
  expect find_overlap([range(0, 9, 0, 0), range(1, each(0, 2), 0, 1), range(70, 1, 0, 8)])
    == :clash(0, 2)
}

type Few = Int where 0 <= it <= 5

fn clash(a: Range, b: Range) -> Bool {
  for i in 0..a.size {
    for j in 0..b.size {
      if a.buffer == b.buffer and a.at + i == b.at + j and a.offset + i != b.offset + j {
        return true
      }
    }
  }

  false
}

test "a clash is found exactly when one byte is given two meanings" (
  drawn: [(Few, Few, Few, Few)],
) {
  // A range that clashes is dropped again, so that long lists with no clash are tried too.
  var ranges = List<Range>()
  for (offset, size, buffer, at) in drawn {
    added = range(offset, size, buffer % 2, at)
    expected = ranges.any(other => clash(other, added))
    ranges.push(added)
    found = find_overlap(ranges)
    expect (found is :clash(_, _)) == expected
    if found is :clash(first, second) {
      expect first < second and clash(ranges[first], ranges[second])
      _ = ranges.pop()
    }
  }
}
