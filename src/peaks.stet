// A list of heights that can change, in which the next one above some level is quick to find.
//
// The middle place is the root of a tree, and the two sides are its subtrees. Each place's *peak*
// is the greatest height in its tree.

pub type Peaks { pub readonly heights: List<Size>, peaks: List<Size> }
  claim is_tree(@heights, @peaks)

spec fn is_tree(heights: [Size], peaks: [Size]) -> Bool {
  if heights.size != peaks.size { return false }
  root = heights.size / 2
  heights.size == 0
    or ((every height in heights { height <= peaks[root] })
      and heights.has(peaks[root])
      and is_tree(heights[..root], peaks[..root])
      and is_tree(heights[root + 1..], peaks[root + 1..]))
}

pub fn Peaks.new(take heights: List<Size>) -> Peaks {
  claim result.heights == heights

  var peaks = List<Size>.filled(heights.size, 0)
  find_peaks(heights, edit peaks)
  Peaks { heights, peaks }
}

fn find_peaks(heights: [Size], edit peaks: [Size]) {
  proved require peaks.size == heights.size
  claim is_tree(heights, peaks)
  claim terminates

  if heights.is_empty() { return }
  root = heights.size / 2

  // allow(deep-input): each call halves the list.
  find_peaks(heights[..root], edit peaks[..root])
  find_peaks(heights[root + 1..], edit peaks[root + 1..])
  peaks[root] = max(heights[root], max(top(peaks[..root]), top(peaks[root + 1..])))
}

fn top(peaks: [Size]) -> Size {
  if peaks.is_empty() { 0 } else { peaks[peaks.size / 2] }
}

pub fn Peaks.set(edit self, place: Size, height: Size) {
  require place < @heights.size
  claim @heights == (old @heights).with_item_at(place, height)

  set_in(edit @heights, edit @peaks, place, height)
}

fn set_in(edit heights: [Size], edit peaks: [Size], place: Size, height: Size) {
  proved require is_tree(heights, peaks) and place < heights.size
  claim is_tree(heights, peaks) and heights == (old heights).with_item_at(place, height)
  claim terminates

  root = heights.size / 2
  if place < root {
    // allow(deep-input): each call halves the list.
    set_in(edit heights[..root], edit peaks[..root], place, height)
  } else if place > root {
    set_in(edit heights[root + 1..], edit peaks[root + 1..], place - root - 1, height)
  } else {
    heights[root] = height
  }

  peaks[root] = max(heights[root], max(top(peaks[..root]), top(peaks[root + 1..])))
}

// The first place from `start` on that's higher than `level`, or the list's size if there's none.
pub fn Peaks.first_above(self, level: Int, start: Size = 0) -> Size {
  claim result <= @heights.size and every place in start..result { @heights[place] <= level }
  claim result == @heights.size or (result >= start and @heights[result] > level)

  search(@heights, @peaks, level, start)
}

fn search(heights: [Size], peaks: [Size], level: Int, start: Size) -> Size {
  proved require is_tree(heights, peaks)
  claim result <= heights.size and every place in start..result { heights[place] <= level }
  claim result == heights.size or (result >= start and heights[result] > level)
  claim terminates

  root = heights.size / 2
  if start >= heights.size or peaks[root] <= level { return heights.size }

  // allow(deep-input): each call halves the list.
  found = search(heights[..root], peaks[..root], level, start)
  if found < root or (start <= root and heights[root] > level) { return found }
  root + 1 + search(heights[root + 1..], peaks[root + 1..], level, max(start - root - 1, 0))
}

// The places before `end` that are higher than `level`, in order.
pub fn Peaks.places_above(self, level: Int, end: Size) -> List<Size> {
  claim are_above(result, level, 0, end, @heights)

  var found = List<Size>()
  add_above(@heights, @peaks, level, 0, end, edit found)
  found
}

// `heights` has those of the places from `first` on.
spec fn are_above(places: [Size], level: Int, first: Int, end: Int, heights: [Size]) -> Bool {
  (every k, place in places {
    first <= place < min(end, first + heights.size)
      and heights[place - first] > level
      and every i in 0..k { places[i] < place }
  })
    and every at, height in heights {
      height <= level or first + at >= end or places.has(first + at)
    }
}

fn add_above(
  heights: [Size],
  peaks: [Size],
  level: Int,
  first: Size,
  end: Size,
  edit found: List<Size>,
) {
  proved require is_tree(heights, peaks)
  claim (old found).is_prefix_of(found)
    and are_above(found[old found.size..], level, first, end, heights)
  claim terminates

  root = heights.size / 2
  if heights.is_empty() or first >= end or peaks[root] <= level { return }

  // allow(deep-input): each call halves the list.
  add_above(heights[..root], peaks[..root], level, first, end, edit found)
  if first + root < end and heights[root] > level { found.push(first + root) }
  add_above(heights[root + 1..], peaks[root + 1..], level, first + root + 1, end, edit found)
}

// The greatest of the heights at `start..end`, or 0 if there are none.
pub fn Peaks.highest(self, start: Size, end: Size) -> Size {
  claim is_highest(result, start, end, @heights)

  highest_in(@heights, @peaks, start, end)
}

spec fn is_highest(peak: Size, start: Int, end: Int, heights: [Size]) -> Bool {
  (every place, height in heights { not start <= place < end or height <= peak })
    and (peak == 0 or any place, height in heights { start <= place < end and height == peak })
}

fn highest_in(heights: [Size], peaks: [Size], start: Size, end: Size) -> Size {
  proved require is_tree(heights, peaks)
  claim is_highest(result, start, end, heights)
  claim terminates

  if start >= min(end, heights.size) { return 0 }
  root = heights.size / 2
  if start == 0 and end >= heights.size { return peaks[root] }

  // allow(deep-input): each call halves the list.
  left = highest_in(heights[..root], peaks[..root], start, end)
  right = highest_in(
    heights[root + 1..],
    peaks[root + 1..],
    max(start - root - 1, 0),
    max(end - root - 1, 0),
  )
  max(if start <= root < end { heights[root] } else { 0 }, max(left, right))
}
