// A list of heights that can change, in which the next one above some level is quick to find.
//
// Each block of the list has a *peak*, which is its greatest height. Those make a shorter list of
// the same kind, and so on up. Most changes and searches stop in the first few.

const block_size = 8

pub type Peaks { pub readonly heights: List<Size>, above: Box<Peaks>? }
  claim if @above is some(blocks) {
    are_peaks(blocks.heights, @heights)
  } else {
    @heights.size <= block_size
  }

spec fn are_peaks(peaks: [Size], heights: [Size]) -> Bool {
  peaks.size == (heights.size + block_size - 1) / block_size and every block, peak in peaks {
    is_highest(peak, block * block_size, (block + 1) * block_size, heights)
  }
}

spec fn is_highest(peak: Size, start: Int, end: Int, heights: [Size]) -> Bool {
  (every place, height in heights { not start <= place < end or height <= peak })
    and (peak == 0 or any place, height in heights { start <= place < end and height == peak })
}

proof fn under_its_peak(peaks: [Size], heights: [Size]) {
  require are_peaks(peaks, heights)
  claim every place, height in heights { height <= peaks[place / block_size] }
}

pub fn Peaks.new(take heights: List<Size>) -> Peaks {
  claim result.heights == heights
  claim terminates
  decreases heights.size

  if heights.size <= block_size { return Peaks { heights, above: none } }
  peaks = List.filled_by(heights.size.ceil_div(block_size), block => peak_of(block, heights))

  // allow(deep-input): each call has an eighth of the list.
  Peaks { heights, above: Box.of(Peaks(peaks)) }
}

fn peak_of(block: Size, heights: [Size]) -> Size {
  highest_of(block * block_size, (block + 1) * block_size, heights)
}

fn highest_of(start: Int, end: Int, heights: [Size]) -> Size {
  require start >= 0
  claim is_highest(result, start, end, heights)

  var peak: Size = 0
  for place in start..min(end, heights.size) { peak = max(peak, heights[place]) }

  peak
}

pub fn Peaks.set(edit self, place: Size, height: Size) {
  require place < @heights.size
  claim @heights == (old @heights).with_item_at(place, height)
  claim terminates

  if @heights[place] == height { return }
  @heights[place] = height
  edit blocks = @above else return
  block = place / block_size
  peak = if height >= blocks.heights[block] { height } else { peak_of(block, @heights) }

  // allow(deep-input): each call has an eighth of the list.
  blocks.set(block, peak)
}

// The first place from `start` on that's higher than `level`, or the list's size if there's none.
pub fn Peaks.first_above(self, level: Size, start: Size = 0) -> Size {
  claim result <= @heights.size and every place in start..result { @heights[place] <= level }
  claim result == @heights.size or (result >= start and @heights[result] > level)
  claim terminates

  if @first_in_block(level, start) is some(place) { return place }
  blocks = @above else return @heights.size

  proof under_its_peak(blocks.heights, @heights)

  // allow(deep-input): each call has an eighth of the list.
  block = blocks.first_above(level, start / block_size + 1)
  @first_in_block(level, block * block_size) else @heights.size
}

// The same, up to the end of the block that has `start`.
fn Peaks.first_in_block(self, level: Size, start: Size) -> Size? {
  spec end = min((start / block_size + 1) * block_size, @heights.size)
  claim if result is some(place) { start <= place < end and @heights[place] > level }
  claim every place in start..(result else end) { @heights[place] <= level }

  for place in start..min((start / block_size + 1) * block_size, @heights.size) {
    if @heights[place] > level { return place }
  }

  none
}

// The greatest of the heights at `start..end`, or 0 if there are none.
pub fn Peaks.highest(self, start: Size, end: Size) -> Size {
  claim is_highest(result, start, end, @heights)
  claim terminates

  first = start.ceil_div(block_size)
  last = end / block_size
  if first >= last { return highest_of(start, end, @heights) }
  blocks = @above else return highest_of(start, end, @heights)
  proof under_its_peak(blocks.heights, @heights)
  at_ends = max(
    highest_of(start, first * block_size, @heights),
    highest_of(last * block_size, end, @heights),
  )

  // allow(deep-input): each call has an eighth of the list.
  max(at_ends, blocks.highest(first, last))
}
