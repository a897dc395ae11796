// Large lists of ranges, for the scripts.
import readmerge { Range }

pub const million = 1_000_000

// Ranges that begin `stride` bytes apart in the file, and lie side by side in the buffer.
pub fn strided(count: Size, stride: Size, size: Size = 4, start: Size = 0) -> List<Range> {
  List.filled_by(count, index => Range { offset: start + stride * index, size, at: size * index })
}

// Whole traces, which touch.
pub fn traces(count: Size, start: Size) -> List<Range> { strided(count, 6240, 6240, start) }
