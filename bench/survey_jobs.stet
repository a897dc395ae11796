// An interpreter's jobs on a survey of 50 GB, for timing the package and for testing it at scale.
import random { Rng }
import readmerge { Profile, Range }

pub const file_server = Profile {
  request_cost: 2_000_000,
  byte_cost: 1,
  max_read_size: 4 << 20,
  max_segments: 1024,
}

pub const local_disk = Profile {
  request_cost: 240_000,
  byte_cost: 1,
  max_read_size: 128 << 10,
  max_segments: 32,
}

const inlines = 2000
const crosslines = 4000
const trace_size = 6240
const header_size = 240
const sample_size = 4
const window_size = 800
const horizon_window_size = 64

data Location { inline: Int, crossline: Int }

fn Location.sample_offset(self, sample: Int) -> Size {
  (@inline * crosslines + @crossline) * trace_size + header_size + sample * sample_size
}

// The sample where a dipping layer crosses this trace.
fn Location.layer_sample(self) -> Int { 100 + (3 * @inline + 2 * @crossline) / 13 }

// The traces under a line whose straight legs run in any direction, so that it doubles back.
fn traces_on_line(edit rng: Rng, count: Size) -> List<Location> {
  var start = Location {
    inline: 1 + rng.below(inlines - 2),
    crossline: 1 + rng.below(crosslines - 2),
  }

  var traces = List<Location>()
  while traces.size < count {
    north = rng.below(1001) - 500
    east = rng.below(1001) - 500
    end = Location { inline: start.inline + north, crossline: start.crossline + east }
    if not (0 < end.inline < inlines - 1 and 0 < end.crossline < crosslines - 1) { continue }

    steps = max(north.abs(), east.abs())
    for step in 0..min(steps, count - traces.size) {
      traces.push(Location {
        inline: start.inline + north * step / steps,
        crossline: start.crossline + east * step / steps,
      })
    }

    start = end
  }

  traces
}

// The same window of each trace under a crooked line, side by side in one buffer.
pub fn line(edit rng: Rng, points: Size) -> List<Range> {
  sample = rng.below(1300)
  traces = traces_on_line(edit rng, points)
  List.filled_by(points, point => Range {
    offset: traces[point].sample_offset(sample),
    size: window_size,
    at: point * window_size,
  })
}

// The 3 by 3 traces around each point of a crooked line, with a buffer for each neighbor. The
// window follows the layer under the line, so ranges both repeat and overlap.
pub fn wide_line(edit rng: Rng, points: Size) -> List<Range> {
  traces = traces_on_line(edit rng, points)
  List.filled_by(9 * points, index => {
    (point, neighbor) = (index / 9, index % 9)
    center = traces[point]
    location = Location {
      inline: center.inline + neighbor / 3 - 1,
      crossline: center.crossline + neighbor % 3 - 1,
    }

    Range {
      offset: location.sample_offset(center.layer_sample()),
      size: window_size,
      buffer: neighbor,
      at: point * window_size,
    }
  })
}

pub type Listing = in_file_order | across_file

// A few samples along the layer, from each trace in a square.
pub fn horizon(edit rng: Rng, side: Size, listing: Listing) -> List<Range> {
  corner = Location { inline: rng.below(inlines - side), crossline: rng.below(crosslines - side) }
  List.filled_by(side * side, index => {
    (north, east) = match listing {
      :in_file_order => (index / side, index % side)
      :across_file => (index % side, index / side)
    }

    location = Location { inline: corner.inline + north, crossline: corner.crossline + east }
    Range {
      offset: location.sample_offset(location.layer_sample()),
      size: horizon_window_size,
      at: index * horizon_window_size,
    }
  })
}

// Adds and lengthens buffers until every destination is inside them.
pub fn make_room(ranges: [Range], edit buffers: List<List<u8>>) {
  for range in reverse ranges {
    buffers.grow_to(max(buffers.size, range.buffer + 1), [])
    end = range.at + range.size
    if buffers[range.buffer].size < end { buffers[range.buffer] = List.filled(end, u8(1)) }
  }
}
