// A made-up survey of 50 GB, with layers that rise over a dome and are cut by a fault. As in SEG-Y,
// the traces are stored one inline after another, and each has a header and big-endian samples.

const inlines = 2000
const crosslines = 4000
const samples_per_trace = 1500
const header_size = 240
pub const sample_size = 4
const trace_size = header_size + samples_per_trace * sample_size
pub const file_size = inlines * crosslines * trace_size

pub data Location { inline: Int, crossline: Int }

pub fn Location.sample_offset(self, sample: Int) -> Size {
  (@inline * crosslines + @crossline) * trace_size + header_size + sample * sample_size
}

// Fills `into` with the file's bytes from `offset` on. The headers are all zeros.
pub fn contents(offset: Size, edit into: [u8]) {
  for at in 0..into.size {
    trace_number = (offset + at) / trace_size
    location = Location { inline: trace_number / crosslines, crossline: trace_number % crosslines }
    past_header = (offset + at) % trace_size - header_size
    into[at] = if past_header < 0 {
      0
    } else {
      amplitude(location, past_header / sample_size).bits().be_bytes()[past_header % sample_size]
    }
  }
}

// A wave between -1 and 1, with a peak at each layer.
fn amplitude(location: Location, sample: Int) -> F32 {
  east = F32(location.crossline - 1500) / 700.0
  north = F32(location.inline - 1000) / 700.0
  uplift = 110.0 / (1.0 + east * east + north * north)
  drop: F32 = if location.crossline > 2900 + 2 * (sample - 600) { 35.0 } else { 0.0 }
  layer = (F32(sample) + uplift - drop) / 80.0
  4.0 * (layer - layer.round()).abs() - 1.0
}
