// Fetches the section under a crooked line across a survey, and draws it.
import readmerge { Plan, Profile, Range, SimulatedStore, Store }
import ./survey { Location, sample_size }

// The costs are in nanoseconds: 2 ms for a request, and 1 GB a second.
const file_server = Profile {
  request_cost: 2_000_000,
  byte_cost: 1,
  max_read_size: 4 << 20,
  max_segments: 1024,
}

const corners = [
  Location { inline: 1000, crossline: 0 },
  Location { inline: 1012, crossline: 1300 },
  Location { inline: 1003, crossline: 2400 },
  Location { inline: 1018, crossline: 3999 },
]

const first_sample = 600
const window_samples = 200
const picture_rows = 20
const picture_columns = 80
const shades = " .:=#@"

// The traces under the line, in the order that it passes them.
fn traces_on_line() -> List<Location> {
  var traces: List<Location> = [corners[0]]
  for leg in 1..corners.size {
    start = corners[leg - 1]
    north = corners[leg].inline - start.inline
    east = corners[leg].crossline - start.crossline
    steps = max(north.abs(), east.abs())
    for step in 1..=steps {
      traces.push(Location {
        inline: start.inline + north * step / steps,
        crossline: start.crossline + east * step / steps,
      })
    }
  }

  traces
}

// Turns one trace's samples into a column of the picture.
fn shade_trace(samples: [u8]) -> List<Char> {
  List.filled_by(picture_rows, row => {
    amplitude = F32.from_bits(samples.load_be32(row * window_samples / picture_rows * sample_size))
    Char(shades[((amplitude + 1.0) / 2.0 * F32(shades.size)).to_int_clamped(0, shades.size - 1)])
  })
}

fn main() {
  var ranges = List<Range>()
  size = window_samples * sample_size
  for index, location in traces_on_line() {
    ranges.push(Range { offset: location.sample_offset(first_sample), size, at: index * size })
  }

  plan = Plan(ranges, file_server)
  var store = SimulatedStore(file_server, survey.file_size, survey.contents)
  var buffers = [List.filled(ranges.size * size, u8(0))]
  var columns = List.filled(ranges.size, List<Char>())
  store.fetch(plan, edit buffers, (index, samples) => { columns[index] = shade_trace(samples) })

  for row in 0..picture_rows {
    var line = ""
    for column in 0..picture_columns {
      line.push_char(columns[column * columns.size / picture_columns][row])
    }

    Console.print(line)
  }

  Console.print("Separately: {ranges.size} reads, {plan.separate_cost / 1_000_000} ms")
  Console.print(
    "Merged: {store.requests} reads, {store.charged() / 1_000_000} ms, {plan.scratch_size} bytes of scratch"
  )
}
