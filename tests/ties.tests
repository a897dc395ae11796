// Cases of plans that tie on cost, because bytes are free.
import readmerge { Plan, Profile, Range }
import ./cases { described, usual }

fn with_free_bytes(max_read_size: Int, first_size: Int, offset: Int, size: Int) -> Text {
  ranges = [Range { offset: 0, size: first_size }, Range { offset, size, buffer: 1 }]
  described(Plan(ranges, Profile { ..usual, byte_cost: 0, max_read_size }))
}

// A gap is only read if that saves a request.
test with_free_bytes {
  10, 4, 6, 8                              => "0..4 6..14, cost 200, scratch 0"
  10, 4, 6, 4                              => "0..10, cost 100, scratch 2"
  67_108_864, 3600, 60_000_000, 24_960_000 => "0..3600 60000000..84960000, cost 200, scratch 0"
}
