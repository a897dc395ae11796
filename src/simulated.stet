// A store to try plans on. It charges by a profile, and refuses a read that's over its limits.
import ./layout { Read }
import ./profile { Profile }
import ./store { Store }

// The file's bytes are worked out as they're read, so it can be far larger than memory.
pub type SimulatedStore {
  profile: Profile,
  file_size: Size,
  contents: fn(Size, edit [u8]),
  pub readonly requests: Size = 0,
  pub readonly bytes_sent: Size = 0,
}

pub data OverLimit { request: Read }

OverLimit is Shown {
  fn text(self) -> LogLine {
    "a read of {@request.size} bytes in {@request.segment_count} segments is over the store's limits"
  }
}

// `contents(offset, edit into)` fills `into` with the file's bytes from `offset` on.
pub fn SimulatedStore.new(
  profile: Profile,
  file_size: Size,
  take contents: fn(Size, edit [u8]),
) -> SimulatedStore {
  SimulatedStore { profile, file_size, contents }
}

// The cost of all the reads so far.
pub fn SimulatedStore.charged(self) -> i128 { @profile.cost(@requests, @bytes_sent) }

pub SimulatedStore is Store {
  fn begin_read(edit self, request: Read) fails OverLimit {
    if request.size > @profile.max_read_size or request.segment_count > @profile.max_segments {
      fail OverLimit { request }
    }

    @requests += 1
  }

  fn fill(edit self, offset: Size, edit into: [u8]) -> Int fails OverLimit {
    if offset >= @file_size { return 0 }
    size = min(into.size, @file_size - offset)
    @contents(offset, edit into[..size])
    @bytes_sent += size
    size
  }
}
