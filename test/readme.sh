#!/bin/sh
# Callers copy the Transfer loop in README.md, so this runs it just as it's written there.
set -e
mkdir -p tmp
cat > tmp/readme_loop.stet <<END
import readmerge { Plan, Profile, Range, Store, Transfer }
import ../bench/idle { IdleStore }

fn main() {
  profile = Profile { request_cost: 100, byte_cost: 1, max_read_size: 4096, max_segments: 16 }
  plan = Plan([Range { offset: 7, size: 0 }], profile)
  var store = IdleStore {}, buffers = [List<u8>()]
$(sed -n '/^var transfer = /,/^}/s/^/  /p' README.md)
}
END
stet build tmp/readme_loop.stet --dev -o tmp/readme_loop
tmp/readme_loop > tmp/readme_loop.txt
echo "range 0 is ready" | diff - tmp/readme_loop.txt
