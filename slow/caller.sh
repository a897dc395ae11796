#!/bin/sh
# A caller whose claims rest on this package proves it again, without the proofs that are saved
# here. This checks that such a caller finds them. Run it from the package's top folder.
set -e
package=$PWD
work=$(mktemp -d)
trap 'rm -rf "$work"' EXIT
cd "$work"
stet new caller package empty
cd caller
stet add "$package" seismic/readmerge
cat > caller.stet <<'END'
pub module

import seismic/readmerge {
  Plan, PlanError, Profile, Range, Schedule, ScheduleError, Store, TransferError,
}

pub fn saving(ranges: [Range], profile: Profile) -> Int fails PlanError {
  claim if succeeds { result >= 0 }

  plan = Plan(ranges, profile)
  plan.separate_cost - plan.cost
}

pub fn load<S: Store>(edit store: S, offset: u32, size: u16, profile: Profile) -> List<u8>
    fails S.Failure | PlanError | TransferError {
  claim if succeeds { result.size == size }

  var buffers = [List.filled(size, u8(0))]
  store.fetch(Plan([Range { offset, size }], profile), edit buffers, (_, _) => {})
  buffers[0]
}

pub fn answer<S: Store>(edit store: S, edit run: Schedule, index: Size, edit buffers: [List<u8>])
    fails S.Failure | ScheduleError | TransferError {
  claim every buffer, bytes in buffers { bytes.size == (old buffers)[buffer].size }

  run.receive(index, edit buffers, (offset, edit into) => store.fill(offset, edit into))
}
END
stet prove --thorough
