// What has become of a range under a schedule. `Tally.statuses` is the only record of this. Every
// roster is just an index, for finding ranges by the bytes that they want.

pub type Status =
  | hopeful   // It's finished once it has no open read.
  | doomed    // A read of its own has run out of attempts, so it's lost once it has no open read.
  | canceled  // Its report waits for a read in flight, or a range that shares its destination.
  | released  // It was canceled, and its report waits for nothing more.

pub fn Status.was_canceled(self) -> Bool { self is :canceled | :released }

pub spec fn was_canceled_at(index: Int, statuses: [Status]) -> Bool {
  statuses.get(index) is some(:canceled | :released)
}
