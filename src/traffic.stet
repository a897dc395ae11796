// Keeps the record of each read under a schedule, along with the backlog of those that are waiting.
import ./backlog { Backlog }
import ./catalog { Catalog, Span }
import ./profile { Limit }

pub type State =
  | unmade  // It's a part or a piece that hasn't taken its read's place.
  | waiting
  | in_flight
  | received
  | cut       // It ran out of attempts, and its parts took its place.
  | replaced  // No scatter list fitted it, and its pieces took its place.
  | given_up  // It ran out of attempts, and there was nowhere to cut it.
  | dropped   // No hopeful range wanted it.

pub data Progress { state: State, failures: Int = 0 }

pub spec fn Progress.is_open(self) -> Bool { @state is :waiting | :in_flight }

pub spec fn Progress.is_current(self) -> Bool { @state is not :unmade | :cut | :replaced }

// Each attempt takes a send, and then an answer or a failure.
pub spec fn steps_of(progress: [Progress], attempts: Int) -> Int {
  progress.sum(each => match each.state {
    :waiting => 2 * max(attempts - each.failures, 1)
    :in_flight => 2 * max(attempts - each.failures, 1) - 1
    :unmade | :received | :cut | :replaced | :given_up | :dropped => 0
  })
}

pub type Traffic {
  pub readonly attempts: Limit,
  pub readonly progress: List<Progress>,  // There's one for each read in the catalog.
  pub readonly waiting: Size,
  pub readonly in_flight: Size = 0,
  backlog: Backlog,
}
  claim @waiting == @progress.count(each => each.state is :waiting)
  claim @in_flight == @progress.count(each => each.state is :in_flight)

// Just the plan's reads are waiting.
pub fn Traffic.new(catalog: Catalog, attempts: Limit) -> Traffic {
  claim result.attempts == attempts and result.in_flight == 0
  claim result.progress.size == catalog.reads.size and every j, each in result.progress {
    each == Progress { state: if j < catalog.plan.reads.size { :waiting } else { :unmade } }
  }

  waiting = catalog.plan.reads.size
  var backlog = Backlog(catalog)
  backlog.add_leaves(Span { first: 0, end: waiting }, failures: 0)
  var progress = List.filled(waiting, Progress { state: :waiting })
  progress.grow_to(catalog.reads.size, Progress { state: :unmade })
  Traffic { attempts, progress, waiting, backlog }
}

pub fn Traffic.set_priority(edit self, range_index: Size, priority: Int) {
  claim @only_reordered(old self)

  @backlog.set_priority(range_index, priority)
}

// Nothing has changed but the order of the waiting reads.
pub spec fn Traffic.only_reordered(self, earlier: Traffic) -> Bool {
  identical(self, Traffic { ..earlier, backlog: @backlog })
}

pub fn Traffic.most_urgent(self, catalog: Catalog) -> Size {
  claim result < @progress.size and @progress[result].state is :waiting

  read_index = @backlog.first(catalog) else panic("the backlog has every waiting read")
  if @progress[read_index].state is not :waiting { panic("the backlog only has waiting reads") }
  read_index
}

// The waiting reads that have any of the bytes at `start..end`.
pub fn Traffic.waiting_within(self, start: Int, end: Int, catalog: Catalog) -> List<Size> {
  @backlog.waiting_within(start, end, catalog)
}

// Changes the state of a read that's waiting or in flight.
pub fn Traffic.move(edit self, read_index: Size, state: State, catalog: Catalog) {
  proved require read_index < @progress.size and @progress[read_index].is_open()

  if @progress[read_index].state is :waiting {
    @backlog.remove(read_index, catalog)
    @waiting -= 1
  } else {
    @in_flight -= 1
  }

  @progress[read_index].state = state
  if state is :waiting {
    @backlog.add(read_index, @progress[read_index].failures, catalog)
    @waiting += 1
  } else if state is :in_flight {
    @in_flight += 1
  }
}

// Returns whether the read has an attempt left.
pub fn Traffic.count_failure(edit self, read_index: Size) -> Bool {
  @progress[read_index].failures += 1
  @progress[read_index].failures < @attempts
}

// Has the parts of a read that has been cut wait in its place.
pub fn Traffic.add_parts(edit self, parts: Span) {
  proved require @are_unmade(parts)

  @backlog.add_leaves(parts, failures: 0)
  @make(parts)
}

// Takes note of the catalog's new pieces, which aren't made yet.
pub fn Traffic.add_pieces(edit self, catalog: Catalog) {
  @progress.grow_to(catalog.reads.size, Progress { state: :unmade })
}

// Has a waiting read's pieces wait in its place.
pub fn Traffic.replace(edit self, read_index: Size, pieces: Span, catalog: Catalog) {
  proved require read_index < @progress.size and @progress[read_index].state is :waiting
  proved require @are_unmade(pieces)
  claim steps_of(@progress, @attempts)
    < steps_of(old @progress, @attempts) + 2 * @attempts * (pieces.end - pieces.first)

  // `move` would take each of a piece's parts out of the backlog, where most of them have to stay.
  @backlog.replace(read_index, pieces, catalog)
  @progress[read_index].state = :replaced
  @waiting -= 1
  @make(pieces)
}

pub spec fn Traffic.are_unmade(self, reads: Span) -> Bool {
  reads.first <= reads.end <= @progress.size
    and every j in reads.first..reads.end { @progress[j] == Progress { state: :unmade } }
}

// Says that some new reads are waiting, which the backlog already knows.
fn Traffic.make(edit self, reads: Span) {
  proved require @are_unmade(reads)
  claim @has_made(reads.first, reads.end, old self)

  for index in reads.first..reads.end {
    @progress[index].state = :waiting
    @waiting += 1
  }
}

// The reads at `first..end` have begun to wait, with all their attempts.
spec fn Traffic.has_made(self, first: Int, end: Int, earlier: Traffic) -> Bool {
  @attempts == earlier.attempts
    and @in_flight == earlier.in_flight
    and steps_of(@progress, @attempts)
      == steps_of(earlier.progress, @attempts) + 2 * @attempts * (end - first)
    and @progress.size == earlier.progress.size
    and every j, each in earlier.progress {
      @progress[j] == if first <= j < end { Progress { ..each, state: :waiting } } else { each }
    }
}
