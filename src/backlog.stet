// Chooses which waiting read goes next.
//
// One read may serve a million ranges, and one range may need a million reads, so a change of
// priority can't afford to visit either. The reads are the leaves of a binary tree, and each range
// has a *seat* at the few nodes that have just its reads under them. A read's priority is then the
// highest that's seated at or above its leaf.
//
// A piece has no leaf of its own, so its parts wait for it. The most urgent has its priority, and
// comes before or after any other read just as the piece would.
import ./catalog { Catalog, Span }
import ./marks { Marks }
import ./profile { Limit }

// Node 1 is the root, node n's children are 2n and 2n + 1, and the second half are the leaves.
pub type Backlog {
  turns: List<Turn>,        // There's one for each leaf.
  leaders: List<Leaders?>,  // A node has none if no read is waiting under it.
  // Node n's seats hold a tournament in `priorities[starts[n]..starts[n + 1]]`, which is a tree
  // that's numbered in the same way.
  starts: List<Size>,
  priorities: List<Int>,
  seats: List<Seat>,
  seats_of: List<Span>,   // This says which of the seats are each range's.
  pieces: Marks? = none,  // This has the waiting pieces, once there have been any.
}

data Seat { node: Size, place: Size }

// This decides between reads of the same priority.
data Turn { failures: Int, offset: Size }

Turn is Ordered

// Of the waiting reads under a node, `urgent` goes first by the seats there and below, which give
// it `priority`. A higher seat that outranks those puts the reads level, and then `next` does.
data Leaders { urgent: Size, priority: Int, next: Size }

// A range at this priority has no say, since any other that wants the same read has at least that.
pub const lowest_priority = Int.min_value()

// No read is waiting yet, and every range has priority 0.
pub fn Backlog.new(catalog: Catalog) -> Backlog {
  plan = catalog.plan
  var seats = List<Seat>(), seats_of = List.filled(plan.ranges.size, Span { first: 0, end: 0 })
  var counts = List<Size>.filled(2 * catalog.reads.size, 0)
  for index in plan.order {
    range = plan.ranges[index]
    first = seats.size
    add_seats(catalog.planned_within(range.offset, range.end()), edit counts, edit seats)
    add_seats(catalog.parts_within(range.offset, range.end()), edit counts, edit seats)
    seats_of[index] = Span { first, end: seats.size }
  }

  var starts = List<Size>.filled(counts.size + 1, 0)
  for node, count in counts { starts[node + 1] = starts[node] + 2 * count }
  Backlog {
    turns: catalog.reads.map(request => Turn { failures: 0, offset: request.offset }),
    leaders: List<Leaders?>.filled(counts.size, none),
    priorities: List.filled(starts[counts.size], 0),
    starts,
    seats,
    seats_of,
  }
}

// Seats a range over some reads. `counts` has the number of seats at each node.
fn add_seats(reads: Span, edit counts: [Size], edit seats: List<Seat>) {
  var first = counts.size / 2 + reads.first, end = counts.size / 2 + reads.end
  while first < end {
    if first % 2 == 1 { seats.push(new_seat(first, edit counts)) }
    if end % 2 == 1 { seats.push(new_seat(end - 1, edit counts)) }
    first = (first + 1) / 2
    end /= 2
  }
}

fn new_seat(node: Size, edit counts: [Size]) -> Seat {
  counts[node] += 1
  Seat { node, place: counts[node] - 1 }
}

// The waiting read with the highest priority, then the fewest failures, and then the lowest offset.
pub fn Backlog.first(self, catalog: Catalog) -> Size? {
  (try @leaders.get(1)).map(root => @read_at(root.urgent, catalog))
}

// The read that a leaf waits for.
fn Backlog.read_at(self, leaf: Size, catalog: Catalog) -> Size {
  pieces = @pieces else return leaf
  piece = pieces.first_from(leaf) else return leaf
  if catalog.leaves_of(piece).first <= leaf { piece } else { leaf }
}

// The waiting reads that have any of the bytes at `start..end`. Where many ranges overlap, each can
// span a million parts that aren't waiting, so this doesn't visit those.
pub fn Backlog.waiting_within(self, start: Int, end: Int, catalog: Catalog) -> List<Size> {
  // Mostly no part is waiting at all, which is quicker to see than where these bytes' parts are.
  has_parts =
    @first_among(Span { first: catalog.plan.reads.size, end: catalog.first_piece }) is not none
  parts = if has_parts { catalog.parts_within(start, end) } else { Span { first: 0, end: 0 } }
  var found = List<Size>()
  for reads in [catalog.planned_within(start, end), parts] {
    var next = reads.first
    while next < reads.end and @first_among(Span { first: next, end: reads.end }) is some(leaf) {
      decreases reads.end - next

      read_index = @read_at(leaf, catalog)
      found.push(read_index)
      end_leaf = catalog.leaves_of(read_index).end
      if end_leaf <= next { panic("a read's leaves include the one that was found") }
      next = end_leaf
    }
  }

  found
}

// The first of these leaves that's waiting.
fn Backlog.first_among(self, reads: Span) -> Size? {
  var first = @turns.size + reads.first, end = @turns.size + reads.end, leftmost: Size? = none
  while first < end {
    if first % 2 == 1 and @leaders[first] is not none {
      leftmost = first
      break
    }

    if end % 2 == 1 and @leaders[end - 1] is not none { leftmost = end - 1 }
    first = (first + 1) / 2
    end /= 2
  }

  var node: Limit = try leftmost
  while node < @turns.size {
    decreases @turns.size - node

    node = 2 * node + Int(@leaders[2 * node] is none)
  }

  node - @turns.size
}

pub fn Backlog.add(edit self, read_index: Size, failures: Int, catalog: Catalog) {
  @add_leaves(catalog.leaves_of(read_index), failures)
  @mark(read_index, is_waiting: true, catalog)
}

pub fn Backlog.remove(edit self, read_index: Size, catalog: Catalog) {
  @remove_leaves(catalog.leaves_of(read_index))
  @mark(read_index, is_waiting: false, catalog)
}

// Replaces a waiting read by its pieces. A piece's parts are waiting already, and mostly stay so.
pub fn Backlog.replace(edit self, read_index: Size, pieces: Span, catalog: Catalog) {
  whole = catalog.reads[read_index]
  parts = catalog.parts_within(whole.offset, whole.end())
  if not catalog.is_piece(read_index) or @turns[parts.first].failures > 0 {
    @remove(read_index, catalog)
    @add_leaves(parts, failures: 0)
  }

  if @pieces is none { @pieces = Marks(List.filled(@turns.size, false)) }
  @mark(read_index, is_waiting: false, catalog)
  var next = parts.first
  for piece in pieces.first..pieces.end {
    leaves = catalog.leaves_of(piece)
    @remove_leaves(Span { first: next, end: leaves.first })
    @mark(piece, is_waiting: true, catalog)
    next = leaves.end
  }

  @remove_leaves(Span { first: next, end: parts.end })
}

fn Backlog.mark(edit self, read_index: Size, is_waiting: Bool, catalog: Catalog) {
  if catalog.is_piece(read_index) and edit @pieces is some(pieces) {
    pieces.set(read_index, is_waiting, catalog)
  }
}

// Adds some of the plan's reads, or some parts.
pub fn Backlog.add_leaves(edit self, leaves: Span, failures: Int) {
  for leaf in leaves.first..leaves.end {
    @turns[leaf].failures = failures
    @update(@turns.size + leaf, alone(leaf))
  }
}

fn Backlog.remove_leaves(edit self, leaves: Span) {
  for leaf in leaves.first..leaves.end { @update(@turns.size + leaf, none) }
}

pub fn Backlog.set_priority(edit self, range_index: Size, priority: Int) {
  Span { first, end } = @seats_of[range_index]
  for seat in first..end {
    Seat { node, place } = @seats[seat]
    replay(edit @priorities[@starts[node]..@starts[node + 1]], place, priority)
    if @leaders[node] is not none { @update(node, @leaders_below(node)) }
  }
}

// Changes one seat's priority in a tournament.
fn replay(edit tournament: [Int], place: Size, priority: Int) {
  var at = tournament.size / 2 + place
  tournament[at] = priority
  while at > 1 {
    at /= 2
    tournament[at] = max(tournament[2 * at], tournament[2 * at + 1])
  }
}

// Works out the leaders of a node from those below its seats, and then of the nodes above it.
fn Backlog.update(edit self, changed: Size, below: Leaders?) {
  var node = changed, leaders = @with_seats(changed, below)
  while leaders != @leaders[node] {
    @leaders[node] = leaders
    if node <= 1 { break }
    node /= 2
    leaders = @with_seats(node, @leaders_below(node))
  }
}

// A node's leaders, leaving out its own seats.
fn Backlog.leaders_below(self, node: Size) -> Leaders? {
  if node >= @turns.size { return @leaders[node].map(leaf => alone(leaf.next)) }
  left = @leaders[2 * node] else return @leaders[2 * node + 1]
  right = @leaders[2 * node + 1] else return left
  is_left_urgent = left.priority > right.priority
    or (left.priority == right.priority and @turns[left.urgent] < @turns[right.urgent])
  Leaders {
    urgent: if is_left_urgent { left.urgent } else { right.urgent },
    priority: max(left.priority, right.priority),
    next: if @turns[left.next] < @turns[right.next] { left.next } else { right.next },
  }
}

fn Backlog.with_seats(self, node: Size, below: Leaders?) -> Leaders? {
  leaders = try below
  if @starts[node] == @starts[node + 1] { return leaders }
  priority = @priorities[@starts[node] + 1]
  if priority < leaders.priority { return leaders }
  Leaders { urgent: leaders.next, priority, next: leaders.next }
}

fn alone(read_index: Size) -> Leaders {
  Leaders { urgent: read_index, priority: lowest_priority, next: read_index }
}
