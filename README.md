# readmerge
A seismic interpreter draws a crooked line across a survey, and needs thousands of short stretches of one enormous file. Fetching each one separately is slow, since a store charges for every request.

This Stet package joins those ranges into a few large reads. You give it the ranges, and the store's costs and limits, and it works out which gaps are cheaper to read through than to skip. Wanted bytes land directly in your buffers, gaps go to one scratch buffer, and you hear of each range as soon as it has arrived.

## Fetching some ranges
Add the package to your project with `stet add PATH_TO_THIS_FOLDER seismic/readmerge`. Save this program there as example.stet, and run it with `stet run example.stet`.

```stet
import seismic/readmerge { Plan, Profile, Range, SimulatedStore, Store }

// The simulated file is the alphabet, over and over.
fn alphabet(offset: Size, edit into: [u8]) {
  for at in 0..into.size { into[at] = 'a' + u8((offset + at) % 26) }
}

fn main() {
  profile = Profile { request_cost: 100, byte_cost: 1, max_read_size: 4096, max_segments: 16 }
  ranges = [
    Range { offset: 26_000, size: 3, buffer: 0, at: 0 },
    Range { offset: 2, size: 5, buffer: 0, at: 3 },
    Range { offset: 4, size: 5, buffer: 1, at: 0 },
    Range { offset: 23, size: 3, buffer: 1, at: 5 },
  ]

  plan = Plan(ranges, profile)
  Console.print("{plan.reads.size} reads cost {plan.cost}, not {plan.separate_cost}")

  var store = SimulatedStore(profile, 1 << 40, alphabet)
  var buffers = [List.filled(8, u8(0)), List.filled(8, u8(0))]
  store.fetch(plan, edit buffers, (index, bytes) => Console.print("{index}: {bytes.utf8_lossy()}"))
}
```
```text
2 reads cost 227, not 416
1: cdefg
2: efghi
3: xyz
0: abc
```

The demo draws the section under a crooked line across a 50 GB survey. Its 4,000 ranges take 35 reads, and 96 simulated milliseconds in place of 8 seconds. To see it, run `stet build demo/main.stet -o tmp/demo` in this folder, and then `tmp/demo`.

Planning usually takes about 0.1 ms for 5,000 ranges, and 15 to 100 ms for a million. [bench/README.md](bench/README.md) has more times, and describes the few kinds of job that are slow.

## What you can rely on
These are proved, for any ranges and any store that supplies the file's bytes:
- Each finished range has exactly its bytes, even if ranges overlap or repeat, and nothing outside the ranges' destinations changes.
- No range is reported twice, or reported as finished before its bytes are in place.
- No read is over the store's limits, and the scratch buffer is within your limit.
- A plan never costs more than fetching each range separately.

That last promise is just about the plan. After a failure, or after you cancel a range, a schedule can cost more than separate fetches would.

That the plan is the cheapest is only tested, and so is the order of a schedule's reads. [The last section](#whats-proved-and-whats-only-tested) has the fine print.

## Planning
- A `Range` asks for `size` bytes from `offset`, to be put in `buffers[buffer]` from `at` on. Ranges may be in any order, and may overlap, repeat, be empty or be longer than a read. Bytes that several want are fetched once, and copied. Destinations may overlap if they put the same bytes in the same place, and each of those ranges is still reported.
- A `Profile` prices a read at `request_cost + byte_cost * size`, in any unit that makes both whole numbers. A read has at most `max_read_size` bytes. Its *scatter list* says where they land, and has at most `max_segments` entries, counting gaps. Ranges that follow one another both in the file and in one buffer *touch*, and share an entry.
- A `Plan` has its `ranges`, its `reads`, each read's `scatter_list(index)`, and its `cost`, `separate_cost` and `scratch_size`. It can be run any number of times.
- The scratch buffer is at most 64 MiB, unless you give another limit, as in `Plan(ranges, profile, scratch_limit: 4096)`. A longer gap is skipped whatever that costs, so with a limit of 0 no gap is read. The limit never makes planning fail, and a store takes no notice of it.

If no ranges overlap, or `max_segments` is too high to matter, no other reads within the limits cost less than the plan's. If bytes are free too, a gap is only read if every plan that also skips it costs more. In other cases the plan may not be the very cheapest, since where shared bytes land is settled before the reads are chosen.

## Your own store
Each read is one call of `begin_read`, where a remote store would send its request, and then a `fill` for each entry in order. This store reads a local file.

```stet
import io
import seismic/readmerge { Read, Store }

type FileStore { file: io.File }

FileStore is Store {
  fn begin_read(edit self, _request: Read) fails io.Error {}

  fn fill(edit self, offset: Size, edit into: [u8]) -> Int fails io.Error {
    @file.read_at(offset, edit into)
  }
}
```

`fetch` makes one read at a time, and stops at the first failure. To have several in flight, use a schedule, or send `plan.reads` yourself and give the answers to a `Transfer` in any order:

```stet
var transfer = Transfer(plan, buffers)
// Empty ranges are finished already, and there may be no reads at all.
while transfer.next_finished() is some(index) { Console.print("range {index} is ready") }
for read_index, request in reverse plan.reads {
  store.begin_read(request)
  transfer.receive(read_index, edit buffers, (offset, edit into) => store.fill(offset, edit into))
  while transfer.next_finished() is some(index) { Console.print("range {index} is ready") }
}
```

Once you've heard of all of a buffer's ranges you may give it away, so long as the other buffers keep their indexes.

## Schedules
A `Schedule` says what to send next. It puts urgent reads first, retries those that fail, saves what it can from a failing store, and lets you cancel ranges. You do the sending and the timing, and give it the answers in any order. If nothing fails or is canceled, it sends just the plan's reads, once each.

```stet
import seismic/readmerge { Plan, Profile, Range, Read, Schedule, Store }

// The file is the alphabet, over and over. Bytes 9 and 2001 can't be read.
data WornDisk {}
data BadSector {}

WornDisk is Store {
  fn begin_read(edit self, request: Read) fails BadSector {
    Console.print("reading {request.offset}..{request.end()}")
  }

  fn fill(edit self, offset: Size, edit into: [u8]) -> Int fails BadSector {
    if [9, 2001].any(bad => offset <= bad < offset + into.size) { fail BadSector {} }
    for at in 0..into.size { into[at] = 'a' + u8((offset + at) % 26) }
    into.size
  }
}

fn main() {
  profile = Profile { request_cost: 100, byte_cost: 1, max_read_size: 4096, max_segments: 16 }
  ranges = [
    Range { offset: 0, size: 4, buffer: 0 },
    Range { offset: 14, size: 4, buffer: 1 },
    Range { offset: 1000, size: 4, buffer: 2 },
    Range { offset: 2000, size: 4, buffer: 3 },
  ]

  plan = Plan(ranges, profile)
  var buffers = ranges.map(range => List.filled(range.size, u8(0)))
  var schedule = Schedule(plan, buffers, window: 2, attempts: 2)
  schedule.set_priority(2, 10)  // Range 2 is on the screen.

  // A store has one read at a time, so each read in flight gets its own, as it would a connection.
  var in_flight = Deque<(Size, WornDisk)>()
  loop {
    // This comes first, since empty ranges are finished already, and there may be no reads at all.
    while schedule.next_report() is some(report) {
      match report {
        :finished(index) => Console.print("range {index} is {buffers[index].utf8_lossy()}")
        :lost(index) => Console.print("range {index} is lost")
        :canceled(index) => Console.print("range {index} is canceled")
      }
    }

    if schedule.is_over() { break }
    while schedule.next_read() is some(read_index) {
      var store = WornDisk {}
      store.begin_read(schedule.request(read_index)) catch BadSector(_) {
        schedule.fail_read(read_index)  // Do the same for a read that times out.
        continue
      }

      in_flight.push_back((read_index, store))
    }

    // After either of these failures, the schedule has already counted the attempt.
    var (read_index, store) = in_flight.pop_front() else continue
    schedule.receive(
      read_index,
      edit buffers,
      (offset, edit into) => store.fill(offset, edit into),
    ) catch BadSector(_) | :short_read(_, _, _) {}
  }
}
```
```text
reading 1000..1004
reading 0..18
range 2 is mnop
reading 2000..2004
reading 0..18
reading 2000..2004
reading 0..4
range 3 is lost
reading 14..18
range 0 is abcd
range 1 is opqr
```

- **Sending.** `next_read` gives the index of a read, which is then in flight, or none if the window is full or no read is waiting. Get its `request` and `scatter_list` each time that you send it, since canceling can change them.
- **Priorities.** A range's priority is 0 at first, and you can set it to any Int at any time. A read has the highest priority of the ranges that still want it. The highest goes first, then the one that has failed least often, and then the lowest offset.
- **Failing.** A read uses an attempt if you call `fail_read`, or if `receive` meets a wrong count or your own failure. It waits again if it has another. Fail each sending only once, since a late answer or failure counts once the read has been sent again.
- **Giving up.** A read with no attempts left is cut into parts. If there's nowhere to cut it, each range that wants its bytes is *doomed*. A doomed or canceled range wants no more reads, and a waiting read that no range wants is dropped.
- **Reports.** You hear of an uncanceled range as soon as no read with any of its bytes is waiting or in flight. It's lost if it's doomed, and otherwise finished.
- **Canceling.** `cancel(index)` says that you no longer need a range, and does nothing if it's already finished, lost or canceled. You hear `:canceled(index)` as soon as no read with any of its bytes is in flight, and each range that shares its destination is finished, lost or canceled. Later reads keep their starts and ends if they can, and send the bytes that nobody wants to scratch.

Keep a range's destination in the buffers until you hear of it. After that it's never read or written again. A lost or canceled range's may be partly written, and you can reuse a canceled range's as soon as you hear.

### Parts and pieces
Smaller reads take a read's place for two reasons.

A *part* comes from a failure. A read with no attempts left is cut wherever a range begins or ends inside it, and its gaps are dropped. Each part has one entry, so a bad byte loses only the ranges that want it.

A *piece* comes from canceling. Sending canceled bytes to scratch can take more entries or more scratch than the limits allow, and such a read is replaced by pieces when its turn comes. Each piece begins at the next byte that an uncanceled range wants, and ends with the furthest such byte that the limits allow. It crosses no unwanted stretch that costs as much to read as a request. A piece can be replaced in turn, or cut into parts.

Both are ordinary waiting reads, with all their attempts. Their indexes follow those of the plan's reads, and `plan.cost` counts neither them nor retries.

## Failures
| From | Failure | When |
|-|-|-|
| `Plan` | `:destinations_clash` | Two ranges put different bytes of the file in the same place. |
| `Plan` | `:cost_overflow` | The cost of fetching the ranges separately doesn't fit in an Int. |
| `fetch`, `Transfer`, `Schedule` | `:no_room` | A destination isn't inside the buffers. Nothing has been read. |
| `receive` | `:no_room` | The destination of one of this read's ranges is no longer inside the buffers. Nothing has changed. |
| `fetch`, `receive` | `:short_read` | The store didn't fill a segment, as at the end of the file, or said that it had filled more than that. |
| A transfer's `receive` | `:already_received` | That read has been received before. |
| A schedule's `receive`, `fail_read` | `:not_in_flight` | That read isn't in flight, as when its answer comes after you've failed it. Nothing has changed. This is a `ScheduleError`. |
| `SimulatedStore` | `OverLimit` | A read is over the limits of the store's own profile. |

Your store's and your closure's failures pass through unchanged.

## What's proved, and what's only tested
**These are proved of every plan,** however the work is divided among cores:
- Ranges are refused just if two destinations clash, or their separate cost doesn't fit in an Int.
- The reads are in file order, don't overlap, have every wanted byte, and are within the profile's limits. `scratch_size` is within yours.
- A scatter list holds exactly its read's bytes, in order. It sends wanted bytes to a destination that wants them, and each gap to scratch as one entry. No entry begins in a buffer just where the one before it ends.
- `ranges_served_by` lists just the ranges that want a read's bytes, by offset and then in your order.
- `cost` is the price of the plan's reads, and is never more than `separate_cost`, which is that of fetching each range by itself.

**These are proved of `fetch`, `Transfer` and `Schedule`,** for a store that may write anything, return any count, and fail at any time:
- A finished range has exactly its bytes, even if a later read fails. That's provided that the store wrote the file's bytes whenever it said that it had filled an entry, and that you haven't changed them.
- A read only changes the places where its own bytes belong, even if it fails. So you may decode a finished range in place, though another range with the same destination would see what you wrote.
- A read's fills have just the offsets and sizes in its scatter list, in order.
- `fetch` makes just the plan's reads, in order, and reports each range once, before it begins the read that follows the range's last. A transfer reports each range once, as soon as all its reads have been received.
- A call of `fetch` or of a transfer fails just if a destination that it needs is outside the buffers, a count is wrong, a read was already received, or your own code fails. A transfer's failed `receive` finishes no range, and can be retried. A second answer to a read leaves the buffers alone.

**These are also proved of a `Schedule`,** for any order of answers, failures, cancellations and changes of priority:
- A range is only lost if a read of nothing but its own bytes has failed all its attempts. It's reported as canceled just if you canceled it before it was finished or lost.
- An uncanceled range is reported just when no read with any of its bytes is waiting or in flight.
- A canceled range is only reported once each range that shares its destination has been reported or canceled, so reusing that destination spoils no range that finishes. It waits for nothing else but its reads in flight.
- `receive` never changes the destination of a range that you've heard of. It needs no room there, except where a range that you haven't heard of shares it.
- Every read that's sent is within the profile's limits. The scratch buffer is the plan's size until you cancel a range, and is always within your limit.
- `receive` and `fail_read` are refused just if the read isn't in flight, or `receive` finds no room, and then they change nothing. Any other failure uses exactly one attempt.
- No more reads are in flight than the window, and `next_read` gives none just if that's full or no read is waiting. That it otherwise finds a read within the limits is checked on every call.
- If you keep asking, and answer or fail each read, the schedule ends with every range reported once. That rests on each piece being smaller than its read, and on each search moving on, which are checked on every call.

**The proofs have limits.** They're about calls that return or fail, so the package isn't proved never to panic, and only a schedule is proved to end. They assume the claims of Stet's own libraries, and that parallel work gives a plain loop's result. They see your store and closures through three one-line functions. That those pass their arguments on, and that nothing else calls your code, is only tested.

**These are only tested,** mostly by comparing random jobs with the slow models in tests/:
- The plan is the cheapest where that's promised, and breaks ties as the plain planner does.
- `fill` gets the destination itself, and each place is written once, however many ranges share it.
- The scratch buffer is no longer than the longest gap that's read, failures name the right range or entry, and the simulated store charges the plan's cost and keeps to its limits.
- A schedule orders, retries, cuts and drops reads as described above. Reports come in the right order, and a reported destination is never read.
- A canceled range's report waits for its reads in flight, and a read's scatter list doesn't change while it's in flight.
- A read is only replaced if no list fits. Its pieces are as described above, and cost no more than fetching separately what each uncanceled range wants from it.

Tests cover the proved rules too, and the scripts in test/ check every byte of jobs of up to a million ranges. To check it all, run `stet prove --thorough` and then `stet test --thorough --scripts`.

The main claims are on `Plan`, `Store.fetch`, `Transfer` and `Schedule`, and in proved.stet. If a claim of your own rests on them, `stet prove` proves them again for your store, and slow/caller.sh checks that it can. [NOTES.md](NOTES.md) has the finer rules.
