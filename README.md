# readmerge
A Stet package that joins thousands of small file ranges into a few large reads. You give it the ranges, and a store's costs and limits. It works out which gaps are cheaper to read through than to skip. Wanted bytes land directly in your buffers, gaps go to one scratch buffer, and each range is reported as soon as it has arrived. A schedule sends urgent reads first, retries, saves what it can from a failing store, and lets you cancel ranges.

Add it to a project with `stet add PATH_TO_THIS_FOLDER seismic/readmerge`.

```stet
import seismic/readmerge { Plan, Profile, Range, SimulatedStore, Store }

// The simulated file is the alphabet, over and over.
fn alphabet(offset: Size, edit into: [u8]) {
  for at in 0..into.size { into[at] = 'a' + u8((offset + at) % 26) }
}

fn main() {
  profile = Profile { request_cost: 100, byte_cost: 1, max_read_size: 4096, max_segments: 16 }
  ranges = [
    Range { offset: 26_000, size: 3, buffer: 0, at: 0 },
    Range { offset: 2, size: 5, buffer: 0, at: 3 },
    Range { offset: 4, size: 5, buffer: 1, at: 0 },
    Range { offset: 23, size: 3, buffer: 1, at: 5 },
  ]

  plan = Plan(ranges, profile)
  Console.print("{plan.reads.size} reads cost {plan.cost}, not {plan.separate_cost}")

  var store = SimulatedStore(profile, 1 << 40, alphabet)
  var buffers = [List.filled(8, u8(0)), List.filled(8, u8(0))]
  store.fetch(plan, edit buffers, (index, bytes) => Console.print("{index}: {bytes.utf8_lossy()}"))
}
```
```text
2 reads cost 227, not 416
1: cdefg
2: efghi
3: xyz
0: abc
```

demo/main.stet draws the section under a crooked line across a 50 GB survey. Its 4,000 ranges take 35 reads, and 96 simulated milliseconds in place of 8 seconds. Build it with `stet build demo/main.stet -o tmp/demo`, and run `tmp/demo`.

## Planning
- A `Range` asks for `size` bytes from `offset`, to be put in `buffers[buffer]` from `at` on. Ranges may be in any order, and may overlap, repeat, be empty or be longer than a read. Bytes that several want are fetched once, and copied. A place that several ranges share is only written once.
- A `Profile` prices a read at `request_cost + byte_cost * size`. Choose a unit that makes both whole numbers, such as picoseconds. A read has at most `max_read_size` bytes, and at most `max_segments` entries in its scatter list, counting gaps.
- The scratch buffer is at most 64 MiB (67,108,864 bytes), unless you give another limit, as in `Plan(ranges, profile, scratch_limit: 4096)`. A longer gap is skipped whatever that costs, so with a limit of 0 no gap is read. The limit never makes planning fail, and a store takes no notice of it.
- A `Plan` has its `reads`, each one's `scatter_list(index)`, and its `cost`, `separate_cost` and `scratch_size`. It can be run any number of times. It keeps the ranges as `plan.ranges`, and only copies your list if you go on using it.

Ranges *touch* if they follow one another both in the file and in one buffer. They share a segment, in whatever order you list them, so the store fills them all at once. Each is still reported by itself, as soon as the reads that have its own bytes are in.

With segments counted that way, if no ranges overlap, no other reads within the store's limits and your scratch limit cost less, even ones that cut a range in two. The same goes for overlapping ranges if `max_segments` is too high to matter. Otherwise the plan may not be the very cheapest, since where shared bytes land is settled before the reads are chosen, and another choice can save a segment.

If bytes are free, many plans can tie. Then, wherever the cheapest is promised, a gap is only read if every plan that skips it too, along with those that are skipped, costs more.

## Your own store
Each read is one call of `begin_read`, where a remote store would send its request, and then a `fill` for each segment in order. This store reads a local file. It makes a system call for each segment, since std has no vectored read.

```stet
import io
import seismic/readmerge { Read, Store }

type FileStore { file: io.File }

FileStore is Store {
  fn begin_read(edit self, _request: Read) fails io.Error {}

  fn fill(edit self, offset: Size, edit into: [u8]) -> Int fails io.Error {
    @file.read_at(offset, edit into)
  }
}
```

`fetch` makes one read at a time, and stops at the first failure. To have several in flight, or to retry one, use a schedule (see below). Or send `plan.reads` yourself and give the answers to a `Transfer`, in any order:

```stet
var transfer = Transfer(plan, buffers)
// Empty ranges are finished already, and there may be no reads at all.
while transfer.next_finished() is some(index) { Console.print("range {index} is ready") }
for read_index, request in reverse plan.reads {
  store.begin_read(request)
  transfer.receive(read_index, edit buffers, (offset, edit into) => store.fill(offset, edit into))
  while transfer.next_finished() is some(index) { Console.print("range {index} is ready") }
}
```

Once all of a buffer's ranges are finished you may give it away, so long as the other buffers keep their indexes.

## Schedules
A `Schedule` says what to send next. It puts urgent reads first, retries those that fail, and cuts up a read that keeps failing, to save what it can. You do the sending, and give it the answers in any order. It has no clock.

```stet
import seismic/readmerge { Plan, Profile, Range, Read, Schedule, Store }

// The file is the alphabet, over and over. Bytes 9 and 2001 can't be read.
data WornDisk {}
data BadSector {}

WornDisk is Store {
  fn begin_read(edit self, request: Read) fails BadSector {
    Console.print("reading {request.offset}..{request.end()}")
  }

  fn fill(edit self, offset: Size, edit into: [u8]) -> Int fails BadSector {
    if [9, 2001].any(bad => offset <= bad < offset + into.size) { fail BadSector {} }
    for at in 0..into.size { into[at] = 'a' + u8((offset + at) % 26) }
    into.size
  }
}

fn main() {
  profile = Profile { request_cost: 100, byte_cost: 1, max_read_size: 4096, max_segments: 16 }
  ranges = [
    Range { offset: 0, size: 4, buffer: 0 },
    Range { offset: 14, size: 4, buffer: 1 },
    Range { offset: 1000, size: 4, buffer: 2 },
    Range { offset: 2000, size: 4, buffer: 3 },
  ]

  plan = Plan(ranges, profile)
  var buffers = ranges.map(range => List.filled(range.size, u8(0)))
  var schedule = Schedule(plan, buffers, window: 2, attempts: 2)
  schedule.set_priority(2, 10)  // Range 2 is on the screen.

  // A store has one read at a time, so each read in flight gets its own, as it would a connection.
  var in_flight = Deque<(Size, WornDisk)>()
  loop {
    // This comes first, since empty ranges are finished already, and there may be no reads at all.
    while schedule.next_report() is some(report) {
      match report {
        :finished(index) => Console.print("range {index} is {buffers[index].utf8_lossy()}")
        :lost(index) => Console.print("range {index} is lost")
        :canceled(index) => Console.print("range {index} is canceled")
      }
    }

    if schedule.is_over() { break }
    while schedule.next_read() is some(read_index) {
      var store = WornDisk {}
      store.begin_read(schedule.request(read_index)) catch BadSector(_) {
        schedule.fail_read(read_index)  // Do the same for a read that times out.
        continue
      }

      in_flight.push_back((read_index, store))
    }

    // After either of these failures, the schedule has already counted the attempt.
    var (read_index, store) = in_flight.pop_front() else continue
    schedule.receive(
      read_index,
      edit buffers,
      (offset, edit into) => store.fill(offset, edit into),
    ) catch BadSector(_) | :short_read(_, _, _) {}
  }
}
```
```text
reading 1000..1004
reading 0..18
range 2 is mnop
reading 2000..2004
reading 0..18
reading 2000..2004
reading 0..4
range 3 is lost
reading 14..18
range 0 is abcd
range 1 is opqr
```

- **Sending.** `next_read` gives the index of a waiting read, which is then in flight, or none if the window is full or none is waiting. `request` and `scatter_list` say what it is. The plan's reads keep their indexes, and parts and pieces have higher ones.
- **Priorities.** A range's priority is any Int, is 0 at first, and can be set at any time. A read has the highest of the ranges that want its bytes and aren't doomed. The highest goes first, then the one that has failed least often, and then the lowest offset.
- **Failing.** A read in flight fails if you call `fail_read`, or if `receive` meets a wrong count or your own failure. It uses an attempt, and waits again if it has another.
- **Late answers.** A schedule can't tell one sending of a read from another. Once the read has been sent again, a late answer counts, and so does a late failure, which uses the new attempt. So fail each sending only once.
- **Cutting.** A read with no attempts left is cut wherever a range that isn't empty begins or ends inside it. Its gaps are dropped, and each other part waits as a new read of one entry. Shared bytes are still fetched once.
- **Giving up.** If there's nowhere to cut it, each range that wants its bytes is *doomed*. A waiting read that only doomed ranges want is dropped.
- **Reports.** Each range is reported once. Unless you cancel it, that's as soon as no read with any of its bytes is waiting or in flight: as lost if it's doomed, and otherwise as finished. Its destination has to stay in the buffers until then, and is never read or written again. A lost range's may be partly written.

If nothing fails or is canceled, just the plan's reads are sent, once each. `plan.cost` leaves out retries, parts and pieces.

## Canceling
`schedule.cancel(index)` says that you no longer need a range. You can call it at any time. It does nothing if the range is already finished, lost or canceled, even if you haven't heard yet.

- **Reads.** For priorities, dropping and cutting, a canceled range counts as doomed. A read in flight stays there, with the same scatter list, until you answer or fail it.
- **The report.** You hear `:canceled(index)` as soon as no read with any of its bytes is in flight, and each range that shares its destination is finished, lost or canceled. That's often at once. Of the ranges that one call settles, the canceled come last. A canceled range's destination may be partly written, and is never read or written again. You can reuse it or take it out of the buffers, so long as the other buffers keep their indexes.
- **Scratch.** A waiting read that other ranges still need keeps its start and end if it can, and sends the bytes that nobody wants any more to scratch. So get a read's `request` and `scatter_list` anew each time that you send it. An entry for scratch can then be longer than `plan.scratch_size`, but not than your scratch limit. A longer stretch takes several entries.

Canceling some ranges that touch can take more entries than the store allows, and so can a small scratch limit. A limit of 0 allows no scratch at all. The bytes of a canceled range may still go to its destination until it's reported, if that keeps a read whole. If no scatter list fits a read, it's replaced by *pieces* when its turn comes, and until then its `scatter_list` is empty.
- Each piece begins at the read's next byte that an uncanceled range wants, and ends with the furthest such byte that the limits allow.
- None crosses a stretch that no uncanceled range wants, if reading that costs as much as a request, or more.
- So they never cost more than fetching separately what each uncanceled range wants from that read.
- A piece is an ordinary waiting read, with all its attempts. It can be dropped, replaced by pieces in turn, or cut into parts when its attempts run out.

## Failures
| From | Failure | When |
|-|-|-|
| `Plan` | `:destinations_clash` | Two ranges put different bytes of the file in the same place. |
| `Plan` | `:cost_overflow` | The cost of fetching the ranges separately doesn't fit in an Int. |
| `fetch`, `Transfer`, `Schedule` | `:no_room` | A destination isn't inside the buffers. Nothing has been read. |
| `receive` | `:no_room` | The destination of one of this read's ranges is no longer inside the buffers. Nothing has changed. |
| `fetch`, `receive` | `:short_read` | The store didn't fill a segment, as at the end of the file, or said that it had filled more than that. |
| A transfer's `receive` | `:already_received` | That read has been received before. |
| A schedule's `receive`, `fail_read` | `:not_in_flight` | That read isn't in flight, as when its answer comes after you've failed it. Nothing has changed. This is a `ScheduleError`. |
| `SimulatedStore` | `OverLimit` | A read is over the limits of the store's own profile. |

Your store's and your closure's failures pass through unchanged.

## What's proved, and what's tested
**Proved of every plan,** for any ranges, profile and scratch limit, however the work is divided among cores:
- Ranges are refused just if two destinations clash, or their separate cost doesn't fit in an Int.
- The reads are in file order and don't overlap, and every wanted byte is in one of them.
- Every read is within the profile's limits on size and on the length of its scatter list.
- A scatter list holds exactly its read's bytes, in order. It sends wanted bytes to a destination that wants them, and only gaps to the scratch buffer, where each one fits.
- No entry begins in a buffer just where the one before it ends, and a gap that's read is one whole entry.
- `scratch_size` is within your limit. That's the size of the scratch buffer that a fetch uses, and that each `Transfer` holds.
- `ranges_served_by` lists just the ranges that want a read's bytes, by offset and then in your order.
- `cost` is the price of the plan's reads, and `separate_cost` is that of fetching each range by itself. The first is never more than the second.

**Proved of `fetch` and `Transfer`,** for a store that may write anything, return any count, and fail at any time:
- Every destination gets exactly its bytes, provided that the store wrote the file's bytes whenever it said that it had filled a segment. A range has its bytes when it's reported, and still has them if a later read fails, unless you've changed them yourself.
- Nothing else in the buffers changes, even after a failure.
- No range is reported twice, or before its bytes are in place. `fetch` reports a range before it begins the read that follows the range's last one, and has reported them all if it succeeds. `next_finished` only returns none once it has returned every range whose reads have all been received. The two agree on which ranges are finished.
- `fetch` makes just the plan's reads, in order. Each read's fills have just the offsets and sizes in its scatter list, in order, so the store's limits hold of what it really gets.
- A call fails just if a destination that it needs is outside the buffers, a count isn't the segment's size, a read was already received, or your own code fails.
- A `receive` that fails finishes no range, and leaves its read as it was, so it can be retried. A second answer to a read leaves the buffers alone.
- A `receive` only changes the places where its own read's bytes belong, and delivers them whatever the buffers held. So you may decode a finished range in place. Another range with the same destination would then see what you wrote.

**Proved of a `Schedule`,** for the same kind of store, and any order of answers, failures, cancellations and changes of priority:
- A range is only lost if a read of nothing but its own bytes has failed all its attempts.
- No more reads are in flight than the window, and `next_read` gives none just if that's full or no read is waiting. That it can then find a read or a piece within the limits is checked on every call, and not proved.
- If you keep asking, and answer or fail each read, the schedule ends with every range reported once. That rests on each piece being smaller than its read, and on each search for a read or a piece moving on, which are checked on every call.
- A range that isn't canceled is reported as soon as no read with any of its bytes is waiting or in flight, and no sooner.
- A canceled range is only reported once each range that shares its destination has been reported or canceled. So reusing its destination spoils no range that you later hear has finished. Its report waits for nothing but those, and reads in flight that have its bytes.
- A range is reported as canceled just if you canceled it before it was finished or lost. Canceling it later, or again, changes nothing.
- A finished range has exactly its bytes, provided that the store wrote the file's bytes and you haven't changed them.
- A `receive` only changes the places where its own read's bytes belong, and never the destination of a range that you've heard is finished, lost or canceled. It needs no room for that destination, except where a range that you haven't heard of shares it.
- Every read, part and piece that's sent is within the profile's limits, and its fills have the offsets and sizes in its scatter list. The scratch buffer is the plan's size until you cancel a range, and is always within your limit.
- `receive` and `fail_read` are refused just if the read isn't in flight, or `receive` finds no room, and then they change nothing. Any other failure uses exactly one of that read's attempts.

**Where the proofs stop:**
- The bound on cost is for the plan's own reads, and not for what a schedule sends. After a failure, that can cost more than fetching each range separately. The bound on a read's pieces is only tested.
- They're about calls that return or fail. Some indexes and sums are checked at run time, so the package isn't proved never to panic. Only a schedule is proved not to run forever.
- A claim can't name the calls of your store or your closures. So the claims are about `send`, `ask_store` and `report`, which are one line each. That those pass their arguments on, and that nothing else calls your code, is only tested.
- They assume the claims of Stet's own libraries, and that parallel work gives a plain loop's result.

If a claim of your own rests on these, `stet prove` proves them again for your store, which takes about a minute the first time. slow/caller.sh checks that it can.

**Only tested,** mostly on random jobs:
- The plan is the cheapest, and reads no needless gap when bytes are free, as described above. This is compared with a search of every start and end for every read.
- The plan's reads, and how it breaks ties, are the same as those of the plain planner in tests/plain_planner.tests. So is the order in which one read's ranges are reported.
- Each place is written once, however many ranges share it. test/windows.stet times that under a fetch, a transfer and a schedule.
- The memory that `fill` gets for wanted bytes is the destination itself, with no buffer in between.
- The scratch buffer is no longer than the longest gap that's read, and `:no_room` and `:short_read` name the right range and segment.
- A schedule sends reads in the order described above, retries one that has attempts left, cuts it nowhere but at the ends of ranges, drops gaps and what only doomed or canceled ranges want, and orders its reports by offset, with the canceled last. This is compared with the plain schedule in tests/plain_schedule.tests. That it never reads a reported destination is tested too.
- A canceled range's report waits for its reads in flight, a read's scatter list doesn't change while it's in flight, a read is only replaced if no list fits, and its pieces are as described above. These are compared with the plain schedule too, and with a search of every list.
- A read's pieces cost no more than fetching separately what each uncanceled range wants from it.
- The simulated store charges the plan's cost, and refuses a read that's over its limits.

Tests also cover the proved rules, against fetching each range by itself. They give each kind of segment a count that's too small or too large, deliver reads out of order, fail them partway, and overwrite each range once it's reported. test/large.stet, test/survey.stet and test/touching.stet check every byte of jobs of up to a million ranges, on real threads, and test/schedules.stet, test/canceling.stet and test/leftovers.stet do so under a schedule.

The main claims are on `Plan`, `Store.fetch`, `Transfer` and `Schedule`, and in proved.stet. src/contents.stet, src/costs.stet and src/schedule_terms.stet define their terms, and most lemmas are in src/proofs/.

## Speed
bench/survey.stet times an interpreter's work on a 50 GB survey, shared between a file server and a local disk. These are the times for one job on four cores, without the store's own.

| Job | Ranges | Planning | On one core | Scattering and reporting |
|-|-:|-:|-:|-:|
| A crooked line | 5,000 | 0.1 ms | 0.1 ms | 0.07 ms |
| The 3 by 3 traces around one | 45,000 | 0.6 ms | 1.3 ms | 1.7 ms |
| A horizon, in file order | 1,000,000 | 15 ms | 41 ms | 6 ms |
| A horizon, across the file | 1,000,000 | 19 ms | 53 ms | 8 ms |

Most of the 1.7 ms goes on copying 20 MB of shared bytes. A horizon's plan takes about 125 bytes a range, of which 80 are its scatter lists and 32 are the range itself. Each copy of shared bytes takes 40 more.

A job of more than about 6,000 ranges is planned on all cores, and `STET_CORES` limits how many. It's divided at gaps that no read would cross, so one with no such gaps is mostly planned on one core. Your store and your closures are only called on your own thread.

bench/main.stet times other shapes. A job of three ranges takes 0.2 microseconds in all. A million with no wide gaps take 57 ms in file order, 100 ms shuffled, 66 ms if they all overlap, and 23 ms if they all touch.

After a sort, planning takes a step for each range, and for each read a step for each place that's still worth cutting at. Short ranges leave few such places. At worst, with ranges that are nearly a read long and a few bytes apart, the time is quadratic: 10,000 of a megabyte each take 0.12 s, 30,000 take 1.1 s, and 100,000 take 15 s. So it is when a few ranges and their gaps nearly fill a read: a million that are each a quarter of a read take 48 s. A series of ranges that touch counts as one range here.

A schedule of a million ranges starts in 0.2 to 0.5 s, and takes about 200 bytes a range, since it works out every possible part at the start. Asking for a read or changing a priority takes from 0.1 to 4 microseconds, however many ranges a read has or reads a range needs. test/schedules.stet prints some times: 200,000 reads sent last first take 0.12 s in all, and a million ranges in one read, with two million changes of priority and then a million parts, take 1.1 s.

An answer takes a step for each uncanceled range that wants the read's bytes, and so does dropping a read. So fetching the parts of a read whose ranges nearly all overlap one another is quadratic: 10,000 such ranges take 1.3 s. If a million all overlap, the schedule takes a second to start, and 750 bytes a range.

With a million ranges, the first `cancel` takes 0.1 s, and up to 100 more bytes a range. Each later one takes about a microsecond, or up to 3 if they all overlap, and a step for each read that has bytes which nobody wants any more. test/canceling.stet prints some times: canceling half of a million ranges and fetching the rest takes 1 s in all, and so does canceling them all.

After the first `cancel`, `next_read`, `request` and `scatter_list` each take a step for each of the read's uncanceled ranges. The first read that's replaced by pieces has all of the job's uncanceled ranges sorted once more. After that, replacing a piece takes a step for each entry of its own pieces, however many ranges it has. So a million ranges in one read, with a cancel just ahead of each of 500,000 pieces, take 3 s in all.
