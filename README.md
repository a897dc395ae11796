# readmerge
A Stet package that joins thousands of small file ranges into a few large reads. You give it the ranges, and a store's costs and limits. It works out which gaps are cheaper to read through than to skip. Wanted bytes land directly in your buffers, gaps go to one scratch buffer, and each range is reported as soon as it has arrived.

Add it to a project with `stet add PATH_TO_THIS_FOLDER seismic/readmerge`.

```stet
import seismic/readmerge { Plan, Profile, Range, SimulatedStore, Store }

// The simulated file is the alphabet, over and over.
fn alphabet(offset: Size, edit into: [u8]) {
  for at in 0..into.size { into[at] = 'a' + u8((offset + at) % 26) }
}

fn main() {
  profile = Profile { request_cost: 100, byte_cost: 1, max_read_size: 4096, max_segments: 16 }
  ranges = [
    Range { offset: 26_000, size: 3, buffer: 0, at: 0 },
    Range { offset: 2, size: 5, buffer: 0, at: 3 },
    Range { offset: 4, size: 5, buffer: 1, at: 0 },
    Range { offset: 23, size: 3, buffer: 1, at: 5 },
  ]

  plan = Plan(ranges, profile)
  Console.print("{plan.reads.size} reads cost {plan.cost}, not {plan.separate_cost}")

  var store = SimulatedStore(profile, 1 << 40, alphabet)
  var buffers = [List.filled(8, u8(0)), List.filled(8, u8(0))]
  store.fetch(plan, edit buffers, (index, bytes) => Console.print("{index}: {bytes.utf8_lossy()}"))
}
```
```text
2 reads cost 227, not 416
1: cdefg
2: efghi
3: xyz
0: abc
```

demo/main.stet draws the section under a crooked line across a 50 GB survey. Its 4,000 ranges take 35 reads, and 96 simulated milliseconds in place of 8 seconds. Build it with `stet build demo/main.stet -o tmp/demo`, and run `tmp/demo`.

## Planning
- A `Range` asks for `size` bytes from `offset`, to be put in `buffers[buffer]` from `at` on. Ranges may be in any order, and may overlap, repeat, be empty or be longer than a read. Bytes that several want are fetched once, and copied.
- A `Profile` prices a read at `request_cost + byte_cost * size`. Choose a unit that makes both whole numbers, such as picoseconds. A read has at most `max_read_size` bytes, and at most `max_segments` entries in its scatter list, counting gaps.
- A `Plan` has its `reads`, each one's `scatter_list(index)`, and its `cost`, `separate_cost` and `scratch_size`. It can be run any number of times. It keeps the ranges as `plan.ranges`, and only copies your list if you go on using it.

If no ranges overlap, no other reads within the limits cost less, even ones that cut a range in two. The same goes for overlapping ranges if `max_segments` is too high to matter. Otherwise the plan may not be the very cheapest, since where shared bytes land is settled before the reads are chosen, and another choice can save a segment.

## Your own store
Each read is one call of `begin_read`, where a remote store would send its request, and then a `fill` for each segment in order. This store reads a local file. It makes a system call for each segment, since std has no vectored read.

```stet
import io
import seismic/readmerge { Read, Store }

type FileStore { file: io.File }

FileStore is Store {
  fn begin_read(edit self, _request: Read) fails io.Error {}

  fn fill(edit self, offset: Size, edit into: [u8]) -> Int fails io.Error {
    @file.read_at(offset, edit into)
  }
}
```

`fetch` makes one read at a time, and stops at the first failure. To have several in flight, or to retry one, send `plan.reads` yourself and give the answers to a `Transfer`, in any order:

```stet
var transfer = Transfer(plan, buffers)
for read_index, request in reverse plan.reads {
  store.begin_read(request)
  transfer.receive(read_index, edit buffers, (offset, edit into) => store.fill(offset, edit into))
  while transfer.next_finished() is some(index) { Console.print("range {index} is ready") }
}
```

## Failures
| From | Failure | When |
|-|-|-|
| `Plan` | `:destinations_clash` | Two ranges put different bytes of the file in the same place. |
| `Plan` | `:cost_overflow` | The cost of fetching the ranges separately doesn't fit in an Int. |
| `fetch`, `Transfer` | `:no_room` | A destination isn't inside the buffers. Nothing has been read. |
| `fetch`, `receive` | `:short_read` | The store didn't fill a segment, as at the end of the file. |
| `receive` | `:already_received` | That read has been received before. |
| `SimulatedStore` | `OverLimit` | A read is over the limits of the store's own profile. |

Your store's and your closure's failures pass through unchanged.

## What's proved, and what's tested
**Proved:**
- Every read in a plan is within the profile's limits on size and on the length of its scatter list.
- A `receive` that fails finishes no range, and leaves its read as it was, so it can be retried. A second answer to a read is refused, and leaves the buffers alone. These are proved for the closures that the package passes, with the simulated store and a sample one.

**Checked on every plan,** with a panic if it's false: its cost is no more than that of fetching each range separately. Tests work out both costs for themselves, and compare the plan's with what the simulated store charges.

**Only tested,** on random jobs:
- Every destination gets exactly its bytes, and nothing else in the buffers changes, even if reads arrive out of order or fail partway. This is compared with fetching each range by itself.
- Each range is reported once, when its last read arrives.
- Every valid list of ranges gets a plan, and each scatter list holds exactly its read's bytes.
- `fetch` makes just the plan's reads, with one `fill` for each entry of their scatter lists.
- Plans, refusals and the order of reports are the same as those of the plain planner in tests/plain.tests, however the work is divided among cores.
- The plan is the cheapest, as described above. This is compared with a search of every start and end for every read.

test/large.stet and test/survey.stet check every byte of jobs of up to a million ranges, on real threads. Some indexes and sums are checked at run time, so the package isn't proved never to panic.

## Speed
bench/survey.stet times an interpreter's work on a 50 GB survey, shared between a file server and a local disk. These are the times for one job on four cores, without the store's own.

| Job | Ranges | Planning | On one core | Scattering and reporting |
|-|-:|-:|-:|-:|
| A crooked line | 5,000 | 0.1 ms | 0.1 ms | 0.07 ms |
| The 3 by 3 traces around one | 45,000 | 0.6 ms | 1.3 ms | 1.7 ms |
| A horizon, in file order | 1,000,000 | 15 ms | 41 ms | 6 ms |
| A horizon, across the file | 1,000,000 | 19 ms | 53 ms | 8 ms |

Most of the 1.7 ms goes on copying 20 MB of shared bytes. A horizon's plan takes about 125 bytes a range, of which 80 are its scatter lists and 32 are the range itself. Each copy of shared bytes takes 40 more.

A job of more than about 6,000 ranges is planned on all cores, and `STET_CORES` limits how many. It's divided at gaps that no read would cross, so one with no such gaps is mostly planned on one core. Your store and your closures are only called on your own thread.

bench/main.stet times other shapes. A job of three ranges takes 0.2 microseconds in all. A million with no wide gaps take 57 ms in file order, 100 ms shuffled, and 66 ms if they all overlap.

After a sort, planning takes a step for each range, and for each read a step for each place that's still worth cutting at. Short ranges leave few such places. At worst, with ranges that are nearly a read long and a few bytes apart, the time is quadratic: 10,000 of a megabyte each take 0.12 s, and 30,000 take 1.1 s.
