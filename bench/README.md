# Speed
bench/survey.stet times an interpreter's work on a 50 GB survey, shared between a file server and a local disk. These are the times for one job on four cores, without the store's own.

| Job | Ranges | Planning | On one core | Scattering and reporting |
|-|-:|-:|-:|-:|
| A crooked line | 5,000 | 0.1 ms | 0.1 ms | 0.07 ms |
| The 3 by 3 traces around one | 45,000 | 0.6 ms | 1.3 ms | 1.7 ms |
| A horizon, in file order | 1,000,000 | 15 ms | 41 ms | 6 ms |
| A horizon, across the file | 1,000,000 | 19 ms | 53 ms | 8 ms |

Most of the 1.7 ms goes on copying 20 MB of shared bytes. A horizon's plan takes about 125 bytes a range, of which 80 are its scatter lists and 32 are the range itself. Each copy of shared bytes takes 40 more.

A job of more than about 6,000 ranges is planned on all cores, and `STET_CORES` limits how many. It's divided at gaps that no read would cross, so one with no such gaps is mostly planned on one core. Your store and your closures are only called on your own thread.

bench/main.stet times other shapes. A job of three ranges takes 0.2 microseconds in all. A million with no wide gaps take 57 ms in file order, 100 ms shuffled, 66 ms if they all overlap, and 23 ms if they all touch.

After a sort, planning takes a step for each range, and for each read a step for each place that's still worth cutting at. Short ranges leave few such places. At worst, with ranges that are nearly a read long and a few bytes apart, the time is quadratic: 10,000 of a megabyte each take 0.12 s, 30,000 take 1.1 s, and 100,000 take 15 s. So it is when a few ranges and their gaps nearly fill a read: a million that are each a quarter of a read take 48 s. A series of ranges that touch counts as one range here.

A schedule of a million ranges starts in 0.2 to 0.5 s, and takes about 200 bytes a range, since it works out every possible part at the start. Asking for a read or changing a priority takes from 0.1 to 4 microseconds, however many ranges a read has or reads a range needs. test/schedules.stet prints some times: 200,000 reads sent last first take 0.12 s in all, and a million ranges in one read, with two million changes of priority and then a million parts, take 1.1 s.

An answer takes a step for each uncanceled range that wants the read's bytes, and so does dropping a read. So fetching the parts of a read whose ranges nearly all overlap one another is quadratic: 10,000 such ranges take 1.3 s. If a million all overlap, the schedule takes a second to start, and 750 bytes a range.

With a million ranges, the first `cancel` takes 0.1 s, and up to 100 more bytes a range. Each later one takes a little under a microsecond, or up to 3 if they all overlap, and a step for each read that has bytes which nobody wants any more. test/canceling.stet prints some times: canceling half of a million ranges and fetching the rest takes 1 s in all, and so does canceling them all.

After the first `cancel`, `next_read`, `request` and `scatter_list` each take a step for each of the read's uncanceled ranges. The first read that's replaced by pieces has all of the job's uncanceled ranges sorted once more. After that, replacing a piece takes a step for each entry of its own pieces, however many ranges it has. So a million ranges in one read, with a cancel just ahead of each of 500,000 pieces, take 3 s in all.
