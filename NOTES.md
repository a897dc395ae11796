# Notes

## Rules that must always hold
These hold for each of my ranges, whether or not it shares an entry in a scatter list. They hold under a schedule, for parts and pieces too, except that a lost or canceled range needn't have its bytes, and rule 4 is just about the plan.
1. Every destination gets exactly the bytes that I asked for, even when ranges overlap or repeat.
2. Nothing else in my buffers changes.
3. No read is larger, or has a longer scatter list, than the store allows.
4. The plan never costs more than fetching each range separately.
5. I hear of each range once, as soon as all its bytes are in place, and never before.
6. No plan, fetch, transfer or schedule needs more scratch than my limit.
7. Merging never loses me a range: one is lost only if a read of nothing but its own bytes has failed all its attempts.
8. No more reads are in flight than my window. If I keep asking, and answer or fail each read, the schedule ends with every range reported.
9. Once I hear that a range is finished, lost or canceled, its destination is never read or written again.
10. Reusing a canceled range's destination, once I've heard of it, never spoils a range that I later hear has finished.
11. A read's pieces never cost more than fetching separately what each uncanceled range wants from that read.

## Other rules
- A range ends at or before offset 2^56, which is the largest `Size`.
- Fetching a range separately means in as few reads as it fits in, so an empty range costs nothing.
- An empty range may be past the end of the file, but its destination has to be inside the buffers.
- A gap that costs as much to read as a request is skipped. If bytes are free, so is each further gap, in file order, that can be skipped with no more reads.
- A wrong count fails with the whole entry's offset and size, however many ranges share that entry.
- After a failure, the destinations of ranges that weren't reported may be partly written.
- `receive` needs the whole destination of each range that it serves, even if it only has some of that range's bytes, or the range is doomed. A part serves just the ranges that want its own bytes.
- Of the ranges that one call settles, the finished and lost are reported first, and then the canceled. Each group is in order of their offsets, and then in the order that I listed them.
- Setting the priority of a range that's empty, doomed, canceled or already reported does nothing.
- A read that's sent between a range's cancellation and its report delays that report. It leaves the range out, unless no list would then fit and none of its ranges has been reported. In that case it stays whole and serves them all, even if it's a piece, and one of the plan's reads keeps the plan's list.
- A read that leaves out a canceled range has as few entries as it can, so its shared bytes may land somewhere new. An entry for scratch can then be longer than `plan.scratch_size`, and a stretch that's over my limit takes several.
- A read that no list fits has an empty `scatter_list` until it's replaced.
- A read is cut at the ends of doomed and canceled ranges too, but not of empty ones. A doomed range counts as uncanceled when pieces are made.
- Canceling a range, or asking for a read, can drop a doomed range's last read, and so report that range lost.
