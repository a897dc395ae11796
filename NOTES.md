# Notes

## Open questions
- **Does a piece still fit if it only does so by filling a canceled range that I haven't heard of?** One of the plan's reads does, and a piece is "an ordinary waiting read", so it's taken to. It then keeps its start and end, and delays that range's report.

## Rules that must always hold
These hold for each of my ranges, whether or not it shares an entry in a scatter list. They hold under a schedule, for parts and pieces too, except that a lost or canceled range needn't have its bytes, and rule 4 is just about the plan.
1. Every destination gets exactly the bytes that I asked for, even when ranges overlap or repeat.
2. Nothing else in my buffers changes.
3. No read is larger, or has a longer scatter list, than the store allows.
4. The plan never costs more than fetching each range separately.
5. I hear of each range once, as soon as all its bytes are in place, and never before.
6. No plan, fetch, transfer or schedule needs more scratch than my limit.
7. Merging never loses me a range: one is lost only if a read of nothing but its own bytes has failed all its attempts.
8. No more reads are in flight than my window. If I keep asking, and answer or fail each read, the schedule ends with every range reported.
9. Once I hear that a range is canceled, its destination is never read or written again.
10. Reusing a canceled range's destination, once I've heard of it, never spoils a range that I later hear has finished.
11. A read's pieces never cost more than fetching separately what each uncanceled range wants from that read.

## Other rules
- Bytes that follow one another both in the file and in one buffer take one entry, and get one fill, however many ranges they belong to. A wrong count fails with that entry's offset and size, and its read finishes none of those ranges.
- Shared bytes land in one of their destinations, and are copied to the others. It needn't be one where they'd share an entry with their neighbors.
- Fetching a range separately means in as few reads as it fits in, so an empty range costs nothing.
- An empty range is finished before any read, even if it's past the end of the file. Its destination still has to be inside the buffers.
- Destinations may overlap if they put the same bytes of the file in the same place. Each range is still reported, so a caller that decodes in place would meet those bytes twice.
- Once a range is reported, its destination is never read or written again.
- Of the ranges that one call settles, the finished and lost are reported first, and then the canceled. Each group is in order of their offsets, and then in the caller's order.
- `receive` needs the whole destination of each range that it serves, even if it only has part of that range's bytes, or the range is doomed. A part serves just the ranges that want its own bytes.
- A read that's sent between a range's cancellation and its report delays that report. It leaves the range out, unless no list would then fit and none of its ranges has been reported, when it serves them all. One of the plan's reads then keeps the plan's list.
- A read that leaves out a canceled range has as few entries as it can, so its shared bytes may land somewhere new.
- A gap that costs as much to read as a request is skipped. If bytes are free, so is each further gap, in file order, that can be skipped with no more reads.
- After a failure, the destinations of ranges that weren't reported may be partly written.
- A range ends at or before offset 2^56, which is the largest `Size`.
- Setting the priority of a range that's empty, doomed, canceled or already reported does nothing.
- A doomed range counts as uncanceled when pieces are made, and a piece that only doomed ranges want is dropped at once.
- A read is cut at the ends of doomed and canceled ranges too. A part that only they want is dropped at once, and so is a read that only they want when it fails.
- Canceling a range, or asking for a read, can drop a doomed range's last read, and so report that range lost.
