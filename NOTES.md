# Notes

## Open questions
- **Is quadratic planning also acceptable for series of touching ranges that are each nearly a read long, and a few bytes apart?** It's taken to be, since each series is planned as one range of that length. 30,000 such series take 1.2 s.

## Rules that must always hold
These hold for each of my ranges, whether or not it shares an entry in a scatter list.
1. Every destination gets exactly the bytes that I asked for, even when ranges overlap or repeat.
2. Nothing else in my buffers changes.
3. No read is larger, or has a longer scatter list, than the store allows.
4. The plan never costs more than fetching each range separately.
5. I hear of each range once, as soon as all its bytes are in place, and never before.
6. No plan, fetch or transfer needs more scratch than my limit.

## Other rules
- Bytes that follow one another both in the file and in one buffer take one entry, and get one fill, however many ranges they belong to. A wrong count fails with that entry's offset and size, and its read finishes none of those ranges.
- Shared bytes land in one of their destinations, and are copied to the others. It needn't be one where they'd share an entry with their neighbors.
- Fetching a range separately means in as few reads as it fits in, so an empty range costs nothing.
- An empty range is finished before any read, even if it's past the end of the file. Its destination still has to be inside the buffers.
- Destinations may overlap if they put the same bytes of the file in the same place. Each range is still reported, so a caller that decodes in place would meet those bytes twice.
- Once a range is reported, its destination is never read or written again.
- The ranges that one read finishes are reported in order of their offsets, and then in the caller's order.
- `receive` needs the whole destination of each range that it serves, even if it only has part of that range's bytes.
- A gap that costs the same to read as to skip is skipped.
- After a failure, the destinations of ranges that weren't reported may be partly written.
- A range ends at or before offset 2^56, which is the largest `Size`.
