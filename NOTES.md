# Notes

## Open questions
- **Is "list length" the length of one read's scatter list?** It's taken to be, as with `IOV_MAX`. An entry holds a gap, or bytes for one range. The number of reads in a plan has no limit.
- **Should ranges that touch, both in the file and in a buffer, share an entry?** They don't, so a short list costs extra reads. With 16 entries and 4 MB a read, 4,000 whole traces side by side take 250 reads, where 6 would do at a fourteenth of the cost. With 1,024 entries they take 6.
- **Does the plan have to be the cheapest when ranges overlap?** The spec only compares it with separate fetches, so it may not be if lists are short. With 1 entry and 8 bytes a read, the ranges 0..10 and 5..20 take 4 reads, where 3 would do.
- **Is quadratic planning acceptable for ranges that are nearly a read long and a byte or so apart?** It's taken to be. 100,000 of 64 KB take 12 s to plan, and 207 s to fetch at 2 ms a request. The alternatives are a plan that may cost a little more, or a more complicated queue.
- **How can shared bytes "land directly" in two places?** A read puts each byte in one place. So bytes that several ranges want land in one of their destinations, and are copied from there to the others.

## Rules that must always hold
1. Every destination gets exactly the bytes that I asked for, even when ranges overlap or repeat.
2. Nothing else in my buffers changes.
3. No read is larger, or has a longer scatter list, than the store allows.
4. The plan never costs more than fetching each range separately.
5. I hear of each range once, as soon as all its bytes are in place, and never before.
6. No plan, fetch or transfer needs more scratch than my limit.

## Other rules
- Fetching a range separately means in as few reads as it fits in, so an empty range costs nothing.
- An empty range is finished before any read, even if it's past the end of the file. Its destination still has to be inside the buffers.
- Destinations may overlap if they put the same bytes of the file in the same place. Each range is still reported, so a caller that decodes in place would meet those bytes twice.
- Once a range is reported, its destination is never read or written again.
- The ranges that one read finishes are reported in order of their offsets, and then in the caller's order.
- `receive` needs the whole destination of each range that it serves, even if it only has part of that range's bytes.
- A gap that costs the same to read as to skip is skipped.
- After a failure, the destinations of ranges that weren't reported may be partly written.
- A range ends at or before offset 2^56, which is the largest `Size`.
