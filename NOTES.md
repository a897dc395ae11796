# Notes

## Open questions
- **Is "list length" the length of one read's scatter list?** It's taken to be, as with `IOV_MAX`. Each stretch of wanted bytes takes an entry, and so does each gap. The number of reads in a plan has no limit.
- **How can shared bytes "land directly" in two places?** A read puts each byte in one place. So bytes that several ranges want land in one of their destinations, and are copied from there to the others.
- **Should the scratch buffer have a limit?** The spec gives none, so it's as long as the longest gap that's read through. If bytes cost nothing, that can be nearly the store's largest read.

## Rules that must always hold
1. Every destination gets exactly the bytes that I asked for, even when ranges overlap or repeat.
2. Nothing else in my buffers changes.
3. No read is larger, or has a longer scatter list, than the store allows.
4. The plan never costs more than fetching each range separately.
5. I hear of each range once, as soon as all its bytes are in place, and never before.

## Other rules
- Fetching a range separately means in as few reads as it fits in, so an empty range costs nothing.
- An empty range is finished before any read, even if it's past the end of the file. Its destination still has to be inside the buffers.
- Destinations may overlap if they put the same bytes of the file in the same place. Each range is still reported, so a caller that decodes in place would meet those bytes twice.
- Once a range is reported, its destination is never read or written again.
- The ranges that one read finishes are reported in order of their offsets, and then in the caller's order.
- A gap that costs the same to read as to skip is skipped.
- After a failure, the destinations of ranges that weren't reported may be partly written.
- A range ends at or before offset 2^56, which is the largest `Size`.
