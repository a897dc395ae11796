# Reviews

## 2027-01-08, at 38bf065, after canceling was added
A profile is (request cost, byte cost, largest read, most entries), and a range is (offset, size, buffer, place in it). In every case below there's one attempt, and no read fails. The *server* is the profile (2,000,000, 1, 4,194,304, 16).

### What I tried
- 30,000 random schedules of up to 70 ranges, against a new model written from the tickets and NOTES.md. They had many shared destinations, tied and extreme priorities, offsets up to 2^56, limits from the least to the largest Int, and cancels, timeouts and wrong counts in any order. After each call's reports I overwrote those destinations. Every read, report and byte agreed, and nothing panicked.
- Canceling parts of the benchmark's crooked line, 3 by 3 line and million-range horizon, on both of its profiles, with the default scratch limit and with 0. Each took under 2 s, and cost no more than its plan.
- The two exceptions that README.md and NOTES.md give for canceling. Everything below comes from those.

### Bugs
**1. Canceling can make a schedule cost more than fetching every range separately.**
- *Input:* The server, with the default scratch limit. I want 600 traces (6,240 i, 6,240, 0, 6,240 i), and then a window of each, (6,240 i + 1,000, 800, 1, 800 i). Before asking, I cancel the eight traces 1, 3, … 15.
- *Right answer:* A cost of at most `separate_cost`, which is 2,404,224,000. That's SPEC.md's promise and rule 4 in NOTES.md, which says that it holds "under a schedule, for parts too". The worst that README.md warns of is "a read for each range that's left", which is 1,192 reads. The owner left parts out of `plan.cost`, but that was when only a failure could make one.
- *What it did:* It sent 1,784 reads, at a cost of 3,571,700,480. With no cancels it's one read, at 5,744,000, and a new plan of the ranges that are left has three, at 9,735,120.
- *A small case:* Profile (100, 1, 4096, 16) and scratch limit 0, with (0, 40, 0, 0), (10, 4, 1, 0) and (38, 4, 2, 0). I cancel ranges 1 and 2. The one range that's left takes four reads, at 440. By itself it costs 140, and all three separately cost 348.

**2. After canceling, one `next_read` can take minutes, though only four bytes are still wanted.**
- *Input:* The server, with a scratch limit of 4,096. There are 100,000 ranges (i, 1,000,000, 0, i), and then (0, 4, 1, 0). I cancel the 100,000, and ask for a read. test/canceling.stet has these ranges, with higher limits.
- *Right answer:* Seconds at most, since the ticket says "Canceling stays quick with a million ranges". With the default scratch limit, the whole job takes 0.2 s. README.md does say that this cut is as slow as any other. But the quadratic cut that the owner accepted follows a failure, and the reason given was that each part serves most of the ranges. Here no part serves more than one.
- *What it did:* That call took 188 s. With 10,000 ranges it took 1.3 s, and with 30,000 it took 15 s.

### For the owner to decide
- **Should a few cancels turn one read into hundreds?** This is the first open question in NOTES.md, and ordinary jobs meet it. On the server, an inline of 4,000 traces (3,600 + 6,240 i, 6,240, 0, 6,240 i) takes 6 reads. Canceling traces 1, 3, … 15 makes that 670, where a new plan has 7. Canceling one trace in 50 makes it 3,925, at 213 times the cost, where a new plan has 11. With a scratch limit of 0, canceling just the first trace makes it 677, where a new plan has 6.
- **Should a canceled range be reported before a finished one that shares its destination?** With (0, 4, 0, 0) twice, I cancel range 0 and answer the read. I hear that 0 is canceled, and reuse its destination, as README.md allows. I then hear that 1 finished, and it holds my bytes and not the file's, with no warning. That's the ticket's order, but README.md's "its report also waits for that one" suggests the other. Canceling range 1 instead gives the finished report first.
- **May an answer need room where a canceled range was?** With profile (100, 1, 10, 16), the ranges (0, 20, 0, 0) and (15, 10, 0, 15), and 0..10 in flight, I cancel both. I hear of range 1, and shorten the buffer to 15. The answer to 0..10 is then refused, as no room for range 0. NOTES.md allows that, but the ticket says that I can take range 1's destination out of the buffers.

## 2027-01-08, at 29eae73, mostly of planning, fetches and transfers
The review above mostly just read those. The code hasn't changed since, so its findings still stand. Profiles and ranges are written in the same way, and the scratch limit is the default unless it's given.

### What I tried
- 4,000 random jobs of up to 70,000 ranges, from another project, on one to four cores. They had counts on both sides of where the work is divided, five orders of listing, repeats, shared destinations, a buffer for each range, and offsets up to 2^56. Wherever README.md promises the cheapest plan, the cost matched a new byte-by-byte search.
- A fetch and a transfer of each of those jobs. The transfer's answers were shuffled, a fifth were short and wrote garbage, and I overwrote and gave away finished buffers. Every byte and report was right, and one added clash was always refused.
- 800,000 jobs whose separate cost is at or near the largest Int. None panicked or was refused.
- README.md's `FileStore` on a real file, with one entry of 3 GB, whole and a byte short. Also 16 large plans made at once, in parallel. All were right.
- 96 schedules of a million ranges, in eight shapes, with timeouts, wrong counts, changes of priority and up to half a million cancels mixed together. Each range was reported once, and each finished one had its bytes. The slowest took 16 s by itself, for 1.2 million reads.
- Planning times for about 300 sets of evenly spaced ranges, and a million small jobs in search of ties.

### Bugs
**1. One more range can turn a fetch of 0.2 s into one of two minutes.**
- *Input:* Profile (2,000,000, 1, 4,194,304, 1,024). I load 100,000 traces into one buffer, and want to hear as each window of 2,000 is ready, so I list the 98,001 ranges (6,240 i, 12,480,000, 0, 6,240 i). I also want a second copy of the traces, (0, 624,000,000, 1, 0). The store only fills the memory that it's given.
- *Right answer:* About a second. The windows share their destinations, as NOTES.md allows, so there are just two buffers of 624 MB to fill. Without the last range the fetch takes 0.17 s, with the same 149 reads at the same cost. README.md's slow cases are all about planning or schedules.
- *What it did:* The fetch took 130 s. One inline of 4,000 traces with windows of 500 takes 1.1 s, and 6 ms without the second copy. Every range was reported, and the windows had their bytes.

**2. If bytes are free, a gap that costs the same to read as to skip can be read.**
- *Input:* Profile (100, 0, 10, 16), with (0, 4, 0, 0) and (6, 8, 1, 0).
- *Right answer:* The reads 0..4 and 6..14, at cost 200, with no scratch. NOTES.md says "A gap that costs the same to read as to skip is skipped", and a scratch limit of 0 gives just that plan.
- *What it did:* It planned 0..10 and 10..14, also at 200, which reads the gap and cuts range 1 in two.
- *A larger case:* Profile (100, 0, 67,108,864, 16), with a header (0, 3,600, 0, 0) and an inline (60,000,000, 24,960,000, 1, 0). The plan still has two reads at 200, but fetches a gap of 59,996,400 bytes, and needs that much scratch, to save nothing. I never saw this with a byte cost above 0.

### For the owner to decide
- **Is quadratic planning also acceptable for ranges that are a half, a quarter or a sixteenth of a read?** You accepted it for ranges that are nearly a read long, and README.md warns only of those. It also happens when a few ranges and their gaps nearly fill a read. On the local disk, (240,000, 1, 131,072, 32), a million ranges of 32,759 bytes with 8 between them take 48 s to plan. 763,044 of 65,527 bytes, which fill a 50 GB survey, take 63 s, and with one byte more in each they take 0.09 s. With the profile (2,000,000, 1, 1,048,576, 1,024), those 65,527-byte ranges take 8 s. The round sizes that I tried, with gaps of 8 or 240, took about 4 s at most.
