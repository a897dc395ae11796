# Reviews

## 2027-01-08, at 38bf065, after canceling was added
A profile is (request cost, byte cost, largest read, most entries), and a range is (offset, size, buffer, place in it). In every case below there's one attempt, and no read fails. The *server* is the profile (2,000,000, 1, 4,194,304, 16).

### What I tried
- 30,000 random schedules of up to 70 ranges, against a new model written from the tickets and NOTES.md. They had many shared destinations, tied and extreme priorities, offsets up to 2^56, limits from the least to the largest Int, and cancels, timeouts and wrong counts in any order. After each call's reports I overwrote those destinations. Every read, report and byte agreed, and nothing panicked.
- Canceling parts of the benchmark's crooked line, 3 by 3 line and million-range horizon, on both of its profiles, with the default scratch limit and with 0. Each took under 2 s, and cost no more than its plan.
- The two exceptions that README.md and NOTES.md give for canceling. Everything below comes from those.

### Bugs
**1. Canceling can make a schedule cost more than fetching every range separately.**
- *Input:* The server, with the default scratch limit. I want 600 traces (6,240 i, 6,240, 0, 6,240 i), and then a window of each, (6,240 i + 1,000, 800, 1, 800 i). Before asking, I cancel the eight traces 1, 3, … 15.
- *Right answer:* A cost of at most `separate_cost`, which is 2,404,224,000. That's SPEC.md's promise and rule 4 in NOTES.md, which says that it holds "under a schedule, for parts too". The worst that README.md warns of is "a read for each range that's left", which is 1,192 reads. The owner left parts out of `plan.cost`, but that was when only a failure could make one.
- *What it did:* It sent 1,784 reads, at a cost of 3,571,700,480. With no cancels it's one read, at 5,744,000, and a new plan of the ranges that are left has three, at 9,735,120.
- *A small case:* Profile (100, 1, 4096, 16) and scratch limit 0, with (0, 40, 0, 0), (10, 4, 1, 0) and (38, 4, 2, 0). I cancel ranges 1 and 2. The one range that's left takes four reads, at 440. By itself it costs 140, and all three separately cost 348.

**2. After canceling, one `next_read` can take minutes, though only four bytes are still wanted.**
- *Input:* The server, with a scratch limit of 4,096. There are 100,000 ranges (i, 1,000,000, 0, i), and then (0, 4, 1, 0). I cancel the 100,000, and ask for a read. test/canceling.stet has these ranges, with higher limits.
- *Right answer:* Seconds at most, since the ticket says "Canceling stays quick with a million ranges". With the default scratch limit, the whole job takes 0.2 s. README.md does say that this cut is as slow as any other. But the quadratic cut that the owner accepted follows a failure, and the reason given was that each part serves most of the ranges. Here no part serves more than one.
- *What it did:* That call took 188 s. With 10,000 ranges it took 1.3 s, and with 30,000 it took 15 s.

### For the owner to decide
- **Should a few cancels turn one read into hundreds?** This is the first open question in NOTES.md, and ordinary jobs meet it. On the server, an inline of 4,000 traces (3,600 + 6,240 i, 6,240, 0, 6,240 i) takes 6 reads. Canceling traces 1, 3, … 15 makes that 670, where a new plan has 7. Canceling one trace in 50 makes it 3,925, at 213 times the cost, where a new plan has 11. With a scratch limit of 0, canceling just the first trace makes it 677, where a new plan has 6.
- **Should a canceled range be reported before a finished one that shares its destination?** With (0, 4, 0, 0) twice, I cancel range 0 and answer the read. I hear that 0 is canceled, and reuse its destination, as README.md allows. I then hear that 1 finished, and it holds my bytes and not the file's, with no warning. That's the ticket's order, but README.md's "its report also waits for that one" suggests the other. Canceling range 1 instead gives the finished report first.
- **May an answer need room where a canceled range was?** With profile (100, 1, 10, 16), the ranges (0, 20, 0, 0) and (15, 10, 0, 15), and 0..10 in flight, I cancel both. I hear of range 1, and shorten the buffer to 15. The answer to 0..10 is then refused, as no room for range 0. NOTES.md allows that, but the ticket says that I can take range 1's destination out of the buffers.
