# Reviews

## 2027-01-07, at 721abee: no bug found

### What I tried, on the built server
- About 700 random histories (84,000 writes) against a model that I wrote from the rules, with every rule, `last_year`, ties, zeros, the largest figures, corrections, withdrawals and restarts. Every refusal matched, and so did all 670,000 answers for experience, sources and holders.
- Odd bodies, dates, numbers, ids and parameters, no token, and an `idempotency-key` repeated at once, with another body and after a kill.
- Eight callers correcting, reporting and querying through 40 SIGKILLs and SIGTERMs. No acknowledged correction was lost or half done. Of eight racing acquisitions of one business, one was accepted.
- Each data file cut short, altered, emptied or removed, a linked data folder, and a second server on the same one. It either gave the same answer or refused to start.
- A buyer of 2,000, splits of 2,000 and 5,000, three kinds of chain of 200, a late report at the head of a chain of 50,000, and paging through 50,000 changes. Stores that were filled until they gave 507 restarted under the same memory limit.

I didn't try 500,000 entities or a full disk.

### For the owner to decide
1. **A sale with `last_year` can leave losses with a business that has ended.** This is the open question in NOTES.md. Fern reports 500,000 / 90,000 for 2023 and 700,000 / 400,000 for 2024. It's sold on 2024-01-15 with shares gale 50 and ivy 50, and a `last_year` of 2023. That gets 201, with no warning. Fern ends but still carries all of 2024, so no business that's trading is charged the 400,000, and `dropped` doesn't show it. An acquisition of fern, to pass it on, gets 409.
2. **The limit on a write blocks late claims and withdrawals too.** NOTES.md accepts it for corrections. After 20 sales among the same 5,000 owners, with ten years of figures, a new report of the first seller's losses got 422, so all of them keep the old figure. So did withdrawing the first sale, which I tried after 210. The reply says to "ask for less at once", which the analyst can't do, and names a limit of 250 ms, where README.md says about a second. It was refused after a second.
3. **A change may be dated in any year from 0000 to 9999,** though figures run from 1900 to 2199. A partial sale in which the seller keeps a share, with 2024 mistyped as `0224-07-01`, gets 201 and gives the buyer nothing.

## 2027-01-07, at fe4f721: no wrong figure or lost data, but two sizes in README.md are off

### What I tried, on the built server, where the last review didn't look
- 500,000 entities, with a race for the last places, paging through them all, and the largest figures merged into one, sold and restarted. The 500,001st got 507, and the sums were right to the cent.
- Files that can't grow, in 25 runs of corrections. I used a limit on file size, so a disk that's really full is still untried. Writes got 507, and none was half done or lost. Queries and a restart worked meanwhile, and writes did once there was room.
- 24 random histories saved by two older builds (3857135 and eae0bd1), with kills during the new one's first start. Answers and repeats of an `idempotency-key` were the same to the byte. An older build refused data with a `last_year`, and left it unharmed.
- Up to 100 large queries at once, beside writes and small queries, and with as little as 256 MiB. Some requests got 503 or 500 for want of memory, but the server stayed up. The 27 such writes that I checked had changed nothing.
- Groups of 5 to 1,000 businesses that sell to each other thousands of times. Sources and holders took under 3 seconds.
- Repeated JSON members and parameters, misspelled fields, odd token settings, one key from two analysts, a rebuild that logs 40,000 lines, and a log that nobody reads.

### Where README.md is off
Its limits of 5 seconds and 256 MiB held, so I count these as slips in its estimates, and not as bugs in the program.
1. **A query is refused at about 2 million parties times sources, and not "3 to 4 million".** Merge 1,025 businesses with ten years each into one, and sell that to 2,000 buyers at 0.05% each. That's 2.05 million, so by README.md a buyer's sources and a first owner's holders should be answered. Both get 422. With 1,024 businesses they get 200. The same happens at 2,049 × 1,000 and 513 × 4,000.
2. **An entity that has inherited 300 years 10,000 times isn't always refused.** After 10,000 sales of 0.01% of 500,000.01 / 1,234.57 a year, the buyer's experience got 200, with 133 MB.

### For the owner to decide
The first three follow rules in NOTES.md. None of the four gives a warning.
1. **A sale that's entered twice is charged twice.** Fern reports 500,000 / 90,000 for 2023. Record its sale of 30% to gale on 2024-07-01, and then the same again. Both get 201, and gale carries 255,000 / 45,900, which is 51%. An `idempotency-key` doesn't help if two analysts enter it, since each has their own keys.
2. **A correction from an old copy undoes another analyst's.** Ann gives a sale a `last_year` of 2022. Bo, who read it before that, corrects its shares. Both get 200, the `last_year` is gone, and the buyer is charged 2023 again. `If-Match` is ignored, and neither the store nor the log keeps Ann's version.
3. **Two changes on one day depend on which was entered first.** M reports 1,000 / 100 for 2023. Record n's sale of 50% to o, and then n's acquisition of m, both on 2024-07-01. O gets nothing of m's, where the other order would give it half. A correction can't swap them.
4. **Paging through `GET /changes` can miss a change whose date is corrected meanwhile.** With sales in 2021, 2022 and 2023, read the first with `limit=1`, move the third to 2020, and follow `next`. The list ends without it, so an export would be short of one.
