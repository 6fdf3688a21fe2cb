# Reviews

## 2027-01-07, at 721abee: no bug found

### What I tried, on the built server
- About 700 random histories (84,000 writes) against a model that I wrote from the rules, with every rule, `last_year`, ties, zeros, the largest figures, corrections, withdrawals and restarts. Every refusal matched, and so did all 670,000 answers for experience, sources and holders.
- Odd bodies, dates, numbers, ids and parameters, no token, and an `idempotency-key` repeated at once, with another body and after a kill.
- Eight callers correcting, reporting and querying through 40 SIGKILLs and SIGTERMs. No acknowledged correction was lost or half done. Of eight racing acquisitions of one business, one was accepted.
- Each data file cut short, altered, emptied or removed, a linked data folder, and a second server on the same one. It either gave the same answer or refused to start.
- A buyer of 2,000, splits of 2,000 and 5,000, three kinds of chain of 200, a late report at the head of a chain of 50,000, and paging through 50,000 changes. Stores that were filled until they gave 507 restarted under the same memory limit.

I didn't try 500,000 entities or a full disk.

### For the owner to decide
1. **A sale with `last_year` can leave losses with a business that has ended.** This is the open question in NOTES.md. Fern reports 500,000 / 90,000 for 2023 and 700,000 / 400,000 for 2024. It's sold on 2024-01-15 with shares gale 50 and ivy 50, and a `last_year` of 2023. That gets 201, with no warning. Fern ends but still carries all of 2024, so no business that's trading is charged the 400,000, and `dropped` doesn't show it. An acquisition of fern, to pass it on, gets 409.
2. **The limit on a write blocks late claims and withdrawals too.** NOTES.md accepts it for corrections. After 20 sales among the same 5,000 owners, with ten years of figures, a new report of the first seller's losses got 422, so all of them keep the old figure. So did withdrawing the first sale, which I tried after 210. The reply says to "ask for less at once", which the analyst can't do, and names a limit of 250 ms, where README.md says about a second. It was refused after a second.
3. **A change may be dated in any year from 0000 to 9999,** though figures run from 1900 to 2199. A partial sale in which the seller keeps a share, with 2024 mistyped as `0224-07-01`, gets 201 and gives the buyer nothing.
