# Notes

## Open questions about the spec
- **What happens to the year in which a transfer falls?** Figures are yearly, so it isn't prorated. A change passes on every calendar year that began before its date, whole. So a partial sale on 1 July shares all of that year, even what the seller earns afterward, and one on 1 January shares none of it.
- **Does a new start also drop what the successor got from the closed business earlier?** The spec says that it "leaves the successor none from that predecessor". Here the successor keeps all that it already had. So if a sells 99% to b, and later closes with b as its new start, b still carries that 99%. The alternatives are to refuse such a new start, or to track whose each cent was and drop those too.
- **Must every correction be accepted, however much follows from it?** Here a write and its rebuild are one transaction, which is refused with 413 or 422 past the limits in README.md. Valid requests can build such a history: after 20 to 25 sales among the same 5,000 owners, the first can't be corrected until later ones are withdrawn. The alternative is to rebuild in the background, with stale answers until that ends.
- **Does the record of rebuilds have to be complete?** Here it's only in the log, which can lose lines. The alternative is to save each one with its write, which would grow without limit.
- **Can a predecessor go on trading?** Here it ends on the transfer date, unless it keeps a share in a partial sale. A business that reopens needs a new id.
- **Where do payroll and losses come from?** The spec doesn't say, so analysts report each entity's own years to this service.
- **Does "as of a date" mean what was known then?** Here it means the transfers in effect on that date, by today's records. A correction therefore changes the answer for past dates too, and the version that it replaces isn't kept.
- **Who may use it?** The spec names only analysts, so everyone who has a token may read and change everything.

## Rules that must always hold
1. After an acquisition or a merger, the successor inherits exactly the sum of its predecessors' payroll and losses, for each year.
2. A business that starts anew after a closure inherits nothing from the one that closed.
3. Nobody's year is counted twice. It goes to one successor, or a partial sale divides it in shares that add up to the whole, to the cent.
4. After a correction, every entity has the experience that it would have if the change had been recorded correctly in the first place.
5. A restart changes nobody's experience.
6. A shutdown never leaves a correction half done, and never loses one that was acknowledged.

## Other rules
- Changes on the same date take effect in the order that they were first recorded, and a correction keeps its place. To reorder two, withdraw one and record it again.
- A change may be dated in the future. It then shows only in queries as of that date or later, but conflicts with it are refused at once.
- A partial sale divides all that the seller carries, including what it had inherited.
- Each share is rounded down to a cent. The cents left over go to the shares that lost the most, and in a tie to the earlier id.
- A successor keeps the experience that it already had.
- A year that's reported as zeros is passed on and listed like any other.
- A partial sale in which the seller keeps a share can be recorded twice, and then takes effect twice. Only an `idempotency-key` marks a request as a repeat.
- A query ignores a parameter that it doesn't know, so one with `as_of` misspelled or empty is answered for today. A list starts from its first page if `from` isn't one of its cursors.
- A change's `inherited` item stays in the successor's answer after it has passed that experience on. Only `carried` goes down.
- Of two corrections to one change, the one that's saved later wins.
- An entity can be renamed, but never removed.
