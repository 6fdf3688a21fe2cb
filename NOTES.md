# Notes

## Open questions about the spec
- **May a new write add to what an older release's sale left with an ended business?** A saved sale that has a `last_year` and no share for its seller still leaves it the later years. A late report, or an earlier sale to that seller that's recorded now, can add to them. Here that's accepted, since a saved change may cause no new refusal. Correcting the saved sale passes them on. The alternative is to refuse such a write until then.

## Rules that must always hold
1. After an acquisition or a merger, the successor inherits exactly the sum of its predecessors' payroll and losses, for each year.
2. A business that starts anew after a closure inherits nothing from the one that closed.
3. Nobody's year is counted twice. It goes to one successor, or a partial sale divides it in shares that add up to the whole, to the cent.
4. After a correction, every entity has the experience that it would have if the change had been recorded correctly in the first place.
5. A restart changes nobody's experience.
6. A shutdown never leaves a correction half done, and never loses one that was acknowledged.
7. For each year, an entity's sources add up to what it carries, to the cent.
8. For each year that has begun, an entity's holders and dropped figures add up to what it reported, to the cent, and no part is negative.
9. Sources and holders agree: what one entity's sources show from another is what that other's holders show for it.
10. A buyer gets nothing from a partial sale for any year after its `last_year`, in experience, sources or holders.
11. A sale without `last_year`, including one that was saved before there was such a field, divides every year that began before its date.
12. No sale that's recorded or corrected leaves experience with the business that it ends.
13. No sale that's recorded or corrected has the same date, seller and shares as another stored one.
14. A refused write changes nothing, and of two corrections that are sent at once with the same `ETag`, at most one alters the change.
15. Data that an older release saved opens, and gives the same answers.

## Other rules
- The year in which a transfer falls isn't prorated. A change passes on every calendar year that began before its date, whole. So a partial sale on 1 July shares all of that year, even what the seller earns afterward, unless its `last_year` is earlier. One on 1 January shares none of it, whatever its `last_year`.
- A new start drops only what the closed business still carries. What its successor had bought from it earlier stays, or a closure would wash out bad losses.
- A write and its rebuild are one transaction, so a correction that's past the limits in README.md is refused with 413 or 422. After 20 to 25 sales among the same 5,000 owners, the first can't be corrected until later ones are withdrawn.
- The three sizes that sources and holders must answer for are separate histories. Where they multiply past the limit, as when a buyer of 2,000 businesses is split 2,000 ways, a query gets 422.
- Rebuilds are recorded only in the log, which can lose lines.
- A predecessor ends on the transfer date, unless it keeps a share in a partial sale. A business that reopens needs a new id.
- Analysts report each entity's own payroll and losses to this service.
- "As of a date" means the transfers in effect on that date, by today's records. A correction therefore changes the answer for past dates too, and the version that it replaces isn't kept.
- Everyone who has a token may read and change everything.
- Changes on the same date take effect in the order that they were first recorded, and a correction keeps its place. To reorder two, withdraw one and record it again.
- A change may be dated in the future. It then shows only in queries as of that date or later, but conflicts with it are refused at once.
- A partial sale divides all that the seller carries up to its `last_year`, including what it had inherited. Later years stay with the seller, whether it reported or inherited them.
- Each share is rounded down to a cent. The cents left over go to the shares that lost the most, and in a tie to the earlier id.
- A party's share is drawn from the seller's sources, separately for each year's payroll and losses. Parties draw in order of id, including a seller that keeps a share. Each draws in proportion to what the sources still have undrawn, rounded down to a cent. Its remaining cents come one each from the sources that lost the most, and in a tie from the earlier id.
- `through` has a change only if it moved or divided at least a cent of what the item lists. So it leaves out one that touched only years outside the rating period, and a sale from which the holder drew nothing of that source's.
- A successor keeps the experience that it already had.
- A year that's reported as zeros is passed on and listed like any other, except in sources and holders, which leave it out.
- If a sale repeats several that an older release saved, `duplicate_change` names the one that was recorded first.
- Experience, sources and holders refuse an unknown or empty parameter with 400. Other routes ignore one. A list starts from its first page if `from` isn't one of its cursors.
- A change's `inherited` item stays in the successor's answer after it has passed that experience on. Only `carried` goes down.
- An `ETag` depends only on the change as it's shown, including its id and the order of its shares. So an old one matches again if the change is corrected back to what it was.
- A write with `If-Match` gets any 400 or 404 before 412, and any 409 after it. So one for a change that a colleague has withdrawn gets 404.
- An entity can be renamed, but never removed.
