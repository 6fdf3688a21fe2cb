# Notes

## Rules that must always hold
- After an acquisition or a merger, the successor inherits exactly the sum of its predecessors' payroll and losses, for each year.
- A business that starts anew after a closure inherits nothing from the one that closed. Only what the closed business still carries is dropped. What the successor had bought from it earlier stays, or a closure would wash out bad losses.
- Nobody's year is counted twice. It goes to one successor, or a partial sale divides it in shares that add up to the whole, to the cent.
- A change applies to every calendar year that began before its date, whole, and to no other. So a partial sale on 1 July divides all of that year, even what the seller earns afterward, and one on 1 January divides none of it. If a sale has a `last_year`, the years after that stay with the seller, and a buyer gets nothing for them in experience, sources or holders. It makes no difference whether the seller reported a year or inherited it.
- After a correction, every entity has the experience that it would have if the change had been recorded correctly in the first place.
- A restart changes nobody's experience, even on data that an older release saved. That data opens, and gives the same answers.
- A shutdown never leaves a correction half done, and never loses one that was acknowledged.
- For each year that has begun, an entity's sources add up to what it carries, and its holders and dropped figures add up to what it reported. Both are exact to the cent, and no part is negative.
- Sources and holders agree: what one entity's sources show from another is what that other's holders show for it.
- No sale that's recorded or corrected leaves experience with the business that it ends, or has the same date, seller and shares as another stored sale.
- A refused write changes nothing.
- Of two corrections that are sent at once with the same `ETag`, at most one alters the change.

## Other rules
- "As of a date" means the transfers in effect on that date, by today's records. A correction therefore changes the answer for past dates too, and the version that it replaces isn't kept.
- Changes on the same date take effect in the order that they were first recorded, and a correction keeps its place. To reorder two, withdraw one and record it again.
- A change may be dated in the future. It then shows only in queries as of that date or later, but conflicts with it are refused at once.
- An entity is never removed, and a business that reopens after it has ended needs a new id.
- Each share is rounded down to a cent. The cents left over go to the shares that lost the most, and in a tie to the earlier id.
- A party's share is drawn from the seller's sources, separately for each year's payroll and losses. Parties draw in order of id, including a seller that keeps a share. Each draws in proportion to what the sources still have undrawn, rounded down to a cent. Its remaining cents come one each from the sources that lost the most, and in a tie from the earlier id.
- `through` has a change only if it moved or divided at least a cent of what the item lists. So it leaves out one that touched only years outside the rating period, and a sale from which the holder drew nothing of that source's.
- A year that's reported as zeros is passed on, and is listed in an entity's experience like any other.
- A change's `inherited` item stays in the successor's answer after it has passed that experience on. Only `carried` goes down.
- An older release may have saved a sale that has a `last_year` and no share for its seller, which leaves the later years with a business that has ended. A write that adds to those years, such as a late report or an earlier sale to that seller, is accepted. Correcting the saved sale passes them on.
- If a sale repeats several that an older release saved, `duplicate_change` names the one that was recorded first.
- An `ETag` depends only on the change as it's shown, including its id and the order of its shares. So an old one matches again if the change is corrected back to what it was.
- Routes other than the three queries ignore an unknown or empty parameter. A list starts from its first page if `from` isn't one of its cursors.
