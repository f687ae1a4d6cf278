# Notes

## Open questions
None.

## Rules that must always hold
1. Nobody loses a seat, or a tier, that they used after being warned, unless a warning, a request or the end of a last day is known to be later than that use. That's so whichever run sent the warning, and even if the vendor stops showing a use that a run has seen.
2. Nobody loses one unless they asked to, or one of these is so:
   - They were warned, and their whole notice has passed.
   - Their last day is over, and they haven't used the seat or been given it since.
   - The `until` of their latest request that was met is over, even if the reply to its order was lost.
3. Nobody is warned, or loses anything for being idle, while they're kept. Nor do they lose, for being idle, the tier that their latest met request asked for until `idle_days` and a whole notice have passed since its `needed_by` day, even after a lost reply.
4. Only a warning that may have reached its holder lets a seat stay past its end date. An open request just puts that off.
5. A request gets nobody a seat once its `until` is over. Nor does one that was waiting when its user's seat was reclaimed, even after a lost reply. With a staff list, no leaver gains a seat or a higher tier, and nor does anyone who is neither listed nor a holder.
6. Nothing is bought while a suitable seat is free.
7. Seat counts never fall below the contract's minimum, and fall only in the window before a renewal.
8. In the window, an order puts someone on a tier above their need only where the minimum keeps that seat paid for.
9. A lost reply, a crash or a second run never doubles a purchase.

These rest on the vendor doing what README.md says that it has to.

## Other rules
### Uses
- A seat isn't idle until its holder has had it for `idle_days`.
- A request that has been met counts as a use of its tier, so asking for the tier that you have cancels a warning. One that was replaced or called off doesn't count. It counts only against idleness, so it makes no leaver active.
- A request to move down that's waiting counts as one use of the tier that it asks for, at the run that first finds it, or at the next run if an earlier release left it waiting.
- Once someone may have been warned, the uses that a run sees are remembered for as long as they hold a seat. One that's dated in the future is remembered as of that run.
- An end date also remembers its holder's latest use, whether or not they've been warned, until their next request is met. It keeps a date in the future as it is.

### Warnings
- A notice starts when the message server accepts the warning, and keeps its length if the contract changes.
- A warning that isn't accepted is reported, and tried again on the next run. A 4xx other than 401, 408 or 429 never stops the others. If a batch of 16 all fail in any other way, the server is taken to be down, and the rest are `not tried`.
- A warning may also have reached someone if its run was stopped, or couldn't save the ledger, once it had begun on the warnings. That lasts while they hold a seat, even if the warning is canceled.
- There's a new message, with a whole notice, for someone who was warned of a move down and then stops using the seat altogether, and for someone who is found idle after being kept.
- Nobody is warned while they have an open request, unless it's to move down and they use nothing at all.
- Nobody is warned while an order that's in doubt would change their seat with no `unless_used_after`. They're listed as not warned yet, and are warned by the first run to find that order settled.

### Requests
- If a user has several open rows, the last in the file wins. If its `until` is over, the rows that it replaced are closed and reported with it. A row whose `until` is over is closed even if it's on hold or was replaced.
- A row keeps the time at which it was first found, by its id, even if it's edited, is on hold, or leaves the file and comes back. If its id passes to another user, it counts as their use from the run that finds that.
- If someone's first warning comes while their request for less is waiting, only a use after that calls it off, even if the same run meets the request.
- Reclaiming a seat, for idleness, a last day or an end date, closes every row of its user's that a run has found, even one that's no longer in the file.
- Users' names are compared in lower case, without surrounding spaces, and with accents composed (NFC). That's also how they're reported and addressed in a warning.
- With no `until` column, the error names every unknown column, even if the file has no rows. A column with no name is ignored, whatever it holds. A mistake in `until` stops a run even if its row is closed.

### Finding seats
- Requests for higher tiers are met first, and within a tier the earliest `needed_by`.
- A request waits for a seat only if that notice ends before its `needed_by` day, and only one waits for each seat. It doesn't wait if a move down in the same order leaves a suitable seat free.
- None waits for a user whose address the message server refused with 400 or 422, unless they're about to leave. `plan` can't know of those addresses.
- If someone under notice has asked to move down, a request waits for their seat only if neither a free seat nor the window lets them move.
- If a request takes the seat of someone who may be moved down, they get a cheaper seat at once, even if it has to be bought. Otherwise a move down takes the cheapest free seat that's enough, or else waits for the window and converts the seat. Nobody who is moving down is moved up.
- A free seat that's dearer than a request needs is taken as it is outside the window, and converted in it as far as rule 8 asks.
- If the minimum allows only some conversions, the tier's holders who are moving down come first, and then whoever needs least. A conversion is a reduction and not a purchase, so it's made even if a dearer seat is free and held by the minimum.
- Nobody is moved down from a tier that's at its minimum, unless a request needs the seat. A request for such a move stays open only if a conversion that's waiting for the window would make room for it, or its user is under notice.
- A count that's already below the minimum isn't topped up.

### End dates and ordering ahead
- A request is met, and so sets or clears both dates, even if it needs no change, or only the minimum keeps its user on a higher tier. One that's still waiting doesn't, and one for `none` has neither.
- Both dates stay when the seat is moved down for being idle, or changed by hand. They're forgotten as soon as an order that takes the seat is confirmed, or a run finds no seat.
- Only a row that's in the file holds off an end date.
- No use saves a seat from its end date if its holder was never warned, even a use after that date.
- Otherwise warnings and uses count as they do for a request for `none`, and the date itself outweighs no use. A new warning by the end date outweighs the uses before its idle days. If a seat stays past that date, any later warning gets its whole notice.
- If the contract no longer names the tier that was asked for, its `needed_by` day covers the whole seat.
- A ledger from an earlier release gains the `needed_by` days that its history of orders has. It has none for a request that was met with no order.

### The staff list
- A row of empty cells is skipped. A row with no name, or with more or fewer cells than the header, is a mistake.
- A leaver's last row decides whether their request is for `none`. If it is, and leaving takes the seat anyway, the reason is given as `left on DATE`.
- Someone who is about to leave is still warned if they're idle, and their requests are still met. A request waits for their seat until the sooner of their last day and the end of any notice to reclaim it. Meanwhile that seat isn't converted for being idle.
- Someone who is active after leaving isn't kept by their `keep_until`, so they can be warned, and lose the seat after their notice. Clearing `last_day` keeps them again.
- A `keep_until` isn't remembered. If it's cleared, or the row is missing, an idle holder is warned at once.
- A request for `none` is put on hold like any other.

### Runs and reports
- A run reads the staff list once. If midnight passes while it sends warnings, and there's a list or a request or a seat has an end date, it looks at the seats and requests again before it orders.
- "Active after leaving" and "Holders not on the staff list" show the holders as the run found them, even one whose seat it then takes.
- Amounts are for a whole year at the contract's prices, and aren't prorated.
- The error for an order that the vendor didn't take gives the first 200 characters of its reply, on one line, with control characters escaped. Our token, or any 8 bytes in a row of it, is shown as `[hidden]`.
