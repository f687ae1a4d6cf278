# Notes

## Open questions
None.

## Rules that must always hold
1. Nobody loses a seat, or a tier, that they used after being warned, unless a later warning, request or last day outweighs that use. That's so whichever run sent the warning, and even if the vendor stops showing a use that a run has seen.
2. Nobody loses one without asking, unless they were warned and their whole notice has passed, or rule 9 or 12 allows it.
3. Nothing is bought while a suitable seat is free.
4. A lost reply, a crash or a second run never doubles a purchase.
5. Seat counts never fall below the contract's minimum.
6. Seat counts fall only in the window before a renewal.
7. In the window, an order puts someone on a tier above their need only where the minimum keeps that seat paid for.
8. A request that was waiting when its user's seat was reclaimed never gets them a seat again, even after a lost reply.
9. The staff list takes a seat only from someone whose last day is over, and who hasn't used it, or been given it, since.
10. With a list, nobody whose last day is over, or who is neither on it nor a holder, gains a seat or a higher tier.
11. Nobody is warned, or loses anything for being idle, while they're kept.
12. An end date takes a seat only once that day is over, and only if it came from the holder's latest request that was met, even after a lost reply.
13. A request whose `until` is over gets nobody a seat.
14. Nobody loses, for being idle, the tier that their latest met request asked for until `idle_days` and a whole notice have passed since its `needed_by` day, even after a lost reply.
15. Only a warning that may have reached its holder lets a seat stay past its end date. An open request just puts that off.

These rest on the vendor doing what README.md says that it has to.

## Other rules
- Usage records come from the vendor, with the seats.
- The minimum is for each tier. The contract renews every `term_months` on the same terms, until the office edits it.
- Using only a lower tier's features doesn't keep a higher seat. The holder is warned, and may then be moved down to the highest tier that they do use. Using anything that they would lose cancels the warning.
- A use outweighs all that came before it, warnings and requests alike. So under rule 1, someone loses what they used only through a warning, a request or the end of a last day that's known to be later than their last use of it.
- Once someone may have been warned, the uses that a run sees are remembered for as long as they hold a seat. One that's dated in the future is remembered as of that run, except against an end date: there it keeps its date until the holder's next request is met. A use that the vendor clears before any run has seen and saved it can't count.
- A seat isn't idle until its holder has had it for `idle_days`.
- A notice starts when the message server accepts the warning, and keeps its length if the contract changes. Someone who can't be warned keeps their seat until their last day is over, or the office files a `none` request for them.
- A warning that isn't accepted is reported, and tried again on the next run. A 4xx other than 401, 408 or 429 never stops the others. If a batch of 16 all fail in any other way, the server is taken to be down, and the rest wait for the next run.
- A warning may have reached someone if it was tried, even if it failed, or if its run was stopped, or couldn't save the ledger, once it had begun on the warnings. One that's reported as `not tried` hasn't. Whoever an earlier release counted as warned stays so.
- Someone who was warned of a move down and then stops using the seat altogether gets a new warning and a new notice.
- Idle seats are reclaimed all year, so that they can be reused, even when they can't be returned.
- A request is the user's consent, so one for a lower tier or for `none` needs no warning, though rule 1 still applies. Nobody is warned while they have an open request, unless it's to move down.
- A request to move down that's waiting counts as one use of the tier that it asks for, at the run that first finds it, or at the next run if an earlier release left it waiting. Once its user has used nothing for `idle_days`, they're warned and reclaimed like anyone else. They get no warning of a move down, and the request is met during the notice if it can be. That's so even if the notice would end before the renewal, and the new seat isn't idle for another `idle_days`. The remedy is a `last_day` on the staff list.
- Reclaiming a seat closes every row of its user's that a run has found, even one that's no longer in the file.
- If someone who was warned asks for less, and then uses what they would lose, the request is called off: it's reported and closed, and a new one needs a new id. That goes for any warning that may have reached them while they've held a seat, however old, and even if it was canceled, or the message server didn't accept it. If their first warning comes while the request is waiting, only a use after that calls it off, even if the same run meets the request.
- Nobody is warned while an order that's in doubt would change their seat with no condition. They're listed as not warned yet, and are warned by the first run to find that order settled.
- Requests have no dates. So if a use and a request come between the same two runs, the use is taken to be the later. A row keeps the time at which it was first found, by its id, even if it's edited, or leaves the file and comes back. If its id passes to another user, it counts as their use from the run that finds that.
- A request that has been met counts as a use of its tier. So asking for the tier that you have cancels a warning. One that was replaced or called off doesn't count.
- If a user has several open requests, the last in the file wins. A closed one can stay in the file, but its id can't be used for another.
- Users' names are compared in lower case, without surrounding spaces, and with accents composed (NFC). That's also how they're reported, addressed in a warning, and named for a first seat.
- Requests for higher tiers are met first, and within a tier the earliest `needed_by`.
- If no suitable seat is free, a request first waits for one that's under notice to be reclaimed. Failing that, it takes the seat of someone who may be moved down, or else waits for one that's under notice of a move down, or else is bought one. It doesn't wait if a move down in the same order leaves a suitable seat free.
- If someone under notice has asked to move down, a request waits for their seat only if neither a free seat nor the window lets them move.
- A request waits for a seat only if that notice ends before its `needed_by` day, and only one waits for each seat. None waits for a user whose address the message server refused with 400 or 422, though `plan` can't know of those. It does if that user is about to leave, since leaving needs no warning.
- A request does wait for someone whose warning fails in any other way, such as a 404, though their notice never starts. Each run reports that warning and exits with 1. The remedy is a `last_day` on the staff list.
- If a request takes the seat of someone who may be moved down, they get a cheaper seat at once, even if it has to be bought.
- Otherwise a move down takes the cheapest free seat that's enough, or else waits for the window and converts the seat. Nobody who is moving down is moved up.
- A free seat of a higher tier is suitable, and the cheapest is taken. Outside the window it's taken as it is. In the window it's converted to the tier that's needed, unless its own tier's count ends at or below the minimum. If the minimum allows only some conversions, the tier's holders who are moving down come first, and then whoever needs least.
- A conversion is a reduction and not a purchase, so it's made even if a dearer seat is free and held by the minimum.
- Nobody is moved down from a tier that's at its minimum, unless a request needs the seat. A request for such a move is closed with no change, unless a conversion that's waiting for the window would make room for it, or its user is under notice.
- A count that's already below the minimum isn't topped up.
- The error for an order that the vendor didn't take gives the first 200 characters of its reply, on one line, with control characters escaped. Our token, or any 8 bytes in a row of it, is shown as `[hidden]`.
- Amounts are for a whole year at the contract's prices, and aren't prorated. Dates are in UTC.

### The staff list
- A run reads the list once. If midnight passes while it sends warnings, it looks at the seats and requests again before it orders.
- A row of empty cells is skipped. A row with no name, or with more or fewer cells than the header, is a mistake.
- Only what the vendor shows, or a use that's remembered from it, makes someone active after leaving. A request that was met doesn't count as a use for that.
- A leaver's last row decides whether their request is for `none`. If it is, and leaving takes the seat anyway, the reason is given as `left on DATE`.
- Someone who is about to leave is still warned if they're idle, and their requests are still met. A request waits for their seat until the sooner of their last day and the end of any notice to reclaim it.
- If they're also due to move down for being idle, their seat isn't converted while a request waits for it.
- Someone who is active after leaving isn't kept by their `keep_until`, so they can be warned, and lose the seat after their notice. Clearing `last_day` keeps them again.
- A `keep_until` isn't remembered. If it's cleared, or the row is missing, an idle holder gets a new warning and a whole notice at once.
- A warning that comes after one that was canceled by a `keep_until` is a new message, with a whole notice.
- A request for `none` is put on hold like any other. A row that's on hold keeps the time at which it was first found, so a use since then can call it off once it's corrected.
- "Active after leaving" and "Holders not on the staff list" show the holders as the run found them, even one whose seat it then takes.

### Ordering ahead
- A request sets or clears the day whenever it would an end date, so even if it needs no change. One that's still waiting doesn't, and one for `none` has no day.
- The day stays when the seat is moved down for being idle, or changed by hand. If the contract no longer names the tier that was asked for, the day covers the whole seat.
- A ledger from an earlier release gains the days that its history of orders has. It has none for a request that was met with no order.

### End dates
- A request is met, and so sets or clears the date, even if it needs no change, or only the minimum keeps its user on a higher tier. A seat that had no end date before still goes back whole.
- The date stays when the seat is moved down for being idle, or changed by hand. It's forgotten as soon as an order that takes the seat is confirmed, so one that's given by hand before the next run has none.
- Only a row that's in the file holds off an end date. Taking the seat is a reclaim under rule 8, so it closes the others.
- With no `until` column, the error names every unknown column, even if the file has no rows. A column with no name is ignored, whatever it holds.
- A mistake in `until` stops a run even if its row is closed.
- A row whose `until` is over is closed even if it's on hold or was replaced. If it's the user's last, no earlier row is met in its place: the rows that it replaced are closed and reported too.
- If midnight passes while a run sends warnings, and a request or a seat has an end date, it looks at the seats and requests again before it orders.
- No use saves the seat of someone who was never warned, even one after the end date.
- Rule 1 outranks an end date, whose day outweighs no use. A seat that was used after both a warning and its request is reported, and stays until it's idle or given up.
- For that, warnings and uses count as they do for a request for `none`. A new warning by the end date outweighs the uses before its idle days. If a seat stays past that date, any later warning gets its whole notice.
