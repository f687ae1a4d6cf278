# Reviews
These are as they were written. Since then, bugs 1 to 3 have been fixed, and so have point 16 and the header in point 2. The two questions that they cite from NOTES.md are now rules there.

## 2027-01-08, of c2238e6
I ran the built command against a stand-in for both servers, and moved time by shifting the dates that went in and out. I tried odd CSV text and dates, files that were cut short or linked, lost and late replies, and three runs at once with kills. I also ran about 800 generated histories of 45 runs each with two to four tiers, plans for 6,000 holders with mixed moves, and test/large_bank.py with a million staff. None gave a panic, a doubled purchase or totals that didn't add up, and the times were as README.md says.

The cases below use the ticket's contract: basic 120, pro 480, minimums of 0, 90 idle days, 14 days' notice, and a window from day 170 to the renewal on day 200.

### Bugs
**1. An end date takes a seat that was used after a warning, if that use came while the request was waiting.**
- Input: The vendor clears `last_used` when a tier changes, as demo/servers.py does. The counts are 0, 1, and Ann has pro but uses only basic. The run on day 0 warns her of a move down. The run on day 1 finds her request for basic until day 180, which waits for the window. She uses basic daily from day 2 to day 165, and there's a run every day. Day 170's meets the request.
- Right: On day 181 she keeps the seat, under "Seats that stay past their end date". She used it after both her warning and her request (SPEC.md, rule 1 and README.md), and NOTES.md says "A use that a run has seen still counts if the vendor stops showing it". That's what happens if the vendor keeps `last_used`.
- Seen: The run on day 181 takes and returns her seat as `asked until`, and exits with 0.

**2. An end date doesn't take the seat of someone who was never sent a warning, and the report says that they were warned.**
- Input: The counts are 17, 0, and all 17 holders are idle, with Ann listed last. On day 0 the message server answers 503, so her warning is reported as `not tried`. She uses her seat before the run on day 1, so no call to the message server ever names her. The run on day 3 finds her request for pro until day 30, and buys it. She uses it daily, and there's a run every day.
- Right: The seat goes back on day 31, and is returned on day 170. The ticket says so, and NOTES.md says "No use saves the seat of someone who was never warned". Its exception is for a warning that "may have reached them", and this one can't have.
- Seen: On day 31 she's listed under "Seats that stay past their end date, because they were used after a warning". On day 170 she still has pro and the counts are 0, 1, so 480 is left to renew.

### For the owner to decide
I saw each of these. They follow the ticket, README.md or NOTES.md, or break no rule in them, but could hurt someone.

End dates:
1. **One old warning can undo every later end date** (question 1 in NOTES.md). Ann is warned about basic, comes back, and later asks for pro until day 30. She uses it, so it stays, though the ticket says that it goes. That's so even if the message server refused her warning with 400. README.md's remedy, a `none` request, is called off each time if she uses the seat daily. It worked when I ran, filed it and ran again at once.
2. **A header of `Until` or `untill` is ignored without a word.** Seats are bought with no end date, even for a row whose date is over, and the run exits with 0. Correcting the header then changes nothing, since the rows are closed. A file that's cut off just before its last `until` does the same.
3. **A request can wait for a seat that will come after its `until`.** Dan asks for pro until day 7, with no `needed_by`, and waits for a notice that ends on day 14. On day 8 it's closed as "no longer needed", and he never had a seat.
4. **A move down with an `until` can lapse while it waits for the window.** Ann has pro, and asks for basic until day 150. It's closed on day 151, and she still has pro in the window, with no end date.
5. **A short upgrade costs the seat that someone already had.** Ann uses basic, and asks for pro until day 30. On day 31 she has no seat, and gets no message.
6. **An extension can be lost, and the seat with it.**
   - If a later row of hers has a date that's over, both rows are closed (question 2 in NOTES.md). The valid one is reported as "no longer needed".
   - If the order that takes her seat is delayed, and arrives just after the next run has found her extension, the extension is closed under rule 8. No report mentions it, and the run exits with 0.
7. **Correcting a mistyped year does nothing.** The row was reported as closed once. After the edit it's skipped without a word, and needs a new id.
8. **An `until` on the day before the renewal costs another year,** since the seat goes back on the renewal day. An idle seat is marked "too late for this renewal", but this one isn't.
9. **An order that arrives late can buy a seat after its `until`.** The next run takes it back, but it's paid for until the window.

The rest:

10. **staff.csv can't be a link to one list that several folders share.** The run exits with 2, and says to edit package.stet. A broken link within the folder counts as no list, so a kept holder was warned and an unknown name was bought a seat.
11. **A staff list that's cut short drops a `keep_until`.** A holder who was kept `always` was warned, and lost the seat after the notice.
12. **Without a list, a misspelled name is bought a seat.** If the vendor refuses it, the whole order fails with exit 3, even the returns on the window's last day.
13. **A request with no `needed_by` waits without end** for a holder whose warning always gets 404.
14. **Someone idle who is waiting to move down** is moved during their notice, and still has the new seat at the renewal.
15. **Deleting ledger.json forgets every end date,** so those seats stay.

## 2027-01-08, of 42bb3db
A second look at the same code, mostly away from end dates, with the same method and contract. I tried a gateway's errors and redirects after an order was carried out, a message server that hangs or limits its rate, odd contracts, product names, URLs, folder paths and vendor timestamps, a full disk for the report, and a ledger of 570,000 requests (3 s a run). I also ran about 1,500 generated histories with each run repeated at once, checking the amounts, `needed_by`, each order's conditions, and that the reductions said to wait are those that the window then plans. They gave no panic or wrong amount, and two had an order like the one below.

### Bugs
**3. A waiting move down takes a tier that was used after a warning, if the first warning comes in the run that meets the request.**
- Input: The counts are 0, 1. Ann has pro, was never warned, and last uses it on day 79. The run on day 80 finds her request for basic, which waits for the window. Day 170's run starts a little later in the day than day 80's did, and sends her "Your Sketchpad pro seat may be reclaimed". She uses pro after that message, and before the run's order reaches the vendor.
- Right: She keeps pro, and the request is called off. That's rule 1, and NOTES.md says "If their first warning comes while the request is waiting, only a use after that calls it off". It's what happens if the warning comes one run earlier.
- Seen: The order has no `unless_used_after` for her. She's moved to basic, the pro seat is converted, and the run exits with 0.
- It's rare: she has only the time that the run spends on other warnings, or that the order is delayed. I also saw it outside the window, with a basic seat that came free on the day of her warning, and an order that got 504 and arrived later. README.md's proved "If someone that it lists asks for less, the request gets a condition" doesn't cover someone whom the same run adds to that list.

### For the owner to decide
I saw each of these, and the numbers go on from the last review's.

16. **A request that's needed months from now is bought at once, and can be reclaimed before it's needed.** Ann asks on day 0 for pro by day 150. She's warned on day 91, loses it on day 106, and has no seat on day 150, since her row is closed.
17. **A dearer seat that's handed out just before the window renews as it is.** On day 169 a request for basic gets a free pro seat, and 480 renews. On day 170 it would have been 120. Likewise, with a middle tier at 300, someone who asks to go from pro to basic on day 169 is put in a free middle seat, and it renews, though waiting a day would have cost nothing.
18. **A notice that ends on the window's last day can miss it, and isn't marked "too late for this renewal".** Ann is warned on day 185. Day 199's run starts five seconds earlier in the day than that one, so her seat renews for a year.
19. **Sixteen addresses that always get 500 can stop all other warnings for good.** They're tried first in every run. The 17th idle holder was still unwarned on day 199, and the seat wasn't returned. Each run exits with 1.
20. **A trial run counts as real.** I ran a folder against stand-in servers, and 15 days later against others, as if they were the real ones. An idle holder lost her seat with no message from those, a request that only the trial had met was skipped, and `history` showed the trial's purchase.
21. **Old requests are met again, without a word, if their ids are respelled or an older ledger is restored.** A spreadsheet that saves `001` as `1` is enough. A seat that had been reclaimed and returned was bought again.
22. **A warning that a request canceled isn't sent again.** Ann is warned, and then asks to move down, which cancels it. When the row is deleted, her new warning has the old `Idempotency-Key`, so nothing is delivered. The report shows a new notice, and she loses the seat after it.
23. **A move down that the minimum closes is forgotten.** With a pro minimum of 1, Ann's request for basic is listed under "Requests that needed no change". The next day Bob is bought pro for 480, where her seat and a basic one for 120 would have done. That heading also lists rows that were replaced, such as a `none` whose user keeps the seat.
24. **One bad row in requests.csv stops the returns too.** A tier of `Pro` on the window's last day gives exit 2, and five free pro seats aren't returned.
25. **A run that's waiting for another uses the contract as it was before the wait.** I raised pro's minimum from 0 to 5 meanwhile, and it returned all five seats.
26. **An invisible character makes a second person.** With no staff list, a request for `ann` with a zero-width space after it buys her a second pro seat, and the report's name looks right.
