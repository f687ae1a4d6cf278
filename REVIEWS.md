# Reviews

## 2027-01-08, of c2238e6
I ran the built command against a stand-in for both servers, and moved time by shifting the dates that went in and out. I tried odd CSV text and dates, files that were cut short or linked, lost and late replies, and three runs at once with kills. I also ran about 800 generated histories of 45 runs each with two to four tiers, plans for 6,000 holders with mixed moves, and test/large_bank.py with a million staff. None gave a panic, a doubled purchase or totals that didn't add up, and the times were as README.md says.

The cases below use the ticket's contract: basic 120, pro 480, minimums of 0, 90 idle days, 14 days' notice, and a window from day 170 to the renewal on day 200.

### Bugs
**1. An end date takes a seat that was used after a warning, if that use came while the request was waiting.**
- Input: The vendor clears `last_used` when a tier changes, as demo/servers.py does. The counts are 0, 1, and Ann has pro but uses only basic. The run on day 0 warns her of a move down. The run on day 1 finds her request for basic until day 180, which waits for the window. She uses basic daily from day 2 to day 165, and there's a run every day. Day 170's meets the request.
- Right: On day 181 she keeps the seat, under "Seats that stay past their end date". She used it after both her warning and her request (SPEC.md, rule 1 and README.md), and NOTES.md says "A use that a run has seen still counts if the vendor stops showing it". That's what happens if the vendor keeps `last_used`.
- Seen: The run on day 181 takes and returns her seat as `asked until`, and exits with 0.

**2. An end date doesn't take the seat of someone who was never sent a warning, and the report says that they were warned.**
- Input: The counts are 17, 0, and all 17 holders are idle, with Ann listed last. On day 0 the message server answers 503, so her warning is reported as `not tried`. She uses her seat before the run on day 1, so no call to the message server ever names her. The run on day 3 finds her request for pro until day 30, and buys it. She uses it daily, and there's a run every day.
- Right: The seat goes back on day 31, and is returned on day 170. The ticket says so, and NOTES.md says "No use saves the seat of someone who was never warned". Its exception is for a warning that "may have reached them", and this one can't have.
- Seen: On day 31 she's listed under "Seats that stay past their end date, because they were used after a warning". On day 170 she still has pro and the counts are 0, 1, so 480 is left to renew.

### For the owner to decide
I saw each of these. They follow the ticket, README.md or NOTES.md, or break no rule in them, but could hurt someone.

End dates:
1. **One old warning can undo every later end date** (question 1 in NOTES.md). Ann is warned about basic, comes back, and later asks for pro until day 30. She uses it, so it stays, though the ticket says that it goes. That's so even if the message server refused her warning with 400. README.md's remedy, a `none` request, is called off each time if she uses the seat daily. It worked when I ran, filed it and ran again at once.
2. **A header of `Until` or `untill` is ignored without a word.** Seats are bought with no end date, even for a row whose date is over, and the run exits with 0. Correcting the header then changes nothing, since the rows are closed. A file that's cut off just before its last `until` does the same.
3. **A request can wait for a seat that will come after its `until`.** Dan asks for pro until day 7, with no `needed_by`, and waits for a notice that ends on day 14. On day 8 it's closed as "no longer needed", and he never had a seat.
4. **A move down with an `until` can lapse while it waits for the window.** Ann has pro, and asks for basic until day 150. It's closed on day 151, and she still has pro in the window, with no end date.
5. **A short upgrade costs the seat that someone already had.** Ann uses basic, and asks for pro until day 30. On day 31 she has no seat, and gets no message.
6. **An extension can be lost, and the seat with it.**
   - If a later row of hers has a date that's over, both rows are closed (question 2 in NOTES.md). The valid one is reported as "no longer needed".
   - If the order that takes her seat is delayed, and arrives just after the next run has found her extension, the extension is closed under rule 8. No report mentions it, and the run exits with 0.
7. **Correcting a mistyped year does nothing.** The row was reported as closed once. After the edit it's skipped without a word, and needs a new id.
8. **An `until` on the day before the renewal costs another year,** since the seat goes back on the renewal day. An idle seat is marked "too late for this renewal", but this one isn't.
9. **An order that arrives late can buy a seat after its `until`.** The next run takes it back, but it's paid for until the window.

The rest:

10. **staff.csv can't be a link to one list that several folders share.** The run exits with 2, and says to edit package.stet. A broken link within the folder counts as no list, so a kept holder was warned and an unknown name was bought a seat.
11. **A staff list that's cut short drops a `keep_until`.** A holder who was kept `always` was warned, and lost the seat after the notice.
12. **Without a list, a misspelled name is bought a seat.** If the vendor refuses it, the whole order fails with exit 3, even the returns on the window's last day.
13. **A request with no `needed_by` waits without end** for a holder whose warning always gets 404.
14. **Someone idle who is waiting to move down** is moved during their notice, and still has the new seat at the renewal.
15. **Deleting ledger.json forgets every end date,** so those seats stay.
