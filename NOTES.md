# Notes

## Open questions
SPEC.md is a brief, so these were decided without the owner.
1. **What does the vendor's service look like?** No API was given, so this program has its own. The rules below rest on two things that the real service has to do: carry out an order whole or not at all, and refuse it if the subscription has changed, or a seat has been used, since it was read.
2. **Where do usage records come from?** From the vendor, with the seats. An exported file is always a little old, and would miss someone who came back just before their seat was taken.
3. **Does using only a lower tier's features keep a higher seat?** No. The holder is warned, and may then be moved down to the highest tier that they do use. Using anything that they would lose cancels the warning.
4. **Is a free seat of a higher tier "suitable"?** Yes, even when returning it and buying a cheaper one would cost less.
5. **Is the minimum for each tier, or for the whole contract?** For each tier.

## Rules that must always hold
1. Nobody loses a seat, or a tier, that they used after being warned.
2. Nobody loses one without asking, unless they were warned and their whole notice has passed.
3. Nothing is bought while a suitable seat is free.
4. A lost reply, a crash or a second run never doubles a purchase.
5. Seat counts never fall below the contract's minimum.
6. Seat counts fall only in the window before a renewal.
