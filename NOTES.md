# Notes

## Open questions for the owner
SPEC.md is silent on these, and each changes what is claimed. The program does what is said here.

1. **Which of two agreements that exclude each other gets a line?** The one with the higher
   `priority`, and on a tie the one entered first, even if the other would pay more. An agreement
   that has reached no tier takes no lines, so a promotion that falls short costs nothing. A line
   that an agreement loses still counts toward its threshold.
2. **What is "the excess" when the lines that count aren't the lines that earn?** Every earning
   line earns on the same share of its value. If a fifth of the counted purchases is over the
   threshold, a fifth of the earning purchases gets the rate, whichever was bought first.
3. **Does landing exactly on a threshold pass it?** Yes.
4. **What if more was claimed than is now earned?** The next claim is negative, and gives it back.

## Rules that must always hold
1. We claim exactly what we've earned so far, less everything we've already claimed, to the cent.
   So nothing is claimed twice, and a claim that has been prepared never changes.
2. A line never earns under two agreements that exclude each other.
3. A return comes off the period in which we bought the goods, even if that loses us a tier.
4. We never return more of a line than we bought, or enter an invoice, a return or a credit twice.
5. A rebate is what the agreement says: nothing below the first threshold, and never more than we
   spent on the lines that earn it.
6. Every cent that a supplier credits is matched once, and what is still unpaid is shown as unpaid.
7. Only buyers enter agreements, only clerks enter invoices, returns and credits, and only managers
   see the reports.
