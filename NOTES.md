# Notes

## Rules that must always hold
1. We claim exactly what we've earned so far, less everything we've already claimed, to the cent.
   So nothing is claimed twice, and a claim that has been prepared never changes.
2. Choosing which agreements to claim for changes nothing that any has earned. Once one that was passed
   over is prepared, its claims add up to what they would if it never had been.
3. A line never earns under two agreements that exclude each other, and is never lost to one of the same
   priority that pays a lower rate.
4. A return comes off the period in which we bought the goods, even if that loses us a tier.
5. We never return more of a line than we bought, or enter an invoice, a return or a credit twice.
6. A rebate is what the agreement says: nothing below the first threshold, and never more than we
   spent on the lines that earn it.
7. Every cent that a supplier credits is matched once or shown as unmatched, and what is neither paid
   nor written off is shown as unpaid.
8. Each positive claim is exactly its withdrawn, credited, written-off and outstanding parts, and none of
   those is negative. Every cent that's outstanding is in exactly one column of the ageing report.
9. A write-off changes nothing that's earned, claimed, credited or overpaid under an agreement. What's
   written off is never claimed again, and never stands while that agreement has unmatched credit.
10. Only buyers enter agreements, only clerks enter invoices, returns and credits, and only managers
    enter write-offs and see the reports.
11. No new code or number has an invisible character, an odd space or an odd dash. Older ones that do
    can still be read and found, and earn as they did.
12. A supplier that has just been entered is no slower to claim on or report on than an old one of the
    same size, with nobody tending the database.
13. Within README.md's limits on a busy server, such as four claims at once, working out one supplier's
    claim never makes a request about another fail.

## Other rules
### What's earned
- There's one currency. A line's amount is what counts, so clerks enter it net of discounts and tax.
  It can't be negative. Thresholds are amounts of money, and not quantities.
- An agreement is one period, of any length, with both its first and last days. Next year's deal is
  another agreement. One that has ended still counts toward the 200, since a late return must reach it.
- A purchase belongs to its invoice's date. Days are in UTC. A document can't be dated after tomorrow,
  or a return before its invoice.
- A rebate is rounded once for each agreement, with half a cent going up. A rate is over 0% and at
  most 100%, to three places. Thresholds have to rise, but rates needn't. Landing exactly on a threshold
  reaches it.
- The excess is shared in proportion over the lines that earn, whichever was bought first. So if 2,000
  counts toward a threshold of 1,000, and 8,000 earns, the rate is paid on 4,000.
- An `only` that names no category or product picks out no lines.
- To rank agreements, the rate for `everything` is that of the tier reached. For `excess`, it's each
  band's amount times its percent, added up and divided by what counts, or zero if nothing does. Rates
  are compared without rounding, on the same purchases as the rest of the answer, so lines can move
  between agreements during a year.
- An agreement that has reached no tier takes no lines. A line that one loses still counts toward its
  threshold.
- A line's verdict is the first that applies of `not_eligible`, `no_tier` and `lost_to`. If it earns
  under several agreements that exclude this one, `lost_to` names the one that comes first.

### Claims
- Quarters are calendar quarters, and one is prepared after it has ended. That covers purchases up to its
  last day, less all of their returns that have been entered, even later ones. The latest quarter can be
  prepared again, to claim what has changed.
- Correcting an agreement, or deleting a document, changes what's earned, and the next claim makes up the
  difference. If more was claimed than is now earned, that claim is negative, and gives it back.
- `agreement_ids` gets 400 if it's empty or null, repeats an id, or has one that isn't this supplier's.
  It's checked before the quarter is. A refused request doesn't prepare its quarter.
- What a passed-over agreement has earned stays unclaimed and unpaid, and out of the ageing report.
- A claim is due on the day it was prepared, plus the `payment_days` that its agreement had then. Replacing
  terms without `payment_days` makes it 30. Agreements and claims from before there was one have 30.

### Credits and write-offs
- Each line of a credit names an agreement, and may name one of its positive claims. A credit may come
  before its claim, or exceed it. A line is negative when the supplier takes money back.
- A write-off has a reason of up to 200 characters. One that's more than its claim has outstanding gets
  409, with `over_written_off`. Any manager may delete it. It stays listed as it was entered, even if it
  has since been paid or withdrawn, and counts again if that payment is deleted.
- Each agreement is matched afresh from all that's entered, in this order:
  1. Negative claims cancel the oldest claims.
  2. The lines that name a claim pay what's left of it. Any excess goes into a pool, with the lines
     that name none.
  3. A negative pool takes back those payments, newest claim first.
  4. A claim's write-offs cover what's still left of it, and no more.
  5. The pool pays what's outstanding, oldest claim first.
  6. It then pays what's written off, oldest claim first. The rest is unmatched.

### Statements and reports
- They cover all that has been entered, including the open quarter.
- What's unpaid is earned less credited less written off, or else zero. An agreement is settled when
  earned, claimed, and credited plus written off are all the same.
- In the unpaid report, a supplier's `written_off` includes its settled agreements, though they aren't
  listed. The tiers report leaves out agreements that have ended.
- The ageing report lists claims by their due day and then their id. A claim is overdue from the day after
  it's due. `on` only sets the day to count to, and hides nothing.

### Records and roles
- Codes and document numbers are kept in capitals, with no space at their ends.
- A new one gets 400 if, once its ends are trimmed, it has an invisible character, any whitespace but
  single ordinary spaces, or any dash but the ordinary hyphen. The refusal names the field, and the
  character by its U+ number. To replace an older agreement's terms, you have to take such characters out.
- A dash is what Unicode calls dash punctuation (Pd), or the minus sign U+2212. So a raised or lowered
  minus, as in `M⁻¹`, and the swung dash U+2053 are allowed.
- An invoice that has returns can't be deleted. Nor can an agreement that has claims or credits, or that
  another one names in `excludes`.
- Roles aren't ranks, and an account's role never changes. So an admin can't change a supplier's records,
  or see the reports.
