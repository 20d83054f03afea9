# Notes

## Open questions for the owner
None.

## Rules that must always hold
1. We claim exactly what we've earned so far, less everything we've already claimed, to the cent.
   So nothing is claimed twice, and a claim that has been prepared never changes.
2. A line never earns under two agreements that exclude each other.
3. A return comes off the period in which we bought the goods, even if that loses us a tier.
4. We never return more of a line than we bought, or enter an invoice, a return or a credit twice.
5. A rebate is what the agreement says: nothing below the first threshold, and never more than we
   spent on the lines that earn it.
6. Every cent that a supplier credits is matched once or shown as unmatched, and what is neither paid
   nor written off is shown as unpaid.
7. Only buyers enter agreements, only clerks enter invoices, returns and credits, and only managers
   enter write-offs and see the reports.
8. A line is never lost to an agreement of the same priority that pays a lower rate.
9. No new code or number has an invisible character, an odd space or an odd dash, and all that was
   saved before can still be read.
10. Each positive claim is exactly its withdrawn, credited, written-off and outstanding parts, and none
    of those is negative.
11. A write-off changes nothing that's earned, claimed, credited or overpaid under an agreement. What's
    written off is never claimed again, and never stands while that agreement has unmatched credit.
12. Every cent that statements show as outstanding is in exactly one column of the ageing report.
13. Choosing agreements to claim for changes nothing that any agreement has earned.
14. An agreement that's passed over loses nothing: once it's prepared, its claims add up to what they
    would if it had never been passed over.
15. A supplier that has just been entered is no slower to claim on or report on than an old one of the
    same size, with nobody tending the database.
16. Within README.md's limits on a busy server, such as four claims at once, working out one supplier's
    claim never makes a request about another fail.

## Other rules
- There's one currency. A line's amount is what counts, so clerks enter it net of discounts and tax.
  It can't be negative. Thresholds are amounts of money, and not quantities.
- An agreement is one period, of any length, with both its first and last days. Next year's deal is
  another agreement. A purchase belongs to its invoice's date.
- A rebate is rounded once for each agreement, with half a cent going up. A rate is over 0% and at
  most 100%, to three places. Thresholds have to rise, but rates needn't.
- Landing exactly on a threshold reaches it.
- The excess is shared in proportion over the lines that earn, whichever was bought first. So if 2,000
  counts toward a threshold of 1,000, and 8,000 earns, the rate is paid on 4,000.
- An `only` that names no category or product picks out no lines.
- Two agreements exclude each other if either one names the other. One that has reached no tier
  takes no lines, and a line that an agreement loses still counts toward its threshold.
- Codes and document numbers are kept in capitals, with no space at their ends. A supplier's invoice
  and credit numbers can't repeat, and nor can the return numbers of one invoice.
- In a code, a dash is what Unicode calls dash punctuation (Pd), or the minus sign U+2212. So a raised
  or lowered minus, as in `M⁻¹`, and the swung dash U+2053 are allowed.
- Days are in UTC. A document can't be dated after tomorrow, or a return before its invoice.
- Quarters are calendar quarters. A buyer prepares one after it has ended, for all of a supplier's
  agreements or for those in `agreement_ids`. That covers purchases up to its last day, less all of their
  returns that have been entered, even later ones. An agreement with nothing to claim or give back gets
  no claim.
- `agreement_ids` has at least one id, and can't be null. Each is an agreement with that supplier, and
  none is repeated. It's checked before the quarter is. A refused request doesn't prepare its quarter.
- What a passed-over agreement has earned stays unclaimed and unpaid, and out of the ageing report. It's
  claimed when that agreement is next prepared, and its due date counts from then.
- A chosen agreement can't get a positive claim while one that's passed over would get a negative one,
  if the two exclude each other. A claim doesn't keep its lines, so that's so even if only a return
  caused what's to be given back.
- If more was claimed than is now earned, the next claim is negative, and gives it back.
- The latest quarter can be prepared again, to claim what has changed. An earlier one can't, for any of
  the supplier's agreements, even one that was passed over.
- Statements and reports cover all that has been entered, including the open quarter.
- Correcting an agreement, or deleting a document, changes what's earned, and the next claim makes
  up the difference. An invoice that has returns can't be deleted. Nor can an agreement that has
  claims or credits, or that another one names in `excludes`.
- A claim is due on the day it was prepared, plus the `payment_days` that its agreement had then. That's
  0 to 365, and 30 if it's left out, even when terms are replaced. Older agreements and claims have 30.
- Each line of a credit names an agreement, and may name one of its positive claims. A credit may come
  before its claim, or exceed it.
- A write-off is of one claim, has a reason of up to 200 characters, and can't be more than the claim
  has outstanding when it's entered. Any manager may delete it. It stays listed as it was entered, even
  if it has since been paid or withdrawn, and counts again if that payment is deleted.
- A write-off belongs to its claim, and doesn't follow money that's given back and earned again.
- Each agreement is matched afresh from all that's entered, in this order:
  1. Negative claims cancel the oldest claims.
  2. The lines that name a claim pay what's left of it. Any excess goes into a pool, with the lines
     that name none.
  3. A negative pool takes back those payments, newest claim first.
  4. A claim's write-offs cover what's still left of it, and no more.
  5. The pool pays what's outstanding, oldest claim first.
  6. It then pays what's written off, oldest claim first. The rest is unmatched.
- What's unpaid is earned less credited less written off, or else zero. An agreement is settled when
  earned, claimed, and credited plus written off are all the same.
- The ageing report has each claim with something outstanding, by its due day and then its id. A claim
  is overdue from the day after it's due. `on` only sets the day to count to, and hides nothing.
- A line's verdict is the first that applies of `not_eligible`, `no_tier` and `lost_to`. If it earns
  under several agreements that exclude this one, `lost_to` names the one that comes first.
- A credit's line is negative when the supplier takes money back. Neither an agreement's lines nor
  those that name one claim can add up to less than zero.
- The unpaid report leaves out settled agreements, and doesn't set one's overpayment against
  another's debt. A supplier's `written_off` there does include its settled agreements. The tiers report
  leaves out agreements that have ended.
- A `next` from the list of suppliers also serves as any report's `after`.
- Roles aren't ranks, and an account's role never changes. An admin manages accounts, and like
  every other role can read a supplier's records, but can't change them or see the reports.
- Limits: 1 MiB for a request and 5,000 lines for a document. An invoice's line is under a trillion,
  and a supplier's invoices, or an agreement's credits, add up to under ten trillion. A supplier has
  up to 200 agreements, each with up to 20 tiers and 500 codes in a list.
- Agreements that have ended count toward the 200, since a late return must still reach them.
- A claim, a statement or a page of a report has a minute, so a report on very large suppliers needs
  a smaller `limit`. Each copy of the server works on eight statements, lists of lines or reports at
  once, and on four claims. Any more wait, and get 503 if their turn doesn't come.
- A write waits up to 30 seconds for its turn in the server, and may then wait for its supplier's lock.
  An invoice, a return or a credit has 30 seconds in all. A claim, an agreement or a write-off has a
  minute from when its turn comes. Either gets 503 when its time is up.
