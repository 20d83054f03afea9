# Reviews

## 2027-01-08, of b7c1d1d
**No bug found.** All of this was tried on two copies of the built server, sharing a database:
- 400 random histories against a separate model, with exclusions, both bases, corrected terms, returns,
  chosen agreements, named and negative credits, and write-offs. Every figure compared agreed to the cent.
- Misspelled, repeated and null fields, extreme amounts, dates and ids, and 20,000 codes with stacked accents.
- Strangers and each role on a sample of routes, and ids that belong to another supplier.
- Requests repeated with one `Idempotency-Key`, also eight at once, and reading an invoice as it's deleted.
- Killing the server during a claim. Nothing was saved, and the retry claimed once.
- 5,000-line documents, 30,000 invoices on one supplier, and a million lines under 200 agreements.

### Gaps for the owner to decide
README.md or NOTES.md names each of these, at least in part, so none is counted as a bug.

1. **A long claim holds up clerks who are working on other suppliers.** One supplier had a million lines
   and 200 year-long agreements, each naming 500 of 30,000 products. Its claim took 10 seconds alone,
   and 20 to 25 while twelve clerks entered other suppliers' invoices. Six of their 25,379 requests
   waited about 15 seconds or more, and two of those got 503 and saved nothing. README.md says only that
   a claim holds a core.
2. **A supplier within the limits can be too large to claim on.** With 500,000 lines, no two alike, and
   200 agreements with long lists, a claim got 500 after 33 seconds, even for one chosen agreement.
   Its statement got 504, and so did `/reports/unpaid?limit=1` at that supplier. So a smaller `limit`
   doesn't help, and there's no `next` with which to reach the suppliers after it.
3. **A write-off can end up on the wrong debt.** At a flat 2%, claim 200.00 for Q1 and write it all off.
   Buy 10,000 in Q2, claim 200.00, return all of it, and prepare Q3. The negative claim cancels Q1's, so
   nothing is written off, and Q2's 200.00 is outstanding, for goods that all went back.
4. **`give_back_needed` looks at an agreement's total, and not at its lines.**
   - It can let a moved line through. A is a flat 2%, and B, which excludes it, is 5% on pumps once they
     reach 15,000. Buy 10,000 of pumps in Q1, and claim A's 200.00. Buy 5,000 of pumps and 10,000 of
     valves in Q2, and prepare B alone. It claims 750.00, which covers the first pumps too. The totals are
     right, since A has earned 200.00 on the valves, but no claim tells the supplier of the swap.
   - It can refuse when no line has moved. If A earns only on valves and B only on pumps, and one excludes
     the other, returning 1.00 of claimed valves stops B being claimed alone. That's the open question in
     NOTES.md.
5. **We can go on chasing money that we no longer earn.** Claim 400.00 under one agreement, return half
   of the goods, and prepare the next quarter for another. The first still has 400.00 outstanding, until
   it's next chosen. Only its `unclaimed`, of -200.00, shows that the claim is too high.
6. **Some duplicates get in.** `INV-7` was accepted again with a hyphen bullet (U+2043), and again in
   full-width letters. At 6,000 each, they earned 360.00 under a 2% deal whose threshold of 10,000 we
   hadn't reached. A number that's just a blank Braille cell (U+2800) is accepted too. And one return's
   number can be entered against two invoices, which takes it off twice.
7. **A priority can cost the whole rebate.** README.md's example does earn 0.00 in place of 2,000.00,
   with no warning.
