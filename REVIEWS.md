# Reviews

## 2027-01-08, of b7c1d1d
**No bug found.** All of this was tried on two copies of the built server, sharing a database:
- 400 random histories against a separate model, with exclusions, both bases, corrected terms, returns,
  chosen agreements, named and negative credits, and write-offs. Every figure compared agreed to the cent.
- Misspelled, repeated and null fields, extreme amounts, dates and ids, and 20,000 codes with stacked accents.
- Strangers and each role on a sample of routes, and ids that belong to another supplier.
- Requests repeated with one `Idempotency-Key`, also eight at once, and reading an invoice as it's deleted.
- Killing the server during a claim. Nothing was saved, and the retry claimed once.
- 5,000-line documents, 30,000 invoices on one supplier, and a million lines under 200 agreements.

### Gaps for the owner to decide
README.md or NOTES.md names each of these, at least in part, so none is counted as a bug.

1. **A long claim holds up clerks who are working on other suppliers.** One supplier had a million lines
   and 200 year-long agreements, each naming 500 of 30,000 products. Its claim took 10 seconds alone,
   and 20 to 25 while twelve clerks entered other suppliers' invoices. Six of their 25,379 requests
   waited about 15 seconds or more, and two of those got 503 and saved nothing. README.md says only that
   a claim holds a core.
2. **A supplier within the limits can be too large to claim on.** With 500,000 lines, no two alike, and
   200 agreements with long lists, a claim got 500 after 33 seconds, even for one chosen agreement.
   Its statement got 504, and so did `/reports/unpaid?limit=1` at that supplier. So a smaller `limit`
   doesn't help, and there's no `next` with which to reach the suppliers after it.
3. **A write-off can end up on the wrong debt.** At a flat 2%, claim 200.00 for Q1 and write it all off.
   Buy 10,000 in Q2, claim 200.00, return all of it, and prepare Q3. The negative claim cancels Q1's, so
   nothing is written off, and Q2's 200.00 is outstanding, for goods that all went back.
4. **`give_back_needed` looks at an agreement's total, and not at its lines.**
   - It can let a moved line through. A is a flat 2%, and B, which excludes it, is 5% on pumps once they
     reach 15,000. Buy 10,000 of pumps in Q1, and claim A's 200.00. Buy 5,000 of pumps and 10,000 of
     valves in Q2, and prepare B alone. It claims 750.00, which covers the first pumps too. The totals are
     right, since A has earned 200.00 on the valves, but no claim tells the supplier of the swap.
   - It can refuse when no line has moved. If A earns only on valves and B only on pumps, and one excludes
     the other, returning 1.00 of claimed valves stops B being claimed alone. That's the open question in
     NOTES.md.
5. **We can go on chasing money that we no longer earn.** Claim 400.00 under one agreement, return half
   of the goods, and prepare the next quarter for another. The first still has 400.00 outstanding, until
   it's next chosen. Only its `unclaimed`, of -200.00, shows that the claim is too high.
6. **Some duplicates get in.** `INV-7` was accepted again with a hyphen bullet (U+2043), and again in
   full-width letters. At 6,000 each, they earned 360.00 under a 2% deal whose threshold of 10,000 we
   hadn't reached. A number that's just a blank Braille cell (U+2800) is accepted too. And one return's
   number can be entered against two invoices, which takes it off twice.
7. **A priority can cost the whole rebate.** README.md's example does earn 0.00 in place of 2,000.00,
   with no warning.

## 2027-01-08, second review, of b2f48fb
**One bug found.** The built server ran on Postgres 15, with its default planner and autovacuum settings.

### Bug: an ordinary supplier that's new to a large office can't be claimed on
**Input,** all through the API. Each supplier has one agreement, a flat 2% on everything for 2025 and 2026.
Each invoice has six lines of 100.00, and is dated on a random day of 2026.
1. Enter 13 suppliers, with about 20,000 invoices each (255,000 in all). Wait a minute or so, until
   `pg_stat_user_tables` shows that autovacuum has analyzed `invoice` and `invoice_line` since.
2. Add one more supplier, with its agreement and 20,000 invoices.
3. Send `POST /suppliers/14/claims` with `{"quarter": "2026-Q4"}`.

**The right answer** is a claim of 240,000.00, in about a second at most. That's only 120,000 lines, and
README.md gives one second for a million. An older supplier of just the same size took 0.1 seconds.

**The program** worked for 60 seconds and answered 503, and saved no claim. It did that again six minutes
later, after a restart, and again for another new supplier.
- A clerk's invoice for that supplier, sent during the claim, waited 30 seconds and got 503.
- After the restart, its statement, its `…/lines` and the whole office's `/reports/unpaid` each got 504 after
  60 seconds. Before the restart, the statement and the report were quick, so reads don't always show it.
- Smaller ones are slow too. Beside eight suppliers of 20,000 invoices, a new one's claim took 0.9 seconds
  with 2,000 invoices, 5 with 5,000, 21 with 10,000 and 43 with 15,000. At that size `/reports/tiers` took
  44 seconds as well.
- It lasted until Postgres next analyzed those tables, which by default waits for a tenth of their rows to
  change. After a manual `analyze`, the same claim took 0.1 seconds and was right. So don't run one between
  steps 2 and 3.

### Also tried, with nothing wrong
- Upgrading databases that the builds of 11d808c, 4663c3c and e4cbc08 had filled, the first two with codes
  that are now refused. Records, searches and figures were unchanged, and an old `Idempotency-Key` got its
  first reply. The old build went on working beside the new one.
- Small pages of invoices, lines and agreements, with tied dates and dates back to the year 1. Cursors that
  were garbled or from another list. Every page of each report, over 1,500 suppliers.
- Codes with quotes, backslashes, braces or `NULL`, in terms, lines and searches. NUL and half a surrogate
  pair in names. Terms of the wrong shape, or with escaped keys, as a way past the check on codes.
- One key used by two clerks, or on two suppliers. Replaced and revoked tokens, a second admin, and a new
  `ADMIN_TOKEN`.
- Cutting the database's connections while six callers entered invoices and claimed, retrying with keys.
  All 900 invoices were saved once, and the claims added up. Also 200 readers who hung up on a report.
- 225,000 of the largest credit lines under one agreement, 40 returns of 5,000 lines on one invoice, and
  5,000-line documents on a nearly empty database and for the new supplier above. Each took about a second
  or less.
- README.md's example session, which gives the figures in its comments.
