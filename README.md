# Earned Volume Rebates

Suppliers often promise money back once a year's purchases pass a threshold. This service lets a buying
office claim that money, and see whether it has been paid. Buyers enter the agreements, and clerks enter
invoices, returns and suppliers' credits. The service works out what each agreement has earned, prepares
a claim each quarter, and matches credits against the claims. Managers see what's unpaid, how late it is
and how far each next tier is, and can write off what won't be paid.

It's an HTTP service, written in Stet, that keeps its data in Postgres 14 or later. SPEC.md is the
owner's brief, NOTES.md has the finer rules, and AGENTS.md is for whoever changes the code.

## From an agreement to what's unpaid
Run this in the project's folder. It starts the service on a throwaway database, and gets a token for a
buyer, a clerk and a manager. The server's log goes to tmp/log.

```sh
stet build
export ADMIN_TOKEN=$(openssl rand -hex 16)
DATA=$(mktemp -d) kit/bin/with-database tmp/main > tmp/log 2>&1 & server=$!
until curl -sf -o /dev/null 127.0.0.1:8080/healthz; do sleep 1; done

call() { curl -s "127.0.0.1:8080$2" -H "Authorization: Bearer $1" ${3:+--json "$3"}; echo; }
hire() {
  id=$(call $ADMIN_TOKEN /accounts "{\"name\": \"$1\", \"role\": \"$2\"}" | tr -dc 0-9)
  call $ADMIN_TOKEN /accounts/$id/token '{}' | cut -d'"' -f4
}
buyer=$(hire Bea buyer) clerk=$(hire Cal clerk) manager=$(hire Meg manager)
```

Then, in the same shell, take one rebate from start to finish.

```sh
# Agree on 2% once 10,000 is reached. Freight counts toward that, but earns nothing.
call $buyer /suppliers '{"code": "acme", "name": "Acme Pumps"}'
call $buyer /suppliers/1/agreements '{
  "name": "2026 volume", "starts_on": "2026-01-01", "ends_on": "2026-12-31", "basis": "everything",
  "tiers": [{"threshold": 10000, "percent": 2}, {"threshold": 50000, "percent": 3}],
  "counts": {}, "earns": {"except": {"categories": ["freight"]}}}'

# Buy 10,200 of pumps and freight.
call $clerk /suppliers/1/invoices '{"number": "A-1", "date": "2026-02-10", "lines": [
  {"sku": "P-100", "category": "pumps", "amount": 9800},
  {"sku": "SHIP", "category": "freight", "amount": 400}]}'

# Claim for the first quarter. The total is 196.00.
call $buyer /suppliers/1/claims '{"quarter": "2026-Q1"}'

# Enter the supplier's credit, which is for only 150.00.
call $clerk /suppliers/1/credits '{"number": "C-1", "date": "2026-04-20",
  "lines": [{"agreement_id": 1, "claim_id": 1, "amount": 150}]}'

# See what's unpaid, which is 46.00.
call $manager /reports/unpaid

kill $server
```

For real use, run `tmp/main` with your database's URL in `DATABASE_URL`. It makes its own tables, and
listens on 127.0.0.1:8080 unless you set `HOST` or `PORT`. Several copies can share a database. The first
admin signs in with `ADMIN_TOKEN` alone, so to replace that token, change the setting and restart.

## What's proved, and what's only tested
### Proved for every input
A proof can't see what a SQL statement does. So each starts from the rows that were read, and stops at
the figures that are handed on to be saved or shown. None says that a request succeeds, so the proofs
about claims would still hold if every quarter were refused.

- A line counts toward a threshold, or is eligible to earn, just when it's in the agreement's period and
  the terms pick it out. An agreement's totals are the sums of those lines that count and that earn.
- A return comes off its original purchase in full. The calculation never reads a return's own date.
- The tier reached and the distance to the next are right. A rebate is the exact amount to the nearest
  cent, is nothing below the first threshold, and is never more than the lines that earn it.
- A line never earns under two agreements that exclude each other. It's only lost to one that has a
  higher priority or would pay at least as much, and its verdict gives the right reason.
- Adding up the lines that no agreement can tell apart, which is done for speed, changes nothing that
  counts or earns.
- Each claim is what its agreement earned up to the quarter's last day, less the claims from earlier
  requests, all read after the supplier was locked. Only preparing a quarter writes a claim.
- Every chosen agreement with something to claim or give back gets a claim, and no other does. The choice
  doesn't change what's earned, so one that's passed over loses nothing.
- An agreement gets no positive claim while one that it excludes is passed over with money to give back,
  and that rule refuses no other choice.
- Matching loses no credit, uses none twice, and goes in the order that NOTES.md gives. Each positive
  claim is exactly its withdrawn, credited, written-off and outstanding parts, and none is negative.
- No more of a claim is written off than managers entered, and while any of it is outstanding, all that
  they entered counts. Nothing is written off while the agreement has unmatched credit, and write-offs
  play no part in what's earned, claimed, credited or overpaid.
- The unpaid report lists just the agreements that aren't settled, and adds up what's unpaid, overpaid
  and written off separately. The ageing report puts each outstanding cent that it's given in the one
  right column, and the claims that it lists add up to the same total.
- Agreements and claims can't be written without a buyer, invoices, returns and credits without a clerk,
  or write-offs without a manager. Each write that src/main.stet lists asks for its supplier's lock before
  it reads that supplier's records. Both of these take the functions in src/access.stet as they are.

### Checked by the database on every write
- An agreement's claims add up to what the newest says was earned, so no money is claimed twice. The
  database doesn't work that figure out again from the lines. No claim is changed or deleted.
- An invoice's total is the sum of its lines, and a supplier's is the sum of its invoices. What's returned
  of a line is the sum of its returns, and no more than the line. A return stays on one invoice.
- A supplier's invoice numbers don't repeat, and nor do its credit numbers. A return's number doesn't
  repeat on one invoice, but can on another.
- A credit's line only names a claim of its own agreement. Neither an agreement's credits nor the lines
  that name one claim add up to less than zero. A claim's write-offs never add up to more than the claim.
- The first admin has no stored token.

### Only tested
- The SQL is only tested. That includes that it reads all of a supplier's records, groups the lines as
  the proof assumes, gives lines and claims their dates, and saves each figure in the right column.
- So is what the replies show. That includes that each agreement is given its own claims and credits,
  that the ageing report is given the same claims as the statements, and which lines and tiers are listed.
- So are the other refusals and limits, such as which quarters may be prepared and which codes are
  allowed, and that a refusal saves nothing.
- So are signing in, and that the reports are for managers and the accounts for admins.
- So is all that's about speed and waiting, and that the lock makes writes take turns.

The tests compare the whole server with a plain model, over random years of records. They also send
requests at the same time, inject faults, and send the largest documents through two copies of the built
program. To run the proofs and the tests, use `stet prove` and `stet test --scripts`. The scripts need
Python and `psql`, and AGENTS.md lists the slower ones.

## Routes
Anyone with a token may read what's under `/suppliers`. Here, `…` stands for `/suppliers/:supplier`.

| Records | Read | Write | Who writes |
|-|-|-|-|
| Accounts | `GET /accounts` (admin) | `POST /accounts`, `POST` or `DELETE /accounts/:id/token` | admin |
| Suppliers | `GET /suppliers` | `POST /suppliers` | buyer |
| Agreements | `GET …/agreements`, `…/agreements/:id` | `POST …/agreements`, `PUT` or `DELETE …/agreements/:id` | buyer |
| Invoices | `GET …/invoices?number=`, `…/invoices/:id` | `POST …/invoices`, `DELETE …/invoices/:id` | clerk |
| Returns | `GET …/invoices/:id/returns`, `…/returns/:id` | `POST …/invoices/:id/returns`, `DELETE …/returns/:id` | clerk |
| Credits | `GET …/credits`, `…/credits/:id` | `POST …/credits`, `DELETE …/credits/:id` | clerk |
| Claims | `GET …/claims?quarter=` | `POST …/claims` | buyer |
| Write-offs | `GET …/write-offs`, `…/write-offs/:id` | `POST …/write-offs`, `DELETE …/write-offs/:id` | manager |

- `GET …/agreements/:id/statement` shows the tier, and what's earned, claimed, credited and written off.
  Each claim has its `due_on`, and how much is `withdrawn`, `credited`, `written_off` and `outstanding`.
- `GET …/agreements/:id/lines?through=` says whether each line `counts`, and gives its `verdict`, which is
  `earns`, `not_eligible`, `no_tier` or `{"lost_to": id}`. `through` leaves out later purchases.
- `GET /reports/unpaid`, `/reports/tiers` and `/reports/ageing?on=` are for managers, and go supplier by
  supplier. The last lists outstanding claims with their `days_overdue`, counted to `on` or else today,
  and splits their sum into `not_due`, `days_1_30`, `days_31_60`, `days_61_90` and `over_90`.
- `GET /healthz` says whether the server is up.

Filters are optional. A list has `items`, up to `?limit=`, and if there are more, a `next` to send back
as `?after=`. A write that's sent again within a day with the same `Idempotency-Key` header gets its
first reply, except that a token is always new. A refusal is `{"error": …}`, with a `code` or a `field`
where that helps.

The example shows most of what's sent. Here is the rest.
- An agreement's `basis` is `everything`, for the highest tier's rate on all that earns, or `excess`, for
  each tier's rate on the part between its threshold and the next.
- Its `counts` and `earns` each pick out lines. `{}` is all of them, `only` narrows that, and `except`
  takes some away. Each of those two has `categories`, `skus` or both, and a line need only match one.
- Its `excludes` lists the ids of agreements that a line can't also earn under, and it's enough for either
  to name the other. The higher `priority` (0 unless it's given) comes first, then the higher rate, and
  then the one that was entered first.
- Its `payment_days` is how long the supplier has to pay a claim. It's 0 to 365, and 30 if it's left out.
- A claim is for all of a supplier's agreements, unless it lists some, as in `"agreement_ids": [1]`.
- A return is like `{"number": "R-1", "date": "2026-05-02", "lines": [{"line": 1, "amount": 500}]}`.
- A credit's line pays the claim in its `claim_id` first. If it has none, it pays the oldest claims.
- A write-off is like `{"claim_id": 1, "amount": 46, "reason": "Paid short"}`.

## Warnings
- A priority can lower the total, since it comes first whatever it pays. If 5% on the excess over 100,000
  is put ahead of a flat 2%, then purchases of just 100,000 earn nothing.
- Agreements are compared singly. A 5% deal takes a line from two 3% deals that it excludes, though
  together they'd pay 6%.
- Once a quarter is prepared for any of a supplier's agreements, no earlier one can be prepared for any.
- An agreement with money to give back can't be passed over while one that it excludes claims more, even
  if only a return caused that. The reply is 409 with `give_back_needed`, and names the agreement to add.
  This goes by totals, so a line that has moved can still be behind claims under both.
- After a return, a claim stays as outstanding as it was, in the ageing report too, until its agreement
  is next prepared. A negative `unclaimed` on the statement is the sign of that.
- A write-off belongs to its claim. A negative claim cancels the oldest claim even if that's written off,
  and if the money is then earned again, its new claim is outstanding until a manager writes it off too.
- Look-alike characters and old spellings aren't caught as duplicates, and don't match in an agreement's
  lists. A Cyrillic `А` isn't a Latin `A`, and `INV-7` can be entered beside an older one that has a
  non-breaking hyphen.

## Limits
A request can have 1 MiB, and a document 5,000 lines. An invoice's line is under a trillion, and a
supplier's invoices, or an agreement's credits, add up to under ten trillion. A supplier can have 200
agreements, each with up to 20 tiers and 500 codes in a list. A page has up to 100 items, or 5,000 of an
agreement's lines.

### A large supplier
Nothing is cached, so a claim, a statement or a page of lines reads all of its supplier's lines. The
time depends on how many of them its agreements can tell apart. These were measured on four cores.

| Request | Lines | Agreements | Seconds |
|-|-|-|-|
| A claim or a statement | A million | Few lines can be told apart | 1 |
| The same | A million | 192, each naming 500 of 30,000 products | 5 |
| The same | 250,000, no two alike | 200 of the largest | 27 |
| A report on 100 suppliers | Two million | Few lines can be told apart | 4 |

A write-off and the ageing report read no purchases, and take under a second with 100,000 claims. A
supplier that has just been entered needs no `analyze`. Until Postgres gets to that by itself, a claim on
120,000 lines takes 0.06 seconds where it later takes 0.04.

A supplier within the limits above can still be too large for the minute that's allowed below. If a report
runs out of time, ask for a smaller `limit`. To get past one supplier, read `GET /suppliers` with a `limit`
that ends a page at that supplier, and send that page's `next` as the report's `after`.

### A busy server
A claim keeps its supplier's lock while it's worked out, so that supplier's other writes wait. Reads don't
wait for the lock. The claim shares its core, and on the largest suppliers that were tried, a clerk on the
same core waited less than a second.

Each copy of the server works on two writes for each supplier at once, and on four claims in all. It also
works on eight statements, lists of lines or reports. Any more wait their turn, and get 503 if it doesn't
come. A request that runs out of time after that gets 503 if it's a write, and 504 if it's a read.

| Request | Longest wait for its turn | Time to finish, including any wait for the lock |
|-|-|-|
| Writing an invoice, a return or a credit | 30 seconds | 30 seconds from when it arrived |
| Writing a claim, an agreement or a write-off | 30 seconds | A minute from when its turn came |
| A statement, a list of lines or a report | 50 seconds | A minute from when it arrived |

Those requests share a copy's 14 connections for transactions. So four long claims that each have a write
waiting, beside six long reads, do hold up everyone. `SQL_POOL=20` leaves two to spare, and claims in other
copies need more. A copy also takes only about 500 requests at once, including writes that are waiting.
Any more wait too, whichever supplier they're for.

If a claim loses its connection, the lock lasts three more seconds, or a minute if the supplier has over
5 agreements or 50,000 lines.
