# Earned Volume Rebates

A buying office's HTTP service, written in Stet, on Postgres 14 or later. Buyers enter suppliers'
rebate agreements, and clerks enter invoices, returns and credits. It decides which lines count
toward a tier and which earn, prepares quarterly claims, matches credits against them, and shows
managers what's unpaid, how late it is, and how far each next tier is. Managers can write off what
won't be paid. NOTES.md has the rules that SPEC.md left open.

## Running it
Build it with `stet build`. Then, with an empty database's URL in `DATABASE_URL`:

```sh
export ADMIN_TOKEN=$(openssl rand -hex 16)
tmp/main &
```

It makes its own tables, and listens on 127.0.0.1:8080 unless you set `HOST` or `PORT`. Several
copies can share a database. Once it's up:

```sh
call() { curl -s "127.0.0.1:8080$2" -H "Authorization: Bearer $1" ${3:+--json "$3"}; echo; }
hire() {
  id=$(call $ADMIN_TOKEN /accounts "{\"name\": \"$1\", \"role\": \"$2\"}" | tr -dc 0-9)
  call $ADMIN_TOKEN /accounts/$id/token '{}' | cut -d'"' -f4
}
buyer=$(hire Bea buyer) clerk=$(hire Cal clerk) manager=$(hire Meg manager)

call $buyer /suppliers '{"code": "acme", "name": "Acme Pumps"}'
call $buyer /suppliers/1/agreements '{
  "name": "2026 volume", "starts_on": "2026-01-01", "ends_on": "2026-12-31", "basis": "everything",
  "tiers": [{"threshold": 10000, "percent": 2}, {"threshold": 50000, "percent": 3}],
  "counts": {}, "earns": {"except": {"categories": ["freight"]}}}'
call $clerk /suppliers/1/invoices '{"number": "A-1", "date": "2026-02-10", "lines": [
  {"sku": "P-100", "category": "pumps", "amount": 9800},
  {"sku": "SHIP", "category": "freight", "amount": 400}]}'
call $buyer /suppliers/1/claims '{"quarter": "2026-Q1"}'   # claims 196.00
call $clerk /suppliers/1/credits '{"number": "C-1", "date": "2026-04-20",
  "lines": [{"agreement_id": 1, "claim_id": 1, "amount": 150}]}'
call $manager /reports/unpaid                              # 46.00 is unpaid
call $manager /reports/ageing                              # and isn't due for 30 days
call $manager /suppliers/1/write-offs '{"claim_id": 1, "amount": 46, "reason": "Paid short"}'

call $clerk /suppliers/1/invoices/1/returns '{"number": "R-1", "date": "2026-05-02",
  "lines": [{"line": 1, "amount": 500}]}'
call $buyer /suppliers/1/claims '{"quarter": "2026-Q2"}'   # the tier is lost: -196.00
call $manager /suppliers/1/agreements/1/statement          # 150.00 is overpaid, and 300.00 is needed
```

## Routes
Anyone with a token may read what's under `/suppliers`. `…` stands for `/suppliers/:supplier`.

| Records | Read | Write | Who writes |
|-|-|-|-|
| Accounts | `GET /accounts` (admin) | `POST /accounts`, `POST` or `DELETE /accounts/:id/token` | admin |
| Suppliers | `GET /suppliers` | `POST /suppliers` | buyer |
| Agreements | `GET …/agreements`, `…/agreements/:id` | `POST …/agreements`, `PUT` or `DELETE …/agreements/:id` | buyer |
| Invoices | `GET …/invoices?number=`, `…/invoices/:id` | `POST …/invoices`, `DELETE …/invoices/:id` | clerk |
| Returns | `GET …/invoices/:id/returns`, `…/returns/:id` | `POST …/invoices/:id/returns`, `DELETE …/returns/:id` | clerk |
| Credits | `GET …/credits`, `…/credits/:id` | `POST …/credits`, `DELETE …/credits/:id` | clerk |
| Claims | `GET …/claims?quarter=` | `POST …/claims` | buyer |
| Write-offs | `GET …/write-offs`, `…/write-offs/:id` | `POST …/write-offs`, `DELETE …/write-offs/:id` | manager |

- `GET …/agreements/:id/statement` has the tier, and what's earned, claimed, credited and written off.
  Each claim has its `due_on`, and how much is `withdrawn`, `credited`, `written_off` and `outstanding`.
- `GET …/agreements/:id/lines?through=` says whether each line `counts`, and gives its `verdict`:
  `earns`, `not_eligible`, `no_tier` or `{"lost_to": id}`. `through` leaves out later purchases.
- `GET /reports/unpaid`, `/reports/ageing` and `/reports/tiers` are for managers, and go supplier by
  supplier. In the first, a supplier's `written_off` includes its settled agreements, which aren't listed.
- `GET /reports/ageing?on=` lists each supplier's outstanding `claims` with their `days_overdue`, counted
  to `on` or else today. It splits their sum into `not_due`, `days_1_30`, `days_31_60`, `days_61_90`
  and `over_90`.
- `GET /healthz` says whether the server is up.

Filters are optional. A list has `items`, up to `?limit=`, and if there are more, a `next` to send back
as `?after=`. A write that's sent again within a day with the same `Idempotency-Key` header gets its
first reply, except that a token is always new. A refusal is `{"error": …}`, with a `code` or a `field`
where that helps.

**If one supplier is too large for a page of a report,** a manager can get past it. Read `GET /suppliers`
with a `limit` that ends a page at that supplier, and send that page's `next` as the report's `after`. The
report then starts at the supplier after it.

Account 1 signs in with `ADMIN_TOKEN` alone. To replace that, change the setting and restart.

### Claiming for some agreements
`POST …/claims` claims for all of a supplier's agreements, unless it has a list of them, as in
`{"quarter": "2026-Q1", "agreement_ids": [1]}`. Each chosen one gets the claim that it would without the
list, and what the others have earned waits until they're next prepared. A list that's empty or null,
repeats an id, or has one that isn't this supplier's gets 400. Quarters are still the supplier's, so once
one is prepared for any agreement, no earlier one can be prepared for any.

**An agreement that has money to give back can't be passed over while one that it excludes claims more,**
since the same lines might then be claimed under both. It's enough for either to name the other. The reply
is 409, with the code `give_back_needed`, and names the agreement to add to the list. That's so even if
only a return caused what's to be given back.

**After a return, a claim stays as outstanding as it was,** in the ageing report too, until its agreement
is next prepared. A negative `unclaimed` on the statement is the warning.

### Credits and write-offs
A credit's line that has a `claim_id` pays that claim first. The other lines pay the oldest claims, and
NOTES.md has the whole order. A write-off that's more than its claim has outstanding gets 409, with the
code `over_written_off`. Nothing about matching is stored, so a late payment or a negative claim can
lower a claim's `written_off`, while the write-off itself stays as it was entered.

**A write-off belongs to its claim, and doesn't follow money that's given back and earned again.** A
negative claim cancels the oldest claim even if it's written off, whichever purchases caused it. If that
rebate is then earned again, its new claim is outstanding until a manager writes it off too.

### Codes and document numbers
A new supplier's code, document number, product or category gets 400 if, once its ends are trimmed,
it has an invisible character, any whitespace but single ordinary spaces, or any dash but the ordinary
hyphen. The refusal names the field, and the character by its U+ number.

What was saved with such characters before still opens, is found and earns as it did. To replace an
agreement's terms, though, you have to take them out.

**Old spellings and look-alike letters aren't caught as duplicates.** So `INV-7` can be entered beside
an older one that has a non-breaking hyphen, and a Cyrillic `А` isn't a Latin `A`. Nor do they match
in an agreement's lists.

### An agreement's terms
- `basis` is `everything`, for the highest tier's rate on all that earns, or `excess`, for each
  tier's rate on the part between its threshold and the next.
- `counts` and `earns` each pick out lines. `{}` is all of them, `only` narrows that, and `except`
  takes some away. Each of those two has `categories`, `skus` or both, and a line need only match one.
- `excludes` lists the ids of agreements that a line can't also earn under. The higher `priority`
  (0 unless it's given) comes first, then the higher rate, and then the one that was entered first.
- `payment_days` is how long the supplier has to pay each claim that's prepared from then on. It's 0
  to 365, and 30 unless it's given.

The rate for `everything` is that of the tier reached. For `excess`, it's each band's amount times its
percent, added up and divided by what counts, or zero if nothing does. Rates are compared without
rounding, on the same purchases as the rest of the answer, so a claim ignores later ones. Lines can
therefore move between agreements during a year, and the next claim makes up the difference.

- **A priority can lower the total,** since it comes first whatever it pays. Put 5% on the excess over
  100,000 ahead of a flat 2%, and purchases of just 100,000 earn nothing.
- **Agreements are compared singly,** and never in combinations. A 5% deal takes a line from two 3%
  deals that it excludes, though together they'd pay 6%.

## What's proved, checked and tested
**Proved, for every input.** A proof can't see what a SQL statement does. So each starts from the rows
that were read, and stops at the figures that are handed on to be saved or shown. None says that a
request succeeds: the proofs about claims would still hold if every quarter were refused.

What's earned:
- A line counts toward a threshold just when it's in the agreement's period and `counts` picks it out.
  It's eligible just when it's in the period and `earns` does. An agreement's totals are the sums of the
  lines that count and that earn, each less what was returned of it.
- A return comes off what counts, in full, under just the agreements that count its purchase. The
  calculation never reads a return's own date.
- The tier reached and the distance to the next are right. A rebate is the exact amount rounded to
  the nearest cent, is nothing below the first threshold, and is never more than the lines that earn.
- Agreements are ranked by priority, then by exact rate, and then by id. An agreement that takes a
  line from another has the higher priority, or else would pay at least as much on any amount.
- A line never earns under two agreements that exclude each other. Once an agreement has reached a tier,
  each eligible line earns under it, unless the line earns under a higher-ranked one and the two exclude
  each other. A line's verdict has the right reason, and `lost_to` names the first agreement that took it.
- For speed, lines that no agreement can tell apart are added up first. The rule for that, in
  src/groups.stet, changes neither what counts nor what earns, and never mixes lines from both sides of
  the end of the quarter that's being claimed.

Claims:
- Each claim is what its agreement earned on the purchases up to the quarter's last day, less the claims
  from earlier requests, all read after the supplier was locked. Only preparing a quarter writes a claim.
- Every chosen agreement with something to claim or give back gets a claim, and no other does. With no
  list, all are chosen. That each gets only one isn't proved, but the database checks it.
- What's earned is worked out from all of the supplier's agreements, whichever are chosen. So an
  agreement's next claim is for all that it still lacks, however often it was passed over.
- An agreement gets no positive claim while one that it excludes is passed over with money to give back.
  That rule refuses no other choice. It goes by totals, so a line that has moved can still be behind an
  old claim under one agreement and a new claim under the other.

Credits, write-offs and reports. An agreement's pool is its credit that names no claim, or that's more
than the named claim needs.
- Each positive claim is exactly its withdrawn, credited, written-off and outstanding parts, and none
  is negative. Matching loses no credit and uses none twice. An agreement's outstanding and written-off
  amounts add up to what was claimed less what was credited, or else zero.
- Negative claims cancel the oldest claims first. The pool pays no claim while another lacks what was
  sent for it by name. It pays what's outstanding and then what's written off, each oldest first. A
  negative pool takes payments back from the newest claim first.
- No more of a claim is written off than managers entered, and while any of it is outstanding, all that
  they entered counts. Nothing is written off while the agreement has unmatched credit. Write-offs play
  no part in an agreement's earned, claimed, credited or overpaid figures.
- For each supplier, the unpaid report lists just the agreements that aren't settled, and adds up
  what's unpaid, overpaid and written off separately.
- Of the claims that the ageing report is given, each outstanding cent is in exactly one column, which
  is the right one for its days overdue. The claims that it lists add up to the same total.

Who may write. These take src/access.stet as it is. Only that file can reach a table, and a function
that's added there isn't covered.
- A route for buyers, clerks or managers lets in just the callers who signed in with that role. Code
  can't write agreements or claims without a buyer, invoices, returns or credits without a clerk, or
  write-offs without a manager.
- Each route that writes a supplier's records asks for the supplier's lock before it reads any of them.
  A new route is only covered once it's listed in src/main.stet.

**Checked by the database on every write:**
- An agreement's claims add up to what the newest says was earned, so the same money can't be claimed
  twice. The database doesn't work that figure out again from the lines. No claim is changed or deleted.
- A line's `returned` is the sum of its returns, and is no more than the line. A return's lines are
  all on the invoice that it was entered against.
- An invoice's total is the sum of its lines. What a supplier has invoiced equals a tally of its
  invoices that a trigger keeps.
- A supplier's invoice numbers don't repeat, and nor do its credit numbers. A return's number doesn't
  repeat on one invoice, but can on another.
- A credit's line only names a claim of its own agreement. Neither an agreement's credits nor the lines
  that name one claim add up to less than zero. A claim's write-offs never add up to more than the claim.
- Account 1 has no stored token.

**Only tested:**
- The SQL. That includes that it reads all of a supplier's agreements, lines, claims, credits and
  write-offs, gives a line its invoice's date and a claim its due date, groups the lines as
  src/groups.stet says, and saves each figure in the right column. It also includes that the lock makes
  writes take turns.
- Which quarters may be prepared, and the other refusals and limits, such as those of a bad
  `agreement_ids`, a write-off of more than is outstanding, and a credit that names a negative claim.
  That a refusal saves nothing.
- That the reply to preparing a quarter lists the claims that were saved, in order, with their total.
- That a statement or a report gives each agreement its own credits and its own claims, oldest first,
  gives each claim its own named lines and write-offs, and shows the proved figures.
- Which lines `…/lines` lists, and that it shows their verdicts for the agreement and day asked for.
- Which agreements the tiers report lists. That the ageing report is given the same claims as the
  statements, and lists each under its own ids and in order.
- That a new supplier is about as quick as an old one, and that a claim doesn't hold up requests about
  other suppliers.
- Signing in, and that the reports are routes for managers and the accounts for admins.
- That a code is spelled the same when it's read back.
- That no new code has an odd character, which is tried on all of Unicode and in every field, and that
  old ones that do can still be read.

The tests compare the whole server with a plain model, over random years in which two suppliers'
records are entered, corrected and deleted. They also send requests at the same time, inject faults,
and send the largest documents through two copies of the built program. One script needs `psql`.

The scripts in slow/ try long reads and claims with clerks beside them, and a new supplier in a large
office. Some take several minutes. After `stet build`, run each as

```sh
DATA=$(mktemp -d) PROGRAM=tmp/main PORT=8090 kit/bin/with-database slow/long_reads.py
```

## Speed
Nothing is cached, so a claim, a statement or a page of lines reads all of its supplier's lines. The
time depends on how many of them its agreements can tell apart. These were measured on four cores.

| Request | Lines | Agreements | Seconds |
|-|-|-|-|
| A claim or a statement | A million | Few lines can be told apart | 1 |
| The same | A million | 192, each naming 500 of 30,000 products | 5 |
| The same | 250,000, no two alike | 200 of the largest | 27 |
| A report on 100 suppliers | Two million | Few lines can be told apart | 4 |

A write-off and the ageing report read no purchases, but do read all of a supplier's claims. With
100,000 of those, each takes under a second.

A supplier that has just been entered needs no `analyze`. Until Postgres gets to that by itself, it reads
the supplier's lines on one core, so a claim on 120,000 takes 0.06 seconds where it later takes 0.04.

### While a claim is worked out
It keeps its supplier's lock, but shares its core. On the largest suppliers that were tried, a clerk on
the same core waited less than a second. These limits remain:
- **A claim has a minute,** and then gets 503 and saves nothing. A supplier within the other limits can
  be too large for that.
- **Writes for its own supplier wait.** An invoice, a return or a credit gets 503 after 30 seconds. A
  claim, an agreement or a write-off waits up to 30 seconds for its turn in the server, and then has a
  minute, which includes waiting for the lock. Reads don't wait.
- **Each copy of the server works on four claims at once.** Another waits up to 30 seconds, and then gets 503.
- **Connections are shared.** The writes for one supplier take at most two of a copy's 14 for transactions,
  and a statement or a report takes one. So four long claims that each have a write waiting, beside six
  long reads, do hold up everyone. `SQL_POOL=20` leaves two to spare, and claims in other copies need more.
- **A copy takes about 500 requests at once,** including writes that are waiting. Any more wait too,
  whichever supplier they're for.

If a claim loses its connection, the lock lasts three more seconds, or a minute if the supplier has over
5 agreements or 50,000 lines.
