# Earned Volume Rebates

A buying office's HTTP service, written in Stet, on Postgres 14 or later. Buyers enter suppliers'
rebate agreements, and clerks enter invoices, returns and credits. It decides which lines count
toward a tier and which earn, prepares quarterly claims, matches credits against them, and shows
managers what's unpaid and how far each next tier is. NOTES.md has the rules that SPEC.md left open.

## Running it
Build it with `stet build`. Then, with an empty database's URL in `DATABASE_URL`:

```sh
export ADMIN_TOKEN=$(openssl rand -hex 16)
tmp/main &
```

It makes its own tables, and listens on 127.0.0.1:8080 unless you set `HOST` or `PORT`. Several
copies can share a database. Once it's up:

```sh
call() { curl -s "127.0.0.1:8080$2" -H "Authorization: Bearer $1" ${3:+--json "$3"}; echo; }
hire() {
  id=$(call $ADMIN_TOKEN /accounts "{\"name\": \"$1\", \"role\": \"$2\"}" | tr -dc 0-9)
  call $ADMIN_TOKEN /accounts/$id/token '{}' | cut -d'"' -f4
}
buyer=$(hire Bea buyer) clerk=$(hire Cal clerk) manager=$(hire Meg manager)

call $buyer /suppliers '{"code": "acme", "name": "Acme Pumps"}'
call $buyer /suppliers/1/agreements '{
  "name": "2026 volume", "starts_on": "2026-01-01", "ends_on": "2026-12-31", "basis": "everything",
  "tiers": [{"threshold": 10000, "percent": 2}, {"threshold": 50000, "percent": 3}],
  "counts": {}, "earns": {"except": {"categories": ["freight"]}}}'
call $clerk /suppliers/1/invoices '{"number": "A-1", "date": "2026-02-10", "lines": [
  {"sku": "P-100", "category": "pumps", "amount": 9800},
  {"sku": "SHIP", "category": "freight", "amount": 400}]}'
call $buyer /suppliers/1/claims '{"quarter": "2026-Q1"}'   # claims 196.00
call $clerk /suppliers/1/credits '{"number": "C-1", "date": "2026-04-20",
  "lines": [{"agreement_id": 1, "amount": 150}]}'
call $manager /reports/unpaid                              # 46.00 is unpaid

call $clerk /suppliers/1/invoices/1/returns '{"number": "R-1", "date": "2026-05-02",
  "lines": [{"line": 1, "amount": 500}]}'
call $buyer /suppliers/1/claims '{"quarter": "2026-Q2"}'   # the tier is lost: -196.00
call $manager /suppliers/1/agreements/1/statement          # 150.00 is overpaid, and 300.00 is needed
```

## Routes
Anyone with a token may read what's under `/suppliers`. `…` stands for `/suppliers/:supplier`.

| Records | Read | Write | Who writes |
|-|-|-|-|
| Accounts | `GET /accounts` (admin) | `POST /accounts`, `POST` or `DELETE /accounts/:id/token` | admin |
| Suppliers | `GET /suppliers` | `POST /suppliers` | buyer |
| Agreements | `GET …/agreements`, `…/agreements/:id` | `POST …/agreements`, `PUT` or `DELETE …/agreements/:id` | buyer |
| Invoices | `GET …/invoices?number=`, `…/invoices/:id` | `POST …/invoices`, `DELETE …/invoices/:id` | clerk |
| Returns | `GET …/invoices/:id/returns`, `…/returns/:id` | `POST …/invoices/:id/returns`, `DELETE …/returns/:id` | clerk |
| Credits | `GET …/credits`, `…/credits/:id` | `POST …/credits`, `DELETE …/credits/:id` | clerk |
| Claims | `GET …/claims?quarter=` | `POST …/claims` | buyer |

- `GET …/agreements/:id/statement` has the tier, what's earned, claimed and credited, and how much
  of each claim is outstanding.
- `GET …/agreements/:id/lines?through=` says whether each line `counts`, and gives its `verdict`:
  `earns`, `not_eligible`, `no_tier` or `{"lost_to": id}`. `through` leaves out later purchases.
- `GET /reports/unpaid` and `GET /reports/tiers` are for managers, and go supplier by supplier.
- `GET /healthz` says whether the server is up.

Filters are optional. A list has `items`, and if there are more, a `next` to send back as `?after=`.
A write that's sent again with the same `Idempotency-Key` header gets its first reply. A refusal is
`{"error": …}`, with a `code` or a `field` where that helps.

### An agreement's terms
- `basis` is `everything`, for the highest tier's rate on all that earns, or `excess`, for each
  tier's rate on the part between its threshold and the next.
- `counts` and `earns` each pick out lines. `{}` is all of them, `only` narrows that, and `except`
  takes some away. Each of those two has `categories`, `skus` or both, and a line need only match one.
- `excludes` lists the ids of agreements that a line can't also earn under, and `priority` (0 unless
  it's given) says which of them comes first.

## What's proved, checked and tested
**Proved, for every input,** of the calculations:
- The tier reached and the distance to the next are right. A rebate is the exact amount rounded to
  the nearest cent, is nothing below the first threshold, and is never more than the lines that earn.
- A line never earns under two agreements that exclude each other. An eligible line earns under an
  agreement that has reached a tier, unless it earns under one that's ranked ahead and clashes.
- An agreement's totals are the sums of the lines that count and that earn. Whether a line is in a
  period or a scope is only tested.
- The amount to claim is what's earned, less the earlier claims under that agreement.
- Matching loses no credit and uses none twice, and what's outstanding is what was claimed less
  what was credited, or else zero. That the oldest claims go first is only tested.

**Checked by the database on every write:** an agreement's claims add up to what the newest says was
earned, and no claim is changed or deleted. A line's returns add up to no more than the line. No
invoice, return or credit number is repeated.

**Only tested:** the SQL that feeds the calculations and saves their answers, including that a
return reduces its purchase's period and that a claim stops at its quarter's end; the reports; and
the roles. The tests compare the whole server with a plain model, send requests at the same time,
inject faults, and send the largest documents through two copies of the built program.

Nothing is cached. On four cores, a claim or a statement for a supplier with a million lines took
about a second, and a report on 100 suppliers with two million lines took four.
