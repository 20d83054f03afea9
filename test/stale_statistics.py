#!/usr/bin/env python3
"""Every request about a supplier is as quick before Postgres has analyzed its rows as it is afterward.

Postgres plans by what it last counted, so this takes on a supplier in offices of several shapes.
"""
import time
from service import add, add_supplier, call, document, hire, pumps, sql, terms, two_servers

DOCUMENTS = 5000


def add_tiny_suppliers():
    sql("""
        insert into supplier (code, name, invoiced) select 'TINY' || n, 'Tiny', 1 from generate_series(1, 1500) n;
        insert into invoice (supplier_id, number, date, total) select id, '1', '2025-01-01', 1 from supplier where name = 'Tiny';
        insert into invoice_line select supplier_id, id, 1, 'P', 'PUMPS', 1 from invoice where total = 1;
        analyze""")


def add_busy_supplier():
    """Adds one with many records of every kind. It would take minutes through the API."""
    supplier = add_supplier(buyer)
    id = supplier.removeprefix("/suppliers/")
    agreements = [add(buyer, f"{supplier}/agreements", terms()) for _ in range(5)]
    mine = f"supplier_id = {id}"
    sql(f"""
        update supplier set invoiced = 600 * {DOCUMENTS} where id = {id};
        insert into invoice (supplier_id, number, date, total)
          select {id}, n, date '2025-01-01' + n % 365, 600 from generate_series(1, {DOCUMENTS}) n;
        insert into invoice_line select {id}, id, n, 'P' || n, 'PUMPS', 100, (n = 1)::int
          from invoice, generate_series(1, 6) n where {mine};
        insert into goods_return (supplier_id, invoice_id, number, date) select {id}, id, 'R', date from invoice where {mine};
        insert into return_line select id, {id}, invoice_id, 1, 1 from goods_return where {mine};
        insert into credit (supplier_id, number, date) select {id}, number, date from invoice where {mine};
        insert into credit_line select {id}, id, 1, {agreements[0]}, 1 from credit where {mine};
        """)

    return supplier, agreements[0]


def tour(supplier, agreement, before):
    """Sends every kind of request about a supplier, and returns each with the time that it took."""
    times = []

    def send(token, method, path, body=None):
        began = time.monotonic()
        reply = call(token, method, path, body, (200, 201, 204))
        times.append((f"{method} {path}", time.monotonic() - began))
        return reply

    def enter(token, where, body, shown_at=None):
        id = send(token, "POST", f"{supplier}/{where}", body)["id"]
        send(token, "GET", f"{supplier}/{where}")
        send(token, "GET", path := f"{supplier}/{shown_at or where}/{id}")
        entered.append((token, path))
        return id

    def long_document(line):
        return document([line(at) for at in range(1, 501)])

    entered = []
    invoice = enter(clerk, "invoices", long_document(lambda _: pumps(100)))
    enter(clerk, f"invoices/{invoice}/returns", long_document(lambda at: {"line": at, "amount": 1}), "returns")
    claim = send(buyer, "POST", f"{supplier}/claims", {"quarter": "2025-Q4"})["claims"][0]["id"]
    enter(clerk, "credits", long_document(lambda _: {"agreement_id": agreement, "claim_id": claim, "amount": 0.01}))
    enter(manager, "write-offs", {"claim_id": claim, "amount": 1, "reason": "Paid short"})
    spare = enter(buyer, "agreements", terms())
    send(buyer, "PUT", f"{supplier}/agreements/{spare}", terms())

    lines = f"{supplier}/agreements/{agreement}/lines"
    send(clerk, "GET", f"{lines}?after={send(clerk, 'GET', lines)['next']}")
    for rest in ["claims", "invoices?number=7", f"agreements/{agreement}/statement"]:
        send(clerk, "GET", f"{supplier}/{rest}")
    for report in ["unpaid", "ageing", "tiers"]:
        send(manager, "GET", f"/reports/{report}?after={before}")

    for token, path in reversed(entered):
        send(token, "DELETE", path)
    send(buyer, "POST", f"{supplier}/claims", {"quarter": "2025-Q4"})
    return times


def last_cursor():
    """Returns the `after` that skips all but the newest supplier."""
    left, after = int(sql("select count(*) - 1 from supplier")[0]), ""
    while left > 0:
        after = call(manager, "GET", f"/suppliers?limit={min(left, 100)}&after={after}")["next"]
        left -= 100
    return after


def best_times(*about):
    """Each try has new servers, which have kept no plans. Other scripts may slow one of them."""
    tries = []
    for _ in range(2):
        with two_servers():
            tries.append(tour(*about))
    return [min(same, key=lambda timed: timed[1]) for same in zip(*tries)]


with two_servers():
    buyer, clerk, manager = hire("buyer"), hire("clerk"), hire("manager")
for table in sql("select tablename from pg_tables where schemaname = current_schema()"):
    sql(f"alter table {table} set (autovacuum_enabled = false)")

for office in ["that's empty", "with one large supplier", "with two", "with many tiny ones too"]:
    if "tiny" in office:
        add_tiny_suppliers()
    with two_servers():
        about = (*add_busy_supplier(), last_cursor())

    new = best_times(*about)
    sql("analyze")
    for (request, as_new), (_, as_old) in zip(new, best_times(*about)):
        assert as_new < 3 * as_old + 1, f"in an office {office}, {request} took {as_new:.1f} s, and then {as_old:.1f} s"
