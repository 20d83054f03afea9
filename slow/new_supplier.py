#!/usr/bin/env python3
"""Takes on two suppliers in a large office, and claims on each before Postgres has counted it.

One is read first, on servers that have just started. The next is claimed on at once, on the servers
that entered it.
"""
import os, sys
from concurrent.futures import ProcessPoolExecutor
from datetime import date, timedelta

sys.path.insert(0, os.path.join(os.path.dirname(__file__), "../test"))
from service import add, add_supplier, document, hire, pumps, sql, terms, two_servers, within

OLDER, INVOICES = 13, 20_000


def take_on_supplier():
    supplier = add_supplier(buyer)
    agreement = add(buyer, f"{supplier}/agreements", terms(ends_on="2026-12-31"))
    lines = [pumps(100, f"P{at}") for at in range(6)]
    for n in range(INVOICES):
        day = date(2026, 1, 1) + timedelta(n * 101 % 365)
        invoice = add(clerk, f"{supplier}/invoices", document(lines, f"{day}"))

    return supplier, agreement, invoice


def read_everything(new, agreement):
    statement = within(3, clerk, "GET", f"{new}/agreements/{agreement}/statement")
    assert (statement["counted"], statement["earned"]) == (12_000_000, 240_000)
    lines = within(3, clerk, "GET", f"{new}/agreements/{agreement}/lines")["items"]
    assert [line["verdict"] for line in lines] == ["earns"] * 5000
    debts = within(10, manager, "GET", "/reports/unpaid")["items"]
    assert [item["unpaid"] for item in debts] == [240_000] * (OLDER + 1)
    for report in ["ageing", "tiers"]:
        assert len(within(10, manager, "GET", f"/reports/{report}")["items"]) == OLDER + 1


def claim_and_settle(new, agreement, invoice):
    [first] = within(3, buyer, "POST", f"{new}/claims", {"quarter": "2026-Q4"})["claims"]
    assert first["amount"] == 240_000

    returned = document([{"line": 1, "amount": 100}], "2026-12-31")
    within(3, clerk, "POST", f"{new}/invoices/{invoice}/returns", returned, 201)
    assert within(3, buyer, "POST", f"{new}/claims", {"quarter": "2026-Q4"})["total"] == -2

    lines = [{"agreement_id": agreement, "claim_id": first["id"], "amount": 1000}]
    within(3, clerk, "POST", f"{new}/credits", document(lines, "2026-12-31"), 201)
    assert within(3, clerk, "GET", f"{new}/agreements/{agreement}/statement")["unpaid"] == 238_998
    assert within(3, manager, "GET", "/reports/ageing")["items"][-1]["outstanding"] == 238_998


with two_servers():
    buyer, clerk, manager = hire("buyer"), hire("clerk"), hire("manager")
    with ProcessPoolExecutor(OLDER) as pool:
        for older in [pool.submit(take_on_supplier) for _ in range(OLDER)]:
            older.result()

    # This is what autovacuum would soon do. One more supplier is too small a change for it to do it again.
    sql("analyze")
    first, agreement, invoice = take_on_supplier()

with two_servers():
    read_everything(first, agreement)
    claim_and_settle(first, agreement, invoice)

    sql("analyze")
    claim_and_settle(*take_on_supplier())
