#!/usr/bin/env python3
"""Takes on a supplier in a large office, and claims and reports on it before Postgres has counted it.

With RESTART=1 it restarts the servers and reads the reports first. Otherwise it claims at once.
"""
import os, sys, time
from concurrent.futures import ProcessPoolExecutor
from datetime import date, timedelta

sys.path.insert(0, os.path.join(os.path.dirname(__file__), "../test"))
from service import add, call, hire, two_servers, within

OLDER, INVOICES = 13, 20_000


def add_supplier(number):
    supplier = f"/suppliers/{add(buyer, '/suppliers', {'code': f'{number}', 'name': 'Acme'})}"
    agreement = add(buyer, f"{supplier}/agreements", {
        "name": "Deal", "starts_on": "2025-01-01", "ends_on": "2026-12-31", "basis": "everything",
        "tiers": [{"threshold": 0, "percent": 2}], "counts": {}, "earns": {},
    })

    lines = [{"sku": f"P{at}", "category": "pumps", "amount": 100} for at in range(6)]
    for n in range(INVOICES):
        day = date(2026, 1, 1) + timedelta(n * 101 % 365)
        invoice = add(clerk, f"{supplier}/invoices", {"number": f"{n}", "date": f"{day}", "lines": lines})

    return supplier, agreement, invoice


def read_everything():
    statement = within(3, clerk, "GET", f"{new}/agreements/{agreement}/statement")
    assert (statement["counted"], statement["earned"]) == (12_000_000, 240_000)
    lines = within(3, clerk, "GET", f"{new}/agreements/{agreement}/lines")["items"]
    assert [line["verdict"] for line in lines] == ["earns"] * 5000
    debts = within(10, manager, "GET", "/reports/unpaid")["items"]
    assert [item["unpaid"] for item in debts] == [240_000] * (OLDER + 1)
    for report in ["ageing", "tiers"]:
        assert len(within(10, manager, "GET", f"/reports/{report}")["items"]) == OLDER + 1


def claim_and_settle():
    [first] = within(3, buyer, "POST", f"{new}/claims", {"quarter": "2026-Q4"})["claims"]
    assert first["amount"] == 240_000

    returned = {"number": "r", "date": "2026-12-31", "lines": [{"line": 1, "amount": 100}]}
    within(3, clerk, "POST", f"{new}/invoices/{invoice}/returns", returned, 201)
    assert within(3, buyer, "POST", f"{new}/claims", {"quarter": "2026-Q4"})["total"] == -2

    lines = [{"agreement_id": agreement, "claim_id": first["id"], "amount": 1000}]
    within(3, clerk, "POST", f"{new}/credits", {"number": "c", "date": "2026-12-31", "lines": lines}, 201)
    assert within(3, clerk, "GET", f"{new}/agreements/{agreement}/statement")["unpaid"] == 238_998
    assert within(3, manager, "GET", "/reports/ageing")["items"][-1]["outstanding"] == 238_998


with two_servers():
    buyer, clerk, manager = hire("buyer"), hire("clerk"), hire("manager")
    with ProcessPoolExecutor(OLDER) as pool:
        list(pool.map(add_supplier, range(OLDER)))

    time.sleep(120)  # for autovacuum to analyze the tables
    new, agreement, invoice = add_supplier(OLDER)
    if not os.environ.get("RESTART"):
        claim_and_settle()
        sys.exit()

with two_servers():
    read_everything()
    claim_and_settle()
