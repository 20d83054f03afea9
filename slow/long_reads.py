#!/usr/bin/env python3
"""Calls every route that works out rebates, for a supplier whose rebates take many seconds."""
import os, sys

sys.path.insert(0, os.path.join(os.path.dirname(__file__), "../test"))
from service import add_costly_supplier, add_supplier, call, hire, two_servers

INVOICES = 36
EARNED = INVOICES * 100

with two_servers():
    buyer, clerk, manager = hire("buyer"), hire("clerk"), hire("manager")
    costly, agreement = add_costly_supplier(buyer, clerk, INVOICES)

    # A report has to go back to the database for this one.
    add_supplier(buyer)

    assert [item["unpaid"] for item in call(manager, "GET", "/reports/unpaid")["items"]] == [200 * EARNED, 0]
    assert [len(item["agreements"]) for item in call(manager, "GET", "/reports/tiers")["items"]] == [200, 0]
    assert [line["verdict"] for line in call(clerk, "GET", f"{agreement}/lines")["items"]] == ["earns"] * 5000
    assert call(buyer, "POST", f"{costly}/claims", {"quarter": "2025-Q1"})["total"] == 200 * EARNED
    assert call(clerk, "GET", f"{agreement}/statement")["claimed"] == EARNED
