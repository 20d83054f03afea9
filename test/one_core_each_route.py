#!/usr/bin/env python3
"""Whichever route works out a costly supplier's rebates, a clerk on the same core isn't held up."""
import os, time
from service import add_costly_supplier, add_supplier, call, hire, longest_wait, two_servers

os.environ["STET_CORES"] = "1"
with two_servers():
    buyer, clerk, manager = hire("buyer"), hire("clerk"), hire("manager")
    costly, agreement = add_costly_supplier(buyer, clerk, invoices=30)
    bolt = add_supplier(buyer)

    def beside_the_clerk(*request):
        began = time.monotonic()
        reply, wait = longest_wait(clerk, bolt, lambda: call(*request))
        took = time.monotonic() - began
        assert wait < max(took / 3, 1), f"the clerk waited {wait:.1f} s of the {took:.1f} s of {request[2]}"
        return reply

    assert beside_the_clerk(buyer, "POST", f"{costly}/claims", {"quarter": "2025-Q1"})["total"] == 200 * 30 * 100
    for path in [f"{agreement}/statement", f"{agreement}/lines", "/reports/unpaid", "/reports/tiers"]:
        beside_the_clerk(manager, "GET", path)
