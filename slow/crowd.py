#!/usr/bin/env python3
"""A clerk goes on entering invoices while many people wait for rebates that take long to work out."""
import os, sys, time
from concurrent.futures import ThreadPoolExecutor

sys.path.insert(0, os.path.join(os.path.dirname(__file__), "../test"))
from service import add, add_costly_supplier, call, hire, two_servers

CROWD = 20  # more than a server has cores or connections

with two_servers(), ThreadPoolExecutor(CROWD) as pool:
    buyer, clerk, manager = hire("buyer"), hire("clerk"), hire("manager")
    _, agreement = add_costly_supplier(buyer, clerk, invoices=12)
    bolt = f"/suppliers/{add(buyer, '/suppliers', {'code': 'bolt', 'name': 'Bolt'})}"
    lines = [{"sku": "P", "category": "pumps", "amount": 1}]
    waits = []

    for path in [f"{agreement}/statement", f"{agreement}/lines", "/reports/unpaid", "/reports/tiers"]:
        alone = call(manager, "GET", path)
        replies = []
        while len(replies) < CROWD or not all(reply.done() for reply in replies):
            if len(replies) < CROWD:
                replies.append(pool.submit(call, manager, "GET", path))

            began = time.monotonic()
            add(clerk, f"{bolt}/invoices", {"number": f"{len(waits)}", "date": "2025-02-01", "lines": lines})
            waits.append(time.monotonic() - began)
            time.sleep(0.1)

        assert all(reply.result() == alone for reply in replies)
        assert max(waits) < 2, f"the clerk waited {max(waits):.1f} s beside {path}"
