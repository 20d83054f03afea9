#!/usr/bin/env python3
"""A clerk goes on entering invoices while several people wait for statements that take long."""
import os, sys, time
from concurrent.futures import ThreadPoolExecutor

sys.path.insert(0, os.path.join(os.path.dirname(__file__), "../test"))
from service import add, add_costly_supplier, call, hire, two_servers

with two_servers(), ThreadPoolExecutor(8) as pool:
    buyer, clerk, manager = hire("buyer"), hire("clerk"), hire("manager")
    _, agreement = add_costly_supplier(buyer, clerk, invoices=20)
    bolt = f"/suppliers/{add(buyer, '/suppliers', {'code': 'bolt', 'name': 'Bolt'})}"

    statements, waits = [], []
    while len(statements) < 8 or not all(statement.done() for statement in statements):
        if len(statements) < 8:
            statements.append(pool.submit(call, manager, "GET", f"{agreement}/statement"))

        began = time.monotonic()
        lines = [{"sku": "P", "category": "pumps", "amount": 1}]
        add(clerk, f"{bolt}/invoices", {"number": f"{len(waits)}", "date": "2025-02-01", "lines": lines})
        waits.append(time.monotonic() - began)
        time.sleep(0.5)

    assert [statement.result()["earned"] for statement in statements] == [2000] * 8
    assert max(waits) < 2, f"the clerk waited {max(waits):.1f} s"
