#!/usr/bin/env python3
"""Claims for goods that no agreement names, from a supplier whose agreements name very many."""
from service import add, call, hire, two_servers

with two_servers():
    buyer, clerk, manager = hire("buyer"), hire("clerk"), hire("manager")
    acme = f"/suppliers/{add(buyer, '/suppliers', {'code': 'acme', 'name': 'Acme'})}"
    for n in range(200):
        add(buyer, f"{acme}/agreements", {
            "name": "Deal", "starts_on": "2025-01-01", "ends_on": "2025-12-31", "basis": "everything",
            "tiers": [{"threshold": 0, "percent": 2}],
            "counts": {"except": {"skus": [f"A{n}-{at}" for at in range(500)]}},
            "earns": {"except": {"skus": [f"B{n}-{at}" for at in range(500)]}},
        })

    lines = [{"sku": f"P{at}", "category": "pumps", "amount": 1} for at in range(5000)]
    for n in range(4):
        add(clerk, f"{acme}/invoices", {"number": f"{n}", "date": "2025-02-01", "lines": lines})

    assert call(buyer, "POST", f"{acme}/claims", {"quarter": "2025-Q1"})["total"] == 200 * 400
    assert call(manager, "GET", "/reports/unpaid")["items"][0]["unpaid"] == 200 * 400
