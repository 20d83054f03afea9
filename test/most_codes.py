#!/usr/bin/env python3
"""Claims for goods that no agreement names, from a supplier whose agreements name very many."""
from service import add_large_supplier, call, hire, pumps, terms, two_servers


def next_terms(ids):
    def all_but(kind):
        return {"except": {"skus": [f"{kind}{len(ids)}-{at}" for at in range(500)]}}

    return terms(counts=all_but("A"), earns=all_but("B"))


with two_servers():
    buyer, clerk, manager = hire("buyer"), hire("clerk"), hire("manager")
    acme, _ = add_large_supplier(buyer, clerk, 200, next_terms, 20_000, lambda at: pumps(1, f"P{at % 5000}"))

    assert call(buyer, "POST", f"{acme}/claims", {"quarter": "2025-Q1"})["total"] == 200 * 400
    assert call(manager, "GET", "/reports/unpaid")["items"][0]["unpaid"] == 200 * 400
