#!/usr/bin/env python3
"""Prepares a claim that takes several seconds to work out, while its transaction waits."""
from service import add_costly_supplier, call, hire, two_servers

with two_servers():
    buyer = hire("buyer")
    costly, _ = add_costly_supplier(buyer, hire("clerk"), invoices=12)
    assert call(buyer, "POST", f"{costly}/claims", {"quarter": "2025-Q1"})["total"] == 200 * 12 * 100
