#!/usr/bin/env python3
"""Whatever makes a supplier's rebates slow to work out, a clerk on the same core isn't held up."""
import os, sys

sys.path.insert(0, os.path.join(os.path.dirname(__file__), "../test"))
from service import add, call, hire, longest_wait, two_servers


def add_supplier(name, agreements, scope, lines, line):
    supplier = f"/suppliers/{add(buyer, '/suppliers', {'code': name, 'name': name})}"
    for n in range(agreements):
        agreement = add(buyer, f"{supplier}/agreements", {
            "name": "Deal", "starts_on": "2025-01-01", "ends_on": "2025-12-31", "basis": "everything",
            "tiers": [{"threshold": 0, "percent": 2}], "counts": scope(2 * n), "earns": scope(2 * n + 1),
        })

    for first in range(0, lines, 5000):
        items = [{**line(at), "amount": 1} for at in range(first, first + 5000)]
        add(clerk, f"{supplier}/invoices", {"number": f"{first}", "date": "2025-02-01", "lines": items})
    return supplier, f"{supplier}/agreements/{agreement}"


def goods(spell, first):
    codes = [spell(n) for n in range(first, first + 500)]
    return {"skus": codes, "categories": codes}


def longest_lists(filler):
    """No two lists have a code in common."""
    def spell(n):
        return f"{n}".rjust(64, filler)

    def scope(n):
        return {"only": goods(spell, 1000 * n), "except": goods(spell, 1000 * n + 500)}

    return 200, scope, 5000, lambda at: {"sku": spell(at), "category": "pumps"}


def most_groups():
    """No two of a million lines are alike."""
    return 2, lambda n: {"only": goods(str, 500 * n)}, 10**6, lambda at: {"sku": f"{at % 1000}", "category": f"{at // 1000}"}


os.environ["STET_CORES"] = "1"
with two_servers():
    buyer, clerk = hire("buyer"), hire("clerk")
    bolt = f"/suppliers/{add(buyer, '/suppliers', {'code': 'bolt', 'name': 'Bolt'})}"
    for name, shape in [("plain", longest_lists("X")), ("accented", longest_lists("É")), ("groups", most_groups())]:
        supplier, agreement = add_supplier(name, *shape)
        for request in [
            ("POST", f"{supplier}/claims", {"quarter": "2025-Q1"}),
            ("GET", f"{agreement}/statement"),
            ("GET", f"{agreement}/lines"),
        ]:
            _, wait = longest_wait(clerk, bolt, lambda: call(buyer, *request))
            assert wait < 2, f"the clerk waited {wait:.1f} s beside {request[1]}"
