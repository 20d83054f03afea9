#!/usr/bin/env python3
"""Whatever makes a supplier's rebates slow to work out, a clerk on the same core isn't held up."""
import os, sys

sys.path.insert(0, os.path.join(os.path.dirname(__file__), "../test"))
from service import add_large_supplier, add_supplier, call, hire, longest_wait, pumps, terms, two_servers


def with_scopes(scope):
    """Each agreement gets the next two scopes."""
    return lambda ids: terms(counts=scope(2 * len(ids)), earns=scope(2 * len(ids) + 1))


def goods(spell, first):
    codes = [spell(n) for n in range(first, first + 500)]
    return {"skus": codes, "categories": codes}


def longest_lists(filler):
    """No two lists have a code in common."""
    def spell(n):
        return f"{n}".rjust(64, filler)

    def scope(n):
        return {"only": goods(spell, 1000 * n), "except": goods(spell, 1000 * n + 500)}

    return 200, with_scopes(scope), 5000, lambda at: pumps(1, spell(at))


def most_groups():
    """No two of a million lines are alike."""
    def line(at):
        return {"sku": f"{at % 1000}", "category": f"{at // 1000}", "amount": 1}

    return 2, with_scopes(lambda n: {"only": goods(str, 500 * n)}), 10**6, line


os.environ["STET_CORES"] = "1"
with two_servers():
    buyer, clerk = hire("buyer"), hire("clerk")
    bolt = add_supplier(buyer)
    for shape in [longest_lists("X"), longest_lists("É"), most_groups()]:
        supplier, agreement = add_large_supplier(buyer, clerk, *shape)
        for request in [
            ("POST", f"{supplier}/claims", {"quarter": "2025-Q1"}),
            ("GET", f"{agreement}/statement"),
            ("GET", f"{agreement}/lines"),
        ]:
            _, wait = longest_wait(clerk, bolt, lambda: call(buyer, *request))
            assert wait < 2, f"the clerk waited {wait:.1f} s beside {request[1]}"
