#!/usr/bin/env python3
"""Sends the largest documents and the most agreements through two copies of the built server."""
import os
from concurrent.futures import ThreadPoolExecutor
from service import PORTS, add, add_supplier, call, document, hire, terms, two_servers

LINES, AGREEMENTS, CODES, TIERS = 5000, 200, 500, 20
INVOICES = int(os.environ.get("INVOICES", 4))


def code(kind, number):
    return f"{kind}{number}".rjust(64, "X")


def largest_terms(excludes):
    """2% on every line, as each line has a product or a category that's wanted."""
    def goods(first):
        numbers = range(first, first + CODES)
        return {"skus": [code("S", n) for n in numbers], "categories": [code("C", n) for n in numbers]}

    scope = {"only": goods(0), "except": goods(10**6)}
    tiers = [{"threshold": n, "percent": 2} for n in range(TIERS)]
    return terms(name="n" * 200, ends_on="9999-12-31", tiers=tiers, counts=scope, earns=scope, excludes=excludes)


def run():
    buyer, clerk, manager = hire("buyer"), hire("clerk"), hire("manager")
    acme = add_supplier(buyer)

    # The first half all pay, and each of the rest loses every line to the last of those.
    ids = []
    for n in range(AGREEMENTS):
        ids.append(add(buyer, f"{acme}/agreements", largest_terms(ids[AGREEMENTS // 2 - 1:])))
    call(buyer, "POST", f"{acme}/agreements", largest_terms([]), 409)
    call(buyer, "PUT", f"{acme}/agreements/{ids[0]}", largest_terms([]), 204)
    call(buyer, "GET", f"{acme}/agreements")

    # No two lines have the same product and category, so the database can't add any together.
    for n in range(INVOICES):
        lines = [
            {"sku": code("S", at % CODES), "category": code("C", at // CODES), "amount": 100}
            for at in range(n * LINES, (n + 1) * LINES)
        ]
        invoice = add(clerk, f"{acme}/invoices", document(lines))
    assert len(call(clerk, "GET", f"{acme}/invoices/{invoice}")["lines"]) == LINES

    lines = [{"line": at + 1, "amount": 50} for at in range(LINES)]
    returned = add(clerk, f"{acme}/invoices/{invoice}/returns", document(lines, "2025-06-01"))
    lines = [{"agreement_id": ids[0], "amount": 1}] * LINES
    credit = add(clerk, f"{acme}/credits", document(lines, "2025-06-01"))

    earned = (INVOICES * 100 - 50) * LINES * 2 // 100
    in_all = earned * AGREEMENTS // 2
    with ThreadPoolExecutor() as pool:
        prepared = pool.map(
            lambda port: call(buyer, "POST", f"{acme}/claims", {"quarter": "2025-Q1"}, port=port), PORTS
        )
    assert sorted(each["total"] for each in prepared) == [0, in_all]

    statement = call(clerk, "GET", f"{acme}/agreements/{ids[0]}/statement")
    assert statement["claims"][0]["outstanding"] == earned - LINES
    decided = call(clerk, "GET", f"{acme}/agreements/{ids[-1]}/lines")["items"]
    assert [line["verdict"] for line in decided] == [{"lost_to": ids[AGREEMENTS // 2 - 1]}] * LINES
    assert call(manager, "GET", "/reports/unpaid")["items"][0]["unpaid"] == in_all - LINES
    assert call(manager, "GET", "/reports/ageing")["items"][0]["not_due"] == in_all - LINES
    assert len(call(manager, "GET", "/reports/tiers")["items"][0]["agreements"]) == AGREEMENTS

    for path in [f"credits/{credit}", f"returns/{returned}", f"invoices/{invoice}"]:
        call(clerk, "DELETE", f"{acme}/{path}", status=204)
    call(buyer, "DELETE", f"{acme}/agreements/{ids[-1]}", status=204)


with two_servers():
    run()
