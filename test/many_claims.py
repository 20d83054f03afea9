#!/usr/bin/env python3
"""Names 5,000 claims in one credit, writes some off through two servers at once, and ages the rest.

It then prepares more claims, for chosen agreements.
"""
import os
from concurrent.futures import ThreadPoolExecutor
from service import PORTS, add, add_supplier, call, document, hire, pumps, terms, two_servers

AGREEMENTS, LINES = 200, 5000
ROUNDS = int(os.environ.get("ROUNDS", LINES // AGREEMENTS))

with two_servers():
    buyer, clerk, manager = hire("buyer"), hire("clerk"), hire("manager")
    acme = add_supplier(buyer)
    for n in range(AGREEMENTS):
        add(buyer, f"{acme}/agreements", terms(payment_days=n))

    # Each round claims 20.00 under every agreement.
    claims = []
    for _ in range(ROUNDS):
        add(clerk, f"{acme}/invoices", document([pumps(1000)]))
        claims += call(buyer, "POST", f"{acme}/claims", {"quarter": "2025-Q1"})["claims"]

    lines = [{"agreement_id": one["agreement_id"], "claim_id": one["id"], "amount": 15} for one in claims[-LINES:]]
    credit = add(clerk, f"{acme}/credits", document(lines, "2025-06-01"))
    assert call(clerk, "GET", f"{acme}/credits/{credit}")["lines"] == lines

    def write_off(claim, port):
        body = {"claim_id": claim["id"], "amount": 3, "reason": "r" * 200}
        return call(manager, "POST", f"{acme}/write-offs", body, (201, 409), port)

    # Each of these has 5.00 outstanding, so only one of the two fits.
    with ThreadPoolExecutor() as pool:
        for claim in claims[-10:]:
            assert sum("id" in reply for reply in pool.map(write_off, [claim] * 2, PORTS)) == 1

    outstanding = len(claims) * 20 - LINES * 15 - 10 * 3
    aged = call(manager, "GET", "/reports/ageing?on=9999-12-31")["items"][0]
    assert aged["outstanding"] == aged["over_90"] == outstanding and len(aged["claims"]) == len(claims)
    debts = call(manager, "GET", "/reports/unpaid")["items"][0]
    assert (debts["unpaid"], debts["written_off"]) == (outstanding, 10 * 3)

    call(clerk, "DELETE", f"{acme}/credits/{credit}", status=204)

    # One agreement is prepared alone, and then the longest list claims for the rest.
    ids = [one["agreement_id"] for one in claims[:AGREEMENTS]]
    late = add(clerk, f"{acme}/invoices", document([pumps(1000)]))
    for chosen, expected in [(ids[:1], ids[:1]), (ids[::-1], ids[1:])]:
        prepared = call(buyer, "POST", f"{acme}/claims", {"quarter": "2025-Q1", "agreement_ids": chosen})
        assert [(one["agreement_id"], one["amount"]) for one in prepared["claims"]] == [(id, 20) for id in expected]

    # They all owe 20.00 after a return, and half are passed over while the others give it back.
    add(clerk, f"{acme}/invoices/{late}/returns", document([{"line": 1, "amount": 1000}], "2025-06-01"))
    half = ids[::2]
    assert call(buyer, "POST", f"{acme}/claims", {"quarter": "2025-Q1", "agreement_ids": half})["total"] == -20 * len(half)

    refused = call(buyer, "POST", f"{acme}/claims", {"quarter": "2025-Q1", "agreement_ids": [1] * 340_000}, 400)
    assert refused["field"] == "agreement_ids"
