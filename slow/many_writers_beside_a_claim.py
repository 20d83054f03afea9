#!/usr/bin/env python3
"""During a long claim, twelve clerks on other suppliers aren't held up, and a second buyer claims nothing twice."""
import os, random, sys
from concurrent.futures import ThreadPoolExecutor

sys.path.insert(0, os.path.join(os.path.dirname(__file__), "../test"))
from service import PORTS, add, add_large_supplier, add_supplier, call, document, hire, terms, two_servers, within

CLERKS, CODES, Q4 = 12, 30_000, {"quarter": "2025-Q4"}

random.seed(1)


def line():
    return {"sku": f"P{random.randrange(CODES)}", "category": f"C{random.randrange(CODES)}", "amount": 100}


def scope():
    return {"except": {
        "skus": [f"P{n}" for n in random.sample(range(CODES), 500)],
        "categories": [f"C{n}" for n in random.sample(range(CODES), 500)],
    }}


def add_contested_supplier(lines):
    def next_terms(ids):
        return terms(counts=scope(), earns=scope(), excludes=ids[-20:])

    return add_large_supplier(buyer, clerk, 200, next_terms, lines, lambda _: line())[0]


def clerks_are_not_held_up():
    large, others = add_contested_supplier(500_000), [add_supplier(buyer) for _ in range(CLERKS)]

    def enter_until_done(supplier, claim):
        while not claim.done():
            within(2, clerk, "POST", f"{supplier}/invoices", document([line()]), 201)

    for _ in range(5):
        claim = pool.submit(call, buyer, "POST", f"{large}/claims", Q4)
        list(pool.map(enter_until_done, others, [claim] * CLERKS))
        claim.result()


def nothing_is_claimed_twice(ports):
    large = add_contested_supplier(150_000)
    requests = [pool.submit(call, buyer, "POST", f"{large}/claims", Q4, port=port) for port in ports]
    requests.append(pool.submit(add, clerk, f"{large}/invoices", document([line()])))
    for request in requests:
        request.result()

    call(buyer, "POST", f"{large}/claims", Q4)

    # 200 statements would take minutes. The report has the same balance for each that has any.
    listed = call(manager, "GET", "/reports/unpaid")["items"][-1]["agreements"]
    assert listed and all(one["claimed"] == one["earned"] for one in listed)
    statement = call(manager, "GET", f"{large}/agreements/{listed[0]['agreement_id']}/statement")
    assert statement["claimed"] == statement["earned"] > 0
    aged = call(manager, "GET", "/reports/ageing")["items"][-1]
    assert aged["outstanding"] == sum(one["earned"] for one in listed)

    after = ""
    while after is not None:
        page = call(buyer, "GET", f"{large}/claims?after={after}")
        assert all(claim["amount"] > 0 for claim in page["items"])
        after = page.get("next")


with two_servers(), ThreadPoolExecutor(CLERKS + 1) as pool:
    buyer, clerk, manager = hire("buyer"), hire("clerk"), hire("manager")
    nothing_is_claimed_twice([PORTS[0], PORTS[0]])
    nothing_is_claimed_twice(PORTS)
    clerks_are_not_held_up()
