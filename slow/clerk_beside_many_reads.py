#!/usr/bin/env python3
"""A clerk goes on entering invoices while many people wait for rebates that take long to work out."""
import os, sys, time
from concurrent.futures import ThreadPoolExecutor

sys.path.insert(0, os.path.join(os.path.dirname(__file__), "../test"))
from service import add_costly_supplier, add_supplier, call, hire, longest_wait, two_servers

CROWD = 20  # more than a server has cores or connections


def read_as_a_crowd(path):
    with ThreadPoolExecutor(CROWD) as pool:
        replies = []
        for _ in range(CROWD):
            replies.append(pool.submit(call, manager, "GET", path))
            time.sleep(0.1)

    return [reply.result() for reply in replies]


with two_servers():
    buyer, clerk, manager = hire("buyer"), hire("clerk"), hire("manager")
    _, agreement = add_costly_supplier(buyer, clerk, invoices=12)
    bolt = add_supplier(buyer)
    for path in [f"{agreement}/statement", f"{agreement}/lines", "/reports/unpaid", "/reports/tiers"]:
        alone = call(manager, "GET", path)
        replies, wait = longest_wait(clerk, bolt, lambda: read_as_a_crowd(path))
        assert replies == [alone] * CROWD
        assert wait < 2, f"the clerk waited {wait:.1f} s beside {path}"
