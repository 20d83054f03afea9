#!/usr/bin/env python3
"""Writes whose bodies never arrive don't keep their supplier's turns from a clerk."""
import socket, time
from service import PORTS, add_supplier, document, hire, pumps, two_servers, within

with two_servers():
    buyer, clerk = hire("buyer"), hire("clerk")
    acme = add_supplier(buyer)
    senders = []
    for token in [clerk, buyer, "a-token-that-nobody-was-given"]:
        for records in ["invoices", "claims"] * 4:
            senders.append(sender := socket.create_connection(("127.0.0.1", PORTS[0])))
            sender.sendall(
                f"POST {acme}/{records} HTTP/1.1\r\nhost: 127.0.0.1\r\nauthorization: Bearer {token}\r\n"
                "content-type: application/json\r\ncontent-length: 100\r\n\r\n{".encode()
            )

    time.sleep(1)
    within(10, clerk, "POST", f"{acme}/invoices", document([pumps(1)]), 201)
    within(10, buyer, "POST", f"{acme}/claims", {"quarter": "2025-Q1"})
    for sender in senders:
        sender.close()
