"""What the scripts share: two copies of the built server, and calls to them."""
import json, os, subprocess, sys, time, urllib.error, urllib.request
from concurrent.futures import ThreadPoolExecutor
from contextlib import contextmanager
from decimal import Decimal

ADMIN = "the-admin-token-of-this-script"
PORTS = [int(os.environ["PORT"]), int(os.environ["PORT"]) + 1]


def call(token, method, path, body=None, status=200, port=PORTS[0]):
    request = urllib.request.Request(
        f"http://127.0.0.1:{port}{path}",
        method=method,
        data=None if body is None else json.dumps(body, ensure_ascii=False).encode(),
        headers={"authorization": f"Bearer {token}", "content-type": "application/json"},
    )
    began = time.monotonic()
    try:
        reply = urllib.request.urlopen(request, timeout=120)
    except urllib.error.HTTPError as refusal:
        reply = refusal
    text = reply.read()
    if (took := time.monotonic() - began) > 0.5:
        print(f"{took:.1f} s: {method} {path}", flush=True)
    assert reply.status in (status if isinstance(status, tuple) else [status]), (method, path, reply.status, text[:300])
    return json.loads(text, parse_float=Decimal) if text else None


def within(seconds, token, method, path, *rest, **options):
    began = time.monotonic()
    reply = call(token, method, path, *rest, **options)
    assert (took := time.monotonic() - began) < seconds, f"{method} {path} took {took:.1f} s"
    return reply


def add(token, path, body):
    return call(token, "POST", path, body, 201)["id"]


def hire(role):
    account = add(ADMIN, "/accounts", {"name": role, "role": role})
    return call(ADMIN, "POST", f"/accounts/{account}/token", status=201)["token"]


def add_costly_supplier(buyer, clerk, invoices):
    """Returns the path of a supplier whose rebates take long to work out, and an agreement's path.

    No two of its lines can be added together. Each of 200 agreements earns 100 on each invoice.
    """
    supplier = f"/suppliers/{add(buyer, '/suppliers', {'code': 'costly', 'name': 'Costly'})}"
    codes = [f"{n}".rjust(64, "X") for n in range(520)]
    scope = {
        "only": {"skus": codes[:500], "categories": codes[:500]},
        "except": {"skus": codes[500:], "categories": codes[500:]},
    }
    for _ in range(200):
        agreement = add(buyer, f"{supplier}/agreements", {
            "name": "Deal", "starts_on": "2025-01-01", "ends_on": "9999-12-31", "basis": "everything",
            "tiers": [{"threshold": 0, "percent": 2}], "counts": scope, "earns": scope,
        })

    for n in range(invoices):
        lines = [
            {"sku": codes[at % 500], "category": codes[at // 500], "amount": 1}
            for at in range(n * 5000, (n + 1) * 5000)
        ]
        add(clerk, f"{supplier}/invoices", {"number": f"{n}", "date": "2025-02-01", "lines": lines})

    return supplier, f"{supplier}/agreements/{agreement}"


def longest_wait(clerk, supplier, work):
    """Enters invoices for as long as `work` runs. Returns its result, and the longest that one took."""
    lines, waits = [{"sku": "P", "category": "pumps", "amount": 1}], []
    with ThreadPoolExecutor() as pool:
        working = pool.submit(work)
        while not working.done():
            began = time.monotonic()
            add(clerk, f"{supplier}/invoices", {"number": f"{began}", "date": "2025-02-01", "lines": lines})
            waits.append(time.monotonic() - began)
            time.sleep(0.02)

    return working.result(), max(waits)


def wait_until_up(port):
    for _ in range(300):
        try:
            return urllib.request.urlopen(f"http://127.0.0.1:{port}/healthz", timeout=5).close()
        except OSError:
            time.sleep(0.1)
    sys.exit("the server didn't start")


@contextmanager
def two_servers():
    servers = [
        subprocess.Popen([os.environ["PROGRAM"]], env={**os.environ, "PORT": str(port), "ADMIN_TOKEN": ADMIN})
        for port in PORTS
    ]
    try:
        for port in PORTS:
            wait_until_up(port)
        yield
    finally:
        for server in servers:
            server.terminate()
            server.wait()
