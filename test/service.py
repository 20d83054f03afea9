"""What the scripts share: two copies of the built server, calls to them, and records to enter."""
import json, os, subprocess, sys, time, urllib.error, urllib.request
from concurrent.futures import ThreadPoolExecutor
from contextlib import contextmanager
from decimal import Decimal
from itertools import count

ADMIN = "the-admin-token-of-this-script"
PORTS = [int(os.environ["PORT"]), int(os.environ["PORT"]) + 1]
MOST_LINES = 5000  # in one document
SERIALS = count()


def call(token, method, path, body=None, status=200, port=PORTS[0]):
    request = urllib.request.Request(
        f"http://127.0.0.1:{port}{path}",
        method=method,
        data=None if body is None else json.dumps(body, ensure_ascii=False).encode(),
        headers={"authorization": f"Bearer {token}", "content-type": "application/json"},
    )
    began = time.monotonic()
    try:
        reply = urllib.request.urlopen(request, timeout=120)
    except urllib.error.HTTPError as refusal:
        reply = refusal
    text = reply.read()
    if (took := time.monotonic() - began) > 0.5:
        print(f"{took:.1f} s: {method} {path}", flush=True)
    assert reply.status in (status if isinstance(status, tuple) else [status]), (method, path, reply.status, text[:300])
    return json.loads(text, parse_float=Decimal) if text else None


def within(seconds, token, method, path, *rest, **options):
    began = time.monotonic()
    reply = call(token, method, path, *rest, **options)
    assert (took := time.monotonic() - began) < seconds, f"{method} {path} took {took:.1f} s"
    return reply


def add(token, path, body):
    return call(token, "POST", path, body, 201)["id"]


def hire(role):
    account = add(ADMIN, "/accounts", {"name": role, "role": role})
    return call(ADMIN, "POST", f"/accounts/{account}/token", status=201)["token"]


def sql(statements):
    command = ["psql", os.environ["DATABASE_URL"], "-XqAt", "-v", "ON_ERROR_STOP=1", "-c", statements]
    return subprocess.run(command, check=True, stdout=subprocess.PIPE, text=True).stdout.split()


def new_code():
    """No two are the same, even in a script that has several processes."""
    return f"{os.getpid()}-{next(SERIALS)}"


def add_supplier(buyer):
    """Returns its path."""
    return f"/suppliers/{add(buyer, '/suppliers', {'code': new_code(), 'name': 'Acme'})}"


def terms(**changes):
    """Unless they're changed, a flat 2% on everything in 2025."""
    return {
        "name": "Deal", "starts_on": "2025-01-01", "ends_on": "2025-12-31", "basis": "everything",
        "tiers": [{"threshold": 0, "percent": 2}], "counts": {}, "earns": {}, **changes,
    }


def document(lines, date="2025-02-01"):
    """An invoice, a return or a credit, with a new number."""
    return {"number": new_code(), "date": date, "lines": lines}


def pumps(amount, sku="P"):
    return {"sku": sku, "category": "pumps", "amount": amount}


def add_large_supplier(buyer, clerk, agreements, next_terms, lines, line):
    """Returns its path, and its last agreement's.

    `next_terms` is given the ids of the agreements so far, and `line` is given a line's position.
    """
    supplier, ids = add_supplier(buyer), []
    for _ in range(agreements):
        ids.append(add(buyer, f"{supplier}/agreements", next_terms(ids)))
    for first in range(0, lines, MOST_LINES):
        add(clerk, f"{supplier}/invoices", document([line(at) for at in range(first, first + MOST_LINES)]))

    return supplier, f"{supplier}/agreements/{ids[-1]}"


def add_costly_supplier(buyer, clerk, invoices):
    """Adds one whose rebates take long to work out, since no two of its lines can be added together.

    Each of its 200 agreements earns 100 on each invoice.
    """
    codes = [f"{n}".rjust(64, "X") for n in range(520)]
    scope = {
        "only": {"skus": codes[:500], "categories": codes[:500]},
        "except": {"skus": codes[500:], "categories": codes[500:]},
    }
    return add_large_supplier(
        buyer, clerk,
        200, lambda _: terms(ends_on="9999-12-31", counts=scope, earns=scope),
        invoices * MOST_LINES, lambda at: {"sku": codes[at % 500], "category": codes[at // 500], "amount": 1},
    )


def longest_wait(clerk, supplier, work):
    """Enters invoices for as long as `work` runs. Returns its result, and the longest that one took."""
    waits = []
    with ThreadPoolExecutor() as pool:
        working = pool.submit(work)
        while not working.done():
            began = time.monotonic()
            add(clerk, f"{supplier}/invoices", document([pumps(1)]))
            waits.append(time.monotonic() - began)
            time.sleep(0.02)

    return working.result(), max(waits)


def wait_until_up(port):
    for _ in range(300):
        try:
            return urllib.request.urlopen(f"http://127.0.0.1:{port}/healthz", timeout=5).close()
        except OSError:
            time.sleep(0.1)
    sys.exit("the server didn't start")


@contextmanager
def two_servers():
    servers = [
        subprocess.Popen([os.environ["PROGRAM"]], env={**os.environ, "PORT": str(port), "ADMIN_TOKEN": ADMIN})
        for port in PORTS
    ]
    try:
        for port in PORTS:
            wait_until_up(port)
        yield
    finally:
        for server in servers:
            server.terminate()
            server.wait()
