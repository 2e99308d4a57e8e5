#!/usr/bin/env python3
"""Fills the built server with years of work at the largest fees, kills it, and checks its holds."""
import http.cookiejar
import json
import os
import subprocess
import time
import urllib.error
import urllib.request
from decimal import Decimal

URL = os.environ["URL"]
CLIENTS, STAGES, PAYMENTS, REPEATS = 100, 20, 5, 200
LARGEST = Decimal("999999999.99")
browser = urllib.request.build_opener(
    urllib.request.ProxyHandler({}), urllib.request.HTTPCookieProcessor(http.cookiejar.CookieJar())
)


def call(name, **arguments):
    body = json.dumps(arguments, default=float).encode()
    headers = {"content-type": "application/json", "origin": URL}
    with browser.open(urllib.request.Request(f"{URL}/_calls/{name}", body, headers), timeout=30) as reply:
        return json.load(reply, parse_float=Decimal)


def start_server():
    settings = {"ADMIN_EMAIL": "ida@example.com", "ADMIN_PASSWORD": "a-password", "DATA": "data"}
    server = subprocess.Popen([os.environ["PROGRAM"]], env=os.environ | settings, stderr=subprocess.DEVNULL)
    for _ in range(300):
        try:
            browser.open(f"{URL}/healthz", timeout=5).close()
            return server
        except OSError:
            time.sleep(0.1)
    server.kill()
    raise SystemExit("the server didn't start")


def fill():
    """Each client has one stage started, which uses their whole limit, and has paid 1 + 2 + … cents."""
    for number in range(CLIENTS):
        client_id = call("clients/add", details={"name": f"Client {number}", "limit": LARGEST})
        stages = [
            {"row": i, "details": {"title": f"Stage {i}", "fee": LARGEST, "due": f"{2040 - i}-06-01"}}
            for i in range(STAGES)
        ]
        call("commissions/add", commission={"client_id": client_id, "title": "Book", "stages": stages})
        first = call("clients/one", id=client_id)["commissions"][0]["stages"][0]
        call("work/start", seen=first["terms"])
        for cents in range(1, PAYMENTS + 1):
            receipt = {"amount": Decimal(cents) / 100, "received_on": "2020-01-01", "reference": ""}
            call("payments/record", client_id=client_id, receipt=receipt)


def repeat():
    """Confirms each of many equal payments, with the longest references, against all before it."""
    client_id = call("clients/add", details={"name": "W" * 100, "limit": 0})
    for number in range(REPEATS):
        receipt = {"amount": LARGEST, "received_on": "2020-01-01", "reference": f"{number:W>100}"}
        began = time.monotonic()
        shown = call("repeats/lookalikes", client_id=client_id, receipt=receipt)
        assert len(shown) == number
        call("payments/record", client_id=client_id, receipt=receipt, confirmed=shown)
    print(f"the last repeat took {time.monotonic() - began:.2f} s")
    assert call("clients/one", id=client_id)["account"]["paid"] == LARGEST * REPEATS


def check():
    began = time.monotonic()
    board = call("queue/board")
    print(f"the queue took {time.monotonic() - began:.2f} s")
    held = board["held"]
    assert (len(board["ready"]), len(board["in_progress"])) == (0, CLIENTS)
    assert len(held) == CLIENTS * (STAGES - 1)
    assert [card["due"] for card in held] == sorted(card["due"] for card in held)
    assert {card["payment_to_release"] for card in held} == {LARGEST - Decimal("0.15")}
    assert len(call("payments/list")) == CLIENTS * PAYMENTS


server = start_server()
try:
    call("account/sign_in", email="ida@example.com", password="a-password")
    fill()
    server.kill()
    server.wait()
    server = start_server()
    check()
    repeat()
except urllib.error.HTTPError as refusal:
    raise SystemExit(f"{refusal.url}: {refusal.code} {refusal.read().decode()}")
finally:
    server.kill()
    server.wait()
