#!/usr/bin/env python3
"""Fills the built server with years of work at the largest fees, kills it, and checks its figures."""
import time
from decimal import Decimal

from harness import call, studio

CLIENTS, STAGES, PAYMENTS, REPEATS, LONG_JOB = 100, 20, 5, 200, 5000
FINISHED, MOVES = 500, 500
LARGEST = Decimal("999999999.99")


def fill():
    """Each client has one stage started, which uses their whole limit, and has paid 1 + 2 + … cents."""
    for number in range(CLIENTS):
        client_id = call("clients/add", details={"name": f"Client {number}", "limit": LARGEST})
        stages = [
            {"row": i, "details": {"title": f"Stage {i}", "fee": LARGEST, "due": f"{2040 - i}-06-01"}}
            for i in range(STAGES)
        ]
        call("commissions/add", commission={"client_id": client_id, "title": "Book", "stages": stages})
        first = call("clients/one", id=client_id)["commissions"][0]["stages"][0]
        call("work/start", seen=first["terms"])
        for cents in range(1, PAYMENTS + 1):
            receipt = {"amount": Decimal(cents) / 100, "received_on": "2020-01-01", "reference": ""}
            call("payments/record", client_id=client_id, receipt=receipt)


def repeat():
    """Confirms each of many equal payments, with the longest references, against all before it."""
    client_id = call("clients/add", details={"name": "W" * 100, "limit": 0})
    for number in range(REPEATS):
        receipt = {"amount": LARGEST, "received_on": "2020-01-01", "reference": f"{number:W>100}"}
        began = time.monotonic()
        shown = call("repeats/lookalikes", client_id=client_id, receipt=receipt)
        assert len(shown) == number
        call("payments/record", client_id=client_id, receipt=receipt, confirmed=shown)
    print(f"the last repeat took {time.monotonic() - began:.2f} s")
    assert call("clients/one", id=client_id)["account"]["paid"] == LARGEST * REPEATS


def check():
    began = time.monotonic()
    board = call("queue/board")
    print(f"the queue took {time.monotonic() - began:.2f} s")
    held = board["held"]
    assert (len(board["ready"]), len(board["in_progress"])) == (0, CLIENTS)
    assert len(held) == CLIENTS * (STAGES - 1)
    assert [card["due"] for card in held] == sorted(card["due"] for card in held)
    assert {card["payment_to_release"] for card in held} == {LARGEST - Decimal("0.15")}
    assert len(call("payments/list")) == CLIENTS * PAYMENTS


def timed(name, **arguments):
    began = time.monotonic()
    reply = call(name, **arguments)
    print(f"{name} took {time.monotonic() - began:.2f} s")
    return reply


def check_schedules():
    """Adds a client with one very long job, whose planned starts put it in reverse order."""
    client_id = call("clients/add", details={"name": "Long job", "limit": 0})
    for first in range(0, LONG_JOB, 100):
        stages = [
            {"row": i, "details": {"title": f"{i:W>120}", "fee": LARGEST, "due": "9999-12-31", "planned_start": f"{9999 - i}-01-01"}}
            for i in range(first, first + 100)
        ]
        call("commissions/add", commission={"client_id": client_id, "title": "W" * 120, "stages": stages})

    rows = timed("schedules/of_client", client_id=client_id)["rows"]
    assert [row["stage"]["title"] for row in rows] == [f"{i:W>120}" for i in reversed(range(LONG_JOB))]
    assert [row["running_total"] for row in rows] == [LARGEST * (i + 1) for i in range(LONG_JOB)]

    chase = timed("schedules/to_chase")
    assert (len(chase["held"]), len(chase["schedules"])) == (CLIENTS * (STAGES - 1) + LONG_JOB, CLIENTS + 1)

    upcoming = [row["installment"] for row in timed("schedules/coming_up")]
    assert [row["date"] for row in upcoming] == sorted(row["date"] for row in upcoming)
    fees = LARGEST * (CLIENTS * STAGES + LONG_JOB)
    assert sum(row["amount"] for row in upcoming) == fees - CLIENTS * Decimal("0.15")


def check_moves():
    """Moves the last of the repeats to the long job, where it releases every stage, and then back."""
    ids = {client["name"]: client["id"] for client in call("clients/list")}
    for name, releases, resembles in [("Long job", LONG_JOB, 0), ("W" * 100, 0, REPEATS - 1)]:
        row = timed("payments/list")[0]
        shown = call("repeats/lookalikes", client_id=ids[name], receipt=row["receipt"], own_id=row["id"])
        move = {"id": row["id"], "seen": row["receipt"], "to_id": ids[name], "reason": "W" * 300}
        released = timed("payments/move", **move, confirmed=shown)
        assert (len(released), len(shown)) == (releases, resembles)
        received = sum(client["account"]["paid"] for client in call("clients/list"))
        assert received == LARGEST * REPEATS + CLIENTS * Decimal("0.15")


def check_long_trail():
    """Passes one payment round the clients, the first of whom is still asked about it."""
    ids = [client["id"] for client in call("clients/list")]
    receipt = {"amount": 7, "received_on": "2020-01-01", "reference": ""}
    call("payments/record", client_id=ids[0], receipt=receipt)
    for number in range(1, MOVES):
        [shown] = call("repeats/lookalikes", client_id=ids[0], receipt=receipt)
        call("payments/move", id=shown["id"], seen=receipt, to_id=ids[number % CLIENTS], reason="")
    [shown] = timed("repeats/lookalikes", client_id=ids[0], receipt=receipt)
    assert shown["moved_to"] == f"Client {CLIENTS - 1}"
    call("payments/void", id=shown["id"], seen=receipt, reason="")


def check_finished():
    """Adds a client who owes for many finished commissions, each due before the one added before it."""
    client_id = call("clients/add", details={"name": "Slow payer", "limit": LARGEST})
    for i in range(FINISHED):
        stages = [{"row": 0, "details": {"title": "Art", "fee": 10, "due": f"{2026 - i}-01-01"}}]
        call("commissions/add", commission={"client_id": client_id, "title": f"{i:W>120}", "stages": stages})
    for commission in call("clients/one", id=client_id)["commissions"]:
        terms = commission["stages"][0]["terms"]
        call("work/start", seen=terms)
        call("work/deliver", seen=terms | {"status": "started"})
    call("payments/record", client_id=client_id, receipt={"amount": 14, "received_on": "2020-01-01", "reference": ""})

    schedule = timed("schedules/of_client", client_id=client_id)
    assert [line["amount"] for line in schedule["debts"]] == [0, 6] + [10] * (FINISHED - 3) + [0]
    theirs = [row["installment"] for row in timed("schedules/coming_up") if row["client_id"] == client_id]
    assert [row["amount"] for row in theirs] == [6] + [10] * (FINISHED - 2)


with studio() as server:
    fill()
    server.restart()
    check()
    check_long_trail()
    repeat()
    check_schedules()
    check_moves()
    check_finished()
