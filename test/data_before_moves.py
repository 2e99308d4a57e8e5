#!/usr/bin/env python3
"""Opens data that the release before moves saved, where Fox has a payment and a void one, and moves the first."""
from harness import call, paid, studio


def rows():
    listed = call("payments/list")
    return [(row["client"], row["receipt"]["reference"], row["is_void"], row.get("moved_to")) for row in listed]


def lines(client):
    return [line["what"] for line in call("history/list", client_id=client["id"])]


with studio("data_before_moves.tar.gz") as server:
    fox, owl = call("clients/list")
    assert (fox["account"]["paid"], owl["account"]["paid"]) == (500, 0)
    assert rows() == [("Fox", "INV-7", False, None), ("Fox", "INV-6", True, None)]
    saved_lines = [
        "Voided a payment of $500.00 (2026-12-24, INV-6)",
        "Recorded a payment of $500.00 (2026-12-24, INV-7), confirmed as separate",
        "Recorded a payment of $500.00 (2026-12-24, INV-6)",
        "Set the limit to $1,000.00",
    ]
    assert lines(fox) == saved_lines

    row = call("payments/list")[0]
    assert call("payments/move", id=row["id"], seen=row["receipt"], to_id=owl["id"], reason="") == ["Map"]
    server.restart()
    assert paid() == [0, 500]
    assert rows() == [("Owl", "INV-7", False, None), ("Fox", "INV-7", True, "Owl"), ("Fox", "INV-6", True, None)]
    assert lines(fox) == ["Moved a payment of $500.00 (2026-12-24, INV-7) to Owl"] + saved_lines
    assert lines(owl)[0] == "Moved a payment of $500.00 (2026-12-24, INV-7) here from Fox"
