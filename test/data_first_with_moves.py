#!/usr/bin/env python3
"""Opens data that the first release with moves saved, where Fox's payment was moved to Owl, and enters it for Fox again."""
import urllib.error

from harness import call, paid, studio

with studio("data_first_with_moves.tar.gz"):
    fox = call("clients/list")[0]["id"]
    receipt = {"amount": 500, "received_on": "2026-12-24", "reference": "INV-7"}
    try:
        call("payments/record", client_id=fox, receipt=receipt)
    except urllib.error.HTTPError as refusal:
        assert "possible_repeat" in refusal.read().decode()
    assert paid() == [0, 500, 0]

    shown = call("repeats/lookalikes", client_id=fox, receipt=receipt)
    assert [(other["receipt"], other["moved_to"]) for other in shown] == [(receipt, "Owl")]
    assert call("payments/record", client_id=fox, receipt=receipt, confirmed=shown) == ["Cover"]
    assert paid() == [500, 500, 0]
    assert call("history/list", client_id=fox)[0]["what"].endswith("confirmed as separate")
