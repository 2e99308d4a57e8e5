#!/usr/bin/env python3
"""Opens data that the release before schedules saved, which has Fox's book and a payment from Owl."""
from harness import call, studio

with studio("data_before_schedules.tar.gz"):
    fox, owl = call("clients/list")
    assert (fox["name"], owl["account"]["paid"]) == ("Fox", 50)

    schedule = call("schedules/of_client", client_id=fox["id"])
    assert [(row["stage"]["title"], row["payment"], row["running_total"]) for row in schedule["rows"]] == [
        ("Sketches", 0, 0),
        ("Storyboard", 1000, 1000),
        ("Final art", 4000, 5000),
        ("Cover", 1000, 6000),
    ]
    assert all(row["stage"].get("planned_start") is None for row in schedule["rows"])
    assert (schedule["balance"], schedule["balance_date"]) == (2000, "2027-07-15")

    settings = call("studio/current")
    assert (settings["currency"], settings["is_currency_fixed"]) == ("usd", True)
