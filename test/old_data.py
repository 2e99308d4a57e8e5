#!/usr/bin/env python3
"""Opens data that the release before schedules saved, which has Fox's book and a payment from Owl."""
import pathlib
import tarfile

from harness import call, start_server

with tarfile.open(pathlib.Path(__file__).with_name("before_schedules.tar.gz")) as archive:
    archive.extractall()

server = start_server()
try:
    call("account/sign_in", email="ida@example.com", password="a-password")
    fox, owl = call("clients/list")
    assert (fox["name"], owl["account"]["paid"]) == ("Fox", 50)

    schedule = call("schedules/of_client", client_id=fox["id"])
    assert [(row["stage"]["title"], row["payment"], row["running_total"]) for row in schedule["rows"]] == [
        ("Sketches", 0, 0),
        ("Storyboard", 1000, 1000),
        ("Final art", 4000, 5000),
        ("Cover", 1000, 6000),
    ]
    assert all(row["stage"].get("planned_start") is None for row in schedule["rows"])
    assert (schedule["balance"], schedule["balance_date"]) == (2000, "2027-07-15")

    studio = call("studio/current")
    assert (studio["currency"], studio["is_currency_fixed"]) == ("usd", True)
finally:
    server.kill()
    server.wait()
