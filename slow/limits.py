#!/usr/bin/env python3
"""Fills one device's quotas with the largest records, all on one route, and calls each route.
Then has as many reports as a device may send take a confirmation's place, among as many counts.

Set PROGRAM to the built server, DATABASE_URL to an empty database, and PORT and URL to where the
server should listen."""
import pathlib
import sys

sys.path.append(str(pathlib.Path(__file__).resolve().parent.parent / "test"))
from harness import add_device, add_place, call, listed, record, server, timed, upload

STORE, BAR, PRODUCT = "s" * 40, "b" * 40, "p" * 40
MOST = 1_000_000_000


def transfer(number):
    load = {"from": STORE, "to": BAR, "product": PRODUCT, "quantity": MOST}
    return record(number, number, "transfer", trip=f"{number:040}", **load)


def sale(number):
    return record(number, number, "sale", product=PRODUCT, quantity=MOST)


def expect_refused(token, batch, status):
    call("POST", "/records", {"records": batch}, token, status)


with server():
    add_place(STORE)
    add_place(BAR)
    store, bar = add_device(STORE, STORE), add_device(BAR, BAR)

    expect_refused(bar, [sale(n) for n in range(1, 1002)], 400)
    upload(bar, [transfer(n) for n in range(1, 20_001)])
    expect_refused(bar, [transfer(20_001)], 409)
    upload(bar, [sale(n) for n in range(20_001, 200_001)])
    expect_refused(bar, [sale(200_001)], 409)
    upload(bar, [sale(200_000)])
    upload(store, [record(MOST, 20_001, "count", product=PRODUCT, quantity=MOST)])

    assert call("GET", "/progress", token=bar)["last_number"] == 200_000
    assert listed("/devices")[1]["progress"]["gaps"] == [{"first": 1, "last": MOST - 1}]
    assert [item["quantity"] for item in listed("/balances")] == [-160_000 * MOST, MOST]
    assert len(listed("/transfers")) == 20_000
    assert {item["status"] for item in listed("/discrepancies")} == {"waiting"}
    for device in [STORE, BAR]:
        timed("POST", f"/devices/{device}/retire", status=204)
    statuses = {item["status"] for item in listed("/discrepancies")}
    assert statuses == {"likely_transfer", "unexplained"}

    [suggestion] = [item for item in listed("/suggestions") if item["to"] == BAR]
    timed("POST", f"/suggestions/{suggestion['id']}/confirm", {"quantity": MOST}, status=204)
    assert listed("/decisions")[0]["moves"] == MOST

    # The largest ruling, and a confirmation that keeps all of its route's reports.
    names = [{"device": BAR, "number": number} for number in range(1, 21)]
    at = record(0, 1, "check_in")["at"]
    ruling = {"id": "r" * 40, "reports": names, "quantity": MOST, "left": at, "arrived": at}
    call("DELETE", f"/decisions/{suggestion['id']}", status=204)
    timed("POST", "/rulings", ruling, status=204)
    assert len(listed("/transfers")) == 19_981 and listed("/doubles") == []
    assert [item["is_lapsed"] for item in listed("/rulings")] == [False]
    [suggestion] = [item for item in listed("/suggestions") if item["to"] == BAR]
    timed("POST", f"/suggestions/{suggestion['id']}/confirm", {"quantity": MOST}, status=204)
    timed("DELETE", f"/rulings/{ruling['id']}", status=204)
    assert listed("/decisions")[0]["moves"] == MOST

    # Any of the cellar's counts might show that any of the runner's trolleys had left by then.
    for place in ["cellar", "tent"]:
        add_place(place)
    cellar, tent = add_device("cellar", "cellar"), add_device("tent", "tent")
    runner = add_device("runner", None)
    upload(cellar, [record(1, 0, "delivery", product="gin", quantity=MOST)])
    upload(tent, [record(1, 300_000, "sale", product="gin", quantity=20_000)])
    [suggestion] = listed("/suggestions?product=gin")
    timed("POST", f"/suggestions/{suggestion['id']}/confirm", {"quantity": 20_000}, status=204)

    load = {"from": "cellar", "to": "tent", "product": "gin", "quantity": 1}
    reports = [record(n, 300_060, "transfer", **load) for n in range(1, 20_001)]
    counts = [record(n, n, "count", product="gin", quantity=MOST) for n in range(2, 200_001)]
    upload(runner, reports)
    upload(cellar, counts)
    assert [item["quantity"] for item in listed("/balances?product=gin")] == [MOST - 20_000, 0]
    assert listed("/discrepancies?product=gin") == []
