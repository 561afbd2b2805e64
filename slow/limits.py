#!/usr/bin/env python3
"""Fills one device's quotas with the largest records, all on one route, and calls each route.

Set PROGRAM to the built server, DATABASE_URL to an empty database, and PORT and URL to where the
server should listen."""
import pathlib
import sys

sys.path.append(str(pathlib.Path(__file__).resolve().parent.parent / "test"))
from harness import add_device, add_place, call, listed, record, server, timed

STORE, BAR, PRODUCT = "s" * 40, "b" * 40, "p" * 40
MOST = 1_000_000_000


def transfer(number):
    load = {"from": STORE, "to": BAR, "product": PRODUCT, "quantity": MOST}
    return record(number, number, "transfer", trip=f"{number:040}", **load)


def sale(number):
    return record(number, number, "sale", product=PRODUCT, quantity=MOST)


def upload(token, records, status=200):
    return call("POST", "/records", {"records": list(records)}, token, status)


with server():
    add_place(STORE)
    add_place(BAR)
    store, bar = add_device(STORE, STORE), add_device(BAR, BAR)

    upload(bar, map(sale, range(1, 1002)), status=400)
    for first in range(1, 20_001, 1000):
        upload(bar, map(transfer, range(first, first + 1000)))
    upload(bar, [transfer(20_001)], status=409)
    for first in range(20_001, 200_001, 1000):
        upload(bar, map(sale, range(first, first + 1000)))
    upload(bar, [sale(200_001)], status=409)
    upload(bar, [sale(200_000)])
    upload(store, [record(MOST, 20_001, "count", product=PRODUCT, quantity=MOST)])

    assert call("GET", "/progress", token=bar)["last_number"] == 200_000
    assert listed("/devices")[1]["progress"]["gaps"] == [{"first": 1, "last": MOST - 1}]
    assert [item["quantity"] for item in listed("/balances")] == [-160_000 * MOST, MOST]
    assert len(listed("/transfers")) == 20_000
    assert {item["status"] for item in listed("/discrepancies")} == {"waiting"}

    [suggestion] = [item for item in listed("/suggestions") if item["to"] == BAR]
    timed("POST", f"/suggestions/{suggestion['id']}/confirm", {"quantity": MOST}, status=204)
    assert listed("/decisions")[0]["moves"] == MOST
