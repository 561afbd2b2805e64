#!/usr/bin/env python3
"""Has a handheld fill its quota around the manager's rulings, and expects the lists to answer."""
from harness import add_device, add_place, call, listed, record, server, timed, upload


def report(number, second, bar, **label):
    load = {"from": "store", "to": bar, "product": f"{bar}-wine", "quantity": 1}
    return record(number, second, "transfer", **load, **label)


def rule(ruling, *names):
    reports = [{"device": device, "number": number} for device, number in names]
    call("POST", "/rulings", {"id": ruling, "reports": reports}, status=204)


def expect_listed(bar, transfers, doubles, moves):
    assert len(listed(f"/transfers?place={bar}")) == transfers
    assert len(listed(f"/doubles?place={bar}")) == doubles
    assert [item["moves"] for item in listed(f"/decisions?place={bar}")] == moves


with server():
    for place in ["store", "stuck", "fickle"]:
        add_place(place)
    store, stuck, fickle = (add_device(place, place) for place in ["store", "stuck", "fickle"])
    upload(store, [record(1, 0, "delivery", product="fickle-wine", quantity=1_000_000)])

    # One docket is logged 20,000 times. 4,000 of them are ruled on, and each could be a double.
    for first in range(1, 4001, 20):
        upload(stuck, [report(n, 9, "stuck", trip="a") for n in range(first, first + 20)])
        rule(f"stuck-{first}", *[("stuck", n) for n in range(first, first + 20)])
    upload(stuck, [report(n, 9, "stuck", trip="a") for n in range(4001, 20_001)])
    upload(store, [report(n, 2700, "stuck") for n in range(2, 502)])
    expect_listed("stuck", 200 + 16_000 + 500, 500, [])

    # One ruled report is corrected 19,000 times over, and the manager sees that before confirming.
    upload(store, [report(502, 2700, "fickle")])
    upload(fickle, [report(1, 2700, "fickle")])
    rule("fickle", ("fickle", 1))
    voids = [record(n, 2700, "void", record=1) for n in range(2, 38_001, 2)]
    upload(fickle, voids + [report(n, 2700, "fickle") for n in range(3, 38_002, 2)])
    upload(fickle, [record(38_002, 2799, "sale", product="fickle-wine", quantity=2)])
    [suggestion] = listed("/suggestions?place=fickle")
    timed("POST", f"/suggestions/{suggestion['id']}/confirm", {"quantity": 1}, status=204)
    expect_listed("fickle", 1, 0, [1])

    # Its partner is ruled to have gone the next day.
    later = record(0, 86_400, "check_in")["at"]
    parted = {"id": "later", "reports": [{"device": "store", "number": 502}]}
    call("POST", "/rulings", {**parted, "left": later, "arrived": later}, status=204)
    expect_listed("fickle", 2, 0, [1])

    for ruling in ["fickle", "later"]:
        call("DELETE", f"/rulings/{ruling}", status=204)
    expect_listed("fickle", 19_000, 0, [1])

    # A void parts one of 20,000 trolleys that the manager saw, and another is ruled on.
    add_place("busy")
    busy, runner = add_device("busy", "busy"), add_device("runner", None)
    upload(store, [record(503, 2700, "delivery", product="busy-wine", quantity=1_000_000)])
    upload(store, [report(504, 8700, "busy")])
    upload(runner, [report(1, 7300, "busy")])
    upload(busy, [report(n, 6000, "busy") for n in range(1, 20_001)])
    upload(busy, [record(20_001, 7000, "sale", product="busy-wine", quantity=20_001)])
    [suggestion] = listed("/suggestions?place=busy")
    timed("POST", f"/suggestions/{suggestion['id']}/confirm", {"quantity": 1}, status=204)
    upload(runner, [record(2, 8000, "void", record=1)])
    rule("as-listed", ("busy", 2))
    expect_listed("busy", 20_001, 1, [1])
    rule("joined", ("busy", 3), ("busy", 4))
    expect_listed("busy", 20_000, 1, [1])

    # 200 trolleys are ruled on as they're listed, and 19,000 earlier reports then vie for theirs.
    add_place("eager")
    eager, early = add_device("eager", "eager"), add_device("eager-2", "eager")
    upload(store, [report(n, 9000, "eager") for n in range(505, 705)])
    upload(eager, [report(n, 9000, "eager") for n in range(1, 201)])
    for n in range(1, 201):
        rule(f"eager-{n}", ("store", 504 + n), ("eager", n))
    upload(early, [report(n, 8900, "eager") for n in range(1, 19_001)])
    expect_listed("eager", 19_200, 200, [])
