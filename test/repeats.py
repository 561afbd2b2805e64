#!/usr/bin/env python3
"""Has handhelds fill their quotas with one docket or with corrections, and expects the manager's
lists to answer."""
from harness import add_place, flood, listed, record, server


def reports(numbers, second, **label):
    load = {"from": "store", "to": "stuck", "product": "wine", "quantity": 1}
    return [record(n, second, "transfer", **load, **label) for n in numbers]


with server():
    # One docket is logged 19,000 times, and each could take a report from any of 1,000 pairs.
    add_place("stuck")
    flood("store", reports(range(1, 1001), 9) + reports(range(1001, 1501), 10, trip="b"))
    flood("stuck", reports(range(1, 1001), 9) + reports(range(1001, 20_001), 10, trip="a"))
    assert len(listed("/transfers")) == 20_000

    # One count is corrected 99,999 times, each time in place of the last.
    counts = [record(n, 9, "count", product="rum", quantity=n) for n in range(1, 200_000, 2)]
    flood("fickle", counts + [record(n, n, "void", record=n - 1) for n in range(2, 200_000, 2)])
    [balance] = listed("/balances?place=fickle")
    assert (balance["quantity"], balance["counted_at"]) == (199_999, "2024-06-28T00:00:09.000Z")
