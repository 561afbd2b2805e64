#!/usr/bin/env python3
"""Has handhelds upload the records that are costliest to make sense of, within their quotas, and
expects each of the manager's lists to answer."""
from harness import flood, listed, record, server

MOST = 1_000_000_000


def expect_listed(place, balances, discrepancies, suggestions):
    assert len(listed(f"/balances?place={place}")) == balances
    assert len(listed(f"/discrepancies?place={place}")) == discrepancies
    assert len(listed(f"/suggestions?place={place}")) == suggestions


def trolley(number, source, to, product, quantity):
    return record(
        number, number, "transfer", to=to, product=product, quantity=quantity, **{"from": source}
    )


with server():
    stocked = enumerate(["ale", "cider", "gin"], 1)
    flood("store", [record(n, 0, "delivery", product=name, quantity=MOST) for n, name in stocked])

    # Each trolley is too small, and each suggestion's window has all of the earlier ones.
    sales = [record(n, n, "sale", product="ale", quantity=2) for n in range(2, 40_001, 2)]
    flood("thirsty", [trolley(n, "store", "thirsty", "ale", 1) for n in range(1, 40_000, 2)] + sales)
    expect_listed("thirsty", 1, 20_000, 20_000)

    # The clock has stopped, so every suggestion has the same window.
    sales = [record(n, 9, "sale", product="cider", quantity=2) for n in range(1, 80_000, 2)]
    deliveries = [record(n, 9, "delivery", product="cider", quantity=1) for n in range(2, 80_001, 2)]
    flood("stopped", sales + deliveries)
    expect_listed("stopped", 1, 40_000, 40_000)

    # Every count is over or short, and the last 20,000 records are trolleys on the same shelf.
    counts = [record(n, n, "count", product="gin", quantity=n % 2) for n in range(1, 180_001)]
    late = [trolley(n, "store", "counter", "gin", 1) for n in range(180_001, 200_001)]
    flood("counter", counts + late)
    expect_listed("counter", 1, 179_999, 89_999)

    # Every record follows a gap, and is of a new product.
    sales = [record(2 * n, n, "sale", product=f"drink-{n}", quantity=1) for n in range(1, 200_001)]
    flood("patchy", sales)
    expect_listed("patchy", 200_000, 200_000, 0)
