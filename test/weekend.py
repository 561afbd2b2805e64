#!/usr/bin/env python3
"""Plays out a festival of 30 bars and some 300,000 records, uploads them shuffled and repeated
from many threads, and compares the service's answers with what really happened."""
import collections
import concurrent.futures
import random

from harness import add_device, add_place, call, listed, record, server, timed

BARS = [f"bar-{n}" for n in range(30)]
PRODUCTS = [f"drink-{n}" for n in range(10)]
HOURS = 36

rng = random.Random(1)
stock = collections.Counter()
logs = collections.defaultdict(list)
trolleys = 0


def log(device, second, kind, **fields):
    logs[device].append((second, kind, fields))


def restock(bar, product, second):
    global trolleys
    trolleys += 1
    quantity = rng.choice([72, 96, 120])
    stock["store", product] -= quantity
    stock[bar, product] += quantity
    witnesses = [("store", 0), (f"runner-{rng.randrange(8)}", 200), (bar, 600)]
    load = {"from": "store", "to": bar, "product": product, "quantity": quantity}
    for device, delay in rng.sample(witnesses, rng.randint(1, 3)):
        log(device, second + delay, "transfer", **load)


def play():
    for product in PRODUCTS:
        stock["store", product] = 100_000
        log("store", 0, "delivery", product=product, quantity=100_000)
    for hour in range(HOURS):
        for bar in BARS:
            for product in PRODUCTS:
                if stock[bar, product] < 60:
                    restock(bar, product, hour * 3600 + rng.randint(1, 300))
                for _ in range(27):
                    quantity = rng.randint(1, 2)
                    stock[bar, product] -= quantity
                    second = hour * 3600 + rng.randrange(1000, 3600)
                    log(bar, second, "sale", product=product, quantity=quantity)

    # One trolley goes unlogged, and seven of another drink are stolen.
    stock["store", "drink-0"] -= 48
    stock["bar-3", "drink-0"] += 48
    stock["store", "drink-1"] -= 7
    for (place, product), quantity in stock.items():
        log(place, HOURS * 3600, "count", product=product, quantity=quantity)
    for device in logs:
        log(device, (HOURS + 1) * 3600, "check_in")


def upload_everything():
    batches = []
    for device, entries in logs.items():
        token = add_device(device, None if device.startswith("runner") else device)
        entries.sort(key=lambda entry: entry[0])
        records = [record(n, at, kind, **fields) for n, (at, kind, fields) in enumerate(entries, 1)]
        rng.shuffle(records)
        batches += [(token, records[at : at + 1000]) for at in range(0, len(records), 1000)]
    batches += rng.sample(batches, 20)
    rng.shuffle(batches)

    def send(batch):
        token, records = batch
        receipt = call("POST", "/records", {"records": records}, token)
        assert receipt == {"saved": len(records), "refused": [], "conflicts": []}, receipt

    with concurrent.futures.ThreadPoolExecutor(16) as pool:
        list(pool.map(send, batches))


def columns(path, *names):
    return [tuple(item[name] for name in names) for item in listed(path)]


play()
with server():
    for place in ["store"] + BARS:
        add_place(place)
    upload_everything()

    balances = columns("/balances", "place", "product", "quantity")
    assert balances == sorted((*shelf, quantity) for shelf, quantity in stock.items())
    assert len(listed("/transfers")) == trolleys

    [(suggestion, *load)] = columns("/suggestions", "id", "from", "to", "product", "quantity")
    assert load == ["store", "bar-3", "drink-0", 48], load
    timed("POST", f"/suggestions/{suggestion}/confirm", {"quantity": 48}, status=204)

    found = columns("/discrepancies", "place", "product", "quantity", "status")
    assert found == [("store", "drink-1", 7, "loss")], found
