#!/usr/bin/env python3
"""Replays a long day through the example's reports.

Routines that scanned a table for each change would take hours on it.
"""
import collections
import os
import random
import subprocess

CHANGES = 200_000
rng = random.Random(7)

opening = [f"add,depots,depot {n},territory {n % 6}" for n in range(40)]
prices = [rng.randint(500, 30_000) for _ in range(200)]
opening += [f"add,products,sku {n},{price}" for n, price in enumerate(prices)]

day, deliveries, returned = [], [], collections.Counter()
while len(day) < CHANGES:
    roll = rng.random()
    if roll < 0.0005:
        sku = rng.randrange(len(prices))
        day.append(f"remove,products,sku {sku},{prices[sku]}")
        prices[sku] += 100
        day.append(f"add,products,sku {sku},{prices[sku]}")
    elif roll < 0.1 and deliveries:
        waybill, cartons = rng.choice(deliveries)[0], rng.randint(1, 5)
        returned[waybill] += cartons
        day.append(f"add,returns,{waybill},damaged,{cartons}")
    elif roll < 0.2 and deliveries:
        at = rng.randrange(len(deliveries))
        deliveries[at], deliveries[-1] = deliveries[-1], deliveries[at]
        day.append("remove,deliveries,{},depot {},shop {},sku {},{}".format(*deliveries.pop()))
    else:
        customer = rng.randrange(CHANGES // 10)
        row = (len(day), customer % 40, customer, rng.randrange(len(prices)), rng.randint(1, 200))
        deliveries.append(row)
        day.append("add,deliveries,{},depot {},shop {},sku {},{}".format(*row))

for name, lines in [("opening.csv", opening), ("day.csv", day)]:
    with open(name, "w") as file:
        file.write("\n".join(lines))


def replay(name):
    """Returns the lines that are printed, with single spaces."""
    reports = os.path.join(os.path.dirname(__file__), "..", "example", name)
    options = ["--opening", "opening.csv", "--check-every", str(CHANGES // 2)]
    command = [os.environ["PROGRAM"], "replay", reports, "day.csv", *options]
    output = subprocess.run(command, stdout=subprocess.PIPE, text=True, check=True, timeout=120).stdout
    assert f"Replayed {len(day):,} changes." in output
    return [" ".join(line.split()) for line in output.splitlines()]


naira = sum(cartons * prices[sku] for _, depot, _, sku, cartons in deliveries if depot % 6 == 0)
assert f"territory 0 {naira:,}" in replay("reports.sql")

net = collections.Counter()
for waybill, depot, _, sku, cartons in deliveries:
    for group in [f"depot {depot}", f"territory {depot % 6}"]:
        net[group] += (cartons - returned[waybill]) * prices[sku]
assert {f"{group} {naira:,}" for group, naira in net.items()} <= set(replay("net.sql"))
