#!/usr/bin/env python3
"""Replays a long day through the example's reports.

Routines that scanned a table for each change would take hours on it.
"""
import collections
import random

import tool

CHANGES = 200_000
rng = random.Random(7)


def delivery(action, waybill, depot, customer, sku, cartons):
    return (action, "deliveries", waybill, f"depot {depot}", f"shop {customer}", f"sku {sku}", cartons)


opening = [("add", "depots", f"depot {n}", f"territory {n % 6}") for n in range(40)]
prices = [rng.randint(500, 30_000) for _ in range(200)]
opening += [("add", "products", f"sku {n}", price) for n, price in enumerate(prices)]

day, deliveries, returned = [], [], collections.Counter()
while len(day) < CHANGES:
    roll = rng.random()
    if roll < 0.0005:
        sku = rng.randrange(len(prices))
        day.append(("remove", "products", f"sku {sku}", prices[sku]))
        prices[sku] += 100
        day.append(("add", "products", f"sku {sku}", prices[sku]))
    elif roll < 0.1 and deliveries:
        waybill, cartons = rng.choice(deliveries)[0], rng.randint(1, 5)
        returned[waybill] += cartons
        day.append(("add", "returns", waybill, "damaged", cartons))
    elif roll < 0.2 and deliveries:
        at = rng.randrange(len(deliveries))
        deliveries[at], deliveries[-1] = deliveries[-1], deliveries[at]
        day.append(delivery("remove", *deliveries.pop()))
    else:
        customer = rng.randrange(CHANGES // 10)
        row = (len(day), customer % 40, customer, rng.randrange(len(prices)), rng.randint(1, 200))
        deliveries.append(row)
        day.append(delivery("add", *row))


def replay(name):
    replayed = tool.replay(tool.example(name), day, opening, check_every=CHANGES // 2, timeout=120)
    assert replayed.count == len(day)
    return replayed.reports


def expect_naira(lines, heading, expected):
    found = {line[heading]: line["naira"] for line in lines}
    assert found == {f"{heading} {n}": f"{naira:,}" for n, naira in expected.items()}, found


territory_sales, depot_net, territory_net = (collections.Counter() for _ in range(3))
for waybill, depot, _, sku, cartons in deliveries:
    net = (cartons - returned[waybill]) * prices[sku]
    territory_sales[depot % 6] += cartons * prices[sku]
    depot_net[depot] += net
    territory_net[depot % 6] += net

expect_naira(replay("reports.sql")["territory_sales"], "territory", territory_sales)
reports = replay("net.sql")
expect_naira(reports["depot_net"], "depot", depot_net)
expect_naira(reports["territory_net"], "territory", territory_net)
