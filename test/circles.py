#!/usr/bin/env python3
"""Replays a long day through reports whose joins form a circle, so that a routine can go either way.

Each takes a few seconds. The wrong way round takes minutes.
"""
import tool

TABLES = """
CREATE TABLE depots (depot INT, territory INT);
CREATE TABLE customers (customer INT, state INT);
CREATE TABLE products (sku INT, category INT);
CREATE TABLE prices (state INT, sku INT, kobo INT);
CREATE TABLE deliveries (waybill INT, depot INT, customer INT, sku INT);
CREATE TABLE returns (id INT, waybill INT, customer INT, cartons INT);
CREATE TABLE swaps (returned INT, replacement INT);
"""

REFUNDS = """
CREATE VIEW r AS SELECT category, SUM(cartons * kobo) FROM customers c
JOIN returns r ON r.customer = c.customer JOIN deliveries d ON d.waybill = r.waybill
JOIN products q ON q.sku = d.sku JOIN prices p ON p.sku = d.sku AND p.state = c.state
GROUP BY category;
"""

LOCAL_SWAPS = """
CREATE VIEW r AS SELECT COUNT(*) FROM swaps
JOIN deliveries a ON a.waybill = returned JOIN depots p ON p.depot = a.depot
JOIN deliveries b ON b.waybill = replacement JOIN depots q ON q.depot = b.depot
WHERE p.territory = q.territory;
"""

NEXT_IN_STATE = """
CREATE VIEW nexts AS SELECT waybill + 1 AS next, customer FROM deliveries;
CREATE VIEW r AS SELECT COUNT(*) FROM nexts a JOIN deliveries b ON b.waybill = next
JOIN customers p ON p.customer = a.customer JOIN customers q ON q.customer = b.customer
WHERE p.state = q.state;
"""

day = [("add", "depots", d, d % 6) for d in range(12)]
day += [("add", "customers", c, c % 6) for c in range(40_000)]
day += [("add", "products", p, p % 9) for p in range(20_000)]
day += [("add", "prices", p % 6, p // 6, 500 + p) for p in range(120_000)]
refunds = [0] * 9
for w in range(130_000):
    customer, sku = w % 40_000, w % 20_000
    day.append(("add", "deliveries", w, w % 12, customer, sku))
    if w % 10 == 9:
        day += [("add", "returns", w, w, customer, 1), ("add", "swaps", w - 1 - w % 7, w)]
        refunds[sku % 9] += 500 + 6 * sku + customer % 6
assert (refunds[0], refunds[8]) == (84_365_348, 84_273_753)

EXPECTED = {
    REFUNDS: [{"category": str(category), "sum": f"{kobo:,}"} for category, kobo in enumerate(refunds)],
    LOCAL_SWAPS: [{"count": "1,857"}],
    NEXT_IN_STATE: [{"count": "0"}],
}

# Backwards, each customer and price arrives after the deliveries that it's joined to.
for changes in [day, day[::-1]]:
    for views, expected in EXPECTED.items():
        lines = tool.replay(TABLES + views, changes, check_every=len(day)).reports["r"]
        assert lines == expected, (views, lines)
