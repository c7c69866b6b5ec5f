#!/usr/bin/env python3
"""Matches a long day's payments to its invoices by a worked-out amount, in a report of six tables.

It takes a few seconds. Going through the deliveries for each payment takes minutes.
"""
import tool

REPORTS = """
CREATE TABLE depots (depot INT, territory INT);
CREATE TABLE customers (customer INT, state INT);
CREATE TABLE products (sku INT, kobo INT);
CREATE TABLE deliveries (waybill INT, depot INT, customer INT, sku INT, cartons INT);
CREATE TABLE payments (id INT, paid INT);
CREATE TABLE territories (territory INT, zone INT);

CREATE VIEW invoices AS SELECT depot, customer, cartons * kobo AS due
FROM deliveries d JOIN products p ON p.sku = d.sku;

CREATE VIEW r AS SELECT zone, SUM(paid) FROM invoices i JOIN payments ON paid = due
JOIN depots e ON e.depot = i.depot JOIN territories t ON t.territory = e.territory
JOIN customers c ON c.customer = i.customer GROUP BY zone;
"""

day = [("add", "territories", t, t // 3) for t in range(6)]
day += [("add", "depots", d, d % 6) for d in range(12)]
day += [("add", "customers", c, c % 37) for c in range(40_000)]
day += [("add", "products", p, 900_001 + 1_009 * p) for p in range(199)]
for w in range(200_000):
    sku, cartons = w % 199, 1 + w % 500
    day.append(("add", "deliveries", w, w % 12, w % 40_000, sku, cartons))
    if w % 10 == 9:
        day.append(("add", "payments", w, cartons * (900_001 + 1_009 * sku)))

lines = tool.replay(REPORTS, day, check_every=len(day)).reports["r"]
assert lines == [{"zone": "0", "sum": "3,425,244,114,360"}, {"zone": "1", "sum": "6,850,007,286,140"}], lines
