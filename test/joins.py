#!/usr/bin/env python3
"""Replays a long day through reports whose joins all follow keys, and compares them with SQLite.

Each takes a few seconds. One that paired up rows which no delivery links would take minutes.
"""
import random
import sqlite3

import tool

TABLES = """
CREATE TABLE customers (customer INT, state INT);
CREATE TABLE products (sku INT, category INT);
CREATE TABLE prices (state INT, sku INT, price INT);
CREATE TABLE deliveries (waybill INT, depot INT, customer INT, sku INT, day INT, cartons INT);
CREATE TABLE swaps (returned INT, replacement INT);
CREATE TABLE stock (depot INT, sku INT);
CREATE TABLE shifts (depot INT, day INT);
CREATE TABLE days (day INT, week INT);
CREATE TABLE accounts (depot INT, customer INT);
"""

ROW_VIEWS = """
CREATE VIEW moves AS
SELECT waybill, customer, 3 * waybill + 1 AS serial, cartons FROM deliveries
UNION ALL SELECT waybill, 0, 3 * replacement, -cartons FROM swaps JOIN deliveries ON waybill = returned;

CREATE VIEW coded AS
SELECT customer, d.sku + 1 AS next_sku, depot, customer + 4 * category AS account, cartons
FROM deliveries d JOIN products p ON p.sku = d.sku;
"""

# These join on a table's column, on one that a part fills with a constant, and on a worked-out one,
# by itself and beside another equality.
ON_ROW_VIEWS = [
    "SELECT SUM(a.cartons * b.cartons) FROM moves a JOIN moves b ON a.waybill = b.waybill",
    "SELECT SUM(cartons * (state + 1)) FROM moves m JOIN customers c ON c.customer = m.customer",
    "SELECT SUM(m.cartons * day) FROM moves m JOIN deliveries d ON d.waybill = m.serial",
    "SELECT SUM(cartons) FROM accounts a JOIN coded d ON a.depot = d.depot AND a.customer = account",
    """SELECT SUM(cartons * price) FROM coded d
    JOIN customers c ON c.customer = d.customer JOIN prices p ON p.state = c.state AND p.sku = next_sku""",
]

SELECTS = [
    """SELECT SUM(cartons) FROM deliveries d
    JOIN customers c ON c.customer = d.customer JOIN products p ON p.sku = d.sku
    WHERE state = 1 OR category = 2""",
    """SELECT SUM(cartons * price) FROM deliveries d
    JOIN customers c ON c.customer = d.customer JOIN prices p ON p.state = c.state AND p.sku = d.sku""",
    """SELECT COUNT(*) FROM swaps
    JOIN deliveries a ON a.waybill = returned JOIN deliveries b ON b.waybill = replacement
    WHERE a.day < b.day""",
    """SELECT SUM(cartons) FROM stock s, shifts h, accounts a, days y, products p, deliveries d
    WHERE s.depot = d.depot AND s.sku = d.sku AND h.depot = d.depot AND h.day = d.day
    AND a.depot = d.depot AND a.customer = d.customer AND y.day = d.day AND p.sku = d.sku""",
    """SELECT COUNT(*) FROM deliveries a
    JOIN swaps ON a.waybill = returned JOIN deliveries b ON b.waybill = replacement
    WHERE a.depot = b.depot""",
    """SELECT COUNT(*) FROM deliveries a, deliveries b, swaps
    WHERE a.waybill = returned AND b.waybill = replacement AND a.depot = b.depot""",
]

DEPOTS, STATES, CUSTOMERS, SKUS, DAYS, DELIVERIES = 4, 6, 20_000, 4_000, 30, 80_000
rng = random.Random(7)

rows = [("customers", customer, customer % STATES) for customer in range(CUSTOMERS)]
rows += [("products", sku, sku % 9) for sku in range(SKUS)]
rows += [("prices", state, sku, rng.randint(500, 30_000)) for state in range(STATES) for sku in range(SKUS)]
rows += [("stock", depot, sku) for depot in range(DEPOTS) for sku in range(SKUS)]
rows += [("shifts", depot, day) for depot in range(DEPOTS) for day in range(DAYS)]
rows += [("days", day, day // 7) for day in range(DAYS)]
rows += [("accounts", customer % DEPOTS, customer) for customer in range(CUSTOMERS)]
for waybill in range(DELIVERIES):
    customer, sku, day = rng.randrange(CUSTOMERS), rng.randrange(SKUS), rng.randrange(DAYS)
    rows.append(("deliveries", waybill, customer % DEPOTS, customer, sku, day, rng.randint(1, 200)))
    if waybill % 10 == 9:
        rows.append(("swaps", rng.randrange(waybill), waybill))

database = sqlite3.connect(":memory:")
database.executescript(TABLES + ROW_VIEWS)
for table, *row in rows:
    database.execute(f"INSERT INTO {table} VALUES ({', '.join('?' * len(row))})", row)
database.executescript("""
CREATE UNIQUE INDEX by_waybill ON deliveries (waybill);
CREATE UNIQUE INDEX by_customer ON customers (customer);
CREATE UNIQUE INDEX by_sku ON prices (sku, state);
CREATE UNIQUE INDEX by_account ON accounts (customer);
ANALYZE""")

changes = [("add", *row) for row in rows]
for select in SELECTS + ON_ROW_VIEWS:
    views = ROW_VIEWS if select in ON_ROW_VIEWS else ""
    replayed = tool.replay(f"{TABLES}{views}CREATE VIEW r AS {select}", changes, check_every=len(changes))
    [(expected,)] = database.execute(select)
    heading = "count" if "COUNT(*)" in select else "sum"
    assert replayed.reports["r"] == [{heading: f"{expected:,}"}], (select, replayed)
