#!/usr/bin/env python3
"""Compiles and replays reports that leave out a very long list of waybills.

Each takes a few seconds. Anything that went through the list once for each value would take hours.
"""
import tool

CANCELLED = ", ".join(str(10 * n) for n in range(300_000))
TABLES = """
CREATE TABLE deliveries (waybill INT, cartons INT);
CREATE TABLE returns (waybill INT, cartons INT);
"""

# The list is tested on the changed row, in a helper, and inside a loop.
SELECTS = [
    "SELECT COUNT(*) FROM deliveries WHERE waybill",
    "SELECT COUNT(*) FROM deliveries d JOIN returns r ON r.waybill = d.waybill WHERE r.cartons",
    "SELECT COUNT(*) FROM deliveries d JOIN returns r ON r.waybill = d.waybill WHERE d.cartons + r.cartons",
]

day = []
for n in range(9, 12):
    day += [("add", "deliveries", n, 10), ("add", "returns", n, n)]

for select in SELECTS:
    source = f"{TABLES}CREATE VIEW r AS {select} NOT IN ({CANCELLED})"
    assert tool.replay(source, day).reports["r"] == [{"count": "2"}], select
    assert len(tool.compile_reports(source)) < 25 * len(CANCELLED), select
