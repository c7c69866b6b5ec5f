#!/usr/bin/env python3
"""Compiles and replays reports that leave out a very long list of waybills.

Each takes a few seconds. Anything that went through the list once for each value would take hours.
"""
import os
import subprocess

CANCELLED = ", ".join(str(10 * n) for n in range(300_000))
TABLES = """
CREATE TABLE deliveries (waybill INT, cartons INT);
CREATE TABLE returns (waybill INT, cartons INT);
"""

# The list is tested on the changed row, in a helper, and inside a loop.
SELECTS = [
    "SELECT COUNT(*) FROM deliveries WHERE waybill",
    "SELECT COUNT(*) FROM deliveries d JOIN returns r ON r.waybill = d.waybill WHERE r.cartons",
    "SELECT COUNT(*) FROM deliveries d JOIN returns r ON r.waybill = d.waybill WHERE d.cartons + r.cartons",
]


def run(*arguments):
    return subprocess.run([os.environ["PROGRAM"], *arguments], stdout=subprocess.PIPE, check=True, timeout=60).stdout


with open("day.csv", "w") as file:
    file.writelines(f"add,deliveries,{n},10\nadd,returns,{n},{n}\n" for n in range(9, 12))

for select in SELECTS:
    with open("reports.sql", "w") as file:
        file.write(f"{TABLES}CREATE VIEW r AS {select} NOT IN ({CANCELLED})")
    assert run("replay", "reports.sql", "day.csv").split()[4] == b"2", select
    assert len(run("compile", "reports.sql")) < 25 * len(CANCELLED), select
