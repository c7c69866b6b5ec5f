"""Runs the built program for the scripts beside this one, and reads what it prints."""
import collections
import csv
import os
import pathlib
import re
import subprocess

PROJECT = pathlib.Path(__file__).resolve().parent.parent

# `trace` has the text for each change. `reports` has each report's lines by its name, and a line has
# each cell's text by its heading. `count` is how many changes the last line says there were.
Replayed = collections.namedtuple("Replayed", ["trace", "reports", "count"])


def example(name):
    return (PROJECT / "example" / name).read_text(encoding="utf-8")


def run(*arguments, timeout=60):
    """Returns what's printed. It's an error if the program fails, or takes too long."""
    result = subprocess.run([os.environ["PROGRAM"], *arguments], capture_output=True, timeout=timeout)
    assert result.returncode == 0, (arguments, result.returncode, result.stderr.decode())
    return result.stdout.decode()


def write_reports(source):
    with open("reports.sql", "w", encoding="utf-8", newline="") as file:
        file.write(source)
    return "reports.sql"


def write_changes(name, changes):
    with open(name, "w", encoding="utf-8", newline="") as file:
        csv.writer(file).writerows(changes)
    return name


def compile_reports(source):
    return run("compile", write_reports(source))


def replay(source, changes, opening=None, check_every=1, trace=False, timeout=60):
    """A change is its action, its table and then its row, as in ("add", "depots", "Kano", 3)."""
    arguments = [write_reports(source), write_changes("day.csv", changes), "--check-every", str(check_every)]
    if opening is not None:
        arguments += ["--opening", write_changes("opening.csv", opening)]
    if trace:
        arguments.append("--trace")
    try:
        return read_replay(run("replay", *arguments, timeout=timeout))
    except Exception as error:
        raise AssertionError(f"couldn't replay {source[:5000]}") from error


def read_replay(output):
    *sections, summary = output.split("\n\n")
    trace, reports = [], {}
    for section in sections:
        title, *lines = section.split("\n")
        if found := re.fullmatch(r"== (\w+) ==", title):
            assert found[1] not in reports, output
            reports[found[1]] = read_table(lines)
        else:
            assert title.startswith("line ") and not reports, output
            trace.append(section)
    count = re.match(r"Replayed ([\d,]+) changes?\.", summary)[1]
    return Replayed(trace, reports, int(count.replace(",", "")))


def read_table(lines):
    """Columns are at least two spaces apart, so a cell can't be empty or have two spaces in a row."""
    headings, *rows = (re.split(r" {2,}", line.strip()) for line in lines)
    assert all(len(row) == len(headings) for row in rows), lines
    return [dict(zip(headings, row)) for row in rows]
