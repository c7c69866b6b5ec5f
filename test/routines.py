#!/usr/bin/env python3
"""Follows the text that `compile` prints, as an analyst would, knowing nothing else of the program.

After every change, each total and helper has to be what `replay --trace` says that it keeps, and
what its printed definition says, and each report has to be what SQLite says.
"""
import collections
import csv
import re
import sqlite3

import samples
import tool

TOKEN = re.compile(r"'(?:[^']|'')*'|[\w.#]+\[|\w+|<=|>=|<>|\|\||\S")
SYMBOLS = {"=": "==", "<>": "!=", "||": "+", "]": ")]", "and": "and", "or": "or"}


def python(text):
    """Translates a formula word for word. The two notations agree on precedence."""
    words, tokens = [], TOKEN.findall(text)
    for token, following in zip(tokens, tokens[1:] + [""]):
        if token.startswith("'"):
            words.append(repr(token[1:-1].replace("''", "'")))
        elif token.endswith("["):
            words.append(f"totals[{token[:-1]!r}][key(")
        elif token == "char" and following == "(":
            words.append("chr")
        elif token in SYMBOLS:
            words.append(SYMBOLS[token])
        else:
            words.append(f"v_{token}" if re.match(r"[a-z_]", token) else token)
    return " ".join(words)


def names(text):
    return text.split(", ") if text else []


def routine_code(section):
    heading, *body = section.splitlines()
    action, table, columns = re.fullmatch(r"on (add|remove) (\w+)\((.*)\):", heading).groups()
    code = [f"def {action}_{table}({python(columns)}):"]
    in_scope = {2: names(columns)}
    for line in body:
        text = line.lstrip()
        depth = len(line) - len(text)
        indent, scope = " " * depth, in_scope[depth]
        if text == "nothing":
            code.append(indent + "pass")
        elif found := re.fullmatch(r"if (.*):", text):
            in_scope[depth + 2] = scope
            code.append(f"{indent}if {python(found[1])}:")
        elif found := re.fullmatch(r"for (.*) in (\w+)\[(.*)\]:", text):
            looped, key = names(found[1]), names(found[3])
            assert looped == [name for name in key if name not in scope], line
            in_scope[depth + 2] = scope + looped
            pattern = ", ".join("None" if name in looped else python(name) for name in key)
            code.append(f"{indent}for {python(found[1])}, in matches(totals[{found[2]!r}], [{pattern}]):")
        else:
            entry, operator, amount = re.fullmatch(r"(.*?\]) ([+-]=) (.*)", text).groups()
            code.append(f"{indent}{python(entry)} {operator} {python(amount)}")
    return code


def matches(entries, pattern):
    """Returns what each entry that fits the pattern has in place of its Nones."""
    fitting = [key for key in entries if all(wanted in (None, value) for wanted, value in zip(pattern, key))]
    return [[value for wanted, value in zip(pattern, key) if wanted is None] for key in fitting]


DEFINITION = re.compile(r"  (\S+)\[(.*)\] \+?= (?:count|sum\((.*)\))\n    over (.*)(?:\n    where (.*))?")


def definition_code(name, key, summed, sources, condition):
    """Returns a loop for each source, which together work out the total from the rows."""
    code, known, indent = [], set(), " "
    for at, (table, columns) in enumerate(re.findall(r"(\w+)\((.*?)\)", sources)):
        code.append(f"{indent}for row{at} in tables[{table!r}]:")
        indent += " "
        for position, column in enumerate(names(columns)):
            if column in known:
                code.append(f"{indent}if v_{column} != row{at}[{position}]: continue")
            elif column != "_":
                known.add(column)
                code.append(f"{indent}v_{column} = row{at}[{position}]")
    entry = python(f"{name}[{key}]")
    return code + [f"{indent}if {python(condition or '1')}: {entry} += {python(summed or '1')}"]


def new_totals():
    return collections.defaultdict(collections.Counter)


def entries_of(totals):
    return {(name, key): amount for name in totals for key, amount in totals[name].items() if amount}


def follow(source, changes, is_sample=False):
    """Returns how many of the changes made a difference to a total."""
    listing = tool.compile_reports(source)
    code = ["def recalculate(totals, tables):", " pass"]
    for definition in DEFINITION.findall(listing):
        code += definition_code(*definition)
    for section in listing.split("\n\n"):
        if section.startswith("on "):
            code += routine_code(section)

    followed, kept, tables = new_totals(), new_totals(), collections.defaultdict(list)
    printed = {"totals": followed, "matches": matches, "key": lambda *values: values}
    exec("\n".join(code), printed)
    traces = tool.replay(source, changes, trace=True).trace
    assert len(traces) == len(changes), source
    database = sqlite3.connect(":memory:")
    database.executescript(source)

    busy = 0
    for (action, table, *row), trace in zip(changes, traces):
        printed[f"{action}_{table}"](*row)
        adjustments = trace.splitlines()[1:]
        busy += bool(adjustments)
        for line in adjustments:
            entry, operator, amount = line.rsplit(" ", 2)
            exec(python(entry) + operator + amount, {**printed, "totals": kept})
        assert entries_of(followed) == entries_of(kept), (source, trace)

        (tables[table].append if action == "add" else tables[table].remove)(row)
        fresh = new_totals()
        printed["recalculate"](fresh, tables)
        assert entries_of(followed) == entries_of(fresh), (source, trace)

        if is_sample:
            database.execute(f"DELETE FROM {table}")
            database.executemany(f"INSERT INTO {table} VALUES (?, ?, ?)", tables[table])
            compare_with_sqlite(followed, database, source)
    return busy


def compare_with_sqlite(totals, database, source):
    """A sample's report shows its keys, and then `n` and `total`."""
    for report in re.findall(r"CREATE VIEW (r\d+)", source):
        answer = database.execute(f"SELECT * FROM {report}")
        expected = {"n": {}, "total": {}}
        for *key, n, total in answer:
            expected["n"][tuple(key)], expected["total"][tuple(key)] = n, total
        for name, amounts in expected.items():
            found = {key: amount for key, amount in totals[f"{report}.{name}"].items() if amount}
            assert found == {key: amount for key, amount in amounts.items() if amount}, (source, report)


def example(reports):
    lines = csv.reader((tool.example("opening.csv") + tool.example("day.csv")).splitlines())
    return tool.example(reports), [[int(cell) if cell.isdigit() else cell for cell in line] for line in lines]


# These names are also words of the printed notation, or names that it makes up.
AWKWARD = """
CREATE TABLE t (_ INTEGER, n INTEGER, n2 INTEGER, count INTEGER, t_1 INTEGER, char TEXT);
CREATE VIEW r AS SELECT a._, SUM(a.n * b.n2 - b._ * b.count) FROM t a, t b
WHERE a.n < b.n AND a.t_1 = b._ AND b.char IN ('a\tb', 'c\nd') GROUP BY a._;
"""
awkward_rows = [("t", n % 2, n, n + 1, 3, n // 2 % 2, ["a\tb", "a\nb", "c\nd"][n % 3]) for n in range(8)]
follow(AWKWARD, [(action, *row) for action in ["add", "remove"] for row in awkward_rows])
follow(*example("reports.sql"))
follow(*example("net.sql"))

busy = 0
for max_sources, length in [(4, 25)] * 100 + [(6, 14)] * 25:
    selects = [samples.select(max_sources) for _ in range(3)]
    busy += follow(samples.definitions(selects), samples.day(length)[0], is_sample=True)
assert busy > 2000, "too few of the changes did anything"

busy = 0
for _ in range(60):
    busy += follow(samples.definitions(*samples.on_row_views(3, 2)), samples.day(20)[0], is_sample=True)
assert busy > 800, "too few of the changes did anything through a row view"
