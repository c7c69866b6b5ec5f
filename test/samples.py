"""Random SQL and changes, for the scripts beside this one."""
import random

TABLES = ["t0", "t1", "t2"]
TEXTS = ["Aba", "aba", "Kano", "O'Neil", "Ọyọ"]
rng = random.Random(2027)


def column(sources, names):
    return f"s{rng.randrange(sources)}.{rng.choice(names)}"


def number(sources, depth):
    if depth == 0 or rng.random() < 0.3:
        return column(sources, "xy") if rng.random() < 0.7 else str(rng.randint(-2, 3))
    left, right = number(sources, depth - 1), number(sources, depth - 1)
    shape = rng.choice(["{} + {}", "{} - {}", "{} * {}", "({} - {})", "- ({} + {})"])
    return shape.format(left, right)


def text(sources):
    if rng.random() < 0.6:
        return column(sources, "s")
    return "'" + rng.choice(TEXTS).replace("'", "''") + "'"


def condition(sources, depth):
    if depth > 0 and rng.random() < 0.5:
        shape = rng.choice(["{} AND {}", "{} OR {}", "({} OR {})", "NOT {} OR {}", "NOT ({} AND {})"])
        return shape.format(condition(sources, depth - 1), condition(sources, depth - 1))
    is_text = rng.random() < 0.3
    values = [text(sources) if is_text else number(sources, 1) for _ in range(3)]
    shapes = [f"{{}} {symbol} {{}}" for symbol in ["=", "<>", "!=", "<", "<=", ">", ">="]]
    shapes += ["{} IN ({}, {})", "{} NOT IN ({}, {})", "{} BETWEEN {} AND {}", "{} NOT BETWEEN {} AND {}"]
    return rng.choice(shapes).format(*values)


def clauses(sources, tables, filter_chance):
    sql = f"FROM {rng.choice(tables)} s0"
    for at in range(1, sources):
        names = rng.choice(["xy", "s"])
        equality = f"s{at}.{rng.choice(names)} = {column(at, names)}"
        on = equality if rng.random() < 0.8 else condition(at + 1, 1)
        sql += f" JOIN {rng.choice(tables)} s{at} ON {on}"
    if rng.random() < filter_chance:
        sql += f" WHERE {condition(sources, 2)}"
    return sql


def select(max_sources=4, tables=TABLES, groupable="xys"):
    sources = rng.randint(1, max_sources)
    keys = [column(sources, groupable) for _ in range(rng.randrange(3))]
    outputs = [f"{key} AS k{at}" for at, key in enumerate(keys)]
    outputs += ["COUNT(*) AS n", f"SUM({number(sources, 3)}) AS total"]
    sql = f"SELECT {', '.join(outputs)} {clauses(sources, tables, 0.7)}"
    if keys:
        sql += f" GROUP BY {', '.join(keys)}"
    return sql


def part(tables):
    """Its columns are those of a table. Only y may be worked out."""
    sources = rng.choice([1, 1, 2])
    x = column(sources, "x") if rng.random() < 0.7 else rng.randint(-1, 2)
    items = f"{x} AS x, {number(sources, 1)} AS y, {text(sources)} AS s"
    return f"SELECT {items} {clauses(sources, tables, 0.3)}"


def definitions(selects, row_views=()):
    source = "".join(f"CREATE TABLE {table} (x INTEGER, y INTEGER, s TEXT);\n" for table in TABLES)
    source += "".join(f"CREATE VIEW v{at} AS {sql};\n" for at, sql in enumerate(row_views))
    return source + "".join(f"CREATE VIEW r{at} AS {sql};\n" for at, sql in enumerate(selects))


def on_row_views(count, max_sources):
    """Returns some reports, and the three row views that they read, which may read each other."""
    views, names = [], ["v0", "v1", "v2"]
    for at in range(3):
        views.append(" UNION ALL ".join(part(TABLES + names[:at]) for _ in range(rng.randint(1, 3))))
    return [select(max_sources, names + TABLES[:1], "xs") for _ in range(count)], views


def day(length):
    """Returns the changes, and the rows that they leave. Each row starts with its table."""
    rows, changes = [], []
    for _ in range(length):
        if rows and rng.random() < 0.3:
            changes.append(("remove", *rows.pop(rng.randrange(len(rows)))))
        else:
            rows.append((rng.choice(TABLES), rng.randint(-1, 2), rng.randint(0, 2), rng.choice(TEXTS)))
            changes.append(("add", *rows[-1]))
    return changes, rows
