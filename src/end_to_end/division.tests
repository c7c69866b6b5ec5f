// Divided sums, through the whole command.
import server/scenarios { CommandResult, run_command, write_file }
import ../main { expect_compile, expect_replay, with_tool }

test "a sum over a row view is shown both ways, and a divided grand total of no rows is 0"
    with scenarios {
  reports = """
    CREATE TABLE deliveries (depot TEXT, cartons INTEGER, kobo INTEGER);
    CREATE TABLE returns (depot TEXT, cartons INTEGER, kobo INTEGER);
    CREATE VIEW moves AS
    SELECT depot, cartons * kobo AS kobo FROM deliveries
    UNION ALL SELECT depot, -cartons * kobo FROM returns;
    CREATE VIEW net AS SELECT depot, SUM(kobo) AS kobo, SUM(kobo)/100 AS naira FROM moves GROUP BY depot;
    CREATE VIEW unplaced AS SELECT COUNT(*), SUM(kobo) /* kobo/naira */ / 100 FROM moves WHERE depot = 'n/a';
    """

  changes = """
    add,deliveries,Aba,7,980000
    add,returns,Aba,7,980000
    add,deliveries,Jos,1,1250000
    add,returns,Jos,4,980000
    add,deliveries,Uyo,3,100
    """

  stdout = """
    == net ==
    depot        kobo    naira
    Aba             0        0
    Jos    -2,670,000  -26,700
    Uyo           300        3

    == unplaced ==
    count  sum
        0    0

    Replayed 5 changes. The reports matched a full recalculation after every change.

    """

  expect_replay(reports, changes, CommandResult { stdout })
}

test "a quotient keeps its sign and its small fractions, and a divisor may start with 0"
    with scenarios {
  reports = """
    CREATE TABLE deliveries (depot TEXT, cartons INTEGER, kobo INTEGER);
    CREATE VIEW sales AS SELECT depot, SUM(cartons * kobo) / 0100 AS naira, SUM(cartons * kobo * 75) / 100000 AS vat
    FROM deliveries GROUP BY depot;
    """

  changes = """
    add,deliveries,Aba,3,980050
    add,deliveries,Jos,1,100
    add,deliveries,Jos,-1,105
    add,deliveries,Uyo,1,99
    """

  stdout = """
    == sales ==
    depot     naira         vat
    Aba    29,401.5  2,205.1125
    Jos       -0.05    -0.00375
    Uyo        0.99     0.07425

    Replayed 4 changes. The reports matched a full recalculation after every change.

    """

  expect_replay(reports, changes, CommandResult { stdout })
}

test "a sum beyond 64 bits is divided exactly" with scenarios {
  reports = """
    CREATE TABLE deliveries (depot TEXT, cartons INTEGER, kobo INTEGER);
    CREATE VIEW huge AS
    SELECT SUM(cartons * kobo) / 10 AS tens, SUM(cartons * kobo) / 1000000000000000000 AS few FROM deliveries;
    """

  changes = """
    add,deliveries,Aba,5000,9000000000000000000
    add,deliveries,Jos,-1,1000000000000000000
    """

  stdout = """
    == huge ==
                             tens     few
    4,499,900,000,000,000,000,000  44,999

    Replayed 2 changes. The reports matched a full recalculation after every change.

    """

  expect_replay(reports, changes, CommandResult { stdout })
}

test "the trace and the routines stay in undivided amounts" with scenarios {
  reports = """
    CREATE TABLE deliveries (depot TEXT, cartons INTEGER, kobo INTEGER);
    CREATE VIEW sales AS SELECT depot, SUM(cartons * kobo) / 100 AS naira FROM deliveries GROUP BY depot;
    """

  changes = """
    add,deliveries,Aba,2,980000
    add,deliveries,Aba,1,1250000
    remove,deliveries,Aba,2,980000
    """

  stdout = """
    line 1: add deliveries('Aba', 2, 980000)
      sales.#rows['Aba'] += 1
      sales.naira['Aba'] += 1960000

    line 2: add deliveries('Aba', 1, 1250000)
      sales.#rows['Aba'] += 1
      sales.naira['Aba'] += 1250000

    line 3: remove deliveries('Aba', 2, 980000)
      sales.#rows['Aba'] -= 1
      sales.naira['Aba'] -= 1960000

    == sales ==
    depot   naira
    Aba    12,500

    Replayed 3 changes. The reports matched a full recalculation after every change.

    """

  with_tool(() => {
    write_file("reports.sql", reports)
    write_file("undivided.sql", reports.replace("/ 100", ""))
    write_file("day.csv", changes)
    expect run_command("replay reports.sql day.csv --trace") == CommandResult { stdout }
    expect run_command("compile reports.sql") == run_command("compile undivided.sql")
  })
}

test "a mistake with a division exits with 1, and names its line and column" with scenarios {
  bad_divisor =
    "a divisor has to be a power of ten in digits, such as 10, 100 or 1000, that fits in 64 bits"
  stray = "division can only follow a report's SUM, as in SUM(kobo) / 100"
  (view, place, message) = each(
    (
      "CREATE VIEW loads AS SELECT depot, SUM(cartons) / 24 AS pallets FROM deliveries GROUP BY depot;",
      "2:51",
      bad_divisor,
    ),
    ("CREATE VIEW sales AS SELECT SUM(kobo) / 0 AS naira FROM deliveries;", "2:41", bad_divisor),
    ("CREATE VIEW prices AS SELECT depot, kobo / 100 AS naira FROM deliveries;", "2:42", stray),
    ("\nCREATE VIEW sales AS SELECT SUM(kobo / 100) AS naira FROM deliveries;", "3:38", stray),
  )

  expect_compile(
    "CREATE TABLE deliveries (depot TEXT, cartons INTEGER, kobo INTEGER);\n{view}\n",
    CommandResult { exit_code: 1, stderr: "triggers: reports.sql:{place}: {message}\n" },
  )
}

test "a misplaced / is reported ahead of an earlier mistake in a name" with scenarios {
  reports = """
    CREATE TABLE deliveries (depot TEXT, kobo INTEGER);
    CREATE VIEW sales AS SELECT SUM(kobo) / 100 AS naira FROM nowhere;
    CREATE VIEW lines AS SELECT COUNT(*) / 10 FROM deliveries;
    """

  stderr =
    "triggers: reports.sql:3:38: division can only follow a report's SUM, as in SUM(kobo) / 100\n"
  expect_compile(reports, CommandResult { exit_code: 1, stderr })
}
