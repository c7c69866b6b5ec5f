// These tests run the real main on a simulated machine.
import tasks
import server/scenarios { CommandResult, run_command, start_command, write_file }

const example_reports: [u8] = embed "../example/reports.sql"
const example_net: [u8] = embed "../example/net.sql"
const example_opening: [u8] = embed "../example/opening.csv"
const example_day: [u8] = embed "../example/day.csv"
const example_vat: [u8] = embed "../example/vat.sql"
const example_vat_day: [u8] = embed "../example/vat.csv"

const small_reports = """
  create table sales (depot text, n int);
  create view by_depot as select depot, sum(n) as cartons from sales group by depot;
  """

fn with_tool(scene: fn()) {
  scenarios.run(main, autostart: false, files: [("small.sql", small_reports)], scene)
}

test "compile prints the routines" with scenarios {
  with_tool(() => {
    result = run_command("compile small.sql")
    expect result.exit_code == 0 and result.stderr == ""
    expect result.stdout.ends_with(
      "on remove sales(depot, n):\n  by_depot.#rows[depot] -= 1\n  by_depot.cartons[depot] -= n\n"
    )
  })
}

test "a mistake in the reports exits with 1, and a missing file with 2" with scenarios {
  with_tool(() => {
    write_file("bad.sql", "create view r as\nselect count(*) from sales")
    expect run_command("compile bad.sql")
      == CommandResult { exit_code: 1, stderr: "triggers: bad.sql:2:22: there's no table sales\n" }
    expect run_command("compile x")
      == CommandResult { exit_code: 2, stderr: "triggers: x: no such file or folder\n" }
    expect run_command("--help").stdout.contains("usage")
  })
}

// The totals were worked out by hand.
test "the example day" with scenarios {
  with_tool(() => {
    write_file("reports.sql", example_reports)
    write_file("opening.csv", example_opening)
    write_file("day.csv", example_day)
    stdout = """
      == depot_volume ==
      depot   deliveries  cartons
      Ibadan           2       75
      Ikeja            2       65
      Kano             2      165

      == territory_sales ==
      territory       naira
      North West  1,786,500
      South West  1,785,500

      == depot_losses ==
      depot  returns   naira
      Kano         1  61,200

      == bought_together ==
      first  second        pairs
      malt   noodles           2
      malt   tomato paste      1

      Replayed 12 changes. The reports matched a full recalculation after every change.

      """
    expect run_command("replay reports.sql day.csv --opening opening.csv")
      == CommandResult { stdout }
  })
}

test "--trace shows the day's changes but not the opening rows" with scenarios {
  with_tool(() => {
    write_file("opening.csv", "add,sales,Aba,5\nadd,sales,Aba,0\n")
    write_file("day.csv", "remove,sales,Aba,5\n")
    stdout = """
      line 1: remove sales('Aba', 5)
        by_depot.#rows['Aba'] -= 1
        by_depot.cartons['Aba'] -= 5

      == by_depot ==
      depot  cartons
      Aba          0

      Replayed 1 change. The reports matched a full recalculation after every 10 changes and at the end.

      """
    expect run_command("replay small.sql day.csv --opening opening.csv --trace --check-every 10")
      == CommandResult { stdout }
  })
}

test "a bad change exits with 1 and prints no reports, and a bad option with 2" with scenarios {
  with_tool(() => {
    write_file("good.csv", "")
    write_file("bad.csv", "add,sales,Aba,5\nremove,sales,Aba,4\n")
    expect run_command("replay small.sql {each("bad.csv", "good.csv --opening bad.csv")}")
      == CommandResult {
        exit_code: 1,
        stderr: "triggers: bad.csv:2: sales has no row ('Aba', 4) to remove\n",
      }

    expect run_command("replay small.sql good.csv --check-every 0").exit_code == 2
  })
}

test "a second --opening is refused, and doesn't take the place of the first" with scenarios {
  with_tool(() => {
    write_file("aba.csv", "add,sales,Aba,5\n")
    write_file("kano.csv", "add,sales,Kano,7\n")
    write_file("day.csv", "")
    expect run_command("replay small.sql day.csv --opening aba.csv --opening kano.csv")
      == CommandResult {
        exit_code: 2,
        stderr: "triggers: --opening was given twice (see --help)\n",
      }
  })
}

test "totals beyond 64 bits are printed exactly, and come back down" with scenarios {
  with_tool(() => {
    write_file(
      "squares.sql",
      "create table t (n int); create view r as select sum(a.n * b.n) from t a, t b",
    )
    write_file("day.csv", "add,t,9223372036854775807\nadd,t,9223372036854775807\nadd,t,2\n")
    write_file("undo.csv", "remove,t,9223372036854775807\nremove,t,9223372036854775807\n")
    expect run_command("replay squares.sql day.csv").stdout.lines()[2]
      == "340,282,366,920,938,463,463,374,607,431,768,211,456"
    expect run_command("replay squares.sql undo.csv --opening day.csv").stdout.lines()[2] == "  4"
  })
}

fn faulty_main() -> u8 {
  run_command_line(defined => replay.with_stray_row(defined, [:text("Aba"), :number(7)]))
}

test "a mismatch exits with 3, names its line and prints no reports" with scenarios {
  (arguments, place, count, cartons) = each(
    ("day.csv", "day.csv:1", 1, 5),
    ("day.csv --check-every 2", "day.csv:2", 2, 6),
    ("day.csv --check-every 9", "day.csv:3", 3, 8),
    ("empty.csv --opening day.csv", "day.csv:3", 3, 8),
  )

  scenarios.run(faulty_main, autostart: false, files: [("small.sql", small_reports)], () => {
    write_file("day.csv", "add,sales,Aba,5\nadd,sales,Aba,1\nadd,sales,Aba,2\n")
    write_file("empty.csv", "")
    stderr = "triggers: {place}: by_depot['Aba'] has count {count + 1} and sums [{cartons + 7}], "
      + "but a full recalculation gives count {count} and sums [{cartons}]\n"
    expect run_command("replay small.sql {arguments}") == CommandResult { exit_code: 3, stderr }
  })
}

test "damaged changes are replayed or refused, and never mismatch" (position: u16, new_byte: u8?) {
  var input = concat([example_opening, example_day])
  index = Int(position) % input.size
  if new_byte is some(byte) { input[index] = byte } else { input.truncate(index) }
  var replay = Replay(parser.parse(example_reports.utf8_lossy()))
  _ = day.play(edit replay, input.utf8_lossy(), 1, (_, _, _) => {}) catch Stopped(stopped) {
    expect stopped.cause == :mistake
    0
  }
}

// Changes one byte of the example, or cuts it short there.
test "damaged reports are compiled or refused, with no panic or hang" (
  position: u16,
  new_byte: u8?,
) {
  var input = copy example_reports
  index = Int(position) % input.size
  if new_byte is some(byte) { input[index] = byte } else { input.truncate(index) }
  _ = tasks.isolated(limits: tasks.Limits { cpu: :total(5s), memory: 1 << 28 }, () => {
    defined = parser.parse(input.utf8_lossy()) catch scan.ParseError(_) { return 0 }
    listing.text_of(defined, compiler.compile(defined)).size
  })
}

test "a reader that goes away ends the tool with 141" with scenarios {
  with_tool(() => {
    process = start_command("compile small.sql")
    process.close_output()
    expect process.wait_for_exit(1m) == 141
  })
}

fn expect_replay(reports: Str, day: Str, expected: CommandResult, opening: Str = "") {
  files = [("reports.sql", reports), ("day.csv", day), ("opening.csv", opening)]
  scenarios.run(main, autostart: false, files: files.map(x => (x.0, x.1.bytes)), () => {
    expect run_command("replay reports.sql day.csv --opening opening.csv") == expected
  })
}

test "net sales count each return once, and show a depot that sold nothing" with scenarios {
  reports = """
    CREATE TABLE depots (depot TEXT, territory TEXT);
    CREATE TABLE deliveries (waybill INTEGER, depot TEXT, cartons INTEGER, price INTEGER);
    CREATE TABLE returns (waybill INTEGER, cartons INTEGER);

    CREATE VIEW movements AS
    SELECT depot, cartons * price AS sold, 0 AS returned FROM deliveries
    UNION ALL
    SELECT depot, 0, r.cartons * price FROM returns r JOIN deliveries d ON d.waybill = r.waybill
    UNION ALL
    SELECT depot, 0, 0 FROM depots;

    CREATE VIEW depot_net AS
    SELECT depot, SUM(sold) AS gross, SUM(returned) AS back, SUM(sold - returned) AS net
    FROM movements GROUP BY depot;

    CREATE VIEW territory_net AS
    SELECT territory, SUM(sold - returned) AS net
    FROM movements m JOIN depots ON depots.depot = m.depot GROUP BY territory;
    """

  opening = """
    add,depots,Ikeja,South West
    add,depots,Ibadan,South West
    add,depots,Kano,North West
    add,depots,Onitsha,South East
    """

  changes = """
    add,deliveries,1,Ikeja,40,9800
    add,deliveries,2,Ikeja,10,12500
    add,deliveries,3,Kano,20,9800
    add,deliveries,4,Ibadan,5,21000
    add,returns,1,3
    add,returns,1,2
    add,returns,3,20
    """

  stdout = """
    == depot_net ==
    depot      gross     back      net
    Ibadan   105,000        0  105,000
    Ikeja    517,000   49,000  468,000
    Kano     196,000  196,000        0
    Onitsha        0        0        0

    == territory_net ==
    territory       net
    North West        0
    South East        0
    South West  573,000

    Replayed 7 changes. The reports matched a full recalculation after every change.

    """

  expect_replay(reports, changes, CommandResult { stdout }, opening)
}

test "a group stays while any part gives it a row, and can be named by a constant" with scenarios {
  reports = """
    CREATE TABLE deliveries (depot TEXT, cartons INTEGER);
    CREATE TABLE returns (depot TEXT, cartons INTEGER);
    CREATE VIEW moves AS
    SELECT depot, 'sale' AS kind, 1 AS sign, cartons FROM deliveries
    UNION ALL SELECT depot, 'return', -1, cartons AS ignored FROM returns;
    CREATE VIEW net AS SELECT depot, SUM(sign * cartons) AS cartons FROM moves GROUP BY depot;
    CREATE VIEW kinds AS SELECT kind, sign, COUNT(*) AS lines FROM moves GROUP BY kind, sign;
    CREATE VIEW gifts AS SELECT COUNT(*) AS lines, SUM(cartons) AS cartons FROM moves WHERE kind = 'gift';
    """

  changes = """
    add,deliveries,Aba,7
    add,returns,Aba,7
    add,deliveries,Jos,9
    add,returns,Jos,4
    remove,deliveries,Jos,9
    add,deliveries,Uyo,2
    add,returns,Uyo,1
    remove,returns,Uyo,1
    remove,deliveries,Uyo,2
    """

  stdout = """
    == net ==
    depot  cartons
    Aba          0
    Jos         -4

    == kinds ==
    kind    sign  lines
    return  -1        2
    sale    1         1

    == gifts ==
    lines  cartons
        0        0

    Replayed 9 changes. The reports matched a full recalculation after every change.

    """

  expect_replay(reports, changes, CommandResult { stdout })
}

test "one change reaches a row view through two parts, and the view is joined to itself"
    with scenarios {
  reports = """
    CREATE TABLE transfers (origin TEXT, target TEXT, cartons INTEGER);
    CREATE VIEW legs AS
    SELECT origin AS depot, -cartons AS cartons FROM transfers
    UNION ALL SELECT target, cartons FROM transfers;
    CREATE VIEW pairs AS
    SELECT a.depot, COUNT(*) AS pairs, SUM(a.cartons * b.cartons) AS square
    FROM legs a JOIN legs b ON a.depot = b.depot GROUP BY a.depot;
    """

  changes = """
    add,transfers,Aba,Jos,5
    add,transfers,Aba,Jos,5
    add,transfers,Aba,Aba,3
    add,transfers,Jos,Uyo,4
    add,transfers,Uyo,Uyo,8
    remove,transfers,Uyo,Uyo,8
    """

  stdout = """
    == pairs ==
    depot  pairs  square
    Aba       16     100
    Jos        9      36
    Uyo        1      16

    Replayed 6 changes. The reports matched a full recalculation after every change.

    """

  expect_replay(reports, changes, CommandResult { stdout })
}

test "a worked-out column is exact beyond 64 bits, and can be compared and joined on"
    with scenarios {
  reports = """
    CREATE TABLE deliveries (depot TEXT, cartons INTEGER, price INTEGER);
    CREATE TABLE credits (depot TEXT, naira INTEGER);
    CREATE VIEW sales AS SELECT depot, cartons * price AS naira FROM deliveries;
    CREATE VIEW ledger AS
    SELECT depot, naira FROM sales WHERE naira >= 200
    UNION ALL SELECT depot, -naira FROM credits;
    CREATE VIEW balance AS SELECT depot, SUM(naira) AS naira FROM ledger GROUP BY depot;
    CREATE VIEW cancelled AS
    SELECT COUNT(*) AS sales FROM sales s JOIN credits c ON c.naira = s.naira;
    """

  changes = """
    add,deliveries,Aba,4,9223372036854775807
    add,deliveries,Aba,2,100
    add,deliveries,Jos,1,199
    add,credits,Aba,9223372036854775807
    add,credits,Uyo,199
    add,credits,Uyo,-4
    """

  stdout = """
    == balance ==
    depot                       naira
    Aba    27,670,116,110,564,327,621
    Uyo                          -195

    == cancelled ==
    sales
        1

    Replayed 6 changes. The reports matched a full recalculation after every change.

    """

  expect_replay(reports, changes, CommandResult { stdout })
}

const moves_start = """
  CREATE TABLE deliveries (depot TEXT, cartons INTEGER);
  CREATE TABLE returns (depot TEXT, cartons INTEGER);
  CREATE VIEW moves AS SELECT depot, cartons FROM deliveries
  """

test "a mistake with a row view exits with 1, and names its line and column" with scenarios {
  (rest, problem) = each(
    (
      "UNION SELECT depot, -cartons FROM returns;",
      "3:60: UNION would drop repeated rows, so write UNION ALL",
    ),
    (
      "UNION ALL SELECT cartons, depot FROM returns;",
      "3:77: expected text, to match depot in the first part",
    ),
    (
      """
        UNION ALL SELECT depot, -cartons FROM returns;
        CREATE VIEW kept AS SELECT cartons AS size FROM moves;
        CREATE VIEW sizes AS SELECT size, COUNT(*) AS lines FROM kept GROUP BY size;
        """,
      "5:72: size is worked out by arithmetic, so it can't be in GROUP BY",
    ),
  )

  with_tool(() => {
    write_file("reports.sql", "{moves_start} {rest}")
    expect run_command("compile reports.sql")
      == CommandResult { exit_code: 1, stderr: "triggers: reports.sql:{problem}\n" }
  })
}

test "a change that names a row view is refused" with scenarios {
  expect_replay(
    "{moves_start} UNION ALL SELECT depot, -cartons FROM returns",
    "add,deliveries,Aba,7\nadd,moves,Aba,7\n",
    CommandResult { exit_code: 1, stderr: "triggers: day.csv:2: there's no table \"moves\"\n" },
  )
}

// The totals were worked out by hand.
test "the example's net sales" with scenarios {
  stdout = """
    == depot_net ==
    depot        naira
    Ibadan   1,065,000
    Ikeja      658,000
    Kano     1,725,300
    Onitsha          0

    == territory_net ==
    territory       naira
    North West  1,725,300
    South East          0
    South West  1,723,000

    Replayed 12 changes. The reports matched a full recalculation after every change.

    """

  expect_replay(
    example_net.utf8_lossy(),
    example_day.utf8_lossy(),
    CommandResult { stdout },
    example_opening.utf8_lossy(),
  )
}

test "kobo are shown as naira, with their VAT" with scenarios {
  reports = """
    CREATE TABLE deliveries (depot TEXT, cartons INTEGER, kobo INTEGER);
    CREATE VIEW sales AS
    SELECT depot, SUM(cartons) AS cartons,
           SUM(cartons * kobo) / 100 AS naira,
           SUM(cartons * kobo * 75) / 100000 AS vat
    FROM deliveries GROUP BY depot;
    """

  changes = """
    add,deliveries,Ikeja,40,980000
    add,deliveries,Ikeja,10,1250000
    add,deliveries,Kano,120,980000
    add,deliveries,Aba,2,2100000
    remove,deliveries,Aba,2,2100000
    """

  stdout = """
    == sales ==
    depot  cartons      naira     vat
    Ikeja       50    517,000  38,775
    Kano       120  1,176,000  88,200

    Replayed 5 changes. The reports matched a full recalculation after every change.

    """

  expect_replay(reports, changes, CommandResult { stdout })
}

test "a sum over a row view is shown both ways, and a divided grand total of no rows is 0"
    with scenarios {
  reports = """
    CREATE TABLE deliveries (depot TEXT, cartons INTEGER, kobo INTEGER);
    CREATE TABLE returns (depot TEXT, cartons INTEGER, kobo INTEGER);
    CREATE VIEW moves AS
    SELECT depot, cartons * kobo AS kobo FROM deliveries
    UNION ALL SELECT depot, -cartons * kobo FROM returns;
    CREATE VIEW net AS SELECT depot, SUM(kobo) AS kobo, SUM(kobo)/100 AS naira FROM moves GROUP BY depot;
    CREATE VIEW unplaced AS SELECT COUNT(*), SUM(kobo) /* kobo/naira */ / 100 FROM moves WHERE depot = 'n/a';
    """

  changes = """
    add,deliveries,Aba,7,980000
    add,returns,Aba,7,980000
    add,deliveries,Jos,1,1250000
    add,returns,Jos,4,980000
    add,deliveries,Uyo,3,100
    """

  stdout = """
    == net ==
    depot        kobo    naira
    Aba             0        0
    Jos    -2,670,000  -26,700
    Uyo           300        3

    == unplaced ==
    count  sum
        0    0

    Replayed 5 changes. The reports matched a full recalculation after every change.

    """

  expect_replay(reports, changes, CommandResult { stdout })
}

test "a sum beyond 64 bits is divided exactly" with scenarios {
  reports = """
    CREATE TABLE deliveries (depot TEXT, cartons INTEGER, kobo INTEGER);
    CREATE VIEW huge AS
    SELECT SUM(cartons * kobo) / 10 AS tens, SUM(cartons * kobo) / 1000000000000000000 AS few FROM deliveries;
    """

  changes = """
    add,deliveries,Aba,5000,9000000000000000000
    add,deliveries,Jos,-1,1000000000000000000
    """

  stdout = """
    == huge ==
                             tens     few
    4,499,900,000,000,000,000,000  44,999

    Replayed 2 changes. The reports matched a full recalculation after every change.

    """

  expect_replay(reports, changes, CommandResult { stdout })
}

test "the trace and the routines stay in undivided amounts" with scenarios {
  reports = """
    CREATE TABLE deliveries (depot TEXT, cartons INTEGER, kobo INTEGER);
    CREATE VIEW sales AS SELECT depot, SUM(cartons * kobo) / 100 AS naira FROM deliveries GROUP BY depot;
    """

  changes = """
    add,deliveries,Aba,2,980000
    add,deliveries,Aba,1,1250000
    remove,deliveries,Aba,2,980000
    """

  stdout = """
    line 1: add deliveries('Aba', 2, 980000)
      sales.#rows['Aba'] += 1
      sales.naira['Aba'] += 1960000

    line 2: add deliveries('Aba', 1, 1250000)
      sales.#rows['Aba'] += 1
      sales.naira['Aba'] += 1250000

    line 3: remove deliveries('Aba', 2, 980000)
      sales.#rows['Aba'] -= 1
      sales.naira['Aba'] -= 1960000

    == sales ==
    depot   naira
    Aba    12,500

    Replayed 3 changes. The reports matched a full recalculation after every change.

    """

  with_tool(() => {
    write_file("reports.sql", reports)
    write_file("undivided.sql", reports.replace("/ 100", ""))
    write_file("day.csv", changes)
    expect run_command("replay reports.sql day.csv --trace") == CommandResult { stdout }
    expect run_command("compile reports.sql") == run_command("compile undivided.sql")
  })
}

test "a mistake with a division exits with 1, and names its line and column" with scenarios {
  bad_divisor =
    "a divisor has to be a power of ten in digits, such as 10, 100 or 1000, that fits in 64 bits"
  stray = "division can only follow a report's SUM, as in SUM(kobo) / 100"
  (view, place, message) = each(
    (
      "CREATE VIEW loads AS SELECT depot, SUM(cartons) / 24 AS pallets FROM deliveries GROUP BY depot;",
      "2:51",
      bad_divisor,
    ),
    ("CREATE VIEW sales AS SELECT SUM(kobo) / 0 AS naira FROM deliveries;", "2:41", bad_divisor),
    ("CREATE VIEW prices AS SELECT depot, kobo / 100 AS naira FROM deliveries;", "2:42", stray),
    ("\nCREATE VIEW sales AS SELECT SUM(kobo / 100) AS naira FROM deliveries;", "3:38", stray),
  )

  with_tool(() => {
    write_file(
      "reports.sql",
      "CREATE TABLE deliveries (depot TEXT, cartons INTEGER, kobo INTEGER);\n{view}\n",
    )
    expect run_command("compile reports.sql")
      == CommandResult { exit_code: 1, stderr: "triggers: reports.sql:{place}: {message}\n" }
  })
}

// The totals were worked out by hand.
test "the example's naira and VAT aren't rounded" with scenarios {
  stdout = """
    == sales ==
    depot      naira         vat
    Aba     29,401.5  2,205.1125
    Ikeja    517,000      38,775
    Kano   1,176,000      88,200

    Replayed 4 changes. The reports matched a full recalculation after every change.

    """

  expect_replay(example_vat.utf8_lossy(), example_vat_day.utf8_lossy(), CommandResult { stdout })
}

const waybill_tables = """
  CREATE TABLE deliveries (waybill INTEGER, cartons INTEGER);
  CREATE TABLE cancelled (voided INTEGER);
  """

test "ANTI, SEMI and ASOF joins exit with 1, and aren't run as ordinary joins" with scenarios {
  (view, place, word) = each(
    (
      "CREATE VIEW kept AS SELECT SUM(cartons) FROM deliveries ANTI JOIN cancelled ON voided = waybill;",
      "3:57",
      "ANTI",
    ),
    (
      "CREATE VIEW lost AS SELECT cartons\nFROM deliveries semi JOIN cancelled ON voided = waybill;",
      "4:17",
      "SEMI",
    ),
    (
      "CREATE VIEW near AS SELECT COUNT(*) FROM cancelled c, deliveries AsOf INNER JOIN cancelled k "
        + "ON k.voided <= waybill;",
      "3:66",
      "ASOF",
    ),
  )

  message = "{word} JOIN isn't supported, and {word} can only be an alias after AS"
  expect_replay(
    "{waybill_tables}\n{view}\n",
    "add,deliveries,1,40\nadd,deliveries,2,7\nadd,cancelled,2\n",
    CommandResult { exit_code: 1, stderr: "triggers: reports.sql:{place}: {message}\n" },
  )
}

test "ANTI, SEMI and ASOF can name a table, a column and, after AS, an alias" with scenarios {
  reports = """
    CREATE TABLE deliveries (waybill INTEGER, asof TEXT, cartons INTEGER);
    CREATE TABLE semi (voided INTEGER);
    CREATE VIEW lost AS SELECT asof, SUM(anti.cartons) AS cartons
    FROM deliveries AS anti JOIN semi ON semi.voided = anti.waybill GROUP BY asof;
    """

  stdout = """
    == lost ==
    asof        cartons
    2027-01-07        7

    Replayed 3 changes. The reports matched a full recalculation after every change.

    """

  changes = "add,deliveries,1,2027-01-06,40\nadd,deliveries,2,2027-01-07,7\nadd,semi,2\n"
  expect_replay(reports, changes, CommandResult { stdout })
}

test "5,000 cancelled waybills are left out, by routines that are about as long as the list"
    with scenarios {
  cancelled = List.filled_by(5000, at => "{10 * at}").join(",")
  reports = """
    CREATE TABLE deliveries (waybill INTEGER, cartons INTEGER);
    CREATE VIEW kept AS SELECT COUNT(*) AS deliveries, SUM(cartons) AS cartons FROM deliveries
    WHERE waybill NOT IN ({cancelled});
    """

  changes = List.filled_by(300, at => "add,deliveries,{49_901 + at},2\n").join("")
    + "remove,deliveries,49990,2\nremove,deliveries,50000,2\n"
  stdout = """
    == kept ==
    deliveries  cartons
           290      580

    Replayed 302 changes. The reports matched a full recalculation after every change.

    """

  with_tool(() => {
    write_file("reports.sql", reports)
    write_file("day.csv", changes)
    expect run_command("compile reports.sql").stdout.size < 1_000_000
    expect run_command("replay reports.sql day.csv") == CommandResult { stdout }
  })
}

test "returns are valued by the price list of each customer's state" with scenarios {
  reports = """
    CREATE TABLE customers (customer TEXT, state TEXT);
    CREATE TABLE products (sku TEXT, category TEXT);
    CREATE TABLE prices (state TEXT, sku TEXT, kobo INTEGER);
    CREATE TABLE deliveries (waybill INTEGER, depot TEXT, customer TEXT, sku TEXT);
    CREATE TABLE returns (id INTEGER, waybill INTEGER, customer TEXT, cartons INTEGER);
    CREATE VIEW refunds AS SELECT category, SUM(cartons * kobo) AS kobo FROM customers c
    JOIN returns r ON r.customer = c.customer JOIN deliveries d ON d.waybill = r.waybill
    JOIN products q ON q.sku = d.sku JOIN prices p ON p.sku = d.sku AND p.state = c.state
    GROUP BY category;
    """

  changes = """
    add,returns,1,11,Titi,2
    add,customers,Titi,Lagos
    add,customers,Sani,Kano
    add,products,noodles,food
    add,products,malt,drink
    add,prices,Lagos,noodles,900
    add,prices,Kano,noodles,950
    add,prices,Lagos,malt,1100
    add,prices,Kano,malt,1200
    add,deliveries,11,Ikeja,Titi,noodles
    add,deliveries,12,Kano,Sani,noodles
    add,deliveries,13,Kano,Sani,malt
    add,deliveries,14,Ikeja,Titi,malt
    add,returns,2,12,Sani,3
    add,returns,3,13,Sani,4
    add,returns,4,14,Titi,5
    remove,prices,Lagos,noodles,900
    add,prices,Lagos,noodles,1000
    remove,prices,Lagos,malt,1100
    """

  stdout = """
    == refunds ==
    category   kobo
    drink     4,800
    food      4,850

    Replayed 19 changes. The reports matched a full recalculation after every change.

    """

  expect_replay(reports, changes, CommandResult { stdout })
}

test "swaps are counted within a territory, as a depot moves to another" with scenarios {
  reports = """
    CREATE TABLE depots (depot TEXT, territory TEXT);
    CREATE TABLE deliveries (waybill INTEGER, depot TEXT);
    CREATE TABLE swaps (returned INTEGER, replacement INTEGER);
    CREATE VIEW local AS SELECT COUNT(*) AS swaps FROM swaps
    JOIN deliveries a ON a.waybill = returned JOIN depots p ON p.depot = a.depot
    JOIN deliveries b ON b.waybill = replacement JOIN depots q ON q.depot = b.depot
    WHERE p.territory = q.territory;
    """

  changes = """
    add,depots,Ikeja,South
    add,depots,Ibadan,South
    add,depots,Kano,North
    add,swaps,4,4
    add,deliveries,1,Ikeja
    add,deliveries,2,Ibadan
    add,deliveries,3,Kano
    add,deliveries,4,Ikeja
    add,deliveries,4,Ikeja
    add,swaps,1,2
    add,swaps,2,3
    add,swaps,2,3
    add,swaps,1,3
    remove,depots,Ibadan,South
    add,depots,Ibadan,North
    """

  stdout = """
    == local ==
    swaps
        6

    Replayed 15 changes. The reports matched a full recalculation after every change.

    """

  expect_replay(reports, changes, CommandResult { stdout })
}

test "payments are matched to invoices by amount, in a report of six tables" with scenarios {
  reports = """
    CREATE TABLE depots (depot TEXT, territory TEXT);
    CREATE TABLE customers (customer TEXT, state TEXT);
    CREATE TABLE products (sku TEXT, kobo INTEGER);
    CREATE TABLE deliveries (waybill INTEGER, depot TEXT, customer TEXT, sku TEXT, cartons INTEGER);
    CREATE TABLE payments (id INTEGER, paid INTEGER);
    CREATE TABLE territories (territory TEXT, zone TEXT);
    CREATE VIEW invoices AS SELECT depot, customer, cartons * kobo AS due
    FROM deliveries d JOIN products p ON p.sku = d.sku;
    CREATE VIEW matched AS SELECT zone, SUM(paid) AS kobo FROM invoices i JOIN payments ON paid = due
    JOIN depots e ON e.depot = i.depot JOIN territories t ON t.territory = e.territory
    JOIN customers c ON c.customer = i.customer GROUP BY zone;
    """

  changes = """
    add,territories,SW,South
    add,territories,NW,North
    add,depots,Ikeja,SW
    add,depots,Kano,NW
    add,customers,Titi,Lagos
    add,customers,Sani,Kano
    add,customers,Bola,Oyo
    add,products,noodles,1000
    add,products,malt,1500
    add,payments,1,6000
    add,deliveries,1,Ikeja,Titi,noodles,6
    add,deliveries,2,Kano,Sani,malt,4
    add,deliveries,3,Kano,Sani,noodles,2
    add,deliveries,4,Ikeja,Bola,malt,2
    add,payments,2,2000
    add,payments,3,3000
    add,payments,4,777
    remove,customers,Bola,Oyo
    """

  stdout = """
    == matched ==
    zone    kobo
    North  8,000
    South  6,000

    Replayed 18 changes. The reports matched a full recalculation after every change.

    """

  expect_replay(reports, changes, CommandResult { stdout })
}
