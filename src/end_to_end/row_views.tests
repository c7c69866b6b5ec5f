// Reports on row views, through the whole command.
import server/scenarios { CommandResult }
import ../main { expect_compile, expect_replay }

test "net sales count each return once, and show a depot that sold nothing" with scenarios {
  reports = """
    CREATE TABLE depots (depot TEXT, territory TEXT);
    CREATE TABLE deliveries (waybill INTEGER, depot TEXT, cartons INTEGER, price INTEGER);
    CREATE TABLE returns (waybill INTEGER, cartons INTEGER);

    CREATE VIEW movements AS
    SELECT depot, cartons * price AS sold, 0 AS returned FROM deliveries
    UNION ALL
    SELECT depot, 0, r.cartons * price FROM returns r JOIN deliveries d ON d.waybill = r.waybill
    UNION ALL
    SELECT depot, 0, 0 FROM depots;

    CREATE VIEW depot_net AS
    SELECT depot, SUM(sold) AS gross, SUM(returned) AS back, SUM(sold - returned) AS net
    FROM movements GROUP BY depot;

    CREATE VIEW territory_net AS
    SELECT territory, SUM(sold - returned) AS net
    FROM movements m JOIN depots ON depots.depot = m.depot GROUP BY territory;
    """

  opening = """
    add,depots,Ikeja,South West
    add,depots,Ibadan,South West
    add,depots,Kano,North West
    add,depots,Onitsha,South East
    """

  changes = """
    add,deliveries,1,Ikeja,40,9800
    add,deliveries,2,Ikeja,10,12500
    add,deliveries,3,Kano,20,9800
    add,deliveries,4,Ibadan,5,21000
    add,returns,1,3
    add,returns,1,2
    add,returns,3,20
    """

  stdout = """
    == depot_net ==
    depot      gross     back      net
    Ibadan   105,000        0  105,000
    Ikeja    517,000   49,000  468,000
    Kano     196,000  196,000        0
    Onitsha        0        0        0

    == territory_net ==
    territory       net
    North West        0
    South East        0
    South West  573,000

    Replayed 7 changes. The reports matched a full recalculation after every change.

    """

  expect_replay(reports, changes, CommandResult { stdout }, opening)
}

test "a group stays while any part gives it a row, and can be named by a constant" with scenarios {
  reports = """
    CREATE TABLE deliveries (depot TEXT, cartons INTEGER);
    CREATE TABLE returns (depot TEXT, cartons INTEGER);
    CREATE VIEW moves AS
    SELECT depot, 'sale' AS kind, 1 AS sign, cartons FROM deliveries
    UNION ALL SELECT depot, 'return', -1, cartons AS ignored FROM returns;
    CREATE VIEW net AS SELECT depot, SUM(sign * cartons) AS cartons FROM moves GROUP BY depot;
    CREATE VIEW kinds AS SELECT kind, sign, COUNT(*) AS lines FROM moves GROUP BY kind, sign;
    CREATE VIEW gifts AS SELECT COUNT(*) AS lines, SUM(cartons) AS cartons FROM moves WHERE kind = 'gift';
    """

  changes = """
    add,deliveries,Aba,7
    add,returns,Aba,7
    add,deliveries,Jos,9
    add,returns,Jos,4
    remove,deliveries,Jos,9
    add,deliveries,Uyo,2
    add,returns,Uyo,1
    remove,returns,Uyo,1
    remove,deliveries,Uyo,2
    """

  stdout = """
    == net ==
    depot  cartons
    Aba          0
    Jos         -4

    == kinds ==
    kind    sign  lines
    return  -1        2
    sale    1         1

    == gifts ==
    lines  cartons
        0        0

    Replayed 9 changes. The reports matched a full recalculation after every change.

    """

  expect_replay(reports, changes, CommandResult { stdout })
}

test "one change reaches a row view through two parts, and the view is joined to itself"
    with scenarios {
  reports = """
    CREATE TABLE transfers (origin TEXT, target TEXT, cartons INTEGER);
    CREATE VIEW legs AS
    SELECT origin AS depot, -cartons AS cartons FROM transfers
    UNION ALL SELECT target, cartons FROM transfers;
    CREATE VIEW pairs AS
    SELECT a.depot, COUNT(*) AS pairs, SUM(a.cartons * b.cartons) AS square
    FROM legs a JOIN legs b ON a.depot = b.depot GROUP BY a.depot;
    """

  changes = """
    add,transfers,Aba,Jos,5
    add,transfers,Aba,Jos,5
    add,transfers,Aba,Aba,3
    add,transfers,Jos,Uyo,4
    add,transfers,Uyo,Uyo,8
    remove,transfers,Uyo,Uyo,8
    """

  stdout = """
    == pairs ==
    depot  pairs  square
    Aba       16     100
    Jos        9      36
    Uyo        1      16

    Replayed 6 changes. The reports matched a full recalculation after every change.

    """

  expect_replay(reports, changes, CommandResult { stdout })
}

test "a worked-out column is exact beyond 64 bits, and can be compared and joined on"
    with scenarios {
  reports = """
    CREATE TABLE deliveries (depot TEXT, cartons INTEGER, price INTEGER);
    CREATE TABLE credits (depot TEXT, naira INTEGER);
    CREATE VIEW sales AS SELECT depot, cartons * price AS naira FROM deliveries;
    CREATE VIEW ledger AS
    SELECT depot, naira FROM sales WHERE naira >= 200
    UNION ALL SELECT depot, -naira FROM credits;
    CREATE VIEW balance AS SELECT depot, SUM(naira) AS naira FROM ledger GROUP BY depot;
    CREATE VIEW cancelled AS
    SELECT COUNT(*) AS sales FROM sales s JOIN credits c ON c.naira = s.naira;
    """

  changes = """
    add,deliveries,Aba,4,9223372036854775807
    add,deliveries,Aba,2,100
    add,deliveries,Jos,1,199
    add,credits,Aba,9223372036854775807
    add,credits,Uyo,199
    add,credits,Uyo,-4
    """

  stdout = """
    == balance ==
    depot                       naira
    Aba    27,670,116,110,564,327,621
    Uyo                          -195

    == cancelled ==
    sales
        1

    Replayed 6 changes. The reports matched a full recalculation after every change.

    """

  expect_replay(reports, changes, CommandResult { stdout })
}

const moves_start = """
  CREATE TABLE deliveries (depot TEXT, cartons INTEGER);
  CREATE TABLE returns (depot TEXT, cartons INTEGER);
  CREATE VIEW moves AS SELECT depot, cartons FROM deliveries
  """

test "a mistake with a row view exits with 1, and names its line and column" with scenarios {
  (rest, problem) = each(
    (
      "UNION SELECT depot, -cartons FROM returns;",
      "3:60: UNION would drop repeated rows, so write UNION ALL",
    ),
    (
      "UNION ALL SELECT cartons, depot FROM returns;",
      "3:77: expected text, to match depot in the first part",
    ),
    (
      """
        UNION ALL SELECT depot, -cartons FROM returns;
        CREATE VIEW kept AS SELECT cartons AS size FROM moves;
        CREATE VIEW sizes AS SELECT size, COUNT(*) AS lines FROM kept GROUP BY size;
        """,
      "5:72: size is worked out by arithmetic, so it can't be in GROUP BY",
    ),
  )

  expect_compile("{moves_start} {rest}", CommandResult {
    exit_code: 1,
    stderr: "triggers: reports.sql:{problem}\n",
  })
}

test "a change that names a row view is refused" with scenarios {
  expect_replay(
    "{moves_start} UNION ALL SELECT depot, -cartons FROM returns",
    "add,deliveries,Aba,7\nadd,moves,Aba,7\n",
    CommandResult { exit_code: 1, stderr: "triggers: day.csv:2: there's no table \"moves\"\n" },
  )
}
