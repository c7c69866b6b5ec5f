// The command's options and exit codes. These tests run the real main on a simulated machine, and
// so do those in end_to_end/, which use the helpers here.
import server/scenarios { CommandResult, run_command, start_command, write_file }

const small_reports = """
  create table sales (depot text, n int);
  create view by_depot as select depot, sum(n) as cartons from sales group by depot;
  """

pub fn with_tool(scene: fn()) {
  scenarios.run(main, autostart: false, files: [("small.sql", small_reports)], scene)
}

pub fn expect_replay(reports: Str, day: Str, expected: CommandResult, opening: Str = "") {
  files = [("reports.sql", reports), ("day.csv", day), ("opening.csv", opening)]
  scenarios.run(main, autostart: false, files: files.map(x => (x.0, x.1.bytes)), () => {
    expect run_command("replay reports.sql day.csv --opening opening.csv") == expected
  })
}

pub fn expect_compile(reports: Str, expected: CommandResult) {
  with_tool(() => {
    write_file("reports.sql", reports)
    expect run_command("compile reports.sql") == expected
  })
}

test "compile prints the routines" with scenarios {
  with_tool(() => {
    result = run_command("compile small.sql")
    expect result.exit_code == 0 and result.stderr == ""
    expect result.stdout.ends_with(
      "on remove sales(depot, n):\n  by_depot.#rows[depot] -= 1\n  by_depot.cartons[depot] -= n\n"
    )
  })
}

test "--trace shows the day's changes but not the opening rows" with scenarios {
  with_tool(() => {
    write_file("opening.csv", "add,sales,Aba,5\nadd,sales,Aba,0\n")
    write_file("day.csv", "remove,sales,Aba,5\n")
    stdout = """
      line 1: remove sales('Aba', 5)
        by_depot.#rows['Aba'] -= 1
        by_depot.cartons['Aba'] -= 5

      == by_depot ==
      depot  cartons
      Aba          0

      Replayed 1 change. The reports matched a full recalculation after every 10 changes and at the end.

      """
    expect run_command("replay small.sql day.csv --opening opening.csv --trace --check-every 10")
      == CommandResult { stdout }
  })
}

test "--trace lists what a join adds to each total and helper, and nothing for a filtered row"
    with scenarios {
  reports = """
    CREATE TABLE depots (depot TEXT, territory TEXT);
    CREATE TABLE deliveries (depot TEXT, cartons INTEGER);
    CREATE VIEW volume AS SELECT territory, SUM(cartons) AS cartons FROM deliveries d JOIN depots e ON e.depot = d.depot
    WHERE cartons BETWEEN 1 AND 50 GROUP BY territory;
    """

  changes = """
    add,deliveries,Ikeja,50
    add,deliveries,Ikeja,51
    remove,depots,Ikeja,West
    add,depots,Ikeja,Lagos
    """

  stdout = """
    line 1: add deliveries('Ikeja', 50)
      volume.#rows['West'] += 1
      volume.cartons['West'] += 50
      deliveries_1['Ikeja'] += 1
      cartons_3['Ikeja'] += 50

    line 2: add deliveries('Ikeja', 51)

    line 3: remove depots('Ikeja', 'West')
      volume.#rows['West'] -= 2
      volume.cartons['West'] -= 90
      depots_2['Ikeja', 'West'] -= 1

    line 4: add depots('Ikeja', 'Lagos')
      volume.#rows['Lagos'] += 2
      volume.cartons['Lagos'] += 90
      depots_2['Ikeja', 'Lagos'] += 1

    == volume ==
    territory  cartons
    Lagos           90

    Replayed 4 changes. The reports matched a full recalculation after every 2 changes and at the end.

    """

  with_tool(() => {
    write_file("reports.sql", reports)
    write_file("opening.csv", "add,depots,Ikeja,West\nadd,deliveries,Ikeja,40\n")
    write_file("day.csv", changes)
    expect run_command("replay reports.sql day.csv --opening opening.csv --trace --check-every 2")
      == CommandResult { stdout }
  })
}

test "--trace can be given twice" with scenarios {
  with_tool(() => {
    write_file("day.csv", "add,sales,Aba,5\n")
    expect run_command("replay small.sql day.csv --trace --trace")
      == run_command("replay small.sql day.csv --trace")
  })
}

test "a second --opening is refused, and doesn't take the place of the first" with scenarios {
  with_tool(() => {
    write_file("aba.csv", "add,sales,Aba,5\n")
    write_file("kano.csv", "add,sales,Kano,7\n")
    write_file("day.csv", "")
    expect run_command("replay small.sql day.csv --opening aba.csv --opening kano.csv")
      == CommandResult {
        exit_code: 2,
        stderr: "triggers: --opening was given twice (see --help)\n",
      }
  })
}

test "a mistake in the reports exits with 1, and a missing file with 2" with scenarios {
  with_tool(() => {
    write_file("bad.sql", "create view r as\nselect count(*) from sales")
    expect run_command("compile bad.sql")
      == CommandResult { exit_code: 1, stderr: "triggers: bad.sql:2:22: there's no table sales\n" }
    expect run_command("compile x")
      == CommandResult { exit_code: 2, stderr: "triggers: x: no such file or folder\n" }
    expect run_command("--help").stdout.contains("usage")
  })
}

test "a bad change exits with 1 and prints no reports, and a bad option with 2" with scenarios {
  with_tool(() => {
    write_file("good.csv", "")
    write_file("bad.csv", "add,sales,Aba,5\nremove,sales,Aba,4\n")
    expect run_command("replay small.sql {each("bad.csv", "good.csv --opening bad.csv")}")
      == CommandResult {
        exit_code: 1,
        stderr: "triggers: bad.csv:2: sales has no row ('Aba', 4) to remove\n",
      }

    expect run_command("replay small.sql good.csv --check-every 0").exit_code == 2
  })
}

test "a row can't be removed twice, and a blank line counts in the message's place" with scenarios {
  reports = """
    CREATE TABLE deliveries (depot TEXT, cartons INTEGER);
    CREATE VIEW volume AS SELECT SUM(cartons) FROM deliveries;
    """

  stderr = "triggers: day.csv:4: deliveries has no row ('Kano', 7) to remove\n"
  changes = """
    add,deliveries,Kano,7
    remove,deliveries,Kano,7

    remove,deliveries,Kano,7
    """

  expect_replay(reports, changes, CommandResult { exit_code: 1, stderr })
}

fn faulty_main() -> u8 {
  run_command_line(defined => replay.with_stray_row(defined, [:text("Aba"), :number(7)]))
}

test "a mismatch exits with 3, names its line and prints no reports" with scenarios {
  (arguments, place, count, cartons) = each(
    ("day.csv", "day.csv:1", 1, 5),
    ("day.csv --check-every 2", "day.csv:2", 2, 6),
    ("day.csv --check-every 9", "day.csv:3", 3, 8),
    ("empty.csv --opening day.csv", "day.csv:3", 3, 8),
  )

  scenarios.run(faulty_main, autostart: false, files: [("small.sql", small_reports)], () => {
    write_file("day.csv", "add,sales,Aba,5\nadd,sales,Aba,1\nadd,sales,Aba,2\n")
    write_file("empty.csv", "")
    stderr = "triggers: {place}: by_depot['Aba'] has count {count + 1} and sums [{cartons + 7}], "
      + "but a full recalculation gives count {count} and sums [{cartons}]\n"
    expect run_command("replay small.sql {arguments}") == CommandResult { exit_code: 3, stderr }
  })
}

test "a reader that goes away ends the tool with 141" with scenarios {
  with_tool(() => {
    process = start_command("compile small.sql")
    process.close_output()
    expect process.wait_for_exit(1m) == 141
  })
}
