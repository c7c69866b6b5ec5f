// These tests run the real main on a simulated machine.
import tasks
import server/scenarios { CommandResult, run_command, start_command, write_file }

const example_reports: [u8] = embed "../example/reports.sql"
const example_opening: [u8] = embed "../example/opening.csv"
const example_day: [u8] = embed "../example/day.csv"

const small_reports = """
  create table sales (depot text, n int);
  create view by_depot as select depot, sum(n) as cartons from sales group by depot;
  """

fn with_tool(scene: fn()) {
  scenarios.run(main, autostart: false, files: [("small.sql", small_reports)], scene)
}

test "compile prints the routines" with scenarios {
  with_tool(() => {
    result = run_command("compile small.sql")
    expect result.exit_code == 0 and result.stderr == ""
    expect result.stdout.ends_with(
      "on remove sales(depot, n):\n  by_depot.#rows[depot] -= 1\n  by_depot.cartons[depot] -= n\n"
    )
  })
}

test "a mistake in the reports exits with 1, and a missing file with 2" with scenarios {
  with_tool(() => {
    write_file("bad.sql", "create view r as\nselect count(*) from sales")
    expect run_command("compile bad.sql")
      == CommandResult { exit_code: 1, stderr: "triggers: bad.sql:2:22: there's no table sales\n" }
    expect run_command("compile x")
      == CommandResult { exit_code: 2, stderr: "triggers: x: no such file or folder\n" }
    expect run_command("--help").stdout.contains("usage")
  })
}

// The totals were worked out by hand.
test "the example day" with scenarios {
  with_tool(() => {
    write_file("reports.sql", example_reports)
    write_file("opening.csv", example_opening)
    write_file("day.csv", example_day)
    stdout = """
      == depot_volume ==
      depot   deliveries  cartons
      Ibadan           2       75
      Ikeja            2       65
      Kano             2      165

      == territory_sales ==
      territory       naira
      North West  1,786,500
      South West  1,785,500

      == depot_losses ==
      depot  returns   naira
      Kano         1  61,200

      == bought_together ==
      first  second        pairs
      malt   noodles           2
      malt   tomato paste      1

      Replayed 12 changes. The reports matched a full recalculation after every change.

      """
    expect run_command("replay reports.sql day.csv --opening opening.csv")
      == CommandResult { stdout }
  })
}

test "--trace shows the day's changes but not the opening rows" with scenarios {
  with_tool(() => {
    write_file("opening.csv", "add,sales,Aba,5\nadd,sales,Aba,0\n")
    write_file("day.csv", "remove,sales,Aba,5\n")
    stdout = """
      line 1: remove sales('Aba', 5)
        by_depot.#rows['Aba'] -= 1
        by_depot.cartons['Aba'] -= 5

      == by_depot ==
      depot  cartons
      Aba          0

      Replayed 1 change. The reports matched a full recalculation after every 10 changes and at the end.

      """
    expect run_command("replay small.sql day.csv --opening opening.csv --trace --check-every 10")
      == CommandResult { stdout }
  })
}

test "a bad change exits with 1 and prints no reports, and a bad option with 2" with scenarios {
  with_tool(() => {
    write_file("good.csv", "")
    write_file("bad.csv", "add,sales,Aba,5\nremove,sales,Aba,4\n")
    expect run_command("replay small.sql {each("bad.csv", "good.csv --opening bad.csv")}")
      == CommandResult {
        exit_code: 1,
        stderr: "triggers: bad.csv:2: sales has no row ('Aba', 4) to remove\n",
      }

    expect run_command("replay small.sql good.csv --check-every 0").exit_code == 2
  })
}

test "a second --opening is refused, and doesn't take the place of the first" with scenarios {
  with_tool(() => {
    write_file("aba.csv", "add,sales,Aba,5\n")
    write_file("kano.csv", "add,sales,Kano,7\n")
    write_file("day.csv", "")
    expect run_command("replay small.sql day.csv --opening aba.csv --opening kano.csv")
      == CommandResult {
        exit_code: 2,
        stderr: "triggers: --opening was given twice (see --help)\n",
      }
  })
}

test "totals beyond 64 bits are printed exactly, and come back down" with scenarios {
  with_tool(() => {
    write_file(
      "squares.sql",
      "create table t (n int); create view r as select sum(a.n * b.n) from t a, t b",
    )
    write_file("day.csv", "add,t,9223372036854775807\nadd,t,9223372036854775807\nadd,t,2\n")
    write_file("undo.csv", "remove,t,9223372036854775807\nremove,t,9223372036854775807\n")
    expect run_command("replay squares.sql day.csv").stdout.lines()[2]
      == "340,282,366,920,938,463,463,374,607,431,768,211,456"
    expect run_command("replay squares.sql undo.csv --opening day.csv").stdout.lines()[2] == "  4"
  })
}

fn faulty_main() -> u8 {
  run_command_line(defined => replay.with_stray_row(defined, [:text("Aba"), :number(7)]))
}

test "a mismatch exits with 3, names its line and prints no reports" with scenarios {
  (arguments, place, count, cartons) = each(
    ("day.csv", "day.csv:1", 1, 5),
    ("day.csv --check-every 2", "day.csv:2", 2, 6),
    ("day.csv --check-every 9", "day.csv:3", 3, 8),
    ("empty.csv --opening day.csv", "day.csv:3", 3, 8),
  )

  scenarios.run(faulty_main, autostart: false, files: [("small.sql", small_reports)], () => {
    write_file("day.csv", "add,sales,Aba,5\nadd,sales,Aba,1\nadd,sales,Aba,2\n")
    write_file("empty.csv", "")
    stderr = "triggers: {place}: by_depot['Aba'] has count {count + 1} and sums [{cartons + 7}], "
      + "but a full recalculation gives count {count} and sums [{cartons}]\n"
    expect run_command("replay small.sql {arguments}") == CommandResult { exit_code: 3, stderr }
  })
}

test "damaged changes are replayed or refused, and never mismatch" (position: u16, new_byte: u8?) {
  var input = concat([example_opening, example_day])
  index = Int(position) % input.size
  if new_byte is some(byte) { input[index] = byte } else { input.truncate(index) }
  var replay = Replay(parser.parse(example_reports.utf8_lossy()))
  _ = day.play(edit replay, input.utf8_lossy(), 1, (_, _, _) => {}) catch Stopped(stopped) {
    expect stopped.cause == :mistake
    0
  }
}

// Changes one byte of the example, or cuts it short there.
test "damaged reports are compiled or refused, with no panic or hang" (
  position: u16,
  new_byte: u8?,
) {
  var input = copy example_reports
  index = Int(position) % input.size
  if new_byte is some(byte) { input[index] = byte } else { input.truncate(index) }
  _ = tasks.isolated(limits: tasks.Limits { cpu: :total(5s), memory: 1 << 28 }, () => {
    defined = parser.parse(input.utf8_lossy()) catch scan.ParseError(_) { return 0 }
    listing.text_of(defined, compiler.compile(defined)).size
  })
}

test "a reader that goes away ends the tool with 141" with scenarios {
  with_tool(() => {
    process = start_command("compile small.sql")
    process.close_output()
    expect process.wait_for_exit(1m) == 141
  })
}
