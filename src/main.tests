// These tests run the real main on a simulated machine.
import tasks
import server/scenarios { CommandResult, run_command, start_command, write_file }

const example_reports: [u8] = embed "../example/reports.sql"

const small_reports = """
  create table sales (depot text, n int);
  create view by_depot as select depot, sum(n) as cartons from sales group by depot;
  """

fn with_tool(scene: fn()) {
  scenarios.run(main, autostart: false, files: [("small.sql", small_reports)], scene)
}

test "compile prints the routines" with scenarios {
  with_tool(() => {
    result = run_command("compile small.sql")
    expect result.exit_code == 0 and result.stderr == ""
    expect result.stdout.ends_with(
      "on remove sales(depot, n):\n  by_depot.#rows[depot] -= 1\n  by_depot.cartons[depot] -= n\n"
    )
  })
}

test "a mistake in the reports exits with 1, and a missing file with 2" with scenarios {
  with_tool(() => {
    write_file("bad.sql", "create view r as\nselect count(*) from sales")
    expect run_command("compile bad.sql")
      == CommandResult { exit_code: 1, stderr: "triggers: bad.sql:2:22: there's no table sales\n" }
    expect run_command("compile x")
      == CommandResult { exit_code: 2, stderr: "triggers: x: no such file or folder\n" }
    expect run_command("--help").stdout.contains("usage")
  })
}

// Changes one byte of the example, or cuts it short there.
test "damaged reports are compiled or refused, with no panic or hang" (
  position: u16,
  new_byte: u8?,
) {
  var input = copy example_reports
  index = Int(position) % input.size
  if new_byte is some(byte) { input[index] = byte } else { input.truncate(index) }
  _ = tasks.isolated(limits: tasks.Limits { cpu: :total(5s), memory: 1 << 28 }, () => {
    defined = parser.parse(input.utf8_lossy()) catch scan.ParseError(_) { return 0 }
    listing.text_of(defined, compiler.compile(defined)).size
  })
}

test "a reader that goes away ends the tool with 141" with scenarios {
  with_tool(() => {
    process = start_command("compile small.sql")
    process.close_output()
    expect process.wait_for_exit(1m) == 141
  })
}
