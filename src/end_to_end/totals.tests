// Filters, counts and sums, through the whole command.
import server/scenarios { CommandResult, run_command, write_file }
import ../main { expect_replay, with_tool }

test "a spreadsheet's file is read, with names in any case and text compared exactly"
    with scenarios {
  reports = """
    CREATE TABLE Deliveries (Customer TEXT, Cartons BIGINT);
    CREATE VIEW Buyers AS SELECT customer, COUNT(*), SUM(cartons) FROM deliveries WHERE NOT cartons = 0 OR customer != 'Titi' GROUP BY customer
    """

  changes = "\u{feff}ADD,Deliveries,\"Sani & Sons, Kano\",1200,,\r\n,,,,,\r\n\r\n"
    + "add,deliveries,Titi,5\r\nadd,deliveries,Titi,5\r\nadd,deliveries,Titi,0\r\n"
    + "add,deliveries,titi,0\r\nRemove,deliveries,Titi,5"
  stdout = """
    == buyers ==
    customer           count    sum
    Sani & Sons, Kano      1  1,200
    Titi                   1      5
    titi                   1      0

    Replayed 6 changes. The reports matched a full recalculation after every change.

    """

  expect_replay(reports, changes, CommandResult { stdout })
}

test "totals beyond 64 bits are printed exactly, and come back down" with scenarios {
  with_tool(() => {
    write_file(
      "squares.sql",
      "create table t (n int); create view r as select sum(a.n * b.n) from t a, t b",
    )
    write_file("day.csv", "add,t,9223372036854775807\nadd,t,9223372036854775807\nadd,t,2\n")
    write_file("undo.csv", "remove,t,9223372036854775807\nremove,t,9223372036854775807\n")
    expect run_command("replay squares.sql day.csv").stdout.lines()[2]
      == "340,282,366,920,938,463,463,374,607,431,768,211,456"
    expect run_command("replay squares.sql undo.csv --opening day.csv").stdout.lines()[2] == "  4"
  })
}

test "5,000 cancelled waybills are left out, by routines that are about as long as the list"
    with scenarios {
  cancelled = List.filled_by(5000, at => "{10 * at}").join(",")
  reports = """
    CREATE TABLE deliveries (waybill INTEGER, cartons INTEGER);
    CREATE VIEW kept AS SELECT COUNT(*) AS deliveries, SUM(cartons) AS cartons FROM deliveries
    WHERE waybill NOT IN ({cancelled});
    """

  changes = List.filled_by(300, at => "add,deliveries,{49_901 + at},2\n").join("")
    + "remove,deliveries,49990,2\nremove,deliveries,50000,2\n"
  stdout = """
    == kept ==
    deliveries  cartons
           290      580

    Replayed 302 changes. The reports matched a full recalculation after every change.

    """

  with_tool(() => {
    write_file("reports.sql", reports)
    write_file("day.csv", changes)
    expect run_command("compile reports.sql").stdout.size < 1_000_000
    expect run_command("replay reports.sql day.csv") == CommandResult { stdout }
  })
}
