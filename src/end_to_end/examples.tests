// The files in example/, as they are and damaged. Their totals were worked out by hand.
import scan
import tasks
import server/scenarios { CommandResult, run_command, write_file }
import ../compiler
import ../day { Stopped }
import ../listing
import ../main { expect_replay, with_tool }
import ../replay { Replay }
import ../sql/parser

const example_reports: [u8] = embed "../../example/reports.sql"
const example_net: [u8] = embed "../../example/net.sql"
const example_opening: [u8] = embed "../../example/opening.csv"
const example_day: [u8] = embed "../../example/day.csv"
const example_vat: [u8] = embed "../../example/vat.sql"
const example_vat_day: [u8] = embed "../../example/vat.csv"

test "the example day" with scenarios {
  with_tool(() => {
    write_file("reports.sql", example_reports)
    write_file("opening.csv", example_opening)
    write_file("day.csv", example_day)
    stdout = """
      == depot_volume ==
      depot   deliveries  cartons
      Ibadan           2       75
      Ikeja            2       65
      Kano             2      165

      == territory_sales ==
      territory       naira
      North West  1,786,500
      South West  1,785,500

      == depot_losses ==
      depot  returns   naira
      Kano         1  61,200

      == bought_together ==
      first  second        pairs
      malt   noodles           2
      malt   tomato paste      1

      Replayed 12 changes. The reports matched a full recalculation after every change.

      """
    expect run_command("replay reports.sql day.csv --opening opening.csv")
      == CommandResult { stdout }
  })
}

test "the example's net sales" with scenarios {
  stdout = """
    == depot_net ==
    depot        naira
    Ibadan   1,065,000
    Ikeja      658,000
    Kano     1,725,300
    Onitsha          0

    == territory_net ==
    territory       naira
    North West  1,725,300
    South East          0
    South West  1,723,000

    Replayed 12 changes. The reports matched a full recalculation after every change.

    """

  expect_replay(
    example_net.utf8_lossy(),
    example_day.utf8_lossy(),
    CommandResult { stdout },
    example_opening.utf8_lossy(),
  )
}

test "the example's naira and VAT aren't rounded, and go with a depot's last row" with scenarios {
  (last_change, stdout) = each(
    (
      "",
      """
        == sales ==
        depot      naira         vat
        Aba     29,401.5  2,205.1125
        Ikeja    517,000      38,775
        Kano   1,176,000      88,200

        Replayed 4 changes. The reports matched a full recalculation after every change.

        """,
    ),
    (
      "remove,deliveries,Aba,3,980050",
      """
        == sales ==
        depot      naira     vat
        Ikeja    517,000  38,775
        Kano   1,176,000  88,200

        Replayed 5 changes. The reports matched a full recalculation after every change.

        """,
    ),
  )

  changes = example_vat_day.utf8_lossy() + last_change
  expect_replay(example_vat.utf8_lossy(), changes, CommandResult { stdout })
}

test "damaged changes are replayed or refused, and never mismatch" (position: u16, new_byte: u8?) {
  var input = concat([example_opening, example_day])
  index = Int(position) % input.size
  if new_byte is some(byte) { input[index] = byte } else { input.truncate(index) }
  var replay = Replay(parser.parse(example_reports.utf8_lossy()))
  _ = day.play(edit replay, input.utf8_lossy(), 1, (_, _, _) => {}) catch Stopped(stopped) {
    expect stopped.cause == :mistake
    0
  }
}

// Changes one byte of the example, or cuts it short there.
test "damaged reports are compiled or refused, with no panic or hang" (
  position: u16,
  new_byte: u8?,
) {
  var input = copy example_reports
  index = Int(position) % input.size
  if new_byte is some(byte) { input[index] = byte } else { input.truncate(index) }
  _ = tasks.isolated(limits: tasks.Limits { cpu: :total(5s), memory: 1 << 28 }, () => {
    defined = parser.parse(input.utf8_lossy()) catch scan.ParseError(_) { return 0 }
    listing.text_of(defined, compiler.compile(defined)).size
  })
}
