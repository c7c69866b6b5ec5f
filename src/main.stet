// The command: it reads the files, prints the results and chooses the exit code.
import cli
import io
import scan
import system
import ./compiler
import ./day { Cause, Interval, Stopped }
import ./definitions { Definitions }
import ./display
import ./listing
import ./notation
import ./replay { Replay }
import ./sql/parser

// Compiles sales reports into routines that adjust their totals when one row changes.
type Command =
  | compile(reports: cli.File)  // print the helper totals and the update routines
  // run a day's changes, and print the reports
  | replay(reports: cli.File, changes: cli.File, Options)

data Options {
  opening: cli.File?,         // first load the rows that the day starts with
  check_every: Interval = 1,  // recalculate after every N changes, and at the end
  trace: Bool,                // print what each change adds to each total
}

Command is cli.Cli

Options is cli.Cli {
  opening as "--opening FILE", check_every as "--check-every N"
}

// What went wrong, and at which place in an input file.
data Problem { cause: Cause, place: Text, message: Text }

fn read_definitions(file: cli.File) -> Definitions {
  source = io.read_text(file.path())
  parser.parse(source) catch scan.ParseError(e) {
    fail Problem { cause: :mistake, place: "{file.text()}:{e.line}:{e.column}", message: e.message }
  }
}

// Returns how many changes the file has.
fn play_file(
  edit replay: Replay,
  file: cli.File,
  interval: Interval?,
  is_traced: Bool,
  print: fn([u8]) fails io.Error,
) -> Int {
  claim if succeeds { day.play returned _ }

  tables = copy replay.defined.tables
  aggregate_names = listing.aggregate_names(replay.defined, replay.engine.program)
  day.play(edit replay, io.read_text(file.path()), interval, (line, change, adjustments) => {
    if not is_traced { return }
    row = "{tables[change.table].name}({notation.of_values(change.row)})"
    print("line {line}: {change.action.name} {row}\n")
    print("{display.adjustments_text(adjustments, aggregate_names)}\n")
  }) catch Stopped(e) {
    fail Problem { cause: e.cause, place: "{file.text()}:{e.line}", message: e.message }
  }
}

fn run_replay(
  take replay: Replay,
  changes: cli.File,
  options: Options,
  print: fn([u8]) fails io.Error,
) {
  // No report is printed, and so nothing is said to match, until every file has passed its checks.
  claim before display.report_text(_, _) {
    play_file(file: changes) returned _ and day.play never failed
  }

  claim if succeeds {
    play_file(file: changes) returned _ and day.play never failed
  }

  claim if succeeds and options.opening is some(opening) { play_file(file: opening) returned _ }

  if options.opening is some(opening) { _ = play_file(edit replay, opening, none, false, print) }
  count = play_file(edit replay, changes, options.check_every, options.trace, print)
  for at, report in replay.defined.reports {
    print("{display.report_text(report, replay.groups(at))}\n")
  }

  checks = if options.check_every == 1 {
    "after every change"
  } else {
    "after every {options.check_every} changes and at the end"
  }

  print(
    "Replayed {count.with_noun("change", "changes")}. The reports matched a full recalculation {checks}.\n"
  )
}

fn run(command: Command, start: fn(Definitions) -> Replay, print: fn([u8]) fails io.Error) {
  match command {
    :compile(reports) => {
      defined = read_definitions(reports)
      print(listing.text_of(defined, compiler.compile(defined)))
    }
    :replay(reports, changes, options) =>
      run_replay(start(read_definitions(reports)), changes, options, print)
  }
}

fn report_error(exit_code: u8, message: Str) -> u8 {
  io.report(exit_code, "triggers: {system.unquoted_line(message)}")
}

// `start` sets up a replay. A test passes one with wrong totals, which no input can bring about.
fn run_command_line(start: fn(Definitions) -> Replay) -> u8 {
  command = cli.read<Command>("triggers", reject_repeats: true) catch e { return cli.report(e) }
  io.with_stdout(print => run(command, start, print)) catch e {
    return match e {
      Problem(problem) => {
        report_error(
          if problem.cause == :mistake { 1 } else { 3 },
          "{problem.place}: {problem.message}",
        )
      }
      io.Error(error) => report_error(2, error.unquoted())
    }
  }

  0
}

fn main() -> u8 { run_command_line(defined => Replay(defined)) }
