// The command: it reads the files, prints the results and chooses the exit code.
import cli
import io
import scan
import system
import ./compiler
import ./definitions { Definitions }
import ./listing
import ./parser

// Compiles sales reports into routines that adjust their totals when one row changes.
type Command =
  | compile(reports: cli.File)  // print the helper totals and the update routines

Command is cli.Cli

// A mistake at one place in an input file.
data Mistake { place: Text, message: Text }

fn read_definitions(file: cli.File) -> Definitions {
  source = io.read_text(file.path())
  parser.parse(source) catch scan.ParseError(e) {
    fail Mistake { place: "{file.text()}:{e.line}:{e.column}", message: e.message }
  }
}

fn run(command: Command) {
  match command {
    :compile(reports) => {
      defined = read_definitions(reports)
      io.with_stdout(print => print(listing.text_of(defined, compiler.compile(defined))))
    }
  }
}

fn report_error(exit_code: u8, message: Str) -> u8 {
  io.report(exit_code, "triggers: {system.unquoted_line(message)}")
}

fn main() -> u8 {
  command = cli.read<Command>("triggers") catch e { return cli.report(e) }
  run(command) catch e {
    return match e {
      Mistake(mistake) => report_error(1, "{mistake.place}: {mistake.message}")
      io.Error(error) => report_error(2, error.unquoted())
    }
  }

  0
}
