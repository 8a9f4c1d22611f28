// The command line: reads the arguments and files, and prints the answers.
import cli
import io
import printf
import system
import time
import zone
import ./listings
import ./report
import ./sheets
import ./store

// Follows concrete pours through their strength tests.
data Options {
  project: cli.File?,  // the project's file, if it isn't concrete.json
  today: time.Date?,   // the date to work from, if it isn't today's
  command: Command,
}

type Command =
  | load(Load)      // record the rows of a CSV sheet
  | report(Report)  // list what needs attention
  | pours           // list each pour's strengths and status
  | mixes           // list each mix's limits and gain

data Load { kind: sheets.Kind, sheet: cli.File }

data Report {
  days: Size = 7,  // how many days ahead to list samples
}

Options is cli.Cli { command as "COMMAND" }
Load is cli.Cli { kind as "KIND", sheet as "FILE" }
Report is cli.Cli

// Returns the text to print.
fn run(options: Options) -> Text {
  path: Path = options.project?.path() else "concrete.json"
  today = options.today else zone.local(system.time_zone()).to_local(Clock.now()).date
  match options.command {
    :load(request) => load(path, request, today)
    :report(request) => report.daily(store.read(path), today, request.days)
    :pours => listings.pours(store.read(path))
    :mixes => listings.mixes(store.read(path))
  }
}

fn load(path: Path, request: Load, today: time.Date) -> Text {
  text = io.read_text(request.sheet.path())
  var rows = 0

  // A project begins with its mixes. For any other sheet, a missing file means a wrong folder.
  store.change(path, may_create: request.kind is :mixes, (edit project) => {
    rows = sheets.load(edit project, request.kind, text, today)
  })

  "Loaded {rows.with_noun("row", "rows")}.\n"
}

const refused: u8 = 1
const cannot_run: u8 = 2
const output_lost: u8 = 3

fn complain(exit_code: u8, messages: [Text]) -> u8 {
  for message in messages {
    io.print_error("concrete: {printf.replace_control_chars(message)}")
  }

  exit_code
}

fn main() -> u8 {
  options = cli.read<Options>("concrete") catch e { return cli.report(e) }
  output = run(options) catch e {
    return match e {
      sheets.BadSheet(sheet) => complain(refused, sheet.problems + ["nothing was loaded"])
      store.Unusable(:missing) =>
        complain(cannot_run, ["there's no project file. Load mixes to start one, or use --project"])
      store.Unusable(:damaged(why)) => complain(cannot_run, ["can't use the project file: {why}"])
      zone.UnknownZone(error) => complain(cannot_run, ["{error}. Use --today"])
      io.Error(error) => complain(cannot_run, ["{error}"])
    }
  }

  io.with_stdout(print => print(output)) catch e {
    return complain(output_lost, ["the output is incomplete: {e}"])
  }

  0
}
