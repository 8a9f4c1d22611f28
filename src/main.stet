// The command line: reads the arguments and files, and prints the answers.
import cli
import io
import printf
import ./listings
import ./sheets
import ./store

// Follows concrete pours through their strength tests.
data Options {
  project: cli.File?,  // the project's file, if it isn't concrete.json
  command: Command,
}

type Command =
  | load(Load)  // record the rows of a CSV sheet
  | mixes       // list each mix's limits and gain

data Load { kind: sheets.Kind, sheet: cli.File }

Options is cli.Cli { command as "COMMAND" }
Load is cli.Cli { kind as "KIND", sheet as "FILE" }

// Returns the text to print.
fn run(options: Options) -> Text {
  path: Path = options.project?.path() else "concrete.json"
  match options.command {
    :load(request) => load(path, request)
    :mixes => listings.mixes(store.read(path))
  }
}

fn load(path: Path, request: Load) -> Text {
  text = io.read_text(request.sheet.path())
  var rows = 0

  store.change(path, may_create: true, (edit project) => {
    rows = sheets.load(edit project, request.kind, text)
  })

  "Loaded {rows.with_noun("row", "rows")}.\n"
}

const refused: u8 = 1
const cannot_run: u8 = 2
const output_lost: u8 = 3

fn complain(exit_code: u8, messages: [Text]) -> u8 {
  for message in messages {
    io.print_error("concrete: {printf.replace_control_chars(message)}")
  }

  exit_code
}

fn main() -> u8 {
  options = cli.read<Options>("concrete") catch e { return cli.report(e) }
  output = run(options) catch e {
    return match e {
      sheets.BadSheet(sheet) => complain(refused, sheet.problems + ["nothing was loaded"])
      store.Unusable(:missing) =>
        complain(cannot_run, ["there's no project file. Load mixes to start one, or use --project"])
      store.Unusable(:damaged(why)) => complain(cannot_run, ["can't use the project file: {why}"])
      io.Error(error) => complain(cannot_run, ["{error}"])
    }
  }

  io.with_stdout(print => print(output)) catch e {
    return complain(output_lost, ["the output is incomplete: {e}"])
  }

  0
}
