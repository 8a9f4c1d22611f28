// The commands, answers and edits that the scenes share.
import random
import server/scenarios { CommandResult, read_file, run_command, write_file }

pub const mix_columns: Str = "mix,min_result,min_average,average_of,starting_gain"
pub const pour_columns: Str = "pour,mix,date,samples_7,samples_28"
pub const extra_columns: Str = "pour,mix,date,samples_7,samples_28,samples_extra"
pub const result_columns: Str = "sample,tested,strength"
pub const support_columns: Str = "support,carries,needs"

pub fn load_sheet(kind: Str, lines: [Str]) -> CommandResult {
  write_file("sheet.csv", lines.join("\n"))
  run_command("load {kind} sheet.csv")
}

pub fn load_supports(rows: [Str]) -> CommandResult {
  load_sheet("supports", [support_columns] + rows)
}

pub fn void_sample(sample: Str) -> Text { run_command("void {sample} --by Bo --reason odd").stdout }

pub fn decide_on(pour: Str, verdict: Str) -> Text {
  run_command("decide {verdict} {pour} --engineer Ada --reason cores").stdout
}

pub fn permit_by_inspector(work: Str) -> CommandResult { run_command("permit {work} --by Bo") }

pub fn permit_by_engineer(work: Str) -> CommandResult {
  run_command("permit {work} --engineer Ada --reason 'Light load'")
}

pub fn refusal(messages: [Str]) -> CommandResult {
  CommandResult { exit_code: 1, stderr: messages.map(text => "concrete: {text}\n").join("") }
}

pub const p1_failed: Str = "Newly FAILED: P1. See the report.\n"

// What `ready` says of one piece of work.
pub data Listed { state: Text, reasons: List<Text> }

pub fn listed_on(date: Str) -> Map<Text, Listed> {
  var listed = Map<Text, Listed>(), work = ""
  for line in run_command("ready --days 99 --today {date}").stdout.lines() {
    if line.cut_text("): ") is (heading, some(state)) {
      work = heading.cut(' ').0
      listed[work] = Listed { state, reasons: [] }
    } else {
      listed[work].reasons.push(line.trim())
    }
  }

  listed
}

pub fn saved_project() -> Text {
  read_file("concrete.json") else panic("the project was saved")
}

// Changes the project file by hand, wherever it has this text.
pub fn edit_project(text: Str, replacement: Str) {
  expect saved_project().contains(text)
  write_file("concrete.json", saved_project().replace(text, replacement))
}

pub const old_signature: Str = `{"by": "Ada", "reason": "cores", "date": "2027-04-01"}`

// Puts entries in an empty part of the project file, as an earlier version would have written them.
pub fn write_as_earlier(part: Str, entries: Str) {
  edit_project("\"{part}\": \{}", "\"{part}\": \{{entries}}")
}

pub fn pick(edit rng: random.Rng, words: Str) -> Text {
  choices = words.words().list()
  choices[rng.below(choices.size)]
}
