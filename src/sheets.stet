// Loads CSV sheets into a project.
import csv
import time
import unicode
import ./cells { DateCell, PourDateCell, TimeCell }
import ./name { Name, list_of }
import ./project { Project, Refusal }
import ./records { LabResult, Link, Mix, Pour, PourCount, StartingGain, Work }
import ./rules
import ./spellings
import ./strength { Reading }
import ./structure

pub type Kind = mixes | pours | results | work | supports

// What's wrong with a sheet, with one problem for each bad row.
pub data BadSheet { problems: List<Text> }

pub data Loaded {
  rows: Int = 0,
  ignored_columns: List<Text> = [],  // as they were written, in the sheet's order
}

data MixRow is csv.Csv {
  mix: Name,
  min_result: Reading,
  min_average: Reading,
  average_of: PourCount,
  starting_gain: StartingGain,
}

data PourRow is csv.Csv {
  pour: Name,
  mix: Name,
  date: PourDateCell,
  time: TimeCell?,
  location: Text?,
  samples_7: Text,
  samples_28: Text,
  samples_extra: Text?,
}

data ResultRow is csv.Csv { sample: Name, tested: DateCell, strength: Reading }

data WorkRow is csv.Csv { work: Name, planned: DateCell, description: Text?, done: Text? }
data SupportRow is csv.Csv { support: Name, carries: Name, needs: Reading? }

const optional_columns: [Str] = [
  "time", "location", "samples_extra", "description", "done", "needs",
]

// After a failure the project holds the good rows, and mustn't be saved.
pub fn load(
  edit project: Project,
  kind: Kind,
  text: Str,
  today: time.Date,
  may_amend: Bool,
) -> Loaded {
  claim rules.keeps_records(old project, project)

  var seen = Set<Name>(), names = spellings.of(project)
  match kind {
    :mixes => each_row<MixRow>(text, row => {
      invariant rules.keeps_records(old project, project)

      MixRow { mix, min_result, min_average, average_of, starting_gain } = row
      if may_amend { check_once(edit seen, mix) }
      names.add(mix)
      project.add_mix(mix, Mix { min_result, min_average, average_of, starting_gain }, may_amend)
    })
    :pours => each_row<PourRow>(text, row => {
      invariant rules.keeps_records(old project, project)

      if may_amend { check_once(edit seen, row.pour) }
      pour = row.details()
      names.add(row.pour)
      for sample in pour.all_samples() { names.add(sample) }
      project.add_pour(row.pour, pour, today, may_amend)
    })
    :results => each_row<ResultRow>(text, row => {
      invariant rules.keeps_records(old project, project)

      ResultRow { sample, tested, strength } = row
      project.add_result(sample, LabResult { tested: tested.date, strength }, today)
    })
    :work => each_row<WorkRow>(text, row => {
      invariant rules.keeps_records(old project, project)

      check_once(edit seen, row.work)
      names.add(row.work)
      load_work(edit project, row)
    })
    :supports => load_supports(edit project, text)
  }
}

// Where a row replaces what's recorded, a name that's used twice would lose a row unnoticed.
fn check_once(edit seen: Set<Name>, name: Name) {
  if not seen.add(name) { fail Refusal { reason: "{name} is on an earlier line too" } }
}

fn load_supports(edit project: Project, text: Str) -> Loaded {
  var needs = Map<Link, Reading>()
  loaded = each_row<SupportRow>(text, row => {
    link = Link { support: row.support, above: row.carries }
    if row.needs is some(need) and needs.get_or_insert(link, need) != need {
      fail Refusal {
        reason: "an earlier line says that {link.above} needs {needs[link]} from {link.support}",
      }
    }

    project.add_support(row.support, row.carries, row.needs)
  })

  if structure.find_circle(project) is some(circle) {
    fail BadSheet { problems: ["the supports go round in a circle: {list_of(circle)}"] }
  }

  loaded
}

// A missing column or a blank cell leaves what's recorded alone.
fn load_work(edit project: Project, row: WorkRow) {
  // **Work that's done stays done until a row says `no`.**
  claim every name, was in old project.work {
    if was.is_done and not (name == row.work and row.done?.lower_ascii() == "no") {
      project.work.get(name)?.is_done == true
    }
  }

  known = project.work.get(row.work)
  description = filled(row.description) else known?.description else ""
  is_done = match filled(row.done)?.lower_ascii() {
    some("yes") => true
    some("no") => false
    some(_) => fail Refusal { reason: "done: must be yes or no" }
    none => known?.is_done else false
  }

  project.set_work(row.work, Work { planned: row.planned.date, description, is_done })
}

fn filled(cell: Text?) -> Text? {
  if cell is some(text) and not text.is_blank() { text } else { none }
}

fn PourRow.details(self) -> Pour {
  Pour {
    mix: @mix,
    date: @date.date,
    time: @time?.time,
    location: @location else "",
    early_samples: sample_names(@samples_7),
    final_samples: sample_names(@samples_28),
    extra_samples: sample_names(@samples_extra else ""),
  }
}

fn sample_names(cell: Str) -> List<Name> {
  cell.words().map(word => {
    Name.read(word) else fail Refusal { reason: "samples must be separated by spaces alone" }
  })
}

// Carries on past a bad row, so that the user can mend them all at once.
fn each_row<Row: csv.Csv + Owned>(text: Str, add: fn(Row) fails Refusal) -> Loaded {
  columns = csv.column_names<Row>()
  names = columns.map(name => name[..])
  options = csv.RecordOptions { trim_cells: true, allow_missing: names }
  var problems = List<Text>(), loaded = Loaded {}
  {
    var reader = csv.named_reader(text, ',')
    loaded.ignored_columns = match_columns(edit reader, columns)
    while reader.next() {
      if reader.row.all(cell => cell.is_blank()) { continue }
      loaded.rows += 1
      add(reader.decode<Row>(options)) catch e {
        problems.push(match e {
          csv.RecordError(error) => {
            first = first_bad_cell<Row>(copy reader, options, error)
            "line {reader.line}: {first.column}: {first.message}"
          }
          Refusal(refusal) => "line {reader.line}: {refusal.reason}"
        })
      }
    }
  } catch csv.ParseError(error) {
    problems.push("line {error.line}: {error.kind.message()}")
  }

  if not problems.is_empty() { fail BadSheet { problems } }
  loaded
}

// The library stops at the leftmost bad cell. This looks among the fields before that one, so that
// a row gets the same message however the sheet's columns are ordered.
fn first_bad_cell<Row: csv.Csv + Owned>(
  take reader: csv.Reader,
  options: csv.RecordOptions,
  found: csv.RecordError,
) -> csv.RecordError {
  columns = csv.column_names<Row>()
  earlier = columns[..columns.find(found.column) else panic("a bad cell is in one of the columns")]
  reader.rename_columns(name => if earlier.has(name) { name } else { "" }) catch _ {
    panic("no name is new")
  }

  _ = reader.decode<Row>(options) catch error {
    if earlier.has(error.column) { return first_bad_cell<Row>(reader, options, error) }
  }

  found
}

// Gives the reader's columns their usual names, and returns the headings that match none.
fn match_columns(edit reader: csv.Reader, columns: [Text]) -> List<Text> {
  unknown =
    reader.names.filter(heading => not heading.is_blank() and not columns.has(column_of(heading)))
  reader.rename_columns(heading => column_of(heading))
  missing =
    columns.filter(column => not reader.names.has(column) and not optional_columns.has(column))
  if not missing.is_empty() {
    fail BadSheet { problems: ["the first line lacks these columns: {missing.join(", ")}"] }
  }

  unknown.map(heading => copy unicode.trim(heading))
}

fn column_of(heading: Str) -> Text { heading.trim().lower_ascii() }
