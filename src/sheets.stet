// Loads CSV sheets into a project. Each kind has a type for a row, and a function that loads one.
import csv
import time
import ./cells { DateCell, PourDateCell, TimeCell }
import ./name { Name, list_of }
import ./project { Project, Refusal }
import ./records { LabResult, Link, Mix, Pour, PourCount, StartingGain, Work }
import ./rows { BadSheet, Loaded, each_row }
import ./rules
import ./spellings { Spellings }
import ./strength { Reading }
import ./structure

// A project begins with its mixes. For any other sheet, a missing file means a wrong folder. A
// sheet that `builds` can put something on top of a pour that has failed.
pub table Kind | starts_project: Bool | builds: Bool {
  mixes        | true                 | false
  pours        | false                | true
  results      | false                | false
  work         | false                | true
  supports     | false                | true
}

// How a sheet is being loaded, and what its earlier rows have said.
type Sheet {
  today: time.Date,
  may_amend: Bool,
  spellings: Spellings,
  replaced: Set<Name> = Set(),
  needs: Map<Link, Reading> = Map(),
}

// After a failure the project holds the good rows, and mustn't be saved.
pub fn load(
  edit project: Project,
  kind: Kind,
  text: Str,
  today: time.Date,
  may_amend: Bool,
) -> Loaded {
  claim rules.keeps_records(old project, project)

  var sheet = Sheet { today, may_amend, spellings: spellings.of(project) }
  loaded = match kind {
    :mixes => load_rows<MixRow>(edit project, edit sheet, text, load_mix)
    :pours => load_rows<PourRow>(edit project, edit sheet, text, load_pour)
    :results => load_rows<ResultRow>(edit project, edit sheet, text, load_result)
    :work => load_rows<WorkRow>(edit project, edit sheet, text, load_work)
    :supports => load_rows<SupportRow>(edit project, edit sheet, text, load_support)
  }

  // A circle is no one row's fault, and only new links can make one.
  if kind is :supports and structure.find_circle(project) is some(circle) {
    fail BadSheet { problems: ["the supports go round in a circle: {list_of(circle)}"] }
  }

  loaded
}

fn load_rows<Row: csv.Csv + Owned>(
  edit project: Project,
  edit sheet: Sheet,
  text: Str,
  load_row: fn(edit Project, edit Sheet, Row) fails Refusal,
) -> Loaded {
  claim rules.keeps_records(old project, project)

  each_row<Row>(text, row => {
    invariant rules.keeps_records(old project, project)

    load_row(edit project, edit sheet, row)
  })
}

// Where a row replaces what's recorded, a name that's used twice would lose a row unnoticed.
fn Sheet.check_once(edit self, name: Name) {
  if not @replaced.add(name) { fail Refusal { reason: "{name} is on an earlier line too" } }
}

data MixRow is csv.Csv {
  mix: Name,
  min_result: Reading,
  min_average: Reading,
  average_of: PourCount,
  starting_gain: StartingGain,
}

fn load_mix(edit project: Project, edit sheet: Sheet, row: MixRow) {
  MixRow { mix, min_result, min_average, average_of, starting_gain } = row
  if sheet.may_amend { sheet.check_once(mix) }
  sheet.spellings.add(mix)
  project.add_mix(mix, Mix { min_result, min_average, average_of, starting_gain }, sheet.may_amend)
}

data PourRow is csv.Csv {
  pour: Name,
  mix: Name,
  date: PourDateCell,
  time: TimeCell?,
  location: Text?,
  samples_7: Text,
  samples_28: Text,
  samples_extra: Text?,
}

fn load_pour(edit project: Project, edit sheet: Sheet, row: PourRow) {
  if sheet.may_amend { sheet.check_once(row.pour) }
  pour = row.details()
  sheet.spellings.add(row.pour)
  for sample in pour.all_samples() { sheet.spellings.add(sample) }
  project.add_pour(row.pour, pour, sheet.today, sheet.may_amend)
}

fn PourRow.details(self) -> Pour {
  Pour {
    mix: @mix,
    date: @date.date,
    time: @time?.time,
    location: @location else "",
    early_samples: sample_names(@samples_7),
    final_samples: sample_names(@samples_28),
    extra_samples: sample_names(@samples_extra else ""),
  }
}

fn sample_names(cell: Str) -> List<Name> {
  cell.words().map(word => {
    Name.read(word) else fail Refusal { reason: "samples must be separated by spaces alone" }
  })
}

data ResultRow is csv.Csv { sample: Name, tested: DateCell, strength: Reading }

fn load_result(edit project: Project, edit sheet: Sheet, row: ResultRow) {
  lab = LabResult { tested: row.tested.date, strength: row.strength }
  project.add_result(row.sample, lab, sheet.today)
}

data WorkRow is csv.Csv { work: Name, planned: DateCell, description: Text?, done: Text? }

// A missing column or a blank cell leaves what's recorded alone.
fn load_work(edit project: Project, edit sheet: Sheet, row: WorkRow) {
  // **Work that's done stays done until a row says `no`.**
  claim every name, was in old project.work {
    if was.is_done and not (name == row.work and row.done?.lower_ascii() == "no") {
      project.work.get(name)?.is_done == true
    }
  }

  sheet.check_once(row.work)
  sheet.spellings.add(row.work)
  known = project.work.get(row.work)
  description = filled(row.description) else known?.description else ""
  is_done = match filled(row.done)?.lower_ascii() {
    some("yes") => true
    some("no") => false
    some(_) => fail Refusal { reason: "done: must be yes or no" }
    none => known?.is_done else false
  }

  project.set_work(row.work, Work { planned: row.planned.date, description, is_done })
}

fn filled(cell: Text?) -> Text? {
  if cell is some(text) and not text.is_blank() { text } else { none }
}

data SupportRow is csv.Csv { support: Name, carries: Name, needs: Reading? }

fn load_support(edit project: Project, edit sheet: Sheet, row: SupportRow) {
  link = Link { support: row.support, above: row.carries }
  if row.needs is some(need) and sheet.needs.get_or_insert(link, need) != need {
    earlier = sheet.needs[link]
    fail Refusal {
      reason: "an earlier line says that {link.above} needs {earlier} from {link.support}",
    }
  }

  project.add_support(row.support, row.carries, row.needs)
}
