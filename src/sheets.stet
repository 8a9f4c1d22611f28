// Loads CSV sheets into a project.
import csv
import time
import ./cells { DateCell, PourDateCell, TimeCell }
import ./name { Name, list_of }
import ./project { Project, Refusal }
import ./records { LabResult, Link, Mix, Pour, PourCount, StartingGain, Work }
import ./rows { BadSheet, Loaded, each_row }
import ./rules
import ./spellings
import ./strength { Reading }
import ./structure

pub type Kind = mixes | pours | results | work | supports

data MixRow is csv.Csv {
  mix: Name,
  min_result: Reading,
  min_average: Reading,
  average_of: PourCount,
  starting_gain: StartingGain,
}

data PourRow is csv.Csv {
  pour: Name,
  mix: Name,
  date: PourDateCell,
  time: TimeCell?,
  location: Text?,
  samples_7: Text,
  samples_28: Text,
  samples_extra: Text?,
}

data ResultRow is csv.Csv { sample: Name, tested: DateCell, strength: Reading }

data WorkRow is csv.Csv { work: Name, planned: DateCell, description: Text?, done: Text? }
data SupportRow is csv.Csv { support: Name, carries: Name, needs: Reading? }

// After a failure the project holds the good rows, and mustn't be saved.
pub fn load(
  edit project: Project,
  kind: Kind,
  text: Str,
  today: time.Date,
  may_amend: Bool,
) -> Loaded {
  claim rules.keeps_records(old project, project)

  var seen = Set<Name>(), names = spellings.of(project)
  match kind {
    :mixes => each_row<MixRow>(text, row => {
      invariant rules.keeps_records(old project, project)

      MixRow { mix, min_result, min_average, average_of, starting_gain } = row
      if may_amend { check_once(edit seen, mix) }
      names.add(mix)
      project.add_mix(mix, Mix { min_result, min_average, average_of, starting_gain }, may_amend)
    })
    :pours => each_row<PourRow>(text, row => {
      invariant rules.keeps_records(old project, project)

      if may_amend { check_once(edit seen, row.pour) }
      pour = row.details()
      names.add(row.pour)
      for sample in pour.all_samples() { names.add(sample) }
      project.add_pour(row.pour, pour, today, may_amend)
    })
    :results => each_row<ResultRow>(text, row => {
      invariant rules.keeps_records(old project, project)

      ResultRow { sample, tested, strength } = row
      project.add_result(sample, LabResult { tested: tested.date, strength }, today)
    })
    :work => each_row<WorkRow>(text, row => {
      invariant rules.keeps_records(old project, project)

      check_once(edit seen, row.work)
      names.add(row.work)
      load_work(edit project, row)
    })
    :supports => load_supports(edit project, text)
  }
}

// Where a row replaces what's recorded, a name that's used twice would lose a row unnoticed.
fn check_once(edit seen: Set<Name>, name: Name) {
  if not seen.add(name) { fail Refusal { reason: "{name} is on an earlier line too" } }
}

fn load_supports(edit project: Project, text: Str) -> Loaded {
  var needs = Map<Link, Reading>()
  loaded = each_row<SupportRow>(text, row => {
    link = Link { support: row.support, above: row.carries }
    if row.needs is some(need) and needs.get_or_insert(link, need) != need {
      fail Refusal {
        reason: "an earlier line says that {link.above} needs {needs[link]} from {link.support}",
      }
    }

    project.add_support(row.support, row.carries, row.needs)
  })

  if structure.find_circle(project) is some(circle) {
    fail BadSheet { problems: ["the supports go round in a circle: {list_of(circle)}"] }
  }

  loaded
}

// A missing column or a blank cell leaves what's recorded alone.
fn load_work(edit project: Project, row: WorkRow) {
  // **Work that's done stays done until a row says `no`.**
  claim every name, was in old project.work {
    if was.is_done and not (name == row.work and row.done?.lower_ascii() == "no") {
      project.work.get(name)?.is_done == true
    }
  }

  known = project.work.get(row.work)
  description = filled(row.description) else known?.description else ""
  is_done = match filled(row.done)?.lower_ascii() {
    some("yes") => true
    some("no") => false
    some(_) => fail Refusal { reason: "done: must be yes or no" }
    none => known?.is_done else false
  }

  project.set_work(row.work, Work { planned: row.planned.date, description, is_done })
}

fn filled(cell: Text?) -> Text? {
  if cell is some(text) and not text.is_blank() { text } else { none }
}

fn PourRow.details(self) -> Pour {
  Pour {
    mix: @mix,
    date: @date.date,
    time: @time?.time,
    location: @location else "",
    early_samples: sample_names(@samples_7),
    final_samples: sample_names(@samples_28),
    extra_samples: sample_names(@samples_extra else ""),
  }
}

fn sample_names(cell: Str) -> List<Name> {
  cell.words().map(word => {
    Name.read(word) else fail Refusal { reason: "samples must be separated by spaces alone" }
  })
}
