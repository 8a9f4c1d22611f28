// The command line: reads the arguments and files, and prints the answers.
import cli
import io
import printf
import system
import time
import zone
import ./changes { Outcome }
import ./details
import ./failures
import ./listings
import ./name { Name, list_of }
import ./permits
import ./project { Project, Refusal }
import ./records { Filled, Signature, Signer, Verdict }
import ./report
import ./rows
import ./rules
import ./sheets
import ./store
import ./structure

// The project file is changed in one place, and nothing else is written.
claim never uses files except [files.read, store.change]

// Only the `decide` command records a decision, and only a sheet records a result. So no other
// command can lift a flag, or pass off a forecast as a result.
claim never uses Project.decide except [decide]
claim never uses Project.add_result except [sheets.load_result]

// Only applying the limits records a failure, and that leaves alone a pour that has no new one.
claim never uses Project.add_failure except [failures.record]

// Only the `permit` command records a permit, so someone has to sign for each.
claim never uses Project.add_permit except [permits.grant]
claim never uses permits.grant except [permit]

// Only the `cancel` command cancels work.
claim never uses Project.cancel except [cancel]

// Only a row of a work sheet changes what's planned or done.
claim never uses Project.set_work except [sheets.load_work]

// Follows concrete pours through their strength tests.
data Options {
  project: cli.File?,  // the project's file, if it isn't concrete.json
  today: time.Date?,   // the date to work from, if it isn't today's
  command: Command,
}

type Command =
  | load(Load)                            // record the rows of a CSV sheet
  | report(Report)                        // list what needs attention
  | ready(Ready)                          // say whether each piece of upcoming work may go ahead
  | permit(work: Name, Sign)              // record a permit for some work to go ahead
  | cancel(work: Name, Cancel)            // drop some upcoming work from the plan, for good
  | decide(Decide)                        // record an engineer's decision on some pours
  | void(sample: Name, Void)              // discount a sample that was lost, damaged or misreported
  | show(name: Name)                      // print all that's known about a pour or a piece of work
  | unlink(support: Name, carried: Name)  // remove a support that was loaded by mistake
  | pours                                 // list each pour's strengths and status
  | mixes                                 // list each mix's limits and gain

data Load {
  kind: sheets.Kind,  // mixes, pours, results, work or supports
  sheet: cli.File,
  amend: Bool,  // correct mixes or pours that have no 28-day result yet
}

data Report {
  days: Size = 7,  // how many days ahead to list samples
}

data Ready {
  days: Size = 7,  // how many days ahead to list work
}

data Sign {
  by: Filled?,        // who permits work that's READY
  engineer: Filled?,  // the engineer who permits work, even if it's at WAIT
  reason: Filled?,    // on what grounds the engineer does
} where signer_of(by, engineer, reason) is not none, "give either --by, or --engineer and --reason"

fn signer_of(by: Filled?, engineer: Filled?, reason: Filled?) -> Signer? {
  match (by, engineer, reason) {
    (some(name), none, none) => Signer.inspector(name)
    (none, some(name), some(grounds)) => Signer.engineer(name, grounds)
    else => none
  }
}

data Cancel {
  by: Filled,      // who cancels it
  reason: Filled,  // why it was dropped
}

data Decide {
  verdict: Verdict,  // accepted or repaired, which lift the flag, or rejected, which keeps it
  pours: Names,
  engineer: Filled,  // who decided
  reason: Filled,    // on what grounds
}

data Void {
  by: Filled,      // who voids it
  reason: Filled,  // what happened to it
}

type Names = List<Name> where it.size > 0

Options is cli.Cli { command as "COMMAND" }
Load is cli.Cli { kind as "KIND", sheet as "FILE" }
Report is cli.Cli
Ready is cli.Cli
Sign is cli.Cli { by as "--by NAME", engineer as "--engineer NAME" }
Cancel is cli.Cli { by as "--by NAME" }

Decide is cli.Cli {
  verdict as "VERDICT", pours as "POUR", engineer as "--engineer NAME"
}

Void is cli.Cli { by as "--by NAME" }

// Returns the text to print.
fn run(options: Options) -> Text {
  path: Path = options.project?.path() else "concrete.json"
  today = options.today else zone.local(system.time_zone()).to_local(Clock.now()).date
  match options.command {
    :load(request) => load(path, request, today)
    :report(request) => report.daily(store.read(path), today, request.days)
    :ready(request) => listings.ready(store.read(path), today, request.days)
    :permit(work, request) => permit(path, work, request, today)
    :cancel(work, request) => cancel(path, work, request, today)
    :decide(request) => decide(path, request, today)
    :void(sample, request) => {
      signature = Signature { by: request.by, reason: request.reason, date: today }
      outcome = store.change(path, today, (edit project) => project.void(sample, signature))
      "Voided {sample}.\n{announce(outcome)}"
    }
    :unlink(support, carried) => {
      outcome =
        store.change(path, today, (edit project) => project.remove_support(support, carried))
      "{carried} no longer rests directly on {support}.\n{announce(outcome)}"
    }
    :show(name) => details.show(store.read(path), name)
    :pours => listings.pours(store.read(path))
    :mixes => listings.mixes(store.read(path))
  }
}

fn load(path: Path, request: Load, today: time.Date) -> Text {
  text = io.read_text(request.sheet.path())
  kind = request.kind
  outcome = store.change(path, today, kind.starts_project, (edit project) => {
    built_before = if kind.builds { structure.built_on_failures(project) } else { [] }
    (sheets.load(edit project, kind, text, today, request.amend), Set.of(built_before))
  })

  (loaded, built_before) = outcome.answer
  built = if kind.builds { structure.built_on_failures(outcome.project) } else { [] }
  var output = "Loaded {loaded.rows.with_noun("row", "rows")}.\n"
  if not loaded.ignored_columns.is_empty() {
    output += "Ignored columns: {printf.replace_control_chars(loaded.ignored_columns.join(", "))}.\n"
  }

  output + announce(outcome, newly_built: built.filter(name => not built_before.has(name)).sorted())
}

// Says what a change brought about, besides what was asked for.
fn announce<T>(outcome: Outcome<T>, newly_built: [Name] = []) -> Text {
  var text = ""
  if not outcome.newly_failed.is_empty() {
    text += "Newly FAILED: {list_of(outcome.newly_failed)}. See the report.\n"
  }

  if not newly_built.is_empty() {
    text += "Built on a failed pour: {list_of(newly_built)}. See the report.\n"
  }

  for work in outcome.unpermitted { text += "Permit withdrawn: {work}.\n" }
  text
}

// Prints the failures that each decision covers, in case one arrived after the engineer last
// looked.
fn decide(path: Path, request: Decide, today: time.Date) -> Text {
  // It records the engineer's own verdict, on the pours that were named and no others.
  claim before Project.decide(_, name, verdict, signed) {
    request.pours.has(name) and verdict == request.verdict and signed.by == request.engineer
  }

  signature = Signature { by: request.engineer, reason: request.reason, date: today }
  outcome = store.change(path, today, (edit project) => {
    var output = ""
    spec was = project
    for name in Set.of(request.pours) {
      invariant rules.keeps_records(was, project)

      covered = project.unreleased_failures(name)
      project.decide(name, request.verdict, signature)
      mix = project.mixes[project.pours[name].mix]
      output += "Recorded {name} as {request.verdict.name}.\n"
      for failure in covered { output += "  This covers: {failure.describe(mix)}\n" }
    }

    output
  })

  outcome.answer + announce(outcome)
}

fn permit(path: Path, work: Name, request: Sign, today: time.Date) -> Text {
  signer = signer_of(request.by, request.engineer, request.reason) else panic("a Sign has a signer")
  outcome =
    store.change(path, today, (edit project) => permits.grant(edit project, work, signer, today))
  lines = outcome.answer.covered_lines().map(line => "{line}\n")
  "Permitted {work}.\n{lines.join("")}{announce(outcome)}"
}

fn cancel(path: Path, work: Name, request: Cancel, today: time.Date) -> Text {
  signature = Signature { by: request.by, reason: request.reason, date: today }
  outcome = store.change(path, today, (edit project) => project.cancel(work, signature))
  lines = outcome.answer.map(above => "{above} no longer rests directly on {work}.\n")
  "Cancelled {work}.\n{lines.join("")}{announce(outcome)}"
}

const refused: u8 = 1
const cannot_run: u8 = 2
const output_lost: u8 = 3

fn complain(exit_code: u8, messages: [Text]) -> u8 {
  for message in messages {
    io.print_error("concrete: {printf.replace_control_chars(message)}")
  }

  exit_code
}

fn aftermath(command: Command) -> List<Text> {
  if command is :show(_) { [] } else { ["nothing was recorded"] }
}

fn main() -> u8 {
  options = cli.read<Options>("concrete") catch e { return cli.report(e) }
  output = run(options) catch e {
    return match e {
      rows.BadSheet(sheet) => complain(refused, sheet.problems + ["nothing was loaded"])
      Refusal(refusal) => complain(refused, [refusal.reason] + aftermath(options.command))
      store.Unusable(:missing) =>
        complain(cannot_run, ["there's no project file. Load mixes to start one, or use --project"])
      store.Unusable(:damaged(why)) => complain(cannot_run, ["can't use the project file: {why}"])
      zone.UnknownZone(error) => complain(cannot_run, ["{error}. Use --today"])
      io.Error(error) => complain(cannot_run, ["{error}"])
    }
  }

  io.with_stdout(print => print(output)) catch e {
    return complain(output_lost, ["the output is incomplete: {e}"])
  }

  0
}
