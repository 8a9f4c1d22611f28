// Keeps a project in one JSON file.
import io
import json
import time
import ./consistency
import ./failures
import ./name { Name }
import ./permits
import ./project { Project }
import ./rules
import ./structure

pub type Unusable = missing | damaged(Text)

pub fn read(path: Path) -> Project {
  decode(io.read(path) catch io.Error { reason: :missing, .. } { fail Unusable.missing })
}

// What a change brought about, besides what was asked for.
pub data Consequences {
  newly_failed: List<Name> = [],  // the pours that have a new failure
  newly_built: List<Name> = [],   // what has joined all that's built on a failed pour, by name
  unpermitted: List<Name> = [],   // the work that's left without its permit, by name
}

// Every command that saves goes through here. Other runs wait their turn, and nothing is saved if
// `apply` fails. `newly_built` is looked for only with `watches_building`.
pub fn change<E>(
  path: Path,
  today: time.Date,
  may_create: Bool = false,
  watches_building: Bool = false,
  apply: fn(edit Project) fails E,
) -> Consequences {
  // This saves nothing but what `encode` has returned.
  claim never uses files except [io.update]
  claim io.update.calls.size <= 1

  var consequences = Consequences {}
  io.update(path, contents => {
    claim if succeeds { last encode returned result }

    // **Nothing is lost.** What's saved keeps the records that the file had.
    claim before encode(now) {
      if contents is some(saved) {
        last parse(saved) returned was and rules.keeps_records(was, now)
      }
    }

    // **No decision covers what happens after it.**
    claim before encode(now) {
      if contents is some(saved) {
        last parse(saved) returned was and rules.flags_fresh_failures(was, now)
      }
    }

    if contents is none and not may_create { fail Unusable.missing }
    written = if contents is some(saved) { parse(saved) } else { Project.new() }
    var project = judged(written)

    // Time alone may have ended a permit, and `apply` mustn't bring it back by curing the reason.
    lapsed = permits.withdraw_lapsed(edit project, today)
    built = watched(project, watches_building)
    apply(edit project)
    prove rules.keeps_history(written, project)
    earlier = copy project.history
    failures.record(edit project, written)
    prove rules.keeps_history(written, project)
    consequences.newly_failed = project.pours.keys().filter(name => {
      project.history.get(name) != earlier.get(name) or has_unannounced_void(written, project, name)
    })

    consequences.newly_built = watched(project, watches_building).difference(built).keys().sorted()
    withdrawn = Set.of(lapsed + permits.withdraw_lapsed(edit project, today))
    consequences.unpermitted =
      withdrawn.keys().filter(work => project.last_permit(work) is none).sorted()
    encode(project)
  })

  consequences
}

fn watched(project: Project, watches_building: Bool) -> Set<Name> {
  if watches_building { Set.of(structure.built_on_failures(project)) } else { Set() }
}

// Earlier versions recorded no failure for a voided result, so the first save announces it.
fn has_unannounced_void(written: Project, project: Project, name: Name) -> Bool {
  project.undecided(name).any(event => {
    event is :failed(:voided_result(_, _)) and not written.events(name).has(event)
  })
}

fn encode(project: Project) -> List<u8> {
  // **The limits are applied before each save.**
  proved require rules.are_limits_applied(project)
  proved require rules.is_clear_of_cancelled(project)

  "{json.pretty(json.encode(project))}\n".into_bytes()
}

fn decode(saved: [u8]) -> Project {
  // **The limits are applied to all that's read,** whoever wrote the file.
  claim if succeeds { rules.are_limits_applied(result) }
  claim if succeeds { rules.is_clear_of_cancelled(result) }

  judged(parse(saved))
}

fn judged(written: Project) -> Project {
  claim rules.are_limits_applied(result) and rules.keeps_records(written, result)

  var project = copy written
  failures.record(edit project, written)
  project
}

fn parse(saved: [u8]) -> Project {
  claim if succeeds { rules.is_clear_of_cancelled(result) }

  written = json.decode_saved<Project>(saved) catch e { fail Unusable.damaged("{e}") }
  if not consistency.records_agree(written) {
    fail Unusable.damaged("its records don't agree with each other")
  }

  written
}
