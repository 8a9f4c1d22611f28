// Keeps a project in one JSON file.
import io
import json
import time
import ./changes { Outcome }
import ./consistency
import ./failures
import ./project { Project }
import ./rules

pub type Unusable = missing | damaged(Text)

pub fn read(path: Path) -> Project {
  decode(io.read(path) catch io.Error { reason: :missing, .. } { fail Unusable.missing })
}

// Every command that saves goes through here. Other runs wait their turn, and nothing is saved if
// `apply` fails. If the file is edited meanwhile, `apply` is called again, so it should return what
// it has to say, and change nothing but the project.
pub fn change<T: Owned, E>(
  path: Path,
  today: time.Date,
  may_create: Bool = false,
  apply: fn(edit Project) -> T fails E,
) -> Outcome<T> {
  // This saves nothing but what `encode` has returned.
  claim never uses files except [io.update]
  claim io.update.calls.size <= 1

  var outcome: Outcome<T>? = none
  io.update(path, contents => {
    claim if succeeds { last encode returned result }

    // **Nothing is lost.** What's saved keeps the records that the file had.
    claim before encode(now) {
      if contents is some(saved) {
        last parse(saved) returned was and rules.keeps_records(was, now)
      }
    }

    // **No decision covers what happens after it.**
    claim before encode(now) {
      if contents is some(saved) {
        last parse(saved) returned was and rules.flags_fresh_failures(was, now)
      }
    }

    if contents is none and not may_create { fail Unusable.missing }
    on_file = if contents is some(saved) { parse(saved) } else { Project.new() }
    made = changes.make(on_file, today, apply)
    encoded = encode(made.project)
    outcome = made
    encoded
  })

  outcome else panic("an update that succeeds has made the change")
}

fn encode(project: Project) -> List<u8> {
  // **The limits are applied before each save.**
  proved require rules.are_limits_applied(project)
  proved require rules.is_clear_of_cancelled(project)

  "{json.pretty(json.encode(project))}\n".into_bytes()
}

fn decode(saved: [u8]) -> Project {
  // **The limits are applied to all that's read,** whoever wrote the file.
  claim if succeeds { rules.are_limits_applied(result) }
  claim if succeeds { rules.is_clear_of_cancelled(result) }

  failures.judged(parse(saved))
}

fn parse(saved: [u8]) -> Project {
  claim if succeeds { rules.is_clear_of_cancelled(result) }

  project = json.decode_saved<Project>(saved) catch e { fail Unusable.damaged("{e}") }
  if not consistency.records_agree(project) {
    fail Unusable.damaged("its records don't agree with each other")
  }

  project
}
