// Keeps a project in one JSON file.
import io
import json
import ./failures
import ./project { Project }

pub type Unusable = missing | damaged(Text)

pub fn read(path: Path) -> Project {
  decode(io.read(path) catch io.Error { reason: :missing, .. } { fail Unusable.missing })
}

// Every command that saves goes through here. Other runs wait their turn, and nothing is saved if
// `apply` fails.
pub fn change<E>(path: Path, may_create: Bool = false, apply: fn(edit Project) fails E) {
  io.update(path, contents => {
    if contents is none and not may_create { fail Unusable.missing }
    var project = if contents is some(saved) { decode(saved) } else { Project.new() }
    apply(edit project)
    failures.record(edit project)
    "{json.pretty(json.encode(project))}\n".into_bytes()
  })
}

fn decode(saved: [u8]) -> Project {
  json.decode_saved<Project>(saved) catch e { fail Unusable.damaged("{e}") }
}
