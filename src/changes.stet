// Makes a command's change to a project, along with all that follows from it.
import time
import ./failures
import ./former
import ./name { Name }
import ./permits
import ./project { Project }
import ./rules

pub data Outcome<T> {
  answer: T,                 // what the command's own change returned
  project: Project,          // as it's to be saved
  newly_failed: List<Name>,  // the pours that have a new failure
  unpermitted: List<Name>,   // the work that's left without its permit, by name
}

// `on_file` is the project just as its file has it, before any limits are applied.
pub fn make<T, E>(
  on_file: Project,
  today: time.Date,
  apply: fn(edit Project) -> T fails E,
) -> Outcome<T> {
  claim if succeeds { rules.keeps_records(on_file, result.project) }
  claim if succeeds { rules.flags_fresh_failures(on_file, result.project) }
  claim if succeeds { rules.are_limits_applied(result.project) }

  var project = failures.judged(on_file)

  // Time alone may have ended a permit, and `apply` mustn't bring it back by curing the reason.
  lapsed = permits.withdraw_lapsed(edit project, today)
  answer = apply(edit project)
  newly_failed = apply_limits(edit project, on_file)
  withdrawn = Set.of(lapsed + permits.withdraw_lapsed(edit project, today))

  // The command may have permitted some of that work again.
  unpermitted = withdrawn.keys().filter(work => project.last_permit(work) is none).sorted()
  Outcome { answer, project, newly_failed, unpermitted }
}

// Returns the pours whose failures haven't been announced yet.
fn apply_limits(edit project: Project, on_file: Project) -> List<Name> {
  claim rules.are_limits_applied(project) and rules.flags_fresh_failures(on_file, project)
  claim rules.keeps_records(old project, project)

  history_before = copy project.history
  failures.record(edit project, on_file)
  project.pours.keys().filter(name => {
    project.history.get(name) != history_before.get(name)
      or former.has_unannounced_void(on_file, project, name)
  })
}
