// Says whether upcoming work may go ahead, and why not.
import time
import ./acceptance { Status }
import ./forecast
import ./name { Name }
import ./project { Project }
import ./records { Age, Link, Pour, Reason }
import ./structure { Stack }

pub table State | label: Str {
  ready         | "READY"
  wait          | "WAIT"
  permitted     | "PERMITTED"
  held          | "HELD"
}

pub data Readiness { state: State, reasons: List<Reason> }

// Returns how each of some pieces of upcoming work stands, in the order given.
pub fn assess(project: Project, today: time.Date, work: [Name]) -> Map<Name, Readiness> {
  held = structure.held(project)
  supports = structure.direct_supports(project)
  statuses = acceptance.statuses(project)
  stack = Stack(project)
  failed = structure.flagged_pours(project).sorted()
  doubtful = forecast.warnings(project).keys().sorted()
  overdue =
    project.pours.keys().filter(name => is_overdue(project, project.pours[name], today)).sorted()

  Map.of(work, name => {
    if held.has(name) {
      reasons = stack.under(name, failed).map(pour => Reason.failed(pour))
      return (name, Readiness { state: :held, reasons })
    }

    reasons = direct_reasons(project, statuses, name, (supports.get(name) else []).sorted())
      + stack.under(name, doubtful).map(pour => Reason.likely_short(pour))
      + stack.under(name, overdue).map(pour => Reason.overdue(pour))
    (name, Readiness { state: unheld_state(project, name, reasons), reasons })
  })
}

fn unheld_state(project: Project, work: Name, reasons: [Reason]) -> State {
  if project.last_permit(work) is not none
      and reasons.all(each => is_covered(project, work, each)) {
    :permitted
  } else if reasons.is_empty() {
    :ready
  } else {
    :wait
  }
}

// No permit covers a failure.
pub fn is_covered(project: Project, work: Name, reason: Reason) -> Bool {
  reason is not :failed(_)
    and project.last_permit(work) is some(permit)
    and permit.covers.has(reason)
}

fn is_overdue(project: Project, pour: Pour, today: time.Date) -> Bool {
  project.awaits_final(pour)
    and time.days_between(pour.test_date(:final), today) > Age.final.tolerance
}

// Each support gives one reason at most.
fn direct_reasons(
  project: Project,
  statuses: Map<Name, Status>,
  above: Name,
  supports: [Name],
) -> List<Reason> {
  reasons = supports.filter_map(support => link_reason(project, statuses, Link { support, above }))
  reasons.filter(reason => reason is :not_done(_))
    + reasons.filter(reason => reason is :under_need(_, _, _))
    + reasons.filter(reason => reason is :not_accepted(_))
}

fn link_reason(project: Project, statuses: Map<Name, Status>, link: Link) -> Reason? {
  support = link.support
  if project.is_upcoming(support) { return Reason.not_done(support) }
  if project.needs.get(link) is some(need) {
    shown = project.shown(support)
    is_met = need == 0 or (shown is some(strength) and strength >= need)
    return if is_met { none } else { Reason.under_need(support, shown, need) }
  }

  status = try statuses.get(support)
  if status is :accepted | :released { none } else { Reason.not_accepted(support) }
}
