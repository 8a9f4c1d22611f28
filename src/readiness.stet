// Says whether upcoming work may go ahead, and why not.
import time
import ./acceptance { Status }
import ./forecast
import ./name { Name }
import ./project { Project }
import ./records { Age, Link, Pour, Reason }
import ./rules
import ./structure { SupportGraph }

pub table State | label: Str {
  ready         | "READY"
  wait          | "WAIT"
  permitted     | "PERMITTED"
  held          | "HELD"
}

pub data Readiness { state: State, reasons: List<Reason> }

spec fn waits_for_need(project: Project, link: Link) -> Bool {
  not project.is_upcoming(link.support) and rules.is_under_need(project, link)
}

spec fn names_need_of(reasons: [Reason], support: Name) -> Bool {
  any reason in reasons { reason is :under_need(name, _, _) and name == support }
}

// The reasons name each support that's under its need, and no other, unless it's still to be done.
spec fn lists_needs(project: Project, above: Name, reasons: [Reason]) -> Bool {
  every support: Name {
    names_need_of(reasons, support)
      == (project.carried_by(support).has(above)
        and waits_for_need(project, Link { support, above }))
  }
}

// No reason names cancelled work, in a project whose records agree.
spec fn leaves_out_cancelled(project: Project, reasons: [Reason]) -> Bool {
  if rules.is_clear_of_cancelled(project) {
    every reason in reasons { not project.cancelled.has(reason.subject()) }
  }
}

spec fn is_earned(project: Project, work: Name, found: Readiness) -> Bool {
  match found.state {
    :ready => found.reasons.size == 0
    :permitted => project.last_permit(work) is some(permit)
      and every reason in found.reasons { permit.covers.has(reason) }
    :wait => found.reasons.size > 0
    :held => true
  }
}

// Returns how each of some pieces of upcoming work stands, in the order given.
pub fn assess(project: Project, today: time.Date, work: [Name]) -> Map<Name, Readiness> {
  claim every name in work { result.has(name) }

  // **Held work is never READY or PERMITTED.**
  claim every name, found in result { (found.state == :held) == structure.held(project).has(name) }

  // **Only the lab's results meet a need.**
  claim every name, found in result {
    found.state == :held or lists_needs(project, name, found.reasons)
  }

  claim every name, found in result { is_earned(project, name, found) }

  // **Nothing waits for cancelled work.**
  claim every _, found in result { leaves_out_cancelled(project, found.reasons) }

  held = structure.held(project)
  supports = structure.direct_supports(project)
  statuses = acceptance.statuses(project)
  links = SupportGraph(project)
  failed = structure.flagged_pours(project).sorted()
  doubtful = forecast.warnings(project).keys().sorted()
  overdue =
    project.pours.keys().filter(name => is_overdue(project, project.pours[name], today)).sorted()

  prove every name: Name {
    if failed.has(name) or doubtful.has(name) or overdue.has(name) { project.pours.has(name) }
  }

  Map.of(work, name => {
    if held.has(name) {
      reasons = links.bases_below(name, failed).map(pour => Reason.failed(pour))
      prove leaves_out_cancelled(project, reasons)
      return (name, Readiness { state: :held, reasons })
    }

    reasons = reasons_to_wait(
      project,
      statuses,
      name,
      supports: supports.get(name) else [],
      doubtful: links.bases_below(name, doubtful),
      overdue: links.bases_below(name, overdue),
    )

    prove leaves_out_cancelled(project, reasons)
    (name, Readiness { state: unheld_state(project, name, reasons), reasons })
  })
}

fn unheld_state(project: Project, work: Name, reasons: [Reason]) -> State {
  if project.last_permit(work) is not none
      and reasons.all(each => is_covered(project, work, each)) {
    :permitted
  } else if reasons.is_empty() {
    :ready
  } else {
    :wait
  }
}

// No permit covers a failure.
pub fn is_covered(project: Project, work: Name, reason: Reason) -> Bool {
  reason is not :failed(_)
    and project.last_permit(work) is some(permit)
    and permit.covers.has(reason)
}

fn is_overdue(project: Project, pour: Pour, today: time.Date) -> Bool {
  project.awaits_final(pour)
    and time.days_between(pour.test_date(:final), today) > Age.final.tolerance
}

// `supports` are directly below the work. The other two are pours below it, however far, by name.
fn reasons_to_wait(
  project: Project,
  statuses: Map<Name, Status>,
  above: Name,
  supports: [Name],
  doubtful: [Name],
  overdue: [Name],
) -> List<Reason> {
  proved require every support: Name {
    supports.has(support) == project.carried_by(support).has(above)
  }

  claim lists_needs(project, above, result)
  claim every reason in result {
    supports.has(reason.subject())
      or doubtful.has(reason.subject())
      or overdue.has(reason.subject())
  }

  direct =
    supports.sorted().filter_map(support => link_reason(project, statuses, Link { support, above }))
  prove lists_needs(project, above, direct)
  under_needs = direct.filter(reason => reason is :under_need(_, _, _))
  direct.filter(reason => reason is :not_done(_))
    + under_needs
    + direct.filter(reason => reason is :not_accepted(_))
    + doubtful.map(pour => Reason.likely_short(pour))
    + overdue.map(pour => Reason.overdue(pour))
}

// Each link gives one reason at most.
fn link_reason(project: Project, statuses: Map<Name, Status>, link: Link) -> Reason? {
  claim if result is some(reason) { reason.subject() == link.support }
  claim (result is some(:under_need(_, _, _))) == waits_for_need(project, link)

  support = link.support
  if project.is_upcoming(support) { return Reason.not_done(support) }
  if project.needs.get(link) is some(need) {
    shown = project.strength_reached(support)
    is_met = need == 0 or (shown is some(strength) and strength >= need)
    return if is_met { none } else { Reason.under_need(support, shown, need) }
  }

  status = try statuses.get(support)
  if status is :accepted | :released { none } else { Reason.not_accepted(support) }
}
