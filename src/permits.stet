// Permits work to go ahead, and withdraws the permits that no longer stand.
import time
import ./name { Name }
import ./project { Project, Refusal }
import ./readiness
import ./records { Failure, Permit, Signer, Withdrawal }
import ./rules
import ./structure

// The permit covers the reasons that the work has today.
pub fn grant(edit project: Project, work: Name, signer: Signer, today: time.Date) -> Permit {
  claim rules.keeps_records(old project, project)

  // Nobody can permit held work, and only an engineer's permit covers anything.
  claim if succeeds {
    not structure.held(old project).has(work)
      and (signer is :engineer(_, _) or result.covers.is_empty())
      and project.last_permit(work) == result
  }

  claim if succeeds { not project.cancelled.has(work) }

  project.check_upcoming(work)

  found = readiness.assess(project, today, [work])[work]
  objection: Str? = match found.state {
    :ready => none
    :wait => if signer is :engineer(_, _) { none } else { "is at WAIT, so it needs an engineer" }
    :permitted => "is already PERMITTED"
    :held => "is HELD"
  }

  if objection is some(text) {
    reasons = found.reasons.map(reason => reason.describe()).join("; ")
    fail Refusal {
      reason: if reasons.is_empty() { "{work} {text}" } else { "{work} {text}: {reasons}" },
    }
  }

  permit = Permit { signer, date: today, covers: Set.of(found.reasons) }
  project.add_permit(work, permit)
  permit
}

// Records the withdrawal of each permit on upcoming work that doesn't stand today. Returns the
// work.
pub fn withdraw_lapsed(edit project: Project, today: time.Date) -> List<Name> {
  claim rules.have_same_facts(old project, project)
    and identical(project.history, old project.history)
  claim rules.keeps_records(old project, project)

  claim if rules.are_limits_applied(old project) { rules.are_limits_applied(project) } by {
    rules.limits_stay_applied(old project, project)
  }

  claim every name: Name, failure: Failure {
    rules.has_failure(project, name, failure) == rules.has_failure(old project, name, failure)
  } by {
    rules.limits_stay_applied(old project, project)
  }

  // No upcoming work that's held is left with a permit, which a release would bring back.
  claim every work in structure.held(old project) {
    if project.is_upcoming(work) { project.last_permit(work) is none }
  }

  signed_for = project.permits.keys().filter(work => {
    project.is_upcoming(work) and project.last_permit(work) is not none
  })

  prove every work: Name {
    if project.is_upcoming(work) and project.last_permit(work) is not none { signed_for.has(work) }
  }

  // Assessing any work takes a look at the whole site.
  if signed_for.is_empty() { return [] }
  var withdrawn = List<Name>()
  assessed = readiness.assess(project, today, signed_for)
  prove every work in structure.held(project) {
    if signed_for.has(work) { assessed[work].state == :held }
  }

  for work, found in assessed {
    invariant rules.revives_no_permit(old project, project)
    invariant every each: Name { project.is_upcoming(each) == (old project).is_upcoming(each) }
    invariant every done, each in assessed {
      _rest.has(done) or each.state == :permitted or project.last_permit(done) is none
    }

    if found.state == :permitted { continue }
    cause = found.reasons.first_where(reason => not readiness.is_covered(project, work, reason))
      else panic("a permit stands until its work has a reason that it doesn't cover")
    project.withdraw_permit(work, Withdrawal { date: today, cause })
    withdrawn.push(work)
  }

  prove every work in structure.held(old project) {
    if signed_for.has(work) { project.last_permit(work) is none }
  }

  withdrawn
}
