// Permits work to go ahead, and withdraws the permits that no longer stand.
import time
import ./name { Name }
import ./project { Project, Refusal }
import ./readiness
import ./records { Permit, Signer, Withdrawal }

// The permit covers the reasons that the work has today.
pub fn grant(edit project: Project, work: Name, signer: Signer, today: time.Date) -> Permit {
  project.check_known(work)
  if not project.is_upcoming(work) { fail Refusal { reason: "{work} isn't upcoming work" } }

  found = readiness.assess(project, today, [work])[work]
  objection: Str? = match found.state {
    :ready => none
    :wait => if signer is :engineer(_, _) { none } else { "is at WAIT, so it needs an engineer" }
    :permitted => "is already PERMITTED"
    :held => "is HELD"
  }

  if objection is some(text) {
    reasons = found.reasons.map(reason => reason.describe()).join("; ")
    fail Refusal {
      reason: if reasons.is_empty() { "{work} {text}" } else { "{work} {text}: {reasons}" },
    }
  }

  permit = Permit { signer, date: today, covers: Set.of(found.reasons) }
  project.add_permit(work, permit)
  permit
}

// Records the withdrawal of each permit on upcoming work that doesn't stand today. Returns the
// work.
pub fn withdraw_lapsed(edit project: Project, today: time.Date) -> List<Name> {
  signed_for = project.permits.keys().filter(work => {
    project.is_upcoming(work) and project.last_permit(work) is not none
  })

  // Assessing any work takes a look at the whole site.
  if signed_for.is_empty() { return [] }
  var withdrawn = List<Name>()
  for work, found in readiness.assess(project, today, signed_for) {
    if found.state == :permitted { continue }
    cause = found.reasons.first_where(reason => not readiness.is_covered(project, work, reason))
      else panic("a permit stands until its work has a reason that it doesn't cover")
    project.withdraw_permit(work, Withdrawal { date: today, cause })
    withdrawn.push(work)
  }

  withdrawn
}
