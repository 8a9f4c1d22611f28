// Permits work to go ahead.
import time
import ./name { Name }
import ./project { Project, Refusal }
import ./readiness
import ./records { Permit, Signer }

// The permit covers the reasons that the work has today.
pub fn grant(edit project: Project, work: Name, signer: Signer, today: time.Date) -> Permit {
  project.check_known(work)
  if not project.is_upcoming(work) { fail Refusal { reason: "{work} isn't upcoming work" } }

  found = readiness.assess(project, today, [work])[work]
  objection: Str? = match found.state {
    :ready => none
    :wait => if signer is :engineer(_, _) { none } else { "is at WAIT, so it needs an engineer" }
    :permitted => "is already PERMITTED"
    :held => "is HELD"
  }

  if objection is some(text) {
    reasons = found.reasons.map(reason => reason.describe()).join("; ")
    fail Refusal {
      reason: if reasons.is_empty() { "{work} {text}" } else { "{work} {text}: {reasons}" },
    }
  }

  permit = Permit { signer, date: today, covers: Set.of(found.reasons) }
  project.add_permit(work, permit)
  permit
}
