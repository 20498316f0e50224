// Puts the reasons for a wait into words.
import ./plan { Plan }
import ./wait_reasons { Reason }

// Returns what comes after "waiting for".
pub fn explain(plan: Plan, reasons: [Reason]) -> Text {
  reasons.map(reason => describe(plan, reason)).join(", and for ")
}

fn describe(plan: Plan, reason: Reason) -> Text {
  match reason {
    :missing(id) => "{plan.name(id)}, which isn't running"
    :behind(id) => "{plan.name(id)}, which is paused or behind"
    :lock(lock) => {
      place = "{plan.name(lock.region)}'s region"
      holder = lock.holder else return "its turn at {place}, which others keep busy"
      name = if holder is :island(id) { plan.name(id) } else { "a reader" }
      "{name}, which is paused or slow and has {place} locked"
    }
  }
}
