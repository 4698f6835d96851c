// Shortens the explanation of a fatal choice. The search blames every rule that it ran into, and
// some of those may not be needed.

import ./puzzle { Cause }
import ./roster { Excuse, Roster }
import ./splitting

// Leaves out each rule in turn, and keeps it out if the case is still stuck. It stops when the
// budget runs out, and the cause is then still true, though it may be longer than it need be.
pub fn trim(
  roster: Roster,
  excuses: [Excuse],
  found: Cause,
  step: Size,
  person: Size,
  edit budget: Size,
) -> Cause {
  proved require found.strands(roster, step, person) and step < roster.step_count
  claim result.strands(roster, step, person)
  claim splitting.guesses() <= old budget - budget

  var cause = copy found
  for rule in found.rules {
    invariant cause.strands(roster, step, person)

    if not cause.rules.has(rule) { continue }
    others = cause.rules.filter(other => other != rule)

    // Setting up a search takes time even if it makes no guesses.
    budget = Size.of(budget - others.size) else break
    match take splitting.look_ahead(roster, excuses, others, step, person, edit budget) {
      :stuck(shorter) => cause = shorter
      :finished(_) => {}
      :out_of_budget => break
    }
  }

  cause
}
