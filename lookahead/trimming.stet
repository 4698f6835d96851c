// Shortens the explanation of a fatal choice. The search blames every rule that it ran into, and
// some of those may not be needed.

import ./puzzle { Cause }
import ./splitting { Question }

// Leaves out each rule in turn, and keeps it out if the case is still stuck. It stops when the
// budget runs out, and the cause is then still true, though it may be longer than it need be.
pub fn trim(question: Question, found: Cause, edit budget: Size) -> Cause {
  proved require found.strands(question.roster, question.step, question.person)
    and question.step < question.roster.step_count
  claim result.strands(question.roster, question.step, question.person)
  claim splitting.guesses() <= old budget - budget

  var cause = copy found
  for rule in found.rules {
    invariant cause.strands(question.roster, question.step, question.person)

    if not cause.rules.has(rule) { continue }
    others = cause.rules.filter(other => other != rule)

    // Setting up a search takes time even if it makes no guesses.
    budget = Size.of(budget - others.size) else break
    match take question.look_ahead(others, edit budget) {
      :stuck(shorter) => cause = shorter
      :finished(_) => {}
      :out_of_budget => break
    }
  }

  cause
}
