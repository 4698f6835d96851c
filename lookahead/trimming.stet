// Shortens the explanation of a fatal choice. The search blames every rule that it ran into, and
// some of those may not be needed.

import ./puzzle { Cause }
import ./splitting { Question }

// Leaves out each rule in turn, and keeps it out if the case is still stuck. It stops when the
// budget runs out, and the cause is then still true, though it may be longer than it need be.
pub fn trim(question: Question, found: Cause, edit budget: Size) -> Cause {
  proved require question.is_in_order() and question.is_stranded_by(found)
  claim question.is_stranded_by(result) and result.has_only(found.rules)
  claim splitting.guesses() <= old budget - budget

  var cause = copy found
  for rule in found.rules {
    // The cause stays true as it gets shorter.
    invariant question.is_stranded_by(cause) and cause.has_only(found.rules)

    if not cause.rules.has(rule) { continue }
    others = cause.rules.filter(other => other != rule)

    // Setting up a search takes time even if it makes no guesses.
    budget = Size.of(budget - others.size) else break
    match take question.look_ahead(others, edit budget) {
      :stuck(shorter) => cause = shorter
      :finished(_) => {}
      :out_of_budget => break
    }
  }

  cause
}
