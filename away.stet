// The people whom one question mustn't count on.

part of whomay

// A name with a slip in it would leave its person counted on. `about` is none if the question is
// about all of a step's candidates.
fn Workflow.check_away(self, away: [Text], about: Str?) fails Problem {
  for name in away {
    if not @is_known(name) { fail :unknown_away(name) }
  }

  if about is some(person) and away.has(person) { fail :is_away(person) }
}
