// The people whom one question mustn't count on.

part of whomay

// The list of who's away, with an index, since it's consulted for every step of every sample.
internal type Absences { pub readonly listed: [Text], index: Set<Text> }
  claim every person: Text { @index.has(person) == @listed.has(person) }

internal fn Absences.new(listed: [Text]) -> Absences { Absences { listed, index: Set.of(listed) } }

internal fn Absences.has(self, person: Str) -> Bool { @index.has(person) }

// A name with a slip in it would leave its person counted on. `about` is none if the question is
// about all of a step's candidates.
fn Workflow.check_away(self, away: [Text], about: Str?) fails Problem {
  for name in away {
    if not @is_known(name) { fail :unknown_away(name) }
  }

  if about is some(person) and away.has(person) { fail :is_away(person) }
}
