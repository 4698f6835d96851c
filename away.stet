// The people whom one question mustn't count on.

part of whomay

// The list of who's away, with an index, since it's consulted for every step of every sample.
internal type Absences { pub readonly listed: [Text], index: Set<Text> }
  claim every person: Text { @index.has(person) == @listed.has(person) }

internal fn Absences.new(listed: [Text]) -> Absences { Absences { listed, index: Set.of(listed) } }

internal fn Absences.has(self, person: Str) -> Bool { @index.has(person) }

// A name with a slip in it would leave its person counted on. `about` is none if the question is
// about all of a step's candidates.
fn Workflow.check_away(self, away: [Text], about: Str?) fails Problem {
  claim succeeds == (@knows_all(away) and if about is some(person) { not away.has(person) })
  claim if fails :unknown_away(name) { @is_first_unknown_away(name, away) }
  claim if fails :is_away(name) { @knows_all(away) and about == name }
  claim never fails :unknown_person(_, _)
  claim never fails :already_broken(_, _, _)

  for name in away {
    if not @is_known(name) { fail :unknown_away(name) }
  }

  if about is some(person) and away.has(person) { fail :is_away(person) }
}

pub spec fn Workflow.knows_all(self, people: [Text]) -> Bool {
  every person in people { @knows(person) }
}

// Whether `name` is the first in the list that the workflow doesn't know.
pub spec fn Workflow.is_first_unknown_away(self, name: Str, away: [Text]) -> Bool {
  away.first_where(other => not @knows(other)) is some(first) and first == name
}
