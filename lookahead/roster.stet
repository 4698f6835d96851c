// A case with its names replaced by numbers, which is the form that the search works on.

import bitset { BitSet }
import ../whomay { Assignment, Kind, Workflow }

// Steps and rules are numbered by their positions in the workflow.
pub data NumberedRule { kind: Kind, steps: List<Size> }

pub type Roster {
  pub readonly steps: Set<Text>,
  pub readonly people: Set<Text>,
  pub readonly rules: List<NumberedRule>,
  // Who may take each step. For one that's done, that's just whoever did it.
  pub readonly options: List<BitSet>,
  pub readonly members: List<BitSet>,
  // Each person's teams, largest first.
  teams_of: List<List<Size>>,
}

pub fn Roster.new(workflow: Workflow, done: Assignment) -> Roster {
  steps = Set.of(workflow.steps.map(step => step.name))
  rules = workflow.rules.map(rule => {
    NumberedRule { kind: rule.kind, steps: rule.steps.map(name => number_in(steps, name)) }
  })

  var people = Set<Text>(), options = List<BitSet>()
  for step in workflow.steps {
    names = if done.get(step.name) is some(person) { [person] } else { step.candidates }
    people.extend(names)
    options.push(numbers_in(people, names))
  }

  var members = workflow.teams.map(team => numbers_in(people, team.members))
  members.sort_by_int(team => -team.count())
  var teams_of = List.filled(people.size, List<Size>())
  for at, team in members {
    for person in team.iter() { teams_of[person].push(at) }
  }

  Roster { steps, people, rules, options, members, teams_of }
}

pub fn number_in(names: Set<Text>, name: Str) -> Size {
  names.position(name) else panic("a name is checked before it's numbered")
}

// Leaves out the names that have no number, such as a team's members who have no part in the case.
fn numbers_in(people: Set<Text>, names: [Text]) -> BitSet {
  BitSet.of(names.filter_map(name => people.position(name).map(number => Size(number))))
}

// Turns each step's person back into names.
pub fn Roster.named(self, people: [Size]) -> Assignment {
  var assignment = Assignment()
  for step, person in people { assignment[@steps.key_at(step)] = @people.key_at(person) }
  assignment
}

// Returns a person, and everyone who shares a team with them.
pub fn Roster.colleagues(self, person: Size) -> BitSet {
  var colleagues = BitSet.of([person])
  for team in @teams_of[person] { colleagues.add_all(@members[team]) }
  colleagues
}

// Returns those who are on each of a person's teams, and so have all of that person's colleagues.
pub fn Roster.on_all_teams_of(self, person: Size) -> BitSet {
  var people = @colleagues(person)
  for team in @teams_of[person] { people.retain_all(@members[team]) }
  people
}

pub fn Roster.largest_team_of(self, person: Size) -> Size {
  @teams_of[person].first() else panic("everyone under a different-team rule has a team")
}
