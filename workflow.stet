// What the user supplies: the steps, the teams and the rules.

part of whomay

// A step, and the people who are qualified to take it.
pub data Step { name: Text, candidates: List<Text> }

// A person may be on several teams.
pub data Team { name: Text, members: List<Text> }

// `different_team` asks for two people who have no team in common.
pub type Kind = same_person | different_person | different_team

// A rule holds between every two of its steps. Its name is for showing to people, and for waivers.
pub data Rule { name: Text, kind: Kind, steps: List<Text>, is_waivable: Bool = false }

// One kind of case. It doesn't record who has done what, so it can serve any number of cases.
pub type Workflow {
  pub readonly steps: List<Step>,
  pub readonly teams: List<Team>,
  pub readonly rules: List<Rule>,
  qualified: Map<Text, Set<Text>>,
  teams_of: Map<Text, Set<Size>>,
  team_names: Set<Text>,
  // Everyone who's a candidate for some step.
  candidates: Set<Text>,
  // The steps that some rule names.
  ruled_steps: Set<Text>,
}
  claim indexes_steps(@qualified, @steps)
  claim indexes_teams(@teams_of, @teams)
  claim every name: Text {
    @team_names.has(name) == any team in @teams { team.name == name }
  }
  claim every person: Text {
    @candidates.has(person) == any step in @steps { step.candidates.has(person) }
  }
  claim every name: Text {
    @ruled_steps.has(name) == any rule in @rules { rule.steps.has(name) }
  }
  claim is_well_formed(@steps, @teams, @rules)

pub fn Workflow.new(
  take steps: List<Step>,
  take teams: List<Team>,
  take rules: List<Rule>,
) -> Workflow fails Problem {
  claim succeeds == is_well_formed(steps, teams, rules)
  claim if succeeds {
    result.steps == old steps and result.teams == old teams and result.rules == old rules
  }

  claim never panics
  claim terminates

  if first_repeat(teams.map(team => team.name)) is some(name) { fail :duplicate_team(name) }
  qualified = index_steps(steps)
  teams_of = index_teams(teams)
  team_names = Set.of(teams.map(team => team.name))
  var candidates = Set<Text>(), ruled_steps = Set<Text>()
  for step in steps { candidates.extend(step.candidates) }
  for rule in rules { ruled_steps.extend(rule.steps) }

  for rule in rules { check_rule(rule, qualified, teams_of) }

  // Such a rule would protect nothing. This comes last, since any other problem says more.
  if rules.first_where(rule => rule.steps.size < 2) is some(rule) { fail :too_few_steps(rule.name) }
  Workflow { steps, teams, rules, qualified, teams_of, team_names, candidates, ruled_steps }
}

fn check_rule(rule: Rule, qualified: Map<Text, Set<Text>>, teams_of: Map<Text, Set<Size>>)
    fails Problem {
  claim succeeds
    == (rule.steps.all_distinct(name => name) and every name in rule.steps {
      qualified.get(name) is some(people)
        and every person in people { rule.kind != :different_team or teams_of.has(person) }
    })

  if first_repeat(rule.steps) is some(step) { fail :repeated_step(rule.name, step) }
  for step in rule.steps {
    candidates = qualified.get(step) else fail :unknown_step(step)
    for person in candidates { check_has_team(rule, person, teams_of.has(person)) }
  }
}

// If someone on no team were taken to share none, a misspelled membership would let teammates check
// each other.
fn check_has_team(rule: Rule, person: Str, has_team: Bool) fails Problem {
  if rule.kind == :different_team and not has_team { fail :no_team(rule.name, person) }
}

fn first_repeat(names: [Text]) -> Text? {
  claim (result is none) == names.all_distinct(name => name)

  var seen = Set<Text>()
  for name in names {
    if not seen.add(name) { return name }
  }

  none
}

// Returns each step's candidates, by the step's name.
fn index_steps(steps: [Step]) -> Map<Text, Set<Text>> fails Problem {
  claim succeeds == steps.all_distinct(step => step.name)
  claim if succeeds { indexes_steps(result, steps) }

  var qualified = Map<Text, Set<Text>>()
  for step in steps {
    if qualified.has(step.name) { fail :duplicate_step(step.name) }
    qualified[step.name] = Set.of(step.candidates)
  }

  qualified
}

// Returns the positions of each person's teams, by the person's name.
fn index_teams(teams: [Team]) -> Map<Text, Set<Size>> {
  claim indexes_teams(result, teams)

  var teams_of = Map<Text, Set<Size>>()
  for at, team in teams {
    for next, member in team.members {
      invariant every person: Text, other: Size {
        is_indexed(teams_of, person, other)
          == if other == at {
            team.members[..next].has(person)
          } else {
            other < at and teams[other].members.has(person)
          }
      }

      teams_of.get_or_insert(member, Set()).add(at)
    }
  }

  teams_of
}

// Whether these make a workflow. No two steps or teams have the same name, and every rule is in
// order.
pub spec fn is_well_formed(steps: [Step], teams: [Team], rules: [Rule]) -> Bool {
  steps.all_distinct(step => step.name)
    and teams.all_distinct(team => team.name)
    and every rule in rules { is_in_order(rule, steps, teams) }
}

// Whether a rule names two or more real steps, each once, and has the teams that it needs to
// compare.
pub spec fn is_in_order(rule: Rule, steps: [Step], teams: [Team]) -> Bool {
  rule.steps.size >= 2
    and rule.steps.all_distinct(name => name)
    and (every name in rule.steps {
      any step in steps { step.name == name }
    })
    and every step in steps, person in step.candidates {
      if rule.kind == :different_team and rule.steps.has(step.name) {
        any team in teams { team.members.has(person) }
      }
    }
}

pub spec fn Workflow.has_step(self, name: Str) -> Bool {
  any step in @steps { step.name == name }
}

pub spec fn Workflow.is_candidate(self, name: Str, person: Str) -> Bool {
  @has_step(name) and every step in @steps {
    if step.name == name { step.candidates.has(person) }
  }
}

// Someone is known if they're a candidate for any step, or a member of any team.
pub spec fn Workflow.knows(self, person: Str) -> Bool {
  (any step in @steps { step.candidates.has(person) }) or @is_on_a_team(person)
}

pub spec fn Workflow.is_on_a_team(self, person: Str) -> Bool {
  any team in @teams { team.members.has(person) }
}

spec fn indexes_steps(qualified: Map<Text, Set<Text>>, steps: [Step]) -> Bool {
  (every name, _ in qualified {
    any step in steps { step.name == name }
  })
    and every step in steps {
      qualified.get(step.name) is some(people)
        and every person: Text { people.has(person) == step.candidates.has(person) }
    }
}

spec fn indexes_teams(teams_of: Map<Text, Set<Size>>, teams: [Team]) -> Bool {
  (every person: Text {
    teams_of.has(person) == any team in teams { team.members.has(person) }
  })
    and every person: Text, at: Size {
      is_indexed(teams_of, person, at) == (at < teams.size and teams[at].members.has(person))
    }
}

spec fn is_indexed(teams_of: Map<Text, Set<Size>>, person: Str, team: Size) -> Bool {
  teams_of.get(person) is some(teams) and teams.has(team)
}
