// Cases that are too large for the model. Each is built around a hidden way to finish it, so nobody
// who has a part in that may be turned away. They're tight enough to make the search back up often.
import random { Rng }
import whomay { Assignment, Kind, Rule, Step, Team, Waiver, Workflow }
import ./helpers { random_waivers }
import ./model { Case }

fn planted_case(edit rng: Rng) -> (Case, Assignment) {
  people = List.filled_by(Size(rng.between(5, 10)), n => "person {n}")
  var teams = List.filled_by(Size(rng.between(3, 4)), n => Team { name: "team {n}", members: [] })
  for at, person in people {
    teams[at % teams.size].members.push(person)
    if rng.chance(0.1) { teams[rng.below(teams.size)].members.push(person) }
  }

  names = List.filled_by(Size(rng.between(12, 24)), n => "step {n}")
  hidden = Map.of(names, name => (name, people[rng.below(people.size)]))
  steps = names.map(name => {
    Step { name, candidates: people.filter(person => person == hidden[name] or rng.chance(0.4)) }
  })

  var case = Case { steps, teams, rules: [], done: Map() }
  for n in 0..names.size * 8 {
    kind: Kind = if n < 4 {
      :same_person
    } else if n % 3 == 0 {
      :different_team
    } else {
      :different_person
    }

    rule = Rule { name: "rule {n}", kind, steps: rng.sample(names, Size(rng.between(2, 3))) }
    if (Case { ..case, rules: [rule] }).obeys(hidden) { case.rules.push(rule) }
  }

  (case, hidden)
}

test "nobody is turned away who could have finished the case" {
  set_time_limit(120s)
  var rng = random.new(2)
  for _ in 0..300 {
    (case, hidden) = planted_case(edit rng)
    workflow = Workflow.new(case.steps, case.teams, case.rules)
    for step, person in hidden {
      expect workflow.verdict(step, person, Map()) is :allowed(sample)
        and case.after(step, person).is_finished_by(sample)
    }
  }
}

test "nor is anyone who could have finished it with the help of a few of its many waivers" {
  set_time_limit(120s)
  var rng = random.new(12)
  for _ in 0..100 {
    (planted, hidden) = planted_case(edit rng)
    var case = Case {
      ..planted,
      rules: planted.rules.map(rule => Rule { ..rule, is_waivable: true }),
    }

    case.waivers = random_waivers(case, 60, edit rng)
    for n in 0..3 {
      steps = rng.sample(hidden.keys(), 2)
      case.rules.push(Rule { name: "more {n}", kind: :different_team, steps, is_waivable: true })
      case.waivers.push(Waiver { rule: "more {n}", step: steps[0], person: hidden[steps[0]] })
    }

    workflow = Workflow.new(case.steps, case.teams, case.rules)
    for step, person in hidden {
      expect workflow.verdict(step, person, Map(), waivers: case.waivers) is :allowed(sample)
        and case.after(step, person).is_finished_by(sample)
    }
  }
}

test "a case is never stranded, whichever allowed person takes whichever step" (seed: u32) {
  set_time_limit(120s)
  var rng = random.new(seed)
  (case, _) = planted_case(edit rng)
  workflow = Workflow.new(case.steps, case.teams, case.rules)
  var done = Assignment()
  for step in rng.sample(case.steps, case.steps.size) {
    allowed = workflow.who_may_take(step.name, done).allowed.keys()
    expect not allowed.is_empty()
    done[step.name] = allowed[rng.below(allowed.size)]
  }

  expect case.is_finished_by(done)
}
