// The order in which a caller loads the history makes no difference to an answer.
import random { Rng }
import whomay { DeadEnd, Rule, Step, Workflow }
import ./asking { Asker }
import ./helpers {
  apart, assignment, numbered, random_records, random_waivers, recorded, step, team, teams_of,
}
import ./model { Case }

test "a dead end shows the same rule whichever record was filled in first" {
  steps = [step("draft", "Ann"), step("price", "Bo"), step("file", "Di"), step("review", "Cy")]
  rules = [apart("draft review"), apart("price review")]
  workflow = Workflow.new(steps, [team("Sales", "Ann Bo Cy")], rules)
  done = assignment(each("draft=Ann price=Bo", "price=Bo draft=Ann"))
  records = recorded(each("draft=Sales price=Sales", "price=Sales draft=Sales"))

  dead_end = DeadEnd { steps: ["review"], rules: [rules[0]] }
  expect workflow.who_may_take("file", done, records: records).fatal["Di"] == dead_end
  expect workflow.verdict("file", "Di", done, records: records) == :fatal(dead_end)
  expect workflow.waivers_needed("file", "Di", done, records: records)
    == :none_would(:fatal(dead_end))
}

// Half of the steps are done, and most of those have records that keep people from the others.
fn recorded_case(edit rng: Rng) -> Case {
  people = numbered("person", Size(rng.between(3, 6)))
  teams = teams_of(people, Size(rng.between(2, 3)))
  names = numbered("step", 8)
  steps = names.map(name => Step { name, candidates: rng.sample(people, Size(rng.between(1, 3))) })
  done = Map.of(rng.sample(names, 4), name => (name, people[rng.below(people.size)]))
  var case = Case { steps, teams, rules: [], done, records: random_records(done, teams, edit rng) }
  for name in numbered("rule", 6) {
    case.rules.push(Rule {
      name,
      kind: if rng.chance(0.8) { :different_team } else { :different_person },
      steps: rng.sample(names, Size(rng.between(2, 3))),
      is_waivable: rng.chance(0.7),
    })

    if not case.obeys(done) { _ = case.rules.pop() }
  }

  case.waivers = random_waivers(case, rng.below(3), edit rng)
  case
}

// Loads the finished steps, the records and each record's teams in other orders.
fn reloaded(case: Case, edit rng: Rng) -> Case {
  done = Map.of(rng.sample(case.done.keys(), case.done.size), name => (name, case.done[name]))
  records = Map.of(rng.sample(case.records.keys(), case.records.size), name => {
    (name, Set.of(rng.sample(case.records[name].keys(), case.records[name].size)))
  })

  Case { ..case, done, records }
}

fn expect_same_answers(one: Asker, other: Asker, budget: Size) {
  for Step { name, candidates } in one.case.open_steps() {
    expect one.who_may_take(name, budget) == other.who_may_take(name, budget)
    for person in candidates {
      expect one.verdict(name, person, budget) == other.verdict(name, person, budget)
      expect one.waivers_needed(name, person, budget) == other.waivers_needed(name, person, budget)
    }
  }
}

test "equal histories get equal answers to all three questions, whatever the budget" {
  set_time_limit(120s)
  var rng = random.new(16)
  for _ in 0..1_000 {
    case = recorded_case(edit rng)
    for budget in [0, 12, 10_000] {
      expect_same_answers(Asker.new(case), Asker.new(reloaded(case, edit rng)), budget)
    }
  }
}
