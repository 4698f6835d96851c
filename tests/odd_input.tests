// Workflows and histories with every kind of slip. So few names are used that they often collide.
import whomay { Kind, Rule, Step, Team, Workflow }
import ./model { Case }

type Name = a | b | c | d

fn texts(names: [Name]) -> List<Text> { names.map(name => "{name.name}") }

fn has_repeat(names: [Text]) -> Bool { Set.of(names).size < names.size }

fn is_bad_workflow(case: Case) -> Bool {
  has_repeat(case.steps.map(step => step.name))
    or has_repeat(case.teams.map(team => team.name))
    or case.rules.any(rule => rule.steps.size < 2)
    or case.rules.any(
      rule => has_repeat(rule.steps) or rule.steps.any(name => {
        step = case.steps.first_where(step => step.name == name) else return true
        rule.kind == :different_team and step.candidates.any(person => not case.has_team(person))
      })
    )
}

fn is_bad_question(case: Case, asked: Str) -> Bool {
  names = case.steps.map(step => step.name)
  not names.has(asked)
    or case.done.has(asked)
    or not case.obeys(case.done)
    or case.unknown_person() is not none
    or case.done.any((name, person) => {
      not names.has(name)
        or not case.has_team(person)
          and case.rules.any(rule => rule.kind == :different_team and rule.steps.has(name))
    })
}

test "input is refused exactly when it has a slip, and otherwise answered rightly" (
  steps: [(Name, List<Name>)],
  teams: [(Name, List<Name>)],
  rules: [(Kind, List<Name>)],
  done: [(Name, Name)],
) {
  // The starts of each list are tried too, since the whole lists nearly always have some slip.
  for size in 0..=4 {
    for rule_size in 0..=3 {
      case = Case {
        steps: steps.first_items(size)
          .map(((name, people)) => Step { name: name.name, candidates: texts(people) }),
        teams: teams.first_items(rule_size)
          .map(((name, people)) => Team { name: name.name, members: texts(people) }),
        rules: rules.first_items(2).map(((kind, names)) => Rule {
          name: "",
          kind,
          steps: texts(names.first_items(rule_size)),
        }),
        done: Map.of(
          done.first_items(size / 2),
          ((step, person)) => ("{step.name}", "{person.name}"),
        ),
      }

      check(case)
    }
  }
}

fn check(case: Case) {
  workflow = Workflow.new(case.steps, case.teams, case.rules) catch _ {
    expect is_bad_workflow(case)
    return
  }

  expect not is_bad_workflow(case)
  for asked in texts(Name.all) {
    answer = workflow.who_may_take(asked, case.done) catch _ {
      expect is_bad_question(case, asked)
      continue
    }

    expect not is_bad_question(case, asked) and answer.undecided.is_empty()
    expect answer.allowed.all((person, sample) => case.after(asked, person).is_finished_by(sample))
    expect answer.fatal.all((person, _) => not case.after(asked, person).can_finish())
  }
}
