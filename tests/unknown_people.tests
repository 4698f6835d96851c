// Histories that name someone whom the workflow doesn't know, or who is no longer a candidate.
import whomay { Answer, Assignment, Conflict, Kind, Rule, Step, Workflow, default_budget }
import ./helpers { assignment, names, step, team }

fn two_steps() -> List<Step> { [step("draft", "Ann Bo"), step("review", "Ann Bo")] }

fn four_eyes(kind: Kind = :different_person, steps: Str = "draft review") -> Rule {
  Rule { name: "four eyes", kind, steps: names(steps) }
}

test "a misspelled name in the history is refused, whoever is asked about and whatever the budget" {
  workflow =
    Workflow.new(two_steps(), [], [four_eyes(each(Kind.different_person, Kind.same_person))])
  name = each("ann", "Ann ", "")
  budget = each(0, default_budget)
  done = Assignment.of_pairs([("draft", name)])
  expect workflow.who_may_take("review", done, budget) fails :unknown_person("draft", name)
  expect workflow.verdict("review", "Ann", done, budget) fails :unknown_person("draft", name)
  expect workflow.verdict("review", "Bo", done, budget) fails :unknown_person("draft", name)
}

test "a drafter whose name is spelled right is barred from the review" {
  answer =
    Workflow.new(two_steps(), [], [four_eyes()]).who_may_take("review", assignment("draft=Ann"))
  expect answer.barred.keys() == ["Ann"] and answer.allowed.keys() == ["Bo"]
  expect answer.barred["Ann"]
    == [Conflict { rule: four_eyes(), earlier_step: "draft", done_by: "Ann" }]
  expect answer.allowed["Bo"] == assignment("draft=Ann review=Bo")
}

test "someone who has left stays known by being on a team" {
  workflow = Workflow.new(two_steps(), [team("Former staff", "Zed")], [four_eyes()])
  person = each("Ann", "Bo")
  expect workflow.who_may_take("review", assignment("draft=Zed")).allowed.get(person)
    == assignment("draft=Zed review={person}")
}

test "a candidate for any step is known, and anyone may have done a step that no rule names" {
  workflow = Workflow.new(two_steps() + [step("file", "Cy")], [], [four_eyes()])
  done = Assignment.of_pairs([("draft", "Cy"), ("file", "a courier")])
  person = each("Ann", "Bo")
  expect workflow.who_may_take("review", done).allowed.get(person)
    == Assignment.of_pairs([("draft", "Cy"), ("review", person), ("file", "a courier")])
}

test "a rule needs a known person even if it doesn't name the step that's asked about" {
  workflow = Workflow.new(two_steps() + [step("sign", "Bo")], [], [four_eyes(steps: "draft sign")])
  done = assignment("draft=ann")
  expect workflow.who_may_take("review", done) fails :unknown_person("draft", "ann")
}

test "of several unknown people, the first in the workflow's order of steps is given" {
  workflow = Workflow.new(
    two_steps() + [step("sign", "Ann Bo")],
    [],
    [four_eyes(steps: "sign review draft")],
  )
  done = assignment("sign=bo draft=ann")
  expect workflow.who_may_take("review", done) fails :unknown_person("draft", "ann")
}

test "under a different-team rule, an unknown person is refused for having no team" {
  teams = [team("Sales", "Ann"), team("Audit", "Bo")]
  workflow = Workflow.new(two_steps(), teams, [four_eyes(:different_team)])
  expect workflow.who_may_take("review", assignment("draft=ann")) fails :no_team("four eyes", "ann")
}

test "any other problem with a question is given before an unknown person" {
  workflow = Workflow.new(two_steps() + [step("sign", "Ann Bo")], [], [four_eyes()])
  done = assignment("draft=ann")
  expect workflow.who_may_take("draft", done) fails :already_done("draft")
  expect workflow.who_may_take("reveiw", done) fails :unknown_step("reveiw")
  expect workflow.verdict("review", "Cy", done) fails :not_a_candidate("review", "Cy")

  misnamed = assignment("draft=ann sing=Bo")
  expect workflow.who_may_take("review", misnamed) fails :unknown_step("sing")

  broken = assignment("draft=ann review=ann")
  expect workflow.who_may_take("sign", broken) fails :already_broken("four eyes", "draft", "review")
}
