import whomay { Kind, Problem, Rule, Step, Waiver, Workflow }
import ./helpers { apart, different, names, same, step, team }

fn two_steps() -> List<Step> { [step("draft", "ann bo"), step("review", "bo cy")] }

test "a workflow keeps what it was given" {
  workflow = Workflow.new(two_steps(), [team("red", "ann ann")], [different("draft review")])
  expect workflow.steps == two_steps()
  expect workflow.teams == [team("red", "ann ann")]
  expect workflow.rules == [different("draft review")]
}

test "two steps or two teams can't have the same name" {
  expect Workflow.new([step("a", "ann"), step("a", "bo")], [], []) fails :duplicate_step("a")
  expect Workflow.new([], [team("red", "ann"), team("red", "bo")], []) fails :duplicate_team("red")
}

test "a slip in a rule's steps is refused, since the rule would then protect nothing" {
  expect Workflow.new(two_steps(), [], [different("draft reveiw")]) fails :unknown_step("reveiw")
  expect Workflow.new(two_steps(), [], [different("draft draft")]) fails :repeated_step(
    "different: draft draft",
    "draft",
  )
}

test "a rule of any kind needs two steps, and the first that's short of them is given" {
  short = Rule { name: "outside", kind: each(Kind.all), steps: names(each("review", "")) }
  rules = [different("draft review"), short, same("")]
  expect Workflow.new(two_steps(), [team("red", "ann bo cy")], rules) fails :too_few_steps(
    "outside"
  )
}

test "any other problem with a workflow is given before a rule that's short of steps" {
  expect Workflow.new(two_steps(), [], [apart("reveiw")]) fails :unknown_step("reveiw")
  expect Workflow.new(two_steps(), [], [apart("review")]) fails :no_team("apart: review", "bo")
  expect Workflow.new(two_steps(), [], [same(""), same("draft sing")]) fails :unknown_step("sing")
  expect Workflow.new(two_steps() + two_steps(), [], [same("")]) fails :duplicate_step("draft")
}

test "a candidate needs a team only where a rule compares teams" {
  teams = [team("red", "ann bo"), team("blue", "Cy")]
  expect Workflow.new(two_steps(), teams, [apart("draft review")]) fails :no_team(
    "apart: draft review",
    "cy",
  )
  _ = Workflow.new(two_steps() + [step("file", "ann")], teams, [apart("draft file")])
}

test "a problem names what's wrong" {
  expect "{Problem.duplicate_step("a")}" == "two steps are named 'a'"
  expect "{Problem.duplicate_team("red")}" == "two teams are named 'red'"
  expect "{Problem.unknown_step("a")}" == "no step is named 'a'"
  expect "{Problem.repeated_step("r", "a")}" == "the rule 'r' names the step 'a' twice"
  expect "{Problem.no_team("r", "cy")}" == "the rule 'r' compares teams, but 'cy' isn't on any"
  expect "{Problem.not_a_candidate("a", "cy")}" == "'cy' isn't a candidate for 'a'"
  expect "{Problem.already_done("a")}" == "the step 'a' is already done"
  expect "{Problem.already_broken("r", "a", "b")}"
    == "the rule 'r' was already broken by who did 'a' and 'b'"
  expect "{Problem.unknown_person("a", "cy")}"
    == "the step 'a' was done by 'cy', who isn't a candidate for any step or on any team"
  expect "{Problem.too_few_steps("r")}" == "the rule 'r' names fewer than two steps"
  expect "{Problem.not_finished("a")}" == "the step 'a' has a record, but isn't finished"
  expect "{Problem.is_away("cy")}" == "'cy' is away"
  expect "{Problem.unknown_away("cy")}"
    == "'cy' is listed as away, but isn't a candidate for any step or on any team"
  expect "{Problem.unknown_team("a", "red")}"
    == "the record for 'a' has 'red', but no team has that name"

  waiver = Waiver { rule: "r", step: "a", person: "cy" }
  expect "{Problem.covers_no_rule(waiver)}"
    == "the waiver for 'cy' covers nothing, since no waivable rule 'r' names the step 'a'"
  expect "{Problem.for_unknown_person(waiver)}"
    == "the waiver of 'r' on 'a' is for 'cy', who isn't a candidate for any step or on any team"
}
