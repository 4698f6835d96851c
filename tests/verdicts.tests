import whomay { Answer, Conflict, DeadEnd, Workflow }
import ./asking { given }
import ./helpers { apart, assignment, different, same, step, team }

// Only Cy can approve, and the approver can't be the reviewer.
fn report() -> Workflow {
  Workflow.new(
    [step("draft", "ann bo"), step("review", "ann bo cy di"), step("approve", "cy")],
    [team("red", "ann bo"), team("blue", "cy di")],
    [apart("draft review"), different("review approve")],
  )
}

test "someone allowed comes with an assignment that finishes the case" {
  expect report().verdict("review", "di", assignment("draft=bo"))
    == :allowed(assignment("draft=bo review=di approve=cy"))
}

test "someone barred is shown the rule and the earlier step" {
  expect report().verdict("review", "ann", assignment("draft=bo"))
    == :barred([Conflict { rule: apart("draft review"), earlier_step: "draft", done_by: "bo" }])
}

test "a choice that uses up the only approver is fatal" {
  expect report().verdict("review", "cy", assignment("draft=bo"))
    == :fatal(DeadEnd { steps: ["approve"], rules: [different("review approve")] })
}

test "same-person rules are followed through a step that's still open" {
  workflow = Workflow.new(
    [step("a", "ann bo"), step("b", "ann bo"), step("c", "ann bo")],
    [],
    [same("a b"), same("b c")],
  )

  expect workflow.verdict("c", "ann", assignment("a=ann")) is :allowed(_)
  expect workflow.verdict("c", "bo", assignment("a=ann"))
    == :fatal(DeadEnd { steps: ["b"], rules: [same("a b"), same("b c")] })
}

test "a remaining step with no candidates is fatal for everyone, by no rule" {
  workflow =
    Workflow.new([step("a", "ann"), step("b", "bo"), step("c", "")], [], [different("a b")])
  expect workflow.verdict("a", "ann", Map()) == :fatal(DeadEnd { steps: ["c"], rules: [] })
}

test "rules that contradict each other are fatal for everyone, and are shown" {
  rules = [same("b c"), different("b c")]
  workflow = Workflow.new([step("a", "ann"), step("b", "bo cy"), step("c", "bo cy")], [], rules)
  expect workflow.verdict("a", "ann", Map()) == :fatal(DeadEnd { steps: ["b", "c"], rules })
}

test "a candidate is undecided if the budget runs out, and only a guess uses any" {
  expect report().verdict("review", "di", Map(), budget: 0) is :undecided
  expect report().verdict("review", "di", Map(), budget: 1) is :allowed(_)
  expect report().verdict("review", "di", assignment("draft=bo"), budget: 0) is :allowed(_)
  expect report().verdict("review", "cy", Map(), budget: 0) is :fatal(_)
  expect report().verdict("review", "bo", assignment("draft=bo"), budget: 0) is :barred(_)
}

test "a question has to be about an open step and one of its candidates" {
  expect report().verdict("reveiw", "di", Map()) fails :unknown_step("reveiw")
  expect report().verdict("draft", "ann", assignment("draft=bo")) fails :already_done("draft")
  expect report().verdict("draft", "di", Map()) fails :not_a_candidate("draft", "di")
  expect report().verdict("approve", "cy", assignment("draft=ann review=bo")) fails :already_broken(
    "apart: draft review",
    "draft",
    "review",
  )
}

test "a step's candidates are sorted by verdict, in the order of its list" {
  answer = report().who_may_take("review", assignment("draft=bo"))
  expect answer.allowed.keys() == ["di"] and answer.barred.keys() == ["ann", "bo"]
  expect answer.fatal.keys() == ["cy"] and answer.undecided.is_empty()
}

test "each candidate gets the whole budget" {
  expect report().who_may_take("review", Map(), budget: 0).undecided.keys() == ["di"]
  workflow = Workflow.new([step("a", "ann bo"), step("b", "cy di")], [], [different("a b")])
  expect workflow.who_may_take("a", Map(), budget: 1).allowed.keys() == ["ann", "bo"]
}

test "a candidate who's listed twice is judged once, and a step may have none" {
  expect Workflow.new([step("a", "ann ann")], [], []).who_may_take("a", Map()).allowed.size == 1
  expect Workflow.new([step("a", "")], [], []).who_may_take("a", Map()) == Answer {}
}

test "a dead end shows only the rules that it needs, unless the budget runs out first" {
  steps = [step("draft", "ann"), step("sign", "bo"), step("file", "ann bo")]
  rules = [same("draft sign"), same("sign file")]
  workflow = Workflow.new(steps, [], rules)
  expect workflow.verdict("draft", "ann", Map())
    == :fatal(DeadEnd { steps: ["sign"], rules: [same("draft sign")] })
  expect workflow.verdict("draft", "ann", Map(), budget: 0)
    == :fatal(DeadEnd { steps: ["sign", "file"], rules })
}

test "a workflow may be empty, and then every step is unknown" {
  expect Workflow.new([], [], []).who_may_take("draft", Map()) fails :unknown_step("draft")
}

test "a case that has no rules needs no budget, and no waiver" {
  asker = given(Workflow.new([step("draft", "Ann Bo"), step("review", "Cy Di")], [], []), "")
  person = each("Ann", "Bo")
  sample = assignment("draft={person} review=Cy")
  expect asker.ask("draft", budget: 0).allowed[person] == sample
  expect asker.ask_remedy("draft", person, budget: 0) == :these_would([], sample)
}
