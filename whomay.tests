// Tests of the private checks. The package's own calls are tested in tests/.
import ./tests/helpers { apart, assignment, different, same, step, team }

fn review() -> Workflow {
  Workflow.new(
    [step("draft", "ann bo"), step("review", "ann bo cy di"), step("file", "ann bo")],
    [team("red", "ann bo"), team("blue", "bo cy"), team("green", "di")],
    [apart("draft review"), different("review file"), same("draft file")],
  )
}

test "a conflict gives the rule, the earlier step and who did it" {
  expect review().conflicts("file", "bo", assignment("draft=ann"))
    == [Conflict { rule: same("draft file"), earlier_step: "draft", done_by: "ann" }]
  expect review().conflicts("file", "ann", assignment("draft=ann")).is_empty()
}

test "every conflict is listed" {
  conflicts = review().conflicts("review", "ann", assignment("file=ann draft=ann"))
  expect conflicts.map(conflict => conflict.earlier_step) == ["draft", "file"]
}

test "one team in common is enough, and a teammate's teammate is a stranger" {
  expect review().conflicts("review", "cy", assignment("draft=bo")).size == 1
  expect review().conflicts("review", "cy", assignment("draft=ann")).is_empty()
}
