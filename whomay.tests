// Tests of the private checks. The package's own calls are tested in tests/.
import ./tests/helpers { apart, assignment, different, same, step, team }

fn review() -> Workflow {
  Workflow.new(
    [step("draft", "ann bo"), step("review", "ann bo cy di"), step("file", "ann bo")],
    [team("red", "ann bo"), team("blue", "bo cy"), team("green", "di")],
    [apart("draft review"), different("review file"), same("draft file")],
  )
}

test "a conflict gives the rule, the earlier step and who did it" {
  expect review().conflicts("file", "bo", assignment("draft=ann"))
    == [Conflict { rule: same("draft file"), earlier_step: "draft", done_by: "ann" }]
  expect review().conflicts("file", "ann", assignment("draft=ann")).is_empty()
}

test "every conflict is listed" {
  conflicts = review().conflicts("review", "ann", assignment("file=ann draft=ann"))
  expect conflicts.map(conflict => conflict.earlier_step) == ["draft", "file"]
}

test "one team in common is enough, and a teammate's teammate is a stranger" {
  expect review().conflicts("review", "cy", assignment("draft=bo")).size == 1
  expect review().conflicts("review", "cy", assignment("draft=ann")).is_empty()
}

test "the check accepts a finished case, even if an earlier step's person is no longer qualified" {
  expect review().is_finished_by(assignment("draft=ann review=cy file=ann"), Map())
  expect review()
    .is_finished_by(assignment("draft=di review=cy file=di"), assignment("draft=di file=di"))
}

test "the check rejects each kind of wrong sample" {
  wrong = each(
    "draft=ann review=cy",                   // A step is missing.
    "draft=ann review=cy file=ann sign=bo",  // There's no such step.
    "draft=ann review=bo file=ann",          // Ann and Bo are teammates.
    "draft=ann review=cy file=bo",           // The drafter has to file.
    "draft=ann review=ed file=ann",          // Ed isn't qualified.
    "draft=bo review=di file=bo",            // It was Ann who drafted.
  )

  expect not review().is_finished_by(assignment(wrong), assignment("draft=ann"))
}

test "what was done has to name real steps, name people with teams, and obey the rules" {
  review().check_done(assignment("draft=ann review=cy file=ann"))
  expect review().check_done(assignment("darft=ann")) fails :unknown_step("darft")
  expect review().check_done(assignment("draft=Ann")) fails :no_team("apart: draft review", "Ann")
  expect review().check_done(assignment("review=bo draft=ann")) fails :already_broken(
    "apart: draft review",
    "draft",
    "review",
  )
}
