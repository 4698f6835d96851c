// Tests of the private checks. The package's own calls are tested in tests/.
import ./tests/helpers {
  apart, assignment, different, names, recorded, same, step, team, waivable, waived,
}

fn review() -> Workflow {
  Workflow.new(
    [step("draft", "ann bo"), step("review", "ann bo cy di"), step("file", "ann bo")],
    [team("red", "ann bo"), team("blue", "bo cy"), team("green", "di")],
    [apart("draft review"), different("review file"), same("draft file")],
  )
}

fn after(
  done: Assignment,
  records: Records = Records(),
  waivers: [Waiver] = [],
  away: [Text] = [],
) -> Facts {
  Facts { done, records, waivers, away }
}

fn Workflow.passes(self, sample: Assignment, facts: Facts) -> Bool {
  @is_finished_by(sample, facts, Absences.new(facts.away))
}

test "a conflict gives the rule, the earlier step and who did it" {
  expect review().conflicts("file", "bo", after(assignment("draft=ann")))
    == [Conflict { rule: same("draft file"), earlier_step: "draft", done_by: "ann" }]
  expect review().conflicts("file", "ann", after(assignment("draft=ann"))).is_empty()
}

test "every conflict is listed" {
  conflicts = review().conflicts("review", "ann", after(assignment("file=ann draft=ann")))
  expect conflicts.map(conflict => conflict.earlier_step) == ["draft", "file"]
}

test "one team in common is enough, and a teammate's teammate is a stranger" {
  expect review().conflicts("review", "cy", after(assignment("draft=bo"))).size == 1
  expect review().conflicts("review", "cy", after(assignment("draft=ann"))).is_empty()
}

test "the check accepts a finished case, even if an earlier step's person is no longer qualified" {
  expect review().passes(assignment("draft=ann review=cy file=ann"), after(Map()))
  expect review()
    .passes(assignment("draft=di review=cy file=di"), after(assignment("draft=di file=di")))
}

test "the check rejects each kind of wrong sample" {
  wrong = each(
    "draft=ann review=cy",                   // A step is missing.
    "draft=ann review=cy file=ann sign=bo",  // There's no such step.
    "draft=ann review=bo file=ann",          // Ann and Bo are teammates.
    "draft=ann review=cy file=bo",           // The drafter has to file.
    "draft=ann review=ed file=ann",          // Ed isn't qualified.
    "draft=bo review=di file=bo",            // It was Ann who drafted.
  )

  expect not review().passes(assignment(wrong), after(assignment("draft=ann")))
}

test "what was done has to name real steps, name people with teams, and obey the rules" {
  review().check_done(after(assignment("draft=ann review=cy file=ann")))
  expect review().check_done(after(assignment("darft=ann"))) fails :unknown_step("darft")
  expect review().check_done(after(assignment("draft=Ann"))) fails :no_team(
    "apart: draft review",
    "Ann",
  )
  expect review().check_done(after(assignment("review=bo draft=ann"))) fails :already_broken(
    "apart: draft review",
    "draft",
    "review",
  )
}

test "a conflict goes by the earlier step's record, in place of its doer's teams today" {
  done = assignment("draft=ann")
  barred = ["ann", "bo", "cy", "di"].filter(person => {
    not review().conflicts("review", person, after(done, recorded("draft=green"))).is_empty()
  })

  expect barred == ["ann", "di"]
}

test "the check judges a sample by the records" {
  (done, records) = (assignment("draft=ann"), recorded("draft=green"))
  expect review().passes(assignment("draft=ann review=bo file=ann"), after(done, records))
  expect not review().passes(assignment("draft=ann review=di file=ann"), after(done, records))
}

test "whether a history breaks a rule goes by either step's record, or both" {
  records = recorded(each("draft=green", "review=green", "draft=red review=blue"))
  review().check_done(after(assignment("draft=ann review=bo"), records))

  clashing = recorded(each("draft=green", "review=red", "draft=blue review=green,blue"))
  expect review()
    .check_done(after(assignment("draft=ann review=di"), clashing)) fails :already_broken(
      _,
      "draft",
      "review",
    )
}

test "a record has to be for a finished step, and have only the workflow's teams" {
  done = assignment("draft=ann")
  review().check_records(after(done, recorded("draft=red,green")))
  expect review().check_records(after(done, recorded("darft=red"))) fails :unknown_step("darft")
  expect review().check_records(after(done, recorded("file=red"))) fails :not_finished("file")
  expect review().check_records(after(done, recorded("draft=red,Blue"))) fails :unknown_team(
    "draft",
    "Blue",
  )
}

fn lenient_review() -> Workflow {
  Workflow.new(review().steps, review().teams, [
    waivable("outside", apart("draft review")),
    waivable("owner", same("draft file")),
  ])
}

test "a conflict is left out if either of its steps is waived for whoever has it" {
  (waivers, count) = each(
    ("outside:review=bo", 0),
    ("outside:draft=ann", 0),
    ("outside:review=ann outside:draft=bo owner:draft=ann", 1),
  )

  done = assignment("draft=ann")
  expect lenient_review().conflicts("review", "bo", after(done, waivers: waived(waivers))).size
    == count
}

test "a history or a sample may break a rule only where it's waived" {
  (workflow, sample) = (lenient_review(), assignment("draft=ann review=bo file=bo"))
  (one, both) = (waived("outside:review=bo"), waived("outside:review=bo owner:draft=ann"))
  workflow.check_done(after(sample, waivers: both))
  expect workflow.passes(sample, after(Map(), waivers: both))
  expect workflow.check_done(after(sample, waivers: one)) fails :already_broken(
    "owner",
    "draft",
    "file",
  )
  expect not workflow.passes(sample, after(Map(), waivers: one))
}

test "a waiver has to cover a rule, and then be for someone who's known" {
  lenient_review().check_waivers(waived("owner:file=di"))
  (idle, stranger) = (waived("owner:review=zed")[0], waived("owner:file=zed")[0])
  expect lenient_review().check_waivers([idle, stranger]) fails Problem.covers_no_rule(idle)
  expect lenient_review().check_waivers([stranger, idle]) fails Problem.for_unknown_person(stranger)
}

test "the check rejects a sample that gives an open step to someone who's away" {
  (sample, done) = (assignment("draft=ann review=cy file=ann"), assignment("draft=ann file=ann"))
  expect not review().passes(sample, after(done, away: names("cy")))
  expect review().passes(sample, after(done, away: names("ann bo")))
}

test "someone who's away keeps the steps that they did, and is no option for the others" {
  (done, away) = (assignment("draft=ann"), names("ann cy"))
  roster = Roster.new(review(), after(done, away: away), Absences.new(away))
  options = roster.options.map(people => people.list().map(n => "{roster.people.key_at(n)}"))
  expect options == [names("ann"), names("bo di"), names("bo")]
}
