import ../tests/helpers { apart, different, same, step, team, waivable, waived }
import ../whomay { Absences, Assignment, Facts, Records, Workflow }

// Looks ahead from Ann taking the first step. Returns the people, or the cause's steps and rules.
fn outcome(workflow: Workflow, waivers: Str, take budget: Size = 0) -> Text {
  (done, records, granted) = (Assignment(), Records(), waived(waivers))
  facts = Facts { done, records, waivers: granted, away: [] }
  roster = Roster.new(workflow, facts, Absences.new([]))
  excuses = roster.excuses(workflow, facts)
  question = Question { roster: Frozen.of(roster), excuses, step: 0, person: 0 }
  match question.look_ahead(roster.rule_numbers(), edit budget) {
    :finished(people) => roster.named(people).values().join(" ")
    :stuck(cause) => "{cause.steps} {cause.rules}"
    :out_of_budget => "undecided"
  }
}

fn office(payers: Str) -> Workflow {
  Workflow.new(
    [step("request", "ann"), step("approve", "bo"), step("pay", payers)],
    [],
    [waivable("duties", different("request approve pay")), different("request pay")],
  )
}

test "a step goes to the person who's excused, if that's the only way" {
  expect outcome(office("ann bo"), "") == "[0, 1, 2] [0]"
  expect outcome(office("ann bo"), "duties:pay=bo") == "ann bo bo"
}

test "a waiver doesn't reserve its step, and giving it up needs no guess" {
  expect outcome(office("ann bo cy"), "duties:pay=ann") == "ann bo cy"
}

test "a dead end has the causes of both ways" {
  expect outcome(office("ann bo"), "duties:pay=ann") == "[0, 1, 2] [0, 1]"
}

test "a step that leaves a same-person rule doesn't free the others from each other" {
  steps = [step("a", "ann"), step("b", "bo cy"), step("c", "cy")]
  workflow = Workflow.new(steps, [], [waivable("owner", same("a b c"))])
  expect outcome(workflow, "owner:a=ann") == "ann cy cy"
  expect outcome(workflow, "owner:b=bo") == "[0, 2] [0]"
}

test "going back to a waiver that was given up costs a guess" {
  // Ann is tried on a first, but it's b that needs her.
  workflow = Workflow.new(
    [step("start", "ann"), step("a", "ann cy"), step("b", "ann bo")],
    [team("red", "ann bo"), team("blue", "bo cy")],
    [waivable("w", different("start a b")), apart("a b")],
  )

  expect outcome(workflow, "w:a=ann w:b=ann", 0) == "undecided"
  expect outcome(workflow, "w:a=ann w:b=ann", 1) == "ann cy ann"
}
