import ../tests/helpers { different, same, step, waivable, waived }
import ../whomay { Workflow }

// Looks ahead from Ann taking the first step. Returns the people, or the cause's steps and rules.
fn outcome(workflow: Workflow, waivers: Str, take budget: Size = 0) -> Text {
  roster = Roster.new(workflow, Map(), Map())
  excuses = roster.excuses(workflow, Map(), waived(waivers))
  match look_ahead(roster, excuses, roster.rule_numbers(), 0, 0, edit budget) {
    :finished(people) => roster.named(people).values().join(" ")
    :stuck(cause) => "{cause.steps} {cause.rules}"
    :out_of_budget => "undecided"
  }
}

fn office(payers: Str) -> Workflow {
  Workflow.new(
    [step("request", "ann"), step("approve", "bo"), step("pay", payers)],
    [],
    [waivable("duties", different("request approve pay")), different("request pay")],
  )
}

test "a step goes to the person who's excused, if that's the only way" {
  expect outcome(office("ann bo"), "") == "[0, 1, 2] [0]"
  expect outcome(office("ann bo"), "duties:pay=bo") == "ann bo bo"
}

test "a waiver doesn't reserve its step, and giving it up needs no guess" {
  expect outcome(office("ann bo cy"), "duties:pay=ann") == "ann bo cy"
}

test "a dead end has the causes of both ways" {
  expect outcome(office("ann bo"), "duties:pay=ann") == "[0, 1, 2] [0, 1]"
}

test "a step that leaves a same-person rule doesn't free the others from each other" {
  steps = [step("a", "ann"), step("b", "bo cy"), step("c", "cy")]
  workflow = Workflow.new(steps, [], [waivable("owner", same("a b c"))])
  expect outcome(workflow, "owner:a=ann") == "ann cy cy"
  expect outcome(workflow, "owner:b=bo") == "[0, 2] [0]"
}

test "going back to a waiver that was given up costs a guess" {
  // Bo can't have both a and b, and it's b that needs him.
  workflow = Workflow.new(
    [step("start", "ann"), step("a", "bo cy"), step("b", "bo ann")],
    [],
    [waivable("w", different("start a b")), different("a b")],
  )

  expect outcome(workflow, "w:a=bo w:b=bo", 0) == "undecided"
  expect outcome(workflow, "w:a=bo w:b=bo", 1) == "ann cy bo"
}
