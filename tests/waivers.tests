// Rules that are waived for one person on one step.
import whomay { Answer, Conflict, DeadEnd, Problem, Rule, Step, Workflow }
import ./helpers {
  apart, assignment, different, recorded, step, team, verdict_in, waivable, waived,
}
import ./purchase { duties, outside, owner, panel, purchase }

// Asks who may take a step, and expects the same of each candidate when they're asked about alone.
fn ask(workflow: Workflow, asked: Str, done: Str, granted: Str, teams: Str = "") -> Answer {
  (history, records, waivers) = (assignment(done), recorded(teams), waived(granted))
  answer = workflow.who_may_take(asked, history, records: records, waivers: waivers)
  for person in workflow.steps.filter(step => step.name == asked)[0].candidates {
    expect workflow.verdict(asked, person, history, records: records, waivers: waivers)
      == verdict_in(answer, person)
  }

  answer
}

fn expect_refusal(done: Str, granted: Str, problem: Problem, teams: Str = "") {
  (history, records, waivers) = (assignment(done), recorded(teams), waived(granted))
  expect purchase()
    .who_may_take("approve", history, records: records, waivers: waivers) fails problem
  expect purchase()
    .verdict("approve", "Cy", history, records: records, waivers: waivers) fails problem
  expect purchase()
    .waivers_needed("approve", "Cy", history, records: records, waivers: waivers) fails problem
}

fn by(rule: Rule, earlier_step: Str = "request", done_by: Str = "Ann") -> Conflict {
  Conflict { rule, earlier_step, done_by }
}

test "a waiver lifts the bar on its own person, however often it's given" {
  done = "request=Ann approve=Cy"
  plain = ask(purchase(), "pay", done, "")
  expect plain.allowed.keys() == ["Bo"]
  expect plain.barred["Ann"] == [by(duties)] and plain.barred["Cy"] == [by(duties, "approve", "Cy")]

  answer = ask(purchase(), "pay", done, each("duties:pay=Cy", "duties:pay=Cy duties:pay=Cy"))
  expect answer.allowed.keys() == ["Bo", "Cy"] and answer.barred["Ann"] == [by(duties)]
}

test "the lookahead goes by a waiver, unless its person can't take the step" {
  workflow = purchase(payers: "Cy")
  stranded = DeadEnd { steps: ["pay"], rules: [duties] }
  plain = ask(workflow, "approve", "request=Ann", "")
  expect plain.barred["Ann"] == [by(duties), by(outside)] and plain.barred["Bo"] == [by(outside)]
  expect plain.fatal["Cy"] == stranded

  expect ask(workflow, "approve", "request=Ann", "duties:pay=Cy").allowed["Cy"]["pay"] == "Cy"
  expect ask(workflow, "approve", "request=Ann", "duties:pay=Bo") == plain

  answer = ask(workflow, "approve", "request=Ann", "duties:approve=Ann")
  expect answer.barred["Ann"] == [by(outside)] and answer.fatal["Cy"] == stranded
}

test "a past breach is accepted once either of its steps is waived for whoever did it" {
  done = "request=Ann pay=Ann"
  expect_refusal(done, each("", "duties:pay=Bo"), :already_broken("duties", "request", "pay"))

  (waiver, earlier) = each(("duties:pay=Ann", "request"), ("duties:request=Ann", "pay"))
  answer = ask(purchase(), "approve", done, waiver)
  expect answer.allowed.keys() == ["Cy"] and answer.barred["Bo"] == [by(outside)]
  expect answer.barred["Ann"] == [by(duties, earlier), by(outside)]
}

test "a same-person rule still holds between its other steps" {
  workflow = purchase(receivers: "Bo Cy")
  expect ask(workflow, "receive", "request=Ann", "").barred.values() == [[by(owner)], [by(owner)]]

  answer = ask(workflow, "receive", "request=Ann", "owner:receive=Bo")
  expect answer.allowed["Bo"]["close"] == "Ann" and answer.barred["Cy"] == [by(owner)]
}

test "a faulty waiver is refused, after a faulty record and ahead of a broken rule" {
  done = each("request=Ann", "request=Ann pay=Ann")
  for text in ["outside:approve=Bo", "dutys:pay=Cy", "duties:close=Cy", "duties:pya=Cy", "x:y=z"] {
    expect_refusal(done, "duties:pay=Bo {text} duties:pay=cy", :covers_no_rule(waived(text)[0]))
    expect_refusal(done, text, :unknown_team("request", "ops"), "request=ops")
  }

  stranger = "duties:pay=cy"
  expect_refusal(done, "{stranger} dutys:pay=Cy", :for_unknown_person(waived(stranger)[0]))
  expect_refusal(done, stranger, :unknown_team("request", "ops"), "request=ops")
}

test "a waiver covers each waivable rule of its name, and no other" {
  second = Rule { ..different("approve pay"), name: "duties" }
  (done, waiver) = ("request=Ann approve=Cy", "duties:pay=Cy")
  lenient = purchase(rules: [duties, outside, owner, waivable("duties", second)])
  expect ask(lenient, "pay", done, waiver).allowed.has("Cy")

  strict = purchase(rules: [duties, outside, owner, second])
  expect ask(strict, "pay", done, waiver).barred["Cy"] == [by(second, "approve", "Cy")]
}

test "a waiver frees a step that has a record, or one that's kept apart from it" {
  workflow = purchase(approvers: "Cy", rules: [waivable("outside", outside)])
  expect ask(workflow, "pay", "request=Ann", "", "request=Finance").fatal.size == 3

  waiver = each("outside:request=Ann", "outside:approve=Cy")
  expect ask(workflow, "pay", "request=Ann", waiver, "request=Finance").allowed.size == 3
}

test "a waiver makes nobody a candidate or known, and doesn't excuse being on no team" {
  expect purchase(payers: "Cy")
    .verdict("pay", "Bo", Map(), waivers: waived("duties:pay=Bo")) fails :not_a_candidate(
      "pay",
      "Bo",
    )
  expect_refusal("pay=Zed", "duties:pay=Zed", :for_unknown_person(waived("duties:pay=Zed")[0]))

  workflow = purchase(payers: "Zed", rules: [waivable("outside", outside)])
  expect ask(workflow, "pay", "request=Zed", "outside:request=Zed") fails :no_team("outside", "Zed")
}

test "a panel that's two teams short needs both of its waivers" {
  set_time_limit(120s)
  (workflow, one) = (panel(), "panel:seat11=person7")
  expect workflow.who_may_take("seat1", Map(), waivers: waived(one)).fatal.size == 2_000

  both = waived("{one} panel:seat12=person{each(8, 17)}")
  expect workflow.who_may_take("seat1", Map(), waivers: both).allowed.size == 2_000
}
