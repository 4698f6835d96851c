// Rules that are waived for one person on one step.
import whomay { Conflict, DeadEnd, Rule, Workflow }
import ./asking { given }
import ./helpers { assignment, different, step, waivable, waived }
import ./panels { large_panel }
import ./purchase { duties, outside, owner, purchase }

fn by(rule: Rule, earlier_step: Str = "request", done_by: Str = "Ann") -> Conflict {
  Conflict { rule, earlier_step, done_by }
}

test "a waiver lifts the bar on its own person, however often it's given" {
  done = "request=Ann approve=Cy"
  plain = given(purchase(), done).ask("pay")
  expect plain.allowed.keys() == ["Bo"]
  expect plain.barred["Ann"] == [by(duties)] and plain.barred["Cy"] == [by(duties, "approve", "Cy")]

  answer = given(purchase(), done, waivers: each("duties:pay=Cy", "duties:pay=Cy duties:pay=Cy"))
    .ask("pay")
  expect answer.allowed.keys() == ["Bo", "Cy"] and answer.barred["Ann"] == [by(duties)]
}

test "the lookahead goes by a waiver, unless its person can't take the step" {
  workflow = purchase(payers: "Cy")
  stranded = DeadEnd { steps: ["pay"], rules: [duties] }
  plain = given(workflow, "request=Ann").ask("approve")
  expect plain.barred["Ann"] == [by(duties), by(outside)] and plain.barred["Bo"] == [by(outside)]
  expect plain.fatal["Cy"] == stranded

  freed = given(workflow, "request=Ann", waivers: "duties:pay=Cy").ask("approve")
  expect freed.allowed["Cy"]["pay"] == "Cy"
  expect given(workflow, "request=Ann", waivers: "duties:pay=Bo").ask("approve") == plain

  answer = given(workflow, "request=Ann", waivers: "duties:approve=Ann").ask("approve")
  expect answer.barred["Ann"] == [by(outside)] and answer.fatal["Cy"] == stranded
}

test "a waiver frees its step from all of the rule's others, so two let one person take three" {
  steps = [step("request", "Ann Cy"), step("approve", "Cy"), step("pay", "Cy")]
  workflow = Workflow.new(steps, [], [duties])
  both = given(workflow, "", waivers: "duties:approve=Cy duties:pay=Cy").ask("request")
  expect both.allowed.keys() == ["Ann", "Cy"]
  expect both.allowed["Cy"] == assignment("request=Cy approve=Cy pay=Cy")

  one = given(workflow, "", waivers: "duties:pay=Cy").ask("request")
  expect one.allowed.keys() == ["Ann"]
  expect one.fatal["Cy"] == DeadEnd { steps: ["approve"], rules: [duties] }
}

test "a past breach is accepted once either of its steps is waived for whoever did it" {
  done = "request=Ann pay=Ann"
  given(purchase(), done, waivers: each("", "duties:pay=Bo"))
    .expect_refusal("approve", "Cy", :already_broken("duties", "request", "pay"))

  (waiver, earlier) = each(("duties:pay=Ann", "request"), ("duties:request=Ann", "pay"))
  answer = given(purchase(), done, waivers: waiver).ask("approve")
  expect answer.allowed.keys() == ["Cy"] and answer.barred["Bo"] == [by(outside)]
  expect answer.barred["Ann"] == [by(duties, earlier), by(outside)]
}

test "a same-person rule still holds between its other steps" {
  workflow = purchase(receivers: "Bo Cy")
  expect given(workflow, "request=Ann").ask("receive").barred.values() == [[by(owner)], [by(owner)]]

  answer = given(workflow, "request=Ann", waivers: "owner:receive=Bo").ask("receive")
  expect answer.allowed["Bo"]["close"] == "Ann" and answer.barred["Cy"] == [by(owner)]
}

test "a faulty waiver is refused, after a faulty record and ahead of a broken rule" {
  done = each("request=Ann", "request=Ann pay=Ann")
  for text in ["outside:approve=Bo", "dutys:pay=Cy", "duties:close=Cy", "duties:pya=Cy", "x:y=z"] {
    given(purchase(), done, waivers: "duties:pay=Bo {text} duties:pay=cy")
      .expect_refusal("approve", "Cy", :covers_no_rule(waived(text)[0]))
    given(purchase(), done, records: "request=ops", waivers: text)
      .expect_refusal("approve", "Cy", :unknown_team("request", "ops"))
  }

  stranger = "duties:pay=cy"
  given(purchase(), done, waivers: "{stranger} dutys:pay=Cy")
    .expect_refusal("approve", "Cy", :for_unknown_person(waived(stranger)[0]))
  given(purchase(), done, records: "request=ops", waivers: stranger)
    .expect_refusal("approve", "Cy", :unknown_team("request", "ops"))
}

test "a waiver covers each waivable rule of its name, and no other" {
  second = Rule { ..different("approve pay"), name: "duties" }
  (done, waiver) = ("request=Ann approve=Cy", "duties:pay=Cy")
  lenient = purchase(rules: [duties, outside, owner, waivable("duties", second)])
  expect given(lenient, done, waivers: waiver).ask("pay").allowed.has("Cy")

  strict = purchase(rules: [duties, outside, owner, second])
  expect given(strict, done, waivers: waiver).ask("pay").barred["Cy"]
    == [by(second, "approve", "Cy")]
}

test "a waiver frees a step that has a record, or one that's kept apart from it" {
  workflow = purchase(approvers: "Cy", rules: [waivable("outside", outside)])
  expect given(workflow, "request=Ann", records: "request=Finance").ask("pay").fatal.size == 3

  waiver = each("outside:request=Ann", "outside:approve=Cy")
  expect given(workflow, "request=Ann", "request=Finance", waiver).ask("pay").allowed.size == 3
}

test "a waiver makes nobody a candidate or known, and doesn't excuse being on no team" {
  expect purchase(payers: "Cy")
    .verdict("pay", "Bo", Map(), waivers: waived("duties:pay=Bo")) fails :not_a_candidate(
      "pay",
      "Bo",
    )
  given(purchase(), "pay=Zed", waivers: "duties:pay=Zed")
    .expect_refusal("approve", "Cy", :for_unknown_person(waived("duties:pay=Zed")[0]))

  workflow = purchase(payers: "Zed", rules: [waivable("outside", outside)])
  stranger = given(workflow, "request=Zed", waivers: "outside:request=Zed")
  expect stranger.ask("pay") fails :no_team("outside", "Zed")
}

test "a panel that's two teams short needs both of its waivers" {
  set_time_limit(120s)
  (workflow, one) = (large_panel(), "panel:seat11=person7")
  expect workflow.who_may_take("seat1", Map(), waivers: waived(one)).fatal.size == 2_000

  both = waived("{one} panel:seat12=person{each(8, 17)}")
  expect workflow.who_may_take("seat1", Map(), waivers: both).allowed.size == 2_000
}
