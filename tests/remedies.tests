// Which further waivers it would take to free a case.
import whomay { Conflict, DeadEnd, Remedy, Rule, Step, Waiver, Workflow }
import ./asking { given }
import ./helpers { assignment, different, numbered, same, step, waivable, waived }
import ./panels { large_panel }
import ./purchase { duties, outside, owner, purchase }

fn needed(remedy: Remedy) -> List<Waiver> {
  :these_would(waivers, _) = remedy else panic("some waivers would do")
  waivers
}

test "a barred candidate is told the waiver that they need, and none once they have it" {
  workflow = purchase(receivers: "Bo Cy")
  expect needed(given(workflow, "request=Ann").ask_remedy("receive", "Bo"))
    == waived("owner:receive=Bo")
  expect given(workflow, "request=Ann", waivers: "owner:receive=Bo").ask_remedy("receive", "Bo")
      is :these_would([], sample)
    and sample["close"] == "Ann"
}

test "waivers come in the order of the steps, and leave out those that are given" {
  workflow = purchase(payers: "Cy", receivers: "Bo Cy")
  :these_would([first, second], sample) =
    given(workflow, "request=Ann").ask_remedy("approve", "Cy") else panic("two would do")
  expect waived("duties:approve=Cy duties:pay=Cy").has(first)
  expect [second] == waived("owner:receive={sample["receive"]}")

  expect given(workflow, "request=Ann", waivers: "duties:pay=Cy").ask_remedy("approve", "Cy")
      is :these_would(further, other)
    and further == waived("owner:receive={other["receive"]}")
}

test "none would help against a rule that isn't waivable, and only that rule is shown" {
  expect given(purchase(payers: "Cy", receivers: "Bo Cy"), "request=Ann")
      .ask_remedy("approve", each("Ann", "Bo"))
    == :none_would(:barred([Conflict { rule: outside, earlier_step: "request", done_by: "Ann" }]))
  expect given(purchase(approvers: "Bo"), "request=Ann").ask_remedy("pay", "Ann")
    == :none_would(:fatal(DeadEnd { steps: ["approve"], rules: [outside] }))
  expect given(purchase(payers: ""), "request=Ann").ask_remedy("receive", "Bo")
    == :none_would(:fatal(DeadEnd { steps: ["pay"], rules: [] }))
}

test "waivers for one step come in the order of the rules, and go by a record" {
  workflow = purchase(approvers: "Ann Cy", rules: [duties, waivable("outside", outside), owner])
  moved = given(workflow, "request=Ann", records: "request=Finance")
  expect needed(moved.ask_remedy("approve", "Cy")) == waived("outside:approve=Cy")
  expect needed(moved.ask_remedy("approve", "Ann"))
    == waived("duties:approve=Ann outside:approve=Ann")
}

test "one waiver does for every waivable rule of its name, and for no other" {
  second = Rule { ..different("approve pay"), name: "duties" }
  done = "request=Ann approve=Cy"
  lenient = purchase(rules: [duties, outside, owner, waivable("duties", second)])
  expect needed(given(lenient, done).ask_remedy("pay", "Cy")) == waived("duties:pay=Cy")
  expect given(purchase(rules: [duties, outside, owner, second]), done, waivers: "duties:pay=Cy")
      .ask_remedy("pay", "Cy")
    == :none_would(:barred([Conflict { rule: second, earlier_step: "approve", done_by: "Cy" }]))
}

test "two rules on one step take one waiver if they share a name, and otherwise two" {
  second = each("fresh eyes", "second look")
  workflow = Workflow.new(
    [step("draft", "Ann"), step("price", "Ann"), step("file", "Di"), step("review", "Ann")],
    [],
    [
      waivable("fresh eyes", different("draft review")),
      waivable(second, different("price review")),
    ],
  )

  rules: List<Text> = if second == "fresh eyes" { [second] } else { ["fresh eyes", second] }
  expect needed(given(workflow, "draft=Ann price=Ann").ask_remedy("file", "Di"))
    == rules.map(rule => Waiver { rule, step: "review", person: "Ann" })
}

test "a step that was done by someone who's no candidate for it can call for a waiver" {
  steps = [step("request", "Bo"), step("approve", "Cy"), step("pay", "Di")]
  asker = given(Workflow.new(steps, [], [duties]), "approve=Bo")
  expect asker.ask("pay").fatal["Di"] == DeadEnd { steps: ["request"], rules: [duties] }
  expect asker.ask_remedy("pay", "Di")
    == :these_would(waived("duties:request=Bo"), assignment("request=Bo approve=Bo pay=Di"))
}

test "a finished step is never offered a waiver, though one would do for two" {
  workflow = Workflow.new(
    [step("a", "ann"), step("b", "bo"), step("c", "bo")],
    [],
    [waivable("w", same("a b c"))],
  )
  expect needed(given(workflow, "a=ann").ask_remedy("b", "bo")) == waived("w:b=bo w:c=bo")
  expect needed(given(workflow, "").ask_remedy("b", "bo")) == waived("w:a=ann")
}

test "a panel that's two teams short needs two waivers" {
  expect needed(given(large_panel(), "").ask_remedy("seat1", "person{each(0, 7, 1_999)}")).size == 2
}

test "the usual budget is enough for a panel that's five teams short" {
  set_time_limit(120s)
  expect needed(given(large_panel(12, 7), "").ask_remedy("seat1", "person0")).size == 5
}

test "it's undecided until the budget can show that one waiver fewer won't do" {
  expect large_panel().waivers_needed("seat1", "person0", Map(), budget: each(0, 100)) is :undecided
}

test "sixty troubles that have nothing to do with each other take one waiver each" {
  set_time_limit(120s)
  var steps: List<Step> = [step("start", "ann")], rules = List<Rule>()
  for n in 0..60 {
    steps.append([step("write{n}", "bo"), step("check{n}", "bo")])
    rules.push(waivable("pair", different("write{n} check{n}")))
  }

  expect needed(given(Workflow.new(steps, [], rules), "").ask_remedy("start", "ann")).size == 60
}

test "so does each of thirty steps that an absent owner can't take, among thirty that they can" {
  names = numbered("step", 60)
  steps = [step("start", "ann")]
    + List.filled_by(60, n => step(names[n], if n % 2 == 0 { "ann bo" } else { "bo cy" }))
  workflow = Workflow.new(steps, [], [waivable("owner", same("start {names.join(" ")}"))])
  expect needed(given(workflow, "start=ann").ask_remedy("step0", "ann")).size == 30
}
