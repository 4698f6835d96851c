// Which further waivers it would take to free a case.
import whomay { Conflict, DeadEnd, Remedy, Rule, Step, Waiver, Workflow }
import ./helpers { assignment, different, numbered, recorded, same, step, waivable, waived }
import ./purchase { duties, outside, owner, panel, purchase }

// Asks the third question. If some waivers would do, expects them to get the person allowed.
fn ask(
  workflow: Workflow,
  asked: Str,
  person: Str,
  done: Str = "request=Ann",
  granted: Str = "",
  teams: Str = "",
) -> Remedy {
  (history, records, waivers) = (assignment(done), recorded(teams), waived(granted))
  remedy = workflow.waivers_needed(asked, person, history, records: records, waivers: waivers)
  if remedy is :these_would(further, sample) {
    expect sample[asked] == person and further.all(waiver => sample[waiver.step] == waiver.person)
    expect workflow.verdict(asked, person, history, records: records, waivers: waivers + further)
      is :allowed(_)
  }

  remedy
}

fn needed(remedy: Remedy) -> List<Waiver> {
  :these_would(waivers, _) = remedy else panic("some waivers would do")
  waivers
}

test "a barred candidate is told the waiver that they need, and none once they have it" {
  workflow = purchase(receivers: "Bo Cy")
  expect needed(ask(workflow, "receive", "Bo")) == waived("owner:receive=Bo")
  expect ask(workflow, "receive", "Bo", granted: "owner:receive=Bo") is :these_would([], sample)
    and sample["close"] == "Ann"
}

test "waivers come in the order of the steps, and leave out those that are given" {
  workflow = purchase(payers: "Cy", receivers: "Bo Cy")
  :these_would([first, second], sample) = ask(workflow, "approve", "Cy") else panic("two would do")
  expect waived("duties:approve=Cy duties:pay=Cy").has(first)
  expect [second] == waived("owner:receive={sample["receive"]}")

  expect ask(workflow, "approve", "Cy", granted: "duties:pay=Cy") is :these_would(further, other)
    and further == waived("owner:receive={other["receive"]}")
}

test "none would help against a rule that isn't waivable, and only that rule is shown" {
  expect ask(purchase(payers: "Cy", receivers: "Bo Cy"), "approve", each("Ann", "Bo"))
    == :none_would(:barred([Conflict { rule: outside, earlier_step: "request", done_by: "Ann" }]))
  expect ask(purchase(approvers: "Bo"), "pay", "Ann")
    == :none_would(:fatal(DeadEnd { steps: ["approve"], rules: [outside] }))
  expect ask(purchase(payers: ""), "receive", "Bo")
    == :none_would(:fatal(DeadEnd { steps: ["pay"], rules: [] }))
}

test "waivers for one step come in the order of the rules, and go by a record" {
  workflow = purchase(approvers: "Ann Cy", rules: [duties, waivable("outside", outside), owner])
  expect needed(ask(workflow, "approve", "Cy", teams: "request=Finance"))
    == waived("outside:approve=Cy")
  expect needed(ask(workflow, "approve", "Ann", teams: "request=Finance"))
    == waived("duties:approve=Ann outside:approve=Ann")
}

test "one waiver does for every waivable rule of its name, and for no other" {
  second = Rule { ..different("approve pay"), name: "duties" }
  done = "request=Ann approve=Cy"
  lenient = purchase(rules: [duties, outside, owner, waivable("duties", second)])
  expect needed(ask(lenient, "pay", "Cy", done)) == waived("duties:pay=Cy")
  expect ask(purchase(rules: [duties, outside, owner, second]), "pay", "Cy", done, "duties:pay=Cy")
    == :none_would(:barred([Conflict { rule: second, earlier_step: "approve", done_by: "Cy" }]))
}

test "a finished step is never offered a waiver, though one would do for two" {
  workflow = Workflow.new(
    [step("a", "ann"), step("b", "bo"), step("c", "bo")],
    [],
    [waivable("w", same("a b c"))],
  )
  expect needed(ask(workflow, "b", "bo", "a=ann")) == waived("w:b=bo w:c=bo")
  expect needed(ask(workflow, "b", "bo", "")) == waived("w:a=ann")
}

test "a panel that's two teams short needs two waivers" {
  expect needed(ask(panel(), "seat1", "person{each(0, 7, 1_999)}", "")).size == 2
}

test "the usual budget is enough for a panel that's five teams short" {
  set_time_limit(120s)
  expect needed(ask(panel(12, 7), "seat1", "person0", "")).size == 5
}

test "it's undecided until the budget can show that one waiver fewer won't do" {
  expect panel().waivers_needed("seat1", "person0", Map(), budget: each(0, 100)) is :undecided
}

test "sixty troubles that have nothing to do with each other take one waiver each" {
  set_time_limit(120s)
  var steps: List<Step> = [step("start", "ann")], rules = List<Rule>()
  for n in 0..60 {
    steps.append([step("write{n}", "bo"), step("check{n}", "bo")])
    rules.push(waivable("pair", different("write{n} check{n}")))
  }

  expect needed(ask(Workflow.new(steps, [], rules), "start", "ann", "")).size == 60
}

test "so does each of thirty steps that an absent owner can't take, among thirty that they can" {
  names = numbered("step", 60)
  steps = [step("start", "ann")]
    + List.filled_by(60, n => step(names[n], if n % 2 == 0 { "ann bo" } else { "bo cy" }))
  workflow = Workflow.new(steps, [], [waivable("owner", same("start {names.join(" ")}"))])
  expect needed(ask(workflow, "step0", "ann", "start=ann")).size == 30
}
