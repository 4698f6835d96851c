// Of the fewest waivers, those are offered that give nobody two steps of a different-team rule.
import whomay { DeadEnd, Rule, Step, Waiver, Workflow }
import ./asking { Asker, given }
import ./helpers { apart, assignment, different, numbered, recorded, step, team, waivable, waived }
import ./panels { panel, with_easy_pairs }

const outside = waivable("outside", apart("draft review"))

fn office(reviewers: Str, more_steps: List<Step> = [], more_rules: List<Rule> = []) -> Workflow {
  Workflow.new(
    [step("draft", "Ann"), step("file", "Di"), step("review", reviewers)] + more_steps,
    [team("Sales", "Ann Bo")],
    [outside] + more_rules,
  )
}

test "a teammate is offered the waiver, and not the author" {
  workflow = office(each("Ann Bo", "Bo Ann"))
  (done, records) = (assignment("draft=Ann"), recorded(each("", "draft=Sales")))
  waivers = waived("outside:review=Bo")
  expect workflow.waivers_needed("file", "Di", done, records: records)
    == :these_would(waivers, assignment("draft=Ann file=Di review=Bo"))
  expect workflow.verdict("file", "Di", done, records: records, waivers: waivers) is :allowed(_)
}

test "the author is, if the teammate is away or would take two waivers" {
  reviewers = each("Ann Bo", "Bo Ann")
  waivers = waived("outside:review=Ann")
  expect office(reviewers).waivers_needed("file", "Di", assignment("draft=Ann"), away: ["Bo"])
    == :these_would(waivers, assignment("draft=Ann file=Di review=Ann"))

  priced = office(reviewers, [step("price", "Bo")], [waivable("fresh", different("price review"))])
  expect priced.waivers_needed("file", "Di", assignment("draft=Ann price=Bo"))
    == :these_would(waivers, assignment("draft=Ann file=Di review=Ann price=Bo"))
}

test "a panel that's five teams short seats twelve different people, whatever steps are beside it" {
  set_time_limit(120s)
  (case, seats) = (with_easy_pairs(panel(12, 7), each(0, 3, 50)), numbered("seat", 12))
  expect Asker.new(case).ask_remedy("seat0", "person0") is :these_would(waivers, sample)
    and waivers.size == 5
    and seats.all(seat => seats.count(other => sample[other] == sample[seat]) == 1)
}

// Returns each answer in turn that Di gets for the file, as the budget grows.
fn as_the_budget_grows(workflow: Workflow) -> List<Text> {
  var answers = List.filled_by(200, budget => {
    match workflow.waivers_needed("file", "Di", assignment("draft=Ann"), Size(budget)) {
      :these_would(waivers, _) => waivers.map(waiver => waiver.person).join(" ")
      :none_would(_) => "none would"
      :undecided => "undecided"
    }
  })

  answers.dedup()
  answers
}

test "a budget that shows the fewest but can't settle doubling up still offers that many" {
  expect as_the_budget_grows(office("Ann Bo")) == ["undecided", "Ann", "Bo"]
}

test "the easier of two troubles is settled first" {
  seats = ["a", "b", "c"].map(name => step(name, "Ann Bo Cy"))
  trio = waivable("panel", apart("a b c"))
  workflow = Workflow.new(
    seats + office("Ann Bo").steps,
    [team("Sales", "Ann Bo Cy")],
    if each(true, false) { [trio, outside] } else { [outside, trio] },
  )

  expect as_the_budget_grows(workflow) == ["undecided", "Ann Ann Ann", "Ann Ann Bo", "Bo Cy Bo"]
}

test "a waiver that's been granted isn't used for doubling up if the case can do without" {
  waivers = waived("outside:review=Ann outside:review=Bo")
  expect office(each("Ann Bo", "Bo Ann"))
      .waivers_needed("file", "Di", assignment("draft=Ann"), waivers: waivers)
    == :these_would([], assignment("draft=Ann file=Di review=Bo"))
}

test "two steps that one person has already done don't stand in the way" {
  rule = waivable("outside", apart("draft price review"))
  workflow = Workflow.new(office("Ann Bo").steps + [step("price", "Ann")], office("").teams, [rule])
  (done, granted) = (assignment("draft=Ann price=Ann"), waived("outside:price=Ann"))
  expect workflow.waivers_needed("file", "Di", done, waivers: granted) is :these_would(waivers, _)
    and waivers == waived("outside:review=Bo")
}

test "one trouble avoids doubling up though another can't, whichever rule comes first" {
  steps = [
    step("draft", "Ann"),
    step("price", "Cy"),
    step("file", "Ed"),
    step("review", "Ann"),
    step("audit", "Cy Di"),
  ]
  rules = [
    waivable("outside draft", apart("draft review")),
    waivable("outside price", apart("price audit")),
  ]
  teams = [team("Sales", "Ann Bo"), team("Finance", "Cy Di")]
  workflow = Workflow.new(steps, teams, if each(true, false) { rules } else { rules.reversed() })
  expect given(workflow, "draft=Ann price=Cy").ask_remedy("file", "Ed") is :these_would(waivers, _)
    and waivers == [
      Waiver { rule: "outside draft", step: "review", person: "Ann" },
      Waiver { rule: "outside price", step: "audit", person: "Di" },
    ]
}

test "as reviewers go away, it takes no waiver, an old teammate's, the author's, or none helps" {
  teams = [team("Sales", "Bo"), team("Audit", "Ann Cy")]
  steps = [step("draft", "Ann"), step("file", "Di"), step("review", "Ann Bo Cy")]
  workflow = Workflow.new(steps, teams, [outside])
  remedies = ["", "Cy", "Bo Cy", "Ann Bo Cy"].map(away => {
    given(workflow, "draft=Ann", "draft=Sales", away: away).ask_remedy("file", "Di")
  })

  expect remedies[0] == :these_would([], assignment("draft=Ann file=Di review=Cy"))
  expect remedies[1] is :these_would(waivers, _) and waivers == waived("outside:review=Bo")
  expect remedies[2] is :these_would(waivers, _) and waivers == waived("outside:review=Ann")
  expect remedies[3] == :none_would(:fatal(DeadEnd { steps: ["review"], rules: [] }))
}
