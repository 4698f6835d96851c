import whomay { Rule, Step, Workflow, default_budget }
import ./helpers { different, step, waivable, waived }

// Each step has to differ from the next, and the last from the first.
fn ring(size: Size, candidates: Str) -> (List<Step>, List<Rule>) {
  (
    List.filled_by(size, n => step("step{n}", candidates)),
    List.filled_by(size, n => different("step{n} step{(n + 1) % size}")),
  )
}

test "a case that needs no backing up takes one guess for each remaining step" {
  set_time_limit(120s)
  size = each(3, 50, 2_000)
  (steps, rules) = ring(size, "ann bo cy di")
  workflow = Workflow.new(steps, [], rules)
  expect workflow.verdict("step0", "ann", Map(), budget: size - 1) is :allowed(_)
  expect workflow.verdict("step0", "ann", Map(), budget: size - 2) is :undecided
}

test "a candidate stays undecided until the budget is enough to show that they're fatal" {
  // The hub takes one of four people and the start another. Two can't share a ring of five.
  (rim, rim_rules) = ring(5, "ann bo cy di")
  steps = rim + [step("start", "ann"), step("hub", "bo cy di")]
  rules = rim_rules + rim.map(spoke => different("start hub {spoke.name}"))
  workflow = Workflow.new(steps, [], rules)

  // Each of the hub's three people is a guess, and then so is each of two on the rim.
  for budget in 0..9 {
    expect workflow.verdict("start", "ann", Map(), budget) is :undecided
  }

  for budget in [9, 10, 50, default_budget] {
    expect workflow.verdict("start", "ann", Map(), budget) is :fatal(_)
  }
}

test "a waiver that isn't needed costs no guess, and leaves the sample as it was" {
  (steps, rules) = ring(50, "ann bo cy di")
  workflow = Workflow.new(steps, [], rules.map(rule => waivable("ring", rule)))
  waivers = waived(steps[1..].map(step => "ring:{step.name}=di").join(" "))
  expect workflow.verdict("step0", "ann", Map(), budget: 49, waivers: waivers)
    == workflow.verdict("step0", "ann", Map())
}

test "a waiver frees a case that's too hard to judge without it" {
  // The start and the hubs take four of six people. Two can't share a ring of five.
  (rim, rim_rules) = ring(5, "ann bo cy di ed flo")
  hubs = ["a", "b", "c"].map(name => step(name, "bo cy di ed flo"))
  rules = rim_rules.map(rule => waivable("ring", rule))
    + rim.map(spoke => different("start a b c {spoke.name}"))
  workflow = Workflow.new(rim + hubs + [step("start", "ann")], [], rules)
  expect workflow.verdict("start", "ann", Map(), budget: 50) is :undecided
  expect workflow.verdict("start", "ann", Map(), 50, waivers: waived("ring:step0=flo"))
    is :allowed(_)
}
