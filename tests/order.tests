// The order in which a caller loads the history makes no difference to an answer.
import whomay { DeadEnd, Workflow }
import ./helpers { apart, assignment, recorded, step, team }

test "a dead end shows the same rule whichever record was filled in first" {
  steps = [step("draft", "Ann"), step("price", "Bo"), step("file", "Di"), step("review", "Cy")]
  rules = [apart("draft review"), apart("price review")]
  workflow = Workflow.new(steps, [team("Sales", "Ann Bo Cy")], rules)
  done = assignment(each("draft=Ann price=Bo", "price=Bo draft=Ann"))
  records = recorded(each("draft=Sales price=Sales", "price=Sales draft=Sales"))

  dead_end = DeadEnd { steps: ["review"], rules: [rules[0]] }
  expect workflow.who_may_take("file", done, records: records).fatal["Di"] == dead_end
  expect workflow.verdict("file", "Di", done, records: records) == :fatal(dead_end)
  expect workflow.waivers_needed("file", "Di", done, records: records)
    == :none_would(:fatal(dead_end))
}
