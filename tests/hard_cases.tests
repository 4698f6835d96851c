// Cases that would use up any budget if the lookahead tried every combination.
import whomay { DeadEnd, Rule, Step, Workflow }
import ./helpers { different, step }

test "choices that have nothing to do with a dead end aren't tried again" {
  var steps: List<Step> = [step("start", "ann")], rules = List<Rule>()
  for n in 0..40 {
    steps.append([step("write{n}", "ann bo"), step("check{n}", "ann bo")])
    rules.push(different("write{n} check{n}"))
  }

  steps.append(["w", "x", "y", "z"].map(name => step(name, "ann bo cy")))
  rules.push(different("w x y z"))
  expect Workflow.new(steps, [], rules).verdict("start", "ann", Map(), budget: 100)
    == :fatal(DeadEnd { steps: ["w", "x", "y", "z"], rules: [different("w x y z")] })
}
