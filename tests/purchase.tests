// The workflow that the tests of waivers share.
import whomay { Rule, Step, Workflow }
import ./helpers { apart, different, same, step, team, waivable }

pub const duties = waivable("duties", different("request approve pay"))
pub const outside = Rule { ..apart("request approve"), name: "outside" }
pub const owner = waivable("owner", same("request receive close"))

const everyone = "Ann Bo Cy"

pub fn purchase(
  approvers: Str = everyone,
  payers: Str = everyone,
  receivers: Str = everyone,
  rules: List<Rule> = [duties, outside, owner],
) -> Workflow {
  steps: List<Step> = [
    step("request", everyone),
    step("approve", approvers),
    step("pay", payers),
    step("receive", receivers),
    step("close", everyone),
  ]

  Workflow.new(steps, [team("Ops", "Ann Bo"), team("Finance", "Cy")], rules)
}
