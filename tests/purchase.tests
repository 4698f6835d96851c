// The workflows that the tests of waivers share.
import whomay { Rule, Step, Workflow }
import ./helpers { apart, different, numbered, same, step, team, teams_of, waivable }

pub const duties = waivable("duties", different("request approve pay"))
pub const outside = Rule { ..apart("request approve"), name: "outside" }
pub const owner = waivable("owner", same("request receive close"))

const everyone = "Ann Bo Cy"

pub fn purchase(
  approvers: Str = everyone,
  payers: Str = everyone,
  receivers: Str = everyone,
  rules: List<Rule> = [duties, outside, owner],
) -> Workflow {
  steps: List<Step> = [
    step("request", everyone),
    step("approve", approvers),
    step("pay", payers),
    step("receive", receivers),
    step("close", everyone),
  ]

  Workflow.new(steps, [team("Ops", "Ann Bo"), team("Finance", "Cy")], rules)
}

// Seats from 1 up, for different teams of 200 people each.
pub fn panel(seat_count: Size = 12, team_count: Size = 10) -> Workflow {
  people = numbered("person", 200 * team_count)
  seats = List.filled_by(seat_count, n => "seat{n + 1}")
  steps = seats.map(name => Step { name, candidates: people })
  Workflow.new(steps, teams_of(people, team_count), [waivable("panel", apart(seats.join(" ")))])
}
