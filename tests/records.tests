// Past work that's judged by the teams it was done from.
import whomay { Answer, Conflict, DeadEnd, Problem, Rule, Step, Team, Workflow }
import ./helpers { assignment, different, recorded, same, step, team, verdict_in }

const outside = Rule { name: "outside", kind: :different_team, steps: ["draft", "review"] }

fn office(
  more_rules: List<Rule> = [],
  more_teams: List<Team> = [],
  reviewers: Str = "Ann Bo Cy Di",
) -> Workflow {
  Workflow.new(
    [step("draft", "Ann Bo Cy Di"), step("review", reviewers), step("sign", "Ann Bo Cy Di")],
    [team("Sales", "Bo"), team("Audit", "Ann Cy"), team("Legal", "Di")] + more_teams,
    [outside] + more_rules,
  )
}

// Asks who may take a step, and expects the same of each candidate when they're asked about alone.
fn ask(workflow: Workflow, asked: Str, done: Str, records: Str) -> Answer {
  answer = workflow.who_may_take(asked, assignment(done), records: recorded(records))
  for person in workflow.steps.filter(step => step.name == asked)[0].candidates {
    expect workflow.verdict(asked, person, assignment(done), records: recorded(records))
      == verdict_in(answer, person)
  }

  answer
}

fn expect_refusal(asked: Str, done: Str, records: Str, problem: Problem) {
  expect office().who_may_take(asked, assignment(done), records: recorded(records)) fails problem
  expect office().verdict(asked, "Di", assignment(done), records: recorded(records)) fails problem
}

fn by_draft(done_by: Str) -> List<Conflict> {
  [Conflict { rule: outside, earlier_step: "draft", done_by }]
}

test "a record bars the drafter and the teams that they were on, and not their new teammates" {
  (records, barred, allowed) = each(
    ("draft=Sales", "Ann Bo", "Cy Di"),
    ("draft=Sales,Sales", "Ann Bo", "Cy Di"),
    ("draft=Sales,Legal", "Ann Bo Di", "Cy"),
    ("", "Ann Cy", "Bo Di"),
  )

  answer = ask(office(), "review", "draft=Ann", records)
  expect answer.barred.keys().join(" ") == barred and answer.allowed.keys().join(" ") == allowed
  expect answer.barred.all((_, conflicts) => conflicts == by_draft("Ann"))
}

test "a review that was proper at the time isn't broken by a move" {
  records = each("draft=Sales review=Audit", "draft=Sales")
  expect ask(office(), "sign", "draft=Ann review=Cy", records).allowed.size == 4
  expect_refusal("sign", "draft=Ann review=Cy", "", :already_broken("outside", "draft", "review"))
}

test "a review from the drafter's team, or by the drafter, stays broken after a move" {
  (reviewer, team) = each(("Di", "Sales"), ("Ann", "Audit"))
  broken = Problem.already_broken("outside", "draft", "review")
  expect_refusal("sign", "draft=Ann review={reviewer}", "draft=Sales review={team}", broken)
}

test "the lookahead goes by a record" {
  four_eyes = different("review sign")
  answer = ask(office([four_eyes], reviewers: "Bo Di"), "sign", "draft=Ann", "draft=Sales")
  expect answer.allowed.keys() == ["Ann", "Bo", "Cy"]
  expect answer.allowed.all((_, sample) => sample["review"] == "Di")
  expect answer.fatal["Di"] == DeadEnd { steps: ["review"], rules: [outside, four_eyes] }
}

test "the lookahead doesn't give the review to a drafter who has moved" {
  answer = ask(office(reviewers: "Ann"), "sign", "draft=Ann", "draft=Sales")
  expect answer.fatal.values() == List.filled(4, DeadEnd { steps: ["review"], rules: [outside] })
}

test "the same person's other steps go by today's teams" {
  signer = Rule { name: "outside signer", kind: :different_team, steps: ["review", "sign"] }
  rules = [same("draft sign"), signer]
  answer = ask(office(rules), "review", "draft=Ann", "draft=Sales")
  expect answer.barred == Map.of_pairs([("Ann", by_draft("Ann")), ("Bo", by_draft("Ann"))])
  expect answer.fatal == Map.of_pairs([("Cy", DeadEnd { steps: ["sign"], rules })])
  expect answer.allowed == Map.of_pairs([("Di", assignment("draft=Ann review=Di sign=Ann"))])
}

test "a leaver is judged by their record, which doesn't make anyone known" {
  answer = ask(office([], [team("Former staff", "Zed")]), "review", "draft=Zed", "draft=Sales")
  expect answer.barred.keys() == ["Bo"] and answer.allowed.keys() == ["Ann", "Cy", "Di"]
  expect_refusal("review", "draft=ann", "draft=Sales", :unknown_person("draft", "ann"))
}

test "someone whose step has a record needn't be on a team today" {
  steps = [step("draft", "Bo"), step("review", "Bo Di"), step("file", "Zed")]
  workflow = Workflow.new(steps, office().teams, [outside])
  expect ask(workflow, "review", "draft=Zed", "draft=Sales").allowed.keys() == ["Di"]
  expect ask(workflow, "review", "draft=Zed", "") fails :no_team("outside", "Zed")
}

test "a team that has closed stays known by being listed with no members" {
  answer = ask(office([], [team("Export", "")]), "review", "draft=Ann", "draft=Export")
  expect answer.barred.keys() == ["Ann"] and answer.allowed.keys() == ["Bo", "Cy", "Di"]
}

test "an empty record is refused only where a rule compares teams" {
  expect_refusal("review", "draft=Ann", "draft=", :no_team("outside", "Ann"))

  workflow = office([different("review sign")])
  expect ask(workflow, "review", "sign=Bo", "sign=") == ask(workflow, "review", "sign=Bo", "")
}

test "a faulty record is refused, whether or not a rule names its step" {
  expect_refusal("review", "draft=Ann", "draft=sales", :unknown_team("draft", "sales"))
  expect_refusal("review", "sign=Ann", "sign=sales", :unknown_team("sign", "sales"))
  expect_refusal("review", "draft=Ann", "draft=Sales sign=Legal", :not_finished("sign"))
  expect_refusal("review", "draft=Ann", "review=Legal", :not_finished("review"))
  expect_refusal("review", "draft=Ann", "draft=Sales drfat=Legal", :unknown_step("drfat"))
}

test "a faulty record is given ahead of a rule that the history breaks" {
  done = "draft=Ann review=Ann"
  expect_refusal("sign", done, "draft= review=audit", :unknown_team("review", "audit"))
  expect_refusal("sign", done, "draft=Sales sign=Legal", :not_finished("sign"))
  expect_refusal("sign", done, "draft=Sales drfat=Legal", :unknown_step("drfat"))
}
