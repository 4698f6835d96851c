// Past work that's judged by the teams it was done from.
import whomay { Conflict, DeadEnd, Problem, Rule, Team, Workflow }
import ./asking { given }
import ./helpers { assignment, different, same, step, team }

const outside = Rule { name: "outside", kind: :different_team, steps: ["draft", "review"] }

fn office(
  more_rules: List<Rule> = [],
  more_teams: List<Team> = [],
  reviewers: Str = "Ann Bo Cy Di",
) -> Workflow {
  Workflow.new(
    [step("draft", "Ann Bo Cy Di"), step("review", reviewers), step("sign", "Ann Bo Cy Di")],
    [team("Sales", "Bo"), team("Audit", "Ann Cy"), team("Legal", "Di")] + more_teams,
    [outside] + more_rules,
  )
}

fn by_draft(done_by: Str) -> List<Conflict> {
  [Conflict { rule: outside, earlier_step: "draft", done_by }]
}

test "a record bars the drafter and the teams that they were on, and not their new teammates" {
  (records, barred, allowed) = each(
    ("draft=Sales", "Ann Bo", "Cy Di"),
    ("draft=Sales,Sales", "Ann Bo", "Cy Di"),
    ("draft=Sales,Legal", "Ann Bo Di", "Cy"),
    ("", "Ann Cy", "Bo Di"),
  )

  answer = given(office(), "draft=Ann", records).ask("review")
  expect answer.barred.keys().join(" ") == barred and answer.allowed.keys().join(" ") == allowed
  expect answer.barred.all((_, conflicts) => conflicts == by_draft("Ann"))
}

test "a review that was proper at the time isn't broken by a move" {
  records = each("draft=Sales review=Audit", "draft=Sales")
  expect given(office(), "draft=Ann review=Cy", records).ask("sign").allowed.size == 4
  given(office(), "draft=Ann review=Cy")
    .expect_refusal("sign", "Di", :already_broken("outside", "draft", "review"))
}

test "a review from the drafter's team, or by the drafter, stays broken after a move" {
  (reviewer, team) = each(("Di", "Sales"), ("Ann", "Audit"))
  broken = Problem.already_broken("outside", "draft", "review")
  given(office(), "draft=Ann review={reviewer}", "draft=Sales review={team}")
    .expect_refusal("sign", "Di", broken)
}

test "the lookahead goes by a record" {
  four_eyes = different("review sign")
  answer = given(office([four_eyes], reviewers: "Bo Di"), "draft=Ann", "draft=Sales").ask("sign")
  expect answer.allowed.keys() == ["Ann", "Bo", "Cy"]
  expect answer.allowed.all((_, sample) => sample["review"] == "Di")
  expect answer.fatal["Di"] == DeadEnd { steps: ["review"], rules: [outside, four_eyes] }
}

test "the lookahead doesn't give the review to a drafter who has moved" {
  answer = given(office(reviewers: "Ann"), "draft=Ann", "draft=Sales").ask("sign")
  expect answer.fatal.values() == List.filled(4, DeadEnd { steps: ["review"], rules: [outside] })
}

test "the same person's other steps go by today's teams" {
  signer = Rule { name: "outside signer", kind: :different_team, steps: ["review", "sign"] }
  rules = [same("draft sign"), signer]
  answer = given(office(rules), "draft=Ann", "draft=Sales").ask("review")
  expect answer.barred == Map.of_pairs([("Ann", by_draft("Ann")), ("Bo", by_draft("Ann"))])
  expect answer.fatal == Map.of_pairs([("Cy", DeadEnd { steps: ["sign"], rules })])
  expect answer.allowed == Map.of_pairs([("Di", assignment("draft=Ann review=Di sign=Ann"))])
}

test "a leaver is judged by their record, which doesn't make anyone known" {
  answer =
    given(office([], [team("Former staff", "Zed")]), "draft=Zed", "draft=Sales").ask("review")
  expect answer.barred.keys() == ["Bo"] and answer.allowed.keys() == ["Ann", "Cy", "Di"]
  given(office(), "draft=ann", "draft=Sales")
    .expect_refusal("review", "Di", :unknown_person("draft", "ann"))
}

test "someone whose step has a record needn't be on a team today" {
  steps = [step("draft", "Bo"), step("review", "Bo Di"), step("file", "Zed")]
  workflow = Workflow.new(steps, office().teams, [outside])
  expect given(workflow, "draft=Zed", "draft=Sales").ask("review").allowed.keys() == ["Di"]
  expect given(workflow, "draft=Zed").ask("review") fails :no_team("outside", "Zed")
}

test "a team that has closed stays known by being listed with no members" {
  answer = given(office([], [team("Export", "")]), "draft=Ann", "draft=Export").ask("review")
  expect answer.barred.keys() == ["Ann"] and answer.allowed.keys() == ["Bo", "Cy", "Di"]
}

test "a team that's renamed has to be renamed in its records too" {
  steps = [step("draft", "Ann"), step("review", "Bo Cy")]
  teams = [team("Commercial", "Ann Bo"), team("Audit", "Cy")]
  renamed = Workflow.new(steps, teams, [outside])
  answer = given(renamed, "draft=Ann", "draft=Commercial").ask("review")
  expect answer.barred.keys() == ["Bo"] and answer.allowed.keys() == ["Cy"]
  given(renamed, "draft=Ann", "draft=Sales")
    .expect_refusal("review", "Bo", :unknown_team("draft", "Sales"))

  // If the old name is kept, Ann's teammate may check her work.
  kept = Workflow.new(steps, teams + [team("Sales", "")], [outside])
  expect given(kept, "draft=Ann", "draft=Sales").ask("review").allowed.keys() == ["Bo", "Cy"]
}

test "an empty record is refused only where a rule compares teams" {
  given(office(), "draft=Ann", "draft=").expect_refusal("review", "Di", :no_team("outside", "Ann"))

  workflow = office([different("review sign")])
  expect given(workflow, "sign=Bo", "sign=").ask("review")
    == given(workflow, "sign=Bo").ask("review")
}

test "a faulty record is refused, whether or not a rule names its step" {
  given(office(), "draft=Ann", "draft=sales")
    .expect_refusal("review", "Di", :unknown_team("draft", "sales"))
  given(office(), "sign=Ann", "sign=sales")
    .expect_refusal("review", "Di", :unknown_team("sign", "sales"))
  given(office(), "draft=Ann", "draft=Sales sign=Legal")
    .expect_refusal("review", "Di", :not_finished("sign"))
  given(office(), "draft=Ann", "review=Legal")
    .expect_refusal("review", "Di", :not_finished("review"))
  given(office(), "draft=Ann", "draft=Sales drfat=Legal")
    .expect_refusal("review", "Di", :unknown_step("drfat"))
}

test "a faulty record is given ahead of a rule that the history breaks" {
  done = "draft=Ann review=Ann"
  given(office(), done, "draft= review=audit")
    .expect_refusal("sign", "Di", :unknown_team("review", "audit"))
  given(office(), done, "draft=Sales sign=Legal")
    .expect_refusal("sign", "Di", :not_finished("sign"))
  given(office(), done, "draft=Sales drfat=Legal")
    .expect_refusal("sign", "Di", :unknown_step("drfat"))
}
