// People who are away for one question.
import whomay { Answer, Conflict, DeadEnd, Problem, Step, Team, Workflow }
import ./asking { Asker, given }
import ./helpers {
  apart, assignment, different, names, numbered, recorded, same, step, team, waivable, waived,
}
import ./purchase { duties, outside }

fn office(payers: Str = "Cy Di") -> Workflow {
  Workflow.new(
    [step("request", "Ann Bo"), step("approve", "Bo Cy Di"), step("pay", payers)],
    [team("Ops", "Ann Bo"), team("Finance", "Cy Di"), team("Audit", "Ed")],
    [duties, outside],
  )
}

// Ann has made the request.
fn on_leave(workflow: Workflow, away: Str, waivers: Str = "") -> Asker {
  given(workflow, "request=Ann", waivers: waivers, away: away)
}

fn with_everyone() -> Answer {
  var answer = Answer {}
  answer.barred["Bo"] = [Conflict { rule: outside, earlier_step: "request", done_by: "Ann" }]
  answer.allowed["Cy"] = assignment("request=Ann approve=Cy pay=Di")
  answer.allowed["Di"] = assignment("request=Ann approve=Di pay=Cy")
  answer
}

fn without_di() -> Answer {
  var answer = Answer { barred: with_everyone().barred }
  answer.fatal["Cy"] = DeadEnd { steps: ["pay"], rules: [duties] }
  answer
}

test "no list, an empty one, or one with no candidate in it changes nothing" {
  expect office().who_may_take("approve", assignment("request=Ann")) == with_everyone()
  expect on_leave(office(), each("", "Ed")).ask("approve") == with_everyone()
}

test "a candidate is fatal if the case needs someone who's away, for that question alone" {
  workflow = office()
  expect on_leave(workflow, each("Di", "Di Di")).ask("approve") == without_di()
  expect workflow.who_may_take("approve", assignment("request=Ann")) == with_everyone()
}

test "someone who's away isn't even barred, so all four parts may be empty" {
  expect on_leave(office(), "Bo").ask("approve") == Answer { allowed: with_everyone().allowed }
  expect on_leave(office(), "Bo Cy Di").ask("approve") == Answer {}
}

test "a waiver can make up for someone who's away, but can't bring them back" {
  :these_would([waiver], sample) =
    on_leave(office(), "Di").ask_remedy("approve", "Cy") else panic("one would do")
  expect waived("duties:approve=Cy duties:pay=Cy").has(waiver)
  expect sample == assignment("request=Ann approve=Cy pay=Cy")

  expect on_leave(office(), "Di", "duties:pay=Cy").ask("approve").allowed["Cy"] == sample
  expect on_leave(office(), "Di", "duties:pay=Di").ask("approve") == without_di()
}

test "a step whose candidates are all away is a dead end with no rule, which no waiver helps" {
  (workflow, dead_end) = (office(payers: "Di"), DeadEnd { steps: ["pay"], rules: [] })
  expect on_leave(workflow, "Di").ask("approve").fatal["Cy"] == dead_end
  expect on_leave(workflow, "Di").ask_remedy("approve", "Cy") == :none_would(:fatal(dead_end))
}

test "the first unknown name in the list is refused, whoever is asked about" {
  (absent, first) = each(("di", "di"), ("Di bo cy", "bo"))
  problem = Problem.unknown_away(first)
  expect on_leave(office(), absent).ask("approve") fails problem
  on_leave(office(), absent).expect_refusal("approve", each("Cy", "Di"), problem)
}

test "asking about a candidate who's away is refused, even if they'd be barred" {
  person = each("Di", "Bo")
  on_leave(office(), person).expect_refusal("approve", person, :is_away(person))
}

test "any other problem comes ahead of the list's" {
  on_leave(office(), each("Ed", "di"))
    .expect_refusal("approve", "Ed", :not_a_candidate("approve", "Ed"))
  on_leave(office(), each("Bo", "di")).expect_refusal("request", "Bo", :already_done("request"))

  away = names("di")
  expect office()
    .who_may_take("request", assignment("request=Ann"), away: away) fails :already_done("request")
  expect given(office(), "pay=Zed", away: "di").ask("approve") fails :unknown_person("pay", "Zed")
  expect on_leave(office(), "di", "duties:pay=di").ask("approve") fails :for_unknown_person(_)
}

test "what someone did before they went away still counts, and still has their name" {
  expect on_leave(office(), "Ann").ask("approve") == with_everyone()

  records = recorded("request=Finance")
  answer =
    office().who_may_take("approve", assignment("request=Ann"), records: records, away: ["Ann"])
  expect answer.allowed.keys() == ["Bo"] and answer.barred.keys() == ["Cy", "Di"]
}

test "someone who's away and on no team is still known, in the history and in a waiver" {
  workflow = Workflow.new(
    [step("request", "Ann"), step("approve", "Ann Bo"), step("pay", "Ann Bo")],
    [],
    [different("request approve"), waivable("owner", same("request pay"))],
  )

  expect on_leave(workflow, "Ann", each("", "owner:pay=Ann")).ask("approve").fatal["Bo"]
    == DeadEnd { steps: ["pay"], rules: [workflow.rules[1]] }
  expect on_leave(workflow, "Ann", "owner:request=Ann").ask("approve").allowed["Bo"]
    == assignment("request=Ann approve=Bo pay=Bo")
}

test "a panel counts on the last of a team, and is short without them" {
  set_time_limit(120s)
  teams = numbered("team", 12).map(name => Team { name, members: numbered("{name} person", 200) })
  people = teams.flat_map(team => team.members)
  seats = List.filled_by(12, n => "seat{n + 1}")
  workflow = Workflow.new(seats.map(name => Step { name, candidates: people }), teams, [
    apart(seats.join(" ")),
  ])

  last = teams[0].members[each(0, 199)]
  others = teams[0].members.filter(person => person != last)
  answer = workflow.who_may_take("seat1", Map(), away: others)
  expect answer == Answer { allowed: answer.allowed } and answer.allowed.size == 2_201
  expect answer.allowed.all((_, sample) => sample.values().has(last))

  stranded = workflow.who_may_take("seat1", Map(), away: teams[0].members)
  expect stranded == Answer { fatal: stranded.fatal } and stranded.fatal.keys() == people[200..]
}
