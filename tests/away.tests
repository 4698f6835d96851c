// People who are away for one question.
import whomay { Answer, Conflict, DeadEnd, Problem, Remedy, Step, Team, Workflow }
import ./helpers {
  apart, assignment, different, names, numbered, recorded, same, step, team, verdict_in, waivable,
  waived,
}
import ./purchase { duties, outside }

fn office(payers: Str = "Cy Di") -> Workflow {
  Workflow.new(
    [step("request", "Ann Bo"), step("approve", "Bo Cy Di"), step("pay", payers)],
    [team("Ops", "Ann Bo"), team("Finance", "Cy Di"), team("Audit", "Ed")],
    [duties, outside],
  )
}

// Asks who may approve, and expects the same of each who's left when they're asked about alone.
fn ask(workflow: Workflow, absent: Str, granted: Str = "", done: Str = "request=Ann") -> Answer {
  (history, waivers, away) = (assignment(done), waived(granted), names(absent))
  answer = workflow.who_may_take("approve", history, waivers: waivers, away: away)
  for person in workflow.steps[1].candidates.filter(person => not away.has(person)) {
    expect workflow.verdict("approve", person, history, waivers: waivers, away: away)
      == verdict_in(answer, person)
  }

  answer
}

fn remedy_for_cy(workflow: Workflow, absent: Str) -> Remedy {
  workflow.waivers_needed("approve", "Cy", assignment("request=Ann"), away: names(absent))
}

// Expects both of the questions about one person to be refused.
fn expect_refusal(asked: Str, person: Str, absent: Str, problem: Problem) {
  (done, away) = (assignment("request=Ann"), names(absent))
  expect office().verdict(asked, person, done, away: away) fails problem
  expect office().waivers_needed(asked, person, done, away: away) fails problem
}

fn with_everyone() -> Answer {
  var answer = Answer {}
  answer.barred["Bo"] = [Conflict { rule: outside, earlier_step: "request", done_by: "Ann" }]
  answer.allowed["Cy"] = assignment("request=Ann approve=Cy pay=Di")
  answer.allowed["Di"] = assignment("request=Ann approve=Di pay=Cy")
  answer
}

fn without_di() -> Answer {
  var answer = Answer { barred: with_everyone().barred }
  answer.fatal["Cy"] = DeadEnd { steps: ["pay"], rules: [duties] }
  answer
}

test "no list, an empty one, or one with no candidate in it changes nothing" {
  expect office().who_may_take("approve", assignment("request=Ann")) == with_everyone()
  expect ask(office(), each("", "Ed")) == with_everyone()
}

test "a candidate is fatal if the case needs someone who's away, for that question alone" {
  workflow = office()
  expect ask(workflow, each("Di", "Di Di")) == without_di()
  expect workflow.who_may_take("approve", assignment("request=Ann")) == with_everyone()
}

test "someone who's away isn't even barred, so all four parts may be empty" {
  expect ask(office(), "Bo") == Answer { allowed: with_everyone().allowed }
  expect ask(office(), "Bo Cy Di") == Answer {}
}

test "a waiver can make up for someone who's away, but can't bring them back" {
  :these_would([waiver], sample) = remedy_for_cy(office(), "Di") else panic("one would do")
  expect waived("duties:approve=Cy duties:pay=Cy").has(waiver)
  expect sample == assignment("request=Ann approve=Cy pay=Cy")

  expect ask(office(), "Di", "duties:pay=Cy").allowed["Cy"] == sample
  expect ask(office(), "Di", "duties:pay=Di") == without_di()
}

test "a step whose candidates are all away is a dead end with no rule, which no waiver helps" {
  (workflow, dead_end) = (office(payers: "Di"), DeadEnd { steps: ["pay"], rules: [] })
  expect ask(workflow, "Di").fatal["Cy"] == dead_end
  expect remedy_for_cy(workflow, "Di") == :none_would(:fatal(dead_end))
}

test "the first unknown name in the list is refused, whoever is asked about" {
  (absent, first) = each(("di", "di"), ("Di bo cy", "bo"))
  problem = Problem.unknown_away(first)
  expect ask(office(), absent) fails problem
  expect_refusal("approve", each("Cy", "Di"), absent, problem)
}

test "asking about a candidate who's away is refused, even if they'd be barred" {
  person = each("Di", "Bo")
  expect_refusal("approve", person, person, :is_away(person))
}

test "any other problem comes ahead of the list's" {
  expect_refusal("approve", "Ed", each("Ed", "di"), :not_a_candidate("approve", "Ed"))
  expect_refusal("request", "Bo", each("Bo", "di"), :already_done("request"))

  away = names("di")
  expect office()
    .who_may_take("request", assignment("request=Ann"), away: away) fails :already_done("request")
  expect ask(office(), "di", done: "pay=Zed") fails :unknown_person("pay", "Zed")
  expect ask(office(), "di", "duties:pay=di") fails :for_unknown_person(_)
}

test "what someone did before they went away still counts, and still has their name" {
  expect ask(office(), "Ann") == with_everyone()

  records = recorded("request=Finance")
  answer =
    office().who_may_take("approve", assignment("request=Ann"), records: records, away: ["Ann"])
  expect answer.allowed.keys() == ["Bo"] and answer.barred.keys() == ["Cy", "Di"]
}

test "someone who's away and on no team is still known, in the history and in a waiver" {
  workflow = Workflow.new(
    [step("request", "Ann"), step("approve", "Ann Bo"), step("pay", "Ann Bo")],
    [],
    [different("request approve"), waivable("owner", same("request pay"))],
  )

  expect ask(workflow, "Ann", each("", "owner:pay=Ann")).fatal["Bo"]
    == DeadEnd { steps: ["pay"], rules: [workflow.rules[1]] }
  expect ask(workflow, "Ann", "owner:request=Ann").allowed["Bo"]
    == assignment("request=Ann approve=Bo pay=Bo")
}

test "a panel counts on the last of a team, and is short without them" {
  set_time_limit(120s)
  teams = numbered("team", 12).map(name => Team { name, members: numbered("{name} person", 200) })
  people = teams.flat_map(team => team.members)
  seats = List.filled_by(12, n => "seat{n + 1}")
  workflow = Workflow.new(seats.map(name => Step { name, candidates: people }), teams, [
    apart(seats.join(" ")),
  ])

  last = teams[0].members[each(0, 199)]
  others = teams[0].members.filter(person => person != last)
  answer = workflow.who_may_take("seat1", Map(), away: others)
  expect answer == Answer { allowed: answer.allowed } and answer.allowed.size == 2_201
  expect answer.allowed.all((_, sample) => sample.values().has(last))

  stranded = workflow.who_may_take("seat1", Map(), away: teams[0].members)
  expect stranded == Answer { fatal: stranded.fatal } and stranded.fatal.keys() == people[200..]
}
