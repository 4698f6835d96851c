// Cases that would use up any budget if the lookahead tried every combination.
import whomay { DeadEnd, Records, Rule, Step, Team, Workflow }
import ./helpers {
  apart, assignment, different, numbered, recorded, step, team, teams_of, waivable, waived,
}
import ./panels { large_panel }

test "choices that have nothing to do with a dead end aren't tried again" {
  var steps: List<Step> = [step("start", "ann")], rules = List<Rule>()
  for n in 0..40 {
    steps.append([step("write{n}", "ann bo"), step("check{n}", "ann bo")])
    rules.push(different("write{n} check{n}"))
  }

  steps.append(["w", "x", "y", "z"].map(name => step(name, "ann bo cy")))
  rules.push(different("w x y z"))
  expect Workflow.new(steps, [], rules).verdict("start", "ann", Map(), budget: 100)
    == :fatal(DeadEnd { steps: ["w", "x", "y", "z"], rules: [different("w x y z")] })
}

test "when only teams matter, one member is tried for the whole team" {
  // Two teams can't take turns around a ring of seven.
  people = numbered("person", 400)
  ring = numbered("step", 7)
  steps = ring.map(name => Step { name, candidates: people })
  rules =
    [different(ring.join(" "))] + List.filled_by(7, n => apart("{ring[n]} {ring[(n + 1) % 7]}"))
  workflow = Workflow.new(steps, teams_of(people, 2), rules)
  expect workflow.verdict("step0", "person0", Map(), budget: 20) is :fatal(_)
}

test "a teammate is still tried if the first member failed because of a second team" {
  workflow = Workflow.new(
    [step("start", "ed"), step("a", "ann bo"), step("b", "cy di")],
    [team("red", "ann bo"), team("blue", "ann cy di")],
    [apart("a b")],
  )

  expect workflow.verdict("start", "ed", Map()) == :allowed(assignment("start=ed a=bo b=cy"))
}

// Writes a rule over many steps as one rule for each two of them.
fn in_pairs(rule: Rule) -> List<Rule> {
  var pairs = List<Rule>()
  for at, second in rule.steps {
    for first in rule.steps[..at] { pairs.push(Rule { ..rule, steps: [first, second] }) }
  }

  pairs
}

test "a panel of 20 can't spare any of its 20 people, however its rule is written" {
  people = numbered("person", 20)
  seats = numbered("seat", 20)
  steps = [step("chair", "person7 outsider")] + seats.map(name => Step { name, candidates: people })
  rule = different("chair {seats.join(" ")}")
  workflow = Workflow.new(steps, [], if each(true, false) { [rule] } else { in_pairs(rule) })
  answer = workflow.who_may_take("chair", Map(), budget: 100)
  expect answer.allowed.keys() == ["outsider"] and answer.fatal.keys() == ["person7"]
}

test "15 seats can't be shared among 14 teams, whoever takes the other steps" {
  people = numbered("person", 700)
  seats = numbered("seat", 15)
  clerks = numbered("clerk", 4)
  steps = clerks.map(name => Step { name, candidates: people[..40] })
    + seats.map(name => Step { name, candidates: people })
  rules = [different((clerks + seats).join(" ")), apart(seats.join(" "))]
  expect Workflow.new(steps, teams_of(people, 14), rules).verdict("clerk0", "person0", Map(), 100)
    == :fatal(DeadEnd { steps: seats, rules: [rules[1]] })
}

test "a large team that cuts across the departments doesn't hide that a panel is one short" {
  // A chair from any of the 12 departments would leave only 11 for the 12 seats.
  people = numbered("person", 240)
  seats = numbered("seat", 12)
  steps = [step("open", "person0"), step("chair", "person100 outsider")]
    + seats.map(name => Step { name, candidates: people })
  teams = teams_of(people, 12)
    + [team("board", "outsider"), Team { name: "first aiders", members: people[..30] }]
  workflow = Workflow.new(steps, teams, [apart("chair {seats.join(" ")}")])
  expect workflow.verdict("open", "person0", Map()) is :allowed(sample)
    and sample["chair"] == "outsider"
  expect workflow.verdict("chair", "person100", Map(), budget: 100) is :fatal(_)
}

test "nor do smaller teams that the rest of the firm is divided into" {
  // Each site has a few of the panel's candidates, and porters who have no department.
  people = numbered("person", 330)
  porters = numbered("porter", 200)
  seats = numbered("seat", 12)
  steps = seats.map(name => Step { name, candidates: people })
    + [Step { name: "deliver", candidates: porters }]
  sites = teams_of(people + porters, 20).map(site => Team { ..site, name: "site {site.name}" })
  workflow = Workflow.new(steps, teams_of(people, 11) + sites, [apart(seats.join(" "))])
  expect workflow.verdict("seat0", "person0", Map(), budget: 100) is :fatal(_)
}

test "squads within a team don't stop one member from being tried for all of it" {
  // Two divisions can't take turns around a ring of five. Each of the 200 squads is within one.
  people = numbered("person", 1_000)
  ring = numbered("step", 5)
  steps = ring.map(name => Step { name, candidates: people })
  rules = List.filled_by(5, n => apart("{ring[n]} {ring[(n + 1) % 5]}"))
  squads = teams_of(people, 200).map(squad => Team { ..squad, name: "squad {squad.name}" })
  workflow = Workflow.new(steps, teams_of(people, 2) + squads, rules)
  expect workflow.verdict("step0", "person0", Map()) == :fatal(DeadEnd { steps: ring[1..], rules })
}

test "a panel is seen to be one short when a record takes up a department" {
  // The chair has since joined the board. Many other steps were done as a first aider alone.
  people = numbered("person", 240)
  seats = numbered("seat", 12)
  steps = (["chair"] + seats + numbered("aid", 50)).map(name => Step { name, candidates: people })
  teams = teams_of(people, 12)
    + [team("board", "outsider"), Team { name: "aiders", members: people[..30] }]
  workflow = Workflow.new(steps, teams, [apart("chair {seats.join(" ")}")])
  var done = assignment("chair=outsider"), records = recorded("chair=team4")
  for name in numbered("aid", 50) {
    done[name] = "person0"
    records[name] = Set.of(["aiders"])
  }

  expect workflow.verdict("seat0", "person101", done, 100) is :allowed(_)
  expect workflow.verdict("seat0", "person101", done, 100, records) is :fatal(_)
}

test "records that have no part in a dead end aren't shown, even with no budget to trim it" {
  drafts = numbered("draft", 150)
  steps = drafts.map(name => step(name, "ann")) + [step("review", "bo cy"), step("sign", "cy")]
  rules = drafts.map(name => apart("{name} review")) + [different("review sign")]
  workflow = Workflow.new(steps, [team("red", "ann bo"), team("blue", "cy")], rules)
  done = assignment(drafts.map(name => "{name}=ann").join(" "))
  records: Records = Map.of(drafts, name => (name, Set.of(["red"])))
  expect workflow.verdict("review", "cy", done, 0, records)
    == :fatal(DeadEnd { steps: ["sign"], rules: [different("review sign")] })
}

test "waivers that have nothing to do with a dead end aren't tried" {
  var steps: List<Step> = [step("start", "ann")], rules = List<Rule>(), waivers = ""
  for n in 0..40 {
    steps.append([step("write{n}", "ann bo"), step("check{n}", "ann bo")])
    rules.push(waivable("pair", different("write{n} check{n}")))
    waivers.add(" pair:write{n}=ann pair:check{n}=bo")
  }

  steps.append(["w", "x", "y", "z"].map(name => step(name, "ann bo cy")))
  rules.push(different("w x y z"))
  expect Workflow.new(steps, [], rules)
      .verdict("start", "ann", Map(), 100, waivers: waived(waivers))
    == :fatal(DeadEnd { steps: ["w", "x", "y", "z"], rules: [different("w x y z")] })
}

test "forty waivers that are each a wrong turn are given up one by one, in either order" {
  checks = numbered("check", 40)
  steps = [step("start", "ann")] + checks.map(name => step(name, "ann bo"))
  rules =
    checks.flat_map(name => [waivable("w", different("start {name}")), different("start {name}")])
  workflow = Workflow.new(steps, [], if each(true, false) { rules } else { rules.reversed() })
  waivers = waived(checks.map(name => "w:{name}=ann").join(" "))
  expect workflow.verdict("start", "ann", Map(), 0, waivers: waivers) is :allowed(_)
}

test "a panel with many waivers, each for a whole team, is still seen to be one short" {
  waivers = List.filled_by(9 * 200, n => "panel:seat{12 + n % 9}=person{10 * (n / 9)}").join(" ")
  expect large_panel(20).verdict("seat1", "person0", Map(), 20, waivers: waived(waivers))
    is :fatal(_)
}

test "a panel is one short if both of its waivers are for one person, who can't sit twice" {
  plain = large_panel()
  once = Rule { name: "once", kind: :different_person, steps: plain.rules[0].steps }
  workflow = Workflow.new(plain.steps, plain.teams, plain.rules + [once])
  waivers = waived("panel:seat11=person7 panel:seat12=person7")
  expect workflow.verdict("seat1", "person0", Map(), 100, waivers: waivers) is :fatal(_)
}

test "a waiver that covers many rules splits the case once" {
  people = numbered("person", 19)
  seats = numbered("seat", 21)
  rules = in_pairs(waivable("panel", different(seats.join(" "))))
  workflow = Workflow.new(seats.map(name => Step { name, candidates: people }), [], rules)
  waivers = waived("panel:seat20=person7")
  expect workflow.verdict("seat0", "person0", Map(), 100, waivers: waivers) is :fatal(_)
}

test "waivers of another rule on a panel's seats don't hide that it's one short" {
  // The seats have to differ from the clerk too, which is waived for someone on each.
  people = numbered("person", 150)
  seats = numbered("seat", 15)
  steps = [step("clerk", "person0"), step("chair", "person100 outsider")]
    + seats.map(name => Step { name, candidates: people })
  rules = [
    apart("chair {seats.join(" ")}"),
    waivable("w", different("clerk chair {seats.join(" ")}")),
  ]
  workflow = Workflow.new(steps, teams_of(people, 15) + [team("board", "outsider")], rules)
  waivers = waived(List.filled_by(15, n => "w:seat{n}=person{n}").join(" "))
  expect workflow.verdict("chair", "person100", Map(), 500, waivers: waivers) is :fatal(_)

  // Nor does it take long to see that the chair's own waiver is what makes it short.
  more = waived("w:chair=person100") + waivers
  expect workflow.verdict("clerk", "person0", Map(), 500, waivers: more) is :allowed(_)
}

test "nor do waivers that another rule on its seats can't do without" {
  plain = large_panel(15, 14)
  strict = Rule { ..plain.rules[0], name: "strict", is_waivable: false }
  rules = if each(true, false) { [strict, plain.rules[0]] } else { [plain.rules[0], strict] }
  waivers = List.filled_by(12, n => "panel:seat{15 - n}=person{n + 1}").join(" ")
  expect Workflow.new(plain.steps, plain.teams, rules)
      .verdict("seat1", "person0", Map(), 1_000, waivers: waived(waivers))
    is :fatal(_)
}

test "a large panel's dead end has only the seats that are short, though the others came first" {
  (essays, sums) = (numbered("essay", 12), numbered("sum", 30))
  steps = [step("open", "clerk")]
    + essays.map(name => Step { name, candidates: numbered("reader", 12) })
    + sums.map(name => Step { name, candidates: numbered("marker", 29) })
  rule = different((essays + sums).join(" "))
  expect Workflow.new(steps, [], [rule]).verdict("open", "clerk", Map(), budget: 50)
    == :fatal(DeadEnd { steps: sums, rules: [rule] })
}

test "backing out of a large panel stops at the choice that left it short" {
  seats = numbered("seat", 30)
  steps = [step("open", "clerk"), step("chair", "person7 guest")]
    + seats.map(name => Step { name, candidates: numbered("person", 30) })
  rules = seats.map(seat => different("chair {seat}")) + [different(seats.join(" "))]
  expect Workflow.new(steps, [], rules).verdict("open", "clerk", Map(), budget: 60)
      is :allowed(sample)
    and sample["chair"] == "guest"
}
