// Times one question about each of several large or awkward workflows, and prints how its
// candidates were sorted. Then it times asking which waivers would free the first who's fatal.
import random
import whomay { Kind, Rule, Step, Team, Workflow }

data Shape {
  title: Text,
  steps: Size,
  people: Size,
  teams: Size,
  // The chance that a person is a candidate for a step.
  share: F64 = 1.0,
  // How many rules of each kind relate two random steps.
  pairs: List<(Kind, Size)> = [],
  // A rule over all the steps.
  panel: Kind? = none,
  // How many of the people are away.
  away: Size = 0,
}

fn numbered(word: Str, count: Size) -> List<Text> { List.filled_by(count, n => "{word} {n}") }

fn build(shape: Shape) -> Workflow {
  var rng = random.new(1)
  people = numbered("person", shape.people)
  names = numbered("step", shape.steps)
  steps = names.map(name => Step { name, candidates: people.filter(_ => rng.chance(shape.share)) })

  var teams = numbered("team", shape.teams).map(name => Team { name, members: [] })
  for at, person in people { teams[at % shape.teams].members.push(person) }

  var rules = List<Rule>()
  if shape.panel is some(kind) {
    rules.push(Rule { name: "panel", kind, steps: names, is_waivable: true })
  }

  for (kind, count) in shape.pairs {
    for _ in 0..count {
      rules.push(Rule {
        name: "pair {rules.size}",
        kind,
        steps: rng.sample(names, 2),
        is_waivable: true,
      })
    }
  }

  Workflow.new(steps, teams, rules)
}

fn mixed(count: Size) -> List<(Kind, Size)> {
  [(:same_person, count / 10), (:different_person, count / 2), (:different_team, count / 2)]
}

fn time_remedy(workflow: Workflow, person: Str, away: [Text]) {
  start = Clock.monotonic()
  found = match workflow.waivers_needed("step 0", person, Map(), away: away) {
    :these_would(waivers, _) => "{waivers.size.with_noun("waiver", "waivers")} would free {person}"
    :none_would(_) => "no waiver would free {person}"
    :undecided => "it's undecided which waivers would free {person}"
  }

  Console.print("  {found}, in {(Clock.monotonic() - start).ms()} ms")
}

fn main() {
  shapes = [
    Shape { title: "an office", steps: 20, people: 200, teams: 10, share: 0.5, pairs: mixed(30) },
    Shape { title: "a firm", steps: 100, people: 10_000, teams: 50, share: 0.8, pairs: mixed(200) },
    Shape {
      title: "a firm in summer",
      steps: 100,
      people: 10_000,
      teams: 50,
      share: 0.8,
      pairs: mixed(200),
      away: 5_000,
    },
    Shape { title: "a long case", steps: 5_000, people: 20, teams: 10, pairs: mixed(5_000) },
    Shape {
      title: "a full panel",
      steps: 40,
      people: 40,
      teams: 1,
      share: 0.2,
      panel: :different_person,
    },
    Shape {
      title: "a person short",
      steps: 40,
      people: 39,
      teams: 1,
      share: 0.5,
      panel: :different_person,
    },
    Shape {
      title: "a team short",
      steps: 12,
      people: 2_000,
      teams: 11,
      share: 0.5,
      panel: :different_team,
    },
    Shape { title: "a tangle", steps: 60, people: 200, teams: 4, pairs: [(:different_team, 270)] },
    Shape {
      title: "too tangled",
      steps: 150,
      people: 48,
      teams: 8,
      pairs: [(:different_team, 2_400)],
    },
  ]

  for shape in shapes {
    workflow = build(shape)
    away = numbered("person", shape.away)
    start = Clock.monotonic()
    answer = workflow.who_may_take("step 0", Map(), away: away)
    took = Clock.monotonic() - start
    Console.print("{shape.title}: {shape.steps} steps and {shape.people} people, in {took.ms()} ms")
    Console.print(
      "  {answer.allowed.size} allowed, {answer.fatal.size} fatal, {answer.undecided.size} undecided"
    )

    if answer.fatal.keys().first() is some(person) { time_remedy(workflow, person, away) }
  }
}
