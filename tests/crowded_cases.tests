// Cases of up to 20 steps, in which many people are on several teams and panels are short of room.
// They make the lookahead back up past choices, pass over teams and count places.
import random { Rng }
import whomay { DeadEnd, Kind, Rule, Step, Team }
import ./asking { Asker, shown_by }
import ./helpers { random_records, random_waivers }
import ./model { Case }

fn crowded_case(edit rng: Rng, has_records: Bool = false) -> Case {
  people = List.filled_by(Size(rng.between(8, 14)), n => "p{n}")
  var teams = List.filled_by(Size(rng.between(4, 7)), n => Team { name: "t{n}", members: [] })
  overlap = 0.15 + 0.45 * rng.float()
  for at, person in people {
    teams[at % teams.size].members.push(person)
    for _ in 0..2 {
      if rng.chance(overlap / 2.0) { teams[rng.below(teams.size)].members.push(person) }
    }
  }

  names = List.filled_by(Size(rng.between(8, 20)), n => "s{n}")
  steps = names.map(name => Step { name, candidates: rng.sample(people, Size(rng.between(5, 8))) })
  var case = Case { steps, teams, rules: [], done: Map() }
  for name in rng.sample(names, Size(if has_records { rng.between(2, 5) } else { rng.below(3) })) {
    case.done[name] = people[rng.below(people.size)]
  }

  if has_records { case.records = random_records(case.done, teams, edit rng) }

  // Leaving out the rules that would strand the case keeps it on the edge, where dead ends are
  // deep.
  for n in 0..names.size * 2 {
    (kind, size) = rule_shape(edit rng, n)
    case.rules.push(Rule { name: "r{n}", kind, steps: rng.sample(names, Size(size)) })
    if not seems_open(case) { _ = case.rules.pop() }
  }

  rng.shuffle(edit case.rules)
  case
}

// This only shapes the case, so it can ask the package, which is far quicker than the model.
fn seems_open(case: Case) -> Bool {
  if not case.obeys(case.done) { return false }
  (asker, step) = (Asker.new(case), case.open_steps()[0])
  step.candidates.any(person => asker.verdict(step.name, person) is :allowed(_))
}

// Returns a kind of rule and a number of steps. Panels come first, while there's room for them.
fn rule_shape(edit rng: Rng, number: Int) -> (Kind, Int) {
  match number {
    0 => (:different_team, rng.between(3, 4))
    1 => (:different_person, rng.between(4, 7))
    2 => (:same_person, 2)
    else => (if rng.chance(0.6) { :different_team } else { :different_person }, rng.between(2, 3))
  }
}

// Checks the verdicts for two of the open steps, and counts those of each kind.
fn compare(case: Case, edit counts: Map<Text, Int>) {
  asker = Asker.new(case)
  for step in case.open_steps().first_items(2) {
    answer = asker.who_may_take(step.name)
    expect answer.undecided.is_empty()

    // A small budget leaves some undecided, and leaves dead ends as the search found them.
    hurried = asker.ask(step.name, budget: 3)
    for person, untrimmed in hurried.fatal {
      expect strands(case.after(step.name, person), untrimmed)
    }

    for person, sample in answer.allowed {
      expect case.after(step.name, person).is_finished_by(sample)
      counts.increment("allowed")
    }

    for person, dead_end in answer.fatal {
      taken = case.after(step.name, person)
      expect strands(taken, dead_end)
      for rule in dead_end.rules {
        others = dead_end.rules.filter(other => other != rule)
        expect not strands(taken, DeadEnd { ..dead_end, rules: others })
      }

      counts.increment(if dead_end.steps.size >= 6 { "large dead end" } else { "small dead end" })
    }
  }
}

// Whether the steps and rules that are shown strand the case with no help from the others.
fn strands(taken: Case, dead_end: DeadEnd) -> Bool {
  not shown_by(dead_end, taken).can_finish_by_narrowing()
}

test "a crowded case's samples finish it, and its dead ends strand it" (seed: u32) {
  set_time_limit(120s)
  var rng = random.new(seed), counts = Map<Text, Int>()
  compare(crowded_case(edit rng), edit counts)
}

test "so do those of 300 fixed cases, which have plenty of large dead ends" {
  set_time_limit(120s)
  var rng = random.new(4), counts = Map<Text, Int>()
  for _ in 0..300 { compare(crowded_case(edit rng), edit counts) }
  expect ["allowed", "small dead end", "large dead end"].all(kind => counts[kind] > 100)
}

test "so do those of 300 that have records" {
  set_time_limit(120s)
  var rng = random.new(9), counts = Map<Text, Int>()
  for _ in 0..300 {
    compare(crowded_case(edit rng, has_records: true), edit counts)
  }

  expect ["allowed", "small dead end", "large dead end"].all(kind => counts[kind] > 50)
}

test "so do those of 300 that have more rules, and waivers to make up for them" {
  set_time_limit(120s)
  var rng = random.new(11), counts = Map<Text, Int>()
  for _ in 0..300 {
    var case = crowded_case(edit rng, has_records: rng.chance(0.3))
    open = case.open_steps().map(step => step.name)
    for n in 0..4 {
      case.rules.push(Rule { name: "more{n}", kind: :different_team, steps: rng.sample(open, 2) })
    }

    for edit rule in case.rules { rule.is_waivable = true }
    case.waivers = random_waivers(case, rng.between(5, 20), edit rng)
    compare(case, edit counts)
  }

  expect ["allowed", "small dead end", "large dead end"].all(kind => counts[kind] > 50)
}
