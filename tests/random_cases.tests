// Compares the package with the model, on cases that are small and tight.
import random { Rng }
import whomay { Kind, Remedy, Rule, Step, Team, Verdict, Waiver, Workflow }
import ./asking { Asker, shown_by }
import ./helpers { random_records, random_waivers, verdict_in }
import ./model { Case, covers }

fn random_case(edit rng: Rng) -> Case {
  people = List.filled_by(Size(rng.between(2, 6)), n => "person {n}")
  share = 0.4 + 0.6 * rng.float()
  steps = List.filled_by(Size(rng.between(2, 7)), n => {
    Step { name: "step {n}", candidates: people.filter(_ => rng.chance(share)) }
  })

  var teams = List.filled_by(Size(rng.between(2, 5)), n => Team { name: "team {n}", members: [] })
  for person in people {
    for _ in 0..if rng.chance(0.2) { 2 } else { 1 } {
      teams[rng.below(teams.size)].members.push(person)
    }
  }

  names = steps.map(step => step.name)
  rules = List.filled_by(Size(rng.below(steps.size + 3)), n => random_rule(edit rng, n, names))
  var case = Case { steps, teams, rules, done: Map() }
  for name in names {
    // Whoever did an earlier step may not be among its candidates.
    if rng.chance(0.2) { case.done[name] = people[rng.below(people.size)] }
  }

  case
}

fn random_rule(edit rng: Rng, number: Int, steps: [Text]) -> Rule {
  kind: Kind = match rng.below(8) {
    0 => :same_person
    1..=4 => :different_person
    else => :different_team
  }

  size = if rng.chance(0.7) { 2 } else { rng.between(2, min(4, steps.size)) }
  Rule { name: "rule {number}", kind, steps: rng.sample(steps, Size(size)) }
}

// Checks the verdict on every candidate for every open step, and counts the verdicts of each kind.
fn compare(case: Case, edit counts: Map<Text, Int>) {
  asker = Asker.new(case)
  for step in case.open_steps() {
    if not case.obeys(case.done) {
      expect asker.who_may_take(step.name) fails :already_broken(_, _, _)
      for person in step.candidates {
        expect asker.verdict(step.name, person) fails :already_broken(_, _, _)
      }

      continue
    }

    answer = asker.ask(step.name)
    for person in step.candidates {
      counts.increment(compare_one(asker, step.name, person, verdict_in(answer, person)))
    }
  }
}

fn compare_one(asker: Asker, step: Str, person: Str, verdict: Verdict) -> Text {
  case = asker.case
  taken = case.after(step, person)

  // Larger cases are checked by the quicker model alone.
  expect taken.can_finish_by_narrowing() == taken.can_finish()

  // A small budget can leave someone undecided, but can't change their verdict.
  hurried = asker.verdict(step, person, budget: 1)
  match verdict {
    :allowed(sample) => {
      expect taken.is_finished_by(sample)
      if hurried is :allowed(other) and not case.waivers.is_empty() {
        // It may have turned to the waivers sooner.
        expect taken.is_finished_by(other)
      } else {
        expect hurried == verdict or hurried is :undecided
      }

      "allowed"
    }
    :barred(conflicts) => {
      expect not taken.obeys(taken.done) and conflicts == case.conflicts(step, person)
      expect hurried == verdict
      "barred"
    }
    :fatal(dead_end) => {
      expect taken.obeys(taken.done) and not taken.can_finish()
      expect not shown_by(dead_end, taken).can_finish()
      for rule in dead_end.rules {
        expect Case { ..taken, rules: dead_end.rules.filter(other => other != rule) }.can_finish()
      }

      if hurried is :fatal(found) {
        expect not shown_by(found, taken).can_finish()
      } else {
        expect hurried is :undecided
      }

      "fatal"
    }
    :undecided => panic("the default budget is plenty for so small a case")
  }
}

test "verdicts agree with the model" (seed: u32) {
  var rng = random.new(seed), counts = Map<Text, Int>()
  compare(random_case(edit rng), edit counts)
}

test "verdicts agree with the model on 2,000 fixed cases, which have plenty of each kind" {
  set_time_limit(120s)
  var rng = random.new(1), counts = Map<Text, Int>()
  for _ in 0..2_000 { compare(random_case(edit rng), edit counts) }
  expect ["allowed", "barred", "fatal"].all(kind => counts[kind] > 1_000)
}

// Finishes more of a case's steps, in any order, under names that may be misspelled.
fn with_careless_history(take case: Case, edit rng: Rng) -> Case {
  people = case.teams.flat_map(team => team.members)
  for step in rng.sample(case.steps, case.steps.size / 2) {
    person = people[rng.below(people.size)]
    spellings = [person, person, person.upper_ascii(), "{person} ", ""]
    case.done[step.name] = spellings[rng.below(spellings.size)]
  }

  case
}

fn compare_or_refuse(case: Case, edit counts: Map<Text, Int>) {
  problem = case.history_problem() else {
    compare(case, edit counts)
    return
  }

  asker = Asker.new(case)
  for step in case.open_steps() {
    counts.increment(if problem is :unknown_person(_, _) { "unknown" } else { "other problem" })
    expect asker.who_may_take(step.name) fails problem
    for person in step.candidates { expect asker.verdict(step.name, person) fails problem }
  }
}

test "a careless history gets the model's refusal, or else the model's verdicts" {
  set_time_limit(120s)
  var rng = random.new(3), counts = Map<Text, Int>()
  for _ in 0..2_000 {
    compare_or_refuse(with_careless_history(random_case(edit rng), edit rng), edit counts)
  }

  expect ["allowed", "unknown", "other problem"].all(kind => counts[kind] > 500)
}

// Finishes another of a case's steps, and gives most of the finished ones records. A few of those
// have a slip.
fn with_records(take case: Case, edit rng: Rng) -> Case {
  people = case.teams.flat_map(team => team.members)
  case.done[case.steps[rng.below(case.steps.size)].name] = people[rng.below(people.size)]
  case.records = random_records(case.done, case.teams, edit rng)
  if rng.chance(0.15) {
    teams = List.filled_by(Size(rng.below(3)), _ => "team {rng.below(case.teams.size + 1)}")
    case.records["step {rng.below(case.steps.size + 1)}"] = Set.of(teams)
  }

  case
}

test "a history with records gets the model's refusal, or else the model's verdicts" (seed: u32) {
  var rng = random.new(seed), counts = Map<Text, Int>()
  compare_or_refuse(with_records(random_case(edit rng), edit rng), edit counts)
}

test "so do 4,000 fixed ones, which have plenty of each kind" {
  set_time_limit(120s)
  var rng = random.new(7), counts = Map<Text, Int>()
  for _ in 0..4_000 {
    compare_or_refuse(with_records(random_case(edit rng), edit rng), edit counts)
  }

  expect ["allowed", "barred", "fatal", "other problem"].all(kind => counts[kind] > 1_000)
}

test "records make no difference where no rule compares teams, even if the budget is small" {
  set_time_limit(120s)
  var rng = random.new(8)
  for _ in 0..1_000 {
    var case = random_case(edit rng)
    case.rules.retain(
      rule => rule.kind != :different_team or not rule.steps.any(step => case.done.has(step))
    )
    if not case.obeys(case.done) { continue }
    records = random_records(case.done, case.teams, edit rng)
    workflow = Workflow.new(case.steps, case.teams, case.rules)
    for step in case.open_steps() {
      for budget in [0, 2, 100] {
        expect workflow.who_may_take(step.name, case.done, budget, records)
          == workflow.who_may_take(step.name, case.done, budget)
      }
    }
  }
}

// Makes most rules waivable, gives some of them the same name, and waives them here and there.
fn with_waivers(take case: Case, edit rng: Rng) -> Case {
  if rng.chance(0.3) { case = with_records(case, edit rng) }
  var rules = List<Rule>()
  for rule in case.rules {
    name = if rng.chance(0.3) { "rule" } else { rule.name }
    rules.push_unique(Rule { ..rule, name, is_waivable: rng.chance(0.7) })
  }

  case.rules = rules
  case.waivers = random_waivers(case, rng.below(9), edit rng)
  if rng.chance(0.1) {
    slip = Waiver { rule: "rule", step: "step {rng.below(4)}", person: "person {rng.below(8)}" }
    case.waivers.insert(rng.below(case.waivers.size + 1), slip)
  }

  case
}

test "a case with waivers gets the model's refusal, or else the model's verdicts" (seed: u32) {
  var rng = random.new(seed), counts = Map<Text, Int>()
  compare_or_refuse(with_waivers(random_case(edit rng), edit rng), edit counts)
}

test "so do 4,000 fixed cases with waivers, which have plenty of each kind" {
  set_time_limit(120s)
  var rng = random.new(10), counts = Map<Text, Int>()
  for _ in 0..4_000 {
    compare_or_refuse(with_waivers(random_case(edit rng), edit rng), edit counts)
  }

  expect ["allowed", "barred", "fatal", "other problem"].all(kind => counts[kind] > 1_000)
}

// Checks the third question for every candidate for one open step, and counts each kind of answer.
fn compare_remedies(case: Case, edit counts: Map<Text, Int>) {
  step = case.open_steps().first() else return
  asker = Asker.new(case)
  for person in step.candidates {
    if case.history_problem() is some(problem) {
      expect asker.waivers_needed(step.name, person) fails problem
      continue
    }

    remedy = asker.ask_remedy(step.name, person)
    expect remedy is not :undecided
    counts.increment(check_remedy(case, step.name, person, remedy))
    if remedy is :these_would(further, sample) {
      open = case.open_steps().map(other => other.name)
      doubles_up = case.doubles_up(sample, open)
      expect doubles_up
        != case.after(step.name, person).can_finish_with(further.size, open, may_double_up: false)
      if doubles_up { counts.increment("doubling up") }
    }

    // A small budget can leave it undecided, but can't make it wrong.
    _ = check_remedy(case, step.name, person, asker.ask_remedy(step.name, person, budget: 12))
  }
}

fn check_remedy(case: Case, step: Str, person: Str, remedy: Remedy) -> Text {
  taken = case.after(step, person)
  firm_conflicts = case.conflicts(step, person).filter(conflict => not conflict.rule.is_waivable)
  match remedy {
    :these_would(further, sample) => {
      freed = Case { ..taken, waivers: case.waivers + further }
      expect freed.is_finished_by(sample) and freed.history_problem() is none

      open = case.open_steps().map(other => other.name)
      expect further.all(waiver => open.has(waiver.step))
      expect further.is_empty() or not taken.can_finish_with(further.size - 1, open)
      expect further
        .map(
          waiver => (
            open.find(waiver.step) else -1,
            case.rules.find_where(rule => covers(waiver, rule)) else -1,
          )
        )
        .is_sorted()
      "{min(further.size, 3)} would"
    }
    :none_would(:barred(conflicts)) => {
      expect not conflicts.is_empty() and conflicts == firm_conflicts
      "barred"
    }
    :none_would(:fatal(dead_end)) => {
      expect firm_conflicts.is_empty() and not dead_end.rules.any(rule => rule.is_waivable)
      expect not shown_by(dead_end, taken).can_finish()
      "fatal"
    }
    :undecided => {
      expect firm_conflicts.is_empty()
      "undecided"
    }
  }
}

test "the waivers that would free a case are as few as the model's" (seed: u32) {
  var rng = random.new(seed), counts = Map<Text, Int>()
  compare_remedies(with_waivers(random_case(edit rng), edit rng), edit counts)
}

test "so are those of 4,000 fixed cases, which have plenty of each kind of answer" {
  set_time_limit(120s)
  var rng = random.new(13), counts = Map<Text, Int>()
  for _ in 0..4_000 {
    var case = with_waivers(random_case(edit rng), edit rng)
    if rng.chance(0.5) { case.waivers.truncate(1) }
    compare_remedies(case, edit counts)
  }

  expect ["0 would", "1 would", "2 would", "3 would", "barred", "fatal"].all(
    kind => counts[kind] > 100
  )
}

// Makes most rules waivable ones about teams, so that many waivers could go to either of two
// people.
fn with_team_rules(take case: Case, edit rng: Rng) -> Case {
  for edit rule in case.rules {
    if rng.chance(0.7) { rule.kind = :different_team }
    rule.is_waivable = rng.chance(0.9)
  }

  if rng.chance(0.3) { case = with_records(case, edit rng) }
  case.waivers = random_waivers(case, rng.below(4), edit rng)
  case
}

test "the waivers have someone double up only if the model can't avoid that with as few" {
  set_time_limit(120s)
  var rng = random.new(19), counts = Map<Text, Int>()
  for _ in 0..2_000 {
    compare_remedies(with_team_rules(random_case(edit rng), edit rng), edit counts)
  }

  expect ["0 would", "1 would", "2 would", "3 would", "doubling up"].all(kind => counts[kind] > 100)
}

// Sends a few people away, who may have done a step or have a waiver. A few of the names are slips.
fn with_absences(take case: Case, edit rng: Rng) -> Case {
  if rng.chance(0.7) { case = with_waivers(case, edit rng) }
  people = case.teams.flat_map(team => team.members)
  case.away = List.filled_by(Size(rng.between(1, 3)), _ => {
    person = people[rng.below(people.size)]
    if rng.chance(0.03) { person.upper_ascii() } else { person }
  })

  case
}

test "a case with people away gets the model's refusal, or else its answers" (seed: u32) {
  var rng = random.new(seed), counts = Map<Text, Int>()
  case = with_absences(random_case(edit rng), edit rng)
  compare_or_refuse(case, edit counts)
  compare_remedies(case, edit counts)
}

test "so do 4,000 fixed cases with people away, which have plenty of each kind" {
  set_time_limit(120s)
  var rng = random.new(14), verdicts = Map<Text, Int>(), remedies = Map<Text, Int>()
  for _ in 0..4_000 {
    case = with_absences(random_case(edit rng), edit rng)
    compare_or_refuse(case, edit verdicts)
    compare_remedies(case, edit remedies)
  }

  expect ["allowed", "barred", "fatal", "other problem"].all(kind => verdicts[kind] > 500)
  expect ["0 would", "1 would", "2 would", "barred", "fatal"].all(kind => remedies[kind] > 50)
}

test "being away is just like being struck from the candidates, even if the budget is small" {
  set_time_limit(120s)
  var rng = random.new(15)
  for _ in 0..1_000 {
    case = with_absences(random_case(edit rng), edit rng)
    if case.history_problem() is not none { continue }
    whole = Asker.new(case)
    struck = Asker.new(Case { ..case, steps: case.steps.map(step => case.struck(step)), away: [] })
    for step in case.open_steps() {
      for budget in [0, 2, 100] {
        expect whole.who_may_take(step.name, budget) == struck.who_may_take(step.name, budget)
        for person in step.candidates {
          expect whole.waivers_needed(step.name, person, budget)
            == struck.waivers_needed(step.name, person, budget)
        }
      }
    }
  }
}
