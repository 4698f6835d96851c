// Troubles that have nothing to do with each other shouldn't multiply each other's cost.
import random { Rng }
import whomay { Kind, Rule, Step, Waiver, Workflow }
import ./asking { Asker }
import ./helpers { different, numbered, step, teams_of, waivable }
import ./model { Case }
import ./panels { panel, with_easy_pairs }

// Asks with the usual budget, and expects the waivers to get the person allowed.
fn offered(case: Case, asked: Str, person: Str) -> List<Waiver> {
  :these_would(waivers, sample) =
    Asker.new(case).ask_remedy(asked, person) else panic("some waivers would do")
  expect Case { ..case.after(asked, person), waivers }.is_finished_by(sample)
  waivers
}

fn just_a_start() -> Case {
  Case { steps: [step("start", "Ann")], teams: [], rules: [], done: Map() }
}

// Each purchase has its own steps, clerks and rule.
fn purchases(count: Size, step_count: Size, clerk_count: Size) -> Case {
  var case = just_a_start()
  for n in 0..count {
    names = numbered("purchase{n}.step", step_count)
    clerks = numbered("purchase{n}.clerk", clerk_count)
    case.steps.append(names.map(name => Step { name, candidates: clerks }))
    case.rules.push(waivable("duties{n}", different(names.join(" "))))
  }

  case
}

test "dozens of purchases that share nothing take two waivers each" {
  set_time_limit(120s)
  (count, step_count, clerk_count) = each((12, 3, 1), (48, 3, 1), (24, 4, 2), (24, 5, 3))
  case = purchases(Size(count), Size(step_count), Size(clerk_count))
  waivers = offered(case, "start", "Ann")
  expect waivers.size == 2 * count
  expect case.rules.all(rule => waivers.count(waiver => waiver.rule == rule.name) == 2)
}

test "a short panel gets its waivers beside easy steps that have nothing to do with it" {
  set_time_limit(120s)
  (team_count, pair_count) = each((7, 3), (7, 50), (7, 250), (8, 14))
  case = with_easy_pairs(panel(12, Size(team_count)), pair_count)
  expect offered(case, "seat0", "person0").size == 12 - team_count
}

// Draws a few steps, with people and teams of their own. A rule may also name the start.
fn random_trouble(name: Str, edit rng: Rng) -> Case {
  people = numbered("{name}.person", Size(rng.between(1, 4)))
  names = numbered("{name}.step", Size(rng.between(2, 5)))
  var case = just_a_start()
  case.teams = teams_of(people, Size(rng.between(1, 3)))
  for edit team in case.teams { team.name = "{name}.{team.name}" }
  for step in names {
    case.steps.push(Step { name: step, candidates: rng.sample(people, Size(rng.between(1, 3))) })
  }

  for rule in numbered("{name}.rule", Size(rng.between(1, 3))) {
    kind = Kind.all[rng.below(3)]
    steps = rng.sample(
      names + if kind != :different_team { ["start"] } else { [] },
      Size(rng.between(2, 4)),
    )
    case.rules.push(Rule { name: rule, kind, steps, is_waivable: true })
  }

  case
}

fn fewest_by_model(case: Case) -> Int {
  var count = 0
  while not case.can_finish_with(count, case.steps.map(step => step.name)) { count += 1 }
  count
}

test "dozens of drawn troubles among easy steps take just the waivers that they'd take alone" {
  set_time_limit(120s)
  var rng = random.new(17)
  for _ in 0..12 {
    var whole = with_easy_pairs(just_a_start(), rng.below(300)), count = 0
    for name in numbered("trouble", Size(rng.between(24, 48))) {
      trouble = random_trouble(name, edit rng)
      whole.steps.append(trouble.steps[1..])
      whole.teams.append(trouble.teams)
      whole.rules.append(trouble.rules)
      count += fewest_by_model(trouble)
    }

    rng.shuffle(edit whole.steps)
    rng.shuffle(edit whole.rules)
    expect count >= 20 and offered(whole, "start", "Ann").size == count
  }
}

test "granting the waivers for many troubles gets the person allowed, among many easy steps" {
  set_time_limit(120s)
  (count, step_count, clerk_count, pair_count) = each((12, 5, 4, 500), (24, 6, 4, 200))
  case = with_easy_pairs(purchases(Size(count), Size(step_count), Size(clerk_count)), pair_count)
  expect offered(case, "start", "Ann").size == count * (step_count - clerk_count)
}

test "a case that has the waivers it needs is allowed with three guesses for each step" {
  set_time_limit(120s)
  var rng = random.new(18)
  for _ in 0..30 {
    (count, clerk_count) = (rng.between(1, 24), rng.between(2, 5))
    troubles = purchases(Size(count), Size(clerk_count + rng.between(1, 2)), Size(clerk_count))
    case = with_easy_pairs(troubles, rng.below(100))
    waivers = offered(troubles, "start", "Ann")
    budget = Size(3 * case.steps.size + rng.below(1_000))
    expect Workflow.new(case.steps, [], case.rules)
        .verdict("start", "Ann", Map(), budget, waivers: waivers)
      is :allowed(_)
  }
}

test "a trouble costs no more than README.md says" {
  set_time_limit(120s)
  (steps, places, guesses) = each((3, 1, 20), (5, 3, 50), (6, 3, 140), (8, 4, 600), (12, 7, 8_200))
  of_people = purchases(1, Size(steps), Size(places))
  of_teams = panel(Size(steps), Size(places))
  for case in [of_people, Case { ..of_teams, steps: just_a_start().steps + of_teams.steps }] {
    expect Asker.new(case).waivers_needed("start", "Ann", Size(guesses)) is :these_would(waivers, _)
      and waivers.size == steps - places
  }
}
