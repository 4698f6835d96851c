// Parts of a case that have nothing to do with each other shouldn't multiply each other's cost.
import whomay { Step, Waiver, Workflow }
import ./helpers { different, numbered, step, waivable }
import ./model { Case }

// Asks with the usual budget, and expects the waivers to get the person allowed.
fn offered(case: Case, asked: Str, person: Str) -> List<Waiver> {
  workflow = Workflow.new(case.steps, case.teams, case.rules)
  remedy = workflow.waivers_needed(asked, person, case.done)
  expect remedy is :these_would(waivers, sample)
    and Case { ..case.after(asked, person), waivers }.is_finished_by(sample)
  :these_would(further, _) = remedy else panic("some waivers would do")
  expect workflow.verdict(asked, person, case.done, waivers: further) is :allowed(_)
  further
}

fn just_a_start() -> Case {
  Case { steps: [step("start", "Ann")], teams: [], rules: [], done: Map() }
}

// Each purchase has its own steps, clerks and rule.
fn purchases(count: Size, step_count: Size, clerk_count: Size) -> Case {
  var case = just_a_start()
  for n in 0..count {
    names = numbered("purchase{n}.step", step_count)
    clerks = numbered("purchase{n}.clerk", clerk_count)
    case.steps.append(names.map(name => Step { name, candidates: clerks }))
    case.rules.push(waivable("duties{n}", different(names.join(" "))))
  }

  case
}

test "dozens of purchases that share nothing take two waivers each" {
  set_time_limit(120s)
  (count, step_count, clerk_count) = each((12, 3, 1), (48, 3, 1), (24, 4, 2), (24, 5, 3))
  case = purchases(Size(count), Size(step_count), Size(clerk_count))
  waivers = offered(case, "start", "Ann")
  expect waivers.size == 2 * count
  expect case.rules.all(rule => waivers.count(waiver => waiver.rule == rule.name) == 2)
}
