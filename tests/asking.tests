// Puts a case's questions to the package, and checks what's true of every answer.
import whomay { Answer, DeadEnd, Problem, Remedy, Verdict, Workflow, default_budget }
import ./helpers { assignment, names, recorded, verdict_in, waived }
import ./model { Case }

// A case and its workflow, so that a test needn't pass each of the case's facts.
pub data Asker { workflow: Workflow, case: Case }

pub fn Asker.new(take case: Case) -> Asker {
  Asker { workflow: Workflow.new(case.steps, case.teams, case.rules), case }
}

pub fn Asker.who_may_take(self, step: Str, budget: Size = default_budget) -> Answer {
  @workflow.who_may_take(step, @case.done, budget, @case.records, @case.waivers, @case.away)
}

pub fn Asker.verdict(self, step: Str, person: Str, budget: Size = default_budget) -> Verdict {
  @workflow.verdict(step, person, @case.done, budget, @case.records, @case.waivers, @case.away)
}

pub fn Asker.waivers_needed(self, step: Str, person: Str, budget: Size = default_budget) -> Remedy {
  @workflow.waivers_needed(
    step, person, @case.done, budget, @case.records, @case.waivers, @case.away,
  )
}

// Asks who may take a step, and expects the same of each who's left when they're asked about alone.
pub fn Asker.ask(self, step: Str, budget: Size = default_budget) -> Answer {
  answer = @who_may_take(step, budget)
  for person in @case.struck(@case.steps.filter(other => other.name == step)[0]).candidates {
    expect @verdict(step, person, budget) == verdict_in(answer, person)
  }

  answer
}

// Asks which waivers it would take. If some would do, expects them to get the person allowed.
pub fn Asker.ask_remedy(self, step: Str, person: Str, budget: Size = default_budget) -> Remedy {
  remedy = @waivers_needed(step, person, budget)
  if remedy is :these_would(further, sample) {
    expect sample[step] == person and further.all(waiver => sample[waiver.step] == waiver.person)
    granted = Asker { ..self, case: Case { ..@case, waivers: @case.waivers + further } }
    expect granted.verdict(step, person) is :allowed(_)
  }

  remedy
}

// Expects all three questions to be refused, or the two about the person if the problem is theirs.
pub fn Asker.expect_refusal(self, step: Str, person: Str, problem: Problem) {
  expect @verdict(step, person) fails problem
  expect @waivers_needed(step, person) fails problem
  if problem is :not_a_candidate(_, _) or problem is :is_away(_) { return }
  expect @who_may_take(step) fails problem
}

// Expects a dead end to show some open steps and some rules, in the workflow's order. Returns the
// case with no others, which the model shouldn't be able to finish.
pub fn shown_by(dead_end: DeadEnd, taken: Case) -> Case {
  steps = taken.open_steps().filter(step => dead_end.steps.has(step.name))
  expect not steps.is_empty() and dead_end.steps == steps.map(step => step.name)
  expect dead_end.rules == taken.rules.filter(rule => dead_end.rules.has(rule))
  Case { ..taken, steps, rules: dead_end.rules }
}

// Reads a case's facts as helpers.tests writes them.
pub fn given(
  workflow: Workflow,
  done: Str,
  records: Str = "",
  waivers: Str = "",
  away: Str = "",
) -> Asker {
  case = Case {
    steps: workflow.steps,
    teams: workflow.teams,
    rules: workflow.rules,
    done: assignment(done),
    records: recorded(records),
    waivers: waived(waivers),
    away: names(away),
  }

  Asker { workflow, case }
}
