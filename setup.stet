// Puts a question to the lookahead in numbers, and names the dead end that it finds.

part of whomay

// A case as the lookahead takes it. It's made once for a call, and serves all of its candidates.
type Setup {
  workflow: read Workflow,
  facts: Facts,
  away: Absences,
  roster: Frozen<Roster>,
  excuses: List<Excuse>,
}

fn Setup.new(workflow: Workflow, facts: Facts) -> Setup {
  proved require workflow.accepts_records(facts) and workflow.has_teams_for(facts)
  claim identical(result.workflow, workflow) and identical(result.facts, facts)
  claim result.is_in_order()

  away = Absences.new(facts.away)
  roster = Roster.new(workflow, facts, away)
  excuses = roster.excuses(workflow, facts)
  Setup { workflow, facts, away, roster: Frozen.of(roster), excuses }
}

fn Setup.question(self, step: Str, person: Str) -> Question {
  proved require @is_in_order() and @workflow.can_answer(step, person, @facts)
  claim @workflow.is_put_by(result, @facts) and asks_about(result, step, person)
  claim identical(result.roster, @roster) and identical(result.excuses, @excuses)

  Question {
    roster: @roster,
    excuses: @excuses,
    step: number_in(@roster.steps, step),
    person: number_in(@roster.people, person),
  }
}

// Trims a cause with what's left of the budget, and names its remaining steps and its rules.
fn Setup.dead_end(self, question: Question, found: Cause, take budget: Size) -> DeadEnd {
  proved require @workflow.is_put_by(question, @facts) and question.is_stranded_by(found)
  proved require has_a_candidate(question)

  spec step_name = question.roster.steps.key_at(question.step)
  spec person_name = question.roster.people.key_at(question.person)

  claim @workflow.strands(result, step_name, person_name, @facts)
  claim every rule in result.rules {
    any number in found.rules { @workflow.rules[number] == rule }
  }

  claim if succeeds { splitting.guesses() <= old budget }

  cause = trimming.trim(question, found, edit budget)
  dead_end = @workflow.name_cause(cause, question.roster.steps.key_at(question.step), @facts.done)
  proof cause_by_name(@workflow, question, cause, dead_end, @facts)
  dead_end
}

fn Workflow.name_cause(self, cause: Cause, step: Str, done: Assignment) -> DeadEnd {
  proved require every number in cause.rules { number < @rules.size }
  claim @is_named_by(cause, result, step, done)

  // The numbers past the workflow's steps are copies of finished ones.
  names = cause.steps.filter(number => number < @steps.size).map(number => @steps[number].name)
  DeadEnd {
    steps: names.filter(name => name != step and not done.has(name)),
    rules: cause.rules.map(number => @rules[number]),
  }
}

// Whether the roster and the excuses say just what the workflow and the facts do.
spec fn Setup.is_in_order(self) -> Bool {
  identical(@away.listed, @facts.away)
    and @roster.describes(@workflow, @facts)
    and @roster.has_distinct_steps()
    and @roster.admits(@excuses)
    and @roster.lists_waivers(@excuses, @workflow, @facts)
}
