// Why what the lookahead finds among numbers holds among names too.

part of whomay

// Whether a dead end has just a cause's rules, and those of its steps that remain.
spec fn Workflow.is_named_by(
  self,
  cause: Cause,
  dead_end: DeadEnd,
  step: Str,
  done: Assignment,
) -> Bool {
  (every rule in dead_end.rules { @rules.has(rule) })
    and (every name in dead_end.steps { @has_step(name) and name != step and not done.has(name) })
    and (every number in cause.rules {
      number < @rules.size and dead_end.rules.has(@rules[number])
    })
    and every number in cause.steps {
      number < @steps.size
        and (@steps[number].name == step
          or done.has(@steps[number].name)
          or dead_end.steps.has(@steps[number].name))
    }
}

spec fn number_of(roster: Roster, sample: Assignment, step: Str) -> Size {
  person = sample.get(step) else return 0
  Size(roster.people.position(person) else 0)
}

// A sample that got past the dead end would, once numbered, fill its cause.
proof fn cause_by_name(
  workflow: Workflow,
  roster: Roster,
  cause: Cause,
  dead_end: DeadEnd,
  step: Size,
  person: Size,
  done: Assignment,
  records: Records,
) {
  require roster.describes(workflow, done, records),
    step < roster.steps.size,
    person < roster.people.size
  require roster.options[step].has(person), cause.strands(roster, step, person)

  spec step_name = roster.steps.key_at(step)
  spec person_name = roster.people.key_at(person)

  require workflow.is_named_by(cause, dead_end, step_name, done)

  claim workflow.strands(dead_end, step_name, person_name, done)

  prove every sample: Assignment {
    not (sample.get(step_name) == person_name and workflow.gets_past(sample, dead_end, done))
  } by {
    spec plan = Plan { people: workflow.steps.map(other => number_of(roster, sample, other.name)) }
    prove plan.at(step) == person
    prove every number in cause.steps {
      sample.get(workflow.steps[number].name) is some(name)
        and fits(workflow.steps[number], name, done)
    }

    prove every number in cause.steps {
      roster.options[number].has(plan.at(number))
        and sample.get(roster.steps.key_at(number)) == roster.people.key_at(plan.at(number))
    }

    prove every number in cause.rules { cause.is_kept_by(plan, roster, roster.rules[number]) } by {
      prove workflow.obeys(workflow.rules[number], sample)
      prove roster.rules[number].describes(workflow.rules[number], roster.steps, records)
    }

    prove cause.is_filled_by(plan, roster)
  }
}

// People who fill the roster finish the case, once they're named.
proof fn sample_by_name(
  workflow: Workflow,
  roster: Roster,
  people: [Size],
  sample: Assignment,
  done: Assignment,
  records: Records,
) {
  require roster.describes(workflow, done, records), roster.is_filled_by(people)
  require every name, _ in sample { roster.steps.has(name) }
  require every step, person in people {
    sample.get(roster.steps.key_at(step)) == roster.people.key_at(person)
  }

  claim workflow.finishes(sample, done)

  prove every at, rule in workflow.rules { workflow.obeys(rule, sample) } by {
    prove roster.rules[at].describes(rule, roster.steps, records)
  }
}
