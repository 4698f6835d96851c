// Why what the lookahead finds among numbers holds among names too.

part of whomay

// Whether a dead end has just a cause's rules, and those of its steps that remain.
spec fn Workflow.is_named_by(
  self,
  cause: Cause,
  dead_end: DeadEnd,
  step: Str,
  done: Assignment,
) -> Bool {
  (every rule in dead_end.rules { @rules.has(rule) })
    and (every name in dead_end.steps { @has_step(name) and name != step and not done.has(name) })
    and (every number in cause.rules {
      number < @rules.size and dead_end.rules.has(@rules[number])
    })
    and every number in cause.steps {
      number >= @steps.size
        or @steps[number].name == step
        or done.has(@steps[number].name)
        or dead_end.steps.has(@steps[number].name)
    }
}

// Who has a step in `sample`, by number. A copy of a step goes to its past self.
spec fn number_of(roster: Roster, sample: Assignment, step: Int) -> Size {
  if not 0 <= step < roster.step_count { return 0 }
  if step >= roster.steps.size {
    return Size.of(step - roster.steps.size + roster.people.size) else 0
  }

  person = sample.get(roster.steps.key_at(step)) else return 0
  Size(roster.people.position(person) else 0)
}

// Whether a number stands for whoever has a step in `sample`, as a rule of this kind sees them.
spec fn stands_for(
  roster: Roster,
  number: Size,
  kind: Kind,
  step: Str,
  sample: Assignment,
  done: Assignment,
  records: Records,
) -> Bool {
  number < roster.person_count
    and sample.get(step) == name_of(number, roster.people, done, records)
    and if kind == :different_team {
      identical(record_of(number, roster.people, records), records.get(step))
    } else {
      number < roster.people.size
    }
}

// A sample that got past the dead end would, once numbered, fill its cause.
proof fn cause_by_name(
  workflow: Workflow,
  roster: Roster,
  cause: Cause,
  dead_end: DeadEnd,
  step: Size,
  person: Size,
  done: Assignment,
  records: Records,
) {
  require roster.describes(workflow, done, records), workflow.accepts(records, done)
  require step < roster.steps.size, person < roster.people.size
  require roster.options[step].has(person), cause.strands(roster, step, person)

  spec step_name = roster.steps.key_at(step)
  spec person_name = roster.people.key_at(person)

  require workflow.is_named_by(cause, dead_end, step_name, done)

  claim workflow.strands_given(dead_end, step_name, person_name, done, records)

  prove every sample: Assignment {
    not (sample.get(step_name) == person_name
      and workflow.gets_past_given(sample, dead_end, done, records))
  } by {
    spec plan = Plan {
      people: range_list(0, roster.step_count).map(number => number_of(roster, sample, number)),
    }

    prove plan.at(step) == person
    prove every number in cause.steps {
      if number < roster.steps.size {
        sample.get(workflow.steps[number].name) is some(name)
          and fits(workflow.steps[number], name, done)
      }
    }

    prove every number in cause.steps {
      roster.options[number].has(plan.at(number))
        and if number < roster.steps.size {
          sample.get(roster.steps.key_at(number)) == roster.people.key_at(plan.at(number))
        }
    }

    prove every number in cause.rules { cause.is_kept_by(plan, roster, roster.rules[number]) } by {
      spec rule = workflow.rules[number]
      prove workflow.obeys_given(rule, sample, records)
      prove roster.rules[number].describes(rule, roster.steps, records)
      prove every at, other in roster.rules[number].steps {
        if cause.steps.has(other) {
          stands_for(roster, plan.at(other), rule.kind, rule.steps[at], sample, done, records)
        }
      }
    }

    prove cause.is_filled_by(plan, roster)
  }
}

// People who fill the roster finish the case, once they're named.
proof fn sample_by_name(
  workflow: Workflow,
  roster: Roster,
  people: [Size],
  sample: Assignment,
  done: Assignment,
  records: Records,
) {
  require roster.describes(workflow, done, records), workflow.accepts(records, done)
  require roster.is_filled_by(people)
  require every name, _ in sample { roster.steps.has(name) }
  require every step in 0..roster.steps.size {
    sample.get(roster.steps.key_at(step)) == roster.people.key_at(people[step])
  }

  claim workflow.finishes_given(sample, done, records)

  prove every name, _ in records { sample.get(name) == done.get(name) }
  prove every at, rule in workflow.rules { workflow.obeys_given(rule, sample, records) } by {
    prove roster.rules[at].describes(rule, roster.steps, records)
    prove every i, step in roster.rules[at].steps {
      stands_for(roster, people[step], rule.kind, rule.steps[i], sample, done, records)
    }
  }
}
