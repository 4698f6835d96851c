// Why what the lookahead finds among numbers holds among names too.

part of whomay

// Whether a dead end has just a cause's rules, and those of its steps that remain.
spec fn Workflow.is_named_by(
  self,
  cause: Cause,
  dead_end: DeadEnd,
  step: Str,
  done: Assignment,
) -> Bool {
  (every rule in dead_end.rules {
    any number in cause.rules { number < @rules.size and @rules[number] == rule }
  })
    and (every name in dead_end.steps { @has_step(name) and name != step and not done.has(name) })
    and (every number in cause.rules {
      number < @rules.size and dead_end.rules.has(@rules[number])
    })
    and every number in cause.steps {
      number >= @steps.size
        or @steps[number].name == step
        or done.has(@steps[number].name)
        or dead_end.steps.has(@steps[number].name)
    }
}

// Who has a step in `sample`, by number. A copy of a step goes to its past self.
spec fn number_of(roster: Roster, sample: Assignment, step: Int) -> Size {
  if not 0 <= step < roster.step_count { return 0 }
  if step >= roster.steps.size {
    return Size.of(step - roster.steps.size + roster.people.size) else 0
  }

  person = sample.get(roster.steps.key_at(step)) else return 0
  Size(roster.people.position(person) else 0)
}

// Whether a number stands for whoever has a step in `sample`, as a rule of this kind sees them.
spec fn stands_for(
  roster: Roster,
  number: Size,
  kind: Kind,
  step: Str,
  sample: Assignment,
  facts: Facts,
) -> Bool {
  number < roster.person_count
    and sample.get(step) == name_of(number, roster.people, facts.done, roster.records)
    and if kind == :different_team {
      identical(record_of(number, roster.people, roster.records), facts.records.get(step))
    } else {
      number < roster.people.size
    }
}

// Gives each step to whoever has it in `sample`, by number.
spec fn plan_of(roster: Roster, sample: Assignment) -> Plan {
  opaque

  claim result.people.size == roster.step_count
  claim every step in 0..roster.step_count { result.at(step) == number_of(roster, sample, step) }

  Plan { people: range_list(0, roster.step_count).map(step => number_of(roster, sample, step)) }
}

// Two of a rule's steps obey it among names just when they do among numbers, waivers aside.
proof fn pair_by_name(
  workflow: Workflow,
  roster: Roster,
  kind: Kind,
  p: Size,
  q: Size,
  first: Str,
  second: Str,
  sample: Assignment,
  facts: Facts,
) {
  require roster.describes(workflow, facts)
  require stands_for(roster, p, kind, first, sample, facts)
  require stands_for(roster, q, kind, second, sample, facts)
  claim roster.may_pair(kind, p, q) == workflow.may_pair(
    kind,
    sample[first],
    sample[second],
    facts.records.get(first),
    facts.records.get(second),
  )
}

// A sample that got past the dead end would, once numbered, get past its cause.
proof fn cause_by_name(
  workflow: Workflow,
  question: Question,
  cause: Cause,
  dead_end: DeadEnd,
  facts: Facts,
) {
  spec roster = question.roster

  require workflow.is_put_by(question, facts)
  require has_a_candidate(question), question.is_stranded_by(cause)

  spec step_name = roster.steps.key_at(question.step)
  spec person_name = roster.people.key_at(question.person)

  require workflow.is_named_by(cause, dead_end, step_name, facts.done)

  claim workflow.strands(dead_end, step_name, person_name, facts)

  prove every sample: Assignment {
    not (sample.get(step_name) == person_name and workflow.gets_past(sample, dead_end, facts))
  } by {
    spec plan = plan_of(roster, sample)
    prove plan.at(question.step) == question.person
    prove every number in cause.steps {
      if number < roster.steps.size {
        sample.get(workflow.steps[number].name) is some(name)
          and fits(workflow.steps[number], name, facts)
      }
    }

    prove every number in cause.steps {
      roster.options[number].has(plan.at(number))
        and if number < roster.steps.size {
          sample.get(roster.steps.key_at(number)) == roster.people.key_at(plan.at(number))
        }
    }

    prove every number in cause.rules, i, a in roster.rules[number].steps, j, b in roster.rules[number].steps {
      if cause.steps.has(a) and cause.steps.has(b) {
        question.keeps(number, a, b, plan.at(a), plan.at(b))
      }
    } by {
      prove workflow.obeys(workflow.rules[number], sample, facts)
      seat_by_name(workflow, question, number, i, plan.at(a), sample, facts)
      seat_by_name(workflow, question, number, j, plan.at(b), sample, facts)
      spec rule = workflow.rules[number]
      pair_by_name(
        workflow,
        roster,
        rule.kind,
        plan.at(a),
        plan.at(b),
        rule.steps[i],
        rule.steps[j],
        sample,
        facts,
      )
    }

    prove question.gets_past(plan, cause)
  }
}

// Whoever has one of a rule's steps is the same among names as among numbers, and so is their
// waiver.
proof fn seat_by_name(
  workflow: Workflow,
  question: Question,
  number: Int,
  at: Int,
  person: Size,
  sample: Assignment,
  facts: Facts,
) {
  spec roster = question.roster

  require workflow.is_put_by(question, facts)
  require 0 <= number < roster.rules.size, 0 <= at < roster.rules[number].steps.size
  require every name, doer in facts.done {
    if facts.records.has(name) { sample.get(name) == doer }
  }

  spec rule = workflow.rules[number]
  spec step = roster.rules[number].steps[at]

  require roster.options[step].has(person)
  require if step < roster.steps.size {
    sample.get(roster.steps.key_at(step)) == roster.people.key_at(person)
  }

  claim stands_for(roster, person, rule.kind, rule.steps[at], sample, facts)
  claim is_excused(question.excuses, number, step, person)
    == rule.is_waived_for(rule.steps[at], sample[rule.steps[at]], facts.waivers)

  prove roster.rules[number].describes(rule, roster.steps, roster.records)
  prove roster.lists_waivers_at(question.excuses, number, at, workflow, facts)
}

// Whether a question has the case's own roster and excuses.
spec fn Workflow.is_put_by(self, question: Question, facts: Facts) -> Bool {
  question.roster.describes(self, facts)
    and @accepts_records(facts)
    and question.roster.lists_waivers(question.excuses, self, facts)
    and question.is_in_order()
}

// Whether a question is about one of the workflow's own steps, and one of that step's options.
spec fn has_a_candidate(question: Question) -> Bool {
  question.step < question.roster.steps.size
    and question.person < question.roster.people.size
    and question.roster.options[question.step].has(question.person)
}

spec fn asks_about(question: Question, step: Str, person: Str) -> Bool {
  has_a_candidate(question)
    and question.roster.steps.key_at(question.step) == step
    and question.roster.people.key_at(question.person) == person
}

spec fn are_named(people: [Size], sample: Assignment, roster: Roster) -> Bool {
  roster.offers(people) and every step in 0..roster.steps.size {
    sample.get(roster.steps.key_at(step)) == roster.people.key_at(people[step])
  }
}

// Whether the people on a rule's steps at these two positions obey it.
spec fn Workflow.allows_pair(
  self,
  rule: Rule,
  i: Int,
  j: Int,
  sample: Assignment,
  facts: Facts,
) -> Bool {
  rule.steps.get(i) is some(a)
    and rule.steps.get(j) is some(b)
    and sample.get(a) is some(first)
    and sample.get(b) is some(second)
    and (rule.is_waived_for(a, first, facts.waivers)
      or rule.is_waived_for(b, second, facts.waivers)
      or @may_pair(rule.kind, first, second, facts.records.get(a), facts.records.get(b)))
}

// Once every step has one of its options, any two obey a rule by name just when they do by number.
proof fn pairs_by_name(
  workflow: Workflow,
  question: Question,
  people: [Size],
  sample: Assignment,
  facts: Facts,
) {
  spec roster = question.roster

  require workflow.is_put_by(question, facts), are_named(people, sample, roster)

  claim every step in workflow.steps {
    sample.get(step.name) is some(name) and fits(step, name, facts)
  }

  claim every rule in workflow.rules, name in rule.steps { sample.has(name) }
  claim every number, numbered in roster.rules, i, a in numbered.steps, j, b in numbered.steps {
    i == j
      or question.keeps(number, a, b, people[a], people[b])
        == workflow.allows_pair(workflow.rules[number], i, j, sample, facts)
  } by {
    spec rule = workflow.rules[number]
    prove every name, _ in facts.records { sample.get(name) == facts.done.get(name) }
    seat_by_name(workflow, question, number, i, people[a], sample, facts)
    seat_by_name(workflow, question, number, j, people[b], sample, facts)
    pair_by_name(
      workflow,
      roster,
      rule.kind,
      people[a],
      people[b],
      rule.steps[i],
      rule.steps[j],
      sample,
      facts,
    )
    prove i == j or a != b
  }
}

// People who answer the question finish the case, once they're named.
proof fn sample_by_name(
  workflow: Workflow,
  question: Question,
  people: [Size],
  sample: Assignment,
  facts: Facts,
) {
  spec roster = question.roster

  require workflow.is_put_by(question, facts)
  require question.is_answered_by(people), are_named(people, sample, roster)
  require every name, _ in sample { roster.steps.has(name) }

  claim workflow.finishes(sample, facts)

  pairs_by_name(workflow, question, people, sample, facts)
  prove every number, rule in workflow.rules { workflow.obeys(rule, sample, facts) } by {
    prove every j in 0..roster.rules[number].steps.size, i in 0..j {
      workflow.allows_pair(rule, i, j, sample, facts)
    }
  }
}
