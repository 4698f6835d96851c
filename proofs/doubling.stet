// Why giving two of a twin's steps to one person is just what doubling up is.

part of whomay

spec fn Workflow.has_twins(self, twins: [List<Size>], roster: Roster, done: Assignment) -> Bool {
  twins.size == @rules.size
    and every number, rule in @rules { rule.has_twin(twins[number], roster, done) }
}

spec fn Rule.has_twin(self, steps: [Size], roster: Roster, done: Assignment) -> Bool {
  if @kind == :different_team { lists_once(steps, @steps, roster, done) } else { steps.is_empty() }
}

// Whether `steps` has the numbers of the open steps among `names`, and of one step for each doer.
spec fn lists_once(steps: [Size], names: [Text], roster: Roster, done: Assignment) -> Bool {
  (every step in steps {
    step < roster.steps.size and names.has(roster.steps.key_at(step))
  })
    and (every j in 0..steps.size, i in 0..j {
      not stand_together(roster.steps.key_at(steps[i]), roster.steps.key_at(steps[j]), done)
    })
    and every name in names {
      any step in steps { stand_together(roster.steps.key_at(step), name, done) }
    }
}

// Whether these are one step, or two that one person has done.
spec fn stand_together(one: Str, other: Str, done: Assignment) -> Bool {
  one == other or (done.get(one) is some(doer) and done.get(other) == doer)
}

proof fn twins_are_in_order(
  workflow: Workflow,
  question: Question,
  twins: [List<Size>],
  facts: Facts,
) {
  spec roster = question.roster

  require workflow.is_put_by(question, facts)
  require workflow.has_twins(twins, roster, facts.done)

  claim lifting.are_twins(twins, question)

  prove every number, steps in twins, step in steps {
    roster.rules[number].steps.has(step) or not lifting.has_a_choice(question, step)
  } by {
    prove roster.rules[number].describes(workflow.rules[number], roster.steps, roster.records)
    prove workflow.rules[number].steps.has(workflow.steps[step].name)
    prove facts.done.has(workflow.steps[step].name)
      or not roster.records.has(workflow.steps[step].name)
  }
}

proof fn doubling_by_name(
  workflow: Workflow,
  question: Question,
  twins: [List<Size>],
  people: [Size],
  sample: Assignment,
  facts: Facts,
) {
  spec roster = question.roster

  require workflow.is_put_by(question, facts)
  require workflow.has_twins(twins, roster, facts.done), are_named(people, sample, roster)

  claim workflow.doubles_up(sample, facts.done) == lifting.doubles_up(people, twins)

  pairs_by_name(workflow, question, people, sample, facts)
  prove every step in 0..roster.steps.size {
    if facts.done.get(roster.steps.key_at(step)) is some(doer) {
      sample.get(roster.steps.key_at(step)) == doer
    }
  }

  prove every a in 0..roster.steps.size, b in 0..roster.steps.size {
    (people[a] == people[b])
      == (sample.get(roster.steps.key_at(a)) == sample.get(roster.steps.key_at(b)))
  }

  prove every number, rule in workflow.rules, open in rule.steps, other in rule.steps {
    if rule.kind == :different_team
        and open != other
        and not facts.done.has(open)
        and sample.get(open) == sample.get(other) {
      lifting.gives_two_of(people, twins[number])
    }
  } by {
    prove any a in twins[number] { roster.steps.key_at(a) == open }
    prove any b in twins[number] { stand_together(roster.steps.key_at(b), other, facts.done) }
    prove sample.has(other)
      and (facts.done.has(other) == false or sample.get(other) == facts.done.get(other))
  }

  prove every number, steps in twins, a in steps, b in steps {
    if a != b and people.get(a) == people.get(b) { workflow.doubles_up(sample, facts.done) }
  } by {
    spec one = roster.steps.key_at(a)
    spec other = roster.steps.key_at(b)
    prove not stand_together(one, other, facts.done)
    prove not facts.done.has(one) or not facts.done.has(other)
    prove workflow.rules[number].steps.has(one) and workflow.rules[number].steps.has(other)
  }
}
