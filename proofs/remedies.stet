// Why the fewest lifts are the fewest waivers.

part of whomay

// Whether a lift is for this step, and has just the waivable rules of this name that name it.
spec fn Workflow.is_lift_for(self, lift: Lift, rule: Str, step: Str) -> Bool {
  lift.step < @steps.size
    and @steps[lift.step].name == step
    and not lift.rules.is_empty()
    and every number: Size { lift.rules.has(number) == @could_waive(number, rule, step) }
}

spec fn Workflow.could_waive(self, number: Int, name: Str, step: Str) -> Bool {
  @rules.get(number) is some(rule)
    and rule.is_waivable
    and rule.name == name
    and rule.steps.has(step)
}

spec fn Workflow.is_lift(self, lift: Lift) -> Bool {
  @steps.get(lift.step) is some(step)
    and lift.rules.first() is some(number)
    and @rules.get(number) is some(rule)
    and @is_lift_for(lift, rule.name, step.name)
}

// Whether there's a lift for each waiver that an open step could have, and there are no others.
spec fn Workflow.lists_lifts(self, lifts: [Lift], done: Assignment) -> Bool {
  (every lift in lifts { @is_lift(lift) and not done.has(@steps[lift.step].name) })
    and every rule in @rules, step in rule.steps {
      if rule.is_waivable and not done.has(step) {
        any lift in lifts { @is_lift_for(lift, rule.name, step) }
      }
    }
}

// Whether the lifts so far are those of the rules before `number`, and of that one's first `at`
// steps.
spec fn Workflow.has_lifts_up_to(
  self,
  lifts: Map<(Text, Text), Lift>,
  number: Int,
  at: Int,
  done: Assignment,
) -> Bool {
  (every key, lift in lifts {
    lift.step < @steps.size and @steps[lift.step].name == key.1 and not lift.rules.is_empty()
  })
    and every key: (Text, Text), other: Size {
      (lifts.get(key) is some(lift) and lift.rules.has(other))
        == (@could_waive(other, key.0, key.1)
          and not done.has(key.1)
          and (other < number
            or (other == number
              and any i, step in @rules[other].steps { i < at and step == key.1 })))
    }
}

// A solution finishes the case once its lifts are waivers for its people.
proof fn solution_by_name(
  workflow: Workflow,
  question: Question,
  lifts: [Lift],
  solution: Solution,
  further: [Waiver],
  sample: Assignment,
  facts: Facts,
  granted: Facts,
) {
  spec roster = question.roster
  spec people = solution.people

  require workflow.is_put_by(question, facts), workflow.lists_lifts(lifts, facts.done)
  require solution.solves(question, lifts), are_named(people, sample, roster)
  require every name, _ in sample { roster.steps.has(name) }
  require granted.waivers == facts.waivers + further
  require identical(granted, Facts { ..facts, waivers: granted.waivers })
  require further.size == solution.chosen.size
  require every i, at in solution.chosen {
    at < lifts.size
      and workflow.is_lift_for(lifts[at], further[i].rule, further[i].step)
      and not facts.done.has(further[i].step)
      and sample.get(further[i].step) == further[i].person
  }

  claim workflow.finishes(sample, granted)
  claim workflow.accepts_waivers(further)

  pairs_by_name(workflow, question, people, sample, facts)
  prove every number, rule in workflow.rules { workflow.obeys(rule, sample, granted) } by {
    spec steps = roster.rules[number].steps
    prove roster.rules[number].describes(rule, roster.steps, roster.records)
    prove every i, name in rule.steps {
      if is_lifted(lifts, solution.chosen, number, steps[i])
          or rule.is_waived_for(name, sample[name], facts.waivers) {
        rule.is_waived_for(name, sample[name], granted.waivers)
      }
    }

    prove every j in 0..steps.size, i in 0..j {
      workflow.allows_pair(rule, i, j, sample, granted)
    } by {
      prove workflow.allows_pair(rule, i, j, sample, facts)
        or is_lifted(lifts, solution.chosen, number, steps[i])
        or is_lifted(lifts, solution.chosen, number, steps[j])
    }
  }

  prove every waiver in further { workflow.knows(waiver.person) }
  prove every i, at in solution.chosen {
    workflow.could_waive(lifts[at].rules[0], further[i].rule, further[i].step)
  }
}

// The position of a waiver's lift. One that covers no rule gets a position that has none. A proof's
// lists have no limit, so the claim is only for as many lifts as a list in the code can hold.
spec fn Workflow.lift_of(self, waiver: Waiver, lifts: [Lift]) -> Size {
  opaque

  claim if any lift in lifts { @is_lift_for(lift, waiver.rule, waiver.step) } {
    lifts.size > Size.max_items()
      or (result < lifts.size and @is_lift_for(lifts[result], waiver.rule, waiver.step))
  }

  Size.of(lifts.find_where(lift => @is_lift_for(lift, waiver.rule, waiver.step)) else lifts.size)
    else 0
}

// Any waivers that would free the case give a solution with as many lifts, and the same people.
proof fn no_fewer_by_name(
  workflow: Workflow,
  question: Question,
  lifts: [Lift],
  twins: [List<Size>],
  best: Solution,
  facts: Facts,
) {
  spec roster = question.roster

  require workflow.is_put_by(question, facts), workflow.lists_lifts(lifts, facts.done)
  require best.is_smallest(question, lifts), lifts.size <= Size.max_items()
  require workflow.has_twins(twins, roster, facts.done)
  require question.step < roster.steps.size, question.person < roster.people.size

  spec step_name = roster.steps.key_at(question.step)
  spec person_name = roster.people.key_at(question.person)

  claim every further: List<Waiver>, sample: Assignment {
    if workflow.frees(further, sample, step_name, person_name, facts) {
      best.chosen.size <= further.size
        and if lifting.must_double_up(further.size, twins, question, lifts) {
          workflow.doubles_up(sample, facts.done)
        }
    }
  } by {
    spec granted = Facts { ..facts, waivers: facts.waivers + further }
    spec people = plan_of(roster, sample).people
    spec solution = Solution {
      chosen: further.map(waiver => workflow.lift_of(waiver, lifts)),
      people,
    }

    prove every step in 0..roster.step_count { people[step] == number_of(roster, sample, step) }
    prove every number, step in workflow.steps {
      sample.get(step.name) is some(name) and fits(step, name, facts)
    }

    prove roster.offers(people) and are_named(people, sample, roster)
    pairs_by_name(workflow, question, people, sample, facts)
    prove every number, numbered in roster.rules, i, a in numbered.steps, j, b in numbered.steps {
      question.keeps(number, a, b, people[a], people[b])
        or is_lifted(lifts, solution.chosen, number, a)
        or is_lifted(lifts, solution.chosen, number, b)
    } by {
      spec rule = workflow.rules[number]
      prove numbered.describes(rule, roster.steps, roster.records)
      prove every at, name in rule.steps, k, waiver in further {
        if rule.is_waivable and waiver.rule == rule.name and waiver.step == name {
          is_lifted(lifts, solution.chosen, number, numbered.steps[at])
        }
      } by {
        prove not facts.done.has(name) and not facts.records.has(name)
        prove any other in lifts { workflow.is_lift_for(other, waiver.rule, waiver.step) }
        prove solution.chosen[k] < lifts.size
          and workflow.is_lift_for(lifts[solution.chosen[k]], rule.name, name)
        prove lifts[solution.chosen[k]].step == numbered.steps[at]
          and lifts[solution.chosen[k]].rules.has(Size(number))
      }

      prove workflow.obeys(rule, sample, granted)
      prove i == j or workflow.allows_pair(rule, i, j, sample, granted)
      prove i == j
        or workflow.allows_pair(rule, i, j, sample, facts)
        or rule.is_waived_for(rule.steps[i], sample[rule.steps[i]], further)
        or rule.is_waived_for(rule.steps[j], sample[rule.steps[j]], further)
    }

    prove solution.solves(question, lifts)
    doubling_by_name(workflow, question, twins, people, sample, facts)
  }
}
