// Why what the search finds in a split case holds in the whole one.

part of splitting

spec fn Question.uses(self, plan: Plan, at: Int) -> Bool {
  @excuses.get(at) is some(excuse) and excuse.people.has(plan.at(excuse.step))
}

spec fn Question.survives(self, plan: Plan, lesson: Lesson) -> Bool {
  @gets_past(plan, lesson.cause) and every at: Int {
    if lesson.used.has(at) { @uses(plan, at) }
  }
}

proof fn more_to_survive(question: Question, lesser: Lesson, greater: Lesson) {
  require every step in lesser.cause.steps { greater.cause.steps.has(step) }
  require lesser.cause.has_only(greater.cause.rules)
  require every at: Int {
    if lesser.used.has(at) { greater.used.has(at) }
  }

  claim every plan: Plan {
    if question.survives(plan, greater) { question.survives(plan, lesser) }
  }
}

// Whether a lesson names only these rules, and only excuses that haven't been given up.
spec fn Question.is_current(self, lesson: Lesson, rules: [Size], given_up: GivenUp) -> Bool {
  lesson.cause.is_within(@roster)
    and lesson.cause.has_only(rules)
    and is_below(lesson.used, @excuses.size)
    and every at, _ in given_up { not lesson.used.has(at) }
}

spec fn Question.is_true(self, lesson: Lesson) -> Bool {
  every plan: Plan { not @survives(plan, lesson) }
}

// Whether each excuse that's given up would lead nowhere, given those that its lesson has in use.
spec fn Question.is_justified(self, given_up: GivenUp, rules: [Size]) -> Bool {
  every at, lesson in given_up {
    at < @excuses.size and @is_current(lesson, rules, given_up) and every plan: Plan {
      if @survives(plan, lesson) { not @uses(plan, at) }
    }
  }
}

// Whether a step's options have lost only the people who are on the other side of one of its
// splits.
spec fn Question.explains(self, options: [BitSet], splits: [Size], given_up: GivenUp) -> Bool {
  every step, people in options, n: Int {
    if step < @roster.step_count
        and @roster.options[step].has(n)
        and not people.has(n)
        and (step != @step or n == @person) {
      any at in splits {
        at < @excuses.size
          and @excuses[at].step == step
          and @excuses[at].people.has(n) == given_up.has(at)
      }
    }
  }
}

// Whether an excuse is for all of its step's options, or for none.
spec fn is_settled(excuse: Excuse, options: [BitSet]) -> Bool {
  excuse.step < options.size and every p: Int, q: Int {
    if options[excuse.step].has(p) and options[excuse.step].has(q) {
      excuse.people.has(p) == excuse.people.has(q)
    }
  }
}

// People who fill a split case fill the whole one, if every excuse is settled.
proof fn filled_split(question: Question, case: Roster, people: [Size]) {
  require question.is_in_order(), case.is_narrowed_from(question.roster, question.excuses)

  spec is_filled = case.is_filled_by(people)
    and people.get(question.step) == question.person
    and every excuse in question.excuses { is_settled(excuse, case.options) }

  claim if is_filled { question.is_answered_by(people) }

  if not is_filled { return }
  prove every number, rule in question.roster.rules, a in rule.steps, b in rule.steps {
    question.keeps(number, a, b, people[a], people[b])
  } by {
    prove case.rules[number].steps.has(a) or is_excused(question.excuses, number, a, people[a])
    prove case.rules[number].steps.has(b) or is_excused(question.excuses, number, b, people[b])
  }
}

// A plan that got past a split case's dead end would give a step to someone whom it had lost.
proof fn stuck_split(question: Question, case: Roster, cause: Cause) {
  require question.is_in_order(), case.is_narrowed_from(question.roster, question.excuses)
  require cause.strands(case, question.step, question.person)
  claim cause.is_within(question.roster)
  claim every plan: Plan {
    if question.gets_past(plan, cause) {
      any step in cause.steps { not case.options[step].has(plan.at(step)) }
    }
  }
}

proof fn searched_whole(question: Question, outcome: Outcome) {
  spec roster = question.roster

  require question.is_in_order(), question.excuses.is_empty()
  require if outcome is :stuck(cause) { cause.strands(roster, question.step, question.person) }

  claim if outcome is :stuck(cause) { question.is_stranded_by(cause) }
  claim if outcome is :finished(people)
      and roster.is_filled_by(people)
      and people.get(question.step) == question.person {
    question.is_answered_by(people)
  }
}

// Whether `tried` and `spare` have just the question's excuses, and all of `seen` that could
// matter.
spec fn Question.is_shared_out(self, seen: [Excuse], tried: [Excuse], spare: [Excuse]) -> Bool {
  @roster.admits(tried) and @roster.admits(spare) and every rule: Int, step: Int, n: Int {
    (is_excused(tried, rule, step, n) or is_excused(spare, rule, step, n))
        == is_excused(seen, rule, step, n)
      or (step == @step and n != @person)
  }
}

// An outcome that no spare excuse could change is right for the whole question.
proof fn nothing_spare_matters(
  question: Question,
  tried: [Excuse],
  spare: [Excuse],
  rules: [Size],
  outcome: Outcome,
) {
  spec fewer = Question { ..question, excuses: tried }

  require question.is_shared_out(question.excuses, tried, spare), fewer.is_right(outcome, rules)
  require every excuse in spare { not could_change(excuse, outcome) }

  claim question.is_right(outcome, rules)
}
