// Why no fewer lifts would do.

part of lifting

// Whether every solution has one of these lifts.
spec fn is_needed(need: BitSet, question: Question, lifts: [Lift]) -> Bool {
  every solution: Solution {
    if solution.solves(question, lifts) { solution.meets(need) }
  }
}

spec fn Solution.meets(self, need: BitSet) -> Bool {
  any lift in @chosen { need.has(lift) }
}

// Whether every solution has a lift that wasn't granted, and that touches the cause.
spec fn calls_for_more(cause: Cause, granted: [Size], question: Question, lifts: [Lift]) -> Bool {
  cause.is_within(question.roster) and every solution: Solution {
    if solution.solves(question, lifts) {
      any at in solution.chosen { not granted.has(at) and touches(lifts, at, cause) }
    }
  }
}

spec fn touches(lifts: [Lift], at: Int, cause: Cause) -> Bool {
  lifts.get(at) is some(lift)
    and cause.steps.has(lift.step)
    and any rule in lift.rules { cause.rules.has(rule) }
}

// Whether the excuses are the question's own, and those of the granted lifts.
spec fn grant(excuses: [Excuse], granted: [Size], question: Question, lifts: [Lift]) -> Bool {
  question.roster.admits(excuses) and every rule: Size, step: Size, n: Int {
    if step < question.roster.step_count and question.roster.options[step].has(n) {
      is_excused(excuses, rule, step, n)
        == (is_excused(question.excuses, rule, step, n) or is_lifted(lifts, granted, rule, step))
    }
  }
}

// A solution whose other lifts didn't touch a dead end would get past it.
proof fn lifted_outcome(
  question: Question,
  lifts: [Lift],
  granted: [Size],
  excuses: [Excuse],
  rules: [Size],
  outcome: Outcome,
) {
  spec lifted = Question { ..question, excuses }

  require question.is_in_order(),
    grant(excuses, granted, question, lifts),
    lifted.is_right(outcome, rules)

  claim if outcome is :stuck(cause) { calls_for_more(cause, granted, question, lifts) }
  claim if outcome is :finished(people) and question.has_every_rule(rules) {
    Solution { chosen: granted, people }.solves(question, lifts)
  }

  if outcome is :stuck(cause) {
    prove every solution: Solution {
      not (solution.solves(question, lifts)
        and every at in solution.chosen { granted.has(at) or not touches(lifts, at, cause) })
    } by {
      prove lifted.gets_past(Plan { people: solution.people }, cause)
    }
  }
}

// Whether the solution is one of the sets that a branch stands for.
spec fn Branch.covers(self, solution: Solution) -> Bool {
  (every lift in @chosen { solution.chosen.has(lift) })
    and (every lift in solution.chosen { not @refused.has(lift) })
    and @chosen.size + solution.chosen.count(lift => not @chosen.has(lift)) <= solution.chosen.size
}

// Whether the hunt has ruled out no solution, and none is smaller than its limit.
spec fn Hunt.is_open(self, question: Question, lifts: [Lift]) -> Bool {
  @is_within(lifts) and every solution: Solution {
    if solution.solves(question, lifts) { @allows(solution) }
  }
}

spec fn Hunt.is_within(self, lifts: [Lift]) -> Bool {
  (every need in @needs { is_below(need, lifts.size) })
    and every branch in @branches, at in branch.chosen { at < lifts.size }
}

// Whether a solution meets every need, and is either over the limit or in a branch that's left.
spec fn Hunt.allows(self, solution: Solution) -> Bool {
  (every need in @needs { solution.meets(need) })
    and if solution.chosen.size <= @limit {
      solution.chosen.size == @limit and any branch in @branches { branch.covers(solution) }
    }
}

spec fn Hunt.has_found(self, solution: Solution, question: Question, lifts: [Lift]) -> Bool {
  solution.solves(question, lifts)
    and solution.chosen.size == @limit
    and every at in solution.chosen { at < lifts.size }
}

// A count falls if the test gets stricter, and some item no longer passes.
proof fn count_falls(lifts: [Size], loose: fn(Size) -> Bool, strict: fn(Size) -> Bool) {
  require every lift in lifts {
    if strict(lift) { loose(lift) }
  }

  claim lifts.count(strict) + Int(any lift in lifts { loose(lift) and not strict(lift) })
    <= lifts.count(loose)

  if not lifts.is_empty() { count_falls(lifts[..lifts.size - 1], loose, strict) }
}
