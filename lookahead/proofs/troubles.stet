// Why the fewest lifts for each trouble are the fewest for the case.

part of lifting

pub spec fn has_a_choice(question: Question, step: Size) -> Bool {
  step != question.step and question.roster.options.get(step) is some(options) and has_two(options)
}

// Whether what's done about one of these two rules could matter to the other.
spec fn are_tied(a: Int, b: Int, question: Question, lifts: [Lift]) -> Bool {
  (question.roster.rules.get(a) is some(one)
      and question.roster.rules.get(b) is some(other)
      and any step in one.steps { other.steps.has(step) and has_a_choice(question, step) })
    or any lift in lifts { lift.covers(a) and lift.covers(b) }
}

// Whether each rule's knots have its choices, and the step of each of these lifts that it shares.
spec fn has_knots_for(knots: [List<Size>], question: Question, lifts: [Lift]) -> Bool {
  knots.size == question.roster.rules.size
    and (every steps in knots, step in steps { step < question.roster.steps.size })
    and (every number, rule in question.roster.rules, step in rule.steps {
      if has_a_choice(question, step) { knots[number].has(step) }
    })
    and every lift in lifts, number in lift.rules {
      lift.rules.size == 1 or (number < knots.size and knots[number].has(lift.step))
    }
}

spec fn Lift.covers(self, rule: Int) -> Bool {
  any number in @rules { number == rule }
}

// Whether none of these rules is tied to any other rule.
spec fn is_apart(rules: BitSet, question: Question, lifts: [Lift]) -> Bool {
  is_below(rules, question.roster.rules.size)
    and every a in 0..question.roster.rules.size, b in 0..question.roster.rules.size {
      if rules.has(a) and are_tied(a, b, question, lifts) { rules.has(b) }
    }
}

spec fn are_rules_in(rules: BitSet, troubles: [Size], trouble_of: [Size]) -> Bool {
  every number: Int {
    rules.has(number) == (trouble_of.get(number) is some(trouble) and troubles.has(trouble))
  }
}

// Whether the people obey these rules, given the lifts.
spec fn Solution.obeys(self, rules: BitSet, question: Question, lifts: [Lift]) -> Bool {
  question.roster.offers(@people)
    and @people.get(question.step) == question.person
    and every number, rule in question.roster.rules, a in rule.steps, b in rule.steps {
      not rules.has(number)
        or question.keeps(number, a, b, @people[a], @people[b])
        or is_lifted(lifts, @chosen, number, a)
        or is_lifted(lifts, @chosen, number, b)
    }
}

spec fn is_outcome_for(outcome: Outcome, rules: BitSet, question: Question, lifts: [Lift]) -> Bool {
  match outcome {
    :finished(people) => Solution { chosen: [], people }.obeys(rules, question, lifts)
    :stuck(cause) => question.is_stranded_by(cause)
    :out_of_budget => true
  }
}

// Whether `alone` asks just what these rules ask in the whole question.
spec fn is_share_of(alone: Question, question: Question, rules: BitSet, lifts: [Lift]) -> Bool {
  alone.is_in_order()
    and alone.roster.has_only(rules, question.roster)
    and (every solution: Solution {
      solution.solves(alone, lifts) == solution.obeys(rules, question, lifts)
    })
    and (every cause: Cause {
      if alone.is_stranded_by(cause) { question.is_stranded_by(cause) }
    })
    and every cause: Cause {
      if question.is_stranded_by(cause) and every rule in cause.rules { rules.has(rule) } {
        alone.is_stranded_by(cause)
      }
    }
}

// A case that has only some of the rules asks just what those rules ask of the whole one.
proof fn share_of_whole(question: Question, alone: Question, lifts: [Lift], rules: BitSet) {
  require question.is_in_order(), alone.roster.has_only(rules, question.roster)
  require identical(alone, Question { ..question, roster: alone.roster })

  claim is_share_of(alone, question, rules, lifts)

  prove every solution: Solution {
    solution.solves(alone, lifts) == solution.obeys(rules, question, lifts)
  }

  prove every cause: Cause {
    if alone.is_stranded_by(cause) { question.is_stranded_by(cause) }
  } by {
    prove every plan: Plan {
      if question.gets_past(plan, cause) { alone.gets_past(plan, cause) }
    }
  }

  prove every cause: Cause {
    if question.is_stranded_by(cause) and every rule in cause.rules { rules.has(rule) } {
      alone.is_stranded_by(cause)
    }
  } by {
    prove every plan: Plan {
      if alone.gets_past(plan, cause) { question.gets_past(plan, cause) }
    }
  }
}

spec fn Fix.is_right(self, question: Question, lifts: [Lift]) -> Bool {
  is_apart(@rules, question, lifts)
    and (every at in @solution.chosen { at < lifts.size })
    and @solution.obeys(@rules, question, lifts)
    and @solution.chosen.size == @hunt.limit
    and @hunt.is_within(lifts)
    and every other: Solution {
      if other.obeys(@rules, question, lifts) { @hunt.allows(other) }
    }
}

spec fn has_rule(fixes: [Fix], number: Int) -> Bool {
  any fix in fixes { fix.rules.has(number) }
}

spec fn have_no_rule_twice(fixes: [Fix]) -> Bool {
  every j in 0..fixes.size, i in 0..j, number: Int {
    not (fixes[i].rules.has(number) and fixes[j].rules.has(number))
  }
}

spec fn fix_all(fixes: [Fix], question: Question, lifts: [Lift]) -> Bool {
  (every fix in fixes { fix.is_right(question, lifts) })
    and have_no_rule_twice(fixes)
    and every number in 0..question.roster.rules.size { has_rule(fixes, number) }
}

// Whether one of the fix's rules names the step.
spec fn Fix.names(self, roster: Roster, step: Size) -> Bool {
  any number, rule in roster.rules { @rules.has(number) and rule.steps.has(step) }
}

spec fn Fix.agrees_with(self, people: [Size], roster: Roster) -> Bool {
  every step, person in people {
    if @names(roster, Size(step)) { @solution.people.get(step) == person }
  }
}

spec fn Fix.is_kept_in(self, chosen: [Size], people: [Size], question: Question) -> Bool {
  (every lift in @solution.chosen { chosen.has(lift) }) and @agrees_with(people, question.roster)
}

spec fn Fix.has_lift(self, at: Size, lifts: [Lift]) -> Bool {
  lifts.get(at) is some(lift) and any number in lift.rules { @rules.has(number) }
}

spec fn is_lift_in(fixes: [Fix], at: Size, lifts: [Lift]) -> Bool {
  any fix in fixes { fix.has_lift(at, lifts) }
}

// Any solution spends as many lifts on a fix's rules as the fix does, or more if it avoids doubling
// up where the fix couldn't. Those lifts are for no other fix.
proof fn one_more_fix(
  question: Question,
  lifts: [Lift],
  twins: [List<Size>],
  fixes: [Fix],
  at: Int,
) {
  require fix_all(fixes, question, lifts), 0 <= at < fixes.size

  spec fix = fixes[at]
  spec before = fixes[..at]
  spec after = fixes[..at + 1]

  claim every other: Solution {
    if other.solves(question, lifts) {
      other.chosen.count(lift => is_lift_in(before, lift, lifts))
          + fix.solution.chosen.size
          + Int(not doubles_up(other.people, twins) and fix.cannot_spread(twins, question, lifts))
        <= other.chosen.count(lift => is_lift_in(after, lift, lifts))
    }
  } by {
    spec share = Solution {
      ..other,
      chosen: other.chosen.filter(lift => fix.has_lift(lift, lifts)),
    }

    prove share.obeys(fix.rules, question, lifts)

    prove every i in 0..at, lift: Size {
      not (fixes[i].has_lift(lift, lifts) and fix.has_lift(lift, lifts))
    } by {
      prove every a in lifts[lift].rules, b in lifts[lift].rules { are_tied(a, b, question, lifts) }
    }

    counts_add_up(other.chosen, lifts, before, fix, after)
  }
}

proof fn counts_add_up(chosen: [Size], lifts: [Lift], before: [Fix], fix: Fix, after: [Fix]) {
  require every lift in chosen {
    Int(is_lift_in(before, lift, lifts)) + Int(fix.has_lift(lift, lifts))
      == Int(is_lift_in(after, lift, lifts))
  }

  claim chosen.count(lift => is_lift_in(before, lift, lifts))
      + chosen.count(lift => fix.has_lift(lift, lifts))
    == chosen.count(lift => is_lift_in(after, lift, lifts))
}

// Two fixes only share steps that could go to just one person.
proof fn earlier_fixes_hold(
  question: Question,
  lifts: [Lift],
  fixes: [Fix],
  at: Int,
  before: [Size],
  people: [Size],
) {
  spec roster = question.roster

  require fix_all(fixes, question, lifts), 0 <= at < fixes.size
  require roster.offers(before), people.size == before.size
  require every earlier in fixes[..at] { earlier.agrees_with(before, roster) }
  require every step, person in people {
    person
      == if fixes[at].names(roster, Size(step)) {
        fixes[at].solution.people[step]
      } else {
        before[step]
      }
  }

  claim every earlier in fixes[..at] { earlier.agrees_with(people, roster) }

  prove every i in 0..at, step in 0..people.size {
    if fixes[i].names(roster, Size(step)) and fixes[at].names(roster, Size(step)) {
      not has_a_choice(question, Size(step))
        and fixes[i].solution.people[step] == fixes[at].solution.people[step]
    }
  }
}

proof fn fixes_solve(question: Question, lifts: [Lift], fixes: [Fix], whole: Solution) {
  require fix_all(fixes, question, lifts)
  require question.roster.offers(whole.people), whole.people.get(question.step) == question.person
  require every fix in fixes { fix.is_kept_in(whole.chosen, whole.people, question) }

  claim whole.solves(question, lifts)

  prove every fix in fixes { whole.obeys(fix.rules, question, lifts) }
}
