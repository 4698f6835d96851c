// Why a fix that still doubles up has no better way.

part of lifting

// Whether each rule has a twin, whose steps are the rule's own or else could go to just one person.
pub spec fn are_twins(twins: [List<Size>], question: Question) -> Bool {
  twins.size == question.roster.rules.size and every number, steps in twins {
    steps.all_distinct(step => step) and every step in steps {
      step < question.roster.steps.size
        and (question.roster.rules[number].steps.has(step) or not has_a_choice(question, step))
    }
  }
}

// Whether someone has two of these steps.
pub spec fn gives_two_of(people: [Size], steps: [Size]) -> Bool {
  any a in steps, b in steps { a != b and people.get(a) == people.get(b) }
}

pub spec fn doubles_up(people: [Size], twins: [List<Size>]) -> Bool {
  any steps in twins { gives_two_of(people, steps) }
}

// Whether someone doubles up in every solution that has this many lifts or fewer.
pub spec fn must_double_up(
  count: Int,
  twins: [List<Size>],
  question: Question,
  lifts: [Lift],
) -> Bool {
  every other: Solution {
    if other.solves(question, lifts) and other.chosen.size <= count {
      doubles_up(other.people, twins)
    }
  }
}

// Whether nobody doubles up under the twins of these rules.
spec fn is_spread(people: [Size], rules: BitSet, twins: [List<Size>]) -> Bool {
  every number, steps in twins { not (rules.has(number) and gives_two_of(people, steps)) }
}

spec fn Fix.is_spread_if_possible(
  self,
  twins: [List<Size>],
  question: Question,
  lifts: [Lift],
) -> Bool {
  is_spread(@solution.people, @rules, twins) or @cannot_spread(twins, question, lifts)
}

spec fn Fix.cannot_spread(self, twins: [List<Size>], question: Question, lifts: [Lift]) -> Bool {
  every other: Solution {
    if other.obeys(@rules, question, lifts) and is_spread(other.people, @rules, twins) {
      @solution.chosen.size < other.chosen.size
    }
  }
}

// No excuse or lift is for a twin, so adding them asks just that nobody doubles up.
proof fn under_twins(
  alone: Question,
  strict: Question,
  lifts: [Lift],
  twins: [List<Size>],
  own_twins: [List<Size>],
  rules: BitSet,
) {
  require alone.is_in_order(), are_in_order(lifts, alone)
  require identical(strict, Question { ..alone, roster: strict.roster })
  require strict.roster.adds_different_people(own_twins, alone.roster), own_twins.size == twins.size
  require every number, steps in twins {
    steps.all_distinct(step => step)
      and if rules.has(number) { own_twins[number] == steps } else { own_twins[number].is_empty() }
  }

  claim strict.is_in_order() and are_in_order(lifts, strict)
  claim every solution: Solution {
    solution.solves(strict, lifts)
      == (solution.solves(alone, lifts) and is_spread(solution.people, rules, twins))
  } by {
    spec people = solution.people
    spec count = alone.roster.rules.size
    prove every number in 0..count, a: Size, b: Size, p: Size, q: Size {
      strict.keeps(number, a, b, p, q) == alone.keeps(number, a, b, p, q)
    }

    prove every at, steps in own_twins, a in steps, b in steps, p: Size, q: Size {
      strict.keeps(count + at, a, b, p, q) == (a == b or p != q)
        and not is_lifted(lifts, solution.chosen, count + at, a)
    }

    prove if solution.solves(strict, lifts) { solution.solves(alone, lifts) }
    prove every at, steps in own_twins {
      if solution.solves(strict, lifts) { not gives_two_of(people, steps) }
    } by {
      prove strict.roster.rules[count + at].steps == steps
    }

    prove if solution.solves(alone, lifts) and is_spread(people, rules, twins) {
      solution.solves(strict, lifts)
    }
  }
}

// The whole case only doubles up where one of its fixes does.
proof fn fixes_are_spread(
  question: Question,
  lifts: [Lift],
  twins: [List<Size>],
  fixes: [Fix],
  people: [Size],
) {
  require fix_all(fixes, question, lifts), are_twins(twins, question)
  require question.roster.offers(people), people.get(question.step) == question.person
  require every fix in fixes { fix.agrees_with(people, question.roster) }

  claim if doubles_up(people, twins) {
    any fix in fixes { not is_spread(fix.solution.people, fix.rules, twins) }
  }

  prove every fix in fixes, number, steps in twins, step in steps {
    if fix.rules.has(number) { fix.solution.people.get(step) == people.get(step) }
  } by {
    prove fix.names(question.roster, step) or not has_a_choice(question, step)
  }

  prove every number in 0..twins.size { has_rule(fixes, number) }
}
