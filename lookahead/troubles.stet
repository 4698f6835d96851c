// Divides a case's rules into *troubles*, each of which can be freed with no thought for the
// others. An easy one turns out to need no lift.
//
// Two rules are in the same trouble if they share a step that could go to several people, or if one
// lift covers both. The fewest lifts for the case are then the fewest for each trouble. Searching
// for them all at once would multiply the troubles' costs, where this only adds them up.

part of lifting

// The fewest lifts that free these rules, and people who obey them given those lifts. The hunt
// is kept, in case they turn out to have someone double up.
type Fix { rules: BitSet, solution: Solution, hunt: Hunt }

fn Fix.without_lifts(take rules: BitSet, take people: List<Size>) -> Fix {
  Fix { rules, solution: Solution { chosen: [], people }, hunt: Hunt {} }
}

// Returns fixes that have each rule once between them, or none if the budget runs out.
//
// Setting up a search takes time for the whole case, so troubles are tried in batches, and only one
// that's in a dead end is taken alone. The first batch is the whole case, which ran into `first`.
fn fix_troubles(question: Question, lifts: [Lift], first: Cause, edit budget: Size) -> List<Fix>? {
  proved require question.is_in_order() and are_in_order(lifts, question)
  proved require question.is_stranded_by(first)
  claim if result is some(fixes) { fix_all(fixes, question, lifts) }
  claim budget <= old budget
  claim guesses() == old budget - budget
  claim if result is none { budget == 0 }
  claim never panics
  claim terminates

  trouble_of = label_troubles(question, lifts)
  var left = Set.of(trouble_of).keys(), fixes = List<Fix>()
  trouble_count = left.size
  var batch_size = trouble_count
  while not left.is_empty() {
    invariant left.all_distinct(trouble => trouble) and (batch_size > 0 or left.is_empty())
    invariant every fix in fixes { fix.is_right(question, lifts) }

    // Each rule is either in just one fix, or in a trouble that's left.
    invariant have_no_rule_twice(fixes)
    invariant every number, trouble in trouble_of { has_rule(fixes, number) != left.has(trouble) }
    decreases left.size

    batch = left.first_items(batch_size)
    rules = rules_in(batch, trouble_of)
    outcome = if fixes.is_empty() {
      Outcome.stuck(first)
    } else {
      try_without_lifts(question, proof_only(lifts), rules, edit budget)
    }

    match take outcome {
      :finished(people) => {
        fixes.push(Fix.without_lifts(rules, people))
        left.remove_range(0, batch.size)
        batch_size = usual_batch_size(trouble_count)
      }
      :stuck(cause) => {
        // Any trouble would be right. One that's in the dead end is likely to need a lift.
        at = batch.find_where(trouble => cause.rules.any(rule => trouble_of[rule] == trouble))
          else 0
        own_rules = rules_in([left[at]], trouble_of)
        fixes.push(try fix_trouble(question, lifts, own_rules, cause, edit budget))
        _ = left.remove(at)
        batch_size = batch_size_after_dead_end(batch_size)
      }
      :out_of_budget => return none
    }
  }

  fixes
}

// Small batches take many searches, and a large one that's stuck wastes the guesses that it made
// for its easy troubles. A square root keeps both the number of batches and their size low.
fn usual_batch_size(trouble_count: Size) -> Size {
  claim result > 0 or trouble_count == 0

  trouble_count.isqrt()
}

// Where one trouble needed lifts, the next may too. A square root brings the whole case down to the
// usual size, and that down to 1 within a few more dead ends, after which no guess is wasted.
fn batch_size_after_dead_end(batch_size: Size) -> Size {
  claim result > 0 or batch_size == 0

  batch_size.isqrt()
}

// Returns the question as it would be if the case had only these rules.
fn with_only(question: Question, lifts: ProofOnly<[Lift]>, rules: BitSet) -> Question {
  proved require question.is_in_order()
  claim is_share_of(result, question, rules, lifts)

  alone = Question { ..question, roster: Frozen.of(question.roster.with_only(rules)) }
  proof share_of_whole(question, alone, lifts, rules)
  alone
}

// Looks ahead under just these rules, with no lifts.
fn try_without_lifts(
  question: Question,
  lifts: ProofOnly<[Lift]>,
  rules: BitSet,
  edit budget: Size,
) -> Outcome {
  proved require question.is_in_order()
  claim is_outcome_for(result, rules, question, lifts)
  claim budget <= old budget
  claim guesses() == old budget - budget
  claim if result is :out_of_budget { budget == 0 }

  alone = with_only(question, lifts, rules)
  alone.look_ahead(alone.roster.rule_numbers(), edit budget)
}

// Finds the fewest lifts for some rules. A dead end that involves no others saves a search.
fn fix_trouble(
  question: Question,
  lifts: [Lift],
  take rules: BitSet,
  cause: Cause,
  edit budget: Size,
) -> Fix? {
  proved require question.is_in_order() and are_in_order(lifts, question)
  proved require question.is_stranded_by(cause) and is_apart(rules, question, lifts)
  claim if result is some(found) {
    found.is_right(question, lifts) and identical(found.rules, old rules)
  }

  claim budget <= old budget
  claim guesses() == old budget - budget
  claim if result is none { budget == 0 }

  alone = with_only(question, proof_only(lifts), rules)
  var hunt = Hunt {}
  if cause.rules.all(rule => rules.has(rule)) {
    proof lifted_outcome(alone, lifts, [], alone.excuses, cause.rules, :stuck(cause))
    hunt.needs.push(need_behind(alone, lifts, [], cause, edit budget))
  }

  solution = try hunt.fewest(alone, lifts, edit budget)
  Fix { rules, solution, hunt }
}

// Takes each step's person from the fix that has its rules.
fn combine(
  question: Question,
  lifts: ProofOnly<[Lift]>,
  twins: ProofOnly<[List<Size>]>,
  fixes: [Fix],
) -> Solution {
  proved require question.is_in_order() and are_twins(twins, question) and not fixes.is_empty()
  proved require fix_all(fixes, question, lifts)
  claim result.is_smallest(question, lifts)
  claim if doubles_up(result.people, twins)
      and every fix in fixes { fix.is_spread_if_possible(twins, question, lifts) } {
    must_double_up(result.chosen.size, twins, question, lifts)
  }

  var chosen = List<Size>(), people = copy fixes[0].solution.people
  for at, fix in fixes {
    invariant question.roster.offers(people) and people.get(question.step) == question.person
    invariant every earlier in fixes[..at] { earlier.is_kept_in(chosen, people, question) }
    invariant every lift in chosen { lift < lifts.size }
    invariant every other: Solution {
      if other.solves(question, lifts) {
        chosen.size <= other.chosen.count(lift => is_lift_in(fixes[..at], lift, lifts))
      }
    }

    invariant every earlier in fixes[..at], other: Solution {
      if other.solves(question, lifts)
          and not doubles_up(other.people, twins)
          and earlier.cannot_spread(twins, question, lifts) {
        chosen.size < other.chosen.count(lift => is_lift_in(fixes[..at], lift, lifts))
      }
    }

    chosen.extend(fix.solution.chosen)
    spec before = people
    fix.put_people(question.roster, edit people)
    proof one_more_fix(question, lifts, twins, fixes, at)
    proof earlier_fixes_hold(question, lifts, fixes, at, before, people)
  }

  whole = Solution { chosen: chosen.sorted(), people }
  proof fixes_solve(question, lifts, fixes, whole)
  proof fixes_are_spread(question, lifts, twins, fixes, whole.people)
  whole
}

// Gives the steps of the fix's rules to its people.
fn Fix.put_people(self, roster: Roster, edit people: List<Size>) {
  proved require roster.offers(people)
    and roster.offers(@solution.people)
    and is_below(@rules, roster.rules.size)
  claim people.size == old people.size
  claim every step, person in people {
    person == if @names(roster, Size(step)) { @solution.people[step] } else { (old people)[step] }
  }

  steps = @rules.list().flat_map(number => roster.rules[number].steps)
  prove every step: Size { steps.has(step) == @names(roster, step) }
  for at, step in steps {
    invariant every other, person in people {
      person
        == if steps[..at].has(Size(other)) { @solution.people[other] } else { (old people)[other] }
    }

    people[step] = @solution.people[step]
  }
}

// Gives each rule a number, which is the same for the rules of one trouble.
fn label_troubles(question: Question, lifts: [Lift]) -> List<Size> {
  proved require question.is_in_order() and are_in_order(lifts, question)
  claim result.size == question.roster.rules.size
  claim every a in 0..result.size, b in 0..result.size {
    if are_tied(a, b, question, lifts) { result[a] == result[b] }
  }

  claim never panics

  knots = knots_of(question, lifts)
  var tied = UnionFind.new()
  for number, steps in knots {
    for next, step in steps {
      invariant every earlier in knots[..number], other in earlier {
        tied.smallest_in_set(other) == tied.smallest_in_set(earlier[0])
      }

      invariant every other in steps[..next] {
        tied.smallest_in_set(other) == tied.smallest_in_set(steps[0])
      }

      _ = tied.union(steps[0], step)
    }
  }

  // A rule that has no knots is a trouble by itself.
  labels = tied.labels(question.roster.step_count)
  List.filled_by(knots.size, number => {
    if knots[number].first() is some(step) { labels[step] } else { Size(labels.size + number) }
  })
}

// Returns, for each rule, the steps through which it may be tied to others.
fn knots_of(question: Question, lifts: [Lift]) -> List<List<Size>> {
  proved require question.is_in_order() and are_in_order(lifts, question)
  claim result.size == question.roster.rules.size
  claim every steps in result, step in steps { step < question.roster.steps.size }
  claim every a in 0..result.size, b in 0..result.size {
    if a != b and are_tied(a, b, question, lifts) {
      any step in result[a] { result[b].has(step) }
    }
  }

  var knots = question.roster.rules.map(rule => choices_among(rule.steps, question))
  for at, lift in lifts {
    invariant has_knots_for(knots, question, lifts[..at])

    if lift.rules.size == 1 { continue }
    for next, number in lift.rules {
      invariant has_knots_for(knots, question, lifts[..at])
      invariant every other in lift.rules[..next] { knots[other].has(lift.step) }

      knots[number].push(lift.step)
    }
  }

  knots
}

// Returns those of the steps that could go to several people.
fn choices_among(steps: [Size], question: Question) -> List<Size> {
  proved require every step in steps { step < question.roster.step_count }
  claim every step in result { step < question.roster.steps.size }
  claim every step in steps {
    if has_a_choice(question, step) { result.has(step) }
  }

  steps.filter(step => step != question.step and has_several(question.roster.options[step]))
}

fn rules_in(troubles: [Size], trouble_of: [Size]) -> BitSet {
  claim are_rules_in(result, troubles, trouble_of)

  wanted = BitSet.of(troubles)
  var rules = BitSet.new()
  for number, trouble in trouble_of {
    if wanted.has(trouble) { rules.add(number) }
  }

  rules
}
