// Looks ahead in a case that has waivers, by splitting it into cases that have none.
//
// An excuse that's for only some of its step's options splits the case in two. Either it's *used*,
// and the step goes to one of its people and leaves the rule, or the step goes to someone else and
// stays. Such an excuse is kept spare until a dead end has its rule and its step, so one that isn't
// needed costs nothing. Then it's used until a dead end is blamed on that, so those that a panel
// needs together take just one more search.

import bitset { BitSet }
import ./puzzle { Cause, Puzzle }
import ./roster { Excuse, Plan, Roster, is_below, is_excused }
import ./search { Outcome }

part proofs/splits

// Whether the case can be finished after `person` takes `step`. The roster is frozen so that
// questions can share one, and a narrower question can have its own.
pub data Question { roster: Frozen<Roster>, excuses: [Excuse], step: Size, person: Size }

// Some steps that can't all be filled under some rules, while all of the excuses in `used` are
// used.
type Lesson { cause: Cause, used: BitSet }

// The excuses that have been given up, by their positions. Each has the lesson that says why, which
// leaves the excuse itself out of `used`.
type GivenUp = Map<Size, Lesson>

// How one search ended. `blamed` has the dead end's steps whose options were split.
type Attempt = finished(List<Size>) | stuck(lesson: Lesson, blamed: BitSet) | out_of_budget

// Looks ahead under the rules that have these numbers.
pub fn Question.look_ahead(self, rules: [Size], edit budget: Size) -> Outcome {
  proved require @is_in_order() and every number in rules { number < @roster.rules.size }
  claim @is_right(result, rules)
  claim budget <= old budget
  claim guesses() == old budget - budget
  claim if result is :out_of_budget { budget == 0 }
  claim never panics
  claim terminates

  var tried = List<Excuse>(), spare = List<Excuse>()
  for at, excuse in @excuses {
    invariant @is_shared_out(@excuses[..at], tried, spare)

    if excuse.step == @step {
      if excuse.people.has(@person) { tried.push(excuse) }
    } else if excuse.people.has_all(@roster.options[excuse.step]) {
      tried.push(excuse)
    } else {
      spare.push(excuse)
    }
  }

  loop {
    invariant @is_shared_out(@excuses, tried, spare)
    decreases spare.size

    // If the case is too hard without the spare excuses, this leaves something to try them with. An
    // easy case still gets a guess for each step.
    held = if spare.is_empty() { 0 } else { min(budget / 2, max(budget - @roster.step_count, 0)) }
    before = budget
    budget -= held
    outcome = Question { ..self, excuses: tried }.try_splits(rules, edit budget)
    budget += held
    if not spare.any(excuse => could_change(excuse, outcome)) {
      proof nothing_spare_matters(self, tried, spare, rules, outcome)
      return outcome
    }

    // Starting again for each trouble's excuses could use up the budget, so the last start that it
    // can afford has them all.
    is_last = budget < before and budget / 2 < @roster.step_count
    tried.append(spare.filter(excuse => is_last or could_change(excuse, outcome)))
    spare.retain(excuse => not (is_last or could_change(excuse, outcome)))
  }
}

// Looks ahead in a case that has no excuses, whose puzzle may serve many questions.
pub fn Question.search_whole(self, puzzle: Puzzle, edit budget: Size) -> Outcome {
  proved require @is_in_order() and @excuses.is_empty() and puzzle.follows_from(@roster)
  claim if result is :stuck(cause) {
    @is_stranded_by(cause) and every rule in cause.rules { puzzle.mentions(rule) }
  }

  claim if result is :finished(people) and puzzle.enforces_all(@roster) { @is_answered_by(people) }
  claim budget <= old budget
  claim guesses() == old budget - budget
  claim if result is :out_of_budget { budget == 0 }

  outcome = search.solve(@roster, puzzle, @step, @person, edit budget)
  proof searched_whole(self, outcome)
  outcome
}

fn could_change(excuse: Excuse, outcome: Outcome) -> Bool {
  match outcome {
    :finished(_) => false
    :stuck(cause) => cause.rules.has(excuse.rule) and cause.steps.has(excuse.step)
    :out_of_budget => true
  }
}

// Uses every excuse, and gives them up one at a time until the case can be finished.
fn Question.try_splits(self, rules: [Size], edit budget: Size) -> Outcome {
  proved require @is_in_order() and every number in rules { number < @roster.rules.size }
  claim @is_right(result, rules)
  claim budget <= old budget
  claim guesses() == old budget - budget
  claim if result is :out_of_budget { budget == 0 }
  claim never panics
  claim terminates

  if @excuses.is_empty() {
    return @search_whole(Puzzle.new(@roster, rules), edit budget)
  }

  every_step = BitSet.new().complement(@roster.step_count)
  var given_up = GivenUp()
  loop {
    invariant @is_justified(given_up, rules) and given_up.size <= @excuses.size
    invariant guesses() == old budget - budget
    decreases (budget, @excuses.size - given_up.size)

    before = budget
    var lesson = match take @attempt(rules, every_step, given_up, proof_only(rules), edit budget) {
      :finished(people) => return :finished(people)
      // A dead end that took no guesses is cheaper to meet again than to generalize.
      :stuck(found, _) if budget == before => found
      :stuck(found, blamed) => @generalize(found, blamed, given_up, proof_only(rules), edit budget)
      :out_of_budget => return :out_of_budget
    }

    last = lesson.used.list().last() else return :stuck(lesson.cause)

    // An excuse gets another chance if it was given up for this one's sake. That could go on for a
    // long time, so it counts as a guess.
    if given_up.any((_, earlier) => earlier.used.has(last)) {
      if budget == 0 { return :out_of_budget }
      spend(edit budget)
      given_up.retain((_, earlier) => not earlier.used.has(last))
    }

    lesson.used.remove(last)
    given_up[last] = lesson
    proof pigeonhole_in_range(given_up.keys(), at => at, 0, @excuses.size)
  }
}

// Leaves each blamed step unsplit in turn, and keeps it so if the case is still stuck. Otherwise a
// panel that's short anyway would be tried with every combination of the waivers on its seats.
fn Question.generalize(
  self,
  take found: Lesson,
  take blamed: BitSet,
  given_up: GivenUp,
  all_rules: ProofOnly<[Size]>,
  edit budget: Size,
) -> Lesson {
  proved require @is_in_order() and @is_justified(given_up, all_rules)
  proved require @is_true(found) and @is_current(found, all_rules, given_up)
  claim @is_true(result) and @is_current(result, all_rules, given_up)
  claim budget <= old budget
  claim guesses() == old budget - budget

  for step in blamed.list() {
    if found.used.count() <= 1 { break }
    if not blamed.remove(step) { continue }
    match take @attempt(found.cause.rules, blamed, given_up, all_rules, edit budget) {
      :stuck(general, fewer) => (found, blamed) = (general, fewer)
      else => blamed.add(step)
    }
  }

  found
}

// Searches once, splitting just these steps. Any other step leaves each rule that might excuse it,
// which can only make the case easier.
fn Question.attempt(
  self,
  rules: [Size],
  steps: BitSet,
  given_up: GivenUp,
  all_rules: ProofOnly<[Size]>,
  edit budget: Size,
) -> Attempt {
  proved require @is_in_order() and @is_justified(given_up, all_rules)
  proved require every number in rules { number < @roster.rules.size and all_rules.has(number) }
  claim if result is :stuck(lesson, _) {
    @is_true(lesson) and @is_current(lesson, all_rules, given_up)
  }

  claim if result is :finished(people)
      and @has_every_rule(rules)
      and every step in 0..@roster.step_count { steps.has(step) } {
    @is_answered_by(people)
  }

  claim budget <= old budget
  claim guesses() == old budget - budget
  claim if result is :out_of_budget { budget == 0 }

  (options, splits) = @split(BitSet.of(rules), steps, given_up)
  case = @roster.narrowed(options, @excuses)
  puzzle = Puzzle.new(case, rules)
  match take search.solve(case, puzzle, @step, @person, edit budget) {
    :finished(people) => {
      prove every excuse in @excuses {
        if @has_every_rule(rules) { rules.has(excuse.rule) }
      }

      proof filled_split(self, case, people)
      :finished(people)
    }
    :stuck(cause) => {
      proof stuck_split(self, case, cause)
      blamed = splits.filter(at => cause.steps.has(@excuses[at].step))
      :stuck(
        @learn(cause, blamed, given_up, all_rules),
        BitSet.of(blamed.map(at => @excuses[at].step)),
      )
    }
    :out_of_budget => :out_of_budget
  }
}

// Narrows these steps' options until each excuse from these rules is for all of them or for none.
// Also returns the positions of the excuses that narrowed any.
fn Question.split(
  self,
  rules: BitSet,
  steps: BitSet,
  given_up: GivenUp,
) -> (List<BitSet>, List<Size>) {
  proved require @is_in_order()
  claim @roster.offers_all(result.0) and @explains(result.0, result.1, given_up)
  claim every at in result.1 { at < @excuses.size }
  claim every excuse in @excuses {
    if rules.has(excuse.rule) and steps.has(excuse.step) { is_settled(excuse, result.0) }
  }

  var options = copy @roster.options, splits = List<Size>()
  options[@step].retain_all(BitSet.of([@person]))
  for at, excuse in @excuses {
    if not rules.has(excuse.rule) or not steps.has(excuse.step) { continue }
    edit people = options[excuse.step]
    if excuse.people.has_all(people) or not excuse.people.has_any(people) { continue }
    splits.push(at)
    if given_up.has(at) {
      people.remove_all(excuse.people)
    } else {
      people.retain_all(excuse.people)
    }
  }

  (options, splits)
}

// Adds to a dead end's cause the reasons for the splits that narrowed its steps' options.
fn Question.learn(
  self,
  cause: Cause,
  splits: [Size],
  given_up: GivenUp,
  all_rules: ProofOnly<[Size]>,
) -> Lesson {
  proved require @is_in_order()
    and @is_justified(given_up, all_rules)
    and every at in splits { at < @excuses.size }
  proved require cause.is_within(@roster) and cause.has_only(all_rules)
  claim @is_current(result, all_rules, given_up)
  claim every plan: Plan {
    if @survives(plan, result) {
      @gets_past(plan, cause) and every at in splits { @uses(plan, at) != given_up.has(at) }
    }
  }

  var lesson = Lesson { cause, used: BitSet.new() }
  for at in splits {
    invariant @is_current(lesson, all_rules, given_up)

    if given_up.get(at) is some(earlier) {
      spec before = lesson
      lesson.cause = lesson.cause.joined(earlier.cause)
      lesson.used.add_all(earlier.used)
      proof more_to_survive(self, before, lesson)
      proof more_to_survive(self, earlier, lesson)
    } else {
      lesson.used.add(at)
    }
  }

  lesson
}

// Pays for a guess about waivers.
pub fn spend(edit budget: Size) {
  proved require budget > 0

  budget -= 1
}

// How many guesses have been made, about people or about waivers.
pub spec fn guesses() -> Int { search.guesses() + spend.calls.size }

pub spec fn Question.is_in_order(self) -> Bool {
  @step < @roster.step_count and @roster.admits(@excuses) and @roster.has_distinct_steps()
}

pub spec fn Question.has_every_rule(self, rules: [Size]) -> Bool {
  every number in 0..@roster.rules.size { rules.has(Size(number)) }
}

// What's promised of looking ahead under these rules.
pub spec fn Question.is_right(self, outcome: Outcome, rules: [Size]) -> Bool {
  match outcome {
    :finished(people) => if @has_every_rule(rules) { @is_answered_by(people) }
    :stuck(cause) => @is_stranded_by(cause) and cause.has_only(rules)
    :out_of_budget => true
  }
}

// Whether the rule with this number lets `p` have the step `a` while `q` has `b`.
pub spec fn Question.keeps(self, number: Int, a: Size, b: Size, p: Size, q: Size) -> Bool {
  a == b
    or is_excused(@excuses, number, a, p)
    or is_excused(@excuses, number, b, q)
    or (@roster.rules.get(number) is some(rule) and @roster.may_pair(rule.kind, p, q))
}

// Whether giving the steps to these people finishes the case, with the person on the step.
pub spec fn Question.is_answered_by(self, people: [Size]) -> Bool {
  @roster.offers(people)
    and people.get(@step) == @person
    and every number, rule in @roster.rules, a in rule.steps, b in rule.steps {
      @keeps(number, a, b, people[a], people[b])
    }
}

pub spec fn Question.is_stranded_by(self, cause: Cause) -> Bool {
  cause.is_within(@roster) and every plan: Plan { not @gets_past(plan, cause) }
}

// Whether a plan has the person on the step, and fills a cause's steps under its rules.
pub spec fn Question.gets_past(self, plan: Plan, cause: Cause) -> Bool {
  plan.at(@step) == @person
    and (every step in cause.steps {
      step < @roster.step_count and @roster.options[step].has(plan.at(step))
    })
    and every number in cause.rules, a in cause.steps, b in cause.steps {
      if number < @roster.rules.size
          and @roster.rules[number].steps.has(a)
          and @roster.rules[number].steps.has(b) {
        @keeps(number, a, b, plan.at(a), plan.at(b))
      }
    }
}
