// Looks ahead in a case that has waivers, by splitting it into cases that have none.
//
// An excuse that's for only some of its step's options splits the case in two. Either it's *used*,
// and the step goes to one of its people and leaves the rule, or the step goes to someone else and
// stays. Such an excuse is kept spare until a dead end has its rule and its step, so one that isn't
// needed costs nothing. Then it's used until a dead end is blamed on that, so those that a panel
// needs together take just one more search.

import bitset { BitSet }
import ./puzzle { Cause, Puzzle }
import ./roster { Excuse, Roster }
import ./search { Outcome }

// Whether the case can be finished after `person` takes `step`.
pub data Question { roster: read Roster, excuses: [Excuse], step: Size, person: Size }

// Some steps that can't all be filled under some rules, while all of the excuses in `used` are
// used.
type Lesson { steps: BitSet, rules: BitSet, used: BitSet }

// The excuses that have been given up, by their positions. Each has the lesson that says why, which
// leaves the excuse itself out of `used`.
type GivenUp = Map<Size, Lesson>

// How one search ended. `blamed` has the dead end's steps whose options were split.
type Attempt = finished(List<Size>) | stuck(lesson: Lesson, blamed: BitSet) | out_of_budget

// Looks ahead under the rules that have these numbers.
pub fn Question.look_ahead(self, rules: [Size], edit budget: Size) -> Outcome {
  var tried = List<Excuse>(), spare = List<Excuse>()
  for excuse in @excuses {
    if excuse.step == @step {
      if excuse.people.has(@person) { tried.push(excuse) }
    } else if excuse.people.has_all(@roster.options[excuse.step]) {
      tried.push(excuse)
    } else {
      spare.push(excuse)
    }
  }

  loop {
    // If the case is too hard without the spare excuses, this leaves something to try them with. An
    // easy case still gets a guess for each step.
    held = if spare.is_empty() { 0 } else { min(budget / 2, max(budget - @roster.step_count, 0)) }
    budget -= held
    outcome = Question { ..self, excuses: tried }.try_splits(rules, edit budget)
    budget += held
    if not spare.any(excuse => could_change(excuse, outcome)) { return outcome }
    tried.append(spare.filter(excuse => could_change(excuse, outcome)))
    spare.retain(excuse => not could_change(excuse, outcome))
  }
}

fn could_change(excuse: Excuse, outcome: Outcome) -> Bool {
  match outcome {
    :finished(_) => false
    :stuck(cause) => cause.rules.has(excuse.rule) and cause.steps.has(excuse.step)
    :out_of_budget => true
  }
}

// Uses every excuse, and gives them up one at a time until the case can be finished.
fn Question.try_splits(self, rules: [Size], edit budget: Size) -> Outcome {
  if @excuses.is_empty() {
    return search.look_ahead(@roster, Puzzle.new(@roster, rules), @step, @person, edit budget)
  }

  every_step = BitSet.new().complement(@roster.step_count)
  var given_up = GivenUp()
  loop {
    before = budget
    var lesson = match take @attempt(rules, every_step, given_up, edit budget) {
      :finished(people) => return :finished(people)
      // A dead end that took no guesses is cheaper to meet again than to widen.
      :stuck(found, _) if budget == before => found
      :stuck(found, blamed) => @widen(found, blamed, given_up, edit budget)
      :out_of_budget => return :out_of_budget
    }

    last = lesson.used.last()
      else return :stuck(Cause { steps: lesson.steps.list(), rules: lesson.rules.list() })

    // An excuse gets another chance if it was given up for this one's sake. That could go on for a
    // long time, so it counts as a guess.
    if given_up.any((_, earlier) => earlier.used.has(last)) {
      if budget == 0 { return :out_of_budget }
      spend(edit budget)
      given_up.retain((_, earlier) => not earlier.used.has(last))
    }

    lesson.used.remove(last)
    given_up[last] = lesson
  }
}

// Leaves each blamed step unsplit in turn, and keeps it so if the case is still stuck. Otherwise a
// panel that's short anyway would be tried with every combination of the waivers on its seats.
fn Question.widen(
  self,
  take found: Lesson,
  take blamed: BitSet,
  given_up: GivenUp,
  edit budget: Size,
) -> Lesson {
  for step in blamed.list() {
    if found.used.count() <= 1 { break }
    if not blamed.remove(step) { continue }
    match take @attempt(found.rules.list(), blamed, given_up, edit budget) {
      :stuck(wider, fewer) => (found, blamed) = (wider, fewer)
      else => blamed.add(step)
    }
  }

  found
}

// Searches once, splitting just these steps. Any other step leaves each rule that might excuse it,
// which can only make the case easier.
fn Question.attempt(
  self,
  rules: [Size],
  steps: BitSet,
  given_up: GivenUp,
  edit budget: Size,
) -> Attempt {
  (options, splits) = @split(BitSet.of(rules), steps, given_up)
  case = @roster.narrowed(options, @excuses)
  match take search.look_ahead(case, Puzzle.new(case, rules), @step, @person, edit budget) {
    :finished(people) => :finished(people)
    :stuck(cause) => {
      blamed = splits.filter(at => cause.steps.has(@excuses[at].step))
      :stuck(learn(cause, blamed, given_up), BitSet.of(blamed.map(at => @excuses[at].step)))
    }
    :out_of_budget => :out_of_budget
  }
}

// Narrows these steps' options until each excuse from these rules is for all of them or for none.
// Also returns the positions of the excuses that narrowed any.
fn Question.split(
  self,
  rules: BitSet,
  steps: BitSet,
  given_up: GivenUp,
) -> (List<BitSet>, List<Size>) {
  var options = copy @roster.options, splits = List<Size>()
  options[@step].retain_all(BitSet.of([@person]))
  for at, excuse in @excuses {
    if not rules.has(excuse.rule) or not steps.has(excuse.step) { continue }
    edit people = options[excuse.step]
    if excuse.people.has_all(people) or not excuse.people.has_any(people) { continue }
    splits.push(at)
    if given_up.has(at) {
      people.remove_all(excuse.people)
    } else {
      people.retain_all(excuse.people)
    }
  }

  (options, splits)
}

// Adds to a dead end's cause the reasons for the splits that narrowed its steps' options.
fn learn(cause: Cause, splits: [Size], given_up: GivenUp) -> Lesson {
  var lesson = Lesson {
    steps: BitSet.of(cause.steps),
    rules: BitSet.of(cause.rules),
    used: BitSet.new(),
  }

  for at in splits {
    if given_up.get(at) is some(earlier) {
      lesson.steps.add_all(earlier.steps)
      lesson.rules.add_all(earlier.rules)
      lesson.used.add_all(earlier.used)
    } else {
      lesson.used.add(at)
    }
  }

  lesson
}

// Pays for a guess about waivers.
pub fn spend(edit budget: Size) {
  proved require budget > 0

  budget -= 1
}

// How many guesses have been made, about people or about waivers.
pub spec fn guesses() -> Int { search.guesses() + spend.calls.size }
