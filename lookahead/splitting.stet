// Looks ahead in a case that has waivers, by splitting it into cases that have none.
//
// An excuse that's for only some of its step's options splits the case in two. Either it's *used*,
// and the step goes to one of its people and leaves the rule, or the step goes to someone else and
// stays. Each excuse is used until a dead end is blamed on that. So the waivers that have no part
// in a dead end are never tried both ways, and those that are all needed take just one search.

import bitset { BitSet }
import ./puzzle { Cause, Puzzle }
import ./roster { Excuse, Roster }
import ./search { Outcome }

// Some steps that can't all be filled under some rules, while all of the excuses in `used` are
// used.
type Lesson { steps: BitSet, rules: BitSet, used: BitSet }

// The excuses that have been given up, by their positions. Each has the lesson that says why, which
// leaves the excuse itself out of `used`.
type GivenUp = Map<Size, Lesson>

// Looks ahead from `person` taking `step`, under the rules that have these numbers.
pub fn look_ahead(
  roster: Roster,
  excuses: [Excuse],
  rules: [Size],
  step: Size,
  person: Size,
  edit budget: Size,
) -> Outcome {
  if excuses.is_empty() {
    return search.look_ahead(roster, Puzzle.new(roster, rules), step, person, edit budget)
  }

  var given_up = GivenUp()
  loop {
    (options, splits) = split(roster, excuses, given_up, step, person)
    case = roster.narrowed(options, excuses)
    outcome = search.look_ahead(case, Puzzle.new(case, rules), step, person, edit budget)
    :stuck(cause) = outcome else return outcome
    var lesson = learn(cause, excuses, splits, given_up)
    last = lesson.used.last()
      else return :stuck(Cause { steps: lesson.steps.list(), rules: lesson.rules.list() })

    // An excuse gets another chance if it was given up for this one's sake. That could go on for a
    // long time, so it counts as a guess.
    if given_up.any((_, earlier) => earlier.used.has(last)) {
      if budget == 0 { return :out_of_budget }
      spend(edit budget)
      given_up.retain((_, earlier) => not earlier.used.has(last))
    }

    lesson.used.remove(last)
    given_up[last] = lesson
  }
}

// Narrows each step's options until every excuse is for all of them or for none. Also returns the
// positions of the excuses that narrowed any.
fn split(
  roster: Roster,
  excuses: [Excuse],
  given_up: GivenUp,
  step: Size,
  person: Size,
) -> (List<BitSet>, List<Size>) {
  var options = copy roster.options, splits = List<Size>()
  options[step].retain_all(BitSet.of([person]))
  for at, excuse in excuses {
    edit people = options[excuse.step]
    if excuse.people.has_all(people) or not excuse.people.has_any(people) { continue }
    splits.push(at)
    if given_up.has(at) {
      people.remove_all(excuse.people)
    } else {
      people.retain_all(excuse.people)
    }
  }

  (options, splits)
}

// Adds to a dead end's cause whatever narrowed its steps' options.
fn learn(cause: Cause, excuses: [Excuse], splits: [Size], given_up: GivenUp) -> Lesson {
  steps = BitSet.of(cause.steps)
  var lesson = Lesson { steps, rules: BitSet.of(cause.rules), used: BitSet.new() }
  for at in splits {
    if not steps.has(excuses[at].step) { continue }
    if given_up.get(at) is some(earlier) {
      lesson.steps.add_all(earlier.steps)
      lesson.rules.add_all(earlier.rules)
      lesson.used.add_all(earlier.used)
    } else {
      lesson.used.add(at)
    }
  }

  lesson
}

// Pays for a guess about waivers.
pub fn spend(edit budget: Size) {
  proved require budget > 0

  budget -= 1
}

// How many guesses have been made, about people or about waivers.
pub spec fn guesses() -> Int { search.guesses() + spend.calls.size }
