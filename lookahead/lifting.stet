// Finds the fewest further waivers that would let a case be finished.
//
// A *lift* is a waiver whose person isn't chosen yet. Each dead end gives a *need*: some lifts, of
// which any answer has to have one. The search tries only the sets of lifts that meet every need so
// far, and the smallest first, so the first that finishes the case is as small as any.

import bitset { BitSet }
import ./puzzle { Cause }
import ./roster { Excuse }
import ./search { Outcome }
import ./splitting { Question, spend }

// Frees a step from these rules, whoever takes it.
pub data Lift { step: Size, rules: List<Size> }

// `freed` holds the positions of the lifts, and each step's person.
pub type Relief = freed(chosen: List<Size>, people: List<Size>) | stuck(Cause) | out_of_budget

// Stands for the sets of lifts that have all of `chosen`, and none of `refused`.
type Branch { chosen: List<Size> = [], refused: BitSet = BitSet.new() }

// `firm` has the numbers of the rules that can't be lifted. A dead end involves only those.
pub fn look_ahead(question: Question, lifts: [Lift], firm: [Size], edit budget: Size) -> Relief {
  cause = match take question.look_ahead(question.roster.rule_numbers(), edit budget) {
    :finished(people) => return :freed([], people)
    :stuck(cause) => cause
    :out_of_budget => return :out_of_budget
  }

  if cause.rules.all(rule => firm.has(rule)) { return :stuck(cause) }
  match take question.look_ahead(firm, edit budget) {
    :finished(_) => fewest(question, lifts, cause, edit budget)
    :stuck(firm_cause) => :stuck(firm_cause)
    :out_of_budget => :out_of_budget
  }
}

// Each round tries the sets that are one larger than the last round's.
fn fewest(question: Question, lifts: [Lift], first: Cause, edit budget: Size) -> Relief {
  var needs: List<BitSet> = [need_behind(question, lifts, [], first, edit budget)]
  var limit = 0, branches = List<Branch>()
  while budget > 0 {
    branch = branches.pop() else {
      spend(edit budget)
      limit += 1
      branches.push(Branch {})
      continue
    }

    unmet = branch.unmet(needs)
    if branch.chosen.size + count_apart(unmet) > limit { continue }
    spend(edit budget)
    if unmet.first() is some(need) {
      branches.append(branch.ways_to_meet(need))
      continue
    }

    match take with_lifts(
      question,
      lifts,
      branch.chosen,
      question.roster.rule_numbers(),
      edit budget,
    ) {
      :finished(people) => return :freed(branch.chosen.sorted(), people)
      :stuck(cause) => needs.push(need_behind(question, lifts, branch.chosen, cause, edit budget))
      :out_of_budget => break
    }

    branches.push(branch)
  }

  :out_of_budget
}

// Returns the lifts that could still meet each need that isn't met yet, with the fewest first.
fn Branch.unmet(self, needs: [BitSet]) -> List<BitSet> {
  var unmet = needs.filter(need => not @chosen.any(lift => need.has(lift)))
  for edit need in unmet { need.remove_all(@refused) }
  unmet.sort_by_int(need => need.count())
  unmet
}

// Counts some needs that have no lift in common, so that each takes one of its own.
fn count_apart(needs: [BitSet]) -> Size {
  var taken = BitSet.new(), count = 0
  for need in needs {
    if need.has_any(taken) { continue }
    taken.add_all(need)
    count += 1
  }

  count
}

// Returns a branch for each of a need's lifts. Each refuses the lifts of those that come before it.
// The last is tried first, so a rule is waived on its later steps if the earlier would do no
// better.
fn Branch.ways_to_meet(self, need: BitSet) -> List<Branch> {
  var ways = List<Branch>(), refused = copy @refused
  refused.add_all(need)
  for lift in need.list() {
    refused.remove(lift)
    ways.push(Branch { chosen: @chosen + [lift], refused })
  }

  ways
}

// Returns the need behind a dead end that the chosen lifts ran into. A cause may have many steps
// that aren't at fault, as under one same-person rule. So this grants each lift in turn, and leaves
// it out if the case is still stuck before any guess.
fn need_behind(
  question: Question,
  lifts: [Lift],
  chosen: [Size],
  cause: Cause,
  edit budget: Size,
) -> BitSet {
  var need = touching(lifts, chosen, cause)
  for lift in need.list() {
    if budget == 0 { break }
    if not need.has(lift) { continue }
    spend(edit budget)
    granted = need.complement(lifts.size).list() + [lift]
    var no_guesses: Size = 0
    if with_lifts(question, lifts, granted, cause.rules, edit no_guesses) is :stuck(smaller) {
      need = touching(lifts, granted, smaller)
    }
  }

  need
}

// Returns the lifts that weren't granted, and that would free a cause's step from one of its rules.
fn touching(lifts: [Lift], granted: [Size], cause: Cause) -> BitSet {
  (steps, rules) = (BitSet.of(cause.steps), BitSet.of(cause.rules))
  var need = BitSet.new()
  for at, lift in lifts {
    if steps.has(lift.step) and lift.rules.any(rule => rules.has(rule)) { need.add(at) }
  }

  need.remove_all(BitSet.of(granted))
  need
}

fn with_lifts(
  question: Question,
  lifts: [Lift],
  granted: [Size],
  rules: [Size],
  edit budget: Size,
) -> Outcome {
  var excuses = copy question.excuses
  for at in granted {
    step = lifts[at].step
    for rule in lifts[at].rules {
      excuses.push(Excuse { rule, step, people: question.roster.options[step] })
    }
  }

  Question { ..question, excuses }.look_ahead(rules, edit budget)
}
