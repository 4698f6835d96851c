// Finds the fewest further waivers that would let a case be finished.
//
// A *lift* is a waiver whose person isn't chosen yet. Each dead end gives a *need*: some lifts, of
// which any answer has to have one. The search tries only the sets of lifts that meet every need so
// far, and the smallest first, so the first that finishes the case is as small as any.

import bitset { BitSet }
import graph { UnionFind }
import ./puzzle { Cause }
import ./roster { Excuse, Plan, Roster, has_several, has_two, is_below, is_excused }
import ./search { Outcome }
import ./splitting { Question, guesses, spend }

part doubling, troubles, proofs/lifts, proofs/troubles, proofs/twins

// Frees a step from these rules, whoever takes it.
pub data Lift { step: Size, rules: List<Size> }

// Some lifts, by their positions, and a person for each step.
pub data Solution { chosen: List<Size>, people: List<Size> }

pub type Relief = freed(Solution) | stuck(Cause) | out_of_budget

// Stands for the sets of lifts that have all of `chosen`, and none of `refused`.
type Branch { chosen: List<Size> = [], refused: BitSet = BitSet.new() }

// How far the search for the fewest lifts has got. No set that's smaller than `limit` will do, and
// those of that size that might are in `branches`.
type Hunt { needs: List<BitSet> = [], limit: Size = 0, branches: List<Branch> = [Branch {}] }

// `firm` has the numbers of the rules that can't be lifted. A dead end involves only those. `twins`
// has, for each rule, the steps on which nobody should double up.
pub fn find_relief(
  question: Question,
  lifts: [Lift],
  firm: [Size],
  twins: [List<Size>],
  edit budget: Size,
) -> Relief {
  proved require question.is_in_order() and are_in_order(lifts, question)
  proved require every number in firm { number < question.roster.rules.size }
  proved require are_twins(twins, question)
  claim if result is :freed(found) { found.is_smallest(question, lifts) }
  claim if result is :freed(found) and budget > 0 and doubles_up(found.people, twins) {
    must_double_up(found.chosen.size, twins, question, lifts)
  }

  claim if result is :stuck(cause) { question.is_stranded_by(cause) and cause.has_only(firm) }
  claim budget <= old budget
  claim guesses() == old budget - budget
  claim if result is :out_of_budget { budget == 0 }

  rules = question.roster.rule_numbers()
  var fixes: List<Fix> = match take question.look_ahead(rules, edit budget) {
    :finished(people) => [Fix.without_lifts(BitSet.of(rules), people)]
    :stuck(cause) if cause.rules.all(rule => firm.has(rule)) => return :stuck(cause)
    :stuck(cause) => match take question.look_ahead(firm, edit budget) {
      :finished(_) => fix_troubles(question, lifts, cause, edit budget) else return :out_of_budget
      :stuck(firm_cause) => return :stuck(firm_cause)
      :out_of_budget => return :out_of_budget
    }
    :out_of_budget => return :out_of_budget
  }

  prove fix_all(fixes, question, lifts) and not fixes.is_empty()
  spread_out(question, lifts, twins, edit fixes, edit budget)
  :freed(combine(question, proof_only(lifts), proof_only(twins), fixes))
}

// Returns none if the budget runs out. Each round tries the sets that are one larger than the last
// round's.
fn Hunt.fewest(edit self, question: Question, lifts: [Lift], edit budget: Size) -> Solution? {
  proved require question.is_in_order() and are_in_order(lifts, question)
  proved require @is_open(question, lifts) and @limit == 0
  claim @is_open(question, lifts)
  claim if result is some(found) { @has_found(found, question, lifts) }
  claim budget <= old budget
  claim guesses() == old budget - budget
  claim if result is none { budget == 0 }
  claim never panics
  claim terminates

  loop {
    invariant @is_open(question, lifts) and @limit <= old budget - budget
    invariant guesses() == old budget - budget
    decreases budget

    if @finish_round(question, lifts, edit budget) is some(found) { return found }
    if budget == 0 { return none }
    spend(edit budget)
    @limit += 1
    @branches.push(Branch {})
  }
}

// Tries the sets that are left in this round. One that finishes the case is left to be tried again.
fn Hunt.finish_round(edit self, question: Question, lifts: [Lift], edit budget: Size) -> Solution? {
  proved require question.is_in_order() and are_in_order(lifts, question)
  proved require @is_open(question, lifts)
  claim @is_open(question, lifts) and @limit == old @limit
  claim if result is some(found) { @has_found(found, question, lifts) }
  claim if result is none { budget == 0 or @branches.is_empty() }
  claim budget <= old budget
  claim guesses() == old budget - budget
  claim never panics
  claim terminates

  while budget > 0 and @branches.pop() is some(branch) {
    invariant @is_open(question, lifts) and @limit == old @limit
    decreases (budget, @branches.size)

    unmet = branch.unmet(@needs)
    fewest_more = count_apart(unmet)
    prove every solution: Solution {
      if solution.solves(question, lifts) and branch.covers(solution) {
        (every need in unmet { solution.meets(need) })
          and branch.chosen.size + fewest_more <= solution.chosen.size
      }
    } by {
      spec rest = Solution {
        ..solution,
        chosen: solution.chosen.filter(lift => not branch.chosen.has(lift)),
      }

      prove every need in unmet { solution.meets(need) and rest.meets(need) }
    }

    if branch.chosen.size + fewest_more > @limit { continue }
    spend(edit budget)
    if unmet.first() is some(need) {
      @branches.append(branch.ways_to_meet(need))
      continue
    }

    @branches.push(branch)
    rules = question.roster.rule_numbers()
    match take with_lifts(question, lifts, branch.chosen, rules, edit budget) {
      :finished(people) => return Solution { chosen: branch.chosen, people }
      :stuck(cause) => @needs.push(need_behind(question, lifts, branch.chosen, cause, edit budget))
      :out_of_budget => break
    }
  }

  none
}

// Returns the lifts that could still meet each need that isn't met yet, with the fewest first.
fn Branch.unmet(self, needs: [BitSet]) -> List<BitSet> {
  claim every left in result, lift in @chosen { not left.has(lift) }
  claim every left in result {
    any need in needs {
      every lift: Int {
        left.has(lift) == (need.has(lift) and not @refused.has(lift))
      }
    }
  }

  var unmet = needs.filter(need => not @chosen.any(lift => need.has(lift)))
  for edit need in unmet { need.remove_all(@refused) }
  unmet.sort_by_int(need => need.count())
  unmet
}

// Counts some needs that have no lift in common, so that each takes one of its own.
fn count_apart(needs: [BitSet]) -> Size {
  claim every solution: Solution {
    if every need in needs { solution.meets(need) } { result <= solution.chosen.size }
  }

  var taken = BitSet.new(), count = 0
  for need in needs {
    invariant every solution: Solution {
      if every other in needs { solution.meets(other) } {
        count <= solution.chosen.count(lift => taken.has(lift))
      }
    }

    if need.has_any(taken) { continue }
    taken.add_all(need)

    count += 1
  }

  count
}

// Returns a branch for each of a need's lifts. Each refuses the lifts of those that come before it.
// The last is tried first, so a rule is waived on its later steps if the earlier would do no
// better.
fn Branch.ways_to_meet(self, need: BitSet) -> List<Branch> {
  proved require every lift in @chosen { not need.has(lift) }
  claim every way in result, lift in way.chosen { @chosen.has(lift) or need.has(lift) }
  claim every solution: Solution {
    if @covers(solution) and solution.meets(need) {
      any way in result { way.covers(solution) }
    }
  }

  var ways = List<Branch>(), refused = copy @refused
  refused.add_all(need)
  listed = need.list()
  for next, lift in listed {
    invariant every other: Size {
      if refused.has(other) { @refused.has(other) or listed[next..].has(other) }
    }

    invariant every solution: Solution {
      if @covers(solution) and solution.meets(need) {
        (any way in ways { way.covers(solution) })
          or any other in listed[next..] { solution.chosen.has(other) }
      }
    }

    refused.remove(lift)
    way = Branch { chosen: @chosen + [lift], refused }
    prove every solution: Solution {
      if @covers(solution) and solution.chosen.has(lift) and not solution.meets(refused) {
        way.covers(solution)
      }
    } by {
      count_falls(
        solution.chosen,
        other => not @chosen.has(other),
        other => not way.chosen.has(other),
      )
    }

    ways.push(way)
  }

  ways
}

// Returns the need behind a dead end that the chosen lifts ran into. A cause may have many steps
// that aren't at fault, as under one same-person rule. So this grants each lift in turn, and leaves
// it out if the case is still stuck before any guess.
fn need_behind(
  question: Question,
  lifts: [Lift],
  chosen: [Size],
  cause: Cause,
  edit budget: Size,
) -> BitSet {
  proved require question.is_in_order() and are_in_order(lifts, question)
  proved require calls_for_more(cause, chosen, question, lifts)
  claim is_needed(result, question, lifts) and is_below(result, lifts.size)
  claim budget <= old budget
  claim guesses() == old budget - budget

  var need = touching(lifts, chosen, cause)
  for lift in need.list() {
    invariant is_needed(need, question, lifts) and is_below(need, lifts.size)

    if budget == 0 { break }
    if not need.has(lift) { continue }
    spend(edit budget)
    granted = need.complement(lifts.size).list() + [lift]
    var no_guesses: Size = 0
    if with_lifts(question, lifts, granted, cause.rules, edit no_guesses) is :stuck(smaller) {
      need = touching(lifts, granted, smaller)
    }
  }

  need
}

// Returns the lifts that weren't granted, and that would free a cause's step from one of its rules.
fn touching(lifts: [Lift], granted: [Size], cause: Cause) -> BitSet {
  claim every at: Size {
    result.has(at) == (touches(lifts, at, cause) and not granted.has(at))
  }

  (steps, rules) = (BitSet.of(cause.steps), BitSet.of(cause.rules))
  var need = BitSet.new()
  for at, lift in lifts {
    invariant every other: Size {
      need.has(other) == (other < at and touches(lifts, other, cause))
    }

    if steps.has(lift.step) and lift.rules.any(rule => rules.has(rule)) { need.add(at) }
  }

  need.remove_all(BitSet.of(granted))
  need
}

fn with_lifts(
  question: Question,
  lifts: [Lift],
  granted: [Size],
  rules: [Size],
  edit budget: Size,
) -> Outcome {
  proved require question.is_in_order() and are_in_order(lifts, question)
  proved require every at in granted { at < lifts.size }
  proved require every number in rules { number < question.roster.rules.size }
  claim if result is :stuck(cause) { calls_for_more(cause, granted, question, lifts) }
  claim if result is :finished(people) and question.has_every_rule(rules) {
    Solution { chosen: granted, people }.solves(question, lifts)
  }

  claim budget <= old budget
  claim guesses() == old budget - budget
  claim if result is :out_of_budget { budget == 0 }

  var excuses = copy question.excuses
  for next, at in granted {
    invariant grant(excuses, granted[..next], question, lifts)

    excuses.append(lifts[at].excuses(question.roster))
  }

  outcome = Question { ..question, excuses }.look_ahead(rules, edit budget)
  proof lifted_outcome(question, lifts, granted, excuses, rules, outcome)
  outcome
}

fn Lift.excuses(self, roster: Roster) -> List<Excuse> {
  proved require @step < roster.step_count and every number in @rules { number < roster.rules.size }
  claim roster.admits(result)
  claim every rule: Size, step: Size, n: Int {
    is_excused(result, rule, step, n)
      == (step == @step and @rules.has(rule) and roster.options[step].has(n))
  }

  @rules.map(rule => Excuse { rule, step: @step, people: roster.options[@step] })
}

// Whether the people finish the case, given the lifts.
pub spec fn Solution.solves(self, question: Question, lifts: [Lift]) -> Bool {
  question.roster.offers(@people)
    and @people.get(question.step) == question.person
    and every number, rule in question.roster.rules, a in rule.steps, b in rule.steps {
      question.keeps(number, a, b, @people[a], @people[b])
        or is_lifted(lifts, @chosen, number, a)
        or is_lifted(lifts, @chosen, number, b)
    }
}

pub spec fn Solution.is_smallest(self, question: Question, lifts: [Lift]) -> Bool {
  @solves(question, lifts) and (every at in @chosen { at < lifts.size }) and every other: Solution {
    if other.solves(question, lifts) { @chosen.size <= other.chosen.size }
  }
}

pub spec fn is_lifted(lifts: [Lift], chosen: [Size], rule: Int, step: Size) -> Bool {
  any at in chosen {
    at < lifts.size and lifts[at].step == step and any number in lifts[at].rules { number == rule }
  }
}

pub spec fn are_in_order(lifts: [Lift], question: Question) -> Bool {
  every lift in lifts {
    lift.step < question.roster.steps.size
      and every number in lift.rules { number < question.roster.rules.size }
  }
}
