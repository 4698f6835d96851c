// Chooses, among the fewest lifts, some with which nobody doubles up.
//
// Each rule comes with a *twin*: some steps that should all go to different people, whatever is
// waived. A fix that gives two of them to one person goes on with its hunt, under the twins too,
// through the other sets of lifts that are as small.

part of lifting

// Every fix already has its fewest lifts, so running out of budget here loses nothing else. Those
// that were easiest to find go first, so that a hard one can't leave the others with no budget.
fn spread_out(
  question: Question,
  lifts: [Lift],
  twins: [List<Size>],
  edit fixes: List<Fix>,
  edit budget: Size,
) {
  proved require question.is_in_order() and are_in_order(lifts, question)
  proved require are_twins(twins, question) and fix_all(fixes, question, lifts)
  claim fix_all(fixes, question, lifts) and fixes.size == old fixes.size
  claim budget == 0 or every fix in fixes { fix.is_spread_if_possible(twins, question, lifts) }
  claim budget <= old budget
  claim guesses() == old budget - budget
  claim never panics
  claim terminates

  order =
    List.filled_by(fixes.size, at => (fixes[at].hunt.needs.size, at)).sorted().map(((_, at)) => at)
  prove every at in 0..fixes.size { order.has(at) }
  for next, at in order {
    invariant fixes.size == old fixes.size
    invariant every i, fix in fixes {
      fix.is_right(question, lifts) and identical(fix.rules, (old fixes)[i].rules)
    }

    invariant budget == 0
      or every i in order[..next] { fixes[i].is_spread_if_possible(twins, question, lifts) }
    invariant budget <= old budget and guesses() == old budget - budget

    fixes[at].spread_out(question, lifts, twins, edit budget)
  }
}

fn Fix.spread_out(
  edit self,
  question: Question,
  lifts: [Lift],
  twins: [List<Size>],
  edit budget: Size,
) {
  proved require question.is_in_order() and are_in_order(lifts, question)
  proved require are_twins(twins, question) and @is_right(question, lifts)
  claim @is_right(question, lifts) and identical(@rules, old @rules)
  claim budget == 0 or @is_spread_if_possible(twins, question, lifts)
  claim budget <= old budget
  claim guesses() == old budget - budget
  claim never panics

  if not @doubles_up(twins) { return }
  own_twins: List<List<Size>> =
    List.filled_by(twins.size, number => if @rules.has(number) { twins[number] } else { [] })
  alone = with_only(question, proof_only(lifts), @rules)
  strict = Question { ..alone, roster: Frozen.of(alone.roster.with_different_people(own_twins)) }
  proof under_twins(alone, strict, lifts, twins, own_twins, @rules)

  // If no number of lifts would avoid it, as on a panel that's short of people, one search says so.
  every_lift = BitSet.new().complement(lifts.size).list()
  outcome = with_lifts(strict, lifts, every_lift, strict.roster.rule_numbers(), edit budget)
  if outcome is not :finished(_) { return }

  var hunt = copy @hunt
  @solution = hunt.finish_round(strict, lifts, edit budget) else return
}

fn Fix.doubles_up(self, twins: [List<Size>]) -> Bool {
  proved require is_below(@rules, twins.size)
  proved require every steps in twins {
    steps.all_distinct(step => step) and every step in steps { step < @solution.people.size }
  }

  claim result != is_spread(@solution.people, @rules, twins)

  people = @solution.people
  for number in @rules.list() {
    var seen = BitSet.new()
    for at, step in twins[number] {
      invariant every person: Size {
        seen.has(person) == any earlier in twins[number][..at] { people[earlier] == person }
      }

      invariant every j in 0..at, i in 0..j { people[twins[number][i]] != people[twins[number][j]] }

      if not seen.add(people[step]) { return true }
    }
  }

  false
}
