// Which further waivers it would take to let a candidate have a step.

part of whomay

pub type Remedy =
  // No fewer waivers would do. The sample finishes the case under these and the ones given. It has
  // nobody double up, if the budget could find as few that avoid it.
  | these_would(waivers: List<Waiver>, sample: Assignment)
  | none_would(Obstacle)
  // The budget ran out, so the truth is either of the others.
  | undecided

// Why no waiver would help. It involves only rules that aren't waivable.
pub type Obstacle = barred(List<Conflict>) | fatal(DeadEnd)

// Says what further waivers, for open steps, would let one of a step's candidates take it and the
// case be finished by those who aren't away. It grants nothing. One budget covers the whole
// question.
pub fn Workflow.waivers_needed(
  self,
  step: Str,
  person: Str,
  done: Assignment,
  budget: Size = default_budget,
  records: Records = Records(),
  waivers: [Waiver] = [],
  away: [Text] = [],
) -> Remedy fails Problem {
  spec given = Facts { done, records, waivers, away }

  claim succeeds == @can_answer(step, person, given)
  claim if fails Problem(problem) { @is_right_refusal(problem, step, person, given) }
  claim if succeeds { @is_right_remedy(result, step, person, given) }

  // Nobody doubles up if as few waivers would avoid it, unless the budget ran out.
  claim if succeeds and result is :these_would(further, sample) and splitting.guesses() < budget {
    not @doubles_up(sample, done) or @must_double_up(further.size, step, person, given)
  }

  claim if succeeds { splitting.guesses() <= budget }
  claim if succeeds and result is :undecided { splitting.guesses() == budget }
  claim never panics
  claim terminates

  facts = Facts { done, records, waivers, away }
  @check_question(step, person, facts)
  conflicts = @conflicts(step, person, facts).filter(conflict => not conflict.rule.is_waivable)
  if not conflicts.is_empty() { return :none_would(:barred(conflicts)) }

  prove @cites_firm_conflicts([], step, person, facts)
  Setup.new(self, facts).find_remedy(step, person, budget)
}

// Looks ahead for a candidate whom only waivable rules bar, if any do.
fn Setup.find_remedy(self, step: Str, person: Str, take budget: Size) -> Remedy {
  proved require @is_in_order() and @workflow.can_answer(step, person, @facts)
  proved require @workflow.cites_firm_conflicts([], step, person, @facts)
  claim @workflow.is_right_remedy(result, step, person, @facts)
  claim if result is :these_would(further, sample) and splitting.guesses() < old budget {
    not @workflow.doubles_up(sample, @facts.done)
      or @workflow.must_double_up(further.size, step, person, @facts)
  }

  claim if succeeds { splitting.guesses() <= old budget }
  claim if result is :undecided { splitting.guesses() == old budget }
  claim never panics

  question = @question(step, person)
  lifts = @workflow.lifts(@roster, @facts.done)
  twins = @workflow.rules.map(rule => rule.twin(@roster, @facts.done))
  proof twins_are_in_order(@workflow, question, twins, @facts)
  match lifting.find_relief(question, lifts, @workflow.firm_rules(), twins, edit budget) {
    :freed(solution) => {
      sample = @roster.named(solution.people)
      further = solution.chosen.map(at => @workflow.waiver_for(lifts[at], sample))
      waivers = @facts.waivers + further
      granted = Facts { ..@facts, waivers }
      proof solution_by_name(@workflow, question, lifts, solution, further, sample, @facts, granted)
      proof no_fewer_by_name(@workflow, question, lifts, twins, solution, @facts)
      proof doubling_by_name(@workflow, question, twins, solution.people, sample, @facts)
      @workflow.check_sample(sample, step, person, granted, @away)
      :these_would(further, sample)
    }
    :stuck(cause) => :none_would(:fatal(@dead_end(question, cause, budget)))
    :out_of_budget => :undecided
  }
}

// Returns the numbers of the rules that aren't waivable.
fn Workflow.firm_rules(self) -> List<Size> {
  claim every number in result { number < @rules.size and not @rules[number].is_waivable }

  var firm = List<Size>()
  for number, rule in @rules {
    if not rule.is_waivable { firm.push(number) }
  }

  firm
}

// Returns a lift for each open step and each name of a waivable rule on it, in the order of the
// steps and then of the rules.
fn Workflow.lifts(self, roster: Roster, done: Assignment) -> List<Lift> {
  proved require roster.steps.size == @steps.size
    and every at, step in @steps { roster.steps.key_at(at) == step.name }
  claim @lists_lifts(result, done)

  var by_name = Map<(Text, Text), Lift>()
  for number, rule in @rules {
    invariant @has_lifts_up_to(by_name, number, 0, done)

    for at, name in rule.steps {
      invariant @has_lifts_up_to(by_name, number, at, done)

      if not rule.is_waivable or done.has(name) { continue }
      step = number_in(roster.steps, name)
      by_name.get_or_insert((rule.name, name), Lift { step, rules: [] }).rules.push(number)
    }
  }

  lifts = by_name.values().sorted_by(lift => lift.step)
  prove every _, lift in by_name { lifts.has(lift) }
  prove every number, rule in @rules, step in rule.steps {
    if rule.is_waivable and not done.has(step) {
      any lift in lifts { @is_lift_for(lift, rule.name, step) }
    }
  } by {
    prove by_name.get((rule.name, step)) is some(lift) and lift.rules.has(Size(number))
    prove @is_lift_for(by_name[(rule.name, step)], rule.name, step)
  }

  lifts
}

// Returns the steps that have to go to different people if nobody's to double up under this rule.
// It has just one finished step for each doer, since what's been done isn't doubling up.
fn Rule.twin(self, roster: Roster, done: Assignment) -> List<Size> {
  proved require @steps.all_distinct(name => name)
    and every name in @steps { roster.steps.has(name) }
  claim @has_twin(result, roster, done)

  if @kind != :different_team { return [] }
  var steps = List<Size>(), doers = Set<Text>()
  for at, name in @steps {
    invariant lists_once(steps, @steps[..at], roster, done)
    invariant every doer: Text {
      doers.has(doer) == any step in steps { done.get(roster.steps.key_at(step)) == doer }
    }

    if done.get(name) is some(doer) and not doers.add(doer) { continue }
    steps.push(number_in(roster.steps, name))
  }

  steps
}

fn Workflow.waiver_for(self, lift: Lift, sample: Assignment) -> Waiver {
  proved require @is_lift(lift) and sample.has(@steps[lift.step].name)
  claim @is_lift_for(lift, result.rule, result.step)
  claim sample.get(result.step) == result.person

  step = @steps[lift.step].name
  Waiver { rule: @rules[lift.rules[0]].name, step, person: sample[step] }
}

// What's promised of the answer.
pub spec fn Workflow.is_right_remedy(
  self,
  remedy: Remedy,
  step: Str,
  person: Str,
  facts: Facts,
) -> Bool {
  match remedy {
    :these_would(further, sample) => {
      @frees(further, sample, step, person, facts)
        and @accepts_waivers(further)
        and (every waiver in further { sample.get(waiver.step) == waiver.person })
        and every others: List<Waiver>, other: Assignment {
          if @frees(others, other, step, person, facts) { further.size <= others.size }
        }
    }
    :none_would(:barred(conflicts)) => {
      not conflicts.is_empty()
        and (every conflict in conflicts {
          not conflict.rule.is_waivable and @is_real_conflict(conflict, step, person, facts)
        })
        and @cites_firm_conflicts(conflicts, step, person, facts)
    }
    :none_would(:fatal(dead_end)) => {
      @strands(dead_end, step, person, facts)
        and (every rule in dead_end.rules { not rule.is_waivable })
        and @cites_firm_conflicts([], step, person, facts)
    }
    :undecided => @cites_firm_conflicts([], step, person, facts)
  }
}

// Whether `further` is only for open steps, and `sample` gives `person` the step and finishes the
// case once they are granted too.
pub spec fn Workflow.frees(
  self,
  further: [Waiver],
  sample: Assignment,
  step: Str,
  person: Str,
  facts: Facts,
) -> Bool {
  granted = facts.waivers + further

  // A proof's lists have no limit, but no caller could pass more waivers than a list can hold.
  granted.size <= Size.max_items()
    and (every waiver in further { not facts.done.has(waiver.step) })
    and sample.get(step) == person
    and @finishes(sample, Facts { ..facts, waivers: granted })
}

// Whether someone has an open step, and another step of the same different-team rule.
pub spec fn Workflow.doubles_up(self, sample: Assignment, done: Assignment) -> Bool {
  any rule in @rules, open in rule.steps, other in rule.steps {
    rule.kind == :different_team
      and open != other
      and not done.has(open)
      and sample.get(open) is some(person)
      and sample.get(other) == person
  }
}

// Whether someone doubles up in every way to free the case with this many further waivers.
pub spec fn Workflow.must_double_up(
  self,
  count: Int,
  step: Str,
  person: Str,
  facts: Facts,
) -> Bool {
  every further: List<Waiver>, sample: Assignment {
    if further.size <= count and @frees(further, sample, step, person, facts) {
      @doubles_up(sample, facts.done)
    }
  }
}

// Whether none of a candidate's conflicts with rules that aren't waivable is missing.
pub spec fn Workflow.cites_firm_conflicts(
  self,
  conflicts: [Conflict],
  step: Str,
  person: Str,
  facts: Facts,
) -> Bool {
  every rule in @rules, earlier in rule.steps {
    if not rule.is_waivable and @clashes(rule, step, person, earlier, facts) {
      cites(conflicts, rule, earlier)
    }
  }
}
