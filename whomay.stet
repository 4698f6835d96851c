// Picks the people who may take a step of a case, under same-person, different-person and
// different-team rules. It looks ahead, so that one choice doesn't strand the remaining steps.

pub module

must only panic explicitly
must terminate

import ./lookahead/lifting { Lift, Solution, is_lifted }
import ./lookahead/puzzle { Cause, Puzzle }
import ./lookahead/roster { Excuse, Plan, Roster, is_excused, name_of, number_in, record_of }
import ./lookahead/splitting { Question }
import ./lookahead/trimming

part assignment
part away
part facts
part problem
part proofs/doubling
part proofs/names
part proofs/remedies
part records
part remedy
part rules
part setup
part waivers
part workflow

// How many guesses the lookahead may make for one candidate.
pub const default_budget = 10_000

pub type Verdict =
  // It holds a sample assignment that finishes the case.
  | allowed(Assignment)
  // Taking the step would break a rule now.
  | barred(List<Conflict>)
  // It would break no rule now, but the case could never be finished.
  | fatal(DeadEnd)
  // The budget ran out, so the truth is either `allowed` or `fatal`.
  | undecided

// Remaining steps that couldn't all be filled after a fatal choice, and the rules that see to that.
// Both are in the workflow's order. No rule is involved if a step simply has no candidates.
pub data DeadEnd { steps: List<Text>, rules: List<Rule> }

// A step's candidates, sorted by their verdicts. Each part is in the order of the step's list.
pub data Answer {
  allowed: Map<Text, Assignment> = Map(),
  barred: Map<Text, List<Conflict>> = Map(),
  fatal: Map<Text, DeadEnd> = Map(),
  undecided: Set<Text> = Set(),
}

// Sorts a step's candidates, given who has done what so far, from which teams, what's been
// waived and who's away. Each of those who are left gets the whole budget, so that nobody's verdict
// depends on how hard the others were to judge.
pub fn Workflow.who_may_take(
  self,
  step: Str,
  done: Assignment,
  budget: Size = default_budget,
  records: Records = Records(),
  waivers: [Waiver] = [],
  away: [Text] = [],
) -> Answer fails Problem {
  spec given = Facts { done, records, waivers, away }

  claim succeeds == @can_answer(step, none, given)
  claim if fails Problem(problem) { @is_right_refusal(problem, step, none, given) }
  claim if succeeds { @is_sound(result, step, given) }
  claim if succeeds {
    every asked in @steps, person: Text {
      if asked.name == step {
        result.mentions(person) == Int(asked.candidates.has(person) and not away.has(person))
      }
    }
  }

  claim if succeeds {
    budget * result.undecided.size <= splitting.guesses() <= budget * result.looked_ahead()
  }

  claim never panics
  claim terminates

  facts = Facts { done, records, waivers, away }
  @check_question(step, none, facts)
  setup = Setup.new(self, facts)
  puzzle = Puzzle.with_all_rules(setup.roster)
  candidates = @qualified[step]
  var answer = Answer {}
  for person in candidates {
    invariant @is_sound(answer, step, facts)
    invariant every other: Text {
      answer.mentions(other)
        == Int(candidates.has(other) and not away.has(other) and not _rest.has(other))
    }

    invariant budget * answer.undecided.size
      <= splitting.guesses()
      <= budget * answer.looked_ahead()

    if setup.away.has(person) { continue }
    match take setup.judge(step, person, puzzle, budget) {
      :allowed(sample) => answer.allowed[person] = sample
      :barred(conflicts) => answer.barred[person] = conflicts
      :fatal(dead_end) => answer.fatal[person] = dead_end
      :undecided => answer.undecided.add(person)
    }
  }

  answer
}

// Says whether one of a step's candidates may take it, given who has done what so far, from which
// teams, what's been waived and who's away.
pub fn Workflow.verdict(
  self,
  step: Str,
  person: Str,
  done: Assignment,
  budget: Size = default_budget,
  records: Records = Records(),
  waivers: [Waiver] = [],
  away: [Text] = [],
) -> Verdict fails Problem {
  spec given = Facts { done, records, waivers, away }

  claim succeeds == @can_answer(step, person, given)
  claim if fails Problem(problem) { @is_right_refusal(problem, step, person, given) }
  claim if succeeds { @is_justified(result, step, person, given) }
  claim if succeeds { splitting.guesses() <= budget }
  claim if succeeds and result is :undecided { splitting.guesses() == budget }
  claim never panics
  claim terminates

  facts = Facts { done, records, waivers, away }
  @check_question(step, person, facts)
  setup = Setup.new(self, facts)
  setup.judge(step, person, Puzzle.with_all_rules(setup.roster), budget)
}

// `puzzle` has all of the case's rules. It saves making one for each candidate, if nothing's
// waived.
fn Setup.judge(self, step: Str, person: Str, puzzle: Puzzle, take budget: Size) -> Verdict {
  proved require @is_in_order() and @workflow.can_answer(step, person, @facts)
  proved require puzzle.follows_from(@roster) and puzzle.enforces_all(@roster)
  claim @workflow.is_justified(result, step, person, @facts)
  claim if succeeds {
    splitting.guesses() <= if result is :barred(_) { 0 } else { old budget }
  }

  claim if result is :undecided { splitting.guesses() == old budget }
  claim never panics

  conflicts = @workflow.conflicts(step, person, @facts)
  if not conflicts.is_empty() { return :barred(conflicts) }

  question = @question(step, person)
  outcome = if @excuses.is_empty() {
    question.search_whole(puzzle, edit budget)
  } else {
    question.look_ahead(@roster.rule_numbers(), edit budget)
  }

  match outcome {
    :finished(people) => {
      sample = @roster.named(people)
      proof sample_by_name(@workflow, question, people, sample, @facts)
      @workflow.check_sample(sample, step, person, @facts, @away)
      :allowed(sample)
    }
    :stuck(cause) => :fatal(@dead_end(question, cause, budget))
    :out_of_budget => :undecided
  }
}

// What's promised of a verdict.
pub spec fn Workflow.is_justified(
  self,
  verdict: Verdict,
  step: Str,
  person: Str,
  facts: Facts,
) -> Bool {
  match verdict {
    :allowed(sample) => {
      sample.get(step) == person
        and @finishes(sample, facts)
        and not @is_barred(step, person, facts)
    }
    :barred(conflicts) =>
      not conflicts.is_empty() and @are_all_conflicts(conflicts, step, person, facts)
    :fatal(dead_end) =>
      @strands(dead_end, step, person, facts) and not @is_barred(step, person, facts)
    :undecided => not @is_barred(step, person, facts)
  }
}

// Whether a dead end shows the workflow's own rules and remaining steps, and there's no way to fill
// those steps under those rules, without those who are away, once `person` has taken `step`.
pub spec fn Workflow.strands(
  self,
  dead_end: DeadEnd,
  step: Str,
  person: Str,
  facts: Facts,
) -> Bool {
  (every rule in dead_end.rules { @rules.has(rule) })
    and (every name in dead_end.steps {
      @has_step(name) and name != step and not facts.done.has(name)
    })
    and every sample: Assignment {
      not (sample.get(step) == person and @gets_past(sample, dead_end, facts))
    }
}

// Whether `sample` keeps what's been done, gives a dead end's steps to candidates who aren't away,
// and obeys its rules. It may leave out any other step, and break any other rule.
pub spec fn Workflow.gets_past(self, sample: Assignment, dead_end: DeadEnd, facts: Facts) -> Bool {
  (every name, done_by in facts.done { sample.get(name) == done_by })
    and (every step in @steps {
      if dead_end.steps.has(step.name) {
        sample.get(step.name) is some(person)
          and step.candidates.has(person)
          and not facts.away.has(person)
      }
    })
    and every rule in dead_end.rules { @obeys(rule, sample, facts) }
}

pub spec fn Workflow.is_sound(self, answer: Answer, step: Str, facts: Facts) -> Bool {
  (every person, sample in answer.allowed { @is_justified(:allowed(sample), step, person, facts) })
    and (every person, why in answer.barred { @is_justified(:barred(why), step, person, facts) })
    and (every person, why in answer.fatal { @is_justified(:fatal(why), step, person, facts) })
    and every person in answer.undecided { not @is_barred(step, person, facts) }
}

// How many of the answer's four parts have this person.
pub spec fn Answer.mentions(self, person: Str) -> Int {
  Int(@allowed.has(person))
    + Int(@barred.has(person))
    + Int(@fatal.has(person))
    + Int(@undecided.has(person))
}

// How many candidates the lookahead was run for.
pub spec fn Answer.looked_ahead(self) -> Int { @allowed.size + @fatal.size + @undecided.size }
