// Picks the people who may take a step of a case, under same-person, different-person and
// different-team rules. It looks ahead, so that one choice doesn't strand the remaining steps.

pub module

must only panic explicitly
must terminate

import ./lookahead/lifting { Lift, Solution, is_lifted }
import ./lookahead/puzzle { Cause, Puzzle }
import ./lookahead/roster { Excuse, Plan, Roster, is_excused, name_of, number_in, record_of }
import ./lookahead/splitting { Question }
import ./lookahead/trimming

part assignment
part away
part problem
part proofs/doubling
part proofs/names
part proofs/remedies
part records
part remedy
part rules
part waivers
part workflow

// How many guesses the lookahead may make for one candidate.
pub const default_budget = 10_000

pub type Verdict =
  // It holds a sample assignment that finishes the case.
  | allowed(Assignment)
  // Taking the step would break a rule now.
  | barred(List<Conflict>)
  // It would break no rule now, but the case could never be finished.
  | fatal(DeadEnd)
  // The budget ran out, so the truth is either `allowed` or `fatal`.
  | undecided

// Remaining steps that couldn't all be filled after a fatal choice, and the rules that see to that.
// Both are in the workflow's order. No rule is involved if a step simply has no candidates.
pub data DeadEnd { steps: List<Text>, rules: List<Rule> }

// A step's candidates, sorted by their verdicts. Each part is in the order of the step's list.
pub data Answer {
  allowed: Map<Text, Assignment> = Map(),
  barred: Map<Text, List<Conflict>> = Map(),
  fatal: Map<Text, DeadEnd> = Map(),
  undecided: Set<Text> = Set(),
}

// Sorts a step's candidates, given who has done what so far, from which teams, what's been
// waived and who's away. Each of those who are left gets the whole budget, so that nobody's verdict
// depends on how hard the others were to judge.
pub fn Workflow.who_may_take(
  self,
  step: Str,
  done: Assignment,
  budget: Size = default_budget,
  records: Records = Records(),
  waivers: [Waiver] = [],
  away: [Text] = [],
) -> Answer fails Problem {
  spec is_open = @is_open(step, done, records, waivers)

  claim succeeds == (is_open and @knows_all(away))
  claim if succeeds { @is_sound(result, step, done, records, waivers, away) }

  claim if succeeds {
    every asked in @steps, person: Text {
      if asked.name == step {
        result.mentions(person) == Int(asked.candidates.has(person) and not away.has(person))
      }
    }
  }

  claim if fails :unknown_person(earlier, name) { @is_first_unknown(earlier, name, done) }
  claim if fails :already_broken(_, _, _) { not @obeys_rules(done, records, waivers) }
  claim if fails :unknown_away(name) { is_open and @is_first_unknown_away(name, away) }
  claim if succeeds {
    budget * result.undecided.size <= splitting.guesses() <= budget * result.looked_ahead()
  }

  claim never panics
  claim terminates

  @check_question(step, none, done, records, waivers)
  @check_away(away, none)
  absent = Absences.new(away)
  roster = Roster.new(self, done, records, absent)
  excuses = roster.excuses(self, done, waivers)
  puzzle = Puzzle.with_all_rules(roster)
  candidates = @qualified[step]
  var answer = Answer {}
  for person in candidates {
    invariant @is_sound(answer, step, done, records, waivers, away)
    invariant every other: Text {
      answer.mentions(other)
        == Int(candidates.has(other) and not absent.has(other) and not _rest.has(other))
    }

    invariant budget * answer.undecided.size
      <= splitting.guesses()
      <= budget * answer.looked_ahead()

    if absent.has(person) { continue }
    match take @judge(
      step, person, done, records, waivers, absent, roster, excuses, puzzle, budget,
    ) {
      :allowed(sample) => answer.allowed[person] = sample
      :barred(conflicts) => answer.barred[person] = conflicts
      :fatal(dead_end) => answer.fatal[person] = dead_end
      :undecided => answer.undecided.add(person)
    }
  }

  answer
}

// Says whether one of a step's candidates may take it, given who has done what so far, from which
// teams, what's been waived and who's away.
pub fn Workflow.verdict(
  self,
  step: Str,
  person: Str,
  done: Assignment,
  budget: Size = default_budget,
  records: Records = Records(),
  waivers: [Waiver] = [],
  away: [Text] = [],
) -> Verdict fails Problem {
  spec is_open = @is_open(step, done, records, waivers) and @is_candidate(step, person)

  claim succeeds == (is_open and @knows_all(away) and not away.has(person))
  claim if succeeds {
    @is_justified(result, step, person, done, records, waivers, away)
  }

  claim if fails :unknown_person(earlier, name) { @is_first_unknown(earlier, name, done) }
  claim if fails :already_broken(_, _, _) { not @obeys_rules(done, records, waivers) }
  claim if fails :unknown_away(name) { is_open and @is_first_unknown_away(name, away) }
  claim if fails :is_away(name) { is_open and @knows_all(away) and name == person }
  claim if succeeds { splitting.guesses() <= budget }
  claim if succeeds and result is :undecided { splitting.guesses() == budget }
  claim never panics
  claim terminates

  @check_question(step, person, done, records, waivers)
  @check_away(away, person)
  absent = Absences.new(away)
  roster = Roster.new(self, done, records, absent)
  excuses = roster.excuses(self, done, waivers)
  puzzle = Puzzle.with_all_rules(roster)
  @judge(step, person, done, records, waivers, absent, roster, excuses, puzzle, budget)
}

// `about` is none if the question is about all of the step's candidates.
fn Workflow.check_question(
  self,
  step: Str,
  about: Str?,
  done: Assignment,
  records: Records,
  waivers: [Waiver],
) fails Problem {
  claim succeeds
    == (@is_open(step, done, records, waivers)
      and if about is some(person) { @is_candidate(step, person) })
  claim if fails :unknown_person(earlier, name) { @is_first_unknown(earlier, name, done) }
  claim if fails :already_broken(_, _, _) { not @obeys_rules(done, records, waivers) }
  claim never fails :unknown_away(_)
  claim never fails :is_away(_)

  if not @qualified.has(step) { fail :unknown_step(step) }
  if done.has(step) { fail :already_done(step) }
  @check_done(done, records, waivers)
  if about is some(person) and not @qualified[step].has(person) {
    fail :not_a_candidate(step, person)
  }

  @check_people_known(done)
}

fn Workflow.judge(
  self,
  step: Str,
  person: Str,
  done: Assignment,
  records: Records,
  waivers: [Waiver],
  away: Absences,
  roster: Roster,
  excuses: [Excuse],
  puzzle: Puzzle,
  budget: Size,
) -> Verdict {
  proved require @is_open(step, done, records, waivers) and @is_candidate(step, person)
  proved require not away.has(person)
  proved require roster.describes(self, done, records, away.listed)
    and puzzle.follows_from(roster)
    and puzzle.enforces_all(roster)
  proved require roster.has_distinct_steps()
    and roster.admits(excuses)
    and roster.lists_waivers(excuses, self, done, waivers)
  claim @is_justified(result, step, person, done, records, waivers, away.listed)
  claim if succeeds {
    splitting.guesses() <= if result is :barred(_) { 0 } else { budget }
  }

  claim if result is :undecided { splitting.guesses() == budget }
  claim never panics

  conflicts = @conflicts(step, person, done, records, waivers)
  if not conflicts.is_empty() { return :barred(conflicts) }

  var left = budget
  step_number = number_in(roster.steps, step)
  person_number = number_in(roster.people, person)
  question = Question { roster, excuses, step: step_number, person: person_number }
  outcome = if excuses.is_empty() {
    question.search_whole(puzzle, edit left)
  } else {
    question.look_ahead(roster.rule_numbers(), edit left)
  }

  match outcome {
    :finished(people) => {
      sample = roster.named(people)
      proof sample_by_name(self, question, people, sample, done, records, waivers, away.listed)
      @check_sample(sample, step, person, done, records, waivers, away)
      :allowed(sample)
    }
    :stuck(found) => {
      cause = trimming.trim(question, found, edit left)
      dead_end = @dead_end(cause, step, done)
      proof cause_by_name(self, question, cause, dead_end, done, records, waivers, away.listed)
      :fatal(dead_end)
    }
    :out_of_budget => :undecided
  }
}

fn Workflow.dead_end(self, cause: Cause, step: Str, done: Assignment) -> DeadEnd {
  proved require every number in cause.rules { number < @rules.size }
  claim @is_named_by(cause, result, step, done)

  // The numbers past the workflow's steps are copies of finished ones.
  names = cause.steps.filter(number => number < @steps.size).map(number => @steps[number].name)
  DeadEnd {
    steps: names.filter(name => name != step and not done.has(name)),
    rules: cause.rules.map(number => @rules[number]),
  }
}

// Whether `step` is still to be done, in a case that's in order so far.
pub spec fn Workflow.is_open(
  self,
  step: Str,
  done: Assignment,
  records: Records,
  waivers: [Waiver],
) -> Bool {
  @has_step(step)
    and not done.has(step)
    and @obeys_rules(done, records, waivers)
    and @accepts_records(records, done)
    and @accepts_waivers(waivers)
    and @has_teams_for(done, records)
    and every name, _ in done { @has_step(name) and not @has_unknown_person(name, done) }
}

// What's promised of a verdict.
pub spec fn Workflow.is_justified(
  self,
  verdict: Verdict,
  step: Str,
  person: Str,
  done: Assignment,
  records: Records,
  waivers: [Waiver],
  away: [Text],
) -> Bool {
  match verdict {
    :allowed(sample) => {
      sample.get(step) == person
        and @finishes(sample, done, records, waivers, away)
        and not @is_barred(step, person, done, records, waivers)
    }
    :barred(conflicts) => not conflicts.is_empty()
      and @are_all_conflicts(conflicts, step, person, done, records, waivers)
    :fatal(dead_end) => @strands(dead_end, step, person, done, records, waivers, away)
      and not @is_barred(step, person, done, records, waivers)
    :undecided => not @is_barred(step, person, done, records, waivers)
  }
}

// Whether a dead end shows the workflow's own rules and remaining steps, and there's no way to fill
// those steps under those rules, without those who are away, once `person` has taken `step`.
pub spec fn Workflow.strands(
  self,
  dead_end: DeadEnd,
  step: Str,
  person: Str,
  done: Assignment,
  records: Records,
  waivers: [Waiver],
  away: [Text],
) -> Bool {
  (every rule in dead_end.rules { @rules.has(rule) })
    and (every name in dead_end.steps { @has_step(name) and name != step and not done.has(name) })
    and every sample: Assignment {
      not (sample.get(step) == person
        and @gets_past(sample, dead_end, done, records, waivers, away))
    }
}

// Whether `sample` keeps what's been done, gives a dead end's steps to candidates who aren't away,
// and obeys its rules. It may leave out any other step, and break any other rule.
pub spec fn Workflow.gets_past(
  self,
  sample: Assignment,
  dead_end: DeadEnd,
  done: Assignment,
  records: Records,
  waivers: [Waiver],
  away: [Text],
) -> Bool {
  (every name, done_by in done { sample.get(name) == done_by })
    and (every step in @steps {
      if dead_end.steps.has(step.name) {
        sample.get(step.name) is some(person)
          and step.candidates.has(person)
          and not away.has(person)
      }
    })
    and every rule in dead_end.rules { @obeys(rule, sample, records, waivers) }
}

pub spec fn Workflow.is_sound(
  self,
  answer: Answer,
  step: Str,
  done: Assignment,
  records: Records,
  waivers: [Waiver],
  away: [Text],
) -> Bool {
  (every person, sample in answer.allowed {
    @is_justified(:allowed(sample), step, person, done, records, waivers, away)
  })
    and (every person, why in answer.barred {
      @is_justified(:barred(why), step, person, done, records, waivers, away)
    })
    and (every person, why in answer.fatal {
      @is_justified(:fatal(why), step, person, done, records, waivers, away)
    })
    and every person in answer.undecided { not @is_barred(step, person, done, records, waivers) }
}

// How many of the answer's four parts have this person.
pub spec fn Answer.mentions(self, person: Str) -> Int {
  Int(@allowed.has(person))
    + Int(@barred.has(person))
    + Int(@fatal.has(person))
    + Int(@undecided.has(person))
}

// How many candidates the lookahead was run for.
pub spec fn Answer.looked_ahead(self) -> Int { @allowed.size + @fatal.size + @undecided.size }
