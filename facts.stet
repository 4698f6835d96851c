// What a caller says about one case, and whether a question about it can be answered.

part of whomay

// Each call gathers its arguments into this, and the checks, the lookahead and the claims all read
// them from here.
pub data Facts { done: read Assignment, records: read Records, waivers: [Waiver], away: [Text] }

// `about` is none if the question is about all of the step's candidates.
fn Workflow.check_question(self, step: Str, about: Str?, facts: Facts) fails Problem {
  claim succeeds == @can_answer(step, about, facts)
  claim if fails Problem(problem) { @is_right_refusal(problem, step, about, facts) }

  if not @qualified.has(step) { fail :unknown_step(step) }
  if facts.done.has(step) { fail :already_done(step) }
  @check_done(facts)
  if about is some(person) and not @qualified[step].has(person) {
    fail :not_a_candidate(step, person)
  }

  @check_people_known(facts.done)
  @check_away(facts.away, about)
}

pub spec fn Workflow.can_answer(self, step: Str, about: Str?, facts: Facts) -> Bool {
  @is_open_to(step, about, facts)
    and @knows_all(facts.away)
    and if about is some(person) { not facts.away.has(person) }
}

// What's promised of a refusal. The other kinds are only tested.
pub spec fn Workflow.is_right_refusal(
  self,
  problem: Problem,
  step: Str,
  about: Str?,
  facts: Facts,
) -> Bool {
  match problem {
    :unknown_person(earlier, name) => @is_first_unknown(earlier, name, facts.done)
    :already_broken(_, _, _) => not @obeys_rules(facts.done, facts)
    :unknown_away(name) =>
      @is_open_to(step, about, facts) and @is_first_unknown_away(name, facts.away)
    :is_away(name) => @is_open_to(step, about, facts) and @knows_all(facts.away) and about == name
    else => true
  }
}

// Whether `step` is open, and anyone who's asked about is a candidate for it, away or not.
pub spec fn Workflow.is_open_to(self, step: Str, about: Str?, facts: Facts) -> Bool {
  @is_open(step, facts) and if about is some(person) { @is_candidate(step, person) }
}

// Whether `step` is still to be done, in a case that's in order so far.
pub spec fn Workflow.is_open(self, step: Str, facts: Facts) -> Bool {
  @has_step(step)
    and not facts.done.has(step)
    and @obeys_rules(facts.done, facts)
    and @accepts_records(facts)
    and @accepts_waivers(facts.waivers)
    and @has_teams_for(facts)
    and every name, _ in facts.done {
      @has_step(name) and not @has_unknown_person(name, facts.done)
    }
}
