// The harm that the rules are there to prevent. The claims about the calls use only the terms that
// are defined here, so a slip in one of the package's own definitions can't make them true. Only
// the lemmas and the steps mention those. This file is only here for its proofs.
import ./whomay {
  Answer, Assignment, Conflict, Facts, Problem, Remedy, Rule, Team, Verdict, Waiver, Workflow,
}

// These make the three calls for a case's facts.

fn answer_for(workflow: Workflow, step: Str, facts: Facts, budget: Size) -> Answer {
  workflow.who_may_take(step, facts.done, budget, facts.records, facts.waivers, facts.away)
}

fn verdict_on(workflow: Workflow, step: Str, person: Str, facts: Facts, budget: Size) -> Verdict {
  workflow.verdict(step, person, facts.done, budget, facts.records, facts.waivers, facts.away)
}

fn remedy_for(workflow: Workflow, step: Str, person: Str, facts: Facts, budget: Size) -> Remedy {
  workflow.waivers_needed(
    step, person, facts.done, budget, facts.records, facts.waivers, facts.away,
  )
}

// Whether someone signed off this very exception, from a rule that allows any.
spec fn is_signed_off(rule: Rule, step: Str, person: Str, waivers: [Waiver]) -> Bool {
  rule.is_waivable and waivers.has(Waiver { rule: rule.name, step, person })
}

// Whether someone counts as on a team when they have this step.
spec fn is_on(team: Team, step: Str, person: Str, facts: Facts) -> Bool {
  if facts.records.get(step) is some(record) {
    record.has(team.name)
  } else {
    team.members.has(person)
  }
}

// Whether every two steps that a rule names are in order, unless one has its own waiver from it.
spec fn breaks_nothing_else(workflow: Workflow, assignment: Assignment, facts: Facts) -> Bool {
  every rule in workflow.rules, first in rule.steps, second in rule.steps {
    if first != second
        and assignment.get(first) is some(one)
        and assignment.get(second) is some(other)
        and not is_signed_off(rule, first, one, facts.waivers)
        and not is_signed_off(rule, second, other, facts.waivers) {
      match rule.kind {
        :same_person => one == other
        :different_person => one != other
        :different_team => one != other and every team in workflow.teams {
          not (is_on(team, first, one, facts) and is_on(team, second, other, facts))
        }
      }
    }
  }
}

// Whether the people who are left could finish the case in this way.
spec fn would_finish(workflow: Workflow, sample: Assignment, facts: Facts) -> Bool {
  (every name, _ in sample {
    any step in workflow.steps { step.name == name }
  })
    and (every step in workflow.steps {
      sample.get(step.name) is some(person)
        and if facts.done.get(step.name) is some(author) {
          person == author
        } else {
          step.candidates.has(person) and not facts.away.has(person)
        }
    })
    and breaks_nothing_else(workflow, sample, facts)
}

// Whether each step that's still open goes to someone who's here.
spec fn relies_on_none_of(away: [Text], sample: Assignment, done: Assignment) -> Bool {
  every step, person in sample { done.has(step) or not away.has(person) }
}

// Whether each name is a candidate's or a team member's.
spec fn all_match_someone(names: [Text], workflow: Workflow) -> Bool {
  every name in names {
    (any step in workflow.steps { step.candidates.has(name) })
      or any team in workflow.teams { team.members.has(name) }
  }
}

pub fn nobody_checks_their_own_work(
  workflow: Workflow,
  step: Str,
  facts: Facts,
  budget: Size,
) -> Answer fails Problem {
  // Nobody is allowed who did a step that this one has to be kept apart from, unless it's waived.
  claim if succeeds {
    every rule in workflow.rules, earlier in rule.steps {
      if rule.kind != :same_person
          and rule.steps.has(step)
          and facts.done.get(earlier) is some(author) {
        not result.allowed.has(author)
          or is_signed_off(rule, step, author, facts.waivers)
          or is_signed_off(rule, earlier, author, facts.waivers)
      }
    }
  }

  // Nor is any of their teammates, if the rule is about teams and that step has no record.
  claim if succeeds {
    every rule in workflow.rules, earlier in rule.steps, team in workflow.teams {
      if rule.kind == :different_team
          and rule.steps.has(step)
          and facts.done.get(earlier) is some(author)
          and not facts.records.has(earlier)
          and team.members.has(author)
          and not is_signed_off(rule, earlier, author, facts.waivers) {
        every member in team.members {
          not result.allowed.has(member) or is_signed_off(rule, step, member, facts.waivers)
        }
      }
    }
  }

  // And no rule is judged against a name that matches nobody, which could be anyone's misspelled.
  claim if succeeds {
    every rule in workflow.rules, earlier in rule.steps {
      if facts.done.get(earlier) is some(author) {
        (any other in workflow.steps { other.candidates.has(author) })
          or any team in workflow.teams { team.members.has(author) }
      }
    }
  }

  answer = answer_for(workflow, step, facts, budget)
  prove every person, _ in answer.allowed, rule in workflow.rules, earlier in rule.steps {
    if rule.steps.has(step) and facts.done.get(earlier) is some(author) {
      workflow.may_pair(rule.kind, person, author, none, facts.records.get(earlier))
        or is_signed_off(rule, earlier, author, facts.waivers)
        or is_signed_off(rule, step, person, facts.waivers)
    }
  } by {
    prove not workflow.clashes(rule, step, person, earlier, facts)
  }

  answer
}

pub fn moving_teams_opens_no_door(
  workflow: Workflow,
  step: Str,
  facts: Facts,
  budget: Size,
) -> Answer fails Problem {
  // An allowed person has the step in their sample, so what follows holds of them too.
  claim if succeeds {
    every person, sample in result.allowed {
      sample.get(step) == person and not facts.done.has(step)
    }
  }

  // Under a team rule, no sample gives an open step to whoever did another of the rule's steps, or
  // to anyone who's on a team in that step's record, unless one of the two is waived.
  claim if succeeds {
    every _, sample in result.allowed, rule in workflow.rules, earlier in rule.steps, open in rule.steps {
      if rule.kind == :different_team
          and facts.done.get(earlier) is some(author)
          and not facts.done.has(open) {
        sample.get(open) is some(person)
          and if not is_signed_off(rule, earlier, author, facts.waivers)
              and not is_signed_off(rule, open, person, facts.waivers) {
                person != author and every team in workflow.teams {
                  if facts.records.get(earlier) is some(record) and record.has(team.name) {
                    not team.members.has(person)
                  }
                }
              }
      }
    }
  }

  answer = answer_for(workflow, step, facts, budget)
  prove every _, sample in answer.allowed, rule in workflow.rules, i, earlier in rule.steps, j, open in rule.steps {
    if facts.done.get(earlier) is some(author) and not facts.done.has(open) {
      sample.get(open) is some(person)
        and (workflow.may_pair(rule.kind, author, person, facts.records.get(earlier), none)
          or is_signed_off(rule, earlier, author, facts.waivers)
          or is_signed_off(rule, open, person, facts.waivers))
    }
  } by {
    prove workflow.finishes(sample, facts)
    prove workflow.obeys(rule, sample, facts)
    prove sample.get(earlier) == facts.done.get(earlier)
      and sample.has(open)
      and not facts.records.has(open)
    prove i != j
  }

  answer
}

pub fn moving_teams_breaks_no_recorded_history(
  workflow: Workflow,
  step: Str,
  facts: Facts,
  budget: Size,
) -> Answer fails Problem {
  // If every finished step has a record, a breach can be seen without knowing anyone's team today.
  claim if fails :already_broken(_, _, _)
      and every name, _ in facts.done { facts.records.has(name) } {
    any rule in workflow.rules {
      any first in rule.steps {
        any second in rule.steps {
          first != second
            and facts.done.get(first) is some(one)
            and facts.done.get(second) is some(other)
            and match rule.kind {
              :same_person => one != other
              :different_person => one == other
              :different_team => one == other
                or any team in facts.records[first] { facts.records[second].has(team) }
            }
        }
      }
    }
  }

  answer_for(workflow, step, facts, budget)
}

pub fn a_sample_never_rewrites_the_past(
  workflow: Workflow,
  step: Str,
  facts: Facts,
  budget: Size,
) -> Answer fails Problem {
  claim if succeeds {
    every _, sample in result.allowed {
      every earlier, author in facts.done { sample.get(earlier) == author }
    }
  }

  answer_for(workflow, step, facts, budget)
}

pub fn nobody_who_could_finish_is_turned_away(
  workflow: Workflow,
  step: Str,
  facts: Facts,
  budget: Size,
) -> Answer fails Problem {
  // If those who are left could finish the case, their person for this step is allowed, or else
  // undecided.
  claim if succeeds {
    every sample: Assignment {
      if would_finish(workflow, sample, facts) and sample.get(step) is some(person) {
        result.allowed.has(person) or result.undecided.has(person)
      }
    }
  }

  answer = answer_for(workflow, step, facts, budget)
  proof terms_agree(workflow, facts)
  prove every person, dead_end in answer.fatal, sample: Assignment {
    not (workflow.finishes(sample, facts) and sample.get(step) == person)
  } by {
    turning_away_is_right(workflow, :fatal(dead_end), step, person, facts)
  }

  prove every person, conflicts in answer.barred, sample: Assignment {
    not (workflow.finishes(sample, facts) and sample.get(step) == person)
  } by {
    turning_away_is_right(workflow, :barred(conflicts), step, person, facts)
  }

  answer
}

pub fn a_waiver_excuses_nobody_else(
  workflow: Workflow,
  step: Str,
  facts: Facts,
  budget: Size,
) -> Answer fails Problem {
  claim if succeeds { breaks_nothing_else(workflow, facts.done, facts) }
  claim if succeeds {
    every _, sample in result.allowed { breaks_nothing_else(workflow, sample, facts) }
  }

  proof terms_agree(workflow, facts)
  answer_for(workflow, step, facts, budget)
}

// Asks which waivers it would take, grants them, and asks about the person again.
pub fn granting_what_is_needed_is_enough(
  workflow: Workflow,
  step: Str,
  person: Str,
  facts: Facts,
  budget: Size,
) -> Verdict? fails Problem {
  // The second question isn't refused, and doesn't turn the person away.
  claim succeeds
  claim if succeeds and result is some(verdict) { verdict is :allowed(_) or verdict is :undecided }

  remedy = remedy_for(workflow, step, person, facts, budget) catch _ { return none }

  :these_would(further, _) = remedy else return none
  all_waivers = facts.waivers + further
  granted = Facts { ..facts, waivers: all_waivers }
  prove workflow.obeys_rules(facts.done, granted)
  verdict = verdict_on(workflow, step, person, granted, budget)
  proof turning_away_is_right(workflow, verdict, step, person, granted)
  verdict
}

pub fn nobody_is_told_to_give_up_in_vain(
  workflow: Workflow,
  step: Str,
  person: Str,
  facts: Facts,
  budget: Size,
) -> Remedy fails Problem {
  // If none would help, then no waivers at all would, not even for steps that are finished.
  claim if succeeds and result is :none_would(_) {
    every waivers: List<Waiver>, sample: Assignment {
      not (would_finish(workflow, sample, Facts { ..facts, waivers })
        and sample.get(step) == person)
    }
  }

  remedy = remedy_for(workflow, step, person, facts, budget)
  prove every waivers: List<Waiver>, sample: Assignment {
    if remedy is :none_would(_) and would_finish(workflow, sample, Facts { ..facts, waivers }) {
      sample.get(step) != person
    }
  } by {
    spec waived = Facts { ..facts, waivers }
    terms_agree(workflow, waived)
    if remedy is :none_would(:fatal(dead_end)) {
      prove every rule in dead_end.rules { workflow.obeys(rule, sample, waived) }
      prove every rule in dead_end.rules { workflow.obeys(rule, sample, facts) }

      // None of its rules is waivable, so the sample would get past it under the waivers given.
      prove workflow.gets_past(sample, dead_end, facts)
    }

    if remedy is :none_would(:barred(conflicts)) {
      a_conflict_holds(workflow, conflicts[0], step, person, waived)
    }
  }

  remedy
}

pub fn nobody_who_is_away_is_counted_on(
  workflow: Workflow,
  step: Str,
  facts: Facts,
  budget: Size,
) -> Answer fails Problem {
  claim if succeeds {
    every person in facts.away {
      not (result.allowed.has(person)
        or result.barred.has(person)
        or result.fatal.has(person)
        or result.undecided.has(person))
    }
  }

  claim if succeeds {
    every _, sample in result.allowed { relies_on_none_of(facts.away, sample, facts.done) }
  }

  claim if succeeds { all_match_someone(facts.away, workflow) }

  answer_for(workflow, step, facts, budget)
}

pub fn nobody_who_is_away_gets_a_verdict(
  workflow: Workflow,
  step: Str,
  person: Str,
  facts: Facts,
  budget: Size,
) -> Verdict fails Problem {
  claim if succeeds {
    not facts.away.has(person) and all_match_someone(facts.away, workflow)
  }

  claim if succeeds and result is :allowed(sample) {
    relies_on_none_of(facts.away, sample, facts.done)
  }

  verdict_on(workflow, step, person, facts, budget)
}

pub fn nobody_who_is_away_is_offered_a_waiver(
  workflow: Workflow,
  step: Str,
  person: Str,
  facts: Facts,
  budget: Size,
) -> Remedy fails Problem {
  claim if succeeds {
    not facts.away.has(person) and all_match_someone(facts.away, workflow)
  }

  claim if succeeds and result is :these_would(further, sample) {
    relies_on_none_of(facts.away, sample, facts.done)
      and every waiver in further { not facts.away.has(waiver.person) }
  }

  remedy_for(workflow, step, person, facts, budget)
}

// The terms here mean just what the package's own do.
proof fn terms_agree(workflow: Workflow, facts: Facts) {
  claim every assignment: Assignment {
    breaks_nothing_else(workflow, assignment, facts) == workflow.obeys_rules(assignment, facts)
  }

  claim every sample: Assignment {
    would_finish(workflow, sample, facts) == workflow.finishes(sample, facts)
  }
}

// If someone's barred or fatal, no way to finish the case gives them the step.
proof fn turning_away_is_right(
  workflow: Workflow,
  verdict: Verdict,
  step: Str,
  person: Str,
  facts: Facts,
) {
  require workflow.is_justified(verdict, step, person, facts), workflow.is_open(step, facts)
  claim every sample: Assignment {
    if workflow.finishes(sample, facts) and sample.get(step) == person {
      verdict is :allowed(_) or verdict is :undecided
    }
  } by {
    if verdict is :fatal(dead_end) { prove workflow.gets_past(sample, dead_end, facts) }
    if verdict is :barred(conflicts) {
      a_conflict_holds(workflow, conflicts[0], step, person, facts)
    }
  }
}

// Every way to finish the case keeps the earlier step, and obeys the conflict's rule.
proof fn a_conflict_holds(
  workflow: Workflow,
  conflict: Conflict,
  step: Str,
  person: Str,
  facts: Facts,
) {
  require workflow.is_real_conflict(conflict, step, person, facts)
  require not facts.done.has(step), not facts.records.has(step)
  claim every sample: Assignment {
    if workflow.finishes(sample, facts) { sample.get(step) != person }
  } by {
    prove workflow.obeys(conflict.rule, sample, facts)
    prove sample.get(conflict.earlier_step) == conflict.done_by
  }
}
