// The harm that the rules are there to prevent, said without the definitions that the other claims
// use. This file is only here for its proofs.
import ./whomay { Answer, Assignment, Problem, Records, Remedy, Rule, Verdict, Waiver, Workflow }

// Whether someone signed off this very exception, from a rule that allows any.
spec fn is_signed_off(rule: Rule, step: Str, person: Str, waivers: [Waiver]) -> Bool {
  rule.is_waivable and waivers.has(Waiver { rule: rule.name, step, person })
}

pub fn nobody_checks_their_own_work(
  workflow: Workflow,
  step: Str,
  done: Assignment,
  budget: Size,
  records: Records,
  waivers: [Waiver],
  away: [Text],
) -> Answer fails Problem {
  // Nobody is allowed who did a step that this one has to be kept apart from, unless it's waived.
  claim if succeeds {
    every rule in workflow.rules, earlier in rule.steps {
      if rule.kind != :same_person and rule.steps.has(step) and done.get(earlier) is some(author) {
        not result.allowed.has(author)
          or is_signed_off(rule, step, author, waivers)
          or is_signed_off(rule, earlier, author, waivers)
      }
    }
  }

  // Nor is any of their teammates, if the rule is about teams and that step has no record.
  claim if succeeds {
    every rule in workflow.rules, earlier in rule.steps, team in workflow.teams {
      if rule.kind == :different_team
          and rule.steps.has(step)
          and done.get(earlier) is some(author)
          and not records.has(earlier)
          and team.members.has(author)
          and not is_signed_off(rule, earlier, author, waivers) {
        every member in team.members {
          not result.allowed.has(member) or is_signed_off(rule, step, member, waivers)
        }
      }
    }
  }

  // And no rule is judged against a name that matches nobody, which could be anyone's misspelled.
  claim if succeeds {
    every rule in workflow.rules, earlier in rule.steps {
      if done.get(earlier) is some(author) {
        (any other in workflow.steps { other.candidates.has(author) })
          or any team in workflow.teams { team.members.has(author) }
      }
    }
  }

  answer = workflow.who_may_take(step, done, budget, records, waivers, away)
  prove every person, _ in answer.allowed, rule in workflow.rules, earlier in rule.steps {
    if rule.steps.has(step) and done.get(earlier) is some(author) {
      workflow.may_pair(rule.kind, person, author, none, records.get(earlier))
        or is_signed_off(rule, earlier, author, waivers)
        or is_signed_off(rule, step, person, waivers)
    }
  } by {
    prove not workflow.clashes(rule, step, person, earlier, done, records, waivers)
  }

  answer
}

pub fn moving_teams_opens_no_door(
  workflow: Workflow,
  step: Str,
  done: Assignment,
  budget: Size,
  records: Records,
  waivers: [Waiver],
  away: [Text],
) -> Answer fails Problem {
  // An allowed person has the step in their sample, so what follows holds of them too.
  claim if succeeds {
    every person, sample in result.allowed { sample.get(step) == person and not done.has(step) }
  }

  // Under a team rule, no sample gives an open step to whoever did another of the rule's steps, or
  // to anyone who's on a team in that step's record, unless one of the two is waived.
  claim if succeeds {
    every _, sample in result.allowed, rule in workflow.rules, earlier in rule.steps, open in rule.steps {
      if rule.kind == :different_team and done.get(earlier) is some(author) and not done.has(open) {
        sample.get(open) is some(person)
          and if not is_signed_off(rule, earlier, author, waivers)
              and not is_signed_off(rule, open, person, waivers) {
                person != author and every team in workflow.teams {
                  if records.get(earlier) is some(record) and record.has(team.name) {
                    not team.members.has(person)
                  }
                }
              }
      }
    }
  }

  answer = workflow.who_may_take(step, done, budget, records, waivers, away)
  prove every _, sample in answer.allowed, rule in workflow.rules, i, earlier in rule.steps, j, open in rule.steps {
    if done.get(earlier) is some(author) and not done.has(open) {
      sample.get(open) is some(person)
        and (workflow.may_pair(rule.kind, author, person, records.get(earlier), none)
          or is_signed_off(rule, earlier, author, waivers)
          or is_signed_off(rule, open, person, waivers))
    }
  } by {
    prove workflow.finishes(sample, done, records, waivers, away)
    prove workflow.obeys(rule, sample, records, waivers)
    prove sample.get(earlier) == done.get(earlier) and sample.has(open) and not records.has(open)
    prove i != j
  }

  answer
}

pub fn moving_teams_breaks_no_recorded_history(
  workflow: Workflow,
  step: Str,
  done: Assignment,
  budget: Size,
  records: Records,
  waivers: [Waiver],
  away: [Text],
) -> Answer fails Problem {
  // If every finished step has a record, a breach can be seen without knowing anyone's team today.
  claim if fails :already_broken(_, _, _) and every name, _ in done { records.has(name) } {
    any rule in workflow.rules {
      any first in rule.steps {
        any second in rule.steps {
          first != second
            and done.get(first) is some(one)
            and done.get(second) is some(other)
            and match rule.kind {
              :same_person => one != other
              :different_person => one == other
              :different_team => one == other
                or any team in records[first] { records[second].has(team) }
            }
        }
      }
    }
  }

  workflow.who_may_take(step, done, budget, records, waivers, away)
}

pub fn a_sample_never_rewrites_the_past(
  workflow: Workflow,
  step: Str,
  done: Assignment,
  budget: Size,
  records: Records,
  waivers: [Waiver],
  away: [Text],
) -> Answer fails Problem {
  claim if succeeds {
    every _, sample in result.allowed {
      every earlier, author in done { sample.get(earlier) == author }
    }
  }

  workflow.who_may_take(step, done, budget, records, waivers, away)
}

pub fn nobody_who_could_finish_is_turned_away(
  workflow: Workflow,
  step: Str,
  done: Assignment,
  budget: Size,
  records: Records,
  waivers: [Waiver],
  away: [Text],
) -> Answer fails Problem {
  // If those who are left could finish the case, their person for this step is allowed, or else
  // undecided.
  claim if succeeds {
    every sample: Assignment {
      if workflow.finishes(sample, done, records, waivers, away)
          and sample.get(step) is some(person) {
        result.allowed.has(person) or result.undecided.has(person)
      }
    }
  }

  answer = workflow.who_may_take(step, done, budget, records, waivers, away)
  prove every _, dead_end in answer.fatal, sample: Assignment {
    if workflow.finishes(sample, done, records, waivers, away) {
      workflow.gets_past(sample, dead_end, done, records, waivers, away)
    }
  }

  prove every person, conflicts in answer.barred, sample: Assignment {
    if workflow.finishes(sample, done, records, waivers, away) { sample.get(step) != person }
  } by {
    prove workflow.is_real_conflict(conflicts[0], step, person, done, records, waivers)
    prove workflow.obeys(conflicts[0].rule, sample, records, waivers)
    prove sample.get(conflicts[0].earlier_step) == conflicts[0].done_by
  }

  answer
}

// Whether every two steps that a rule names are in order, unless one has its own waiver from it.
spec fn breaks_nothing_else(
  workflow: Workflow,
  assignment: Assignment,
  records: Records,
  waivers: [Waiver],
) -> Bool {
  every rule in workflow.rules, first in rule.steps, second in rule.steps {
    if first != second
        and assignment.get(first) is some(one)
        and assignment.get(second) is some(other) {
      is_signed_off(rule, first, one, waivers)
        or is_signed_off(rule, second, other, waivers)
        or workflow.may_pair(rule.kind, one, other, records.get(first), records.get(second))
    }
  }
}

proof fn obeying_breaks_nothing(workflow: Workflow, records: Records, waivers: [Waiver]) {
  claim every assignment: Assignment {
    if workflow.obeys_rules(assignment, records, waivers) {
      breaks_nothing_else(workflow, assignment, records, waivers)
    }
  }
}

pub fn a_waiver_excuses_nobody_else(
  workflow: Workflow,
  step: Str,
  done: Assignment,
  budget: Size,
  records: Records,
  waivers: [Waiver],
  away: [Text],
) -> Answer fails Problem {
  claim if succeeds { breaks_nothing_else(workflow, done, records, waivers) }
  claim if succeeds {
    every _, sample in result.allowed { breaks_nothing_else(workflow, sample, records, waivers) }
  }

  proof obeying_breaks_nothing(workflow, records, waivers)
  workflow.who_may_take(step, done, budget, records, waivers, away)
}

// Asks which waivers it would take, grants them, and asks about the person again.
pub fn granting_what_is_needed_is_enough(
  workflow: Workflow,
  step: Str,
  person: Str,
  done: Assignment,
  budget: Size,
  records: Records,
  waivers: [Waiver],
  away: [Text],
) -> Verdict? fails Problem {
  // The second question isn't refused, and doesn't turn the person away.
  claim succeeds
  claim if succeeds and result is some(verdict) { verdict is :allowed(_) or verdict is :undecided }

  remedy = workflow.waivers_needed(step, person, done, budget, records, waivers, away) catch _ {
    return none
  }

  :these_would(further, sample) = remedy else return none
  granted = waivers + further
  prove workflow.obeys_rules(done, records, granted)
  verdict = workflow.verdict(step, person, done, budget, records, granted, away)
  proof finishing_is_not_turned_away(
    workflow, verdict, sample, step, person, done, records, granted, away,
  )
  verdict
}

proof fn finishing_is_not_turned_away(
  workflow: Workflow,
  verdict: Verdict,
  sample: Assignment,
  step: Str,
  person: Str,
  done: Assignment,
  records: Records,
  waivers: [Waiver],
  away: [Text],
) {
  require workflow.is_justified(verdict, step, person, done, records, waivers, away)
  require workflow.is_open(step, done, records, waivers)
  require workflow.finishes(sample, done, records, waivers, away), sample.get(step) == person
  claim verdict is :allowed(_) or verdict is :undecided

  if verdict is :fatal(dead_end) {
    prove workflow.gets_past(sample, dead_end, done, records, waivers, away)
  }

  if verdict is :barred(conflicts) {
    prove workflow.is_real_conflict(conflicts[0], step, person, done, records, waivers)
    prove workflow.obeys(conflicts[0].rule, sample, records, waivers)
    prove sample.get(conflicts[0].earlier_step) == conflicts[0].done_by
  }
}

pub fn nobody_is_told_to_give_up_in_vain(
  workflow: Workflow,
  step: Str,
  person: Str,
  done: Assignment,
  budget: Size,
  records: Records,
  waivers: [Waiver],
  away: [Text],
) -> Remedy fails Problem {
  // If none would help, then no waivers at all would, not even for steps that are finished.
  claim if succeeds and result is :none_would(_) {
    every others: List<Waiver>, sample: Assignment {
      not (workflow.finishes(sample, done, records, others, away) and sample.get(step) == person)
    }
  }

  remedy = workflow.waivers_needed(step, person, done, budget, records, waivers, away)
  if remedy is :none_would(:fatal(dead_end)) {
    prove every others: List<Waiver>, sample: Assignment {
      if workflow.finishes(sample, done, records, others, away) {
        workflow.gets_past(sample, dead_end, done, records, waivers, away)
      }
    } by {
      prove every rule in dead_end.rules { workflow.obeys(rule, sample, records, others) }
      prove every rule in dead_end.rules { workflow.obeys(rule, sample, records, waivers) }
    }
  }

  if remedy is :none_would(:barred(conflicts)) {
    prove every others: List<Waiver>, sample: Assignment {
      if workflow.finishes(sample, done, records, others, away) { sample.get(step) != person }
    } by {
      prove workflow.is_real_conflict(conflicts[0], step, person, done, records, others)
      prove workflow.obeys(conflicts[0].rule, sample, records, others)
      prove sample.get(conflicts[0].earlier_step) == conflicts[0].done_by
    }
  }

  remedy
}

// Whether each step that's still open goes to someone who's here.
spec fn relies_on_none_of(away: [Text], sample: Assignment, done: Assignment) -> Bool {
  every step, person in sample { done.has(step) or not away.has(person) }
}

// Whether each name is a candidate's or a team member's.
spec fn all_match_someone(names: [Text], workflow: Workflow) -> Bool {
  every name in names {
    (any step in workflow.steps { step.candidates.has(name) })
      or any team in workflow.teams { team.members.has(name) }
  }
}

pub fn nobody_who_is_away_is_counted_on(
  workflow: Workflow,
  step: Str,
  done: Assignment,
  budget: Size,
  records: Records,
  waivers: [Waiver],
  away: [Text],
) -> Answer fails Problem {
  claim if succeeds {
    every person in away {
      not (result.allowed.has(person)
        or result.barred.has(person)
        or result.fatal.has(person)
        or result.undecided.has(person))
    }
  }

  claim if succeeds {
    every _, sample in result.allowed { relies_on_none_of(away, sample, done) }
  }

  claim if succeeds { all_match_someone(away, workflow) }

  workflow.who_may_take(step, done, budget, records, waivers, away)
}

pub fn nobody_who_is_away_gets_a_verdict(
  workflow: Workflow,
  step: Str,
  person: Str,
  done: Assignment,
  budget: Size,
  records: Records,
  waivers: [Waiver],
  away: [Text],
) -> Verdict fails Problem {
  claim if succeeds { not away.has(person) and all_match_someone(away, workflow) }
  claim if succeeds and result is :allowed(sample) { relies_on_none_of(away, sample, done) }

  workflow.verdict(step, person, done, budget, records, waivers, away)
}

pub fn nobody_who_is_away_is_offered_a_waiver(
  workflow: Workflow,
  step: Str,
  person: Str,
  done: Assignment,
  budget: Size,
  records: Records,
  waivers: [Waiver],
  away: [Text],
) -> Remedy fails Problem {
  claim if succeeds { not away.has(person) and all_match_someone(away, workflow) }
  claim if succeeds and result is :these_would(further, sample) {
    relies_on_none_of(away, sample, done)
      and every waiver in further { not away.has(waiver.person) }
  }

  workflow.waivers_needed(step, person, done, budget, records, waivers, away)
}
