// The harm that the rules are there to prevent, said without the definitions that the other claims
// use. This file is only here for its proofs.
import ./whomay { Answer, Assignment, Problem, Records, Workflow }

pub fn nobody_checks_their_own_work(
  workflow: Workflow,
  step: Str,
  done: Assignment,
  budget: Size,
  records: Records,
) -> Answer fails Problem {
  // Nobody is allowed who did a step that this one has to be kept apart from.
  claim if succeeds {
    every rule in workflow.rules, earlier in rule.steps {
      if rule.kind != :same_person and rule.steps.has(step) and done.get(earlier) is some(author) {
        not result.allowed.has(author)
      }
    }
  }

  // Nor is any of their teammates, if the rule is about teams and that step has no record.
  claim if succeeds {
    every rule in workflow.rules, earlier in rule.steps, team in workflow.teams {
      if rule.kind == :different_team
          and rule.steps.has(step)
          and done.get(earlier) is some(author)
          and not records.has(earlier)
          and team.members.has(author) {
        every member in team.members { not result.allowed.has(member) }
      }
    }
  }

  // And no rule is judged against a name that matches nobody, which could be anyone's misspelled.
  claim if succeeds {
    every rule in workflow.rules, earlier in rule.steps {
      if done.get(earlier) is some(author) {
        (any other in workflow.steps { other.candidates.has(author) })
          or any team in workflow.teams { team.members.has(author) }
      }
    }
  }

  workflow.who_may_take(step, done, budget, records)
}

pub fn moving_teams_opens_no_door(
  workflow: Workflow,
  step: Str,
  done: Assignment,
  budget: Size,
  records: Records,
) -> Answer fails Problem {
  // An allowed person has the step in their sample, so what follows holds of them too.
  claim if succeeds {
    every person, sample in result.allowed { sample.get(step) == person and not done.has(step) }
  }

  // Under a team rule, no sample gives an open step to whoever did another of the rule's steps, or
  // to anyone who's on a team in that step's record.
  claim if succeeds {
    every _, sample in result.allowed, rule in workflow.rules, earlier in rule.steps, open in rule.steps {
      if rule.kind == :different_team and done.get(earlier) is some(author) and not done.has(open) {
        sample.get(open) is some(person) and person != author and every team in workflow.teams {
          if records.get(earlier) is some(record) and record.has(team.name) {
            not team.members.has(person)
          }
        }
      }
    }
  }

  answer = workflow.who_may_take(step, done, budget, records)
  prove every _, sample in answer.allowed, rule in workflow.rules, i, earlier in rule.steps, j, open in rule.steps {
    if done.get(earlier) is some(author) and not done.has(open) {
      sample.get(open) is some(person)
        and workflow.may_pair_given(rule.kind, author, person, records.get(earlier), none)
    }
  } by {
    prove workflow.finishes_given(sample, done, records)
    prove workflow.obeys_given(rule, sample, records)
    prove sample.get(earlier) == done.get(earlier) and sample.has(open) and not records.has(open)
    prove i != j
  }

  answer
}

pub fn moving_teams_breaks_no_recorded_history(
  workflow: Workflow,
  step: Str,
  done: Assignment,
  budget: Size,
  records: Records,
) -> Answer fails Problem {
  // If every finished step has a record, a breach can be seen without knowing anyone's team today.
  claim if fails :already_broken(_, _, _) and every name, _ in done { records.has(name) } {
    any rule in workflow.rules {
      any first in rule.steps {
        any second in rule.steps {
          first != second
            and done.get(first) is some(one)
            and done.get(second) is some(other)
            and match rule.kind {
              :same_person => one != other
              :different_person => one == other
              :different_team => one == other
                or any team in records[first] { records[second].has(team) }
            }
        }
      }
    }
  }

  workflow.who_may_take(step, done, budget, records)
}

pub fn a_sample_never_rewrites_the_past(
  workflow: Workflow,
  step: Str,
  done: Assignment,
  budget: Size,
  records: Records,
) -> Answer fails Problem {
  claim if succeeds {
    every _, sample in result.allowed {
      every earlier, author in done { sample.get(earlier) == author }
    }
  }

  workflow.who_may_take(step, done, budget, records)
}

pub fn nobody_who_could_finish_is_turned_away(
  workflow: Workflow,
  step: Str,
  done: Assignment,
  budget: Size,
  records: Records,
) -> Answer fails Problem {
  // If some assignment finishes the case, its person for this step is allowed, or else undecided.
  claim if succeeds {
    every sample: Assignment {
      if workflow.finishes_given(sample, done, records) and sample.get(step) is some(person) {
        result.allowed.has(person) or result.undecided.has(person)
      }
    }
  }

  answer = workflow.who_may_take(step, done, budget, records)
  prove every _, dead_end in answer.fatal, sample: Assignment {
    if workflow.finishes_given(sample, done, records) {
      workflow.gets_past_given(sample, dead_end, done, records)
    }
  }

  prove every person, conflicts in answer.barred, sample: Assignment {
    if workflow.finishes_given(sample, done, records) { sample.get(step) != person }
  } by {
    prove workflow.is_real_given(conflicts[0], step, person, done, records)
    prove workflow.obeys_given(conflicts[0].rule, sample, records)
    prove sample.get(conflicts[0].earlier_step) == conflicts[0].done_by
  }

  answer
}

// A caller who gives no records can still put the promises in the terms that take none.
pub fn records_are_optional(workflow: Workflow, step: Str, done: Assignment) -> Answer
    fails Problem {
  claim succeeds == workflow.is_open(step, done)
  claim if succeeds { workflow.is_sound(result, step, done) }

  workflow.who_may_take(step, done)
}
