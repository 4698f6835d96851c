// The harm that the rules are there to prevent, said without the definitions that the other claims
// use. This file is only here for its proofs.
import ./whomay { Answer, Assignment, Problem, Workflow }

pub fn nobody_checks_their_own_work(
  workflow: Workflow,
  step: Str,
  done: Assignment,
  budget: Size,
) -> Answer fails Problem {
  // Nobody is allowed who did a step that this one has to be kept apart from.
  claim if succeeds {
    every rule in workflow.rules, earlier in rule.steps {
      if rule.kind != :same_person and rule.steps.has(step) and done.get(earlier) is some(author) {
        not result.allowed.has(author)
      }
    }
  }

  // Nor is any of their teammates, if the rule is about teams.
  claim if succeeds {
    every rule in workflow.rules, earlier in rule.steps, team in workflow.teams {
      if rule.kind == :different_team
          and rule.steps.has(step)
          and done.get(earlier) is some(author)
          and team.members.has(author) {
        every member in team.members { not result.allowed.has(member) }
      }
    }
  }

  // And no rule is judged against a name that matches nobody, which could be anyone's misspelled.
  claim if succeeds {
    every rule in workflow.rules, earlier in rule.steps {
      if done.get(earlier) is some(author) {
        (any other in workflow.steps { other.candidates.has(author) })
          or any team in workflow.teams { team.members.has(author) }
      }
    }
  }

  workflow.who_may_take(step, done, budget)
}

pub fn a_sample_never_rewrites_the_past(
  workflow: Workflow,
  step: Str,
  done: Assignment,
  budget: Size,
) -> Answer fails Problem {
  claim if succeeds {
    every _, sample in result.allowed {
      every earlier, author in done { sample.get(earlier) == author }
    }
  }

  workflow.who_may_take(step, done, budget)
}

pub fn nobody_who_could_finish_is_turned_away(
  workflow: Workflow,
  step: Str,
  done: Assignment,
  budget: Size,
) -> Answer fails Problem {
  // If some assignment finishes the case, its person for this step is allowed, or else undecided.
  claim if succeeds {
    every sample: Assignment {
      if workflow.finishes(sample, done) and sample.get(step) is some(person) {
        result.allowed.has(person) or result.undecided.has(person)
      }
    }
  }

  answer = workflow.who_may_take(step, done, budget)
  prove every _, dead_end in answer.fatal, sample: Assignment {
    if workflow.finishes(sample, done) { workflow.gets_past(sample, dead_end, done) }
  }

  prove every person, conflicts in answer.barred, sample: Assignment {
    if workflow.finishes(sample, done) { sample.get(step) != person }
  } by {
    prove workflow.is_real(conflicts[0], step, person, done)
    prove workflow.obeys(conflicts[0].rule, sample)
    prove sample.get(conflicts[0].earlier_step) == conflicts[0].done_by
  }

  answer
}
