// Checks on a whole assignment: what the user says was done, or what the lookahead proposes.

part of whomay

// Says who takes each step, by the step's name.
pub type Assignment = Map<Text, Text>

// Whoever did a step needn't be among its candidates, since they may have left that job since.
fn Workflow.check_done(self, facts: Facts) fails Problem {
  claim succeeds
    == (@accepts_records(facts)
      and @accepts_waivers(facts.waivers)
      and @obeys_rules(facts.done, facts)
      and @has_teams_for(facts)
      and every name, _ in facts.done { @has_step(name) })
  claim never fails :unknown_person(_, _)
  claim never fails :unknown_away(_)
  claim never fails :is_away(_)
  claim if fails :already_broken(_, _, _) { not @obeys_rules(facts.done, facts) }

  for name, _ in facts.done {
    if not @qualified.has(name) { fail :unknown_step(name) }
  }

  @check_records(facts)
  @check_waivers(facts.waivers)
  for rule in @rules {
    for name in rule.steps {
      person = facts.done.get(name) else continue
      check_has_team(rule, person, @had_a_team(person, facts.records.get(name)))
    }

    if @first_breach(rule, facts.done, facts) is some((first, second)) {
      fail :already_broken(rule.name, first, second)
    }
  }
}

// Whether the doer of a step with this record, or none, counts as being on any team.
fn Workflow.had_a_team(self, person: Str, record: read Set<Text>?) -> Bool {
  proved require if record is some(names) { @lists_all_of(names) }
  claim result == any team in @teams { team.counts(person, record) }

  names = record else return @teams_of.has(person)
  prove names.is_empty() or names.has(names.key_at(0))
  not names.is_empty()
}

// A name that matches nobody may be a candidate's, misspelled, who could then check their own work.
fn Workflow.check_people_known(self, done: Assignment) fails Problem {
  claim fails == any step in @steps { @has_unknown_person(step.name, done) }
  claim if fails :unknown_person(earlier, name) { @is_first_unknown(earlier, name, done) }

  for step in @steps {
    person = done.get(step.name) else continue
    if @ruled_steps.has(step.name) and not @is_known(person) {
      fail :unknown_person(step.name, person)
    }
  }
}

fn Workflow.is_known(self, person: Str) -> Bool { @candidates.has(person) or @teams_of.has(person) }

// The lookahead's samples are proved to pass this check. It still runs on each of them, so that the
// promise about allowed people doesn't rest on that long proof alone.
fn Workflow.check_sample(
  self,
  sample: Assignment,
  step: Str,
  person: Str,
  facts: Facts,
  away: Absences,
) {
  proved require @accepts_records(facts) and identical(away.listed, facts.away)
  proved require sample.get(step) == person and @finishes(sample, facts)
  claim never panics

  if sample.get(step) != person or not @is_finished_by(sample, facts, away) {
    panic("the lookahead's assignment failed its check")
  }
}

fn Workflow.is_finished_by(self, sample: Assignment, facts: Facts, away: Absences) -> Bool {
  proved require @accepts_records(facts) and identical(away.listed, facts.away)
  claim result == @finishes(sample, facts)

  sample.all((name, _) => @qualified.has(name))
    and @steps.all(step => {
      person = sample.get(step.name) else return false
      if facts.done.get(step.name) is some(done_by) {
        person == done_by
      } else {
        @qualified[step.name].has(person) and not away.has(person)
      }
    })
    and @rules.all(rule => @first_breach(rule, sample, facts) is none)
}

// Returns two steps whose people break the rule. Steps that have nobody yet are left out.
fn Workflow.first_breach(self, rule: Rule, assignment: Assignment, facts: Facts) -> (Text, Text)? {
  proved require every _, record in facts.records { @lists_all_of(record) }
  claim (result is none) == @obeys(rule, assignment, facts)

  for at, second in rule.steps {
    second_person = assignment.get(second) else continue
    second_record = facts.records.get(second)
    for first in rule.steps[..at] {
      first_person = assignment.get(first) else continue
      if not @permits(
        rule.kind,
        first_person,
        second_person,
        facts.records.get(first),
        second_record,
      )
          and not rule.lets_off(first, first_person, facts.waivers)
          and not rule.lets_off(second, second_person, facts.waivers) {
        return (first, second)
      }
    }
  }

  none
}

// Whether `sample` gives a person to each step and to nothing else, keeps what's been done, gives
// the other steps to candidates who aren't away, and obeys every rule.
pub spec fn Workflow.finishes(self, sample: Assignment, facts: Facts) -> Bool {
  (every name, _ in sample { @has_step(name) })
    and (every step in @steps {
      sample.get(step.name) is some(person) and fits(step, person, facts)
    })
    and @obeys_rules(sample, facts)
}

pub spec fn fits(step: Step, person: Str, facts: Facts) -> Bool {
  if facts.done.get(step.name) is some(done_by) {
    person == done_by
  } else {
    step.candidates.has(person) and not facts.away.has(person)
  }
}

pub spec fn Workflow.obeys_rules(self, assignment: Assignment, facts: Facts) -> Bool {
  every rule in @rules { @obeys(rule, assignment, facts) }
}

pub spec fn Workflow.obeys(self, rule: Rule, assignment: Assignment, facts: Facts) -> Bool {
  every j in 0..rule.steps.size {
    every i in 0..j {
      if assignment.get(rule.steps[i]) is some(first)
          and assignment.get(rule.steps[j]) is some(second)
          and not rule.is_waived_for(rule.steps[i], first, facts.waivers)
          and not rule.is_waived_for(rule.steps[j], second, facts.waivers) {
        @may_pair(
          rule.kind,
          first,
          second,
          facts.records.get(rule.steps[i]),
          facts.records.get(rule.steps[j]),
        )
      }
    }
  }
}

// Whether everyone who did a step under a different-team rule is on a team, by that step's record
// if it has one.
pub spec fn Workflow.has_teams_for(self, facts: Facts) -> Bool {
  every rule in @rules, name in rule.steps {
    if rule.kind == :different_team and facts.done.get(name) is some(person) {
      any team in @teams { team.counts(person, facts.records.get(name)) }
    }
  }
}

// Whether a rule names `step`, and it was done by someone whom the workflow doesn't know.
pub spec fn Workflow.has_unknown_person(self, step: Str, done: Assignment) -> Bool {
  (any rule in @rules { rule.steps.has(step) })
    and done.get(step) is some(person)
    and not @knows(person)
}

// Whether `step` is the workflow's first such step, and `person` is who did it.
pub spec fn Workflow.is_first_unknown(self, step: Str, person: Str, done: Assignment) -> Bool {
  @steps.first_where(other => @has_unknown_person(other.name, done)) is some(first)
    and first.name == step
    and done.get(step) == person
}
