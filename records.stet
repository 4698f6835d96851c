// The teams that finished steps were done from.

part of whomay

// Gives the names of the teams that a finished step's doer was on at the time, by the step's name.
// A step that has no record goes by today's teams.
pub type Records = Map<Text, Set<Text>>

// A record with a slip in it would let the doer's old teammates check their work.
fn Workflow.check_records(self, facts: Facts) fails Problem {
  claim succeeds == @accepts_records(facts)
  claim never fails :unknown_person(_, _)
  claim never fails :already_broken(_, _, _)

  for step, record in facts.records {
    if not @qualified.has(step) { fail :unknown_step(step) }
    if not facts.done.has(step) { fail :not_finished(step) }
    for team in record {
      if not @team_names.has(team) { fail :unknown_team(step, team) }
    }
  }
}

// Whether each record is for a finished step, and has only teams that the workflow lists.
pub spec fn Workflow.accepts_records(self, facts: Facts) -> Bool {
  every step, record in facts.records {
    @has_step(step) and facts.done.has(step) and @lists_all_of(record)
  }
}

pub spec fn Workflow.lists_all_of(self, record: Set<Text>) -> Bool {
  every name in record {
    any team in @teams { team.name == name }
  }
}

// Whether a person counts as on the team, for a step that has this record, or none.
pub spec fn Team.counts(self, person: Str, record: read Set<Text>?) -> Bool {
  if record is some(names) { names.has(@name) } else { @members.has(person) }
}
