// The claims' definitions for a case that has no records. Callers' own claims may use them.

part of whomay

pub spec fn Workflow.may_pair(self, kind: Kind, first: Str, second: Str) -> Bool {
  @may_pair_given(kind, first, second, none, none)
}

pub spec fn Workflow.clashes(
  self,
  rule: Rule,
  step: Str,
  person: Str,
  earlier: Str,
  done: Assignment,
) -> Bool {
  @clashes_given(rule, step, person, earlier, done, Records())
}

pub spec fn Workflow.is_barred(self, step: Str, person: Str, done: Assignment) -> Bool {
  @is_barred_given(step, person, done, Records())
}

pub spec fn Workflow.are_all(
  self,
  conflicts: [Conflict],
  step: Str,
  person: Str,
  done: Assignment,
) -> Bool {
  @are_all_given(conflicts, step, person, done, Records())
}

pub spec fn Workflow.is_real(
  self,
  conflict: Conflict,
  step: Str,
  person: Str,
  done: Assignment,
) -> Bool {
  @is_real_given(conflict, step, person, done, Records())
}

pub spec fn Workflow.finishes(self, sample: Assignment, done: Assignment) -> Bool {
  @finishes_given(sample, done, Records())
}

pub spec fn Workflow.obeys_rules(self, assignment: Assignment) -> Bool {
  @obeys_rules_given(assignment, Records())
}

pub spec fn Workflow.obeys(self, rule: Rule, assignment: Assignment) -> Bool {
  @obeys_given(rule, assignment, Records())
}

pub spec fn Workflow.has_teams_for(self, done: Assignment) -> Bool {
  @has_teams_given(done, Records())
}

pub spec fn Workflow.is_open(self, step: Str, done: Assignment) -> Bool {
  @is_open_given(step, done, Records())
}

pub spec fn Workflow.is_justified(
  self,
  verdict: Verdict,
  step: Str,
  person: Str,
  done: Assignment,
) -> Bool {
  @is_justified_given(verdict, step, person, done, Records())
}

pub spec fn Workflow.strands(
  self,
  dead_end: DeadEnd,
  step: Str,
  person: Str,
  done: Assignment,
) -> Bool {
  @strands_given(dead_end, step, person, done, Records())
}

pub spec fn Workflow.gets_past(
  self,
  sample: Assignment,
  dead_end: DeadEnd,
  done: Assignment,
) -> Bool {
  @gets_past_given(sample, dead_end, done, Records())
}

pub spec fn Workflow.is_sound(self, answer: Answer, step: Str, done: Assignment) -> Bool {
  @is_sound_given(answer, step, done, Records())
}
