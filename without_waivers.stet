// The claims' definitions for a case that has no waivers. Callers' own claims may use them.

part of whomay

pub spec fn Workflow.clashes_given(
  self,
  rule: Rule,
  step: Str,
  person: Str,
  earlier: Str,
  done: Assignment,
  records: Records,
) -> Bool {
  @clashes_under(rule, step, person, earlier, done, records, [])
}

pub spec fn Workflow.is_barred_given(
  self,
  step: Str,
  person: Str,
  done: Assignment,
  records: Records,
) -> Bool {
  @is_barred_under(step, person, done, records, [])
}

pub spec fn Workflow.are_all_given(
  self,
  conflicts: [Conflict],
  step: Str,
  person: Str,
  done: Assignment,
  records: Records,
) -> Bool {
  @are_all_under(conflicts, step, person, done, records, [])
}

pub spec fn Workflow.is_real_given(
  self,
  conflict: Conflict,
  step: Str,
  person: Str,
  done: Assignment,
  records: Records,
) -> Bool {
  @is_real_under(conflict, step, person, done, records, [])
}

pub spec fn Workflow.finishes_given(
  self,
  sample: Assignment,
  done: Assignment,
  records: Records,
) -> Bool {
  @finishes_under(sample, done, records, [])
}

pub spec fn Workflow.obeys_rules_given(self, assignment: Assignment, records: Records) -> Bool {
  @obeys_rules_under(assignment, records, [])
}

pub spec fn Workflow.obeys_given(
  self,
  rule: Rule,
  assignment: Assignment,
  records: Records,
) -> Bool {
  @obeys_under(rule, assignment, records, [])
}

pub spec fn Workflow.is_open_given(self, step: Str, done: Assignment, records: Records) -> Bool {
  @is_open_under(step, done, records, [])
}

pub spec fn Workflow.is_justified_given(
  self,
  verdict: Verdict,
  step: Str,
  person: Str,
  done: Assignment,
  records: Records,
) -> Bool {
  @is_justified_under(verdict, step, person, done, records, [])
}

pub spec fn Workflow.strands_given(
  self,
  dead_end: DeadEnd,
  step: Str,
  person: Str,
  done: Assignment,
  records: Records,
) -> Bool {
  @strands_under(dead_end, step, person, done, records, [])
}

pub spec fn Workflow.gets_past_given(
  self,
  sample: Assignment,
  dead_end: DeadEnd,
  done: Assignment,
  records: Records,
) -> Bool {
  @gets_past_under(sample, dead_end, done, records, [])
}

pub spec fn Workflow.is_sound_given(
  self,
  answer: Answer,
  step: Str,
  done: Assignment,
  records: Records,
) -> Bool {
  @is_sound_under(answer, step, done, records, [])
}
